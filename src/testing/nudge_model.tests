// Slow models of magnification and of hidden bends, from their definitions. They have no formula:
// they put a small error in each coordinate of each datum in turn, run the real fit, and see how
// far the points move.
import vectors { vec3 }
import ../eigen
import ../fit { Datum }
import ../movement { Movement, Vector }
import ../survey { Point }

const error_size = 0.001
const axes: [Vector; 3] = [vec3(1.0, 0.0, 0.0), vec3(0.0, 1.0, 0.0), vec3(0.0, 0.0, 1.0)]

pub fn nudged_magnifications(points: [Point]) -> List<F64> {
  datums = points.filter_map(point => Datum {
    measured: point.reference,
    reference: point.reference,
    weight: try point.weight,
  })

  // The errors are independent, so the squares of their effects add up.
  var squares = List.filled(points.size, 0.0)
  for nudged in 0..datums.size {
    for axis in axes {
      forward = fit_with_error(datums, nudged, axis * error_size)
      backward = fit_with_error(datums, nudged, axis * -error_size)
      for i, point in points {
        moved = (forward.apply(point.reference) - backward.apply(point.reference)) / 2.0
        squares[i] += moved.length_squared()
      }
    }
  }

  one_error = vec3(error_size, error_size, error_size).length()
  squares.map(square => square.sqrt() / one_error)
}

// Returns the least share of a small bend, in any direction, that shows in the bent datum's own
// gap. The datums are at `positions`, and have equal weights.
pub fn least_share_shown(positions: [Vector], bent: Int) -> F64 {
  datums = positions.map(at => Datum { measured: at, reference: at, weight: 1.0 })
  gaps = axes.map(axis => {
    bend = axis * error_size
    forward = fit_with_error(datums, bent, bend).apply(positions[bent] + bend)
    backward = fit_with_error(datums, bent, -bend).apply(positions[bent] - bend)
    (forward - backward) / (2.0 * error_size)
  })

  // Any other bend's gap is a mix of those three. The shortest one's square is this eigenvalue.
  var products = [[0.0; 3]; 3]
  for i in 0..3 {
    for j in 0..3 { products[i][j] = gaps[i].dot(gaps[j]) }
  }

  eigen.of_symmetric(products)[2].value.abs().sqrt()
}

fn fit_with_error(take datums: List<Datum>, nudged: Int, error: Vector) -> Movement {
  datums[nudged].measured += error
  fit.best(datums).movement
}
