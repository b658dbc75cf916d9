// A slow model of magnification, from its definition. It has no formula: it puts a small error in
// each coordinate of each datum in turn, runs the real fit, and sees how far each point moves.
import vectors { vec3 }
import ./fit { Datum }
import ./movement { Movement, Vector }
import ./survey { Point }

const error_size = 0.001

pub fn nudged_magnifications(points: [Point]) -> List<F64> {
  datums = points.filter_map(point => Datum {
    measured: point.reference,
    reference: point.reference,
    weight: try point.weight,
  })

  // The errors are independent, so the squares of their effects add up.
  var squares = List.filled(points.size, 0.0)
  for nudged in 0..datums.size {
    for axis in [vec3(1.0, 0.0, 0.0), vec3(0.0, 1.0, 0.0), vec3(0.0, 0.0, 1.0)] {
      forward = fit_with_error(datums, nudged, axis * error_size)
      backward = fit_with_error(datums, nudged, axis * -error_size)
      for i, point in points {
        moved = (forward.apply(point.reference) - backward.apply(point.reference)) / 2.0
        squares[i] += moved.length_squared()
      }
    }
  }

  one_error = vec3(error_size, error_size, error_size).length()
  squares.map(square => square.sqrt() / one_error)
}

fn fit_with_error(take datums: List<Datum>, nudged: Int, error: Vector) -> Movement {
  datums[nudged].measured += error
  fit.best(datums).movement
}
