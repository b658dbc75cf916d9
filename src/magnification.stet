// Says how much the fit magnifies small errors in the datums, at any point of the frame.
//
// One small error makes the fit shift and turn about the datums' center, which moves a point at
// `offset` from there by shift + turn × offset. The errors are independent, so the squares of those
// moves add up. Their sum is a quadratic in `offset`, and one pass over the datums finds its terms.
import vectors { vec3 }
import ./fit { Datum }
import ./geometry { principal_axes, turn_under, unit_vectors }
import ./movement { Vector }

// The terms of that quadratic. Each is a sum over an error of 1 in each coordinate of each datum.
pub type Magnification {
  center: Vector,
  shift_squared: F64 = 0.0,
  shift_cross_turn: Vector = Vector.zero(),
  turn_products: [Vector; 3] = [Vector.zero(); 3],  // Row i sums the turn times its component i.
}

// The datums have to fix the rotation. Only their reference positions and weights are used.
pub fn of_datums(datums: [Datum]) -> Magnification {
  cloud = fit.reference_cloud(datums)
  axes = principal_axes(cloud)
  total_weight = cloud.members.sum(member => member.weight)

  // Each turn is found before it's squared. Summing squared weights first would lose a light datum
  // that's all that holds the frame about the line through two heavy ones.
  var sums = Magnification { center: cloud.center }
  for member in cloud.members {
    for error in unit_vectors {
      pull = error * member.weight
      shift = pull / total_weight
      turn = turn_under(member.position.cross(pull), axes)
      sums.shift_squared += shift.length_squared()
      sums.shift_cross_turn += shift.cross(turn)
      for i in 0..3 { sums.turn_products[i] += turn * turn.component(i) }
    }
  }

  sums
}

// Returns the root mean square of the distance that the errors move a point, over that of the
// length of one datum's error.
pub fn Magnification.at(self, reference: Vector) -> F64 {
  offset = reference - @center
  [x, y, z] = @turn_products

  // The square of turn × offset is |turn|² |offset|² - (turn · offset)².
  turned_squared = (x.x + y.y + z.z) * offset.length_squared()
    - offset.dot(vec3(x.dot(offset), y.dot(offset), z.dot(offset)))
  moved_squared = @shift_squared + 2.0 * @shift_cross_turn.dot(offset) + turned_squared
  (moved_squared / 3.0).sqrt()  // A datum's error has three coordinates.
}
