// What the best fit has to beat. None of this uses the program's own arithmetic.
import vectors { vec3 }
import extra/space
import ../fit { Datum }
import ../movement { Vector }
import ./samples { Pose }

// The spec's own measure: the weighted sum of squared distances.
pub fn cost(datums: [Datum], move: fn(Vector) -> Vector) -> F64 {
  datums.sum(datum => datum.weight * (move(datum.measured) - datum.reference).length_squared())
}

// A slow model that shares nothing with Horn's method. It walks downhill from `start`, by turning
// or shifting along one axis at a time, and halves its step whenever no such move helps.
pub fn searched_cost(datums: [Datum], start: Pose) -> F64 {
  var pose = start, lowest = cost(datums, point => start.transform_point(point)), step = 1.0
  for _ in 0..150 {
    before = lowest
    for axis in [vec3(1.0, 0.0, 0.0), vec3(0.0, 1.0, 0.0), vec3(0.0, 0.0, 1.0)] {
      for change in [axis * step, axis * -step] {
        turn = Pose { turn: space.Quat.from_rotation_vector(change), at: Vector.zero() }
        shift = Pose { turn: space.Quat.identity(), at: change * 1000.0 }
        for tried in [turn.times(pose), shift.times(pose)] {
          tried_cost = cost(datums, point => tried.transform_point(point))
          if tried_cost < lowest { (pose, lowest) = (tried, tried_cost) }
        }
      }
    }

    if lowest == before { step /= 2.0 }
  }

  lowest
}
