// How the datums are laid out: their principal axes, and how firmly they hold a frame about each.
import vectors { vec3 }
import ./cloud { Cloud }
import ./eigen
import ./fit { Datum }
import ./movement { Vector }

pub const unit_vectors: [Vector; 3] = [
  vec3(1.0, 0.0, 0.0),
  vec3(0.0, 1.0, 0.0),
  vec3(0.0, 0.0, 1.0),
]

// Some rules go by where the datums are, whatever their weights.
pub fn with_equal_weights(datums: [Datum]) -> List<Datum> {
  claim result.size == datums.size
  claim every i, datum in datums { identical(result[i], Datum { ..datum, weight: 1.0 }) }

  datums.map(datum => Datum { ..datum, weight: 1.0 })
}

// Returns three unit vectors at right angles. The cloud spreads most along the first, and least
// along the last.
pub fn principal_directions(cloud: Cloud) -> [Vector; 3] {
  [most, middle, least] = eigen.of_symmetric(cloud.covariance(cloud))
    else panic("a matrix of size 3 has three eigenvectors")
  [as_vector(most.vector), as_vector(middle.vector), as_vector(least.vector)]
}

fn as_vector(components: [F64; 3]) -> Vector { vec3(components[0], components[1], components[2]) }

// A torque about one of these turns the fit about that axis alone, by torque / stiffness.
pub data Axis { direction: Vector, stiffness: F64 }

pub fn principal_axes(cloud: Cloud) -> List<Axis> {
  principal_directions(cloud).map(direction => {
    stiffness =
      cloud.members.sum(member => member.weight * member.position.cross(direction).length_squared())
    Axis { direction, stiffness }
  })
}

pub fn turn_under(torque: Vector, axes: [Axis]) -> Vector {
  var turn = Vector.zero()
  for axis in axes {
    turn += axis.direction * (torque.dot(axis.direction) / axis.stiffness)
  }

  turn
}
