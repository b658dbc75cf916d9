// The weighted least-squares fit, by Horn's method (Journal of the Optical Society of America A,
// 1987). The best rotation's quaternion is an eigenvector, so there's no starting guess to get
// wrong.
import math
import ./cloud { Cloud, Member, Position, Weight }
import ./eigen
import ./movement { Movement, Rotation }

pub data Datum { measured: Position, reference: Position, weight: Weight }

// If `is_unique` is false, other rotations fit as well as this one does, as far as rounding shows.
pub data Fit { movement: Movement, is_unique: Bool }

// Rounding turns the rotation by about 1e-16 radians over the relative lead of the best eigenvalue.
// At this lead, that's a thousandth of a millimeter across a vehicle.
const min_relative_lead = 1e-9

pub fn measured_cloud(datums: [Datum]) -> Cloud {
  Cloud(datums.map(datum => Member { position: datum.measured, weight: datum.weight }))
}

pub fn reference_cloud(datums: [Datum]) -> Cloud {
  Cloud(datums.map(datum => Member { position: datum.reference, weight: datum.weight }))
}

// Returns the movement that takes the measured datums closest to the reference ones.
pub fn best(datums: [Datum]) -> Fit {
  require not datums.is_empty()

  (measured, reference) = (measured_cloud(datums), reference_cloud(datums))
  pairs = eigen.of_symmetric(horn_matrix(measured.covariance(reference)))
  [w, x, y, z] = pairs[0].vector
  length = math.dot(pairs[0].vector, pairs[0].vector).sqrt()  // It is 1, apart from rounding.
  rotation = Rotation.from_quaternion(w / length, x / length, y / length, z / length)

  // No eigenvalue can be larger than this.
  scale = (measured.spread() * reference.spread()).sqrt()
  Fit {
    movement: Movement { rotation, shift: reference.center - rotation.apply(measured.center) },
    is_unique: pairs[0].value - pairs[1].value > min_relative_lead * scale,
  }
}

// For a unit quaternion q, the larger q·Nq is, the better that rotation fits. This returns N.
fn horn_matrix(covariance: [[F64; 3]; 3]) -> [[F64; 4]; 4] {
  [[xx, xy, xz], [yx, yy, yz], [zx, zy, zz]] = covariance
  [
    [xx + yy + zz, yz - zy, zx - xz, xy - yx],
    [yz - zy, xx - yy - zz, xy + yx, zx + xz],
    [zx - xz, xy + yx, yy - xx - zz, yz + zy],
    [xy - yx, zx + xz, yz + zy, zz - xx - yy],
  ]
}
