// Rigid movements: a rotation and then a shift. The fit can only return one of these, so it has no
// way to stretch or mirror the frame.
import vectors { Vec3, vec3 }

// A position or a displacement, in millimeters.
pub type Vector = Vec3<F64>

pub fn is_within(v: Vector, limit: F64) -> Bool {
  v.x.abs() <= limit and v.y.abs() <= limit and v.z.abs() <= limit
}

spec fn is_near(a: F64, b: F64) -> Bool { (a - b).abs() <= 1e-13 }

// Each field is where that axis points after the rotation.
pub type Rotation { x: Vector, y: Vector, z: Vector }
  // The proofs about rounding need a range for every number.
  claim is_within(@x, 5.0) and is_within(@y, 5.0) and is_within(@z, 5.0)
  // The axes keep their length, stay at right angles, and stay right-handed.
  claim is_near(@x.dot(@x), 1.0) and is_near(@y.dot(@y), 1.0) and is_near(@z.dot(@z), 1.0)
  claim is_near(@x.dot(@y), 0.0) and is_near(@y.dot(@z), 0.0) and is_near(@z.dot(@x), 0.0)
  claim is_near(@x.dot(@y.cross(@z)), 1.0)

// Returns the rotation that the unit quaternion w + xi + yj + zk stands for.
pub fn Rotation.from_quaternion(w: F64, x: F64, y: F64, z: F64) -> Rotation {
  require w.abs() <= 1.001, x.abs() <= 1.001, y.abs() <= 1.001, z.abs() <= 1.001
  require (w * w + x * x + y * y + z * z - 1.0).abs() <= 1e-14

  Rotation {
    x: vec3(w * w + x * x - y * y - z * z, 2.0 * (x * y + w * z), 2.0 * (x * z - w * y)),
    y: vec3(2.0 * (x * y - w * z), w * w - x * x + y * y - z * z, 2.0 * (y * z + w * x)),
    z: vec3(2.0 * (x * z + w * y), 2.0 * (y * z - w * x), w * w - x * x - y * y + z * z),
  }
}

pub fn Rotation.apply(self, v: Vector) -> Vector { @x * v.x + @y * v.y + @z * v.z }

// Returns how far it turns about its axis, from 0 to 180.
pub fn Rotation.degrees(self) -> F64 {
  twice_sine = vec3(@y.z - @z.y, @z.x - @x.z, @x.y - @y.x).length()
  twice_cosine = @x.x + @y.y + @z.z - 1.0
  twice_sine.atan2(twice_cosine).to_degrees()
}

pub data Movement { rotation: Rotation, shift: Vector }

pub fn Movement.apply(self, point: Vector) -> Vector { @rotation.apply(point) + @shift }

// Two points are as far apart after a movement as before it, apart from rounding. This covers
// points up to 10 m from the origin along each axis, and shifts of up to 100 m.
pub proof fn keeps_distances(movement: Movement, a: Vector, b: Vector) {
  require is_within(a, 1e4), is_within(b, 1e4), is_within(movement.shift, 1e5)

  spec moved_apart = movement.apply(a) - movement.apply(b)
  claim (moved_apart.length_squared() - (a - b).length_squared()).abs() <= 1e-3
}

// `apply` puts each axis where the rotation says, so the axes' claims rule out a mirror image.
pub proof fn follows_axes(movement: Movement) {
  require is_within(movement.shift, 1e10)  // No two positions in the files are this far apart.

  spec rotation = movement.rotation
  claim movement.apply(Vector.zero()) == movement.shift
  claim movement.apply(vec3(1.0, 0.0, 0.0)) == rotation.x + movement.shift
  claim movement.apply(vec3(0.0, 1.0, 0.0)) == rotation.y + movement.shift
  claim movement.apply(vec3(0.0, 0.0, 1.0)) == rotation.z + movement.shift
}
