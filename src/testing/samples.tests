// Made-up frames for the tests. They're moved by a library's rotations, and not by the program's.
import random
import vectors { vec3 }
import extra/space
import ../cloud { Weight }
import ../fit { Datum }
import ../movement { Vector }
import ../survey { Point }

pub type Pose = space.Pose<F64>

// Returns a vector that's at most `size` along each axis.
pub fn random_vector(edit rng: random.Rng, size: F64) -> Vector {
  (vec3(rng.float(), rng.float(), rng.float()) - 0.5) * 2.0 * size
}

// Returns some way that a vehicle could sit relative to the shop's gauge.
pub fn random_pose(edit rng: random.Rng) -> Pose {
  turn = space.Quat.from_rotation_vector(random_vector(edit rng, 3.2))
  Pose { turn, at: random_vector(edit rng, 5000.0) }
}

// Returns a weight from 0.1 to 10.
pub fn random_weight(edit rng: random.Rng) -> F64 { F64(10).pow(2.0 * rng.float() - 1.0) }

// The corners of a cabin floor, which share a plane.
pub const floor: List<Vector> = [
  vec3(0.0, -450.0, 0.0),
  vec3(0.0, 450.0, 0.0),
  vec3(1800.0, -500.0, 0.0),
  vec3(1800.0, 500.0, 0.0),
]

// The tops of the strut towers, which are well above the floor.
pub const towers: List<Vector> = [vec3(-600.0, -550.0, 620.0), vec3(-600.0, 550.0, 620.0)]

pub fn triangle(base: F64, height: F64) -> List<Vector> {
  [vec3(0.0, 0.0, 0.0), vec3(base, 0.0, 0.0), vec3(base / 2.0, height, 0.0)]
}

// Returns an undamaged frame, whose datums have a weight of 1.
pub fn frame(datums: [Vector], others: [Vector] = []) -> List<Point> {
  all = copy datums + others
  List.filled_by(all.size, i => Point {
    name: "p{i}",
    measured: all[i],
    reference: all[i],
    weight: if i < datums.size { 1.0 } else { none },
  })
}

// Returns a datum that was measured just where it should be.
pub fn sound_datum(position: Vector, weight: Weight = 1.0) -> Datum {
  Datum { measured: position, reference: position, weight }
}
