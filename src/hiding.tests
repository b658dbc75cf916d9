import random
import vectors { vec3 }
import ./testing/samples { floor, random_pose, random_vector, triangle }

// Returns the places of the datums that could hide a bend. The frame is put anywhere on the chart,
// with any measurements and weights, since none of those should matter.
fn hiding_places(positions: [Vector], seed: u64) -> List<Int> {
  var rng = random.new(seed)
  pose = random_pose(edit rng)
  datums = positions.map(position => Datum {
    measured: random_vector(edit rng, 1000.0),
    reference: pose.transform_point(position),
    weight: F64.from_decimal(1, rng.between(-9, 9)),
  })

  hold = hold_of(datums)
  List.filled_by(datums.size, i => i).filter(i => hold.could_hide_bend_at(datums[i].reference))
}

test "each of three datums could hide a bend, at any size" (seed: u64) {
  (base, height): (F64, F64) = each((3.0, 3.0), (2000.0, 41.0), (900.0, 1800.0), (9e8, 2e7))
  expect hiding_places(triangle(base, height), seed) == [0, 1, 2]
}

test "the four corners of a floor check one another" (seed: u64) {
  expect hiding_places(floor, seed).is_empty()
}

fn trapezoid(front_width: F64, rear_width: F64) -> List<Vector> {
  [
    vec3(0.0, -front_width / 2.0, 0.0),
    vec3(0.0, front_width / 2.0, 0.0),
    vec3(1800.0, -rear_width / 2.0, 0.0),
    vec3(1800.0, rear_width / 2.0, 0.0),
  ]
}

// If a rear corner is lifted, the share that shows is front² / (2 front² + 2 rear²).
test "a bend has to show at under 5%, so exactly 5% isn't hidden" (seed: u64) {
  expect hiding_places(trapezoid(300.0, 900.0), seed).is_empty()
  expect hiding_places(trapezoid(299.99, 900.0), seed) == [2, 3]
}
