import random
import ./testing/nudge_model { nudged_magnifications }
import ./testing/samples { floor, random_pose, random_vector, random_weight, sound_datum, towers }
import ./survey { Point }

test "it's 0.5 at the center of four equal datums" {
  weight: F64 = each(1e-9, 1.0, 1e9)
  found = of_datums(floor.map(corner => sound_datum(corner, weight)))
  expect found.at(vec3(900.0, 0.0, 0.0)).is_near(0.5, 1e-12)
}

type DatumCount = Int where 3 <= it <= 6

test "it's how far errors in the datums move the real fit" (seed: u64, count: DatumCount) {
  var rng = random.new(seed)
  pose = random_pose(edit rng)
  datums = (floor + towers)[..count].map(
    position => sound_datum(pose.transform_point(position), random_weight(edit rng).powi(2))
  )
  var points = datums.map(datum => Point {
    name: "datum",
    measured: datum.measured,
    reference: datum.reference,
    weight: datum.weight,
  })

  far = random_vector(edit rng, 50000.0)
  points.push(Point { name: "far", measured: far, reference: far, weight: none })

  found = of_datums(datums)
  for i, expected in nudged_magnifications(points) {
    expect found.at(points[i].reference).is_near(expected, 1e-6 * expected)
  }
}

// Rounding would swamp a nudge here, so the answers are worked out by hand. The heavy pair fixes
// everything but the turn about its own line, which follows the light datum exactly.
test "it stays accurate when two datums have nearly all of the weight" (seed: u64) {
  var rng = random.new(seed)
  pose = random_pose(edit rng)
  (heavy, light): (F64, F64) = each((1e9, 0.1), (10.0, 1e-9))
  found = of_datums([
    sound_datum(pose.transform_point(vec3(-500.0, 0.0, 0.0)), heavy),
    sound_datum(pose.transform_point(vec3(500.0, 0.0, 0.0)), heavy),
    sound_datum(pose.transform_point(vec3(0.0, 400.0, 0.0)), light),
  ])

  for y in [0.0, 400.0, -3000.0] {
    (along, across) = (y / 500.0, y / 400.0)
    squares = vec3(0.5 + along.powi(2) / 2.0, 0.5, (1.0 - across).powi(2) / 2.0 + across.powi(2))
    expected = ((squares.x + squares.y + squares.z) / 3.0).sqrt()
    times = found.at(pose.transform_point(vec3(0.0, y, 0.0)))
    expect times.is_near(expected, 1e-5 * expected)  // Rounding is 1e-16 times the weights' ratio.
  }
}

test "a datum that's pinned by the largest weight moves by just its own error" (seed: u64) {
  var rng = random.new(seed)
  at = random_vector(edit rng, 9e8)
  var datums = floor.map(corner => sound_datum(corner + at, 1e-9))
  pinned = rng.below(4)
  datums[pinned].weight = 1e9
  expect of_datums(datums).at(datums[pinned].reference).is_near(1.0, 1e-9)
}
