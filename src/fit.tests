import math { pi }
import random
import vectors { vec3 }
import extra/space
import ./movement { Vector }
import ./testing/search_model { cost, searched_cost }
import ./testing/samples { Pose, floor, random_pose, random_vector, random_weight, towers }

fn posed(references: [Vector], pose: Pose, weights: [F64]) -> List<Datum> {
  List.filled_by(references.size, i => Datum {
    measured: pose.transform_point(references[i]),
    reference: references[i],
    weight: weights[i],
  })
}

fn expect_undoes(found: Fit, pose: Pose, tolerance: F64) {
  expect found.is_unique
  for point in floor + towers {
    expect (found.movement.apply(pose.transform_point(point)) - point).length() <= tolerance
  }
}

type DatumCount = Int where 3 <= it <= 6

test "undoes any pose, with flat datums or not" (seed: u64, count: DatumCount) {
  var rng = random.new(seed)
  pose = random_pose(edit rng)
  weights = List.filled_by(count, _ => random_weight(edit rng))
  expect_undoes(best(posed((floor + towers)[..count], pose, weights)), pose, 1e-8)
}

test "undoes no turn, a quarter turn and a half turn" {
  axis: Vector =
    each(vec3(1.0, 0.0, 0.0), vec3(0.0, 1.0, 0.0), vec3(0.0, 0.0, 1.0), vec3(0.6, 0.8, 0.0))
  turn = space.Quat.from_rotation_vector(axis * each(0.0, pi / 2.0, pi))
  pose = Pose { turn, at: vec3(10.0, -20.0, 30.0) }
  expect_undoes(best(posed(floor, pose, [1.0; 4])), pose, 1e-8)
}

test "stays accurate far from the origin, with one datum pinned by the largest weight" (seed: u64) {
  var rng = random.new(seed)
  pose = Pose { ..random_pose(edit rng), at: random_vector(edit rng, 9e8) }
  expect_undoes(best(posed(floor, pose, [1e-9, 1e-9, 1e9, 1e-9])), pose, 1e-5)
}

test "two heavy datums give an accurate fit, or one that's not called unique" (seed: u64) {
  var rng = random.new(seed)
  pose = random_pose(edit rng)
  for exponent in -9..=9 {
    light = F64.from_decimal(1, exponent)
    found = best(posed(floor[..3], pose, [1e9, 1e9, light]))
    if found.is_unique or light >= 1e3 { expect_undoes(found, pose, 0.002) }
  }
}

test "two heavy datums only stop the fit being unique at an extreme ratio" {
  expect best(posed(floor[..3], Pose.identity(), [1e9, 1e9, 0.1])).is_unique
  expect not best(posed(floor[..3], Pose.identity(), [1e9, 1e9, 0.03])).is_unique
}

test "a frame that's too large isn't shrunk to fit" {
  datums = floor.map(reference => Datum { measured: reference * 1.01, reference, weight: 1.0 })
  gap = best(datums).movement.apply(datums[0].measured) - floor[0]
  expect (gap - vec3(-9.0, -4.5, 0.0)).length() <= 1e-9
}

table Noise | millimeters: F64 {
  gauge     | 1.0
  crash     | 50.0
  unrelated | 3000.0
}

test "no search finds a better fit" (seed: u64, count: DatumCount, noise: Noise) {
  var rng = random.new(seed)
  pose = random_pose(edit rng)
  datums = List.filled_by(count, _ => {
    reference = random_vector(edit rng, 1000.0)
    measured = pose.transform_point(reference + random_vector(edit rng, noise.millimeters))
    Datum { measured, reference, weight: random_weight(edit rng) }
  })

  found = best(datums).movement
  found_cost = cost(datums, point => found.apply(point))
  for start in [pose.inverse(), random_pose(edit rng)] {
    expect found_cost <= searched_cost(datums, start) * (1.0 + 1e-9)
  }
}
