import random
import ./testing/samples { random_pose, sound_datum }

test "the principal directions run from a layout's length to its height" (seed: u64) {
  var rng = random.new(seed)
  pose = random_pose(edit rng)
  sizes = [2000.0, 500.0, 10.0]
  var datums = List<Datum>()
  for i, unit in unit_vectors {
    for side in [-1.0, 1.0] {
      datums.push(sound_datum(pose.transform_point(unit * side * sizes[i])))
    }
  }

  for i, direction in principal_directions(fit.reference_cloud(datums)) {
    expected = pose.transform_point(unit_vectors[i]) - pose.at
    expect direction.dot(expected).abs().is_near(1.0, 1e-9)
  }
}
