import random
import vectors { vec3 }
import ./testing/choice_model { crashed_datums, modeled_choices, random_tolerance }
import ./testing/samples { floor, sound_datum, towers }

// Returns the places of the datums that each group leaves out, best group first.
fn left_out(datums: [Datum], tolerance: F64) -> List<List<Int>> {
  places = List.filled_by(datums.size, place => Int(place))
  largest_agreeing(datums, tolerance)
    .map(candidate => places.filter(place => not has(candidate.group, place)))
}

test "the groups and their order match a slow model's" (seed: u64) {
  var rng = random.new(seed)
  (datums, tolerance) = (crashed_datums(edit rng), random_tolerance(edit rng))
  expect largest_agreeing(datums, tolerance)
      .map(candidate => List.filled_by(datums.size, place => has(candidate.group, place)))
    == modeled_choices(datums, tolerance)
}

test "a bent datum is left out, even if it's so heavy that it has the smallest gap" {
  var datums = (floor + towers).map(at => sound_datum(at))
  expect left_out(datums, 1.0) == [[]]
  bent = each(0..6)
  datums[bent].measured += vec3(10.0, 10.0, 10.0)
  datums[bent].weight = each(0.001, 1.0, 1000.0)
  expect left_out(datums, 1.0) == [[bent]]
}

test "half of the datums aren't enough, whatever their weights" {
  var datums = (floor + towers).map(at => sound_datum(at))
  for edit datum in datums[..3] { datum.weight = 1000.0 }
  datums[3].measured += vec3(30.0, 30.0, 0.0)
  datums[4].measured += vec3(-40.0, 0.0, 20.0)
  datums[5].measured += vec3(0.0, 50.0, 30.0)
  expect left_out(datums, 1.0).is_empty()
  expect left_out(datums[..5], 1.0) == [[3, 4]]
}

test "two datums aren't enough, even out of three" {
  var datums = floor[..3].map(at => sound_datum(at))
  datums[2].measured += vec3(30.0, 0.0, 0.0)
  expect left_out(datums, 1.0).is_empty()
  expect left_out(datums[..each(0..3)], 1.0).is_empty()
}

test "groups that tie are ranked by the earliest datum that they keep" {
  // Any three corners fit, since the fit can tilt.
  var datums = floor.map(at => sound_datum(at))
  datums[each(0..4)].measured += vec3(0.0, 0.0, 3.0)
  expect left_out(datums, 0.5) == [[3], [2], [1], [0]]
}

test "a group near a line doesn't agree" {
  positions = [
    vec3(0.0, 0.0, 0.0),
    vec3(1000.0, 5.0, 0.0),
    vec3(2000.0, 0.0, 0.0),
    vec3(1000.0, 900.0, 0.0),
  ]
  var datums = positions.map(at => sound_datum(at))
  datums[3].measured += vec3(0.0, 30.0, 0.0)
  expect fit.best(datums[..3]).is_unique
  expect left_out(datums, 1.0).is_empty()
}

test "a group that fits many rotations doesn't agree" {
  // Only the bent datum is heavy enough to hold the frame about the line through the first two.
  var datums = floor.map(at => sound_datum(at))
  for i, weight in [1e3, 1e3, 1e-9, 1e3] { datums[i].weight = weight }
  datums[3].measured += vec3(30.0, 0.0, 0.0)
  expect line.problem_with(datums[..3]) is none
  expect left_out(datums, 1.0).is_empty()
}
