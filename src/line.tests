import random
import vectors { vec3 }
import ./cloud { Member }
import ./testing/samples { floor, random_pose, random_vector, towers, triangle }

fn shape(points: [Vector], weights: [F64]) -> Shape {
  shape_of(Cloud(List.filled_by(points.size, i => Member {
    position: points[i],
    weight: weights[i],
  })))
}

test "a slim triangle's leverage is half its height" {
  found = shape(triangle(2000.0, 100.0), [1.0; 3])
  expect found.length.is_near(2000.0, 1e-9) and found.leverage.is_near(50.0, 1e-9)
}

test "the limit is a hundredth of the length, and at least a millimeter" {
  expect shape(triangle(2000.0, 39.9), [1.0; 3]).is_near_line()
  expect not shape(triangle(2000.0, 40.1), [1.0; 3]).is_near_line()
  expect shape(triangle(20.0, 1.9), [1.0; 3]).is_near_line()
  expect not shape(triangle(20.0, 2.1), [1.0; 3]).is_near_line()
  expect not Shape { length: 2000.0, leverage: 20.0 }.is_near_line()
}

test "datums on a line, or all in one place, have no leverage" {
  expect shape(triangle(2000.0, 0.0), [1.0; 3]) == Shape { length: 2000.0, leverage: 0.0 }
  expect shape(triangle(0.0, 0.0), [1.0; 3]) == Shape { length: 0.0, leverage: 0.0 }
}

test "many datums along a rail don't outvote one across from it" {
  rail = List.filled_by(200, i => vec3(F64(i) * 15.0, 0.0, 0.0))
  expect not shape(rail + [vec3(1500.0, 200.0, 0.0)], [1.0; 201]).is_near_line()
}

test "a light datum can't hold the frame against heavy ones that are nearly in line" {
  points = triangle(2000.0, 2.0) + [vec3(1000.0, 0.0, 800.0)]
  expect not shape(points, [1.0, 1.0, 1.0, 1.0]).is_near_line()
  expect shape(points, [1e6, 1e6, 1e6, 1.0]).is_near_line()
}

test "two heavy datums side by side don't hide a line" {
  points = [vec3(0.0, 0.0, 0.0), vec3(0.0, 10.0, 0.0), vec3(3000.0, 0.0, 0.0)]
  expect shape(points, [1e6, 1e6, 1.0]).is_near_line()
}

type Count = Int where 3 <= it <= 6

test "datums within a few millimeters of any line are near it" (seed: u64, count: Count) {
  var rng = random.new(seed)
  pose = random_pose(edit rng)
  points = List.filled_by(count, i => {
    pose.transform_point(vec3(F64(i) * 1000.0, 0.0, 0.0) + random_vector(edit rng, 5.0))
  })

  expect shape(points, List.filled(count, 1.0)).is_near_line()
}

test "well spread datums aren't near a line, however they're weighted" (seed: u64, count: Count) {
  var rng = random.new(seed)
  pose = random_pose(edit rng)
  points = (floor + towers)[..count].map(point => pose.transform_point(point))
  weights = List.filled_by(count, _ => F64.from_decimal(1, rng.between(-3, 9)))
  expect not shape(points, weights).is_near_line()
}
