test "a third of a turn about the diagonal takes each axis to the next" {
  rotation = Rotation.from_quaternion(0.5, 0.5, 0.5, 0.5)
  expect rotation.apply(vec3(1.0, 2.0, 3.0)) == vec3(3.0, 1.0, 2.0)
  expect rotation.degrees().is_near(120.0, 1e-12)
}

test "the angle is right with no turn, a tiny one and a half turn" {
  degrees: F64 = each(0.0, 1e-7, 37.0, 180.0)
  half = degrees.to_radians() / 2.0
  rotation = Rotation.from_quaternion(half.cos(), 0.6 * half.sin(), 0.0, -0.8 * half.sin())
  expect rotation.degrees().is_near(degrees, 1e-12)
}

test "a movement rotates first, and then shifts" {
  half_turn = Rotation.from_quaternion(0.0, 0.0, 0.0, 1.0)
  movement = Movement { rotation: half_turn, shift: vec3(10.0, 20.0, 30.0) }
  expect movement.apply(vec3(1.0, 2.0, 3.0)) == vec3(9.0, 18.0, 33.0)
}
