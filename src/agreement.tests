import vectors { vec3 }
import ./testing/samples { floor, frame, towers }

test "a bent datum is named, and the frame is aligned as if it had no weight" {
  var points = frame(floor + towers, [vec3(-1250.0, 420.0, 180.0)])
  points.swap(0, 6)
  points[2].measured += vec3(0.0, 6.0, 8.0)
  found = align(points, 1.0)
  expect found.choice == Choice { tolerance: 1.0, datum_count: 6, set_aside: ["p2"], rival: none }
  expect alignment.overall(found.alignment.residuals[2].gap) == 10.0

  points[2].weight = none
  expect found.alignment == alignment.align(points)
}

test "the rival is all that the second best group would set aside" {
  var points = frame(floor + towers[..1])
  points[0].measured += vec3(0.0, 0.0, 3.0)
  points[4].measured += vec3(-40.0, 0.0, 40.0)
  Choice { set_aside, rival, .. } = align(points, 0.5).choice
  expect set_aside == ["p3", "p4"] and rival == ["p2", "p4"]
}

test "a mirror image is refused, though its floor agrees" {
  var points = frame(floor + towers[..1])
  points[4].measured.z = -620.0
  expect align(points, 1.0) fails :refused(:mirrored_datums(_))
}

test "a mirror image that only the kept datums show is refused" {
  // The last datum speaks against the mirror until it's set aside. Then it's outvoted.
  var points = frame(floor + [vec3(900.0, 0.0, 600.0)], towers + [vec3(2300.0, 0.0, 500.0)])
  points[4].measured.z += 30.0
  for edit point in points[5..] { point.measured.z *= -1.0 }
  expect alignment.align(points) succeeds
  expect align(points, 1.0) fails :refused(:mirrored_points(3))
}

test "20 datums are allowed, and 21 are too many even if they'd be refused" {
  arch = List.filled_by(20, i => vec3(F64(i) * 100.0, F64(i * i), 0.0))
  expect align(frame(arch, towers), 1.0).choice.set_aside.is_empty()

  line = List.filled_by(21, i => vec3(F64(i) * 100.0, 0.0, 0.0))
  expect align(frame(line), 1.0) fails :too_many_datums(21)
  expect align(frame(line[..20]), 1.0) fails :refused(:near_line(:by_position(_, _)))
}
