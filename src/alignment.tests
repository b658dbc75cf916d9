import random
import vectors { vec3 }
import ./point_file { Kind }
import ./testing/search_model { searched_cost }
import ./testing/samples {
  floor, frame, random_pose, random_vector, random_weight, towers, triangle,
}

// Puts the frame somewhere in the shop, and adds up to `noise` to each measurement.
fn measure(edit points: List<Point>, edit rng: random.Rng, noise: F64) {
  pose = random_pose(edit rng)
  for edit point in points {
    point.measured = pose.transform_point(point.measured + random_vector(edit rng, noise))
  }
}

test "damage shows at its full size along the reference's axes, and nowhere else" (seed: u64) {
  var rng = random.new(seed), points = frame(floor, towers)
  damage = random_vector(edit rng, 300.0)
  points[5].measured += damage
  for edit point in points[..4] { point.weight = random_weight(edit rng) }
  measure(edit points, edit rng, 0.0)

  for i, residual in align(points).residuals {
    expect (residual.gap - if i == 5 { damage } else { Vector.zero() }).length() <= 1e-8
  }
}

// Returns six noisy datums with uneven weights, somewhere in the shop.
fn noisy_datums(edit rng: random.Rng) -> List<Point> {
  var points = frame(floor + towers)
  for edit point in points { point.weight = random_weight(edit rng) }
  measure(edit points, edit rng, 20.0)
  points
}

type OtherCount = Int where 1 <= it <= 20

test "other points in any row leave the movement exactly as it was" (seed: u64, count: OtherCount) {
  var rng = random.new(seed), points = noisy_datums(edit rng)
  alone = align(points)
  for i in 0..count {
    (measured, reference) = (random_vector(edit rng, 5000.0), random_vector(edit rng, 5000.0))
    other = Point { name: "other {i}", measured, reference, weight: none }
    points.insert(rng.below(points.size + 1), other)
  }

  crowded = align(points)
  expect crowded.movement == alone.movement
  expect crowded.residuals.filter(residual => residual.point.weight is not none) == alone.residuals
}

test "the order of the datums only changes the rounding" (seed: u64) {
  var rng = random.new(seed), points = noisy_datums(edit rng)
  first = align(points).movement
  rng.shuffle(edit points)
  for Residual { point, gap, .. } in align(points).residuals {
    expect (first.apply(point.measured) - point.reference - gap).length() <= 1e-8
  }
}

test "a datum with three times the weight keeps a third of the gap" {
  (left, right) = (vec3(0.0, -500.0, 0.0), vec3(0.0, 500.0, 0.0))
  var points = frame([left, right, vec3(900.0, 0.0, 0.0), vec3(-900.0, 0.0, 0.0)])
  points[0].weight = 3.0
  for edit point in points[2..] { point.weight = 1e-6 }
  points[1].measured += vec3(0.0, 2.0, 0.0)

  residuals = align(points).residuals
  expect residuals[0].gap.y.is_near(-0.5, 1e-5) and residuals[1].gap.y.is_near(1.5, 1e-5)
}

// With a random weight's own factor of 0.1 to 10, these span all that a file may hold.
fn weight_scale() -> F64 { each(1.01e-8, 1e-4, 1.0, 1e4, 0.99e8) }

test "no search beats the reported gaps, by the weights in the file" (seed: u64) {
  var rng = random.new(seed), points = frame(floor + towers, [Vector.zero()])
  scale = weight_scale()
  for edit point in points[..6] { point.weight = scale * random_weight(edit rng) }
  measure(edit points, edit rng, 50.0)

  datums = points.filter_map(point => Datum {
    measured: point.measured,
    reference: point.reference,
    weight: try point.weight,
  })

  residuals = align(points).residuals
  var reported = 0.0
  for i, datum in datums { reported += datum.weight * residuals[i].gap.length_squared() }
  expect reported <= searched_cost(datums, random_pose(edit rng)) * (1.0 + 1e-9)
}

// At the best fit the datums' pulls cancel, or a small shift or turn would bring them closer.
test "the weighted gaps leave no net pull or twist" (seed: u64) {
  var rng = random.new(seed), points = frame(floor + towers)
  scale = weight_scale()
  for edit point in points { point.weight = scale * random_weight(edit rng) }
  measure(edit points, edit rng, 50.0)

  var pull = Vector.zero(), twist = Vector.zero()
  for i, residual in align(points).residuals {
    force = residual.gap * (points[i].weight else panic("they're all datums"))
    pull += force
    twist += points[i].reference.cross(force)
  }

  expect pull.length() <= 1e-9 * scale and twist.length() <= 1e-6 * scale
}

test "fewer than three datums are refused, however many other points there are" {
  count = each(0..3)
  expect align(frame(floor[..count], towers)) fails :too_few_datums(_)
}

const rail: List<Vector> = [vec3(0.0, 0.0, 0.0), vec3(1000.0, 2.0, 0.0), vec3(3000.0, 0.0, 1.0)]

test "datums near a line are refused, whatever their weights and the other points" (seed: u64) {
  var rng = random.new(seed), points = frame(rail, towers)
  for edit point in points[..3] { point.weight = F64.from_decimal(1, rng.between(-9, 9)) }
  measure(edit points, edit rng, 1.0)
  expect align(points) fails :near_line(:by_position(:reference, _))
}

test "a line in the measurements alone is refused" {
  var points = frame(floor[..3])
  for i, position in rail { points[i].measured = position }
  expect align(points) fails :near_line(:by_position(:measured, _))
}

test "weights that leave the rotation to datums near a line are refused" {
  var points = frame(rail + towers)
  _ = align(points)
  for edit point in points[..3] { point.weight = 1e6 }
  expect align(points) fails :near_line(:by_weight(:reference, _))
}

// Returns a frame of datums that are at `slim` in one file, and at `wide` in the other.
fn slim_in(kind: Kind, slim: [Vector], wide: [Vector]) -> List<Point> {
  var points = frame(wide)
  for i, position in slim {
    match kind {
      :measured => points[i].measured = position
      :reference => points[i].reference = position
    }
  }

  points
}

// Returns the refusal, or none if the frame is accepted.
fn refusal_of(points: [Point]) -> Refusal? {
  _ = align(points) catch refusal { return refusal }
  none
}

test "a triangle in either file has to be 2% as high as it's long" {
  kind = each(Kind.all)
  expect refusal_of(slim_in(kind, triangle(2000.0, 40.1), triangle(2000.0, 44.0))) is none
  expect refusal_of(slim_in(kind, triangle(2000.0, 39.9), triangle(2000.0, 44.0)))
      is some(:near_line(:by_position(named, shape)))
    and named == kind
    and shape.leverage.is_near(19.95, 1e-9)
}

// Returns a triangle, and then many points that are scattered 4 mm above and below its base.
fn crowded_triangle(height: F64) -> List<Vector> {
  triangle(2000.0, height)
    + List.filled_by(100, i => vec3(F64(i) * 20.0, 0.0, if i % 2 == 0 { 4.0 } else { -4.0 }))
}

test "weights can't rescue datums that are near a line with equal ones" {
  kind = each(Kind.all)
  var points = slim_in(kind, crowded_triangle(60.0), crowded_triangle(200.0))
  for edit point in points[..3] { point.weight = 1e6 }

  // With their own weights, they'd pass.
  expect not line.shape_of(fit.reference_cloud(datums_of(points))).is_near_line()
  expect not line.shape_of(fit.measured_cloud(datums_of(points))).is_near_line()

  expect refusal_of(points) is some(:near_line(:by_position(named, _))) and named == kind
}

test "one datum pinned by the largest weight isn't taken for a line" (seed: u64) {
  var rng = random.new(seed), points = frame(floor, towers)
  for edit point in points[..4] { point.weight = 1e-9 }
  points[rng.below(4)].weight = 1e9
  measure(edit points, edit rng, 0.0)
  expect align(points).residuals.all(residual => residual.gap.length() <= 1e-8)
}

test "heavy datums near a line in either file alone are refused" {
  kind = each(Kind.all)
  var points = slim_in(kind, triangle(2000.0, 2.0), triangle(2000.0, 100.0) + towers)
  _ = align(points)
  for edit point in points[..3] { point.weight = 1e6 }
  expect refusal_of(points) is some(:near_line(:by_weight(named, _))) and named == kind
}

type RailCount = Int where 3 <= it <= 40

// This knows nothing of leverage. It only scatters datums about a line that it chose itself.
test "datums in a thin tube get no numbers, at any size and with any weights" (
  seed: u64,
  count: RailCount,
  kind: Kind,
) {
  var rng = random.new(seed)
  pose = random_pose(edit rng)
  length = F64(10).pow(7.0 * rng.float() - 1.0)
  crowding = F64(rng.between(1, 8))
  tube = List.filled_by(count, i => {
    along = if i < 2 { F64(i) } else { rng.float().pow(crowding) }
    scatter = random_vector(edit rng, max(0.003 * length, 0.3))
    pose.transform_point(vec3(along * length, scatter.y, scatter.z))
  })

  var points = slim_in(kind, tube, List.filled_by(count, _ => random_vector(edit rng, 2000.0)))
  for edit point in points { point.weight = F64.from_decimal(1, rng.between(-9, 9)) }
  expect refusal_of(points + frame([], towers)) is some(:near_line(:by_position(_, _)))
}

test "swapped names that leave the rotation open are refused" {
  var points = frame([
    vec3(0.0, 0.0, 0.0),
    vec3(900.0, 0.0, 0.0),
    vec3(900.0, 900.0, 0.0),
    vec3(0.0, 900.0, 0.0),
  ])
  (points[0].measured, points[1].measured) = (points[1].reference, points[0].reference)
  expect align(points) fails :no_single_fit
}

type Slip = x_backward | y_backward | z_backward | x_and_y_swapped

fn record_with(edit points: List<Point>, slip: Slip) {
  for edit point in points {
    Vector { x, y, z } = point.measured
    point.measured = match slip {
      :x_backward => vec3(-x, y, z)
      :y_backward => vec3(x, -y, z)
      :z_backward => vec3(x, y, -z)
      :x_and_y_swapped => vec3(y, x, z)
    }
  }
}

test "mirrored datums are refused, even with noise and a bent one" (seed: u64, slip: Slip) {
  var rng = random.new(seed), points = frame(floor + towers)
  for edit point in points { point.weight = random_weight(edit rng) }
  points[rng.below(6)].measured += random_vector(edit rng, 20.0)
  measure(edit points, edit rng, 1.0)
  _ = align(points)

  record_with(edit points, slip)
  expect align(points) fails :mirrored_datums(_)
}

test "two axes backward are only a half turn" {
  var points = frame(floor + towers)
  record_with(edit points, :x_backward)
  record_with(edit points, :z_backward)
  expect align(points).residuals.all(residual => residual.gap.length() <= 1e-8)
}

const tetrahedron: List<Vector> = [
  vec3(1.0, 1.0, 1.0),
  vec3(1.0, -1.0, -1.0),
  vec3(-1.0, 1.0, -1.0),
  vec3(-1.0, -1.0, 1.0),
]

test "a mirrored regular tetrahedron is called a mirror image" {
  var points = frame(tetrahedron.map(corner => corner * 500.0))
  record_with(edit points, :y_backward)
  expect align(points) fails :mirrored_datums(_)
}

test "a sloppy light datum doesn't hide a mirror image" {
  var points = frame(floor + [vec3(900.0, 0.0, 30.0), vec3(400.0, 0.0, 0.0)])
  points[5].weight = 0.001
  points[5].measured += vec3(60.0, 0.0, 0.0)
  record_with(edit points, :z_backward)
  expect align(points) fails :mirrored_datums(_)
}

test "noise in heavy flat datums doesn't hide a mirror image" {
  var points = frame(floor + towers[..1])
  for edit point in points[..4] { point.weight = 1e8 }
  points[0].measured += vec3(1.0, 0.0, 0.0)
  record_with(edit points, :z_backward)
  expect align(points) fails :mirrored_datums(_)
}

type FlatCount = Int where 3 <= it <= 4

test "noisy datums in or near one plane are accepted, the right way up" (
  seed: u64,
  count: FlatCount,
  is_exactly_flat: Bool,
) {
  var rng = random.new(seed)
  datums = floor[..count].map(
    corner => corner + random_vector(edit rng, if is_exactly_flat { 0.0 } else { 2.0 })
  )
  var points = frame(datums, towers)
  for edit point in points[..count] { point.weight = random_weight(edit rng) }
  measure(edit points, edit rng, 1.0)
  expect align(points).residuals.all(residual => residual.gap.length() <= 10.0)
}

test "a bent datum in a flat reference isn't a mirror image" {
  var points = frame(floor)
  points[each(0..4)].measured += vec3(0.0, 0.0, each(-80.0, 80.0))
  _ = align(points)
}

// Returns four datums that are within `height` of one plane.
fn twisted(height: F64) -> List<Vector> {
  [
    vec3(900.0, 500.0, height),
    vec3(900.0, -500.0, -height),
    vec3(-900.0, -500.0, height),
    vec3(-900.0, 500.0, -height),
  ]
}

test "a twist that's reversed is a mirror image only beyond ordinary error" {
  height: F64 = each(0.1, 2.4, 2.6, 40.0)
  var points = frame(twisted(height))
  record_with(edit points, :z_backward)
  if height < 2.5 { _ = align(points) } else { expect align(points) fails :mirrored_datums(_) }
}

// Errors of 1 mm have reversed this floor's slight twist, and its light fifth datum is 6 mm off.
fn noisy_floor_with_sloppy_datum() -> List<Point> {
  var points = frame(twisted(0.5) + [Vector.zero()], towers)
  for i, position in twisted(-0.5) { points[i].measured = position }
  points[4].weight = 0.01
  points[4].measured += vec3(6.0, 0.0, 0.0)
  points
}

test "a sloppy light datum doesn't turn the noise in flat ones into a mirror image" {
  expect not align(noisy_floor_with_sloppy_datum()).may_be_mirrored
}

test "a sloppy light datum doesn't let the noise in flat ones rule out a mirror image" {
  var points = noisy_floor_with_sloppy_datum()
  record_with(edit points, each(Slip.all))
  expect align(points) fails :mirrored_points(2)
}

// A random search found this sound frame. No error is over 1.3 mm, but the heavy datums are nearly
// in line, so theirs tilt the fit until a light one is 7 mm off.
fn floor_tilted_by_noise() -> List<Point> {
  datums = [
    (vec3(231.5, 92.7, 0.932), vec3(0.45, -0.18, -1.229), 1.844),
    (vec3(1497.6, 242.8, -0.165), vec3(0.07, 0.18, 1.198), 199.5),
    (vec3(965.1, 19.1, -0.383), vec3(0.48, -0.16, 0.579), 0.166),
    (vec3(249.6, -340.7, -0.778), vec3(0.39, 0.44, -0.198), 0.01),
    (vec3(-34.2, -104.2, 0.828), vec3(-0.06, -0.42, -0.139), 0.006),
    (vec3(355.1, 78.0, -0.036), vec3(0.3, 0.41, 1.158), 29.01),
  ]
  var points = frame(datums.map(datum => datum.0), towers)
  for i, (_, error, weight) in datums {
    points[i].measured += error
    points[i].weight = weight
  }

  points
}

test "uneven weights don't turn the noise in flat datums into a mirror image" {
  points = floor_tilted_by_noise()
  expect not align(points).may_be_mirrored

  // With no points off their plane to settle it, they get a warning.
  expect align(points[..6]).may_be_mirrored
}

test "uneven weights don't let the noise in flat datums rule out a mirror image" {
  var points = floor_tilted_by_noise()
  record_with(edit points, each(Slip.all))
  expect align(points) fails :mirrored_points(2)
}

test "datums share a plane if their references are within 2.5 mm of one" (seed: u64) {
  var rng = random.new(seed)
  height: F64 = each(2.49, 2.51)
  pose = random_pose(edit rng)
  datums = twisted(height).map(position => Datum {
    measured: random_vector(edit rng, 1000.0),
    reference: pose.transform_point(position),
    weight: random_weight(edit rng),
  })

  expect mirror.share_a_plane(datums) == (height < 2.5)
}

test "one datum on either side of the plane is enough to show a mirror image" {
  var points = frame(floor + [vec3(900.0, 0.0, each(-8.0, 8.0))])
  record_with(edit points, :z_backward)
  expect align(points) fails :mirrored_datums(_)
}

// The light fifth datum should be 4 mm above the floor, but was measured 2.5 mm below it.
fn floor_with_low_datum(others: [Vector]) -> List<Point> {
  var points = frame(floor + [vec3(900.0, 0.0, 4.0)], others)
  points[4].weight = 0.01
  points[4].measured -= vec3(0.0, 0.0, 6.5)
  points
}

test "one low datum doesn't make a mirror image of a frame whose towers are in place" {
  expect not align(floor_with_low_datum(towers)).may_be_mirrored
  expect align(floor_with_low_datum(towers[..1])).may_be_mirrored
}

test "one low datum doesn't hide a mirror image that the towers show" {
  var points = floor_with_low_datum(towers)
  record_with(edit points, each(Slip.all))
  expect align(points) fails :mirrored_points(2)
  expect align(points[..6]).may_be_mirrored
}

test "small dents in the floor don't hide a mirror image that the towers show" {
  var points = frame(floor, [vec3(500.0, 0.0, 4.0), vec3(900.0, 0.0, 4.0)] + towers)
  for edit point in points[4..6] { point.measured -= vec3(0.0, 0.0, 8.0) }
  record_with(edit points, each(Slip.all))
  expect align(points) fails :mirrored_points(2)
  expect align(points[..7]).may_be_mirrored
}

// This knows nothing of votes or planes. It only knows which way it recorded the frame.
test "whatever small errors the floor has, the towers show which way the axes run" (
  seed: u64,
  slip: Slip,
) {
  var rng = random.new(seed)
  (datum_count, other_count) = (rng.below(3), rng.below(4))
  inner = List.filled_by(datum_count + other_count, _ => {
    vec3(1800.0 * rng.float(), 800.0 * rng.float() - 400.0, 24.0 * rng.float() - 12.0)
  })

  var points = frame(floor + inner[..datum_count], copy inner[datum_count..] + towers)
  for edit point in points[..4] { point.weight = random_weight(edit rng) }
  for edit point in points[4..4 + datum_count] { point.weight = 0.01 * random_weight(edit rng) }
  for edit point in points[4..4 + inner.size] {
    point.measured += vec3(0.0, 0.0, 48.0 * rng.float() - 24.0)
  }

  measure(edit points, edit rng, 1.0)
  expect not align(points).may_be_mirrored

  record_with(edit points, slip)
  expect refusal_of(points) is some(:mirrored_datums(_) | :mirrored_points(_))
}

test "with flat datums, the other points decide whatever the weights" (seed: u64, slip: Slip) {
  var rng = random.new(seed)
  datums = (floor + [vec3(400.0, 0.0, 0.0), vec3(900.0, -400.0, 0.0)]).map(
    position => position + random_vector(edit rng, 1.0)
  )
  var points = frame(datums, towers)
  for edit point in points[..6] { point.weight = F64.from_decimal(1, rng.between(-2, 2)) }
  points[rng.below(6)].measured += random_vector(edit rng, 8.0)
  measure(edit points, edit rng, 1.0)
  expect not align(points).may_be_mirrored

  record_with(edit points, slip)
  expect align(points) fails :mirrored_points(2)
}

test "with flat datums, the other points show a mirror image" (
  seed: u64,
  count: FlatCount,
  slip: Slip,
) {
  var rng = random.new(seed), points = frame(floor[..count], towers)
  points[count].measured += random_vector(edit rng, 60.0)
  measure(edit points, edit rng, 1.0)
  expect not align(points).may_be_mirrored

  record_with(edit points, slip)
  expect align(points) fails :mirrored_points(2)
}

test "a frame that's all in one plane is accepted, even with an axis backward" (
  seed: u64,
  slip: Slip,
) {
  var rng = random.new(seed), points = frame(floor[..3], floor[3..])
  measure(edit points, edit rng, 0.0)
  record_with(edit points, slip)
  aligned = align(points)
  expect not aligned.may_be_mirrored
    and aligned.residuals.all(residual => residual.gap.length() <= 1e-8)
}

// Returns a frame whose rail ends have sagged to as far below the floor as they should be above it.
fn sagged(height: F64, datums: [Vector], sound: [Vector]) -> List<Point> {
  var points =
    frame(datums, copy sound + [vec3(-1200.0, -400.0, height), vec3(-1200.0, 400.0, height)])
  for edit point in points[points.size - 2..] { point.measured -= vec3(0.0, 0.0, 2.0 * height) }
  points
}

test "damage that looks mirrored only gets a warning, unless it's over 100 mm" {
  expect align(sagged(49.0, floor, [])).may_be_mirrored
  expect align(sagged(51.0, floor, [])) fails :mirrored_points(2)
}

test "sound points or datums off the plane show that such damage is real" {
  expect align(sagged(200.0, floor, towers[..1])).may_be_mirrored
  expect not align(sagged(200.0, floor, towers)).may_be_mirrored
  expect not align(sagged(200.0, floor + towers[..1], [])).may_be_mirrored
}

test "a datum off the plane gets a sag accepted, up to about ten times its height" {
  datums = floor + [vec3(900.0, 0.0, 40.0)]  // The mirrored fit leaves this one 64 mm off.
  expect not align(sagged(99.0, datums, [])).may_be_mirrored
  expect align(sagged(each(101.0, 300.0), datums, [])).may_be_mirrored  // It's over 200 mm off.
  expect align(sagged(340.0, datums, [])) fails :mirrored_points(2)
}

test "no damage gets a frame refused if a sound datum is well off the plane" {
  expect not align(sagged(1000.0, floor + towers[..1], [])).may_be_mirrored

  // The rail ends are 10 m off, and the mirrored fit would leave nothing over 2.4 m off.
  expect align(sagged(5000.0, floor + towers[..1], [])).may_be_mirrored
}

test "a sound frame isn't called a mirror image when rounding decides both fits" (seed: u64) {
  var rng = random.new(seed), points = frame(floor[..3], towers)
  for edit point in points[..2] { point.weight = 1e9 }
  points[2].weight = 1e-7
  measure(edit points, edit rng, 0.0)
  expect align(points) fails :no_single_fit
}

test "one of many equal mirrored fits is no evidence" {
  // These datums fit just as well reflected in any plane through the x axis, so some mirrored fit
  // would explain any swing about that axis.
  bar = [vec3(50.0, 2.0, 0.0), vec3(50.0, -2.0, 0.0), vec3(-50.0, 0.0, 2.0), vec3(-50.0, 0.0, -2.0)]
  var points = frame(bar, towers)
  slip: Slip = each(:y_backward, :z_backward)
  var swung = copy points[4..]
  record_with(edit swung, slip)
  expect not align(copy points[..4] + swung).may_be_mirrored
}

// Returns a frame with sound datums and one or two sound towers, whose subframe has dropped by up
// to 300 mm. That's often to about where its mirror image would be.
fn dropped_subframe(edit rng: random.Rng) -> List<Point> {
  height = 30.0 + 90.0 * rng.float()
  subframe = List.filled_by(rng.between(1, 6), i => vec3(-400.0, 150.0 * F64(i) - 380.0, height))
  var points = frame(floor, subframe + towers[..rng.between(1, 2)])
  drop = height * (1.5 + rng.float())
  for edit point in points[4..4 + subframe.size] { point.measured.z -= drop }
  for edit point in points[..4] { point.weight = random_weight(edit rng) }
  measure(edit points, edit rng, 1.0)
  points
}

test "a dropped subframe never hides a backward axis that a tower shows" (seed: u64, slip: Slip) {
  var rng = random.new(seed), points = dropped_subframe(edit rng)
  record_with(edit points, slip)
  expect refusal_of(points) is some(:mirrored_points(_)) or align(points).may_be_mirrored
}

test "a dropped subframe never gets a frame refused whose tower is in place" (seed: u64) {
  var rng = random.new(seed)
  expect refusal_of(dropped_subframe(edit rng)) is none
}

test "datums that dropped to their mirror images only get a warning if a tower is in place" {
  var points = frame(floor + [vec3(900.0, 0.0, 90.0)], towers[..1])
  points[4].measured.z = -90.0
  expect align(points[..5]) fails :mirrored_datums(_)
  expect align(points).may_be_mirrored
}

test "a frame that's let off as a mirror image still needs a single fit" {
  var points = frame(tetrahedron.map(corner => corner * 100.0))
  record_with(edit points, :y_backward)

  // These agree with whichever of the equal fits was found.
  movement = fit.best(datums_of(points)).movement
  for i, corner in tetrahedron {
    measured = corner * 2000.0
    points.push(Point {
      name: "far {i}",
      measured,
      reference: movement.apply(measured),
      weight: none,
    })
  }

  expect align(points) fails :no_single_fit
}
