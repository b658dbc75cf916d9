// Says whether the measurements are a mirror image of the reference.
//
// The sign of a determinant can't say: when the datums share a plane, noise decides it. So this
// fits the measurements a second time with an axis reversed, and asks whether that's clearly
// better. It goes in three stages, and each can override the verdict of those before it:
//
// 1. A vote. The datums settle it if they clearly favor a fit, or else every point is counted. If
//    the datums share a plane, the other points are asked in their place.
// 2. Decisive points, whose gaps dwarf all that's against them. One that disagrees with the vote
//    turns it into a warning, and two reverse it.
// 3. The largest gaps. If the verdict's fit is far worse than the other, it's only a warning.
import vectors { vec3 }
import ./cloud { Weight }
import ./fit { Datum, Fit }
import ./geometry { principal_directions, with_equal_weights }
import ./movement { Movement, Vector }
import ./survey { Point }

// In millimeters. A gap this small may be ordinary error, so it's no evidence of a mirror image.
const ordinary_gap = 5.0

// A crash can push a few points to where their mirror images would be, but hardly from this far.
const large_gap = 100.0

// A fit that leaves a gap this large is in doubt, if the other fit leaves nothing like it.
const huge_gap = 200.0

// One fit is clearly better than the other if it makes a gap this many times smaller.
const clear_ratio = 3.0

// A large gap outweighs any number of gaps that are this many times smaller.
const decisive_ratio = 10.0

// How far a point is from its reference after the plain fit, and after the mirrored one.
data Gaps { weight: Weight?, plain: F64, mirrored: F64 }

// One datum's gap after each fit.
pub type Evidence { pub readonly plain: F64, pub readonly mirrored: F64 }
  // The technician reads these as the reason for a refusal, so they have to bear it out.
  claim speaks_for_mirror(@plain, @mirrored)

pub type Verdict =
  | not_mirrored
  | doubtful
  | shown_by_datums(Evidence)
  | shown_by_other_points(count: Int)

// `plain` is the best fit of `datums`, which are those among `points`.
pub fn verdict(points: [Point], datums: [Datum], plain: Movement) -> Verdict {
  claim if all_fit(points, plain) { result is :not_mirrored }
  claim if is_refusal(result) and (share_a_plane(datums) or datums_fit(points, plain)) {
    far_count(points, plain) >= 2
  }

  claim if result is not :not_mirrored { explains_a_gap(points, plain, mirrored_fit(datums)) }
  claim if explains_frame(points, plain, mirrored_fit(datums)) { is_refusal(result) }
  claim if explains_datums(points, plain, mirrored_fit(datums)) and not share_a_plane(datums) {
    is_refusal(result)
  }

  claim shown_backward(points, plain, mirrored_fit(datums)) == 0
    or is_refusal(result)
    or (shown_backward(points, plain, mirrored_fit(datums)) == 1 and result is :doubtful)
  claim shown_forward(points, plain, mirrored_fit(datums)) == 0
    or result is :not_mirrored
    or (shown_forward(points, plain, mirrored_fit(datums)) == 1 and result is :doubtful)
  claim if result is :shown_by_other_points(count) {
    count == favoring_count(points, datums, plain)
  }

  claim if mirrored_is_far_closer(points, plain, mirrored_fit(datums)) {
    result is not :not_mirrored
  }

  claim if plain_is_far_closer(points, plain, mirrored_fit(datums)) { not is_refusal(result) }

  mirrored = mirrored_fit(datums)
  if not mirrored.is_unique { return :not_mirrored }  // An arbitrary fit is no evidence.

  gaps = points.map(point => Gaps {
    weight: point.weight,
    plain: (plain.apply(point.measured) - point.reference).length(),
    mirrored: (mirrored.movement.apply(reversed(point.measured)) - point.reference).length(),
  })

  prove every i in 0..points.size {
    identical(gaps[i].plain, gap_after(plain, points[i]))
      and identical(gaps[i].mirrored, mirrored_gap_after(mirrored.movement, points[i]))
      and identical(gaps[i].weight, points[i].weight)
  }

  proof when_a_gap_stands_out(points, plain, mirrored, gaps)
  prove gaps.count(gap => gap.plain > 100.0) >= far_count(points, plain)
  prove if datums_fit(points, plain) {
    gaps.count(gap => gap.plain > 100.0) == far_count(points, plain)
  }

  prove gaps.count(gap => gap.weight is none and gap.plain > 200.0)
    == points.count(point => point.weight is none and gap_after(plain, point) > 200.0)
  prove gaps.count(gap => gap.weight is none and gap.mirrored > 200.0) == points.count(
    point => point.weight is none and mirrored_gap_after(mirrored.movement, point) > 200.0
  )

  is_flat = share_a_plane(datums)
  voters: [Gaps] = if is_flat { gaps.filter(gap => not gap.is_datum()) } else { gaps }
  prove in_favor_count(voters) == favoring_count(points, datums, plain) by { cases is_flat }

  voted = if is_flat { first_ask_other_points(voters, gaps) } else { first_ask_datums(gaps) }
  revised = then_heed_decisive_points(voted, voters)
  finally_heed_largest_gaps(revised, gaps)
}

// Heavy damage can win the vote for a fit that leaves a sound point a meter off. So if the other
// fit is far closer, the verdict is only a warning.
fn finally_heed_largest_gaps(revised: Verdict, gaps: [Gaps]) -> Verdict {
  claim identical(result, revised) or result is :doubtful
  claim if revised is :not_mirrored { (result is :doubtful) == plain_gap_stands_out(gaps) }
  claim if is_refusal(revised) { (result is :doubtful) == mirrored_gap_stands_out(gaps) }

  is_contradicted = match revised {
    :not_mirrored => largest_gaps_favor_mirror(gaps)
    :doubtful => false
    :shown_by_datums(_) | :shown_by_other_points(_) =>
      largest_gaps_favor_mirror(gaps.map(gap => gap.exchanged()))
  }

  if is_contradicted { :doubtful } else { revised }
}

// Compares the largest gap that each fit leaves, which may be at different points.
fn largest_gaps_favor_mirror(gaps: [Gaps]) -> Bool {
  claim result == plain_gap_stands_out(gaps)

  var needed = huge_gap
  for at, gap in gaps {
    invariant every worst in gaps {
      (worst.plain > needed)
        == (worst.plain > 200.0 and every i in 0..at { gaps[i].mirrored * 3.0 < worst.plain })
    }

    needed = max(needed, gap.mirrored * clear_ratio)
  }

  gaps.any(gap => gap.plain > needed)
}

// Such datums are within an ordinary gap of their own mirror image, so their errors could make them
// favor either fit. The weights are left out, since uneven ones only magnify those errors.
pub fn share_a_plane(datums: [Datum]) -> Bool {
  cloud = fit.reference_cloud(with_equal_weights(datums))
  [_, _, normal] = principal_directions(cloud)
  cloud.members.all(member => 2.0 * member.position.dot(normal).abs() <= ordinary_gap)
}

// Returns the best fit of the datums with an axis of their measurements reversed.
pub fn mirrored_fit(datums: [Datum]) -> Fit {
  fit.best(datums.map(datum => Datum { ..datum, measured: reversed(datum.measured) }))
}

// Any axis will do, since all mirror images are rotations of one another.
fn reversed(v: Vector) -> Vector { vec3(-v.x, v.y, v.z) }

fn first_ask_datums(gaps: [Gaps]) -> Verdict {
  // However one point is bent, that alone isn't enough to refuse a frame whose datums fit.
  claim if result is :shown_by_other_points(_) { gaps.count(gap => gap.plain > 100.0) >= 2 }

  // It's never even suspected unless it would cut some point's gap to under a third.
  claim if result is not :not_mirrored { any_speaks_for_mirror(gaps) }

  claim if result is :shown_by_datums(_) {
    gaps.any(gap => gap.weight is not none and speaks_for_mirror(gap.plain, gap.mirrored))
  }

  // A mirror image that explains the datums, or else the whole frame, is always judged to be one.
  claim if gaps.all(gap => gap.weight is none or (gap.mirrored <= 5.0 and not gap.plain.is_nan()))
      and gaps.any(gap => gap.weight is not none and gap.plain > 15.0) {
    result is :shown_by_datums(_)
  }

  claim if gaps.all(gap => gap.mirrored <= 5.0) and gaps.count(gap => gap.plain > 100.0) >= 2 {
    is_refusal(result)
  }

  claim counts_all_in_favor(gaps, result)

  plain = datum_misfit(gaps, gap => gap.plain)
  mirrored = datum_misfit(gaps, gap => gap.mirrored)
  spec datums_match =
    gaps.all(gap => gap.weight is none or (gap.mirrored <= 5.0 and not gap.plain.is_nan()))
  prove if datums_match { mirrored.worst <= 5.0 }
  prove if datums_match { not plain.worst.is_nan() }
  prove if datums_match and gaps.any(gap => gap.weight is not none and gap.plain > 15.0) {
    plain.worst > 15.0
  }

  prove every gap in gaps {
    if gap.mirrored <= 5.0 and gap.plain > 15.0 { gap.favors_mirror() }
  }

  prove every gap in gaps {
    if gap.mirrored <= 5.0 { not gap.favors_plain() }
  }

  // Some datum has to favor a fit by itself. Otherwise noise could decide the weighted measure.
  in_favor = gaps.filter(gap => gap.is_datum() and gap.favors_mirror())
  if mirrored.is_clearly_below(plain) and in_favor.max_by(gap => gap.plain) is some(plainest) {
    return :shown_by_datums(Evidence { plain: plainest.plain, mirrored: plainest.mirrored })
  }

  if plain.is_clearly_below(mirrored) and gaps.any(gap => gap.is_datum() and gap.favors_plain()) {
    return :not_mirrored
  }

  count_votes(gaps)
}

// Datums that share a plane fit about as well with an axis backward, by turning the frame over. So
// the other points decide, and the datums can only add a warning.
fn first_ask_other_points(others: [Gaps], gaps: [Gaps]) -> Verdict {
  proved require identical(others, gaps.filter(gap => gap.weight is none))

  claim result is not :shown_by_datums(_)
  claim if result is not :not_mirrored { any_speaks_for_mirror(gaps) }
  claim if is_refusal(result) { others.count(gap => gap.plain > 100.0) >= 2 }
  claim if gaps.all(gap => gap.mirrored <= 5.0) and others.count(gap => gap.plain > 100.0) >= 2 {
    is_refusal(result)
  }

  claim counts_all_in_favor(others, result)

  by_others = count_votes(others)
  if by_others is not :not_mirrored { return by_others }
  if count_votes(gaps) is :not_mirrored { :not_mirrored } else { :doubtful }
}

// Any point may be damaged, so it takes several to refuse.
fn count_votes(gaps: [Gaps]) -> Verdict {
  claim result is not :shown_by_datums(_)
  claim if result is not :not_mirrored { any_speaks_for_mirror(gaps) }

  claim if is_refusal(result) { gaps.count(gap => gap.plain > 100.0) >= 2 }
  claim if gaps.all(gap => gap.mirrored <= 5.0) and gaps.count(gap => gap.plain > 100.0) >= 2 {
    is_refusal(result)
  }

  claim counts_all_in_favor(gaps, result)

  against = gaps.count(gap => gap.favors_plain())
  in_favor = gaps.filter(gap => gap.favors_mirror())
  strongly = in_favor.count(gap => gap.plain > large_gap)
  prove if gaps.all(gap => gap.mirrored <= 5.0) { against == 0 }
  prove strongly == gaps.count(gap => gap.favors_mirror() and gap.plain > 100.0)
  prove every gap in gaps {
    if gap.mirrored <= 5.0 and gap.plain > 100.0 { gap.favors_mirror() }
  }

  if strongly >= 2 and strongly > 2 * against { return :shown_by_other_points(in_favor.size) }
  if in_favor.size > against { :doubtful } else { :not_mirrored }
}

// The vote gives a few millimeters the same say as a meter. So one decisive point that disagrees
// with it turns its verdict into a warning, and two reverse it.
fn then_heed_decisive_points(voted: Verdict, gaps: [Gaps]) -> Verdict {
  claim if voted is :not_mirrored and result is not :not_mirrored { any_speaks_for_mirror(gaps) }

  claim if is_refusal(result) and not is_refusal(voted) {
    gaps.count(gap => gap.plain > 100.0) >= 2
  }

  // It takes a large gap against a refusal to lift it.
  claim if is_refusal(voted) and gaps.all(gap => gap.mirrored <= 5.0) { is_refusal(result) }
  claim if is_refusal(voted)
      and gaps.any(gap => gap.mirrored <= 5.0 and gap.plain > 15.0)
      and not gaps.any(gap => gap.mirrored > 150.0 and gap.plain * 3.0 < gap.mirrored) {
    is_refusal(result)
  }

  claim follows_close_fit(gaps, result)
  claim if counts_all_in_favor(gaps, voted) { counts_all_in_favor(gaps, result) }

  exchanged = gaps.map(gap => gap.exchanged())
  (for_mirror, for_plain) = (decisive_for_mirror(gaps), decisive_for_mirror(exchanged))
  prove exchanged.count(gap => gap.weight is none and gap.plain > 200.0)
    == gaps.count(gap => gap.weight is none and gap.mirrored > 200.0)

  if for_plain >= 2 { return :not_mirrored }
  if voted is :shown_by_datums(_) | :shown_by_other_points(_) {
    return if for_plain == 1 { :doubtful } else { voted }
  }

  if for_mirror >= 2 {
    return :shown_by_other_points(gaps.count(gap => gap.favors_mirror()))
  }

  if for_mirror == 1 { :doubtful } else { voted }
}

// Counts the points that favor the mirror by a large gap, which dwarfs every gap against it. A
// large gap against it is never dwarfed, so a sound datum well off the plane can't be overruled.
fn decisive_for_mirror(gaps: [Gaps]) -> Int {
  claim result >= 0 and result <= gaps.count(gap => gap.plain > 100.0)
  claim if result > 0 { any_speaks_for_mirror(gaps) }

  claim if gaps.all(gap => gap.mirrored <= 20.0) {
    result >= gaps.count(gap => gap.weight is none and gap.plain > 200.0)
  }

  claim if result > 0 and gaps.any(gap => gap.plain <= 5.0 and gap.mirrored > 15.0) {
    gaps.any(gap => gap.plain > 150.0 and gap.mirrored * 3.0 < gap.plain)
  }

  var against = 0.0
  for at, gap in gaps {
    invariant against >= 0.0
    invariant if gaps.all(other => other.mirrored <= 20.0) { against <= 20.0 }
    invariant every i in 0..at {
      if gaps[i].favors_plain() { gaps[i].mirrored <= against }
    }

    if gap.favors_plain() { against = max(against, gap.mirrored) }
  }

  if against > large_gap { return 0 }
  needed = max(large_gap, against * decisive_ratio)
  prove if against <= 20.0 { needed <= 200.0 }
  prove if against > 15.0 { needed >= 150.0 }
  prove every gap in gaps {
    if gap.plain <= 5.0 and gap.mirrored > 15.0 { gap.favors_plain() }
  }

  prove every gap in gaps {
    if gap.mirrored <= 20.0 and gap.plain > 200.0 { gap.favors_mirror() }
  }

  gaps.count(gap => gap.favors_mirror() and gap.plain > needed)
}

fn Gaps.exchanged(self) -> Gaps { Gaps { ..self, plain: @mirrored, mirrored: @plain } }
fn Gaps.is_datum(self) -> Bool { @weight is not none }
fn Gaps.favors_plain(self) -> Bool { is_clearly_smaller(@plain, @mirrored) }
fn Gaps.favors_mirror(self) -> Bool { is_clearly_smaller(@mirrored, @plain) }

fn is_clearly_smaller(gap: F64, other: F64) -> Bool {
  other > ordinary_gap and gap * clear_ratio < other
}

// `weighted` is the root of the weighted sum of squared gaps.
data Misfit { worst: F64, weighted: F64 }

fn datum_misfit(gaps: [Gaps], distance: fn(Gaps) -> F64) -> Misfit {
  claim result.worst.is_nan() == any gap in gaps { gap.is_datum() and distance(gap).is_nan() }
  claim every gap in gaps { not (gap.is_datum() and distance(gap) > result.worst) }
  claim if result.worst > 0.0 {
    any gap in gaps { gap.is_datum() and distance(gap) == result.worst }
  }

  var worst = 0.0, sum = 0.0
  for gap in gaps {
    weight = gap.weight else continue
    worst = max(worst, distance(gap))
    sum += weight * distance(gap) * distance(gap)
  }

  Misfit { worst, weighted: sum.sqrt() }
}

// Either measure is enough. A sloppy light datum can hide a mirror image from the first, and the
// noise in heavy flat datums can hide one from the second.
fn Misfit.is_clearly_below(self, other: Misfit) -> Bool {
  @worst * clear_ratio < other.worst or @weighted * clear_ratio < other.weighted
}

// The claims' terms follow. They have their own numbers, so that a slip in a constant is caught.

pub spec fn is_refusal(found: Verdict) -> Bool {
  found is :shown_by_datums(_) | :shown_by_other_points(_)
}

// The mirrored fit cuts a gap of over 5 mm to under a third. The code has `favors_mirror` for this.
spec fn speaks_for_mirror(plain: F64, mirrored: F64) -> Bool {
  plain > 5.0 and mirrored * 3.0 < plain
}

spec fn any_speaks_for_mirror(gaps: [Gaps]) -> Bool {
  gaps.any(gap => speaks_for_mirror(gap.plain, gap.mirrored))
}

// A fit that puts every point within 20 mm wins, if the other leaves two over 200 mm off. With
// just one, the verdict may be a warning.
spec fn follows_close_fit(gaps: [Gaps], found: Verdict) -> Bool {
  backward = gaps.count(gap => gap.weight is none and gap.plain > 200.0)
  forward = gaps.count(gap => gap.weight is none and gap.mirrored > 200.0)
  heeds_mirror = backward == 0 or is_refusal(found) or (backward == 1 and found is :doubtful)
  heeds_plain = forward == 0 or found is :not_mirrored or (forward == 1 and found is :doubtful)
  (heeds_mirror or not gaps.all(gap => gap.mirrored <= 20.0))
    and (heeds_plain or not gaps.all(gap => gap.plain <= 20.0))
}

// One fit leaves a gap of over 200 mm, and over three times any that the other leaves.
spec fn plain_gap_stands_out(gaps: [Gaps]) -> Bool {
  opaque
  any worst in gaps {
    worst.plain > 200.0 and every gap in gaps { gap.mirrored * 3.0 < worst.plain }
  }
}

spec fn mirrored_gap_stands_out(gaps: [Gaps]) -> Bool {
  opaque
  any worst in gaps {
    worst.mirrored > 200.0 and every gap in gaps { gap.plain * 3.0 < worst.mirrored }
  }
}

spec fn counts_all_in_favor(gaps: [Gaps], found: Verdict) -> Bool {
  :shown_by_other_points(count) = found else return true
  count == in_favor_count(gaps)
}

spec fn in_favor_count(gaps: [Gaps]) -> Int {
  gaps.count(gap => speaks_for_mirror(gap.plain, gap.mirrored))
}

spec fn gap_after(movement: Movement, point: Point) -> F64 {
  (movement.apply(point.measured) - point.reference).length()
}

spec fn mirrored_gap_after(movement: Movement, point: Point) -> F64 {
  backward = vec3(-point.measured.x, point.measured.y, point.measured.z)
  (movement.apply(backward) - point.reference).length()
}

pub spec fn all_fit(points: [Point], plain: Movement) -> Bool {
  every point in points { gap_after(plain, point) <= 5.0 }
}

pub spec fn datums_fit(points: [Point], plain: Movement) -> Bool {
  every point in points { point.weight is none or gap_after(plain, point) <= 5.0 }
}

// Counts the points that aren't datums, and are over 100 mm off.
pub spec fn far_count(points: [Point], plain: Movement) -> Int {
  points.count(point => point.weight is none and gap_after(plain, point) > 100.0)
}

pub spec fn explains_a_gap(points: [Point], plain: Movement, mirrored: Fit) -> Bool {
  any point in points { is_explained(point, plain, mirrored.movement) }
}

// Counts the points that favor the mirror. Datums that share a plane aren't among them.
pub spec fn favoring_count(points: [Point], datums: [Datum], plain: Movement) -> Int {
  mirrored = mirrored_fit(datums).movement
  if share_a_plane(datums) {
    points.count(point => point.weight is none and is_explained(point, plain, mirrored))
  } else {
    points.count(point => is_explained(point, plain, mirrored))
  }
}

spec fn is_explained(point: Point, plain: Movement, mirrored: Movement) -> Bool {
  speaks_for_mirror(gap_after(plain, point), mirrored_gap_after(mirrored, point))
}

pub spec fn explains_frame(points: [Point], plain: Movement, mirrored: Fit) -> Bool {
  all_match = every point in points { mirrored_gap_after(mirrored.movement, point) <= 5.0 }
  mirrored.is_unique and all_match and far_count(points, plain) >= 2
}

pub spec fn explains_datums(points: [Point], plain: Movement, mirrored: Fit) -> Bool {
  datums_match = every point in points {
    point.weight is none
      or (mirrored_gap_after(mirrored.movement, point) <= 5.0
        and not gap_after(plain, point).is_nan())
  }

  has_far_datum = any point in points {
    point.weight is not none and gap_after(plain, point) > 15.0
  }

  is_contradicted = any point in points {
    mirrored_gap = mirrored_gap_after(mirrored.movement, point)
    mirrored_gap > 150.0 and gap_after(plain, point) * 3.0 < mirrored_gap
  }

  mirrored.is_unique and datums_match and has_far_datum and not is_contradicted
}

// If the mirrored fit puts every point within 20 mm, counts the points that aren't datums and that
// the plain fit leaves over 200 mm off.
pub spec fn shown_backward(points: [Point], plain: Movement, mirrored: Fit) -> Int {
  all_match = every point in points { mirrored_gap_after(mirrored.movement, point) <= 20.0 }
  if not (mirrored.is_unique and all_match) { return 0 }
  points.count(point => point.weight is none and gap_after(plain, point) > 200.0)
}

// This is the same, with the two fits exchanged.
pub spec fn shown_forward(points: [Point], plain: Movement, mirrored: Fit) -> Int {
  all_match = every point in points { gap_after(plain, point) <= 20.0 }
  if not all_match { return 0 }
  points.count(
    point => point.weight is none and mirrored_gap_after(mirrored.movement, point) > 200.0
  )
}

// The plain fit leaves a gap of over 200 mm, and over three times any that the mirrored fit leaves.
pub spec fn mirrored_is_far_closer(points: [Point], plain: Movement, mirrored: Fit) -> Bool {
  opaque
  mirrored.is_unique and any worst in points {
    gap = gap_after(plain, worst)
    gap > 200.0
      and every point in points { mirrored_gap_after(mirrored.movement, point) * 3.0 < gap }
  }
}

// This is the same, with the two fits exchanged.
pub spec fn plain_is_far_closer(points: [Point], plain: Movement, mirrored: Fit) -> Bool {
  opaque
  any worst in points {
    gap = mirrored_gap_after(mirrored.movement, worst)
    gap > 200.0 and every point in points { gap_after(plain, point) * 3.0 < gap }
  }
}

// Says what it means for the frame if a gap stands out. It never goes against a clear mirror image.
proof fn when_a_gap_stands_out(points: [Point], plain: Movement, mirrored: Fit, gaps: [Gaps]) {
  require mirrored.is_unique, gaps.size == points.size
  require every i in 0..points.size {
    identical(gaps[i].plain, gap_after(plain, points[i]))
      and identical(gaps[i].mirrored, mirrored_gap_after(mirrored.movement, points[i]))
  }

  claim plain_gap_stands_out(gaps) == mirrored_is_far_closer(points, plain, mirrored)
  claim mirrored_gap_stands_out(gaps) == plain_is_far_closer(points, plain, mirrored)
  claim if plain_gap_stands_out(gaps) { explains_a_gap(points, plain, mirrored) }
  claim if mirrored_gap_stands_out(gaps) {
    not explains_frame(points, plain, mirrored) and not explains_datums(points, plain, mirrored)
  }
}
