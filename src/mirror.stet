// Says whether the measurements are a mirror image of the reference.
//
// The sign of a determinant can't say: when the datums share a plane, noise decides it. So this
// fits the measurements a second time with an axis reversed, and asks whether that's clearly
// better. It goes in three stages, and each can override the verdict of those before it:
//
// 1. A vote. The datums settle it if they clearly favor a fit, or else every point is counted. If
//    the datums share a plane, the other points are asked in their place.
// 2. Decisive points, whose gaps dwarf all that's against them. One that disagrees with the vote
//    turns it into a warning, and two reverse it.
// 3. The largest gaps. If the verdict's fit is far worse than the other, it's only a warning.
import vectors { vec3 }
import ./cloud { Weight }
import ./fit { Datum, Fit }
import ./geometry { principal_directions, with_equal_weights }
import ./movement { Movement, Vector }
import ./survey { Point }

// In millimeters. A gap this small may be ordinary error, so it's no evidence of a mirror image.
const ordinary_gap = 5.0

// A crash can push a few points to where their mirror images would be, but hardly from this far.
const large_gap = 100.0

// A fit that leaves a gap this large is in doubt, if the other fit leaves nothing like it.
const huge_gap = 200.0

// One fit is clearly better than the other if it makes a gap this many times smaller.
const clear_ratio = 3.0

// A large gap outweighs any number of gaps that are this many times smaller.
const decisive_ratio = 10.0

// How far a point is from its reference after the plain fit, and after the mirrored one.
data Gaps { weight: Weight?, plain: F64, mirrored: F64 }

// One datum's gap after each fit.
pub type Evidence { pub readonly plain: F64, pub readonly mirrored: F64 }
  // The technician reads these as the reason for a refusal, so they have to bear it out.
  claim speaks_for_mirror(@plain, @mirrored)

pub type Verdict =
  | not_mirrored
  | doubtful
  | shown_by_datums(Evidence)
  | shown_by_other_points(count: Int)

// `plain` is the best fit of `datums`, which are those among `points`.
pub fn verdict(points: [Point], datums: [Datum], plain: Movement) -> Verdict {
  claim if is_refusal(result) { may_refuse(points, datums, plain) }
  claim if result is :doubtful { may_warn(points, datums, plain) }
  claim if result is :not_mirrored { may_keep_quiet(points, datums, plain) }
  claim if result is :shown_by_other_points(count) {
    count == favoring_count(points, datums, plain)
  }

  mirrored = mirrored_fit(datums)
  if not mirrored.is_unique { return :not_mirrored }  // An arbitrary fit is no evidence.

  gaps = points.map(point => Gaps {
    weight: point.weight,
    plain: (plain.apply(point.measured) - point.reference).length(),
    mirrored: (mirrored.movement.apply(reversed(point.measured)) - point.reference).length(),
  })

  prove identical(gaps, gaps_left(points, datums, plain))

  is_flat = share_a_plane(datums)
  voters: [Gaps] = if is_flat { gaps.filter(gap => not gap.is_datum()) } else { gaps }
  proof without_datums(gaps)
  proof when_a_gap_stands_out(gaps)

  voted = if is_flat { first_ask_other_points(voters, gaps) } else { first_ask_datums(gaps) }
  revised = then_heed_decisive_points(voted, voters)
  prove if is_refusal(revised) and (is_flat or datums_fit(gaps)) { far_count(gaps) >= 2 }
  prove if explains_frame(gaps) { is_refusal(revised) }
  prove if explains_datums(gaps) and not is_flat { is_refusal(revised) }
  prove if shown_backward(gaps) >= 2 { is_refusal(revised) }
  finally_heed_largest_gaps(revised, gaps)
}

// Heavy damage can win the vote for a fit that leaves a sound point a meter off. So if the other
// fit is far closer, the verdict is only a warning.
fn finally_heed_largest_gaps(revised: Verdict, gaps: [Gaps]) -> Verdict {
  claim identical(result, revised) or result is :doubtful
  claim if revised is :not_mirrored { (result is :doubtful) == plain_gap_stands_out(gaps) }
  claim if is_refusal(revised) { (result is :doubtful) == mirrored_gap_stands_out(gaps) }

  is_contradicted = match revised {
    :not_mirrored => largest_gaps_favor_mirror(gaps)
    :doubtful => false
    :shown_by_datums(_) | :shown_by_other_points(_) =>
      largest_gaps_favor_mirror(gaps.map(gap => gap.exchanged()))
  }

  if is_contradicted { :doubtful } else { revised }
}

// Compares the largest gap that each fit leaves, which may be at different points.
fn largest_gaps_favor_mirror(gaps: [Gaps]) -> Bool {
  claim result == plain_gap_stands_out(gaps)

  var needed = huge_gap
  for at, gap in gaps {
    invariant every worst in gaps {
      (worst.plain > needed)
        == (worst.plain > 200.0 and every i in 0..at { gaps[i].mirrored * 3.0 < worst.plain })
    }

    needed = max(needed, gap.mirrored * clear_ratio)
  }

  gaps.any(gap => gap.plain > needed)
}

// Such datums are within an ordinary gap of their own mirror image, so their errors could make them
// favor either fit. The weights are left out, since uneven ones only magnify those errors.
pub fn share_a_plane(datums: [Datum]) -> Bool {
  cloud = fit.reference_cloud(with_equal_weights(datums))
  [_, _, normal] = principal_directions(cloud)
  cloud.members.all(member => 2.0 * member.position.dot(normal).abs() <= ordinary_gap)
}

// Returns the best fit of the datums with an axis of their measurements reversed.
fn mirrored_fit(datums: [Datum]) -> Fit {
  fit.best(datums.map(datum => Datum { ..datum, measured: reversed(datum.measured) }))
}

// Any axis will do, since all mirror images are rotations of one another.
fn reversed(v: Vector) -> Vector { vec3(-v.x, v.y, v.z) }

fn first_ask_datums(gaps: [Gaps]) -> Verdict {
  // However one point is bent, that alone isn't enough to refuse a frame whose datums fit.
  claim if result is :shown_by_other_points(_) { gaps.count(gap => gap.plain > 100.0) >= 2 }

  // It's never even suspected unless it would cut some point's gap to under a third.
  claim if result is not :not_mirrored { any_speaks_for_mirror(gaps) }

  claim if result is :shown_by_datums(_) {
    gaps.any(gap => gap.weight is not none and speaks_for_mirror(gap.plain, gap.mirrored))
  }

  // A mirror image that explains the datums, or else the whole frame, is always judged to be one.
  claim if gaps.all(gap => gap.weight is none or (gap.mirrored <= 5.0 and not gap.plain.is_nan()))
      and gaps.any(gap => gap.weight is not none and gap.plain > 15.0) {
    result is :shown_by_datums(_)
  }

  claim if gaps.all(gap => gap.mirrored <= 5.0) and gaps.count(gap => gap.plain > 100.0) >= 2 {
    is_refusal(result)
  }

  claim counts_all_in_favor(gaps, result)

  plain = datum_misfit(gaps, gap => gap.plain)
  mirrored = datum_misfit(gaps, gap => gap.mirrored)
  spec datums_match =
    gaps.all(gap => gap.weight is none or (gap.mirrored <= 5.0 and not gap.plain.is_nan()))
  prove if datums_match { mirrored.worst <= 5.0 }
  prove if datums_match { not plain.worst.is_nan() }
  prove if datums_match and gaps.any(gap => gap.weight is not none and gap.plain > 15.0) {
    plain.worst > 15.0
  }

  prove every gap in gaps {
    if gap.mirrored <= 5.0 and gap.plain > 15.0 { gap.favors_mirror() }
  }

  prove every gap in gaps {
    if gap.mirrored <= 5.0 { not gap.favors_plain() }
  }

  // Some datum has to favor a fit by itself. Otherwise noise could decide the weighted measure.
  in_favor = gaps.filter(gap => gap.is_datum() and gap.favors_mirror())
  if mirrored.is_clearly_below(plain) and in_favor.max_by(gap => gap.plain) is some(plainest) {
    return :shown_by_datums(Evidence { plain: plainest.plain, mirrored: plainest.mirrored })
  }

  if plain.is_clearly_below(mirrored) and gaps.any(gap => gap.is_datum() and gap.favors_plain()) {
    return :not_mirrored
  }

  count_votes(gaps)
}

// Datums that share a plane fit about as well with an axis backward, by turning the frame over. So
// the other points decide, and the datums can only add a warning.
fn first_ask_other_points(others: [Gaps], gaps: [Gaps]) -> Verdict {
  proved require identical(others, non_datums(gaps))

  claim result is not :shown_by_datums(_)
  claim if result is not :not_mirrored { any_speaks_for_mirror(gaps) }
  claim if is_refusal(result) { others.count(gap => gap.plain > 100.0) >= 2 }
  claim if gaps.all(gap => gap.mirrored <= 5.0) and others.count(gap => gap.plain > 100.0) >= 2 {
    is_refusal(result)
  }

  claim counts_all_in_favor(others, result)

  by_others = count_votes(others)
  if by_others is not :not_mirrored { return by_others }
  if count_votes(gaps) is :not_mirrored { :not_mirrored } else { :doubtful }
}

// Any point may be damaged, so it takes several to refuse.
fn count_votes(gaps: [Gaps]) -> Verdict {
  claim result is not :shown_by_datums(_)
  claim if result is not :not_mirrored { any_speaks_for_mirror(gaps) }

  claim if is_refusal(result) { gaps.count(gap => gap.plain > 100.0) >= 2 }
  claim if gaps.all(gap => gap.mirrored <= 5.0) and gaps.count(gap => gap.plain > 100.0) >= 2 {
    is_refusal(result)
  }

  claim counts_all_in_favor(gaps, result)

  against = gaps.count(gap => gap.favors_plain())
  in_favor = gaps.filter(gap => gap.favors_mirror())
  strongly = in_favor.count(gap => gap.plain > large_gap)
  prove if gaps.all(gap => gap.mirrored <= 5.0) { against == 0 }
  prove strongly == gaps.count(gap => gap.favors_mirror() and gap.plain > 100.0)
  prove every gap in gaps {
    if gap.mirrored <= 5.0 and gap.plain > 100.0 { gap.favors_mirror() }
  }

  if strongly >= 2 and strongly > 2 * against { return :shown_by_other_points(in_favor.size) }
  if in_favor.size > against { :doubtful } else { :not_mirrored }
}

// The vote gives a few millimeters the same say as a meter. So one decisive point that disagrees
// with it turns its verdict into a warning, and two reverse it.
fn then_heed_decisive_points(voted: Verdict, gaps: [Gaps]) -> Verdict {
  claim if voted is :not_mirrored and result is not :not_mirrored { any_speaks_for_mirror(gaps) }

  claim if is_refusal(result) and not is_refusal(voted) {
    gaps.count(gap => gap.plain > 100.0) >= 2
  }

  // It takes a large gap against a refusal to lift it.
  claim if is_refusal(voted) and gaps.all(gap => gap.mirrored <= 5.0) { is_refusal(result) }
  claim if is_refusal(voted)
      and gaps.any(gap => gap.mirrored <= 5.0 and gap.plain > 15.0)
      and not gaps.any(gap => gap.mirrored > 150.0 and gap.plain * 3.0 < gap.mirrored) {
    is_refusal(result)
  }

  // A fit that puts every point within 20 mm wins, if the other leaves two over 200 mm off. With
  // just one, the verdict may be a warning.
  claim shown_backward(gaps) == 0
    or is_refusal(result)
    or (shown_backward(gaps) == 1 and result is :doubtful)
  claim shown_forward(gaps) == 0
    or result is :not_mirrored
    or (shown_forward(gaps) == 1 and result is :doubtful)

  claim if counts_all_in_favor(gaps, voted) { counts_all_in_favor(gaps, result) }

  exchanged = gaps.map(gap => gap.exchanged())
  (for_mirror, for_plain) = (decisive_for_mirror(gaps), decisive_for_mirror(exchanged))
  prove exchanged.count(gap => gap.weight is none and gap.plain > 200.0)
    == gaps.count(gap => gap.weight is none and gap.mirrored > 200.0)

  if for_plain >= 2 { return :not_mirrored }
  if voted is :shown_by_datums(_) | :shown_by_other_points(_) {
    return if for_plain == 1 { :doubtful } else { voted }
  }

  if for_mirror >= 2 {
    return :shown_by_other_points(gaps.count(gap => gap.favors_mirror()))
  }

  if for_mirror == 1 { :doubtful } else { voted }
}

// Counts the points that favor the mirror by a large gap, which dwarfs every gap against it. A
// large gap against it is never dwarfed, so a sound datum well off the plane can't be overruled.
fn decisive_for_mirror(gaps: [Gaps]) -> Int {
  claim result >= 0 and result <= gaps.count(gap => gap.plain > 100.0)
  claim if result > 0 { any_speaks_for_mirror(gaps) }

  claim if gaps.all(gap => gap.mirrored <= 20.0) {
    result >= gaps.count(gap => gap.weight is none and gap.plain > 200.0)
  }

  claim if result > 0 and gaps.any(gap => gap.plain <= 5.0 and gap.mirrored > 15.0) {
    gaps.any(gap => gap.plain > 150.0 and gap.mirrored * 3.0 < gap.plain)
  }

  var against = 0.0
  for at, gap in gaps {
    invariant against >= 0.0
    invariant if gaps.all(other => other.mirrored <= 20.0) { against <= 20.0 }
    invariant every i in 0..at {
      if gaps[i].favors_plain() { gaps[i].mirrored <= against }
    }

    if gap.favors_plain() { against = max(against, gap.mirrored) }
  }

  if against > large_gap { return 0 }
  needed = max(large_gap, against * decisive_ratio)
  prove if against <= 20.0 { needed <= 200.0 }
  prove if against > 15.0 { needed >= 150.0 }
  prove every gap in gaps {
    if gap.plain <= 5.0 and gap.mirrored > 15.0 { gap.favors_plain() }
  }

  prove every gap in gaps {
    if gap.mirrored <= 20.0 and gap.plain > 200.0 { gap.favors_mirror() }
  }

  gaps.count(gap => gap.favors_mirror() and gap.plain > needed)
}

fn Gaps.exchanged(self) -> Gaps { Gaps { ..self, plain: @mirrored, mirrored: @plain } }
fn Gaps.is_datum(self) -> Bool { @weight is not none }
fn Gaps.favors_plain(self) -> Bool { is_clearly_smaller(@plain, @mirrored) }
fn Gaps.favors_mirror(self) -> Bool { is_clearly_smaller(@mirrored, @plain) }

fn is_clearly_smaller(gap: F64, other: F64) -> Bool {
  other > ordinary_gap and gap * clear_ratio < other
}

// `weighted` is the root of the weighted sum of squared gaps.
data Misfit { worst: F64, weighted: F64 }

fn datum_misfit(gaps: [Gaps], distance: fn(Gaps) -> F64) -> Misfit {
  claim result.worst.is_nan() == any gap in gaps { gap.is_datum() and distance(gap).is_nan() }
  claim every gap in gaps { not (gap.is_datum() and distance(gap) > result.worst) }
  claim if result.worst > 0.0 {
    any gap in gaps { gap.is_datum() and distance(gap) == result.worst }
  }

  var worst = 0.0, sum = 0.0
  for gap in gaps {
    weight = gap.weight else continue
    worst = max(worst, distance(gap))
    sum += weight * distance(gap) * distance(gap)
  }

  Misfit { worst, weighted: sum.sqrt() }
}

// Either measure is enough. A sloppy light datum can hide a mirror image from the first, and the
// noise in heavy flat datums can hide one from the second.
fn Misfit.is_clearly_below(self, other: Misfit) -> Bool {
  @worst * clear_ratio < other.worst or @weighted * clear_ratio < other.weighted
}

// The claims' terms follow. They have their own numbers, so that a slip in a constant is caught.

// These three say what each outcome takes. `plain` is the best fit of `datums`, as in `verdict`.

pub spec fn may_refuse(points: [Point], datums: [Datum], plain: Movement) -> Bool {
  opaque
  gaps = gaps_left(points, datums, plain)

  // Datums that fit, or that share a plane, aren't enough to get a frame refused.
  has_grounds = far_count(gaps) >= 2 or not (share_a_plane(datums) or datums_fit(gaps))
  any_speaks_for_mirror(gaps)
    and has_grounds
    and shown_forward(gaps) == 0
    and not mirrored_gap_stands_out(gaps)
}

pub spec fn may_warn(points: [Point], datums: [Datum], plain: Movement) -> Bool {
  opaque
  gaps = gaps_left(points, datums, plain)
  any_speaks_for_mirror(gaps) and shown_forward(gaps) <= 1 and not is_clearly_mirrored(gaps, datums)
}

// However bad the damage, a report can't keep quiet about a mirror image that fits far better.
pub spec fn may_keep_quiet(points: [Point], datums: [Datum], plain: Movement) -> Bool {
  opaque
  gaps = gaps_left(points, datums, plain)
  is_suspect = shown_backward(gaps) > 0 or plain_gap_stands_out(gaps)
  not (is_clearly_mirrored(gaps, datums) or (mirrored_fit(datums).is_unique and is_suspect))
}

// Such a frame gets no numbers.
spec fn is_clearly_mirrored(gaps: [Gaps], datums: [Datum]) -> Bool {
  mirrored_fit(datums).is_unique
    and (explains_frame(gaps)
      or shown_backward(gaps) >= 2
      or (explains_datums(gaps) and not share_a_plane(datums)))
}

// Counts the points that favor the mirror. Datums that share a plane aren't among them.
pub spec fn favoring_count(points: [Point], datums: [Datum], plain: Movement) -> Int {
  gaps = gaps_left(points, datums, plain)
  in_favor_count(if share_a_plane(datums) { non_datums(gaps) } else { gaps })
}

// The rest are about the gaps that the two fits leave.

spec fn gaps_left(points: [Point], datums: [Datum], plain: Movement) -> [Gaps] {
  mirrored = mirrored_fit(datums).movement
  points.map(point => {
    backward = vec3(-point.measured.x, point.measured.y, point.measured.z)
    Gaps {
      weight: point.weight,
      plain: (plain.apply(point.measured) - point.reference).length(),
      mirrored: (mirrored.apply(backward) - point.reference).length(),
    }
  })
}

spec fn non_datums(gaps: [Gaps]) -> [Gaps] { gaps.filter(gap => gap.weight is none) }

spec fn is_refusal(found: Verdict) -> Bool {
  found is :shown_by_datums(_) | :shown_by_other_points(_)
}

// The mirrored fit cuts a gap of over 5 mm to under a third. The code has `favors_mirror` for this.
spec fn speaks_for_mirror(plain: F64, mirrored: F64) -> Bool {
  plain > 5.0 and mirrored * 3.0 < plain
}

spec fn any_speaks_for_mirror(gaps: [Gaps]) -> Bool {
  gaps.any(gap => speaks_for_mirror(gap.plain, gap.mirrored))
}

spec fn in_favor_count(gaps: [Gaps]) -> Int {
  gaps.count(gap => speaks_for_mirror(gap.plain, gap.mirrored))
}

spec fn counts_all_in_favor(gaps: [Gaps], found: Verdict) -> Bool {
  :shown_by_other_points(count) = found else return true
  count == in_favor_count(gaps)
}

spec fn datums_fit(gaps: [Gaps]) -> Bool { gaps.all(gap => gap.weight is none or gap.plain <= 5.0) }

// Counts the points that aren't datums, and are over 100 mm off.
spec fn far_count(gaps: [Gaps]) -> Int {
  gaps.count(gap => gap.weight is none and gap.plain > 100.0)
}

spec fn explains_frame(gaps: [Gaps]) -> Bool {
  gaps.all(gap => gap.mirrored <= 5.0) and far_count(gaps) >= 2
}

spec fn explains_datums(gaps: [Gaps]) -> Bool {
  gaps.all(gap => gap.weight is none or (gap.mirrored <= 5.0 and not gap.plain.is_nan()))
    and gaps.any(gap => gap.weight is not none and gap.plain > 15.0)
    and not gaps.any(gap => gap.mirrored > 150.0 and gap.plain * 3.0 < gap.mirrored)
}

// If the mirrored fit puts every point within 20 mm, counts the points that aren't datums and that
// the plain fit leaves over 200 mm off.
spec fn shown_backward(gaps: [Gaps]) -> Int {
  if not gaps.all(gap => gap.mirrored <= 20.0) { return 0 }
  gaps.count(gap => gap.weight is none and gap.plain > 200.0)
}

// This is the same, with the two fits exchanged.
spec fn shown_forward(gaps: [Gaps]) -> Int {
  if not gaps.all(gap => gap.plain <= 20.0) { return 0 }
  gaps.count(gap => gap.weight is none and gap.mirrored > 200.0)
}

// One fit leaves a gap of over 200 mm, and over three times any that the other leaves.
spec fn plain_gap_stands_out(gaps: [Gaps]) -> Bool {
  opaque
  any worst in gaps {
    worst.plain > 200.0 and every gap in gaps { gap.mirrored * 3.0 < worst.plain }
  }
}

spec fn mirrored_gap_stands_out(gaps: [Gaps]) -> Bool {
  opaque
  any worst in gaps {
    worst.mirrored > 200.0 and every gap in gaps { gap.plain * 3.0 < worst.mirrored }
  }
}

// Leaving the datums out of the vote loses none of what the other points show.
proof fn without_datums(gaps: [Gaps]) {
  spec others = non_datums(gaps)
  claim others.count(gap => gap.plain > 100.0) == far_count(gaps)
  claim gaps.count(gap => gap.plain > 100.0) >= far_count(gaps)
  claim if datums_fit(gaps) { gaps.count(gap => gap.plain > 100.0) == far_count(gaps) }
  claim if gaps.all(gap => gap.mirrored <= 5.0) { others.all(gap => gap.mirrored <= 5.0) }
  claim shown_backward(gaps) == 0 or shown_backward(others) == shown_backward(gaps)
  claim shown_forward(gaps) == 0 or shown_forward(others) == shown_forward(gaps)
  claim if any_speaks_for_mirror(others) { any_speaks_for_mirror(gaps) }
}

// The last stage never goes against what the others have shown.
proof fn when_a_gap_stands_out(gaps: [Gaps]) {
  claim if plain_gap_stands_out(gaps) { any_speaks_for_mirror(gaps) and shown_forward(gaps) == 0 }
  claim if mirrored_gap_stands_out(gaps) {
    not explains_frame(gaps) and not explains_datums(gaps) and shown_backward(gaps) == 0
  }
}
