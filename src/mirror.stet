// Says whether the measurements are a mirror image of the reference.
//
// The sign of a determinant can't say: when the datums share a plane, noise decides it. So this
// fits the measurements a second time with an axis reversed, and asks whether that's clearly
// better. It goes in three stages, and each can override the verdict of those before it:
//
// 1. A vote. The datums settle it if they clearly favor a fit, or else every point is counted. If
//    the datums share a plane, the other points are asked in their place.
// 2. Decisive points, whose gaps dwarf all that's against them. One that disagrees with the vote
//    turns it into a warning, and two reverse it.
// 3. The largest gaps. If the verdict's fit is far worse than the other, it's only a warning.
//
// Each stage has a file in mirror/, and what's proved of the verdict is in mirror/terms.stet.
part mirror/vote, mirror/decisive_points, mirror/largest_gaps, mirror/terms

import vectors { vec3 }
import ./cloud { Weight }
import ./fit { Datum, Fit }
import ./geometry { principal_directions, with_equal_weights }
import ./movement { Movement, Vector }
import ./survey { Point }

// In millimeters. A gap this small may be ordinary error, so it's no evidence of a mirror image.
const ordinary_gap = 5.0

// A crash can push a few points to where their mirror images would be, but hardly from this far.
const large_gap = 100.0

// One fit is clearly better than the other if it makes a gap this many times smaller.
const clear_ratio = 3.0

// How far a point is from its reference after the plain fit, and after the mirrored one.
data Gaps { weight: Weight?, plain: F64, mirrored: F64 }

fn Gaps.exchanged(self) -> Gaps { Gaps { ..self, plain: @mirrored, mirrored: @plain } }
fn Gaps.is_datum(self) -> Bool { @weight is not none }
fn Gaps.favors_plain(self) -> Bool { is_clearly_smaller(@plain, @mirrored) }
fn Gaps.favors_mirror(self) -> Bool { is_clearly_smaller(@mirrored, @plain) }

fn is_clearly_smaller(gap: F64, other: F64) -> Bool {
  other > ordinary_gap and gap * clear_ratio < other
}

// One datum's gap after each fit.
pub type Evidence { pub readonly plain: F64, pub readonly mirrored: F64 }
  // The technician reads these as the reason for a refusal, so they have to bear it out.
  claim speaks_for_mirror(@plain, @mirrored)

pub type Verdict =
  | not_mirrored
  | doubtful
  | shown_by_datums(Evidence)
  | shown_by_other_points(count: Int)

// `plain` is the best fit of `datums`, which are those among `points`.
pub fn verdict(points: [Point], datums: [Datum], plain: Movement) -> Verdict {
  claim if is_refusal(result) { may_refuse(points, datums, plain) }
  claim if result is :doubtful { may_warn(points, datums, plain) }
  claim if result is :not_mirrored { may_keep_quiet(points, datums, plain) }
  claim if result is :shown_by_other_points(count) {
    count == favoring_count(points, datums, plain)
  }

  mirrored = mirrored_fit(datums)
  if not mirrored.is_unique { return :not_mirrored }  // An arbitrary fit is no evidence.

  gaps = points.map(point => Gaps {
    weight: point.weight,
    plain: (plain.apply(point.measured) - point.reference).length(),
    mirrored: (mirrored.movement.apply(reversed(point.measured)) - point.reference).length(),
  })

  prove identical(gaps, gaps_left(points, datums, plain))

  is_flat = share_a_plane(datums)
  voters: [Gaps] = if is_flat { gaps.filter(gap => not gap.is_datum()) } else { gaps }
  proof without_datums(gaps)
  proof when_a_gap_stands_out(gaps)

  voted = if is_flat { first_ask_other_points(voters, gaps) } else { first_ask_datums(gaps) }
  revised = then_heed_decisive_points(voted, voters)
  prove if explains_frame(gaps) { is_refusal(revised) }
  prove if explains_datums(gaps) and not is_flat { is_refusal(revised) }
  finally_heed_largest_gaps(revised, gaps)
}

// Such datums are within an ordinary gap of their own mirror image, so their errors could make them
// favor either fit. The weights are left out, since uneven ones only magnify those errors.
pub fn share_a_plane(datums: [Datum]) -> Bool {
  cloud = fit.reference_cloud(with_equal_weights(datums))
  [_, _, normal] = principal_directions(cloud)
  cloud.members.all(member => 2.0 * member.position.dot(normal).abs() <= ordinary_gap)
}

// Returns the best fit of the datums with an axis of their measurements reversed.
fn mirrored_fit(datums: [Datum]) -> Fit {
  fit.best(datums.map(datum => Datum { ..datum, measured: reversed(datum.measured) }))
}

// Any axis will do, since all mirror images are rotations of one another.
fn reversed(v: Vector) -> Vector { vec3(-v.x, v.y, v.z) }
