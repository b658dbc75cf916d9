// Says whether the measurements are a mirror image of the reference.
//
// The sign of a determinant can't say: when the datums share a plane, noise decides it. So this
// fits the measurements a second time with an axis reversed, and asks whether that's clearly
// better.
import vectors { vec3 }
import ./cloud { Weight }
import ./fit { Datum }
import ./movement { Movement, Vector }
import ./survey { Point }

// In millimeters. A gap this small may be ordinary error, so it's no evidence of a mirror image.
const ordinary_gap = 5.0

// A crash can push a few points to where their mirror images would be, but hardly from this far.
const large_gap = 100.0

// One fit is clearly better than the other if it makes a gap this many times smaller.
const clear_ratio = 3.0

// How far a point is from its reference after the best fit, and after the best mirrored fit.
data Gaps { weight: Weight?, rigid: F64, mirrored: F64 }

// The largest gap at a datum after each fit.
pub data Evidence { rigid: F64, mirrored: F64 }

pub type Verdict =
  | not_mirrored
  | doubtful
  | shown_by_datums(Evidence)
  | shown_by_other_points(count: Int)

// `rigid` is the best fit of `datums`, which are those among `points`.
pub fn verdict(points: [Point], datums: [Datum], rigid: Movement) -> Verdict {
  mirrored = fit.best(datums.map(datum => Datum { ..datum, measured: reversed(datum.measured) }))
  if not mirrored.is_unique { return :not_mirrored }  // An arbitrary fit is no evidence.

  judge(points.map(point => Gaps {
    weight: point.weight,
    rigid: (rigid.apply(point.measured) - point.reference).length(),
    mirrored: (mirrored.movement.apply(reversed(point.measured)) - point.reference).length(),
  }))
}

// Any axis will do, since all mirror images are rotations of one another.
fn reversed(v: Vector) -> Vector { vec3(-v.x, v.y, v.z) }

fn judge(gaps: [Gaps]) -> Verdict {
  // A frame whose points are all within 5 mm is never called a mirror image.
  claim if gaps.all(gap => gap.rigid <= 5.0) { result is :not_mirrored }

  // However one point is bent, that alone isn't enough to refuse a frame whose datums fit.
  claim if result is :shown_by_other_points(_) { gaps.count(gap => gap.rigid > 100.0) >= 2 }
  claim if result is :shown_by_datums(_) {
    gaps.any(gap => gap.weight is not none and not (gap.rigid <= 5.0))
  }

  rigid = datum_misfit(gaps, gap => gap.rigid)
  mirrored = datum_misfit(gaps, gap => gap.mirrored)

  // Some datum has to favor a fit by itself. Otherwise noise could decide the weighted measure.
  if mirrored.is_clearly_below(rigid) and gaps.any(gap => gap.is_datum() and gap.favors_mirror()) {
    return :shown_by_datums(Evidence { rigid: rigid.worst, mirrored: mirrored.worst })
  }

  if rigid.is_clearly_below(mirrored) and gaps.any(gap => gap.is_datum() and gap.favors_rigid()) {
    return :not_mirrored
  }

  judge_by_points(gaps)
}

// Datums that share a plane fit just as well with an axis backward, by turning the frame over. Then
// only the points off that plane can tell. Any of them may be damaged, so it takes several to
// refuse.
fn judge_by_points(gaps: [Gaps]) -> Verdict {
  against = gaps.count(gap => gap.favors_rigid())
  in_favor = gaps.filter(gap => gap.favors_mirror())
  strongly = in_favor.count(gap => gap.rigid > large_gap)
  if strongly >= 2 and strongly > 2 * against { return :shown_by_other_points(in_favor.size) }
  if in_favor.size > against { :doubtful } else { :not_mirrored }
}

fn Gaps.is_datum(self) -> Bool { @weight is not none }
fn Gaps.favors_rigid(self) -> Bool { is_clearly_smaller(@rigid, @mirrored) }
fn Gaps.favors_mirror(self) -> Bool { is_clearly_smaller(@mirrored, @rigid) }

fn is_clearly_smaller(gap: F64, other: F64) -> Bool {
  other > ordinary_gap and gap * clear_ratio < other
}

// `weighted` is the root of the weighted sum of squared gaps.
data Misfit { worst: F64, weighted: F64 }

fn datum_misfit(gaps: [Gaps], distance: fn(Gaps) -> F64) -> Misfit {
  var worst = 0.0, sum = 0.0
  for gap in gaps {
    weight = gap.weight else continue
    worst = max(worst, distance(gap))
    sum += weight * distance(gap) * distance(gap)
  }

  Misfit { worst, weighted: sum.sqrt() }
}

// Either measure is enough. A sloppy light datum can hide a mirror image from the first, and the
// noise in heavy flat datums can hide one from the second.
fn Misfit.is_clearly_below(self, other: Misfit) -> Bool {
  @worst * clear_ratio < other.worst or @weighted * clear_ratio < other.weighted
}
