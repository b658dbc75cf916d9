// Decides whether the datums can be trusted to place the frame, and finds each point's residual.
import ./fit { Datum }
import ./hiding
import ./line { are_clear_of_lines }
import ./magnification
import ./mirror
import ./movement { Movement, Vector }
import ./survey { Point }

// `gap` runs from where the point should be to where it is, along the reference's axes.
// `magnification` is how many times the fit magnifies errors in the datums there.
// `could_hide_bend` marks a datum whose gap might show hardly any of a bend in it.
pub data Residual { point: Point, gap: Vector, magnification: F64, could_hide_bend: Bool }

// A gap's length is rounded as it's printed, so that hidden digits decide nothing.
pub fn overall(gap: Vector) -> F64 { gap.length().round_to(2) }

pub data Alignment { movement: Movement, residuals: List<Residual>, may_be_mirrored: Bool }

pub type Refusal =
  | too_few_datums(Int)
  | near_line(line.Problem)
  | mirrored_datums(mirror.Evidence)
  | mirrored_points(count: Int)
  | no_single_fit

pub fn align(points: [Point]) -> Alignment {
  claim if succeeds { points.count(point => point.weight is not none) >= 3 }
  claim if succeeds {
    identical(result.movement, fit.best(datums_of(points)).movement)
  }

  // Every point is reported, in order, after the same movement.
  claim if succeeds { result.residuals.size == points.size }
  claim if succeeds {
    every i in 0..points.size {
      identical(result.residuals[i].point, points[i])
        and identical(
          result.residuals[i].gap,
          result.movement.apply(points[i].measured) - points[i].reference,
        )
    }
  }

  // Each magnification is taken at the point's reference position, and from all of the datums.
  claim if succeeds {
    every i in 0..points.size {
      identical(
        result.residuals[i].magnification,
        magnification.of_datums(datums_of(points)).at(points[i].reference),
      )
    }
  }

  // Every datum is checked for a hidden bend in the same way, and no other point is.
  claim if succeeds {
    every i in 0..points.size {
      result.residuals[i].could_hide_bend
        == (points[i].weight is not none
          and hiding.hold_of(datums_of(points)).could_hide_bend_at(points[i].reference))
    }
  }

  // The count of datums, and whether their fit is unique, each decide one refusal.
  claim if fails :too_few_datums(_) { points.count(point => point.weight is not none) < 3 }
  claim if succeeds { fit.best(datums_of(points)).is_unique }
  claim if fails :no_single_fit { not fit.best(datums_of(points)).is_unique }

  // Datums near a line get no numbers, and no others are refused as a line.
  claim if succeeds { are_clear_of_lines(datums_of(points)) }
  claim if fails :near_line(_) { not are_clear_of_lines(datums_of(points)) }

  // A frame is only refused as a mirror image, warned of one or passed when its gaps allow that.
  claim if fails :mirrored_datums(_) | :mirrored_points(_) {
    mirror.may_refuse(points, datums_of(points), fit.best(datums_of(points)).movement)
  }

  claim if succeeds and result.may_be_mirrored {
    mirror.may_warn(points, datums_of(points), result.movement)
  }

  claim if succeeds and not result.may_be_mirrored {
    mirror.may_keep_quiet(points, datums_of(points), result.movement)
  }

  // A refusal that other points cause counts all that favor the mirror, decisive or not.
  claim if fails :mirrored_points(count) {
    count == mirror.favoring_count(points, datums_of(points), fit.best(datums_of(points)).movement)
  }

  datums = datums_of(points)
  if datums.size < 3 { fail Refusal.too_few_datums(datums.size) }
  if line.problem_with(datums) is some(problem) { fail Refusal.near_line(problem) }

  found = fit.best(datums)
  may_be_mirrored = match mirror.verdict(points, datums, found.movement) {
    :not_mirrored => false
    :doubtful => true
    :shown_by_datums(evidence) => fail Refusal.mirrored_datums(evidence)
    :shown_by_other_points(count) => fail Refusal.mirrored_points(count)
  }

  // This comes second, since a symmetric mirror image has no single fit either.
  if not found.is_unique { fail Refusal.no_single_fit }

  movement = found.movement
  fit_magnification = magnification.of_datums(datums)
  hold = hiding.hold_of(datums)
  residuals = points.map(point => Residual {
    point,
    gap: movement.apply(point.measured) - point.reference,
    magnification: fit_magnification.at(point.reference),
    could_hide_bend: point.weight is not none and hold.could_hide_bend_at(point.reference),
  })

  Alignment { movement, residuals, may_be_mirrored }
}

pub fn datums_of(points: [Point]) -> List<Datum> {
  // The fit gets every point that has a weight, and no other, with just the numbers that were read.
  claim result.size == weighted(points).size
  claim every i, point in weighted(points) { is_datum_of(result[i], point) }

  points.filter_map(point => as_datum(point))
}

spec fn weighted(points: [Point]) -> [Point] { points.filter(point => point.weight is not none) }

spec fn is_datum_of(datum: Datum, point: Point) -> Bool {
  identical(datum.measured, point.measured)
    and identical(datum.reference, point.reference)
    and point.weight is some(weight)
    and identical(datum.weight, weight)
}

fn as_datum(point: Point) -> Datum? {
  Datum { measured: point.measured, reference: point.reference, weight: try point.weight }
}

// Other points may be bent, added, left out or moved to any row. The movement stays the same, and
// so does the gap at each point that the two frames share.
pub proof fn only_datums_matter(a: [Point], b: [Point]) {
  require identical(weighted(a), weighted(b))

  claim if align(a) returns first and align(b) returns second {
    identical(first.movement, second.movement)
  }

  claim if align(a) returns first and align(b) returns second {
    every i in 0..a.size {
      every j in 0..b.size {
        if identical(a[i], b[j]) { identical(first.residuals[i].gap, second.residuals[j].gap) }
      }
    }
  }

  prove identical(datums_of(a), datums_of(b))
}
