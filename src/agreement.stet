// Aligns a frame by just the datums that agree, as if the others' weights had been left blank.
import ./alignment { Alignment, Refusal, datums_of }
import ./groups { Group, agree, is_group_of, max_datums, members, selected }
import ./survey { Point }

// The names are in the order of the rows. `rival` is what the second best group would set aside.
pub data Choice { tolerance: F64, datum_count: Size, set_aside: List<Text>, rival: List<Text>? }

pub data Agreement { alignment: Alignment, choice: Choice }

pub type Problem = too_many_datums(Int) | refused(Refusal) | too_few_agree

pub fn align(points: [Point], tolerance: F64) -> Agreement {
  // Whatever is refused without the option is refused with it, for the same reason.
  claim (fails :too_many_datums(_)) == (datums_of(points).size > 20)
  claim if datums_of(points).size <= 20 and alignment.align(points) fails usual {
    fails :refused(reason) and identical(reason, usual)
  }

  // Otherwise the kept datums can only be refused as a mirror image.
  claim if fails :refused(reason) and alignment.align(points) returns _ {
    reason is :mirrored_datums(_) | :mirrored_points(_)
  }

  // The option never costs a report its mirror warning.
  claim if succeeds and alignment.align(points) returns usual and usual.may_be_mirrored {
    result.alignment.may_be_mirrored
  }

  // The kept datums agree, and no larger group does.
  claim if succeeds {
    agree(datums_of(reported(result)), datums_of(points).size, tolerance)
  }

  claim if succeeds {
    all = datums_of(points)
    every group: Group {
      if is_group_of(group, all) and agree(members(all, group), all.size, tolerance) {
        members(all, group).size <= datums_of(reported(result)).size
      }
    }
  }

  claim if fails :too_few_agree {
    all = datums_of(points)
    every group: Group {
      not (is_group_of(group, all) and agree(members(all, group), all.size, tolerance))
    }
  }

  // No row that still has a weight shows a gap over the number.
  claim if succeeds {
    every residual in result.alignment.residuals {
      residual.point.weight is none or residual.gap.length().round_to(2) <= tolerance
    }
  }

  // The answer is the usual one for the same points, with some weights blanked, apart from a
  // mirror warning that's carried over. It names just the datums that were blanked.
  claim if succeeds {
    alignment.align(reported(result)) returns usual
      and alignment.align(points) returns unblanked
      and identical(result.alignment, Alignment {
        ..usual,
        may_be_mirrored: usual.may_be_mirrored or unblanked.may_be_mirrored,
      })
  }

  claim if succeeds { is_blanking_of(reported(result), points) }
  claim if succeeds {
    result.choice.set_aside == lost_weight(points, reported(result), points.size)
  }

  claim if succeeds {
    identical(result.choice.tolerance, tolerance)
      and result.choice.datum_count == datums_of(points).size
  }

  datums = datums_of(points)
  if datums.size > max_datums { fail Problem.too_many_datums(datums.size) }

  // Any three datums fit their mirror image, so setting some aside could hide what's wrong. The
  // whole frame's refusal stands, and so does its mirror warning.
  whole = alignment.align(points) catch refusal { fail Problem.refused(refusal) }

  ranked = groups.largest_agreeing(datums, tolerance)
  best = ranked.first() else fail Problem.too_few_agree
  kept = keep_only(points, best.group)
  aligned = alignment.align(kept) catch refusal { fail Problem.refused(refusal) }
  prove identical(aligned.residuals.map(residual => residual.point), kept)
  proof has_each_datum(kept)
  prove identical(datums_of(kept), members(datums, best.group))
  prove agree(datums_of(kept), datums.size, tolerance)
  prove every datum in datums_of(kept) {
    (aligned.movement.apply(datum.measured) - datum.reference).length().round_to(2) <= tolerance
  }

  prove every point in kept {
    point.weight is none
      or (aligned.movement.apply(point.measured) - point.reference).length().round_to(2)
        <= tolerance
  }

  choice = Choice {
    tolerance,
    datum_count: datums.size,
    set_aside: names_blanked(points, kept),
    rival: ranked.get(1).map(second => names_blanked(points, keep_only(points, second.group))),
  }

  may_be_mirrored = aligned.may_be_mirrored or whole.may_be_mirrored
  Agreement { alignment: Alignment { ..aligned, may_be_mirrored }, choice }
}

// Returns the points, with the weights blanked of the datums that aren't in the group.
fn keep_only(points: [Point], group: Group) -> List<Point> {
  require datums_of(points).size <= max_datums

  claim is_blanking_of(result, points)
  claim identical(datums_of(result), selected(datums_of(points), group))

  var kept = List<Point>(), place = 0
  for row, point in points {
    invariant is_blanking_of(kept, points[..row])
    invariant place == datums_of(points[..row]).size
    invariant place <= 20
    invariant identical(datums_of(kept), selected(datums_of(points[..row]), group))

    is_datum = point.weight is not none
    kept.push(if is_datum and groups.has(group, place) { point } else { blanked(point) })
    if is_datum { place += 1 }
  }

  kept
}

fn blanked(point: Point) -> Point { Point { ..point, weight: none } }

fn names_blanked(points: [Point], kept: [Point]) -> List<Text> {
  require points.size == kept.size

  claim result == lost_weight(points, kept, points.size)

  var names = List<Text>()
  for row, point in points {
    invariant names == lost_weight(points, kept, row)

    if point.weight is not none and kept[row].weight is none { names.push(point.name) }
  }

  names
}

// The points as the report shows them.
fn reported(agreement: Agreement) -> List<Point> {
  agreement.alignment.residuals.map(residual => residual.point)
}

spec fn is_blanking_of(kept: [Point], points: [Point]) -> Bool {
  kept.size == points.size and every row, point in points {
    identical(kept[row], point) or identical(kept[row], Point { ..point, weight: none })
  }
}

// The names in the first `rows` rows that had a weight, and have none in `kept`.
spec fn lost_weight(points: [Point], kept: [Point], rows: Int) -> [Text] {
  require 0 <= rows <= points.size, points.size == kept.size

  range_list(0, rows)
    .filter(row => points[row].weight is not none and kept[row].weight is none)
    .map(row => points[row].name)
}

proof fn has_each_datum(points: [Point]) {
  claim every point in points {
    point.weight is none or any datum in datums_of(points) {
      identical(datum.measured, point.measured) and identical(datum.reference, point.reference)
    }
  }
}
