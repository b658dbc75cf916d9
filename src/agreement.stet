// Aligns a frame by just the datums that agree, as if the others' weights had been left blank.
import ./alignment { Alignment, Refusal, datums_of }
import ./groups { Group, max_datums }
import ./survey { Point }

// The names are in the order of the rows. `rival` is what the second best group would set aside.
pub data Choice { tolerance: F64, datum_count: Size, set_aside: List<Text>, rival: List<Text>? }

pub data Agreement { alignment: Alignment, choice: Choice }

pub type Problem = too_many_datums(Int) | refused(Refusal) | too_few_agree

pub fn align(points: [Point], tolerance: F64) -> Agreement {
  datums = datums_of(points)
  if datums.size > max_datums { fail Problem.too_many_datums(datums.size) }

  // Any three datums fit their mirror image, so setting some aside could hide what's wrong.
  _ = alignment.align(points) catch refusal { fail Problem.refused(refusal) }

  ranked = groups.largest_agreeing(datums, tolerance)
  best = ranked.first() else fail Problem.too_few_agree
  kept = keep_only(points, best.group)
  aligned = alignment.align(kept) catch refusal { fail Problem.refused(refusal) }
  choice = Choice {
    tolerance,
    datum_count: datums.size,
    set_aside: names_blanked(points, kept),
    rival: ranked.get(1).map(second => names_blanked(points, keep_only(points, second.group))),
  }

  Agreement { alignment: aligned, choice }
}

// Returns the points, with the weights blanked of the datums that aren't in the group.
fn keep_only(points: [Point], group: Group) -> List<Point> {
  var kept = List<Point>(), place = 0
  for point in points {
    is_datum = point.weight is not none
    kept.push(if is_datum and groups.has(group, place) { point } else { blanked(point) })
    if is_datum { place += 1 }
  }

  kept
}

fn blanked(point: Point) -> Point { Point { ..point, weight: none } }

fn names_blanked(points: [Point], kept: [Point]) -> List<Text> {
  require points.size == kept.size

  var names = List<Text>()
  for row, point in points {
    if point.weight is not none and kept[row].weight is none { names.push(point.name) }
  }

  names
}
