// Pairs each measured point with the reference point that its name matches.
import ./cloud { Position, Weight }
import ./names { Index, are_alike }
import ./point_file { Entries }

// The name is spelled as in the reference. Only a datum has a weight.
pub data Point { name: Text, measured: Position, reference: Position, weight: Weight? }

// `unmeasured` names the reference points that the shop skipped.
pub data Survey { points: List<Point>, unmeasured: List<Text> }

// A measured point has no reference of its own. Leaving it out, or guessing, could hide damage.
pub type Problem =
  | unmatched(Text)
  | ambiguous(name: Text, candidates: List<Text>)
  | measured_twice(first: Text, second: Text, reference: Text)

pub fn pair(measured: Entries, reference: Entries) -> Survey {
  claim succeeds == can_be_paired(measured.keys(), reference)
  claim if succeeds { result.points.size == measured.size }
  claim if succeeds {
    every i in 0..measured.size {
      is_paired(result.points[i], measured.keys()[i], measured, reference)
    }
  }

  claim if succeeds {
    every name: Text {
      result.unmeasured.has(name)
        == (reference.has(name) and every point in result.points { point.name != name })
    }
  }

  // No two measurements are reported as the same point.
  claim if succeeds {
    every i in 0..measured.size {
      every j in 0..i { result.points[i].name != result.points[j].name }
    }
  }

  // Names that are spelled as in the reference are never refused, or taken for another point.
  claim if every name in measured.keys() { reference.has(name) } { succeeds }
  claim if succeeds {
    every i, name in measured.keys() {
      if reference.has(name) { result.points[i].name == name }
    }
  }

  // Files that spell their names the same way don't pay for the index.
  needs_index = measured.any((name, _) => not reference.has(name))
  index = if needs_index { Index(reference.keys()) } else { Index([]) }
  var points = List<Point>()

  // For each reference point, this is the measured row that matched it.
  var rows: List<Size?> = List.filled(reference.size, none)
  for name, entry in measured {
    invariant every at, row in rows {
      if row is some(i) {
        i < points.size and points[i].name == reference.keys()[at]
      } else {
        every point in points { point.name != reference.keys()[at] }
      }
    }

    place = place_of(name, reference, index)
    if rows[place] is some(earlier) {
      fail Problem.measured_twice(measured.key_at(earlier), name, reference.key_at(place))
    }

    rows[place] = points.size
    points.push(Point {
      name: reference.key_at(place),
      measured: entry.position,
      reference: reference.value_at(place).position,
      weight: entry.weight,
    })
  }

  prove every i, name in measured.keys() {
    reference.keys().has(points[i].name)
      and matches(name, points[i].name, reference)
      and every j in 0..i { not matches(measured.keys()[j], points[i].name, reference) }
  }

  var unmeasured = List<Text>()
  for place, row in rows {
    if row is none { unmeasured.push(reference.key_at(place)) }
  }

  Survey { points, unmeasured }
}

// An exact spelling comes first, since body charts often use `A` and `a` for the two sides.
fn place_of(name: Text, reference: Entries, index: Index) -> Size {
  proved require reference.has(name) or index.is_of(reference.keys())

  claim if succeeds { result < reference.size }
  claim every place, spelling in reference.keys() {
    matches(name, spelling, reference) == (succeeds and result == place)
  }

  reference.position(name) else match index.find(name) {
    :at(place) => place
    :nowhere => fail Problem.unmatched(name)
    :several => fail Problem.ambiguous(
      name,
      reference.keys().filter(other => other.equals_no_case_ascii(name)),
    )
  }
}

// `spelling` is the name itself, or failing that, the only one in the reference that's like it.
spec fn matches(name: Text, spelling: Text, reference: Entries) -> Bool {
  if reference.has(name) { return spelling == name }
  reference.has(spelling)
    and every other in reference.keys() { are_alike(name, other) == (other == spelling) }
}

// Each name matches a reference point, and no two match the same one.
spec fn can_be_paired(measured: [Text], reference: Entries) -> Bool {
  every i, name in measured {
    any spelling in reference.keys() {
      matches(name, spelling, reference)
        and every j in 0..i { not matches(measured[j], spelling, reference) }
    }
  }
}

// The point holds just what the measured file says under this name, and the reference under its
// own.
spec fn is_paired(point: Point, name: Text, measured: Entries, reference: Entries) -> Bool {
  matches(name, point.name, reference)
    and measured.get(name) is some(found)
    and reference.get(point.name) is some(intended)
    and identical(point.measured, found.position)
    and identical(point.weight, found.weight)
    and identical(point.reference, intended.position)
}
