// Pairs each measured point with the reference point of the same name.
import ./cloud { Position, Weight }
import ./point_file { Entries }

// Only a datum has a weight.
pub data Point { name: Text, measured: Position, reference: Position, weight: Weight? }

// `unmeasured` names the reference points that the shop skipped.
pub data Survey { points: List<Point>, unmeasured: List<Text> }

// A measured point has no reference. Leaving it out could hide damage behind a typing mistake.
pub data Unmatched { name: Text }

pub fn pair(measured: Entries, reference: Entries) -> Survey {
  claim fails == any name in measured.keys() { not reference.has(name) }
  claim if succeeds { result.points.size == measured.size }
  claim if succeeds {
    every i in 0..measured.size {
      is_paired(result.points[i], measured.keys()[i], measured, reference)
    }
  }

  claim if succeeds {
    every name: Text {
      result.unmeasured.has(name) == (reference.has(name) and not measured.has(name))
    }
  }

  var points = List<Point>()
  for name, entry in measured {
    intended = reference.get(name) else fail Unmatched { name }
    points.push(Point {
      name,
      measured: entry.position,
      reference: intended.position,
      weight: entry.weight,
    })
  }

  Survey { points, unmeasured: reference.keys().filter(name => not measured.has(name)) }
}

// The point holds just what the two files say under this name.
spec fn is_paired(point: Point, name: Text, measured: Entries, reference: Entries) -> Bool {
  point.name == name
    and measured.get(name) is some(found)
    and reference.get(name) is some(intended)
    and identical(point.measured, found.position)
    and identical(point.weight, found.weight)
    and identical(point.reference, intended.position)
}
