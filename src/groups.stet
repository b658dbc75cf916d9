// Finds the largest groups of datums that agree with one another.
//
// Every group is tried. Dropping the worst datum in turn wouldn't do, since a heavy bent datum
// pulls the fit toward itself. Nor can a group be ruled out by its parts, since adding a datum can
// shrink the worst gap.
import ./alignment
import ./fit { Datum }

// Each further datum would double the search.
pub const max_datums = 20

// Bit i is set if the group has datum i, counting datums in the order of their rows.
pub type Group = u32

pub fn has(group: Group, place: Int) -> Bool {
  require 0 <= place < max_datums

  ((group >> place) & 1) == 1
}

// A group that agrees, and the Overall gap of its worst member.
pub data Candidate { group: Group, worst_gap: F64 }

// Returns the groups of the largest size that agrees, best first, or an empty list if none does.
pub fn largest_agreeing(datums: [Datum], tolerance: F64) -> List<Candidate> {
  require datums.size <= max_datums

  smallest = max(3, datums.size / 2 + 1)
  for size in reverse smallest..datums.size + 1 {
    found = agreeing_of_size(datums, size, tolerance)
    if not found.is_empty() { return found.sorted_by(candidate => rank(candidate)) }
  }

  []
}

// The smallest is best. Reversing the bits makes the earliest datum count the most in a tie.
fn rank(candidate: Candidate) -> (F64, u32) {
  (candidate.worst_gap, ~candidate.group.reverse_bits())
}

fn agreeing_of_size(datums: [Datum], size: Int, tolerance: F64) -> List<Candidate> {
  require 3 <= size <= datums.size <= max_datums

  var found = List<Candidate>()
  for number in 0..(1 << datums.size) {
    group = u32(number)
    if group.count_ones() != size { continue }
    if worst_gap_within(members(datums, group), tolerance) is some(worst_gap) {
      found.push(Candidate { group, worst_gap })
    }
  }

  found
}

fn members(datums: [Datum], group: Group) -> List<Datum> {
  require datums.size <= max_datums

  var picked = List<Datum>()
  for place, datum in datums {
    if has(group, place) { picked.push(datum) }
  }

  picked
}

// Returns none if the datums can't fix the rotation, or their fit leaves one too far off.
fn worst_gap_within(datums: [Datum], tolerance: F64) -> F64? {
  found = fit.best(datums)
  if not found.is_unique { return none }

  var worst_gap = 0.0
  for datum in datums {
    gap = alignment.overall(found.movement.apply(datum.measured) - datum.reference)
    if not (gap <= tolerance) { return none }
    if gap > worst_gap { worst_gap = gap }
  }

  // This takes longer than the fit, so it's left until last.
  if alignment.line_refusal(datums) is not none { return none }
  worst_gap
}
