// Finds the largest groups of datums that agree with one another.
//
// Every group is tried. Dropping the worst datum in turn wouldn't do, since a heavy bent datum
// pulls the fit toward itself. Nor can a group be ruled out by its parts, since adding a datum can
// shrink the worst gap.
import ./alignment
import ./fit { Datum }
import ./line

// Each further datum would double the search.
pub const max_datums = 20

// Bit i is set if the group has datum i, counting datums in the order of their rows.
pub type Group = u32

pub fn has(group: Group, place: Int) -> Bool {
  require 0 <= place < max_datums

  ((group >> place) & 1) == 1
}

// A group that agrees, and the Overall gap of its worst member.
pub data Candidate { group: Group, worst_gap: F64 }

// Returns the groups of the largest size that agrees, best first, or an empty list if none does.
pub fn largest_agreeing(datums: [Datum], tolerance: F64) -> List<Candidate> {
  require datums.size <= max_datums

  claim every candidate in result {
    is_group_of(candidate.group, datums)
      and agree(members(datums, candidate.group), datums.size, tolerance)
  }

  // No group that agrees is larger, and the list is only empty if there's none.
  claim every group: Group {
    if is_group_of(group, datums) and agree(members(datums, group), datums.size, tolerance) {
      not result.is_empty()
        and every candidate in result { group.count_ones() <= candidate.group.count_ones() }
    }
  }

  smallest = max(3, datums.size / 2 + 1)
  for size in reverse smallest..datums.size + 1 {
    invariant every group: Group {
      if is_group_of(group, datums) and group.count_ones() >= size {
        not fit_within(members(datums, group), tolerance)
      }
    }

    found = agreeing_of_size(datums, size, tolerance)
    if not found.is_empty() { return found.sorted_by(candidate => rank(candidate)) }
  }

  []
}

// The smallest is best. Reversing the bits makes the earliest datum count the most in a tie.
fn rank(candidate: Candidate) -> (F64, u32) {
  (candidate.worst_gap, ~candidate.group.reverse_bits())
}

fn agreeing_of_size(datums: [Datum], size: Int, tolerance: F64) -> List<Candidate> {
  require 3 <= size <= datums.size <= max_datums

  claim every candidate in result {
    is_group_of(candidate.group, datums)
      and candidate.group.count_ones() == size
      and fit_within(members(datums, candidate.group), tolerance)
  }

  claim every group: Group {
    if is_group_of(group, datums)
        and group.count_ones() == size
        and fit_within(members(datums, group), tolerance) {
      result.any(candidate => candidate.group == group)
    }
  }

  var found = List<Candidate>()
  for number in 0..(1 << datums.size) {
    invariant every earlier: Group {
      if earlier < number
          and earlier.count_ones() == size
          and fit_within(members(datums, earlier), tolerance) {
        found.any(candidate => candidate.group == earlier)
      }
    }

    group = u32(number)
    if group.count_ones() != size { continue }
    if worst_gap_within(members(datums, group), tolerance) is some(worst_gap) {
      found.push(Candidate { group, worst_gap })
    }
  }

  found
}

pub fn members(datums: [Datum], group: Group) -> List<Datum> {
  require datums.size <= max_datums

  claim identical(result, selected(datums, group))
  claim if is_group_of(group, datums) { result.size == group.count_ones() }

  var picked = List<Datum>()
  for place, datum in datums {
    invariant identical(picked, selected(datums[..place], group))
    invariant picked.size == (group & ((u32(1) << place) - 1)).count_ones()

    if has(group, place) { picked.push(datum) }
  }

  picked
}

// Returns none if the datums can't fix the rotation, or their fit leaves one too far off.
fn worst_gap_within(datums: [Datum], tolerance: F64) -> F64? {
  claim (result is not none) == fit_within(datums, tolerance)

  found = fit.best(datums)
  if not found.is_unique { return none }

  var worst_gap = 0.0
  for datum in datums {
    gap = alignment.overall(found.movement.apply(datum.measured) - datum.reference)
    if not (gap <= tolerance) { return none }
    if gap > worst_gap { worst_gap = gap }
  }

  // This takes longer than the fit, so it's left until last.
  if line.problem_with(datums) is not none { return none }
  worst_gap
}

// The rules as "Finding bent datums" in README.md gives them. Only claims use these, so that a slip
// in the search is caught.
pub fn agree(group: [Datum], datum_count: Size, tolerance: F64) -> Bool {
  group.size >= 3 and 2 * group.size > datum_count and fit_within(group, tolerance)
}

fn fit_within(datums: [Datum], tolerance: F64) -> Bool {
  found = fit.best(datums)
  found.is_unique
    and line.are_clear_of_lines(datums)
    and datums.all(
      datum => (found.movement.apply(datum.measured) - datum.reference).length().round_to(2)
        <= tolerance
    )
}

pub spec fn is_group_of(group: Group, datums: [Datum]) -> Bool {
  datums.size <= 20 and group < 1 << datums.size
}

pub spec fn selected(datums: [Datum], group: Group) -> [Datum] {
  require datums.size <= 20

  last = datums.last() else return []
  place = datums.size - 1
  selected(datums[..place], group) + if ((group >> place) & 1) == 1 { [last] } else { [] }
}
