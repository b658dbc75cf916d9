// The second stage, which can override the vote.
part of mirror

// A large gap outweighs any number of gaps that are this many times smaller.
const decisive_ratio = 10.0

// The vote gives a few millimeters the same say as a meter. So one decisive point that disagrees
// with it turns its verdict into a warning, and two reverse it.
fn then_heed_decisive_points(voted: Verdict, gaps: [Gaps]) -> Verdict {
  claim if voted is :not_mirrored and result is not :not_mirrored { any_speaks_for_mirror(gaps) }

  claim if is_refusal(result) and not is_refusal(voted) {
    gaps.count(gap => gap.plain > 100.0) >= 2
  }

  // It takes a large gap against a refusal to lift it.
  claim if is_refusal(voted) and gaps.all(gap => gap.mirrored <= 5.0) { is_refusal(result) }
  claim if is_refusal(voted)
      and gaps.any(gap => gap.mirrored <= 5.0 and gap.plain > 15.0)
      and not gaps.any(gap => gap.mirrored > 150.0 and gap.plain * 3.0 < gap.mirrored) {
    is_refusal(result)
  }

  // A fit that puts every point within 20 mm wins, if the other leaves two over 200 mm off. With
  // just one, the verdict may be a warning.
  claim shown_backward(gaps) == 0
    or is_refusal(result)
    or (shown_backward(gaps) == 1 and result is :doubtful)
  claim shown_forward(gaps) == 0
    or result is :not_mirrored
    or (shown_forward(gaps) == 1 and result is :doubtful)

  claim if counts_all_in_favor(gaps, voted) { counts_all_in_favor(gaps, result) }

  exchanged = gaps.map(gap => gap.exchanged())
  (for_mirror, for_plain) = (decisive_for_mirror(gaps), decisive_for_mirror(exchanged))
  prove exchanged.count(gap => gap.weight is none and gap.plain > 200.0)
    == gaps.count(gap => gap.weight is none and gap.mirrored > 200.0)

  if for_plain >= 2 { return :not_mirrored }
  if voted is :shown_by_datums(_) | :shown_by_other_points(_) {
    return if for_plain == 1 { :doubtful } else { voted }
  }

  if for_mirror >= 2 {
    return :shown_by_other_points(gaps.count(gap => gap.favors_mirror()))
  }

  if for_mirror == 1 { :doubtful } else { voted }
}

// Counts the points that favor the mirror by a large gap, which dwarfs every gap against it. A
// large gap against it is never dwarfed, so a sound datum well off the plane can't be overruled.
fn decisive_for_mirror(gaps: [Gaps]) -> Int {
  claim result >= 0 and result <= gaps.count(gap => gap.plain > 100.0)
  claim if result > 0 { any_speaks_for_mirror(gaps) }

  claim if gaps.all(gap => gap.mirrored <= 20.0) {
    result >= gaps.count(gap => gap.weight is none and gap.plain > 200.0)
  }

  claim if result > 0 and gaps.any(gap => gap.plain <= 5.0 and gap.mirrored > 15.0) {
    gaps.any(gap => gap.plain > 150.0 and gap.mirrored * 3.0 < gap.plain)
  }

  var against = 0.0
  for at, gap in gaps {
    invariant against >= 0.0
    invariant if gaps.all(other => other.mirrored <= 20.0) { against <= 20.0 }
    invariant every i in 0..at {
      if gaps[i].favors_plain() { gaps[i].mirrored <= against }
    }

    if gap.favors_plain() { against = max(against, gap.mirrored) }
  }

  if against > large_gap { return 0 }
  needed = max(large_gap, against * decisive_ratio)
  prove if against <= 20.0 { needed <= 200.0 }
  prove if against > 15.0 { needed >= 150.0 }
  prove every gap in gaps {
    if gap.plain <= 5.0 and gap.mirrored > 15.0 { gap.favors_plain() }
  }

  prove every gap in gaps {
    if gap.mirrored <= 20.0 and gap.plain > 200.0 { gap.favors_mirror() }
  }

  gaps.count(gap => gap.favors_mirror() and gap.plain > needed)
}
