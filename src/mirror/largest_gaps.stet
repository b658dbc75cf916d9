// The last stage, which can turn any earlier verdict into a warning.
part of mirror

// A fit that leaves a gap this large is in doubt, if the other fit leaves nothing like it.
const huge_gap = 200.0

// Heavy damage can win the vote for a fit that leaves a sound point a meter off. So if the other
// fit is far closer, the verdict is only a warning.
fn finally_heed_largest_gaps(revised: Verdict, gaps: [Gaps]) -> Verdict {
  claim identical(result, revised) or result is :doubtful
  claim if revised is :not_mirrored { (result is :doubtful) == plain_gap_stands_out(gaps) }
  claim if is_refusal(revised) { (result is :doubtful) == mirrored_gap_stands_out(gaps) }

  is_contradicted = match revised {
    :not_mirrored => largest_gaps_favor_mirror(gaps)
    :doubtful => false
    :shown_by_datums(_) | :shown_by_other_points(_) =>
      largest_gaps_favor_mirror(gaps.map(gap => gap.exchanged()))
  }

  if is_contradicted { :doubtful } else { revised }
}

// Compares the largest gap that each fit leaves, which may be at different points.
fn largest_gaps_favor_mirror(gaps: [Gaps]) -> Bool {
  claim result == plain_gap_stands_out(gaps)

  var needed = huge_gap
  for at, gap in gaps {
    invariant every worst in gaps {
      (worst.plain > needed)
        == (worst.plain > 200.0 and every i in 0..at { gaps[i].mirrored * 3.0 < worst.plain })
    }

    needed = max(needed, gap.mirrored * clear_ratio)
  }

  gaps.any(gap => gap.plain > needed)
}
