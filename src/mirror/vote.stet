// The first stage, where the points vote for the plain fit or the mirrored one.
part of mirror

// The datums settle the vote if they clearly favor a fit. Otherwise every point is counted.
fn first_ask_datums(gaps: [Gaps]) -> Verdict {
  // However one point is bent, that alone isn't enough to refuse a frame whose datums fit.
  claim if result is :shown_by_other_points(_) { gaps.count(gap => gap.plain > 100.0) >= 2 }

  // It's never even suspected unless it would cut some point's gap to under a third.
  claim if result is not :not_mirrored { any_speaks_for_mirror(gaps) }

  claim if result is :shown_by_datums(_) {
    gaps.any(gap => gap.weight is not none and speaks_for_mirror(gap.plain, gap.mirrored))
  }

  // A mirror image that explains the datums, or else the whole frame, is always judged to be one.
  claim if gaps.all(gap => gap.weight is none or (gap.mirrored <= 5.0 and not gap.plain.is_nan()))
      and gaps.any(gap => gap.weight is not none and gap.plain > 15.0) {
    result is :shown_by_datums(_)
  }

  claim if gaps.all(gap => gap.mirrored <= 5.0) and gaps.count(gap => gap.plain > 100.0) >= 2 {
    is_refusal(result)
  }

  claim counts_all_in_favor(gaps, result)

  plain = datum_misfit(gaps, gap => gap.plain)
  mirrored = datum_misfit(gaps, gap => gap.mirrored)
  spec datums_match =
    gaps.all(gap => gap.weight is none or (gap.mirrored <= 5.0 and not gap.plain.is_nan()))
  prove if datums_match { mirrored.worst <= 5.0 }
  prove if datums_match { not plain.worst.is_nan() }
  prove if datums_match and gaps.any(gap => gap.weight is not none and gap.plain > 15.0) {
    plain.worst > 15.0
  }

  prove every gap in gaps {
    if gap.mirrored <= 5.0 and gap.plain > 15.0 { gap.favors_mirror() }
  }

  prove every gap in gaps {
    if gap.mirrored <= 5.0 { not gap.favors_plain() }
  }

  // Some datum has to favor a fit by itself. Otherwise noise could decide the weighted measure.
  in_favor = gaps.filter(gap => gap.is_datum() and gap.favors_mirror())
  if mirrored.is_clearly_below(plain) and in_favor.max_by(gap => gap.plain) is some(clearest) {
    return :shown_by_datums(Evidence { plain: clearest.plain, mirrored: clearest.mirrored })
  }

  if plain.is_clearly_below(mirrored) and gaps.any(gap => gap.is_datum() and gap.favors_plain()) {
    return :not_mirrored
  }

  count_votes(gaps)
}

// Datums that share a plane fit about as well with an axis backward, by turning the frame over. So
// the other points decide, and the datums can only add a warning.
fn first_ask_other_points(others: [Gaps], gaps: [Gaps]) -> Verdict {
  proved require identical(others, non_datums(gaps))

  claim result is not :shown_by_datums(_)
  claim if result is not :not_mirrored { any_speaks_for_mirror(gaps) }
  claim if is_refusal(result) { others.count(gap => gap.plain > 100.0) >= 2 }
  claim if gaps.all(gap => gap.mirrored <= 5.0) and others.count(gap => gap.plain > 100.0) >= 2 {
    is_refusal(result)
  }

  claim counts_all_in_favor(others, result)

  by_others = count_votes(others)
  if by_others is not :not_mirrored { return by_others }
  if count_votes(gaps) is :not_mirrored { :not_mirrored } else { :doubtful }
}

// Any point may be damaged, so it takes several to refuse.
fn count_votes(gaps: [Gaps]) -> Verdict {
  claim result is not :shown_by_datums(_)
  claim if result is not :not_mirrored { any_speaks_for_mirror(gaps) }

  claim if is_refusal(result) { gaps.count(gap => gap.plain > 100.0) >= 2 }
  claim if gaps.all(gap => gap.mirrored <= 5.0) and gaps.count(gap => gap.plain > 100.0) >= 2 {
    is_refusal(result)
  }

  claim counts_all_in_favor(gaps, result)

  against = gaps.count(gap => gap.favors_plain())
  in_favor = gaps.filter(gap => gap.favors_mirror())
  strongly = in_favor.count(gap => gap.plain > large_gap)
  prove if gaps.all(gap => gap.mirrored <= 5.0) { against == 0 }
  prove strongly == gaps.count(gap => gap.favors_mirror() and gap.plain > 100.0)
  prove every gap in gaps {
    if gap.mirrored <= 5.0 and gap.plain > 100.0 { gap.favors_mirror() }
  }

  if strongly >= 2 and strongly > 2 * against { return :shown_by_other_points(in_favor.size) }
  if in_favor.size > against { :doubtful } else { :not_mirrored }
}

// `weighted` is the root of the weighted sum of squared gaps.
data Misfit { worst: F64, weighted: F64 }

fn datum_misfit(gaps: [Gaps], distance: fn(Gaps) -> F64) -> Misfit {
  claim result.worst.is_nan() == any gap in gaps { gap.is_datum() and distance(gap).is_nan() }
  claim every gap in gaps { not (gap.is_datum() and distance(gap) > result.worst) }
  claim if result.worst > 0.0 {
    any gap in gaps { gap.is_datum() and distance(gap) == result.worst }
  }

  var worst = 0.0, sum = 0.0
  for gap in gaps {
    weight = gap.weight else continue
    worst = max(worst, distance(gap))
    sum += weight * distance(gap) * distance(gap)
  }

  Misfit { worst, weighted: sum.sqrt() }
}

// Either measure is enough. A sloppy light datum can hide a mirror image from the first, and the
// noise in heavy flat datums can hide one from the second.
fn Misfit.is_clearly_below(self, other: Misfit) -> Bool {
  @worst * clear_ratio < other.worst or @weighted * clear_ratio < other.weighted
}
