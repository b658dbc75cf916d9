// The terms of the claims about mirror images. They have their own numbers and arithmetic, so that
// a slip in the code is caught.
part of mirror

// These three say what each outcome takes. `plain` is the best fit of `datums`, as in `verdict`.

pub spec fn may_refuse(points: [Point], datums: [Datum], plain: Movement) -> Bool {
  opaque
  gaps = gaps_left(points, datums, plain)

  // Datums that fit, or that share a plane, aren't enough to get a frame refused.
  has_grounds = far_count(gaps) >= 2 or not (share_a_plane(datums) or datums_fit(gaps))
  any_speaks_for_mirror(gaps)
    and has_grounds
    and shown_forward(gaps) == 0
    and not mirrored_gap_stands_out(gaps)
}

pub spec fn may_warn(points: [Point], datums: [Datum], plain: Movement) -> Bool {
  opaque
  gaps = gaps_left(points, datums, plain)
  any_speaks_for_mirror(gaps) and shown_forward(gaps) <= 1 and not is_clearly_mirrored(gaps, datums)
}

// However bad the damage, a report can't keep quiet about a mirror image that fits far better.
pub spec fn may_keep_quiet(points: [Point], datums: [Datum], plain: Movement) -> Bool {
  opaque
  gaps = gaps_left(points, datums, plain)
  is_suspect = shown_backward(gaps) > 0 or plain_gap_stands_out(gaps)
  not (is_clearly_mirrored(gaps, datums) or (mirrored_fit(datums).is_unique and is_suspect))
}

// Such a frame gets no numbers.
spec fn is_clearly_mirrored(gaps: [Gaps], datums: [Datum]) -> Bool {
  mirrored_fit(datums).is_unique
    and (explains_frame(gaps)
      or shown_backward(gaps) >= 2
      or (explains_datums(gaps) and not share_a_plane(datums)))
}

// Counts the points that favor the mirror. Datums that share a plane aren't among them.
pub spec fn favoring_count(points: [Point], datums: [Datum], plain: Movement) -> Int {
  gaps = gaps_left(points, datums, plain)
  in_favor_count(if share_a_plane(datums) { non_datums(gaps) } else { gaps })
}

// The rest are about the gaps that the two fits leave.

spec fn gaps_left(points: [Point], datums: [Datum], plain: Movement) -> [Gaps] {
  mirrored = mirrored_fit(datums).movement
  points.map(point => {
    backward = vec3(-point.measured.x, point.measured.y, point.measured.z)
    Gaps {
      weight: point.weight,
      plain: (plain.apply(point.measured) - point.reference).length(),
      mirrored: (mirrored.apply(backward) - point.reference).length(),
    }
  })
}

spec fn non_datums(gaps: [Gaps]) -> [Gaps] { gaps.filter(gap => gap.weight is none) }

spec fn is_refusal(found: Verdict) -> Bool {
  found is :shown_by_datums(_) | :shown_by_other_points(_)
}

// The mirrored fit cuts a gap of over 5 mm to under a third. The code has `favors_mirror` for this.
spec fn speaks_for_mirror(plain: F64, mirrored: F64) -> Bool {
  plain > 5.0 and mirrored * 3.0 < plain
}

spec fn any_speaks_for_mirror(gaps: [Gaps]) -> Bool {
  gaps.any(gap => speaks_for_mirror(gap.plain, gap.mirrored))
}

spec fn in_favor_count(gaps: [Gaps]) -> Int {
  gaps.count(gap => speaks_for_mirror(gap.plain, gap.mirrored))
}

spec fn counts_all_in_favor(gaps: [Gaps], found: Verdict) -> Bool {
  :shown_by_other_points(count) = found else return true
  count == in_favor_count(gaps)
}

spec fn datums_fit(gaps: [Gaps]) -> Bool { gaps.all(gap => gap.weight is none or gap.plain <= 5.0) }

// Counts the points that aren't datums, and are over 100 mm off.
spec fn far_count(gaps: [Gaps]) -> Int {
  gaps.count(gap => gap.weight is none and gap.plain > 100.0)
}

spec fn explains_frame(gaps: [Gaps]) -> Bool {
  gaps.all(gap => gap.mirrored <= 5.0) and far_count(gaps) >= 2
}

spec fn explains_datums(gaps: [Gaps]) -> Bool {
  gaps.all(gap => gap.weight is none or (gap.mirrored <= 5.0 and not gap.plain.is_nan()))
    and gaps.any(gap => gap.weight is not none and gap.plain > 15.0)
    and not gaps.any(gap => gap.mirrored > 150.0 and gap.plain * 3.0 < gap.mirrored)
}

// If the mirrored fit puts every point within 20 mm, counts the points that aren't datums and that
// the plain fit leaves over 200 mm off.
spec fn shown_backward(gaps: [Gaps]) -> Int {
  if not gaps.all(gap => gap.mirrored <= 20.0) { return 0 }
  gaps.count(gap => gap.weight is none and gap.plain > 200.0)
}

// This is the same, with the two fits exchanged.
spec fn shown_forward(gaps: [Gaps]) -> Int {
  if not gaps.all(gap => gap.plain <= 20.0) { return 0 }
  gaps.count(gap => gap.weight is none and gap.mirrored > 200.0)
}

// One fit leaves a gap of over 200 mm, and over three times any that the other leaves.
spec fn plain_gap_stands_out(gaps: [Gaps]) -> Bool {
  opaque
  any worst in gaps {
    worst.plain > 200.0 and every gap in gaps { gap.mirrored * 3.0 < worst.plain }
  }
}

spec fn mirrored_gap_stands_out(gaps: [Gaps]) -> Bool {
  opaque
  any worst in gaps {
    worst.mirrored > 200.0 and every gap in gaps { gap.plain * 3.0 < worst.mirrored }
  }
}

// What the points that aren't datums show is the same whether or not the datums are counted.
proof fn without_datums(gaps: [Gaps]) {
  spec others = non_datums(gaps)
  claim others.count(gap => gap.plain > 100.0) == far_count(gaps)
  claim gaps.count(gap => gap.plain > 100.0) >= far_count(gaps)
  claim if datums_fit(gaps) { gaps.count(gap => gap.plain > 100.0) == far_count(gaps) }
  claim if gaps.all(gap => gap.mirrored <= 5.0) { others.all(gap => gap.mirrored <= 5.0) }
  claim shown_backward(gaps) == 0 or shown_backward(others) == shown_backward(gaps)
  claim shown_forward(gaps) == 0 or shown_forward(others) == shown_forward(gaps)
  claim if any_speaks_for_mirror(others) { any_speaks_for_mirror(gaps) }
}

// The last stage never goes against what the others have shown.
proof fn when_a_gap_stands_out(gaps: [Gaps]) {
  claim if plain_gap_stands_out(gaps) { any_speaks_for_mirror(gaps) and shown_forward(gaps) == 0 }
  claim if mirrored_gap_stands_out(gaps) {
    not explains_frame(gaps) and not explains_datums(gaps) and shown_backward(gaps) == 0
  }
}
