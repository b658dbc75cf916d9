// Each tolerance in NOTES.md is tried from both sides. alignment.tests tries whole frames.

// These take a point's gap after the plain fit, and then after the mirrored one.
fn datum(plain: F64, mirrored: F64, weight: Weight = 1.0) -> Gaps {
  Gaps { weight, plain, mirrored }
}

fn others(count: Int, plain: F64, mirrored: F64) -> List<Gaps> {
  List.filled(count, Gaps { weight: none, plain, mirrored })
}

// Datums that share a plane fit just as well either way.
const flat = List.filled(3, datum(1.0, 1.0))

// It's heavy enough to decide the weighted measure, which leaves the verdict to the largest gap.
const anchor = datum(1.0, 1.0, 1e6)

test "datums are mirrored if their largest gap is cut to under a third" {
  expect first_ask_datums([anchor, datum(30.0, 9.99)])
    == :shown_by_datums(Evidence { plain: 30.0, mirrored: 9.99 })
  expect first_ask_datums([anchor, datum(30.0, 10.0)]) == :not_mirrored
  expect first_ask_datums([datum(30.0, 0.0), datum(10.0, 9.99), anchor]) is :shown_by_datums(_)
  expect first_ask_datums([datum(30.0, 0.0), datum(10.0, 10.0), anchor]) == :doubtful
}

test "datums are mirrored if their weighted root mean square is cut to under a third" {
  // At a relative weight of 1/32, the sums of squares are 900 + 112.5 and 112.5, or nine to one.
  scale: F64 = each(1e-6, 1.0, 1e9)
  explained = datum(30.0, 0.0, scale)
  expect first_ask_datums([explained, datum(60.0, 60.0, scale / 32.1)])
    == :shown_by_datums(Evidence { plain: 30.0, mirrored: 0.0 })
  expect first_ask_datums([explained, datum(60.0, 60.0, scale / 31.9)]) == :doubtful
}

// The two roots are exactly 24 and 8.
expect first_ask_datums([datum(16.0, 0.0, 2.0), datum(32.0, 32.0, 0.0625)]) == :doubtful

test "a gap is only evidence if it's over 5 mm" {
  expect first_ask_datums([datum(5.0, 0.0)]) == :not_mirrored
  expect first_ask_datums([datum(5.01, 0.0)]) is :shown_by_datums(_)
  expect first_ask_datums(flat + others(1, 5.0, 0.0)) == :not_mirrored
  expect first_ask_datums(flat + others(1, 5.01, 0.0)) == :doubtful
}

test "a datum that's as far off either way doesn't make smaller gaps count" {
  sloppy = datum(6.0, 6.0, 1e-6)
  expect first_ask_datums([datum(5.0, 0.0), sloppy]) == :not_mirrored
  expect first_ask_datums([datum(5.0, 0.0), sloppy] + others(1, 50.0, 0.0)) == :doubtful
  expect first_ask_datums([datum(5.01, 0.0), sloppy]) is :shown_by_datums(_)
  expect first_ask_datums([datum(0.0, 5.0), sloppy] + others(2, 900.0, 0.0))
    == :shown_by_other_points(2)
  expect first_ask_datums([datum(0.0, 5.01), sloppy] + others(2, 900.0, 0.0)) == :not_mirrored
  expect first_ask_datums([datum(0.0, 5.0), sloppy] + others(3, 900.0, 0.0) + others(1, 0.0, 50.0))
    == :shown_by_other_points(3)
}

test "other points can't outvote datums that are clearly mirrored" {
  expect first_ask_datums(others(9, 0.0, 900.0) + [datum(30.0, 0.0)])
    == :shown_by_datums(Evidence { plain: 30.0, mirrored: 0.0 })
}

test "other points only get a vote if the datums don't clearly favor the plain fit" {
  mirrored = others(9, 900.0, 0.0)
  expect first_ask_datums([anchor, datum(9.99, 30.0)] + mirrored) == :not_mirrored
  expect first_ask_datums([anchor, datum(10.0, 30.0)] + mirrored) == :shown_by_other_points(9)
  expect first_ask_datums([datum(0.0, 30.0), datum(60.0, 60.0, 1.0 / 32.1)] + mirrored)
    == :not_mirrored
  expect first_ask_datums([datum(0.0, 30.0), datum(60.0, 60.0, 1.0 / 31.9)] + mirrored)
    == :shown_by_other_points(9)
  expect first_ask_datums([datum(0.0, 5.01)] + mirrored) == :not_mirrored
  expect first_ask_datums([datum(0.0, 5.0)] + mirrored) == :shown_by_other_points(9)
}

test "a point favors a fit if the other leaves it over three times as far" {
  expect first_ask_datums(flat + others(2, 300.0, 99.9)) == :shown_by_other_points(2)
  expect first_ask_datums(flat + others(2, 300.0, 100.0)) == :not_mirrored
  expect first_ask_datums(flat + others(2, 900.0, 0.0) + others(2, 99.9, 300.0)) == :not_mirrored
  expect first_ask_datums(flat + others(2, 900.0, 0.0) + others(2, 100.0, 300.0))
    == :shown_by_other_points(2)
}

test "a refusal takes two points that are over 100 mm off" {
  expect first_ask_datums(flat + others(2, 100.01, 0.0)) == :shown_by_other_points(2)
  expect first_ask_datums(flat + others(1, 100.01, 0.0) + others(9, 100.0, 0.0)) == :doubtful
}

// `far` and `near` favor the mirror, from over and under 100 mm.
fn vote(far: Int, near: Int, against: Int) -> Verdict {
  first_ask_datums(
    flat + others(far, 900.0, 0.0) + others(near, 50.0, 0.0) + others(against, 0.0, 50.0)
  )
}

// A refusal takes more than two to one, and a warning takes a majority.
test vote {
  2, 0, 1     => :doubtful
  3, 0, 1     => :shown_by_other_points(3)
  200, 0, 100 => :doubtful
  201, 0, 100 => :shown_by_other_points(201)
  2, 9, 1     => :doubtful
  3, 9, 1     => :shown_by_other_points(12)
  50, 50, 100 => :not_mirrored
  50, 51, 100 => :doubtful
  0, 0, 0     => :not_mirrored
}

fn flat_vote(datums: [Gaps], rest: [Gaps]) -> Verdict {
  first_ask_other_points(rest, copy datums + rest)
}

test "datums that share a plane can cause a warning, but never cause or prevent a refusal" {
  expect flat_vote(List.filled(3, datum(900.0, 0.0)), []) == :doubtful
  expect flat_vote([datum(900.0, 0.0)], others(1, 0.0, 50.0)) == :not_mirrored
  expect flat_vote(List.filled(3, datum(0.0, 900.0)), others(1, 50.0, 0.0)) == :doubtful
  expect flat_vote(List.filled(3, datum(0.0, 900.0)), others(2, 900.0, 0.0))
    == :shown_by_other_points(2)
}

test "a point is decisive if it's over 100 mm off, and ten times as far as any against it" {
  expect decisive_for_mirror(flat + others(1, 100.01, 0.0) + others(9, 100.0, 0.0)) == 1
  expect decisive_for_mirror(others(1, 300.0, 99.9) + others(9, 300.0, 100.0)) == 1
  against = others(9, 0.0, 6.0) + [datum(9.0, 30.0)] + others(9, 0.0, 6.0)
  expect decisive_for_mirror(against + others(2, 300.01, 0.0) + others(9, 300.0, 0.0)) == 2

  // A point that's bent either way isn't against it.
  expect decisive_for_mirror(others(1, 300.0, 900.0) + others(2, 101.0, 0.0)) == 2
}

test "no point is decisive if a gap against it is over 100 mm" {
  expect decisive_for_mirror([datum(0.0, 100.0)] + others(2, 7000.0, 2000.0)) == 2
  expect decisive_for_mirror([datum(0.0, 100.01)] + others(2, 7000.0, 2000.0)) == 0
}

fn overruled(voted: Verdict, for_mirror: Int, for_plain: Int) -> Verdict {
  then_heed_decisive_points(voted, others(for_mirror, 900.0, 0.0) + others(for_plain, 0.0, 900.0))
}

// One decisive point that disagrees gets a warning, and two win. Equal ones cancel.
test overruled {
  :not_mirrored, 0, 1             => :not_mirrored
  :not_mirrored, 1, 0             => :doubtful
  :not_mirrored, 2, 0             => :shown_by_other_points(2)
  :not_mirrored, 9, 1             => :not_mirrored
  :doubtful, 0, 1                 => :doubtful
  :doubtful, 0, 2                 => :not_mirrored
  :doubtful, 3, 0                 => :shown_by_other_points(3)
  :shown_by_other_points(7), 2, 0 => :shown_by_other_points(7)
  :shown_by_other_points(7), 0, 1 => :doubtful
  :shown_by_other_points(7), 0, 2 => :not_mirrored
  :shown_by_other_points(7), 1, 9 => :shown_by_other_points(7)
}

// The two fits leave their largest gaps at different points, one of them a datum.
fn heeded(voted: Verdict, largest_plain: F64, largest_mirrored: F64) -> Verdict {
  finally_heed_largest_gaps(
    voted,
    flat + [datum(largest_plain, 0.0)] + others(1, 0.0, largest_mirrored) + flat,
  )
}

// A fit is in doubt if its largest gap is over 200 mm, and over three times the other fit's.
test heeded {
  :not_mirrored, 200.01, 1.0               => :doubtful
  :not_mirrored, 200.0, 1.0                => :not_mirrored
  :not_mirrored, 330.01, 110.0             => :doubtful
  :not_mirrored, 330.0, 110.0              => :not_mirrored
  :not_mirrored, 1.0, 900.0                => :not_mirrored
  :doubtful, 900.0, 1.0                    => :doubtful
  :shown_by_other_points(2), 900.0, 1.0    => :shown_by_other_points(2)
  :shown_by_other_points(2), 1.0, 200.01   => :doubtful
  :shown_by_other_points(2), 1.0, 200.0    => :shown_by_other_points(2)
  :shown_by_other_points(2), 110.0, 330.01 => :doubtful
  :shown_by_other_points(2), 110.0, 330.0  => :shown_by_other_points(2)
}
