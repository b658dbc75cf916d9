// The warning that the datums magnify measuring errors.
import random
import server/scenarios
import ../testing/nudge_model { nudged_magnifications }
import ./frames { chart_of, frame_of_any_width, measured_file, reference_file }
import ./running { expect_report, gauge, with_tool }

const body = chart_of("floorF_L floorM_L floorR_L floorR_R tower_L tower_R sub_L")

// Nothing is bent, but the middle datum was measured 0.5 mm high.
const left_side_trusted = """
  name,x,y,z,weight
  floorF_L,0,-450,0,1
  floorM_L,900,-520,-9.5,1
  floorR_L,1800,-500,15,1
  floorR_R,1800,500,15,
  tower_L,-600,-550,620,
  tower_R,-600,550,620,
  sub_L,-400,-380,60,
  """

test "datums along one side get the magnification warning at the points far from them"
    with scenarios {
  expect_report(left_side_trusted, body, expected: """
    Point     Datum weight     dx     dy     dz  Overall
    floorF_L             1   0.00  -0.06  -0.02     0.06
    floorM_L             1  +0.01  +0.11  +0.04     0.12
    floorR_L             1   0.00  -0.06  -0.02     0.06
    floorR_R             -  -0.08  -0.10  +9.66     9.66
    tower_L              -  -0.16  -6.10  -1.18     6.22
    tower_R              -  -0.25  -6.15  +9.47    11.30
    sub_L                -  -0.02  -0.67  +0.55     0.87

    Gaps are in mm: measured minus reference, along the reference's axes.
    Fit: turned 0.56 degrees, then shifted (-0.04, -0.08, +4.34) mm.
    Largest gap: 11.30 mm, at tower_R.
    Warning: the datums could hide a bend at floorF_L, floorM_L, floorR_L.
    Sound points would then look bent instead. Add more sound datums, spread widely.
    Warning: the datums magnify measuring errors at floorR_R (14.9 times), tower_L (9.4 times), tower_R (17.3 times).
    Before trusting those gaps, add a sound datum near them, or well to one side of the others.

    """)
}

test "a datum on the other side ends the magnification warning" with scenarios {
  expect_report(left_side_trusted.replace(",500,15,", ",500,15,1"), body, expected: """
    Point     Datum weight    dx     dy     dz  Overall
    floorF_L             1  0.00   0.00  -0.16     0.16
    floorM_L             1  0.00   0.00  +0.32     0.32
    floorR_L             1  0.00   0.00  -0.18     0.18
    floorR_R             1  0.00   0.00  +0.01     0.01
    tower_L              -  0.00  -0.12  -0.18     0.22
    tower_R              -  0.00  -0.12  +0.03     0.12
    sub_L                -  0.00  -0.01  -0.15     0.15

    Gaps are in mm: measured minus reference, along the reference's axes.
    Fit: turned 0.01 degrees, then shifted (0.00, 0.00, -0.08) mm.
    Largest gap: 0.32 mm, at floorM_L.
    Warning: the datums could hide a bend at floorR_R.
    Sound points would then look bent instead. Add more sound datums, spread widely.

    """)
}

test "the magnification warning follows the rows, includes datums and skips what wasn't measured"
    with scenarios {
  measured = """
    name,x,y,z,weight
    tower_R,-600,550,620,
    floorR_R,1800,500,15,0.002
    floorF_L,0,-450,0,1
    floorM_L,900,-520,-9.5,1
    floorR_L,1800,-500,15,1
    """
  expect_report(measured, body, expected: """
    Point     Datum weight     dx     dy     dz  Overall
    tower_R              -  -0.11  -2.69  +4.08     4.89
    floorR_R         0.002  -0.04  -0.03  +4.14     4.14
    floorF_L             1   0.00  -0.02  -0.10     0.10
    floorM_L             1   0.00  +0.05  +0.20     0.21
    floorR_L             1   0.00  -0.02  -0.11     0.11

    Gaps are in mm: measured minus reference, along the reference's axes.
    Fit: turned 0.24 degrees, then shifted (-0.02, -0.03, +1.81) mm.
    Largest gap: 4.89 mm, at tower_R.
    Not measured: tower_L, sub_L.
    Warning: datum floorR_R is 4.14 mm off, so the fit may be skewed.
    Check the datums for damage or swapped names, and that both files are in mm.
    Warning: the datums could hide a bend at floorR_R.
    Sound points would then look bent instead. Add more sound datums, spread widely.
    Warning: the datums magnify measuring errors at tower_R (7.6 times), floorR_R (6.4 times).
    Before trusting those gaps, add a sound datum near them, or well to one side of the others.

    """)
}

test "a slim triangle that passes the line check gets the magnification warning" with scenarios {
  intended = """
    name,x,y,z
    a,0,0,0
    b,100,0,0
    c,50,2.2,0
    p,50,1000,0
    """
  measured = """
    name,x,y,z,weight
    a,0,0,0,1
    b,100,0,0,1
    c,50,2.2,0.3,1
    p,50,1000,0,
    """
  expect_report(measured, intended, expected: """
    Point  Datum weight    dx     dy       dz  Overall
    a                 1  0.00  -0.01     0.00     0.01
    b                 1  0.00  -0.01     0.00     0.01
    c                 1  0.00  +0.01     0.00     0.01
    p                 -  0.00  -9.18  -135.11   135.42

    Gaps are in mm: measured minus reference, along the reference's axes.
    Fit: turned 7.77 degrees, then shifted (0.00, -0.01, 0.00) mm.
    Largest gap: 135.42 mm, at p.
    Warning: the datums could hide a bend at a, b, c.
    Sound points would then look bent instead. Add more sound datums, spread widely.
    Warning: the datums magnify measuring errors at p (321.3 times).
    Before trusting those gaps, add a sound datum near them, or well to one side of the others.

    """)
}

test "a magnification has to be over 3.0 once it's rounded" with scenarios {
  intended = """
    name,x,y,z
    a,100,100,0
    b,-100,100,0
    c,-100,-100,0
    d,100,-100,0
    near,0,0,734
    far,0,0,740
    """
  measured = """
    name,x,y,z,weight
    a,100,100,0,5
    b,-100,100,0,5
    c,-100,-100,0,5
    d,100,-100,0,5
    near,0,0,734,
    far,0,0,740,
    """
  expect_report(measured, intended, expected: """
    Point  Datum weight    dx    dy    dz  Overall
    a                 5  0.00  0.00  0.00     0.00
    b                 5  0.00  0.00  0.00     0.00
    c                 5  0.00  0.00  0.00     0.00
    d                 5  0.00  0.00  0.00     0.00
    near              -  0.00  0.00  0.00     0.00
    far               -  0.00  0.00  0.00     0.00

    Gaps are in mm: measured minus reference, along the reference's axes.
    Fit: turned 0.00 degrees, then shifted (0.00, 0.00, 0.00) mm.
    Largest gap: 0.00 mm, at a.
    Warning: the datums magnify measuring errors at far (3.1 times).
    Before trusting those gaps, add a sound datum near them, or well to one side of the others.

    """)
}

test "the report names just the points that errors in the datums would move over 3.0 times as far" (
  seed: u64,
) with scenarios {
  var rng = random.new(seed)
  points = frame_of_any_width(edit rng)
  var listed = List<Text>()
  for i, times in nudged_magnifications(points) {
    if times >= 3.05 { listed.push("{points[i].name} ({times.to_fixed(1)} times)") }
  }

  with_tool(() => {
    printed = gauge(measured_file(points, no_weight: "0"), reference_file(points))
    expect printed.exit_code == 0
    expect printed.stdout.count("magnify") == min(listed.size, 1)
    expect listed.is_empty() or printed.stdout.ends_with("""
      Warning: the datums magnify measuring errors at {listed.join(", ")}.
      Before trusting those gaps, add a sound datum near them, or well to one side of the others.

      """)
  })
}
