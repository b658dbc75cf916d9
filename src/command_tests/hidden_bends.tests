// The warning that the datums could hide a bend.
import random
import server/scenarios
import ../testing/nudge_model { least_share_shown }
import ./frames { chart_of, frame_of_any_width, measured_file, reference_file }
import ./running { expect_report, gauge, hidden_bend_warning, with_tool }

test "a bent datum that the others can't check is named" with scenarios {
  intended = chart_of("fl fr rl rr hump tower_L")
  measured = """
    name,x,y,z,weight
    fl,0,-450,-40,1
    fr,0,450,0,1
    rl,1800,-500,0,1
    hump,900,0,5,1
    rr,1800,500,0,
    tower_L,-600,-550,620,
    """
  expect_report(measured, intended, expected: """
    Point    Datum weight      dx      dy      dz  Overall
    fl                  1   -0.43   -0.60   -0.02     0.74
    fr                  1   +0.19   +0.29   +0.39     0.52
    rl                  1   +0.03   -0.02   +0.36     0.37
    hump                1   +0.22   +0.33   -0.73     0.83
    rr                  -   -0.31   -0.98  -43.57    43.58
    tower_L             -  +15.08  +28.90  +57.48    66.08

    Gaps are in mm: measured minus reference, along the reference's axes.
    Fit: turned 2.85 degrees, then shifted (+0.34, +0.72, +20.16) mm.
    Largest gap: 66.08 mm, at tower_L.
    Warning: the datums could hide a bend at fl.
    Sound points would then look bent instead. Add more sound datums, spread widely.

    """)
}

test "a bend that shows at exactly 5% gets no warning, with --agree 1.005" with scenarios {
  intended = """
    name,x,y,z
    fl,0,-150,0
    fr,0,150,0
    rl,1800,-450,0
    rr,1800,450,0
    """
  measured = """
    name,x,y,z,weight
    fl,250,200,300,1
    fr,-50,200,300,1
    rl,550,2000,300,1
    rr,-350,2000,300,1
    """
  expect_report(measured, intended, agree: "1.005", expected: """
    Point  Datum weight    dx    dy    dz  Overall
    fl                1  0.00  0.00  0.00     0.00
    fr                1  0.00  0.00  0.00     0.00
    rl                1  0.00  0.00  0.00     0.00
    rr                1  0.00  0.00  0.00     0.00

    Gaps are in mm: measured minus reference, along the reference's axes.
    Fit: turned 90.00 degrees, then shifted (-200.00, +100.00, -300.00) mm.
    Largest gap: 0.00 mm, at fl.
    Datums: 4 of 4 agree within 1.01 mm.

    """)
}

test "the report names just the datums whose own rows could show under 5% of a bend" (seed: u64)
    with scenarios {
  var rng = random.new(seed), listed = List<Text>()
  points = frame_of_any_width(edit rng)
  datums = points.filter(point => point.weight is not none)
  positions = datums.map(datum => datum.reference)
  for i, datum in datums {
    if least_share_shown(positions, i) < 0.05 { listed.push(datum.name) }
  }

  expect datums.size > 3 or listed.size == 3
  with_tool(() => {
    printed = gauge(measured_file(points), reference_file(points))
    expect printed.exit_code == 0
    expect printed.stdout.count("hide a bend") == min(listed.size, 1)
    expect listed.is_empty() or printed.stdout.contains(hidden_bend_warning(listed.join(", ")))
  })
}
