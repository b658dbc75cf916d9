// Finding bent datums with --agree.
import random
import server/scenarios { CommandResult, run_command }
import ../alignment
import ../fit
import ../report
import ../survey { Point }
import ../testing/choice_model { crashed_datums, modeled_choices, random_tolerance }
import ../testing/samples { random_vector }
import ./frames { bent, chart_of, measured_file, reference_file }
import ./running {
  expect_disagreement, expect_report, failure, gauge, mirror_warning, three_datums_warning,
  with_tool,
}

test "a bent datum is set aside, and no longer skews the other gaps" with scenarios {
  intended = chart_of(
    "floorF_L floorF_R floorM_L floorM_R floorR_L floorR_R tower_L tower_R rail_L rail_R shock_L"
  )
  measured = """
    name,x,y,z,weight
    floorF_L,1522.9,351.0,410.0,1
    floorF_R,1481.4,1246.3,419.0,1
    floorM_L,2424.6,325.2,400.1,1
    floorM_R,2372.9,1364.5,399.7,1
    floorR_L,3322.7,390.6,424.5,1
    floorR_R,3272.9,1389.4,425.7,1
    tower_L,928.3,220.7,1030.4,
    tower_R,873.3,1319.6,1029.9,
    rail_L,272.6,318.4,590.2,
    rail_R,248.9,1151.6,595.1,
    """
  expect_report(measured, intended, agree: "1.5", expected: """
    Point     Datum weight      dx     dy     dz  Overall
    floorF_L             1   +0.42  +0.24  +0.12     0.50
    floorF_R             -   +3.61  -3.51  +8.84    10.17
    floorM_L             1   -0.29  -0.49  +0.24     0.62
    floorM_R             1   -0.11  +0.09  -0.49     0.51
    floorR_L             1   -0.04  +0.06  -0.38     0.38
    floorR_R             1   +0.02  +0.10  +0.51     0.52
    tower_L              -   +0.07  -0.06  +0.56     0.57
    tower_R              -   -0.07  +0.21  -0.29     0.36
    rail_L               -   +0.05  +0.07  +0.33     0.34
    rail_R               -  +17.92  -6.59  +4.96    19.73

    Gaps are in mm: measured minus reference, along the reference's axes.
    Fit: turned 2.86 degrees, then shifted (-1538.09, -724.53, -409.77) mm.
    Largest gap: 19.73 mm, at rail_R.
    Not measured: shock_L.
    Datums: 5 of 6 agree within 1.50 mm. Set aside: floorF_R.

    """)
}

test "a datum agrees if its printed gap is at most the number" with scenarios {
  intended = chart_of("floorF_L floorF_R floorR_L floorR_R tower_L")
  measured = """
    name,x,y,z,weight
    floorF_L,1523.2,350.4,410.1,1
    floorF_R,1477.5,1249.7,409.6,1
    floorR_L,3325.1,390.5,424.7,1
    floorR_R,3272.5,1389.2,424.9,1
    tower_L,928.0,220.8,1029.8,
    """
  expect_report(measured, intended, agree: "1.57", expected: """
    Point     Datum weight     dx     dy     dz  Overall
    floorF_L             1  -0.13  +0.14  +0.19     0.27
    floorF_R             1  -0.56  +0.60  -0.20     0.84
    floorR_L             1  +1.50  -0.42  -0.16     1.57
    floorR_R             1  -0.81  -0.33  +0.17     0.89
    tower_L              -  -1.12  +0.56  -0.14     1.26

    Gaps are in mm: measured minus reference, along the reference's axes.
    Fit: turned 2.88 degrees, then shifted (-1539.01, -723.17, -409.99) mm.
    Largest gap: 1.57 mm, at floorR_L.
    Datums: 4 of 4 agree within 1.57 mm.

    """)
  expect_report(measured, intended, agree: "1.56", expected: """
    Point     Datum weight     dx     dy     dz  Overall
    floorF_L             1  +0.48  -0.10   0.00     0.49
    floorF_R             1  -0.11  +0.36   0.00     0.37
    floorR_L             -  +2.13  -0.33  -0.75     2.28
    floorR_R             1  -0.37  -0.25   0.00     0.45
    tower_L              -  -0.35  -0.07  -0.24     0.43

    Gaps are in mm: measured minus reference, along the reference's axes.
    Fit: turned 2.87 degrees, then shifted (-1538.43, -723.53, -409.96) mm.
    Largest gap: 2.28 mm, at floorR_L.
    Datums: 3 of 4 agree within 1.56 mm. Set aside: floorR_L.
    Warning: it's unclear which datums are bent. Setting aside floorF_R instead would also work.
    Warning: the datums could hide a bend at floorF_L, floorF_R, floorR_R.
    Sound points would then look bent instead. Add more sound datums, spread widely.

    """)
}

test "in a tie the earliest rows are kept, with a warning" with scenarios {
  intended = """
    name,x,y,z
    A,0,-500,0
    B,0,500,0
    C,2000,-500,0
    D,2000,500,0
    top,1000,0,600
    """
  measured = """
    name,x,y,z,weight
    D,2000,500,0,1
    B,0,500,3,1
    top,1000,0,600,
    A,0,-500,0,1
    C,2000,-500,0,1
    """
  expect_report(measured, intended, agree: "0.5", expected: """
    Point  Datum weight     dx     dy     dz  Overall
    D                 1   0.00   0.00   0.00     0.00
    B                 1   0.00   0.00   0.00     0.00
    top               -  -0.90  +1.80   0.00     2.01
    A                 1   0.00   0.00   0.00     0.00
    C                 -   0.00   0.00  +3.00     3.00

    Gaps are in mm: measured minus reference, along the reference's axes.
    Fit: turned 0.19 degrees, then shifted (0.00, 0.00, -1.50) mm.
    Largest gap: 3.00 mm, at C.
    Datums: 3 of 4 agree within 0.50 mm. Set aside: C.
    Warning: it's unclear which datums are bent. Setting aside A instead would also work.
    Warning: the datums could hide a bend at D, B, A.
    Sound points would then look bent instead. Add more sound datums, spread widely.

    """)
}

test "a majority goes by count, and the warnings about weak datums come from the kept ones"
    with scenarios {
  intended = chart_of("floorF_L floorF_R floorM_L floorR_L floorR_R tower_R")
  measured = """
    name,x,y,z,weight
    floorF_L,1522.5,350.7,409.9,1
    floorF_R,1481.7,1227.6,412.0,10
    floorM_L,2425.1,325.7,400.0,1
    floorR_L,3322.8,390.7,425.0,2
    floorR_R,3269.5,1376.1,425.0,1
    tower_R,873.2,1319.2,1029.8,
    """
  expect_report(measured, intended, agree: "2", expected: """
    Point     Datum weight     dx      dy     dz  Overall
    floorF_L             1  -0.08   +0.02  +0.01     0.08
    floorF_R             -  +2.98  -22.14  +3.32    22.59
    floorM_L             1  +0.14   -0.03  -0.01     0.15
    floorR_L             2  -0.03   +0.01   0.00     0.03
    floorR_R             -  -4.03  -13.16  +1.37    13.84
    tower_R              -  -0.17   -1.11  +1.30     1.72

    Gaps are in mm: measured minus reference, along the reference's axes.
    Fit: turned 2.86 degrees, then shifted (-1538.21, -723.61, -410.24) mm.
    Largest gap: 22.59 mm, at floorF_R.
    Datums: 3 of 5 agree within 2.00 mm. Set aside: floorF_R, floorR_R.
    Warning: the datums could hide a bend at floorF_L, floorM_L, floorR_L.
    Sound points would then look bent instead. Add more sound datums, spread widely.
    Warning: the datums magnify measuring errors at floorF_R (13.4 times), floorR_R (14.9 times), tower_R (17.3 times).
    Before trusting those gaps, add a sound datum near them, or well to one side of the others.

    """)
}

test "two sides that each agree are refused, since neither is a majority" with scenarios {
  intended = chart_of("floorF_L floorF_R floorM_L floorM_R floorR_L floorR_R")
  measured = """
    name,x,y,z,weight
    floorF_L,1522.5,350.7,409.9,1
    floorF_R,1478.6,1229.7,410.1,1
    floorM_L,2425.3,325.4,400.0,1
    floorM_R,2373.7,1344.1,399.9,1
    floorR_L,3322.8,390.7,425.2,1
    floorR_R,3274.4,1369.7,424.5,1
    """
  expect_disagreement(measured, intended)
}

test "a majority along one line is refused" with scenarios {
  intended = """
    name,x,y,z
    a,0,0,0
    b,700,0,0
    c,1400,0,0
    d,2100,0,0
    side,1000,900,0
    """
  measured = """
    name,x,y,z,weight
    a,0,0,0,1
    b,700,0,0,1
    c,1400,0,0,1
    d,2100,0,0,1
    side,1000,915,0,1
    """
  expect_disagreement(measured, intended)
}

test "the number after --agree is rounded to two decimals, and a half goes up" with scenarios {
  (typed, shown) = each(
    ("0.01", "0.01"),
    ("100", "100.00"),
    ("1e1", "10.00"),
    ("1.5649", "1.56"),
    ("1.005", "1.01"),
    ("99.999", "100.00"),
  )
  with_tool(() => {
    expect gauge(bent, agree: typed).stdout.ends_with(
      "Not measured: tower left.\nDatums: 3 of 3 agree within {shown} mm.\n{three_datums_warning}"
    )
  })
}

test "--agree without a number exits with 2" with scenarios {
  with_tool(() => {
    expect run_command("bent.csv ref.csv --agree")
      == failure(2, "--agree needs a value after it: MM (see --help)")

    // Here the first file is taken for the number.
    expect run_command("--agree bent.csv ref.csv")
      == failure(2, "too few arguments for MEASURED REFERENCE: expected 2 (see --help)")
  })
}

test "--agree with anything but a number from 0.01 to 100 exits with 2" with scenarios {
  typed = each("0", "0.009", "100.004", "-1", "nan", "inf", "1,5", "1.5mm")
  with_tool(() => {
    printed = gauge(bent, agree: typed)
    expect printed.exit_code == 2 and printed.stdout == "" and printed.stderr.contains("--agree")
  })
}

test "over 20 datums exit with 2 before any refusal, but only with --agree" with scenarios {
  along_line = List.filled_by(21, i => "p{i},{i * 100},0,0")
  intended = "name,x,y,z\n{along_line.join("\n")}"
  measured = "name,x,y,z,weight\n{along_line.join(",1\n")},1"
  with_tool(() => {
    expect gauge(measured, intended, agree: "1.5")
      == failure(2, "--agree allows at most 20 datums, but the measured file has 21")
    expect gauge(measured, intended).exit_code == 1
  })
}

test "the help explains --agree, and its limit" with scenarios {
  with_tool(() => {
    help = run_command("--help").stdout
    expect help.contains("--agree MM") and help.contains("six or more are best")
  })
}

// Returns a crashed frame with other points among its datums. One in four has an axis backward.
fn crashed_frame(edit rng: random.Rng) -> List<Point> {
  var points = List<Point>()
  for i, datum in crashed_datums(edit rng) {
    points.push(Point {
      name: "d{i}",
      measured: datum.measured,
      reference: datum.reference,
      weight: datum.weight,
    })
  }

  placed = fit.best(alignment.datums_of(points)
    .map(datum => fit.Datum { ..datum, measured: datum.reference, reference: datum.measured }))
  for i in 0..rng.below(4) {
    intended = random_vector(edit rng, 1000.0)
    measured = placed.movement.apply(intended + random_vector(edit rng, 20.0))
    points.push(Point { name: "p{i}", measured, reference: intended, weight: none })
  }

  if rng.below(4) == 0 {
    for edit point in points { point.measured.z *= -1.0 }
  }

  rng.shuffle(edit points)
  points
}

// Does the option's job by hand: the model picks the datums, and runs without it give the answer.
fn answer_by_hand(points: [Point], tolerance: F64) -> CommandResult {
  whole = gauge(measured_file(points), reference_file(points))
  if whole.exit_code != 0 { return whole }

  names = points.filter(point => point.weight is not none).map(point => point.name)
  places = List.filled_by(names.size, place => place)
  choices = modeled_choices(alignment.datums_of(points), tolerance)
    .map(keeps => places.filter(place => not keeps[place]).map(place => names[place]))
  set_aside = choices.first() else return failure(1, report.explain_disagreement(tolerance))
  blanked = gauge(measured_file(points, set_aside), reference_file(points))
  if blanked.exit_code != 0 { return blanked }

  kept_count = names.size - set_aside.size
  var added = "Datums: {kept_count} of {names.size} agree within {tolerance.to_fixed(2)} mm."
  if not set_aside.is_empty() { added.add(" Set aside: {set_aside.join(", ")}.") }
  if choices.get(1) is some(rival) {
    added.add("\nWarning: it's unclear which datums are bent.")
    added.add(" Setting aside {rival.join(", ")} instead would also work.")
  }

  last_note = "Not measured: skipped.\n"
  stdout = blanked.stdout.replace(last_note, "{last_note}{added}\n")
  CommandResult {
    stdout: if whole.stdout.contains(mirror_warning) {
      with_mirror_warning(stdout)
    } else {
      stdout
    },
  }
}

// Returns the report with the mirror warning in its usual place, once.
fn with_mirror_warning(printed: Str) -> Text {
  if printed.contains(mirror_warning) { return printed }
  for later in ["Warning: the datums could hide", "Warning: the datums magnify"] {
    if printed.contains(later) { return printed.replace(later, "{mirror_warning}{later}") }
  }

  "{printed}{mirror_warning}"
}

test "the answer with --agree is what blanking the model's choice by hand gives" (seed: u64)
    with scenarios {
  var rng = random.new(seed)
  (points, tolerance) = (crashed_frame(edit rng), random_tolerance(edit rng))
  with_tool(() => {
    expect gauge(measured_file(points), reference_file(points), agree: "{tolerance}")
      == answer_by_hand(points, tolerance)
  })
}
