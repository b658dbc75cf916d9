// Matching and printing the names of points.
import server/scenarios { run_command }
import ./frames { bent, chart_of, reference }
import ./running { expect_report, failure, gauge, with_tool }

const front_end = chart_of("floorF_L floorF_R floorR_L floorR_R tower_L tower_R rail_L rail_R")

test "a gauge's capitals are matched, and the report spells names as the reference does"
    with scenarios {
  measured = """
    name,x,y,z,weight
    FLOORF_L,1418.3,300.7,380.0,1
    FLOORF_R,1381.8,1199.4,380.0,1
    FLOORR_L,3218.3,322.0,395.0,1
    FLOORR_R,3178.6,1321.7,394.8,1
    TOWER_L,822.5,176.4,999.6,
    TOWER_R,778.6,1275.7,1000.6,
    RAIL_R,150.5,1113.6,564.9,
    """
  expect_report(measured, front_end, expected: """
    Point     Datum weight      dx     dy     dz  Overall
    floorF_L             1   +0.38  +0.32  -0.05     0.49
    floorF_R             1   -0.21  -0.24  +0.05     0.32
    floorR_L             1   -0.21  -0.28  +0.04     0.35
    floorR_R             1   +0.04  +0.21  -0.05     0.22
    tower_L              -   +0.05  -0.16  -0.49     0.52
    tower_R              -   +0.09  +0.02  +0.63     0.63
    rail_R               -  +16.04  -6.82  +4.88    18.10

    Gaps are in mm: measured minus reference, along the reference's axes.
    Fit: turned 2.29 degrees, then shifted (-1428.78, -693.46, -380.15) mm.
    Largest gap: 18.10 mm, at rail_R.
    Not measured: rail_L.

    """)
}

test "the reference may have the capitals, and a file may mix styles" with scenarios {
  intended = front_end.upper_ascii().replace("NAME,X,Y,Z", "name,x,y,z")
  measured = """
    name,x,y,z,weight
    Tower_R,777.7,1275.8,999.9,
     floorR_r ,3178.4,1321.4,394.9,1
    tower_l,824.9,184.7,997.9,
    FloorF_R,1382.0,1199.9,379.6,1
    FLOORR_L,3218.5,322.2,394.7,1
    RAIL_L,167.6,280.4,560.1,
    rail_R,134.2,1119.5,560.0,
    floorf_l,1418.6,300.2,380.1,1
    """
  expect_report(measured, intended, expected: """
    Point     Datum weight     dx     dy     dz  Overall
    TOWER_R              -  -0.89  +0.23  +0.11     0.93
    FLOORR_R             1  -0.27  -0.09  +0.17     0.33
    TOWER_L              -  +2.65  +8.11  -2.04     8.78
    FLOORF_R             1  -0.09  +0.32  -0.19     0.38
    FLOORR_L             1  -0.15  -0.10  -0.17     0.24
    RAIL_L               -  -0.28  +0.07  +0.16     0.33
    RAIL_R               -  -0.11  -0.17  +0.18     0.27
    FLOORF_L             1  +0.51  -0.13  +0.19     0.56

    Gaps are in mm: measured minus reference, along the reference's axes.
    Fit: turned 2.29 degrees, then shifted (-1428.94, -693.33, -379.98) mm.
    Largest gap: 8.78 mm, at TOWER_L.

    """)
}

test "A and a are different points, beside names that match in capitals" with scenarios {
  intended = """
    name,x,y,z
    fl,0,-450,0
    fr,0,450,0
    rl,1800,-500,0
    rr,1800,500,0
    A,-600,-550,620
    a,-600,550,620
    """
  measured = """
    name,x,y,z,weight
    FL,550,200,300,1
    FR,-350,200,300,1
    RL,600,2000,300,1
    RR,-400,2000,300,1
    a,-450,-394,912,
    A,650,-400,920,
    """
  expect_report(measured, intended, expected: """
    Point  Datum weight     dx    dy     dz  Overall
    fl                1   0.00  0.00   0.00     0.00
    fr                1   0.00  0.00   0.00     0.00
    rl                1   0.00  0.00   0.00     0.00
    rr                1   0.00  0.00   0.00     0.00
    a                 -  +6.00  0.00  -8.00    10.00
    A                 -   0.00  0.00   0.00     0.00

    Gaps are in mm: measured minus reference, along the reference's axes.
    Fit: turned 90.00 degrees, then shifted (-200.00, +100.00, -300.00) mm.
    Largest gap: 10.00 mm, at a.

    """)
}

test "the datums that are set aside are spelled as in the reference" with scenarios {
  measured = """
    name,x,y,z,weight
    FLOORF_L,1417.8,300.4,380.3,1
    FLOORF_R,1382.4,1200.0,390.0,1
    FLOORR_L,3218.6,322.3,394.7,1
    FLOORR_R,3178.4,1321.8,395.1,1
    TOWER_L,822.4,176.2,1000.0,
    TOWER_R,778.3,1275.6,1000.1,
    RAIL_L,167.2,280.3,559.6,
    RAIL_R,134.0,1119.4,560.3,
    """
  expect_report(measured, front_end, agree: "1.5", expected: """
    Point     Datum weight     dx     dy     dz  Overall
    floorF_L             1  -0.10  +0.02   0.00     0.10
    floorF_R             -  +0.53  +0.32  +9.34     9.36
    floorR_L             1  +0.13  -0.16   0.00     0.21
    floorR_R             1  -0.03  +0.14   0.00     0.15
    tower_L              -  -0.19   0.00  -0.45     0.49
    tower_R              -  -0.25  +0.28  -0.80     0.88
    rail_L               -  -0.56  +0.06  -1.12     1.25
    rail_R               -  -0.15  -0.18  -0.75     0.79

    Gaps are in mm: measured minus reference, along the reference's axes.
    Fit: turned 2.29 degrees, then shifted (-1428.66, -693.55, -380.66) mm.
    Largest gap: 9.36 mm, at floorF_R.
    Datums: 3 of 4 agree within 1.50 mm. Set aside: floorF_R.
    Warning: it's unclear which datums are bent. Setting aside floorR_R instead would also work.
    Warning: the datums could hide a bend at floorF_L, floorR_L, floorR_R.
    Sound points would then look bent instead. Add more sound datums, spread widely.

    """)
}

test "the warnings spell names as the reference does" with scenarios {
  intended = chart_of("floorF_L floorM_L floorR_L sub_L tower_L tower_R")
  measured = """
    name,x,y,z,weight
    FLOORF_L,1418.0,300.5,379.9,1
    FLOORM_L,2320.2,266.6,370.1,1
    FLOORR_L,3226.9,322.5,395.0,1
    SUB_L,1015.3,354.1,440.0,1
    TOWER_L,822.5,176.6,1000.1,
    TOWER_R,779.0,1275.8,999.6,
    """
  expect_report(measured, intended, expected: """
    Point     Datum weight     dx     dy     dz  Overall
    floorF_L             1  -2.06  +0.16  -0.04     2.06
    floorM_L             1  -1.94  +0.14  +0.16     1.95
    floorR_L             1  +6.28  -0.27  -0.10     6.28
    sub_L                1  -2.28  -0.04  -0.02     2.28
    tower_L              -  -1.96  +1.37  +0.42     2.42
    tower_R              -  -1.40  +1.42  -2.12     2.92

    Gaps are in mm: measured minus reference, along the reference's axes.
    Fit: turned 2.30 degrees, then shifted (-1431.01, -694.01, -379.30) mm.
    Largest gap: 6.28 mm, at floorR_L.
    Warning: datum floorR_L is 6.28 mm off, so the fit may be skewed.
    Check the datums for damage or swapped names, and that both files are in mm.
    Warning: the datums magnify measuring errors at tower_L (4.6 times), tower_R (8.5 times).
    Before trusting those gaps, add a sound datum near them, or well to one side of the others.

    """)
}

test "a name that could be several points exits with 2, and lists them" with scenarios {
  with_tool(() => {
    expect gauge(bent.upper_ascii(), reference.replace("tower left", "Tower right")) == failure(
      2,
      `the measured "TOWER RIGHT" could be "Tower right" or "tower right" in ref.csv. Spell it exactly as the one that you mean`,
    )
  })
}

test "a point that's measured under two spellings exits with 2, and quotes both" with scenarios {
  with_tool(() => {
    expect gauge("{bent}\nREAR LEFT,600,2000,350,")
      == failure(2, `"rear left" in ref.csv was measured twice, as "rear left" and as "REAR LEFT"`)
  })
}

test "a name that matches nothing is quoted as it was measured" with scenarios {
  measured = """
    name,x,y,z,weight
    FLOORF_L,1418.1,299.9,379.8,1
    FLOORF_R,1382.0,1200.0,380.0,1
    FLOORR_L,3218.1,322.4,394.7,1
    FLOORR_R,3178.9,1321.5,395.4,1
    Tower-L,822.5,176.2,999.6,
    TOWER_R,778.4,1275.7,1000.3,
    RAIL_L,167.9,280.2,560.1,
    RAIL_R,133.8,1119.8,559.8,
    """
  with_tool(() => {
    expect gauge(measured, front_end)
      == failure(2, `ref.csv has no point named "Tower-L", but it was measured`)
  })
}

test "a capital outside A to Z isn't matched" with scenarios {
  intended = chart_of("floorF_L floorF_R floorR_L floorR_R rail_L").replace("rail_L", "Träger")
  measured = """
    name,x,y,z,weight
    FLOORF_L,1417.9,300.5,379.9,1
    FLOORF_R,1381.9,1199.4,379.9,1
    FLOORR_L,3218.8,322.5,395.3,1
    FLOORR_R,3178.6,1321.7,395.0,1
    TRÄGER,167.4,280.5,560.1,
    """
  with_tool(() => {
    expect gauge(measured, intended)
      == failure(2, `ref.csv has no point named "TRÄGER", but it was measured`)
  })
}

test "a name can't send control codes to the terminal" with scenarios {
  with_tool(() => {
    hostile = bent.replace("tower", "\u{1b}[8m")
    expect not gauge(hostile).stderr.contains("\u{1b}")
    printed = gauge(hostile, reference.replace("tower", "\u{1b}[8m")).stdout
    expect printed.contains("13.00") and not printed.contains("\u{1b}")
  })
}

test "a datum that's set aside can't send control codes to the terminal" with scenarios {
  with_tool(() => {
    intended = reference.replace("tower", "\u{1b}[8m")
    printed = gauge("{bent.replace("tower", "\u{1b}[8m")}1", intended, agree: "1").stdout
    expect printed.contains("Set aside") and not printed.contains("\u{1b}")
  })
}

test "the help says how names are matched" with scenarios {
  with_tool(() => {
    expect run_command("--help").stdout.contains("whatever their capitals")
  })
}
