// Mirror images, with and without --agree.
import server/scenarios
import ./frames { bent, chart_of }
import ./running {
  expect_disagreement, expect_report, failure, gauge, hidden_bend_warning, mirror_warning,
  three_datums_warning, with_tool,
}

test "a mirror image is refused and explained" with scenarios {
  backward = """
    name,x,y,z,weight
    front left,0,-450,0,1
    front right,0,450,0,1
    rear left,1800,-500,0,1
    tower left,-600,-550,-620,1
    """
  with_tool(() => {
    expect gauge(backward) == failure(1, """
      the measured datums are a mirror image of the reference, which no turn or shift can undo.
      The best fit leaves a datum 533.80 mm off, but mirrored it's only 0.00 mm off.
      Check whether an axis was recorded backward, two axes were swapped, or left and right were.
      """)
  })
}

test "a mirror image is explained by a datum that shows it" with scenarios {
  // The floor's twist is reversed, but the light datum above it is where it should be.
  twisted = """
    name,x,y,z
    a,900,500,3
    b,900,-500,-3
    c,-900,-500,3
    d,-900,500,-3
    e,0,0,20
    """
  reversed = """
    name,x,y,z,weight
    a,900,500,-3,1
    b,900,-500,3,1
    c,-900,-500,-3,1
    d,-900,500,3,1
    e,0,0,20,0.0001
    """
  with_tool(() => {
    expect gauge(reversed, twisted).stderr.lines()[1]
      == "The best fit leaves a datum 6.00 mm off, but mirrored it's only 0.00 mm off."
  })
}

test "with flat datums, one mirrored point gets a warning and two get a refusal" with scenarios {
  backward = bent.replace("932", "-320")
  with_tool(() => {
    warned = gauge(backward)
    expect warned.exit_code == 0 and warned.stdout.ends_with("""
      Warning: the datums can't rule out a mirror image, and one would explain some of these gaps.
      Check whether an axis was recorded backward, two axes were swapped, or left and right were.
      {three_datums_warning}
      """)
    expect gauge("{backward}\ntower left,650,-400,-320,") == failure(1, """
      the measurements are a mirror image of the reference, which no turn or shift can undo.
      The datums alone can't show that, but 2 points lie where their mirror images would.
      Check whether an axis was recorded backward, two axes were swapped, or left and right were.
      If the damage is real, add a sound datum well above or below the plane of the others.
      """)
  })
}

test "a refusal counts every point that favors the mirror, decisive or not" with scenarios {
  // Datum e is against the mirror, and the towers overrule it. The subframe is too low to do so.
  intended = """
    name,x,y,z
    a,0,0,0
    b,1800,0,0
    c,0,1000,0
    d,1800,1000,0
    e,900,500,5
    tower_L,-600,0,620
    tower_R,-600,1000,620
    sub,-400,500,30
    """
  backward = """
    name,x,y,z,weight
    a,0,0,0,1
    b,1800,0,0,1
    c,0,1000,0,1
    d,1800,1000,0,1
    e,900,500,5,1
    tower_L,-600,0,-620,
    tower_R,-600,1000,-620,
    sub,-400,500,-30,
    """
  with_tool(() => {
    expect gauge(backward, intended) == failure(1, """
      the measurements are a mirror image of the reference, which no turn or shift can undo.
      The datums alone can't show that, but 3 points lie where their mirror images would.
      Check whether an axis was recorded backward, two axes were swapped, or left and right were.
      If the damage is real, add a sound datum well above or below the plane of the others.
      """)
  })
}

test "a mirror image in capitals is still refused" with scenarios {
  intended = chart_of("floorF_L floorF_R floorR_L floorR_R tower_L tower_R rail_L rail_R")
  measured = """
    name,x,y,z,weight
    FLOORF_L,1417.7,300.1,379.8,1
    FLOORF_R,1381.4,1199.6,380.6,1
    FLOORR_L,3218.8,322.4,364.7,1
    FLOORR_R,3178.4,1321.7,365.1,1
    TOWER_L,822.3,176.5,-239.7,1
    TOWER_R,778.4,1275.7,-240.0,1
    RAIL_L,167.7,280.9,200.0,
    RAIL_R,134.1,1119.7,200.1,
    """
  with_tool(() => {
    printed = gauge(measured, intended)
    expect printed.exit_code == 1 and printed.stdout == ""
    expect printed.stderr.contains("mirror image")
  })
}

test "a low subframe doesn't hide a backward axis" with scenarios {
  intended = chart_of("fl fr rl rr tower_L tower_R sub_L sub_R")
  measured = """
    name,x,y,z,weight
    fl,0,-450,0,1
    fr,0,450,0,1
    rl,1800,-500,0,1
    rr,1800,500,0,1
    tower_L,-600,-550,-620,
    tower_R,-600,550,-620,
    sub_L,-400,-380,50,
    sub_R,-400,380,50,
    """
  expect_report(measured, intended, expected: """
    Point    Datum weight    dx    dy        dz  Overall
    fl                  1  0.00  0.00      0.00     0.00
    fr                  1  0.00  0.00      0.00     0.00
    rl                  1  0.00  0.00      0.00     0.00
    rr                  1  0.00  0.00      0.00     0.00
    tower_L             -  0.00  0.00  -1240.00  1240.00
    tower_R             -  0.00  0.00  -1240.00  1240.00
    sub_L               -  0.00  0.00    -10.00    10.00
    sub_R               -  0.00  0.00    -10.00    10.00

    Gaps are in mm: measured minus reference, along the reference's axes.
    Fit: turned 0.00 degrees, then shifted (0.00, 0.00, 0.00) mm.
    Largest gap: 1240.00 mm, at tower_L.
    Warning: the datums can't rule out a mirror image, and one would explain some of these gaps.
    Check whether an axis was recorded backward, two axes were swapped, or left and right were.

    """)
}

test "a low subframe and a low datum don't hide a backward axis" with scenarios {
  intended = chart_of("fl fr rl rr hump tower_L tower_R pillar_L pillar_R sub_L")
  measured = """
    name,x,y,z,weight
    fl,0,-450,0,1
    fr,0,450,0,1
    rl,1800,-500,0,1
    rr,1800,500,0,1
    tower_L,-600,-550,-620,
    tower_R,-600,550,-620,
    sub_L,-400,-380,50,
    hump,900,0,5,1
    pillar_L,900,-700,-1000,
    pillar_R,900,700,-1000,
    """
  expect_report(measured, intended, expected: """
    Point     Datum weight    dx    dy        dz  Overall
    fl                   1  0.00  0.00      0.00     0.00
    fr                   1  0.00  0.00      0.00     0.00
    rl                   1  0.00  0.00      0.00     0.00
    rr                   1  0.00  0.00      0.00     0.00
    tower_L              -  0.00  0.00  -1240.00  1240.00
    tower_R              -  0.00  0.00  -1240.00  1240.00
    sub_L                -  0.00  0.00    -10.00    10.00
    hump                 1  0.00  0.00      0.00     0.00
    pillar_L             -  0.00  0.00  -2000.00  2000.00
    pillar_R             -  0.00  0.00  -2000.00  2000.00

    Gaps are in mm: measured minus reference, along the reference's axes.
    Fit: turned 0.00 degrees, then shifted (0.00, 0.00, 0.00) mm.
    Largest gap: 2000.00 mm, at pillar_L.
    Warning: the datums can't rule out a mirror image, and one would explain some of these gaps.
    Check whether an axis was recorded backward, two axes were swapped, or left and right were.

    """)
}

test "a low subframe that's properly recorded gets no mirror warning" with scenarios {
  intended = chart_of("fl fr rl rr tower_L tower_R sub_L sub_R")
  measured = """
    name,x,y,z,weight
    fl,0,-450,0,1
    fr,0,450,0,1
    rl,1800,-500,0,1
    rr,1800,500,0,1
    tower_L,-600,-550,620,
    tower_R,-600,550,620,
    sub_L,-400,-380,-50,
    sub_R,-400,380,-50,
    """
  expect_report(measured, intended, expected: """
    Point    Datum weight    dx    dy       dz  Overall
    fl                  1  0.00  0.00     0.00     0.00
    fr                  1  0.00  0.00     0.00     0.00
    rl                  1  0.00  0.00     0.00     0.00
    rr                  1  0.00  0.00     0.00     0.00
    tower_L             -  0.00  0.00     0.00     0.00
    tower_R             -  0.00  0.00     0.00     0.00
    sub_L               -  0.00  0.00  -110.00   110.00
    sub_R               -  0.00  0.00  -110.00   110.00

    Gaps are in mm: measured minus reference, along the reference's axes.
    Fit: turned 0.00 degrees, then shifted (0.00, 0.00, 0.00) mm.
    Largest gap: 110.00 mm, at sub_L.

    """)
}

test "a low subframe doesn't get a properly recorded frame refused" with scenarios {
  intended = chart_of("fl fr rl rr tower_L sub_L sub_R sub_M")
  measured = """
    name,x,y,z,weight
    fl,0,-450,0,1
    fr,0,450,0,1
    rl,1800,-500,0,1
    rr,1800,500,0,1
    tower_L,-595,-550,620,1
    sub_L,-400,-380,-50,
    sub_R,-400,380,-50,
    sub_M,-400,0,-50,
    """
  expected = """
    Point    Datum weight     dx    dy       dz  Overall
    fl                  1   0.00  0.00     0.00     0.00
    fr                  1   0.00  0.00     0.00     0.00
    rl                  1   0.00  0.00     0.00     0.00
    rr                  1   0.00  0.00     0.00     0.00
    tower_L             -  +5.00  0.00     0.00     5.00
    sub_L               -   0.00  0.00  -110.00   110.00
    sub_R               -   0.00  0.00  -110.00   110.00
    sub_M               -   0.00  0.00  -110.00   110.00

    Gaps are in mm: measured minus reference, along the reference's axes.
    Fit: turned 0.00 degrees, then shifted (0.00, 0.00, 0.00) mm.
    Largest gap: 110.00 mm, at sub_L.
    Datums: 4 of 5 agree within 1.50 mm. Set aside: tower_L.
    Warning: the datums can't rule out a mirror image, and one would explain some of these gaps.
    Check whether an axis was recorded backward, two axes were swapped, or left and right were.

    """
  expect_report(measured, intended, agree: "1.5", expected: expected)

  // It's the same with the tower's weight blanked by hand.
  choice = "Datums: 4 of 5 agree within 1.50 mm. Set aside: tower_L.\n"
  expect_report(measured.replace("620,1", "620,"), intended, expected: expected.replace(choice, ""))
}

test "a mirror image is refused in the same words with --agree" with scenarios {
  intended = chart_of("floorF_L floorF_R floorR_L floorR_R tower_L")
  measured = """
    name,x,y,z,weight
    floorF_L,1522.2,350.2,-410.2,1
    floorF_R,1476.8,1249.4,-409.3,1
    floorR_L,3323.1,390.7,-425.4,1
    floorR_R,3272.6,1389.4,-424.9,1
    tower_L,928.0,220.7,-1029.6,1
    """
  with_tool(() => {
    printed = gauge(measured, intended, agree: "1.5")
    expect printed.exit_code == 1 and printed.stdout == "" and printed.stderr.contains("mirror")
    expect printed == gauge(measured, intended)
  })
}

test "--agree keeps a mirror warning that the kept datums wouldn't give" with scenarios {
  intended = chart_of("fr rl rr sub_L sub_R")
  measured = """
    name,x,y,z,weight
    fr,40,450,0,1
    rl,1800,-500,0,1
    rr,1800,500,0,1
    sub_L,-400,-380,-60,1
    sub_R,-400,380,-60,1
    """
  expect_report(measured, intended, agree: "1.5", expected: """
    Point  Datum weight      dx    dy      dz  Overall
    fr                -  +42.62  0.00  +95.93   104.97
    rl                1    0.00  0.00    0.00     0.00
    rr                1    0.00  0.00    0.00     0.00
    sub_L             1    0.00  0.00    0.00     0.00
    sub_R             1    0.00  0.00    0.00     0.00

    Gaps are in mm: measured minus reference, along the reference's axes.
    Fit: turned 3.12 degrees, then shifted (+2.68, 0.00, +98.11) mm.
    Largest gap: 104.97 mm, at fr.
    Datums: 4 of 5 agree within 1.50 mm. Set aside: fr.
    Warning: the datums can't rule out a mirror image, and one would explain some of these gaps.
    Check whether an axis was recorded backward, two axes were swapped, or left and right were.

    """)
}

test "with --agree, the mirror warning comes once and in its usual place" with scenarios {
  // With z backward, only three corners can agree. The top gets the warning either way.
  intended = "name,x,y,z\na,900,500,2\nb,900,-500,-2\nc,-900,-500,2\nd,-900,500,-2\ntop,0,0,600"
  corners = "name,x,y,z,weight\na,900,500,-2,1\nb,900,-500,2,1\nc,-900,-500,-2,1\nd,-900,500,2,1"
  with_tool(() => {
    measured = "{corners}\ntop,0,0,-600,"
    expect gauge(measured, intended).stdout.ends_with(mirror_warning)
    expect gauge(measured, intended, agree: "1.5").stdout
      .ends_with("would also work.\n{mirror_warning}{hidden_bend_warning("a, b, c")}")
  })
}

test "if too few datums agree, the refusal doesn't mention a mirror image" with scenarios {
  intended = """
    name,x,y,z
    fl,0,-450,0
    fr,0,450,0
    rl,1800,-500,0
    rr,1800,500,0
    tower,-600,-550,620
    """
  measured = """
    name,x,y,z,weight
    fl,-10,-450,0,1
    fr,0,460,0,1
    rl,1800,-520,0,1
    rr,1815,500,0,1
    tower,-600,-550,-620,
    """
  with_tool(() => {
    expect gauge(measured, intended).stdout.contains(mirror_warning)
  })

  expect_disagreement(measured, intended)
}
