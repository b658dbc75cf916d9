// These tests run the real main on a simulated machine.
import random
import vectors { vec3 }
import server/scenarios { CommandResult, run_command, start_command, write_file }
import ./testing/choice_model { crashed_datums, modeled_choices, random_tolerance }
import ./fit
import ./movement { Vector }
import ./testing/nudge_model { least_share_shown, nudged_magnifications }
import ./testing/samples { floor, random_pose, random_vector, random_weight, towers, triangle }
import ./survey { Point }

const reference = """
  name,x,y,z
  front left,0,-450,0
  front right,0,450,0
  rear left,1800,-500,0
  tower left,-600,-550,620
  tower right,-600,550,620
  """

// The reference after a quarter turn and a shift, with the right tower bent by (3, -4, 12).
const bent = """
  name,x,y,z,weight
  front left,550,200,300,2
  front right,-350,200,300,2
  rear left,600,2000,300,0.5
  tower right,-446,-397,932,
  """

// The car that most tests measure. Its floor is given twice, and is flat under the short names.
const car = """
  floorF_L,0,-450,0
  floorF_R,0,450,0
  floorM_L,900,-520,-10
  floorM_R,900,520,-10
  floorR_L,1800,-500,15
  floorR_R,1800,500,15
  fl,0,-450,0
  fr,0,450,0
  rl,1800,-500,0
  rr,1800,500,0
  hump,900,0,5
  tower_L,-600,-550,620
  tower_R,-600,550,620
  pillar_L,900,-700,1000
  pillar_R,900,700,1000
  rail_L,-1250,-420,180
  rail_R,-1250,420,180
  shock_L,2300,-560,500
  sub_L,-400,-380,60
  sub_M,-400,0,60
  sub_R,-400,380,60
  """

// Returns a reference file with just those points of the car, in that order.
fn chart_of(names: Str) -> Text {
  var file = "name,x,y,z"
  for name in names.words() {
    rows = car.lines()
    row = rows.first_where(row => row.starts_with("{name},")) else panic("the car has that point")
    file.add("\n{row}")
  }

  file
}

// Any three datums get this, so it ends each report on that frame.
const three_datums_warning = hidden_bend_warning("front left, front right, rear left")

fn with_tool(scene: fn()) {
  scenarios.run(main, autostart: false, files: [("bent.csv", bent), ("ref.csv", reference)], scene)
}

// Runs the tool on the two files. `agree` is what's typed after --agree, if that option is given.
fn gauge(measured: Str, intended: Str = reference, agree: Str? = none) -> CommandResult {
  write_file("shop.csv", measured)
  write_file("ref.csv", intended)
  option = if agree is some(number) { "--agree {number} " } else { "" }
  run_command("{option}shop.csv ref.csv")
}

fn failure(exit_code: u8, message: Str) -> CommandResult {
  CommandResult { exit_code, stderr: "frame-gauge: {message}\n" }
}

test "reports each gap along the reference's axes" with scenarios {
  expected = """
    Point        Datum weight     dx     dy      dz  Overall
    front left              2   0.00   0.00    0.00     0.00
    front right             2   0.00   0.00    0.00     0.00
    rear left             0.5   0.00   0.00    0.00     0.00
    tower right             -  +3.00  -4.00  +12.00    13.00

    Gaps are in mm: measured minus reference, along the reference's axes.
    Fit: turned 90.00 degrees, then shifted (-200.00, +100.00, -300.00) mm.
    Largest gap: 13.00 mm, at tower right.
    Not measured: tower left.
    Warning: the datums could hide a bend at front left, front right, rear left.
    Sound points would then look bent instead. Add more sound datums, spread widely.

    """
  with_tool(() => {
    expect run_command("bent.csv ref.csv") == CommandResult { stdout: expected }
  })
}

// A point, and the gap that the report should give it.
data Planted { name: Text, reference: Vector, weight: F64?, gap: Vector }

// Datums that have swollen about their weighted center are fitted best by not moving them, so every
// gap is known without solving anything.
fn planted_frame(edit rng: random.Rng) -> List<Planted> {
  scale = F64.from_decimal(1, rng.between(-7, 7))
  datums = (floor + towers)[..rng.between(3, 6)].map(
    position => (position, scale * random_weight(edit rng))
  )
  var moment = Vector.zero(), total_weight = 0.0
  for (position, weight) in datums {
    moment += position * weight
    total_weight += weight
  }

  var points = List<Planted>()
  for (position, weight) in datums {
    gap = (position - moment / total_weight) * 0.001
    points.push(Planted { name: "p{points.size}", reference: position, weight, gap })
  }

  for _ in 0..rng.below(9) {
    (position, gap) = (random_vector(edit rng, 2000.0), random_vector(edit rng, 50.0))
    points.push(Planted { name: "p{points.size}", reference: position, weight: none, gap })
  }

  points
}

test "every point is printed once, in order, with its true gap" (seed: u64) with scenarios {
  var rng = random.new(seed), points = planted_frame(edit rng)
  rng.shuffle(edit points)
  pose = random_pose(edit rng)
  surveyed = points.map(point => Point {
    name: point.name,
    measured: pose.transform_point(point.reference + point.gap),
    reference: point.reference,
    weight: point.weight,
  })

  with_tool(() => {
    printed = gauge(measured_file(surveyed, no_weight: "0"), reference_file(surveyed))
    expect printed.exit_code == 0
    rows = printed.stdout.cut_text("\n\n").0.lines()[1..]
    expect rows.size == points.size
    for i, Planted { name, weight, gap, .. } in points {
      cells = rows[i].words().list()
      expect cells.size == 6 and cells[0] == name and cells[1].to_float() == weight
      for column, expected in [gap.x, gap.y, gap.z, gap.length()] {
        expect cells[2 + column].to_float() is some(shown) and shown.is_near(expected, 0.005001)
      }
    }
  })
}

const readme: [u8] = embed "../README.md"
const example = embed "../example/"

test "each example prints just the report that README.md shows" with scenarios {
  // A command and its report make up one indented block.
  parts = readme.utf8_lossy().split_text("\n    $ tmp/main ").map(part => copy part)
  expect parts.size == 3
  lines = parts[each(1, 2)].lines()
  end = 1
    + (lines[1..].find_where(line => not line.is_empty() and not line.starts_with("    "))
      else panic("some words follow the report"))
  shown = lines[1..end].map(line => line.trim_prefix("    ")).join("\n")

  with_tool(() => {
    for (name, bytes) in example { write_file("example/{name}", bytes) }
    expect run_command(lines[0]) == CommandResult { stdout: shown }
  })
}

test "a datum that's over 3 mm off gets a warning" with scenarios {
  // The front datums are too far apart, and share the excess.
  with_tool(() => {
    expect gauge(bent.replace("550,", "553,").replace("-350,", "-353,")).stdout
      .ends_with("Not measured: tower left.\n{three_datums_warning}")
    warned = gauge(bent.replace("550,", "553.1,").replace("-350,", "-353.1,"))
    expect warned.exit_code == 0 and warned.stdout.ends_with("""
      Warning: datum front left is 3.10 mm off, so the fit may be skewed.
      Check the datums for damage or swapped names, and that both files are in mm.
      {three_datums_warning}
      """)
  })
}

fn expect_report(measured: Str, intended: Str, agree: Str? = none, expected: Str) {
  with_tool(() => {
    expect gauge(measured, intended, agree) == CommandResult { stdout: expected }
  })
}

const body = chart_of("floorF_L floorM_L floorR_L floorR_R tower_L tower_R sub_L")

// Nothing is bent, but the middle datum was measured 0.5 mm high.
const left_side_trusted = """
  name,x,y,z,weight
  floorF_L,0,-450,0,1
  floorM_L,900,-520,-9.5,1
  floorR_L,1800,-500,15,1
  floorR_R,1800,500,15,
  tower_L,-600,-550,620,
  tower_R,-600,550,620,
  sub_L,-400,-380,60,
  """

test "datums along one side get a warning at the points far from them" with scenarios {
  expect_report(left_side_trusted, body, expected: """
    Point     Datum weight     dx     dy     dz  Overall
    floorF_L             1   0.00  -0.06  -0.02     0.06
    floorM_L             1  +0.01  +0.11  +0.04     0.12
    floorR_L             1   0.00  -0.06  -0.02     0.06
    floorR_R             -  -0.08  -0.10  +9.66     9.66
    tower_L              -  -0.16  -6.10  -1.18     6.22
    tower_R              -  -0.25  -6.15  +9.47    11.30
    sub_L                -  -0.02  -0.67  +0.55     0.87

    Gaps are in mm: measured minus reference, along the reference's axes.
    Fit: turned 0.56 degrees, then shifted (-0.04, -0.08, +4.34) mm.
    Largest gap: 11.30 mm, at tower_R.
    Warning: the datums could hide a bend at floorF_L, floorM_L, floorR_L.
    Sound points would then look bent instead. Add more sound datums, spread widely.
    Warning: the datums magnify measuring errors at floorR_R (14.9 times), tower_L (9.4 times), tower_R (17.3 times).
    Before trusting those gaps, add a sound datum near them, or well to one side of the others.

    """)
}

test "a datum on the other side ends that warning" with scenarios {
  expect_report(left_side_trusted.replace(",500,15,", ",500,15,1"), body, expected: """
    Point     Datum weight    dx     dy     dz  Overall
    floorF_L             1  0.00   0.00  -0.16     0.16
    floorM_L             1  0.00   0.00  +0.32     0.32
    floorR_L             1  0.00   0.00  -0.18     0.18
    floorR_R             1  0.00   0.00  +0.01     0.01
    tower_L              -  0.00  -0.12  -0.18     0.22
    tower_R              -  0.00  -0.12  +0.03     0.12
    sub_L                -  0.00  -0.01  -0.15     0.15

    Gaps are in mm: measured minus reference, along the reference's axes.
    Fit: turned 0.01 degrees, then shifted (0.00, 0.00, -0.08) mm.
    Largest gap: 0.32 mm, at floorM_L.
    Warning: the datums could hide a bend at floorR_R.
    Sound points would then look bent instead. Add more sound datums, spread widely.

    """)
}

test "that warning follows the rows, includes datums and skips what wasn't measured"
    with scenarios {
  measured = """
    name,x,y,z,weight
    tower_R,-600,550,620,
    floorR_R,1800,500,15,0.002
    floorF_L,0,-450,0,1
    floorM_L,900,-520,-9.5,1
    floorR_L,1800,-500,15,1
    """
  expect_report(measured, body, expected: """
    Point     Datum weight     dx     dy     dz  Overall
    tower_R              -  -0.11  -2.69  +4.08     4.89
    floorR_R         0.002  -0.04  -0.03  +4.14     4.14
    floorF_L             1   0.00  -0.02  -0.10     0.10
    floorM_L             1   0.00  +0.05  +0.20     0.21
    floorR_L             1   0.00  -0.02  -0.11     0.11

    Gaps are in mm: measured minus reference, along the reference's axes.
    Fit: turned 0.24 degrees, then shifted (-0.02, -0.03, +1.81) mm.
    Largest gap: 4.89 mm, at tower_R.
    Not measured: tower_L, sub_L.
    Warning: datum floorR_R is 4.14 mm off, so the fit may be skewed.
    Check the datums for damage or swapped names, and that both files are in mm.
    Warning: the datums could hide a bend at floorR_R.
    Sound points would then look bent instead. Add more sound datums, spread widely.
    Warning: the datums magnify measuring errors at tower_R (7.6 times), floorR_R (6.4 times).
    Before trusting those gaps, add a sound datum near them, or well to one side of the others.

    """)
}

test "a slim triangle that passes the line check gets that warning" with scenarios {
  intended = """
    name,x,y,z
    a,0,0,0
    b,100,0,0
    c,50,2.2,0
    p,50,1000,0
    """
  measured = """
    name,x,y,z,weight
    a,0,0,0,1
    b,100,0,0,1
    c,50,2.2,0.3,1
    p,50,1000,0,
    """
  expect_report(measured, intended, expected: """
    Point  Datum weight    dx     dy       dz  Overall
    a                 1  0.00  -0.01     0.00     0.01
    b                 1  0.00  -0.01     0.00     0.01
    c                 1  0.00  +0.01     0.00     0.01
    p                 -  0.00  -9.18  -135.11   135.42

    Gaps are in mm: measured minus reference, along the reference's axes.
    Fit: turned 7.77 degrees, then shifted (0.00, -0.01, 0.00) mm.
    Largest gap: 135.42 mm, at p.
    Warning: the datums could hide a bend at a, b, c.
    Sound points would then look bent instead. Add more sound datums, spread widely.
    Warning: the datums magnify measuring errors at p (321.3 times).
    Before trusting those gaps, add a sound datum near them, or well to one side of the others.

    """)
}

test "a magnification has to be over 3.0 once it's rounded" with scenarios {
  intended = """
    name,x,y,z
    a,100,100,0
    b,-100,100,0
    c,-100,-100,0
    d,100,-100,0
    near,0,0,734
    far,0,0,740
    """
  measured = """
    name,x,y,z,weight
    a,100,100,0,5
    b,-100,100,0,5
    c,-100,-100,0,5
    d,100,-100,0,5
    near,0,0,734,
    far,0,0,740,
    """
  expect_report(measured, intended, expected: """
    Point  Datum weight    dx    dy    dz  Overall
    a                 5  0.00  0.00  0.00     0.00
    b                 5  0.00  0.00  0.00     0.00
    c                 5  0.00  0.00  0.00     0.00
    d                 5  0.00  0.00  0.00     0.00
    near              -  0.00  0.00  0.00     0.00
    far               -  0.00  0.00  0.00     0.00

    Gaps are in mm: measured minus reference, along the reference's axes.
    Fit: turned 0.00 degrees, then shifted (0.00, 0.00, 0.00) mm.
    Largest gap: 0.00 mm, at a.
    Warning: the datums magnify measuring errors at far (3.1 times).
    Before trusting those gaps, add a sound datum near them, or well to one side of the others.

    """)
}

test "that warning comes after the others" with scenarios {
  intended = """
    name,x,y,z
    a,100,100,0
    b,-100,100,0
    c,-100,-100,0
    d,100,-100,0
    top,0,0,200
    end,2000,0,0
    """
  measured = """
    name,x,y,z,weight
    a,103,103,0,1
    b,-100,100,0,1
    c,-103,-103,0,1
    d,100,-100,0,1
    top,0,0,-200,
    end,1950,0,0,
    """
  expect_report(measured, intended, expected: """
    Point  Datum weight      dx     dy       dz  Overall
    a                 1   +3.00  +3.00     0.00     4.24
    b                 1    0.00   0.00     0.00     0.00
    c                 1   -3.00  -3.00     0.00     4.24
    d                 1    0.00   0.00     0.00     0.00
    top               -    0.00   0.00  -400.00   400.00
    end               -  -50.00   0.00     0.00    50.00

    Gaps are in mm: measured minus reference, along the reference's axes.
    Fit: turned 0.00 degrees, then shifted (0.00, 0.00, 0.00) mm.
    Largest gap: 400.00 mm, at top.
    Warning: datum a is 4.24 mm off, so the fit may be skewed.
    Check the datums for damage or swapped names, and that both files are in mm.
    Warning: the datums can't rule out a mirror image, and one would explain some of these gaps.
    Check whether an axis was recorded backward, two axes were swapped, or left and right were.
    Warning: the datums magnify measuring errors at end (7.1 times).
    Before trusting those gaps, add a sound datum near them, or well to one side of the others.

    """)
}

// Returns datums that range from a slim strip to a wide spread, among damaged points near and far.
fn frame_of_any_width(edit rng: random.Rng) -> List<Point> {
  (width, scale) = (100.0 + 900.0 * rng.float(), F64.from_decimal(1, rng.between(-7, 7)))
  datums = triangle(2000.0, width)
    + List.filled_by(rng.below(4), _ => vec3(1000.0, 0.0, 0.0) + random_vector(edit rng, width))
  all = datums + List.filled_by(rng.below(9), _ => random_vector(edit rng, 2000.0))
  (on_chart, in_shop) = (random_pose(edit rng), random_pose(edit rng))
  var points = List.filled_by(all.size, i => {
    is_datum = i < datums.size
    gap = random_vector(edit rng, if is_datum { 1.0 } else { 40.0 })
    Point {
      name: "p{i}",
      measured: in_shop.transform_point(all[i] + gap),
      reference: on_chart.transform_point(all[i]),
      weight: if is_datum { scale * random_weight(edit rng) } else { none },
    }
  })

  rng.shuffle(edit points)
  points
}

test "the report names just the points that errors in the datums would move over 3.0 times as far" (
  seed: u64,
) with scenarios {
  var rng = random.new(seed)
  points = frame_of_any_width(edit rng)
  var listed = List<Text>()
  for i, times in nudged_magnifications(points) {
    if times >= 3.05 { listed.push("{points[i].name} ({times.to_fixed(1)} times)") }
  }

  with_tool(() => {
    printed = gauge(measured_file(points, no_weight: "0"), reference_file(points))
    expect printed.exit_code == 0
    expect printed.stdout.count("magnify") == min(listed.size, 1)
    expect listed.is_empty() or printed.stdout.ends_with("""
      Warning: the datums magnify measuring errors at {listed.join(", ")}.
      Before trusting those gaps, add a sound datum near them, or well to one side of the others.

      """)
  })
}

test "a refusal explains itself, exits with 1 and prints no numbers" with scenarios {
  with_tool(() => {
    expect gauge(bent.replace(",0.5", ",")) == failure(1, """
      the fit needs at least 3 datums, but the measured file has 2.
      Mark each datum with a number above 0 in that file's "weight" column.
      """)
    expect gauge(bent.replace("600,2000", "100,204")) == failure(1, """
      the measured datums lie on or very near one line, so they can't fix the rotation about it.
      They stand about 2.00 mm from it, and over their length of 900.00 mm they need 9.00 mm.
      Add a datum well to one side of that line.
      """)
  })
}

test "weights that can't fix the rotation are refused and explained" with scenarios {
  with_tool(() => {
    expect gauge(bent.replace(",0.5", ",1e-9").replace(",2\n", ",1e3\n")) == failure(1, """
      the datums fit many rotations equally well.
      Check that no names are swapped, and that two datums don't have nearly all of the weight.
      """)
    intended = "name,x,y,z\na,0,0,0\nb,2000,0,0\nc,1000,2,0\nd,1000,800,0"
    measured = "name,x,y,z,weight\na,0,0,0,1e9\nb,2000,0,0,1e9\nc,1000,2,0,1e9\nd,1000,800,0,1"
    expect gauge(measured, intended) == failure(1, """
      the reference datums with the most weight lie very near one line, so they can't fix the rotation.
      They stand about 1.00 mm from it, and over their length of 2000.00 mm they need 20.00 mm.
      Give more weight to a datum well to one side of that line.
      """)
  })
}

test "a mirror image is refused and explained" with scenarios {
  backward = """
    name,x,y,z,weight
    front left,0,-450,0,1
    front right,0,450,0,1
    rear left,1800,-500,0,1
    tower left,-600,-550,-620,1
    """
  with_tool(() => {
    expect gauge(backward) == failure(1, """
      the measured datums are a mirror image of the reference, which no turn or shift can undo.
      The best fit leaves a datum 533.80 mm off, but mirrored it's only 0.00 mm off.
      Check whether an axis was recorded backward, two axes were swapped, or left and right were.
      """)
  })
}

test "a mirror image is explained by a datum that shows it" with scenarios {
  // The floor's twist is reversed, but the light datum above it is where it should be.
  twisted = """
    name,x,y,z
    a,900,500,3
    b,900,-500,-3
    c,-900,-500,3
    d,-900,500,-3
    e,0,0,20
    """
  reversed = """
    name,x,y,z,weight
    a,900,500,-3,1
    b,900,-500,3,1
    c,-900,-500,-3,1
    d,-900,500,3,1
    e,0,0,20,0.0001
    """
  with_tool(() => {
    expect gauge(reversed, twisted).stderr.lines()[1]
      == "The best fit leaves a datum 6.00 mm off, but mirrored it's only 0.00 mm off."
  })
}

test "with flat datums, one mirrored point gets a warning and two get a refusal" with scenarios {
  backward = bent.replace("932", "-320")
  with_tool(() => {
    warned = gauge(backward)
    expect warned.exit_code == 0 and warned.stdout.ends_with("""
      Warning: the datums can't rule out a mirror image, and one would explain some of these gaps.
      Check whether an axis was recorded backward, two axes were swapped, or left and right were.
      {three_datums_warning}
      """)
    expect gauge("{backward}\ntower left,650,-400,-320,") == failure(1, """
      the measurements are a mirror image of the reference, which no turn or shift can undo.
      The datums alone can't show that, but 2 points lie where their mirror images would.
      Check whether an axis was recorded backward, two axes were swapped, or left and right were.
      If the damage is real, add a sound datum well above or below the plane of the others.
      """)
  })
}

test "a refusal counts every point that favors the mirror, decisive or not" with scenarios {
  // Datum e is against the mirror, and the towers overrule it. The subframe is too low to do so.
  intended = """
    name,x,y,z
    a,0,0,0
    b,1800,0,0
    c,0,1000,0
    d,1800,1000,0
    e,900,500,5
    tower_L,-600,0,620
    tower_R,-600,1000,620
    sub,-400,500,30
    """
  backward = """
    name,x,y,z,weight
    a,0,0,0,1
    b,1800,0,0,1
    c,0,1000,0,1
    d,1800,1000,0,1
    e,900,500,5,1
    tower_L,-600,0,-620,
    tower_R,-600,1000,-620,
    sub,-400,500,-30,
    """
  with_tool(() => {
    expect gauge(backward, intended) == failure(1, """
      the measurements are a mirror image of the reference, which no turn or shift can undo.
      The datums alone can't show that, but 3 points lie where their mirror images would.
      Check whether an axis was recorded backward, two axes were swapped, or left and right were.
      If the damage is real, add a sound datum well above or below the plane of the others.
      """)
  })
}

test "a mistake in the command or a file exits with 2" with scenarios {
  with_tool(() => {
    expect run_command("bent.csv").exit_code == 2
    expect run_command("gone.csv ref.csv") == failure(2, "gone.csv: no such file or folder")
    expect run_command("ref.csv bent.csv") == failure(
      2,
      "bent.csv: line 2: weights belong in the measured file, which comes first on the command line",
    )
    expect gauge(bent.replace("932", "9x2")) == failure(
      2,
      `shop.csv: line 5: z is "9x2", but has to be a number of millimeters from -1000000000 to 1000000000`,
    )
    expect gauge(bent.replace("tower", "towel"))
      == failure(2, `ref.csv has no point named "towel right", but it was measured`)
  })
}

test "each mistake in a file is explained, with its line" with scenarios {
  (good, bad, message) = each(
    (
      ",z,",
      ",h,",
      `line 1: there's no column "z". The first line has to name the columns, as in name,x,y,z`,
    ),
    ("rear left", "", "line 4: the point has no name"),
    ("rear left", "front left", `line 4: there's already a point named "front left"`),
    ("0.5", "0,5", "line 4: a row has a different number of cells than the header"),
    (
      "0.5",
      "-1",
      `line 4: the weight is "-1", but has to be blank, 0, or a number from 0.000000001 to 1000000000`,
    ),
  )
  with_tool(() => {
    expect gauge(bent.replace(good, bad)) == failure(2, "shop.csv: {message}")
  })
}

test "a name can't send control codes to the terminal" with scenarios {
  with_tool(() => {
    hostile = bent.replace("tower", "\u{1b}[8m")
    expect not gauge(hostile).stderr.contains("\u{1b}")
    printed = gauge(hostile, reference.replace("tower", "\u{1b}[8m")).stdout
    expect printed.contains("13.00") and not printed.contains("\u{1b}")
  })
}

test "the help describes the files" with scenarios {
  with_tool(() => { expect run_command("--help").stdout.contains("name,x,y,z") })
}

test "a reader that goes away ends the tool with 141" with scenarios {
  with_tool(() => {
    process = start_command("bent.csv ref.csv")
    process.close_output()
    expect process.wait_for_exit(1m) == 141
  })
}

// The tests from here on are of --agree.

fn expect_disagreement(measured: Str, intended: Str) {
  with_tool(() => {
    expect gauge(measured, intended, agree: "1.5") == failure(1, """
      too few datums agree within 1.50 mm.
      More than half of them have to, and at least three that can fix the rotation.
      Add sound datums, or allow more with a larger number after --agree.
      """)
  })
}

test "a bent datum is set aside, and no longer skews the other gaps" with scenarios {
  intended = chart_of(
    "floorF_L floorF_R floorM_L floorM_R floorR_L floorR_R tower_L tower_R rail_L rail_R shock_L"
  )
  measured = """
    name,x,y,z,weight
    floorF_L,1522.9,351.0,410.0,1
    floorF_R,1481.4,1246.3,419.0,1
    floorM_L,2424.6,325.2,400.1,1
    floorM_R,2372.9,1364.5,399.7,1
    floorR_L,3322.7,390.6,424.5,1
    floorR_R,3272.9,1389.4,425.7,1
    tower_L,928.3,220.7,1030.4,
    tower_R,873.3,1319.6,1029.9,
    rail_L,272.6,318.4,590.2,
    rail_R,248.9,1151.6,595.1,
    """
  expect_report(measured, intended, agree: "1.5", expected: """
    Point     Datum weight      dx     dy     dz  Overall
    floorF_L             1   +0.42  +0.24  +0.12     0.50
    floorF_R             -   +3.61  -3.51  +8.84    10.17
    floorM_L             1   -0.29  -0.49  +0.24     0.62
    floorM_R             1   -0.11  +0.09  -0.49     0.51
    floorR_L             1   -0.04  +0.06  -0.38     0.38
    floorR_R             1   +0.02  +0.10  +0.51     0.52
    tower_L              -   +0.07  -0.06  +0.56     0.57
    tower_R              -   -0.07  +0.21  -0.29     0.36
    rail_L               -   +0.05  +0.07  +0.33     0.34
    rail_R               -  +17.92  -6.59  +4.96    19.73

    Gaps are in mm: measured minus reference, along the reference's axes.
    Fit: turned 2.86 degrees, then shifted (-1538.09, -724.53, -409.77) mm.
    Largest gap: 19.73 mm, at rail_R.
    Not measured: shock_L.
    Datums: 5 of 6 agree within 1.50 mm. Set aside: floorF_R.

    """)
}

test "a datum agrees if its printed gap is at most the number" with scenarios {
  intended = chart_of("floorF_L floorF_R floorR_L floorR_R tower_L")
  measured = """
    name,x,y,z,weight
    floorF_L,1523.2,350.4,410.1,1
    floorF_R,1477.5,1249.7,409.6,1
    floorR_L,3325.1,390.5,424.7,1
    floorR_R,3272.5,1389.2,424.9,1
    tower_L,928.0,220.8,1029.8,
    """
  expect_report(measured, intended, agree: "1.57", expected: """
    Point     Datum weight     dx     dy     dz  Overall
    floorF_L             1  -0.13  +0.14  +0.19     0.27
    floorF_R             1  -0.56  +0.60  -0.20     0.84
    floorR_L             1  +1.50  -0.42  -0.16     1.57
    floorR_R             1  -0.81  -0.33  +0.17     0.89
    tower_L              -  -1.12  +0.56  -0.14     1.26

    Gaps are in mm: measured minus reference, along the reference's axes.
    Fit: turned 2.88 degrees, then shifted (-1539.01, -723.17, -409.99) mm.
    Largest gap: 1.57 mm, at floorR_L.
    Datums: 4 of 4 agree within 1.57 mm.

    """)
  expect_report(measured, intended, agree: "1.56", expected: """
    Point     Datum weight     dx     dy     dz  Overall
    floorF_L             1  +0.48  -0.10   0.00     0.49
    floorF_R             1  -0.11  +0.36   0.00     0.37
    floorR_L             -  +2.13  -0.33  -0.75     2.28
    floorR_R             1  -0.37  -0.25   0.00     0.45
    tower_L              -  -0.35  -0.07  -0.24     0.43

    Gaps are in mm: measured minus reference, along the reference's axes.
    Fit: turned 2.87 degrees, then shifted (-1538.43, -723.53, -409.96) mm.
    Largest gap: 2.28 mm, at floorR_L.
    Datums: 3 of 4 agree within 1.56 mm. Set aside: floorR_L.
    Warning: it's unclear which datums are bent. Setting aside floorF_R instead would also work.
    Warning: the datums could hide a bend at floorF_L, floorF_R, floorR_R.
    Sound points would then look bent instead. Add more sound datums, spread widely.

    """)
}

test "in a tie the earliest rows are kept, with a warning" with scenarios {
  intended = """
    name,x,y,z
    A,0,-500,0
    B,0,500,0
    C,2000,-500,0
    D,2000,500,0
    top,1000,0,600
    """
  measured = """
    name,x,y,z,weight
    D,2000,500,0,1
    B,0,500,3,1
    top,1000,0,600,
    A,0,-500,0,1
    C,2000,-500,0,1
    """
  expect_report(measured, intended, agree: "0.5", expected: """
    Point  Datum weight     dx     dy     dz  Overall
    D                 1   0.00   0.00   0.00     0.00
    B                 1   0.00   0.00   0.00     0.00
    top               -  -0.90  +1.80   0.00     2.01
    A                 1   0.00   0.00   0.00     0.00
    C                 -   0.00   0.00  +3.00     3.00

    Gaps are in mm: measured minus reference, along the reference's axes.
    Fit: turned 0.19 degrees, then shifted (0.00, 0.00, -1.50) mm.
    Largest gap: 3.00 mm, at C.
    Datums: 3 of 4 agree within 0.50 mm. Set aside: C.
    Warning: it's unclear which datums are bent. Setting aside A instead would also work.
    Warning: the datums could hide a bend at D, B, A.
    Sound points would then look bent instead. Add more sound datums, spread widely.

    """)
}

test "a majority goes by count, and the old warnings come from the kept datums" with scenarios {
  intended = chart_of("floorF_L floorF_R floorM_L floorR_L floorR_R tower_R")
  measured = """
    name,x,y,z,weight
    floorF_L,1522.5,350.7,409.9,1
    floorF_R,1481.7,1227.6,412.0,10
    floorM_L,2425.1,325.7,400.0,1
    floorR_L,3322.8,390.7,425.0,2
    floorR_R,3269.5,1376.1,425.0,1
    tower_R,873.2,1319.2,1029.8,
    """
  expect_report(measured, intended, agree: "2", expected: """
    Point     Datum weight     dx      dy     dz  Overall
    floorF_L             1  -0.08   +0.02  +0.01     0.08
    floorF_R             -  +2.98  -22.14  +3.32    22.59
    floorM_L             1  +0.14   -0.03  -0.01     0.15
    floorR_L             2  -0.03   +0.01   0.00     0.03
    floorR_R             -  -4.03  -13.16  +1.37    13.84
    tower_R              -  -0.17   -1.11  +1.30     1.72

    Gaps are in mm: measured minus reference, along the reference's axes.
    Fit: turned 2.86 degrees, then shifted (-1538.21, -723.61, -410.24) mm.
    Largest gap: 22.59 mm, at floorF_R.
    Datums: 3 of 5 agree within 2.00 mm. Set aside: floorF_R, floorR_R.
    Warning: the datums could hide a bend at floorF_L, floorM_L, floorR_L.
    Sound points would then look bent instead. Add more sound datums, spread widely.
    Warning: the datums magnify measuring errors at floorF_R (13.4 times), floorR_R (14.9 times), tower_R (17.3 times).
    Before trusting those gaps, add a sound datum near them, or well to one side of the others.

    """)
}

test "two sides that each agree are refused, since neither is a majority" with scenarios {
  intended = chart_of("floorF_L floorF_R floorM_L floorM_R floorR_L floorR_R")
  measured = """
    name,x,y,z,weight
    floorF_L,1522.5,350.7,409.9,1
    floorF_R,1478.6,1229.7,410.1,1
    floorM_L,2425.3,325.4,400.0,1
    floorM_R,2373.7,1344.1,399.9,1
    floorR_L,3322.8,390.7,425.2,1
    floorR_R,3274.4,1369.7,424.5,1
    """
  expect_disagreement(measured, intended)
}

test "a majority along one line is refused" with scenarios {
  intended = """
    name,x,y,z
    a,0,0,0
    b,700,0,0
    c,1400,0,0
    d,2100,0,0
    side,1000,900,0
    """
  measured = """
    name,x,y,z,weight
    a,0,0,0,1
    b,700,0,0,1
    c,1400,0,0,1
    d,2100,0,0,1
    side,1000,915,0,1
    """
  expect_disagreement(measured, intended)
}

test "a mirror image is refused in the same words with --agree" with scenarios {
  intended = chart_of("floorF_L floorF_R floorR_L floorR_R tower_L")
  measured = """
    name,x,y,z,weight
    floorF_L,1522.2,350.2,-410.2,1
    floorF_R,1476.8,1249.4,-409.3,1
    floorR_L,3323.1,390.7,-425.4,1
    floorR_R,3272.6,1389.4,-424.9,1
    tower_L,928.0,220.7,-1029.6,1
    """
  with_tool(() => {
    printed = gauge(measured, intended, agree: "1.5")
    expect printed.exit_code == 1 and printed.stdout == "" and printed.stderr.contains("mirror")
    expect printed == gauge(measured, intended)
  })
}

test "the number is rounded to two decimals, and a half goes up" with scenarios {
  (typed, shown) = each(
    ("0.01", "0.01"),
    ("100", "100.00"),
    ("1e1", "10.00"),
    ("1.5649", "1.56"),
    ("1.005", "1.01"),
    ("99.999", "100.00"),
  )
  with_tool(() => {
    expect gauge(bent, agree: typed).stdout.ends_with(
      "Not measured: tower left.\nDatums: 3 of 3 agree within {shown} mm.\n{three_datums_warning}"
    )
  })
}

test "each number equals the gap that prints the same" {
  for hundredths in 1..=10_000 {
    number = F64.from_decimal(hundredths, -2)
    expect tolerance_of(number) == alignment.overall(vec3(number + 0.004, 0.0, 0.0))
  }
}

test "a missing number exits with 2" with scenarios {
  with_tool(() => {
    expect run_command("bent.csv ref.csv --agree")
      == failure(2, "--agree needs a value after it: MM (see --help)")

    // Here the first file is taken for the number.
    expect run_command("--agree bent.csv ref.csv")
      == failure(2, "too few arguments for MEASURED REFERENCE: expected 2 (see --help)")
  })
}

test "a value that isn't a number from 0.01 to 100 exits with 2" with scenarios {
  typed = each("0", "0.009", "100.004", "-1", "nan", "inf", "1,5", "1.5mm")
  with_tool(() => {
    printed = gauge(bent, agree: typed)
    expect printed.exit_code == 2 and printed.stdout == "" and printed.stderr.contains("--agree")
  })
}

test "over 20 datums exit with 2 before any refusal, but only with --agree" with scenarios {
  along_line = List.filled_by(21, i => "p{i},{i * 100},0,0")
  intended = "name,x,y,z\n{along_line.join("\n")}"
  measured = "name,x,y,z,weight\n{along_line.join(",1\n")},1"
  with_tool(() => {
    expect gauge(measured, intended, agree: "1.5")
      == failure(2, "--agree allows at most 20 datums, but the measured file has 21")
    expect gauge(measured, intended).exit_code == 1
  })
}

test "the help explains --agree, and its limit" with scenarios {
  with_tool(() => {
    help = run_command("--help").stdout
    expect help.contains("--agree MM") and help.contains("six or more are best")
  })
}

// Returns a crashed frame with other points among its datums. One in four has an axis backward.
fn crashed_frame(edit rng: random.Rng) -> List<Point> {
  var points = List<Point>()
  for i, datum in crashed_datums(edit rng) {
    points.push(Point {
      name: "d{i}",
      measured: datum.measured,
      reference: datum.reference,
      weight: datum.weight,
    })
  }

  placed = fit.best(alignment.datums_of(points)
    .map(datum => fit.Datum { ..datum, measured: datum.reference, reference: datum.measured }))
  for i in 0..rng.below(4) {
    intended = random_vector(edit rng, 1000.0)
    measured = placed.movement.apply(intended + random_vector(edit rng, 20.0))
    points.push(Point { name: "p{i}", measured, reference: intended, weight: none })
  }

  if rng.below(4) == 0 {
    for edit point in points { point.measured.z *= -1.0 }
  }

  rng.shuffle(edit points)
  points
}

// It's in another order, and has a far point that wasn't measured.
fn reference_file(points: [Point]) -> Text {
  var file = "name,x,y,z\nskipped,9e4,9e4,9e4\n"
  for Point { name, reference: at, .. } in points.reversed() {
    file.add("{name},{at.x},{at.y},{at.z}\n")
  }

  file
}

// The points that aren't datums, or are named in `blanked`, have `no_weight` in that column.
fn measured_file(points: [Point], blanked: [Text] = [], no_weight: Str = "") -> Text {
  var file = "name,x,y,z,weight\n"
  for Point { name, measured: at, weight, .. } in points {
    cell = if weight is some(number) and not blanked.has(name) { "{number}" } else { "{no_weight}" }
    file.add("{name},{at.x},{at.y},{at.z},{cell}\n")
  }

  file
}

// Does the option's job by hand: the model picks the datums, and runs without it give the answer.
fn answer_by_hand(points: [Point], tolerance: F64) -> CommandResult {
  whole = gauge(measured_file(points), reference_file(points))
  if whole.exit_code != 0 { return whole }

  names = points.filter(point => point.weight is not none).map(point => point.name)
  places = List.filled_by(names.size, place => place)
  choices = modeled_choices(alignment.datums_of(points), tolerance)
    .map(keeps => places.filter(place => not keeps[place]).map(place => names[place]))
  set_aside = choices.first() else return failure(1, report.explain_disagreement(tolerance))
  blanked = gauge(measured_file(points, set_aside), reference_file(points))
  if blanked.exit_code != 0 { return blanked }

  kept_count = names.size - set_aside.size
  var added = "Datums: {kept_count} of {names.size} agree within {tolerance.to_fixed(2)} mm."
  if not set_aside.is_empty() { added.add(" Set aside: {set_aside.join(", ")}.") }
  if choices.get(1) is some(rival) {
    added.add("\nWarning: it's unclear which datums are bent.")
    added.add(" Setting aside {rival.join(", ")} instead would also work.")
  }

  last_note = "Not measured: skipped.\n"
  stdout = blanked.stdout.replace(last_note, "{last_note}{added}\n")
  CommandResult {
    stdout: if whole.stdout.contains(mirror_warning) {
      with_mirror_warning(stdout)
    } else {
      stdout
    },
  }
}

const mirror_warning = """
  Warning: the datums can't rule out a mirror image, and one would explain some of these gaps.
  Check whether an axis was recorded backward, two axes were swapped, or left and right were.

  """

// Returns the report with that warning in its usual place, once.
fn with_mirror_warning(printed: Str) -> Text {
  if printed.contains(mirror_warning) { return printed }
  for later in ["Warning: the datums could hide", "Warning: the datums magnify"] {
    if printed.contains(later) { return printed.replace(later, "{mirror_warning}{later}") }
  }

  "{printed}{mirror_warning}"
}

test "the answer is what blanking the model's choice by hand gives" (seed: u64) with scenarios {
  var rng = random.new(seed)
  (points, tolerance) = (crashed_frame(edit rng), random_tolerance(edit rng))
  with_tool(() => {
    expect gauge(measured_file(points), reference_file(points), agree: "{tolerance}")
      == answer_by_hand(points, tolerance)
  })
}

test "a datum that's set aside can't send control codes to the terminal" with scenarios {
  with_tool(() => {
    intended = reference.replace("tower", "\u{1b}[8m")
    printed = gauge("{bent.replace("tower", "\u{1b}[8m")}1", intended, agree: "1").stdout
    expect printed.contains("Set aside") and not printed.contains("\u{1b}")
  })
}

// The tests from here on are of names that differ in their capitals.

test "a name that could be several points exits with 2, and lists them" with scenarios {
  with_tool(() => {
    expect gauge(bent.upper_ascii(), reference.replace("tower left", "Tower right")) == failure(
      2,
      `the measured "TOWER RIGHT" could be "Tower right" or "tower right" in ref.csv. Spell it exactly as the one that you mean`,
    )
  })
}

test "a point that's measured under two spellings exits with 2, and quotes both" with scenarios {
  with_tool(() => {
    expect gauge("{bent}\nREAR LEFT,600,2000,350,")
      == failure(2, `"rear left" in ref.csv was measured twice, as "rear left" and as "REAR LEFT"`)
  })
}

const front_end = chart_of("floorF_L floorF_R floorR_L floorR_R tower_L tower_R rail_L rail_R")

test "a gauge's capitals are matched, and the report spells names as the reference does"
    with scenarios {
  measured = """
    name,x,y,z,weight
    FLOORF_L,1418.3,300.7,380.0,1
    FLOORF_R,1381.8,1199.4,380.0,1
    FLOORR_L,3218.3,322.0,395.0,1
    FLOORR_R,3178.6,1321.7,394.8,1
    TOWER_L,822.5,176.4,999.6,
    TOWER_R,778.6,1275.7,1000.6,
    RAIL_R,150.5,1113.6,564.9,
    """
  expect_report(measured, front_end, expected: """
    Point     Datum weight      dx     dy     dz  Overall
    floorF_L             1   +0.38  +0.32  -0.05     0.49
    floorF_R             1   -0.21  -0.24  +0.05     0.32
    floorR_L             1   -0.21  -0.28  +0.04     0.35
    floorR_R             1   +0.04  +0.21  -0.05     0.22
    tower_L              -   +0.05  -0.16  -0.49     0.52
    tower_R              -   +0.09  +0.02  +0.63     0.63
    rail_R               -  +16.04  -6.82  +4.88    18.10

    Gaps are in mm: measured minus reference, along the reference's axes.
    Fit: turned 2.29 degrees, then shifted (-1428.78, -693.46, -380.15) mm.
    Largest gap: 18.10 mm, at rail_R.
    Not measured: rail_L.

    """)
}

test "the reference may have the capitals, and a file may mix styles" with scenarios {
  intended = front_end.upper_ascii().replace("NAME,X,Y,Z", "name,x,y,z")
  measured = """
    name,x,y,z,weight
    Tower_R,777.7,1275.8,999.9,
     floorR_r ,3178.4,1321.4,394.9,1
    tower_l,824.9,184.7,997.9,
    FloorF_R,1382.0,1199.9,379.6,1
    FLOORR_L,3218.5,322.2,394.7,1
    RAIL_L,167.6,280.4,560.1,
    rail_R,134.2,1119.5,560.0,
    floorf_l,1418.6,300.2,380.1,1
    """
  expect_report(measured, intended, expected: """
    Point     Datum weight     dx     dy     dz  Overall
    TOWER_R              -  -0.89  +0.23  +0.11     0.93
    FLOORR_R             1  -0.27  -0.09  +0.17     0.33
    TOWER_L              -  +2.65  +8.11  -2.04     8.78
    FLOORF_R             1  -0.09  +0.32  -0.19     0.38
    FLOORR_L             1  -0.15  -0.10  -0.17     0.24
    RAIL_L               -  -0.28  +0.07  +0.16     0.33
    RAIL_R               -  -0.11  -0.17  +0.18     0.27
    FLOORF_L             1  +0.51  -0.13  +0.19     0.56

    Gaps are in mm: measured minus reference, along the reference's axes.
    Fit: turned 2.29 degrees, then shifted (-1428.94, -693.33, -379.98) mm.
    Largest gap: 8.78 mm, at TOWER_L.

    """)
}

test "the datums that are set aside are spelled as in the reference" with scenarios {
  measured = """
    name,x,y,z,weight
    FLOORF_L,1417.8,300.4,380.3,1
    FLOORF_R,1382.4,1200.0,390.0,1
    FLOORR_L,3218.6,322.3,394.7,1
    FLOORR_R,3178.4,1321.8,395.1,1
    TOWER_L,822.4,176.2,1000.0,
    TOWER_R,778.3,1275.6,1000.1,
    RAIL_L,167.2,280.3,559.6,
    RAIL_R,134.0,1119.4,560.3,
    """
  expect_report(measured, front_end, agree: "1.5", expected: """
    Point     Datum weight     dx     dy     dz  Overall
    floorF_L             1  -0.10  +0.02   0.00     0.10
    floorF_R             -  +0.53  +0.32  +9.34     9.36
    floorR_L             1  +0.13  -0.16   0.00     0.21
    floorR_R             1  -0.03  +0.14   0.00     0.15
    tower_L              -  -0.19   0.00  -0.45     0.49
    tower_R              -  -0.25  +0.28  -0.80     0.88
    rail_L               -  -0.56  +0.06  -1.12     1.25
    rail_R               -  -0.15  -0.18  -0.75     0.79

    Gaps are in mm: measured minus reference, along the reference's axes.
    Fit: turned 2.29 degrees, then shifted (-1428.66, -693.55, -380.66) mm.
    Largest gap: 9.36 mm, at floorF_R.
    Datums: 3 of 4 agree within 1.50 mm. Set aside: floorF_R.
    Warning: it's unclear which datums are bent. Setting aside floorR_R instead would also work.
    Warning: the datums could hide a bend at floorF_L, floorR_L, floorR_R.
    Sound points would then look bent instead. Add more sound datums, spread widely.

    """)
}

test "the warnings spell names as the reference does" with scenarios {
  intended = chart_of("floorF_L floorM_L floorR_L sub_L tower_L tower_R")
  measured = """
    name,x,y,z,weight
    FLOORF_L,1418.0,300.5,379.9,1
    FLOORM_L,2320.2,266.6,370.1,1
    FLOORR_L,3226.9,322.5,395.0,1
    SUB_L,1015.3,354.1,440.0,1
    TOWER_L,822.5,176.6,1000.1,
    TOWER_R,779.0,1275.8,999.6,
    """
  expect_report(measured, intended, expected: """
    Point     Datum weight     dx     dy     dz  Overall
    floorF_L             1  -2.06  +0.16  -0.04     2.06
    floorM_L             1  -1.94  +0.14  +0.16     1.95
    floorR_L             1  +6.28  -0.27  -0.10     6.28
    sub_L                1  -2.28  -0.04  -0.02     2.28
    tower_L              -  -1.96  +1.37  +0.42     2.42
    tower_R              -  -1.40  +1.42  -2.12     2.92

    Gaps are in mm: measured minus reference, along the reference's axes.
    Fit: turned 2.30 degrees, then shifted (-1431.01, -694.01, -379.30) mm.
    Largest gap: 6.28 mm, at floorR_L.
    Warning: datum floorR_L is 6.28 mm off, so the fit may be skewed.
    Check the datums for damage or swapped names, and that both files are in mm.
    Warning: the datums magnify measuring errors at tower_L (4.6 times), tower_R (8.5 times).
    Before trusting those gaps, add a sound datum near them, or well to one side of the others.

    """)
}

test "a mirror image in capitals is still refused" with scenarios {
  measured = """
    name,x,y,z,weight
    FLOORF_L,1417.7,300.1,379.8,1
    FLOORF_R,1381.4,1199.6,380.6,1
    FLOORR_L,3218.8,322.4,364.7,1
    FLOORR_R,3178.4,1321.7,365.1,1
    TOWER_L,822.3,176.5,-239.7,1
    TOWER_R,778.4,1275.7,-240.0,1
    RAIL_L,167.7,280.9,200.0,
    RAIL_R,134.1,1119.7,200.1,
    """
  with_tool(() => {
    printed = gauge(measured, front_end)
    expect printed.exit_code == 1 and printed.stdout == ""
    expect printed.stderr.contains("mirror image")
  })
}

test "a name that matches nothing is quoted as it was measured" with scenarios {
  measured = """
    name,x,y,z,weight
    FLOORF_L,1418.1,299.9,379.8,1
    FLOORF_R,1382.0,1200.0,380.0,1
    FLOORR_L,3218.1,322.4,394.7,1
    FLOORR_R,3178.9,1321.5,395.4,1
    Tower-L,822.5,176.2,999.6,
    TOWER_R,778.4,1275.7,1000.3,
    RAIL_L,167.9,280.2,560.1,
    RAIL_R,133.8,1119.8,559.8,
    """
  with_tool(() => {
    expect gauge(measured, front_end)
      == failure(2, `ref.csv has no point named "Tower-L", but it was measured`)
  })
}

test "a capital outside A to Z isn't matched" with scenarios {
  intended = chart_of("floorF_L floorF_R floorR_L floorR_R rail_L").replace("rail_L", "Träger")
  measured = """
    name,x,y,z,weight
    FLOORF_L,1417.9,300.5,379.9,1
    FLOORF_R,1381.9,1199.4,379.9,1
    FLOORR_L,3218.8,322.5,395.3,1
    FLOORR_R,3178.6,1321.7,395.0,1
    TRÄGER,167.4,280.5,560.1,
    """
  with_tool(() => {
    expect gauge(measured, intended)
      == failure(2, `ref.csv has no point named "TRÄGER", but it was measured`)
  })
}

test "the help says how names are matched" with scenarios {
  with_tool(() => {
    expect run_command("--help").stdout.contains("whatever their capitals")
  })
}

// The tests from here on are of datums that could hide a bend.

test "a bent datum that the others can't check is named" with scenarios {
  intended = chart_of("fl fr rl rr hump tower_L")
  measured = """
    name,x,y,z,weight
    fl,0,-450,-40,1
    fr,0,450,0,1
    rl,1800,-500,0,1
    hump,900,0,5,1
    rr,1800,500,0,
    tower_L,-600,-550,620,
    """
  expect_report(measured, intended, expected: """
    Point    Datum weight      dx      dy      dz  Overall
    fl                  1   -0.43   -0.60   -0.02     0.74
    fr                  1   +0.19   +0.29   +0.39     0.52
    rl                  1   +0.03   -0.02   +0.36     0.37
    hump                1   +0.22   +0.33   -0.73     0.83
    rr                  -   -0.31   -0.98  -43.57    43.58
    tower_L             -  +15.08  +28.90  +57.48    66.08

    Gaps are in mm: measured minus reference, along the reference's axes.
    Fit: turned 2.85 degrees, then shifted (+0.34, +0.72, +20.16) mm.
    Largest gap: 66.08 mm, at tower_L.
    Warning: the datums could hide a bend at fl.
    Sound points would then look bent instead. Add more sound datums, spread widely.

    """)
}

fn hidden_bend_warning(names: Str) -> Text {
  """
    Warning: the datums could hide a bend at {names}.
    Sound points would then look bent instead. Add more sound datums, spread widely.

    """
}

test "the report names just the datums whose own rows could show under 5% of a bend" (seed: u64)
    with scenarios {
  var rng = random.new(seed), listed = List<Text>()
  points = frame_of_any_width(edit rng)
  datums = points.filter(point => point.weight is not none)
  positions = datums.map(datum => datum.reference)
  for i, datum in datums {
    if least_share_shown(positions, i) < 0.05 { listed.push(datum.name) }
  }

  expect datums.size > 3 or listed.size == 3
  with_tool(() => {
    printed = gauge(measured_file(points), reference_file(points))
    expect printed.exit_code == 0
    expect printed.stdout.count("hide a bend") == min(listed.size, 1)
    expect listed.is_empty() or printed.stdout.contains(hidden_bend_warning(listed.join(", ")))
  })
}

// The tests from here on are of mirror images that damage makes hard to judge.

test "a low subframe doesn't hide a backward axis" with scenarios {
  intended = chart_of("fl fr rl rr tower_L tower_R sub_L sub_R")
  measured = """
    name,x,y,z,weight
    fl,0,-450,0,1
    fr,0,450,0,1
    rl,1800,-500,0,1
    rr,1800,500,0,1
    tower_L,-600,-550,-620,
    tower_R,-600,550,-620,
    sub_L,-400,-380,50,
    sub_R,-400,380,50,
    """
  expect_report(measured, intended, expected: """
    Point    Datum weight    dx    dy        dz  Overall
    fl                  1  0.00  0.00      0.00     0.00
    fr                  1  0.00  0.00      0.00     0.00
    rl                  1  0.00  0.00      0.00     0.00
    rr                  1  0.00  0.00      0.00     0.00
    tower_L             -  0.00  0.00  -1240.00  1240.00
    tower_R             -  0.00  0.00  -1240.00  1240.00
    sub_L               -  0.00  0.00    -10.00    10.00
    sub_R               -  0.00  0.00    -10.00    10.00

    Gaps are in mm: measured minus reference, along the reference's axes.
    Fit: turned 0.00 degrees, then shifted (0.00, 0.00, 0.00) mm.
    Largest gap: 1240.00 mm, at tower_L.
    Warning: the datums can't rule out a mirror image, and one would explain some of these gaps.
    Check whether an axis was recorded backward, two axes were swapped, or left and right were.

    """)
}

test "a low subframe and a low datum don't hide a backward axis" with scenarios {
  intended = chart_of("fl fr rl rr hump tower_L tower_R pillar_L pillar_R sub_L")
  measured = """
    name,x,y,z,weight
    fl,0,-450,0,1
    fr,0,450,0,1
    rl,1800,-500,0,1
    rr,1800,500,0,1
    tower_L,-600,-550,-620,
    tower_R,-600,550,-620,
    sub_L,-400,-380,50,
    hump,900,0,5,1
    pillar_L,900,-700,-1000,
    pillar_R,900,700,-1000,
    """
  expect_report(measured, intended, expected: """
    Point     Datum weight    dx    dy        dz  Overall
    fl                   1  0.00  0.00      0.00     0.00
    fr                   1  0.00  0.00      0.00     0.00
    rl                   1  0.00  0.00      0.00     0.00
    rr                   1  0.00  0.00      0.00     0.00
    tower_L              -  0.00  0.00  -1240.00  1240.00
    tower_R              -  0.00  0.00  -1240.00  1240.00
    sub_L                -  0.00  0.00    -10.00    10.00
    hump                 1  0.00  0.00      0.00     0.00
    pillar_L             -  0.00  0.00  -2000.00  2000.00
    pillar_R             -  0.00  0.00  -2000.00  2000.00

    Gaps are in mm: measured minus reference, along the reference's axes.
    Fit: turned 0.00 degrees, then shifted (0.00, 0.00, 0.00) mm.
    Largest gap: 2000.00 mm, at pillar_L.
    Warning: the datums can't rule out a mirror image, and one would explain some of these gaps.
    Check whether an axis was recorded backward, two axes were swapped, or left and right were.

    """)
}

test "a low subframe that's properly recorded gets no mirror warning" with scenarios {
  intended = chart_of("fl fr rl rr tower_L tower_R sub_L sub_R")
  measured = """
    name,x,y,z,weight
    fl,0,-450,0,1
    fr,0,450,0,1
    rl,1800,-500,0,1
    rr,1800,500,0,1
    tower_L,-600,-550,620,
    tower_R,-600,550,620,
    sub_L,-400,-380,-50,
    sub_R,-400,380,-50,
    """
  expect_report(measured, intended, expected: """
    Point    Datum weight    dx    dy       dz  Overall
    fl                  1  0.00  0.00     0.00     0.00
    fr                  1  0.00  0.00     0.00     0.00
    rl                  1  0.00  0.00     0.00     0.00
    rr                  1  0.00  0.00     0.00     0.00
    tower_L             -  0.00  0.00     0.00     0.00
    tower_R             -  0.00  0.00     0.00     0.00
    sub_L               -  0.00  0.00  -110.00   110.00
    sub_R               -  0.00  0.00  -110.00   110.00

    Gaps are in mm: measured minus reference, along the reference's axes.
    Fit: turned 0.00 degrees, then shifted (0.00, 0.00, 0.00) mm.
    Largest gap: 110.00 mm, at sub_L.

    """)
}

test "a low subframe doesn't get a properly recorded frame refused" with scenarios {
  intended = chart_of("fl fr rl rr tower_L sub_L sub_R sub_M")
  measured = """
    name,x,y,z,weight
    fl,0,-450,0,1
    fr,0,450,0,1
    rl,1800,-500,0,1
    rr,1800,500,0,1
    tower_L,-595,-550,620,1
    sub_L,-400,-380,-50,
    sub_R,-400,380,-50,
    sub_M,-400,0,-50,
    """
  expected = """
    Point    Datum weight     dx    dy       dz  Overall
    fl                  1   0.00  0.00     0.00     0.00
    fr                  1   0.00  0.00     0.00     0.00
    rl                  1   0.00  0.00     0.00     0.00
    rr                  1   0.00  0.00     0.00     0.00
    tower_L             -  +5.00  0.00     0.00     5.00
    sub_L               -   0.00  0.00  -110.00   110.00
    sub_R               -   0.00  0.00  -110.00   110.00
    sub_M               -   0.00  0.00  -110.00   110.00

    Gaps are in mm: measured minus reference, along the reference's axes.
    Fit: turned 0.00 degrees, then shifted (0.00, 0.00, 0.00) mm.
    Largest gap: 110.00 mm, at sub_L.
    Datums: 4 of 5 agree within 1.50 mm. Set aside: tower_L.
    Warning: the datums can't rule out a mirror image, and one would explain some of these gaps.
    Check whether an axis was recorded backward, two axes were swapped, or left and right were.

    """
  expect_report(measured, intended, agree: "1.5", expected: expected)

  // It's the same with the tower's weight blanked by hand.
  choice = "Datums: 4 of 5 agree within 1.50 mm. Set aside: tower_L.\n"
  expect_report(measured.replace("620,1", "620,"), intended, expected: expected.replace(choice, ""))
}

test "--agree keeps a mirror warning that the kept datums wouldn't give" with scenarios {
  intended = chart_of("fr rl rr sub_L sub_R")
  measured = """
    name,x,y,z,weight
    fr,40,450,0,1
    rl,1800,-500,0,1
    rr,1800,500,0,1
    sub_L,-400,-380,-60,1
    sub_R,-400,380,-60,1
    """
  expect_report(measured, intended, agree: "1.5", expected: """
    Point  Datum weight      dx    dy      dz  Overall
    fr                -  +42.62  0.00  +95.93   104.97
    rl                1    0.00  0.00    0.00     0.00
    rr                1    0.00  0.00    0.00     0.00
    sub_L             1    0.00  0.00    0.00     0.00
    sub_R             1    0.00  0.00    0.00     0.00

    Gaps are in mm: measured minus reference, along the reference's axes.
    Fit: turned 3.12 degrees, then shifted (+2.68, 0.00, +98.11) mm.
    Largest gap: 104.97 mm, at fr.
    Datums: 4 of 5 agree within 1.50 mm. Set aside: fr.
    Warning: the datums can't rule out a mirror image, and one would explain some of these gaps.
    Check whether an axis was recorded backward, two axes were swapped, or left and right were.

    """)
}

test "with --agree, the mirror warning comes once and in its usual place" with scenarios {
  // With z backward, only three corners can agree. The top gets the warning either way.
  intended = "name,x,y,z\na,900,500,2\nb,900,-500,-2\nc,-900,-500,2\nd,-900,500,-2\ntop,0,0,600"
  corners = "name,x,y,z,weight\na,900,500,-2,1\nb,900,-500,2,1\nc,-900,-500,-2,1\nd,-900,500,2,1"
  with_tool(() => {
    measured = "{corners}\ntop,0,0,-600,"
    expect gauge(measured, intended).stdout.ends_with(mirror_warning)
    expect gauge(measured, intended, agree: "1.5").stdout
      .ends_with("would also work.\n{mirror_warning}{hidden_bend_warning("a, b, c")}")
  })
}

// The tests from here on are of quotation marks.

test "ditto marks that swallow a row exit with 2, in either file" with scenarios {
  intended = chart_of("fl fr rl rr tower_R sub_L sub_R")
  measured = """
    name,x,y,z,weight,note
    fl,0,-450,0,1,
    fr,0,450,0,1,
    rl,1800,-500,0,1,
    rr,1800,500,0,1,
    tower_R,-594,550,620,,bent
    sub_L,-393,-380,60,,"
    sub_R,-372,380,60,,"
    """
  message = "line 7: a quotation mark may have swallowed a row, since a cell holds a line break and three or more commas. Remove any stray marks, or put the note on one line"
  with_tool(() => {
    expect gauge(measured, intended) == failure(2, "shop.csv: {message}")
    expect gauge(measured.replace(`"`, ""), measured.replace(",1,", ",,"))
      == failure(2, "ref.csv: {message}")
  })
}

test "a note of several lines is accepted" with scenarios {
  intended = chart_of("fl fr rl rr tower_R sub_R")
  measured = """
    name,x,y,z,weight,note
    fl,0,-450,0,1,
    fr,0,450,0,1,
    rl,1800,-500,0,1,
    rr,1800,500,0,1,
    tower_R,-594,550,620,,"bent, torn,
    and rusty"
    sub_R,-372,380,60,,
    """
  expect_report(measured, intended, expected: """
    Point    Datum weight      dx    dy    dz  Overall
    fl                  1    0.00  0.00  0.00     0.00
    fr                  1    0.00  0.00  0.00     0.00
    rl                  1    0.00  0.00  0.00     0.00
    rr                  1    0.00  0.00  0.00     0.00
    tower_R             -   +6.00  0.00  0.00     6.00
    sub_R               -  +28.00  0.00  0.00    28.00

    Gaps are in mm: measured minus reference, along the reference's axes.
    Fit: turned 0.00 degrees, then shifted (0.00, 0.00, 0.00) mm.
    Largest gap: 28.00 mm, at sub_R.

    """)
}

// The tests from here on are of several subjects.

test "a spreadsheet's export is read, with a heading of several lines" with scenarios {
  intended = """
    name,x,y,z
    "fl",0,-450,0
    "fr",0,450,0
    "rl",1800,-500,0
    "rr",1800,500,0
    "tower, left",-600,-550,620
    """
  rows = """
    \u{feff}Weight,Z,"Note
    (optional)",Name,X,Y
    1,300,,"fl",550,200
    1,300,,"fr",-350,200
    ,,,,,
    2,300,,"rl",600,2000
    2,300,,"rr",-400,2000
    0,932,,"tower, left",654,-397

    """
  expect_report(rows.replace("\n", "\r\n"), intended, expected: """
    Point        Datum weight     dx     dy      dz  Overall
    fl                      1   0.00   0.00    0.00     0.00
    fr                      1   0.00   0.00    0.00     0.00
    rl                      2   0.00   0.00    0.00     0.00
    rr                      2   0.00   0.00    0.00     0.00
    tower, left             -  +3.00  -4.00  +12.00    13.00

    Gaps are in mm: measured minus reference, along the reference's axes.
    Fit: turned 90.00 degrees, then shifted (-200.00, +100.00, -300.00) mm.
    Largest gap: 13.00 mm, at tower, left.

    """)
}

test "A and a are different points, beside names that match in capitals" with scenarios {
  intended = """
    name,x,y,z
    fl,0,-450,0
    fr,0,450,0
    rl,1800,-500,0
    rr,1800,500,0
    A,-600,-550,620
    a,-600,550,620
    """
  measured = """
    name,x,y,z,weight
    FL,550,200,300,1
    FR,-350,200,300,1
    RL,600,2000,300,1
    RR,-400,2000,300,1
    a,-450,-394,912,
    A,650,-400,920,
    """
  expect_report(measured, intended, expected: """
    Point  Datum weight     dx    dy     dz  Overall
    fl                1   0.00  0.00   0.00     0.00
    fr                1   0.00  0.00   0.00     0.00
    rl                1   0.00  0.00   0.00     0.00
    rr                1   0.00  0.00   0.00     0.00
    a                 -  +6.00  0.00  -8.00    10.00
    A                 -   0.00  0.00   0.00     0.00

    Gaps are in mm: measured minus reference, along the reference's axes.
    Fit: turned 90.00 degrees, then shifted (-200.00, +100.00, -300.00) mm.
    Largest gap: 10.00 mm, at a.

    """)
}

test "a bend that shows at exactly 5% gets no warning, with --agree 1.005" with scenarios {
  intended = """
    name,x,y,z
    fl,0,-150,0
    fr,0,150,0
    rl,1800,-450,0
    rr,1800,450,0
    """
  measured = """
    name,x,y,z,weight
    fl,250,200,300,1
    fr,-50,200,300,1
    rl,550,2000,300,1
    rr,-350,2000,300,1
    """
  expect_report(measured, intended, agree: "1.005", expected: """
    Point  Datum weight    dx    dy    dz  Overall
    fl                1  0.00  0.00  0.00     0.00
    fr                1  0.00  0.00  0.00     0.00
    rl                1  0.00  0.00  0.00     0.00
    rr                1  0.00  0.00  0.00     0.00

    Gaps are in mm: measured minus reference, along the reference's axes.
    Fit: turned 90.00 degrees, then shifted (-200.00, +100.00, -300.00) mm.
    Largest gap: 0.00 mm, at fl.
    Datums: 4 of 4 agree within 1.01 mm.

    """)
}

test "a triangle that's just under 2% as high as it's long is refused" with scenarios {
  intended = """
    name,x,y,z
    a,0,0,0
    b,2000,0,0
    c,1000,39,0
    top,1000,0,600
    """
  measured = """
    name,x,y,z,weight
    a,100,200,300,1
    b,100,2200,300,1
    c,61,1200,300,1
    top,100,1200,900,
    """
  with_tool(() => {
    expect gauge(measured, intended) == failure(1, """
      the reference datums lie on or very near one line, so they can't fix the rotation about it.
      They stand about 19.50 mm from it, and over their length of 2000.00 mm they need 20.00 mm.
      Add a datum well to one side of that line.
      """)
  })
}

test "two datums are refused, though other points would fix the rotation" with scenarios {
  intended = chart_of("fl fr rl rr")
  measured = """
    name,x,y,z,weight
    fl,550,200,300,1
    fr,-350,200,300,1
    rl,600,2000,300,
    rr,-400,2000,300,
    """
  with_tool(() => {
    expect gauge(measured, intended) == failure(1, """
      the fit needs at least 3 datums, but the measured file has 2.
      Mark each datum with a number above 0 in that file's "weight" column.
      """)
  })
}

test "files that are given in the wrong order exit with 2" with scenarios {
  intended = chart_of("fl fr rl rr")
  measured = """
    name,x,y,z,weight
    fl,550,200,300,1
    fr,-350,200,300,1
    rl,600,2000,300,1
    rr,-400,2000,300,1
    """
  with_tool(() => {
    expect gauge(intended, measured) == failure(
      2,
      "ref.csv: line 2: weights belong in the measured file, which comes first on the command line",
    )
  })
}

test "if too few datums agree, the refusal doesn't mention a mirror image" with scenarios {
  intended = """
    name,x,y,z
    fl,0,-450,0
    fr,0,450,0
    rl,1800,-500,0
    rr,1800,500,0
    tower,-600,-550,620
    """
  measured = """
    name,x,y,z,weight
    fl,-10,-450,0,1
    fr,0,460,0,1
    rl,1800,-520,0,1
    rr,1815,500,0,1
    tower,-600,-550,-620,
    """
  expect_disagreement(measured, intended)

  // Without the option, there's a mirror warning.
  with_tool(() => {
    expect gauge(measured, intended).stdout.contains(mirror_warning)
  })
}
