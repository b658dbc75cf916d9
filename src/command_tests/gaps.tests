// The table of gaps, the warning about a datum that's far off, and the order of the warnings.
import random
import server/scenarios { CommandResult, run_command }
import ../movement { Vector }
import ../survey { Point }
import ../testing/samples { floor, random_pose, random_vector, random_weight, towers }
import ./frames { bent, measured_file, reference_file }
import ./running { expect_report, gauge, three_datums_warning, with_tool }

test "reports each gap along the reference's axes" with scenarios {
  expected = """
    Point        Datum weight     dx     dy      dz  Overall
    front left              2   0.00   0.00    0.00     0.00
    front right             2   0.00   0.00    0.00     0.00
    rear left             0.5   0.00   0.00    0.00     0.00
    tower right             -  +3.00  -4.00  +12.00    13.00

    Gaps are in mm: measured minus reference, along the reference's axes.
    Fit: turned 90.00 degrees, then shifted (-200.00, +100.00, -300.00) mm.
    Largest gap: 13.00 mm, at tower right.
    Not measured: tower left.
    Warning: the datums could hide a bend at front left, front right, rear left.
    Sound points would then look bent instead. Add more sound datums, spread widely.

    """
  with_tool(() => {
    expect run_command("bent.csv ref.csv") == CommandResult { stdout: expected }
  })
}

// A point, and the gap that the report should give it.
data Planted { name: Text, reference: Vector, weight: F64?, gap: Vector }

// Datums that have swollen about their weighted center are fitted best by not moving them, so every
// gap is known without solving anything.
fn planted_frame(edit rng: random.Rng) -> List<Planted> {
  scale = F64.from_decimal(1, rng.between(-7, 7))
  datums = (floor + towers)[..rng.between(3, 6)].map(
    position => (position, scale * random_weight(edit rng))
  )
  var moment = Vector.zero(), total_weight = 0.0
  for (position, weight) in datums {
    moment += position * weight
    total_weight += weight
  }

  var points = List<Planted>()
  for (position, weight) in datums {
    gap = (position - moment / total_weight) * 0.001
    points.push(Planted { name: "p{points.size}", reference: position, weight, gap })
  }

  for _ in 0..rng.below(9) {
    (position, gap) = (random_vector(edit rng, 2000.0), random_vector(edit rng, 50.0))
    points.push(Planted { name: "p{points.size}", reference: position, weight: none, gap })
  }

  points
}

test "every point is printed once, in order, with its true gap" (seed: u64) with scenarios {
  var rng = random.new(seed), points = planted_frame(edit rng)
  rng.shuffle(edit points)
  pose = random_pose(edit rng)
  surveyed = points.map(point => Point {
    name: point.name,
    measured: pose.transform_point(point.reference + point.gap),
    reference: point.reference,
    weight: point.weight,
  })

  with_tool(() => {
    printed = gauge(measured_file(surveyed, no_weight: "0"), reference_file(surveyed))
    expect printed.exit_code == 0
    rows = printed.stdout.cut_text("\n\n").0.lines()[1..]
    expect rows.size == points.size
    for i, Planted { name, weight, gap, .. } in points {
      cells = rows[i].words().list()
      expect cells.size == 6 and cells[0] == name and cells[1].to_float() == weight
      for column, expected in [gap.x, gap.y, gap.z, gap.length()] {
        expect cells[2 + column].to_float() is some(shown) and shown.is_near(expected, 0.005001)
      }
    }
  })
}

test "a datum that's over 3 mm off gets a warning" with scenarios {
  // The front datums are too far apart, and share the excess.
  with_tool(() => {
    expect gauge(bent.replace("550,", "553,").replace("-350,", "-353,")).stdout
      .ends_with("Not measured: tower left.\n{three_datums_warning}")
    warned = gauge(bent.replace("550,", "553.1,").replace("-350,", "-353.1,"))
    expect warned.exit_code == 0 and warned.stdout.ends_with("""
      Warning: datum front left is 3.10 mm off, so the fit may be skewed.
      Check the datums for damage or swapped names, and that both files are in mm.
      {three_datums_warning}
      """)
  })
}

test "the magnification warning comes after those about a far datum and a mirror image"
    with scenarios {
  intended = """
    name,x,y,z
    a,100,100,0
    b,-100,100,0
    c,-100,-100,0
    d,100,-100,0
    top,0,0,200
    end,2000,0,0
    """
  measured = """
    name,x,y,z,weight
    a,103,103,0,1
    b,-100,100,0,1
    c,-103,-103,0,1
    d,100,-100,0,1
    top,0,0,-200,
    end,1950,0,0,
    """
  expect_report(measured, intended, expected: """
    Point  Datum weight      dx     dy       dz  Overall
    a                 1   +3.00  +3.00     0.00     4.24
    b                 1    0.00   0.00     0.00     0.00
    c                 1   -3.00  -3.00     0.00     4.24
    d                 1    0.00   0.00     0.00     0.00
    top               -    0.00   0.00  -400.00   400.00
    end               -  -50.00   0.00     0.00    50.00

    Gaps are in mm: measured minus reference, along the reference's axes.
    Fit: turned 0.00 degrees, then shifted (0.00, 0.00, 0.00) mm.
    Largest gap: 400.00 mm, at top.
    Warning: datum a is 4.24 mm off, so the fit may be skewed.
    Check the datums for damage or swapped names, and that both files are in mm.
    Warning: the datums can't rule out a mirror image, and one would explain some of these gaps.
    Check whether an axis was recorded backward, two axes were swapped, or left and right were.
    Warning: the datums magnify measuring errors at end (7.1 times).
    Before trusting those gaps, add a sound datum near them, or well to one side of the others.

    """)
}
