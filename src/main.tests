// These tests run the real main on a simulated machine.
import server/scenarios { CommandResult, run_command, start_command, write_file }

const reference = """
  name,x,y,z
  front left,0,-450,0
  front right,0,450,0
  rear left,1800,-500,0
  tower left,-600,-550,620
  tower right,-600,550,620
  """

// The reference after a quarter turn and a shift, with the right tower bent by (3, -4, 12).
const bent = """
  name,x,y,z,weight
  front left,550,200,300,2
  front right,-350,200,300,2
  rear left,600,2000,300,0.5
  tower right,-446,-397,932,
  """

fn with_tool(scene: fn()) {
  scenarios.run(main, autostart: false, files: [("bent.csv", bent), ("ref.csv", reference)], scene)
}

fn gauge(measured: Str) -> CommandResult {
  write_file("shop.csv", measured)
  run_command("shop.csv ref.csv")
}

fn failure(exit_code: u8, message: Str) -> CommandResult {
  CommandResult { exit_code, stderr: "frame-gauge: {message}\n" }
}

test "reports each gap along the reference's axes" with scenarios {
  expected = """
    Point        Datum weight     dx     dy      dz  Overall
    front left              2   0.00   0.00    0.00     0.00
    front right             2   0.00   0.00    0.00     0.00
    rear left             0.5   0.00   0.00    0.00     0.00
    tower right             -  +3.00  -4.00  +12.00    13.00

    Gaps are in mm: measured minus reference, along the reference's axes.
    Fit: turned 90.00 degrees, then shifted (-200.00, +100.00, -300.00) mm.
    Largest gap: 13.00 mm, at tower right.
    Not measured: tower left.

    """
  with_tool(() => {
    expect run_command("bent.csv ref.csv") == CommandResult { stdout: expected }
  })
}

const readme: [u8] = embed "../README.md"
const example = embed "../example/"

test "the example prints just the report that README.md shows" with scenarios {
  // The command and its report make up one indented block.
  (_, some(rest)) = readme.utf8_lossy().cut_text("\n    $ tmp/main ") else panic("it has a command")
  lines = rest.lines()
  end = 1
    + (lines[1..].find_where(line => not line.is_empty() and not line.starts_with("    "))
      else panic("some words follow the report"))
  shown = lines[1..end].map(line => line.trim_prefix("    ")).join("\n")

  with_tool(() => {
    for (name, bytes) in example { write_file("example/{name}", bytes) }
    expect run_command(lines[0]) == CommandResult { stdout: shown }
  })
}

test "a datum that's over 3 mm off gets a warning" with scenarios {
  // The front datums are too far apart, and share the excess.
  with_tool(() => {
    expect not gauge(bent.replace("550,", "553,").replace("-350,", "-353,")).stdout
      .contains("Warning")
    warned = gauge(bent.replace("550,", "553.1,").replace("-350,", "-353.1,"))
    expect warned.exit_code == 0 and warned.stdout.ends_with("""
      Warning: datum front left is 3.10 mm off, so the fit may be skewed.
      Check the datums for damage or swapped names, and that both files are in mm.

      """)
  })
}

test "a refusal explains itself, exits with 1 and prints no numbers" with scenarios {
  with_tool(() => {
    expect gauge(bent.replace(",0.5", ",")) == failure(1, """
      the fit needs at least 3 datums, but the measured file has 2.
      Mark each datum with a number above 0 in that file's "weight" column.
      """)
    expect gauge(bent.replace("600,2000", "100,204")) == failure(1, """
      the measured datums lie on or very near one line, so they can't fix the rotation about it.
      They stand about 2.00 mm from it, and over their length of 900.00 mm they need 9.00 mm.
      Add a datum well to one side of that line.
      """)
  })
}

test "a mirror image is refused and explained" with scenarios {
  backward = """
    name,x,y,z,weight
    front left,0,-450,0,1
    front right,0,450,0,1
    rear left,1800,-500,0,1
    tower left,-600,-550,-620,1
    """
  with_tool(() => {
    expect gauge(backward) == failure(1, """
      the measured datums are a mirror image of the reference, which no turn or shift can undo.
      The best fit leaves a datum 533.80 mm off, but mirrored they're all within 0.00 mm.
      Check whether an axis was recorded backward, two axes were swapped, or left and right were.
      """)
  })
}

test "with flat datums, one mirrored point gets a warning and two get a refusal" with scenarios {
  backward = bent.replace("932", "-320")
  with_tool(() => {
    warned = gauge(backward)
    expect warned.exit_code == 0 and warned.stdout.ends_with("""
      Warning: the datums can't rule out a mirror image, and one would explain some of these gaps.
      Check whether an axis was recorded backward, two axes were swapped, or left and right were.

      """)
    expect gauge("{backward}\ntower left,650,-400,-320,") == failure(1, """
      the measurements are a mirror image of the reference, which no turn or shift can undo.
      The datums alone can't show that, but 2 points lie where their mirror images would.
      Check whether an axis was recorded backward, two axes were swapped, or left and right were.
      If the damage is real, add a sound datum well above or below the plane of the others.
      """)
  })
}

test "a mistake in the command or a file exits with 2" with scenarios {
  with_tool(() => {
    expect run_command("bent.csv").exit_code == 2
    expect run_command("gone.csv ref.csv") == failure(2, "gone.csv: no such file or folder")
    expect run_command("ref.csv bent.csv") == failure(
      2,
      "bent.csv: line 2: weights belong in the measured file, which comes first on the command line",
    )
    expect gauge(bent.replace("932", "9x2")) == failure(
      2,
      `shop.csv: line 5: z is "9x2", but has to be a number of millimeters from -1000000000 to 1000000000`,
    )
    expect gauge(bent.replace("tower", "towel"))
      == failure(2, `ref.csv has no point named "towel right", but it was measured`)
  })
}

test "a name can't send control codes to the terminal" with scenarios {
  with_tool(() => {
    hostile = bent.replace("tower", "\u{1b}[8m")
    expect not gauge(hostile).stderr.contains("\u{1b}")
    write_file("ref.csv", reference.replace("tower", "\u{1b}[8m"))
    printed = gauge(hostile).stdout
    expect printed.contains("13.00") and not printed.contains("\u{1b}")
  })
}

test "the help describes the files" with scenarios {
  with_tool(() => { expect run_command("--help").stdout.contains("name,x,y,z") })
}

test "a reader that goes away ends the tool with 141" with scenarios {
  with_tool(() => {
    process = start_command("bent.csv ref.csv")
    process.close_output()
    expect process.wait_for_exit(1m) == 141
  })
}
