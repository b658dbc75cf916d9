// How these tests run the command, and what several of them expect it to print.
import server/scenarios { CommandResult, run_command, write_file }
import ../main
import ./frames { bent, reference }

// The scene starts with the files bent.csv and ref.csv.
pub fn with_tool(scene: fn()) {
  main.with_files([("bent.csv", bent), ("ref.csv", reference)], scene)
}

// Runs the tool on the two files. `agree` is what's typed after --agree, if that option is given.
pub fn gauge(measured: Str, intended: Str = reference, agree: Str? = none) -> CommandResult {
  write_file("shop.csv", measured)
  write_file("ref.csv", intended)
  option = if agree is some(number) { "--agree {number} " } else { "" }
  run_command("{option}shop.csv ref.csv")
}

pub fn expect_report(measured: Str, intended: Str, agree: Str? = none, expected: Str) {
  with_tool(() => {
    expect gauge(measured, intended, agree) == CommandResult { stdout: expected }
  })
}

pub fn failure(exit_code: u8, message: Str) -> CommandResult {
  CommandResult { exit_code, stderr: "frame-gauge: {message}\n" }
}

pub fn expect_disagreement(measured: Str, intended: Str) {
  with_tool(() => {
    expect gauge(measured, intended, agree: "1.5") == failure(1, """
      too few datums agree within 1.50 mm.
      More than half of them have to, and at least three that can fix the rotation.
      Add sound datums, or allow more with a larger number after --agree.
      """)
  })
}

pub const mirror_warning = """
  Warning: the datums can't rule out a mirror image, and one would explain some of these gaps.
  Check whether an axis was recorded backward, two axes were swapped, or left and right were.

  """

pub fn hidden_bend_warning(names: Str) -> Text {
  """
    Warning: the datums could hide a bend at {names}.
    Sound points would then look bent instead. Add more sound datums, spread widely.

    """
}

// Any three datums get this, so it ends each report on the frame `bent`.
pub const three_datums_warning = hidden_bend_warning("front left, front right, rear left")
