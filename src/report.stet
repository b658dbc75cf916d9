// The words and numbers that the technician reads.
import printf
import unicode
import ./alignment { Alignment, Refusal, Residual }
import ./line { Shape }

pub fn text(alignment: Alignment, unmeasured: [Text]) -> Text {
  var rows: List<List<Text>> = [["Point", "Datum weight", "dx", "dy", "dz", "Overall"]]
  for residual in alignment.residuals { rows.push(cells(residual)) }

  var report = unicode.format_table(rows, [:left, :right, :right, :right, :right, :right]) + "\n"
  for note in notes(alignment, unmeasured) { report.add("{printf.replace_control_chars(note)}\n") }
  report
}

fn cells(residual: Residual) -> List<Text> {
  Residual { point, gap } = residual
  weight = point.weight.map(number => number.without_exponent()) else "-"
  [point.name, weight, signed(gap.x), signed(gap.y), signed(gap.z), fixed(gap.length())]
}

fn notes(alignment: Alignment, unmeasured: [Text]) -> List<Text> {
  worst = alignment.residuals.max_by(residual => residual.gap.length().round_to(2))
    else panic("an alignment has datums")
  shift = alignment.movement.shift
  var lines: List<Text> = [
    "Gaps are in mm: measured minus reference, along the reference's axes.",
    "Fit: turned {fixed(alignment.movement.rotation.degrees())} degrees, then shifted ({signed(shift.x)}, {signed(shift.y)}, {signed(shift.z)}) mm.",
    "Largest gap: {fixed(worst.gap.length())} mm, at {worst.point.name}.",
  ]
  if not unmeasured.is_empty() { lines.push("Not measured: {unmeasured.join(", ")}.") }
  if alignment.may_be_mirrored {
    lines.push(
      "Warning: the datums can't rule out a mirror image, and one would explain some of these gaps."
    )
    lines.push(mirror_advice)
  }

  lines
}

// Rounding first keeps a tiny negative number from showing as -0.00.
fn fixed(number: F64) -> Text { number.round_to(2).to_fixed(2) }

fn signed(number: F64) -> Text {
  if number.round_to(2) > 0.0 { "+{fixed(number)}" } else { fixed(number) }
}

const mirror_advice =
  "Check whether an axis was recorded backward, two axes were swapped, or left and right were."

// The first line says what's wrong, and the rest says what to do about it.
pub fn explain(refusal: Refusal) -> Text {
  match refusal {
    :too_few_datums(count) => """
      the fit needs at least 3 datums, but the measured file has {count}.
      Mark each datum with a number above 0 in that file's "weight" column.
      """
    :near_line(kind, shape) => """
      the {kind.name} datums lie on or very near one line, so they can't fix the rotation about it.
      {describe(shape)}
      Add a datum well to one side of that line.
      """
    :weighted_onto_line(kind, shape) => """
      the {kind.name} datums with the most weight lie very near one line, so they can't fix the rotation.
      {describe(shape)}
      Give more weight to a datum well to one side of that line.
      """
    :mirrored_datums(evidence) => """
      the measured datums are a mirror image of the reference, which no turn or shift can undo.
      The best fit leaves a datum {fixed(evidence.rigid)} mm off, but mirrored they're all within {fixed(evidence.mirrored)} mm.
      {mirror_advice}
      """
    :mirrored_points(count) => """
      the measurements are a mirror image of the reference, which no turn or shift can undo.
      The datums alone can't show that, but {count} points lie where their mirror images would.
      {mirror_advice}
      If the damage is real, add a sound datum well above or below the plane of the others.
      """
    :no_single_fit => """
      the datums fit many rotations equally well.
      Check that no names are swapped, and that two datums don't have nearly all of the weight.
      """
  }
}

fn describe(shape: Shape) -> Text {
  "They stand about {fixed(shape.leverage)} mm from it, and over their length of {fixed(shape.length)} mm they need {fixed(shape.leverage_needed())} mm."
}
