// The words and numbers that the technician reads.
import printf
import unicode
import ./agreement { Choice }
import ./alignment { Alignment, Refusal, Residual }
import ./line { Shape }

// In millimeters. It's the customary tolerance for a body's dimensions.
const datum_tolerance = 3.0

// A gap is in doubt if the fit magnifies errors in the datums more than this many times there.
const max_magnification = 3.0

// There's a `choice` only if the datums were asked to agree.
pub fn text(alignment: Alignment, unmeasured: [Text], choice: Choice? = none) -> Text {
  var rows: List<List<Text>> = [["Point", "Datum weight", "dx", "dy", "dz", "Overall"]]
  for residual in alignment.residuals { rows.push(cells(residual)) }

  var report = unicode.format_table(rows, [:left, :right, :right, :right, :right, :right]) + "\n"
  chosen = choice.map(made => choice_notes(made)) else []
  for note in notes(alignment, unmeasured) + chosen + warnings(alignment) {
    report.add("{printf.replace_control_chars(note)}\n")
  }

  report
}

fn cells(residual: Residual) -> List<Text> {
  Residual { point, gap, .. } = residual
  weight = point.weight.map(number => number.without_exponent()) else "-"
  [point.name, weight, signed(gap.x), signed(gap.y), signed(gap.z), fixed(overall(residual))]
}

fn notes(alignment: Alignment, unmeasured: [Text]) -> List<Text> {
  worst = largest(alignment.residuals)
  shift = alignment.movement.shift
  var lines: List<Text> = [
    "Gaps are in mm: measured minus reference, along the reference's axes.",
    "Fit: turned {fixed(alignment.movement.rotation.degrees())} degrees, then shifted ({signed(shift.x)}, {signed(shift.y)}, {signed(shift.z)}) mm.",
    "Largest gap: {fixed(overall(worst))} mm, at {worst.point.name}.",
  ]
  if not unmeasured.is_empty() { lines.push("Not measured: {unmeasured.join(", ")}.") }
  lines
}

fn choice_notes(choice: Choice) -> List<Text> {
  Choice { tolerance, datum_count, set_aside, rival } = choice
  kept_count = datum_count - set_aside.size
  var summary = "Datums: {kept_count} of {datum_count} agree within {fixed(tolerance)} mm."
  if not set_aside.is_empty() { summary.add(" Set aside: {set_aside.join(", ")}.") }
  names = rival else return [summary]
  [
    summary,
    "Warning: it's unclear which datums are bent. Setting aside {names.join(", ")} instead would also work.",
  ]
}

fn warnings(alignment: Alignment) -> List<Text> {
  var lines = List<Text>()
  datum = largest(alignment.residuals.filter(residual => residual.point.weight is not none))
  if overall(datum) > datum_tolerance {
    lines.push(
      "Warning: datum {datum.point.name} is {fixed(overall(datum))} mm off, so the fit may be skewed."
    )
    lines.push("Check the datums for damage or swapped names, and that both files are in mm.")
  }

  if alignment.may_be_mirrored {
    lines.push(
      "Warning: the datums can't rule out a mirror image, and one would explain some of these gaps."
    )
    lines.push(mirror_advice)
  }

  unchecked = alignment.residuals.filter(residual => residual.could_hide_bend)
  if not unchecked.is_empty() {
    names = unchecked.map(residual => residual.point.name)
    lines.push("Warning: the datums could hide a bend at {names.join(", ")}.")
    lines.push("Sound points would then look bent instead. Add more sound datums, spread widely.")
  }

  magnified = in_doubt(alignment.residuals)
  if not magnified.is_empty() {
    places =
      magnified.map(residual => "{residual.point.name} ({times(residual).to_fixed(1)} times)")
    lines.push("Warning: the datums magnify measuring errors at {places.join(", ")}.")
    lines.push(
      "Before trusting those gaps, add a sound datum near them, or well to one side of the others."
    )
  }

  lines
}

fn in_doubt(residuals: [Residual]) -> List<Residual> {
  claim identical(result, residuals.filter(residual => residual.magnification.round_to(1) > 3.0))

  residuals.filter(residual => times(residual) > max_magnification)
}

// These are rounded as they're shown, so that hidden digits don't break a tie or cause a warning.
fn overall(residual: Residual) -> F64 { alignment.overall(residual.gap) }

fn times(residual: Residual) -> F64 {
  // The rounding puts the limit at 3.05.
  claim if residual.magnification >= 3.051 { result > 3.0 }
  claim if residual.magnification <= 3.049 { result <= 3.0 }

  residual.magnification.round_to(1)
}

fn largest(residuals: [Residual]) -> Residual {
  residuals.max_by(residual => overall(residual)) else panic("an alignment has datums")
}

// Rounding first keeps a tiny negative number from showing as -0.00.
fn fixed(number: F64) -> Text { number.round_to(2).to_fixed(2) }

fn signed(number: F64) -> Text {
  if number.round_to(2) > 0.0 { "+{fixed(number)}" } else { fixed(number) }
}

const mirror_advice =
  "Check whether an axis was recorded backward, two axes were swapped, or left and right were."

// The first line says what's wrong, and the rest says what to do about it.
pub fn explain(refusal: Refusal) -> Text {
  match refusal {
    :too_few_datums(count) => """
      the fit needs at least 3 datums, but the measured file has {count}.
      Mark each datum with a number above 0 in that file's "weight" column.
      """
    :near_line(:by_position(kind, shape)) => """
      the {kind.name} datums lie on or very near one line, so they can't fix the rotation about it.
      {describe(shape)}
      Add a datum well to one side of that line.
      """
    :near_line(:by_weight(kind, shape)) => """
      the {kind.name} datums with the most weight lie very near one line, so they can't fix the rotation.
      {describe(shape)}
      Give more weight to a datum well to one side of that line.
      """
    :mirrored_datums(evidence) => """
      the measured datums are a mirror image of the reference, which no turn or shift can undo.
      The best fit leaves a datum {fixed(evidence.rigid)} mm off, but mirrored it's only {fixed(evidence.mirrored)} mm off.
      {mirror_advice}
      """
    :mirrored_points(count) => """
      the measurements are a mirror image of the reference, which no turn or shift can undo.
      The datums alone can't show that, but {count} points lie where their mirror images would.
      {mirror_advice}
      If the damage is real, add a sound datum well above or below the plane of the others.
      """
    :no_single_fit => """
      the datums fit many rotations equally well.
      Check that no names are swapped, and that two datums don't have nearly all of the weight.
      """
  }
}

pub fn explain_disagreement(tolerance: F64) -> Text {
  """
    too few datums agree within {fixed(tolerance)} mm.
    More than half of them have to, and at least three that can fix the rotation.
    Add sound datums, or allow more with a larger number after --agree.
    """
}

fn describe(shape: Shape) -> Text {
  "They stand about {fixed(shape.leverage)} mm from it, and over their length of {fixed(shape.length)} mm they need {fixed(shape.leverage_needed())} mm."
}
