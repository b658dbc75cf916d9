// The words and numbers that the technician reads.
import printf
import unicode
import ./agreement { Choice }
import ./alignment { Alignment, Refusal, Residual, overall }
import ./line { Shape }

// In millimeters. It's the customary tolerance for a body's dimensions.
const datum_tolerance = 3.0

// A gap is in doubt if the fit magnifies errors in the datums more than this many times there.
const max_magnification = 3.0

// There's a `choice` only if the datums were asked to agree.
pub fn text(alignment: Alignment, unmeasured: [Text], choice: Choice? = none) -> Text {
  var rows: List<List<Text>> = [["Point", "Datum weight", "dx", "dy", "dz", "Overall"]]
  for residual in alignment.residuals { rows.push(cells(residual)) }

  var report = unicode.format_table(rows, [:left, :right, :right, :right, :right, :right]) + "\n"
  for note in notes(alignment, unmeasured, choice) + warnings(alignment, choice) {
    report.add("{printf.replace_control_chars(note)}\n")
  }

  report
}

fn cells(residual: Residual) -> List<Text> {
  Residual { point, gap, .. } = residual
  weight = point.weight.map(number => number.without_exponent()) else "-"
  [point.name, weight, signed(gap.x), signed(gap.y), signed(gap.z), fixed(overall(gap))]
}

fn notes(alignment: Alignment, unmeasured: [Text], choice: Choice?) -> List<Text> {
  worst = largest(alignment.residuals)
  shift = alignment.movement.shift
  var lines: List<Text> = [
    "Gaps are in mm: measured minus reference, along the reference's axes.",
    "Fit: turned {fixed(alignment.movement.rotation.degrees())} degrees, then shifted ({signed(shift.x)}, {signed(shift.y)}, {signed(shift.z)}) mm.",
    "Largest gap: {fixed(overall(worst.gap))} mm, at {worst.point.name}.",
  ]
  if not unmeasured.is_empty() { lines.push("Not measured: {unmeasured.join(", ")}.") }
  if choice is some(made) { lines.push(choice_note(made)) }
  lines
}

fn choice_note(choice: Choice) -> Text {
  Choice { tolerance, datum_count, set_aside, .. } = choice
  kept_count = datum_count - set_aside.size
  var note = "Datums: {kept_count} of {datum_count} agree within {fixed(tolerance)} mm."
  if not set_aside.is_empty() { note.add(" Set aside: {set_aside.join(", ")}.") }
  note
}

// These are all of the warnings, in the order that they're printed. Each gives its lines, if any.
fn warnings(alignment: Alignment, choice: Choice?) -> List<Text> {
  unclear_choice_warning(choice)
    + far_datum_warning(alignment.residuals)
    + mirror_warning(alignment)
    + hidden_bend_warning(alignment.residuals)
    + magnification_warning(alignment.residuals)
}

fn unclear_choice_warning(choice: Choice?) -> List<Text> {
  names = choice?.rival else return []
  [
    "Warning: it's unclear which datums are bent. Setting aside {names.join(", ")} instead would also work.",
  ]
}

fn far_datum_warning(residuals: [Residual]) -> List<Text> {
  worst = largest(residuals.filter(residual => residual.point.weight is not none))
  if not (overall(worst.gap) > datum_tolerance) { return [] }
  [
    "Warning: datum {worst.point.name} is {fixed(overall(worst.gap))} mm off, so the fit may be skewed.",
    "Check the datums for damage or swapped names, and that both files are in mm.",
  ]
}

fn mirror_warning(alignment: Alignment) -> List<Text> {
  if not alignment.may_be_mirrored { return [] }
  [
    "Warning: the datums can't rule out a mirror image, and one would explain some of these gaps.",
    mirror_advice,
  ]
}

fn hidden_bend_warning(residuals: [Residual]) -> List<Text> {
  could_hide = residuals.filter(residual => residual.could_hide_bend)
  if could_hide.is_empty() { return [] }
  names = could_hide.map(residual => residual.point.name)
  [
    "Warning: the datums could hide a bend at {names.join(", ")}.",
    "Sound points would then look bent instead. Add more sound datums, spread widely.",
  ]
}

fn magnification_warning(residuals: [Residual]) -> List<Text> {
  places = over_max_magnification(residuals)
    .map(residual => "{residual.point.name} ({shown_magnification(residual).to_fixed(1)} times)")
  if places.is_empty() { return [] }
  [
    "Warning: the datums magnify measuring errors at {places.join(", ")}.",
    "Before trusting those gaps, add a sound datum near them, or well to one side of the others.",
  ]
}

fn over_max_magnification(residuals: [Residual]) -> List<Residual> {
  claim identical(result, residuals.filter(residual => residual.magnification.round_to(1) > 3.0))

  residuals.filter(residual => shown_magnification(residual) > max_magnification)
}

// It's rounded as it's shown, so that hidden digits don't cause a warning.
fn shown_magnification(residual: Residual) -> F64 {
  // The rounding puts the limit at 3.05.
  claim if residual.magnification >= 3.051 { result > 3.0 }
  claim if residual.magnification <= 3.049 { result <= 3.0 }

  residual.magnification.round_to(1)
}

fn largest(residuals: [Residual]) -> Residual {
  residuals.max_by(residual => overall(residual.gap)) else panic("an alignment has datums")
}

// Rounding first keeps a tiny negative number from showing as -0.00.
fn fixed(number: F64) -> Text { number.round_to(2).to_fixed(2) }

fn signed(number: F64) -> Text {
  if number.round_to(2) > 0.0 { "+{fixed(number)}" } else { fixed(number) }
}

const mirror_advice =
  "Check whether an axis was recorded backward, two axes were swapped, or left and right were."

// The first line says what's wrong, and the rest says what to do about it.
pub fn explain(refusal: Refusal) -> Text {
  match refusal {
    :too_few_datums(count) => """
      the fit needs at least 3 datums, but the measured file has {count}.
      Mark each datum with a number above 0 in that file's "weight" column.
      """
    :near_line(:by_position(kind, shape)) => """
      the {kind.name} datums lie on or very near one line, so they can't fix the rotation about it.
      {describe(shape)}
      Add a datum well to one side of that line.
      """
    :near_line(:by_weight(kind, shape)) => """
      the {kind.name} datums with the most weight lie very near one line, so they can't fix the rotation.
      {describe(shape)}
      Give more weight to a datum well to one side of that line.
      """
    :mirrored_datums(evidence) => """
      the measured datums are a mirror image of the reference, which no turn or shift can undo.
      The best fit leaves a datum {fixed(evidence.plain)} mm off, but mirrored it's only {fixed(evidence.mirrored)} mm off.
      {mirror_advice}
      """
    :mirrored_points(count) => """
      the measurements are a mirror image of the reference, which no turn or shift can undo.
      The datums alone can't show that, but {count} points lie where their mirror images would.
      {mirror_advice}
      If the damage is real, add a sound datum well above or below the plane of the others.
      """
    :no_single_fit => """
      the datums fit many rotations equally well.
      Check that no names are swapped, and that two datums don't have nearly all of the weight.
      """
  }
}

pub fn explain_disagreement(tolerance: F64) -> Text {
  """
    too few datums agree within {fixed(tolerance)} mm.
    More than half of them have to, and at least three that can fix the rotation.
    Add sound datums, or allow more with a larger number after --agree.
    """
}

fn describe(shape: Shape) -> Text {
  "They stand about {fixed(shape.leverage)} mm from it, and over their length of {fixed(shape.length)} mm they need {fixed(shape.leverage_needed())} mm."
}
