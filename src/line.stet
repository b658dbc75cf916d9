// Says whether datums lie too near one line to fix the rotation about it.
import ./cloud { Cloud }
import ./fit { Datum }
import ./geometry { principal_directions, with_equal_weights }
import ./movement { Vector }
import ./point_file { Kind }

// The datums in one of the files are near a line, even with equal weights or else with their own.
pub type Problem = by_position(Kind, Shape) | by_weight(Kind, Shape)

// The datums have to stand clear of every line in both files, both with and without their weights.
pub fn problem_with(datums: [Datum]) -> Problem? {
  require not datums.is_empty()

  claim (result is none) == are_clear_of_lines(datums)

  unweighted = with_equal_weights(datums)
  if near_line(unweighted) is some((kind, shape)) { return :by_position(kind, shape) }
  if near_line(datums) is some((kind, shape)) { return :by_weight(kind, shape) }
  none
}

fn near_line(datums: [Datum]) -> (Kind, Shape)? {
  claim (result is none) == are_clear_in_both_files(datums)

  reference = shape_of(fit.reference_cloud(datums))
  if reference.is_near_line() { return (:reference, reference) }
  measured = shape_of(fit.measured_cloud(datums))
  if measured.is_near_line() { return (:measured, measured) }
  none
}

// `length` is the distance from one end of the datums to the other. `leverage` is how far they
// stand from the line about which they hold the frame least firmly: errors of 1 mm in the datums
// can turn the fit about that line by 1 / leverage radians.
pub data Shape { length: F64, leverage: F64 }

// A hundredth of the length, but no less than a shop's gauge can tell from zero.
pub fn Shape.leverage_needed(self) -> F64 { max(@length / 100.0, 1.0) }

pub fn Shape.is_near_line(self) -> Bool { not (@leverage >= @leverage_needed()) }

pub fn shape_of(cloud: Cloud) -> Shape {
  var leverage = F64.infinity()
  for direction in principal_directions(cloud) {
    leverage = min(leverage, leverage_about(cloud, direction))
  }

  one_end = farthest_from(cloud, Vector.zero())
  Shape { length: (farthest_from(cloud, one_end) - one_end).length(), leverage }
}

// Returns the mean distance from an axis through the center, where each member counts by the torque
// that it can exert. Unlike in a plain mean, members on the axis don't dilute those that are off
// it.
fn leverage_about(cloud: Cloud, axis: Vector) -> F64 {
  var stiffness = 0.0, torque = 0.0
  for member in cloud.members {
    distance = member.position.cross(axis).length()
    torque += member.weight * distance
    stiffness += member.weight * distance * distance
  }

  if torque == 0.0 { 0.0 } else { stiffness / torque }
}

fn farthest_from(cloud: Cloud, start: Vector) -> Vector {
  farthest = cloud.members.max_by(member => (member.position - start).length_squared())
    else panic("a cloud has a member")
  farthest.position
}

// The rule as NOTES.md gives it. Only claims use these, so that a slip in the check is caught.
pub fn are_clear_of_lines(datums: [Datum]) -> Bool {
  are_clear_in_both_files(with_equal_weights(datums)) and are_clear_in_both_files(datums)
}

fn are_clear_in_both_files(datums: [Datum]) -> Bool {
  stands_clear(shape_of(fit.reference_cloud(datums)))
    and stands_clear(shape_of(fit.measured_cloud(datums)))
}

fn stands_clear(shape: Shape) -> Bool {
  shape.leverage >= 1.0 and shape.leverage >= shape.length / 100.0
}
