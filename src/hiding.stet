// Says whether a datum could be bent without its own row showing it.
//
// The fit shifts and turns to follow a bent datum, and only the rest of the bend shows as its gap.
// If the other datums lie near a line, it can turn about that line and follow nearly all the way.
import ./fit { Datum }
import ./geometry { Axis, principal_axes, turn_under, unit_vectors, with_equal_weights }
import ./movement { Vector }

// A bend is hidden if less than this share of it shows.
const min_share_shown = 0.05

// Some plain layouts show exactly that share, and rounding mustn't take them under it.
const rounding = 1e-9

// How firmly the datums would hold the frame if their weights were equal.
pub type Hold { center: Vector, datum_count: Size, axes: List<Axis> }

// The datums have to be clear of any line. Only their reference positions are used.
pub fn hold_of(datums: [Datum]) -> Hold {
  cloud = fit.reference_cloud(with_equal_weights(datums))
  Hold { center: cloud.center, datum_count: datums.size, axes: principal_axes(cloud) }
}

// `reference` is the position of one of the datums.
pub fn Hold.could_hide_bend_at(self, reference: Vector) -> Bool {
  offset = reference - @center

  // Row i is the gap that a bend of 1 along axis i leaves, less the share that has to show.
  var to_spare = [Vector.zero(); 3]
  for i, bend in unit_vectors {
    shift = bend / F64(@datum_count)
    turn = turn_under(offset.cross(bend), @axes)
    gap = bend - shift - turn.cross(offset)
    to_spare[i] = gap - bend * (min_share_shown - rounding)
  }

  not is_positive_definite(to_spare)  // Then some direction has none to spare.
}

// Says whether every eigenvalue of a symmetric matrix is above zero, by Sylvester's criterion.
fn is_positive_definite(rows: [Vector; 3]) -> Bool {
  [x, y, z] = rows
  x.x > 0.0 and x.cross(y).z > 0.0 and x.cross(y).dot(z) > 0.0
}
