// Says whether a datum could be bent without its own row showing it.
//
// The fit shifts and turns to follow a bent datum, and only the rest of the bend shows as its gap.
// If the other datums lie near a line, it can turn about that line and follow nearly all the way.
import ./eigen
import ./fit { Datum }
import ./movement { Vector }
import ./wobble { Axis, principal_axes, turn_under, unit_errors }

// A bend is hidden if less than this share of it shows.
const min_share_shown = 0.05

// Some plain layouts show exactly that share, and rounding mustn't take them under it.
const rounding = 1e-9

// How firmly the datums would hold the frame if their weights were equal.
pub type Hold { center: Vector, datum_count: Size, axes: List<Axis> }

// The datums have to be clear of any line. Only their reference positions are used.
pub fn hold_of(datums: [Datum]) -> Hold {
  cloud = fit.reference_cloud(datums.map(datum => Datum { ..datum, weight: 1.0 }))
  Hold { center: cloud.center, datum_count: datums.size, axes: principal_axes(cloud) }
}

// `reference` is the position of one of the datums.
pub fn Hold.could_hide_bend_at(self, reference: Vector) -> Bool {
  offset = reference - @center

  // Row i is how far the fit's turn follows a bend of 1 along axis i.
  var followed = [[0.0; 3]; 3]
  for i, bend in unit_errors {
    Vector { x, y, z } = turn_under(offset.cross(bend), @axes).cross(offset)
    followed[i] = [x, y, z]
  }

  // The shift follows the same share of every bend, which leaves this much for the turn.
  allowed = 1.0 - 1.0 / F64(@datum_count) - min_share_shown + rounding

  // The largest eigenvalue is the most that the turn follows in any direction. It's at most the
  // trace, which is quicker to find, and clears all but a few datums in any scan.
  followed[0][0] + followed[1][1] + followed[2][2] > allowed
    and eigen.of_symmetric(followed)[0].value > allowed
}
