// A slow model of which datums to keep, and frames to try it on. It's written from "Finding bent
// datums" in README.md, and not from the code.
import random
import vectors { vec3 }
import ../alignment
import ../fit { Datum }
import ../movement { Vector }
import ./samples { floor, random_pose, random_vector, random_weight, towers }
import ../survey { Point }

// `keeps` has an entry for each datum.
data Option { keeps: List<Bool>, worst: F64 }

// Returns whether each datum is kept, for each of the largest groups that agree, best first.
pub fn modeled_choices(datums: [Datum], tolerance: F64) -> List<List<Bool>> {
  var options = List<Option>()
  for keeps in every_choice(datums.size) {
    var group = List<Datum>()
    for i, datum in datums {
      if keeps[i] { group.push(datum) }
    }

    if group.size < 3 or 2 * group.size <= datums.size or cannot_fix_rotation(group) { continue }
    movement = fit.best(group).movement
    gaps = group.map(datum => (movement.apply(datum.measured) - datum.reference).length())
    worst = (gaps.max() else panic("a group has members")).round_to(2)
    if worst <= tolerance { options.push(Option { keeps, worst }) }
  }

  largest = options.map(option => option.keeps.count(kept => kept)).max() else return []
  options.retain(option => option.keeps.count(kept => kept) == largest)
  options.sort_with((a, b) => is_better(a, b))
  options.map(option => option.keeps)
}

fn every_choice(count: Int) -> List<List<Bool>> {
  if count == 0 { return [[]] }
  shorter = every_choice(count - 1)
  shorter.map(keeps => keeps + [false]) + shorter.map(keeps => keeps + [true])
}

fn cannot_fix_rotation(group: [Datum]) -> Bool {
  points = group.map(datum => Point {
    name: "",
    measured: datum.measured,
    reference: datum.reference,
    weight: datum.weight,
  })

  _ = alignment.align(points) catch refusal { return refusal is :near_line(_) | :no_single_fit }

  false
}

fn is_better(a: Option, b: Option) -> Bool {
  if a.worst != b.worst { return a.worst < b.worst }
  for i, kept in a.keeps {
    if kept != b.keeps[i] { return kept }
  }

  false
}

// With the first and third corners of the floor, these make four along one sill.
const sill: List<Vector> = [vec3(600.0, -467.0, 0.0), vec3(1200.0, -483.0, 0.0)]

// Returns three to seven datums, about a third of them bent. Half of the frames have no noise, so
// that groups tie.
pub fn crashed_datums(edit rng: random.Rng) -> List<Datum> {
  var places = floor + towers + sill
  rng.shuffle(edit places)
  (pose, noise) = (random_pose(edit rng), if rng.below(2) == 0 { 0.0 } else { 0.5 })
  places[..rng.between(3, 7)].map(reference => {
    bend = match rng.below(9) {
      0 => random_vector(edit rng, 30.0)
      1 => random_vector(edit rng, 3.0)
      2 => vec3(0.0, 0.0, 4.0)
      else => Vector.zero()
    }

    measured = pose.transform_point(reference + bend + random_vector(edit rng, noise))
    Datum { measured, reference, weight: random_weight(edit rng) }
  })
}

pub fn random_tolerance(edit rng: random.Rng) -> F64 {
  F64.from_decimal(rng.between(1, 20), rng.between(-2, -1))
}
