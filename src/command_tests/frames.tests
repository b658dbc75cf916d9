// The frames that several of these tests measure, and the files that hold them.
import random
import vectors { vec3 }
import ../survey { Point }
import ../testing/samples { random_pose, random_vector, random_weight, triangle }

pub const reference = """
  name,x,y,z
  front left,0,-450,0
  front right,0,450,0
  rear left,1800,-500,0
  tower left,-600,-550,620
  tower right,-600,550,620
  """

// The reference after a quarter turn and a shift, with the right tower bent by (3, -4, 12).
pub const bent = """
  name,x,y,z,weight
  front left,550,200,300,2
  front right,-350,200,300,2
  rear left,600,2000,300,0.5
  tower right,-446,-397,932,
  """

// The car that most tests measure. Its floor is given twice, and is flat under the short names.
const car = """
  floorF_L,0,-450,0
  floorF_R,0,450,0
  floorM_L,900,-520,-10
  floorM_R,900,520,-10
  floorR_L,1800,-500,15
  floorR_R,1800,500,15
  fl,0,-450,0
  fr,0,450,0
  rl,1800,-500,0
  rr,1800,500,0
  hump,900,0,5
  tower_L,-600,-550,620
  tower_R,-600,550,620
  pillar_L,900,-700,1000
  pillar_R,900,700,1000
  rail_L,-1250,-420,180
  rail_R,-1250,420,180
  shock_L,2300,-560,500
  sub_L,-400,-380,60
  sub_M,-400,0,60
  sub_R,-400,380,60
  """

// Returns a reference file with just those points of the car, in that order.
pub fn chart_of(names: Str) -> Text {
  var file = "name,x,y,z"
  for name in names.words() {
    rows = car.lines()
    row = rows.first_where(row => row.starts_with("{name},")) else panic("the car has that point")
    file.add("\n{row}")
  }

  file
}

// Returns datums that range from a slim strip to a wide spread, among damaged points near and far.
pub fn frame_of_any_width(edit rng: random.Rng) -> List<Point> {
  (width, scale) = (100.0 + 900.0 * rng.float(), F64.from_decimal(1, rng.between(-7, 7)))
  datums = triangle(2000.0, width)
    + List.filled_by(rng.below(4), _ => vec3(1000.0, 0.0, 0.0) + random_vector(edit rng, width))
  all = datums + List.filled_by(rng.below(9), _ => random_vector(edit rng, 2000.0))
  (on_chart, in_shop) = (random_pose(edit rng), random_pose(edit rng))
  var points = List.filled_by(all.size, i => {
    is_datum = i < datums.size
    gap = random_vector(edit rng, if is_datum { 1.0 } else { 40.0 })
    Point {
      name: "p{i}",
      measured: in_shop.transform_point(all[i] + gap),
      reference: on_chart.transform_point(all[i]),
      weight: if is_datum { scale * random_weight(edit rng) } else { none },
    }
  })

  rng.shuffle(edit points)
  points
}

// It's in another order, and has a far point that wasn't measured.
pub fn reference_file(points: [Point]) -> Text {
  var file = "name,x,y,z\nskipped,9e4,9e4,9e4\n"
  for Point { name, reference: at, .. } in points.reversed() {
    file.add("{name},{at.x},{at.y},{at.z}\n")
  }

  file
}

// The points that aren't datums, or are named in `blanked`, have `no_weight` in that column.
pub fn measured_file(points: [Point], blanked: [Text] = [], no_weight: Str = "") -> Text {
  var file = "name,x,y,z,weight\n"
  for Point { name, measured: at, weight, .. } in points {
    cell = if weight is some(number) and not blanked.has(name) { "{number}" } else { "{no_weight}" }
    file.add("{name},{at.x},{at.y},{at.z},{cell}\n")
  }

  file
}
