import random
import vectors { vec3 }
import ./point_file { Entry, parse }

test "points are paired by name, whatever the order" {
  measured = parse("name,x,y,z,weight\nb,1,1,1,2\na,2,2,2,\n", :measured)
  reference = parse("name,x,y,z\na,3,3,3\nc,4,4,4\nb,5,5,5\n", :reference)
  expect pair(measured, reference) == Survey {
    points: [
      Point {
        name: "b",
        measured: vec3(1.0, 1.0, 1.0),
        reference: vec3(5.0, 5.0, 5.0),
        weight: 2.0,
      },
      Point {
        name: "a",
        measured: vec3(2.0, 2.0, 2.0),
        reference: vec3(3.0, 3.0, 3.0),
        weight: none,
      },
    ],
    unmeasured: ["c"],
  }
}

// Each point's x is its row.
fn named(spellings: [Text]) -> Entries {
  var entries = Entries()
  for row, name in spellings {
    entries[name] = Entry { position: vec3(F64(row), 0.0, 0.0), weight: none }
  }

  entries
}

// Returns each point's name, with the row that its reference position came from.
fn matched(survey: Survey) -> List<(Text, F64)> {
  survey.points.map(point => (point.name, point.reference.x))
}

test "a name matches whatever its capitals, and takes the reference's spelling" {
  paired = pair(named(["RAIL_R", "tower_l"]), named(["TOWER_L", "sub", "rail_R"]))
  expect matched(paired) == [("rail_R", 2.0), ("TOWER_L", 0.0)] and paired.unmeasured == ["sub"]
}

test "a measured point has to have a reference" {
  expect pair(named(["A", "B"]), named(["a"])) fails :unmatched("B")
  expect pair(named(["A"]), named([])) fails :unmatched("A")
}

test "an exact spelling wins, so a chart can use A and a for its two sides" {
  chart = named(["A", "a", "b"])
  expect matched(pair(named(["a", "B", "A"]), chart)) == [("a", 1.0), ("b", 2.0), ("A", 0.0)]
  expect pair(named(["a"]), chart).unmeasured == ["A", "b"]
  expect pair(named(["A"]), chart).unmeasured == ["a", "b"]
}

test "a name that could be either of two isn't guessed, even if one is taken" {
  measured: List<Text> = each(["AB"], ["Ab", "AB"], ["AB", "aB"])
  expect pair(named(measured), named(["Ab", "c", "aB"])) fails :ambiguous("AB", ["Ab", "aB"])
}

test "a reference point can't be measured twice" {
  (first, second) = each(("ab", "AB"), ("AB", "ab"), ("Ab", "aB"))
  expect pair(named(["c", first, "d", second]), named(["ab", "c", "d"])) fails :measured_twice(
    first,
    second,
    "ab",
  )
}

// The slow model goes by "How names are matched" in README.md, and shares nothing with the code.
fn modeled_capitals(name: Str) -> List<Char> {
  (small, capitals) =
    ("abcdefghijklmnopqrstuvwxyz".char_list(), "ABCDEFGHIJKLMNOPQRSTUVWXYZ".char_list())
  name.char_list().map(c => small.find(c).map(at => capitals[at]) else c)
}

// Returns the measured names as they'd have to be retyped.
fn modeled_spellings(measured: [Text], chart: [Text]) -> List<Text> {
  var retyped = List<Text>()
  for name in measured {
    candidates = chart.filter(other => {
      if chart.has(name) {
        other == name
      } else {
        modeled_capitals(other) == modeled_capitals(name)
      }
    })

    if candidates.is_empty() { fail Problem.unmatched(name) }
    [spelling] = candidates else fail Problem.ambiguous(name, candidates)
    if retyped.find(spelling) is some(row) {
      fail Problem.measured_twice(measured[row], name, spelling)
    }

    retyped.push(spelling)
  }

  retyped
}

fn confusable_names(edit rng: random.Rng, most: Int) -> List<Text> {
  var all: List<Text> = ["ab", "Ab", "aB", "AB", "a", "A", "z[", "Z[", "z\{", "äz", "äZ", "Äz"]
  rng.shuffle(edit all)
  all[..rng.between(0, most)]
}

test "the answer is what retyping the names by a slow model gives" (seed: u64) {
  var rng = random.new(seed)
  (measured, chart) = (confusable_names(edit rng, 5), confusable_names(edit rng, 12))
  retyped = modeled_spellings(measured, chart) catch expected {
    _ = pair(named(measured), named(chart)) catch problem {
      expect problem == expected
      return
    }

    panic("the model refuses these names")
  }

  paired = pair(named(measured), named(chart))
  expect paired == pair(named(retyped), named(chart))
  expect paired.points.map(point => point.name) == retyped
  expect paired.unmeasured == chart.filter(name => not retyped.has(name))
}
