import vectors { vec3 }
import ./point_file { parse }

test "points are paired by name, whatever the order" {
  measured = parse("name,x,y,z,weight\nb,1,1,1,2\na,2,2,2,\n", :measured)
  reference = parse("name,x,y,z\na,3,3,3\nc,4,4,4\nb,5,5,5\n", :reference)
  expect pair(measured, reference) == Survey {
    points: [
      Point {
        name: "b",
        measured: vec3(1.0, 1.0, 1.0),
        reference: vec3(5.0, 5.0, 5.0),
        weight: 2.0,
      },
      Point {
        name: "a",
        measured: vec3(2.0, 2.0, 2.0),
        reference: vec3(3.0, 3.0, 3.0),
        weight: none,
      },
    ],
    unmeasured: ["c"],
  }
}

test "a measured point has to have a reference, in the same case" {
  measured = parse("name,x,y,z\nA,1,1,1\n", :measured)
  expect pair(measured, parse("name,x,y,z\na,1,1,1\n", :reference)) fails Unmatched { name: "A" }
}
