// Datums that can't fix the rotation.
import server/scenarios
import ./frames { bent, chart_of }
import ./running { failure, gauge, with_tool }

test "a refusal explains itself, exits with 1 and prints no numbers" with scenarios {
  with_tool(() => {
    expect gauge(bent.replace(",0.5", ",")) == failure(1, """
      the fit needs at least 3 datums, but the measured file has 2.
      Mark each datum with a number above 0 in that file's "weight" column.
      """)
    expect gauge(bent.replace("600,2000", "100,204")) == failure(1, """
      the measured datums lie on or very near one line, so they can't fix the rotation about it.
      They stand about 2.00 mm from it, and over their length of 900.00 mm they need 9.00 mm.
      Add a datum well to one side of that line.
      """)
  })
}

test "two datums are refused, though other points would fix the rotation" with scenarios {
  intended = chart_of("fl fr rl rr")
  measured = """
    name,x,y,z,weight
    fl,550,200,300,1
    fr,-350,200,300,1
    rl,600,2000,300,
    rr,-400,2000,300,
    """
  with_tool(() => {
    expect gauge(measured, intended) == failure(1, """
      the fit needs at least 3 datums, but the measured file has 2.
      Mark each datum with a number above 0 in that file's "weight" column.
      """)
  })
}

test "a triangle that's just under 2% as high as it's long is refused" with scenarios {
  intended = """
    name,x,y,z
    a,0,0,0
    b,2000,0,0
    c,1000,39,0
    top,1000,0,600
    """
  measured = """
    name,x,y,z,weight
    a,100,200,300,1
    b,100,2200,300,1
    c,61,1200,300,1
    top,100,1200,900,
    """
  with_tool(() => {
    expect gauge(measured, intended) == failure(1, """
      the reference datums lie on or very near one line, so they can't fix the rotation about it.
      They stand about 19.50 mm from it, and over their length of 2000.00 mm they need 20.00 mm.
      Add a datum well to one side of that line.
      """)
  })
}

test "weights that can't fix the rotation are refused and explained" with scenarios {
  with_tool(() => {
    expect gauge(bent.replace(",0.5", ",1e-9").replace(",2\n", ",1e3\n")) == failure(1, """
      the datums fit many rotations equally well.
      Check that no names are swapped, and that two datums don't have nearly all of the weight.
      """)
    intended = "name,x,y,z\na,0,0,0\nb,2000,0,0\nc,1000,2,0\nd,1000,800,0"
    measured = "name,x,y,z,weight\na,0,0,0,1e9\nb,2000,0,0,1e9\nc,1000,2,0,1e9\nd,1000,800,0,1"
    expect gauge(measured, intended) == failure(1, """
      the reference datums with the most weight lie very near one line, so they can't fix the rotation.
      They stand about 1.00 mm from it, and over their length of 2000.00 mm they need 20.00 mm.
      Give more weight to a datum well to one side of that line.
      """)
  })
}
