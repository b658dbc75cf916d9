// Reading the two files.
import server/scenarios
import ./frames { bent, chart_of }
import ./running { expect_report, failure, gauge, with_tool }

test "a spreadsheet's export is read, with a heading of several lines" with scenarios {
  intended = """
    name,x,y,z
    "fl",0,-450,0
    "fr",0,450,0
    "rl",1800,-500,0
    "rr",1800,500,0
    "tower, left",-600,-550,620
    """
  rows = """
    \u{feff}Weight,Z,"Note
    (optional)",Name,X,Y
    1,300,,"fl",550,200
    1,300,,"fr",-350,200
    ,,,,,
    2,300,,"rl",600,2000
    2,300,,"rr",-400,2000
    0,932,,"tower, left",654,-397

    """
  expect_report(rows.replace("\n", "\r\n"), intended, expected: """
    Point        Datum weight     dx     dy      dz  Overall
    fl                      1   0.00   0.00    0.00     0.00
    fr                      1   0.00   0.00    0.00     0.00
    rl                      2   0.00   0.00    0.00     0.00
    rr                      2   0.00   0.00    0.00     0.00
    tower, left             -  +3.00  -4.00  +12.00    13.00

    Gaps are in mm: measured minus reference, along the reference's axes.
    Fit: turned 90.00 degrees, then shifted (-200.00, +100.00, -300.00) mm.
    Largest gap: 13.00 mm, at tower, left.

    """)
}

test "each mistake in a file is explained, with its line" with scenarios {
  (good, bad, message) = each(
    (
      ",z,",
      ",h,",
      `line 1: there's no column "z". The first line has to name the columns, as in name,x,y,z`,
    ),
    ("rear left", "", "line 4: the point has no name"),
    ("rear left", "front left", `line 4: there's already a point named "front left"`),
    ("0.5", "0,5", "line 4: a row has a different number of cells than the header"),
    (
      "0.5",
      "-1",
      `line 4: the weight is "-1", but has to be blank, 0, or a number from 0.000000001 to 1000000000`,
    ),
  )
  with_tool(() => {
    expect gauge(bent.replace(good, bad)) == failure(2, "shop.csv: {message}")
  })
}

test "ditto marks that swallow a row exit with 2, in either file" with scenarios {
  intended = chart_of("fl fr rl rr tower_R sub_L sub_R")
  measured = """
    name,x,y,z,weight,note
    fl,0,-450,0,1,
    fr,0,450,0,1,
    rl,1800,-500,0,1,
    rr,1800,500,0,1,
    tower_R,-594,550,620,,bent
    sub_L,-393,-380,60,,"
    sub_R,-372,380,60,,"
    """
  message = "line 7: a quotation mark may have swallowed a row, since a cell holds a line break and three or more commas. Remove any stray marks, or put the note on one line"
  with_tool(() => {
    expect gauge(measured, intended) == failure(2, "shop.csv: {message}")
    expect gauge(measured.replace(`"`, ""), measured.replace(",1,", ",,"))
      == failure(2, "ref.csv: {message}")
  })
}

test "a note of several lines is accepted" with scenarios {
  intended = chart_of("fl fr rl rr tower_R sub_R")
  measured = """
    name,x,y,z,weight,note
    fl,0,-450,0,1,
    fr,0,450,0,1,
    rl,1800,-500,0,1,
    rr,1800,500,0,1,
    tower_R,-594,550,620,,"bent, torn,
    and rusty"
    sub_R,-372,380,60,,
    """
  expect_report(measured, intended, expected: """
    Point    Datum weight      dx    dy    dz  Overall
    fl                  1    0.00  0.00  0.00     0.00
    fr                  1    0.00  0.00  0.00     0.00
    rl                  1    0.00  0.00  0.00     0.00
    rr                  1    0.00  0.00  0.00     0.00
    tower_R             -   +6.00  0.00  0.00     6.00
    sub_R               -  +28.00  0.00  0.00    28.00

    Gaps are in mm: measured minus reference, along the reference's axes.
    Fit: turned 0.00 degrees, then shifted (0.00, 0.00, 0.00) mm.
    Largest gap: 28.00 mm, at sub_R.

    """)
}
