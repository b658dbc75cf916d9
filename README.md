# frame-gauge

frame-gauge shows a collision repair technician where a vehicle's frame is bent. You give it the
points that you measured in the shop, and a reference that says where they should be. It prints how
many millimeters each point is off.

The vehicle can sit anywhere on your gauge, so the two sets of points have to be lined up first. For
that, you mark at least three points as *datums*, which are landmarks that you trust to be undamaged.
The program turns and shifts your measurements until the datums lie as close as they can to their
reference positions. That movement is the *fit*, and the distance that's then left at a point is its
*gap*. The fit never stretches the frame and follows only the datums, so damage elsewhere shows at
its full size.

## Checking a frame

Build the program with `stet build`, which writes tmp/main, or with
`stet release -o out/frame-gauge`. Then give it the measured file and the reference file, in that
order. In this example, the four corners of the floor are the datums:

    $ tmp/main example/measured.csv example/reference.csv
    Point              Datum weight      dx      dy     dz  Overall
    floor front left              1   +0.19   -0.06  +0.10     0.22
    floor front right             1   -0.30   +0.19  -0.10     0.37
    floor rear left               2   +0.04   +0.07  -0.04     0.09
    floor rear right              2   +0.02   -0.13  +0.04     0.14
    tower left                    -   +0.31   +0.32  -0.31     0.54
    tower right                   -   +5.99   -3.35  +1.87     7.12
    rail end left                 -   +1.19   -7.36  +0.46     7.47
    rail end right                -  +24.02  -10.93  +8.37    27.68

    Gaps are in mm: measured minus reference, along the reference's axes.
    Fit: turned 3.44 degrees, then shifted (-1551.29, -808.37, -410.00) mm.
    Largest gap: 27.68 mm, at rail end right.

So the right rail's end is 24.02 mm too far along the reference's x axis.

Choose sound datums that are spread widely. Read any warnings at the end of the report before you
trust its gaps. If the data can't give a sound answer, the program refuses it and says why. The
sections below explain the warnings and the refusals.

## The files

Both files are CSV in millimeters, with the columns `name`, `x`, `y` and `z`. The measured file also
has `weight`:

    name,x,y,z,weight
    floor rear left,3326.8,508.9,409.9,2
    tower left,934.4,315.2,1029.7,

A weight above 0 makes the point a datum, and a larger one means more confidence. The fit makes the
weighted sum of the datums' squared gaps as small as it can be. Leave the weight blank, or write 0,
for a point that may be damaged.

Other columns, such as notes, are ignored. Don't use `"` as a ditto mark there, since CSV reads all
that's between two of them as one cell. If a cell in either file holds a line break and three or more
commas, the run exits with 2. It gives the file and the line where that cell's row starts, and says
that a quotation mark may have swallowed a row. Other notes of several lines are accepted.

**Three slips can go unnoticed,** since they leave a file that looks good:

- A file can be cut short in its last number, so that `180` reads as `1`.
- A decimal comma can spill into the weight. A row that ends in `1029,7`, in place of `1029.7,`, is
  read as a datum of weight 7. Check the weights in the report.
- Stray quotation marks on every line, the header included, can cost you rows. They can join the
  lines in pairs, which reads as a file with a heading of several lines, more columns and fewer rows.
  Check that the report has all of your points.

## How names are matched

Every measured name has to match one in the reference. Capitals don't matter in either file, and nor
do spaces around a name, so `TOWER_L` matches `tower_L`. That covers just the letters A to Z:
`TOWER-L` doesn't match `tower_L`, and `TRÄGER` doesn't match `Träger`. The report spells each name
as the reference does.

A reference may have names that differ only in capitals, such as `A` and `a` for the two sides. They
are different points, and have to be spelled exactly. So `AB` exits with 2 if it could be `Ab` or
`aB`. **A measured `A` is always taken for the reference's `A`,** even if you measured `a`. If your
gauge writes only capitals, give such points names like `A_L` and `A_R`.

Two measured names that match the same point, such as `tower_L` and `TOWER_L`, also exit with 2.

## Finding bent datums

One bent datum skews every gap. If you aren't sure which are sound, add `--agree` with how closely
they must agree, from 0.01 to 100 mm. It's rounded to two decimals. There may be up to 20 datums.
Here both towers were marked as datums too:

    $ tmp/main --agree 1.5 example/six_datums.csv example/reference.csv
    Point              Datum weight      dx      dy     dz  Overall
    floor front left              1   +0.15   -0.14  +0.18     0.27
    floor front right             1   -0.37   +0.11  -0.01     0.39
    floor rear left               2    0.00   +0.05  -0.04     0.07
    floor rear right              2   -0.05   -0.14  +0.06     0.16
    tower left                    1   +0.30   +0.21  -0.20     0.42
    tower right                   -   +5.95   -3.46  +1.99     7.16
    rail end left                 -   +1.16   -7.49  +0.59     7.60
    rail end right                -  +23.96  -11.05  +8.51    27.72

    Gaps are in mm: measured minus reference, along the reference's axes.
    Fit: turned 3.44 degrees, then shifted (-1551.33, -808.50, -409.87) mm.
    Largest gap: 27.72 mm, at rail end right.
    Datums: 5 of 6 agree within 1.50 mm. Set aside: tower right.

The report is what you'd get by blanking the weights of the datums that were set aside, except
that it also keeps any mirror warning from the run without the option. A group of datums agrees if:

- It has at least three, and more than half of all the datums, by count and not by weight.
- By itself, it isn't near a line, and doesn't fit many rotations.
- After its own weighted fit, each member's Overall gap, as printed, is at most your number.

The largest group that agrees is kept. Among groups of that size, the best is the one whose worst
member has the smallest gap, and then the one that keeps the earliest row where they differ. If
there's more than one, the report names all that the second best would set aside:

    Warning: it's unclear which datums are bent. Setting aside floorF_R instead would also work.

If no group agrees, it prints no gaps and exits with 1. Add sound datums, or allow more. Whatever is
refused without the option is refused with it, and so are kept datums that show a mirror image.

**The measurements can't always show which datums are sound.** Bent datums that moved together can
outnumber the sound ones, and three datums can hardly check one another, so six or more are best.

## Hidden bends

The fit follows a bent datum, and only the other datums hold it back. If they lie near one line, it
can tilt about that line until the bent datum looks sound, and sound points look bent. So the report
names each datum where a very small bend, in some direction, would show in its own row at under 5% of
its size:

    Warning: the datums could hide a bend at fl.
    Sound points would then look bent instead. Add more sound datums, spread widely.

With three datums, that's always all three. With `--agree`, only the kept datums count. The warning
goes by the datums' reference positions, so it doesn't say whether one is bent. It also takes their
weights as equal, so **a datum that far outweighs the others can hide a bend with no warning.**

## Weak datums

Datums that are close together, or all along one side, hold the frame loosely. A small error in one
then swings the points that are far from them, and a sound point can look bent. If so, the report
ends with:

    Warning: the datums magnify measuring errors at tower_L (9.4 times), tower_R (17.3 times).
    Before trusting those gaps, add a sound datum near them, or well to one side of the others.

The figure is the point's magnification. At 17.3 times, datums that are typically measured 0.5 mm
from where they really are will typically move tower_R by about 8.7 mm in the report, with nothing
bent. Every measured point, datum or not, is listed if its figure is over 3.0. The gaps are printed
as usual, and the exit code is still 0.

To be exact, suppose that each coordinate of each datum has a very small, independent error of the
same typical size, whatever its weight. The magnification is the root mean square of the distance
that those errors move the point through the fit, divided by the root mean square of the length of
one datum's error. It's 0.5 at the center of four equal datums. It depends only on the reference and
the weights, so it doesn't say whether the point is bent, and it leaves out the point's own error.

## Refusals

The program explains the problem on standard error, prints no gaps, and exits with 1 if:

- There are fewer than three datums.
- The datums lie on or very near one line. Three datums need a triangle about 2% as high as it's long.
- The data is clearly a mirror image, as when an axis was recorded backward.
- Many rotations fit equally well. Swapped names can cause that, but they usually only get a warning
  that a datum is far off.
- With `--agree`, too few datums agree.

A mistake in the command or a file exits with 2, and so does `--agree` with over 20 datums. A report
that couldn't be written exits with 101, or with 141 if its pipe was closed. NOTES.md has the exact
tolerances.

## Mirror images

Mirror images are judged by fitting the datums a second time, with an axis reversed. That's the
mirrored fit, and the usual one is the plain fit. A clear mirror image is refused, and a doubtful one
gets a warning:

    Warning: the datums can't rule out a mirror image, and one would explain some of these gaps.
    Check whether an axis was recorded backward, two axes were swapped, or left and right were.

Damage can push points to where their mirror images would be. So the last word goes to the largest
gap that each fit leaves at any measured point:

- If the plain fit's is over 200 mm, and over three times the mirrored fit's, a report always carries
  the warning. A mirrored fit that isn't unique is no evidence, though.
- If the mirrored fit's is over 200 mm, and over three times the plain fit's, a refusal as a mirror
  image becomes a report with the warning. Any other ground for refusal still applies.

**The files can't always settle a mirror image,** and those rules have limits:

- They do nothing if the wrong fit's largest gap is at most 200 mm, or at most three times the right
  fit's. Damage or a badly bent datum can then hide a backward axis, with no warning, or get a
  properly recorded frame refused. With floor datums and towers 620 mm above them, they stop helping
  once any point is bent by about 415 mm.
- Datums that share a plane, to within 2.5 mm, are accepted, but can't show a mirror image by
  themselves. If all that you measure is near that plane, a backward axis can go unnoticed, and show
  each dent the wrong way round. So measure some sound points well over 100 mm from it.
- Real damage of over 200 mm can get the warning, even if a sound datum speaks against it.

If a part that looks sound is reported far off, check your axes. If you doubt a datum, take its weight
off and run the command again. `--agree` won't do that for a frame that's refused.

## How sure it is

The proofs cover what happens between reading the files and writing the report, in runs that finish.
None says that the program can't crash. They take the arithmetic as given, and that is only tested.

**These rules are proved:**

- Each measured point is paired with the reference point of exactly its name, or else with the only
  one that differs just in the capitals of A to Z. Pairing fails just when a point has no match, or
  two have the same one. The reference points that are left over count as not measured.
- Each measured point gets one gap, which is its position after the fit minus its reference.
- The fit never stretches or mirrors the frame. With coordinates up to 10 m and a shift up to 100 m,
  rounding changes a squared distance by at most 0.001 mm². This relies on a check, made on every
  run, that the rotation's quaternion has unit length. The files' number ranges are checked on every
  run too.
- The fit gets every datum as it was read. Other points never change it, or another point's gap,
  though they can get the frame refused.
- An accepted frame has at least three datums, which aren't near a line and have a unique fit. No
  frame is refused on one of those grounds unless it fails that check.
- Every datum, and no other point, is checked for a hidden bend. The warning about weak datums picks
  just the points whose magnification rounds to over 3.0.
- A mirror refusal or warning takes a gap of over 5 mm that the mirrored fit cuts to under a third.
  If the datums share a plane or are all within 5 mm, a mirror refusal also takes two other points
  over 100 mm off.
- A mirror image is refused if a unique mirrored fit puts every point within 5 mm, while the plain
  fit leaves two that aren't datums over 100 mm off. The same goes for 20 mm and 200 mm, where one
  such point gets at least a warning.
- It's also refused if the datums don't share a plane, and a unique mirrored fit puts them within
  5 mm while the plain fit leaves one over 15 mm off. This assumes that their gaps could be worked
  out as numbers, and that mirroring leaves no point over 150 mm off and over three times as far.
- If every point is within 20 mm, and the mirrored fit would leave one that isn't a datum over
  200 mm off, there's no mirror refusal. With two such points, there's no mirror warning either.
- The two rules about the largest gaps in "Mirror images" hold, but it's only tested that a lifted
  refusal leaves a warning.
- With `--agree`, the kept datums agree and no larger group does, and too few are only said to agree
  if no group does. An accepted frame gets the answer that blanking the weights of the datums that
  are set aside gives, plus any mirror warning from the run without the option. The limits on false
  warnings apply to each of those two runs by itself. Over 20 datums are turned down first, and
  otherwise a refusal without the option stands. The only other refusals are that too few agree, or
  for a mirror image.
- Apart from the help, standard output gets only an accepted frame's report, and the two files are
  never mixed up. Once the command line is accepted, a run exits with 0 just if it wrote that
  report.

**The rest is only tested:**

- Tests check the arithmetic: that the fit and the mirrored fit are the best ones and whether
  they're unique, how near the datums are to a line or a plane, the magnification, and which datums
  could hide a bend. They use known answers, an independent search and slow models, with weights
  from 1e-9 to 1e9, and check that the order of the datums changes only the rounding.
- Tests check reading the files, dropping the spaces around a name, and which mistake is reported
  first. They show that stray quotation marks don't silently cost a row, if some line has none.
- Tests check how each gap, warning and reason is printed, and which exit code a failure gets.
- **Beyond the proved cases, catching a backward axis is only tested, and it can be missed.**
  "Mirror images" gives the limits. That good datums are accepted, flat or not, is only tested too,
  and so is that a sound datum well off the plane keeps real damage from being refused as a mirror
  image.
- With `--agree`, tests check reading and rounding your number, and which of the largest groups is
  best or second best. That kept datums which are refused really show a mirror image is only tested,
  so the limits on false refusals aren't proved for them.
- Tests run the examples above, scans of 200,000 points, and the longest search that `--agree`
  allows. That search, of 20 datums among 1,000 other points, takes about a second.
