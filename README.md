# frame-gauge

Shows where a vehicle's frame is bent. It finds the rotation and shift that best lay the measured
datums on their reference positions, by weighted least squares. Then it moves every measured point
that way, and prints how many millimeters each is off.

Build it with `stet build`, which writes tmp/main, or with `stet release -o out/frame-gauge`.

    $ tmp/main example/measured.csv example/reference.csv
    Point              Datum weight      dx      dy     dz  Overall
    floor front left              1   +0.19   -0.06  +0.10     0.22
    floor front right             1   -0.30   +0.19  -0.10     0.37
    floor rear left               2   +0.04   +0.07  -0.04     0.09
    floor rear right              2   +0.02   -0.13  +0.04     0.14
    tower left                    -   +0.31   +0.32  -0.31     0.54
    tower right                   -   +5.99   -3.35  +1.87     7.12
    rail end left                 -   +1.19   -7.36  +0.46     7.47
    rail end right                -  +24.02  -10.93  +8.37    27.68

    Gaps are in mm: measured minus reference, along the reference's axes.
    Fit: turned 3.44 degrees, then shifted (-1551.29, -808.37, -410.00) mm.
    Largest gap: 27.68 mm, at rail end right.

So the right rail's end is 24.02 mm too far along the reference's x axis.

## The files

Both are CSV in millimeters, with the columns `name`, `x`, `y` and `z`. The measured file comes
first, and also has `weight`:

    name,x,y,z,weight
    floor rear left,3326.8,508.9,409.9,2
    tower left,934.4,315.2,1029.7,

A weight above 0 makes the point a datum, and a larger one means more confidence. Leave it blank, or
write 0, for a point that may be damaged.

Other columns, such as notes, are ignored. Don't use `"` as a ditto mark there, since CSV reads all
that's between two of them as one cell. If a cell in either file holds a line break and three or more
commas, the run exits with 2. It gives the file and the line where that cell's row starts, and says
that a quotation mark may have swallowed a row. Other notes of several lines are accepted.

**Two slips can go unnoticed,** since they leave a file that looks good:

- A file that's cut short in its last number, so that `180` reads as `1`.
- A decimal comma that spills into the weight. A row that ends in `1029,7`, in place of `1029.7,`, is
  read as a datum of weight 7. Check the weights in the report.

## How names are matched

Every measured name has to match one in the reference. Capitals don't matter in either file, and nor
do spaces around a name, so `TOWER_L` matches `tower_L`. That covers just the letters A to Z:
`TOWER-L` doesn't match `tower_L`, and `TRÄGER` doesn't match `Träger`. The report spells each name
as the reference does.

A reference may have names that differ only in capitals, such as `A` and `a` for the two sides. They
are different points, and have to be spelled exactly. So `AB` exits with 2 if it could be `Ab` or
`aB`. **A measured `A` is always taken for the reference's `A`,** even if you measured `a`. If your
gauge writes only capitals, give such points names like `A_L` and `A_R`.

Two measured names that match the same point, such as `tower_L` and `TOWER_L`, also exit with 2.

## Finding bent datums

One bent datum skews every gap. If you aren't sure which are sound, add `--agree` with how closely
they must agree, from 0.01 to 100 mm. It's rounded to two decimals. There may be up to 20 datums.
Here both towers were marked as datums too:

    $ tmp/main --agree 1.5 example/six_datums.csv example/reference.csv
    Point              Datum weight      dx      dy     dz  Overall
    floor front left              1   +0.15   -0.14  +0.18     0.27
    floor front right             1   -0.37   +0.11  -0.01     0.39
    floor rear left               2    0.00   +0.05  -0.04     0.07
    floor rear right              2   -0.05   -0.14  +0.06     0.16
    tower left                    1   +0.30   +0.21  -0.20     0.42
    tower right                   -   +5.95   -3.46  +1.99     7.16
    rail end left                 -   +1.16   -7.49  +0.59     7.60
    rail end right                -  +23.96  -11.05  +8.51    27.72

    Gaps are in mm: measured minus reference, along the reference's axes.
    Fit: turned 3.44 degrees, then shifted (-1551.33, -808.50, -409.87) mm.
    Largest gap: 27.72 mm, at rail end right.
    Datums: 5 of 6 agree within 1.50 mm. Set aside: tower right.

The report is what you'd get by blanking the weights of the datums that were set aside, except
that it also keeps any mirror warning from the run without the option. A group of datums agrees if:

- It has at least three, and more than half of all the datums, by count and not by weight.
- By itself, it isn't near a line, and doesn't fit many rotations.
- After its own weighted fit, each member's Overall gap, as printed, is at most your number.

The largest group that agrees is kept. Among groups of that size, the best is the one whose worst
member has the smallest gap, and then the one that keeps the earliest row where they differ. If
there's more than one, the report names all that the second best would set aside:

    Warning: it's unclear which datums are bent. Setting aside floorF_R instead would also work.

If no group agrees, it prints no gaps and exits with 1. Add sound datums, or allow more. Whatever is
refused without the option is refused with it, and so are kept datums that show a mirror image.

**The measurements can't always show which datums are sound.** Bent datums that moved together can
outnumber the sound ones, and three datums can hardly check one another, so six or more are best.

## Hidden bends

The fit follows a bent datum, and only the other datums hold it back. If they lie near one line, it
can tilt about that line until the bent datum looks sound, and sound points look bent. So the report
names each datum where a very small bend, in some direction, would show in its own row at under 5% of
its size:

    Warning: the datums could hide a bend at fl.
    Sound points would then look bent instead. Add more sound datums, spread widely.

With three datums, that's always all three. With `--agree`, only the kept datums count. The warning
goes by the datums' reference positions, so it doesn't say whether one is bent. It also takes their
weights as equal, so **a datum that far outweighs the others can hide a bend with no warning.**

## Weak datums

Datums that are close together, or all along one side, hold the frame loosely. A small error in one
then swings the points that are far from them, and a sound point can look bent. If so, the report
ends with:

    Warning: the datums magnify measuring errors at tower_L (9.4 times), tower_R (17.3 times).
    Before trusting those gaps, add a sound datum near them, or well to one side of the others.

The figure is the point's magnification. At 17.3 times, datums that are typically measured 0.5 mm
from where they really are will typically move tower_R by about 8.7 mm in the report, with nothing
bent. Every measured point, datum or not, is listed if its figure is over 3.0. The gaps are printed
as usual, and the exit code is still 0.

To be exact, suppose that each coordinate of each datum has a very small, independent error of the
same typical size, whatever its weight. The magnification is the root mean square of the distance
that those errors move the point through the fit, divided by the root mean square of the length of
one datum's error. It's 0.5 at the center of four equal datums. It depends only on the reference and
the weights, so it doesn't say whether the point is bent, and it leaves out the point's own error.

## Refusals

It explains the problem on standard error, prints no gaps, and exits with 1 if:

- There are fewer than three datums.
- The datums lie on or very near one line. Three datums need a triangle about 2% as high as it's long.
- The data is clearly a mirror image, as when an axis was recorded backward.
- Many rotations fit equally well. Swapped names can cause that, but they usually only get a warning
  that a datum is far off.
- With `--agree`, too few datums agree.

A mistake in the command or a file exits with 2, and so does `--agree` with over 20 datums. A report
that couldn't be written exits with 101, or with 141 if its pipe was closed. NOTES.md has the exact
tolerances.

## Mirror images

Mirror images are judged by fitting the datums a second time, with an axis reversed. That's the
mirrored fit, and the usual one is the plain fit. A clear mirror image is refused, and a doubtful one
gets a warning:

    Warning: the datums can't rule out a mirror image, and one would explain some of these gaps.
    Check whether an axis was recorded backward, two axes were swapped, or left and right were.

Damage can push points to where their mirror images would be. So the last word goes to the largest
gap that each fit leaves at any measured point:

- If the plain fit's is over 200 mm, and over three times the mirrored fit's, a report always carries
  the warning. A mirrored fit that isn't unique is no evidence, though.
- If the mirrored fit's is over 200 mm, and over three times the plain fit's, a refusal as a mirror
  image becomes a report with the warning. Any other ground for refusal still applies.

**The files can't always settle a mirror image,** and those rules have limits:

- They do nothing if the wrong fit's largest gap is at most 200 mm, or at most three times the right
  fit's. Damage or a badly bent datum can then hide a backward axis, with no warning, or get a
  properly recorded frame refused. With floor datums and towers 620 mm above them, they stop helping
  once any point is bent by about 415 mm.
- Datums that share a plane, to within 2.5 mm, are accepted, but can't show a mirror image by
  themselves. If all that you measure is near that plane, a backward axis can go unnoticed, and show
  each dent the wrong way round. So measure some sound points well over 100 mm from it.
- Real damage of over 200 mm can get the warning, even if a sound datum speaks against it.

If a part that looks sound is reported far off, check your axes. If you doubt a datum, take its weight
off and run the command again. `--agree` won't do that for a frame that's refused.

## How sure it is

**Proved**

The proofs cover what happens between reading the files and writing the report. **That the files are
read correctly, and that each gap, warning and reason is printed correctly, is only tested.** So is
the arithmetic that the rules rely on: finding the best fit and the mirrored one, whether a fit is
unique, how near the datums are to a line or a plane, the magnification, and whether a datum could
hide a bend. The proofs are about runs that finish. None says that the program can't crash.

Names and gaps:

- Each measured point is paired with the reference point of exactly its name, or else with the only
  one whose name differs just in the capitals of A to Z. It takes the reference's spelling.
- Pairing fails just when a point has no such match, or two have the same one.
- The reference points that are left over are just the ones that count as not measured.
- Each measured point gets one gap: its position after the fit, minus its reference.

The fit:

- It never stretches or mirrors the frame. With coordinates up to 10 m and a shift up to 100 m,
  rounding changes the squared distance between two points by at most 0.001 mm².
- It's given every datum, with the positions and weight that were read.
- Only datums influence it. Bending, adding, dropping or reordering other points never changes the
  fit, or the gap at a point that you left alone, though it can get the frame refused.
- An accepted frame has at least three datums, which aren't near a line and have a unique fit. A
  frame is only refused on one of those grounds if it fails that check. NOTES.md says what's near.
- The warning about weak datums picks just the points whose magnification rounds to over 3.0, in the
  order of the rows. Each is taken at the point's reference position, from all of the datums.
- Every datum is checked for a hidden bend, at its reference position, and no other point is.

These rules limit false alarms about mirror images:

- A frame is only refused as a mirror image, or warned of one, if the mirrored fit would cut some
  gap of over 5 mm to under a third. So a frame with every point within 5 mm never is.
- If the datums share a plane, or are all within 5 mm, the frame is only refused as a mirror image
  if two other points are over 100 mm off.
- If every point is within 20 mm, and the mirrored fit would leave one that isn't a datum over
  200 mm off, the frame isn't refused as a mirror image. With two such points, it isn't warned of
  one either.
- If the mirrored fit's largest gap is over 200 mm, and over three times the plain fit's, the frame
  isn't refused as a mirror image. That a refusal which this lifts leaves a warning is only tested.
- If a refusal quotes a datum's two gaps, they do favor the mirror. If it gives a count, that's of
  every point that favors the mirror, apart from datums that share a plane.

These rules say when a mirror image is caught, provided that the mirrored fit is unique:

- The frame is refused if the mirrored fit puts every point within 5 mm, while the plain fit leaves
  two that aren't datums over 100 mm off.
- It's also refused if the mirrored fit puts every point within 20 mm, while the plain fit leaves
  two that aren't datums over 200 mm off. With just one, it gets at least a warning.
- If the datums don't share a plane, it's refused if the mirrored fit puts them all within 5 mm,
  while the plain fit leaves one over 15 mm off. The exception is when the mirrored fit leaves
  another point over 150 mm off, and over three times as far as the plain fit does. This proof
  assumes that each datum's gap could be worked out as a number.
- However bad the damage, it gets at least a warning if the plain fit's largest gap is over 200 mm,
  and over three times the mirrored fit's.

**Beyond those cases, catching a backward axis is only tested, and it can be missed.** "Mirror images"
above gives the limits.

With `--agree`:

- The kept datums agree within your number, and no larger group does. Too few are only said to agree
  if no group does. Which of the largest groups is best or second best is only tested, and so are
  reading your number and rounding it.
- The fit, the gaps, the magnifications and the datums that could hide a bend are just what you'd get
  by blanking the weights of the datums that are set aside. So the rules about the fit are then about
  the kept datums.
- A report has the mirror warning just if the run without the option has it, or the run with those
  weights blanked does. The limits on false warnings above apply to each of those runs by itself.
- Just the datums whose weights were blanked are listed as set aside, in the order of the rows.
- Over 20 datums are turned down before any refusal. With 20 or fewer, a frame that's refused
  without the option is refused with it, for the same reason.
- Any other refusal is because too few agree, or for a mirror image. That the kept datums really
  show that mirror image is only tested, so the limits on false refusals above aren't proved for it.

The command:

- Apart from the help, nothing goes to standard output unless the frame was accepted. A run that
  succeeds prints just that frame's report, and the two files are never mixed up.
- An accepted frame exits with 0 if its report could be written, whatever its warnings. Once the
  command line is accepted, no refusal or failure exits with 0. Which code it gets is only tested.

**Checked on every run:** the ranges of the numbers in the files, and that the four numbers which
the rotation is built from (its quaternion) have unit length. The rule that the fit never stretches
relies on that check.

**Only tested**

- That the fit is the best one. It's compared with known movements and with an independent search,
  and so are the reported gaps, with weights from 1e-9 to 1e9.
- That the magnification is right. It's compared with how far small errors move the real fit, and
  with answers worked out by hand for extreme weights.
- Which datums could hide a bend. That's compared with how much of a small bend the real fit shows,
  and with a layout that shows exactly 5%.
- That the order of the datums changes only the rounding.
- That datums scattered about a line are refused at any size, and that good datums are accepted,
  flat or not.
- Mirror images that are less plain than those above. Each tolerance in NOTES.md for them is tried
  from both sides.
- That a sound datum well off the plane of the others keeps real damage from being refused as a
  mirror image.
- Reading the files, dropping the spaces around a name, and which mistake is reported first.
- That stray quotation marks don't silently cost a row, so long as some line of the file has none.
- The report's text and warnings, the examples above, and scans of 200,000 points.
- The whole answer with `--agree`, against a slow model's choice of datums with their weights blanked
  by hand. Its longest search, of 20 datums among 1,000 other points, takes about a second.
