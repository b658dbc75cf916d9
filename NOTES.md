# Notes

## Rules that must always hold

1. The fit never stretches or mirrors the frame. It only turns and shifts it, and no other turn and
   shift brings the datums closer, by their weighted squared distances.
2. Only datums influence the fit, so damage elsewhere shows at its full size.
3. Every point that I measured is reported, against the reference point that its name matches. No
   two are reported against the same one.
4. Names that differ in more than the capitals of A to Z, or the spaces around them, are never
   matched. A report is exactly what I'd get by retyping each measured name as that report spells it.
5. A stray quotation mark never silently costs me a row. The one exception is stray marks on every
   line of a file, its header included, which can read as a good file with a heading of several lines.
6. If my datums can't fix the rotation, as when they lie along one line, I get no numbers.
7. A clear mirror image is refused and explained, but good datums that share a plane are accepted.
8. If the plain fit's largest gap is over 200 mm, and over three times that of a unique mirrored fit,
   I get no report without the mirror warning. If the mirrored fit's is over 200 mm, and over three
   times the plain fit's, the frame isn't refused as a mirror image.
9. If my datums magnify measuring errors more than 3.0 times at a point that I measured, a warning
   names that point, and no other. It never changes a gap, a refusal or the exit code.
10. If a very small bend in a datum, in some direction, would show in its own row at under 5% of its
    size, a warning names that datum, and no other. That's judged from the datums' reference
    positions, as if their weights were equal.
11. With `--agree`, the datums that are kept agree within my number, and no larger group does. So if
    they all agree, none is set aside.
12. `--agree` never gives me numbers for files that are refused without it. Its report is exactly
    what I'd get by blanking the weights of the datums that it names as set aside, except that it has
    its own new lines, and keeps any mirror warning from the run without it. So rules 1, 2, 9 and 10
    are then about the kept datums.

## Other rules

### The files

- The files have to be UTF-8. Columns may be in any order and any case, and blank rows are ignored.
- A name may appear only once in each file.
- A weight above 0 in the reference is refused, which also catches files given in the wrong order.
- Coordinates may be from -1e9 to 1e9, and weights from 1e-9 to 1e9, so that the arithmetic stays
  accurate. Only a weight that's blank or written as zero means "not a datum". There's no limit on
  the number of points.
- Every cell is checked for a swallowed row, in the header too, before anything else about its row's
  cells. A CR by itself counts as a line break there.
- Names are matched once both files have been read, and the first row that can't be is reported. A
  name that could be several points exits with 2 even if other rows have taken all but one of them.

### Datums that can't fix the rotation

- Datums are very near a line if their leverage is under 1% of their length, or under 1 mm. Leverage
  is Σwd² / Σwd, where d is a datum's distance from a principal axis and w is its weight. They have
  to pass for each axis in both files, both with their weights and with equal ones.
- If two datums outweigh the rest by roughly 1e6 in a slim layout, or 1e10 in a wide one, rounding
  could decide the rotation about their line, and they're refused as having many equal fits.

### Mirror images

- If many mirrored fits are equally good, none of them counts as evidence. Otherwise the verdict is
  reached in three stages, and each can override those before it: a vote, then any decisive points,
  and finally the largest gaps.
- A point favors the plain fit or the mirrored one if the other leaves it over 5 mm off and over
  three times as far.
- **The vote** starts with the datums. They clearly favor a fit if one of them favors it, and it cuts
  their largest gap, or their weighted root mean square, to under a third of the other fit's. That
  settles the vote, and if it's the mirror, the frame is refused.
- If the datums clearly favor neither fit, the frame is refused if at least two points that favor
  the mirror are over 100 mm off, and they outnumber those against it by more than two to one.
  Otherwise a majority for the mirror gets a warning. So a shallow mirror image, with flat datums
  and no point over 50 mm off their plane, gets only a warning, however many points show it.
- Datums share a plane if their reference positions are all within 2.5 mm of the plane that fits
  them best with equal weights. Then they never clearly favor a fit, and only the other points are
  counted. A majority of all the points still gets a warning.
- **A point is decisive** if its say is over 100 mm, while each point that favors the other fit has
  at most 100 mm, and under a tenth as much. Its say is its gap after the fit that it doesn't favor.
  One decisive point that disagrees with the vote turns a refusal or silence into a warning. Two
  settle it, either way. Datums that share a plane take no part in this.
- **The largest gaps** of rule 8 are taken at any measured point, datum or not, before rounding.
- A refusal that other points cause says how many points favor the mirror, decisive or not. Datums
  that share a plane aren't counted.

### The report

- Rows are in the measured file's order, and the table is as wide as its longest name needs.
  Reference points that weren't measured are listed below it, and then comes the line that counts the
  datums that agree.
- Warnings end the report, in this order: that it's unclear which datums are bent, a datum that's far
  off, a mirror image, a hidden bend, and magnification. The exit code stays 0.
- The warnings, and the list of datums that were set aside, give names in the order of the rows.
- A datum that's over 3 mm off after the fit gets a warning, and the gaps are printed however badly
  it fits.
- A magnification is rounded to one decimal before it's compared with 3.0.
- A bend that shows within 1e-9 of 5% counts as showing exactly 5%, and gets no warning.

### With `--agree`

- The number has to be from 0.01 to 100 before it's rounded. A half rounds up, so 1.005 means 1.01.
- A mistake in a file is reported first, then having over 20 datums, and then any refusal that the
  files would get without the option, in the same words.
- A group whose fit isn't unique never agrees, even if by itself it would be refused as a mirror
  image first. Otherwise mirror images play no part in the choice. If the kept datums are refused as
  one, no other group is tried.
- The refusal that too few datums agree never mentions a mirror image, since it prints no gaps.
