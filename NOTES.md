# Notes

## Open questions about the spec

- If too few datums agree, should `--agree` mention a mirror warning that the run without it gives?
  The ticket says that the option never hides one, but its rule is about reports. That run prints no
  gaps, so its words are unchanged.
- Should a line break in a column's heading be refused? Stray quotation marks on every line of a file,
  its header too, can join the lines in pairs with under three commas between the marks. That reads as
  a good file with more columns and fewer rows. It's accepted, like other cells of several lines, and
  it's the one exception to rule 17.

## Rules that must always hold

1. The fit never stretches or mirrors the frame. It only turns and shifts it.
2. Only datums influence the fit, so damage elsewhere shows at its full size.
3. No other turn and shift brings the datums closer, by their weighted squared distances.
4. Every point that I measured is reported, against the reference point that its name matches. No
   two are reported against the same one.
5. If my datums can't fix the rotation, as when they lie along one line, I get no numbers.
6. A clear mirror image is refused and explained, but good datums that share a plane are accepted.
7. If my datums magnify measuring errors more than 3.0 times at a point that I measured, the report
   names that point, and it names no other in that warning.
8. That warning never changes a gap, a refusal or the exit code.
9. With `--agree`, the datums that are kept agree within my number, and no larger group does. So if
   they all agree, none is set aside.
10. Apart from its new lines, and the mirror warning of rule 11, a report with `--agree` is exactly
    what I'd get by blanking the weights of the datums that it names as set aside. So rules 2, 3, 7
    and 14 are then about the kept datums.
11. `--agree` never gives me numbers for files that are refused without it, and never hides a mirror
    warning: its report carries one if the run without it does.
12. A report is exactly what I'd get by retyping each measured name as that report spells it.
13. Names that differ in more than their capitals, or the spaces around them, are never matched.
    Only A to Z count as capitals.
14. If a very small bend in a datum, in some direction, would show in its own row at under 5% of its
    size, the report names that datum, and it names no other in that warning. That's judged from the
    datums' reference positions, as if their weights were equal.
15. If the plain fit's largest gap is over 200 mm, and over three times that of a unique mirrored fit,
    I get no report without the mirror warning.
16. If the mirrored fit's largest gap is over 200 mm, and over three times the plain fit's, the frame
    isn't refused as a mirror image.
17. A stray quotation mark never silently costs me a row.

## Other rules

- A name may appear once in each file. Within a file, names that differ in their capitals are
  different points, since body charts often use `A` and `a` for the two sides. That gets no warning.
- A measured name matches the reference name that's spelled exactly like it, or else the only one
  that differs from it just in capitals. If there are several of those, the run exits with 2, even
  if other rows have taken all but one.
- Two measured names that match the same reference point exit with 2, even if one is exact.
- Names are matched once both files have been read, and the first row that can't be is reported.
- Columns may be in any order and any case. Other columns and blank rows are ignored. The files have
  to be UTF-8.
- Every cell is checked for a swallowed row, in the header too, before anything else about its row's
  cells. A CR by itself counts as a line break there.
- The measured file marks the datums, since which landmarks can be trusted depends on where the
  vehicle was hit. A weight above 0 in the reference is refused, which also catches files given in
  the wrong order.
- Coordinates may be from -1e9 to 1e9, and weights from 1e-9 to 1e9, so that the arithmetic stays
  accurate. Only a weight that's blank or written as zero means "not a datum". There's no limit on
  the number of points.
- Rows are in the measured file's order. Reference points that weren't measured are listed below them.
- Datums are very near a line if their leverage is under 1% of their length, or under 1 mm. Leverage
  is Σwd² / Σwd, where d is a datum's distance from a principal axis and w is its weight. They have
  to pass for each axis in both files, both with their weights and with equal ones.
- Points that aren't datums may show a mirror image or clear one, but they never change the fit.
- A point favors the plain fit or the mirrored one if the other leaves it over 5 mm off and over
  three times as far. The datums clearly favor a fit if one of them favors it, and it cuts their
  largest gap, or their weighted root mean square, to under a third of the other fit's. If they
  clearly favor the mirror, the frame is refused.
- If the datums clearly favor neither fit, the frame is refused if at least two points that favor
  the mirror are over 100 mm off, and they outnumber those against it by more than two to one.
  Otherwise a majority for the mirror gets a warning. So a shallow mirror image, with flat datums
  and no point over 50 mm off their plane, gets only a warning, however many points show it.
- Datums share a plane if their reference positions are all within 2.5 mm of the plane that fits
  them best with equal weights. Then they never clearly favor a fit, and only the other points are
  counted. A majority of all the points still gets a warning.
- A point's say is its gap after the fit that it doesn't favor. It's decisive if its say is over
  100 mm, while each point that favors the other fit has at most 100 mm, and under a tenth as much.
  One decisive point that disagrees with the rules above turns their refusal or their silence into
  a warning. Two settle it, either way. Datums that share a plane take no part in this.
- Rules 15 and 16 have the last word on all of those. They take each fit's largest gap at any
  measured point, datum or not, before rounding. A refusal that rule 16 lifts becomes the mirror
  warning, unless the frame is refused on another ground.
- A refusal that other points cause says how many points favor the mirror, decisive or not. Datums
  that share a plane aren't counted.
- If many mirrored fits are equally good, none of them counts as evidence.
- If two datums outweigh the rest by roughly 1e6 in a slim layout, or 1e10 in a wide one, rounding
  could decide the rotation about their line, and they're refused as having many equal fits.
- A datum that's over 3 mm off after the fit gets a warning, and the gaps are printed however badly
  it fits. Warnings end the report, and the exit code stays 0.
- A magnification is rounded to one decimal before it's compared with 3.0. Its warning comes after
  any others, and lists the points in the order of the rows.
- The warning about a hidden bend comes just before that one, and lists the datums in the order of
  the rows. A share within 1e-9 of 5% counts as exactly 5%, and gets no warning.
- The table is as wide as its longest name needs, however long that is.
- The number after `--agree` has to be from 0.01 to 100 before it's rounded to two decimals. A half
  rounds up, so 1.005 means 1.01.
- With `--agree`, a mistake in a file is reported first, then having over 20 datums, and then any
  refusal that the files would get without it, in the same words.
- A group whose fit isn't unique never agrees, even if by itself it would be refused as a mirror
  image first. Otherwise mirror images play no part in the choice. If the kept datums are refused as
  one, no other group is tried.
- The line that counts the datums that agree comes after "Largest gap" and any "Not measured". The
  warning that it's unclear which are bent comes next, before any other. Both list names in the
  order of the rows.
