# Notes

## Open questions about the spec

- **May points that aren't datums show a mirror image?** The spec says that only datums influence
  the fit, and also to refuse when "the data" clearly calls for a mirror image. Datums that share a
  plane, as any three do, fit just as well with an axis backward, and the report would then show a
  sound frame as badly bent. So when the datums can't tell, the other points may cause a refusal or
  a warning. They may also overrule datums whose evidence is ten times smaller than theirs. The cost
  is that two rail ends which really have sagged 680 mm, to just where their mirror images would be,
  outweigh a datum that's only 40 mm above the floor. They never change the fit.
- **Is a warning enough for a shallow mirror image?** With flat datums and no point over 50 mm off
  their plane, a backward axis gets a warning and its numbers, however many points show it, since a
  sag can look the same. The alternative is to refuse when many points agree.
- **How flat is "share a plane"?** Within 2.5 mm of one, which puts the datums within 5 mm of their
  own mirror image. Uneven weights can magnify ordinary errors until such datums seem to favor
  either fit, so by themselves they get a warning at most, even if an axis really is backward.
- **Should datums that fit very badly be refused?** Swapped names can leave a datum 600 mm off, and
  the rotation decided by noise. That gets a warning and its numbers, since the spec names no such
  refusal, and the gaps help to find the mistake.
- **Which file marks the datums?** The measured one, since which landmarks can be trusted depends
  on where this vehicle was hit.

## Rules that must always hold

1. The fit never stretches or mirrors the frame. It only turns and shifts it.
2. Only datums influence the fit, so damage elsewhere shows at its full size.
3. No other turn and shift brings the datums closer, by their weighted squared distances.
4. Every point that I measured is reported, against the reference point of the same name.
5. If my datums can't fix the rotation, as when they lie along one line, I get no numbers.
6. A clear mirror image is refused and explained, but good datums that share a plane are accepted.
7. If my datums magnify measuring errors more than 3.0 times at a point that I measured, the report
   names that point, and it names no other in that warning.
8. That warning never changes a gap, a refusal or the exit code.

## Other rules

- Names are compared exactly, apart from spaces around them, since body charts often use `A` and `a`
  for the two sides. A name may appear once in each file.
- Columns may be in any order and any case. Other columns and blank rows are ignored. The files have
  to be UTF-8.
- A weight above 0 in the reference is refused, which also catches files given in the wrong order.
- Coordinates may be from -1e9 to 1e9, and weights from 1e-9 to 1e9, so that the arithmetic stays
  accurate. Only a weight that's blank or written as zero means "not a datum". There's no limit on
  the number of points.
- Rows are in the measured file's order. Reference points that weren't measured are listed below them.
- Datums are very near a line if their leverage is under 1% of their length, or under 1 mm. Leverage
  is Σwd² / Σwd, where d is a datum's distance from a principal axis and w is its weight. They have
  to pass for each axis in both files, both with their weights and with equal ones.
- A point favors the plain fit or the mirrored one if the other leaves it over 5 mm off and over
  three times as far. The datums clearly favor a fit if one of them favors it, and it cuts their
  largest gap, or their weighted root mean square, to under a third of the other fit's. If they
  clearly favor the mirror, the frame is refused.
- If the datums clearly favor neither fit, the frame is refused if at least two points that favor
  the mirror are over 100 mm off, and they outnumber those against it by more than two to one.
  Otherwise a majority for the mirror gets a warning.
- Datums share a plane if their reference positions are all within 2.5 mm of the plane that fits
  them best with equal weights. Then they never clearly favor a fit, and only the other points are
  counted. A majority of all the points still gets a warning.
- A point's say is its gap after the fit that it doesn't favor. It's decisive if its say is over
  100 mm, while each point that favors the other fit has at most 100 mm, and under a tenth as much.
  One decisive point that disagrees with the rules above turns their refusal or their silence into
  a warning. Two settle it, either way. Datums that share a plane take no part in this.
- A refusal that other points cause says how many points favor the mirror, decisive or not. Datums
  that share a plane aren't counted.
- If many mirrored fits are equally good, none of them counts as evidence.
- If two datums outweigh the rest by roughly 1e6 in a slim layout, or 1e10 in a wide one, rounding
  could decide the rotation about their line, and they're refused as having many equal fits.
- A datum that's over 3 mm off after the fit gets a warning. Warnings end the report, and the exit
  code stays 0.
- A magnification is rounded to one decimal before it's compared with 3.0. Its warning comes after
  any others, and lists the points in the order of the rows.
