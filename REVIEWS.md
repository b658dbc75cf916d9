# Reviews

## 2027-01-06, of e5eb55b

**I found no bug.** There are five cases below for the owner to decide.

### What I tried

- 3,000 random frames with mixed capitals, flat and slim layouts, half turns, offsets up to 9e8 mm
  and weights from 1e-9 to 1e9. The 2,430 that were accepted were compared with a 50-digit model.
  Every magnification matched, and so did every gap, but for five frames that were kilometers wide
  and had extreme weights. Those were up to 0.14 mm out.
- 500 runs with `--agree`, against a search of every group. The choice, the second best and the
  report all matched.
- 30,000 damaged cars with sound datums, half with an axis backward. None that was recorded properly
  was called a mirror image. Of the 14,988 others, 14,217 were refused, 694 got a mirror warning and
  77 got neither. Nine of those showed a gap that was over 200 mm wrong, as in case 1.
- Odd numbers, names with control characters, commas or wide letters, other encodings and line
  endings, and files that were empty, doubled, swapped, cut short, linked or piped. Also a full disk,
  and the report fed back in.
- Size: 200,000 datums take 0.35 s in capitals, and a million points 1.7 s. `--agree` with 20 datums
  among 200,000 points takes 1.1 s.

### For the owner to decide

Each follows the rules as written, but gives wrong numbers with exit code 0 and no warning. The worst
is first. Cases 1 and 2 use this reference:

    name,x,y,z
    fl,0,-450,0
    fr,0,450,0
    rl,1800,-500,0
    rr,1800,500,0
    hump,900,0,5
    tower_L,-600,-550,620
    tower_R,-600,550,620
    pillar_L,900,-700,1000
    pillar_R,900,700,1000
    sub_L,-400,-380,60
    sub_R,-400,380,60

1. **Damage of over 100 mm can hide a backward axis, even if every datum is sound.** Here z was
   recorded backward, and the subframe was pushed down 110 mm:

       name,x,y,z,weight
       fl,0,-450,0,1
       fr,0,450,0,1
       rl,1800,-500,0,1
       rr,1800,500,0,1
       tower_L,-600,-550,-620,
       tower_R,-600,550,-620,
       sub_L,-400,-380,50,
       sub_R,-400,380,50,

   The sound towers are reported 1240.00 mm off, and the subframe only 10.00. With 100 mm of damage
   (40 for each 50), it's refused as a mirror image. You accepted that a badly bent datum can hide
   one, but this needs none. Should it get at least the mirror warning?

   It also happens against a large majority. Drop `sub_R`, and add these rows, where the datum is
   10 mm low:

       hump,900,0,5,1
       pillar_L,900,-700,-1000,
       pillar_R,900,700,-1000,

   Four points now lie exactly at their mirror positions, 1240 or 2000 mm off, with no warning. The
   bent datum shows 0.00, so nothing points to it as the one to doubt.

2. **With only floor points, a backward z turns each dent the wrong way.** Measure the four datums
   above, and `hump,900,0,-25,`. The hump is really 20 mm high, but the report says -30.00, so it
   would be pulled the wrong way. No method could tell, and README.md says to measure off the plane.
   Should the report say so too, when nothing that was measured could show a mirror image?

3. **A chart with `A` and `a`, and a gauge that writes capitals.** This is the open question in
   NOTES.md. In example/, rename the towers `A` and `a`, and measure only the right one, as `A`. It's
   7.12 mm off, but is reported as `A`, 1096.67 mm off. The only hint is "Not measured: a."

4. **A file that's cut short in its last number is read as whole.** Drop the last three bytes of
   example/reference.csv, so that 180 becomes 1. The right rail end goes from 27.68 to 189.22 mm off.
   The only sign is the missing line ending, which many good files lack too. Is that worth a warning?

5. **`--agree` keeps bent datums that moved together, if they're the majority.** With four floor
   datums all 10 mm high and two sound towers, it sets the towers aside and shows them 10.00 mm low.
   You asked for this rule, and the help and README.md give the limit.

## 2027-01-06, of 6758f3c

**I found no bug,** looking where the review above didn't. There are five more cases for the owner.

### What I tried

- 20,000 frames made to lie near the limits for lines, planes and mirror images, against a model of
  the rules in NOTES.md. Every refusal and mirror warning matched, and so did "Fit", "Largest gap"
  and the warning about a bent datum. No verdict changed when I shuffled the rows, moved the gauge
  and scaled the weights.
- 30,000 layouts on a grid, full of ties, with swapped names, swapped axes, points in the same place
  and coordinates from 1e-300 to 1e9, half with `--agree`. None crashed or printed a non-number.
- 20,000 cars with one bent datum, half with z backward, each with and without `--agree`. It never
  gave numbers for files that were refused without it. Cases 6 and 7 came from these.
- Every half from `--agree 0.015` to `99.995`, which all round up. Also odd spellings and places for
  the option, odd file names, a closed standard output, quotes, notes columns and decimal commas.
- `--agree` on 20 datums of which none agree, scattered or nearly all on a line: under 2 s.

### For the owner to decide

Each follows the rules as written. The worst is first, and the numbers go on from those above. Cases
6, 7 and 10 use the reference above.

6. **A bent datum that no other can check makes sound points look bent, with no warning.** Here only
   `fl` is bent, 40 mm down:

       name,x,y,z,weight
       fl,0,-450,-40,1
       fr,0,450,0,1
       rl,1800,-500,0,1
       hump,900,0,5,1
       rr,1800,500,0,
       tower_L,-600,-550,620,

   It shows 0.74 mm off, while the sound `rr` shows 43.58 and the sound tower 66.08. `--agree 1.5`
   adds "4 of 4 agree". The other three datums are nearly in a line, so the fit tilts about it to
   follow `fl`. README.md gives this limit for three datums, and only under `--agree`. Should the
   report name a datum that the others can't check?

7. **`--agree` can drop a mirror warning that was right.** Here z was recorded backward, and `fr` is
   bent 40 mm along x:

       name,x,y,z,weight
       fr,40,450,0,1
       rl,1800,-500,0,1
       rr,1800,500,0,1
       sub_L,-400,-380,-60,1
       sub_R,-400,380,-60,1

   Without the option, it warns of a mirror image. With `--agree 1.5`, it sets `fr` aside, gives no
   warning, and shows `fr` 95.93 mm too high, though its height is right. You asked for refusals to
   carry over, and for warnings to come from the kept datums. Should this warning carry over too?

8. **Ditto marks in a notes column swallow a row.** Add a `note` column to example/measured.csv, with
   `bent` for the right tower and `"` for both rail ends. The two marks read as one quoted note, so
   the worst point, 27.68 mm off, is lost. It exits with 0, and says "Largest gap: 7.47 mm" and "Not
   measured: rail end right." That's valid CSV, and takes a file typed by hand. Should a cell that
   runs over several lines get a warning?

9. **A decimal comma can turn a point into a datum.** In example/measured.csv, end the left tower's
   row with `1029,7` in place of `1029.7,`. It becomes the heaviest datum, and the other gaps move by
   up to about 1 mm. The only sign is the 7 in its row. No method could tell this from a real weight.

10. **`--agree` can get a properly recorded frame refused as a mirror image.** Add `sub_M,-400,0,60`
    to the reference. Measure case 1's four datums, the datum `tower_L,-595,-550,620,1`, and all three
    `sub` points with z at -50. The plain report rightly shows them 110 mm low. `--agree 1.5` sets the
    tower aside, and exits with 1, saying that "the measurements are a mirror image". Yet the tower
    is 5 mm off, and would be 1240 off if mirrored. As in case 1, damage of 110 mm has as much say as
    a gap of over a meter, so one decision could settle both.
