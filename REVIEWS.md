# Reviews

## 2027-01-07, after the `scale` line (6c4aada)

**No bug found.**

### For the owner to decide
README.md names both of these gaps, and both could mislead a user.

1. **A plane that's brighter than the `scale` is drawn up to its own peak, with no warning.** This is the open question in NOTES.md.

       waist 0.5 mm
       mode 0 0 weight 1 phase 0 deg
       scale 2 W/mm2
       gap 100 mm
       lens 100 mm
       gap 200 mm
       plane 0 mm
       plane waist 1

   The ticket has both bars end at 2. They end at 2.547 and 392.3, and the two intensity plots are the same pixel for pixel, though the focus is 154 times as bright. The run exits with 0 and leaves standard error empty. So a scale that's too low brings back the very problem that the ticket is about, and only the bars' labels show it. Should such a plane be clipped, or come with a warning?

2. **The side view can miss a focus on a long bench.** Take a 2 mm Gaussian through `gap 50 mm`, `lens 25 mm`, `gap 50 mm`, `lens 25 mm` and `gap 100 m`. The table of waists has a 2.5 µm focus at 75 mm. The side view shows none, and its bar ends at the input's 0.3985 W/mm. Someone who looks there for the hottest place won't find it. Is README.md's caution enough?

### Tried
- 800 random benches, with orders up to 100, typed and found planes, and scales across the range, against a separate 60-digit model. That covered widths, phases, waists, the steep warning, and the cross-sections' colors and bar labels. 47 were rightly refused as too wide. The only mismatch was R's fourth digit on a beam that was warned of as too steep, which README.md allows. No scale changed a table, a warning, a side view or a phase plot.
- 30 side views against the formula, 250 relays with a waist and a Gouy phase at the bench's very end, and the 24 given cases.
- Odd numbers on each kind of line, both ends of the scale's range, huge exponents, a million digits, a byte order mark, mixed line ends, and the program's own output as a bench.
- Odd folder names, links, a bench from a pipe or under a picture's name, a full standard output, 12 runs at once into one folder, and runs that were killed partway. No picture was cut short, and no other file was lost.
- All 10,201 modes with 1,000 elements (14 s and 537 MB), 400,000 elements (0.8 s), and 300 planes (8 s).
- The other gaps that README.md names, which are too small to hurt. Rounding focal lengths to a picometer, which the owner has accepted, moved a 50 mm beam's waist by 1.4 mm, where its Rayleigh range is 12 km.

### Noticed, and harmless
- If a picture's name is a symbolic link, the run exits with 2 and keeps the link's target. Before its error comes a hint from Stet's runtime, which may speak of package.stet.
- `phase -0.001 deg` is printed as 360.00, and `weight -1e-999` is taken as 0.
- CR CR LF counts as one line end. A test asks for that, but NOTES.md reads as if it were two.

## 2027-01-07, a second look at the same code (1092e76)

**No bug found.** The two gaps above are still for the owner to decide, and there's no new one.

### Tried
- 300 random benches against builds from before the `scale` line (cdac3bb) and before the table of waists (0bf0131). Rules 15 and 17 held, byte for byte.
- The same benches written in other ways: in other units, with the kinds of line reordered, with each gap and lens split in two, with m and n exchanged, and with each found plane's z typed in. The answers agreed.
- 4,000 benches with lengths from a picometer to 1,000 km and extreme weights and phases, looking for a panic, a hang, or a number that isn't finite. There was none. The 1,974 that were accepted also took a plane at their end and at every waist that's called reached.
- 300 rows of up to 1,000 relays, with a plane at a Gouy phase that's at a lens on paper. It always showed the beam after that lens.
- 27 ways to write or miswrite a number, in each of ten places.
- Names that aren't UTF-8, paths with `.` and `..`, hard links, a pipe or a folder under a picture's name, files named like temporary ones, 100,000 old pictures, closed standard streams, a limit on file size, and one core in place of four. No file was lost or cut short.
- Looking at the pictures themselves, with crowded marks and with marks at both ends of the bench.

### Noticed, and harmless
- Lenses in contact look like the first one alone in the side view, since the second's tick is hidden in the first's line. After `lens 100 mm` and `lens -50 mm`, the beam rightly spreads, from a line that's labeled `f=100`. The table has both.
- A cross-section's "own peak" is that of its pixels' centers. For the sharpest spot that all 10,201 modes can make, half a pixel off in x and y, the bar ends at 35.33 where the true peak is 41.05 W/mm². With orders up to 30 that spot is under by 1.6%, and up to 10 by 0.2%.
- README.md says that a plane at a Gouy phase can be off by more than a nanometer where a beam is around a meter wide. So can a narrower beam's, after hundreds of lenses: a 50 mm waist at 193 nm put `plane gouy 29700 deg` 3 nm from its place, after 330 lenses.
