# Notes

## Open questions about the spec
- Should a `scale` be allowed over 1e30? The warning of planes that are brighter than the scale gives a value to type in, but a focus whose radius is under about 1e-15 mm has a peak over 1e30 W/mm², and that value is then refused. It's still given as its bar has it. Such a beam is always warned of as too steep, too.

## Rules that must always hold
1. Each mode's accumulated Gouy phase is (m + n + 1) times the beam's, and the beam's never jumps or starts again at a lens.
2. The widths and patterns that I'm shown are the ones that diffraction would give on my bench, when I read a picture by its own axes and color bars.
3. A plane outside the bench, or a negative gap, is refused by its line number before anything is drawn. A plane on the bench, even at its very end, is not.
4. Every PPM file is exactly its header plus three bytes per pixel of its stated width and height, even after a power cut.
5. No pixel is brighter than the top of that picture's own scale.
6. The beam never vanishes from the side view, however tightly it's focused, and however many lenses or planes are marked.
7. A run that succeeds warns just when the beam is too steep, old pictures remain, or a plane is brighter than my scale. Otherwise it leaves standard error empty.
8. A plane and the end of a gap that round to the same picometer are at the same place.
9. Nothing in my folder is deleted.
10. A mode starts with the phase that its line gives, sign and all.
11. A found plane's picture is the very one that I'd get by typing in its z.
12. A row of the table of waists gives the least w, Wx and Wy that its beam has anywhere.
13. A waist or a Gouy phase that's at the bench's end on paper is on the bench, where the lengths are whole picometers.
14. A plane at a waist that doesn't exist or isn't reached, or at a Gouy phase that's negative or isn't reached, is refused by its line number before anything is drawn.
15. A bench that ran before there was a table of waists gives the same first two tables, pictures and warnings, except that a line for several lenses is labeled with their number, an input phase of 360.00 shows as 0.00, and a tiny negative weight is refused.
16. The `scale` line changes no table, side view or phase plot.
17. A bench without a `scale` line gives the same tables, pictures and warnings as before there was one, with the same exceptions as in rule 15.
18. If I set a scale and no picture is named as brighter, every cross-section's intensity plot ends at my scale.
19. A focal length in the side view labels only a line that stands for that one lens.

## Other rules
- A weight is an amplitude, so weights of 2 and 1 share the power 4 to 1.
- The wavelength is 632.8 nm if it's left out.
- The side view is a projection, as a beam looks in smoke, and not a slice through the axis.
- A bench file is UTF-8, with plain spaces and hyphens. UTF-16, a Latin-1 µ, a no-break space and a typeset minus are refused by line number.
- Weights are relative: the mix is scaled to one watt. A weight can't be negative, and at least one has to be more than 0. A positive one that's under about 2.5e-324 counts as 0.
- A line ends with LF, CR LF or a bare CR, and one file may mix them.
- A mode, the waist, the wavelength or the scale that's given twice is refused.
- A cross-section's intensity plot runs from 0 to the `scale`, or to its own peak if that's higher or there's no such line.
- A plane is brighter than the `scale` if its brightest pixel is, so a peak that equals the scale isn't over it. That's judged by the values themselves, and not by the bars' four-digit labels.
- A scale is from 1e-30 to 1e30 as written, with all of its digits, and in `W/mm2` or `W/mm²`. Any other `scale` line, or a second one, is an unreadable line.
- A `waist` line that's refused with an example gets one with a place if it has the word `at` anywhere before its comment.
- Only one problem is reported: the first unreadable line, or else the first negative gap, or else the gap that makes the bench too long, or else the first plane that's outside, or else a missing waist or mode, or else the first line where the beam is too wide, or else the first plane that can't be found.
- A typed plane's place, the input waist's place, and the place where each gap ends, are rounded to the nearest picometer, with a half going up. Gaps are added up first, with all of their digits. Other lengths, and a waist's place that's negative, are rounded away from zero, to a picometer.
- A place that the program works out is put at the nearer end of its stretch if it's within a nanometer of one, on either side, and is otherwise rounded to the nearest nanometer. That goes for `waist 0` too, and it comes before judging what's reached or `far`.
- A weight, a gap, a plane or a plane's Gouy phase that's negative as written is refused, however small. `-0` is 0.
- `plane waist -1` and `plane waist 1.5` are unreadable lines, and not planes that can't be found.
- To keep the numbers in range, a length as written, a whole bench or a beam radius of more than 1,000 km is refused by line number. A beam that's already that wide at the input is refused by the `waist` line.
- A gap may be 0, and a bench may have no elements or no planes.
- A plane that's where a lens stands shows the beam just after the lens.
- Only `plane waist N` is given an R of `flat` for being at a waist. Any other plane shows the R that's at its z, which is huge if that's a fraction of a nanometer from a waist.
- Steepness is judged after each lens, even one that's last on the bench, or that the next lens undoes at the same place.
- The field varies as exp(i(ωt − kz)), so a Gouy phase adds to a mode's input phase. The phase plot leaves out kz and the wavefront's curvature.
- Gouy phases in the table aren't wrapped at 360°. Input phases are, after rounding, so they show from 0.00 to 359.99.
- In a cross-section, x runs to the right and y runs up. The phase plot is dimmed by the intensity, as a share of that plane's own peak, whatever the `scale`.
- In the side view, a lens's or a plane's label is left out if it would overlap the one before. One that's less than 8 pixels past the last line of its kind is only a tick above the plot, with no label.
- The folder is made if it's missing. Pictures of the same names are replaced, unless one is the bench file. Other files are left alone, including the pictures of planes that an earlier run had.
- The warning of old pictures goes by name alone, so it names a folder, a link or the bench file too, if that has such a name.
