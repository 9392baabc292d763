# Notes

## Rules that must always hold
1. Each mode's accumulated Gouy phase is (m + n + 1) times the beam's, and the beam's never jumps or starts again at a lens.
2. A mode starts with the phase that its line gives, sign and all.
3. The widths and patterns that I'm shown are the ones that diffraction would give on my bench, when I read a picture by its own axes and color bars.
4. A row of the table of waists gives the least w, Wx and Wy that its beam has anywhere.
5. A negative gap, or a plane that isn't on the bench, is refused by its line number before anything is drawn. That includes a plane at a waist that doesn't exist or isn't reached, or at a Gouy phase that's negative or isn't reached.
6. A plane that's on the bench, even at its very end, isn't refused. A plane and the end of a gap that round to the same picometer are at the same place. A waist or a Gouy phase that's at the bench's end on paper is on the bench, where the lengths are whole picometers.
7. A found plane's picture is the very one that I'd get by typing in its z.
8. Every PPM file is exactly its header plus three bytes per pixel of its stated width and height, even after a power cut.
9. No pixel is brighter than the top of that picture's own color bar.
10. If I set a `scale` and no picture is named as brighter, every cross-section's intensity plot ends at it. The line changes no table, side view or phase plot.
11. The beam never vanishes from the side view, however tightly it's focused, and however many lenses or planes are marked.
12. A focal length in the side view labels only a line that stands for that one lens.
13. A run that succeeds warns just when the beam is too steep, old pictures remain, or a plane is brighter than my `scale`. Otherwise it leaves standard error empty.
14. Nothing in my folder is deleted.

## Other rules

### Reading a bench
- A bench file is UTF-8, with plain spaces and hyphens. UTF-16, a Latin-1 µ, a no-break space and a typeset minus are refused by line number.
- A line ends with LF, CR LF or a bare CR, and one file may mix them. CR CR LF is one line end, and not two.
- A gap may be 0, and a bench may have no elements or no planes.
- Weights are relative: the mix is scaled to one watt. At least one has to be more than 0. A positive one that's under about 2.5e-324 counts as 0.
- A typed plane's place, the input waist's place, and the place where each gap ends, are rounded to the nearest picometer, with a half going up. Gaps are added up first, with all of their digits. Other lengths, and a waist's place that's negative, are rounded away from zero, to a picometer.

### Refusals
- Only one problem is reported: the first unreadable line, or else the first negative gap, or else the gap that makes the bench too long, or else the first plane that's outside, or else a missing waist or mode, or else the first line where the beam is too wide, or else the first plane that can't be found.
- A mode, the waist, the wavelength or the scale that's given twice is an unreadable line. So are `plane waist -1`, `plane waist 1.5`, and a `scale` that's in another unit, or is out of range as written, with all of its digits.
- A weight, a gap, a plane or a plane's Gouy phase that's negative as written is refused, however small. `-0` is 0.
- A `waist` line that's refused with an example gets one with a place if it has the word `at` anywhere before its comment.
- A beam whose radius is already over 1,000 km at the input is refused by the `waist` line.

### Tables
- A plane that's where a lens stands shows the beam just after the lens.
- A place that the program works out is rounded before judging what's reached or `far`, even for `waist 0`. If it's within a nanometer of both ends of its stretch, it goes to the nearer.
- Only `plane waist N` is given an R of `flat` for being at a waist. Any other plane shows the R that's at its z, which is huge if that's a fraction of a nanometer from a waist.
- Gouy phases in the table aren't wrapped at 360°. Input phases are, after rounding, so they show from 0.00 to 359.99.

### Pictures
- The field varies as exp(i(ωt − kz)), so a Gouy phase adds to a mode's input phase. The phase plot leaves out kz and the wavefront's curvature.
- In a cross-section, x runs to the right and y runs up. The phase plot is dimmed by the intensity, as a share of that plane's own peak, whatever the `scale`.
- An intensity's color gets steadily brighter, up to white. A bar's top label is rounded up to four digits.
- The labels of a bottom axis never run together, even if that leaves fewer ticks.
- The side view is a projection, as a beam looks in smoke, and not a slice through the axis.
- In the side view, a lens's or a plane's label is left out if it would overlap the one before. One that's less than 8 pixels past the last line of its kind is only a tick above the plot, with no label.
- The folder is made if it's missing. Pictures of the same names are replaced, unless one is the bench file. Other files are left alone.

### Warnings
- Steepness is judged after each lens, even one that's last on the bench, or that the next lens undoes at the same place.
- The warning of old pictures goes by name alone, so it names a folder, a link or the bench file too, if that has such a name.
- A plane is brighter than the `scale` if its brightest pixel is, so a peak that equals the scale isn't over it. That's judged by the values themselves, and not by the bars' four-digit labels.
