# Beam Mode Snapshots

Shows what a mix of Hermite–Gaussian laser modes looks like after a row of gaps and thin lenses. Each mode keeps its own Gouy phase, so the pattern reshapes as it travels. The optics are paraxial, with no apertures or losses.

    stet build
    tmp/main examples/relay.bench tmp/pictures

That saves these in the folder, and prints tables of widths, phases and waists.
- `side.ppm` is the intensity along the bench, seen from the side (y) and from above (x), on one logarithmic scale. Lenses are blue lines, and marked planes are green dashes. A line is labeled with its lens's focal length, or as `2 lenses` and so on if it also stands for lenses that are too close after it to have lines of their own. A pixel is the mean over its height, at the middle of its column, so a focus that's smaller than a pixel looks dimmer than it is, or is missed. The table of waists lists every focus, and you can mark a plane there to see it.
- `plane-1.ppm`, `plane-2.ppm` and so on are the cross-sections, in the file's order. Each has the intensity on a linear scale, and the phase beside it. Each is zoomed to fit its own beam, so compare sizes by the axes. The intensity runs up to that plane's own peak, unless the bench sets a `scale`.

It exits with 1 if the bench is refused, and with 2 for a wrong command line or a file that can't be read or written.

## Warnings

A warning goes to standard error, and changes no table, picture or exit code. A run that's refused or fails prints its error alone.

    beam-modes: line 3: warning: the beam is too steep for paraxial optics

Don't trust the widths and pictures from that point of the bench on. The beam's steepness is λ / (π w0) × √(2k + 1), and the limit is 0.2. Here w0 is the waist that the beam has in that stretch, whether or not it reaches it, and k is the highest m or n among the modes that have any weight. The line is the `waist` line if the input is over the limit, and otherwise the first lens that takes the beam over it.

    beam-modes: warning: not from this bench: plane-2.ppm, plane-3.ppm

These are in the folder, and have the names of planes that this bench doesn't have. They're in order of number, and none is deleted. A name that the program never gives, such as `plane-02.ppm` or `plane-0.ppm`, is passed over. This warning comes second, and is left out if the folder can't be listed.

    beam-modes: line 3: warning: brighter than the scale, up to 392.3 W/mm2: plane-1.ppm, plane-2.ppm

These pictures' peaks are over the `scale` on that line, so each is drawn up to its own peak, and its colors can't be compared with the others'. They're in order of number. The value is the highest of their bars' top labels, and every plane fits if you type it in as the scale, unless it's over 1e30. This warning comes last.

## The bench file

    wavelength 1064 nm                # optional, and 632.8 nm if it's left out
    waist 0.3 mm at 250 mm            # the 1/e² radius, and its place, which is 0 if it's left out
    mode 0 0 weight 1 phase 0 deg     # m (along x) and n (along y), each from 0 to 100
    mode 1 0 weight 0.6 phase 90 deg  # a weight is an amplitude; a phase is in deg or rad
    gap 150 mm                        # gaps and lenses, in the order that the beam meets them
    lens 150 mm                       # the focal length, negative for a diverging lens
    gap 400 mm
    plane 300 mm                      # a cross-section, this far from the start
    plane waist 1                     # another, at the z of that row of the table of waists
    plane gouy 90 deg                 # another, where the beam's Gouy phase is this, in deg or rad
    scale 40 W/mm2                    # optional: the top of the cross-sections' intensity plots

Lengths are in `nm`, `um`, `mm`, `cm` or `m`, with a space before the unit. Focal lengths are rounded to a picometer.

The waist's place is where the input beam would have its waist, were no lens in its way. It may be negative or past the bench's end. The bench still starts at z = 0, where the modes have their given phases, and Gouy phases count from there.

A plane that the program finds is numbered with the rest, in the file's order. `plane waist N` has an R of `flat`, unless the next lens stands there, when it shows the beam after the lens. It's refused if that waist doesn't exist or isn't reached. The phase in `plane gouy` counts from the input and isn't wrapped at 360°. It's refused if it's negative or isn't reached.

A `scale` puts the cross-sections' intensities on one scale, for the usual 1 W beam, so that planes and runs can be compared by eye. It's from 1e-30 to 1e30, in `W/mm2` or `W/mm²`, and may be given once, on any line. It changes no table, side view or phase plot.

**Nothing is clipped.** A plane that's brighter than the scale is drawn up to its own peak, and the run warns of it. If no picture is named as brighter, every intensity plot ends at the scale.

## The tables

The first lists each mode's share of the power and its input phase. The second has a row for the input, the end of each element, and each plane.

| Column | Meaning |
|-|-|
| z | The distance from the start |
| w | The 1/e² radius of the fundamental mode |
| Wx, Wy | The half-widths of the mixed pattern: twice its standard deviation, or half of D4σ |
| R | The wavefront's radius, which is negative where the beam converges |
| Gouy | The beam's Gouy phase since the input |
| HGm,n | That mode's Gouy phase since the input, without its input phase |

The third has a row for each stretch, which runs from the start or a lens to the next lens or the bench's end, with both ends included. `waist 0` is the first, and `waist N` is the one after the Nth lens. A row describes that stretch's beam as if it ran on forever both ways.

| Column | Meaning |
|-|-|
| reached | Whether z is in the stretch |
| z, w0, zR | The fundamental mode's waist place, waist radius and Rayleigh range |
| zx, Wx | Where the mixed pattern's Wx is least, which needn't be at z, and that least value |
| zy, Wy | The same for Wy |

Places count from the bench's start, and one that's more than 1,000 km from it is `far`. A place that the program works out is rounded to the nearest nanometer, or put at an end of its stretch if it's within a nanometer of one.

## How it's checked

**Proved, and where each proof stops**

The proofs start from the lengths, modes and line numbers that were read from the file, and stop short of the optics and the display. So reading the file, the formulas for gaps, lenses and fields, drawing the pictures, and the tables and messages that are printed are only tested.

Refusals and files
- A bench with a negative gap is refused by the line of the first one. On any other bench of up to 1,000 km, the first typed plane that's outside is refused by its line. That check refuses nothing else. Refusing a beam that grows too wide is only tested.
- Nothing is drawn or saved until the bench has been read and traced, and its planes found, without a refusal.
- A run that's refused or fails prints no warning. A run that succeeds warns only if it has found a steep beam, old pictures or a plane that's brighter than the scale. Finding the first two, and warning of them, are only tested.
- A run that succeeds has saved the side view and a cross-section of every plane. Joining the folder and a picture's name into a path is only tested.
- Every saved file is exactly its PPM header plus three bytes for each pixel of the width and height that it states. It's synced to the disk, and is only saved after a check that it isn't the bench file.
- The only changes to the disk are making the folder and saving this bench's pictures, so nothing is deleted. A picture does replace a file of the same name.

The beam
- The beam starts as far from its waist as the bench says, with no Gouy phase, and goes through every element once, in order. Its Gouy phase is the same on both sides of a lens. The waists and the found planes' places come from a second, more precise tracing, which is only tested.
- Each cross-section is drawn and titled from the beam at its own plane, which has been through just the elements that end at or before it. That each column of the side view shows the beam at its own z is only tested.
- A mode's Gouy phase is (m + n + 1) times the beam's. Every mode that has any weight is in the pattern once, with that phase added to its input phase. Scaling the weights to one watt is only tested.

Planes and waists
- A typed plane stays where it was typed. A found plane gets the same picture as a typed one with the same number and z.
- The stretches run from the bench's start to its end, and meet just where the lenses stand.
- If a plane at a waist is accepted, then that waist exists and is reached, and the plane is at the place that was worked out for it. If a plane at a Gouy phase is accepted, then the phase isn't negative, and the plane is on the bench. That these places are right, and that no such plane is wrongly refused, are only tested.
- Rounding takes a place to the nearer end of its stretch if that's within a nanometer, and otherwise to the nearest nanometer. So it never takes a place out of its stretch. That every worked-out place gets this rounding is only tested.

Scales
- The `scale` line's value changes no table or side view. That it leaves the phase plots alone is only tested.
- A picture's scale runs up to its peak, or to the top that's asked for if that's higher, so no intensity goes past it. That the colors and the bars' labels match that top is only tested.
- A cross-section's top is the bench's `scale`, or else the intensity of its brightest pixel if that's over it. If any plane's top is over the scale, a run that succeeds ends with a warning that's made from just those planes' numbers, in order, and the highest of their tops. Its wording, and that its value is written as on the bar, are only tested.

**Only tested**
- The saved pictures are read back as a person would read them, by their own ticks, labels and color bars. At four planes of a mix of six modes, their intensities and phases match a direct Huygens–Fresnel integral that knows nothing of Gouy phases, to within 2.5% of the peak and 3°. On the side view's logarithmic scale, a pixel's true value has to lie between the labels around its color, give or take 5% and three rows of the bar. A plain Gaussian is read back too, at waists from far under a micrometer to many meters.
- A Gaussian reads true by its own bar whether it's under the `scale` or over it. On two benches, scales across the whole range change only the intensity plots' colors, their bars' labels and the warning of brighter planes. One bench without the line has pictures with the same checksums as before there was one.
- The field, the widths and the side view's intensities match that integral more closely, on four other benches. It stops at order 3, so orders up to 100 are tested by a spot that's far off the axis, which has to keep its shape and follow its ray.
- The beam's radius, curvature and Gouy phase match ray optics on generated benches of up to eight elements. Rounding can show in the table, mostly in R, where a beam is many meters wide or too steep for paraxial optics. A 50 mm waist at 193 nm, through a 25 mm lens, has an R of 24.996 mm at the focal plane, where it should have 25.
- A beam that arrives converging or spreading matches that integral, and ray optics too.
- A generated mix has its least Wx at zx, and is equally wider at equal distances to either side. One mix's least width is also checked against the integral, and its w0, Wx and Wy against the second table, millimeter by millimeter.
- On generated benches, a plane at a Gouy phase is within a nanometer of where the beam has that phase, and is refused only if the beam never does.
- A waist or a phase that's at the bench's end on paper is exactly there, on generated relays and beam expanders, and after 99,999 lenses. For that, the stretches are traced with about 32 digits. Phases have only about 15, so zx, zy and a plane at a Gouy phase can be off by more than a nanometer where a beam is around a meter wide or more. A focal length with digits finer than a picometer is rounded, which can also move a wide beam's waist by more than that.
- The side view keeps all of the light, and shows the beam in every column, even at a focus that's far thinner than a pixel. However crowded the lenses and planes are, their marks cover at most two of any eight columns.
- On generated rows of lenses, each label in the side view is read back as the focal length of its line's one lens, or the number of its several.
- The colors get steadily brighter, up to white. A bar's top label is rounded up to four digits, so it's never under its brightest pixel.
- The labels of a bottom axis don't run together.
- A plane and the end of each gap are at the nearest picometer, even a hair to one side of a half. So a plane that's at the end of a gap on paper is there on the bench too.
- A mode starts with the phase that its line gives, of either sign and in either unit, and an off-center spot swings the way that the sign says. The table shows the nearest angle from 0.00 to 359.99.
- Each number that can't be negative is refused if it's written so, however small, and `-0` is 0.
- A refusal's example is a sound line of the same kind, with a place just if a `waist` line had the word `at`.
- The steep warning names the line that ray optics does, on generated benches of up to six elements, and the limit is tried from both sides at orders up to 100.
- The warning of old pictures names just the right files in generated folders, and every one of them is kept.
- On generated benches, the warning of brighter planes names just the pictures whose bars end past the scale, and typing in its value leaves none.
- The line that's refused in a generated file, the messages, the table, a power cut after a run, and the largest inputs. All 10,201 modes at once take about 16 seconds on four cores, and a usual bench about a tenth of a second.

**Checked at run time**
- Indexes and number ranges that aren't proved, such as that a label fits in its picture and that an intensity is finite.
