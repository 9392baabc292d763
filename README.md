# Beam Mode Snapshots

This command shows what a mix of Hermite–Gaussian laser modes will look like after a row of gaps and thin lenses. It's for optics students and lab technicians who want to see the beam before they move anything on the bench.

You describe the beam and the bench in a text file. The program saves a side view of the beam and a cross-section at each plane that you mark, and prints tables of widths, phases and waists. Each mode keeps its own Gouy phase, so the pattern reshapes as it travels.

## Running it

Build the program, and then give it a bench file and a folder for the pictures.

    stet build
    tmp/main examples/relay.bench tmp/pictures

That bench file has three modes, three lenses and three marked planes.

    # An off-center spot is focused, recollimated and focused again.
    wavelength 1064 nm
    waist 0.3 mm

    mode 0 0 weight 1   phase 0 deg
    mode 1 0 weight 0.6 phase 0 deg
    mode 0 2 weight 0.7 phase 90 deg

    gap 150 mm
    lens 150 mm
    gap 400 mm
    lens 200 mm
    gap 250 mm
    lens -300 mm
    gap 100 mm

    plane 0 mm
    plane 300 mm
    plane 700 mm

The run prints these tables, and has no warning.

           power  phase
               %    deg
    HG0,0  54.05   0.00
    HG1,0  19.46   0.00
    HG0,2  26.49  90.00

                    z        w       Wx       Wy        R    Gouy   HG0,0   HG1,0   HG0,2
                   mm       mm       mm       mm       mm     deg     deg     deg     deg
    input           0      0.3  0.29523  0.43052     flat    0.00    0.00    0.00    0.00
    plane 1         0      0.3  0.29523  0.43052     flat    0.00    0.00    0.00    0.00
    gap 150 mm    150  0.34449  0.35637  0.36833   620.77   29.44   29.44   58.89   88.33
    lens 150 mm   150  0.34449  0.35637  0.36833  -197.79   29.44   29.44   58.89   88.33
    plane 2       300  0.16934  0.19959  0.24302     flat   90.00   90.00  180.00  270.00
    gap 400 mm    550   0.5279  0.53099    0.869   278.68  161.29  161.29  322.58  483.87
    lens 200 mm   550   0.5279  0.53099    0.869  -708.41  161.29  161.29  322.58  483.87
    plane 3       700   0.4271  0.42121  0.64358  -734.53  174.31  174.31  348.62  522.93
    gap 250 mm    800  0.37738  0.37239  0.50924  -939.09  186.44  186.44  372.88  559.32
    lens -300 mm  800  0.37738  0.37239  0.50924   440.83  186.44  186.44  372.88  559.32
    gap 100 mm    900  0.47161  0.47305  0.56756   466.38  197.41  197.41  394.82  592.23

             reached           z       w0      zR          zx       Wx           zy       Wy
                              mm       mm      mm          mm       mm           mm       mm
    waist 0      yes           0      0.3  265.74           0  0.29523   138.092093  0.36783
    waist 1      yes         300  0.16934   84.67         300  0.19959   256.000289  0.20763
    waist 2       no  956.844876  0.34443  350.27  906.448951  0.35306  1017.252423  0.35009
    waist 3       no  589.981543  0.27307  220.17  626.096548  0.28497   651.527396  0.47375

It also saves `side.ppm`, `plane-1.ppm`, `plane-2.ppm` and `plane-3.ppm` in `tmp/pictures`. The bright spot is to the right of the axis at plane 1, and has crossed to the left by plane 3.

The program exits with 0 if it succeeds. It exits with 1 if it refuses the bench, and then it says why and saves nothing. It exits with 2 for a wrong command line, or a file that can't be read or written.

## The bench file

This bench has every kind of line. A `#` begins a comment.

    wavelength 1064 nm                # optional, and 632.8 nm if it's left out
    waist 0.3 mm at 250 mm            # the 1/e² radius, and its place, which is 0 if it's left out
    mode 0 0 weight 1 phase 0 deg     # m (along x) and n (along y), each from 0 to 100
    mode 1 0 weight 0.6 phase 90 deg  # a weight is an amplitude; a phase is in deg or rad
    gap 150 mm                        # gaps and lenses, in the order that the beam meets them
    lens 150 mm                       # the focal length, negative for a diverging lens
    gap 400 mm
    plane 300 mm                      # a cross-section, this far from the start
    plane waist 1                     # another, at the z of that row of the table of waists
    plane gouy 90 deg                 # another, where the beam's Gouy phase is this, in deg or rad
    scale 50 W/mm2                    # optional: the top of the cross-sections' intensity plots

A bench needs a waist and at least one mode. Lengths are in `nm`, `um`, `mm`, `cm` or `m`, with a space before the unit. Weights are amplitudes, so weights of 2 and 1 share the power 4 to 1.

The waist's place is where the input beam would have its waist, were no lens in its way. It may be negative or past the bench's end. The bench still starts at z = 0, where the modes have their given phases, and Gouy phases count from there.

Planes are numbered in the file's order, whether you type their places or the program finds them. `plane waist N` has an R of `flat`, unless the next lens stands there, when it shows the beam after the lens. It's refused if that waist doesn't exist or isn't reached. The phase in `plane gouy` counts from the input and isn't wrapped at 360°. It's refused if it's negative or isn't reached.

A `scale` gives all of the cross-sections' intensity plots the same top, so that you can compare planes and runs by eye. It's in `W/mm2` or `W/mm²`, for a 1 W beam, and may be given once, on any line. It changes no table, side view or phase plot.

## The pictures

`side.ppm` shows the intensity along the bench, from the side (y) and from above (x), with one logarithmic color bar. Lenses are blue lines, and marked planes are green dashes. A blue line is labeled with its lens's focal length, or as `2 lenses` and so on if it also stands for lenses that are too close after it to have lines of their own.

`plane-1.ppm`, `plane-2.ppm` and so on are the cross-sections. Each has the intensity on the left, with a linear color bar, and the phase on the right. Each is zoomed to fit its own beam, so compare sizes by the axes.

A cross-section's intensity runs from 0 to the bench's `scale`, or to its own peak if there's no such line. Nothing is clipped: a plane that's brighter than the scale is drawn up to its own peak, and the run warns of it.

## The tables

The first table lists each mode's share of the power and its input phase. The second has a row for the input, the end of each element, and each plane.

| Column | Meaning |
|-|-|
| z | The distance from the start |
| w | The 1/e² radius of the fundamental mode |
| Wx, Wy | The half-widths of the mixed pattern: twice its standard deviation, or half of D4σ |
| R | The wavefront's radius, which is negative where the beam converges |
| Gouy | The beam's Gouy phase since the input |
| HGm,n | That mode's Gouy phase since the input, without its input phase |

The third has a row for each stretch, which runs from the start or a lens to the next lens or the bench's end, with both ends included. `waist 0` is the first, and `waist N` is the one after the Nth lens. A row describes that stretch's beam as if it ran on forever both ways.

| Column | Meaning |
|-|-|
| reached | Whether z is in the stretch |
| z, w0, zR | The fundamental mode's waist place, waist radius and Rayleigh range |
| zx, Wx | Where the mixed pattern's Wx is least, which needn't be at z, and that least value |
| zy, Wy | The same for Wy |

Places count from the bench's start, and one that's more than 1,000 km from it is `far`. A place that the program works out is rounded to the nearest nanometer, or put at an end of its stretch if it's within a nanometer of one.

## Warnings

There are three warnings, which come in the order below. They go to standard error, and change no table, picture or exit code. A run that's refused or fails prints no warning.

    beam-modes: line 3: warning: the beam is too steep for paraxial optics

Don't trust the widths and pictures from that point of the bench on. The beam's steepness is λ / (π w0) × √(2k + 1), and the limit is 0.2. Here w0 is the waist that the beam has in that stretch, whether or not it reaches it, and k is the highest m or n among the modes that have any weight. The line is the `waist` line if the input is over the limit, and otherwise the first lens that takes the beam over it.

    beam-modes: warning: not from this bench: plane-2.ppm, plane-3.ppm

These files are in the folder, and have the names of planes that this bench doesn't have. They're listed in order of number, and none is deleted. A name that the program never gives, such as `plane-02.ppm` or `plane-0.ppm`, is passed over. This warning is left out if the folder can't be listed.

    beam-modes: line 3: warning: brighter than the scale, up to 392.3 W/mm2: plane-1.ppm, plane-2.ppm

These pictures' peaks are over the `scale` on that line, so their colors can't be compared with the others'. They're listed in order of number. The value is the highest of their bars' top labels, and every plane fits if you type it in as the scale.

## Limits

**What a bench can have**
- The optics are paraxial and the lenses are thin, with no apertures or losses.
- A mode's m and n each run from 0 to 100. All 10,201 modes at once take about 16 seconds on four cores, and a usual bench takes about a tenth of a second.
- A length as written, a whole bench or a beam's radius of more than 1,000 km is refused by its line number.
- A `scale` runs from 1e-30 to 1e30. A focus whose radius is under about 1e-15 mm has a higher peak than that, so the value in its warning can't be typed in.

**What a picture can miss**
- A pixel of the side view is the mean over its height, at the middle of its column. So a focus that's smaller than a pixel looks dimmer than it is, or is missed. The table of waists lists every focus, and you can mark a plane there to see it.
- A cross-section's peak is that of its pixels' centers. That's 14% low for the sharpest spot at order 100, 1.6% low at order 30, and 0.2% low at order 10.

**Where rounding shows**
- Lengths are rounded to a picometer. Rounding a focal length can move a wide beam's waist by much more than a nanometer.
- Phases have about 15 digits. So zx, zy and a plane at a Gouy phase can be off by more than a nanometer where a beam is around a meter wide or more. After hundreds of lenses, a plane at a Gouy phase can be a few nanometers off even for a 50 mm beam.
- Rounding can show in the second table, mostly in R, where a beam is many meters wide or too steep for paraxial optics. A 50 mm waist at 193 nm, through a 25 mm lens, has an R of 24.996 mm at the focal plane, where it should have 25.

**Files**
- If a picture's name in the folder is a symbolic link, the run fails with exit code 2, and the link's target is kept.

## What's proved, and what's only tested

`stet prove` checks the proofs, and `stet test --scripts` runs the tests. The tests of the whole command are in `src/command/`, by subject.

**These are proved,** starting from the lengths, modes and line numbers that were read from the file.
- A bench with a negative gap is refused by the line of the first one. On any other bench of up to 1,000 km, the first typed plane that's outside is refused by its line, and that check refuses nothing else. Nothing is drawn or saved for a bench that's refused.
- A run that succeeds has saved the side view and a cross-section of every plane. Each file is exactly its PPM header plus three bytes for each pixel that it states, and is synced to the disk. It's only saved after a check that it isn't the bench file, and nothing is deleted.
- The beam starts as far from its waist as the bench says, and goes through every element once, in order. Its Gouy phase starts at 0 and doesn't jump at a lens. A mode's Gouy phase is (m + n + 1) times the beam's, and every mode that still has weight once the mix is scaled to one watt is in the pattern once, with that phase added to its input phase.
- Each cross-section is drawn from the beam at its own plane. A typed plane stays where it was typed, and a found plane gets the same picture as a typed one with the same number and z.
- The stretches run from the bench's start to its end, and meet just where the lenses stand. If a plane at a waist is accepted, that waist exists and is reached. If a plane at a Gouy phase is accepted, the phase isn't negative and the plane is on the bench. The rounding to a nanometer never takes a place out of its stretch, though it's only tested that every worked-out place gets that rounding.
- No intensity goes past the top of its picture's range. A cross-section's top is the `scale`, or its brightest pixel's intensity if that's higher. That the colors and the bar's labels match that top is only tested.
- The `scale` line's value changes no table or side view.
- If any plane's top is over the scale, a run that succeeds ends with a warning that's made from just those planes and the highest of their tops. A run warns only if it has found one of the three causes, and never if it fails.

**These are only tested.**
- The formulas for gaps, lenses and fields are compared with ray optics on generated benches, and with a direct Huygens–Fresnel integral for orders up to 3. Orders up to 100 are tested by a spot that's far off the axis, which has to keep its shape and follow its ray.
- The pictures are read back as a person would read them, by their own ticks, labels and color bars. At four planes of a mix of six modes, they match that integral to within 2.5% of the peak and 3°. The side view is tested to keep all of the light, to show the beam in every column, and to label its lenses truly.
- The places and widths of the waists, and the places of found planes, are tested on generated benches. So is the rule that such a plane isn't wrongly refused, even at the bench's very end.
- Reading the file, rounding its lengths, scaling its weights, and refusing a beam that grows too wide are tested, as are the printed tables and the messages.
- Finding a steep beam or old pictures, and warning of them, are tested on generated benches and folders. So is typing in the value from the warning of brightness. That a `scale` leaves the phase plots alone is tested on two benches.
- The pictures' paths, a power cut after a run, the largest inputs and the two benches on this page are tested too.

Indexes and number ranges that aren't proved, such as that a label fits in its picture, are checked as the program runs.
