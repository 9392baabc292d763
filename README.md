# Beam Mode Snapshots

Shows what a mix of Hermite–Gaussian laser modes looks like after a row of gaps and thin lenses. Each mode keeps its own Gouy phase, so the pattern reshapes as it travels. The optics are paraxial, with no apertures or losses.

    stet build
    tmp/main examples/relay.bench tmp/pictures

That saves these in the folder, and prints a table of widths and phases.
- `side.ppm` is the intensity along the bench, seen from the side (y) and from above (x), on one logarithmic scale. Lenses are blue lines, and marked planes are green dashes.
- `plane-1.ppm`, `plane-2.ppm` and so on are the cross-sections, in the file's order. Each has the intensity on a linear scale, and the phase beside it. Each is zoomed to fit its own beam, so compare sizes by the axes.

It exits with 1 if the bench is refused, and with 2 for a wrong command line or a file that can't be read or written.

## The bench file

    wavelength 1064 nm                # optional, and 632.8 nm if it's left out
    waist 0.3 mm                      # the 1/e² radius, at z = 0
    mode 0 0 weight 1 phase 0 deg     # m (along x) and n (along y), each from 0 to 100
    mode 1 0 weight 0.6 phase 90 deg  # a weight is an amplitude; a phase is in deg or rad
    gap 150 mm                        # gaps and lenses, in the order that the beam meets them
    lens 150 mm                       # the focal length, negative for a diverging lens
    gap 400 mm
    plane 300 mm                      # a cross-section, this far from the start

Lengths are in `nm`, `um`, `mm`, `cm` or `m`, with a space before the unit.

## The table

It lists each mode's share of the power and its input phase. Then it has a row for the input, the end of each element, and each plane.

| Column | Meaning |
|-|-|
| z | The distance from the start |
| w | The 1/e² radius of the fundamental mode |
| Wx, Wy | The half-widths of the mixed pattern: twice its standard deviation, or half of D4σ |
| R | The wavefront's radius, which is negative where the beam converges |
| Gouy | The beam's Gouy phase since the input |
| HGm,n | That mode's Gouy phase since the input, without its input phase |

## How it's checked

**Proved**
- On a bench of up to 1,000 km, a negative gap or a plane outside the bench is refused with the line number of such a gap or plane, and the check refuses no other gap or plane. Nothing is drawn or saved until the bench file has been accepted. Reading the file's text into lengths and line numbers is only tested.
- Every file that's saved is exactly its PPM header plus three bytes for each pixel of the width and height that it states.
- The top of a scale is the greatest intensity that's put on it, so none goes past it. Turning a place on the scale into a color is only tested: the colors get steadily brighter, up to white, which no pixel can exceed.
- A mode's Gouy phase is (m + n + 1) times the beam's, and a lens doesn't change the beam's. What the beam gains in a gap, and that the table and pictures use these phases, are only tested.

**Only tested**
- The field, the widths and the side view's intensities match a direct Huygens–Fresnel integral that knows nothing of Gouy phases, for a mix of six modes on four benches.
- A focus that's thinner than a pixel keeps all of its light in the side view.
- The table, the labels, and the largest inputs. All 10,201 modes at once take about 16 seconds on four cores, and a usual bench about a tenth of a second.

Indexes and number ranges that aren't proved are checked at run time.
