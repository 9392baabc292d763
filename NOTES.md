# Notes

## Open questions about the spec
- **Is a mode's weight an amplitude or a power?** It's taken as an amplitude, so weights of 2 and 1 share the power 4 to 1.
- **What's the wavelength?** The spec doesn't list one, but a beam can't be traced without it. A bench file may give it, and otherwise it's a helium-neon laser's 632.8 nm.
- **Is the side view a slice or a projection?** It's a projection, as a beam looks in smoke. A slice through the axis would show nothing of a mode that's dark there.

## Rules that must always hold
1. Each mode's accumulated Gouy phase is (m + n + 1) times the beam's, and the beam's never jumps or starts again at a lens.
2. The widths and patterns that I'm shown are the ones that diffraction would give on my bench.
3. A plane outside the bench, or a negative gap, is refused by its line number before anything is drawn. A plane on the bench, even at its very end, is not.
4. Every PPM file is exactly its header plus three bytes per pixel of its stated width and height.
5. No pixel is brighter than the top of that picture's own scale.
6. The beam never vanishes from the side view, however tightly it's focused.
