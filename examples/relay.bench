# An off-center spot is focused, recollimated and focused again.
wavelength 1064 nm
waist 0.3 mm

mode 0 0 weight 1   phase 0 deg
mode 1 0 weight 0.6 phase 0 deg
mode 0 2 weight 0.7 phase 90 deg

gap 150 mm
lens 150 mm
gap 400 mm
lens 200 mm
gap 250 mm
lens -300 mm
gap 100 mm

plane 0 mm
plane 300 mm
plane 700 mm
