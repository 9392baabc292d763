// The tables of modes, and of widths and phases.
import server/scenarios { run_command }
import ../main {
  expect_tables, focus, plain_beam, plain_mode_table, saved_image, table_rows, with_bench,
}

const focus_table = """
         power  phase
             %    deg
  HG0,0  80.00   0.00
  HG1,0  20.00  90.00

                 z         w       Wx        Wy        R    Gouy   HG0,0   HG1,0
                mm        mm       mm        mm       mm     deg     deg     deg
  input          0       0.5  0.59161       0.5     flat    0.00    0.00    0.00
  gap 100 mm   100   0.50162  0.59265   0.50162    15504    4.61    4.61    9.21
  lens 200 mm  100   0.50162  0.59265   0.50162  -202.61    4.61    4.61    9.21
  plane 1      300  0.080571  0.07024  0.080571      400   90.00   90.00  180.00
  gap 400 mm   500    0.5144  0.60092    0.5144   207.64  166.41  166.41  332.82

           reached           z       w0      zR          zx        Wx          zy       Wy
                            mm       mm      mm          mm        mm          mm       mm
  waist 0      yes           0      0.5  1241.1           0   0.59161           0      0.5
  waist 1      yes  297.420099  0.08031   32.02  298.595341  0.070116  297.420099  0.08031
  """

test "the table has a row for the input, each element and each plane" with scenarios {
  expect_tables(focus, focus_table)
}

test "a doughnut may be written with a µ, and with mixed line ends" with scenarios {
  text = "waist 250 µm\r\n# a doughnut\rmode 1 0 weight 1 phase 0 deg\n"
    + "mode 0 1 weight 1 phase 90 deg\r\nplane 0 cm"
  expect_tables(text, """
           power  phase
               %    deg
    HG1,0  50.00   0.00
    HG0,1  50.00  90.00

              z     w       Wx       Wy     R  Gouy  HG1,0  HG0,1
             mm    mm       mm       mm    mm   deg    deg    deg
    input     0  0.25  0.35355  0.35355  flat  0.00   0.00   0.00
    plane 1   0  0.25  0.35355  0.35355  flat  0.00   0.00   0.00

             reached   z    w0      zR  zx       Wx  zy       Wy
                      mm    mm      mm  mm       mm  mm       mm
    waist 0      yes   0  0.25  310.29   0  0.35355   0  0.35355
    """)
}

test "Gouy phases are shown unwrapped, and a mode's is (m + n + 1) times the beam's"
    with scenarios {
  // Each of these goes from one focal plane to the other, which is a quarter turn.
  quarters = "gap 1 m\nlens 1 m\ngap 1 m\n".repeat(5)
  text = """
    wavelength 3141.592654 nm  # This makes the Rayleigh range 1 m.
    waist 1 mm
    mode 0 2 weight 1 phase 30 deg
    mode 4 3 weight 1 phase 0 deg
    {quarters}
    plane 10 m
    """
  with_bench(text, () => {
    printed = run_command("bench out").stdout
    row = table_rows(printed, 1).last() else panic("there's a table")
    expect row.starts_with("plane 1") and row.ends_with("  450.00  1350.00  3600.00")
    expect saved_image("out/plane-1.ppm").title()
      == "plane 1, z = 10000 mm, w = 1 mm, Gouy phase 450.00 deg"
  })
}

test "a negative phase keeps its sign in the table" with scenarios {
  text = """
    waist 0.3 mm
    mode 0 0 weight 1 phase 0 deg
    mode 1 0 weight 0.6 phase {each("-1 rad", "-57.295779513 deg")}
    gap 200 mm
    plane 200 mm
    """
  table_text = """
           power   phase
               %     deg
    HG0,0  73.53    0.00
    HG1,0  26.47  302.70

                  z        w       Wx       Wy       R   Gouy  HG0,0  HG1,0
                 mm       mm       mm       mm      mm    deg    deg    deg
    input         0      0.3  0.34233      0.3    flat   0.00   0.00   0.00
    gap 200 mm  200  0.32868  0.32605  0.32868  1198.2  24.11  24.11  48.23
    plane 1     200  0.32868  0.32605  0.32868  1198.2  24.11  24.11  48.23

             reached   z   w0      zR        zx       Wx  zy   Wy
                      mm   mm      mm        mm       mm  mm   mm
    waist 0      yes   0  0.3  446.81  161.6903  0.32506   0  0.3
    """
  expect_tables(text, table_text)
}

test "an input phase that rounds to a whole turn shows as 0.00, and a Gouy phase doesn't"
    with scenarios {
  text = """
    waist 0.5 mm
    mode 0 0 weight 2 phase 6.28318 rad
    mode 1 0 weight 1 phase -0.001 deg
    mode 0 1 weight 1 phase 359.994 deg
    mode 1 1 weight -0 phase 360 deg
    gap 100 mm
    lens 100 mm
    gap 200 mm
    lens 100 mm
    gap 100 mm
    """
  expect_tables(text, """
           power   phase
               %     deg
    HG0,0  66.67    0.00
    HG1,0  16.67    0.00
    HG0,1  16.67  359.99
    HG1,1   0.00    0.00

                   z        w       Wx       Wy        R    Gouy   HG0,0   HG1,0   HG0,1   HG1,1
                  mm       mm       mm       mm       mm     deg     deg     deg     deg     deg
    input          0      0.5   0.4714   0.4714     flat    0.00    0.00    0.00    0.00    0.00
    gap 100 mm   100  0.50162  0.47369  0.47369    15504    4.61    4.61    9.21    9.21   13.82
    lens 100 mm  100  0.50162  0.47369  0.47369  -100.65    4.61    4.61    9.21    9.21   13.82
    gap 200 mm   300  0.50162  0.47369   0.4737   100.65  175.39  175.39  350.79  350.79  526.18
    lens 100 mm  300  0.50162  0.47369   0.4737   -15504  175.39  175.39  350.79  350.79  526.18
    gap 100 mm   400      0.5   0.4714   0.4714     flat  180.00  180.00  360.00  360.00  540.00

             reached    z        w0      zR          zx        Wx          zy        Wy
                       mm        mm      mm          mm        mm          mm        mm
    waist 0      yes    0       0.5  1241.1    0.005025    0.4714    0.041129    0.4714
    waist 1      yes  200  0.040285  8.0571  199.999951  0.046517    199.9996  0.046517
    waist 2      yes  400       0.5  1241.1  400.005025    0.4714  400.041129    0.4714
    """)
}

test "a plane at the sum that a script printed is on the bench" with scenarios {
  tables = """
                  z       w      Wx      Wy           R  Gouy  HG0,0
                 mm      mm      mm      mm          mm   deg    deg
    input         0       1       1       1        flat  0.00   0.00
    gap 100 mm  100  1.0002  1.0002  1.0002  2.4657e+05  1.15   1.15
    gap 200 mm  300  1.0018  1.0018  1.0018       82457  3.46   3.46
    plane 1     300  1.0018  1.0018  1.0018       82457  3.46   3.46

             reached   z  w0      zR  zx  Wx  zy  Wy
                      mm  mm      mm  mm  mm  mm  mm
    waist 0      yes   0   1  4964.6   0   1   0   1
    """
  expect_tables(
    "{plain_beam}\ngap 0.1 m\ngap 0.2 m\nplane 0.30000000000000004 m",
    "{plain_mode_table}\n\n{tables}",
  )
}

test "a plane is after a lens that a script's gaps put a hair past it" with scenarios {
  tables = """
                                    z        w       Wx       Wy           R  Gouy  HG0,0
                                   mm       mm       mm       mm          mm   deg    deg
    input                           0        1        1        1        flat  0.00   0.00
    gap 33.333333333 mm  33.333333333        1        1        1  7.3945e+05  0.38   0.38
    gap 33.333333334 mm  66.666666667   1.0001   1.0001   1.0001  3.6977e+05  0.77   0.77
    gap 33.333333333 mm           100   1.0002   1.0002   1.0002  2.4657e+05  1.15   1.15
    lens 100 mm                   100   1.0002   1.0002   1.0002     -100.04  1.15   1.15
    plane 1                       100   1.0002   1.0002   1.0002     -100.04  1.15   1.15
    gap 10 mm                     110  0.90023  0.90023  0.90023     -90.045  1.28   1.28

             reached    z        w0      zR   zx        Wx   zy        Wy
                       mm        mm      mm   mm        mm   mm        mm
    waist 0      yes    0         1  4964.6    0         1    0         1
    waist 1       no  200  0.020143  2.0143  200  0.020143  200  0.020143
    """
  gaps = "gap 33.333333333333336 mm\n".repeat(3)
  expect_tables(
    "{plain_beam}\n{gaps}lens 100 mm\ngap 10 mm\nplane 100 mm",
    "{plain_mode_table}\n\n{tables}",
  )
}
