// The table of waists, and the planes that are found at a waist or at a Gouy phase.
import server/scenarios { read_file_bytes, run_command, write_file }
import ../diffraction
import ../main { expect_tables, is_whole_ppm, number_in, table_rows, with_bench }

test "a waist's row has the least widths that the table shows along its stretch" with scenarios {
  modes = diffraction.mix_text.replace("0.25 mm", "0.25 mm at 200 mm")
  bench_text = "{modes}\ngap 100 mm\nlens 150 mm\n{"gap 1 mm\n".repeat(300)}"
  with_bench(bench_text, () => {
    printed = run_command("bench out").stdout
    waist = table_rows(printed, 2)[1].words().list()
    rows = table_rows(printed, 1)[2..].map(row => row.words().list())

    // The columns of w, Wx and Wy, and those of their places and least values in the waist's row.
    for (column, place_column, least_column) in [(4, 3, 4), (5, 6, 7), (6, 8, 9)] {
      (place, least) = (number_in(waist[place_column]), number_in(waist[least_column]))
      narrowest = rows.min_by(row => number_in(row[column])) else panic("there are rows")
      expect least <= number_in(narrowest[column]) < least * 1.0002
      expect number_in(narrowest[3]).is_near(place, 1)
    }
  })
}

test "a waist that's more than 1,000 km away is far" with scenarios {
  text = """
    waist 1 m
    mode 0 0 weight 1 phase 0 deg
    gap 100000 m
    lens 1000000 m
    """
  expect_tables(text, """
            power  phase
                %    deg
    HG0,0  100.00   0.00

                                z       w      Wx      Wy            R  Gouy  HG0,0
                               mm      mm      mm      mm           mm   deg    deg
    input                       0    1000    1000    1000         flat  0.00   0.00
    gap 100000000 mm    100000000  1000.2  1000.2  1000.2   2.4657e+11  1.15   1.15
    lens 1000000000 mm  100000000  1000.2  1000.2  1000.2  -1.0041e+09  1.15   1.15

             reached    z     w0          zR   zx     Wx   zy     Wy
                       mm     mm          mm   mm     mm   mm     mm
    waist 0      yes    0   1000  4.9646e+09    0   1000    0   1000
    waist 1       no  far  198.2  1.9502e+08  far  198.2  far  198.2
    """)
}

test "a beam may arrive converging" with scenarios {
  text = """
    waist 0.1 mm at 250 mm
    mode 0 0 weight 1 phase 0 deg
    mode 2 0 weight 0.5 phase 0 deg
    gap 400 mm
    plane waist 0
    plane gouy 0 deg
    """
  expect_tables(text, """
           power  phase
               %    deg
    HG0,0  80.00   0.00
    HG2,0  20.00   0.00

                  z        w        Wx       Wy        R    Gouy   HG0,0   HG2,0
                 mm       mm        mm       mm       mm     deg     deg     deg
    input         0   0.5134     0.879   0.5134  -259.86    0.00    0.00    0.00
    plane 2       0   0.5134     0.879   0.5134  -259.86    0.00    0.00    0.00
    plane 1     250      0.1  0.086861      0.1     flat   78.77   78.77  236.30
    gap 400 mm  400  0.31826   0.49111  0.31826   166.43  150.45  150.45  451.36

             reached    z   w0      zR          zx        Wx   zy   Wy
                       mm   mm      mm          mm        mm   mm   mm
    waist 0      yes  250  0.1  49.646  257.542269  0.082994  250  0.1
    """)
}

test "a plane at a waist is where the lens focuses, and is flat" with scenarios {
  text = """
    wavelength 1064 nm
    waist 0.3 mm
    mode 0 0 weight 1 phase 0 deg
    gap 100 mm
    lens 300 mm
    gap 400 mm
    plane 400 mm
    plane waist 1
    """
  expect_tables(text, """
            power  phase
                %    deg
    HG0,0  100.00   0.00

                          z        w       Wx       Wy        R    Gouy   HG0,0
                         mm       mm       mm       mm       mm     deg     deg
    input                 0      0.3      0.3      0.3     flat    0.00    0.00
    gap 100 mm          100  0.32054  0.32054  0.32054   806.16   20.62   20.62
    lens 300 mm         100  0.32054  0.32054  0.32054  -477.81   20.62   20.62
    plane 2      237.274513   0.2706   0.2706   0.2706     flat   53.03   53.03
    plane 1             400  0.33868  0.33868  0.33868      450   90.00   90.00
    gap 400 mm          500  0.42585  0.42585  0.42585   440.66  103.58  103.58

             reached           z      w0      zR          zx      Wx          zy      Wy
                              mm      mm      mm          mm      mm          mm      mm
    waist 0      yes           0     0.3  265.74           0     0.3           0     0.3
    waist 1      yes  237.274513  0.2706  216.21  237.274513  0.2706  237.274513  0.2706
    """)
}

test "a plane at a waist where the next lens stands shows the beam after the lens" with scenarios {
  text = """
    waist 0.2 mm at -10 cm
    mode 0 0 weight 1 phase 0 deg
    lens 100 mm
    gap 100 mm
    lens 50 mm
    lens -200 mm
    gap 20 mm
    plane waist 1
    """
  expect_tables(text, """
            power  phase
                %    deg
    HG0,0  100.00   0.00

                    z         w        Wx        Wy        R   Gouy  HG0,0
                   mm        mm        mm        mm       mm    deg    deg
    input           0   0.22393   0.22393   0.22393   494.35   0.00   0.00
    lens 100 mm     0   0.22393   0.22393   0.22393  -125.36   0.00   0.00
    gap 100 mm    100   0.10071   0.10071   0.10071     flat  63.27  63.27
    lens 50 mm    100   0.10071   0.10071   0.10071      -50  63.27  63.27
    lens -200 mm  100   0.10071   0.10071   0.10071  -66.667  63.27  63.27
    plane 1       100   0.10071   0.10071   0.10071  -66.667  63.27  63.27
    gap 20 mm     120  0.081056  0.081056  0.081056   -247.9  92.84  92.84

             reached           z        w0      zR          zx        Wx          zy        Wy
                              mm        mm      mm          mm        mm          mm        mm
    waist 0       no        -100       0.2  198.58        -100       0.2        -100       0.2
    waist 1      yes         100   0.10071  50.357         100   0.10071         100   0.10071
    waist 2       no  125.177676  0.070962  24.999  125.177676  0.070962  125.177676  0.070962
    waist 3       no  124.218764  0.080364  32.063  124.218764  0.080364  124.218764  0.080364
    """)
}

test "found planes are numbered in the file's order, and a mix needn't be narrowest at a waist"
    with scenarios {
  text = """
    wavelength 1064 nm
    waist 0.3 mm
    mode 0 0 weight 1 phase 0 deg
    mode 1 0 weight 0.6 phase 0 deg
    mode 0 2 weight 0.7 phase 90 deg
    plane gouy 3 rad
    gap 150 mm
    lens 150 mm
    gap 400 mm
    lens 200 mm
    gap 250 mm
    lens -300 mm
    gap 100 mm
    plane gouy 45 deg
    plane waist 1
    """
  expect_tables(text, """
           power  phase
               %    deg
    HG0,0  54.05   0.00
    HG1,0  19.46   0.00
    HG0,2  26.49  90.00

                           z        w       Wx       Wy        R    Gouy   HG0,0   HG1,0   HG0,2
                          mm       mm       mm       mm       mm     deg     deg     deg     deg
    input                  0      0.3  0.29523  0.43052     flat    0.00    0.00    0.00    0.00
    gap 150 mm           150  0.34449  0.35637  0.36833   620.77   29.44   29.44   58.89   88.33
    lens 150 mm          150  0.34449  0.35637  0.36833  -197.79   29.44   29.44   58.89   88.33
    plane 2        215.32957  0.23948  0.26002  0.23819  -169.34   45.00   45.00   90.00  135.00
    plane 3              300  0.16934  0.19959  0.24302     flat   90.00   90.00  180.00  270.00
    gap 400 mm           550   0.5279  0.53099    0.869   278.68  161.29  161.29  322.58  483.87
    lens 200 mm          550   0.5279  0.53099    0.869  -708.41  161.29  161.29  322.58  483.87
    plane 1       676.468486  0.44118  0.43604  0.67754  -717.97  171.89  171.89  343.77  515.66
    gap 250 mm           800  0.37738  0.37239  0.50924  -939.09  186.44  186.44  372.88  559.32
    lens -300 mm         800  0.37738  0.37239  0.50924   440.83  186.44  186.44  372.88  559.32
    gap 100 mm           900  0.47161  0.47305  0.56756   466.38  197.41  197.41  394.82  592.23

             reached           z       w0      zR          zx       Wx           zy       Wy
                              mm       mm      mm          mm       mm           mm       mm
    waist 0      yes           0      0.3  265.74           0  0.29523   138.092093  0.36783
    waist 1      yes         300  0.16934   84.67         300  0.19959   256.000289  0.20763
    waist 2       no  956.844876  0.34443  350.27  906.448951  0.35306  1017.252423  0.35009
    waist 3       no  589.981543  0.27307  220.17  626.096548  0.28497   651.527396  0.47375
    """)
}

test "a waist and a phase are found at the end of a bench that a script wrote" with scenarios {
  text = """
    waist 0.05 mm
    mode 0 0 weight 1 phase 0 deg
    gap 33.333333333333336 mm
    lens 33.333333333333336 mm
    gap 33.333333333333336 mm
    gap 33.333333333333336 mm
    lens 33.333333333333336 mm
    gap 33.333333333333336 mm
    plane waist 2
    plane gouy 180 deg
    """
  expect_tables(text, """
            power  phase
                %    deg
    HG0,0  100.00   0.00

                                      z        w       Wx       Wy        R    Gouy   HG0,0
                                     mm       mm       mm       mm       mm     deg     deg
    input                             0     0.05     0.05     0.05     flat    0.00    0.00
    gap 33.333333333 mm    33.333333333  0.14329  0.14329  0.14329   37.955   69.58   69.58
    lens 33.333333334 mm   33.333333333  0.14329  0.14329  0.14329  -273.76   69.58   69.58
    gap 33.333333334 mm    66.666666667  0.13428  0.13428  0.13428     flat   90.00   90.00
    gap 33.333333333 mm             100  0.14329  0.14329  0.14329   273.76  110.42  110.42
    lens 33.333333334 mm            100  0.14329  0.14329  0.14329  -37.955  110.42  110.42
    gap 33.333333333 mm   133.333333333     0.05     0.05     0.05     flat  180.00  180.00
    plane 1               133.333333333     0.05     0.05     0.05     flat  180.00  180.00
    plane 2               133.333333333     0.05     0.05     0.05     flat  180.00  180.00

             reached              z       w0      zR             zx       Wx             zy       Wy
                                 mm       mm      mm             mm       mm             mm       mm
    waist 0      yes              0     0.05  12.411              0     0.05              0     0.05
    waist 1      yes      66.666667  0.13428  89.523      66.666667  0.13428      66.666667  0.13428
    waist 2      yes  133.333333333     0.05  12.411  133.333333333     0.05  133.333333333     0.05
    """)
}

test "a found plane's picture is the one that typing in its z gives" with scenarios {
  text = each(
    Text("{diffraction.mix_text}\ngap 100 mm\nlens 170 mm\ngap 300 mm"),
    // Here a nanometer shows, and the waist is at the next lens.
    Text("waist 5 mm\nmode 1 1 weight 1 phase 0 deg\ngap 5 mm\nlens 5 mm\ngap 5 mm\nlens 1 mm"),
  )
  with_bench("{text}\nplane waist 1\nplane gouy 77 deg", () => {
    rows = table_rows(run_command("bench found").stdout, 1)
    var typed = copy text
    for name in ["plane 1", "plane 2"] {
      row = rows.first_where(row => row.starts_with(name)) else panic("it has no row")
      typed.add("\nplane {row.words().list()[2]} mm")
    }

    write_file("other", typed)
    expect run_command("other typed").exit_code == 0
    for name in ["side.ppm", "plane-1.ppm", "plane-2.ppm"] {
      expect is_whole_ppm("found/{name}")
      expect read_file_bytes("found/{name}") == read_file_bytes("typed/{name}")
    }
  })
}
