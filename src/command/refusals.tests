// A bench that's refused: the message, its line, and which of several problems is reported.
import server/scenarios
import ../main { expect_refusal, focus, plain_beam }

test "a bad bench is refused by line number, and nothing is drawn" with scenarios {
  (line, message) = each(
    ("gap -5 mm", "a gap can't be negative"),
    ("plane 501 mm", "the plane is outside the bench, which runs from 0 to 500 mm"),
    ("lens 50", "expected a line such as `lens 100 mm`"),
    ("mirror 5 mm", "a line begins with one of: wavelength, waist, mode, gap, lens, plane, scale"),
    ("gap five mm", "the length isn't a number"),
    ("gap 5 in", "a length's unit is nm, um, mm, cm or m"),
    ("gap 2e6 m", "a length can't be more than 1,000 km"),
    ("gap 1e6 m", "the bench can't be longer than 1,000 km"),
    ("wavelength 0 nm", "the wavelength has to be more than 0"),
    ("waist 1 mm", "this waist was already given"),
    ("mode 101 0 weight 1 phase 0 deg", "a mode's orders are whole numbers from 0 to 100"),
    ("mode 2 0 weight -1 phase 0 deg", "a weight is a number that's 0 or more"),
    ("mode 2 0 weight 1 phase 1 turn", "a phase is a number, and then deg or rad"),
    ("lens 0 mm", "a focal length can't be 0"),
    ("plane waist 0.5", "a waist's number is whole, and 0 or more, as in `plane waist 1`"),
    ("plane waist 2", "there's no such waist, as this bench's last is waist 1"),
    ("scale 4", "a scale is a number from 1e-30 to 1e30, and then W/mm2 or W/mm²"),
  )
  expect_refusal("{focus}\n{line}", "line 8: {message}")
}

test "a bench that can't be traced, or lacks a line, is refused too" with scenarios {
  (text, message) = each(
    (Text("{focus}\nlens 1 nm\ngap 1000 m"), "line 9: the beam's radius grows past 1,000 km here"),
    (Text("gap 1 m"), "there's no waist; add a line such as `waist 0.5 mm`"),
    (
      Text("waist 1 mm"),
      "no mode has any weight; add a line such as `mode 0 0 weight 1 phase 0 deg`",
    ),
  )
  expect_refusal(text, message)
}

test "a beam that arrives too wide is refused by its waist's line" with scenarios {
  expect_refusal(
    "mode 0 0 weight 1 phase 0 deg\nwaist 1 nm at 10000 m\ngap 1 m\n",
    "line 2: the beam's radius grows past 1,000 km here",
  )
}

test "a second waist is refused as a repeat, even if it's mistyped too" with scenarios {
  expect_refusal(
    "waist 1 mm\nmode 0 0 weight 1 phase 0 deg\nwaist 2 mm at 50mm\n",
    "line 3: this waist was already given",
  )
}

test "CR CR LF is one line end in a refusal's line number" with scenarios {
  expect_refusal(
    "waist 1 mm\r\r\nmode 0 0 weight 1 phase 0 deg\ngap 100 mm\r\r\nplane gouy -1e-999 deg\n",
    "line 4: a Gouy phase can't be negative",
  )
}

test "the advice for a mistyped waist has a place just if the line does" with scenarios {
  mode = "mode 0 0 weight 1 phase 0 deg"
  expect_refusal(
    "waist 1 mm at 50mm\n{mode}\ngap 100 mm\n",
    "line 1: expected a line such as `waist 0.5 mm at 250 mm`",
  )
  expect_refusal(
    "{mode}\nwaist 1mm\ngap 100 mm\n",
    "line 2: expected a line such as `waist 0.5 mm`",
  )
}

test "a negative weight that's too small for a float is refused" with scenarios {
  expect_refusal(
    "waist 0.5 mm\nmode 0 0 weight 1 phase 0 deg\nmode 1 0 weight -1e-999 phase 0 deg\ngap 100 mm\n",
    "line 3: a weight is a number that's 0 or more",
  )
}

test "a bench with a scale is refused by the right line" with scenarios {
  beam = "waist 0.5 mm\nmode 0 0 weight 1 phase 0 deg"
  bad_scale = "a scale is a number from 1e-30 to 1e30, and then W/mm2 or W/mm²"
  expect_refusal("{beam}\nscale 0 W/mm2\ngap 100 mm\nplane 50 mm\n", "line 3: {bad_scale}")
  expect_refusal("{beam}\ngap 100 mm\nplane 50 mm\nscale 2e30 W/mm2\n", "line 5: {bad_scale}")
  expect_refusal("{beam}\ngap -100 mm\nscale 400 W/cm2\nplane 0 mm\n", "line 4: {bad_scale}")
  expect_refusal(
    "scale 4 W/mm2\n{beam}\ngap 100 mm\nplane 50 mm\nscale 4 W/mm2\n",
    "line 6: this scale was already given",
  )
  expect_refusal(
    "scale 4 W/mm2\n{beam}\ngap 100 mm\nplane 101 mm\n",
    "line 5: the plane is outside the bench, which runs from 0 to 100 mm",
  )
}

test "half a picometer past the end is refused, and so is any negative gap or plane"
    with scenarios {
  outside = "the plane is outside the bench, which runs from 0 to 300 mm"
  (lines, message) = each(
    ("plane 300.0000000004 mm\nplane 300.0000000005 mm", Text("line 5: {outside}")),
    ("plane -0.0000000001 mm", Text("line 4: {outside}")),
    ("gap -0.0000000001 mm", Text("line 4: a gap can't be negative")),
  )
  expect_refusal("{plain_beam}\ngap 300 mm\n{lines}", message)
}

test "a plane at a waist that isn't reached is refused, with the waist's place" with scenarios {
  text = """
    waist 1 mm
    mode 0 0 weight 1 phase 0 deg
    lens 200 mm
    gap 150 mm
    plane waist 0
    plane waist 1
    """
  expect_refusal(
    text,
    "line 6: the waist isn't reached: it's at 199.675945 mm, and its stretch runs from 0 to 150 mm",
  )
}

test "a plane at a far waist is refused too" with scenarios {
  expect_refusal(
    "waist 1 m\nmode 0 0 weight 1 phase 0 deg\ngap 100000 m\nlens 1000000 m\nplane waist 1",
    "line 5: the waist isn't reached: it's far (over 1,000 km away), "
      + "and its stretch runs from 100000000 to 100000000 mm",
  )
}

test "the first plane that can't be found is the one that's refused" with scenarios {
  text = """
    waist 0.3 mm
    mode 0 0 weight 1 phase 0 deg
    gap 100 mm
    lens 100 mm
    gap 300 mm
    plane gouy 90 deg
    plane gouy 450 deg
    plane waist 2
    """
  expect_refusal(
    text,
    "line 7: the Gouy phase isn't reached: it's only 173.614959128 deg at the bench's end",
  )
  expect_refusal(text.replace("450", "-450"), "line 7: a Gouy phase can't be negative")
  expect_refusal(
    "plane waist 2\n{text.replace("450", "-450")}",
    "line 1: there's no such waist, as this bench's last is waist 1",
  )
}

test "every other refusal comes before a plane that can't be found" with scenarios {
  (rest, message) = each(
    (Text("{focus}\nplane"), "line 9: expected a line such as `plane 150 mm`"),
    (Text("{focus}\ngap -1 mm"), "line 9: a gap can't be negative"),
    (Text("plane 1 mm"), "line 2: the plane is outside the bench, which runs from 0 to 0 mm"),
    (Text("{focus}\nlens 1 nm\ngap 1000 m"), "line 10: the beam's radius grows past 1,000 km here"),
    (Text("gap 1 m"), "there's no waist; add a line such as `waist 0.5 mm`"),
  )
  expect_refusal("plane waist 9\n{rest}", message)
}

test "a bench with no light is refused before a plane that can't be found" with scenarios {
  expect_refusal(
    "waist 1 mm\nmode 0 0 weight 0 phase 0 deg\ngap 100 mm\nplane waist 3\n",
    "no mode has any weight; add a line such as `mode 0 0 weight 1 phase 0 deg`",
  )
}
