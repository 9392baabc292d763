test "each unit" {
  expect read("632.8", "nm") == 0.000_000_632_8
  expect read("40", each("um", "µm", "μm")) == 0.000_04
  expect read("-150", "mm") == -0.15
  expect read("2.5e1", "cm") == 0.25
  expect read("+.5", "m") == 0.5
  expect read(each("0", "-0.0", "0e99"), "m") == 0
}

test "what's finer than a picometer is rounded away from zero" {
  expect read("33.333333333333333333333333", "mm") == 0.033_333_333_334
  expect read("-1e-400", "m") == -0.000_000_000_001
}

test "the longest length is 1,000 km" {
  expect read("1e6", "m") == longest
  expect read(
    each("1000000.0000000000001", "-1000001", "1e7", "1e99999999999999999999"),
    "m",
  ) fails :too_long
}

expect read(each("", "ten", "1,5", "inf", "nan"), "mm") fails :not_a_number
expect read("1", each("", "in", "MM")) fails :unknown_unit
expect in_millimeters(0.15) == "150"
expect in_millimeters(0) == "0"

test "a length reads back as it's printed" (length: Length) {
  expect read(in_millimeters(length), "mm") == length
}

test "a gap that's negative stays so, even if it's less than the last one was rounded by" {
  var ruler = Ruler()
  expect ruler.read_gap("0.0005", "nm") == 0.000_000_000_001
  expect ruler.read_gap(each("-0.0001", "-1e-400"), "nm") == -0.000_000_000_001
}

test "digits that are very far down are kept, and carry all the way up" {
  var ruler = Ruler()
  expect ruler.read_gap("1e-99999999999999999999", "m") == 0
  expect ruler.read_gap("0.0004{"9".repeat(1000)}", "nm") == 0
  expect ruler.read_gap("1e-1004", "nm") == 0.000_000_000_001
}

test "a place may be 0 with either sign, and as far as 1,000 km" {
  expect read_place(each("-0", "1e-400"), "m") == 0
  expect read_place(each("1e6", "999999.9999999999995"), "m") == longest
  expect read_place("1000000.0000000000001", "m") fails :too_long
}
