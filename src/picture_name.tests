type PlaneNumber = Int where it >= 1

test "a plane's number is read back from its picture's name" (number: PlaneNumber) {
  expect plane_digits(of_plane(number)) == "{number}"
}

expect plane_digits(side_view) is none
