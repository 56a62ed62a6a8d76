test "a spacing is kept if whole readings fit, and is otherwise the largest at which they do" {
  expect largest_that_fits(6, 396, 400) == 6 and largest_that_fits(6, 400, 402) == 6
  expect largest_that_fits(6, 397, 400) == 5 and largest_that_fits(10, 23, 25) == 8
}

test "a spacing that's larger than the reach comes down to the reach" {
  expect largest_that_fits(30, 15, 20) == 20
}

test "a prime number of millimeters that fills the reach takes a spacing of 1" {
  expect largest_that_fits(0xffff, 999_999_937, 999_999_937) == 1
}

test "a reach of 400 holds 396 mm of readings at a spacing of 6" {
  expect usable(Reach { length: 200, width: 400 }, Spacing { along: 10, around: 6 })
    == Reach { length: 200, width: 396 }
}
