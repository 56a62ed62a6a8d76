fn not_a_number() -> Str {
  each(
    "",
    " 5",
    "5 ",
    "+5",
    "--5",
    "-",
    "5.0",
    "1e3",
    "0b1",
    "1_0",
    "٥",
    "1000000000",
    "0000000005",
  )
}

test "a reach is two numbers of at least 1" {
  expect Reach.read("1x999999999") == Reach { length: 1, width: 999_999_999 }
  expect Reach.read(each("50", "0x40", "50x0", "-50x40", "50x-40", "50X40", "5x4x3")) is none
}

test "a margin is at least 1, and a tolerance at least 0" {
  expect Margin.read("1")?.millimeters == 1 and Margin.read("000000025")?.millimeters == 25
  expect Margin.read("0") is none and Margin.read("-1") is none
  expect Tolerance.read("0")?.area == 0 and Tolerance.read("999999999")?.area == 999_999_999
  expect Tolerance.read("-1") is none
}

test "a pad is at least 0" {
  expect Pad.read("0")?.millimeters == 0 and Pad.read("999999999")?.millimeters == 999_999_999
  expect Pad.read(each("-1", "-0")) is none
}

test "every number is whole, with nine digits at most" {
  bad = not_a_number()
  expect Reach.read("{bad}x4") is none and Reach.read("4x{bad}") is none
  expect Margin.read(bad) is none and Tolerance.read(bad) is none and Pad.read(bad) is none
  for scope in ["{bad}:999999999", "-9:{bad}", "0:9,{bad}:9", "0:9,0:{bad}"] {
    expect Scope.read(scope) is none
  }
}

fn on_a_pipe_of_60(scope: Str) -> Region? { (try Scope.read(scope)).region(60) }

test "a scope runs downstream, and is the whole ring unless it has an arc" {
  expect on_a_pipe_of_60("-999999999:-5")
    == Region { along: Span { from: -999_999_999, to: -5 }, around_from: 0, width: 60 }
  expect Scope.read(each("5:5", "6:5", "5", "0:5:9", "0:5,", "0:5,1:2,3:4", "-1000000000:0"))
    is none
}

test "a scope's arc runs clockwise, and crosses the top if TO is smaller" {
  (arc, around_from, width) =
    each(("0:60", 0, 60), ("59:60", 59, 1), ("0:1", 0, 1), ("50:20", 50, 30), ("2:1", 2, 59))
  expect on_a_pipe_of_60("0:9,{arc}")
    == Region { along: Span { from: 0, to: 9 }, around_from, width }
}

test "a scope's arc has to fit the pipe" {
  expect on_a_pipe_of_60("0:9,{each("60:10", "10:61", "10:0", "10:10", "0:0", "60:60", "-1:5")}")
    is none
}
