import ./helpers { drawn, span, travel }

// Three lines of two samples, from 100 along and 20 around a pipe of 60.
fn heading(samples: Direction, lines: Direction) -> Scan {
  Scan {
    ..drawn(["12", "34", "56"], along: 100, around: 20),
    samples: travel(samples, 4, 2),
    lines: travel(lines, 7, 3),
  }
}

fn last_place(source: Scan) -> (Span, Span) {
  footprint = source.footprint(2, 1)
  (footprint.along, footprint.around.before_top)
}

test "a scan can run in any of eight ways" {
  expect last_place(heading(:clockwise, :downstream)) == (span(114, 121), span(24, 28))
  expect last_place(heading(:clockwise, :upstream)) == (span(79, 86), span(24, 28))
  expect last_place(heading(:counterclockwise, :downstream)) == (span(114, 121), span(12, 16))
  expect last_place(heading(:counterclockwise, :upstream)) == (span(79, 86), span(12, 16))
  expect last_place(heading(:downstream, :clockwise)) == (span(104, 108), span(34, 41))
  expect last_place(heading(:upstream, :clockwise)) == (span(92, 96), span(34, 41))
  expect last_place(heading(:downstream, :counterclockwise)) == (span(104, 108), span(59, 60))
  expect last_place(heading(:upstream, :counterclockwise)) == (span(92, 96), span(59, 60))
}

test "a reading can lie across the top, and a scan can go on past it" {
  source = drawn(["99"], around: 56)
  expect source.arc_around(0) == Arc { before_top: span(56, 60), past_top: span(0, 6) }
  expect source.arc_around(1) == Arc { before_top: span(6, 16), past_top: span(0, 0) }
}

test "readings are stored one line after another" {
  expect drawn(["12", "34", "56"]).reading(1, 0) == :valid(300)
}
