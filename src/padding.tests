import ./due { Piece }
import ./helpers { span }

fn due_metal(along: Span, around: Span) -> Band {
  Band { along, pieces: [Piece { around, lost_by: none }] }
}

const job = Region { along: span(40, 50), around_from: 40, width: 40 }
const ample = Reach { length: 1000, width: 1000 }

// The job's ends along, its start around and its width, once it's padded on a pipe of 120 mm.
fn grown(pad: Size, reach: Reach = ample, others: [Band] = []) -> (Int, Int, Int, Int) {
  box = padded(job, pad, reach, others, 120)
  (box.along.from, box.along.to, box.around_from, box.width)
}

test "a job grows by the pad on all four sides" {
  expect grown(0) == (40, 50, 40, 40)
  expect grown(5) == (35, 55, 35, 50)
  expect grown(5, Reach { length: 20, width: 50 }) == (35, 55, 35, 50)
}

test "a job whose padded sides meet or pass each other goes once around, if the scanner does" {
  reach = Reach { length: 1000, width: each(120, 121, 1000) }
  expect grown(39, reach).3 == 118 and grown(40, reach).3 == 120 and grown(400, reach).3 == 120
  expect grown(40, Reach { length: 1000, width: 119 }).3 == 119
}

test "the reach cuts the pad evenly, and only in the direction where it has to" {
  expect grown(5, Reach { length: 14, width: 60 }) == (38, 52, 35, 50)
  expect grown(5, Reach { length: 60, width: 43 }) == (35, 55, 39, 43)
  expect grown(5, Reach { length: 10, width: 40 }) == (40, 50, 40, 40)
}

test "a side of a pad stops at another job's due metal" {
  expect grown(5, ample, [due_metal(span(50, 51), span(79, 80))]) == (35, 50, 35, 50)
  expect grown(5, ample, [due_metal(span(0, 38), span(0, 120))]) == (38, 55, 35, 50)
  expect grown(5, ample, [due_metal(span(45, 46), span(84, 90))]) == (35, 55, 35, 49)
  expect grown(5, ample, [due_metal(span(45, 46), span(85, 90))]) == (35, 55, 35, 50)
  expect grown(50, ample, [due_metal(span(45, 46), span(115, 116))]) == (-10, 100, 116, 119)
}

test "due metal off a corner cuts the pad around, and not along" {
  expect grown(5, ample, [due_metal(span(52, 60), span(0, 39))]) == (35, 55, 39, 46)
}

test "a side of a pad takes the reach that the opposite side can't use" {
  expect grown(5, Reach { length: 16, width: 60 }, [due_metal(span(51, 60), span(0, 120))])
    == (35, 51, 35, 50)
}
