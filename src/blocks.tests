import ./due { Piece }
import ./helpers { Survey, drawn_request, span }
import ./model { Wall }
import ./plan_model

fn band(along: Span, arcs: [Span], lost_by: u32? = none) -> Band {
  Band { along, pieces: arcs.map(around => Piece { around, lost_by }) }
}

// Each share's box and due area. The pipe is 60 mm around, and the scope begins at 0 along.
fn boxes(
  bands: [Band],
  length: Positive,
  width: Positive,
  around_from: Int = 0,
) -> List<(Region, Int)> {
  scope = Region { along: span(0, 1), around_from, width: 1 }
  shares(bands, scope, Reach { length, width }, 60, []).map(share => (share.box, share.due))
}

test "blocks go both ways along the pipe, and a ring's last one may be narrower" {
  expect boxes([band(span(-3, 4), [span(30, 60)])], 10, 50) == [
    (Region { along: span(-3, 0), around_from: 30, width: 20 }, 60),
    (Region { along: span(-3, 0), around_from: 50, width: 10 }, 30),
    (Region { along: span(0, 4), around_from: 30, width: 20 }, 80),
    (Region { along: span(0, 4), around_from: 50, width: 10 }, 40),
  ]
}

test "a job may cross the top, but not the scope's FROM" {
  either_side = [band(span(0, 1), [span(0, 2), span(59, 60)])]
  expect boxes(either_side, 1, 100, around_from: 30)
    == [(Region { along: span(0, 1), around_from: 59, width: 3 }, 3)]
  expect boxes(either_side, 1, 100)
    == [(Region { along: span(0, 1), around_from: 0, width: 60 }, 3)]
}

test "there may be 10,000 jobs, and no more" {
  expect boxes([band(span(0, 5000), [span(7, 9)])], 1, 1).size == 10_000
  expect boxes([band(span(0, 10_001), [span(7, 8)])], 1, 1) fails TooManyJobs {}
  expect boxes([band(span(-999_999_999, 999_999_999), [span(0, 60)])], 1, 1) fails TooManyJobs {}
}

test "a block names its finest lost scan, and on a tie the first" {
  spacings = [(3, 3), (1, 6), (3, 2)].map(((along, around)) => Spacing { along, around })
  order = each([2, 1, 0], [0, 1, 2], [1, 0, 2])
  bands = List.filled_by(3, at => band(span(at, at + 1), [span(0, 1)], u32(order[at])))
  scope = Region { along: span(0, 1), around_from: 0, width: 60 }
  expect shares(bands, scope, Reach { length: 9, width: 9 }, 60, spacings)[0].lost_by == 1
}

test "each block's box and area match the model's" (survey: Survey, seed: u64) {
  (wall, request) = (Wall(survey.scans()), drawn_request(seed, survey.circumference))
  squares = plan_model.verdicts(wall, 500, request).due
  bands = squares.map(due => {
    (along, around) = (due.square.along, due.square.around)
    band(span(along, along + 1), [span(around, around + 1)])
  })

  expect shares(bands, request.scope, request.reach, survey.circumference, [])
      .map(share => (share.box, share.due))
    == plan_model.by_block(wall, request, squares)
      .map(block => (plan_model.box_of(wall, request, block), Int(block.size)))
}
