import ./findings
import ./helpers { Survey, drawn, drawn_request, pitted, span }
import ./model { Square, Wall }
import ./plan_model
import ./scan { Scan }

fn due_on(map: Mosaic, scope: Region, margin: Int, tolerance: Int) -> List<Band> {
  zones = findings.patches(map, 5.00)
    .filter(patch => patch.may_be_larger)
    .map(patch => patch.extent.box.grown(margin, map.grid.circumference))
  find(map, scope, zones, tolerable_cells(map, findings.rescans(map), 5.00, tolerance))
}

test "a union joins spans that meet, and drops empty ones" {
  expect union([span(8, 9), span(0, 0), span(2, 4), span(1, 5), span(5, 6)])
    == [span(1, 6), span(8, 9)]
}

test "an area's whole size decides whether it's tolerated, even if little of it is in the scope" {
  map = Mosaic([drawn(["9xx999"])])
  scope = Region { along: span(0, 10), around_from: 0, width: 11 }
  expect tally(map, scope, due_on(map, scope, 1, 199))
    == Tally { confirmed: 100, due: 10, tolerated: 0 }
  expect tally(map, scope, due_on(map, scope, 1, 200))
    == Tally { confirmed: 100, due: 0, tolerated: 10 }
}

test "metal that wasn't scanned is never tolerated" {
  scope = Region { along: span(0, 10), around_from: 0, width: 60 }
  expect due_on(Mosaic([drawn(["9999x"])]), scope, 1, 999_999_999)
    == [Band { along: span(0, 10), pieces: [Piece { around: span(50, 60), lost_by: none }] }]
}

test "metal near an open patch is due across the top, past the map and outside the scope" {
  scope = Region { along: span(500, 501), around_from: 0, width: 1 }
  past_the_end = [span(0, 13), span(57, 60)].map(around => Piece { around, lost_by: none })
  expect due_on(Mosaic([drawn(["49999x"])]), scope, 3, 100) == [
    Band { along: span(-3, 0), pieces: past_the_end },
    Band { along: span(0, 10), pieces: [Piece { around: span(57, 60), lost_by: 0 }] },
    Band { along: span(10, 13), pieces: past_the_end },
    Band { along: span(500, 501), pieces: [Piece { around: span(0, 1), lost_by: none }] },
  ]
}

test "rings that are due alike share a band, and so do their cells a piece" {
  scope = Region { along: span(0, 30), around_from: 0, width: 60 }
  expect due_on(Mosaic([drawn(["9xx999", "9xx999", "9xx999"])]), scope, 1, 0)
    == [Band { along: span(0, 30), pieces: [Piece { around: span(10, 30), lost_by: 0 }] }]
}

fn expect_the_models(scans: [Scan], seed: u64) {
  (map, request) = (Mosaic(scans), drawn_request(seed, scans[0].circumference))
  bands = due_on(map, request.scope, request.margin, request.tolerance)
  var found = List<(Square, Int?)>()
  for band in bands {
    for along in band.along.from..band.along.to {
      for piece in band.pieces {
        for around in piece.around.from..piece.around.to {
          found.push((Square { along, around }, piece.lost_by.map(scan => Int(scan))))
        }
      }
    }
  }

  expected = plan_model.verdicts(Wall(scans), 500, request)
  expect found == expected.due.map(due => (due.square, due.lost_by))
  expect tally(map, request.scope, bands) == expected.tally
}

test "the due metal matches the model's" (survey: Survey, seed: u64) {
  expect_the_models(survey.scans(), seed)
}

test "the due metal of a pitted wall matches the model's" (wall_seed: u64, seed: u64) {
  expect_the_models(pitted(wall_seed), seed)
}
