import ./helpers { Survey, drawn, pitted, travel }
import ./model { Square, Taken, Wall }

// The cells as `drawn` takes them, with a dot where no scan reached.
fn drawing(scans: [Scan]) -> List<Text> {
  Mosaic(scans).cells.map(
    row => row
      .map(cell => match cell?.reading {
        some(:valid(thickness)) => "{thickness / 100}"
        some(:lost(_)) => "x"
        none => "."
      })
      .join("")
  )
}

test "the thinnest reading is kept, in either order" {
  (first, second) = (drawn(["937"]), drawn(["528"], around: 10))
  expect drawing([first, second]) == ["9328."]
  expect drawing([second, first]) == ["9328."]
}

test "lost contact neither hides a reading nor counts as one" {
  expect drawing([drawn(["x9x0"]), drawn(["9xxx"])]) == ["99x0."]
}

test "a finer scan clears only the lost contact that it covers" {
  expect drawing([drawn(["x"]), drawn(["9"], spacing: 5)]) == ["9x.", "x."]
}

test "a cell is confirmed only by a valid reading that's as fine as any lost one there" {
  scans = [drawn(["9x"], spacing: 20), drawn(["x9"])]
  expect Mosaic(scans).cells[0].map(cell => state_of(cell))
    == [:lost_contact, :confirmed, :lost_contact, :blank]
}

test "a scan that goes more than once around overlaps itself" {
  expect drawing([drawn(["38999x52"])]) == ["32999x"]
}

test "of two equal readings, the map keeps that of the scan that was named first" {
  cell = Mosaic([drawn(["94"], around: 50), drawn(["4"])]).cells[0][0]
  expect cell?.source == Source { scan: 0, line: 0, sample: 1 }
}

test "of a scan's equal readings the map keeps the earlier, even if samples run along the pipe" {
  twice_around = Scan {
    ..drawn(["94", "44"]),
    samples: travel(:downstream, 10, 2),
    lines: travel(:clockwise, 60, 2),
  }

  expect Mosaic([twice_around]).cells.map(row => row[0]?.source)
    == [Source { scan: 0, line: 1, sample: 0 }, Source { scan: 0, line: 0, sample: 1 }]
}

test "every square millimeter of the map matches the model's" (survey: Survey) {
  mosaic = Mosaic(survey.scans())
  wall = Wall(survey.scans())
  var squares = 0
  for row, cells in mosaic.cells {
    for column, cell in cells {
      kept = cell.map(entry => Taken {
        reading: entry.reading,
        scan: entry.source.scan,
        line: entry.source.line,
        sample: entry.source.sample,
      })

      (rings, arc) = (mosaic.grid.along.span(row), mosaic.grid.rings[row].span(column))
      for along in rings.from..rings.to {
        for around in arc.from..arc.to {
          expect kept == wall.kept(Square { along, around })
          squares += 1
        }
      }
    }
  }

  expect squares == wall.squares().size
}

test "a fine scan around one weld doesn't cut up the rest of a long pipe" {
  weld = drawn(["9".repeat(1000)], spacing: 1, circumference: 1000)
  strip = drawn(List.filled(500, "99"), along: 1, around: 490, circumference: 1000)

  // Each of the strip's rings has two readings, and unscanned metal on either side.
  expect Mosaic([weld, strip]).cells.sum(row => row.size) == 1000 + 500 * 4
}

// Time and memory go by the number of cells, and a reading has only two edges to cut a ring with.
test "a ring's cells are limited by the readings in that ring" (seed: u64) {
  scans = pitted(seed)
  (mosaic, wall) = (Mosaic(scans), Wall(scans))
  for row, cells in mosaic.cells {
    var readings = Set<Taken>()
    for around in 0..wall.circumference {
      square = Square { along: mosaic.grid.along.edges[row], around }
      if wall.taken.get(square) is some(taken) { readings.extend(taken) }
    }

    expect cells.size <= 1 + 2 * readings.size
  }
}
