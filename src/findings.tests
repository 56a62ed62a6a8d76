import ./helpers { Survey, drawn }
import ./model { Wall }
import ./region { Region }
import ./scan { Scan, Span }

fn thin_in(scans: [Scan]) -> List<Patch> { patches(Mosaic(scans), 5.00) }

test "a patch that crosses a scan's edge and the top is measured whole" {
  [patch] = thin_in([drawn(["999", "943", "999"], around: 30), drawn(["999", "299", "999"])])
    else panic("there's one patch")
  expect patch.extent == Extent {
    box: Region { along: Span { from: 10, to: 20 }, around_from: 40, width: 30 },
    area: 300,
  }

  expect patch.thinnest == Spot { thickness: 200, along: 10, around: 0 }
  expect patch.scans == [0, 1] and not patch.may_be_larger
}

test "metal that two scans read is counted once" {
  expect thin_in([drawn(["44"]), drawn(["33"], around: 5)]).map(patch => patch.extent.area) == [250]
}

test "a groove that rings the pipe is as wide as the pipe" {
  expect thin_in([drawn(["494949", "949494"], around: 7)]).map(patch => patch.extent) == [
    Extent {
      box: Region { along: Span { from: 0, to: 20 }, around_from: 0, width: 60 },
      area: 600,
    },
  ]
}

test "a wall at the limit isn't thin, and a hole is" {
  expect thin_in([drawn(["549059"])]).map(patch => patch.thinnest.thickness) == [0, 400]
}

test "lost contact doesn't join two patches, but each may be larger" {
  expect thin_in([drawn(["999999", "94x499", "999999"])]).map(patch => patch.may_be_larger)
    == [true, true]
}

test "a patch at an end of the map may be larger" {
  expect thin_in([drawn(["949999", "999999"])])[0].may_be_larger
}

test "the patches match the model's" (survey: Survey) {
  expect thin_in(survey.scans()).map(patch => Patch { ..patch, cells: [] })
    == Wall(survey.scans()).patches(500)
}

test "lost contact across the top is one area, apart from what wasn't scanned" {
  found = rescans(Mosaic([drawn(["9x"], around: 40), drawn(["x9"])]))
  ring = Span { from: 0, to: 10 }
  expect found.lost_contact.map(gap => (gap.extent, gap.scans.size))
    == [(Extent { box: Region { along: ring, around_from: 50, width: 20 }, area: 200 }, 2)]
  expect found.not_scanned.map(gap => gap.extent)
    == [Extent { box: Region { along: ring, around_from: 20, width: 20 }, area: 200 }]
}

test "a rescan clears an area of lost contact" {
  expect rescans(Mosaic([drawn(["99xx99"]), drawn(["99"], around: 20)]))
    == Rescans { lost_contact: [], not_scanned: [] }
}

test "the reading that clears lost contact needn't be the one that the map keeps" {
  map = Mosaic([drawn(["7"], spacing: 60), drawn(["x"]), drawn(["9"])])
  expect map.cells[0][0]?.reading == :valid(700) and rescans(map).lost_contact.is_empty()
}

test "an unconfirmed place is one area with the lost contact that it touches" {
  found = rescans(Mosaic([drawn(["9"], spacing: 20), drawn(["xx"], around: 10)]))
  expect found.lost_contact.map(gap => (gap.extent.area, gap.scans)) == [(200, [1])]
}

test "a millimeter between two scans is listed as not scanned" {
  found = rescans(Mosaic([drawn(["999999"]), drawn(["999999"], along: 11)]))
  expect found.not_scanned.map(gap => gap.extent) == [
    Extent {
      box: Region { along: Span { from: 10, to: 11 }, around_from: 0, width: 60 },
      area: 60,
    },
  ]
}

test "the areas to scan again match the model's" (survey: Survey) {
  (found, expected) = (rescans(Mosaic(survey.scans())), Wall(survey.scans()).rescans())
  expect found.lost_contact.map(gap => Gap { ..gap, cells: [] }) == expected.lost_contact
  expect found.not_scanned.map(gap => Gap { ..gap, cells: [] }) == expected.not_scanned
}

test "any wall is worn at the largest limit" {
  map = Mosaic([drawn(["9x"])])
  expect rescans(map).lost_contact[0].may_hide_a_pit(map, Limit.units(Int.max_value()))
}
