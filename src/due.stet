// Finds the metal that's due for another scan.
import ./findings { Rescans }
import ./grid { Axis, Place }
import ./groups { Mask }
import ./mosaic { Entry, Mosaic }
import ./region { Region }
import ./scan { Length, Span }

// Due metal in a band. `lost_by` is the scan whose lost reading counts there, if there is one.
pub data Piece { around: Span, lost_by: u32? }

// A length of pipe in which the same arcs are due throughout. They're in order from the top.
pub data Band { along: Span, pieces: List<Piece> }

// Returns the bands that have due metal, in order. `zones` are the places near open patches.
pub fn find(map: Mosaic, scope: Region, zones: [Region], tolerable: Mask) -> List<Band> {
  turn = map.grid.circumference
  axis = cut_along(map, scope, zones)
  waiting = zones.sorted_by(zone => zone.along.from)
  var bands = List<Band>(), present = List<Region>(), next = 0
  for at in 0..axis.cell_count() {
    along = axis.span(at)
    while next < waiting.size and waiting[next].along.from <= along.from {
      present.push(waiting[next])
      next += 1
    }

    present.retain(zone => along.from < zone.along.to)
    near = union(present.flat_map(zone => zone.arcs(turn)))
    var arcs = copy near
    if scope.along.has(along.from) { arcs.extend(scope.arcs(turn)) }
    wanted = union(arcs)
    pieces = if map.grid.along.cell_at(along.from) is some(row) {
      due_in_ring(map, row, tolerable, near, wanted)
    } else {
      wanted.map(around => Piece { around, lost_by: none })
    }

    if not pieces.is_empty() { add_band(edit bands, Band { along, pieces }) }
  }

  bands
}

// The ends of many zones can cut one ring into many bands, so neighbors that are alike are joined.
fn add_band(edit bands: List<Band>, take band: Band) {
  if edit bands.last() is some(last)
      and last.along.to == band.along.from
      and last.pieces == band.pieces {
    last.along.to = band.along.to
  } else {
    bands.push(band)
  }
}

// Cuts the pipe wherever a ring, the scope or a zone begins or ends.
fn cut_along(map: Mosaic, scope: Region, zones: [Region]) -> Axis {
  var edges = map.grid.along.edges + [scope.along.from, scope.along.to]
  for zone in zones { edges += [zone.along.from, zone.along.to] }
  Axis(edges)
}

// The same positions, as spans that are in order and apart.
fn union(spans: [Span]) -> List<Span> {
  var joined = List<Span>()
  for span in spans.sorted_by(span => span.from) {
    if span.is_empty() { continue }
    if edit joined.last() is some(last) and span.from <= last.to {
      last.to = max(last.to, span.to)
    } else {
      joined.push(span)
    }
  }

  joined
}

// A tolerable cell is due only where it's `near`, and any other that isn't confirmed is due where
// it's `wanted`.
fn due_in_ring(
  map: Mosaic,
  row: Size,
  tolerable: Mask,
  near: [Span],
  wanted: [Span],
) -> List<Piece> {
  var pieces = List<Piece>()
  for column, cell in map.cells[row] {
    if is_confirmed(cell) { continue }
    place = Place { row, column }
    due = if tolerable.has(place) { near } else { wanted }
    add_overlaps(edit pieces, map.grid.arc(place), due, cell?.finest.scan)
  }

  pieces
}

fn is_confirmed(cell: Entry?) -> Bool { cell?.finest.is_lost == false }

fn add_overlaps(edit pieces: List<Piece>, cell: Span, due: [Span], lost_by: u32?) {
  first = due.partition_point(span => span.to <= cell.from)
  for span in due[first..] {
    if span.from >= cell.to { break }
    add_piece(edit pieces, Piece { around: span.common(cell), lost_by })
  }
}

// Neighbors share a piece, or a wall that's all lost would need one for every cell.
fn add_piece(edit pieces: List<Piece>, piece: Piece) {
  if edit pieces.last() is some(last)
      and last.around.to == piece.around.from
      and last.lost_by == piece.lost_by {
    last.around.to = piece.around.to
  } else {
    pieces.push(piece)
  }
}

// The cells of the lost-contact areas that are no larger than `tolerance`.
pub fn tolerable_cells(map: Mosaic, rescans: Rescans, tolerance: Int) -> Mask {
  var mask = Mask { rows: map.cells.map(row => List.filled(row.size, false)) }
  for gap in rescans.lost_contact {
    if gap.extent.area <= tolerance {
      for place in gap.cells { mask.rows[place.row][place.column] = true }
    }
  }

  mask
}

// Whether there's due metal in a rectangle that doesn't cross the top.
pub fn is_any_in(bands: [Band], along: Span, around: Span) -> Bool {
  if along.is_empty() or around.is_empty() { return false }
  first = bands.partition_point(band => band.along.to <= along.from)
  for band in bands[first..] {
    if band.along.from >= along.to { break }
    next = band.pieces.partition_point(piece => piece.around.to <= around.from)
    if band.pieces.get(next) is some(piece) and piece.around.from < around.to { return true }
  }

  false
}

// The scope's metal, in square millimeters.
pub data Tally { confirmed: Int, due: Int, tolerated: Int }

pub fn tally(map: Mosaic, scope: Region, bands: [Band]) -> Tally {
  turn = map.grid.circumference
  var confirmed = 0
  for row, cells in map.cells {
    for column, cell in cells {
      if is_confirmed(cell) {
        confirmed += scope.area_in(map.grid.along.span(row), map.grid.rings[row].span(column), turn)
      }
    }
  }

  due = bands.sum(band => band.pieces.sum(piece => scope.area_in(band.along, piece.around, turn)))
  Tally { confirmed, due, tolerated: scope.along.size() * scope.width - confirmed - due }
}
