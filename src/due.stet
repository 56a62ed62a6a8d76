// Finds the metal that's due for another scan.
import ./findings { Limit, Rescans }
import ./grid { Axis, Place }
import ./groups { Mask }
import ./mosaic { Entry, Mosaic, state_of }
import ./region { Region }
import ./scan { Length, Span }

// Due metal in a band. `lost_by` is the scan whose lost reading counts there, if there is one.
pub data Piece { around: Span, lost_by: u32? } where around.from <= around.to

// A length of pipe in which the same arcs are due throughout. They're in order from the top.
pub data Band { along: Span, pieces: List<Piece> } where along.from < along.to

// Returns the bands that have due metal, in order. `zones` are the places near open patches.
pub fn find(map: Mosaic, scope: Region, zones: [Region], tolerable: Mask) -> List<Band> {
  spec circumference = map.grid.circumference
  proved require scope.fits(circumference), every zone in zones { zone.fits(circumference) }
  claim are_in_order(result)
  claim every along: Int {
    every around: Int {
      every lost_by: u32? {
        in_bands(result, along, around, lost_by)
          == is_due(map, scope, zones, tolerable, along, around, lost_by)
      }
    }
  }

  axis = cut_along(map, scope, zones)
  waiting = zones.sorted_by(zone => zone.along.from)
  var bands = List<Band>(), present = List<Region>(), next = 0
  for at in 0..axis.cell_count() {
    invariant every zone in present { zones.has(zone) and zone.along.from <= axis.edges[at] }
    invariant every zone in waiting[..next] {
      if axis.edges[at] < zone.along.to { present.has(zone) }
    }

    invariant every along: Int {
      every around: Int {
        every lost_by: u32? {
          in_bands(bands, along, around, lost_by)
            == (along < axis.edges[at]
              and is_due(map, scope, zones, tolerable, along, around, lost_by))
        }
      }
    }

    along = axis.span(at)
    while next < waiting.size and waiting[next].along.from <= along.from {
      invariant 0 <= next <= waiting.size
      invariant every zone in present { zones.has(zone) and zone.along.from <= axis.edges[at] }
      invariant every zone in waiting[..next] {
        if axis.edges[at] < zone.along.to { present.has(zone) }
      }

      present.push(waiting[next])
      next += 1
    }

    present.retain(zone => along.from < zone.along.to)
    prove every zone: Region {
      present.has(zone) == (zones.has(zone) and zone.along.has(along.from))
    }

    pieces = due_at(map, scope, present, tolerable, along.from)
    prove every position in along.from..along.to {
      every around: Int {
        every lost_by: u32? {
          in_pieces(pieces, around, lost_by)
            == is_due(map, scope, zones, tolerable, position, around, lost_by)
        }
      }
    } by {
      no_band_is_split(map, scope, zones, present, tolerable, axis, at, position, around, lost_by)
    }

    if not pieces.is_empty() { append_band(edit bands, Band { along, pieces }) }
  }

  bands
}

// The ends of many zones can cut one ring into many bands, so neighbors that are alike are joined.
fn append_band(edit bands: List<Band>, take band: Band) {
  proved require are_in_order(bands), run_clockwise(band.pieces)
  proved require every earlier in bands { earlier.along.to <= band.along.from }
  claim are_in_order(bands) and every other in bands { other.along.to <= (old band).along.to }
  claim every along: Int {
    every around: Int {
      every lost_by: u32? {
        in_bands(bands, along, around, lost_by)
          == (in_bands(old bands, along, around, lost_by)
            or ((old band).along.has(along) and in_pieces((old band).pieces, around, lost_by)))
      }
    }
  }

  if edit bands.last() is some(last)
      and last.along.to == band.along.from
      and last.pieces == band.pieces {
    last.along.to = band.along.to
  } else {
    bands.push(band)
  }
}

// Cuts the pipe wherever a ring, the scope or a zone begins or ends.
fn cut_along(map: Mosaic, scope: Region, zones: [Region]) -> Axis {
  claim has_every_end(result.edges, map, scope, zones)

  var edges = map.grid.along.edges + [scope.along.from, scope.along.to]
  for zone in zones { edges += [zone.along.from, zone.along.to] }

  Axis(edges)
}

// What's due at one position along the pipe. `zones` are those that reach it.
fn due_at(map: Mosaic, scope: Region, zones: [Region], tolerable: Mask, along: Int) -> List<Piece> {
  proved require scope.fits(map.grid.circumference)
  proved require every zone in zones { zone.fits(map.grid.circumference) and zone.along.has(along) }
  claim run_clockwise(result)
  claim every around: Int {
    every lost_by: u32? {
      in_pieces(result, around, lost_by)
        == is_due(map, scope, zones, tolerable, along, around, lost_by)
    }
  }

  circumference = map.grid.circumference
  near = union(arcs_of(zones, circumference))
  var arcs = copy near
  if scope.along.has(along) { arcs.extend(scope.arc(circumference).spans()) }
  wanted = union(arcs)
  prove every around: Int {
    in_spans(near, around) == any zone in zones { zone.has(along, around, circumference) }
  }

  row = map.grid.along.cell_at(along)
    else return wanted.map(around => Piece { around, lost_by: none })
  due_in_ring(map, row, tolerable, near, wanted)
}

fn arcs_of(zones: [Region], circumference: Length) -> List<Span> {
  proved require every zone in zones { zone.fits(circumference) }
  claim every around: Int {
    in_spans(result, around) == any zone in zones { zone.passes(around, circumference) }
  }

  zones.flat_map(zone => zone.arc(circumference).spans())
}

// The same positions, as spans that are in order and have gaps between them.
fn union(spans: [Span]) -> List<Span> {
  claim have_gaps_between(result)
  claim every position: Int { in_spans(result, position) == in_spans(spans, position) }

  sorted = spans.sorted_by(span => span.from)
  var joined = List<Span>()
  for at, span in sorted {
    invariant every done in joined {
      every later in sorted[at..] { done.from <= later.from }
    }

    invariant every position: Int {
      in_spans(joined, position) == in_spans(sorted[..at], position)
    }

    if span.is_empty() { continue }
    if edit joined.last() is some(last) and span.from <= last.to {
      last.to = max(last.to, span.to)
    } else {
      joined.push(span)
    }
  }

  joined
}

// A tolerable cell is due only where it's `near`, and any other that isn't confirmed is due where
// it's `wanted`.
fn due_in_ring(
  map: Mosaic,
  row: Size,
  tolerable: Mask,
  near: [Span],
  wanted: [Span],
) -> List<Piece> {
  proved require row < map.cells.size, have_gaps_between(near), have_gaps_between(wanted)
  claim run_clockwise(result)
  claim every around: Int {
    every lost_by: u32? {
      in_pieces(result, around, lost_by) == any column in 0..map.cells[row].size {
        is_due_in(map, Place { row, column }, tolerable, near, wanted, around, lost_by)
      }
    }
  }

  var pieces = List<Piece>()
  for column, cell in map.cells[row] {
    invariant every around: Int {
      every lost_by: u32? {
        in_pieces(pieces, around, lost_by) == any done in 0..column {
          is_due_in(map, Place { row, column: done }, tolerable, near, wanted, around, lost_by)
        }
      }
    }

    if state_of(cell) == :confirmed { continue }
    place = Place { row, column }
    due = if tolerable.has(place) { near } else { wanted }
    append_overlaps(edit pieces, map.grid.arc(place), due, cell?.finest.scan)
  }

  pieces
}

fn append_overlaps(edit pieces: List<Piece>, cell: Span, due: [Span], lost_by: u32?) {
  proved require have_gaps_between(due), cell.from < cell.to
  proved require run_clockwise(pieces), end_by(pieces, cell.from)
  claim run_clockwise(pieces) and end_by(pieces, cell.to)
  claim every around: Int {
    every scan: u32? {
      in_pieces(pieces, around, scan)
        == (in_pieces(old pieces, around, scan)
          or (scan == lost_by and cell.has(around) and in_spans(due, around)))
    }
  }

  first = due.partition_point(span => span.to <= cell.from)
  for at in first..due.size {
    invariant run_clockwise(pieces) and end_by(pieces, cell.to)

    if due[at].from >= cell.to { break }
    append_piece(edit pieces, Piece { around: due[at].common(cell), lost_by })
  }
}

// Neighbors share a piece, or a wall that's all lost would need one for every cell.
fn append_piece(edit pieces: List<Piece>, piece: Piece) {
  proved require run_clockwise(pieces),
    end_by(pieces, piece.around.from),
    piece.around.from < piece.around.to
  claim run_clockwise(pieces) and end_by(pieces, piece.around.to)
  claim every around: Int {
    every lost_by: u32? {
      in_pieces(pieces, around, lost_by)
        == (in_pieces(old pieces, around, lost_by)
          or (lost_by == piece.lost_by and piece.around.has(around)))
    }
  }

  if edit pieces.last() is some(last)
      and last.around.to == piece.around.from
      and last.lost_by == piece.lost_by {
    last.around.to = piece.around.to
  } else {
    pieces.push(piece)
  }
}

// The cells of the lost-contact areas that are no larger than `tolerance`, and are clear of any
// worn wall.
pub fn tolerable_cells(map: Mosaic, rescans: Rescans, limit: Limit, tolerance: Int) -> Mask {
  proved require rescans.are_on(map)
  claim every place: Place {
    result.has(place) == any gap in rescans.lost_contact {
      gap.is_tolerable(map, limit, tolerance) and gap.cells.has(place)
    }
  }

  var mask = Mask { rows: map.cells.map(row => List.filled(row.size, false)) }
  for gap in rescans.lost_contact {
    if gap.extent.area <= tolerance and not gap.may_hide_a_pit(map, limit) {
      mask.add_all(gap.cells)
    }
  }

  mask
}

// Whether there's due metal in a rectangle that doesn't cross the top.
pub fn is_any_in(bands: [Band], along: Span, around: Span) -> Bool {
  proved require are_in_order(bands)
  claim result == any x in along.from..along.to {
    any y in around.from..around.to { has_square(bands, x, y) }
  }

  if along.is_empty() or around.is_empty() { return false }
  first = bands.partition_point(band => band.along.to <= along.from)
  for band in bands[first..] {
    if band.along.from >= along.to { break }
    next = band.pieces.partition_point(piece => piece.around.to <= around.from)
    if band.pieces.get(next) is some(piece) and piece.around.from < around.to {
      prove has_square(bands, max(along.from, band.along.from), max(around.from, piece.around.from))
      return true
    }
  }

  false
}

// The scope's metal, in square millimeters.
pub data Tally { confirmed: Int, due: Int, tolerated: Int }

pub fn tally(map: Mosaic, scope: Region, bands: [Band]) -> Tally {
  circumference = map.grid.circumference
  var confirmed = 0
  for row, cells in map.cells {
    for column, cell in cells {
      if state_of(cell) == :confirmed {
        confirmed += scope.area_in(
          map.grid.along.span(row),
          map.grid.rings[row].span(column),
          circumference,
        )
      }
    }
  }

  due = bands.sum(
    band => band.pieces.sum(piece => scope.area_in(band.along, piece.around, circumference))
  )
  Tally { confirmed, due, tolerated: scope.along.size() * scope.width - confirmed - due }
}

// The square millimeter at (along, around) is due, and `lost_by` is the scan whose lost reading
// counts there.
pub spec fn is_due(
  map: Mosaic,
  scope: Region,
  zones: [Region],
  tolerable: Mask,
  along: Int,
  around: Int,
  lost_by: u32?,
) -> Bool {
  (circumference, entry) = (map.grid.circumference, map.entry_at(along, around))
  is_tolerable = map.grid.place_at(along, around) is some(place) and tolerable.has(place)
  is_blank_or_lost(entry)
    and entry?.finest.scan == lost_by
    and ((any zone in zones { zone.has(along, around, circumference) })
      or (scope.has(along, around, circumference) and not is_tolerable))
}

spec fn is_due_in(
  map: Mosaic,
  place: Place,
  tolerable: Mask,
  near: [Span],
  wanted: [Span],
  around: Int,
  lost_by: u32?,
) -> Bool {
  map.grid.has(place)
    and map.grid.rings[place.row].edges[place.column]
      <= around
      < map.grid.rings[place.row].edges[place.column + 1]
    and is_blank_or_lost(map.cells[place.row][place.column])
    and map.cells[place.row][place.column]?.finest.scan == lost_by
    and if tolerable.has(place) { in_spans(near, around) } else { in_spans(wanted, around) }
}

spec fn is_blank_or_lost(cell: Entry?) -> Bool {
  cell is none or (cell is some(entry) and entry.finest.is_lost)
}

pub spec fn in_bands(bands: [Band], along: Int, around: Int, lost_by: u32?) -> Bool {
  any band in bands {
    band.along.from <= along < band.along.to and in_pieces(band.pieces, around, lost_by)
  }
}

pub spec fn in_pieces(pieces: [Piece], around: Int, lost_by: u32?) -> Bool {
  any piece in pieces {
    piece.around.from <= around < piece.around.to and piece.lost_by == lost_by
  }
}

pub spec fn has_square(bands: [Band], along: Int, around: Int) -> Bool {
  any band in bands {
    band.along.from <= along < band.along.to
      and any piece in band.pieces { piece.around.from <= around < piece.around.to }
  }
}

// The bands run downstream without overlapping, and each one's pieces run clockwise.
pub spec fn are_in_order(bands: [Band]) -> Bool {
  every i in 0..bands.size {
    run_clockwise(bands[i].pieces) and every j in 0..i { bands[j].along.to <= bands[i].along.from }
  }
}

spec fn run_clockwise(pieces: [Piece]) -> Bool {
  every i in 0..pieces.size {
    pieces[i].around.from < pieces[i].around.to
      and every j in 0..i { pieces[j].around.to <= pieces[i].around.from }
  }
}

spec fn end_by(pieces: [Piece], position: Int) -> Bool {
  every piece in pieces { piece.around.to <= position }
}

spec fn in_spans(spans: [Span], position: Int) -> Bool {
  any span in spans { span.from <= position < span.to }
}

// The spans are in order, and none is empty or meets another.
spec fn have_gaps_between(spans: [Span]) -> Bool {
  every i in 0..spans.size {
    spans[i].from < spans[i].to and every j in 0..i { spans[j].to < spans[i].from }
  }
}

spec fn has_every_end(edges: [Int], map: Mosaic, scope: Region, zones: [Region]) -> Bool {
  (every edge in map.grid.along.edges { edges.has(edge) })
    and edges.has(scope.along.from)
    and edges.has(scope.along.to)
    and every zone in zones { edges.has(zone.along.from) and edges.has(zone.along.to) }
}

// What's due at the start of a band is due all through it.
proof fn no_band_is_split(
  map: Mosaic,
  scope: Region,
  zones: [Region],
  present: [Region],
  tolerable: Mask,
  axis: Axis,
  at: Size,
  along: Int,
  around: Int,
  lost_by: u32?,
) {
  require has_every_end(axis.edges, map, scope, zones), at + 1 < axis.edges.size
  require axis.edges[at] <= along < axis.edges[at + 1]
  require every zone: Region {
    present.has(zone) == (zones.has(zone) and zone.along.has(axis.edges[at]))
  }

  claim is_due(map, scope, present, tolerable, axis.edges[at], around, lost_by)
    == is_due(map, scope, zones, tolerable, along, around, lost_by)
}
