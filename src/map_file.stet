// Writes the combined map as CSV.
import csv
import ./grid { Axis }
import ./mosaic { Entry, Mosaic, Source }
import ./scan { Reading, Span, millimeters }

// Every map begins with this, which is how an earlier one is known.
pub const magic = "along_from_mm,"

const header: List<Text> = [
  "along_from_mm", "along_to_mm", "around_from_mm", "around_to_mm",
  "state", "thickness_mm", "scan", "line", "sample",
]

// Passes the file to `add` a row of the grid at a time. `names` has a name for each scan.
pub fn write<E>(map: Mosaic, names: [Text], add: fn([u8]) fails E) {
  // Each row of the grid is written, under its own position.
  claim before write_ring(_, along, around, cells, given) {
    row = write_ring.calls.size
    row < map.cells.size
      and along.from == map.grid.along.edges[row]
      and along.to == map.grid.along.edges[row + 1]
      and around == map.grid.rings[row]
      and cells == map.cells[row]
      and given == names
  }

  claim if succeeds { write_ring.calls.size == map.cells.size }

  var out = csv.Writer.for_people(',', line_ending: :lf)
  out.write_row(header)
  for row, cells in map.cells {
    write_ring(edit out, map.grid.along.span(row), map.grid.rings[row], cells, names)
    add(out.take_text())
  }
}

// All that a line says of a cell.
data Contents { reading: Reading, source: Source, has_lost_contact: Bool }

fn contents_of(cell: Entry?) -> Contents? {
  claim result?.reading == cell?.reading and result?.source == cell?.source
  claim result?.has_lost_contact == cell?.finest.is_lost

  Entry { reading, source, finest } = try cell
  Contents { reading, source, has_lost_contact: finest.is_lost }
}

// Other scans' edges can cut one reading into many cells, so neighbors that would read the same
// share a line.
fn write_ring(edit out: csv.Writer, along: Span, around: Axis, cells: [Entry?], names: [Text]) {
  proved require cells.size == around.cell_count()

  // A line shows what each cell under it holds, so it can't paint over a thin or a lost one.
  claim before write_line(_, rings, arc, shown, given) {
    rings == along and given == names and every column in 0..cells.size {
      if arc.from < around.edges[column + 1] and around.edges[column] < arc.to {
        contents_of(cells[column]) == shown
      }
    }
  }

  // The lines cover the ring exactly once.
  claim before write_line(_, _, arc, _, _) {
    around.edges[0] <= arc.from < arc.to <= around.edges[cells.size]
      and every write_line(_, _, earlier, _, _) returned _ { earlier.to <= arc.from }
  }

  claim every column in 0..cells.size {
    any write_line(_, _, arc, _, _) returned _ {
      arc.from <= around.edges[column] and around.edges[column + 1] <= arc.to
    }
  }

  var from = 0
  while from < cells.size {
    shown = contents_of(cells[from])
    to = from
      + (cells[from..].find_where(cell => contents_of(cell) != shown) else cells.size - from)
    run = Span { from: around.edges[from], to: around.edges[to] }
    write_line(edit out, along, run, shown, names)
    from = to
  }
}

fn write_line(edit out: csv.Writer, along: Span, around: Span, cell: Contents?, names: [Text]) {
  write_span(edit out, along)
  write_span(edit out, around)
  write_contents(edit out, cell, names)
  out.end_row()
}

fn write_span(edit out: csv.Writer, span: Span) {
  out.write_cell("{span.from}")
  out.write_cell("{span.to}")
}

fn write_contents(edit out: csv.Writer, cell: Contents?, names: [Text]) {
  Contents { reading, source, has_lost_contact } = cell else {
    for field in ["not_scanned", "", "", "", ""] { out.write_cell(field) }
    return
  }

  (state, thickness) = match reading {
    :valid(hundredths) if has_lost_contact => ("unconfirmed", millimeters(hundredths).text())
    :valid(hundredths) => ("valid", millimeters(hundredths).text())
    :lost(loss) => (loss.name, "")
  }

  out.write_cell(state)
  out.write_cell(thickness)
  out.write_cell(names[source.scan])
  out.write_cell("{Int(source.line) + 1}")
  out.write_cell("{Int(source.sample) + 1}")
}
