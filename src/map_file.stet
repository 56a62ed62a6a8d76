// Writes the combined map as CSV.
import csv
import ./grid { Axis }
import ./mosaic { Entry, Mosaic, Source }
import ./scan { Reading, Span, millimeters }

// Every map's first line, which is how an earlier one is known.
pub const header =
  "along_from_mm,along_to_mm,around_from_mm,around_to_mm,state,thickness_mm,scan,line,sample"

// Passes the file to `add` a row of the grid at a time. `names` has a name for each scan.
pub fn write<E>(map: Mosaic, names: [Text], add: fn([u8]) fails E) {
  // Each row of the grid is written, under its own position.
  claim before write_ring(_, along, around, cells, given) {
    row = write_ring.calls.size
    row < map.cells.size
      and along.from == map.grid.along.edges[row]
      and along.to == map.grid.along.edges[row + 1]
      and around == map.grid.rings[row]
      and cells == map.cells[row]
      and given.size == names.size
      and every at, name in names { given[at] == name_field(name) }
  }

  claim if succeeds { write_ring.calls.size == map.cells.size }

  fields = names.map(name => name_field(name))
  var out = "{header}\n"
  for row, cells in map.cells {
    write_ring(edit out, map.grid.along.span(row), map.grid.rings[row], cells, fields)
    add(out)
    out.clear()
  }
}

// All that a line says of a cell.
data Contents { reading: Reading, source: Source, has_lost_contact: Bool }

fn contents_of(cell: Entry?) -> Contents? {
  claim result?.reading == cell?.reading and result?.source == cell?.source
  claim result?.has_lost_contact == cell?.finest.is_lost

  Entry { reading, source, finest } = try cell
  Contents { reading, source, has_lost_contact: finest.is_lost }
}

// Other scans' edges can cut one reading into many cells, so neighbors that would read the same
// share a line.
fn write_ring(edit out: Text, along: Span, around: Axis, cells: [Entry?], names: [Text]) {
  proved require cells.size == around.cell_count()

  // A line shows what each cell under it holds, so it can't paint over a thin or a lost one.
  claim before write_line(_, rings, arc, shown, given) {
    rings == along and given == names and every column in 0..cells.size {
      if arc.from < around.edges[column + 1] and around.edges[column] < arc.to {
        contents_of(cells[column]) == shown
      }
    }
  }

  // The lines cover the ring exactly once.
  claim before write_line(_, _, arc, _, _) {
    around.edges[0] <= arc.from < arc.to <= around.edges[cells.size]
      and every write_line(_, _, earlier, _, _) returned _ { earlier.to <= arc.from }
  }

  claim every column in 0..cells.size {
    any write_line(_, _, arc, _, _) returned _ {
      arc.from <= around.edges[column] and around.edges[column + 1] <= arc.to
    }
  }

  var from = 0
  while from < cells.size {
    shown = contents_of(cells[from])
    to = from
      + (cells[from..].find_where(cell => contents_of(cell) != shown) else cells.size - from)
    run = Span { from: around.edges[from], to: around.edges[to] }
    write_line(edit out, along, run, shown, names)
    from = to
  }
}

fn write_line(edit out: Text, along: Span, around: Span, cell: Contents?, names: [Text]) {
  out.add("{along.from},{along.to},{around.from},{around.to},")
  Contents { reading, source, has_lost_contact } = cell else {
    out.add("not_scanned,,,,\n")
    return
  }

  (state, thickness) = match reading {
    :valid(hundredths) if has_lost_contact => ("unconfirmed", millimeters(hundredths).text())
    :valid(hundredths) => ("valid", millimeters(hundredths).text())
    :lost(loss) => (loss.name, "")
  }

  (line, sample) = (Int(source.line) + 1, Int(source.sample) + 1)
  out.add("{state},{thickness},{names[source.scan]},{line},{sample}\n")
}

// The crew's scripts split on commas, so a name is in quotes only where CSV needs them. Both kinds
// of csv.Writer quote more than that.
fn name_field(name: Str) -> Text {
  marked = with_formulas_marked(name)
  if not name.bytes.any(byte => byte is ',' | '"' | '\n' | '\r') { return marked }
  "\"" + marked.replace("\"", "\"\"") + "\""
}

// Puts a ' before anything that a spreadsheet would run. The library does that only as it writes
// a cell, so this writes one and reads it back.
fn with_formulas_marked(name: Str) -> Text {
  var out = csv.Writer.for_people(',')
  out.write_cell(name)
  rows = csv.rows(out.take_text(), ',') catch _ { panic("the library reads what it wrote") }
  rows[0][0]
}
