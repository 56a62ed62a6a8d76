// Writes the combined map as CSV.
import csv
import ./mosaic { Entry, Mosaic }
import ./scan { Span, millimeters }

const header: List<Text> = [
  "along_from_mm", "along_to_mm", "around_from_mm", "around_to_mm",
  "state", "thickness_mm", "scan", "line", "sample",
]

// Passes the file to `add` a row of the grid at a time. `names` has a name for each scan.
pub fn write<E>(map: Mosaic, names: [Text], add: fn([u8]) fails E) {
  var out = csv.Writer.for_people(',', line_ending: :lf)
  out.write_row(header)
  for row, cells in map.cells {
    var column = 0

    // Other scans' edges can cut one reading into many cells, so equal neighbors share a line.
    for run in cells.chunks_by(cell => cell) {
      edges = map.grid.around.edges
      write_span(edit out, map.grid.along.span(row))
      write_span(edit out, Span { from: edges[column], to: edges[column + run.size] })
      write_contents(edit out, run[0], names)
      out.end_row()
      column += run.size
    }

    add(out.take_text())
  }
}

fn write_span(edit out: csv.Writer, span: Span) {
  out.write_cell("{span.from}")
  out.write_cell("{span.to}")
}

fn write_contents(edit out: csv.Writer, cell: Entry?, names: [Text]) {
  Entry { reading, source } = cell else {
    for field in ["not_scanned", "", "", "", ""] { out.write_cell(field) }
    return
  }

  (state, thickness) = match reading {
    :valid(hundredths) => ("valid", millimeters(hundredths).text())
    :lost(loss) => (loss.name, "")
  }

  out.write_cell(state)
  out.write_cell(thickness)
  out.write_cell(names[source.scan])
  out.write_cell("{Int(source.line) + 1}")
  out.write_cell("{Int(source.sample) + 1}")
}
