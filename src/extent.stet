// Measures a group of cells on the pipe.
import ./grid { Grid }
import ./groups { Place }
import ./scan { Span }

// The group runs clockwise for `width` from `around_from`, which may take it over the top. `area`
// counts only its own cells, in square millimeters.
pub data Extent { along: Span, around_from: Int, width: Int, area: Int }

// The group has to be in one piece, so that its columns form one arc.
pub fn measure(grid: Grid, group: [Place]) -> Extent {
  require group.size > 0

  var along = grid.along.span(group[0].row), columns = Set<Int>(), area = 0
  for place in group {
    span = grid.along.span(place.row)
    along = Span { from: min(along.from, span.from), to: max(along.to, span.to) }
    columns.add(place.column)
    area += span.size() * grid.around.span(place.column).size()
  }

  // A group that rings the pipe has no first column, so it's measured from the top.
  first = columns.keys()
    .first_where(column => not columns.has((column - 1).floor_mod(grid.around.cell_count())))
  Extent {
    along,
    around_from: if first is some(column) { grid.around.edges[column] } else { 0 },
    width: columns.keys().sum(column => grid.around.span(column).size()),
    area,
  }
}
