// Measures a group of cells on the pipe.
part proofs/extent

import ./grid { Axis, Grid }
import ./groups { Place, is_one_piece }
import ./scan { Span }

// The group runs clockwise for `width` from `around_from`, which may take it over the top. `area`
// counts only its own cells, in square millimeters.
pub data Extent { along: Span, around_from: Int, width: Int, area: Int }

pub fn measure(grid: Grid, group: [Place]) -> Extent {
  proved require grid.around.edges[0] == 0, is_piece_of(grid, group)
  claim result.describes(grid, group)

  (around_from, width) = arc_around(grid.around, group)
  Extent {
    along: span_along(grid.along, group),
    around_from,
    width,
    area: group.sum(
      place => grid.along.span(place.row).size() * grid.around.span(place.column).size()
    ),
  }
}

fn span_along(axis: Axis, group: [Place]) -> Span {
  proved require group.size > 0, every place in group { 0 <= place.row < axis.cell_count() }
  claim is_span_of(result, axis, group)

  first = group.min_by(place => place.row) else panic("a group has a cell")
  last = group.max_by(place => place.row) else panic("a group has a cell")
  Span { from: axis.edges[first.row], to: axis.edges[last.row + 1] }
}

// Returns the arc's start and its width. A group that's in one piece has columns that form one arc.
fn arc_around(axis: Axis, group: [Place]) -> (Int, Int) {
  proved require axis.edges[0] == 0, is_one_piece(group, axis.cell_count())
  proved require every place in group { 0 <= place.column < axis.cell_count() }
  claim is_arc_of(result.0, result.1, axis, group)

  (count, circumference) = (axis.cell_count(), axis.whole().to)
  var columns = Set<Int>()
  for at, place in group {
    invariant every column: Int { columns.has(column) == has_column(group[..at], column) }

    columns.add(place.column)
  }

  (some(first), some(last)) = (
    columns.keys().first_where(column => not columns.has(previous(column, count))),
    columns.keys().first_where(column => not columns.has(next(column, count))),
  ) else {
    // A group that rings the pipe has no first or last column, so it's measured from the top.
    proof endless_is_a_ring(columns, count, group[0].column)
    return (0, circumference)
  }

  prove every column in 0..count {
    has_column(group, column) == is_between(column, first, last)
  } by {
    columns_form_an_arc(group, count, first, last, column)
  }

  (from, to) = (axis.edges[first], axis.edges[last + 1])
  (from, if first <= last { to - from } else { to + circumference - from })
}

fn previous(column: Int, count: Int) -> Int {
  if column == 0 { count - 1 } else { column - 1 }
}

fn next(column: Int, count: Int) -> Int {
  if column == count - 1 { 0 } else { column + 1 }
}

pub spec fn is_piece_of(grid: Grid, group: [Place]) -> Bool {
  is_one_piece(group, grid.around.cell_count()) and every place in group {
    0 <= place.row < grid.along.cell_count() and 0 <= place.column < grid.around.cell_count()
  }
}

// The box holds all of the group's cells and is no larger than it has to be, and the area is
// theirs.
pub spec fn Extent.describes(self, grid: Grid, group: [Place]) -> Bool {
  opaque
  is_piece_of(grid, group)
    and is_span_of(@along, grid.along, group)
    and is_arc_of(@around_from, @width, grid.around, group)
    and @area
      == group.sum(place => size_of(grid.along, place.row) * size_of(grid.around, place.column))
}

spec fn is_span_of(span: Span, axis: Axis, group: [Place]) -> Bool {
  (every place in group {
    span.from <= axis.edges[place.row] and axis.edges[place.row + 1] <= span.to
  })
    and (any place in group { span.from == axis.edges[place.row] })
    and any place in group { span.to == axis.edges[place.row + 1] }
}

// The arc goes at most once around. It covers each column that the group is in, and no part of any
// other.
spec fn is_arc_of(from: Int, width: Int, axis: Axis, group: [Place]) -> Bool {
  circumference = axis.edges[axis.edges.size - 1]
  0 <= from < circumference
    and 0 < width <= circumference
    and every column in 0..axis.edges.size - 1 {
      every around in axis.edges[column]..axis.edges[column + 1] {
        (from <= around < from + width or around < from + width - circumference)
          == has_column(group, column)
      }
    }
}

spec fn size_of(axis: Axis, cell: Int) -> Int {
  if 0 <= cell < axis.edges.size - 1 { axis.edges[cell + 1] - axis.edges[cell] } else { 0 }
}

spec fn has_column(group: [Place], column: Int) -> Bool {
  any place in group { place.column == column }
}
