// Measures a group of cells on the pipe.
import ./grid { Axis, Grid, Place }
import ./groups { is_one_piece }
import ./region { Region }
import ./scan { Length, Span }

// `box` is the smallest rectangle that holds the group. `area` counts only the group's own cells,
// in square millimeters.
pub data Extent { box: Region, area: Int }

pub fn measure(grid: Grid, group: [Place]) -> Extent {
  proved require is_piece_of(grid, group)
  claim result.describes(grid, group)

  arc = arc_around(grid, group)
  Extent {
    box: Region { along: span_along(grid.along, group), around_from: arc.from, width: arc.size() },
    area: group.sum(place => grid.along.span(place.row).size() * grid.arc(place).size()),
  }
}

fn span_along(axis: Axis, group: [Place]) -> Span {
  proved require group.size > 0, every place in group { 0 <= place.row < axis.cell_count() }
  claim is_span_of(result, axis, group)

  first = group.min_by(place => place.row) else panic("a group has a cell")
  last = group.max_by(place => place.row) else panic("a group has a cell")
  Span { from: axis.edges[first.row], to: axis.edges[last.row + 1] }
}

// The arc ends past the circumference if it goes over the top.
fn arc_around(grid: Grid, group: [Place]) -> Span {
  proved require is_piece_of(grid, group)
  claim is_arc_of(result.from, result.to - result.from, grid, group)

  var arc = grid.arc(group[0])
  for at in 1..group.size {
    // Each cell touches an earlier one, so the cells so far always make one arc.
    invariant is_arc_of(arc.from, arc.to - arc.from, grid, group[..at])

    proof next_cell_meets(grid, group, at, arc)
    arc = joined(arc, grid.arc(group[at]), grid.circumference)
  }

  arc
}

// Widens an arc to take in a cell that touches it.
fn joined(arc: Span, cell: Span, circumference: Length) -> Span {
  proved require 0 <= arc.from < circumference, arc.from < arc.to <= arc.from + circumference
  proved require 0 <= cell.from < cell.to <= circumference, meets(arc, cell, circumference)
  claim 0 <= result.from < circumference and result.from < result.to <= result.from + circumference
  claim every around in 0..circumference {
    is_in_arc(around, result.from, result.to - result.from, circumference)
      == (is_in_arc(around, arc.from, arc.to - arc.from, circumference) or cell.has(around))
  }

  shift = if cell.to < arc.from {
    circumference
  } else if cell.from > arc.to {
    -circumference
  } else {
    0
  }

  (from, to) = (min(arc.from, cell.from + shift), max(arc.to, cell.to + shift))
  if to - from >= circumference {
    Span { from: 0, to: circumference }  // A ring has no first cell, so it's measured from the top.
  } else if from < 0 {
    Span { from: from + circumference, to: to + circumference }
  } else {
    Span { from, to }
  }
}

// They overlap or share an end, on this turn around the pipe or on one next to it.
spec fn meets(arc: Span, cell: Span, circumference: Int) -> Bool {
  (cell.from <= arc.to and arc.from <= cell.to)
    or cell.from + circumference <= arc.to
    or arc.from <= cell.to - circumference
}

proof fn next_cell_meets(grid: Grid, group: [Place], at: Size, arc: Span) {
  require is_piece_of(grid, group), 0 < at < group.size
  require is_arc_of(arc.from, arc.to - arc.from, grid, group[..at])
  claim meets(arc, grid.arc(group[at]), grid.circumference)

  earlier = group[..at].first_where(other => grid.touches(other, group[at])) else return
  (touched, cell) = (grid.arc(earlier), grid.arc(group[at]))

  // The arc has both ends of the earlier cell, and its position that's nearest to the new one.
  prove is_in_cell(touched.from, grid, earlier)
  prove is_in_cell(touched.to - 1, grid, earlier)  // The new cell may be just over the top.
  prove is_in_cell(max(touched.from, min(cell.from, touched.to - 1)), grid, earlier)
}

pub spec fn is_piece_of(grid: Grid, group: [Place]) -> Bool {
  is_one_piece(grid, group) and every place in group { grid.has(place) }
}

// The box holds all of the group's cells and is no larger than it has to be, and the area is
// theirs.
pub spec fn Extent.describes(self, grid: Grid, group: [Place]) -> Bool {
  opaque
  is_piece_of(grid, group)
    and is_span_of(@box.along, grid.along, group)
    and is_arc_of(@box.around_from, @box.width, grid, group)
    and @area == group.sum(place => area_of(grid, place))
}

spec fn is_span_of(span: Span, axis: Axis, group: [Place]) -> Bool {
  (every place in group {
    span.from <= axis.edges[place.row] and axis.edges[place.row + 1] <= span.to
  })
    and (any place in group { span.from == axis.edges[place.row] })
    and any place in group { span.to == axis.edges[place.row + 1] }
}

// The arc goes at most once around. It has each position that a cell of the group is at, and no
// other.
spec fn is_arc_of(from: Int, width: Int, grid: Grid, group: [Place]) -> Bool {
  0 <= from < grid.circumference
    and 0 < width <= grid.circumference
    and every around in 0..grid.circumference {
      is_in_arc(around, from, width, grid.circumference)
        == any place in group { is_in_cell(around, grid, place) }
    }
}

spec fn is_in_arc(around: Int, from: Int, width: Int, circumference: Int) -> Bool {
  from <= around < from + width or around < from + width - circumference
}

spec fn is_in_cell(around: Int, grid: Grid, place: Place) -> Bool {
  grid.has(place)
    and grid.rings[place.row].edges[place.column] <= around
    and around < grid.rings[place.row].edges[place.column + 1]
}

spec fn area_of(grid: Grid, place: Place) -> Int {
  if not grid.has(place) { return 0 }
  (along, around) = (grid.along.edges, grid.rings[place.row].edges)
  (along[place.row + 1] - along[place.row]) * (around[place.column + 1] - around[place.column])
}
