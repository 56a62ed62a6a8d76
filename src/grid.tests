import ./helpers { drawn }

test "a grid has a line at the top, and at each reading's edge in the rings its scan reaches" {
  grid = Grid([drawn(["99", "99"], around: 55), drawn(["99"], along: -3, spacing: 4)], 60)
  expect grid.along.edges == [-3, 0, 1, 10, 20]
  expect grid.rings.map(ring => ring.edges)
    == [[0, 4, 8, 60], [0, 4, 5, 8, 15, 55, 60], [0, 5, 15, 55, 60], [0, 5, 15, 55, 60]]
}

test "the gap between distant scans is a single row" {
  grid = Grid([drawn(["9"], along: -2_000_000_000), drawn(["9"], along: 2_000_000_000)], 60)
  expect grid.along.cell_count() == 3
}

test "an axis finds the cells that begin in a span" {
  axis = Axis([20, 0, 5, 10, 5])
  expect axis.cells_in(Span { from: 5, to: 20 }) == Span { from: 1, to: 3 }
  expect axis.cells_in(Span { from: 0, to: 0 }) == Span { from: 0, to: 0 }
}

test "cells touch by where they lie, though their rings are cut differently" {
  grid = Grid([drawn(["999"], spacing: 20), drawn(["999999"], along: 20)], 60)
  expect Set.of(grid.surroundings(Place { row: 0, column: 0 }).map(at => (at.row, at.column)))
    == Set.of([(0, 0), (0, 1), (0, 2), (1, 0), (1, 1), (1, 2), (1, 5)])
}
