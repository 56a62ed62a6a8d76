// The grid that the scans are placed on. It has a line wherever a reading's edge falls, so a
// reading covers either all of a cell or none of it, and nothing has to be resampled.
import ./scan { Length, Scan, Span }

// Cell i lies between edges i and i + 1.
pub type Axis { pub readonly edges: List<Int> }
  claim @edges.size > 0
  claim every i in 0..@edges.size {
    every j in 0..i { @edges[j] < @edges[i] }
  }

fn Axis.new(take edges: List<Int>) -> Axis {
  require edges.size > 0
  claim every edge: Int { result.edges.has(edge) == (old edges).has(edge) }

  edges.sort()
  edges.dedup()
  Axis { edges }
}

pub fn Axis.cell_count(self) -> Size { @edges.size - 1 }
pub fn Axis.span(self, cell: Int) -> Span { Span { from: @edges[cell], to: @edges[cell + 1] } }
pub fn Axis.whole(self) -> Span { Span { from: @edges[0], to: @edges[@cell_count()] } }

// The cells that begin inside a span.
pub fn Axis.cells_in(self, span: Span) -> Span {
  claim 0 <= result.from and result.to < @edges.size
  claim every cell in 0..@edges.size - 1 { result.has(cell) == span.has(@edges[cell]) }

  starts = @edges[..@cell_count()]
  Span {
    from: starts.partition_point(edge => edge < span.from),
    to: starts.partition_point(edge => edge < span.to),
  }
}

// Rows go along the pipe, and columns around it. The last column is next to the first.
pub data Grid { along: Axis, around: Axis }

pub fn Grid.new(scans: [Scan], circumference: Length) -> Grid {
  require scans.size > 0
  claim every source in scans {
    fits_along(result.along.edges, source) and fits_around(result.around.edges, source)
  }

  var along = List<Int>(), around: List<Int> = [0, circumference]
  for at, source in scans {
    invariant at == 0 or along.size > 0
    invariant every done in scans[..at] { fits_along(along, done) }
    invariant every done in scans[..at] { fits_around(around, done) }

    add_edges_along(edit along, source)
    add_edges_around(edit around, source)
  }

  Grid { along: Axis(along), around: Axis(around) }
}

fn add_edges_along(edit edges: List<Int>, source: Scan) {
  claim fits_along(edges, source)
  claim every edge in old edges { edges.has(edge) }

  for step in 0..source.along().count {
    invariant every edge in old edges { edges.has(edge) }
    invariant every done in 0..step { has_ends(edges, source.span_along(done)) }

    add_ends(edit edges, source.span_along(step))
  }
}

fn add_edges_around(edit edges: List<Int>, source: Scan) {
  claim fits_around(edges, source)
  claim every edge in old edges { edges.has(edge) }

  for step in 0..source.around().count {
    invariant every edge in old edges { edges.has(edge) }
    invariant every done in 0..step { has_ends(edges, source.arc_around(done).before_top) }
    invariant every done in 0..step { has_ends(edges, source.arc_around(done).past_top) }

    arc = source.arc_around(step)
    add_ends(edit edges, arc.before_top)
    add_ends(edit edges, arc.past_top)
  }
}

fn add_ends(edit edges: List<Int>, span: Span) {
  claim has_ends(edges, span)
  claim every edge: Int {
    if (old edges).has(edge) { edges.has(edge) }
  }

  edges.push(span.from)
  edges.push(span.to)
}

pub spec fn has_ends(edges: [Int], span: Span) -> Bool {
  edges.has(span.from) and edges.has(span.to)
}

pub spec fn fits_along(edges: [Int], source: Scan) -> Bool {
  every step in 0..source.along().count { has_ends(edges, source.span_along(step)) }
}

pub spec fn fits_around(edges: [Int], source: Scan) -> Bool {
  every step in 0..source.around().count {
    has_ends(edges, source.arc_around(step).before_top)
      and has_ends(edges, source.arc_around(step).past_top)
  }
}
