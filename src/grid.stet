// The grid that the scans are placed on. It has a line wherever a reading's edge falls, so a
// reading covers either all of a cell or none of it, and nothing has to be resampled.
import ./scan { Length, Scan, Span, Step }

// Cell i lies between edges i and i + 1.
pub type Axis { pub readonly edges: List<Int> }
  claim @edges.size > 0
  claim every i in 0..@edges.size {
    every j in 0..i { @edges[j] < @edges[i] }
  }

fn Axis.new(take edges: List<Int>) -> Axis {
  require edges.size > 0
  claim every edge: Int { result.edges.has(edge) == (old edges).has(edge) }

  edges.sort()
  edges.dedup()
  Axis { edges }
}

pub fn Axis.cell_count(self) -> Size { @edges.size - 1 }
pub fn Axis.span(self, cell: Int) -> Span { Span { from: @edges[cell], to: @edges[cell + 1] } }
pub fn Axis.whole(self) -> Span { Span { from: @edges[0], to: @edges[@cell_count()] } }

// The cells that begin inside a span.
pub fn Axis.cells_in(self, span: Span) -> Span {
  claim 0 <= result.from and result.to < @edges.size
  claim every cell in 0..@edges.size - 1 { result.has(cell) == span.has(@edges[cell]) }

  starts = @edges[..@cell_count()]
  Span {
    from: starts.partition_point(edge => edge < span.from),
    to: starts.partition_point(edge => edge < span.to),
  }
}

// Rows go along the pipe, and columns around it. The last column is next to the first.
pub data Grid { along: Axis, around: Axis }

pub fn Grid.new(scans: [Scan], circumference: Length) -> Grid {
  require scans.size > 0, scans.all(source => source.circumference == circumference)
  claim result.is_one_turn(circumference)
  claim every source in scans { result.fits(source) }

  var along = List<Int>(), around: List<Int> = [0, circumference]
  for at, source in scans {
    invariant every edge in around { 0 <= edge <= circumference }
    invariant every done in scans[..at] { fits_along(along, done) }
    invariant every done in scans[..at] { fits_around(around, done) }

    add_edges_along(edit along, source)
    add_edges_around(edit around, source)
  }

  Grid { along: Axis(along), around: Axis(around) }
}

fn add_edges_along(edit edges: List<Int>, source: Scan) {
  claim fits_along(edges, source)
  claim every edge in old edges { edges.has(edge) }

  for step in 0..source.along().count { add_ends(edit edges, source.span_along(step)) }
}

fn add_edges_around(edit edges: List<Int>, source: Scan) {
  claim fits_around(edges, source)
  claim every edge in edges { (old edges).has(edge) or 0 <= edge <= source.circumference }
  claim every edge in old edges { edges.has(edge) }

  for step in 0..source.around().count {
    arc = source.arc_around(step)
    add_ends(edit edges, arc.before_top)
    add_ends(edit edges, arc.past_top)
  }
}

fn add_ends(edit edges: List<Int>, span: Span) {
  claim has_ends(edges, span)
  claim every edge: Int {
    if (old edges).has(edge) { edges.has(edge) }
  }

  edges.push(span.from)
  edges.push(span.to)
}

pub spec fn Grid.is_one_turn(self, circumference: Int) -> Bool {
  @around.edges[0] == 0 and @around.edges[@around.edges.size - 1] == circumference
}

// The grid has a line at each edge of each of the scan's readings.
pub spec fn Grid.fits(self, source: Scan) -> Bool {
  fits_along(@along.edges, source) and fits_around(@around.edges, source)
}

spec fn has_ends(edges: [Int], span: Span) -> Bool { edges.has(span.from) and edges.has(span.to) }

spec fn fits_along(edges: [Int], source: Scan) -> Bool {
  every step in 0..source.along().count { has_ends(edges, source.span_along(step)) }
}

spec fn fits_around(edges: [Int], source: Scan) -> Bool {
  every step in 0..source.around().count {
    has_ends(edges, source.arc_around(step).before_top)
      and has_ends(edges, source.arc_around(step).past_top)
  }
}

// What holds at a cell's corner holds all over the cell.
pub proof fn no_cell_is_split(
  grid: Grid,
  source: Scan,
  line: Step,
  sample: Step,
  row: Size,
  column: Size,
  along: Int,
  around: Int,
) {
  require grid.fits(source), grid.is_one_turn(source.circumference)
  require line < source.lines.count, sample < source.samples.count
  require row < grid.along.cell_count(), grid.along.span(row).has(along)
  require column < grid.around.cell_count(), grid.around.span(column).has(around)
  claim source.covers(line, sample, along, around)
    == source.covers(line, sample, grid.along.edges[row], grid.around.edges[column])

  spec footprint = source.footprint(line, sample)
  prove has_ends(grid.along.edges, footprint.along)
  prove has_ends(grid.around.edges, footprint.around.before_top)
  prove has_ends(grid.around.edges, footprint.around.past_top)
}

pub proof fn no_reading_is_off_the_grid(
  grid: Grid,
  source: Scan,
  line: Step,
  sample: Step,
  along: Int,
  around: Int,
) {
  require grid.fits(source), line < source.lines.count, sample < source.samples.count
  require source.covers(line, sample, along, around)
  claim grid.along.whole().has(along)

  prove has_ends(grid.along.edges, source.footprint(line, sample).along)
}
