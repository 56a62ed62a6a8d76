// The grid that the scans are placed on. It has a line wherever a reading's edge falls, so a
// reading covers either all of a cell or none of it, and nothing has to be resampled.
import ./scan { Length, Scan, Span, Step }

// Cell i lies between edges i and i + 1.
pub type Axis { pub readonly edges: List<Int> }
  claim @edges.size > 0
  claim every i in 0..@edges.size {
    every j in 0..i { @edges[j] < @edges[i] }
  }

pub fn Axis.new(take edges: List<Int>) -> Axis {
  require edges.size > 0
  claim every edge: Int { result.edges.has(edge) == (old edges).has(edge) }

  edges.sort()
  edges.dedup()
  edges.shrink_to_fit()  // Most were repeats, and there's an axis for every ring.
  Axis { edges }
}

pub fn Axis.cell_count(self) -> Size { @edges.size - 1 }
pub fn Axis.span(self, cell: Int) -> Span { Span { from: @edges[cell], to: @edges[cell + 1] } }
pub fn Axis.whole(self) -> Span { Span { from: @edges[0], to: @edges[@cell_count()] } }

// The cell that a position is in, unless it's past either end.
pub fn Axis.cell_at(self, position: Int) -> Size? {
  claim (result is none) == (position < @edges[0] or @edges[@edges.size - 1] <= position)
  claim if result is some(cell) {
    cell + 1 < @edges.size and @edges[cell] <= position < @edges[cell + 1]
  }

  if @whole().has(position) { @edges.partition_point(edge => edge <= position) - 1 } else { none }
}

// The cells that begin inside a span.
pub fn Axis.cells_in(self, span: Span) -> Span {
  claim 0 <= result.from and result.to < @edges.size
  claim every cell in 0..@edges.size - 1 { result.has(cell) == span.has(@edges[cell]) }

  starts = @edges[..@cell_count()]
  Span {
    from: starts.partition_point(edge => edge < span.from),
    to: starts.partition_point(edge => edge < span.to),
  }
}

// The cells that overlap a span or share an end with it.
fn Axis.cells_beside(self, span: Span) -> Span {
  claim 0 <= result.from and result.to < @edges.size
  claim every cell in 0..@edges.size - 1 {
    result.has(cell) == (span.from <= @edges[cell + 1] and @edges[cell] <= span.to)
  }

  Span {
    from: @edges[1..].partition_point(end => end < span.from),
    to: @edges[..@cell_count()].partition_point(start => start <= span.to),
  }
}

// Each row is a ring around the pipe, whose last column is next to its first. A ring is cut only by
// the scans that reach it. If all had the same columns, one fine scan would multiply the cells of
// the whole pipe.
pub type Grid {
  pub readonly circumference: Length,
  pub readonly along: Axis,
  pub readonly rings: List<Axis>,
}
  claim @rings.size == @along.edges.size - 1
  claim every ring in @rings { is_one_turn(ring, @circumference) }

pub data Place { row: Int, column: Int }

pub fn Grid.new(scans: [Scan], circumference: Length) -> Grid {
  require scans.size > 0, scans.all(source => source.circumference == circumference)
  claim result.circumference == circumference
  claim every source in scans { result.fits(source) }

  along = axis_along(scans)
  rings = scans_by_row(scans, along).map(present => axis_around(scans, present, circumference))
  Grid { circumference, along, rings }
}

fn axis_along(scans: [Scan]) -> Axis {
  require scans.size > 0
  claim every source in scans { fits_along(result.edges, source) }

  var edges = List<Int>()
  for at, source in scans {
    invariant every done in scans[..at] { fits_along(edges, done) }

    add_edges_along(edit edges, source)
  }

  Axis(edges)
}

// For each row, the positions in `scans` of those that reach it.
fn scans_by_row(scans: [Scan], along: Axis) -> List<List<Size>> {
  claim result.size == along.cell_count()
  claim every row in 0..result.size {
    every at in 0..scans.size {
      if scans[at].stretch().has(along.edges[row]) { result[row].has(at) }
    }
  }

  var rows = List.filled(along.cell_count(), List<Size>())
  for at, source in scans {
    reached = along.cells_in(source.stretch())
    for row in reached.from..reached.to { rows[row].push(at) }
  }

  rows
}

fn axis_around(scans: [Scan], present: [Size], circumference: Length) -> Axis {
  proved require every source in scans { source.circumference == circumference }
  claim is_one_turn(result, circumference)
  claim every at in present { at < scans.size and fits_around(result.edges, scans[at]) }

  var edges: List<Int> = [0, circumference]
  for done, at in present {
    invariant every edge in edges { 0 <= edge <= circumference }
    invariant every earlier in present[..done] {
      earlier < scans.size and fits_around(edges, scans[earlier])
    }

    add_edges_around(edit edges, scans[at])
  }

  Axis(edges)
}

fn add_edges_along(edit edges: List<Int>, source: Scan) {
  claim fits_along(edges, source)
  claim every edge in old edges { edges.has(edge) }

  for step in 0..source.along().count { add_ends(edit edges, source.span_along(step)) }
}

fn add_edges_around(edit edges: List<Int>, source: Scan) {
  claim fits_around(edges, source)
  claim every edge in edges { (old edges).has(edge) or 0 <= edge <= source.circumference }
  claim every edge in old edges { edges.has(edge) }

  for step in 0..source.around().count {
    arc = source.arc_around(step)
    add_ends(edit edges, arc.before_top)
    add_ends(edit edges, arc.past_top)
  }
}

fn add_ends(edit edges: List<Int>, span: Span) {
  claim has_ends(edges, span)
  claim every edge: Int {
    if (old edges).has(edge) { edges.has(edge) }
  }

  edges.push(span.from)
  edges.push(span.to)
}

// Where a cell lies around the pipe.
pub fn Grid.arc(self, place: Place) -> Span { @rings[place.row].span(place.column) }

// The cells that touch one, and the cell itself. Some may be listed twice.
pub fn Grid.surroundings(self, place: Place) -> List<Place> {
  proved require @has(place)
  claim every other: Place { result.has(other) == @touches(place, other) }

  arc = @arc(place)
  var found = List<Place>()
  for row in max(place.row - 1, 0)..min(place.row + 2, @rings.size) {
    invariant every other: Place {
      found.has(other) == (other.row < row and @touches(place, other))
    }

    columns = @rings[row].cells_beside(arc)
    for column in columns.from..columns.to {
      invariant every other: Place {
        found.has(other)
          == if other.row == row {
            columns.from <= other.column < column
          } else {
            other.row < row and @touches(place, other)
          }
      }

      found.push(Place { row, column })
    }

    if arc.from == 0 {
      found.push(Place { row, column: @rings[row].cell_count() - 1 })
    }

    if arc.to == @circumference { found.push(Place { row, column: 0 }) }
  }

  found
}

pub spec fn Grid.has(self, place: Place) -> Bool {
  0 <= place.row < @rings.size and 0 <= place.column < @rings[place.row].edges.size - 1
}

// The cell that holds the square millimeter whose lower corner is at (along, around).
pub spec fn Grid.place_at(self, along: Int, around: Int) -> Place? {
  opaque

  claim if result is some(place) { @holds(place, along, around) }
  claim every place: Place {
    if @holds(place, along, around) { result == place }
  }

  row = try @along.cell_at(along)
  Place { row, column: try @rings[row].cell_at(around) }
}

pub spec fn Grid.holds(self, place: Place, along: Int, around: Int) -> Bool {
  @has(place)
    and @along.edges[place.row] <= along < @along.edges[place.row + 1]
    and @rings[place.row].edges[place.column] <= around < @rings[place.row].edges[place.column + 1]
}

// Cells touch at a side or at a corner, which may be at the top of the pipe.
pub spec fn Grid.touches(self, a: Place, b: Place) -> Bool {
  if not (@has(a) and @has(b) and -1 <= a.row - b.row <= 1) { return false }
  (a_from, a_to) = (@rings[a.row].edges[a.column], @rings[a.row].edges[a.column + 1])
  (b_from, b_to) = (@rings[b.row].edges[b.column], @rings[b.row].edges[b.column + 1])
  (a_from <= b_to and b_from <= a_to)
    or (a_from == 0 and b_to == @circumference)
    or (b_from == 0 and a_to == @circumference)
}

spec fn is_one_turn(ring: Axis, circumference: Int) -> Bool {
  ring.edges[0] == 0 and ring.edges[ring.edges.size - 1] == circumference
}

// The grid has a line at each edge of each of the scan's readings, in the rings that it reaches.
pub spec fn Grid.fits(self, source: Scan) -> Bool {
  @circumference == source.circumference
    and fits_along(@along.edges, source)
    and every row in 0..@rings.size {
      if source.stretch().has(@along.edges[row]) { fits_around(@rings[row].edges, source) }
    }
}

spec fn has_ends(edges: [Int], span: Span) -> Bool { edges.has(span.from) and edges.has(span.to) }

spec fn fits_along(edges: [Int], source: Scan) -> Bool {
  every step in 0..source.along().count { has_ends(edges, source.span_along(step)) }
}

spec fn fits_around(edges: [Int], source: Scan) -> Bool {
  every step in 0..source.around().count {
    has_ends(edges, source.arc_around(step).before_top)
      and has_ends(edges, source.arc_around(step).past_top)
  }
}

// What holds at a cell's corner holds all over the cell.
pub proof fn no_cell_is_split(
  grid: Grid,
  source: Scan,
  line: Step,
  sample: Step,
  row: Size,
  column: Size,
  along: Int,
  around: Int,
) {
  require grid.fits(source)
  require line < source.lines.count, sample < source.samples.count
  require row < grid.along.cell_count(), grid.along.span(row).has(along)
  require column < grid.rings[row].cell_count(), grid.rings[row].span(column).has(around)
  claim source.covers(line, sample, along, around)
    == source.covers(line, sample, grid.along.edges[row], grid.rings[row].edges[column])

  spec footprint = source.footprint(line, sample)
  prove has_ends(grid.along.edges, footprint.along)
  if footprint.along.has(along) {
    prove has_ends(grid.rings[row].edges, footprint.around.before_top)
    prove has_ends(grid.rings[row].edges, footprint.around.past_top)
  }
}

pub proof fn no_reading_is_off_the_grid(
  grid: Grid,
  source: Scan,
  line: Step,
  sample: Step,
  along: Int,
  around: Int,
) {
  require grid.fits(source), line < source.lines.count, sample < source.samples.count
  require source.covers(line, sample, along, around)
  claim grid.along.whole().has(along)

  prove has_ends(grid.along.edges, source.footprint(line, sample).along)
}
