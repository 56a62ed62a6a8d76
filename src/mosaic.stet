// Places scans on the grid, and keeps one reading for each cell.
import ./grid { Axis, Grid }
import ./scan { Arc, Reading, Scan, Span }

// `scan` is a position in the list of scans. All three count from 0.
pub data Source { scan: u32, line: u16, sample: u16 }

// The smallest of the readings at a place. A valid reading clears a lost one only if it's no
// larger, so this one decides whether the place still has lost contact.
pub data Finest { size: u32, is_lost: Bool, scan: u32 }

// `reading` is the one that the map shows. If that's valid and the finest is lost, the place is
// unconfirmed.
pub data Entry { reading: Reading, source: Source, finest: Finest }
  where reading is :valid(_) or (finest.is_lost and finest.scan == source.scan)

// A cell is none if no scan reached it.
pub type Mosaic { pub readonly grid: Grid, pub readonly cells: List<List<Entry?>> }
  claim @cells.size == @grid.rings.size
  claim every row in 0..@cells.size { @cells[row].size == @grid.rings[row].edges.size - 1 }

// Only a confirmed cell needs no other scan. One with lost contact may also have a valid reading,
// which is too coarse to clear it.
pub type CellState = confirmed | lost_contact | blank

pub fn state_of(cell: Entry?) -> CellState {
  entry = cell else return :blank
  if entry.finest.is_lost { :lost_contact } else { :confirmed }
}

// Of two that have one size, a valid reading counts as finer than a lost one.
fn Finest.is_finer_than(self, other: Finest) -> Bool {
  (@size, @is_lost) < (other.size, other.is_lost)
}

table replaces(new: Reading, kept: Reading, is_finer: Bool) -> Bool {
  :valid(thickness) | :valid(thinnest) | _ => thickness < thinnest
  :valid(_)         | :lost(_)         | _ => true
  :lost(_)          | :valid(_)        | _ => false
  :lost(_)          | :lost(_)         | _ => is_finer
}

// On a tie, the reading that came first stays.
fn merged(cell: Entry?, entry: Entry) -> Entry? {
  kept = cell else return entry
  is_finer = entry.finest.is_finer_than(kept.finest)
  shown = if replaces(entry.reading, kept.reading, is_finer) { entry } else { kept }
  Entry { ..shown, finest: if is_finer { entry.finest } else { kept.finest } }
}

// The claims are about each cell's corner. grid.no_cell_is_split extends them to the whole cell.
pub fn Mosaic.new(scans: [Scan]) -> Mosaic {
  require scans.size > 0, scans.all(other => other.circumference == scans[0].circumference)
  claim every source in scans { result.grid.fits(source) }

  // Each cell's readings were taken there. No valid one taken there is thinner than the one that's
  // shown, and none is finer than the finest.
  claim result.has_true_sources(scans)
  claim every at in 0..scans.size { result.accounts_for_scan(scans[at]) }

  // Lost contact stays until a valid reading at least as fine covers it, and no longer.
  claim every row in 0..result.cells.size {
    every column, cell in result.cells[row] {
      (along, around) = (result.grid.along.edges[row], result.grid.rings[row].edges[column])
      (cell is some(entry) and entry.finest.is_lost)
        == any source in scans { is_uncleared(source, scans, along, around) }
    }
  }

  grid = Grid(scans, scans[0].circumference)
  cells: List<List<Entry?>> = grid.rings.map(ring => List.filled(ring.cell_count(), none))
  var mosaic = Mosaic { grid, cells }
  for at in 0..scans.size {
    invariant every done in 0..at { mosaic.accounts_for_scan(scans[done]) }

    mosaic.add_scan(scans, at)
  }

  mosaic
}

fn Mosaic.add_scan(edit self, scans: [Scan], at: Size) {
  require at < scans.size
  proved require @grid.circumference == scans[at].circumference
  proved require @has_true_sources(scans)
  claim @has_true_sources(scans) and @refines(old self)
  claim @accounts_for_scan(scans[at])

  // Cells are stored ring by ring, and any other order is several times slower on a long scan.
  // Readings overlap only within a ring, where they're still added in the file's order.
  next = scans[at]
  for along in 0..next.along().count {
    for around in 0..next.around().count {
      invariant every earlier in 0..along {
        every done in 0..next.around().count { @accounts_for_steps(next, earlier, done) }
      }

      invariant every done in 0..around { @accounts_for_steps(next, along, done) }

      (line, sample) = if next.samples.direction.is_around {
        (along, around)
      } else {
        (around, along)
      }

      @add_reading(scans, Source { scan: u32(at), line: u16(line), sample: u16(sample) })
    }
  }
}

fn Mosaic.add_reading(edit self, scans: [Scan], source: Source) {
  require source.scan < scans.size
  require source.line < scans[source.scan].lines.count,
    source.sample < scans[source.scan].samples.count
  proved require @grid.circumference == scans[source.scan].circumference
  proved require @has_true_sources(scans)
  claim @has_true_sources(scans) and @refines(old self)
  claim @accounts_for(scans[source.scan], source.line, source.sample)

  from = scans[source.scan]
  reading = from.reading(source.line, source.sample)
  finest = Finest { size: from.spacing().size(), is_lost: reading is :lost(_), scan: source.scan }
  entry = Entry { reading, source, finest }
  footprint = from.footprint(source.line, source.sample)
  rows = @grid.along.cells_in(footprint.along)
  merge_into(edit @cells, @grid.rings, rows, footprint.around, entry)
}

fn merge_into(edit cells: List<List<Entry?>>, rings: [Axis], rows: Span, arc: Arc, entry: Entry) {
  proved require cells.size == rings.size
  proved require every row in 0..cells.size { cells[row].size == rings[row].edges.size - 1 }
  claim cells.size == old cells.size
  claim every row in 0..cells.size {
    if rows.has(row) {
      is_merged(cells[row], (old cells)[row], rings[row], arc, entry)
    } else {
      cells[row] == (old cells)[row]
    }
  }

  for row in rows.from..rows.to { merge_into_ring(edit cells[row], rings[row], arc, entry) }
}

fn merge_into_ring(edit cells: List<Entry?>, ring: Axis, arc: Arc, entry: Entry) {
  proved require cells.size == ring.edges.size - 1
  claim is_merged(cells, old cells, ring, arc, entry)

  merge_into_columns(edit cells, ring.cells_in(arc.before_top), entry)
  merge_into_columns(edit cells, ring.cells_in(arc.past_top), entry)
}

fn merge_into_columns(edit cells: List<Entry?>, columns: Span, entry: Entry) {
  claim cells.size == old cells.size
  claim every column in 0..cells.size {
    cells[column]
      == if columns.has(column) { merged((old cells)[column], entry) } else { (old cells)[column] }
  }

  for column in columns.from..columns.to { cells[column] = merged(cells[column], entry) }
}

spec fn is_merged(row: [Entry?], earlier: [Entry?], ring: Axis, arc: Arc, entry: Entry) -> Bool {
  row.size == earlier.size and row.size < ring.edges.size and every column in 0..row.size {
    row[column]
      == if arc.has(ring.edges[column]) { merged(earlier[column], entry) } else { earlier[column] }
  }
}

// What the map holds at a position. It's none where nothing was scanned, which includes past its
// ends.
pub spec fn Mosaic.entry_at(self, along: Int, around: Int) -> Entry? {
  place = try @grid.place_at(along, around)
  @cells[place.row][place.column]
}

// The cell isn't blank. If the reading is valid, the cell has a valid one that's no thicker.
pub spec fn is_as_thin(cell: Entry?, reading: Reading) -> Bool {
  cell is some(entry)
    and if reading is :valid(thickness) { entry.reading is :valid(kept) and kept <= thickness }
}

// The cell's finest reading is no larger than this one. If their sizes tie, it's lost only if this
// one is.
pub spec fn is_as_fine(cell: Entry?, size: Int, is_lost: Bool) -> Bool {
  cell is some(entry)
    and entry.finest.size <= size
    and if entry.finest.size == size and entry.finest.is_lost { is_lost }
}

spec fn size_in(source: Scan) -> Int { source.lines.spacing * source.samples.spacing }

// The scan has a reading at this position that's lost, or else one that's valid.
spec fn has_reading(source: Scan, is_lost: Bool, along: Int, around: Int) -> Bool {
  any line in 0..source.lines.count {
    any sample in 0..source.samples.count {
      source.covers(line, sample, along, around)
        and (source.reading(line, sample) is :lost(_)) == is_lost
    }
  }
}

// The scan lost contact at this position, and each valid reading there is larger.
pub spec fn is_uncleared(source: Scan, scans: [Scan], along: Int, around: Int) -> Bool {
  has_reading(source, true, along, around) and every other in scans {
    if has_reading(other, false, along, around) { size_in(other) > size_in(source) }
  }
}

// The scan took such a reading at this position.
pub spec fn Finest.is_from(self, scans: [Scan], along: Int, around: Int) -> Bool {
  @scan < scans.size
    and @size == size_in(scans[@scan])
    and has_reading(scans[@scan], @is_lost, along, around)
}

// The entry's source is a reading that was taken at this position, and has this value.
pub spec fn is_from(entry: Entry, scans: [Scan], along: Int, around: Int) -> Bool {
  Source { scan, line, sample } = entry.source
  scan < scans.size
    and line < scans[scan].lines.count
    and sample < scans[scan].samples.count
    and scans[scan].covers(line, sample, along, around)
    and scans[scan].reading(line, sample) == entry.reading
}

pub spec fn Mosaic.has_true_sources(self, scans: [Scan]) -> Bool {
  every row in 0..@cells.size {
    every column in 0..@cells[row].size {
      if @cells[row][column] is some(entry) {
        is_from(entry, scans, @grid.along.edges[row], @grid.rings[row].edges[column])
          and entry.finest.is_from(scans, @grid.along.edges[row], @grid.rings[row].edges[column])
      }
    }
  }
}

// Each cell that this reading covers is at least as thin as it, and as fine.
pub spec fn Mosaic.accounts_for(self, from: Scan, line: Int, sample: Int) -> Bool {
  every row in 0..@cells.size {
    every column in 0..@cells[row].size {
      if 0 <= line < from.lines.count
          and 0 <= sample < from.samples.count
          and from.covers(line, sample, @grid.along.edges[row], @grid.rings[row].edges[column]) {
        is_as_thin(@cells[row][column], from.reading(line, sample))
          and is_as_fine(@cells[row][column], size_in(from), from.reading(line, sample) is :lost(_))
      }
    }
  }
}

// The same, for the reading that's so many of the scan's steps along and around.
spec fn Mosaic.accounts_for_steps(self, from: Scan, along: Int, around: Int) -> Bool {
  if from.samples.direction.is_around {
    @accounts_for(from, along, around)
  } else {
    @accounts_for(from, around, along)
  }
}

// The same, for all of a scan's readings.
pub spec fn Mosaic.accounts_for_scan(self, from: Scan) -> Bool {
  every line in 0..from.lines.count {
    every sample in 0..from.samples.count { @accounts_for(from, line, sample) }
  }
}

// No cell has become thicker, coarser or blank since `earlier`.
spec fn Mosaic.refines(self, earlier: Mosaic) -> Bool {
  @grid == earlier.grid and every row in 0..@cells.size {
    every column in 0..@cells[row].size {
      if earlier.cells[row][column] is some(entry) {
        is_as_thin(@cells[row][column], entry.reading)
          and is_as_fine(@cells[row][column], entry.finest.size, entry.finest.is_lost)
      }
    }
  }
}
