// A slow model of the rules, which works a square millimeter at a time and has no grid. It uses the
// program's types, but none of its functions.
import ./extent { Extent }
import ./findings { Gap, Patch, Rescans, Spot }
import ./region { Region }
import ./scan { Direction, Reading, Scan, Span }

pub data Square { along: Int, around: Int }
pub data Taken { reading: Reading, scan: Int, line: Int, sample: Int }

// `sizes` has the size of each scan's readings.
pub data Wall { circumference: Int, sizes: List<Int>, taken: Map<Square, List<Taken>> }

// The square that's `distance` from `from`, which is the origin on that axis.
fn moved(from: Square, direction: Direction, distance: Int) -> Square {
  match direction {
    :downstream => Square { ..from, along: from.along + distance }
    :upstream => Square { ..from, along: from.along - distance - 1 }
    :clockwise => Square { ..from, around: from.around + distance }
    :counterclockwise => Square { ..from, around: from.around - distance - 1 }
  }
}

pub fn Wall.new(scans: [Scan]) -> Wall {
  sizes = scans.map(source => source.lines.spacing * source.samples.spacing)
  var wall = Wall { circumference: scans[0].circumference, sizes, taken: Map() }
  for at, source in scans {
    origin = Square { along: source.origin_along, around: source.origin_around }
    for index, reading in source.readings {
      (line, sample) = (index / source.samples.count, index % source.samples.count)
      for i in 0..source.lines.spacing {
        for j in 0..source.samples.spacing {
          start = moved(origin, source.lines.direction, line * source.lines.spacing + i)
          square = moved(start, source.samples.direction, sample * source.samples.spacing + j)
          wall.taken.get_or_insert(wall.wrapped(square), [])
            .push(Taken { reading, scan: at, line, sample })
        }
      }
    }
  }

  wall
}

fn Wall.wrapped(self, square: Square) -> Square {
  Square { ..square, around: square.around.floor_mod(@circumference) }
}

// Every square of the scanned stretch, one ring after another.
pub fn Wall.squares(self) -> List<Square> {
  positions = @taken.keys().map(square => square.along).sorted()
  var squares = List<Square>()
  for along in positions[0]..=positions[positions.size - 1] {
    for around in 0..@circumference { squares.push(Square { along, around }) }
  }

  squares
}

// The first of the thinnest valid readings, or else the first of the smallest lost ones.
pub fn Wall.kept(self, square: Square) -> Taken? {
  (try @taken.get(square))
    .sorted_by(taken => match taken.reading {
      :valid(thickness) => (0, Int(thickness))
      :lost(_) => (1, @sizes[taken.scan])
    })
    .first()
}

// The first of the smallest lost readings that no valid one clears.
pub fn Wall.lost(self, square: Square) -> Taken? {
  here = try @taken.get(square)
  here
    .filter(taken => taken.reading is :lost(_) and not here.any(other => @clears(other, taken)))
    .sorted_by(taken => @sizes[taken.scan])
    .first()
}

fn Wall.clears(self, other: Taken, lost: Taken) -> Bool {
  other.reading is :valid(_) and @sizes[other.scan] <= @sizes[lost.scan]
}

pub fn Wall.thickness(self, square: Square) -> Int? {
  if @kept(square)?.reading is some(:valid(thickness)) { Int(thickness) } else { none }
}

pub fn Wall.neighbors(self, square: Square) -> List<Square> {
  var neighbors = List<Square>()
  for along in square.along - 1..=square.along + 1 {
    for around in square.around - 1..=square.around + 1 {
      neighbors.push(@wrapped(Square { along, around }))
    }
  }

  neighbors
}

// Groups the chosen squares. Each starts with its own label, and takes its neighbors' lower ones
// until nothing changes.
pub fn Wall.groups(self, is_chosen: fn(Square) -> Bool) -> List<List<Square>> {
  chosen = @squares().filter(is_chosen)
  var labels = Map<Square, Int>(), has_changed = true
  for at, square in chosen { labels[square] = at }
  while has_changed {
    has_changed = false
    for square in chosen {
      lowest =
        @neighbors(square).filter_map(other => labels.get(other)).min() else panic("it has its own")
      if labels.get(square) != lowest { (labels[square], has_changed) = (lowest, true) }
    }
  }

  chosen.group_by(square => labels.get(square)).values()
}

// Tries each start for the shortest clockwise arc that holds the whole group.
pub fn Wall.extent(self, group: [Square]) -> Extent {
  arcs = List.filled_by(@circumference, start => {
    reach = group.map(square => (square.around - start).floor_mod(@circumference)).sorted()
    (reach[reach.size - 1] + 1, start)
  })

  (width, around_from) = arcs.sorted()[0]
  along = Span { from: group[0].along, to: group[group.size - 1].along + 1 }
  Extent { box: Region { along, around_from, width }, area: group.size }
}

// The patches that are thinner than `limit` hundredths. The model has no cells to list.
pub fn Wall.patches(self, limit: Int) -> List<Patch> {
  @groups(square => @thickness(square) is some(thickness) and thickness < limit)
    .map(group => {
      thinnest = group.min_by(square => @thickness_at(square)) else panic("it has a square")
      Patch {
        cells: [],
        extent: @extent(group),
        thinnest: Spot {
          thickness: u16(@thickness_at(thinnest)),
          along: thinnest.along,
          around: thinnest.around,
        },
        scans: sources(group, square => @kept(square)),
        may_be_larger: group
          .flat_map(square => @neighbors(square))
          .any(square => @thickness(square) is none or @lost(square) is not none),
      }
    })
    .sorted_by(patch => patch.thinnest.thickness)
}

fn Wall.thickness_at(self, square: Square) -> Int { @thickness(square) else panic("it's thin") }

pub fn Wall.rescans(self) -> Rescans {
  Rescans {
    lost_contact: @gaps(square => @lost(square) is not none),
    not_scanned: @gaps(square => @kept(square) is none),
  }
}

fn Wall.gaps(self, is_chosen: fn(Square) -> Bool) -> List<Gap> {
  @groups(is_chosen).map(group => Gap {
    cells: [],
    extent: @extent(group),
    scans: sources(group, square => @lost(square)),
  })
}

fn sources(group: [Square], reading_at: fn(Square) -> Taken?) -> List<u32> {
  Set.of(group.filter_map(square => reading_at(square)?.scan)).keys().sorted().map(at => u32(at))
}
