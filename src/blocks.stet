// Shares out the due metal among blocks the size of the scanner's reach.
//
// Blocks are marked from the scope's corner. An `x` and a `y` are measured from there, along the
// pipe and clockwise around it, so that no block wraps.
import ./coverage { is_within }
import ./due { Band, in_bands, in_pieces }
import ./fineness { finer, is_fine_enough }
import ./region { Region }
import ./request { Positive, Reach }
import ./scan { Length, Spacing, Span }

pub const most_jobs = 10_000

pub type TooManyJobs {}

// The due metal in one block. `box` is the smallest rectangle that holds it, `due` is its area, and
// `lost_by` is the finest scan whose lost reading counts in it.
pub data Share { box: Region, due: Int, lost_by: u32? }

data Block { row: Int, column: Int }

// Some or all of a block's share, measured from the scope's corner.
data Portion { xs: Span, ys: Span, due: Int, lost_by: u32? }

// A pipe that's marked off into blocks, and the due metal that each block has been given so far.
type Blocks {
  scope: Region,
  reach: Reach,
  circumference: Length,
  spacings: [Spacing],
  portions: Map<Block, Portion>,
}
  claim @scope.fits(@circumference) and @portions.size <= 10_000
  claim every block, portion in @portions { portion.is_in(block, @reach, @circumference) }

// Returns a share for each block that has due metal. `spacings` has one for each scan.
pub fn shares(
  bands: [Band],
  scope: Region,
  reach: Reach,
  circumference: Length,
  spacings: [Spacing],
) -> List<Share> {
  proved require scope.fits(circumference)
  claim if succeeds { can_be_jobs(result, reach, circumference) }
  claim if succeeds {
    every along: Int {
      every around in 0..circumference {
        every lost_by: u32? {
          if in_bands(bands, along, around, lost_by) {
            any share in result {
              share.box.has(along, around, circumference)
                and is_fine_enough(share.lost_by, lost_by, spacings)
            }
          }
        }
      }
    }
  }

  var blocks = Blocks { scope, reach, circumference, spacings, portions: Map() }
  for at, band in bands {
    invariant every along: Int {
      every around in 0..circumference {
        every lost_by: u32? {
          if in_bands(bands[..at], along, around, lost_by) { blocks.holds(along, around, lost_by) }
        }
      }
    }

    blocks.add_band(band)
  }

  blocks.to_shares()
}

fn Blocks.add_band(edit self, band: Band) {
  claim if succeeds { @extends(old self) }
  claim if succeeds {
    every along in band.along.from..band.along.to {
      every around in 0..@circumference {
        every lost_by: u32? {
          if in_pieces(band.pieces, around, lost_by) { @holds(along, around, lost_by) }
        }
      }
    }
  }

  (xs, ring) = (band.along.shifted(-@scope.along.from), Span { from: 0, to: @circumference })
  for at, piece in band.pieces {
    invariant every along in band.along.from..band.along.to {
      every around in 0..@circumference {
        every lost_by: u32? {
          if in_pieces(band.pieces[..at], around, lost_by) { @holds(along, around, lost_by) }
        }
      }
    }

    // The part of a piece that's before the corner belongs at the ring's end.
    ys = piece.around.shifted(-@scope.around_from)
    @add_rectangle(xs, ys.common(ring), piece.lost_by)
    @add_rectangle(xs, ys.shifted(@circumference).common(ring), piece.lost_by)
  }
}

// Gives each block under a rectangle its portion of it. This gives up at the first block too many,
// since a rectangle can cover billions.
fn Blocks.add_rectangle(edit self, xs: Span, ys: Span, lost_by: u32?) {
  proved require xs.from < xs.to
  proved require ys.is_empty() or (0 <= ys.from and ys.to <= @circumference)
  claim if succeeds { @extends(old self) }
  claim if succeeds {
    every x in xs.from..xs.to {
      every y in ys.from..ys.to { @holds_xy(x, y, lost_by) }
    }
  }

  if ys.is_empty() { return }
  Reach { length, width } = @reach
  (rows, columns) = (blocks_under(xs, length), blocks_under(ys, width))
  for row in rows.from..rows.to {
    invariant every x in xs.from..xs.to {
      every y in ys.from..ys.to {
        if x < row * length { @holds_xy(x, y, lost_by) }
      }
    }

    for column in columns.from..columns.to {
      invariant every x in xs.from..xs.to {
        every y in ys.from..ys.to {
          if x < row * length or (x < (row + 1) * length and y < column * width) {
            @holds_xy(x, y, lost_by)
          }
        }
      }

      (along, around) = (part_in(xs, row, length), part_in(ys, column, width))
      portion = Portion { xs: along, ys: around, due: along.size() * around.size(), lost_by }
      @add_portion(Block { row, column }, portion)
    }
  }
}

fn Blocks.add_portion(edit self, block: Block, portion: Portion) {
  proved require portion.is_in(block, @reach, @circumference)
  claim if succeeds { @extends(old self) }
  claim if succeeds {
    every x in portion.xs.from..portion.xs.to {
      every y in portion.ys.from..portion.ys.to { @holds_xy(x, y, portion.lost_by) }
    }
  }

  if edit @portions.get(block) is some(earlier) {
    earlier = joined(earlier, portion, @spacings)
  } else if @portions.size < most_jobs {
    @portions[block] = portion
  } else {
    fail TooManyJobs {}
  }
}

// Puts each block's due metal back at its place on the pipe.
fn Blocks.to_shares(self) -> List<Share> {
  claim can_be_jobs(result, @reach, @circumference)
  claim every along: Int {
    every around in 0..@circumference {
      every lost_by: u32? {
        if @holds(along, around, lost_by) {
          any share in result {
            share.box.has(along, around, @circumference)
              and is_fine_enough(share.lost_by, lost_by, @spacings)
          }
        }
      }
    }
  }

  @portions.values().map(portion => @share_of(portion))
}

fn Blocks.share_of(self, portion: Portion) -> Share {
  proved require 0 <= portion.ys.from < portion.ys.to <= @circumference
  claim result.lost_by == portion.lost_by and result.box.fits(@circumference)
  claim result.box.along.to - result.box.along.from == portion.xs.to - portion.xs.from
  claim result.box.width == portion.ys.to - portion.ys.from
  claim every along: Int {
    every around: Int {
      result.box.has(along, around, @circumference)
        == (0 <= around < @circumference and portion.has(@x_of(along), @y_of(around)))
    }
  }

  box = Region {
    along: portion.xs.shifted(@scope.along.from),
    around_from: (portion.ys.from + @scope.around_from) % @circumference,
    width: portion.ys.size(),
  }

  Share { box, due: portion.due, lost_by: portion.lost_by }
}

fn blocks_under(span: Span, size: Positive) -> Span {
  proved require span.from < span.to
  claim result.from < result.to
  claim result.from * size <= span.from < (result.from + 1) * size
  claim (result.to - 1) * size < span.to <= result.to * size

  Span { from: span.from.floor_div(size), to: (span.to - 1).floor_div(size) + 1 }
}

fn part_in(span: Span, block: Int, size: Positive) -> Span {
  span.common(Span { from: block * size, to: (block + 1) * size })
}

fn joined(a: Portion, b: Portion, spacings: [Spacing]) -> Portion {
  Portion {
    xs: hull(a.xs, b.xs),
    ys: hull(a.ys, b.ys),
    due: a.due + b.due,
    lost_by: finer(a.lost_by, b.lost_by, spacings),
  }
}

fn hull(a: Span, b: Span) -> Span { Span { from: min(a.from, b.from), to: max(a.to, b.to) } }

// There aren't too many, each is a rectangle within the reach, and no two overlap.
pub spec fn can_be_jobs(shares: [Share], reach: Reach, circumference: Int) -> Bool {
  shares.size <= 10_000
    and (every share in shares {
      is_within(share.box, reach) and share.box.is_rectangle(circumference)
    })
    and every i in 0..shares.size {
      every j in 0..i { shares[i].box.is_apart_from(shares[j].box, circumference) }
    }
}

spec fn Blocks.x_of(self, along: Int) -> Int { along - @scope.along.from }

spec fn Blocks.y_of(self, around: Int) -> Int {
  if around < @scope.around_from {
    around + @circumference - @scope.around_from
  } else {
    around - @scope.around_from
  }
}

// Some block has been given the square, and names a scan that's at least as fine as `lost_by`.
spec fn Blocks.holds(self, along: Int, around: Int, lost_by: u32?) -> Bool {
  @holds_xy(@x_of(along), @y_of(around), lost_by)
}

spec fn Blocks.holds_xy(self, x: Int, y: Int, lost_by: u32?) -> Bool {
  any _, portion in @portions {
    portion.has(x, y) and is_fine_enough(portion.lost_by, lost_by, @spacings)
  }
}

// No block's portion has shrunk or become coarser since `earlier`.
spec fn Blocks.extends(self, earlier: Blocks) -> Bool {
  every block, was in earlier.portions {
    @portions.get(block) is some(portion)
      and portion.xs.from <= was.xs.from
      and was.xs.to <= portion.xs.to
      and portion.ys.from <= was.ys.from
      and was.ys.to <= portion.ys.to
      and is_fine_enough(portion.lost_by, was.lost_by, @spacings)
  }
}

spec fn Portion.has(self, x: Int, y: Int) -> Bool {
  @xs.from <= x < @xs.to and @ys.from <= y < @ys.to
}

spec fn Portion.is_in(self, block: Block, reach: Reach, circumference: Int) -> Bool {
  block.row * reach.length <= @xs.from < @xs.to <= (block.row + 1) * reach.length
    and block.column * reach.width <= @ys.from < @ys.to <= (block.column + 1) * reach.width
    and 0 <= @ys.from
    and @ys.to <= circumference
}
