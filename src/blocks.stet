// Shares out the due metal among blocks the size of the scanner's reach.
import ./coverage { is_within }
import ./due { Band, in_bands, in_pieces }
import ./fineness { finer, is_fine_enough }
import ./region { Region }
import ./request { Positive, Reach }
import ./scan { Length, Spacing, Span }

pub const most_jobs = 10_000

pub type TooManyJobs {}

// The due metal in one block. `box` is the smallest rectangle that holds it, `due` is its area, and
// `lost_by` is the finest scan whose lost reading counts in it.
pub data Share { box: Region, due: Int, lost_by: u32? }

// Blocks are counted from the scope's corner.
data Block { row: Int, column: Int }

// A share that's measured from the scope's corner, so that it never wraps.
data Work { along: Span, around: Span, area: Int, lost_by: u32? }

// Returns a share for each block that has due metal. `spacings` has one for each scan.
pub fn shares(
  bands: [Band],
  scope: Region,
  reach: Reach,
  circumference: Length,
  spacings: [Spacing],
) -> List<Share> {
  proved require scope.fits(circumference)
  claim if succeeds {
    result.size <= 10_000 and every share in result {
      is_within(share.box, reach) and share.box.is_rectangle(circumference)
    }
  }

  claim if succeeds {
    every i in 0..result.size {
      every j in 0..i { result[i].box.is_apart_from(result[j].box, circumference) }
    }
  }

  claim if succeeds {
    every along: Int {
      every around in 0..circumference {
        every lost_by: u32? {
          if in_bands(bands, along, around, lost_by) {
            any share in result {
              share.box.has(along, around, circumference)
                and is_fine_enough(share.lost_by, lost_by, spacings)
            }
          }
        }
      }
    }
  }

  var works = Map<Block, Work>()
  for at, band in bands {
    invariant every along: Int {
      every around in 0..circumference {
        every lost_by: u32? {
          if in_bands(bands[..at], along, around, lost_by) {
            covers(
              works,
              along - scope.along.from,
              past_corner(scope, around, circumference),
              lost_by,
              spacings,
            )
          }
        }
      }
    }

    add_band(edit works, band, scope, reach, circumference, spacings)
  }

  result_of(works, scope, reach, circumference, spacings)
}

fn result_of(
  works: Map<Block, Work>,
  scope: Region,
  reach: Reach,
  circumference: Length,
  spacings: [Spacing],
) -> List<Share> {
  proved require scope.fits(circumference), are_sound(works, reach, circumference)
  claim result.size <= 10_000 and every share in result {
    is_within(share.box, reach) and share.box.is_rectangle(circumference)
  }

  claim every i in 0..result.size {
    every j in 0..i { result[i].box.is_apart_from(result[j].box, circumference) }
  }

  claim every along: Int {
    every around in 0..circumference {
      every lost_by: u32? {
        if covers(
          works,
          along - scope.along.from,
          past_corner(scope, around, circumference),
          lost_by,
          spacings,
        ) {
          any share in result {
            share.box.has(along, around, circumference)
              and is_fine_enough(share.lost_by, lost_by, spacings)
          }
        }
      }
    }
  }

  works.values().map(work => share_of(work, scope, circumference))
}

fn share_of(work: Work, scope: Region, circumference: Length) -> Share {
  proved require scope.fits(circumference), 0 <= work.around.from < work.around.to <= circumference
  claim result.lost_by == work.lost_by and result.box.fits(circumference)
  claim result.box.along.to - result.box.along.from == work.along.to - work.along.from
  claim result.box.width == work.around.to - work.around.from
  claim every along: Int {
    every around: Int {
      result.box.has(along, around, circumference)
        == (0 <= around < circumference
          and work.has(along - scope.along.from, past_corner(scope, around, circumference)))
    }
  }

  Share {
    box: Region {
      along: work.along.shifted(scope.along.from),
      around_from: (work.around.from + scope.around_from) % circumference,
      width: work.around.size(),
    },
    due: work.area,
    lost_by: work.lost_by,
  }
}

fn add_band(
  edit works: Map<Block, Work>,
  band: Band,
  scope: Region,
  reach: Reach,
  circumference: Length,
  spacings: [Spacing],
) {
  proved require scope.fits(circumference), are_sound(works, reach, circumference)
  claim if succeeds {
    are_sound(works, reach, circumference) and extends(works, old works, spacings)
  }

  claim if succeeds {
    every along in band.along.from..band.along.to {
      every around in 0..circumference {
        every lost_by: u32? {
          if in_pieces(band.pieces, around, lost_by) {
            covers(
              works,
              along - scope.along.from,
              past_corner(scope, around, circumference),
              lost_by,
              spacings,
            )
          }
        }
      }
    }
  }

  (length, ring) = (band.along.shifted(-scope.along.from), Span { from: 0, to: circumference })
  for at, piece in band.pieces {
    invariant every along in band.along.from..band.along.to {
      every around in 0..circumference {
        every lost_by: u32? {
          if in_pieces(band.pieces[..at], around, lost_by) {
            covers(
              works,
              along - scope.along.from,
              past_corner(scope, around, circumference),
              lost_by,
              spacings,
            )
          }
        }
      }
    }

    // The part of a piece that's before the corner belongs at the ring's end.
    after = piece.around.shifted(-scope.around_from)
    add(edit works, length, after.common(ring), piece.lost_by, reach, circumference, spacings)
    add(
      edit works,
      length,
      after.shifted(circumference).common(ring),
      piece.lost_by,
      reach,
      circumference,
      spacings,
    )
  }
}

// This gives up at the first block too many, since a rectangle can cover billions.
fn add(
  edit works: Map<Block, Work>,
  along: Span,
  around: Span,
  lost_by: u32?,
  reach: Reach,
  circumference: Length,
  spacings: [Spacing],
) {
  proved require are_sound(works, reach, circumference), along.from < along.to
  proved require around.is_empty() or (0 <= around.from and around.to <= circumference)
  claim if succeeds {
    are_sound(works, reach, circumference) and extends(works, old works, spacings)
  }

  claim if succeeds {
    every x in along.from..along.to {
      every y in around.from..around.to { covers(works, x, y, lost_by, spacings) }
    }
  }

  if around.is_empty() { return }
  (rows, columns) = (blocks_under(along, reach.length), blocks_under(around, reach.width))
  for row in rows.from..rows.to {
    invariant every x in along.from..along.to {
      every y in around.from..around.to {
        if x < row * reach.length { covers(works, x, y, lost_by, spacings) }
      }
    }

    for column in columns.from..columns.to {
      invariant every x in along.from..along.to {
        every y in around.from..around.to {
          if x < row * reach.length or (x < (row + 1) * reach.length and y < column * reach.width) {
            covers(works, x, y, lost_by, spacings)
          }
        }
      }

      (length, width) = (part_in(along, row, reach.length), part_in(around, column, reach.width))
      part = Work { along: length, around: width, area: length.size() * width.size(), lost_by }
      add_part(edit works, Block { row, column }, part, reach, circumference, spacings)
    }
  }
}

fn add_part(
  edit works: Map<Block, Work>,
  block: Block,
  part: Work,
  reach: Reach,
  circumference: Length,
  spacings: [Spacing],
) {
  proved require are_sound(works, reach, circumference), part.is_in(block, reach, circumference)
  claim if succeeds {
    are_sound(works, reach, circumference) and extends(works, old works, spacings)
  }

  claim every x in part.along.from..part.along.to {
    every y in part.around.from..part.around.to { covers(works, x, y, part.lost_by, spacings) }
  }

  works[block] = if works.get(block) is some(work) { joined(work, part, spacings) } else { part }
  if works.size > most_jobs { fail TooManyJobs {} }
}

fn blocks_under(span: Span, size: Positive) -> Span {
  proved require span.from < span.to
  claim result.from < result.to
  claim result.from * size <= span.from < (result.from + 1) * size
  claim (result.to - 1) * size < span.to <= result.to * size

  Span { from: span.from.floor_div(size), to: (span.to - 1).floor_div(size) + 1 }
}

fn part_in(span: Span, block: Int, size: Positive) -> Span {
  span.common(Span { from: block * size, to: (block + 1) * size })
}

fn joined(a: Work, b: Work, spacings: [Spacing]) -> Work {
  Work {
    along: hull(a.along, b.along),
    around: hull(a.around, b.around),
    area: a.area + b.area,
    lost_by: finer(a.lost_by, b.lost_by, spacings),
  }
}

fn hull(a: Span, b: Span) -> Span { Span { from: min(a.from, b.from), to: max(a.to, b.to) } }

spec fn past_corner(scope: Region, around: Int, circumference: Int) -> Int {
  if around < scope.around_from {
    around + circumference - scope.around_from
  } else {
    around - scope.around_from
  }
}

spec fn Work.has(self, x: Int, y: Int) -> Bool {
  @along.from <= x < @along.to and @around.from <= y < @around.to
}

spec fn Work.is_in(self, block: Block, reach: Reach, circumference: Int) -> Bool {
  block.row * reach.length <= @along.from < @along.to <= (block.row + 1) * reach.length
    and block.column * reach.width <= @around.from < @around.to <= (block.column + 1) * reach.width
    and 0 <= @around.from
    and @around.to <= circumference
}

spec fn are_sound(works: Map<Block, Work>, reach: Reach, circumference: Int) -> Bool {
  works.size <= 10_000 and every block, work in works { work.is_in(block, reach, circumference) }
}

spec fn covers(
  works: Map<Block, Work>,
  x: Int,
  y: Int,
  lost_by: u32?,
  spacings: [Spacing],
) -> Bool {
  any _, work in works {
    work.has(x, y) and is_fine_enough(work.lost_by, lost_by, spacings)
  }
}

spec fn extends(works: Map<Block, Work>, earlier: Map<Block, Work>, spacings: [Spacing]) -> Bool {
  every block, was in earlier {
    works.get(block) is some(work)
      and work.along.from <= was.along.from
      and was.along.to <= work.along.to
      and work.around.from <= was.around.from
      and was.around.to <= work.around.to
      and is_fine_enough(work.lost_by, was.lost_by, spacings)
  }
}
