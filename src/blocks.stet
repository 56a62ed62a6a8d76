// Shares out the due metal among blocks the size of the scanner's reach.
import ./due { Band }
import ./extent { Extent }
import ./region { Region }
import ./request { Positive, Reach }
import ./scan { Length, Spacing, Span }

pub const most_jobs = 10_000

pub type TooManyJobs {}

// The due metal in one block. `lost_by` is the finest scan whose lost reading counts in it.
pub data Share { extent: Extent, lost_by: u32? }

// Blocks are counted from the scope's corner.
data Block { row: Int, column: Int }

// A share that's measured from the scope's corner, so that it never wraps.
data Work { along: Span, around: Span, area: Int, lost_by: u32? }

// Returns a share for each block that has due metal. `spacings` has one for each scan.
pub fn shares(
  bands: [Band],
  scope: Region,
  reach: Reach,
  turn: Length,
  spacings: [Spacing],
) -> List<Share> {
  var works = Map<Block, Work>()
  for band in bands {
    along = band.along.shifted(-scope.along.from)
    for piece in band.pieces {
      // The part of a piece that's before the corner belongs at the ring's end.
      for shift in [-scope.around_from, turn - scope.around_from] {
        around = piece.around.shifted(shift).common(Span { from: 0, to: turn })
        if not around.is_empty() {
          add(edit works, along, around, piece.lost_by, reach, spacings)
        }
      }
    }
  }

  works.values().map(work => Share {
    extent: Extent {
      along: work.along.shifted(scope.along.from),
      around_from: (work.around.from + scope.around_from) % turn,
      width: work.around.size(),
      area: work.area,
    },
    lost_by: work.lost_by,
  })
}

// This gives up at the first block too many, since a rectangle can cover billions.
fn add(
  edit works: Map<Block, Work>,
  along: Span,
  around: Span,
  lost_by: u32?,
  reach: Reach,
  spacings: [Spacing],
) {
  (rows, columns) = (blocks_under(along, reach.length), blocks_under(around, reach.width))
  for row in rows.from..rows.to {
    for column in columns.from..columns.to {
      (length, width) = (part_in(along, row, reach.length), part_in(around, column, reach.width))
      part = Work { along: length, around: width, area: length.size() * width.size(), lost_by }
      block = Block { row, column }
      works[block] = if works.get(block) is some(work) {
        joined(work, part, spacings)
      } else {
        part
      }

      if works.size > most_jobs { fail TooManyJobs {} }
    }
  }
}

fn blocks_under(span: Span, size: Positive) -> Span {
  Span { from: span.from.floor_div(size), to: (span.to - 1).floor_div(size) + 1 }
}

fn part_in(span: Span, block: Int, size: Positive) -> Span {
  span.common(Span { from: block * size, to: (block + 1) * size })
}

fn joined(a: Work, b: Work, spacings: [Spacing]) -> Work {
  Work {
    along: hull(a.along, b.along),
    around: hull(a.around, b.around),
    area: a.area + b.area,
    lost_by: finer(a.lost_by, b.lost_by, spacings),
  }
}

fn hull(a: Span, b: Span) -> Span { Span { from: min(a.from, b.from), to: max(a.to, b.to) } }

// The scan with the smaller readings, or on a tie the one that was named first.
pub fn finer(a: u32?, b: u32?, spacings: [Spacing]) -> u32? {
  (some(one), some(other)) = (a, b) else {
    return if a is none { b } else { a }
  }

  if (spacings[one].size(), one) <= (spacings[other].size(), other) { one } else { other }
}
