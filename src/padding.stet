// Grows a job, so that a scanner that's set down a little off its mark still covers the due metal.
import ./due { Band }
import ./extent { Extent }
import ./region { Region }
import ./request { Reach }
import ./scan { Length, Span }

// Millimeters on opposite sides of a job. `before` is upstream, or counterclockwise.
data Sides { before: Int, after: Int }

// Adds `pad` on all four sides, but stops at the reach and short of any other due metal, which is
// another job's. The area stays that of the job's own due metal.
pub fn padded(job: Extent, pad: Size, reach: Reach, bands: [Band], turn: Length) -> Extent {
  longer = lengthened(region.box(job), pad, reach.length, bands, turn)
  Region { along, around_from, width } = widened(longer, pad, min(reach.width, turn), bands, turn)
  Extent { along, around_from, width, area: job.area }
}

fn lengthened(job: Region, pad: Size, longest: Int, bands: [Band], turn: Length) -> Region {
  (Span { from, to }, spare) = (job.along, longest - job.along.size())
  most = min(pad, spare)
  room = Sides {
    before: most.partition_point(gap => is_clear(slid(job, from - gap - 1, from), bands, turn)),
    after: most.partition_point(gap => is_clear(slid(job, to, to + gap + 1), bands, turn)),
  }

  added = fitted(room, spare)
  slid(job, from - added.before, to + added.after)
}

fn widened(job: Region, pad: Size, widest: Int, bands: [Band], turn: Length) -> Region {
  (from, to, spare) = (job.around_from, job.around_from + job.width, widest - job.width)
  most = min(pad, spare)
  room = Sides {
    before: most.partition_point(
      gap => is_clear(turned(job, from - gap - 1, from, turn), bands, turn)
    ),
    after: most.partition_point(gap => is_clear(turned(job, to, to + gap + 1, turn), bands, turn)),
  }

  added = fitted(room, spare)
  turned(job, from - added.before, to + added.after, turn)
}

// Shares `spare` evenly between two sides, and gives either what the other has no room for.
fn fitted(room: Sides, spare: Int) -> Sides {
  before = min(room.before, max(spare / 2, spare - room.after))
  Sides { before, after: min(room.after, spare - before) }
}

// The same arc, on another length of pipe.
fn slid(job: Region, from: Int, to: Int) -> Region { Region { ..job, along: Span { from, to } } }

// Another arc of the same length of pipe. Either end may be over the top.
fn turned(job: Region, from: Int, to: Int, turn: Length) -> Region {
  Region { along: job.along, around_from: from.floor_mod(turn), width: to - from }
}

fn is_clear(strip: Region, bands: [Band], turn: Length) -> Bool {
  not strip.arcs(turn).any(arc => due.is_any_in(bands, strip.along, arc))
}
