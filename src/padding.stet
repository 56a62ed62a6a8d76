// Grows a job, so that a scanner that's set down a little off its mark still covers the due metal.
import ./blocks { is_rectangle, is_within }
import ./due { Band, are_in_order, has_square }
import ./region { Region }
import ./request { Reach }
import ./scan { Length, Span }

// Millimeters on opposite sides of a job. `before` is upstream, or counterclockwise.
data Sides { before: Int, after: Int }

// Adds `pad` on all four sides, but stops at the reach and short of any other due metal, which is
// another job's.
pub fn padded(job: Region, pad: Size, reach: Reach, bands: [Band], turn: Length) -> Region {
  proved require are_in_order(bands), is_rectangle(job, turn), is_within(job, reach)
  claim is_within(result, reach)
  claim if pad == 0 { result == job }
  claim adds_nothing_due(result, job, bands, turn)

  // No side grows by more than the pad, and all four grow by that much unless they'd break a rule.
  claim every along: Int {
    every around in 0..turn {
      if result.has(along, around, turn) { job.is_near(pad, along, around, turn) }
    }
  }

  claim if has_room(job, pad, reach, bands, turn) {
    result.along.from == job.along.from - pad
      and result.along.to == job.along.to + pad
      and result.width == min(job.width + 2 * pad, turn)
      and (result.width == turn or result.around_from == (job.around_from - pad).floor_mod(turn))
  }

  longer = lengthened(job, pad, reach.length, bands, turn)
  widened(longer, pad, min(reach.width, turn), bands, turn)
}

fn lengthened(job: Region, pad: Size, longest: Int, bands: [Band], turn: Length) -> Region {
  proved require are_in_order(bands), job.fits(turn), 0 < job.along.to - job.along.from <= longest
  claim adds_nothing_due(result, job, bands, turn)
  claim if job.along.to - job.along.from + 2 * pad <= longest
      and is_alone_along(job, pad, bands, turn) {
    result.along.from == job.along.from - pad and result.along.to == job.along.to + pad
  }

  (Span { from, to }, spare) = (job.along, longest - job.along.size())
  most = min(pad, spare)
  room = Sides {
    before: most.partition_point(gap => is_clear(slid(job, from - gap - 1, from), bands, turn)),
    after: most.partition_point(gap => is_clear(slid(job, to, to + gap + 1), bands, turn)),
  }

  added = fitted(room, spare)
  slid(job, from - added.before, to + added.after)
}

fn widened(job: Region, pad: Size, widest: Int, bands: [Band], turn: Length) -> Region {
  proved require are_in_order(bands), job.fits(turn), job.width <= widest <= turn
  claim adds_nothing_due(result, job, bands, turn)
  claim if min(job.width + 2 * pad, turn) <= widest and is_alone_around(job, pad, bands, turn) {
    result.width == min(job.width + 2 * pad, turn)
      and (result.width == turn or result.around_from == (job.around_from - pad).floor_mod(turn))
  }

  (from, to, spare) = (job.around_from, job.around_from + job.width, widest - job.width)
  most = min(pad, spare)
  room = Sides {
    before: most.partition_point(
      gap => is_clear(turned(job, from - gap - 1, from, turn), bands, turn)
    ),
    after: most.partition_point(gap => is_clear(turned(job, to, to + gap + 1, turn), bands, turn)),
  }

  // A side that's cut short has met due metal, which is outside the job and within the pad.
  prove room.before == most
    or not has_nothing_due(turned(job, from - room.before - 1, from, turn), bands, turn)
  prove room.after == most
    or not has_nothing_due(turned(job, to, to + room.after + 1, turn), bands, turn)
  prove every around in 0..turn {
    if (room.before < most and turned(job, from - room.before - 1, from, turn).passes(around, turn))
        or (room.after < most and turned(job, to, to + room.after + 1, turn).passes(around, turn)) {
      not job.passes(around, turn)
        and (around - (job.around_from - pad)).floor_mod(turn) < job.width + 2 * pad
    }
  }

  added = fitted(room, spare)
  turned(job, from - added.before, to + added.after, turn)
}

// Shares `spare` evenly between two sides, and gives either what the other has no room for.
fn fitted(room: Sides, spare: Int) -> Sides {
  before = min(room.before, max(spare / 2, spare - room.after))
  Sides { before, after: min(room.after, spare - before) }
}

// The same arc, on another length of pipe.
fn slid(job: Region, from: Int, to: Int) -> Region { Region { ..job, along: Span { from, to } } }

// Another arc of the same length of pipe. Either end may be over the top.
fn turned(job: Region, from: Int, to: Int, turn: Length) -> Region {
  Region { along: job.along, around_from: from.floor_mod(turn), width: to - from }
}

fn is_clear(strip: Region, bands: [Band], turn: Length) -> Bool {
  proved require are_in_order(bands), strip.fits(turn)
  claim result == has_nothing_due(strip, bands, turn)

  not strip.arc(turn).spans().any(around => due.is_any_in(bands, strip.along, around))
}

spec fn has_nothing_due(strip: Region, bands: [Band], turn: Int) -> Bool {
  every along: Int {
    every around: Int {
      not (strip.has(along, around, turn) and has_square(bands, along, around))
    }
  }
}

// The grown job holds all that the job did, and no other due metal.
pub spec fn adds_nothing_due(grown: Region, job: Region, bands: [Band], turn: Int) -> Bool {
  every along: Int {
    every around: Int {
      if job.has(along, around, turn) {
        grown.has(along, around, turn)
      } else {
        not (grown.has(along, around, turn) and has_square(bands, along, around))
      }
    }
  }
}

// With its whole pad, the job would fit the reach and take in no more due metal.
spec fn has_room(job: Region, pad: Int, reach: Reach, bands: [Band], turn: Length) -> Bool {
  job.along.to - job.along.from + 2 * pad <= reach.length
    and min(job.width + 2 * pad, turn) <= reach.width
    and every along: Int {
      every around in 0..turn {
        if job.is_near(pad, along, around, turn) and has_square(bands, along, around) {
          job.has(along, around, turn)
        }
      }
    }
}

// No other due metal is within the pad, straight upstream or downstream.
spec fn is_alone_along(job: Region, pad: Int, bands: [Band], turn: Length) -> Bool {
  every along in job.along.from - pad..job.along.to + pad {
    every around: Int {
      if job.passes(around, turn) and has_square(bands, along, around) {
        job.along.from <= along < job.along.to
      }
    }
  }
}

// No other due metal is within the pad, going either way around the pipe.
spec fn is_alone_around(job: Region, pad: Int, bands: [Band], turn: Length) -> Bool {
  every along in job.along.from..job.along.to {
    every around in 0..turn {
      if (around - (job.around_from - pad)).floor_mod(turn) < job.width + 2 * pad
          and has_square(bands, along, around) {
        job.passes(around, turn)
      }
    }
  }
}
