// Grows a job, so that a scanner that's set down a little off its mark still covers the due metal.
import ./coverage { is_within }
import ./due { Band, are_in_order, has_square }
import ./region { Region }
import ./request { Reach }
import ./scan { Length, Span }

// Millimeters on opposite sides of a job. `before` is upstream, or counterclockwise.
data Sides { before: Int, after: Int }

// Adds `pad` on all four sides, but stops at the reach and short of any other due metal, which is
// another job's.
pub fn padded(
  job: Region,
  pad: Size,
  reach: Reach,
  bands: [Band],
  circumference: Length,
) -> Region {
  proved require are_in_order(bands), job.is_rectangle(circumference), is_within(job, reach)
  claim is_within(result, reach)
  claim if pad == 0 { result == job }
  claim adds_nothing_due(result, job, bands, circumference)

  // No side grows by more than the pad, and all four grow by that much unless they'd break a rule.
  claim every along: Int {
    every around in 0..circumference {
      if result.has(along, around, circumference) { job.is_near(pad, along, around, circumference) }
    }
  }

  claim if has_room(job, pad, reach, bands, circumference) {
    result.along.from == job.along.from - pad
      and result.along.to == job.along.to + pad
      and result.width == min(job.width + 2 * pad, circumference)
      and (result.width == circumference
        or result.around_from == (job.around_from - pad).floor_mod(circumference))
  }

  longer = lengthened(job, pad, reach.length, bands, circumference)
  widened(longer, pad, min(reach.width, circumference), bands, circumference)
}

fn lengthened(
  job: Region,
  pad: Size,
  longest: Int,
  bands: [Band],
  circumference: Length,
) -> Region {
  proved require are_in_order(bands),
    job.fits(circumference),
    0 < job.along.to - job.along.from <= longest
  claim adds_nothing_due(result, job, bands, circumference)
  claim if job.along.to - job.along.from + 2 * pad <= longest
      and is_alone_along(job, pad, bands, circumference) {
    result.along.from == job.along.from - pad and result.along.to == job.along.to + pad
  }

  (Span { from, to }, spare) = (job.along, longest - job.along.size())
  most = min(pad, spare)
  room = Sides {
    before: most.partition_point(
      gap => is_clear(slid(job, from - gap - 1, from), bands, circumference)
    ),
    after: most.partition_point(gap => is_clear(slid(job, to, to + gap + 1), bands, circumference)),
  }

  added = fitted(room, spare)
  slid(job, from - added.before, to + added.after)
}

fn widened(job: Region, pad: Size, widest: Int, bands: [Band], circumference: Length) -> Region {
  proved require are_in_order(bands), job.fits(circumference), job.width <= widest <= circumference
  claim adds_nothing_due(result, job, bands, circumference)
  claim if min(job.width + 2 * pad, circumference) <= widest
      and is_alone_around(job, pad, bands, circumference) {
    result.width == min(job.width + 2 * pad, circumference)
      and (result.width == circumference
        or result.around_from == (job.around_from - pad).floor_mod(circumference))
  }

  (from, to, spare) = (job.around_from, job.around_from + job.width, widest - job.width)
  most = min(pad, spare)
  room = Sides {
    before: most.partition_point(
      gap => is_clear(turned(job, from - gap - 1, from, circumference), bands, circumference)
    ),
    after: most.partition_point(
      gap => is_clear(turned(job, to, to + gap + 1, circumference), bands, circumference)
    ),
  }

  // A side that's cut short has met due metal, which is outside the job and within the pad.
  spec strip_before = turned(job, from - room.before - 1, from, circumference)
  spec strip_after = turned(job, to, to + room.after + 1, circumference)
  prove room.before == most or not has_nothing_due(strip_before, bands, circumference)
  prove room.after == most or not has_nothing_due(strip_after, bands, circumference)
  prove every around in 0..circumference {
    if (room.before < most and strip_before.passes(around, circumference))
        or (room.after < most and strip_after.passes(around, circumference)) {
      not job.passes(around, circumference)
        and (around - (job.around_from - pad)).floor_mod(circumference) < job.width + 2 * pad
    }
  }

  added = fitted(room, spare)
  turned(job, from - added.before, to + added.after, circumference)
}

// Shares `spare` evenly between two sides, and gives either what the other has no room for.
fn fitted(room: Sides, spare: Int) -> Sides {
  before = min(room.before, max(spare / 2, spare - room.after))
  Sides { before, after: min(room.after, spare - before) }
}

// The same arc, on another length of pipe.
fn slid(job: Region, from: Int, to: Int) -> Region { Region { ..job, along: Span { from, to } } }

// Another arc of the same length of pipe. Either end may be over the top.
fn turned(job: Region, from: Int, to: Int, circumference: Length) -> Region {
  Region { along: job.along, around_from: from.floor_mod(circumference), width: to - from }
}

fn is_clear(strip: Region, bands: [Band], circumference: Length) -> Bool {
  proved require are_in_order(bands), strip.fits(circumference)
  claim result == has_nothing_due(strip, bands, circumference)

  not strip.arc(circumference).spans().any(around => due.is_any_in(bands, strip.along, around))
}

spec fn has_nothing_due(strip: Region, bands: [Band], circumference: Int) -> Bool {
  every along: Int {
    every around: Int {
      not (strip.has(along, around, circumference) and has_square(bands, along, around))
    }
  }
}

// The grown job holds all that the job did, and no other due metal.
pub spec fn adds_nothing_due(
  grown: Region,
  job: Region,
  bands: [Band],
  circumference: Int,
) -> Bool {
  every along: Int {
    every around: Int {
      if job.has(along, around, circumference) {
        grown.has(along, around, circumference)
      } else {
        not (grown.has(along, around, circumference) and has_square(bands, along, around))
      }
    }
  }
}

// With its whole pad, the job would fit the reach and take in no more due metal.
spec fn has_room(
  job: Region,
  pad: Int,
  reach: Reach,
  bands: [Band],
  circumference: Length,
) -> Bool {
  job.along.to - job.along.from + 2 * pad <= reach.length
    and min(job.width + 2 * pad, circumference) <= reach.width
    and every along: Int {
      every around in 0..circumference {
        if job.is_near(pad, along, around, circumference) and has_square(bands, along, around) {
          job.has(along, around, circumference)
        }
      }
    }
}

// No other due metal is within the pad, straight upstream or downstream.
spec fn is_alone_along(job: Region, pad: Int, bands: [Band], circumference: Length) -> Bool {
  every along in job.along.from - pad..job.along.to + pad {
    every around: Int {
      if job.passes(around, circumference) and has_square(bands, along, around) {
        job.along.from <= along < job.along.to
      }
    }
  }
}

// No other due metal is within the pad, going either way around the pipe.
spec fn is_alone_around(job: Region, pad: Int, bands: [Band], circumference: Length) -> Bool {
  every along in job.along.from..job.along.to {
    every around in 0..circumference {
      if (around - (job.around_from - pad)).floor_mod(circumference) < job.width + 2 * pad
          and has_square(bands, along, around) {
        job.passes(around, circumference)
      }
    }
  }
}
