// A rectangular scan of a pipe wall.
//
// Positions are whole millimeters. "Along" runs downstream from the crew's datum, and "around" runs
// clockwise from the top of the pipe, as seen looking downstream.

// Hundredths of a millimeter. A scan file keeps the higher values for codes.
pub type Thickness = u16 where it < 0xff00

// A thickness as people read and type it.
pub type Millimeters = Decimal(2)

pub fn millimeters(thickness: Thickness) -> Millimeters { Millimeters.units(thickness) }

// The ways that the probe can lose contact.
pub table Loss | code: u16 {
  no_coupling  | 0xffff
  no_echo      | 0xfffe
  probe_lifted | 0xfffd
}

pub type Reading = valid(Thickness) | lost(Loss)

// In the order of their numbers in a scan file.
pub table Direction | is_around: Bool | is_forward: Bool {
  downstream        | false           | true
  upstream          | false           | false
  clockwise         | true            | true
  counterclockwise  | true            | false
}

pub type Length = Int where 1 <= it <= 0xffff
pub type Count = Int where 1 <= it <= 0xffff
pub type Step = Int where 0 <= it < 0xffff  // A line or a sample, counted from 0.

// How the probe moved on one axis: `count` steps of `spacing` each.
pub data Travel { direction: Direction, spacing: Length, count: Count }

pub data Scan {
  circumference: Length,
  origin_along: i32,  // The origin is the corner at which the first reading begins.
  origin_around: u16,
  samples: Travel,          // From one reading to the next in a line.
  lines: Travel,            // From one line to the next.
  readings: List<Reading>,  // One line after another.
}
  where samples.direction.is_around != lines.direction.is_around,
    origin_around < circumference,
    (if samples.direction.is_around { samples.spacing } else { lines.spacing }) <= circumference,
    readings.size == samples.count * lines.count

pub fn Scan.along(self) -> Travel {
  if @samples.direction.is_around { @lines } else { @samples }
}

pub fn Scan.around(self) -> Travel {
  if @samples.direction.is_around { @samples } else { @lines }
}

pub data Spacing { along: Length, around: Length }

pub fn Scan.spacing(self) -> Spacing {
  Spacing { along: @along().spacing, around: @around().spacing }
}

// The area that each reading stands for, in square millimeters.
pub fn Spacing.size(self) -> u32 { u32(@along * @around) }

pub fn Scan.reading(self, line: Step, sample: Step) -> Reading {
  require line < @lines.count, sample < @samples.count

  @readings[line * @samples.count + sample]
}

// From `from` up to, but not including, `to`.
pub data Span { from: Int, to: Int }

pub fn Span.has(self, position: Int) -> Bool { @from <= position < @to }
pub fn Span.size(self) -> Int { @to - @from }
pub fn Span.is_empty(self) -> Bool { @to <= @from }

pub fn Span.shifted(self, distance: Int) -> Span {
  Span { from: @from + distance, to: @to + distance }
}

// The positions that are in both. Its size is 0 if there are none.
pub fn Span.common(self, other: Span) -> Span {
  from = max(@from, other.from)
  Span { from, to: max(from, min(@to, other.to)) }
}

// A stretch around the pipe. `past_top` is empty unless it carries on over the top.
pub data Arc { before_top: Span, past_top: Span }

// Runs clockwise for `width` from `from`, and is split at the top. This is inline so that placing a
// reading needs no test for overflow.
pub inline fn Arc.new(from: Int, width: Int, circumference: Length) -> Arc {
  to = from + width
  Arc {
    before_top: Span { from, to: min(to, circumference) },
    past_top: Span { from: 0, to: max(to - circumference, 0) },
  }
}

pub fn Arc.spans(self) -> [Span; 2] { [@before_top, @past_top] }
pub fn Arc.has(self, position: Int) -> Bool { @before_top.has(position) or @past_top.has(position) }

// The rectangle of wall that one reading stands for.
pub data Footprint { along: Span, around: Arc }

// The lower end of a step, before any wrapping.
fn Travel.start(self, origin: i32, step: Step) -> Int {
  if @direction.is_forward { origin + step * @spacing } else { origin - (step + 1) * @spacing }
}

pub fn Scan.span_along(self, step: Step) -> Span {
  from = @along().start(@origin_along, step)
  Span { from, to: from + @along().spacing }
}

// The length of pipe that the whole scan reaches.
pub fn Scan.stretch(self) -> Span {
  (first, last) = (@span_along(0), @span_along(@along().count - 1))
  Span { from: min(first.from, last.from), to: max(first.to, last.to) }
}

pub fn Scan.arc_around(self, step: Step) -> Arc {
  claim every around in 0..@circumference {
    result.has(around) == @passes(@around(), step, 0, around)
  } by {
    wrapping(@around().start(@origin_around, step), @around().spacing, @circumference, around)
  }

  from = @around().start(@origin_around, step).floor_mod(@circumference)
  Arc(from, @around().spacing, @circumference)
}

pub fn Scan.footprint(self, line: Step, sample: Step) -> Footprint {
  claim every along: Int {
    every around in 0..@circumference {
      (result.along.has(along) and result.around.has(around))
        == @covers(line, sample, along, around)
    }
  }

  (step_along, step_around) = if @samples.direction.is_around {
    (line, sample)
  } else {
    (sample, line)
  }

  Footprint { along: @span_along(step_along), around: @arc_around(step_around) }
}

// Whether a reading stands for the square millimeter whose lower corner is at (along, around). The
// claims use this as the meaning of a scan's header, so it shares no code with `footprint`.
pub spec fn Scan.covers(self, line: Int, sample: Int, along: Int, around: Int) -> Bool {
  @passes(@lines, line, along, around) and @passes(@samples, sample, along, around)
}

// Whether the probe passes a position during one of its steps on an axis.
pub spec fn Scan.passes(self, travel: Travel, step: Int, along: Int, around: Int) -> Bool {
  covered = step * travel.spacing
  match travel.direction {
    :downstream => 0 <= along - @origin_along - covered < travel.spacing
    :upstream => 0 <= @origin_along - 1 - along - covered < travel.spacing
    :clockwise => (around - @origin_around - covered).floor_mod(@circumference) < travel.spacing
    :counterclockwise =>
      (@origin_around - 1 - around - covered).floor_mod(@circumference) < travel.spacing
  }
}

// A position is as far past the start of an arc, or before its end, on every turn around the pipe.
proof fn wrapping(start: Int, width: Int, circumference: Int, position: Int) {
  require 0 < width <= circumference, 0 <= position < circumference

  spec from = start.floor_mod(circumference)
  spec is_inside = from <= position < from + width or position < from + width - circumference
  claim is_inside == ((position - start).floor_mod(circumference) < width)
  claim is_inside == ((start + width - 1 - position).floor_mod(circumference) < width)
}
