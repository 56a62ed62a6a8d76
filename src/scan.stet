// A rectangular scan of a pipe wall.
//
// Positions are whole millimeters. "Along" runs downstream from the crew's datum, and "around" runs
// clockwise from the top of the pipe, as seen looking downstream.

// Hundredths of a millimeter. A scan file keeps the higher values for codes.
pub type Thickness = u16 where it < 0xff00

// The ways that the probe can lose contact.
pub table Loss | code: u16 {
  no_coupling  | 0xffff
  no_echo      | 0xfffe
  probe_lifted | 0xfffd
}

pub type Reading = valid(Thickness) | lost(Loss)

// In the order of their numbers in a scan file.
pub table Direction | is_around: Bool | is_forward: Bool {
  downstream        | false           | true
  upstream          | false           | false
  clockwise         | true            | true
  counterclockwise  | true            | false
}

pub type Length = Int where 1 <= it <= 0xffff
pub type Count = Int where 1 <= it <= 0xffff

// How the probe moved on one axis: `count` steps of `spacing` each.
pub data Travel { direction: Direction, spacing: Length, count: Count }

pub data Scan {
  circumference: Length,
  origin_along: i32,  // The origin is the corner at which the first reading begins.
  origin_around: u16,
  samples: Travel,          // From one reading to the next in a line.
  lines: Travel,            // From one line to the next.
  readings: List<Reading>,  // One line after another.
}
  where samples.direction.is_around != lines.direction.is_around,
    origin_around < circumference,
    (if samples.direction.is_around { samples.spacing } else { lines.spacing }) <= circumference,
    readings.size == samples.count * lines.count
