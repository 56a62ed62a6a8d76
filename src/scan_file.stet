// Reads the binary scan format, which README.md lays out.
import crc
import cursor
import ./layout
import ./scan { Count, Direction, Length, Loss, Reading, Scan, Thickness, Travel }

pub const magic = "PWS1"

pub table Damage   | message: LogLine {
  not_a_scan       | "it isn't a scan file"
  cut_short        | "it's cut short"
  too_long         | "it's longer than its header says"
  bad_checksum     | "its checksum is wrong"
  no_circumference | "its circumference is 0"
  no_spacing       | "it has a spacing of 0"
  no_readings      | "it has no readings"
  bad_direction    | "it has an unknown direction"
  parallel_axes    | "its samples and its lines run on the same axis"
  origin_off_pipe  | "its origin is a full turn or more from the top"
  spacing_too_wide | "its spacing around the pipe is more than the circumference"
  unknown_code     | "it has a reading with an unknown code"
}

// Returns none for a code that this version doesn't know.
fn decode_reading(word: u16) -> Reading? {
  // No code, known or not, can pass for a very thick wall.
  claim if word < 0xff00 { result is some(:valid(thickness)) and thickness == word }
  claim if word >= 0xfffd { result is some(:lost(_)) }
  claim if 0xff00 <= word < 0xfffd { result is none }
  claim if result is some(reading) { layout.means(word, reading) }

  if Thickness.of(word) is some(thickness) { return :valid(thickness) }
  :lost(try Loss.all.first_where(loss => loss.code == word))
}

fn read_travel(edit input: cursor.Cursor) -> Travel {
  claim succeeds == layout.is_sound_travel(old input.rest)
  claim if succeeds {
    layout.spells_travel(old input.rest, result) and input.rest == (old input.rest)[5..]
  }

  direction = Direction.all.get(input.u8()) else fail Damage.bad_direction
  spacing = Length.of(input.le16()) else fail Damage.no_spacing
  count = Count.of(input.le16()) else fail Damage.no_readings
  Travel { direction, spacing, count }
}

fn read_readings(edit input: cursor.Cursor, count: Size) -> List<Reading> {
  claim succeeds == layout.has_known_words(old input.rest, count)
  claim if succeeds {
    result.size == count
      and layout.spells_readings(old input.rest, result)
      and input.rest == (old input.rest)[2 * count..]
  }

  var readings = List<Reading>()
  for done in 0..count {
    invariant readings.size == done and layout.spells_readings(old input.rest, readings)

    readings.push(decode_reading(input.le16()) else fail Damage.unknown_code)
  }

  readings
}

fn read_scan(edit input: cursor.Cursor) -> Scan {
  circumference = Length.of(input.le16()) else fail Damage.no_circumference
  origin_along = i32.wrap(input.le32())  // It's stored in two's complement.
  origin_around = input.le16()
  if origin_around >= circumference { fail Damage.origin_off_pipe }

  samples = read_travel(edit input)
  lines = read_travel(edit input)
  if samples.direction.is_around == lines.direction.is_around { fail Damage.parallel_axes }
  spacing_around = if samples.direction.is_around { samples.spacing } else { lines.spacing }
  if spacing_around > circumference { fail Damage.spacing_too_wide }

  readings = read_readings(edit input, samples.count * lines.count)
  Scan { circumference, origin_along, origin_around, samples, lines, readings }
}

pub fn decode(file: [u8]) -> Scan fails Damage {
  claim never panics

  // Every sound file is accepted and no other, and the scan is the one that its bytes describe.
  claim succeeds == layout.is_sound(file)
  claim if succeeds { layout.spells(file, result) }

  var input = cursor.new(file.strip_prefix(magic) else fail Damage.not_a_scan)
  (decoded, checksum) = (read_scan(edit input), input.le32()) catch cursor.Error(_) {
    fail Damage.cut_short
  }

  if not input.is_at_end() { fail Damage.too_long }
  if crc.crc32(0, file[..file.size - 4]) != checksum { fail Damage.bad_checksum }
  decoded
}
