// What a scan file's bytes mean, as README.md lays them out. This is only for claims. It finds each
// field by its offset and spells out each code, so that it shares no slip with the reader.
import crc
import ./scan { Reading, Scan, Step, Travel }

// The file isn't damaged in any way that can be seen.
pub spec fn is_sound(file: [u8]) -> Bool {
  if file.size < 22 { return false }
  (circumference, count) = (u16_at(file, 4), u16_at(file, 15) * u16_at(file, 20))
  spacing_around = if file[12] >= 2 { u16_at(file, 13) } else { u16_at(file, 18) }
  file[..4] == "PWS1".bytes
    and u16_at(file, 10) < circumference
    and is_sound_travel(file[12..])
    and is_sound_travel(file[17..])
    and (file[12] >= 2) != (file[17] >= 2)
    and spacing_around <= circumference
    and has_known_words(file[22..], count)
    and file.size == 22 + 2 * count + 4
    and u32_at(file, file.size - 4) == crc.crc32_of(0, file[..file.size - 4])
}

pub spec fn is_sound_travel(bytes: [u8]) -> Bool {
  bytes.size >= 5 and bytes[0] <= 3 and u16_at(bytes, 1) >= 1 and u16_at(bytes, 3) >= 1
}

pub spec fn has_known_words(bytes: [u8], count: Int) -> Bool {
  bytes.size >= 2 * count and every at in 0..count { not (0xff00 <= word(bytes, at) < 0xfffd) }
}

// The scan has the file's header, and a reading for each of its words.
pub spec fn spells(file: [u8], source: Scan) -> Bool {
  file.size >= 22
    and source.circumference == u16_at(file, 4)
    and source.origin_along == i32_at(file, 6)
    and source.origin_around == u16_at(file, 10)
    and spells_travel(file[12..], source.samples)
    and spells_travel(file[17..], source.lines)
    and spells_readings(file[22..], source.readings)
}

pub spec fn spells_travel(bytes: [u8], travel: Travel) -> Bool {
  direction = match travel.direction {
    :downstream => 0
    :upstream => 1
    :clockwise => 2
    :counterclockwise => 3
  }

  bytes.size >= 5
    and bytes[0] == direction
    and travel.spacing == u16_at(bytes, 1)
    and travel.count == u16_at(bytes, 3)
}

pub spec fn spells_readings(bytes: [u8], readings: [Reading]) -> Bool {
  bytes.size >= 2 * readings.size
    and every at, reading in readings { means(word(bytes, at), reading) }
}

pub spec fn means(number: Int, reading: Reading) -> Bool {
  match reading {
    :valid(thickness) => number < 0xff00 and number == thickness
    :lost(:no_coupling) => number == 0xffff
    :lost(:no_echo) => number == 0xfffe
    :lost(:probe_lifted) => number == 0xfffd
  }
}

// The claims on the map look a reading up by its line and sample. That finds the right word.
pub proof fn readings_are_line_after_line(file: [u8], source: Scan, line: Step, sample: Step) {
  require spells(file, source), line < source.lines.count, sample < source.samples.count
  claim means(
    u16_at(file, 22 + 2 * (line * u16_at(file, 15) + sample)),
    source.reading(line, sample),
  )
}

spec fn word(bytes: [u8], at: Int) -> Int { u16_at(bytes, 2 * at) }

spec fn u16_at(bytes: [u8], at: Int) -> Int {
  if 0 <= at < bytes.size - 1 { bytes[at] + 0x100 * bytes[at + 1] } else { 0 }
}

spec fn u32_at(bytes: [u8], at: Int) -> Int { u16_at(bytes, at) + 0x1_0000 * u16_at(bytes, at + 2) }

spec fn i32_at(bytes: [u8], at: Int) -> Int {
  unsigned = u32_at(bytes, at)
  if unsigned < 1 << 31 { unsigned } else { unsigned - (1 << 32) }
}
