import ./helpers { Girth, Sketch, encode, travel, with_checksum }

// Written out by hand from the layout in README.md.
const body: List<u8> = [
  'P', 'W', 'S', '1',
  0xfa, 0x03,              // The circumference is 1018.
  0xec, 0xff, 0xff, 0xff,  // The origin is -20 along,
  0xe8, 0x03,              // and 1000 around.
  3, 5, 0, 3, 0,           // Samples run counterclockwise, 5 apart, 3 to a line.
  0, 10, 0, 2, 0,          // Lines go downstream, 10 apart, and there are 2.
  0xf6, 0x04, 0x00, 0x00, 0xff, 0xfe,
  0xff, 0xff, 0xfe, 0xff, 0xfd, 0xff,
]

// The file with some bytes replaced, and a checksum that fits them.
fn altered(at: Size, bytes: [u8]) -> List<u8> {
  with_checksum(concat([body[..at], bytes, body[at + bytes.size..]]))
}

test "every field of a scan file is read" {
  expect decode(with_checksum(body)) == Scan {
    circumference: 1018,
    origin_along: -20,
    origin_around: 1000,
    samples: travel(:counterclockwise, 5, 3),
    lines: travel(:downstream, 10, 2),
    readings: [
      :valid(1270),
      :valid(0),
      :valid(65279),
      :lost(:no_coupling),
      :lost(:no_echo),
      :lost(:probe_lifted),
    ],
  }
}

test "a scan reads back as it was written" (sketch: Sketch, circumference: Girth) {
  expect decode(encode(sketch.scan(circumference))) == sketch.scan(circumference)
}

test "a damaged scan file is refused with the reason" {
  expect decode(altered(3, ['2'])) fails :not_a_scan
  expect decode(altered(4, [0, 0])) fails :no_circumference
  expect decode(altered(10, [0xfa, 0x03])) fails :origin_off_pipe
  expect decode(altered(each(12, 17), [4])) fails :bad_direction
  expect decode(altered(17, [2])) fails :parallel_axes
  expect decode(altered(each(13, 18), [0, 0])) fails :no_spacing
  expect decode(altered(13, [0xfb, 0x03])) fails :spacing_too_wide
  expect decode(altered(each(15, 20), [0, 0])) fails :no_readings
  expect decode(altered(22, [0x00, 0xff])) fails :unknown_code
  expect decode(with_checksum(body) + [0]) fails :too_long
  expect decode(body + [0, 0, 0, 0]) fails :bad_checksum
}

test "a file that's cut short is refused" {
  file = with_checksum(body)
  expect decode(file[..each(4..file.size)]) fails :cut_short
}

test "a flipped bit is refused" {
  var file = with_checksum(body)
  file[each(0..file.size)] ^= 1 << each(0..8)
  expect decode(file) fails _
}

test "a header can't ask for more memory than its file holds" {
  expect decode(with_checksum(concat([body[..15], [0xff, 0xff, 0, 10, 0, 0xff, 0xff]]))) fails _
}
