// Scans for the tests, and a writer for their files.
import crc
import random
import ./region { Region }
import ./request { Reach, Request }
import ./scan { Count, Direction, Length, Loss, Reading, Scan, Spacing, Span, Thickness, Travel }

pub fn span(from: Int, to: Int) -> Span { Span { from, to } }

pub fn travel(direction: Direction, spacing: Length, count: Count) -> Travel {
  Travel { direction, spacing, count }
}

// Makes a scan from a drawing. Each string is a line that runs clockwise, and the lines go
// downstream. A digit is a thickness in millimeters, and an x is lost contact.
pub fn drawn(
  lines: [Str],
  along: i32 = 0,
  around: u16 = 0,
  spacing: Length = 10,
  circumference: Length = 60,
) -> Scan {
  var readings = List<Reading>()
  for line in lines {
    for mark in line.bytes {
      readings.push(if mark == 'x' { :lost(:no_coupling) } else { :valid(u16(mark - '0') * 100) })
    }
  }

  Scan {
    circumference,
    origin_along: along,
    origin_around: around,
    samples: travel(:clockwise, spacing, lines[0].size),
    lines: travel(:downstream, spacing, lines.size),
    readings,
  }
}

// A reading that differs from the rest of its wall. Both numbers count from 1, as on the map.
pub data Odd { line: Count, sample: Count, reading: Reading }

pub fn valid_at(line: Count, sample: Count, thickness: Thickness) -> Odd {
  Odd { line, sample, reading: :valid(thickness) }
}

pub fn lost_at(line: Count, sample: Count, loss: Loss = :no_echo) -> Odd {
  Odd { line, sample, reading: :lost(loss) }
}

// Makes a scan whose readings are all `thickness`, except for some. As in `drawn`, each line runs
// clockwise, and the lines go downstream.
pub fn wall_scan(
  lines: Count,
  samples: Count,
  along: i32 = 0,
  around: u16 = 0,
  spacing: Spacing = Spacing { along: 10, around: 10 },
  circumference: Length = 60,
  thickness: Thickness = 1280,
  except: [Odd] = [],
) -> Scan {
  var readings = List.filled(lines * samples, Reading.valid(thickness))
  for odd in except {
    readings[(odd.line - 1) * samples + odd.sample - 1] = odd.reading
  }

  Scan {
    circumference,
    origin_along: along,
    origin_around: around,
    samples: travel(:clockwise, spacing.around, samples),
    lines: travel(:downstream, spacing.along, lines),
    readings,
  }
}

// A line of the report, with a | for the padding between columns.
pub fn columns(line: Str) -> Text {
  line.split_text("  ").map(cell => cell.trim()).filter(cell => cell != "").join("|")
}

// A small scan for generated tests. The few values make overlaps, ties and wrapping common.
pub data Sketch {
  along: Offset,
  around: Position,
  sweeps_around: Bool,
  on_along: Steps,
  on_around: Steps,
  marks: [Mark; 16],
}

pub type Offset = Int where -4 <= it <= 4
pub type Position = Int where 0 <= it <= 12
pub type Few = Int where 1 <= it <= 4
pub type Girth = Int where 1 <= it <= 13
pub data Steps { is_forward: Bool, spacing: Few, count: Few }

pub table Mark | reading: Reading {
  thick        | :valid(900)
  no_coupling  | :lost(:no_coupling)
  thin         | :valid(499)
  at_limit     | :valid(500)
  hole         | :valid(0)
  no_echo      | :lost(:no_echo)
  probe_lifted | :lost(:probe_lifted)
}

pub fn Sketch.scan(self, circumference: Girth) -> Scan {
  along = travel(
    if @on_along.is_forward { :downstream } else { :upstream },
    @on_along.spacing,
    @on_along.count,
  )

  around = travel(
    if @on_around.is_forward { :clockwise } else { :counterclockwise },
    min(@on_around.spacing, circumference),
    @on_around.count,
  )

  Scan {
    circumference,
    origin_along: i32(@along),
    origin_around: u16(@around % circumference),
    samples: if @sweeps_around { around } else { along },
    lines: if @sweeps_around { along } else { around },
    readings: @marks[..along.count * around.count].map(mark => mark.reading),
  }
}

pub fn with_checksum(take body: List<u8>) -> List<u8> {
  body.put_le32(crc.crc32(0, body))
  body
}

pub fn encode(source: Scan) -> List<u8> {
  var body = copy "PWS1".bytes
  body.put_le16(u16(source.circumference))
  body.put_le32(u32.wrap(source.origin_along))
  body.put_le16(source.origin_around)
  for axis in [source.samples, source.lines] {
    body.push(u8(Int(axis.direction)))
    body.put_le16(u16(axis.spacing))
    body.put_le16(u16(axis.count))
  }

  for reading in source.readings {
    body.put_le16(match reading {
      :valid(thickness) => thickness
      :lost(loss) => loss.code
    })
  }

  with_checksum(body)
}

// One to four scans of the same pipe.
pub data Survey { circumference: Girth, first: Sketch, others: [Sketch?; 3] }

pub fn Survey.scans(self) -> List<Scan> {
  var scans: List<Scan> = [@first.scan(@circumference)]
  for other in @others {
    if other is some(sketch) { scans.push(sketch.scan(@circumference)) }
  }

  scans
}

// Two to five scans of a wall that's mostly 6 mm or more, with scattered pits and lost readings. A
// Survey is too small and crowded to have many separate patches.
pub fn pitted(seed: u64) -> List<Scan> {
  var rng = random.new(seed)
  circumference = 20 + rng.below(12)
  List.filled_by(2 + rng.below(4), _ => {
    along = travel(Direction.all[rng.below(2)], 1 + rng.below(2), 4 + rng.below(9))
    around = travel(Direction.all[2 + rng.below(2)], 1 + rng.below(2), 4 + rng.below(14))
    (samples, lines) = if rng.below(2) == 0 { (around, along) } else { (along, around) }
    Scan {
      circumference,
      origin_along: i32(rng.below(21) - 10),
      origin_around: u16(rng.below(circumference)),
      samples,
      lines,
      readings: List.filled_by(along.count * around.count, _ => pitted_reading(edit rng)),
    }
  })
}

fn pitted_reading(edit rng: random.Rng) -> Reading {
  match rng.below(14) {
    0 => :valid(u16(rng.below(600)))
    1 => :lost(Loss.all[rng.below(3)])
    else => :valid(u16(600 + rng.below(900)))
  }
}

// A request for a Survey or a pitted wall. Its scope may miss the map, and its reach or its margin
// may go right around the pipe.
pub fn drawn_request(seed: u64, circumference: Length) -> Request {
  var rng = random.new(seed)
  (from, width) = (rng.below(40) - 28, min(1 + rng.below(circumference * 3 / 2), circumference))
  Request {
    reach: Reach { length: 1 + rng.below(20), width: 1 + rng.below(circumference + 2) },
    scope: Region {
      along: Span { from, to: from + 1 + rng.below(45) },
      around_from: if width == circumference { 0 } else { rng.below(circumference) },
      width,
    },
    margin: 1 + rng.below(if rng.below(4) == 0 { 16 } else { 2 }),
    tolerance: [0, 1, 2, 4, rng.below(20), 1000][rng.below(6)],
  }
}

// Blows a small survey up to the sizes that a file allows, and moves it along the pipe. Each of the
// model's squares then stands for a rectangle of `along` by `around`.
pub data Zoom { along: AlongZoom = 1, around: AroundZoom = 1, shift: Shift = 0 }

// These keep a Sketch's spacings, circumference and origin within their fields.
pub type AlongZoom = Int where 1 <= it <= 16_383
pub type AroundZoom = Int where 1 <= it <= 5041
pub type Shift = Int where -2_147_418_116 <= it <= 2_147_418_115

// The drawn zoom, and the largest at each far end of the pipe.
pub fn Zoom.with_extremes(self) -> [Zoom; 3] {
  largest = Zoom { along: 16_383, around: 5041 }
  [self, Zoom { ..largest, shift: -2_147_418_116 }, Zoom { ..largest, shift: 2_147_418_115 }]
}

pub fn Zoom.position(self, along: Int) -> Int { along * @along + @shift }

pub fn Zoom.scans(self, scans: [Scan]) -> List<Scan> {
  scans.map(source => Scan {
    circumference: source.circumference * @around,
    origin_along: i32(@position(source.origin_along)),
    origin_around: u16(Int(source.origin_around) * @around),
    samples: @travel(source.samples),
    lines: @travel(source.lines),
    readings: source.readings,
  })
}

fn Zoom.travel(self, small: Travel) -> Travel {
  factor = if small.direction is :clockwise | :counterclockwise { @around } else { @along }
  Travel { ..small, spacing: small.spacing * factor }
}
