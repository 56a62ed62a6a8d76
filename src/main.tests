// These tests run the real main on a simulated machine. This file has whole runs and the input
// that's refused, and each main_*.tests file has another subject.
import system
import server/scenarios { CommandResult, read_file, run_command, write_file }
import ./helpers { Odd, columns, drawn, encode, travel, valid_at, wall_scan }
import ./scan { Count, Scan, Spacing, Thickness }

// Runs a test's commands on a machine that has these scans, each in a file of the given name.
pub fn with_scans(scans: [(Str, Scan)], scene: fn()) {
  contents = scans.map(((_, source)) => encode(source))
  files = List.filled_by(scans.size, at => (scans[at].0, contents[at][..]))
  scenarios.run(main, autostart: false, files: files, scene)
}

// The two scans overlap just past the top of the pipe.
pub fn with_left_and_right(scene: fn()) {
  (left, right) = (drawn(["9439", "99x9"], around: 30), drawn(["29", "x9"]))
  with_scans([("left.pws", left), ("right.pws", right)], scene)
}

// A sound wall that's read all the way around, at 30 by 30 mm.
pub fn screening(except: [Odd] = [], lines: Count = 3, thickness: Thickness = 1270) -> Scan {
  spacing = Spacing { along: 30, around: 30 }
  wall_scan(lines, samples: 2, spacing: spacing, thickness: thickness, except: except)
}

// A ring of pipe 30 mm long, read at 10 by 30 mm, with a closed patch in its middle.
pub fn ring_with_a_pit() -> Scan {
  wall_scan(
    lines: 3,
    samples: 4,
    spacing: Spacing { along: 10, around: 30 },
    circumference: 120,
    except: [valid_at(1, 1, 1314), valid_at(2, 2, 512)],
  )
}

// A ring of pipe 30 mm long, with a hole between two readings of 5.12.
fn ring_with_a_hole() -> Scan {
  wall_scan(lines: 3, samples: 6, except: [
    valid_at(1, 2, 1301),
    valid_at(2, 2, 512),
    valid_at(2, 4, 0),
    valid_at(2, 5, 512),
  ])
}

// Its samples run upstream and its lines counterclockwise. Each line's second sample is in a
// groove.
fn swept_backward() -> Scan {
  groove = List.filled_by(6, at => valid_at(at + 1, 2, 768))
  others = [valid_at(1, 3, 1288), valid_at(1, 5, 512), valid_at(6, 4, 256)]
  Scan {
    ..wall_scan(lines: 6, samples: 6, along: 60, except: groove + others),
    samples: travel(:upstream, 10, 6),
    lines: travel(:counterclockwise, 10, 6),
  }
}

// A ring of a wider pipe, with a patch at its downstream end.
pub fn ring_with_an_open_patch() -> Scan {
  wall_scan(lines: 4, samples: 12, circumference: 120, except: [
    valid_at(1, 2, 1283),
    valid_at(4, 1, 512),
  ])
}

pub fn refusal(exit_code: Int, message: Str) -> CommandResult {
  CommandResult { exit_code, stderr: "mosaic: {message}\n" }
}

// Joins the named scans, and returns the report's rows with a | between columns.
pub fn rows_for(names: Str) -> List<Text> {
  outcome = run_command("--thin-below 8 --map map.csv {names}")
  expect outcome.exit_code == 0
  outcome.stdout.lines()
    .filter(line => line.size > 1 and line[0] is 'P' | 'R' and line[1].is_digit())
    .map(line => columns(line))
}

pub const map_header =
  "along_from_mm,along_to_mm,around_from_mm,around_to_mm,state,thickness_mm,scan,line,sample"

pub fn map_has(line: Str) -> Bool { read_file("map.csv") is some(map) and map.lines().has(line) }

test "writes the combined map, and prints the report" with scenarios {
  with_left_and_right(() => {
    expect run_command("--thin-below 5 --map map.csv left.pws right.pws") == CommandResult {
      stdout: """
        Joined 2 scans of a pipe 60 mm around, from 0 to 20 mm along.
        Lengths are in mm and areas in mm2. Around runs clockwise from the top.

        Patches thinner than 5.00 mm: 1
        Patch  Thinnest  At    Along    Around             Length  Width  Area  Edge  Scans
        P1         2.00  0, 0  0 to 10  40 over top to 10      10     30   300  open  left.pws, right.pws
        An open patch touches metal that wasn't measured, so it may be larger.

        Areas that need another scan: 2
        Rescan  Reason        Along     Around    Length  Width  Area  Scans
        R1      lost contact  10 to 20  50 to 60      10     10   100  left.pws
        R2      not scanned   0 to 20   20 to 30      20     10   200

        """,
    }

    expect read_file("map.csv") == """
      along_from_mm,along_to_mm,around_from_mm,around_to_mm,state,thickness_mm,scan,line,sample
      0,10,0,10,valid,2.00,right.pws,1,1
      0,10,10,20,valid,9.00,right.pws,1,2
      0,10,20,30,not_scanned,,,,
      0,10,30,40,valid,9.00,left.pws,1,1
      0,10,40,50,valid,4.00,left.pws,1,2
      0,10,50,60,valid,3.00,left.pws,1,3
      10,20,0,10,valid,9.00,left.pws,2,4
      10,20,10,20,valid,9.00,right.pws,2,2
      10,20,20,30,not_scanned,,,,
      10,20,30,40,valid,9.00,left.pws,2,1
      10,20,40,50,valid,9.00,left.pws,2,2
      10,20,50,60,no_coupling,,left.pws,2,3

      """
  })
}

test "a scan that's swept backward has its patches in the right places" with scenarios {
  with_scans([("back.pws", swept_backward())], () => {
    expect run_command("--thin-below 8 --map map.csv back.pws") == CommandResult {
      stdout: """
        Joined 1 scan of a pipe 60 mm around, from 0 to 60 mm along.
        Lengths are in mm and areas in mm2. Around runs clockwise from the top.

        Patches thinner than 8.00 mm: 2
        Patch  Thinnest  At     Along     Around             Length  Width  Area  Edge    Scans
        P1         2.56  20, 0  10 to 30  50 over top to 10      20     20   200  closed  back.pws
        P2         7.68  40, 0  40 to 50  all the way            10     60   600  closed  back.pws

        Areas that need another scan: 0

        """,
    }
  })
}

test "scans that overlap themselves and each other keep the thinnest readings" with scenarios {
  twice = wall_scan(lines: 3, samples: 12, except: [
    valid_at(1, 2, 1283),
    valid_at(2, 2, 768),
    valid_at(2, 5, 256),
    valid_at(2, 8, 512),
  ])
  weld = wall_scan(
    lines: 1,
    samples: 7,
    along: 10,
    around: 15,
    spacing: Spacing { along: 10, around: 5 },
    except: [valid_at(1, 1, 256), valid_at(1, 3, 1296), valid_at(1, 6, 256), valid_at(1, 7, 256)],
  )
  with_scans([("twice.pws", twice), ("weld,2.pws", weld)], () => {
    expect run_command("--thin-below 8 --map map.csv twice.pws weld,2.pws") == CommandResult {
      stdout: """
        Joined 2 scans of a pipe 60 mm around, from 0 to 30 mm along.
        Lengths are in mm and areas in mm2. Around runs clockwise from the top.

        Patches thinner than 8.00 mm: 2
        Patch  Thinnest  At      Along     Around    Length  Width  Area  Edge    Scans
        P1         2.56  10, 15  10 to 20  10 to 20      10     10   100  closed  twice.pws, weld,2.pws
        P2         2.56  10, 40  10 to 20  40 to 50      10     10   100  closed  twice.pws

        Areas that need another scan: 0

        """,
    }

    expect map_has("10,20,10,15,valid,5.12,twice.pws,2,8")
    expect map_has(`10,20,15,20,valid,2.56,"weld,2.pws",1,1`)
    expect map_has("10,20,40,50,valid,2.56,twice.pws,2,5")
  })
}

test "the limit may have a third decimal only if that's 0" with scenarios {
  with_scans([("hole.pws", ring_with_a_hole())], () => {
    refused = run_command("--thin-below 5.125 --map map.csv hole.pws")
    expect refused.exit_code == 2 and refused.stdout == "" and refused.stderr.contains("thin-below")
    expect read_file("map.csv") is none

    expect run_command("--thin-below 5.120 --map map.csv hole.pws") == CommandResult {
      stdout: """
        Joined 1 scan of a pipe 60 mm around, from 0 to 30 mm along.
        Lengths are in mm and areas in mm2. Around runs clockwise from the top.

        Patches thinner than 5.12 mm: 1
        Patch  Thinnest  At      Along     Around    Length  Width  Area  Edge    Scans
        P1         0.00  10, 30  10 to 20  30 to 40      10     10   100  closed  hole.pws

        Areas that need another scan: 0

        """,
    }
  })
}

test "the limit has to be given, as a positive whole number of hundredths" with scenarios {
  with_left_and_right(() => {
    limit = each("", "--thin-below 0", "--thin-below -1", "--thin-below 4.995", "--thin-below x")
    outcome = run_command("{limit} --map map.csv left.pws")
    expect outcome.exit_code == 2 and outcome.stderr.contains("--thin-below")
    expect read_file("map.csv") is none
  })
}

test "one bad scan stops the run" with scenarios {
  with_left_and_right(() => {
    write_file("cut.pws", encode(drawn(["99"]))[..24])
    write_file("other.pws", encode(drawn(["99"], circumference: 70)))
    expect run_command("--thin-below 5 --map map.csv left.pws cut.pws")
      == refusal(1, "cut.pws: it's cut short")
    expect run_command("--thin-below 5 --map map.csv left.pws other.pws")
      == refusal(1, "other.pws: its circumference is 70 mm, but that of left.pws is 60 mm")
    expect run_command("--thin-below 5 --map map.csv left.pws gone.pws")
      == refusal(2, "\"gone.pws\": no such file or folder")
    expect read_file("map.csv") is none
  })
}

test "a wrong checksum or another circumference is refused, and no map is made" with scenarios {
  (back, hole, end) = (swept_backward(), ring_with_a_hole(), ring_with_an_open_patch())
  with_scans([("back.pws", back), ("hole.pws", hole), ("end.pws", end)], () => {
    expect run_command("--thin-below 8 --map map.csv hole.pws end.pws")
      == refusal(1, "end.pws: its circumference is 120 mm, but that of hole.pws is 60 mm")

    var flipped = encode(hole)
    flipped[24] ^= 1
    write_file("hole.pws", flipped)
    expect run_command("--thin-below 8 --map map.csv back.pws hole.pws")
      == refusal(1, "hole.pws: its checksum is wrong")
    expect read_file("map.csv") is none
  })
}

test "a refused scan leaves an earlier map as it was, wherever it's named" with scenarios {
  with_left_and_right(() => {
    expect run_command("--thin-below 5 --map map.csv right.pws").exit_code == 0
    earlier = read_file("map.csv") else panic("the first run wrote a map")

    var flipped = encode(drawn(["99"]))
    flipped[22] ^= 1
    write_file("flipped.pws", flipped)
    write_file("cut.pws", encode(drawn(["99"]))[..24])
    write_file("empty.pws", "")
    write_file("other.pws", encode(drawn(["99"], circumference: 70)))

    (bad, exit_code) =
      each(("flipped.pws", 1), ("cut.pws", 1), ("empty.pws", 1), ("other.pws", 1), ("gone.pws", 2))
    for scans in ["{bad} left.pws", "left.pws {bad} right.pws", "left.pws {bad}"] {
      outcome = run_command("--thin-below 5 --map map.csv {scans}")
      expect outcome.exit_code == exit_code and outcome.stdout == ""
      expect outcome.stderr.contains(bad)
      expect read_file("map.csv") == earlier
    }
  })
}

test "a scan whose name isn't UTF-8 is refused, and an earlier map is kept" with scenarios {
  with_left_and_right(() => {
    expect run_command("--thin-below 8 --map map.csv right.pws").exit_code == 0
    earlier = read_file("map.csv") else panic("the first run wrote a map")

    latin = system.decode_file_name(concat(["sj", [0xf8], ".pws"]))
    write_file(latin, encode(ring_with_a_pit()))
    write_file("good.pws", encode(drawn(["99"], circumference: 120)))
    expect run_command("--thin-below 8 --map map.csv {each("", "good.pws")} {latin}")
      == refusal(2, `sj\x{f8}.pws: its name isn't valid UTF-8`)
    expect read_file("map.csv") == earlier
  })
}

// Whole characters, pieces of them, and some that aren't allowed. The last is valid, but is also
// how an argument's text stands for the byte 0xf8.
const name_parts: List<List<u8>> = [
  ['a'],
  [0xc3, 0xb8],
  [0xef, 0xbf, 0xbd],
  [0xf8],
  [0xc3],
  [0xb8],
  [0xc0, 0xaf],
  [0xed, 0xa0, 0x80],
  [0xf4, 0x8f, 0xbb, 0xb8],
]

type NamePart = Int where 0 <= it < 9

test "the map has a scan's name byte for byte, unless that isn't UTF-8" (parts: [NamePart?; 3])
    with scenarios {
  name = concat(["sj", parts.filter_map(part => part).flat_map(part => name_parts[part]), ".pws"])
  with_left_and_right(() => {
    argument = system.decode_file_name(name)
    write_file(argument, encode(drawn(["9"])))
    outcome = run_command("--thin-below 8 --map map.csv {argument}")
    if name.utf8() is some(text) {
      expect outcome.exit_code == 0 and map_has("0,10,0,10,valid,9.00,{text},1,1")
    } else {
      expect outcome.exit_code == 2 and outcome.stdout == "" and outcome.stderr.contains("UTF-8")
      expect read_file("map.csv") is none
    }
  })
}
