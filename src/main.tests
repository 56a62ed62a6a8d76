// These tests run the real main on a simulated machine.
import server/scenarios {
  CommandResult, check_all_or_nothing, check_concurrent, read_file, read_file_bytes, run_command,
  write_file,
}
import system
import ./helpers { Odd, columns, drawn, encode, lost_at, valid_at, wall_scan }
import ./scan { Count, Length, Scan, Spacing, Thickness }

// Runs a test's commands on a machine that has these scans, each in a file of the given name.
fn with_scans(scans: [(Str, Scan)], scene: fn()) {
  contents = scans.map(((_, source)) => encode(source))
  files = List.filled_by(scans.size, at => (scans[at].0, contents[at][..]))
  scenarios.run(main, autostart: false, files: files, scene)
}

// The two scans overlap just past the top of the pipe.
fn with_left_and_right(scene: fn()) {
  (left, right) = (drawn(["9439", "99x9"], around: 30), drawn(["29", "x9"]))
  with_scans([("left.pws", left), ("right.pws", right)], scene)
}

// A sound wall that's read all the way around, at 30 by 30 mm.
fn screening(except: [Odd] = [], lines: Count = 3, thickness: Thickness = 1270) -> Scan {
  spacing = Spacing { along: 30, around: 30 }
  wall_scan(lines, samples: 2, spacing: spacing, thickness: thickness, except: except)
}

// A ring of pipe 30 mm long, read at 10 by 30 mm, with a closed patch in its middle.
fn ring_with_a_pit() -> Scan {
  wall_scan(
    lines: 3,
    samples: 4,
    spacing: Spacing { along: 10, around: 30 },
    circumference: 120,
    except: [valid_at(1, 1, 1314), valid_at(2, 2, 512)],
  )
}

fn refusal(exit_code: Int, message: Str) -> CommandResult {
  CommandResult { exit_code, stderr: "mosaic: {message}\n" }
}

test "writes the combined map, and prints the report" with scenarios {
  with_left_and_right(() => {
    expect run_command("--thin-below 5 --map map.csv left.pws right.pws") == CommandResult {
      stdout: """
        Joined 2 scans of a pipe 60 mm around, from 0 to 20 mm along.
        Lengths are in mm and areas in mm2. Around runs clockwise from the top.

        Patches thinner than 5.00 mm: 1
        Patch  Thinnest  At    Along    Around             Length  Width  Area  Edge  Scans
        P1         2.00  0, 0  0 to 10  40 over top to 10      10     30   300  open  left.pws, right.pws
        An open patch touches metal that wasn't measured, so it may be larger.

        Areas that need another scan: 2
        Rescan  Reason        Along     Around    Length  Width  Area  Scans
        R1      lost contact  10 to 20  50 to 60      10     10   100  left.pws
        R2      not scanned   0 to 20   20 to 30      20     10   200

        """,
    }

    expect read_file("map.csv") == """
      along_from_mm,along_to_mm,around_from_mm,around_to_mm,state,thickness_mm,scan,line,sample
      0,10,0,10,valid,2.00,right.pws,1,1
      0,10,10,20,valid,9.00,right.pws,1,2
      0,10,20,30,not_scanned,,,,
      0,10,30,40,valid,9.00,left.pws,1,1
      0,10,40,50,valid,4.00,left.pws,1,2
      0,10,50,60,valid,3.00,left.pws,1,3
      10,20,0,10,valid,9.00,left.pws,2,4
      10,20,10,20,valid,9.00,right.pws,2,2
      10,20,20,30,not_scanned,,,,
      10,20,30,40,valid,9.00,left.pws,2,1
      10,20,40,50,valid,9.00,left.pws,2,2
      10,20,50,60,no_coupling,,left.pws,2,3

      """
  })
}

test "one bad scan stops the run" with scenarios {
  with_left_and_right(() => {
    write_file("cut.pws", encode(drawn(["99"]))[..24])
    write_file("other.pws", encode(drawn(["99"], circumference: 70)))
    expect run_command("--thin-below 5 --map map.csv left.pws cut.pws")
      == refusal(1, "cut.pws: it's cut short")
    expect run_command("--thin-below 5 --map map.csv left.pws other.pws")
      == refusal(1, "other.pws: its circumference is 70 mm, but that of left.pws is 60 mm")
    expect run_command("--thin-below 5 --map map.csv left.pws gone.pws")
      == refusal(2, "\"gone.pws\": no such file or folder")
    expect read_file("map.csv") is none
  })
}

test "a refused scan leaves an earlier map as it was, wherever it's named" with scenarios {
  with_left_and_right(() => {
    expect run_command("--thin-below 5 --map map.csv right.pws").exit_code == 0
    earlier = read_file("map.csv") else panic("the first run wrote a map")

    var flipped = encode(drawn(["99"]))
    flipped[22] ^= 1
    write_file("flipped.pws", flipped)
    write_file("cut.pws", encode(drawn(["99"]))[..24])
    write_file("empty.pws", "")
    write_file("other.pws", encode(drawn(["99"], circumference: 70)))

    (bad, exit_code) =
      each(("flipped.pws", 1), ("cut.pws", 1), ("empty.pws", 1), ("other.pws", 1), ("gone.pws", 2))
    for scans in ["{bad} left.pws", "left.pws {bad} right.pws", "left.pws {bad}"] {
      outcome = run_command("--thin-below 5 --map map.csv {scans}")
      expect outcome.exit_code == exit_code and outcome.stdout == ""
      expect outcome.stderr.contains(bad)
      expect read_file("map.csv") == earlier
    }
  })
}

test "a scan whose name isn't UTF-8 is refused, and an earlier map is kept" with scenarios {
  with_left_and_right(() => {
    expect run_command("--thin-below 8 --map map.csv right.pws").exit_code == 0
    earlier = read_file("map.csv") else panic("the first run wrote a map")

    latin = system.decode_file_name(concat(["sj", [0xf8], ".pws"]))
    write_file(latin, encode(ring_with_a_pit()))
    write_file("good.pws", encode(drawn(["99"], circumference: 120)))
    expect run_command("--thin-below 8 --map map.csv {each("", "good.pws")} {latin}")
      == refusal(2, `sj\x{f8}.pws: its name isn't valid UTF-8`)
    expect read_file("map.csv") == earlier
  })
}

// Whole characters, pieces of them, and some that aren't allowed. The last is valid, but is also
// how an argument's text stands for the byte 0xf8.
const name_parts: List<List<u8>> = [
  ['a'],
  [0xc3, 0xb8],
  [0xef, 0xbf, 0xbd],
  [0xf8],
  [0xc3],
  [0xb8],
  [0xc0, 0xaf],
  [0xed, 0xa0, 0x80],
  [0xf4, 0x8f, 0xbb, 0xb8],
]

type NamePart = Int where 0 <= it < 9

test "the map has a scan's name byte for byte, unless that isn't UTF-8" (parts: [NamePart?; 3])
    with scenarios {
  name = concat(["sj", parts.filter_map(part => part).flat_map(part => name_parts[part]), ".pws"])
  with_left_and_right(() => {
    argument = system.decode_file_name(name)
    write_file(argument, encode(drawn(["9"])))
    outcome = run_command("--thin-below 8 --map map.csv {argument}")
    if name.utf8() is some(text) {
      expect outcome.exit_code == 0 and map_has("0,10,0,10,valid,9.00,{text},1,1")
    } else {
      expect outcome.exit_code == 2 and outcome.stdout == "" and outcome.stderr.contains("UTF-8")
      expect read_file("map.csv") is none
    }
  })
}

test "a run that succeeds replaces all of an earlier map" with scenarios {
  with_left_and_right(() => {
    for arguments in ["map.csv left.pws right.pws", "map.csv right.pws", "fresh.csv right.pws"] {
      expect run_command("--thin-below 5 --map {arguments}").exit_code == 0
    }

    expect read_file("map.csv") is some(replaced) and read_file("fresh.csv") == replaced
  })
}

test "a scan is never overwritten, whether or not it's an input" with scenarios {
  with_left_and_right(() => {
    original = read_file_bytes("left.pws")
    expect run_command("--thin-below 5 --map left.pws {each("left.pws", "right.pws")}")
      == refusal(2, "--map names a scan, which would be overwritten")
    expect read_file_bytes("left.pws") == original
  })
}

const not_a_map = "--map names a file that isn't an earlier map, and would be overwritten"

test "a scan that's damaged at its start isn't overwritten, and nor are notes" with scenarios {
  with_left_and_right(() => {
    var damaged = encode(drawn(["99"]))
    damaged[3] = '2'
    write_file("damaged.pws", damaged)
    expect run_command("--thin-below 8 --map damaged.pws left.pws") == refusal(2, not_a_map)
    expect read_file_bytes("damaged.pws") == damaged

    write_file("notes.txt", "Datum is the weld.\n")
    expect run_command("--thin-below 8 --map notes.txt left.pws") == refusal(2, not_a_map)
    expect read_file("notes.txt") == "Datum is the weld.\n"
  })
}

const map_header =
  "along_from_mm,along_to_mm,around_from_mm,around_to_mm,state,thickness_mm,scan,line,sample"

test "a map with a column of remarks isn't overwritten" with scenarios {
  with_scans([("coarse.pws", screening([valid_at(3, 2, 1288)], thickness: 1280))], () => {
    remarked = "{map_header},remarks\n0,30,0,30,valid,12.80,coarse.pws,1,1,weld cap\n"
    write_file("map.csv", remarked)
    expect run_command("--thin-below 8 --map map.csv coarse.pws") == refusal(2, not_a_map)
    expect read_file("map.csv") == remarked
  })
}

test "a map with Windows line endings is replaced" with scenarios {
  with_scans([("coarse.pws", screening([valid_at(3, 2, 1288)], thickness: 1280))], () => {
    write_file("map.csv", "{map_header}\r\n0,30,0,60,not_scanned,,,,\r\n")
    expect run_command("--thin-below 8 --map map.csv coarse.pws") == CommandResult {
      stdout: """
        Joined 1 scan of a pipe 60 mm around, from 0 to 90 mm along.
        Lengths are in mm and areas in mm2. Around runs clockwise from the top.

        Patches thinner than 8.00 mm: 0

        Areas that need another scan: 0

        """,
    }

    expect run_command("--thin-below 8 --map fresh.csv coarse.pws").exit_code == 0
    expect read_file("map.csv") is some(replaced) and read_file("fresh.csv") == replaced
  })
}

fn expect_replaced_only_if_a_map(contents: [u8]) {
  (line, rest) = contents.cut('\n')
  first_line = if rest is none { line } else { line.strip_suffix("\r") else line }
  with_left_and_right(() => {
    write_file("out", contents)
    outcome = run_command("--thin-below 5 --map out left.pws")
    if contents.is_empty() or first_line == map_header.bytes {
      expect outcome.exit_code == 0 and read_file_bytes("out") != contents
    } else {
      expect outcome.exit_code == 2 and outcome.stdout == "" and read_file_bytes("out") == contents
    }
  })
}

// How much of a map's first line a drawn file has.
type Likeness = Int where 0 <= it <= 89

test "a file is replaced only if it's empty or its first line is the header" (
  before: List<u8>?,
  likeness: Likeness?,
  has_line_break: Bool,
  after: List<u8>,
) with scenarios {
  line = concat([before else [], map_header[..likeness else map_header.size]])
  expect_replaced_only_if_a_map(concat([line, if has_line_break { "\n" } else { "" }, after]))
}

test "the header counts only as a file's whole first line, however that begins and ends"
    with scenarios {
  (start, ending) =
    (each("", "\u{feff}", "\n"), each("", "\n", "\r\n", "\r", "\r\r\n", " \n", ",\n"))
  expect_replaced_only_if_a_map("{start}{map_header}{ending}{each("", "0,30\n")}")
}

test "a map that can't be saved is an error" with scenarios {
  with_left_and_right(() => {
    expect run_command("--thin-below 5 --map gone/map.csv left.pws")
      == refusal(3, "couldn't save the map: \"gone/map.csv\": no such file or folder")
  })
}

test "whatever fails, the map is the old one or the new one" with scenarios {
  with_left_and_right(() => {
    write_file("map.csv", "{map_header}\nand the rest of an earlier map")
    check_all_or_nothing("--thin-below 5 --map map.csv left.pws right.pws")
  })
}

test "two runs at once leave one run's map" with scenarios {
  with_left_and_right(
    () => check_concurrent(
      "--thin-below 5 --map map.csv left.pws",
      "--thin-below 5 --map map.csv right.pws",
    )
  )
}

test "the limit has to be given, as a positive whole number of hundredths" with scenarios {
  with_left_and_right(() => {
    limit = each("", "--thin-below 0", "--thin-below -1", "--thin-below 4.995", "--thin-below x")
    outcome = run_command("{limit} --map map.csv left.pws")
    expect outcome.exit_code == 2 and outcome.stderr.contains("--thin-below")
    expect read_file("map.csv") is none
  })
}

// A steep pit, read at 10 by 10 mm. Its side is 5.00, and its middle at 40, 30 gives no echo.
// That's under the screening's line 2, sample 2.
fn pit(side: Odd = valid_at(2, 2, 500), middle: Odd = lost_at(2, 3)) -> Scan {
  wall_scan(lines: 3, samples: 4, along: 30, around: 10, thickness: 1270, except: [side, middle])
}

// One more reading, which begins at the pit's middle.
fn again(along: Length, around: Length) -> Scan {
  wall_scan(
    lines: 1,
    samples: 1,
    along: 40,
    around: 30,
    spacing: Spacing { along, around },
    thickness: 1200,
  )
}

// Joins the named scans, and returns the report's rows with a | between columns.
fn rows_for(names: Str) -> List<Text> {
  outcome = run_command("--thin-below 8 --map map.csv {names}")
  expect outcome.exit_code == 0
  outcome.stdout.lines()
    .filter(line => line.size > 1 and line[0] is 'P' | 'R' and line[1].is_digit())
    .map(line => columns(line))
}

fn map_has(line: Str) -> Bool { read_file("map.csv") is some(map) and map.lines().has(line) }

fn with_pit(coarse: Scan, scene: fn()) {
  with_scans([("coarse.pws", coarse), ("fine.pws", pit())], scene)
}

const open_pit = "P1|5.00|40, 20|40 to 50|20 to 30|10|10|100|open|fine.pws"
const lost_middle = "lost contact|40 to 50|30 to 40|10|10|100|fine.pws"

test "a coarse reading doesn't clear finer lost contact" with scenarios {
  with_pit(screening(), () => {
    expect rows_for(each("coarse.pws fine.pws", "fine.pws coarse.pws"))
      == [open_pit, "R1|{lost_middle}"]
    expect map_has("40,50,30,40,unconfirmed,12.70,coarse.pws,2,2")
  })
}

test "a reading clears lost contact if its size is no larger, whatever its shape" with scenarios {
  with_pit(screening(), () => {
    names = each("coarse.pws fine.pws again.pws", "again.pws fine.pws coarse.pws")
    write_file("again.pws", encode(again(10, 10)))
    expect rows_for(names) == ["P1|5.00|40, 20|40 to 50|20 to 30|10|10|100|closed|fine.pws"]
    expect map_has("40,50,30,40,valid,12.00,again.pws,1,1")

    write_file("again.pws", encode(again(5, 20)))
    expect rows_for(names) == [open_pit, "R1|lost contact|45 to 50|30 to 40|5|10|50|fine.pws"]

    write_file("again.pws", encode(again(10, 11)))
    expect rows_for(names) == [open_pit, "R1|{lost_middle}"]
    expect map_has("40,50,30,40,unconfirmed,12.00,again.pws,1,1")
  })
}

test "an unconfirmed place that's thin stays in its patch, and opens it" with scenarios {
  with_pit(screening([valid_at(2, 2, 700)]), () => {
    expect rows_for("coarse.pws fine.pws") == [
      "P1|5.00|40, 20|30 to 60|20 to 60|30|40|1000|open|coarse.pws, fine.pws",
      "R1|{lost_middle}",
    ]
    expect map_has("40,50,30,40,unconfirmed,7.00,coarse.pws,2,2")
  })
}

test "of several lost readings, the smallest is named" with scenarios {
  with_pit(screening([lost_at(2, 2, :probe_lifted)]), () => {
    expect rows_for("coarse.pws fine.pws")
      == [open_pit, "R1|lost contact|30 to 60|50 to 60|30|10|300|coarse.pws", "R2|{lost_middle}"]
    expect map_has("40,50,30,40,no_echo,,fine.pws,2,3")
  })
}

test "an earlier map is replaced, and so is an empty file" with scenarios {
  echoing = pit(side: valid_at(2, 2, 512), middle: valid_at(2, 3, 1280))
  with_scans([("coarse.pws", screening()), ("fine.pws", echoing)], () => {
    write_file(
      "map.csv",
      """
        along_from_mm,along_to_mm,around_from_mm,around_to_mm,state,thickness_mm,scan,line,sample
        0,30,0,60,not_scanned,,,,

        """,
    )
    expect rows_for("coarse.pws fine.pws")
      == ["P1|5.12|40, 20|40 to 50|20 to 30|10|10|100|closed|fine.pws"]
    expect map_has("40,50,20,30,valid,5.12,fine.pws,2,2")
      and not map_has("0,30,0,60,not_scanned,,,,")

    write_file("map.csv", "")
    expect rows_for("coarse.pws").is_empty()
    expect map_has("0,30,0,30,valid,12.70,coarse.pws,1,1")
  })
}

// Returns what's printed with a plan, which has to leave the map and the report as they were.
fn with_plan(options: Str, names: Str) -> Text {
  plain = run_command("--thin-below 8 --map plain.csv {names}")
  outcome = run_command("--thin-below 8 --map map.csv {options} {names}")
  expect plain.exit_code == 0 and outcome.exit_code == 0 and outcome.stderr == ""
  expect outcome.stdout.starts_with(plain.stdout + "\nScope: ")
  expect read_file("map.csv") is some(map) and read_file("plain.csv") == map
  outcome.stdout
}

// Two scans of a third of the ring, with 10 mm between them.
fn with_a_gap(scene: fn()) {
  first =
    wall_scan(lines: 4, samples: 4, around: 40, circumference: 120, except: [valid_at(1, 2, 1281)])
  second = wall_scan(
    lines: 2,
    samples: 4,
    along: 50,
    around: 40,
    spacing: Spacing { along: 20, around: 10 },
    circumference: 120,
    except: [valid_at(1, 2, 1297)],
  )
  with_scans([("a.pws", first), ("b.pws", second)], scene)
}

// One patch is closed. The other is at the map's end, and crosses the top.
fn ring_with_two_patches() -> Scan {
  wall_scan(lines: 4, samples: 6, except: [
    valid_at(1, 1, 1281),
    valid_at(1, 2, 1282),
    valid_at(2, 3, 256),
    valid_at(4, 1, 512),
    valid_at(4, 6, 512),
  ])
}

test "a plan covers what wasn't scanned in the scope, even past the map" with scenarios {
  with_a_gap(() => {
    expect with_plan("--plan 50x40 --scope 0:110,40:80", "a.pws b.pws") == """
      Joined 2 scans of a pipe 120 mm around, from 0 to 90 mm along.
      Lengths are in mm and areas in mm2. Around runs clockwise from the top.

      Patches thinner than 8.00 mm: 0

      Areas that need another scan: 1
      Rescan  Reason       Along    Around       Length  Width  Area  Scans
      R1      not scanned  0 to 90  all the way      90    120  7600

      Scope: 0 to 110 along, 40 to 80 around.
      In scope: 3200 confirmed, 1200 due, 0 tolerated.
      Jobs: 3
      Job  Along       Around    Length  Width  Due  Spacing  Patches
      J1   40 to 50    40 to 80      10     40  400  20x10    none
      J2   90 to 100   40 to 80      10     40  400  20x10    none
      J3   100 to 110  40 to 80      10     40  400  20x10    none

      """
  })
}

test "an open patch at the map's end is followed past it, and a closed one is left" with scenarios {
  with_scans([("ring.pws", ring_with_two_patches())], () => {
    expect with_plan("--plan 100x40 --margin 5", "ring.pws") == """
      Joined 1 scan of a pipe 60 mm around, from 0 to 40 mm along.
      Lengths are in mm and areas in mm2. Around runs clockwise from the top.

      Patches thinner than 8.00 mm: 2
      Patch  Thinnest  At      Along     Around             Length  Width  Area  Edge    Scans
      P1         2.56  10, 20  10 to 20  20 to 30               10     10   100  closed  ring.pws
      P2         5.12  30, 0   30 to 40  50 over top to 10      10     20   200  open    ring.pws
      An open patch touches metal that wasn't measured, so it may be larger.

      Areas that need another scan: 0

      Scope: 0 to 40 along, all the way around.
      In scope: 2400 confirmed, 0 due, 0 tolerated.
      Jobs: 2
      Job  Along     Around    Length  Width  Due  Spacing  Patches
      J1   40 to 45  0 to 15        5     15   75  10x10    P2
      J2   40 to 45  45 to 60       5     15   75  10x10    P2

      """
  })
}

test "a scope and its jobs may cross the top" with scenarios {
  wide = wall_scan(
    lines: 3,
    samples: 4,
    around: 100,
    spacing: Spacing { along: 20, around: 10 },
    circumference: 120,
    except: [valid_at(1, 2, 1282), valid_at(3, 2, 768)],
  )
  fine = wall_scan(
    lines: 2,
    samples: 3,
    along: 20,
    around: 10,
    spacing: Spacing { along: 5, around: 4 },
    circumference: 120,
    except: [valid_at(1, 2, 1305), valid_at(2, 3, 512)],
  )
  with_scans([("wide.pws", wide), ("pit.pws", fine)], () => {
    expect with_plan("--plan 40x50 --scope -20:60,100:20 --margin 6", "wide.pws pit.pws") == """
      Joined 2 scans of a pipe 120 mm around, from 0 to 60 mm along.
      Lengths are in mm and areas in mm2. Around runs clockwise from the top.

      Patches thinner than 8.00 mm: 2
      Patch  Thinnest  At       Along     Around      Length  Width  Area  Edge  Scans
      P1         5.12  25, 18   25 to 30  18 to 22         5      4    20  open  pit.pws
      P2         7.68  40, 110  40 to 60  110 to 120      20     10   200  open  wide.pws
      An open patch touches metal that wasn't measured, so it may be larger.

      Areas that need another scan: 1
      Rescan  Reason       Along    Around     Length  Width  Area  Scans
      R1      not scanned  0 to 60  20 to 100      60     80  4780

      Scope: -20 to 60 along, 100 over top to 20 around.
      In scope: 2400 confirmed, 800 due, 0 tolerated.
      Jobs: 3
      Job  Along      Around              Length  Width  Due  Spacing  Patches
      J1   -20 to 20  100 over top to 28      40     48  808  5x4      P1
      J2   20 to 36   20 to 28                16      8  108  5x4      P1
      J3   60 to 66   104 over top to 6        6     22  132  20x10    P2

      """
  })
}

test "a scope may be far longer than the map" with scenarios {
  with_scans([("ring.pws", screening([valid_at(1, 2, 1305)], thickness: 1280))], () => {
    expect with_plan("--plan 999999999x100 --scope -900000000:900000000", "ring.pws") == """
      Joined 1 scan of a pipe 60 mm around, from 0 to 90 mm along.
      Lengths are in mm and areas in mm2. Around runs clockwise from the top.

      Patches thinner than 8.00 mm: 0

      Areas that need another scan: 0

      Scope: -900000000 to 900000000 along, all the way around.
      In scope: 5400 confirmed, 107999994600 due, 0 tolerated.
      Jobs: 2
      Job  Along                   Around          Length  Width          Due  Spacing  Patches
      J1   -900000000 to 99999999  all the way  999999999     60  59999994540  27x30    none
      J2   99999999 to 900000000   all the way  800000001     60  48000000060  30x30    none

      """
  })
}

test "a plan that's refused says why, prints no report and changes no file" with scenarios {
  (options, reason) = each(
    ("--plan 1x1 --scope 0:999999999", "jobs"),
    ("--plan 50x40 --scope 0:90,10:61", "--scope"),
    ("--plan 50x40 --scope 90:0", "--scope"),
    ("--plan 50x0", "--plan"),
    ("--plan 50x40 --margin 0", "--margin"),
    ("--plan 50x40 --tolerate -1", "--tolerate"),
    ("--scope 0:90", "need --plan"),
    ("--margin 25", "need --plan"),
    ("--tolerate 0", "need --plan"),
    ("--plan 100x60 --pad 2.5", "--pad"),
    ("--plan 100x60 --pad -1", "--pad"),
    ("--pad 5", "--pad needs --plan"),
    ("--pad 0", "--pad needs --plan"),
  )

  with_scans([("ring.pws", screening([valid_at(1, 2, 1305)], thickness: 1280))], () => {
    write_file("earlier.csv", "{map_header}\nearlier")
    for map in ["map.csv", "earlier.csv"] {
      outcome = run_command("--thin-below 8 --map {map} {options} ring.pws")
      expect outcome.exit_code == 2 and outcome.stdout == "" and outcome.stderr.contains(reason)
    }

    expect read_file("map.csv") is none and read_file("earlier.csv") == "{map_header}\nearlier"
  })
}

// The plan's lines, with a | between columns.
fn plan_lines(options: Str, names: Str) -> List<Text> {
  (_, some(section)) = with_plan(options, names).cut_text("\n\nScope: ") else panic("it has a plan")
  section.lines().map(line => columns(line))
}

const job_headings = "Job|Along|Around|Length|Width|Due|Spacing|Patches"

test "the margin is 25 mm, and nothing is tolerated, unless they're given" with scenarios {
  first = drawn(["4999x9"], spacing: 1, circumference: 6)
  second = drawn(["9999x9"], along: 50, spacing: 1, circumference: 6)
  with_scans([("a.pws", first), ("b.pws", second)], () => {
    expect plan_lines("--plan 50x6 --scope 50:51", "a.pws b.pws")[1..] == [
      "In scope: 5 confirmed, 1 due, 0 tolerated.",
      "Jobs: 3",
      job_headings,
      "J1|0 to 26|all the way|26|6|151|1x1|P1",
      "J2|-25 to 0|all the way|25|6|150|1x1|P1",
      "J3|50 to 51|4 to 5|1|1|1|1x1|none",
    ]
  })
}

// The probe also lifted at the end of a fourth line, well away from the pit.
fn with_pit_and_lift(scene: fn()) {
  with_pit(screening([lost_at(4, 2, :probe_lifted)], lines: 4), scene)
}

fn tolerating(area: Int, names: Str) -> List<Text> {
  plan_lines("--plan 60x60 --margin 4 --tolerate {area}", names)
}

const whole_scope = "0 to 120 along, all the way around."
const beside_the_pit = "J1|40 to 50|30 to 40|10|10|100|10x10|P1"

const pit_only: List<Text> = [
  whole_scope,
  "In scope: 6200 confirmed, 100 due, 900 tolerated.",
  "Jobs: 1",
  job_headings,
  beside_the_pit,
]

test "lost contact is tolerated up to a size, except near an open patch" with scenarios {
  with_pit_and_lift(() => {
    (names, lifted) = ("coarse.pws fine.pws", "J2|90 to 120|30 to 60|30|30|900|30x30|none")
    expect rows_for(names)
      == [open_pit, "R1|{lost_middle}", "R2|lost contact|90 to 120|30 to 60|30|30|900|coarse.pws"]
    expect tolerating(900, names) == pit_only
    expect tolerating(each(899, 99), names) == [
      whole_scope,
      "In scope: 6200 confirmed, 1000 due, 0 tolerated.",
      "Jobs: 2",
      job_headings,
      beside_the_pit,
      lifted,
    ]

    // This margin takes in the first 4 mm of R2.
    expect plan_lines("--plan 60x60 --margin 44 --tolerate 900", names)[1..] == [
      "In scope: 6200 confirmed, 220 due, 780 tolerated.",
      "Jobs: 3",
      job_headings,
      "J1|-4 to 0|all the way|4|60|240|10x10|P1",
      "J2|90 to 94|30 to 60|4|30|120|10x10|P1",
      "J3|40 to 50|30 to 40|10|10|100|10x10|P1",
    ]
  })
}

test "a job is done once a scan that's fine enough has closed its patch" with scenarios {
  with_pit_and_lift(() => {
    names = "coarse.pws fine.pws again.pws"
    write_file("again.pws", encode(again(10, 10)))
    expect rows_for(names)[0] == "P1|5.00|40, 20|40 to 50|20 to 30|10|10|100|closed|fine.pws"
    expect tolerating(900, names)
      == [whole_scope, "In scope: 6300 confirmed, 0 due, 900 tolerated.", "Jobs: 0"]

    write_file("again.pws", encode(again(10, 11)))
    expect tolerating(900, names) == pit_only
  })
}

const before_the_gaps_job = """
  Joined 2 scans of a pipe 120 mm around, from 0 to 90 mm along.
  Lengths are in mm and areas in mm2. Around runs clockwise from the top.

  Patches thinner than 8.00 mm: 0

  Areas that need another scan: 1
  Rescan  Reason       Along    Around       Length  Width  Area  Scans
  R1      not scanned  0 to 90  all the way      90    120  7600

  Scope: 0 to 90 along, 40 to 80 around.
  In scope: 3200 confirmed, 400 due, 0 tolerated.
  Jobs: 1

  """

test "a pad grows a job on all four sides" with scenarios {
  with_a_gap(() => {
    expect with_plan("--plan 100x60 --scope 0:90,40:80 --pad 5", "a.pws b.pws")
      == before_the_gaps_job + """
        Job  Along     Around    Length  Width  Due  Spacing  Patches
        J1   35 to 55  35 to 85      20     50  400  20x10    none

        """
  })
}

test "a job whose sides would pass each other goes all the way" with scenarios {
  with_a_gap(() => {
    expect with_plan("--plan 100x150 --scope 0:90,40:80 --pad 41", "a.pws b.pws")
      == before_the_gaps_job + """
        Job  Along     Around       Length  Width  Due  Spacing  Patches
        J1   -1 to 91  all the way      92    120  400  20x10    none

        """
  })
}

test "a pad of 0 is the same as none" with scenarios {
  with_a_gap(() => {
    expect with_plan("--plan 100x60 --scope 0:90,40:80 {each("--pad 0", "")}", "a.pws b.pws")
      == before_the_gaps_job + """
        Job  Along     Around    Length  Width  Due  Spacing  Patches
        J1   40 to 50  40 to 80      10     40  400  20x10    none

        """
  })
}

test "a padded job keeps its patches, and may cross the top and the map's end" with scenarios {
  with_scans([("ring.pws", ring_with_two_patches())], () => {
    expect with_plan("--plan 100x40 --scope 0:40,40:20 --margin 5 --pad 3", "ring.pws") == """
      Joined 1 scan of a pipe 60 mm around, from 0 to 40 mm along.
      Lengths are in mm and areas in mm2. Around runs clockwise from the top.

      Patches thinner than 8.00 mm: 2
      Patch  Thinnest  At      Along     Around             Length  Width  Area  Edge    Scans
      P1         2.56  10, 20  10 to 20  20 to 30               10     10   100  closed  ring.pws
      P2         5.12  30, 0   30 to 40  50 over top to 10      10     20   200  open    ring.pws
      An open patch touches metal that wasn't measured, so it may be larger.

      Areas that need another scan: 0

      Scope: 0 to 40 along, 40 over top to 20 around.
      In scope: 1600 confirmed, 0 due, 0 tolerated.
      Jobs: 1
      Job  Along     Around             Length  Width  Due  Spacing  Patches
      J1   37 to 48  42 over top to 18      11     36  150  10x10    P2

      """
  })
}

test "a pad may cross a block's edge, and the jobs keep their order" with scenarios {
  first =
    wall_scan(lines: 2, samples: 4, around: 20, circumference: 120, except: [valid_at(1, 2, 1296)])
  second =
    wall_scan(lines: 2, samples: 4, around: 80, circumference: 120, except: [valid_at(1, 2, 1299)])
  with_scans([("c.pws", first), ("d.pws", second)], () => {
    expect with_plan("--plan 60x60 --pad 4", "c.pws d.pws") == """
      Joined 2 scans of a pipe 120 mm around, from 0 to 20 mm along.
      Lengths are in mm and areas in mm2. Around runs clockwise from the top.

      Patches thinner than 8.00 mm: 0

      Areas that need another scan: 2
      Rescan  Reason       Along    Around    Length  Width  Area  Scans
      R1      not scanned  0 to 20  0 to 20       20     20   400
      R2      not scanned  0 to 20  60 to 80      20     20   400

      Scope: 0 to 20 along, all the way around.
      In scope: 1600 confirmed, 800 due, 0 tolerated.
      Jobs: 2
      Job  Along     Around              Length  Width  Due  Spacing  Patches
      J1   -4 to 24  116 over top to 24      28     28  400  10x10    none
      J2   -4 to 24  56 to 84                28     28  400  10x10    none

      """
  })
}

test "a pad stops at the scanner's reach, and at another job's due metal" with scenarios {
  with_a_gap(() => {
    expect plan_lines("--plan 50x44 --scope 0:110,40:80 --pad 5", "a.pws b.pws")[4..] == [
      "J1|35 to 55|40 to 80|20|40|400|20x10|none",
      "J2|85 to 100|40 to 80|15|40|400|20x10|none",
      "J3|100 to 115|40 to 80|15|40|400|20x10|none",
    ]
  })
}

test "pads may overlap on metal that isn't due" with scenarios {
  with_a_gap(() => {
    expect plan_lines("--plan 80x100 --scope 0:100,40:80 --pad 25", "a.pws b.pws")[4..] == [
      "J1|15 to 75|15 to 105|60|90|400|20x10|none",
      "J2|65 to 125|15 to 105|60|90|400|20x10|none",
    ]
  })
}

test "a job's spacing is lowered until whole readings fit the reach" with scenarios {
  strip = wall_scan(lines: 2, samples: 10, spacing: Spacing { along: 10, around: 6 }, except: [
    valid_at(1, 1, 1307),
  ])
  with_scans([("strip.pws", strip)], () => {
    expect with_plan("--plan 25x40 --scope 0:70", "strip.pws") == """
      Joined 1 scan of a pipe 60 mm around, from 0 to 20 mm along.
      Lengths are in mm and areas in mm2. Around runs clockwise from the top.

      Patches thinner than 8.00 mm: 0

      Areas that need another scan: 0

      Scope: 0 to 70 along, all the way around.
      In scope: 1200 confirmed, 3000 due, 0 tolerated.
      Jobs: 6
      Job  Along     Around    Length  Width   Due  Spacing  Patches
      J1   25 to 50  0 to 40       25     40  1000  5x5      none
      J2   50 to 70  0 to 40       20     40   800  10x5     none
      J3   25 to 50  40 to 60      25     20   500  5x6      none
      J4   50 to 70  40 to 60      20     20   400  10x6     none
      J5   20 to 25  0 to 40        5     40   200  10x5     none
      J6   20 to 25  40 to 60       5     20   100  10x6     none

      """
  })
}

test "a lowered spacing is the largest that fits, and needn't divide the job or the reach"
    with scenarios {
  with_scans([("sjø.pws", ring_with_a_pit())], () => {
    expect with_plan("--plan 25x20 --scope -23:0,0:15", "sjø.pws") == """
      Joined 1 scan of a pipe 120 mm around, from 0 to 30 mm along.
      Lengths are in mm and areas in mm2. Around runs clockwise from the top.

      Patches thinner than 8.00 mm: 1
      Patch  Thinnest  At      Along     Around    Length  Width  Area  Edge    Scans
      P1         5.12  10, 30  10 to 20  30 to 60      10     30   300  closed  sjø.pws

      Areas that need another scan: 0

      Scope: -23 to 0 along, 0 to 15 around.
      In scope: 0 confirmed, 345 due, 0 tolerated.
      Jobs: 1
      Job  Along     Around   Length  Width  Due  Spacing  Patches
      J1   -23 to 0  0 to 15      23     15  345  8x20     none

      """
  })
}

test "a pad stops at as many whole readings as fit the reach" with scenarios {
  with_a_gap(() => {
    expect with_plan("--plan 30x55 --scope 0:90,40:80 --pad 10", "a.pws b.pws")
      == before_the_gaps_job + """
        Job  Along     Around    Length  Width  Due  Spacing  Patches
        J1   35 to 55  35 to 85      20     50  400  20x10    none

        """
  })
}

// A wall of 12.70 that's 50 mm long.
fn short_wall(except: [Odd]) -> Scan {
  wall_scan(lines: 5, samples: 6, thickness: 1270, except: except)
}

// The wall gives no echo at line 3, sample 1, and has one other reading that differs.
fn with_a_speck(other: Odd, scene: fn()) {
  with_scans([("wall.pws", short_wall([lost_at(3, 1), other]))], scene)
}

fn one_job(areas: Str, job: Str) -> List<Text> {
  ["In scope: {areas}.", "Jobs: 1", job_headings, job]
}

const all_tolerated: List<Text> = ["In scope: 2900 confirmed, 0 due, 100 tolerated.", "Jobs: 0"]

test "lost contact that touches a nearly thin wall is due, even across the top" with scenarios {
  (rim, patches) = each((810, "none"), (899, "none"), (500, "P1"))
  with_a_speck(valid_at(2, 6, u16(rim)), () => {
    expect tolerating(100, "wall.pws")[1..] == one_job(
      "2900 confirmed, 100 due, 0 tolerated",
      "J1|20 to 30|0 to 10|10|10|100|10x10|{patches}",
    )
  })
}

test "lost contact by a nearly thin wall is due only in the scope, wherever that wall is"
    with scenarios {
  with_a_speck(valid_at(2, 6, 810), () => {
    expect plan_lines("--plan 60x60 --margin 4 --tolerate 100 --scope 25:50", "wall.pws")[1..]
      == one_job("1450 confirmed, 50 due, 0 tolerated", "J1|25 to 30|0 to 10|5|10|50|10x10|none")
  })
}

test "lost contact is tolerated unless it touches a wall under the limit plus 1 mm" with scenarios {
  with_a_speck(each(valid_at(2, 6, 900), valid_at(3, 3, 810)), () => {
    expect tolerating(100, "wall.pws")[1..] == all_tolerated
  })
}

test "lost contact that holds a nearly thin wall is due" with scenarios {
  spot = Scan {
    ..drawn(["99", "99"], along: 20, around: 20, spacing: 5),
    readings: List.filled(4, :lost(:no_echo)),
  }

  with_scans([("wall.pws", short_wall([valid_at(3, 3, 850)])), ("spot.pws", spot)], () => {
    expect tolerating(100, "wall.pws spot.pws")[1..]
      == one_job("2900 confirmed, 100 due, 0 tolerated", "J1|20 to 30|20 to 30|10|10|100|5x5|none")
    expect map_has("20,25,20,30,unconfirmed,8.50,wall.pws,3,3")

    write_file("wall.pws", encode(short_wall([valid_at(3, 3, 900)])))
    expect tolerating(100, "wall.pws spot.pws")[1..] == all_tolerated
  })
}
