// These tests run the real main on a simulated machine.
import server/scenarios {
  CommandResult, check_all_or_nothing, check_concurrent, read_file, read_file_bytes, run_command,
  write_file,
}
import ./helpers { columns, drawn, encode, travel }
import ./scan { Length, Reading, Scan }

// Runs a test's commands on a machine with two scans, which overlap just past the top of the pipe.
fn with_tool(scene: fn()) {
  left = encode(drawn(["9439", "99x9"], around: 30))
  right = encode(drawn(["29", "x9"]))
  scenarios.run(main, autostart: false, files: [("left.pws", left), ("right.pws", right)], scene)
}

fn refusal(exit_code: Int, message: Str) -> CommandResult {
  CommandResult { exit_code, stderr: "mosaic: {message}\n" }
}

test "writes the combined map, and prints the report" with scenarios {
  with_tool(() => {
    expect run_command("--thin-below 5 --map map.csv left.pws right.pws") == CommandResult {
      stdout: """
        Joined 2 scans of a pipe 60 mm around, from 0 to 20 mm along.
        Lengths are in mm and areas in mm2. Around runs clockwise from the top.

        Patches thinner than 5.00 mm: 1
        Patch  Thinnest  At    Along    Around             Length  Width  Area  Edge  Scans
        P1         2.00  0, 0  0 to 10  40 over top to 10      10     30   300  open  left.pws, right.pws
        An open patch touches metal that wasn't measured, so it may be larger.

        Areas that need another scan: 2
        Rescan  Reason        Along     Around    Length  Width  Area  Scans
        R1      lost contact  10 to 20  50 to 60      10     10   100  left.pws
        R2      not scanned   0 to 20   20 to 30      20     10   200

        """,
    }

    expect read_file("map.csv") == """
      along_from_mm,along_to_mm,around_from_mm,around_to_mm,state,thickness_mm,scan,line,sample
      0,10,0,10,valid,2.00,right.pws,1,1
      0,10,10,20,valid,9.00,right.pws,1,2
      0,10,20,30,not_scanned,,,,
      0,10,30,40,valid,9.00,left.pws,1,1
      0,10,40,50,valid,4.00,left.pws,1,2
      0,10,50,60,valid,3.00,left.pws,1,3
      10,20,0,10,valid,9.00,left.pws,2,4
      10,20,10,20,valid,9.00,right.pws,2,2
      10,20,20,30,not_scanned,,,,
      10,20,30,40,valid,9.00,left.pws,2,1
      10,20,40,50,valid,9.00,left.pws,2,2
      10,20,50,60,no_coupling,,left.pws,2,3

      """
  })
}

test "one bad scan stops the run" with scenarios {
  with_tool(() => {
    write_file("cut.pws", encode(drawn(["99"]))[..24])
    write_file("other.pws", encode(drawn(["99"], circumference: 70)))
    expect run_command("--thin-below 5 --map map.csv left.pws cut.pws")
      == refusal(1, "cut.pws: it's cut short")
    expect run_command("--thin-below 5 --map map.csv left.pws other.pws")
      == refusal(1, "other.pws: its circumference is 70 mm, but that of left.pws is 60 mm")
    expect run_command("--thin-below 5 --map map.csv left.pws gone.pws")
      == refusal(2, "\"gone.pws\": no such file or folder")
    expect read_file("map.csv") is none
  })
}

test "a refused scan leaves an earlier map as it was, wherever it's named" with scenarios {
  with_tool(() => {
    expect run_command("--thin-below 5 --map map.csv right.pws").exit_code == 0
    earlier = read_file("map.csv") else panic("the first run wrote a map")

    var flipped = encode(drawn(["99"]))
    flipped[22] ^= 1
    write_file("flipped.pws", flipped)
    write_file("cut.pws", encode(drawn(["99"]))[..24])
    write_file("empty.pws", "")
    write_file("other.pws", encode(drawn(["99"], circumference: 70)))

    (bad, exit_code) =
      each(("flipped.pws", 1), ("cut.pws", 1), ("empty.pws", 1), ("other.pws", 1), ("gone.pws", 2))
    for scans in ["{bad} left.pws", "left.pws {bad} right.pws", "left.pws {bad}"] {
      outcome = run_command("--thin-below 5 --map map.csv {scans}")
      expect outcome.exit_code == exit_code and outcome.stdout == ""
      expect outcome.stderr.contains(bad)
      expect read_file("map.csv") == earlier
    }
  })
}

test "a run that succeeds replaces all of an earlier map" with scenarios {
  with_tool(() => {
    for arguments in ["map.csv left.pws right.pws", "map.csv right.pws", "fresh.csv right.pws"] {
      expect run_command("--thin-below 5 --map {arguments}").exit_code == 0
    }

    expect read_file("map.csv") is some(replaced) and read_file("fresh.csv") == replaced
  })
}

test "a scan is never overwritten, whether or not it's an input" with scenarios {
  with_tool(() => {
    original = read_file_bytes("left.pws")
    expect run_command("--thin-below 5 --map left.pws {each("left.pws", "right.pws")}")
      == refusal(2, "--map names a scan, which would be overwritten")
    expect read_file_bytes("left.pws") == original
  })
}

const not_a_map = "--map names a file that isn't an earlier map, and would be overwritten"

test "a scan that's damaged at its start isn't overwritten, and nor are notes" with scenarios {
  with_tool(() => {
    var damaged = encode(drawn(["99"]))
    damaged[3] = '2'
    write_file("damaged.pws", damaged)
    expect run_command("--thin-below 8 --map damaged.pws left.pws") == refusal(2, not_a_map)
    expect read_file_bytes("damaged.pws") == damaged

    write_file("notes.txt", "Datum is the weld.\n")
    expect run_command("--thin-below 8 --map notes.txt left.pws") == refusal(2, not_a_map)
    expect read_file("notes.txt") == "Datum is the weld.\n"
  })
}

// How much of a map's first line a drawn file begins with.
type Likeness = Int where 0 <= it <= 16

test "a file is replaced only if it's empty or begins as a map does" (
  before: List<u8>?,
  likeness: Likeness,
  after: List<u8>,
) with scenarios {
  contents = concat([before else [], "along_from_mm,al"[..likeness], after])
  with_tool(() => {
    write_file("out", contents)
    outcome = run_command("--thin-below 5 --map out left.pws")
    if contents.is_empty() or contents.starts_with("along_from_mm,") {
      expect outcome.exit_code == 0 and read_file_bytes("out") != contents
    } else {
      expect outcome.exit_code == 2 and outcome.stdout == "" and read_file_bytes("out") == contents
    }
  })
}

test "a map that can't be saved is an error" with scenarios {
  with_tool(() => {
    expect run_command("--thin-below 5 --map gone/map.csv left.pws")
      == refusal(3, "couldn't save the map: \"gone/map.csv\": no such file or folder")
  })
}

test "whatever fails, the map is the old one or the new one" with scenarios {
  with_tool(() => {
    write_file("map.csv", "along_from_mm,and the rest of an earlier map")
    check_all_or_nothing("--thin-below 5 --map map.csv left.pws right.pws")
  })
}

test "two runs at once leave one run's map" with scenarios {
  with_tool(
    () => check_concurrent(
      "--thin-below 5 --map map.csv left.pws",
      "--thin-below 5 --map map.csv right.pws",
    )
  )
}

test "the limit has to be given, as a positive number with at most two decimals" with scenarios {
  with_tool(() => {
    limit = each("", "--thin-below 0", "--thin-below -1", "--thin-below 4.995", "--thin-below x")
    outcome = run_command("{limit} --map map.csv left.pws")
    expect outcome.exit_code == 2 and outcome.stderr.contains("--thin-below")
    expect read_file("map.csv") is none
  })
}

// A sound wall, read at 30 by 30 mm. `middle` is the reading over the pit's middle.
fn screening(middle: Reading = :valid(1270)) -> Scan {
  var readings = List.filled(6, Reading.valid(1270))
  readings[3] = middle
  Scan { ..drawn(["99", "99", "99"], spacing: 30), readings }
}

// A steep pit, read at 10 by 10 mm. Its side is 5.00, and its middle at 40, 30 gives no echo.
fn pit() -> Scan {
  var readings = List.filled(12, Reading.valid(1270))
  (readings[5], readings[6]) = (:valid(500), :lost(:no_echo))
  Scan { ..drawn(["9999", "9999", "9999"], along: 30, around: 10), readings }
}

// One more reading, which begins at the pit's middle.
fn again(along: Length, around: Length) -> Scan {
  Scan {
    ..drawn(["9"], along: 40, around: 30),
    samples: travel(:clockwise, around, 1),
    lines: travel(:downstream, along, 1),
    readings: [:valid(1200)],
  }
}

// Joins the named scans, and returns the report's rows with a | between columns.
fn rows_for(names: Str) -> List<Text> {
  outcome = run_command("--thin-below 8 --map map.csv {names}")
  expect outcome.exit_code == 0
  outcome.stdout.lines()
    .filter(line => line.size > 1 and line[0] is 'P' | 'R' and line[1].is_digit())
    .map(line => columns(line))
}

fn map_has(line: Str) -> Bool { read_file("map.csv") is some(map) and map.lines().has(line) }

fn with_pit(coarse: Scan, scene: fn()) {
  (first, second) = (encode(coarse), encode(pit()))
  scenarios.run(main, autostart: false, files: [("coarse.pws", first), ("fine.pws", second)], scene)
}

const open_pit = "P1|5.00|40, 20|40 to 50|20 to 30|10|10|100|open|fine.pws"
const lost_middle = "lost contact|40 to 50|30 to 40|10|10|100|fine.pws"

test "a coarse reading doesn't clear finer lost contact" with scenarios {
  with_pit(screening(), () => {
    expect rows_for(each("coarse.pws fine.pws", "fine.pws coarse.pws"))
      == [open_pit, "R1|{lost_middle}"]
    expect map_has("40,50,30,40,unconfirmed,12.70,coarse.pws,2,2")
  })
}

test "a reading clears lost contact if its size is no larger, whatever its shape" with scenarios {
  with_pit(screening(), () => {
    names = each("coarse.pws fine.pws again.pws", "again.pws fine.pws coarse.pws")
    write_file("again.pws", encode(again(10, 10)))
    expect rows_for(names) == ["P1|5.00|40, 20|40 to 50|20 to 30|10|10|100|closed|fine.pws"]
    expect map_has("40,50,30,40,valid,12.00,again.pws,1,1")

    write_file("again.pws", encode(again(5, 20)))
    expect rows_for(names) == [open_pit, "R1|lost contact|45 to 50|30 to 40|5|10|50|fine.pws"]

    write_file("again.pws", encode(again(10, 11)))
    expect rows_for(names) == [open_pit, "R1|{lost_middle}"]
    expect map_has("40,50,30,40,unconfirmed,12.00,again.pws,1,1")
  })
}

test "an unconfirmed place that's thin stays in its patch, and opens it" with scenarios {
  with_pit(screening(:valid(700)), () => {
    expect rows_for("coarse.pws fine.pws") == [
      "P1|5.00|40, 20|30 to 60|20 to 60|30|40|1000|open|coarse.pws, fine.pws",
      "R1|{lost_middle}",
    ]
    expect map_has("40,50,30,40,unconfirmed,7.00,coarse.pws,2,2")
  })
}

test "of several lost readings, the smallest is named" with scenarios {
  with_pit(screening(:lost(:probe_lifted)), () => {
    expect rows_for("coarse.pws fine.pws")
      == [open_pit, "R1|lost contact|30 to 60|50 to 60|30|10|300|coarse.pws", "R2|{lost_middle}"]
    expect map_has("40,50,30,40,no_echo,,fine.pws,2,3")
  })
}

test "an earlier map is replaced, and so is an empty file" with scenarios {
  with_pit(screening(), () => {
    var echoing = pit()
    echoing.readings[5] = :valid(512)
    echoing.readings[6] = :valid(1280)
    write_file("fine.pws", encode(echoing))
    write_file(
      "map.csv",
      """
        along_from_mm,along_to_mm,around_from_mm,around_to_mm,state,thickness_mm,scan,line,sample
        0,30,0,60,not_scanned,,,,

        """,
    )
    expect rows_for("coarse.pws fine.pws")
      == ["P1|5.12|40, 20|40 to 50|20 to 30|10|10|100|closed|fine.pws"]
    expect map_has("40,50,20,30,valid,5.12,fine.pws,2,2")
      and not map_has("0,30,0,60,not_scanned,,,,")

    write_file("map.csv", "")
    expect rows_for("coarse.pws").is_empty()
    expect map_has("0,30,0,30,valid,12.70,coarse.pws,1,1")
  })
}
