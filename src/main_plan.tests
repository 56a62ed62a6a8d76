// What --plan prints, with its scope and its margin, and when it's refused.
import server/scenarios { read_file, run_command, write_file }
import ./helpers { columns, drawn, valid_at, wall_scan }
import ./main { map_header, ring_with_a_pit, ring_with_an_open_patch, screening, with_scans }
import ./scan { Scan, Spacing }

// Returns what's printed with a plan, which has to leave the map and the report as they were.
pub fn with_plan(options: Str, names: Str) -> Text {
  plain = run_command("--thin-below 8 --map plain.csv {names}")
  outcome = run_command("--thin-below 8 --map map.csv {options} {names}")
  expect plain.exit_code == 0 and outcome.exit_code == 0 and outcome.stderr == ""
  expect outcome.stdout.starts_with(plain.stdout + "\nScope: ")
  expect read_file("map.csv") is some(map) and read_file("plain.csv") == map
  outcome.stdout
}

// The plan's lines, with a | between columns.
pub fn plan_lines(options: Str, names: Str) -> List<Text> {
  (_, some(section)) = with_plan(options, names).cut_text("\n\nScope: ") else panic("it has a plan")
  section.lines().map(line => columns(line))
}

pub const job_headings = "Job|Along|Around|Length|Width|Due|Spacing|Patches"

// Two scans of a third of the ring, with 10 mm between them.
pub fn with_a_gap(scene: fn()) {
  first =
    wall_scan(lines: 4, samples: 4, around: 40, circumference: 120, except: [valid_at(1, 2, 1281)])
  second = wall_scan(
    lines: 2,
    samples: 4,
    along: 50,
    around: 40,
    spacing: Spacing { along: 20, around: 10 },
    circumference: 120,
    except: [valid_at(1, 2, 1297)],
  )
  with_scans([("a.pws", first), ("b.pws", second)], scene)
}

// One patch is closed. The other is at the map's end, and crosses the top.
pub fn ring_with_two_patches() -> Scan {
  wall_scan(lines: 4, samples: 6, except: [
    valid_at(1, 1, 1281),
    valid_at(1, 2, 1282),
    valid_at(2, 3, 256),
    valid_at(4, 1, 512),
    valid_at(4, 6, 512),
  ])
}

test "a plan covers what wasn't scanned in the scope, even past the map" with scenarios {
  with_a_gap(() => {
    expect with_plan("--plan 50x40 --scope 0:110,40:80", "a.pws b.pws") == """
      Joined 2 scans of a pipe 120 mm around, from 0 to 90 mm along.
      Lengths are in mm and areas in mm2. Around runs clockwise from the top.

      Patches thinner than 8.00 mm: 0

      Areas that need another scan: 1
      Rescan  Reason       Along    Around       Length  Width  Area  Scans
      R1      not scanned  0 to 90  all the way      90    120  7600

      Scope: 0 to 110 along, 40 to 80 around.
      In scope: 3200 confirmed, 1200 due, 0 tolerated.
      Jobs: 3
      Job  Along       Around    Length  Width  Due  Spacing  Patches
      J1   40 to 50    40 to 80      10     40  400  20x10    none
      J2   90 to 100   40 to 80      10     40  400  20x10    none
      J3   100 to 110  40 to 80      10     40  400  20x10    none

      """
  })
}

test "an open patch at the map's end is followed past it, and a closed one is left" with scenarios {
  with_scans([("ring.pws", ring_with_two_patches())], () => {
    expect with_plan("--plan 100x40 --margin 5", "ring.pws") == """
      Joined 1 scan of a pipe 60 mm around, from 0 to 40 mm along.
      Lengths are in mm and areas in mm2. Around runs clockwise from the top.

      Patches thinner than 8.00 mm: 2
      Patch  Thinnest  At      Along     Around             Length  Width  Area  Edge    Scans
      P1         2.56  10, 20  10 to 20  20 to 30               10     10   100  closed  ring.pws
      P2         5.12  30, 0   30 to 40  50 over top to 10      10     20   200  open    ring.pws
      An open patch touches metal that wasn't measured, so it may be larger.

      Areas that need another scan: 0

      Scope: 0 to 40 along, all the way around.
      In scope: 2400 confirmed, 0 due, 0 tolerated.
      Jobs: 2
      Job  Along     Around    Length  Width  Due  Spacing  Patches
      J1   40 to 45  0 to 15        5     15   75  10x10    P2
      J2   40 to 45  45 to 60       5     15   75  10x10    P2

      """
  })
}

test "a scope and its jobs may cross the top" with scenarios {
  wide = wall_scan(
    lines: 3,
    samples: 4,
    around: 100,
    spacing: Spacing { along: 20, around: 10 },
    circumference: 120,
    except: [valid_at(1, 2, 1282), valid_at(3, 2, 768)],
  )
  fine = wall_scan(
    lines: 2,
    samples: 3,
    along: 20,
    around: 10,
    spacing: Spacing { along: 5, around: 4 },
    circumference: 120,
    except: [valid_at(1, 2, 1305), valid_at(2, 3, 512)],
  )
  with_scans([("wide.pws", wide), ("pit.pws", fine)], () => {
    expect with_plan("--plan 40x50 --scope -20:60,100:20 --margin 6", "wide.pws pit.pws") == """
      Joined 2 scans of a pipe 120 mm around, from 0 to 60 mm along.
      Lengths are in mm and areas in mm2. Around runs clockwise from the top.

      Patches thinner than 8.00 mm: 2
      Patch  Thinnest  At       Along     Around      Length  Width  Area  Edge  Scans
      P1         5.12  25, 18   25 to 30  18 to 22         5      4    20  open  pit.pws
      P2         7.68  40, 110  40 to 60  110 to 120      20     10   200  open  wide.pws
      An open patch touches metal that wasn't measured, so it may be larger.

      Areas that need another scan: 1
      Rescan  Reason       Along    Around     Length  Width  Area  Scans
      R1      not scanned  0 to 60  20 to 100      60     80  4780

      Scope: -20 to 60 along, 100 over top to 20 around.
      In scope: 2400 confirmed, 800 due, 0 tolerated.
      Jobs: 3
      Job  Along      Around              Length  Width  Due  Spacing  Patches
      J1   -20 to 20  100 over top to 28      40     48  808  5x4      P1
      J2   20 to 36   20 to 28                16      8  108  5x4      P1
      J3   60 to 66   104 over top to 6        6     22  132  20x10    P2

      """
  })
}

test "the margin around an open patch is due even outside the scope" with scenarios {
  with_scans([("end.pws", ring_with_an_open_patch())], () => {
    expect with_plan("--plan 100x120 --scope 0:40,60:20", "end.pws") == """
      Joined 1 scan of a pipe 120 mm around, from 0 to 40 mm along.
      Lengths are in mm and areas in mm2. Around runs clockwise from the top.

      Patches thinner than 8.00 mm: 1
      Patch  Thinnest  At     Along     Around   Length  Width  Area  Edge  Scans
      P1         5.12  30, 0  30 to 40  0 to 10      10     10   100  open  end.pws
      An open patch touches metal that wasn't measured, so it may be larger.

      Areas that need another scan: 0

      Scope: 0 to 40 along, 60 over top to 20 around.
      In scope: 3200 confirmed, 0 due, 0 tolerated.
      Jobs: 1
      Job  Along     Around             Length  Width   Due  Spacing  Patches
      J1   40 to 65  95 over top to 35      25     60  1500  10x10    P1

      """
  })
}

test "a scope may be far longer than the map" with scenarios {
  with_scans([("ring.pws", screening([valid_at(1, 2, 1305)], thickness: 1280))], () => {
    expect with_plan("--plan 999999999x100 --scope -900000000:900000000", "ring.pws") == """
      Joined 1 scan of a pipe 60 mm around, from 0 to 90 mm along.
      Lengths are in mm and areas in mm2. Around runs clockwise from the top.

      Patches thinner than 8.00 mm: 0

      Areas that need another scan: 0

      Scope: -900000000 to 900000000 along, all the way around.
      In scope: 5400 confirmed, 107999994600 due, 0 tolerated.
      Jobs: 2
      Job  Along                   Around          Length  Width          Due  Spacing  Patches
      J1   -900000000 to 99999999  all the way  999999999     60  59999994540  27x30    none
      J2   99999999 to 900000000   all the way  800000001     60  48000000060  30x30    none

      """
  })
}

test "the margin is 25 mm, and nothing is tolerated, unless they're given" with scenarios {
  first = drawn(["4999x9"], spacing: 1, circumference: 6)
  second = drawn(["9999x9"], along: 50, spacing: 1, circumference: 6)
  with_scans([("a.pws", first), ("b.pws", second)], () => {
    expect plan_lines("--plan 50x6 --scope 50:51", "a.pws b.pws")[1..] == [
      "In scope: 5 confirmed, 1 due, 0 tolerated.",
      "Jobs: 3",
      job_headings,
      "J1|0 to 26|all the way|26|6|151|1x1|P1",
      "J2|-25 to 0|all the way|25|6|150|1x1|P1",
      "J3|50 to 51|4 to 5|1|1|1|1x1|none",
    ]
  })
}

test "a job's spacing is lowered until whole readings fit the reach" with scenarios {
  strip = wall_scan(lines: 2, samples: 10, spacing: Spacing { along: 10, around: 6 }, except: [
    valid_at(1, 1, 1307),
  ])
  with_scans([("strip.pws", strip)], () => {
    expect with_plan("--plan 25x40 --scope 0:70", "strip.pws") == """
      Joined 1 scan of a pipe 60 mm around, from 0 to 20 mm along.
      Lengths are in mm and areas in mm2. Around runs clockwise from the top.

      Patches thinner than 8.00 mm: 0

      Areas that need another scan: 0

      Scope: 0 to 70 along, all the way around.
      In scope: 1200 confirmed, 3000 due, 0 tolerated.
      Jobs: 6
      Job  Along     Around    Length  Width   Due  Spacing  Patches
      J1   25 to 50  0 to 40       25     40  1000  5x5      none
      J2   50 to 70  0 to 40       20     40   800  10x5     none
      J3   25 to 50  40 to 60      25     20   500  5x6      none
      J4   50 to 70  40 to 60      20     20   400  10x6     none
      J5   20 to 25  0 to 40        5     40   200  10x5     none
      J6   20 to 25  40 to 60       5     20   100  10x6     none

      """
  })
}

test "a lowered spacing is the largest that fits, and needn't divide the job or the reach"
    with scenarios {
  with_scans([("sjø.pws", ring_with_a_pit())], () => {
    expect with_plan("--plan 25x20 --scope -23:0,0:15", "sjø.pws") == """
      Joined 1 scan of a pipe 120 mm around, from 0 to 30 mm along.
      Lengths are in mm and areas in mm2. Around runs clockwise from the top.

      Patches thinner than 8.00 mm: 1
      Patch  Thinnest  At      Along     Around    Length  Width  Area  Edge    Scans
      P1         5.12  10, 30  10 to 20  30 to 60      10     30   300  closed  sjø.pws

      Areas that need another scan: 0

      Scope: -23 to 0 along, 0 to 15 around.
      In scope: 0 confirmed, 345 due, 0 tolerated.
      Jobs: 1
      Job  Along     Around   Length  Width  Due  Spacing  Patches
      J1   -23 to 0  0 to 15      23     15  345  8x20     none

      """
  })
}

test "a plan that's refused says why, prints no report and changes no file" with scenarios {
  (options, reason) = each(
    ("--plan 1x1 --scope 0:999999999", "jobs"),
    ("--plan 50x40 --scope 0:90,10:61", "--scope"),
    ("--plan 50x40 --scope 90:0", "--scope"),
    ("--plan 50x0", "--plan"),
    ("--plan 50x40 --margin 0", "--margin"),
    ("--plan 50x40 --tolerate -1", "--tolerate"),
    ("--scope 0:90", "need --plan"),
    ("--margin 25", "need --plan"),
    ("--tolerate 0", "need --plan"),
    ("--plan 100x60 --pad 2.5", "--pad"),
    ("--plan 100x60 --pad -1", "--pad"),
    ("--pad 5", "--pad needs --plan"),
    ("--pad 0", "--pad needs --plan"),
  )

  with_scans([("ring.pws", screening([valid_at(1, 2, 1305)], thickness: 1280))], () => {
    write_file("earlier.csv", "{map_header}\nearlier")
    for map in ["map.csv", "earlier.csv"] {
      outcome = run_command("--thin-below 8 --map {map} {options} ring.pws")
      expect outcome.exit_code == 2 and outcome.stdout == "" and outcome.stderr.contains(reason)
    }

    expect read_file("map.csv") is none and read_file("earlier.csv") == "{map_header}\nearlier"
  })
}
