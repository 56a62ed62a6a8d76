// How --pad grows a plan's jobs, and where it stops.
import server/scenarios
import ./helpers { valid_at, wall_scan }
import ./main { with_scans }
import ./main_plan { plan_lines, ring_with_two_patches, with_a_gap, with_plan }
import ./scan { Spacing }

const before_the_gaps_job = """
  Joined 2 scans of a pipe 120 mm around, from 0 to 90 mm along.
  Lengths are in mm and areas in mm2. Around runs clockwise from the top.

  Patches thinner than 8.00 mm: 0

  Areas that need another scan: 1
  Rescan  Reason       Along    Around       Length  Width  Area  Scans
  R1      not scanned  0 to 90  all the way      90    120  7600

  Scope: 0 to 90 along, 40 to 80 around.
  In scope: 3200 confirmed, 400 due, 0 tolerated.
  Jobs: 1

  """

test "a pad grows a job on all four sides" with scenarios {
  with_a_gap(() => {
    expect with_plan("--plan 100x60 --scope 0:90,40:80 --pad 5", "a.pws b.pws")
      == before_the_gaps_job + """
        Job  Along     Around    Length  Width  Due  Spacing  Patches
        J1   35 to 55  35 to 85      20     50  400  20x10    none

        """
  })
}

test "a job whose sides would pass each other goes all the way" with scenarios {
  with_a_gap(() => {
    expect with_plan("--plan 100x150 --scope 0:90,40:80 --pad 41", "a.pws b.pws")
      == before_the_gaps_job + """
        Job  Along     Around       Length  Width  Due  Spacing  Patches
        J1   -1 to 91  all the way      92    120  400  20x10    none

        """
  })
}

test "a pad of 0 is the same as none" with scenarios {
  with_a_gap(() => {
    expect with_plan("--plan 100x60 --scope 0:90,40:80 {each("--pad 0", "")}", "a.pws b.pws")
      == before_the_gaps_job + """
        Job  Along     Around    Length  Width  Due  Spacing  Patches
        J1   40 to 50  40 to 80      10     40  400  20x10    none

        """
  })
}

test "a padded job keeps its patches, and may cross the top and the map's end" with scenarios {
  with_scans([("ring.pws", ring_with_two_patches())], () => {
    expect with_plan("--plan 100x40 --scope 0:40,40:20 --margin 5 --pad 3", "ring.pws") == """
      Joined 1 scan of a pipe 60 mm around, from 0 to 40 mm along.
      Lengths are in mm and areas in mm2. Around runs clockwise from the top.

      Patches thinner than 8.00 mm: 2
      Patch  Thinnest  At      Along     Around             Length  Width  Area  Edge    Scans
      P1         2.56  10, 20  10 to 20  20 to 30               10     10   100  closed  ring.pws
      P2         5.12  30, 0   30 to 40  50 over top to 10      10     20   200  open    ring.pws
      An open patch touches metal that wasn't measured, so it may be larger.

      Areas that need another scan: 0

      Scope: 0 to 40 along, 40 over top to 20 around.
      In scope: 1600 confirmed, 0 due, 0 tolerated.
      Jobs: 1
      Job  Along     Around             Length  Width  Due  Spacing  Patches
      J1   37 to 48  42 over top to 18      11     36  150  10x10    P2

      """
  })
}

test "a pad may cross a block's edge, and the jobs keep their order" with scenarios {
  first =
    wall_scan(lines: 2, samples: 4, around: 20, circumference: 120, except: [valid_at(1, 2, 1296)])
  second =
    wall_scan(lines: 2, samples: 4, around: 80, circumference: 120, except: [valid_at(1, 2, 1299)])
  with_scans([("c.pws", first), ("d.pws", second)], () => {
    expect with_plan("--plan 60x60 --pad 4", "c.pws d.pws") == """
      Joined 2 scans of a pipe 120 mm around, from 0 to 20 mm along.
      Lengths are in mm and areas in mm2. Around runs clockwise from the top.

      Patches thinner than 8.00 mm: 0

      Areas that need another scan: 2
      Rescan  Reason       Along    Around    Length  Width  Area  Scans
      R1      not scanned  0 to 20  0 to 20       20     20   400
      R2      not scanned  0 to 20  60 to 80      20     20   400

      Scope: 0 to 20 along, all the way around.
      In scope: 1600 confirmed, 800 due, 0 tolerated.
      Jobs: 2
      Job  Along     Around              Length  Width  Due  Spacing  Patches
      J1   -4 to 24  116 over top to 24      28     28  400  10x10    none
      J2   -4 to 24  56 to 84                28     28  400  10x10    none

      """
  })
}

test "pads may overlap on metal that isn't due" with scenarios {
  with_a_gap(() => {
    expect plan_lines("--plan 80x100 --scope 0:100,40:80 --pad 25", "a.pws b.pws")[4..] == [
      "J1|15 to 75|15 to 105|60|90|400|20x10|none",
      "J2|65 to 125|15 to 105|60|90|400|20x10|none",
    ]
  })
}

test "a pad stops at the scanner's reach, and at another job's due metal" with scenarios {
  with_a_gap(() => {
    expect plan_lines("--plan 50x44 --scope 0:110,40:80 --pad 5", "a.pws b.pws")[4..] == [
      "J1|35 to 55|40 to 80|20|40|400|20x10|none",
      "J2|85 to 100|40 to 80|15|40|400|20x10|none",
      "J3|100 to 115|40 to 80|15|40|400|20x10|none",
    ]
  })
}

test "a pad stops at as many whole readings as fit the reach" with scenarios {
  with_a_gap(() => {
    expect with_plan("--plan 30x55 --scope 0:90,40:80 --pad 10", "a.pws b.pws")
      == before_the_gaps_job + """
        Job  Along     Around    Length  Width  Due  Spacing  Patches
        J1   35 to 55  35 to 85      20     50  400  20x10    none

        """
  })
}

test "a pad's odd millimeter goes clockwise, and jobs that meet have no pad between"
    with scenarios {
  strip = wall_scan(
    lines: 1,
    samples: 40,
    around: 40,
    spacing: Spacing { along: 10, around: 1 },
    circumference: 120,
    except: [valid_at(1, 2, 1313)],
  )
  with_scans([("strip.pws", strip)], () => {
    expect with_plan("--plan 30x43 --scope 0:45,40:80 --pad 5", "strip.pws") == """
      Joined 1 scan of a pipe 120 mm around, from 0 to 10 mm along.
      Lengths are in mm and areas in mm2. Around runs clockwise from the top.

      Patches thinner than 8.00 mm: 0

      Areas that need another scan: 1
      Rescan  Reason       Along    Around             Length  Width  Area  Scans
      R1      not scanned  0 to 10  80 over top to 40      10     80   800

      Scope: 0 to 45 along, 40 to 80 around.
      In scope: 400 confirmed, 1400 due, 0 tolerated.
      Jobs: 2
      Job  Along     Around    Length  Width  Due  Spacing  Patches
      J1   5 to 30   39 to 82      25     43  800  10x1     none
      J2   30 to 50  39 to 82      20     43  600  10x1     none

      """
  })
}
