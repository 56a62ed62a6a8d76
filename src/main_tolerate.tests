// Which lost contact --tolerate leaves out of a plan.
import server/scenarios { write_file }
import ./helpers { Odd, drawn, encode, lost_at, valid_at, wall_scan }
import ./main { map_has, rows_for, screening, with_scans }
import ./main_lost_contact { again, lost_middle, open_pit, with_pit }
import ./main_plan { job_headings, plan_lines }
import ./scan { Scan }

fn tolerating(area: Int, names: Str) -> List<Text> {
  plan_lines("--plan 60x60 --margin 4 --tolerate {area}", names)
}

// The probe also lifted at the end of a fourth line, well away from the pit.
fn with_pit_and_lift(scene: fn()) {
  with_pit(screening([lost_at(4, 2, :probe_lifted)], lines: 4), scene)
}

const whole_scope = "0 to 120 along, all the way around."

const beside_the_pit = "J1|40 to 50|30 to 40|10|10|100|10x10|P1"

const pit_only: List<Text> = [
  whole_scope,
  "In scope: 6200 confirmed, 100 due, 900 tolerated.",
  "Jobs: 1",
  job_headings,
  beside_the_pit,
]

test "lost contact is tolerated up to a size, except near an open patch" with scenarios {
  with_pit_and_lift(() => {
    (names, lifted) = ("coarse.pws fine.pws", "J2|90 to 120|30 to 60|30|30|900|30x30|none")
    expect rows_for(names)
      == [open_pit, "R1|{lost_middle}", "R2|lost contact|90 to 120|30 to 60|30|30|900|coarse.pws"]
    expect tolerating(900, names) == pit_only
    expect tolerating(each(899, 99), names) == [
      whole_scope,
      "In scope: 6200 confirmed, 1000 due, 0 tolerated.",
      "Jobs: 2",
      job_headings,
      beside_the_pit,
      lifted,
    ]

    // This margin takes in the first 4 mm of R2.
    expect plan_lines("--plan 60x60 --margin 44 --tolerate 900", names)[1..] == [
      "In scope: 6200 confirmed, 220 due, 780 tolerated.",
      "Jobs: 3",
      job_headings,
      "J1|-4 to 0|all the way|4|60|240|10x10|P1",
      "J2|90 to 94|30 to 60|4|30|120|10x10|P1",
      "J3|40 to 50|30 to 40|10|10|100|10x10|P1",
    ]
  })
}

test "a job is done once a scan that's fine enough has closed its patch" with scenarios {
  with_pit_and_lift(() => {
    names = "coarse.pws fine.pws again.pws"
    write_file("again.pws", encode(again(10, 10)))
    expect rows_for(names)[0] == "P1|5.00|40, 20|40 to 50|20 to 30|10|10|100|closed|fine.pws"
    expect tolerating(900, names)
      == [whole_scope, "In scope: 6300 confirmed, 0 due, 900 tolerated.", "Jobs: 0"]

    write_file("again.pws", encode(again(10, 11)))
    expect tolerating(900, names) == pit_only
  })
}

// A wall of 12.70 that's 50 mm long.
fn short_wall(except: [Odd]) -> Scan {
  wall_scan(lines: 5, samples: 6, thickness: 1270, except: except)
}

// The wall gives no echo at line 3, sample 1, and has one other reading that differs.
fn with_a_speck(other: Odd, scene: fn()) {
  with_scans([("wall.pws", short_wall([lost_at(3, 1), other]))], scene)
}

fn one_job(areas: Str, job: Str) -> List<Text> {
  ["In scope: {areas}.", "Jobs: 1", job_headings, job]
}

const all_tolerated: List<Text> = ["In scope: 2900 confirmed, 0 due, 100 tolerated.", "Jobs: 0"]

test "lost contact that touches a nearly thin wall is due, even across the top" with scenarios {
  (rim, patches) = each((810, "none"), (899, "none"), (500, "P1"))
  with_a_speck(valid_at(2, 6, u16(rim)), () => {
    expect tolerating(100, "wall.pws")[1..] == one_job(
      "2900 confirmed, 100 due, 0 tolerated",
      "J1|20 to 30|0 to 10|10|10|100|10x10|{patches}",
    )
  })
}

test "lost contact by a nearly thin wall is due only in the scope, wherever that wall is"
    with scenarios {
  with_a_speck(valid_at(2, 6, 810), () => {
    expect plan_lines("--plan 60x60 --margin 4 --tolerate 100 --scope 25:50", "wall.pws")[1..]
      == one_job("1450 confirmed, 50 due, 0 tolerated", "J1|25 to 30|0 to 10|5|10|50|10x10|none")
  })
}

test "lost contact is tolerated unless it touches a wall under the limit plus 1 mm" with scenarios {
  with_a_speck(each(valid_at(2, 6, 900), valid_at(3, 3, 810)), () => {
    expect tolerating(100, "wall.pws")[1..] == all_tolerated
  })
}

test "lost contact that holds a nearly thin wall is due" with scenarios {
  spot = Scan {
    ..drawn(["99", "99"], along: 20, around: 20, spacing: 5),
    readings: List.filled(4, :lost(:no_echo)),
  }

  with_scans([("wall.pws", short_wall([valid_at(3, 3, 850)])), ("spot.pws", spot)], () => {
    expect tolerating(100, "wall.pws spot.pws")[1..]
      == one_job("2900 confirmed, 100 due, 0 tolerated", "J1|20 to 30|20 to 30|10|10|100|5x5|none")
    expect map_has("20,25,20,30,unconfirmed,8.50,wall.pws,3,3")

    write_file("wall.pws", encode(short_wall([valid_at(3, 3, 900)])))
    expect tolerating(100, "wall.pws spot.pws")[1..] == all_tolerated
  })
}
