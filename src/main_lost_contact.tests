// Which readings clear lost contact, and how the map and the report show what's left of it.
import server/scenarios { write_file }
import ./helpers { Odd, encode, lost_at, valid_at, wall_scan }
import ./main { map_has, rows_for, screening, with_scans }
import ./scan { Length, Scan, Spacing }

// A steep pit, read at 10 by 10 mm. Its side is 5.00, and its middle at 40, 30 gives no echo.
// That's under the screening's line 2, sample 2.
pub fn pit(side: Odd = valid_at(2, 2, 500), middle: Odd = lost_at(2, 3)) -> Scan {
  wall_scan(lines: 3, samples: 4, along: 30, around: 10, thickness: 1270, except: [side, middle])
}

// One more reading, which begins at the pit's middle.
pub fn again(along: Length, around: Length) -> Scan {
  wall_scan(
    lines: 1,
    samples: 1,
    along: 40,
    around: 30,
    spacing: Spacing { along, around },
    thickness: 1200,
  )
}

pub fn with_pit(coarse: Scan, scene: fn()) {
  with_scans([("coarse.pws", coarse), ("fine.pws", pit())], scene)
}

pub const open_pit = "P1|5.00|40, 20|40 to 50|20 to 30|10|10|100|open|fine.pws"

pub const lost_middle = "lost contact|40 to 50|30 to 40|10|10|100|fine.pws"

test "a coarse reading doesn't clear finer lost contact" with scenarios {
  with_pit(screening(), () => {
    expect rows_for(each("coarse.pws fine.pws", "fine.pws coarse.pws"))
      == [open_pit, "R1|{lost_middle}"]
    expect map_has("40,50,30,40,unconfirmed,12.70,coarse.pws,2,2")
  })
}

test "a reading clears lost contact if its size is no larger, whatever its shape" with scenarios {
  with_pit(screening(), () => {
    names = each("coarse.pws fine.pws again.pws", "again.pws fine.pws coarse.pws")
    write_file("again.pws", encode(again(10, 10)))
    expect rows_for(names) == ["P1|5.00|40, 20|40 to 50|20 to 30|10|10|100|closed|fine.pws"]
    expect map_has("40,50,30,40,valid,12.00,again.pws,1,1")

    write_file("again.pws", encode(again(5, 20)))
    expect rows_for(names) == [open_pit, "R1|lost contact|45 to 50|30 to 40|5|10|50|fine.pws"]

    write_file("again.pws", encode(again(10, 11)))
    expect rows_for(names) == [open_pit, "R1|{lost_middle}"]
    expect map_has("40,50,30,40,unconfirmed,12.00,again.pws,1,1")
  })
}

test "an unconfirmed place that's thin stays in its patch, and opens it" with scenarios {
  with_pit(screening([valid_at(2, 2, 700)]), () => {
    expect rows_for("coarse.pws fine.pws") == [
      "P1|5.00|40, 20|30 to 60|20 to 60|30|40|1000|open|coarse.pws, fine.pws",
      "R1|{lost_middle}",
    ]
    expect map_has("40,50,30,40,unconfirmed,7.00,coarse.pws,2,2")
  })
}

test "of several lost readings, the smallest is named" with scenarios {
  with_pit(screening([lost_at(2, 2, :probe_lifted)]), () => {
    expect rows_for("coarse.pws fine.pws")
      == [open_pit, "R1|lost contact|30 to 60|50 to 60|30|10|300|coarse.pws", "R2|{lost_middle}"]
    expect map_has("40,50,30,40,no_echo,,fine.pws,2,3")
  })
}
