// What --map may replace, and what a save leaves when it goes wrong.
import server/scenarios {
  CommandResult, check_all_or_nothing, check_concurrent, read_file, read_file_bytes, run_command,
  write_file,
}
import ./helpers { drawn, encode, valid_at }
import ./main { map_has, map_header, refusal, rows_for, screening, with_left_and_right, with_scans }
import ./main_lost_contact { pit }

const not_a_map = "--map names a file that isn't an earlier map, and would be overwritten"

test "a run that succeeds replaces all of an earlier map" with scenarios {
  with_left_and_right(() => {
    for arguments in ["map.csv left.pws right.pws", "map.csv right.pws", "fresh.csv right.pws"] {
      expect run_command("--thin-below 5 --map {arguments}").exit_code == 0
    }

    expect read_file("map.csv") is some(replaced) and read_file("fresh.csv") == replaced
  })
}

test "an earlier map is replaced, and so is an empty file" with scenarios {
  echoing = pit(side: valid_at(2, 2, 512), middle: valid_at(2, 3, 1280))
  with_scans([("coarse.pws", screening()), ("fine.pws", echoing)], () => {
    write_file(
      "map.csv",
      """
        along_from_mm,along_to_mm,around_from_mm,around_to_mm,state,thickness_mm,scan,line,sample
        0,30,0,60,not_scanned,,,,

        """,
    )
    expect rows_for("coarse.pws fine.pws")
      == ["P1|5.12|40, 20|40 to 50|20 to 30|10|10|100|closed|fine.pws"]
    expect map_has("40,50,20,30,valid,5.12,fine.pws,2,2")
      and not map_has("0,30,0,60,not_scanned,,,,")

    write_file("map.csv", "")
    expect rows_for("coarse.pws").is_empty()
    expect map_has("0,30,0,30,valid,12.70,coarse.pws,1,1")
  })
}

test "a map with Windows line endings is replaced" with scenarios {
  with_scans([("coarse.pws", screening([valid_at(3, 2, 1288)], thickness: 1280))], () => {
    write_file("map.csv", "{map_header}\r\n0,30,0,60,not_scanned,,,,\r\n")
    expect run_command("--thin-below 8 --map map.csv coarse.pws") == CommandResult {
      stdout: """
        Joined 1 scan of a pipe 60 mm around, from 0 to 90 mm along.
        Lengths are in mm and areas in mm2. Around runs clockwise from the top.

        Patches thinner than 8.00 mm: 0

        Areas that need another scan: 0

        """,
    }

    expect run_command("--thin-below 8 --map fresh.csv coarse.pws").exit_code == 0
    expect read_file("map.csv") is some(replaced) and read_file("fresh.csv") == replaced
  })
}

test "a scan is never overwritten, whether or not it's an input" with scenarios {
  with_left_and_right(() => {
    original = read_file_bytes("left.pws")
    expect run_command("--thin-below 5 --map left.pws {each("left.pws", "right.pws")}")
      == refusal(2, "--map names a scan, which would be overwritten")
    expect read_file_bytes("left.pws") == original
  })
}

test "a scan that's damaged at its start isn't overwritten, and nor are notes" with scenarios {
  with_left_and_right(() => {
    var damaged = encode(drawn(["99"]))
    damaged[3] = '2'
    write_file("damaged.pws", damaged)
    expect run_command("--thin-below 8 --map damaged.pws left.pws") == refusal(2, not_a_map)
    expect read_file_bytes("damaged.pws") == damaged

    write_file("notes.txt", "Datum is the weld.\n")
    expect run_command("--thin-below 8 --map notes.txt left.pws") == refusal(2, not_a_map)
    expect read_file("notes.txt") == "Datum is the weld.\n"
  })
}

test "a map with a column of remarks isn't overwritten" with scenarios {
  with_scans([("coarse.pws", screening([valid_at(3, 2, 1288)], thickness: 1280))], () => {
    remarked = "{map_header},remarks\n0,30,0,30,valid,12.80,coarse.pws,1,1,weld cap\n"
    write_file("map.csv", remarked)
    expect run_command("--thin-below 8 --map map.csv coarse.pws") == refusal(2, not_a_map)
    expect read_file("map.csv") == remarked
  })
}

fn expect_replaced_only_if_a_map(contents: [u8]) {
  (line, rest) = contents.cut('\n')
  first_line = if rest is none { line } else { line.strip_suffix("\r") else line }
  with_left_and_right(() => {
    write_file("out", contents)
    outcome = run_command("--thin-below 5 --map out left.pws")
    if contents.is_empty() or first_line == map_header.bytes {
      expect outcome.exit_code == 0 and read_file_bytes("out") != contents
    } else {
      expect outcome.exit_code == 2 and outcome.stdout == "" and read_file_bytes("out") == contents
    }
  })
}

// How much of a map's first line a drawn file has.
type Likeness = Int where 0 <= it <= 89

test "a file is replaced only if it's empty or its first line is the header" (
  before: List<u8>?,
  likeness: Likeness?,
  has_line_break: Bool,
  after: List<u8>,
) with scenarios {
  line = concat([before else [], map_header[..likeness else map_header.size]])
  expect_replaced_only_if_a_map(concat([line, if has_line_break { "\n" } else { "" }, after]))
}

test "the header counts only as a file's whole first line, however that begins and ends"
    with scenarios {
  (start, ending) =
    (each("", "\u{feff}", "\n"), each("", "\n", "\r\n", "\r", "\r\r\n", " \n", ",\n"))
  expect_replaced_only_if_a_map("{start}{map_header}{ending}{each("", "0,30\n")}")
}

test "a map that can't be saved is an error" with scenarios {
  with_left_and_right(() => {
    expect run_command("--thin-below 5 --map gone/map.csv left.pws")
      == refusal(3, "couldn't save the map: \"gone/map.csv\": no such file or folder")
  })
}

test "whatever fails, the map is the old one or the new one" with scenarios {
  with_left_and_right(() => {
    write_file("map.csv", "{map_header}\nand the rest of an earlier map")
    check_all_or_nothing("--thin-below 5 --map map.csv left.pws right.pws")
  })
}

test "two runs at once leave one run's map" with scenarios {
  with_left_and_right(
    () => check_concurrent(
      "--thin-below 5 --map map.csv left.pws",
      "--thin-below 5 --map map.csv right.pws",
    )
  )
}
