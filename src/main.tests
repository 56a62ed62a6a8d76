// These tests run the real main on a simulated machine.
import server/scenarios {
  CommandResult, check_all_or_nothing, check_concurrent, read_file, read_file_bytes, run_command,
  write_file,
}
import ./helpers { drawn, encode }

// Runs a test's commands on a machine with two scans, which overlap just past the top of the pipe.
fn with_tool(scene: fn()) {
  left = encode(drawn(["9439", "99x9"], around: 30))
  right = encode(drawn(["29", "x9"]))
  scenarios.run(main, autostart: false, files: [("left.pws", left), ("right.pws", right)], scene)
}

fn refusal(exit_code: Int, message: Str) -> CommandResult {
  CommandResult { exit_code, stderr: "mosaic: {message}\n" }
}

test "writes the combined map, and prints the report" with scenarios {
  with_tool(() => {
    expect run_command("--thin-below 5 --map map.csv left.pws right.pws") == CommandResult {
      stdout: """
        Joined 2 scans of a pipe 60 mm around, from 0 to 20 mm along.
        Lengths are in mm and areas in mm2. Around runs clockwise from the top.

        Patches thinner than 5.00 mm: 1
        Patch  Thinnest  At    Along    Around             Length  Width  Area  Edge  Scans
        P1         2.00  0, 0  0 to 10  40 over top to 10      10     30   300  open  left.pws, right.pws
        An open patch touches metal that wasn't measured, so it may be larger.

        Areas that need another scan: 2
        Rescan  Reason        Along     Around    Length  Width  Area  Scans
        R1      lost contact  10 to 20  50 to 60      10     10   100  left.pws
        R2      not scanned   0 to 20   20 to 30      20     10   200

        """,
    }

    expect read_file("map.csv") == """
      along_from_mm,along_to_mm,around_from_mm,around_to_mm,state,thickness_mm,scan,line,sample
      0,10,0,10,valid,2.00,right.pws,1,1
      0,10,10,20,valid,9.00,right.pws,1,2
      0,10,20,30,not_scanned,,,,
      0,10,30,40,valid,9.00,left.pws,1,1
      0,10,40,50,valid,4.00,left.pws,1,2
      0,10,50,60,valid,3.00,left.pws,1,3
      10,20,0,10,valid,9.00,left.pws,2,4
      10,20,10,20,valid,9.00,right.pws,2,2
      10,20,20,30,not_scanned,,,,
      10,20,30,40,valid,9.00,left.pws,2,1
      10,20,40,50,valid,9.00,left.pws,2,2
      10,20,50,60,no_coupling,,left.pws,2,3

      """
  })
}

test "one bad scan stops the run" with scenarios {
  with_tool(() => {
    write_file("cut.pws", encode(drawn(["99"]))[..24])
    write_file("other.pws", encode(drawn(["99"], circumference: 70)))
    expect run_command("--thin-below 5 --map map.csv left.pws cut.pws")
      == refusal(1, "cut.pws: it's cut short")
    expect run_command("--thin-below 5 --map map.csv left.pws other.pws")
      == refusal(1, "other.pws: its circumference is 70 mm, but that of left.pws is 60 mm")
    expect run_command("--thin-below 5 --map map.csv left.pws gone.pws")
      == refusal(2, "\"gone.pws\": no such file or folder")
    expect read_file("map.csv") is none
  })
}

test "a refused scan leaves an earlier map as it was, wherever it's named" with scenarios {
  with_tool(() => {
    expect run_command("--thin-below 5 --map map.csv right.pws").exit_code == 0
    earlier = read_file("map.csv") else panic("the first run wrote a map")

    var flipped = encode(drawn(["99"]))
    flipped[22] ^= 1
    write_file("flipped.pws", flipped)
    write_file("cut.pws", encode(drawn(["99"]))[..24])
    write_file("empty.pws", "")
    write_file("other.pws", encode(drawn(["99"], circumference: 70)))

    (bad, exit_code) =
      each(("flipped.pws", 1), ("cut.pws", 1), ("empty.pws", 1), ("other.pws", 1), ("gone.pws", 2))
    for scans in ["{bad} left.pws", "left.pws {bad} right.pws", "left.pws {bad}"] {
      outcome = run_command("--thin-below 5 --map map.csv {scans}")
      expect outcome.exit_code == exit_code and outcome.stdout == ""
      expect outcome.stderr.contains(bad)
      expect read_file("map.csv") == earlier
    }
  })
}

test "a run that succeeds replaces all of an earlier map" with scenarios {
  with_tool(() => {
    for arguments in ["map.csv left.pws right.pws", "map.csv right.pws", "fresh.csv right.pws"] {
      expect run_command("--thin-below 5 --map {arguments}").exit_code == 0
    }

    expect read_file("map.csv") is some(replaced) and read_file("fresh.csv") == replaced
  })
}

test "a scan is never overwritten, whether or not it's an input" with scenarios {
  with_tool(() => {
    original = read_file_bytes("left.pws")
    expect run_command("--thin-below 5 --map left.pws {each("left.pws", "right.pws")}")
      == refusal(2, "--map names a scan, which would be overwritten")
    expect read_file_bytes("left.pws") == original
  })
}

test "a map that can't be saved is an error" with scenarios {
  with_tool(() => {
    expect run_command("--thin-below 5 --map gone/map.csv left.pws")
      == refusal(3, "couldn't save the map: \"gone/map.csv\": no such file or folder")
  })
}

test "whatever fails, the map is the old one or the new one" with scenarios {
  with_tool(() => {
    write_file("map.csv", "an earlier map")
    check_all_or_nothing("--thin-below 5 --map map.csv left.pws right.pws")
  })
}

test "two runs at once leave one run's map" with scenarios {
  with_tool(
    () => check_concurrent(
      "--thin-below 5 --map map.csv left.pws",
      "--thin-below 5 --map map.csv right.pws",
    )
  )
}

test "the limit has to be given, as a positive number with at most two decimals" with scenarios {
  with_tool(() => {
    limit = each("", "--thin-below 0", "--thin-below -1", "--thin-below 4.995", "--thin-below x")
    outcome = run_command("{limit} --map map.csv left.pws")
    expect outcome.exit_code == 2 and outcome.stderr.contains("--thin-below")
    expect read_file("map.csv") is none
  })
}
