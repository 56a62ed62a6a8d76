// These tests run the real main on a simulated machine.
import server/scenarios { CommandResult, run_command, write_file }
import ./helpers { drawn, encode }

// Runs a test's commands on a machine with two scans, which overlap just past the top of the pipe.
fn with_tool(scene: fn()) {
  left = encode(drawn(["9439", "99x9"], around: 30))
  right = encode(drawn(["29", "x9"]))
  scenarios.run(main, autostart: false, files: [("left.pws", left), ("right.pws", right)], scene)
}

fn refusal(exit_code: Int, message: Str) -> CommandResult {
  CommandResult { exit_code, stderr: "mosaic: {message}\n" }
}

test "reads the scans" with scenarios {
  with_tool(() => {
    expect run_command("left.pws right.pws") == CommandResult { stdout: "2 scans\n" }
  })
}

test "one bad scan stops the run" with scenarios {
  with_tool(() => {
    write_file("cut.pws", encode(drawn(["99"]))[..24])
    write_file("other.pws", encode(drawn(["99"], circumference: 70)))
    expect run_command("left.pws cut.pws") == refusal(1, "cut.pws: it's cut short")
    expect run_command("left.pws other.pws")
      == refusal(1, "other.pws: its circumference is 70 mm, but that of left.pws is 60 mm")
    expect run_command("left.pws gone.pws") == refusal(2, "\"gone.pws\": no such file or folder")
  })
}
