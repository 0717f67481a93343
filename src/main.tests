// These tests run the real main on a simulated machine.
import server/scenarios { CommandResult, run_command }

const stars = "yarn . #ffffff left\nyarn x #1d3557 left\nchart\n.x.x.\nxx...\n"

fn with_tool(scene: fn()) {
  scenarios.run(main, autostart: false, files: [("stars", stars), ("bad", "chart\nx\n")], scene)
}

test "split reads a chart" with scenarios {
  with_tool(() => {
    expect run_command("split stars") == CommandResult { stdout: "5 x 2 stitches\n" }
  })
}

test "a chart that's wrong or missing is reported" with scenarios {
  with_tool(() => {
    expect run_command("split bad") == CommandResult {
      exit_code: 1,
      stderr: "knitpass: bad: line 2: no yarn has the symbol in column 1\n",
    }

    expect run_command("split x")
      == CommandResult { exit_code: 2, stderr: "knitpass: \"x\": no such file or folder\n" }
  })
}
