// The three commands, on a simulated machine. Other subjects have files of their own, which also
// use tool.tests.
import server/scenarios { CommandResult, read_file, read_file_bytes, run_command }
import ./samples
import ./splitter
import ./tool { file_names, stars, with_tool }

test "split saves the passes, with the backing that was asked for" with scenarios {
  with_tool(() => {
    summary = CommandResult { stderr: "5 x 2 stitches, 4 passes, 2 empty moves\n" }
    expect run_command("split stars -o a") == summary
    expect run_command("split - -o b --backing checks", input: stars) == summary
    expect read_file_bytes("a") == splitter.passes_of(chart.parse(stars), :birdseye)
    expect read_file_bytes("b") == splitter.passes_of(chart.parse(stars), :checks)
  })
}

test "a chart whose rows end in different ways is split the same" with scenarios {
  with_tool(() => {
    expect run_command("split - -o a", input: stars.replace(".x.x.", ".x.x. \t\r")).exit_code == 0
    expect read_file_bytes("a") == splitter.passes_of(chart.parse(stars), :birdseye)
  })
}

test "a chart that's wrong or missing is reported" with scenarios {
  with_tool(() => {
    expect run_command("split bad -o a") == CommandResult {
      exit_code: 1,
      stderr: "knitpass: bad: line 2: no yarn has the symbol in column 1\n",
    }

    expect run_command("split x -o a")
      == CommandResult { exit_code: 2, stderr: "knitpass: \"x\": no such file or folder\n" }
  })
}

test "replay prints the chart, or its backing" with scenarios {
  with_tool(() => {
    expect run_command("split stars -o a").exit_code == 0
    expect run_command("replay a") == CommandResult { stdout: stars }
    expect run_command("replay a --back").stdout.ends_with("chart\nx.x.x\n.x.x.\n")
    expect run_command("replay stars")
      == CommandResult { exit_code: 1, stderr: "knitpass: stars: byte 0: this isn't a pass file\n" }
  })
}

test "list prints the moves" with scenarios {
  with_tool(() => {
    expect run_command("split stars -o a").exit_code == 0
    expect run_command("list a").stdout.ends_with("row 2\n  < . fbfbf\n  > empty\n  < x bfbfb\n")
    expect run_command("list -", input: "KNITPASS")
      == CommandResult { exit_code: 1, stderr: "knitpass: -: byte 8: the file is cut short\n" }
  })
}

const cuff = "\u{feff}# A cuff\r\nyarn o #F4EFE2\r\nyarn u #00ff00\r\nyarn x #24467a\r\n\r\n"
  + "chart\r\noooo  \r\nxoox\r\noxxo\r\n\r\n"

test "a chart from Windows is split, and a yarn that it never uses makes no pass" with scenarios {
  with_tool(() => {
    scenarios.write_file("cuff.chart", cuff)
    expect run_command("split cuff.chart --out cuff.passes --backing stripes")
      == CommandResult { stderr: "4 x 3 stitches, 5 passes, 2 empty moves\n" }
    expect run_command("list cuff.passes") == CommandResult {
      stdout: """
        yarn o #f4efe2 left
        yarn u #00ff00 right
        yarn x #24467a left
        row 1
          > o B.bf
          < empty
          > x .Bfb
        row 2
          < o bfB.
          > empty
          < x fb.B
        row 3
          > o BBBB

        """,
    }
  })
}

test "a command that fails saves nothing, and leaves the chart as it was" with scenarios {
  with_tool(() => {
    (command, exit_code, message) = each(
      ("split cuff.chart --out ./cuff.chart", 2, "--out is the chart itself"),
      ("replay cuff.chart", 1, "cuff.chart: byte 0: this isn't a pass file"),
      (
        "split hook.chart --out missing/hook.passes --preview hook.png",
        3,
        "\"missing/hook.passes\": no such file or folder",
      ),
      // The chart's fault is reported before any trouble with the output.
      (
        "split hook.chart --out missing/hook.passes --repeat 2x2",
        1,
        "hook.chart: line 6: the section that starts in column 3 has no stitch beneath it when the chart is repeated up, so that this row stands on the top row",
      ),
    )

    scenarios.write_file("cuff.chart", cuff)
    scenarios.write_file("hook.chart", samples.hook)
    names = file_names()
    expect run_command(command) == CommandResult { exit_code, stderr: "knitpass: {message}\n" }
    expect file_names() == names
    expect read_file("cuff.chart") == cuff and read_file("hook.chart") == samples.hook
  })
}
