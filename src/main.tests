// These tests run the real main on a simulated machine.
import server/scenarios {
  CommandResult, check_all_or_nothing, check_concurrent, read_file, read_file_bytes, run_command,
}
import sim
import tasks
import ./chart { Chart }
import ./plain
import ./samples { Recipe }
import ./splitter
import ./tool {
  Route, file_names, files_after, for_each_operation, long_stars, remove_files, stars, with_tool,
}

test "split saves the passes, with the backing that was asked for" with scenarios {
  with_tool(() => {
    summary = CommandResult { stderr: "5 x 2 stitches, 4 passes, 2 empty moves\n" }
    expect run_command("split stars -o a") == summary
    expect run_command("split - -o b --backing checks", input: stars) == summary
    expect read_file_bytes("a") == splitter.passes_of(chart.parse(stars), :birdseye)
    expect read_file_bytes("b") == splitter.passes_of(chart.parse(stars), :checks)
  })
}

test "a chart whose rows end in different ways is split the same" with scenarios {
  with_tool(() => {
    expect run_command("split - -o a", input: stars.replace(".x.x.", ".x.x. \t\r")).exit_code == 0
    expect read_file_bytes("a") == splitter.passes_of(chart.parse(stars), :birdseye)
  })
}

test "a chart that's wrong or missing is reported" with scenarios {
  with_tool(() => {
    expect run_command("split bad -o a") == CommandResult {
      exit_code: 1,
      stderr: "knitpass: bad: line 2: no yarn has the symbol in column 1\n",
    }

    expect run_command("split x -o a")
      == CommandResult { exit_code: 2, stderr: "knitpass: \"x\": no such file or folder\n" }
  })
}

test "replay prints the chart, or its backing" with scenarios {
  with_tool(() => {
    expect run_command("split stars -o a").exit_code == 0
    expect run_command("replay a") == CommandResult { stdout: stars }
    expect run_command("replay a --back").stdout.ends_with("chart\nx.x.x\n.x.x.\n")
    expect run_command("replay stars")
      == CommandResult { exit_code: 1, stderr: "knitpass: stars: byte 0: this isn't a pass file\n" }
  })
}

test "list prints the moves" with scenarios {
  with_tool(() => {
    expect run_command("split stars -o a").exit_code == 0
    expect run_command("list a").stdout.ends_with("row 2\n  < . fbfbf\n  > empty\n  < x bfbfb\n")
    expect run_command("list -", input: "KNITPASS")
      == CommandResult { exit_code: 1, stderr: "knitpass: -: byte 8: the file is cut short\n" }
  })
}

test "a neck is split, listed and replayed, with no strand across it" with scenarios {
  with_tool(() => {
    rows = "chart\n.ox.rr.\n.xo.rx.\n.oxoxo.\nooxoxoo\n"
    scenarios.write_file("neck", "yarn o #f4efe2\ngap .\nyarn x #24467a\nyarn r #c23b32\n{rows}")
    expect run_command("split neck --out a --preview a.png")
      == CommandResult { stderr: "7 x 4 stitches, 10 passes, 0 empty moves\n" }

    legend = "yarn o #f4efe2 left\nyarn x #24467a right\nyarn r #c23b32 left\ngap .\n"
    expect run_command("replay a") == CommandResult { stdout: legend + rows }
    expect run_command("replay a --back")
      == CommandResult { stdout: "{legend}chart\n.ox.rr.\n.xo.xr.\n.oxoxo.\noxoxoxo\n" }
    expect run_command("list a").stdout == legend + """
      row 1
        set +++++++
        > o BfbfbfB
        < x .bfbfb.
      row 2
        set -.....-
        > x ..B.B..
        < o .B.B.B.
      row 3
        set ...-...
        > o ..B....
        < x .B..bf.
        > r ....fb.
      row 4
        < o .B.....
        > x ..B....
        < r ....BB.

      """
  })
}

test "a sleeve widens, and its checks don't shift" with scenarios {
  with_tool(() => {
    sleeve = "gap -\nyarn a #ffffff\nyarn b #000000 left\nchart\nabbaab\n-aa-b-\n-abab-\n--ab--\n"
    input = each(sleeve, sleeve.replace("-aa-b-", "-aa-b-  "))
    expect run_command("split - --out a --backing checks", input: input)
      == CommandResult { stderr: "6 x 4 stitches, 8 passes, 4 empty moves\n" }
    expect run_command("list a").stdout == """
      yarn a #ffffff left
      yarn b #000000 left
      gap -
      row 1
        set ..++..
        > a ..f...
        < empty
        > b ..bB..
      row 2
        set .+..+.
        < a .B.fb.
        > empty
        < b ..Bbf.
      row 3
        set ...-..
        > a .BB...
        < empty
        > b ....B.
      row 4
        set +..+.+
        < a f.bBf.
        > empty
        < b bBf.bB

      """
  })
}

test "a gap line is replayed even if it's unused" with scenarios {
  with_tool(() => {
    unused = stars.replace("chart", "gap -\nchart")
    expect run_command("split - -o a", input: unused).exit_code == 0
    expect run_command("replay a") == CommandResult { stdout: unused }
  })
}

test "an outline that can't be knitted is reported, and nothing is saved" with scenarios {
  with_tool(() => {
    (rows, message) = each(
      ("aaa\n...\naaa\n", "line 5: the row has only gaps"),
      (
        "aa.aa\naaa..\naaaaa\n",
        "line 4: the section that starts in column 4 has no stitch beneath it",
      ),
    )

    expect run_command("split - -o a -p a.png", input: "yarn a #ffffff\ngap .\nchart\n{rows}")
      == CommandResult { exit_code: 1, stderr: "knitpass: -: {message}\n" }
    expect read_file_bytes("a") is none and read_file_bytes("a.png") is none
  })
}

test "a motif is repeated, and its backing runs on over the joins" with scenarios {
  with_tool(() => {
    yarns = "yarn o #f4efe2\nyarn x #24467a\nyarn r #c23b32\n"
    scenarios.write_file("motif", "{yarns}chart\nooo\noxr\nxxo\n")
    expect run_command("split motif --out a --preview a.png --repeat 3x2")
      == CommandResult { stderr: "9 x 6 stitches, 12 passes, 2 empty moves\n" }

    top = "yarn o #f4efe2 left\nyarn x #24467a right\nyarn r #c23b32 left\nchart\n"
    expect run_command("replay a")
      == CommandResult { stdout: top + "ooooooooo\noxroxroxr\nxxoxxoxxo\n".repeat(2) }
    expect run_command("replay a --back").stdout
      == "{top}ooooooooo\nxroxroxro\nxoxoxoxox\nooooooooo\nxroxroxro\noxoxoxoxo\n"
  })
}

test "stitches that meet at a join are in one section" with scenarios {
  with_tool(() => {
    edge = "yarn a #ffffff\nyarn b #000000\ngap .\nchart\nb.a\naab\n"
    expect run_command("split - --out a --repeat 2x1 --backing checks", input: edge)
      == CommandResult { stderr: "6 x 2 stitches, 4 passes, 0 empty moves\n" }
    expect run_command("list a").stdout == """
      yarn a #ffffff left
      yarn b #000000 right
      gap .
      row 1
        set ++++++
        > a BB.fBb
        < b ..Bb.f
      row 2
        set .-..-.
        > b B.bB..
        < a ..f..B

      """
  })
}

type Few = Int where 1 <= it <= 3

test "a repeat gives the passes, summary and preview of the pasted chart, or both are refused" (
  recipe: Recipe,
  is_shaped: Bool,
  across: Few,
  up: Few,
  pattern: Backing,
) with scenarios {
  set_time_limit(120s)
  small = Recipe { ..recipe, width: 1 + recipe.width % 12, yarn_count: 1 + recipe.yarn_count % 5 }
  motif = if is_shaped { small.shaped() } else { small.chart() }
  with_tool(() => {
    pasted = plain.paste(motif, across, up)
    options = "--backing {pattern.name}"
    by_hand = run_command("split - -o a -p a.png {options}", input: pasted.utf8_lossy())
    scenarios.write_file("motif", motif.to_text().replace("\n", " \r\n"))
    repeated = run_command("split motif -o b -p b.png {options} --repeat {across}x{up}")

    expect repeated.exit_code == by_hand.exit_code
    expect read_file_bytes("b") == read_file_bytes("a")
    expect read_file_bytes("b.png") == read_file_bytes("a.png")
    if by_hand.exit_code == 0 {
      expect repeated == by_hand and run_command("replay b").stdout.bytes == pasted
    }
  })
}

test "the help has --repeat, and a bad one saves nothing" with scenarios {
  with_tool(() => {
    expect run_command("split --help").stdout.contains("--repeat AxU")
    result = run_command("split stars -o a -p a.png --repeat {each("0x2", "3X2", "-1x2", "")}")
    expect result.exit_code == 2 and result.stdout == "" and result.stderr.contains("--repeat")
    expect read_file_bytes("a") is none and read_file_bytes("a.png") is none
  })
}

test "a motif's own mistake is reported as it is without --repeat, at any size" with scenarios {
  with_tool(() => {
    (rest, message) = each(
      ("chart\naba\nab?\nbab\n", "line 5: no yarn has the symbol in column 3"),
      ("chart\naba\nab\n", "line 5: the row is 2 wide, but the top row is 3 wide"),
      // The next copy would hold this one up.
      (
        "gap .\nchart\na.a\na..\n",
        "line 5: the section that starts in column 3 has no stitch beneath it",
      ),
    )

    command = "split - -o a {each("", "--repeat 4x3", "--repeat 10000x10000")}"
    expect run_command(command, input: "yarn a #ffffff\nyarn b #000000\n{rest}")
      == CommandResult { exit_code: 1, stderr: "knitpass: -: {message}\n" }
    expect read_file_bytes("a") is none
  })
}

test "a piece that's too large saves nothing, even if a join is on air too" with scenarios {
  with_tool(() => {
    (rest, height) = each(("chart\nab\n", 5001), ("gap .\nchart\na.\nab\n.b\n", 15_003))
    motif = "yarn a #ffffff\nyarn b #000000\n{rest}"
    expect run_command("split - -o a -p a.png --repeat 10000x5001", input: motif) == CommandResult {
      exit_code: 2,
      stderr: "knitpass: the piece is too large: 20000 x {height} is over 100,000,000 stitches\n",
    }

    expect read_file_bytes("a") is none and read_file_bytes("a.png") is none
  })
}

test "a section on air at a join is reported where it was written" with scenarios {
  with_tool(() => {
    motif = "# A hook\n\nyarn a #ffffff\ngap .\nchart\na..\naaa\na.a{each("", "\n", " \n\n")}"
    input = motif.replace("\n", each("\n", "\r\n"))
    expect run_command("split - -o a -p a.png --repeat 3x2", input: input) == CommandResult {
      exit_code: 1,
      stderr: "knitpass: -: line 8: the section that starts in column 3 has no stitch beneath it "
        + "when the chart is repeated up, so that this row stands on the top row\n",
    }

    expect read_file_bytes("a") is none and read_file_bytes("a.png") is none
    expect run_command("split - -o a --repeat 3x1", input: input).exit_code == 0
  })
}

const cuff = "\u{feff}# A cuff\r\nyarn o #F4EFE2\r\nyarn u #00ff00\r\nyarn x #24467a\r\n\r\n"
  + "chart\r\noooo  \r\nxoox\r\noxxo\r\n\r\n"

test "a chart from Windows is split, and a yarn that it never uses makes no pass" with scenarios {
  with_tool(() => {
    scenarios.write_file("cuff.chart", cuff)
    expect run_command("split cuff.chart --out cuff.passes --backing stripes")
      == CommandResult { stderr: "4 x 3 stitches, 5 passes, 2 empty moves\n" }
    expect run_command("list cuff.passes") == CommandResult {
      stdout: """
        yarn o #f4efe2 left
        yarn u #00ff00 right
        yarn x #24467a left
        row 1
          > o B.bf
          < empty
          > x .Bfb
        row 2
          < o bfB.
          > empty
          < x fb.B
        row 3
          > o BBBB

        """,
    }
  })
}

const hook = "yarn a #ffffff\ngap .\nchart\na..\naaa\na.a\n"

test "a command that fails saves nothing, and leaves the chart as it was" with scenarios {
  with_tool(() => {
    (command, exit_code, message) = each(
      ("split cuff.chart --out ./cuff.chart", 2, "--out is the chart itself"),
      ("replay cuff.chart", 1, "cuff.chart: byte 0: this isn't a pass file"),
      (
        "split hook.chart --out missing/hook.passes --preview hook.png",
        3,
        "\"missing/hook.passes\": no such file or folder",
      ),
      // The chart's fault is reported before any trouble with the output.
      (
        "split hook.chart --out missing/hook.passes --repeat 2x2",
        1,
        "hook.chart: line 6: the section that starts in column 3 has no stitch beneath it when the chart is repeated up, so that this row stands on the top row",
      ),
    )

    scenarios.write_file("cuff.chart", cuff)
    scenarios.write_file("hook.chart", hook)
    names = file_names()
    expect run_command(command) == CommandResult { exit_code, stderr: "knitpass: {message}\n" }
    expect file_names() == names
    expect read_file("cuff.chart") == cuff and read_file("hook.chart") == hook
  })
}

test "a motif that can't be repeated up is repeated across, with leading zeros" with scenarios {
  with_tool(() => {
    scenarios.write_file("hook.chart", hook)
    expect run_command("split hook.chart --out hook.passes --repeat 02x01")
      == CommandResult { stderr: "6 x 3 stitches, 3 passes, 0 empty moves\n" }
    expect run_command("list hook.passes") == CommandResult {
      stdout: """
        yarn a #ffffff left
        gap .
        row 1
          set +.++.+
          > a B.BB.B
        row 2
          set .+..+.
          < a BBBBBB
        row 3
          set .--.--
          > a B..B..

        """,
    }
  })
}
