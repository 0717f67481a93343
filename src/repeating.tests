// `split --repeat`, through the whole command.
import server/scenarios { CommandResult, read_file_bytes, run_command }
import ./backing { Backing }
import ./plain
import ./samples { Recipe }
import ./tool { with_tool }

test "a motif is repeated, and its backing runs on over the joins" with scenarios {
  with_tool(() => {
    yarns = "yarn o #f4efe2\nyarn x #24467a\nyarn r #c23b32\n"
    scenarios.write_file("motif", "{yarns}chart\nooo\noxr\nxxo\n")
    expect run_command("split motif --out a --preview a.png --repeat 3x2")
      == CommandResult { stderr: "9 x 6 stitches, 12 passes, 2 empty moves\n" }

    top = "yarn o #f4efe2 left\nyarn x #24467a right\nyarn r #c23b32 left\nchart\n"
    expect run_command("replay a")
      == CommandResult { stdout: top + "ooooooooo\noxroxroxr\nxxoxxoxxo\n".repeat(2) }
    expect run_command("replay a --back").stdout
      == "{top}ooooooooo\nxroxroxro\nxoxoxoxox\nooooooooo\nxroxroxro\noxoxoxoxo\n"
  })
}

test "stitches that meet at a join are in one section" with scenarios {
  with_tool(() => {
    edge = "yarn a #ffffff\nyarn b #000000\ngap .\nchart\nb.a\naab\n"
    expect run_command("split - --out a --repeat 2x1 --backing checks", input: edge)
      == CommandResult { stderr: "6 x 2 stitches, 4 passes, 0 empty moves\n" }
    expect run_command("list a").stdout == """
      yarn a #ffffff left
      yarn b #000000 right
      gap .
      row 1
        set ++++++
        > a BB.fBb
        < b ..Bb.f
      row 2
        set .-..-.
        > b B.bB..
        < a ..f..B

      """
  })
}

test "a motif that can't be repeated up is repeated across, with leading zeros" with scenarios {
  with_tool(() => {
    scenarios.write_file("hook.chart", samples.hook)
    expect run_command("split hook.chart --out hook.passes --repeat 02x01")
      == CommandResult { stderr: "6 x 3 stitches, 3 passes, 0 empty moves\n" }
    expect run_command("list hook.passes") == CommandResult {
      stdout: """
        yarn a #ffffff left
        gap .
        row 1
          set +.++.+
          > a B.BB.B
        row 2
          set .+..+.
          < a BBBBBB
        row 3
          set .--.--
          > a B..B..

        """,
    }
  })
}

type Few = Int where 1 <= it <= 3

test "a repeat gives the passes, summary and preview of the pasted chart, or both are refused" (
  recipe: Recipe,
  is_shaped: Bool,
  across: Few,
  up: Few,
  pattern: Backing,
) with scenarios {
  set_time_limit(120s)
  small = Recipe { ..recipe, width: 1 + recipe.width % 12, yarn_count: 1 + recipe.yarn_count % 5 }
  motif = if is_shaped { small.shaped() } else { small.chart() }
  with_tool(() => {
    pasted = plain.paste(motif, across, up)
    options = "--backing {pattern.name}"
    by_hand = run_command("split - -o a -p a.png {options}", input: pasted.utf8_lossy())
    scenarios.write_file("motif", motif.to_text().replace("\n", " \r\n"))
    repeated = run_command("split motif -o b -p b.png {options} --repeat {across}x{up}")

    expect repeated.exit_code == by_hand.exit_code
    expect read_file_bytes("b") == read_file_bytes("a")
    expect read_file_bytes("b.png") == read_file_bytes("a.png")
    if by_hand.exit_code == 0 {
      expect repeated == by_hand and run_command("replay b").stdout.bytes == pasted
    }
  })
}

test "the help has --repeat, and a bad one saves nothing" with scenarios {
  with_tool(() => {
    expect run_command("split --help").stdout.contains("--repeat AxU")
    result = run_command("split stars -o a -p a.png --repeat {each("0x2", "3X2", "-1x2", "")}")
    expect result.exit_code == 2 and result.stdout == "" and result.stderr.contains("--repeat")
    expect read_file_bytes("a") is none and read_file_bytes("a.png") is none
  })
}

test "a motif's own mistake is reported as it is without --repeat, at any size" with scenarios {
  with_tool(() => {
    (rest, message) = each(
      ("chart\naba\nab?\nbab\n", "line 5: no yarn has the symbol in column 3"),
      ("chart\naba\nab\n", "line 5: the row is 2 wide, but the top row is 3 wide"),
      // The next copy would hold this one up.
      (
        "gap .\nchart\na.a\na..\n",
        "line 5: the section that starts in column 3 has no stitch beneath it",
      ),
    )

    command = "split - -o a {each("", "--repeat 4x3", "--repeat 10000x10000")}"
    expect run_command(command, input: "yarn a #ffffff\nyarn b #000000\n{rest}")
      == CommandResult { exit_code: 1, stderr: "knitpass: -: {message}\n" }
    expect read_file_bytes("a") is none
  })
}

test "a piece that's too large saves nothing, even if a join is on air too" with scenarios {
  with_tool(() => {
    (rest, height) = each(("chart\nab\n", 5001), ("gap .\nchart\na.\nab\n.b\n", 15_003))
    motif = "yarn a #ffffff\nyarn b #000000\n{rest}"
    expect run_command("split - -o a -p a.png --repeat 10000x5001", input: motif) == CommandResult {
      exit_code: 2,
      stderr: "knitpass: the piece is too large: 20000 x {height} is over 100,000,000 stitches\n",
    }

    expect read_file_bytes("a") is none and read_file_bytes("a.png") is none
  })
}

test "a section on air at a join is reported where it was written" with scenarios {
  with_tool(() => {
    motif = "# A hook\n\nyarn a #ffffff\ngap .\nchart\na..\naaa\na.a{each("", "\n", " \n\n")}"
    input = motif.replace("\n", each("\n", "\r\n"))
    expect run_command("split - -o a -p a.png --repeat 3x2", input: input) == CommandResult {
      exit_code: 1,
      stderr: "knitpass: -: line 8: the section that starts in column 3 has no stitch beneath it "
        + "when the chart is repeated up, so that this row stands on the top row\n",
    }

    expect read_file_bytes("a") is none and read_file_bytes("a.png") is none
    expect run_command("split - -o a --repeat 3x1", input: input).exit_code == 0
  })
}
