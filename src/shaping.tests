// Shaped pieces, through the whole command.
import server/scenarios { CommandResult, read_file_bytes, run_command }
import ./tool { stars, with_tool }

test "a neck is split, listed and replayed, with no strand across it" with scenarios {
  with_tool(() => {
    rows = "chart\n.ox.rr.\n.xo.rx.\n.oxoxo.\nooxoxoo\n"
    scenarios.write_file("neck", "yarn o #f4efe2\ngap .\nyarn x #24467a\nyarn r #c23b32\n{rows}")
    expect run_command("split neck --out a --preview a.png")
      == CommandResult { stderr: "7 x 4 stitches, 10 passes, 0 empty moves\n" }

    legend = "yarn o #f4efe2 left\nyarn x #24467a right\nyarn r #c23b32 left\ngap .\n"
    expect run_command("replay a") == CommandResult { stdout: legend + rows }
    expect run_command("replay a --back")
      == CommandResult { stdout: "{legend}chart\n.ox.rr.\n.xo.xr.\n.oxoxo.\noxoxoxo\n" }
    expect run_command("list a").stdout == legend + """
      row 1
        set +++++++
        > o BfbfbfB
        < x .bfbfb.
      row 2
        set -.....-
        > x ..B.B..
        < o .B.B.B.
      row 3
        set ...-...
        > o ..B....
        < x .B..bf.
        > r ....fb.
      row 4
        < o .B.....
        > x ..B....
        < r ....BB.

      """
  })
}

test "a sleeve widens, and its checks don't shift" with scenarios {
  with_tool(() => {
    sleeve = "gap -\nyarn a #ffffff\nyarn b #000000 left\nchart\nabbaab\n-aa-b-\n-abab-\n--ab--\n"
    input = each(sleeve, sleeve.replace("-aa-b-", "-aa-b-  "))
    expect run_command("split - --out a --backing checks", input: input)
      == CommandResult { stderr: "6 x 4 stitches, 8 passes, 4 empty moves\n" }
    expect run_command("list a").stdout == """
      yarn a #ffffff left
      yarn b #000000 left
      gap -
      row 1
        set ..++..
        > a ..f...
        < empty
        > b ..bB..
      row 2
        set .+..+.
        < a .B.fb.
        > empty
        < b ..Bbf.
      row 3
        set ...-..
        > a .BB...
        < empty
        > b ....B.
      row 4
        set +..+.+
        < a f.bBf.
        > empty
        < b bBf.bB

      """
  })
}

test "a gap line is replayed even if it's unused" with scenarios {
  with_tool(() => {
    unused = stars.replace("chart", "gap -\nchart")
    expect run_command("split - -o a", input: unused).exit_code == 0
    expect run_command("replay a") == CommandResult { stdout: unused }
  })
}

test "an outline that can't be knitted is reported, and nothing is saved" with scenarios {
  with_tool(() => {
    (rows, message) = each(
      ("aaa\n...\naaa\n", "line 5: the row has only gaps"),
      (
        "aa.aa\naaa..\naaaaa\n",
        "line 4: the section that starts in column 4 has no stitch beneath it",
      ),
    )

    expect run_command("split - -o a -p a.png", input: "yarn a #ffffff\ngap .\nchart\n{rows}")
      == CommandResult { exit_code: 1, stderr: "knitpass: -: {message}\n" }
    expect read_file_bytes("a") is none and read_file_bytes("a.png") is none
  })
}
