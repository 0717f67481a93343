import server/scenarios { CommandResult, check_all_or_nothing, read_file_bytes, run_command }
import ./chart
import ./splitter
import ./tool { long_stars, stars, with_tool }

test "output that can't be saved is reported" with scenarios {
  with_tool(() => {
    expect run_command("split stars -o no/a")
      == CommandResult { exit_code: 3, stderr: "knitpass: \"no/a\": no such file or folder\n" }
  })
}

test "whatever fails, the pass file is the old one or the new one" with scenarios {
  with_tool(() => {
    expect run_command("split stars -o a --backing checks").exit_code == 0
    check_all_or_nothing("split stars -o a")
  })
}

test "whatever fails, a pass file that's saved as it's split is old or new" with scenarios {
  set_time_limit(120s)
  with_tool(() => {
    scenarios.write_file("long", long_stars())
    expect run_command("split long -o a --backing checks").exit_code == 0
    expect read_file_bytes("a") == splitter.passes_of(chart.parse(stars), :checks)
    check_all_or_nothing("split long -o a")
  })
}
