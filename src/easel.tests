import server/scenarios { CommandResult, read_file_bytes, run_command }
import ./chart
import ./pace { Pace }
import ./preview
import ./source { Source }
import ./splitter
import ./survey
import ./tool { stars, with_tool }

test "the preview is drawn from the passes that were saved" with scenarios {
  with_tool(() => {
    expect run_command("split stars -o a -p a.png --backing checks").exit_code == 0
    passes = Source.of_bytes(read_file_bytes("a") else panic("no passes were saved"))
    expect read_file_bytes("a.png") == preview.to_png(passes, survey.of(passes, :knitting, Pace(1)))
  })
}

test "the passes are saved even if the preview can't be" with scenarios {
  with_tool(() => {
    expect run_command("split stars -o a -p no/a.png")
      == CommandResult { exit_code: 3, stderr: "knitpass: \"no/a.png\": no such file or folder\n" }
    expect read_file_bytes("a") == splitter.passes_of(chart.parse(stars), :birdseye)
  })
}

test "there's no preview of passes that couldn't be saved" with scenarios {
  with_tool(() => {
    expect run_command("split stars -o no/a -p a.png")
      == CommandResult { exit_code: 3, stderr: "knitpass: \"no/a\": no such file or folder\n" }
    expect read_file_bytes("a.png") is none
  })
}
