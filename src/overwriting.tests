import sim
import server/scenarios { CommandResult, read_file, read_file_bytes, run_command }
import ./chart
import ./samples { Recipe }
import ./splitter
import ./tool { Route, file_names, for_each_operation, remove_files, stars, with_tool }

test "neither output may be the chart itself" with scenarios {
  with_tool(() => {
    (outputs, option) = each(("-o ./stars", "--out"), ("-o a -p stars", "--preview"))
    expect run_command("split stars {outputs}")
      == CommandResult { exit_code: 2, stderr: "knitpass: {option} is the chart itself\n" }
    expect read_file("stars") == stars
  })
}

test "the preview never overwrites the passes" with scenarios {
  with_tool(() => {
    // The file is new the first time, and is left alone the second.
    clash = CommandResult {
      exit_code: 2,
      stderr: "knitpass: --out and --preview are the same file\n",
    }

    expect run_command("split stars -o a -p ./a") == clash
    expect run_command("split stars -o a -p ./a --backing checks") == clash
    expect read_file_bytes("a") == splitter.passes_of(chart.parse(stars), :birdseye)
  })
}

fn refusal(option: Str) -> CommandResult {
  CommandResult {
    exit_code: 2,
    stderr: "knitpass: {option} would overwrite a file that is neither passes nor a PNG\n",
  }
}

// Aims each output at a file that holds these bytes, with a chart that's named and one that's
// piped.
fn expect_kept(contents: [u8]) {
  scenarios.write_file("kept", contents)
  for input in ["stars", "-"] {
    for (outputs, option) in [("-o kept", "--out"), ("--out a --preview kept", "--preview")] {
      expect run_command("split {outputs} {input}", input: stars) == refusal(option)
      expect read_file_bytes("kept") == contents and read_file_bytes("a") is none
    }
  }
}

test "no output replaces a note, or the chart that's being piped in" with scenarios {
  with_tool(() => expect_kept(each("Order more navy.\n", stars)))
}

const front_chart = "yarn o #f4efe2\nyarn x #24467a\nchart\noxo\nxxo\n"

test "no output replaces a chart with a slip in it" with scenarios {
  with_tool(() => {
    expect_kept(
      each(
        concat([front_chart.replace("chart", "Chart")]),
        concat([front_chart.replace("chart\n", "")]),
        concat([front_chart.replace("\n", "\r")]),
        concat([[0xff, 0xfe], front_chart.bytes.flat_map(byte => List.filled(1, byte) + [0])]),
      )
    )

    expect run_command("split kept --out a").exit_code == 1
  })
}

// How a chart may look when someone keeps it.
type Draft = finished | commented | from_windows | bad_legend | bad_row | no_rows

fn Draft.text(self, recipe: Recipe) -> List<u8> {
  text = recipe.chart().to_text()
  match self {
    :finished => text
    :commented => concat(["# KNITPASS\0{"notes ".repeat(2000)}\n\n", text])
    :from_windows => concat(["\u{feff}", text.replace("\n", " \r\n")])
    :bad_legend => concat(["yran ! red\n", text])
    :bad_row => concat([text, "\n\u{e9}\n"])
    :no_rows => concat(["\u{feff}  chart"])
  }
}

test "no output replaces any draft of any chart" (recipe: Recipe, draft: Draft) with scenarios {
  with_tool(() => expect_kept(draft.text(recipe)))
}

test "a damaged pass file, an empty file and earlier outputs are replaced" with scenarios {
  with_tool(() => {
    scenarios.write_file("front.passes", "KNITPASS cut short")
    scenarios.write_file("front.png", "")
    command = "split - --out front.passes --preview front.png"
    expect run_command(command, input: front_chart)
      == CommandResult { stderr: "3 x 2 stitches, 4 passes, 0 empty moves\n" }
    expect run_command(command, input: "yarn r #c23b32\nchart\nrr\n")
      == CommandResult { stderr: "2 x 1 stitches, 1 pass, 0 empty moves\n" }
    expect run_command("replay front.passes").stdout == "yarn r #c23b32 left\nchart\nrr\n"
  })
}

test "an output replaces an earlier one, even if that has the line \"chart\"" with scenarios {
  with_tool(() => {
    passes = splitter.passes_of(chart.parse(stars), :birdseye)
    expect run_command("split stars -o a -p a.png").exit_code == 0
    picture = read_file_bytes("a.png") else panic("no preview was saved")

    // Any bytes may turn up in a selection, or among compressed pixels.
    before = each(concat([passes, "\nchart\n"]), concat([picture, "\nchart\n"]), List<u8>())

    for name in ["a", "a.png"] { scenarios.write_file(name, before) }
    expect run_command("split stars -o a -p a.png").exit_code == 0
    expect read_file_bytes("a") == passes and read_file_bytes("a.png") == picture
  })
}

const png_start: [u8] = [0x89, 'P', 'N', 'G', '\r', '\n', 0x1a, '\n']

type Prefix = Int where 0 <= it <= 8

test "a file is replaced just if it's empty, or starts as passes or a PNG do" (
  is_png: Bool,
  prefix: Prefix,
  rest: List<u8>,
  route: Route,
) with scenarios {
  set_time_limit(120s)
  with_tool(() => {
    kept = concat([(if is_png { png_start } else { "KNITPASS".bytes })[..prefix], rest])
    route.make_files()
    scenarios.write_file("kept", kept)
    result = run_command(route.command)
    if kept.is_empty() or kept.starts_with("KNITPASS") or kept.starts_with(png_start) {
      expect result.exit_code == 0 and read_file_bytes("kept") != kept
    } else {
      expect result == refusal(route.option)
      expect read_file_bytes("kept") == kept and read_file_bytes("other") is none
    }
  })
}

test "a file that turns up during a split is kept, until the output is whole" with scenarios {
  set_time_limit(120s)
  with_tool(() => {
    route = each(Route.all)
    route.make_files()
    expect run_command(route.command).exit_code == 0
    output = read_file_bytes("kept")
    for_each_operation(operation => {
      remove_files(["kept", "other"])
      (result, was_whole) = sim.pause_at_file_operation(
        operation,
        1m,
        () => run_command(route.command),
        _ => {
          is_whole = file_names().any(name => read_file_bytes(name) == output)
          scenarios.write_file("kept", stars)
          is_whole
        },
      )

      if was_whole == false {
        expect result == refusal(route.option) and read_file("kept") == stars
      }

      was_whole is not none
    })
  })
}
