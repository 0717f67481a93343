// An input that's rewritten while a command reads it.
import sim
import server/scenarios { read_file_bytes, run_command }
import ./chart { Chart }
import ./splitter
import ./tool { for_each_operation, remove_files, with_tool }

// Two versions of a chart differ in their colors and in every row, so a mix is neither of them.
fn version(color: Str, motif: Str, height: Size) -> Chart {
  chart.parse("yarn a #{color}\nyarn b #ffffff\nchart\n{"{motif.repeat(25)}\n".repeat(height)}")
}

// Runs the command once for each of its file operations, and rewrites its input just before that
// one. It has to give what it gives for one of the two versions, or else stop and save nothing.
fn check_rewrites(command: Str, before: [u8], after: [u8]) {
  answers = [after, before].map(input => {
    start_afresh(input)
    (run_command(command), read_file_bytes("out"))
  })

  expect answers.all(answer => answer.0.exit_code == 0)
  for_each_operation(operation => {
    start_afresh(before)
    (result, rewrite) = sim.pause_at_file_operation(
      operation,
      1m,
      () => run_command(command),
      _ => { scenarios.write_file("input", after) },
    )

    saved = read_file_bytes("out")
    if rewrite is none {
      expect (result, saved) == answers[1]
    } else if not answers.has((result, saved)) {
      expect result.exit_code == 2 and saved is none
      expect result.stderr.starts_with("knitpass: \"input\": ")
    }

    rewrite is not none
  })
}

// Leaves this input and no output, and lets time pass so that a rewrite changes the input's time.
fn start_afresh(input: [u8]) {
  scenarios.write_file("input", input)
  remove_files(["out"])
  scenarios.wait(1s)
}

type Reading = tidy | untidy | replay | list

test "an input that's rewritten at any moment is taken as one version, or refused" with scenarios {
  set_time_limit(120s)

  // A short file is read whole, and a long one in parts.
  height = each(4, 200)
  before = version("000000", "aaab", height)
  after = version("ff0000", "abbb", each(height / 2, height, height + 2))
  (old_passes, new_passes) =
    (splitter.passes_of(before, :birdseye), splitter.passes_of(after, :birdseye))
  with_tool(() => match each(Reading.all) {
    :tidy => check_rewrites("split input -o out", before.to_text(), after.to_text())
    :untidy => check_rewrites(
      "split input -o out",
      before.to_text().replace("\n", "  \n"),
      after.to_text().replace("\n", "  \n"),
    )
    :replay => check_rewrites("replay input", old_passes, new_passes)
    :list => check_rewrites("list input", old_passes, new_passes)
  })
}
