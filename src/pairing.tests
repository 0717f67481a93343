import file_details
import io
import sim
import server/scenarios { check_concurrent, read_file_bytes, run_command }
import ./samples
import ./tool { file_names, files_after, for_each_operation, remove_files, with_tool }

test "a split that's overtaken by another doesn't leave a picture of other passes" with scenarios {
  set_time_limit(120s)
  with_tool(() => {
    scenarios.write_file("winter", samples.winter)
    stripes = "split winter --out a --preview a.png --backing stripes"
    checks = "split winter --out a --preview a.png --backing checks"
    pairs = [stripes, checks].map(command => files_after(command, ["a", "a.png"]))
    for_each_operation(operation => {
      (_, second) = sim.pause_at_file_operation(
        operation,
        1m,
        () => run_command(stripes),
        _ => run_command(checks),
      )

      expect pairs.has([read_file_bytes("a"), read_file_bytes("a.png")])
      second is not none
    })
  })
}

test "two splits at once leave what they would in turn, and neither fails" with scenarios {
  set_time_limit(120s)
  with_tool(() => {
    scenarios.main_host().run_function(() => file_details.make_symlink("a", "link"))
    if each(true, false) {
      expect run_command("split stars -o a -p a.png").exit_code == 0
    }

    (first, second) = each(
      ("-o a -p a.png", "-o a -p a.png"),
      ("-o link -p ./a.png", "-o a -p a.png"),
      ("-o a -p a.png", "-o a -p b.png"),
      ("-o a -p a.png", "-o b -p a.png"),
      ("-o a -p a.png", "-o a"),
      ("-o a", "-o a -p a.png"),
    )

    check_concurrent("split stars {first} --backing checks", "split stars {second} --repeat 2x1")
  })
}

test "however several splits overlap, one wins, none fails and no other file stays" with scenarios {
  set_time_limit(120s)
  with_tool(() => {
    commands = List.filled_by(each(2, 4), i => "split stars -o a -p a.png --repeat {i + 1}x1")
    pairs = commands.map(command => files_after(command, ["a", "a.png"]))
    names = file_names()
    if each(true, false) { remove_files(["a", "a.png"]) }

    results = simulate(only: [], () => tasks.map(commands, command => run_command(command)))
    expect results.all(result => result.exit_code == 0)
    expect pairs.has([read_file_bytes("a"), read_file_bytes("a.png")])
    expect file_names() == names
  })
}

test "a split that's held up doesn't hold up another" with scenarios {
  set_time_limit(120s)
  with_tool(() => {
    other = each("split stars -o b -p b.png", "split stars -o a -p a.png --backing checks")
    for_each_operation(operation => {
      (_, ended) = sim.pause_at_file_operation(
        operation,
        1m,
        () => run_command("split stars -o a -p a.png"),
        _ => scenarios.start_command(other).wait_for_exit(10s) == 0,
      )

      expect ended != false
      ended is not none
    })
  })
}

test "a split needs no lock, and needn't be able to read what it saves" with scenarios {
  with_tool(() => {
    command = "split stars -o a -p a.png"
    pair = files_after(command, ["a", "a.png"])
    remove_files(["a", "a.png"])
    scenarios.main_host().edit_disk((edit disk) => {
      disk.has_flock = false
      disk.fixed_mode = each(0o644, 0o200)
    })

    expect run_command(command).exit_code == 0
    scenarios.main_host().edit_disk((edit disk) => { disk.ignores_modes = true })
    expect [read_file_bytes("a"), read_file_bytes("a.png")] == pair
  })
}

test "splits at once agree even in a folder that can be written but not read" with scenarios {
  set_time_limit(120s)
  with_tool(() => {
    scenarios.main_host().run_function(() => {
      io.make_folders("drop")
      file_details.chmod("drop", 0o300)
    })

    outputs: [Str] = ["drop/a", "drop/a.png"]
    commands = [1, 2].map(up => "split stars -o drop/a -p drop/a.png --repeat 1x{up}")
    pairs = commands.map(command => files_after(command, outputs))
    results = simulate(only: [], () => tasks.map(commands, command => run_command(command)))
    expect results.all(result => result.exit_code == 0)
    expect pairs.has(outputs.map(name => read_file_bytes(name)))
  })
}
