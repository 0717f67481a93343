import sim
import server/scenarios { read_file, read_file_bytes }
import ./tool { Route, file_names, files_after, for_each_operation, with_tool }

test "a signal at any moment ends a split, and leaves each file old or whole" with scenarios {
  set_time_limit(120s)
  with_tool(() => {
    route = each(Route.all)
    route.make_files()
    outputs: [Str] = ["kept", "other"]
    new = files_after(route.command, outputs)
    for name in outputs { scenarios.write_file(name, "") }
    names = file_names()
    for_each_operation(operation => {
      for name in outputs { scenarios.write_file(name, "") }
      kind = [SignalKind.int, SignalKind.term, SignalKind.hup][operation % 3]
      split = scenarios.start_command(route.command)
      (_, signaled) = sim.pause_at_file_operation(
        operation,
        1m,
        () => split.wait_for_exit(10s),
        _ => split.signal(kind),
      )

      if signaled is none { return false }

      expect split.exit_code() == Int(kind.exit_code()) and split.stderr() == ""
      expect file_names() == names
      for i, name in outputs {
        expect read_file(name) == "" or read_file_bytes(name) == new[i]
      }

      true
    })
  })
}
