// Helpers for the tests that run the real main on a simulated machine.
import file_details
import io
import server/scenarios { read_file_bytes, run_command }
import ./main

pub const stars = "yarn . #ffffff left\nyarn x #1d3557 left\nchart\n.x.x.\nxx...\n"

// The machine starts with a good chart, "stars", and a bad one, "bad".
pub fn with_tool(scene: fn()) {
  scenarios.run(
    main.main,
    autostart: false,
    files: [("stars", stars), ("bad", "chart\nx\n")],
    scene,
  )
}

// A long text is split on all cores, and saved as it's split, however few its stitches.
pub fn long_stars() -> Text { "#{" ".repeat(1 << 21)}\n{stars}" }

// The ways in which a split comes to write the file "kept".
pub table Route | command: Str                   | option: Str = "--out" {
  short         | "split stars -o kept"
  long          | "split long -o kept"
  linked        | "split stars -o link"
  repeated      | "split stars -o kept --repeat 2x2"
  drawn         | "split stars -o kept -p other"
  picture       | "split stars -o other -p kept" | "--preview"
}

pub fn Route.make_files(self) {
  if self is :long { scenarios.write_file("long", long_stars()) }
  if self is :linked {
    scenarios.main_host().run_function(() => file_details.make_symlink("kept", "link"))
  }
}

pub fn file_names() -> List<Text> {
  scenarios.main_host().run_function(() => io.list_names(".") catch e { panic("{e}") })
}

pub fn remove_files(names: [Str]) {
  for name in names {
    if read_file_bytes(name) is not none { scenarios.remove_file(name) }
  }
}

// What a command leaves in these files when it runs alone.
pub fn files_after(command: Str, names: [Str]) -> List<List<u8>?> {
  expect run_command(command).exit_code == 0
  names.map(name => read_file_bytes(name))
}

// Runs the command once for each of its file operations. `run` gets that operation's number, and
// returns whether the command reached it.
pub fn for_each_operation(run: fn(Int) -> Bool) {
  for operation in 1..1000 {
    if not run(operation) { return }
  }

  panic("the command never ended")
}
