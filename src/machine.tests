// Helpers for the tests that run the real main on a simulated machine. There a checker plays a
// script, and real ones are in test/checker.sh.
import exec { Script }
import server/scenarios { CommandResult, main_host, run_command, write_file }
import ./main

with scenarios

pub fn with_tool(scene: fn()) { scenarios.run(main.main, autostart: false, scene) }

pub const result_names: List<Text> = ["grid.txt", "terrain.ppm", "steps.json"]

// What `find` prints with no options.
pub const first_grid = "499 499 499\n499 450 499\n499 450 499\n499 499 499\n"

// Every file on the machine, so that a working file shows too.
pub fn all_files() -> Map<Text, List<u8>> { main_host().edit_disk(disk => copy disk.files) }

// Builds a steps.json from pieces of JSON, and not by the program's writer, so that a test can give
// it mistakes. `broken` lists the members that say what the terrain breaks.
pub fn steps_file(
  steps: Str = "",
  seed: Int = 1,
  octaves: Int = 5,
  window: Str = `{"width":3,"height":2}`,
  broken: [Text] = [`"property":"flood"`],
) -> Text {
  start = "\"start\":\{\"seed\":{seed},\"octaves\":{octaves},\"window\":{window}}"
  "\{{(broken + [start, "\"steps\":[{steps}]"]).join(",")}}"
}

// A step that `steps_file`'s usual start allows, and the grid that it leads to.
pub const sample_step = `{"flatten":{"cell":{"x":2,"y":0},"toward":"south-west"}}`
pub const sample_grid = "1735 2117 1833\n2010 1833 2152\n"

pub fn replay_text(contents: Str, options: Str = "") -> CommandResult {
  write_file("steps.json", contents)
  run_command("replay steps.json {options}")
}

// Has the next checks end with these exit codes, and each print its number, from 1, as an error.
pub fn answer_with(codes: [Int]) {
  for index, code in codes {
    script = Script { code, steps: [:read_to_end, :stderr("check {index + 1}\n")] }
    Exec.register_once("sh", script)
  }
}
