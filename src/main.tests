// These tests run the real main on a simulated machine.
import file_details
import server/scenarios {
  CommandResult, check_concurrent, main_host, read_file, read_file_bytes, run_command, write_file,
}
import sim { FaultKind }
import ./drainage { Property }
import ./helpers { Drawing, read_grid }
import ./machine {
  all_files, first_grid, replay_text, result_names, sample_grid, sample_step, steps_file, with_tool,
}
import ./picture
import ./plain

test "find prints the smallest terrain, and says how it got there" with scenarios {
  with_tool(() => {
    expect run_command("find") == CommandResult {
      stdout: first_grid,
      stderr: "Seed 1 breaks raise-pits with 64 x 64 cells and 5 octaves.\n"
        + "Shrunk in 22 steps to 3 x 4 cells and 1 octave.\n",
    }
  })
}

test "find cuts out the rows and columns that the failure doesn't need" with scenarios {
  // Seed 28 is flattened again after its cut.
  (seed, shrunk, grid) = each(
    (
      2,
      "176 steps to 5 x 4 cells and 1 octave",
      "592 592 592 592 577\n592 577 577 577 577\n592 577 592 577 577\n592 592 592 577 577\n",
    ),
    (
      28,
      "66 steps to 5 x 4 cells and 2 octaves",
      "1536 1651 1651 1651 1651\n1536 1651 1536 1536 1651\n"
        + "1536 1536 1651 1536 1651\n1536 1536 1651 1651 1651\n",
    ),
  )
  with_tool(() => {
    expect run_command("find --property two-sweeps --seed {seed}") == CommandResult {
      stdout: grid,
      stderr: "Seed {seed} breaks two-sweeps with 64 x 64 cells and 5 octaves.\n"
        + "Shrunk in {shrunk}.\n",
    }

    expect_picture_of_grid(:two_sweeps)
    expect run_command("replay counterexample/steps.json")
      == CommandResult { stdout: grid, stderr: "This terrain breaks two-sweeps.\n" }
  })
}

test "find keeps a cut that only trims a floor" with scenarios {
  (options, shrunk, grid) = each(
    (
      "--seed 164",
      "24 steps to 4 x 3 cells and 1 octave",
      "90 90 90 90\n90 81 81 90\n90 90 90 90\n",
    ),
    (
      "--property two-sweeps --seed 1697",
      "1,146 steps to 5 x 4 cells and 1 octave",
      "79 79 79 79 75\n79 75 75 75 75\n79 75 79 75 75\n79 79 79 75 75\n",
    ),
    (
      "--property two-sweeps --seed 174 --width 24 --height 24",
      "75 steps to 6 x 5 cells and 3 octaves",
      "6344 6344 6344 6344 6344 6226\n6344 6226 6226 6226 6226 6226\n"
        + "6344 6344 6226 6344 6226 6226\n6226 6344 6344 6344 6226 6226\n"
        + "6226 6226 6226 6226 6226 6226\n",
    ),
  )
  with_tool(() => {
    found = run_command("find {options}")
    expect found.exit_code == 0 and found.stdout == grid
    expect found.stderr.ends_with("\nShrunk in {shrunk}.\n")
    expect run_command("replay counterexample/steps.json").stdout == grid
  })
}

test "the options choose the property and the terrains" with scenarios {
  with_tool(() => {
    found =
      run_command("find --property flood-downhill --seed 40 --width 20 --height 9 --octaves 6")
    expect found == CommandResult {
      stdout: "1235 1235 1235\n1235 1235 1235\n1235 1235 1235\n",
      stderr: "Seed 40 breaks flood-downhill with 20 x 9 cells and 6 octaves.\n"
        + "Shrunk in 15 steps to 3 x 3 cells and 3 octaves.\n",
    }
  })
}

test "the search goes on past seeds that hold, and from the largest to 0" with scenarios {
  // These are the largest seed, and then 0 to 9.
  search = "find --seed 18446744073709551615 --width 4 --height 4"
  with_tool(() => {
    expect run_command("{search} --tries 10")
      == CommandResult { exit_code: 1, stderr: "raise-pits held for 10 terrains.\n" }
    found = run_command("{search} --tries 11")
    expect found.exit_code == 0
    expect found.stdout == "5968 5968 5968 5968\n5968 5783 5783 5968\n5968 5968 5968 5968\n"
    expect found.stderr.starts_with("Seed 9 breaks raise-pits with 4 x 4 cells and 5 octaves.")
  })
}

test "find exits with 1 if the property holds" with scenarios {
  with_tool(() => {
    expect run_command("find --property flood --tries 3")
      == CommandResult { exit_code: 1, stderr: "flood held for 3 terrains.\n" }
    expect run_command("find --width 1 --tries 1")
      == CommandResult { exit_code: 1, stderr: "raise-pits held for 1 terrain.\n" }
  })
}

test "an option that's out of range is refused" with scenarios {
  option =
    each("--width 0", "--height 10000001", "--octaves 33", "--tries 0", "--seed -1", "--property x")
  with_tool(() => {
    refused = run_command("find {option}")
    expect refused.exit_code == 2 and refused.stdout == ""
    expect refused.stderr.contains(option.cut(' ').0)
  })
}

test "find saves the grid, the picture and the steps" with scenarios {
  (option, folder) = each(("", "counterexample"), ("--out cases/pit", "cases/pit"))
  with_tool(() => {
    expect run_command("find {option}").exit_code == 0
    expect read_file("{folder}/grid.txt") == first_grid
    expect read_file_bytes("{folder}/terrain.ppm")?.starts_with("P6\n480 640\n255\n") == true
    expect read_file("{folder}/steps.json")?.contains(`"seed": 1,`) == true
  })
}

// Checks that the saved picture is of the saved grid, with a dot wherever `property` fails on it.
fn expect_picture_of_grid(property: Property) {
  terrain = read_grid(read_file("counterexample/grid.txt") else panic("there's no grid"))
  ppm = read_file_bytes("counterexample/terrain.ppm") else panic("there's no picture")
  faulty = plain.faulty_cells(property, plain.grid_of(terrain))
  expect not faulty.is_empty() and Drawing.read(ppm, terrain).dotted_cells() == faulty
  expect ppm == picture.shaded_ppm(terrain, Set.of(faulty))
}

test "the saved picture has its dots where the chosen property fails" with scenarios {
  property = each(Property.raise_pits, :two_sweeps, :flood_downhill)
  seed = each(1, 1000)
  with_tool(() => {
    found = run_command("find --property {property.label()} --seed {seed} --width 20 --height 16")
    expect found.exit_code == 0 and read_file("counterexample/grid.txt") == found.stdout
    expect_picture_of_grid(property)
    expect run_command("replay counterexample/steps.json")
      == CommandResult { stdout: found.stdout, stderr: "This terrain breaks {property.label()}.\n" }
  })
}

test "nothing is saved if the property holds" with scenarios {
  with_tool(() => {
    expect run_command("find --property flood --tries 1").exit_code == 1
    expect read_file("counterexample/grid.txt") is none
  })
}

fn saved_files() -> List<List<u8>?> {
  result_names.map(name => read_file_bytes("counterexample/{name}"))
}

test "an earlier result is left alone if the property holds" with scenarios {
  with_tool(() => {
    expect run_command("find --width 16 --height 16").exit_code == 0
    earlier = saved_files()
    expect run_command("find --property flood --tries 1").exit_code == 1
    expect saved_files() == earlier and earlier.all(file => file is not none)
  })
}

test "a folder that can't be made is an error" with scenarios {
  with_tool(() => {
    write_file("taken", "")
    refused = run_command("find --out taken")
    expect refused.exit_code == 2 and refused.stdout == "" and refused.stderr.contains("taken")
    expect refused.stderr.starts_with("Seed 1 breaks raise-pits")
  })
}

const kept_steps = steps_file(seed: 7, octaves: 1, window: `{"x":0,"y":0,"width":3,"height":2}`)
const kept_grid = "9609 9690 9675\n9656 9689 9630\n"

test "a folder in the picture's place costs neither the earlier result nor the new seed"
    with scenarios {
  with_tool(() => {
    write_file("kept/steps.json", kept_steps)
    write_file("kept/grid.txt", kept_grid)
    write_file("kept/terrain.ppm/note", "in the way\n")
    expect run_command("find --property two-sweeps --seed 472 --out kept") == CommandResult {
      exit_code: 2,
      stderr: "Seed 472 breaks two-sweeps with 64 x 64 cells and 5 octaves.\n"
        + "Shrunk in 208 steps to 5 x 4 cells and 1 octave.\n"
        + "shrink-terrain: \"kept/terrain.ppm\": it's a folder\n",
    }

    expect read_file("kept/grid.txt") == kept_grid
    expect run_command("replay kept/steps.json").stdout == kept_grid
  })
}

test "a folder in the grid's place doesn't cost the earlier steps" with scenarios {
  with_tool(() => {
    write_file("kept/steps.json", kept_steps)
    write_file("kept/grid.txt/note", "in the way\n")
    refused = run_command("find --out kept")
    expect refused.exit_code == 2 and refused.stdout == "" and refused.stderr.contains("grid.txt")
    expect run_command("replay kept/steps.json").stdout == kept_grid
  })
}

const small_search = "find --width 16 --height 16 --out kept"

fn write_earlier(names: [Text]) {
  write_file("kept/note", "mine")
  for name in names { write_file("kept/{name}", "the earlier {name}") }
}

// Checks that a search which can't save changes nothing, and says what it found and what stopped
// it.
fn expect_failed_save(culprit: Str) {
  earlier = all_files()
  failed = run_command(small_search)
  expect all_files() == earlier
  expect failed.exit_code == 2 and failed.stdout == ""
  [found, shrunk, problem] = failed.stderr.lines() else panic("not three lines: {failed.stderr}")
  expect found == "Seed 1 breaks raise-pits with 16 x 16 cells and 5 octaves."
  expect shrunk.starts_with("Shrunk in ")
  expect problem.starts_with("shrink-terrain: \"{culprit}\": ")
}

type Obstacle = folder | empty_folder | read_only | forbidden | colleagues | colleagues_link

test "whatever is in the way of whichever file, a failed save changes nothing" with scenarios {
  set_time_limit(120s)
  (name, obstacle) = (each(result_names), each(Obstacle.all))
  others = each(result_names.filter(other => other != name), [])
  with_tool(() => {
    write_earlier(others)
    path = "kept/{name}"
    match obstacle {
      :folder => write_file("{path}/note", "in the way")
      :empty_folder => main_host().run_function(() => io.make_folders("kept/{name}"))
      :read_only => {
        write_file(path, "precious")
        main_host().run_function(() => file_details.chmod("kept/{name}", 0o444))
      }
      :forbidden => main_host().edit_disk(disk => disk.denied.push(path))
      // As in /tmp, it can be written but not replaced.
      :colleagues => {
        write_file(path, "theirs")
        main_host().run_function(() => {
          file_details.chmod("kept/{name}", 0o666)
          file_details.chown("kept/{name}", 2000, none)
          file_details.chmod("kept", 0o1777)
        })
      }
      // Root or the folder's owner could replace it, so this runs as neither.
      :colleagues_link => {
        main_host().run_function(() => {
          file_details.chmod("kept", 0o1777)
          for other in others { file_details.chown("kept/{other}", 1000, none) }
        })

        main_host().edit_disk(disk => { disk.user = 2000 })
        make_link(name, "note")
        main_host().edit_disk(disk => { disk.user = 1000 })
      }
    }

    expect_failed_save(path)
  })
}

test "wherever the room runs out, a failed save changes nothing" with scenarios {
  set_time_limit(120s)
  (last, earlier) = (each(0..3), each(result_names, []))
  with_tool(() => {
    expect run_command("{small_search}-elsewhere").exit_code == 0
    needed = result_names[..last + 1].sum(name => all_files()["kept-elsewhere/{name}"].size)
    write_earlier(earlier)
    main_host().edit_disk(disk => { disk.free_bytes = needed - 1 })
    expect_failed_save("kept/{result_names[last]}")
  })
}

test "a save in a folder that can't be written changes nothing" with scenarios {
  earlier = each(result_names, [])
  with_tool(() => {
    write_earlier(earlier)
    main_host().run_function(() => file_details.chmod("kept", 0o555))
    expect_failed_save("kept/grid.txt")
  })
}

fn make_link(name: Str, target: Path) {
  main_host().run_function(() => file_details.make_symlink(target, "kept/{name}"))
}

test "a save doesn't spoil the result that its grid is linked to" with scenarios {
  with_tool(() => {
    write_file("kept/other/steps.json", kept_steps)
    write_file("kept/other/grid.txt", kept_grid)
    make_link("grid.txt", "other/grid.txt")
    found = run_command(small_search)
    expect found.exit_code == 0 and read_file("kept/other/grid.txt") == kept_grid
    expect read_file("kept/grid.txt") == found.stdout
  })
}

// Where a link among the saved files may lead.
type Target =
  | other_grid
  | other_picture
  | grid
  | picture
  | steps
  | read_only
  | folder
  | outside
  | nowhere

fn Target.path(self) -> Path {
  match self {
    :other_grid => "other/grid.txt"
    :other_picture => "other/terrain.ppm"
    :grid => "grid.txt"
    :picture => "terrain.ppm"
    :steps => "steps.json"
    :read_only => "note"
    :folder => "other"
    :outside => "../elsewhere"
    :nowhere => "missing"
  }
}

// Where each of the three names leads, or none if it isn't a link.
fn saved_links() -> List<List<u8>?> {
  result_names.map(name => main_host().run_function(() => {
    if io.stat_no_follow("kept/{name}")?.kind != :link { return none }
    some(file_details.link_target("kept/{name}"))
  }))
}

fn other_files() -> Map<Text, List<u8>> {
  var files = all_files()
  files.retain((path, _) => not result_names.any(name => path == "kept/{name}"))
  files
}

fn expect_only_three_names_change(targets: [Target?; 3], has_room: Bool) {
  with_tool(() => {
    write_earlier(result_names.map(name => "other/{name}"))
    write_file("elsewhere", "mine too")
    main_host().run_function(() => file_details.chmod("kept/note", 0o444))
    for index, name in result_names {
      match targets[index] {
        some(target) => make_link(name, target.path())
        none => write_file("kept/{name}", "the earlier {name}")
      }
    }

    (links, others) = (saved_links(), other_files())
    if has_room {
      found = run_command(small_search)
      expect found.exit_code == 0 and other_files() == others
      expect saved_links() == [none, none, none] and read_file("kept/grid.txt") == found.stdout
      expect run_command("replay kept/steps.json").stdout == found.stdout
    } else {
      // There's room for the grid, but not for the picture.
      main_host().edit_disk(disk => { disk.free_bytes = 10_000 })
      expect_failed_save("kept/terrain.ppm")
      expect saved_links() == links
    }
  })
}

test "a save replaces a link of any kind, or leaves it if it fails" with scenarios {
  set_time_limit(120s)
  target = some(each(Target.all))
  expect_only_three_names_change([target, target, target], has_room: each(true, false))
}

test "wherever the three names lead, a save changes just them, or nothing if it fails" (
  targets: [Target?; 3],
  has_room: Bool,
) with scenarios {
  set_time_limit(120s)
  expect_only_three_names_change(targets, has_room)
}

test "a link is replaced wherever the system would allow it" with scenarios {
  // These are the folder's mode and owner, the link's owner, and who runs the search.
  (mode, folder_owner, link_owner, user) = each(
    (0o777, 3000, 2000, 1000),
    (0o1777, 3000, 1000, 1000),
    (0o1777, 1000, 2000, 1000),
    (0o1777, 3000, 2000, 0),
  )
  with_tool(() => {
    write_earlier([])
    main_host().run_function(() => {
      file_details.chmod("kept", mode)
      file_details.chown("kept", folder_owner, none)
    })

    main_host().edit_disk(disk => { disk.user = link_owner })
    make_link("grid.txt", "note")
    main_host().edit_disk(disk => { disk.user = user })
    found = run_command(small_search)
    expect read_file("kept/grid.txt") == found.stdout and read_file("kept/note") == "mine"
  })
}

test "a save goes into the folder that --out is a link to" with scenarios {
  with_tool(() => {
    write_file("real/grid.txt", kept_grid)
    main_host().run_function(() => file_details.make_symlink("real", "kept"))
    found = run_command(small_search)
    expect found.exit_code == 0 and read_file("real/grid.txt") == found.stdout
    expect run_command("replay real/steps.json").stdout == found.stdout
  })
}

test "a save keeps a private file private" with scenarios {
  with_tool(() => {
    write_earlier(result_names)
    main_host().run_function(() => file_details.chmod("kept/grid.txt", 0o600))
    expect run_command(small_search).exit_code == 0
    expect main_host().run_function(() => file_details.metadata("kept/grid.txt", false))?.mode
      == 0o600
  })
}

test "a save clears away the drafts of a run that was killed" with scenarios {
  with_tool(() => {
    write_earlier(result_names.map(name => "{name}.shrink-terrain-draft"))
    expect run_command(small_search).exit_code == 0
    expect all_files().keys().sorted()
      == ["kept/grid.txt", "kept/note", "kept/steps.json", "kept/terrain.ppm"]
  })
}

test "two searches that save in one folder don't mix their files" with scenarios {
  set_time_limit(120s)
  with_tool(() => check_concurrent("find --seed 1 --width 16", "find --seed 2 --width 16"))
}

test "replay prints the saved grid" with scenarios {
  with_tool(() => {
    expect run_command("find").exit_code == 0
    expect run_command("replay counterexample/steps.json")
      == CommandResult { stdout: first_grid, stderr: "This terrain breaks raise-pits.\n" }
  })
}

test "replay says when the property holds" with scenarios {
  with_tool(() => {
    expect replay_text(steps_file(sample_step))
      == CommandResult { stdout: sample_grid, stderr: "This terrain doesn't break flood.\n" }
  })
}

test "replay refuses a step that breaks a rule" with scenarios {
  step = each(
    `{"keep-octaves":6}`,
    `{"narrow":{"width":4,"height":2}}`,
    `{"flatten":{"cell":{"x":0,"y":0},"toward":"east"}}`,
    `{"flatten":{"cell":{"x":9223372036854775807,"y":0},"toward":"east"}}`,
  )
  with_tool(() => {
    expect replay_text(steps_file(step)) == CommandResult {
      exit_code: 2,
      stderr: "shrink-terrain: step 1 isn't allowed on the terrain before it\n",
    }
  })
}

test "replay refuses to raise a cell" with scenarios {
  step = `{"flatten":{"cell":{"x":0,"y":0},"toward":"east"}}`
  with_tool(() => {
    expect replay_text(steps_file(step, seed: 7, octaves: 1)) == CommandResult {
      exit_code: 2,
      stderr: "shrink-terrain: step 1 isn't allowed on the terrain before it\n",
    }
  })
}

test "replay drops octaves, narrows the window and cuts a row" with scenarios {
  contents = steps_file(
    `{"keep-octaves":2},{"narrow":{"x":2,"y":1,"width":3,"height":3}},{"cut-row":0}`,
    seed: 9,
    octaves: 4,
    window: `{"x":0,"y":0,"width":8,"height":8}`,
    broken: [`"failure":"timed-out"`],
  )
  with_tool(() => {
    expect replay_text(contents) == CommandResult {
      stdout: "7175 7035 6805\n7523 7361 7095\n",
      stderr: "This terrain was recorded as breaking the check (timed out), "
        + "and wasn't checked again.\n",
    }
  })
}

test "steps that were saved before there were cuts give the grid that they did" with scenarios {
  steps = [
    `{"keep-octaves":3}`,
    `{"narrow":{"x":0,"y":0,"width":5,"height":5}}`,
    `{"narrow":{"x":0,"y":0,"width":4,"height":5}}`,
    `{"narrow":{"x":1,"y":0,"width":3,"height":5}}`,
    `{"narrow":{"x":1,"y":0,"width":3,"height":4}}`,
    `{"narrow":{"x":1,"y":1,"width":3,"height":3}}`,
    `{"flatten":{"cell":{"x":0,"y":0},"toward":"south-east"}}`,
    `{"flatten":{"cell":{"x":1,"y":0},"toward":"south"}}`,
    `{"flatten":{"cell":{"x":2,"y":0},"toward":"west"}}`,
    `{"flatten":{"cell":{"x":0,"y":1},"toward":"north"}}`,
    `{"flatten":{"cell":{"x":2,"y":1},"toward":"north"}}`,
    `{"flatten":{"cell":{"x":0,"y":2},"toward":"north"}}`,
    `{"flatten":{"cell":{"x":1,"y":2},"toward":"north"}}`,
    `{"flatten":{"cell":{"x":2,"y":2},"toward":"north"}}`,
  ]
  contents = steps_file(
    steps.join(","),
    seed: 9,
    window: `{"x":0,"y":0,"width":6,"height":5}`,
    broken: [`"property":"flood-downhill"`],
  )
  with_tool(() => {
    expect replay_text(contents) == CommandResult {
      stdout: "6265 6265 6265\n6265 6265 6265\n6265 6265 6265\n",
      stderr: "This terrain breaks flood-downhill.\n",
    }
  })
}

const square = `{"x":0,"y":0,"width":4,"height":4}`

test "replay cuts rows and columns, and flattens a cell of what's left" with scenarios {
  steps = `{"cut-row":1},{"cut-column":1},{"flatten":{"cell":{"x":1,"y":1},"toward":"east"}}`
  with_tool(() => {
    expect replay_text(steps_file(steps, seed: 9, octaves: 1, window: square)) == CommandResult {
      stdout: "5983 5075 4693\n6922 5751 5751\n7365 6601 6297\n",
      stderr: "This terrain doesn't break flood.\n",
    }
  })
}

test "replay names a cut that can't be made, and a change that can't follow one" with scenarios {
  (window, steps, number) = each(
    (square, `{"cut-row":1},{"cut-row":3}`, 2),
    (square, `{"cut-row":-1}`, 1),
    (square, `{"cut-column":9223372036854775807}`, 1),
    (`{"x":3,"y":0,"width":1,"height":4}`, `{"cut-column":0}`, 1),
    (square, `{"cut-row":0},{"cut-row":0},{"cut-row":0},{"cut-row":0}`, 4),
    (square, `{"cut-row":1},{"narrow":{"x":0,"y":0,"width":2,"height":2}}`, 2),
    (square, `{"cut-column":1},{"keep-octaves":1}`, 2),
  )
  with_tool(() => {
    expect replay_text(steps_file(steps, seed: 9, octaves: 1, window)) == CommandResult {
      exit_code: 2,
      stderr: "shrink-terrain: step {number} isn't allowed on the terrain before it\n",
    }
  })
}

test "replay refuses a file that's damaged or missing" with scenarios {
  contents = each(
    "",
    steps_file().first_bytes(40),
    steps_file(`{"melt":1}`),
    steps_file(`{"keep-octaves":0}`),
    steps_file(window: `{"width":0,"height":2}`),
    steps_file(window: `{"x":10000000,"width":1,"height":2}`),
  )
  with_tool(() => {
    for refused in [replay_text(contents), run_command("replay missing.json")] {
      expect refused.exit_code == 2 and refused.stdout == ""
      expect refused.stderr.starts_with("shrink-terrain: ")
    }
  })
}

// Checks that a command is refused for a terrain of this size, and touches no file or folder.
fn expect_too_large(command: Str, width: Int, height: Int) {
  changes = main_host().edit_disk(disk => disk.changes_tried)
  expect run_command(command) == CommandResult {
    exit_code: 2,
    stderr: "shrink-terrain: {width} x {height} cells is too large: "
      + "a terrain may have at most 25,000,000\n",
  }

  expect main_host().edit_disk(disk => disk.changes_tried) == changes
}

test "find refuses more than 25,000,000 cells" with scenarios {
  (width, height) = each((5001, 5000), (100_000, 100_000), (10_000_000, 10_000_000))
  with_tool(
    () => expect_too_large("find --width {width} --height {height} --tries 1", width, height)
  )
}

test "replay refuses to start from more than 25,000,000 cells, even to narrow them" with scenarios {
  (width, height) = each((3, 8_333_334), (100_000, 100_000))
  steps = each("", `{"narrow":{"x":0,"y":0,"width":3,"height":2}}`)
  with_tool(() => {
    write_file("huge.json", steps_file(steps, window: "\{\"width\":{width},\"height\":{height}}"))
    expect_too_large("replay huge.json", width, height)
  })
}

// However a save is interrupted, saved steps belong to the grid and picture beside them. There are
// too many faults for one test to try them all.
fn expect_steps_match_after_fault(only: [FaultKind] = FaultKind.all, except: [FaultKind] = []) {
  with_tool(() => {
    expect run_command("find --seed 1 --width 16 --height 16").exit_code == 0
    earlier = read_file("counterexample/grid.txt")
    earlier_picture = read_file_bytes("counterexample/terrain.ppm")
    second = simulate(only, except, work: () => run_command("find --seed 2 --width 16 --height 16"))

    grid = read_file("counterexample/grid.txt")
    has_steps = read_file("counterexample/steps.json") is not none
    if second.exit_code == 0 { expect has_steps and grid != earlier }
    if has_steps {
      expect run_command("replay counterexample/steps.json").stdout == grid
      ppm = read_file_bytes("counterexample/terrain.ppm")
      expect ppm is not none and (ppm == earlier_picture) == (grid == earlier)
    }
  })
}

test "saved steps belong to their grid after a kill" with scenarios {
  set_time_limit(120s)
  expect_steps_match_after_fault(only: [:crash])
}

test "saved steps belong to their grid after a power failure" with scenarios {
  set_time_limit(120s)
  expect_steps_match_after_fault(only: [:power_loss])
}

test "saved steps belong to their grid after any other fault" with scenarios {
  set_time_limit(120s)
  expect_steps_match_after_fault(except: [:crash, :power_loss])
}

test "a built-in property's steps.json says nothing of a checker" with scenarios {
  with_tool(() => {
    expect run_command(small_search).exit_code == 0
    steps = read_file("kept/steps.json") else panic("there are no steps")
    expect steps.starts_with("\{\n  \"property\": \"raise-pits\",\n  \"start\": ")
  })
}
