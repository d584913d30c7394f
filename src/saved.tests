// Saving a result, and what's left when a save fails or is interrupted.
import file_details
import sim { FaultKind }
import server/scenarios {
  CommandResult, check_concurrent, main_host, read_file, read_file_bytes, run_command, write_file,
}
import ./machine { all_files, first_grid, result_names, steps_file, with_tool }

with scenarios

pub const kept_steps = steps_file(seed: 7, octaves: 1, window: `{"x":0,"y":0,"width":3,"height":2}`)
pub const kept_grid = "9609 9690 9675\n9656 9689 9630\n"
pub const small_search = "find --width 16 --height 16 --out kept"

pub fn write_earlier(names: [Text]) {
  write_file("kept/note", "mine")
  for name in names { write_file("kept/{name}", "the earlier {name}") }
}

pub fn make_link(name: Str, target: Path) {
  main_host().run_function(() => file_details.make_symlink(target, "kept/{name}"))
}

// Checks that a search which can't save changes nothing, and says what it found and what stopped
// it.
pub fn expect_failed_save(culprit: Str) {
  earlier = all_files()
  failed = run_command(small_search)
  expect all_files() == earlier
  expect failed.exit_code == 2 and failed.stdout == ""
  [found, shrunk, problem] = failed.stderr.lines() else panic("not three lines: {failed.stderr}")
  expect found == "Seed 1 breaks raise-pits with 16 x 16 cells and 5 octaves."
  expect shrunk.starts_with("Shrunk in ")
  expect problem.starts_with("shrink-terrain: \"{culprit}\": ")
}

test "find saves the grid, the picture and the steps" {
  (option, folder) = each(("", "counterexample"), ("--out cases/pit", "cases/pit"))
  with_tool(() => {
    expect run_command("find {option}").exit_code == 0
    expect read_file("{folder}/grid.txt") == first_grid
    expect read_file_bytes("{folder}/terrain.ppm")?.starts_with("P6\n480 640\n255\n") == true
    expect read_file("{folder}/steps.json")?.contains(`"seed": 1,`) == true
  })
}

test "a built-in property's steps.json says nothing of a checker" {
  with_tool(() => {
    expect run_command(small_search).exit_code == 0
    steps = read_file("kept/steps.json") else panic("there are no steps")
    expect steps.starts_with("\{\n  \"property\": \"raise-pits\",\n  \"start\": ")
  })
}

fn saved_files() -> List<List<u8>?> {
  result_names.map(name => read_file_bytes("counterexample/{name}"))
}

test "nothing is saved if the property holds" {
  with_tool(() => {
    expect run_command("find --property flood --tries 1").exit_code == 1
    expect read_file("counterexample/grid.txt") is none
  })
}

test "an earlier result is left alone if the property holds" {
  with_tool(() => {
    expect run_command("find --width 16 --height 16").exit_code == 0
    earlier = saved_files()
    expect run_command("find --property flood --tries 1").exit_code == 1
    expect saved_files() == earlier and earlier.all(file => file is not none)
  })
}

test "a folder that can't be made is an error" {
  with_tool(() => {
    write_file("taken", "")
    refused = run_command("find --out taken")
    expect refused.exit_code == 2 and refused.stdout == "" and refused.stderr.contains("taken")
    expect refused.stderr.starts_with("Seed 1 breaks raise-pits")
  })
}

test "a folder in the picture's place costs neither the earlier result nor the new seed" {
  with_tool(() => {
    write_file("kept/steps.json", kept_steps)
    write_file("kept/grid.txt", kept_grid)
    write_file("kept/terrain.ppm/note", "in the way\n")
    expect run_command("find --property two-sweeps --seed 472 --out kept") == CommandResult {
      exit_code: 2,
      stderr: "Seed 472 breaks two-sweeps with 64 x 64 cells and 5 octaves.\n"
        + "Shrunk in 208 steps to 5 x 4 cells and 1 octave.\n"
        + "shrink-terrain: \"kept/terrain.ppm\": it's a folder\n",
    }

    expect read_file("kept/grid.txt") == kept_grid
    expect run_command("replay kept/steps.json").stdout == kept_grid
  })
}

test "a folder in the grid's place doesn't cost the earlier steps" {
  with_tool(() => {
    write_file("kept/steps.json", kept_steps)
    write_file("kept/grid.txt/note", "in the way\n")
    refused = run_command("find --out kept")
    expect refused.exit_code == 2 and refused.stdout == "" and refused.stderr.contains("grid.txt")
    expect run_command("replay kept/steps.json").stdout == kept_grid
  })
}

type Obstacle = folder | empty_folder | read_only | forbidden | colleagues | colleagues_link

test "whatever is in the way of whichever file, a failed save changes nothing" {
  set_time_limit(120s)
  (name, obstacle) = (each(result_names), each(Obstacle.all))
  others = each(result_names.filter(other => other != name), [])
  with_tool(() => {
    write_earlier(others)
    path = "kept/{name}"
    match obstacle {
      :folder => write_file("{path}/note", "in the way")
      :empty_folder => main_host().run_function(() => io.make_folders("kept/{name}"))
      :read_only => {
        write_file(path, "precious")
        main_host().run_function(() => file_details.chmod("kept/{name}", 0o444))
      }
      :forbidden => main_host().edit_disk(disk => disk.denied.push(path))
      // As in /tmp, it can be written but not replaced.
      :colleagues => {
        write_file(path, "theirs")
        main_host().run_function(() => {
          file_details.chmod("kept/{name}", 0o666)
          file_details.chown("kept/{name}", 2000, none)
          file_details.chmod("kept", 0o1777)
        })
      }
      // Root or the folder's owner could replace it, so this runs as neither.
      :colleagues_link => {
        main_host().run_function(() => {
          file_details.chmod("kept", 0o1777)
          for other in others { file_details.chown("kept/{other}", 1000, none) }
        })

        main_host().edit_disk(disk => { disk.user = 2000 })
        make_link(name, "note")
        main_host().edit_disk(disk => { disk.user = 1000 })
      }
    }

    expect_failed_save(path)
  })
}

test "wherever the room runs out, a failed save changes nothing" {
  set_time_limit(120s)
  (last, earlier) = (each(0..3), each(result_names, []))
  with_tool(() => {
    expect run_command("{small_search}-elsewhere").exit_code == 0
    needed = result_names[..last + 1].sum(name => all_files()["kept-elsewhere/{name}"].size)
    write_earlier(earlier)
    main_host().edit_disk(disk => { disk.free_bytes = needed - 1 })
    expect_failed_save("kept/{result_names[last]}")
  })
}

test "a save in a folder that can't be written changes nothing" {
  earlier = each(result_names, [])
  with_tool(() => {
    write_earlier(earlier)
    main_host().run_function(() => file_details.chmod("kept", 0o555))
    expect_failed_save("kept/grid.txt")
  })
}

test "a save goes into the folder that --out is a link to" {
  with_tool(() => {
    write_file("real/grid.txt", kept_grid)
    main_host().run_function(() => file_details.make_symlink("real", "kept"))
    found = run_command(small_search)
    expect found.exit_code == 0 and read_file("real/grid.txt") == found.stdout
    expect run_command("replay real/steps.json").stdout == found.stdout
  })
}

test "a save clears away the drafts of a run that was killed" {
  with_tool(() => {
    write_earlier(result_names.map(name => "{name}.shrink-terrain-draft"))
    expect run_command(small_search).exit_code == 0
    expect all_files().keys().sorted()
      == ["kept/grid.txt", "kept/note", "kept/steps.json", "kept/terrain.ppm"]
  })
}

test "two searches that save in one folder don't mix their files" {
  set_time_limit(120s)
  with_tool(() => check_concurrent("find --seed 1 --width 16", "find --seed 2 --width 16"))
}

// However a save is interrupted, saved steps belong to the grid and picture beside them. There are
// too many faults for one test to try them all.
fn expect_steps_match_after_fault(only: [FaultKind] = FaultKind.all, except: [FaultKind] = []) {
  with_tool(() => {
    expect run_command("find --seed 1 --width 16 --height 16").exit_code == 0
    earlier = read_file("counterexample/grid.txt")
    earlier_picture = read_file_bytes("counterexample/terrain.ppm")
    second = simulate(only, except, work: () => run_command("find --seed 2 --width 16 --height 16"))

    grid = read_file("counterexample/grid.txt")
    has_steps = read_file("counterexample/steps.json") is not none
    if second.exit_code == 0 { expect has_steps and grid != earlier }
    if has_steps {
      expect run_command("replay counterexample/steps.json").stdout == grid
      ppm = read_file_bytes("counterexample/terrain.ppm")
      expect ppm is not none and (ppm == earlier_picture) == (grid == earlier)
    }
  })
}

test "saved steps belong to their grid after a kill" {
  set_time_limit(120s)
  expect_steps_match_after_fault(only: [:crash])
}

test "saved steps belong to their grid after a power failure" {
  set_time_limit(120s)
  expect_steps_match_after_fault(only: [:power_loss])
}

test "saved steps belong to their grid after any other fault" {
  set_time_limit(120s)
  expect_steps_match_after_fault(except: [:crash, :power_loss])
}
