// How a save replaces a file or a link that has one of its three names.
import server/scenarios { main_host, read_file, run_command, write_file }
import ./machine { all_files, result_names, with_tool }
import ./saved { expect_failed_save, kept_grid, kept_steps, make_link, small_search, write_earlier }

with scenarios

test "a save keeps a private file private" {
  with_tool(() => {
    write_earlier(result_names)
    main_host().run_function(() => file_details.chmod("kept/grid.txt", 0o600))
    expect run_command(small_search).exit_code == 0
    expect main_host().run_function(() => file_details.metadata("kept/grid.txt", false))?.mode
      == 0o600
  })
}

test "a save doesn't spoil the result that its grid is linked to" {
  with_tool(() => {
    write_file("kept/other/steps.json", kept_steps)
    write_file("kept/other/grid.txt", kept_grid)
    make_link("grid.txt", "other/grid.txt")
    found = run_command(small_search)
    expect found.exit_code == 0 and read_file("kept/other/grid.txt") == kept_grid
    expect read_file("kept/grid.txt") == found.stdout
  })
}

// Where a link among the saved files may lead.
type Target =
  | other_grid
  | other_picture
  | grid
  | picture
  | steps
  | read_only
  | folder
  | outside
  | nowhere

fn Target.path(self) -> Path {
  match self {
    :other_grid => "other/grid.txt"
    :other_picture => "other/terrain.ppm"
    :grid => "grid.txt"
    :picture => "terrain.ppm"
    :steps => "steps.json"
    :read_only => "note"
    :folder => "other"
    :outside => "../elsewhere"
    :nowhere => "missing"
  }
}

// Where each of the three names leads, or none if it isn't a link.
fn saved_links() -> List<List<u8>?> {
  result_names.map(name => main_host().run_function(() => {
    if io.stat_no_follow("kept/{name}")?.kind != :link { return none }
    some(file_details.link_target("kept/{name}"))
  }))
}

fn other_files() -> Map<Text, List<u8>> {
  var files = all_files()
  files.retain((path, _) => not result_names.any(name => path == "kept/{name}"))
  files
}

fn expect_only_three_names_change(targets: [Target?; 3], has_room: Bool) {
  with_tool(() => {
    write_earlier(result_names.map(name => "other/{name}"))
    write_file("elsewhere", "mine too")
    main_host().run_function(() => file_details.chmod("kept/note", 0o444))
    for index, name in result_names {
      match targets[index] {
        some(target) => make_link(name, target.path())
        none => write_file("kept/{name}", "the earlier {name}")
      }
    }

    (links, others) = (saved_links(), other_files())
    if has_room {
      found = run_command(small_search)
      expect found.exit_code == 0 and other_files() == others
      expect saved_links() == [none, none, none] and read_file("kept/grid.txt") == found.stdout
      expect run_command("replay kept/steps.json").stdout == found.stdout
    } else {
      // There's room for the grid, but not for the picture.
      main_host().edit_disk(disk => { disk.free_bytes = 10_000 })
      expect_failed_save("kept/terrain.ppm")
      expect saved_links() == links
    }
  })
}

test "a save replaces a link of any kind, or leaves it if it fails" {
  set_time_limit(120s)
  target = some(each(Target.all))
  expect_only_three_names_change([target, target, target], has_room: each(true, false))
}

test "wherever the three names lead, a save changes just them, or nothing if it fails" (
  targets: [Target?; 3],
  has_room: Bool,
) {
  set_time_limit(120s)
  expect_only_three_names_change(targets, has_room)
}

test "a link is replaced wherever the system would allow it" {
  // These are the folder's mode and owner, the link's owner, and who runs the search.
  (mode, folder_owner, link_owner, user) = each(
    (0o777, 3000, 2000, 1000),
    (0o1777, 3000, 1000, 1000),
    (0o1777, 1000, 2000, 1000),
    (0o1777, 3000, 2000, 0),
  )
  with_tool(() => {
    write_earlier([])
    main_host().run_function(() => {
      file_details.chmod("kept", mode)
      file_details.chown("kept", folder_owner, none)
    })

    main_host().edit_disk(disk => { disk.user = link_owner })
    make_link("grid.txt", "note")
    main_host().edit_disk(disk => { disk.user = user })
    found = run_command(small_search)
    expect read_file("kept/grid.txt") == found.stdout and read_file("kept/note") == "mine"
  })
}
