// Replaces a file in two halves, so that several can be written before any of them changes.
import file_details
import io
import unix

// Every run uses the same draft, so whoever uses a Slot has to hold a lock. A draft is right beside
// its file, so writing it shows that the file's folder can be changed. `stet check` can't trace
// such a name and warns of it, but it's inside the limits whenever the file is.
pub type Slot { folder: Path, path: Path, draft: Path }

// If `name` is a link, the link itself is replaced, since it may lead into another result.
pub fn Slot.at(folder: Path, name: Literal) -> Slot {
  path: Path = "{folder}/{name}"
  Slot { folder, path, draft: "{path}.shrink-terrain-draft" }
}

// Writes the new contents beside the file, with its permissions. Fails if there's a draft already,
// or if the file may not be replaced.
pub fn Slot.write_draft(self, contents: [u8]) {
  claim if succeeds {
    any io.stage(_, written, at, _) returned _ { written == contents and at == @draft }
  }

  {
    kind = io.stat_no_follow(@path)?.kind

    // A rename alone would replace a read-only file.
    if kind == :file { _ = io.open_to_write(@path, create: false) }

    // A link has no permissions to pass on. Nor has the draft, which isn't there yet.
    io.stage(if kind == :link { @draft } else { @path }, contents, at: @draft)
    if kind == :link and @is_held_by_its_owner() { fail io.error(@path, :denied) }
  } catch e {
    fail io.error(@path, e.reason)
  }
}

// In a sticky folder, such as /tmp, only root or the owner of a name or of the folder may replace
// it. The draft has to be there, since it shows who we are.
fn Slot.is_held_by_its_owner(self) -> Bool {
  folder = details(@folder, follow: true)
  user = details(@draft, follow: false).user
  (folder.mode & 0o1000) != 0 and not [0, folder.user, details(@path, follow: false).user].has(user)
}

fn details(path: Path, follow: Bool) -> unix.Metadata {
  file_details.metadata(path, follow) else fail io.error(path, :missing)
}

pub fn Slot.remove_earlier(self) { io.remove(@path) }

pub fn Slot.commit(self) {
  claim if succeeds { io.rename(@draft, @path) returned _ }

  io.rename(@draft, @path) catch e { fail io.error(@path, e.reason) }
}

pub fn Slot.discard_draft(self) {
  io.remove(@draft, durable: false) catch e { fail io.error(@path, e.reason) }
}
