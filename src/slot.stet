// Replaces a file in two halves, so that several can be written before any of them changes.
import file_details
import io
import unix

// Every run uses the same draft, so whoever uses a Slot has to hold a lock. A draft is right beside
// its file, so writing it shows that the file's folder can be changed.
pub type Slot { folder: Path, path: Path, draft: Path }

// If `name` is a link, the link itself is replaced, since it may lead into another result.
//
// Both paths are built from `folder` and a Str, which can only fill one name. That lets
// `stet check` see that they're inside the limits. It can't for a Literal, or for a suffix on a
// whole path.
pub fn Slot.at(folder: Path, name: Str) -> Slot {
  Slot { folder, path: "{folder}/{name}", draft: "{folder}/{name}.shrink-terrain-draft" }
}

// Writes the new contents beside the file. Fails if there's a draft already, or if the name may not
// be replaced. A failure may leave a draft to discard.
pub fn Slot.write_draft(self, contents: [u8]) {
  claim if succeeds { has_written(@draft, contents) }

  match io.stat_no_follow(@path)?.kind {
    // A rename alone would replace a read-only file, so this first asks to write to it.
    some(:file) => {
      _ = io.open_to_write(@path, create: false)
      @create_draft(contents, permissions_from: @path)
    }
    // A link has no permissions to pass on. Whether we may replace it can only be decided once the
    // draft is there, since the draft's owner is how we learn which user we are.
    some(:link) => {
      @create_draft(contents, permissions_from: none)
      if @is_held_by_its_owner() { fail io.error(@path, :denied) }
    }
    // A missing name gives a new file's permissions. A folder, a pipe or a device is refused.
    else => @create_draft(contents, permissions_from: @path)
  } catch e {
    fail io.error(@path, e.reason)
  }
}

// A new file was made at `path`, and was given these contents and synced.
spec fn has_written(path: Path, contents: [u8]) -> Bool {
  any io.create_new(at, _) returned file {
    at == path
      and (any io.File.add(target, added) returned _ {
        target.name == file.name and added == contents
      })
      and any io.File.sync(synced) returned _ { synced.name == file.name }
  }
}

// This is `io.stage`, except that it can do without a file to take the permissions from.
fn Slot.create_draft(self, contents: [u8], permissions_from: Path?) {
  file = io.create_new(@draft, replacing: permissions_from)
  file.add(contents)
  file.sync()
  io.sync_parent(@draft)
}

// In a sticky folder, such as /tmp, only root or the owner of a name or of the folder may replace
// it.
fn Slot.is_held_by_its_owner(self) -> Bool {
  folder = details(@folder, follow: true)
  user = details(@draft, follow: false).user
  (folder.mode & 0o1000) != 0 and not [0, folder.user, details(@path, follow: false).user].has(user)
}

fn details(path: Path, follow: Bool) -> unix.Metadata {
  file_details.metadata(path, follow) else fail io.error(path, :missing)
}

pub fn Slot.remove_earlier(self) { io.remove(@path) }

pub fn Slot.commit(self) {
  claim if succeeds { io.rename(@draft, @path) returned _ }

  io.rename(@draft, @path) catch e { fail io.error(@path, e.reason) }
}

pub fn Slot.discard_draft(self) {
  io.remove(@draft, durable: false) catch e { fail io.error(@path, e.reason) }
}
