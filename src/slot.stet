// Replaces a file in two halves, so that several can be written before any of them changes.
import io

// Every run uses the same draft, so whoever uses a Slot has to hold a lock. A draft is right beside
// its file, so writing it shows that the file's folder can be changed. `stet check` can't trace
// such a name and warns of it, but it's inside the limits whenever the file is.
pub type Slot { path: Path, draft: Path }

// If `path` is a link, the link itself is replaced, since it may lead into another result.
pub fn Slot.at(path: Path) -> Slot { Slot { path, draft: "{path}.shrink-terrain-draft" } }

// Writes the new contents beside the file, with its permissions. Fails if there's a draft already,
// or if the file may not be replaced.
pub fn Slot.write_draft(self, contents: [u8]) {
  claim if succeeds {
    any io.stage(_, written, at, _) returned _ { written == contents and at == @draft }
  }

  {
    kind = io.stat_no_follow(@path)?.kind

    // A rename alone would replace a read-only file.
    if kind == :file { _ = io.open_to_write(@path, create: false) }

    // A link has no permissions to pass on. Nor has the draft, which isn't there yet.
    io.stage(if kind == :link { @draft } else { @path }, contents, at: @draft)
  } catch e {
    fail io.error(@path, e.reason)
  }
}

pub fn Slot.remove_earlier(self) { io.remove(@path) }

pub fn Slot.commit(self) {
  claim if succeeds { io.rename(@draft, @path) returned _ }

  io.rename(@draft, @path) catch e { fail io.error(@path, e.reason) }
}

pub fn Slot.discard_draft(self) {
  io.remove(@draft, durable: false) catch e { fail io.error(@path, e.reason) }
}
