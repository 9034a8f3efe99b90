// Reads a column's text, and saves a copy anywhere but over the original.
import io

// All of the input. `file` is none if it didn't come straight from one, as with a pipe.
pub type Original { pub readonly text: List<u8>, file: io.Stat? }

pub spec fn Original.is_from_file(self) -> Bool { @file is some(stat) and stat.kind is :file }

pub type SaveError = is_original(Text) | may_be_original(Text) | may_be_saved(io.Error)

pub SaveError is Shown {
  fn text(self) -> Text {
    match self {
      :is_original(name) => "\"{name}\" is the column's own file, which is never changed"
      :may_be_original(name) => "\"{name}\" holds just what was piped in, so it may be the original"
      :may_be_saved(cause) => "{cause}. It may be there, but not safely on the disk"
    }
  }
}

// Reads standard input if there's no path.
pub fn read_original(path: Path?) -> Original fails io.Error {
  opened: io.File? = if path is some(name) { io.open(name) } else { io.open_stdin() }
  file = opened else return Original { text: io.read_stdin(), file: none }
  stat = file.stat()
  Original { text: file.read_all(), file: if stat.kind is :file { stat } else { none } }
}

// Unless it fails with :may_be_saved, a failure leaves `out` as it was.
pub fn save_copy(original: Original, out: Path, text: [u8]) fails SaveError | io.Error {
  claim before replace_whole(path, saved) { path == out and saved == text }

  // A file that's found to be the one that the column came from is never replaced.
  claim before replace_whole(_, _) {
    any io.stat(path) returned found {
      path == out
        and not (found is some(stat)
          and original.file is some(own)
          and (own.device, own.inode) == (stat.device, stat.inode))
    }
  }

  existing = io.stat(out)
  if existing is some(stat) { original.protect(out, stat) }
  replace_whole(out, text) catch cause {
    // A disk can also fail in the last sync, when the copy has already taken the old file's place.
    is_untouched = (io.stat(out) == existing) catch _ { false }
    if is_untouched { fail cause } else { fail SaveError.may_be_saved(cause) }
  }
}

// Unlike io.save, this refuses a device, which could only be written a part at a time.
fn replace_whole(out: Path, text: [u8]) fails io.Error { io.save_with(out, add => add(text)) }

// Fails if the file that's at `out` is the original, by any name, or can't be told from it.
fn Original.protect(self, out: Path, existing: io.Stat) fails SaveError | io.Error {
  if @file is some(own) {
    if own.is_same_file(existing) { fail SaveError.is_original(out.display()) }
  } else if existing.size == @text.size and io.read(out) == @text {
    fail SaveError.may_be_original(out.display())
  }
}
