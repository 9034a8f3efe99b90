// Reads a column's text, and saves a copy anywhere but over the original.
import file_details
import io
import unix

// All of the input. `file` is none unless FILE is an ordinary file, since no other input can show
// where it came from.
pub type Original { pub readonly text: List<u8>, file: unix.Metadata? }

pub spec fn Original.is_from_file(self) -> Bool { @file is some(own) and own.kind is :file }

pub type SaveError = is_original(Text) | already_there(Text) | may_be_saved(io.Error)

pub SaveError is Shown {
  fn text(self) -> Text {
    match self {
      :is_original(name) => "\"{name}\" is the column's own file, which is never changed"
      :already_there(name) =>
        "\"{name}\" is already there, and is only replaced if FILE is an ordinary file."
          + " Choose a new name"
      :may_be_saved(cause) => "{cause}. It may be there, but not safely on the disk"
    }
  }
}

// Reads standard input if there's no path.
pub fn read_original(path: Path?) -> Original fails io.Error {
  name = path else return Original { text: io.read_stdin(), file: none }
  file = io.open(name)
  metadata = file_details.metadata_of(file)
  is_ordinary = metadata.kind is :file and not is_redirection(name, metadata)
  Original { text: file.read_all(), file: if is_ordinary { metadata } else { none } }
}

// Whether the path is a link, such as /dev/stdin or /dev/fd/3, to standard input or to a file that
// has no name. A shell passes a long here-string in one of those.
fn is_redirection(path: Path, opened: unix.Metadata) -> Bool fails io.Error {
  if io.stat_no_follow(path)?.kind != :link { return false }
  opened.links == 0 or (io.stat("/dev/stdin") is some(input) and is_same_file(opened, input))
}

fn is_same_file(opened: unix.Metadata, stat: io.Stat) -> Bool {
  (opened.device, opened.inode) == (stat.device, stat.inode)
}

pub spec fn has_saved() -> Bool { create_whole returned _ or replace_whole returned _ }

// Unless it fails with :may_be_saved, a failure leaves `out` as it was.
pub fn save_copy(original: Original, out: Path, text: [u8]) fails SaveError | io.Error {
  claim before replace_whole(path, saved) { path == out and saved == text }
  claim before create_whole(path, saved) { path == out and saved == text }

  // A file that's found to be the one that the column came from is never replaced.
  claim before replace_whole(_, _) {
    any io.stat(path) returned found {
      path == out
        and not (found is some(stat)
          and original.file is some(own)
          and (own.device, own.inode) == (stat.device, stat.inode))
    }
  }

  existing = io.stat(out)
  if existing is some(stat) { original.protect(out, stat) }
  must_be_new = existing is none and original.file is none
  (if must_be_new { create_whole(out, text) } else { replace_whole(out, text) }) catch cause {
    if cause.reason is :exists { fail SaveError.already_there(out.display()) }

    // A disk can also fail in the last sync, when the copy has already taken the old file's place.
    is_untouched = (io.stat(out) == existing) catch _ { false }
    if is_untouched { fail cause } else { fail SaveError.may_be_saved(cause) }
  }
}

// Makes a new file at `out`, or where a link there leads. It fails if that name has been taken.
fn create_whole(out: Path, text: [u8]) fails io.Error {
  claim never uses files except [files.read, io.save_new]

  io.save_new(file_details.resolve_link(out), text)
}

// Unlike io.save, this refuses a device, which could only be written a part at a time.
fn replace_whole(out: Path, text: [u8]) fails io.Error { io.save_with(out, add => add(text)) }

// Fails if the file that's at `out` is the original, by any name, or can't be told from it.
fn Original.protect(self, out: Path, existing: io.Stat) fails SaveError {
  if @file is some(own) {
    if is_same_file(own, existing) { fail SaveError.is_original(out.display()) }
  } else if existing.kind is not :char_device {  // Such as /dev/null, which is never replaced.
    fail SaveError.already_there(out.display())
  }
}
