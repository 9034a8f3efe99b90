// Reads a column's text, and saves a copy anywhere but over the original.
import file_details
import io

const group_and_others_read = 0o044

// All of the input. `file` is none unless FILE is an ordinary file, since no other input can show
// where it came from.
pub type Original { pub readonly text: List<u8>, file: OwnFile? }

// FILE, as it was given, with where that led and what was there when it was opened.
data OwnFile { path: Path, real_path: Text, stat: io.Stat, mode: Int }

pub spec fn Original.is_from_file(self) -> Bool { @file is some(own) and own.stat.kind is :file }

pub type SaveError = is_original(Text) | already_there(Text) | may_be_saved(io.Error)

pub SaveError is Shown {
  fn text(self) -> Text {
    match self {
      :is_original(name) => "\"{name}\" is the column's own file, which is never changed"
      :already_there(name) =>
        "\"{name}\" is already there, and is only replaced if FILE is an ordinary file."
          + " Choose a new name"
      :may_be_saved(cause) => "{cause}. It may be there, but not safely on the disk"
    }
  }
}

// Reads standard input if there's no path.
pub fn read_original(path: Path?) -> Original fails io.Error {
  name = path else return Original { text: io.read_stdin(), file: none }
  file = io.open(name)
  stat = file.stat()
  own: OwnFile? = if stat.kind is :file and not is_redirection(name, stat) {
    OwnFile {
      path: name,
      real_path: io.real_path(name),
      stat,
      mode: file_details.metadata_of(file).mode,
    }
  } else {
    none
  }

  Original { text: file.read_all(), file: own }
}

fn Original.is_private(self) -> Bool {
  own = @file else return true
  (own.mode & group_and_others_read) != group_and_others_read
}

// Whether the path is a link, such as /dev/stdin or /dev/fd/3, to standard input or to a file that
// has no name. A shell passes a long here-string in one of those.
fn is_redirection(path: Path, opened: io.Stat) -> Bool fails io.Error {
  if io.stat_no_follow(path)?.kind != :link { return false }
  file_details.metadata(path, follow: true)?.links == 0
    or (io.stat("/dev/stdin") is some(input) and input.is_same_file(opened))
}

pub spec fn has_saved() -> Bool { create_whole returned _ or replace_whole returned _ }

// Unless it fails with :may_be_saved, a failure leaves `out` as it was.
pub fn save_copy(original: Original, out: Path, text: [u8]) fails SaveError | io.Error {
  claim before replace_whole(path, saved, _) { path == out and saved == text }
  claim before create_whole(path, saved) { path == out and saved == text }

  // A file that's found to be the one that the column came from is never replaced.
  claim before replace_whole(_, _, _) {
    any io.stat(path) returned found {
      path == out
        and not (found is some(stat)
          and original.file is some(own)
          and (own.stat.device, own.stat.inode) == (stat.device, stat.inode))
    }
  }

  existing = io.stat(out)
  original.protect(out, existing)
  {
    if existing is none and original.file is none {
      create_whole(out, text)
    } else {
      replace_whole(out, text, original.is_private())
    }
  } catch cause {
    if cause.reason is :exists { fail SaveError.already_there(out.display()) }

    // A disk can also fail in the last sync, when the copy has already taken the old file's place.
    is_untouched = (io.stat(out) == existing) catch _ { false }
    if is_untouched { fail cause } else { fail SaveError.may_be_saved(cause) }
  }
}

// Makes a private file at `out`, or where a link there leads. It fails if that name has been taken.
fn create_whole(out: Path, text: [u8]) fails io.Error {
  claim never uses files except [files.read, io.save_new_private]

  io.save_new_private(file_details.resolve_link(out), text)
}

data Removed {}

// A file that's at `out` keeps its mode, so `is_private` only matters if there's none.
fn replace_whole(out: Path, text: [u8], is_private: Bool) fails io.Error {
  claim before io.save_with(path, _, _) {
    path == out and (not is_private or (last io.stat(seen) returned some(_) and seen == out))
  }

  if is_private and io.stat(out) is none {
    // A new file in /dev would be written in place, so it's refused, as the other saves refuse it.
    target = file_details.resolve_link(out).display()
    if target.starts_with("/dev/") and not target.starts_with("/dev/shm/") {
      fail io.error(out, :invalid)
    }

    return io.save_private(out, text)
  }

  // Unlike io.save, this refuses a device, which could only be written a part at a time.
  io.save_with(out, add => {
    // If OUT was removed just before the save began, the hidden file has an ordinary mode.
    if is_private and io.stat(out) is none { fail Removed {} }
    add(text)
  }) catch Removed {
    io.save_private(out, text)
  }
}

// Fails if `out` is the original, by any name, or can't be told from it.
fn Original.protect(self, out: Path, existing: io.Stat?) fails SaveError | io.Error {
  if @file is some(own) {
    if own.is_at(out, existing) { fail SaveError.is_original(out.display()) }
  } else if existing is some(stat) and stat.kind is not :char_device {  // /dev/null isn't replaced.
    fail SaveError.already_there(out.display())
  }
}

// Another program may have saved FILE since it was read, so this goes by its name as well. OUT is
// looked at first, so that whatever turns up there in the meantime is seen at FILE too.
fn OwnFile.is_at(self, out: Path, existing: io.Stat?) -> Bool fails io.Error {
  if existing is some(stat) and @stat.is_same_file(stat) { return true }
  has_its_name = if real_path_of(out) is some(real) {
    real == @real_path or real == real_path_of(@path)
  } else {
    // An editor may move FILE aside while it saves, which leaves only the last names to compare.
    real_path_of(@path) is none
      and last_name(file_details.resolve_link(out).display())
        .equals_no_case_ascii(last_name(@real_path))
  }

  has_its_name or io.is_same_file(out, @path)
}

fn real_path_of(path: Path) -> Text? fails io.Error {
  io.real_path(path) catch io.Error { reason: :missing, .. } { none }
}

fn last_name(path: Str) -> Str { path.cut_last('/').1 else path }
