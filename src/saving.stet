// Reads a column's text, and saves a copy anywhere but over the original.
import file_details
import io

const group_and_others_read = 0o044

// All of the input. `file` is none unless FILE is an ordinary file, since no other input can show
// where it came from.
pub type Original { pub readonly text: List<u8>, file: OwnFile? }

// FILE, as it was given, with where that led and what was there when it was opened.
data OwnFile { path: Path, real_path: Text, stat: io.Stat, mode: Int }

pub spec fn Original.is_from_file(self) -> Bool { @file is some(own) and own.stat.kind is :file }

// Reads standard input if there's no path.
pub fn read_original(path: Path?) -> Original fails io.Error {
  name = path else return Original { text: io.read_stdin(), file: none }
  file = io.open(name)
  stat = file.stat()
  own: OwnFile? = if stat.kind is :file and not is_redirection(name, stat) {
    OwnFile {
      path: name,
      real_path: io.real_path(name),
      stat,
      mode: file_details.metadata_of(file).mode,
    }
  } else {
    none
  }

  Original { text: file.read_all(), file: own }
}

// A column is private unless FILE is an ordinary file that both its group and others may read.
fn Original.is_private(self) -> Bool {
  claim result == not (@file is some(own) and (own.mode & 0o040) != 0 and (own.mode & 0o004) != 0)

  own = @file else return true
  (own.mode & group_and_others_read) != group_and_others_read
}

// Whether the path is a link, such as /dev/stdin or /dev/fd/3, to standard input or to a file that
// has no name. A shell passes a long here-string in one of those.
fn is_redirection(path: Path, opened: io.Stat) -> Bool fails io.Error {
  if io.stat_no_follow(path)?.kind != :link { return false }
  file_details.metadata(path, follow: true)?.links == 0
    or (io.stat("/dev/stdin") is some(input) and input.is_same_file(opened))
}

pub type SaveError = own_file(Text) | already_there(Text) | may_be_saved(io.Error)

pub SaveError is Shown {
  fn text(self) -> Text {
    match self {
      :own_file(name) => "\"{name}\" is the column's own file, which is never changed"
      :already_there(name) =>
        "\"{name}\" is already there, and is only replaced if FILE is an ordinary file."
          + " Choose a new name"
      :may_be_saved(cause) => "{cause}. It may be there, but not safely on the disk"
    }
  }
}

// How a copy is written. Each way fills a hidden file first, so OUT is never half written.
type Plan =
  | create_private_if_free  // OUT gets mode 600. A file that turns up there isn't replaced.
  | create_private          // OUT gets mode 600.
  | replace_keeping_mode    // OUT keeps its mode, or gets 600 if it's removed meanwhile.
  | save_shared             // OUT keeps its mode, or gets 666 less the umask if it's new.

pub spec fn has_saved() -> Bool { write_whole returned _ }

// Unless it fails with :may_be_saved, a failure leaves `out` as it was.
pub fn save_copy(original: Original, out: Path, text: [u8]) fails SaveError | io.Error {
  claim before write_whole(_, path, saved) { path == out and saved == text }

  // A file that's found to be the one that the column came from is never replaced.
  claim before write_whole(_, _, _) {
    any io.stat(path) returned found {
      path == out
        and not (found is some(stat)
          and original.file is some(own)
          and (own.stat.device, own.stat.inode) == (stat.device, stat.inode))
    }
  }

  // A private column's copy is saved as private, unless something was just found at OUT.
  claim before io.save_with(path, _, _) {
    path == out
      and (not original.is_private() or (last io.stat(seen) returned some(_) and seen == out))
  }

  // OUT is looked at before FILE, so that whatever another program puts under a name that they
  // share is seen at FILE too.
  existing = io.stat(out)
  is_own_file = original.file is some(own) and own.is_at(out, existing)
  {
    plan = choose_plan(original, out, existing, is_own_file)
    write_whole(plan, out, text)
  } catch io.Error(cause) {
    // Another program took the name that was free.
    if cause.reason is :exists { fail SaveError.already_there(out.display()) }

    // A disk can also fail in the last sync, when the copy has already taken the old file's place.
    is_untouched = (io.stat(out) == existing) catch _ { false }
    if is_untouched { fail cause } else { fail SaveError.may_be_saved(cause) }
  }
}

// Decides whether OUT is refused, created or replaced, and with which mode. A refusal is a failure.
fn choose_plan(original: Original, out: Path, existing: io.Stat?, is_own_file: Bool) -> Plan
    fails SaveError | io.Error {
  if is_own_file { fail SaveError.own_file(out.display()) }

  // Standard input or a pipe may have come from any file, so none is replaced. /dev/null is
  // allowed, since it only drops what it's given.
  if original.file is none {
    stat = existing else return :create_private_if_free
    if stat.kind is not :char_device { fail SaveError.already_there(out.display()) }
  }

  if not original.is_private() { return :save_shared }

  // This looks again, since another program may have made or removed OUT in the meantime.
  if io.stat(out) is not none { return :replace_keeping_mode }

  // The other plans refuse a file in /dev by themselves, but this one would write it in place.
  if is_among_devices(out) { fail io.error(out, :invalid) }
  :create_private
}

fn is_among_devices(path: Path) -> Bool fails io.Error {
  target = file_details.resolve_link(path).display()
  target.starts_with("/dev/") and not target.starts_with("/dev/shm/")
}

// Writes the file at `out`, or where a link there leads.
fn write_whole(plan: Plan, out: Path, text: [u8]) fails io.Error {
  claim before io.save_private(path, saved) { path == out and saved == text }
  claim before io.save_new_private(path, saved, _) {
    saved == text and last file_details.resolve_link(out) returned target and path == target
  }

  match plan {
    :create_private_if_free => io.save_new_private(file_details.resolve_link(out), text)
    :create_private => io.save_private(out, text)
    :replace_keeping_mode => if not replace_unless_removed(out, text) { io.save_private(out, text) }

    // Unlike io.save, this refuses a device, which could only be written a part at a time.
    :save_shared => io.save_with(out, add => add(text))
  }
}

data Removed {}

// A save takes its mode from OUT as it begins. If another program has just removed OUT, that's a
// mode that others could read, so this gives up before it writes anything, and returns false.
fn replace_unless_removed(out: Path, text: [u8]) -> Bool fails io.Error {
  io.save_with(out, add => {
    if io.stat(out) is none { fail Removed {} }
    add(text)
  }) catch Removed {
    return false
  }

  true
}

// Whether `out` is FILE by any name, even if another program has saved FILE since it was read.
fn OwnFile.is_at(self, out: Path, existing: io.Stat?) -> Bool fails io.Error {
  @was_read_from(existing) or @is_named_by(out) or @has_newer_version_at(out)
}

// This catches the very file that was read, by any link, and wherever it has been moved.
fn OwnFile.was_read_from(self, existing: io.Stat?) -> Bool {
  existing is some(stat) and @stat.is_same_file(stat)
}

// An editor saves by putting a new file in the old one's place, so this goes by paths alone. If
// FILE is a link, that may also change where it leads, so its old and new targets both count.
fn OwnFile.is_named_by(self, out: Path) -> Bool fails io.Error {
  real = real_path_of(out) else return @is_moved_from(out)
  real == @real_path or real == real_path_of(@path)
}

// An editor may move FILE aside while it saves, which leaves only the last names to compare.
fn OwnFile.is_moved_from(self, out: Path) -> Bool fails io.Error {
  real_path_of(@path) is none
    and last_name(file_details.resolve_link(out).display())
      .equals_no_case_ascii(last_name(@real_path))
}

// This catches the file that's at FILE now, under a path that looks different. That may be a hard
// link, or another spelling on a disk that ignores case.
fn OwnFile.has_newer_version_at(self, out: Path) -> Bool fails io.Error {
  io.is_same_file(out, @path)
}

fn real_path_of(path: Path) -> Text? fails io.Error {
  io.real_path(path) catch io.Error { reason: :missing, .. } { none }
}

fn last_name(path: Str) -> Str { path.cut_last('/').1 else path }
