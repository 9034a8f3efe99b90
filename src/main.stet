// slipped TOTAL [FILE] [--pairs N] [--wide] [--fix LINE --save OUT]
must not panic

import cli
import file_details
import io
import system
import ./columns { Column }
import ./mending
import ./notation
import ./report
import ./saving
import ./wording

// No file is ever created, changed or removed, except by saving a copy.
claim never uses files except [files.read, saving.write_whole]
claim never uses saving.write_whole except [saving.save_copy]
claim never uses saving.save_copy except [save_fixed]

// Finds the typing slips that would explain why a column of amounts misses its expected total.
data Options {
  total: Text,  // what the column should add up to
  file: cli.FileOrDash?,  // the amounts, one on each line (default: standard input)
  pairs: Size?,  // list only the first N pairs of slips, and not all of them
  wide: Bool,  // also look for wrong digits, dropped digits, repeats and a missing amount
  fix: Int?,  // in place of the report, put this line's single slip right in a copy (needs --save)
  // where to save that copy, which is never over FILE. A file that's already there
  // is only replaced if FILE is an ordinary file, and not standard input or a pipe
  save: cli.File?,
} where (fix is none) == (save is none), "--fix and --save have to be given together"

Options is cli.Cli {
  total as "TOTAL",
  file as "FILE",
  pairs as "--pairs N",
  wide as "--wide",
  fix as "--fix LINE",
  save as "--save OUT"
}

// Reads the column for a report, a line at a time. That way its text is never held in memory, and a
// bad line is refused before the input has ended. A copy needs every byte, so it's read whole, and
// goes through read_lines in mending.stet instead. Both give their lines to a columns.Builder.
fn read_column(options: Options) -> Column {
  claim if succeeds {
    result.source.total == options.total and columns.Builder.add_line never failed
  }

  claim if succeeds {
    result.source.lines.size == columns.Builder.add_line.calls.size
  }

  var builder = columns.Builder.new(options.total)
  io.reader_or_stdin(options.file?.path()).each_line(line => builder.add_line(line))
  builder.finish()
}

fn report_error(exit_code: u8, message: Str) -> u8 {
  io.report(exit_code, "slipped: {system.unquoted_line(message)}")
}

// Whether FILE was given, and is an ordinary file, or else OUT is a device, which isn't replaced.
spec fn may_replace(file: Path?, out: Path) -> Bool {
  (file is not none
      and last saving.read_original(opened) returned read
      and opened == file
      and read.is_from_file())
    or any io.stat(seen) returned some(stat) { seen == out and stat.kind is :char_device }
}

// Saves a copy of the column with that line's slip put right, and returns the exit code.
fn save_fixed(options: Options, line: Int, out: cli.File) -> u8 {
  // What's saved is the text that was read, with just that slip put right. It can be read back, and
  // it adds up.
  claim before saving.save_copy(original, path, text) {
    path == out.path()
      and (last saving.read_original returned read and identical(read, original))
      and any mending.mend(_, _, _, _) returned found {
        found is some(mended)
          and text == mended.text
          and mended.is_of(original.text, options.total, line, options.wide)
          and notation.adds_up(mending.lines_of(text), options.total, mended.column.decimals)
          and notation.is_readable(mending.lines_of(text), options.total, mended.column.decimals)
      }
  }

  // A copy is saved in one of three ways, and io.save_new_private never replaces a file. The other
  // two are only used where a file may be replaced.
  claim never uses files except [files.read, io.save_private, io.save_new_private, io.save_with]
  claim before io.save_private(path, _) { may_replace(options.file?.path(), path) }
  claim before io.save_with(path, _, _) { may_replace(options.file?.path(), path) }

  // Any save but a private one is of a file that everyone may read, or over an OUT that's there.
  claim before io.save_with(path, _, _) {
    (last io.stat(seen) returned some(_) and seen == path)
      or (options.file?.path() is not none
        and last file_details.metadata_of(_) returned column
        and (column.mode & 0o040) != 0
        and (column.mode & 0o004) != 0)
  }

  claim if result == 0 { saving.has_saved() }
  claim if result == 1 { saving.save_copy never called }
  claim if result is 1 | 2 { not saving.has_saved() and io.write_stdout never called }

  original = saving.read_original(options.file?.path()) catch e { return report_error(2, "{e}") }
  found = mending.mend(original.text, options.total, line, options.wide) catch e {
    return report_error(2, if e is mending.TooLong(_) { "can't save the copy: {e}" } else { "{e}" })
  }

  mended = found else return report_error(1, "no single slip fits line {line}")
  saving.save_copy(original, out.path(), mended.text) catch e {
    exit_code: u8 = if e is saving.SaveError(:may_be_saved(_)) { 101 } else { 2 }
    return report_error(exit_code, "can't save the copy: {e}")
  }

  saved = wording.saved_line(out.text(), mended.column, mended.single)
  io.write_stdout(system.raw_name_bytes(saved)) catch e {
    return report_error(101, "the copy was saved, but the output is incomplete: {e}")
  }

  0
}

fn main() -> u8 {
  // The report is on the column that was read, and an exit code of 0 or 1 means that it was
  // finished.
  claim before report.write(column, _, _, _) {
    last read_column returned read and identical(read, column)
  }

  claim if result <= 1 {
    after read_column(_) returned _ { report.write returned _ }
  }

  // Of those two codes, it's 1 just if nothing explains the difference.
  claim if result <= 1 {
    every report.write(_, _, _, _) returned found { (result == 1) == (found is :unexplained) }
  }

  // Its total and its options are those of the command line.
  claim before report.write(column, is_wide, max_pairs, _) {
    any cli.read<Options>(_, _, _, _, _) returned asked {
      column.source.total == asked.total and is_wide == asked.wide and max_pairs == asked.pairs
    }
  }

  // A copy is only made if the command line asks for one, and as it asks.
  claim before save_fixed(options, line, out) {
    any cli.read<Options>(_, _, _, _, _) returned asked {
      identical(options, asked)
        and asked.fix == line
        and asked.save is some(file)
        and identical(file, out)
    }
  }

  options = cli.read<Options>("slipped") catch e { return cli.report(e) }
  if options.fix is some(line) and options.save is some(out) {
    return save_fixed(options, line, out)
  }

  column = read_column(options) catch e { return report_error(2, "{e}") }

  var outcome = report.Outcome.unexplained
  io.with_stdout(add => {
    outcome = report.write(column, options.wide, options.pairs, add)
  }) catch e {
    return report_error(101, "the output is incomplete: {e}")
  }

  if outcome is :unexplained { 1 } else { 0 }
}
