// What the tests in command/ share. They run the real main on a simulated machine.
import sim
import server/scenarios { CommandResult, read_file, run_command, write_file }
import ./model { AnySample }

// README.md's column, which is 8.10 more than 79.57.
pub const receipts = "12.50\n19.05\n-2.13\n54.20\n4.05\n"
pub const with_line_2_fixed = "12.50\n10.95\n-2.13\n54.20\n4.05\n"
pub const fix_line_2 = "79.57 receipts.txt --fix 2 --save fixed.txt"

// Three amounts and a blank line, which add up to 271.55.
pub const short_column = "12.50\n19.05\n\n240.00\n"

// Runs the scene on a machine that has the tool and receipts.txt. Whatever the scene does, that
// file has to be left as it was.
pub fn with_tool(scene: fn()) {
  scenarios.run(main, autostart: false, files: [("receipts.txt", receipts)], () => {
    scene()
    expect read_file("receipts.txt") == receipts
  })
}

// Puts the receipts in the file `column`, which COLUMN, link and folder/column also lead to.
pub fn make_linked_column() {
  scenarios.main_host().edit_disk(disk => { disk.ignores_case = true })
  write_file("column", receipts)
  file_details.make_symlink("column", "link")
  file_details.make_symlink(".", "folder")
}

pub fn refusal(message: Str) -> CommandResult {
  CommandResult { exit_code: 2, stderr: "slipped: {message}\n" }
}

pub fn own_file_refusal(out: Str) -> CommandResult {
  refusal("can't save the copy: \"{out}\" is the column's own file, which is never changed")
}

pub fn already_there_refusal(out: Str) -> CommandResult {
  refusal(
    "can't save the copy: \"{out}\" is already there, and is only replaced if FILE is an ordinary"
      + " file. Choose a new name"
  )
}

const max_file_operations = 40

// Runs the command, while another program acts just before one of its file operations, or not at
// all. The test is run for each of them. Returns the result, and whether that program acted.
pub fn run_beside(
  command: Str,
  input: Str,
  other_program: concurrent fn(),
) -> (CommandResult, Bool) {
  operation = each(1..=max_file_operations)
  (result, acted) = sim.pause_at_file_operation(
    operation,
    1m,
    () => run_command(command, input: input),
    _ => other_program(),
  )

  if operation == max_file_operations { expect acted is none }
  (result, acted is not none)
}

test "--fix saves a copy that adds up, and a later copy replaces it" with scenarios {
  with_tool(() => {
    expect run_command(fix_line_2)
      == CommandResult { stdout: "Saved fixed.txt with line 2: 19.05 -> 10.95 (swapped pair)\n" }
    expect read_file("fixed.txt") == with_line_2_fixed
    expect run_command("79.57 fixed.txt")
      == CommandResult { stdout: "The total of 5 amounts is 79.57, as expected.\n" }

    expect run_command("79.57 receipts.txt --fix 5 --save fixed.txt")
      == CommandResult { stdout: "Saved fixed.txt with line 5: 4.05 -> -4.05 (reversed sign)\n" }
    expect run_command("87.67 fixed.txt --pairs 0") == CommandResult {
      stdout: """
        The total of 5 amounts is 79.57, which is 8.10 less than the expected 87.67.

        1 single slip would explain it:
          line 5: -4.05 -> 4.05 (reversed sign)

        No pair of slips would explain it.

        """,
    }
  })
}

test "--fix strikes out a repeat from standard input with --wide" with scenarios {
  with_tool(() => {
    input = "47.36\r\n12.5\r\n\r\n(3.17)\r\n +47.36\r\n"
    expect run_command("56.69 --fix 5 --save fixed.txt", input: input).exit_code == 1
    expect run_command("56.69 --wide --fix 5 --save fixed.txt", input: input)
      == CommandResult { stdout: "Saved fixed.txt with line 5: 47.36 -> 0.00 (repeat of line 1)\n" }
    expect read_file("fixed.txt") == "47.36\r\n12.5\r\n\r\n(3.17)\r\n 0.00\r\n"
  })
}

test "OUT is printed as it was given, and --pairs makes no difference" with scenarios {
  with_tool(() => {
    for out in ["./fixed.txt", ".//./fixed.txt", "März 2027.txt"] {
      expect run_command("79.57 receipts.txt --pairs 0 --fix 2 --save '{out}'")
        == CommandResult { stdout: "Saved {out} with line 2: 19.05 -> 10.95 (swapped pair)\n" }
    }
  })
}

test "a line that no single slip fits leaves OUT as it was" with scenarios {
  with_tool(() => {
    write_file("fixed.txt", "old")
    for (total, line) in [("79.57", 3), ("79.57", 6), ("79.57", 0), ("79.57", -1), ("87.67", 2)] {
      expect run_command("{total} receipts.txt --fix {line} --save fixed.txt")
        == CommandResult { exit_code: 1, stderr: "slipped: no single slip fits line {line}\n" }
    }

    expect read_file("fixed.txt") == "old"
  })
}

test "--fix and --save need each other" with scenarios {
  with_tool(() => {
    for option in ["--fix 2", "--save fixed.txt"] {
      result = run_command("79.57 receipts.txt {option}")
      expect result.exit_code == 2 and result.stdout == ""
      expect result.stderr.contains("--fix and --save have to be given together")
    }

    expect read_file("fixed.txt") is none
  })
}

test "nothing is saved from bad input, or in a folder that isn't there" with scenarios {
  with_tool(() => {
    expect run_command("79.57 missing --fix 2 --save fixed.txt")
      == refusal("\"missing\": no such file or folder")
    expect run_command("79.57 --fix 2 --save fixed.txt", input: receipts + "rent")
      == refusal("line 6: expected one amount, such as 1,204.50 or -8.10")
    expect run_command("79.57 receipts.txt --fix 2 --save nowhere/fixed.txt")
      == refusal("can't save the copy: \"nowhere/fixed.txt\": no such file or folder")
    expect read_file("fixed.txt") is none
  })
}

test "the column's own file is never replaced, though a copy of it may be" with scenarios {
  with_tool(() => {
    for out in ["receipts.txt", "./receipts.txt"] {
      expect run_command("79.57 receipts.txt --fix 2 --save {out}") == own_file_refusal(out)
    }

    expect run_command("79.57 --fix 2 --save receipts.txt", input: receipts)
      == already_there_refusal("receipts.txt")

    write_file("fixed.txt", receipts)
    expect run_command(fix_line_2).exit_code == 0
    expect read_file("fixed.txt") == with_line_2_fixed
    expect run_command("79.57 --fix 5 --save fixed.txt", input: receipts)
      == already_there_refusal("fixed.txt")
  })
}

test "a full disk leaves OUT as it was" with scenarios {
  with_tool(() => {
    write_file("fixed.txt", "old")
    scenarios.main_host().edit_disk(disk => { disk.free_bytes = 10 })
    expect run_command(fix_line_2)
      == refusal("can't save the copy: \"fixed.txt\": the disk is full")
    expect read_file("fixed.txt") == "old"
  })
}

test "a sync that fails exits with 2 before OUT is replaced, and with 101 after" with scenarios {
  (good_syncs, exit_code, left) = each((0, 2, "old"), (1, 101, with_line_2_fixed))
  with_tool(() => {
    write_file("fixed.txt", "old")
    scenarios.main_host().edit_disk(disk => { disk.syncs_before_failure = good_syncs })
    result = run_command(fix_line_2)
    expect result.exit_code == exit_code and result.stdout == ""
    expect read_file("fixed.txt") == left
  })
}

test "a kill, a power cut or a failing disk never leaves OUT half written" with scenarios {
  is_replacing = each(false, true)
  with_tool(() => {
    if is_replacing { write_file("fixed.txt", "old") }
    scenarios.check_all_or_nothing(fix_line_2)
  })
}

test "nor is a new OUT from standard input" with scenarios {
  with_tool(() => {
    scenarios.check_all_or_nothing("79.57 --fix 2 --save fixed.txt", input: receipts)
  })
}

test "of two runs that save standard input to one name at once, the second is refused"
    with scenarios {
  with_tool(() => {
    scenarios.check_concurrent(
      "79.57 --fix 2 --save fixed.txt",
      "79.57 --fix 5 --save fixed.txt",
      first_input: receipts,
      second_input: receipts,
    )
  })
}

test "two runs that save to one name at once leave one of their copies" with scenarios {
  with_tool(() => {
    scenarios.check_concurrent(fix_line_2, "79.57 receipts.txt --fix 5 --save fixed.txt")
  })
}

test "a ledger isn't replaced by the column that was cut from it" with scenarios {
  with_tool(() => {
    ledger = "Rent,12.50\nFuel,19.05\n"
    write_file("ledger.csv", ledger)
    expect run_command("23.45 --fix 2 --save ledger.csv", input: "12.50\n19.05\n")
      == already_there_refusal("ledger.csv")
    expect read_file("ledger.csv") == ledger
  })
}

test "part of a file can be fixed under a new name, but not in that file" with scenarios {
  with_tool(() => {
    tail = "19.05\n-2.13\n54.20\n4.05\n"
    expect run_command("67.07 --fix 1 --save receipts.txt", input: tail)
      == already_there_refusal("receipts.txt")
    expect run_command("87.67 receipts.txt")
      == CommandResult { stdout: "The total of 5 amounts is 87.67, as expected.\n" }
    expect run_command("67.07 --fix 1 --save fixed.txt", input: tail)
      == CommandResult { stdout: "Saved fixed.txt with line 1: 19.05 -> 10.95 (swapped pair)\n" }
    expect run_command("67.07 --fix 2 --save fixed.txt", input: tail)
      == CommandResult { exit_code: 1, stderr: "slipped: no single slip fits line 2\n" }
  })
}

test "standard input replaces no file, whatever it holds" (held: List<u8>) with scenarios {
  with_tool(() => {
    write_file("fixed.txt", held)
    expect run_command("79.57 --fix 2 --save fixed.txt", input: receipts)
      == already_there_refusal("fixed.txt")
    expect scenarios.read_file_bytes("fixed.txt") == held
  })
}

test "nor one that another program makes during the run" with scenarios {
  with_tool(() => {
    (result, _) = run_beside("79.57 --fix 2 --save fixed.txt", receipts, () => {
      if read_file("fixed.txt") is none {
        write_file("fixed.txt", "theirs")
        write_file("was_first", "")
      }
    })

    if read_file("was_first") is none {
      expect result.exit_code == 0 and read_file("fixed.txt") == with_line_2_fixed
    } else {
      expect read_file("fixed.txt") == "theirs" and result == already_there_refusal("fixed.txt")
    }
  })
}

// Their version still has a slip on line 2, whichever version the run reads.
const saved_by_another = receipts + "0.00\n"

test "FILE isn't replaced after another program has saved it during the run" with scenarios {
  with_tool(() => {
    write_file("big.txt", receipts)
    write_file("new.txt", saved_by_another)
    (result, has_saved) = run_beside("79.57 big.txt --fix 2 --save big.txt", "", () => {
      io.rename("new.txt", "big.txt")
    })

    expect result == own_file_refusal("big.txt")
    expect read_file("big.txt") == if has_saved { saved_by_another } else { receipts }
  })
}

// What another program may do to a file while it's saving it.
type Meddling = rename_over | write_in_place | remove_and_write | move_aside

fn meddle(how: Meddling, name: Path) {
  match how {
    :rename_over => {
      io.save("theirs", saved_by_another)
      io.rename("theirs", name)
    }
    :write_in_place => io.open_to_write(name).add("0.00\n")
    :remove_and_write => {
      io.remove(name)
      io.save(name, saved_by_another)
    }
    :move_aside => io.rename(name, "backup")
  }
}

const column_names: List<Text> = ["column", "COLUMN", "link", "folder/column"]

test "whatever another program does to FILE, and whenever, no name for it is saved to"
    with scenarios {
  file = column_names[each(0..column_names.size)]
  out = column_names[each(0..column_names.size)]
  how = each(Meddling.all)
  with_tool(() => {
    make_linked_column()
    (result, has_acted) =
      run_beside("79.57 {file} --fix 2 --save {out}", "", () => meddle(how, "column"))
    expect result.exit_code == 2 and result.stdout == ""
    left: Text? = if not has_acted {
      receipts
    } else if how is :move_aside {
      none
    } else {
      saved_by_another
    }

    expect read_file("column") == left
  })
}

test "nor is a link that's both FILE and OUT, if another program saves in its place"
    with scenarios {
  with_tool(() => {
    make_linked_column()
    (result, has_acted) =
      run_beside("79.57 link --fix 2 --save link", "", () => meddle(:rename_over, "link"))
    expect result == own_file_refusal("link") and read_file("column") == receipts
    if has_acted { expect read_file("link") == saved_by_another }
  })
}

test "but another OUT is still saved, if FILE was there to be read" with scenarios {
  how = each(Meddling.all)
  file = each("column", "link")
  with_tool(() => {
    make_linked_column()
    if each(false, true) { write_file("fixed.txt", "old") }
    (result, _) =
      run_beside("79.57 {file} --fix 2 --save fixed.txt", "", () => meddle(how, "column"))
    if how is :move_aside and result == refusal("\"{file}\": no such file or folder") { return }
    expect result.exit_code == 0
    expect read_file("fixed.txt") is some(saved) and saved.starts_with(with_line_2_fixed)
  })
}

fn mode_of(name: Str) -> Int? { file_details.metadata("./{name}", follow: true)?.mode }

test "the copy of a private column is private" with scenarios {
  with_tool(() => {
    file_details.chmod("receipts.txt", 0o600)
    expect run_command(fix_line_2).exit_code == 0
    expect mode_of("fixed.txt") == 0o600
  })
}

test "a new copy is only shared if both FILE's group and others may read it" with scenarios {
  mode = 0o600 + each(0..=0o77)
  (umask, shared_mode) = each((0o022, 0o644), (0o007, 0o660))
  with_tool(() => {
    make_linked_column()
    scenarios.main_host().edit_disk(disk => { disk.default_umask = umask })
    file_details.chmod("column", mode)
    file_details.make_symlink("linked", "to-linked")
    for arguments in ["column --save new", "link --save to-linked", "--save piped"] {
      expect run_command("79.57 --fix 2 {arguments}", input: receipts).exit_code == 0
    }

    is_shared = mode / 8 % 8 >= 4 and mode % 8 >= 4
    for name in ["new", "linked"] {
      expect mode_of(name) == if is_shared { shared_mode } else { 0o600 }
    }

    expect mode_of("piped") == 0o600
  })
}

test "an OUT that's replaced keeps its mode" with scenarios {
  mode = each(0o600, 0o640, 0o666)
  with_tool(() => {
    file_details.chmod("receipts.txt", each(0o600, 0o644))
    write_file("fixed.txt", "old")
    file_details.chmod("fixed.txt", mode)
    expect run_command(fix_line_2).exit_code == 0
    expect mode_of("fixed.txt") == mode and read_file("fixed.txt") == with_line_2_fixed
  })
}

fn expect_only_private_files() {
  for entry in io.list(".") {
    if entry.stat.kind is :file { expect mode_of(entry.name) == 0o600 }
  }
}

test "a private column never has a file that others can open, even for a moment" with scenarios {
  file = each("receipts.txt", "-")
  with_tool(() => {
    file_details.chmod("receipts.txt", 0o600)
    (result, _) =
      run_beside("79.57 {file} --fix 2 --save out", receipts, () => expect_only_private_files())
    expect result.exit_code == 0
    expect_only_private_files()
  })
}

test "nor if a private OUT is removed during the run" with scenarios {
  with_tool(() => {
    file_details.chmod("receipts.txt", 0o600)
    io.save_private("out", "old")
    (result, _) = run_beside("79.57 receipts.txt --fix 2 --save out", "", () => io.remove("out"))
    expect result.exit_code == 0
    expect_only_private_files()
  })
}

test "a correction of over 16 digits is listed, but not saved" with scenarios {
  with_tool(() => {
    write_file("long.txt", "5.25\n-99\n-99\n-99\n-99\n-99\n0.10000000000000\n")
    expect run_command("30.10 long.txt --fix 1 --save fixed.txt") == refusal(
      "can't save the copy: line 1's correction would have more than 16 digits, including its decimal places"
    )

    expect read_file("fixed.txt") is none
    expect run_command("30.10 long.txt").stdout
      .contains("  line 1: 5.25000000000000 -> 525.00000000000000 (shifted point)\n")
  })
}

test "one of just 16 digits is saved, and read back" with scenarios {
  with_tool(() => {
    expect run_command("52.60 --fix 1 --save fixed.txt", input: "5.25\n0.10000000000000\n")
      == CommandResult {
        stdout: "Saved fixed.txt with line 1: 5.25000000000000 -> 52.50000000000000 (shifted point)\n",
      }

    expect run_command("52.60 fixed.txt")
      == CommandResult { stdout: "The total of 2 amounts is 52.60000000000000, as expected.\n" }
  })
}

test "a copy of any size is read back as expected, or refused for having over 16 digits" (
  sample: AnySample,
  decimals: model.AnyDecimals,
) with scenarios {
  // The first amount's point has slipped, and it should cancel the other ten.
  typed = sample.value()
  input = "{model.text_of(typed, decimals)}\n" + "{model.text_of(-typed, decimals)}\n".repeat(10)
  with_tool(() => {
    result = run_command("0 --fix 1 --save fixed.txt", input: input)
    if typed == 0 {
      expect result.exit_code == 1
    } else if typed.abs().text().size < 16 {
      expect result.exit_code == 0
      expect run_command("0 fixed.txt").stdout.ends_with(", as expected.\n")
    } else {
      expect result.exit_code == 2 and result.stdout == "" and result.stderr.contains("16 digits")
      expect read_file("fixed.txt") is none
    }
  })
}
