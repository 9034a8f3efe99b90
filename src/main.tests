// These tests run the real main on a simulated machine.
import file_details
import sim
import server/scenarios { CommandResult, read_file, run_command, start_command, write_file }
import ./amounts
import ./model { AnySample }

// README.md's column, which is 8.10 more than 79.57.
const receipts = "12.50\n19.05\n-2.13\n54.20\n4.05\n"
const with_line_2_fixed = "12.50\n10.95\n-2.13\n54.20\n4.05\n"
const fix_line_2 = "79.57 receipts.txt --fix 2 --save fixed.txt"

// Three amounts and a blank line, which add up to 271.55.
const short_column = "12.50\n19.05\n\n240.00\n"

// Runs the scene on a machine that has the tool and receipts.txt. Whatever the scene does, that
// file has to be left as it was.
fn with_tool(scene: fn()) {
  scenarios.run(main, autostart: false, files: [("receipts.txt", receipts)], () => {
    scene()
    expect read_file("receipts.txt") == receipts
  })
}

// Puts the receipts in the file `column`, which COLUMN, link and folder/column also lead to.
fn make_linked_column() {
  scenarios.main_host().edit_disk(disk => { disk.ignores_case = true })
  write_file("column", receipts)
  file_details.make_symlink("column", "link")
  file_details.make_symlink(".", "folder")
}

fn refusal(message: Str) -> CommandResult {
  CommandResult { exit_code: 2, stderr: "slipped: {message}\n" }
}

fn own_file_refusal(out: Str) -> CommandResult {
  refusal("can't save the copy: \"{out}\" is the column's own file, which is never changed")
}

fn already_there_refusal(out: Str) -> CommandResult {
  refusal(
    "can't save the copy: \"{out}\" is already there, and is only replaced if FILE is an ordinary"
      + " file. Choose a new name"
  )
}

const max_file_operations = 40

// Runs the command, while another program acts just before one of its file operations, or not at
// all. The test is run for each of them. Returns the result, and whether that program acted.
fn run_beside(command: Str, input: Str, other_program: concurrent fn()) -> (CommandResult, Bool) {
  operation = each(1..=max_file_operations)
  (result, acted) = sim.pause_at_file_operation(
    operation,
    1m,
    () => run_command(command, input: input),
    _ => other_program(),
  )

  if operation == max_file_operations { expect acted is none }
  (result, acted is not none)
}

test "a column that's right, from a file or standard input" with scenarios {
  with_tool(() => {
    write_file("short.txt", short_column)
    right = CommandResult { stdout: "The total of 3 amounts is 271.55, as expected.\n" }
    expect run_command("271.55 short.txt") == right
    expect run_command("271.55", input: short_column) == right
    expect run_command("271.55 -", input: "\u{feff}12.5\r\n 19.05 \r\n240") == right
    expect run_command("-8.10", input: "(8.10)\n").exit_code == 0
    expect run_command("0", input: "").stdout == "The total of 0 amounts is 0.00, as expected.\n"
  })
}

// One line of a column that was exported or pasted, where amounts are often lined up by spaces.
data Row { sample: AnySample, indent: u8, has_cr: Bool, after_blank: Bool }

test "every line of the input counts in full, however it's laid out" (
  rows: List<Row>,
  has_last_newline: Bool,
) with scenarios {
  var input = ""
  for row in rows {
    ending = if row.has_cr { "\r\n" } else { "\n" }
    if row.after_blank { input.add(ending) }
    input.add("{" ".repeat(row.indent)}{model.text_of(row.sample.value(), 2)}{ending}")
  }

  total = amounts.format(rows.sum(row => i128(row.sample.value())), 2)
  with_tool(() => {
    result =
      run_command("0 --pairs 0", input: if has_last_newline { input } else { input.trim_end() })
    expect result.stdout.starts_with("The total of {rows.size.with_noun("amount")} is {total}, ")
  })
}

test "a column that's off by 8.10" with scenarios {
  with_tool(() => {
    expect run_command("276.50", input: short_column + "9.00\n4.05\n") == CommandResult {
      stdout: """
        The total of 5 amounts is 284.60, which is 8.10 more than the expected 276.50.

        3 single slips would explain it:
          line 2: 19.05 -> 10.95 (swapped pair)
          line 5: 9.00 -> 0.90 (swapped pair or shifted point or doubled digit)
          line 6: 4.05 -> -4.05 (reversed sign)

        No pair of slips would explain it.

        """,
    }
  })
}

test "a difference that takes two slips" with scenarios {
  with_tool(() => {
    write_file("short.txt", short_column)
    expect run_command("238.45 short.txt") == CommandResult {
      stdout: """
        The total of 3 amounts is 271.55, which is 33.10 more than the expected 238.45.

        No single slip would explain it.

        1 pair of slips would explain it:
          line 1: 12.50 -> -12.50 (reversed sign) and line 2: 19.05 -> 10.95 (swapped pair)

        """,
    }
  })
}

test "--pairs shortens the list of pairs, and never the single slips" with scenarios {
  with_tool(() => {
    input = "19.05\n-2.13\n54.20\n"
    opening = """
      The total of 3 amounts is 71.12, which is 8.10 more than the expected 63.02.

      1 single slip would explain it:
        line 1: 19.05 -> 10.95 (swapped pair)

      2 pairs of slips would explain it:

      """
    chain = "  line 2: -2.13 -> -1.23 (swapped pair) -> -10.23 (swapped pair)\n"
    pair = "  line 2: -2.13 -> -1.23 (swapped pair) and line 3: 54.20 -> 45.20 (swapped pair)\n"
    expect run_command("63.02 --pairs 0", input: input)
      == CommandResult { stdout: "{opening}  (2 not listed)\n" }
    expect run_command("63.02 --pairs 1", input: input).stdout
      == "{opening}{chain}  (1 not listed)\n"
    expect run_command("63.02 --pairs 2", input: input).stdout == "{opening}{chain}{pair}"
    expect run_command("63.02 --pairs 3", input: input).stdout == "{opening}{chain}{pair}"
    expect run_command("63.02 --pairs -1", input: input).exit_code == 2
  })
}

test "a large count of pairs has commas" with scenarios {
  with_tool(() => {
    output = run_command("118.08 --pairs 0", input: "1.23\n".repeat(100)).stdout
    expect output.ends_with("\n4,950 pairs of slips would explain it:\n  (4,950 not listed)\n")
  })
}

test "a difference that nothing explains" with scenarios {
  with_tool(() => {
    write_file("short.txt", short_column)
    expect run_command("1,000 short.txt") == CommandResult {
      exit_code: 1,
      stdout: """
        The total of 3 amounts is 271.55, which is 728.45 less than the expected 1,000.00.

        No single slip would explain it.

        No pair of slips would explain it.

        """,
    }
  })
}

test "extra decimal places aren't rounded away" with scenarios {
  with_tool(() => {
    expect run_command("3", input: "1\n2.001\n").stdout.starts_with(
      "The total of 2 amounts is 3.001, which is 0.001 more than the expected 3.000.\n"
    )
  })
}

test "a total can be larger than 64 bits" with scenarios {
  with_tool(() => {
    result = run_command("0", input: "99999999999999.99\n".repeat(1000))
    expect result.exit_code == 1
    expect result.stdout.starts_with("The total of 1,000 amounts is 99,999,999,999,999,990.00,")
  })
}

test "bad input is refused, with its line" with scenarios {
  with_tool(() => {
    not_an_amount = "expected one amount, such as 1,204.50 or -8.10"
    too_long = "an amount can have at most 16 digits, including its decimal places"
    expect run_command("1", input: "1\n\nrent\n") == refusal("line 3: {not_an_amount}")
    expect run_command("1", input: "0.001\n999999999999999\n") == refusal("line 2: {too_long}")
    expect run_command("receipts.txt") == refusal("the expected total: {not_an_amount}")
    expect run_command("100000000000000 receipts.txt") == refusal("the expected total: {too_long}")
    expect run_command("1 missing") == refusal("\"missing\": no such file or folder")
    expect run_command("").exit_code == 2
  })
}

test "an amount whose decimal places leave no room for another is named" with scenarios {
  with_tool(() => {
    expect run_command("1", input: "99999999999999\n0.001\n")
      == refusal("line 2: its 3 decimal places would give line 1 more than 16 digits")

    noisy = "240.00\n12.50\n1.10000000000001\n"
    expect run_command("53.60", input: noisy)
      == refusal("line 3: its 14 decimal places would give line 1 more than 16 digits")
    expect run_command("253.60", input: noisy)
      == refusal("line 3: its 14 decimal places would give the expected total more than 16 digits")
    expect run_command("12.5000000000000", input: "1250.00\n")
      == refusal("the expected total: its 13 decimal places would give line 1 more than 16 digits")
  })
}

test "the file of amounts is left as it was" with scenarios {
  with_tool(() => {
    _ = run_command("79.57 receipts.txt")
    expect read_file("receipts.txt") == receipts
  })
}

test "a reader that goes away ends the tool with 141" with scenarios {
  with_tool(() => {
    process = start_command("1 receipts.txt")
    process.close_output()
    expect process.wait_for_exit(1m) == 141
  })
}

test "--wide finds wrong and dropped digits" with scenarios {
  with_tool(() => {
    expect run_command("37.52 --wide", input: "12.40\n25.18\n") == CommandResult {
      stdout: """
        The total of 2 amounts is 37.58, which is 0.06 more than the expected 37.52.

        2 single slips would explain it:
          line 1: 12.40 -> 12.34 (dropped digit)
          line 2: 25.18 -> 25.12 (wrong digit)

        Look also for a missing amount of -0.06.

        No pair of slips would explain it.

        """,
    }
  })
}

test "--wide finds a digit that was dropped after the point, and closed up from the left"
    with scenarios {
  with_tool(() => {
    expect run_command("87.90 --wide", input: "1.24\n75.56\n") == CommandResult {
      stdout: """
        The total of 2 amounts is 76.80, which is 11.10 less than the expected 87.90.

        1 single slip would explain it:
          line 1: 1.24 -> 12.34 (dropped digit)

        Look also for a missing amount of 11.10.

        No pair of slips would explain it.

        """,
    }
  })
}

test "an amount that a dropped digit explains isn't listed again with two slips" with scenarios {
  with_tool(() => {
    expect run_command("1,203.00 --wide", input: "123.00\n") == CommandResult {
      stdout: """
        The total of 1 amount is 123.00, which is 1,080.00 less than the expected 1,203.00.

        1 single slip would explain it:
          line 1: 123.00 -> 1,203.00 (dropped digit)

        Look also for a missing amount of 1,080.00.

        No pair of slips would explain it.

        """,
    }
  })
}

test "a missing amount doesn't count as an explanation" with scenarios {
  with_tool(() => {
    expect run_command("123.94 --wide", input: "47.36\n12.51\n") == CommandResult {
      exit_code: 1,
      stdout: """
        The total of 2 amounts is 59.87, which is 64.07 less than the expected 123.94.

        No single slip would explain it.

        Look also for a missing amount of 64.07.

        No pair of slips would explain it.

        """,
    }
  })
}

test "a right total gets only the summary with --wide too" with scenarios {
  with_tool(() => {
    expect run_command("0 --wide", input: "5\n5\n-5\n-5\n")
      == CommandResult { stdout: "The total of 4 amounts is 0.00, as expected.\n" }
  })
}

test "--wide finds a repeat, however it's written" with scenarios {
  with_tool(() => {
    expect run_command("91.03 --wide", input: "47.36\n12.50\n\n31.17\n+47.36\n") == CommandResult {
      stdout: """
        The total of 4 amounts is 138.39, which is 47.36 more than the expected 91.03.

        1 single slip would explain it:
          line 5: 47.36 -> 0.00 (repeat of line 1)

        Look also for a missing amount of -47.36.

        No pair of slips would explain it.

        """,
    }
  })
}

test "slips that only a wrong or dropped digit explains come after the others" with scenarios {
  with_tool(() => {
    expect run_command("44.49 --wide", input: "37.12\n5\n7.37\n5.00\n-5.00\n") == CommandResult {
      stdout: """
        The total of 5 amounts is 49.49, which is 5.00 more than the expected 44.49.

        4 single slips would explain it:
          line 4: 5.00 -> 0.00 (wrong digit or repeat of line 2)
          line 1: 37.12 -> 32.12 (wrong digit)
          line 2: 5.00 -> 0.00 (wrong digit)
          line 3: 7.37 -> 2.37 (wrong digit)

        Look also for a missing amount of -5.00.

        No pair of slips would explain it.

        """,
    }
  })
}

test "a repeat names the line of the first copy, counting blank lines" with scenarios {
  with_tool(() => {
    expect run_command("-16.20 --wide", input: "\n(8.10)\n\n-8.1\n-8.10\n").stdout.lines()[2..5]
      == [
        "2 single slips would explain it:",
        "  line 4: -8.10 -> 0.00 (repeat of line 2)",
        "  line 5: -8.10 -> 0.00 (repeat of line 2)",
      ]
  })
}

test "a repeat in a pair names the first copy that the pair leaves alone" with scenarios {
  with_tool(() => {
    expect run_command("99.40 --wide --pairs 2", input: "54.20\n54.20\n54.20\n") == CommandResult {
      stdout: """
        The total of 3 amounts is 162.60, which is 63.20 more than the expected 99.40.

        No single slip would explain it.

        Look also for a missing amount of -63.20.

        3 pairs of slips would explain it:
          line 1: 54.20 -> 45.20 (swapped pair) and line 3: 54.20 -> 0.00 (repeat of line 2)
          line 2: 54.20 -> 0.00 (repeat of line 1) and line 3: 54.20 -> 45.20 (swapped pair)
          (1 not listed)

        """,
    }
  })
}

test "two repeats make a pair" with scenarios {
  with_tool(() => {
    expect run_command("18.37 --wide", input: "18.37\n18.37\n18.37\n") == CommandResult {
      stdout: """
        The total of 3 amounts is 55.11, which is 36.74 more than the expected 18.37.

        3 single slips would explain it:
          line 1: 18.37 -> -18.37 (reversed sign)
          line 2: 18.37 -> -18.37 (reversed sign)
          line 3: 18.37 -> -18.37 (reversed sign)

        Look also for a missing amount of -36.74.

        1 pair of slips would explain it:
          line 2: 18.37 -> 0.00 (repeat of line 1) and line 3: 18.37 -> 0.00 (repeat of line 1)

        """,
    }
  })
}

test "--fix saves a copy that adds up, and a later copy replaces it" with scenarios {
  with_tool(() => {
    expect run_command(fix_line_2)
      == CommandResult { stdout: "Saved fixed.txt with line 2: 19.05 -> 10.95 (swapped pair)\n" }
    expect read_file("fixed.txt") == with_line_2_fixed
    expect run_command("79.57 fixed.txt")
      == CommandResult { stdout: "The total of 5 amounts is 79.57, as expected.\n" }

    expect run_command("79.57 receipts.txt --fix 5 --save fixed.txt")
      == CommandResult { stdout: "Saved fixed.txt with line 5: 4.05 -> -4.05 (reversed sign)\n" }
    expect run_command("87.67 fixed.txt --pairs 0") == CommandResult {
      stdout: """
        The total of 5 amounts is 79.57, which is 8.10 less than the expected 87.67.

        1 single slip would explain it:
          line 5: -4.05 -> 4.05 (reversed sign)

        No pair of slips would explain it.

        """,
    }
  })
}

test "--fix strikes out a repeat from standard input with --wide" with scenarios {
  with_tool(() => {
    input = "47.36\r\n12.5\r\n\r\n(3.17)\r\n +47.36\r\n"
    expect run_command("56.69 --fix 5 --save fixed.txt", input: input).exit_code == 1
    expect run_command("56.69 --wide --fix 5 --save fixed.txt", input: input)
      == CommandResult { stdout: "Saved fixed.txt with line 5: 47.36 -> 0.00 (repeat of line 1)\n" }
    expect read_file("fixed.txt") == "47.36\r\n12.5\r\n\r\n(3.17)\r\n 0.00\r\n"
  })
}

test "OUT is printed as it was given, and --pairs makes no difference" with scenarios {
  with_tool(() => {
    for out in ["./fixed.txt", ".//./fixed.txt", "März 2027.txt"] {
      expect run_command("79.57 receipts.txt --pairs 0 --fix 2 --save '{out}'")
        == CommandResult { stdout: "Saved {out} with line 2: 19.05 -> 10.95 (swapped pair)\n" }
    }
  })
}

test "a line that no single slip fits leaves OUT as it was" with scenarios {
  with_tool(() => {
    write_file("fixed.txt", "old")
    for (total, line) in [("79.57", 3), ("79.57", 6), ("79.57", 0), ("79.57", -1), ("87.67", 2)] {
      expect run_command("{total} receipts.txt --fix {line} --save fixed.txt")
        == CommandResult { exit_code: 1, stderr: "slipped: no single slip fits line {line}\n" }
    }

    expect read_file("fixed.txt") == "old"
  })
}

test "--fix and --save need each other" with scenarios {
  with_tool(() => {
    for option in ["--fix 2", "--save fixed.txt"] {
      result = run_command("79.57 receipts.txt {option}")
      expect result.exit_code == 2 and result.stdout == ""
      expect result.stderr.contains("--fix and --save have to be given together")
    }

    expect read_file("fixed.txt") is none
  })
}

test "nothing is saved from bad input, or in a folder that isn't there" with scenarios {
  with_tool(() => {
    expect run_command("79.57 missing --fix 2 --save fixed.txt")
      == refusal("\"missing\": no such file or folder")
    expect run_command("79.57 --fix 2 --save fixed.txt", input: receipts + "rent")
      == refusal("line 6: expected one amount, such as 1,204.50 or -8.10")
    expect run_command("79.57 receipts.txt --fix 2 --save nowhere/fixed.txt")
      == refusal("can't save the copy: \"nowhere/fixed.txt\": no such file or folder")
    expect read_file("fixed.txt") is none
  })
}

test "the column's own file is never replaced, though a copy of it may be" with scenarios {
  with_tool(() => {
    for out in ["receipts.txt", "./receipts.txt"] {
      expect run_command("79.57 receipts.txt --fix 2 --save {out}") == own_file_refusal(out)
    }

    expect run_command("79.57 --fix 2 --save receipts.txt", input: receipts)
      == already_there_refusal("receipts.txt")

    write_file("fixed.txt", receipts)
    expect run_command(fix_line_2).exit_code == 0
    expect read_file("fixed.txt") == with_line_2_fixed
    expect run_command("79.57 --fix 5 --save fixed.txt", input: receipts)
      == already_there_refusal("fixed.txt")
  })
}

test "a full disk leaves OUT as it was" with scenarios {
  with_tool(() => {
    write_file("fixed.txt", "old")
    scenarios.main_host().edit_disk(disk => { disk.free_bytes = 10 })
    expect run_command(fix_line_2)
      == refusal("can't save the copy: \"fixed.txt\": the disk is full")
    expect read_file("fixed.txt") == "old"
  })
}

test "a sync that fails exits with 2 before OUT is replaced, and with 101 after" with scenarios {
  (good_syncs, exit_code, left) = each((0, 2, "old"), (1, 101, with_line_2_fixed))
  with_tool(() => {
    write_file("fixed.txt", "old")
    scenarios.main_host().edit_disk(disk => { disk.syncs_before_failure = good_syncs })
    result = run_command(fix_line_2)
    expect result.exit_code == exit_code and result.stdout == ""
    expect read_file("fixed.txt") == left
  })
}

test "a kill, a power cut or a failing disk never leaves OUT half written" with scenarios {
  is_replacing = each(false, true)
  with_tool(() => {
    if is_replacing { write_file("fixed.txt", "old") }
    scenarios.check_all_or_nothing(fix_line_2)
  })
}

test "nor is a new OUT from standard input" with scenarios {
  with_tool(() => {
    scenarios.check_all_or_nothing("79.57 --fix 2 --save fixed.txt", input: receipts)
  })
}

test "of two runs that save standard input to one name at once, the second is refused"
    with scenarios {
  with_tool(() => {
    scenarios.check_concurrent(
      "79.57 --fix 2 --save fixed.txt",
      "79.57 --fix 5 --save fixed.txt",
      first_input: receipts,
      second_input: receipts,
    )
  })
}

test "two runs that save to one name at once leave one of their copies" with scenarios {
  with_tool(() => {
    scenarios.check_concurrent(fix_line_2, "79.57 receipts.txt --fix 5 --save fixed.txt")
  })
}

test "a ledger isn't replaced by the column that was cut from it" with scenarios {
  with_tool(() => {
    ledger = "Rent,12.50\nFuel,19.05\n"
    write_file("ledger.csv", ledger)
    expect run_command("23.45 --fix 2 --save ledger.csv", input: "12.50\n19.05\n")
      == already_there_refusal("ledger.csv")
    expect read_file("ledger.csv") == ledger
  })
}

test "part of a file can be fixed under a new name, but not in that file" with scenarios {
  with_tool(() => {
    tail = "19.05\n-2.13\n54.20\n4.05\n"
    expect run_command("67.07 --fix 1 --save receipts.txt", input: tail)
      == already_there_refusal("receipts.txt")
    expect run_command("87.67 receipts.txt")
      == CommandResult { stdout: "The total of 5 amounts is 87.67, as expected.\n" }
    expect run_command("67.07 --fix 1 --save fixed.txt", input: tail)
      == CommandResult { stdout: "Saved fixed.txt with line 1: 19.05 -> 10.95 (swapped pair)\n" }
    expect run_command("67.07 --fix 2 --save fixed.txt", input: tail)
      == CommandResult { exit_code: 1, stderr: "slipped: no single slip fits line 2\n" }
  })
}

test "standard input replaces no file, whatever it holds" (held: List<u8>) with scenarios {
  with_tool(() => {
    write_file("fixed.txt", held)
    expect run_command("79.57 --fix 2 --save fixed.txt", input: receipts)
      == already_there_refusal("fixed.txt")
    expect scenarios.read_file_bytes("fixed.txt") == held
  })
}

test "nor one that another program makes during the run" with scenarios {
  with_tool(() => {
    (result, _) = run_beside("79.57 --fix 2 --save fixed.txt", receipts, () => {
      if read_file("fixed.txt") is none {
        write_file("fixed.txt", "theirs")
        write_file("was_first", "")
      }
    })

    if read_file("was_first") is none {
      expect result.exit_code == 0 and read_file("fixed.txt") == with_line_2_fixed
    } else {
      expect read_file("fixed.txt") == "theirs" and result == already_there_refusal("fixed.txt")
    }
  })
}

// Their version still has a slip on line 2, whichever version the run reads.
const saved_by_another = receipts + "0.00\n"

test "FILE isn't replaced after another program has saved it during the run" with scenarios {
  with_tool(() => {
    write_file("big.txt", receipts)
    write_file("new.txt", saved_by_another)
    (result, has_saved) = run_beside("79.57 big.txt --fix 2 --save big.txt", "", () => {
      io.rename("new.txt", "big.txt")
    })

    expect result == own_file_refusal("big.txt")
    expect read_file("big.txt") == if has_saved { saved_by_another } else { receipts }
  })
}

// What another program may do to a file while it's saving it.
type Meddling = rename_over | write_in_place | remove_and_write | move_aside

fn meddle(how: Meddling, name: Path) {
  match how {
    :rename_over => {
      io.save("theirs", saved_by_another)
      io.rename("theirs", name)
    }
    :write_in_place => io.open_to_write(name).add("0.00\n")
    :remove_and_write => {
      io.remove(name)
      io.save(name, saved_by_another)
    }
    :move_aside => io.rename(name, "backup")
  }
}

const column_names: List<Text> = ["column", "COLUMN", "link", "folder/column"]

test "whatever another program does to FILE, and whenever, no name for it is saved to"
    with scenarios {
  file = column_names[each(0..column_names.size)]
  out = column_names[each(0..column_names.size)]
  how = each(Meddling.all)
  with_tool(() => {
    make_linked_column()
    (result, has_acted) =
      run_beside("79.57 {file} --fix 2 --save {out}", "", () => meddle(how, "column"))
    expect result.exit_code == 2 and result.stdout == ""
    left: Text? = if not has_acted {
      receipts
    } else if how is :move_aside {
      none
    } else {
      saved_by_another
    }

    expect read_file("column") == left
  })
}

test "nor is a link that's both FILE and OUT, if another program saves in its place"
    with scenarios {
  with_tool(() => {
    make_linked_column()
    (result, has_acted) =
      run_beside("79.57 link --fix 2 --save link", "", () => meddle(:rename_over, "link"))
    expect result == own_file_refusal("link") and read_file("column") == receipts
    if has_acted { expect read_file("link") == saved_by_another }
  })
}

test "but another OUT is still saved, if FILE was there to be read" with scenarios {
  how = each(Meddling.all)
  file = each("column", "link")
  with_tool(() => {
    make_linked_column()
    if each(false, true) { write_file("fixed.txt", "old") }
    (result, _) =
      run_beside("79.57 {file} --fix 2 --save fixed.txt", "", () => meddle(how, "column"))
    if how is :move_aside and result == refusal("\"{file}\": no such file or folder") { return }
    expect result.exit_code == 0
    expect read_file("fixed.txt") is some(saved) and saved.starts_with(with_line_2_fixed)
  })
}

fn mode_of(name: Str) -> Int? { file_details.metadata("./{name}", follow: true)?.mode }

test "the copy of a private column is private" with scenarios {
  with_tool(() => {
    file_details.chmod("receipts.txt", 0o600)
    expect run_command(fix_line_2).exit_code == 0
    expect mode_of("fixed.txt") == 0o600
  })
}

test "a new copy is only shared if both FILE's group and others may read it" with scenarios {
  mode = 0o600 + each(0..=0o77)
  (umask, shared_mode) = each((0o022, 0o644), (0o007, 0o660))
  with_tool(() => {
    make_linked_column()
    scenarios.main_host().edit_disk(disk => { disk.default_umask = umask })
    file_details.chmod("column", mode)
    file_details.make_symlink("linked", "to-linked")
    for arguments in ["column --save new", "link --save to-linked", "--save piped"] {
      expect run_command("79.57 --fix 2 {arguments}", input: receipts).exit_code == 0
    }

    is_shared = mode / 8 % 8 >= 4 and mode % 8 >= 4
    for name in ["new", "linked"] {
      expect mode_of(name) == if is_shared { shared_mode } else { 0o600 }
    }

    expect mode_of("piped") == 0o600
  })
}

test "an OUT that's replaced keeps its mode" with scenarios {
  mode = each(0o600, 0o640, 0o666)
  with_tool(() => {
    file_details.chmod("receipts.txt", each(0o600, 0o644))
    write_file("fixed.txt", "old")
    file_details.chmod("fixed.txt", mode)
    expect run_command(fix_line_2).exit_code == 0
    expect mode_of("fixed.txt") == mode and read_file("fixed.txt") == with_line_2_fixed
  })
}

fn expect_only_private_files() {
  for entry in io.list(".") {
    if entry.stat.kind is :file { expect mode_of(entry.name) == 0o600 }
  }
}

test "a private column never has a file that others can open, even for a moment" with scenarios {
  file = each("receipts.txt", "-")
  with_tool(() => {
    file_details.chmod("receipts.txt", 0o600)
    (result, _) =
      run_beside("79.57 {file} --fix 2 --save out", receipts, () => expect_only_private_files())
    expect result.exit_code == 0
    expect_only_private_files()
  })
}

test "nor if a private OUT is removed during the run" with scenarios {
  with_tool(() => {
    file_details.chmod("receipts.txt", 0o600)
    io.save_private("out", "old")
    (result, _) = run_beside("79.57 receipts.txt --fix 2 --save out", "", () => io.remove("out"))
    expect result.exit_code == 0
    expect_only_private_files()
  })
}

test "a correction of over 16 digits is listed, but not saved" with scenarios {
  with_tool(() => {
    write_file("long.txt", "5.25\n-99\n-99\n-99\n-99\n-99\n0.10000000000000\n")
    expect run_command("30.10 long.txt --fix 1 --save fixed.txt") == refusal(
      "can't save the copy: line 1's correction would have more than 16 digits, including its decimal places"
    )

    expect read_file("fixed.txt") is none
    expect run_command("30.10 long.txt").stdout
      .contains("  line 1: 5.25000000000000 -> 525.00000000000000 (shifted point)\n")
  })
}

test "one of just 16 digits is saved, and read back" with scenarios {
  with_tool(() => {
    expect run_command("52.60 --fix 1 --save fixed.txt", input: "5.25\n0.10000000000000\n")
      == CommandResult {
        stdout: "Saved fixed.txt with line 1: 5.25000000000000 -> 52.50000000000000 (shifted point)\n",
      }

    expect run_command("52.60 fixed.txt")
      == CommandResult { stdout: "The total of 2 amounts is 52.60000000000000, as expected.\n" }
  })
}

test "a copy of any size is read back as expected, or refused for having over 16 digits" (
  sample: AnySample,
  decimals: model.AnyDecimals,
) with scenarios {
  // The first amount's point has slipped, and it should cancel the other ten.
  typed = sample.value()
  input = "{model.text_of(typed, decimals)}\n" + "{model.text_of(-typed, decimals)}\n".repeat(10)
  with_tool(() => {
    result = run_command("0 --fix 1 --save fixed.txt", input: input)
    if typed == 0 {
      expect result.exit_code == 1
    } else if typed.abs().text().size < 16 {
      expect result.exit_code == 0
      expect run_command("0 fixed.txt").stdout.ends_with(", as expected.\n")
    } else {
      expect result.exit_code == 2 and result.stdout == "" and result.stderr.contains("16 digits")
      expect read_file("fixed.txt") is none
    }
  })
}
