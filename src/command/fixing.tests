// What --fix saves and prints, and when it saves nothing.
import server/scenarios { CommandResult, read_file, run_command, write_file }
import ../main { fix_line_2, receipts, refusal, with_line_2_fixed, with_tool }
import ../model { AnySample }

test "--fix saves a copy that adds up, and a later copy replaces it" with scenarios {
  with_tool(() => {
    expect run_command(fix_line_2)
      == CommandResult { stdout: "Saved fixed.txt with line 2: 19.05 -> 10.95 (swapped pair)\n" }
    expect read_file("fixed.txt") == with_line_2_fixed
    expect run_command("79.57 fixed.txt")
      == CommandResult { stdout: "The total of 5 amounts is 79.57, as expected.\n" }

    expect run_command("79.57 receipts.txt --fix 5 --save fixed.txt")
      == CommandResult { stdout: "Saved fixed.txt with line 5: 4.05 -> -4.05 (reversed sign)\n" }
    expect run_command("87.67 fixed.txt --pairs 0") == CommandResult {
      stdout: """
        The total of 5 amounts is 79.57, which is 8.10 less than the expected 87.67.

        1 single slip would explain it:
          line 5: -4.05 -> 4.05 (reversed sign)

        No pair of slips would explain it.

        """,
    }
  })
}

test "--fix strikes out a repeat from standard input with --wide" with scenarios {
  with_tool(() => {
    input = "47.36\r\n12.5\r\n\r\n(3.17)\r\n +47.36\r\n"
    expect run_command("56.69 --fix 5 --save fixed.txt", input: input).exit_code == 1
    expect run_command("56.69 --wide --fix 5 --save fixed.txt", input: input)
      == CommandResult { stdout: "Saved fixed.txt with line 5: 47.36 -> 0.00 (repeat of line 1)\n" }
    expect read_file("fixed.txt") == "47.36\r\n12.5\r\n\r\n(3.17)\r\n 0.00\r\n"
  })
}

test "a correction is saved with all of the column's decimal places" with scenarios {
  with_tool(() => {
    expect run_command("13.34 --fix 1 --save fixed.txt", input: "1.234\n1\n")
      == CommandResult { stdout: "Saved fixed.txt with line 1: 1.234 -> 12.340 (shifted point)\n" }
    expect read_file("fixed.txt") == "12.340\n1\n"
  })
}

test "OUT is printed as it was given, and --pairs makes no difference" with scenarios {
  with_tool(() => {
    for out in ["./fixed.txt", ".//./fixed.txt", "März 2027.txt"] {
      expect run_command("79.57 receipts.txt --pairs 0 --fix 2 --save '{out}'")
        == CommandResult { stdout: "Saved {out} with line 2: 19.05 -> 10.95 (swapped pair)\n" }
    }
  })
}

test "a line that no single slip fits leaves OUT as it was" with scenarios {
  with_tool(() => {
    write_file("fixed.txt", "old")
    for (total, line) in [("79.57", 3), ("79.57", 6), ("79.57", 0), ("79.57", -1), ("87.67", 2)] {
      expect run_command("{total} receipts.txt --fix {line} --save fixed.txt")
        == CommandResult { exit_code: 1, stderr: "slipped: no single slip fits line {line}\n" }
    }

    expect read_file("fixed.txt") == "old"
  })
}

test "--fix 0 names a line that isn't there, and makes no file" with scenarios {
  with_tool(() => {
    expect run_command("79.57 receipts.txt --fix 0 --save fixed.txt")
      == CommandResult { exit_code: 1, stderr: "slipped: no single slip fits line 0\n" }
    expect read_file("fixed.txt") is none
  })
}

test "--fix and --save need each other" with scenarios {
  with_tool(() => {
    for option in ["--fix 2", "--save fixed.txt"] {
      result = run_command("79.57 receipts.txt {option}")
      expect result.exit_code == 2 and result.stdout == ""
      expect result.stderr.contains("--fix and --save have to be given together")
    }

    expect read_file("fixed.txt") is none
  })
}

test "nothing is saved from bad input, or in a folder that isn't there" with scenarios {
  with_tool(() => {
    expect run_command("79.57 missing --fix 2 --save fixed.txt")
      == refusal("\"missing\": no such file or folder")
    expect run_command("79.57 --fix 2 --save fixed.txt", input: receipts + "rent")
      == refusal("line 6: expected one amount, such as 1,204.50 or -8.10")
    expect run_command("79.57 receipts.txt --fix 2 --save nowhere/fixed.txt")
      == refusal("can't save the copy: \"nowhere/fixed.txt\": no such file or folder")
    expect read_file("fixed.txt") is none
  })
}

test "a correction of over 16 digits is listed, but not saved" with scenarios {
  with_tool(() => {
    write_file("long.txt", "5.25\n-99\n-99\n-99\n-99\n-99\n0.10000000000000\n")
    expect run_command("30.10 long.txt --fix 1 --save fixed.txt") == refusal(
      "can't save the copy: line 1's correction would have more than 16 digits, including its decimal places"
    )

    expect read_file("fixed.txt") is none
    expect run_command("30.10 long.txt").stdout
      .contains("  line 1: 5.25000000000000 -> 525.00000000000000 (shifted point)\n")
  })
}

test "a correction of just 16 digits is saved, and read back" with scenarios {
  with_tool(() => {
    expect run_command("52.60 --fix 1 --save fixed.txt", input: "5.25\n0.10000000000000\n")
      == CommandResult {
        stdout: "Saved fixed.txt with line 1: 5.25000000000000 -> 52.50000000000000 (shifted point)\n",
      }

    expect run_command("52.60 fixed.txt")
      == CommandResult { stdout: "The total of 2 amounts is 52.60000000000000, as expected.\n" }
  })
}

test "a copy of any size is read back as expected, or refused for having over 16 digits" (
  sample: AnySample,
  decimals: model.AnyDecimals,
) with scenarios {
  // The first amount's point has slipped, and it should cancel the other ten.
  typed = sample.value()
  input = "{model.text_of(typed, decimals)}\n" + "{model.text_of(-typed, decimals)}\n".repeat(10)
  with_tool(() => {
    result = run_command("0 --fix 1 --save fixed.txt", input: input)
    if typed == 0 {
      expect result.exit_code == 1
    } else if typed.abs().text().size < 16 {
      expect result.exit_code == 0
      expect run_command("0 fixed.txt").stdout.ends_with(", as expected.\n")
    } else {
      expect result.exit_code == 2 and result.stdout == "" and result.stderr.contains("16 digits")
      expect read_file("fixed.txt") is none
    }
  })
}
