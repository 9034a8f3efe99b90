// The report that the command prints, and its exit code.
import server/scenarios { CommandResult, run_command, start_command, write_file }
import ../main { short_column, with_tool }

test "README.md's column gets its single slips, and then its pairs" with scenarios {
  with_tool(() => {
    expect run_command("79.57 receipts.txt") == CommandResult {
      stdout: """
        The total of 5 amounts is 87.67, which is 8.10 more than the expected 79.57.

        2 single slips would explain it:
          line 2: 19.05 -> 10.95 (swapped pair)
          line 5: 4.05 -> -4.05 (reversed sign)

        2 pairs of slips would explain it:
          line 3: -2.13 -> -1.23 (swapped pair) -> -10.23 (swapped pair)
          line 3: -2.13 -> -1.23 (swapped pair) and line 4: 54.20 -> 45.20 (swapped pair)

        """,
    }
  })
}

test "a column that's off by 8.10 gets each single slip, with all of its kinds" with scenarios {
  with_tool(() => {
    expect run_command("276.50", input: short_column + "9.00\n4.05\n") == CommandResult {
      stdout: """
        The total of 5 amounts is 284.60, which is 8.10 more than the expected 276.50.

        3 single slips would explain it:
          line 2: 19.05 -> 10.95 (swapped pair)
          line 5: 9.00 -> 0.90 (swapped pair or shifted point or doubled digit)
          line 6: 4.05 -> -4.05 (reversed sign)

        No pair of slips would explain it.

        """,
    }
  })
}

test "a difference that takes two slips gets a pair" with scenarios {
  with_tool(() => {
    write_file("short.txt", short_column)
    expect run_command("238.45 short.txt") == CommandResult {
      stdout: """
        The total of 3 amounts is 271.55, which is 33.10 more than the expected 238.45.

        No single slip would explain it.

        1 pair of slips would explain it:
          line 1: 12.50 -> -12.50 (reversed sign) and line 2: 19.05 -> 10.95 (swapped pair)

        """,
    }
  })
}

test "a difference that nothing explains exits with 1" with scenarios {
  with_tool(() => {
    write_file("short.txt", short_column)
    expect run_command("1,000 short.txt") == CommandResult {
      exit_code: 1,
      stdout: """
        The total of 3 amounts is 271.55, which is 728.45 less than the expected 1,000.00.

        No single slip would explain it.

        No pair of slips would explain it.

        """,
    }
  })
}

test "--pairs shortens the list of pairs, and never the single slips" with scenarios {
  with_tool(() => {
    input = "19.05\n-2.13\n54.20\n"
    opening = """
      The total of 3 amounts is 71.12, which is 8.10 more than the expected 63.02.

      1 single slip would explain it:
        line 1: 19.05 -> 10.95 (swapped pair)

      2 pairs of slips would explain it:

      """
    chain = "  line 2: -2.13 -> -1.23 (swapped pair) -> -10.23 (swapped pair)\n"
    pair = "  line 2: -2.13 -> -1.23 (swapped pair) and line 3: 54.20 -> 45.20 (swapped pair)\n"
    expect run_command("63.02 --pairs 0", input: input)
      == CommandResult { stdout: "{opening}  (2 not listed)\n" }
    expect run_command("63.02 --pairs 1", input: input).stdout
      == "{opening}{chain}  (1 not listed)\n"
    expect run_command("63.02 --pairs 2", input: input).stdout == "{opening}{chain}{pair}"
    expect run_command("63.02 --pairs 3", input: input).stdout == "{opening}{chain}{pair}"
    expect run_command("63.02 --pairs -1", input: input).exit_code == 2
  })
}

test "a large count of pairs has commas" with scenarios {
  with_tool(() => {
    output = run_command("118.08 --pairs 0", input: "1.23\n".repeat(100)).stdout
    expect output.ends_with("\n4,950 pairs of slips would explain it:\n  (4,950 not listed)\n")
  })
}

test "a reader that goes away ends the tool with 141" with scenarios {
  with_tool(() => {
    process = start_command("1 receipts.txt")
    process.close_output()
    expect process.wait_for_exit(1m) == 141
  })
}
