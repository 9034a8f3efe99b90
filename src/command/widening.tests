// What --wide adds to the report.
import server/scenarios { CommandResult, run_command }
import ../main { with_tool }

test "--wide finds wrong and dropped digits" with scenarios {
  with_tool(() => {
    expect run_command("37.52 --wide", input: "12.40\n25.18\n") == CommandResult {
      stdout: """
        The total of 2 amounts is 37.58, which is 0.06 more than the expected 37.52.

        2 single slips would explain it:
          line 1: 12.40 -> 12.34 (dropped digit)
          line 2: 25.18 -> 25.12 (wrong digit)

        Look also for a missing amount of -0.06.

        No pair of slips would explain it.

        """,
    }
  })
}

test "--wide finds a digit that was dropped after the point, and closed up from the left"
    with scenarios {
  with_tool(() => {
    expect run_command("87.90 --wide", input: "1.24\n75.56\n") == CommandResult {
      stdout: """
        The total of 2 amounts is 76.80, which is 11.10 less than the expected 87.90.

        1 single slip would explain it:
          line 1: 1.24 -> 12.34 (dropped digit)

        Look also for a missing amount of 11.10.

        No pair of slips would explain it.

        """,
    }
  })
}

test "an amount that a dropped digit explains isn't listed again with two slips" with scenarios {
  with_tool(() => {
    expect run_command("1,203.00 --wide", input: "123.00\n") == CommandResult {
      stdout: """
        The total of 1 amount is 123.00, which is 1,080.00 less than the expected 1,203.00.

        1 single slip would explain it:
          line 1: 123.00 -> 1,203.00 (dropped digit)

        Look also for a missing amount of 1,080.00.

        No pair of slips would explain it.

        """,
    }
  })
}

test "slips that only a wrong or dropped digit explains come after the others" with scenarios {
  with_tool(() => {
    expect run_command("44.49 --wide", input: "37.12\n5\n7.37\n5.00\n-5.00\n") == CommandResult {
      stdout: """
        The total of 5 amounts is 49.49, which is 5.00 more than the expected 44.49.

        4 single slips would explain it:
          line 4: 5.00 -> 0.00 (wrong digit or repeat of line 2)
          line 1: 37.12 -> 32.12 (wrong digit)
          line 2: 5.00 -> 0.00 (wrong digit)
          line 3: 7.37 -> 2.37 (wrong digit)

        Look also for a missing amount of -5.00.

        No pair of slips would explain it.

        """,
    }
  })
}

test "a missing amount doesn't count as an explanation" with scenarios {
  with_tool(() => {
    expect run_command("123.94 --wide", input: "47.36\n12.51\n") == CommandResult {
      exit_code: 1,
      stdout: """
        The total of 2 amounts is 59.87, which is 64.07 less than the expected 123.94.

        No single slip would explain it.

        Look also for a missing amount of 64.07.

        No pair of slips would explain it.

        """,
    }
  })
}

test "a right total gets only the summary with --wide too" with scenarios {
  with_tool(() => {
    expect run_command("0 --wide", input: "5\n5\n-5\n-5\n")
      == CommandResult { stdout: "The total of 4 amounts is 0.00, as expected.\n" }
  })
}

test "--wide finds a repeat, however it's written" with scenarios {
  with_tool(() => {
    expect run_command("91.03 --wide", input: "47.36\n12.50\n\n31.17\n+47.36\n") == CommandResult {
      stdout: """
        The total of 4 amounts is 138.39, which is 47.36 more than the expected 91.03.

        1 single slip would explain it:
          line 5: 47.36 -> 0.00 (repeat of line 1)

        Look also for a missing amount of -47.36.

        No pair of slips would explain it.

        """,
    }
  })
}

test "a repeat names the line of the first copy, counting blank lines" with scenarios {
  with_tool(() => {
    expect run_command("-16.20 --wide", input: "\n(8.10)\n\n-8.1\n-8.10\n").stdout.lines()[2..5]
      == [
        "2 single slips would explain it:",
        "  line 4: -8.10 -> 0.00 (repeat of line 2)",
        "  line 5: -8.10 -> 0.00 (repeat of line 2)",
      ]
  })
}

test "a repeat in a pair names the first copy that the pair leaves alone" with scenarios {
  with_tool(() => {
    expect run_command("99.40 --wide --pairs 2", input: "54.20\n54.20\n54.20\n") == CommandResult {
      stdout: """
        The total of 3 amounts is 162.60, which is 63.20 more than the expected 99.40.

        No single slip would explain it.

        Look also for a missing amount of -63.20.

        3 pairs of slips would explain it:
          line 1: 54.20 -> 45.20 (swapped pair) and line 3: 54.20 -> 0.00 (repeat of line 2)
          line 2: 54.20 -> 0.00 (repeat of line 1) and line 3: 54.20 -> 45.20 (swapped pair)
          (1 not listed)

        """,
    }
  })
}

test "two repeats make a pair" with scenarios {
  with_tool(() => {
    expect run_command("18.37 --wide", input: "18.37\n18.37\n18.37\n") == CommandResult {
      stdout: """
        The total of 3 amounts is 55.11, which is 36.74 more than the expected 18.37.

        3 single slips would explain it:
          line 1: 18.37 -> -18.37 (reversed sign)
          line 2: 18.37 -> -18.37 (reversed sign)
          line 3: 18.37 -> -18.37 (reversed sign)

        Look also for a missing amount of -36.74.

        1 pair of slips would explain it:
          line 2: 18.37 -> 0.00 (repeat of line 1) and line 3: 18.37 -> 0.00 (repeat of line 1)

        """,
    }
  })
}
