// How the command reads a column, and what it says of one that it can't read.
import server/scenarios { CommandResult, read_file, run_command, write_file }
import ../amounts
import ../main { receipts, refusal, short_column, with_tool }
import ../model { AnySample }

// One line of a column that was exported or pasted, where amounts are often lined up by spaces.
data Row { sample: AnySample, indent: u8, has_cr: Bool, after_blank: Bool }

test "a column that's right gets only the summary, from a file or standard input" with scenarios {
  with_tool(() => {
    write_file("short.txt", short_column)
    right = CommandResult { stdout: "The total of 3 amounts is 271.55, as expected.\n" }
    expect run_command("271.55 short.txt") == right
    expect run_command("271.55", input: short_column) == right
    expect run_command("271.55 -", input: "\u{feff}12.5\r\n 19.05 \r\n240") == right
    expect run_command("-8.10", input: "(8.10)\n").exit_code == 0
    expect run_command("0", input: "").stdout == "The total of 0 amounts is 0.00, as expected.\n"
  })
}

test "every line of the input counts in full, however it's laid out" (
  rows: List<Row>,
  has_last_newline: Bool,
) with scenarios {
  var input = ""
  for row in rows {
    ending = if row.has_cr { "\r\n" } else { "\n" }
    if row.after_blank { input.add(ending) }
    input.add("{" ".repeat(row.indent)}{model.text_of(row.sample.value(), 2)}{ending}")
  }

  total = amounts.format(rows.sum(row => i128(row.sample.value())), 2)
  with_tool(() => {
    result =
      run_command("0 --pairs 0", input: if has_last_newline { input } else { input.trim_end() })
    expect result.stdout.starts_with("The total of {rows.size.with_noun("amount")} is {total}, ")
  })
}

test "extra decimal places aren't rounded away" with scenarios {
  with_tool(() => {
    expect run_command("3", input: "1\n2.001\n").stdout.starts_with(
      "The total of 2 amounts is 3.001, which is 0.001 more than the expected 3.000.\n"
    )
  })
}

test "a total with three decimal places has the column searched to three" with scenarios {
  with_tool(() => {
    expect run_command("0.500", input: "1.25\n3.75\n") == CommandResult {
      stdout: """
        The total of 2 amounts is 5.000, which is 4.500 more than the expected 0.500.

        No single slip would explain it.

        1 pair of slips would explain it:
          line 1: 1.250 -> 0.125 (shifted point) and line 2: 3.750 -> 0.375 (shifted point)

        """,
    }
  })
}

test "a spreadsheet's export is read, with credits in parentheses" with scenarios {
  with_tool(() => {
    expect run_command("'(8.10)' -", input: "\u{feff}4.4\r\n\r\n (122.50)\r\n") == CommandResult {
      stdout: """
        The total of 2 amounts is -118.10, which is 110.00 less than the expected -8.10.

        1 single slip would explain it:
          line 3: -122.50 -> -12.50 (doubled digit)

        No pair of slips would explain it.

        """,
    }
  })
}

test "a total can be larger than 64 bits" with scenarios {
  with_tool(() => {
    result = run_command("0", input: "99999999999999.99\n".repeat(1000))
    expect result.exit_code == 1
    expect result.stdout.starts_with("The total of 1,000 amounts is 99,999,999,999,999,990.00,")
  })
}

test "bad input is refused, with its line" with scenarios {
  with_tool(() => {
    not_an_amount = "expected one amount, such as 1,204.50 or -8.10"
    too_long = "an amount can have at most 16 digits, including its decimal places"
    expect run_command("1", input: "1\n\nrent\n") == refusal("line 3: {not_an_amount}")
    expect run_command("31.55", input: "19.05\n\n12,50\n")
      == refusal("line 3: a comma can only separate thousands, as in 1,204.50")
    expect run_command("1", input: "0.001\n999999999999999\n") == refusal("line 2: {too_long}")
    expect run_command("receipts.txt") == refusal("the expected total: {not_an_amount}")
    expect run_command("100000000000000 receipts.txt") == refusal("the expected total: {too_long}")
    expect run_command("1 missing") == refusal("\"missing\": no such file or folder")
    expect run_command("").exit_code == 2
  })
}

test "an amount whose decimal places leave no room for another is named" with scenarios {
  with_tool(() => {
    expect run_command("1", input: "99999999999999\n0.001\n")
      == refusal("line 2: its 3 decimal places would give line 1 more than 16 digits")

    noisy = "240.00\n12.50\n1.10000000000001\n"
    expect run_command("53.60", input: noisy)
      == refusal("line 3: its 14 decimal places would give line 1 more than 16 digits")
    expect run_command("253.60", input: noisy)
      == refusal("line 3: its 14 decimal places would give the expected total more than 16 digits")
    expect run_command("12.5000000000000", input: "1250.00\n")
      == refusal("the expected total: its 13 decimal places would give line 1 more than 16 digits")
  })
}

test "a report leaves the file of amounts as it was" with scenarios {
  with_tool(() => {
    _ = run_command("79.57 receipts.txt")
    expect read_file("receipts.txt") == receipts
  })
}
