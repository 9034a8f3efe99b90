// Which files --save may replace. test/sources.sh tries this with a real shell's pipes.
import server/scenarios { CommandResult, read_file, run_command, write_file }
import ../main {
  already_there_refusal, fix_line_2, own_file_refusal, receipts, with_line_2_fixed, with_tool,
}

test "the column's own file is never replaced, though a copy of it may be" with scenarios {
  with_tool(() => {
    for out in ["receipts.txt", "./receipts.txt"] {
      expect run_command("79.57 receipts.txt --fix 2 --save {out}") == own_file_refusal(out)
    }

    expect read_file("fixed.txt") is none
    expect run_command("79.57 --fix 2 --save receipts.txt", input: receipts)
      == already_there_refusal("receipts.txt")

    write_file("fixed.txt", receipts)
    expect run_command(fix_line_2).exit_code == 0
    expect read_file("fixed.txt") == with_line_2_fixed
    expect run_command("79.57 --fix 5 --save fixed.txt", input: receipts)
      == already_there_refusal("fixed.txt")
  })
}

test "standard input replaces no file, whatever it holds" (held: List<u8>) with scenarios {
  with_tool(() => {
    write_file("fixed.txt", held)
    expect run_command("79.57 --fix 2 --save fixed.txt", input: receipts)
      == already_there_refusal("fixed.txt")
    expect scenarios.read_file_bytes("fixed.txt") == held
  })
}

test "a ledger isn't replaced by the column that was cut from it" with scenarios {
  with_tool(() => {
    ledger = "Rent,12.50\nFuel,19.05\n"
    write_file("ledger.csv", ledger)
    expect run_command("23.45 --fix 2 --save ledger.csv", input: "12.50\n19.05\n")
      == already_there_refusal("ledger.csv")
    expect read_file("ledger.csv") == ledger
  })
}

test "part of a file can be fixed under a new name, but not in that file" with scenarios {
  with_tool(() => {
    tail = "19.05\n-2.13\n54.20\n4.05\n"
    expect run_command("67.07 --fix 1 --save receipts.txt", input: tail)
      == already_there_refusal("receipts.txt")
    expect run_command("87.67 receipts.txt")
      == CommandResult { stdout: "The total of 5 amounts is 87.67, as expected.\n" }
    expect run_command("67.07 --fix 1 --save fixed.txt", input: tail)
      == CommandResult { stdout: "Saved fixed.txt with line 1: 19.05 -> 10.95 (swapped pair)\n" }
    expect run_command("67.07 --fix 2 --save fixed.txt", input: tail)
      == CommandResult { exit_code: 1, stderr: "slipped: no single slip fits line 2\n" }
  })
}
