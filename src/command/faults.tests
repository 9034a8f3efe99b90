// What's left at OUT when the disk fails, or the run is cut short.
import server/scenarios { read_file, run_command, write_file }
import ../main { fix_line_2, receipts, refusal, with_line_2_fixed, with_tool }

test "a full disk leaves OUT as it was" with scenarios {
  with_tool(() => {
    write_file("fixed.txt", "old")
    scenarios.main_host().edit_disk(disk => { disk.free_bytes = 10 })
    expect run_command(fix_line_2)
      == refusal("can't save the copy: \"fixed.txt\": the disk is full")
    expect read_file("fixed.txt") == "old"
  })
}

test "a sync that fails exits with 2 before OUT is replaced, and with 101 after" with scenarios {
  (good_syncs, exit_code, left) = each((0, 2, "old"), (1, 101, with_line_2_fixed))
  with_tool(() => {
    write_file("fixed.txt", "old")
    scenarios.main_host().edit_disk(disk => { disk.syncs_before_failure = good_syncs })
    result = run_command(fix_line_2)
    expect result.exit_code == exit_code and result.stdout == ""
    expect read_file("fixed.txt") == left
  })
}

test "a kill, a power cut or a failing disk never leaves OUT half written" with scenarios {
  is_replacing = each(false, true)
  with_tool(() => {
    if is_replacing { write_file("fixed.txt", "old") }
    scenarios.check_all_or_nothing(fix_line_2)
  })
}

test "a new OUT from standard input is never left half written" with scenarios {
  with_tool(() => {
    scenarios.check_all_or_nothing("79.57 --fix 2 --save fixed.txt", input: receipts)
  })
}
