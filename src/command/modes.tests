// Who may read a saved copy.
import file_details
import io
import server/scenarios { read_file, run_command, write_file }
import ../main {
  fix_line_2, make_linked_column, receipts, run_beside, with_line_2_fixed, with_tool,
}

fn mode_of(name: Str) -> Int? { file_details.metadata("./{name}", follow: true)?.mode }

fn expect_only_private_files() {
  for entry in io.list(".") {
    if entry.stat.kind is :file { expect mode_of(entry.name) == 0o600 }
  }
}

test "the copy of a private column is private" with scenarios {
  with_tool(() => {
    file_details.chmod("receipts.txt", 0o600)
    expect run_command(fix_line_2).exit_code == 0
    expect mode_of("fixed.txt") == 0o600
  })
}

test "a new copy is only shared if both FILE's group and others may read it" with scenarios {
  mode = 0o600 + each(0..=0o77)
  (umask, shared_mode) = each((0o022, 0o644), (0o007, 0o660))
  with_tool(() => {
    make_linked_column()
    scenarios.main_host().edit_disk(disk => { disk.default_umask = umask })
    file_details.chmod("column", mode)
    file_details.make_symlink("linked", "to-linked")
    for arguments in ["column --save new", "link --save to-linked", "--save piped"] {
      expect run_command("79.57 --fix 2 {arguments}", input: receipts).exit_code == 0
    }

    is_shared = mode / 8 % 8 >= 4 and mode % 8 >= 4
    for name in ["new", "linked"] {
      expect mode_of(name) == if is_shared { shared_mode } else { 0o600 }
    }

    expect mode_of("piped") == 0o600
  })
}

test "an OUT that's replaced keeps its mode" with scenarios {
  mode = each(0o600, 0o640, 0o666)
  with_tool(() => {
    file_details.chmod("receipts.txt", each(0o600, 0o644))
    write_file("fixed.txt", "old")
    file_details.chmod("fixed.txt", mode)
    expect run_command(fix_line_2).exit_code == 0
    expect mode_of("fixed.txt") == mode and read_file("fixed.txt") == with_line_2_fixed
  })
}

test "a private column never has a file that others can open, even for a moment" with scenarios {
  file = each("receipts.txt", "-")
  with_tool(() => {
    file_details.chmod("receipts.txt", 0o600)
    (result, _) =
      run_beside("79.57 {file} --fix 2 --save out", receipts, () => expect_only_private_files())
    expect result.exit_code == 0
    expect_only_private_files()
  })
}

test "a copy stays private if a private OUT is removed during the run" with scenarios {
  with_tool(() => {
    file_details.chmod("receipts.txt", 0o600)
    io.save_private("out", "old")
    (result, _) = run_beside("79.57 receipts.txt --fix 2 --save out", "", () => io.remove("out"))
    expect result.exit_code == 0
    expect_only_private_files()
  })
}
