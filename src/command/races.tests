// Saving a copy while another run, or another program, uses the same files.
import io
import server/scenarios { read_file, write_file }
import ../main {
  already_there_refusal, fix_line_2, make_linked_column, own_file_refusal, receipts, refusal,
  run_beside, with_line_2_fixed, with_tool,
}

// Their version still has a slip on line 2, whichever version the run reads.
const saved_by_another = receipts + "0.00\n"

// What another program may do to a file while it's saving it.
type Meddling = rename_over | write_in_place | remove_and_write | move_aside

fn meddle(how: Meddling, name: Path) {
  match how {
    :rename_over => {
      io.save("theirs", saved_by_another)
      io.rename("theirs", name)
    }
    :write_in_place => io.open_to_write(name).add("0.00\n")
    :remove_and_write => {
      io.remove(name)
      io.save(name, saved_by_another)
    }
    :move_aside => io.rename(name, "backup")
  }
}

const column_names: List<Text> = ["column", "COLUMN", "link", "folder/column"]

test "of two runs that save standard input to one name at once, the second is refused"
    with scenarios {
  with_tool(() => {
    scenarios.check_concurrent(
      "79.57 --fix 2 --save fixed.txt",
      "79.57 --fix 5 --save fixed.txt",
      first_input: receipts,
      second_input: receipts,
    )
  })
}

test "two runs that save to one name at once leave one of their copies" with scenarios {
  with_tool(() => {
    scenarios.check_concurrent(fix_line_2, "79.57 receipts.txt --fix 5 --save fixed.txt")
  })
}

test "standard input doesn't replace a file that another program makes during the run"
    with scenarios {
  with_tool(() => {
    (result, _) = run_beside("79.57 --fix 2 --save fixed.txt", receipts, () => {
      if read_file("fixed.txt") is none {
        write_file("fixed.txt", "theirs")
        write_file("was_first", "")
      }
    })

    if read_file("was_first") is none {
      expect result.exit_code == 0 and read_file("fixed.txt") == with_line_2_fixed
    } else {
      expect read_file("fixed.txt") == "theirs" and result == already_there_refusal("fixed.txt")
    }
  })
}

test "FILE isn't replaced after another program has saved it during the run" with scenarios {
  with_tool(() => {
    write_file("big.txt", receipts)
    write_file("new.txt", saved_by_another)
    (result, has_saved) = run_beside("79.57 big.txt --fix 2 --save big.txt", "", () => {
      io.rename("new.txt", "big.txt")
    })

    expect result == own_file_refusal("big.txt")
    expect read_file("big.txt") == if has_saved { saved_by_another } else { receipts }
  })
}

test "whatever another program does to FILE, and whenever, no name for it is saved to"
    with scenarios {
  file = column_names[each(0..column_names.size)]
  out = column_names[each(0..column_names.size)]
  how = each(Meddling.all)
  with_tool(() => {
    make_linked_column()
    (result, has_acted) =
      run_beside("79.57 {file} --fix 2 --save {out}", "", () => meddle(how, "column"))
    expect result.exit_code == 2 and result.stdout == ""
    left: Text? = if not has_acted {
      receipts
    } else if how is :move_aside {
      none
    } else {
      saved_by_another
    }

    expect read_file("column") == left
  })
}

test "a link that's both FILE and OUT isn't replaced, if another program saves in its place"
    with scenarios {
  with_tool(() => {
    make_linked_column()
    (result, has_acted) =
      run_beside("79.57 link --fix 2 --save link", "", () => meddle(:rename_over, "link"))
    expect result == own_file_refusal("link") and read_file("column") == receipts
    if has_acted { expect read_file("link") == saved_by_another }
  })
}

test "a copy is still saved under another name while another program saves FILE" with scenarios {
  how = each(Meddling.all)
  file = each("column", "link")
  with_tool(() => {
    make_linked_column()
    if each(false, true) { write_file("fixed.txt", "old") }
    (result, _) =
      run_beside("79.57 {file} --fix 2 --save fixed.txt", "", () => meddle(how, "column"))
    if how is :move_aside and result == refusal("\"{file}\": no such file or folder") { return }
    expect result.exit_code == 0
    expect read_file("fixed.txt") is some(saved) and saved.starts_with(with_line_2_fixed)
  })
}
