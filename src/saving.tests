import system { FakeDisk }

with Fs, Disk, FileInfo, FileControl = FakeDisk.new()

// A column from standard input, from a private file or from a shared one.
fn each_original() -> Original {
  mode = each(none, 0o600, 0o644) else return Original { text: "19.05".bytes, file: none }
  Fs.write_file("column", "19.05")
  file_details.chmod("column", mode)
  read_original("column")
}

test "whichever calls to the disk fail, OUT is as it was, or is whole and said to be in doubt" {
  original = each_original()
  if each(false, true) { Fs.write_file("out", "older") }
  before = copy Fs.files.get("out")
  Fs.failing_calls = [each(0..40)]
  Fs.failing_calls.grow_by(each(0, 40), 0)
  save_copy(original, "out", "10.95") catch e {
    after = copy Fs.files.get("out")
    expect after == before or (after == "10.95".bytes and e is SaveError(:may_be_saved(_)))
    return
  }

  expect Fs.files.get("out") == "10.95".bytes
}

test "a copy isn't written to a device" {
  Fs.files["/dev/tape"] = []
  expect save_copy(each_original(), "/dev/tape", "10.95") fails io.Error { reason: :invalid, .. }
  expect Fs.files.get("/dev/tape") == "".bytes
}

test "a copy isn't saved as a new file among the devices" {
  Fs.files["/dev/tape"] = []
  expect save_copy(each_original(), "/dev/nul", "10.95") fails io.Error { reason: :invalid, .. }
  expect Fs.files.get("/dev/nul") is none
}
