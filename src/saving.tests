import system { FakeDisk }

with Fs, Disk, FileInfo, FileControl = FakeDisk.new()

fn piped() -> Original { Original { text: "19.05".bytes, file: none } }

test "whichever calls to the disk fail, OUT is as it was, or is whole and said to be in doubt" {
  Fs.write_file("column", "19.05")
  original = if each(false, true) { piped() } else { read_original("column") }
  if each(false, true) { Fs.write_file("out", "older") }
  before = copy Fs.files.get("out")
  Fs.failing_calls = [each(0..40)]
  Fs.failing_calls.grow_by(each(0, 40), 0)
  save_copy(original, "out", "10.95") catch e {
    after = copy Fs.files.get("out")
    expect after == before or (after == "10.95".bytes and e is SaveError(:may_be_saved(_)))
    return
  }

  expect Fs.files.get("out") == "10.95".bytes
}

test "a device isn't written to" {
  Fs.files["/dev/tape"] = []
  expect save_copy(piped(), "/dev/tape", "10.95") fails io.Error { reason: :invalid, .. }
  expect Fs.files.get("/dev/tape") == "".bytes
}
