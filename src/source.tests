import system { FakeDisk }

with Fs, Disk, FileInfo, FileControl = FakeDisk.new()

fn contents(file: Source) -> List<u8> {
  var bytes = List.filled(file.size, u8(0))
  file.read(0, edit bytes)
  bytes
}

test "a small file is read at once, and later changes don't matter" {
  Fs.files["genes"] = copy ">a\nATG".bytes
  var file = open("genes", "genes", 7)
  Fs.files["genes"] = []
  file.check_unchanged()
  expect not file.load_if_changed()
  expect contents(file) == ">a\nATG".bytes
}

test "a large file stays on disk until it changes" {
  Fs.files["genes"] = copy ">a\nATG".bytes
  var file = open("genes", "genes", 6)
  file.check_unchanged()
  expect not file.load_if_changed()
  expect contents(file) == ">a\nATG".bytes

  io.open_to_write("genes").resize(4)
  expect contents(file) fails Unreadable { cause: io.Error { reason: :changed, .. } }
  expect file.check_unchanged() fails Unreadable { cause: io.Error { reason: :changed, .. } }
  expect file.load_if_changed()
  expect contents(file) == ">a\nA".bytes
}

test "a second handle is only for the same file" {
  io.save("genes", ">a\nATG")
  file = open("genes", "genes", 1)
  expect file.reopen().map(again => contents(again)) == ">a\nATG".bytes

  io.save("genes", ">b\nTTT")
  expect file.reopen() is none
}
