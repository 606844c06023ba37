import system { FakeDisk }

with Fs, Disk, FileInfo, FileControl = FakeDisk.new()

test "a table has each line once, whatever the size of a piece" {
  piece = each(1..40)
  file = io.open_to_write("table")
  var lines = Bytes.new("name\tcount\tnote\n")
  for (name, count) in [("a", 0), ("rice", 1200)] {
    lines.add_field(name, '\t')
    lines.add_number(count, '\t')
    lines.add_field("", '\n')
    flush_if_full(edit lines, file, piece)
  }

  flush(edit lines, file)
  expect io.read_text("table") == "name\tcount\tnote\na\t0\t\nrice\t1200\t\n"
}

test "lines in a Text wait until they fill a piece" {
  file = io.open_to_write("table")
  var lines = "1\t2\n"
  flush_if_full(edit lines, file, 8)
  expect io.read_text("table") == ""
  lines.add("3\t4\n")
  flush_if_full(edit lines, file, 8)
  expect io.read_text("table") == "1\t2\n3\t4\n" and lines == ""
}
