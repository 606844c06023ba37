import system { FakeDisk }

with Fs, Disk, FileInfo, FileControl = FakeDisk.new()

test "a table has each line once, whatever the size of a piece" {
  file = io.open_to_write("table")
  var lines = Writer.new(file, "name\tcount\tnote\n", each(1..40))
  for (name, count) in [("a", 0), ("rice", 1200)] {
    lines.add_field(name)
    lines.add_number(count)
    lines.add_field("")
    lines.end_line()
  }

  lines.flush()
  expect io.read_text("table") == "name\tcount\tnote\na\t0\t\nrice\t1200\t\n"
}
