// Gathers the lines of a table, and adds them to its file a piece at a time.
import io

// Lines are gathered in Bytes if they hold names or flanks, which needn't be UTF-8. Numbers are
// quicker to write into a Text, and the map of a long alignment has nothing else.
pub trait Lines {
  contents(self) -> [u8]
  discard(edit self)
}

pub Text is Lines {
  fn contents(self) -> [u8] { @bytes }

  fn discard(edit self) { @clear() }
}

pub type Bytes { all: List<u8> }

pub Bytes is Lines {
  fn contents(self) -> [u8] { @all }

  fn discard(edit self) { @all.clear() }
}

pub fn Bytes.new(header: Str) -> Bytes { Bytes { all: copy header.bytes } }

// `ending` is a tab, or a line break after a line's last field.
pub inline fn Bytes.add_field(edit self, field: [u8], ending: u8) {
  @all.extend(field)
  @all.push(ending)
}

pub inline fn Bytes.add_number(edit self, number: Int, ending: u8) {
  @all.extend_number(number, 10)
  @all.push(ending)
}

pub inline fn flush_if_full<T: Lines>(edit lines: T, file: io.File, piece: Size) {
  if lines.contents().size >= piece { flush(edit lines, file) }
}

pub inline fn flush<T: Lines>(edit lines: T, file: io.File) {
  file.add(lines.contents())
  lines.discard()
}
