// Gathers the lines of a table, and adds them to its file a piece at a time.
import io

// Each field in `waiting` has a tab after it, until `end_line` makes the last one a line break.
pub type Writer { file: read io.File, piece: Size, waiting: List<u8> }

pub fn Writer.new(file: io.File, header: Str, piece: Size) -> Writer {
  Writer { file, piece, waiting: copy header.bytes }
}

pub inline fn Writer.add_field(edit self, field: [u8]) {
  @waiting.extend(field)
  @waiting.push('\t')
}

pub inline fn Writer.add_number(edit self, number: Int) {
  @waiting.extend_number(number, 10)
  @waiting.push('\t')
}

// The line has to have a field.
pub inline fn Writer.end_line(edit self) {
  @waiting[@waiting.size - 1] = '\n'
  if @waiting.size >= @piece { @flush() }
}

pub fn Writer.flush(edit self) {
  @file.add(@waiting)
  @waiting.clear()
}
