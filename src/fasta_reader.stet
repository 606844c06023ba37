// Reads FASTA files, in which each sequence follows a header line such as ">name description".
import masks
import ./sequence { Sequence }
import ./source { Source }
import ./vectors { lanes }

const blank = ascii_set(" \t\r\n")

// Only a count of lines has to tell CRLF from two endings, since an empty line is ignored.
const line_end = ascii_set("\r\n")

pub table Problem | message: Str {
  no_header       | "expected a FASTA header, which starts with >"
  no_name         | "the header has no name"
  repeated_name   | "an earlier sequence has the same name"
  stray_marker    | "a sequence holds >, so a header may have run into it"
}

pub data Invalid { file: Text, line: Int, problem: Problem }

// The reader has stopped at a ">" that doesn't begin its line.
pub data StrayMarker {}

// Describes a problem at this position.
pub fn invalid(file: Source, at: Size, problem: Problem) -> Invalid {
  var window = List.filled(min(at, 1 << 16), u8(0)), line = 1, is_after_cr = false
  for start in 0..at by 1 << 16 {
    edit piece = window.first_items(at - start)
    file.read(start, edit piece)
    line += endings_in(piece) - Int(is_after_cr and piece[0] == '\n')
    is_after_cr = piece.last() == '\r'
  }

  Invalid { file: file.name, line, problem }
}

// LF, CRLF and CR each count once.
simd fn endings_in(text: [u8]) -> Int {
  var count = text.count(byte => byte == '\n')
  if not text.has('\r') { return count }
  for at in 1..text.size { count += Int((text[at - 1] == '\r') & (text[at] != '\n')) }
  count + Int(text.last() == '\r')
}

// A share of a file, which has the records that start in it.
pub data Part { start: Size, end: Size, is_first: Bool }

// `first` is where the first record starts.
pub fn parts_of(file: Source, first: Size, part_size: Size) -> List<Part> {
  require part_size > 0, first <= file.size

  List.filled_by((file.size - first).ceil_div(part_size), number => {
    start = first + number * part_size
    Part { start, end: min(start + part_size, file.size), is_first: number == 0 }
  })
}

// Reads a file's records through a window, and holds the latest.
//
// Reading goes on in order or jumps, so the size of a read starts at `first_read` after a jump,
// and doubles until it's the window's.
pub type Reader {
  file: read Source,
  own_file: Source? = none,  // The same file, by a handle that no other core uses.
  window: List<u8>,
  start: Size = 0,  // Where the window is in the file.
  end: Size = 0,    // How much of the window has been read into.
  at: Size = 0,
  first_read: Size,
  next_read: Size,
  header_line: List<u8> = [],
  pub readonly header_start: ProofOnly<Int> = proof_only(0),  // Where its ">" is in the file.
  pub letters: Sequence = Sequence.new(),
}

// `record_size` is a guess at how many bytes a record takes.
pub fn Reader.new(file: Source, window_size: Size, record_size: Size) -> Reader {
  require window_size > 0

  window = List.filled(min(window_size, file.size), u8(0))
  first_read = min(record_size + record_size / 4 + 128, window.size)
  Reader { file, window, first_read, next_read: first_read }
}

// Prepares a reader for a core's share of the work, with sequences of about this length.
pub fn Reader.for_many(take self, letter_count: Size) -> Reader {
  var reader = self
  reader.own_file = reader.file.reopen()
  reader.letters.reserve(min(letter_count + reader.window.size, reader.file.size))
  reader
}

pub inline fn Reader.position(self) -> Size { @start + @at }

pub inline fn Reader.seek(edit self, position: Size) {
  require position <= @file.size

  if @start <= position <= @start + @end {
    @at = position - @start
  } else {
    (@start, @end, @at, @next_read) = (position, 0, 0, @first_read)
  }
}

// Makes sure that there's something `ahead`, or returns false at the end of the file.
inline fn Reader.fill(edit self) -> Bool { @at < @end or @read_more() }

fn Reader.read_more(edit self) -> Bool {
  @start += @end
  @at = 0
  @end = min(@next_read, @file.size - @start)
  @next_read = min(2 * @next_read, @window.size)
  if @own_file is some(own) {
    own.read(@start, edit @window[..@end])
  } else {
    @file.read(@start, edit @window[..@end])
  }

  @end > 0
}

inline fn Reader.ahead(self) -> [u8] { @window[@at..@end] }

const byte_order_mark = "\u{feff}"

// Returns where the first record starts, or the size of a file that has none.
pub fn first_record(file: Source) -> Size {
  var opening = List.filled(min(byte_order_mark.size, file.size), u8(0))
  file.read(0, edit opening)
  var reader = Reader.new(file, 4096, 0)
  reader.seek(if opening == byte_order_mark.bytes { opening.size } else { 0 })
  while reader.fill() {
    reader.at += reader.ahead().skip(0, blank)
    byte = reader.ahead().first() else continue
    if byte != '>' { fail invalid(file, reader.position(), :no_header) }
    break
  }

  reader.position()
}

// Moves to the part's first record, or past the part if it has none.
pub fn Reader.seek_part(edit self, part: Part) {
  if part.is_first { return @seek(part.start) }

  @seek(part.start - 1)
  var is_line_start = false
  while @position() < part.end and @fill() {
    if is_line_start and @window[@at] == '>' { return }
    @at += 1 + @ahead()[1..].find_or_end('>')
    is_line_start = line_end.has(@window[@at - 1])
  }
}

// Reads the record that starts here, and stops at the next.
pub fn Reader.read_record(edit self) {
  claim if succeeds { is_one_sequence(@letters.letters()) }

  @read_header()
  @read_letters()
}

// Reads a header line, from its ">".
pub fn Reader.read_header(edit self) {
  claim if succeeds { @header_start == (old self).position() }

  @header_start = proof_only(@start + @at)
  if not @fill() or @window[@at] != '>' { fail @file.failure(:changed) }

  @at += 1
  @header_line.clear()
  while @fill() {
    size = first_line_size(@ahead())
    @header_line.extend(@window[@at..@at + size])
    @at += size
    if @at < @end {
      // The letters are quicker to read if they don't begin with a CRLF's LF.
      @at += 1 + Int(@ahead().starts_with("\r\n"))
      return
    }
  }
}

// For a long header, this is quicker than `find_in_or_end` alone.
simd fn first_line_size(text: [u8]) -> Size {
  claim result <= text.size

  var at: Size = 0
  while at + lanes <= text.size {
    block = vectors.load(text, at)
    ends = masks.bitmask_x64(lane => (block[lane] == '\r') | (block[lane] == '\n'))
    if ends != 0 { return at + masks.first_set_bit(ends) }
    at += lanes
  }

  at + text[at..].find_in_or_end(line_end)
}

// Whatever follows a ">" is another record's, wherever that is in its line.
pub spec fn is_one_sequence(letters: [u8]) -> Bool {
  opaque
  not letters.has('>')
}

// Reads the lines below a header into `letters`.
pub fn Reader.read_letters(edit self) {
  claim if succeeds { is_one_sequence(@letters.letters()) }

  @letters.clear()
  var is_line_start = true
  while @fill() {
    if @window[@at] == '>' {
      if is_line_start { return }
      fail StrayMarker {}
    }

    @at += @letters.add_lines(@window[@at..@end])
    is_line_start = line_end.has(@window[@at - 1])
  }
}

// The latest header line, without its ">".
pub inline fn Reader.header(self) -> [u8] { @header_line.trim() }

// The latest header's first word.
pub inline fn Reader.name(self) -> [u8] {
  header = @header()
  header[..header.find_in_or_end(blank)]
}
