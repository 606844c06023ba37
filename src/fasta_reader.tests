import ./plain
import ./source

fn records_of(file: [u8], window_size: Size) -> List<plain.Record> {
  input = source.in_memory("file", file)
  var reader = Reader.new(input, window_size, 0), records = List<plain.Record>()
  reader.seek(first_record(input))
  while reader.position() < input.size {
    reader.read_record()
    letters = reader.letters.letters()
    records.push(plain.Record { name: reader.name(), header: reader.header(), letters })
  }

  records
}

// Describes each record as "name|header|letters". The window's size mustn't matter.
fn described(file: [u8]) -> List<Text> {
  records = records_of(file, 1000)
  for window_size in 1..8 { expect records_of(file, window_size) == records }
  records.map(record => {
    "{record.name.utf8_lossy()}|{record.header.utf8_lossy()}|{record.letters.utf8_lossy()}"
  })
}

test "records keep their order, and their lines are joined" {
  expect described(">b rbcL, rice\nATG\naaa\n>a\nTGA\n") == ["b|b rbcL, rice|ATGaaa", "a|a|TGA"]
}

test "a file from Windows reads the same" {
  expect described("\u{feff}>a x\r\nAT\r\nG\r\n>b\r\nC") == ["a|a x|ATG", "b|b|C"]
}

test "a header of any length stops at any ending" {
  ending = each("\n", "\r\n", "\r")
  for size in 1..=130 {
    name = "n".repeat(size)
    bases = "ACGT".repeat(20)
    expect described(">{name}{ending}{bases}{ending}>b{ending}")
      == ["{name}|{name}|{bases}", "b|b|"]
  }
}

test "blank lines and spaces are ignored" {
  expect described("\n\n> a\tx \nATG AAA\t\n\n>b\n") == ["a|a\tx|ATGAAA", "b|b|"]
}

test "a header may hold a >, and a sequence may not" {
  expect described(">a 5'->3'\nATG\n>b") == ["a|a 5'->3'|ATG", "b|b|"]
  expect records_of(">a 5'->3'\nAT>G\n>b", each(1..20)) fails StrayMarker {}
}

test "an empty file has no records" { expect described(each("", " \n")).is_empty() }

test "text before the first header is reported with its line" {
  expect described("\nATG\n>a\n") fails Invalid { line: 2, problem: :no_header, .. }
  expect described("\n".repeat(70_000) + "A") fails Invalid { line: 70_001, .. }
}

test "a line's ending counts once, even if it's split between two reads" {
  opening = each("", " ")
  ending = each("\r", "\r\n")
  expect described(opening + ending.repeat(70_000) + "A") fails Invalid { line: 70_001, .. }
}

table Piece | text: Str {
  marker    | ">"
  header    | "\n>"
  newline   | "\n"
  cr        | "\r"
  space     | " "
  a         | "a"
  c         | "c"
}

test "no letter of a file is lost" (pieces: List<Piece>, window_size: u8) {
  var file = ">first\n"
  for piece in pieces {
    line = file.replace("\r", "\n").split('\n').last() else ""
    if piece is :marker and line != "" and not line.starts_with(">") {
      expect records_of(file + ">", 1 + Int(window_size)) fails StrayMarker {}
    } else {
      file += piece.text
    }
  }

  records = records_of(file, 1 + Int(window_size))
  lines = plain.lines_of(file).map(line => line.utf8_lossy())
  expect records.size == lines.count(line => line.starts_with(">"))
  expect records.map(record => record.letters).flatten()
    == lines.filter(line => not line.starts_with(">")).join("").replace(" ", "").bytes
}

test "the next header is found from anywhere" (pieces: List<Piece>, window_size: u8) {
  text = ">first\n" + pieces.first_items(40).map(piece => piece.text).join("")
  file = source.in_memory("file", text.bytes)
  var reader = Reader.new(file, 1 + Int(window_size % 16), 0)
  for from in 1..=file.size {
    reader.seek_part(Part { start: from, end: file.size, is_first: false })
    expect reader.position()
      == (text.bytes[from - 1..].replace("\r", "\n").find_bytes("\n>").map(at => from + at)
        else file.size)
  }
}
