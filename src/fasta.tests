// Describes each record as "name|header|letters".
fn described(file: [u8]) -> List<Text> {
  parse(file).map((name, record) => {
    "{name.utf8_lossy()}|{record.header.utf8_lossy()}|{record.sequence().letters().utf8_lossy()}"
  })
}

test "records keep their order, and their lines are joined" {
  expect described(">b rbcL, rice\nATG\naaa\n>a\nTGA\n") == ["b|b rbcL, rice|ATGaaa", "a|a|TGA"]
}

test "a file from Windows reads the same" {
  expect described("\u{feff}>a x\r\nAT\r\nG\r\n>b\r\nC") == ["a|a x|ATG", "b|b|C"]
}

test "blank lines and spaces are ignored" {
  expect described("\n\n> a\tx \nATG AAA\t\n\n>b\n") == ["a|a\tx|ATGAAA", "b|b|"]
}

test "only a > at the start of a line begins a record" {
  expect described(">a 5'->3'\nAT>G\n>b") == ["a|a 5'->3'|AT>G", "b|b|"]
}

test "an empty file has no records" { expect described(each("", " \n")).is_empty() }

test "a mistake is reported with its line" {
  expect described("\nATG\n>a\n") fails Invalid { line: 2, problem: :no_header }
  expect described(">a\nATG\n> \nATG") fails Invalid { line: 3, problem: :no_name }
  expect described(">a x\nATG\n>b\n>a y\n") fails Invalid { line: 4, problem: :repeated_name }
}

table Piece | text: Str {
  marker    | ">"
  header    | "\n>"
  newline   | "\n"
  space     | " "
  a         | "a"
  c         | "c"
}

test "no letter of a file that's accepted is lost" (pieces: List<Piece>) {
  file = ">first\n" + pieces.map(piece => piece.text).join("")
  records = parse(file) catch Invalid(_) { return }
  lines = file.lines()
  expect records.size == lines.count(line => line.starts_with(">"))
  expect records.map((_, record) => copy record.sequence().letters()).flatten()
    == lines.filter(line => not line.starts_with(">")).join("").replace(" ", "").bytes
}
