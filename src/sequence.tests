import sim

fn check_lines(text: [u8]) {
  var letters = Sequence.new()
  end = letters.add_lines(text)
  expect end == text.find_or_end('>')
  expected = text[..end].filter(byte => byte is not ' ' | '\t' | '\r' | '\n')
  expect letters.padded() == concat([expected, "-".repeat(padding)])
}

fn lines_of(width: Int, ending: Str) -> List<u8> {
  letters = List.filled_by(300, at => u8(65 + at % 57))
  letters.chunks(width).map(line => concat([line, ending])).flatten()
}

test "lines of any width are joined" {
  for width in 1..=130 {
    for ending in ["\n", "\r\n"] { check_lines(lines_of(width, ending)) }
  }
}

test "a marker or a space is noticed anywhere in a line" {
  byte: u8 = each('>', ' ', 'A')
  for at in 61..185 {
    var text = lines_of(60, "\n")
    text[at] = byte
    check_lines(text)
  }
}

test "only the four blanks are left out" {
  for byte in 0..256 {
    var text = lines_of(60, "\n")
    text[70] = u8(byte)
    check_lines(text)
  }
}

test "uneven lines are joined" (line_count: u8) {
  var text = List<u8>()
  for _ in 0..line_count % 20 {
    text.extend("ACGT".repeat(40)[..sim.one_of([0, 3, 60, 60, 63, 64, 128])])
    text.extend(sim.one_of(["\n", "\n", "\r\n", " ".repeat(70), "\n>"]))
  }

  check_lines(text)
}

test "a sequence that's reused keeps none of its old letters" {
  var letters = Sequence.new()
  _ = letters.add_lines(lines_of(60, "\n"))
  letters.clear()
  _ = letters.add_lines("AC\nG")
  letters.push('>')
  expect letters.padded() == concat(["ACG>", "-".repeat(padding)])
}
