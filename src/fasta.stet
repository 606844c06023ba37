// Reads FASTA files, in which each sequence follows a header line such as ">name description".
import ./sequence { Sequence }

const blank = ascii_set(" \t\r\n")

// One sequence of a file. It borrows the file's bytes.
pub data Record {
  name: [u8],    // The header's first word.
  header: [u8],  // The header line, without its ">".
  body: [u8],    // The lines below the header, as they are in the file.
}

// A file's records by name, in the order of the file.
pub type Records = Map<[u8], Record>

pub table Problem | message: Str {
  no_header       | "expected a FASTA header, which starts with >"
  no_name         | "the header has no name"
  repeated_name   | "an earlier sequence has the same name"
}

pub data Invalid { line: Int, problem: Problem }

pub fn parse(file: [u8]) -> Records {
  text = file.strip_prefix("\u{feff}") else file
  var records = Records(), at = text.skip(0, blank)
  if at < text.size and text[at] != '>' { fail invalid(text, at, :no_header) }

  while at < text.size {
    body_start = at + text[at..].find_or_end('\n')
    end = next_header(text, body_start)
    header = text[at + 1..body_start].trim()
    name = header[..header.find_in_or_end(blank)]
    if name.is_empty() { fail invalid(text, at, :no_name) }
    if records.has(name) { fail invalid(text, at, :repeated_name) }

    records[name] = Record { name, header, body: text[body_start..end] }
    at = end
  }

  records
}

// Returns the position of the next ">" that starts a line, or the text's size if there's none.
fn next_header(text: [u8], from: Size) -> Size {
  require 0 < from <= text.size

  var at = from
  loop {
    at += text[at..].find_or_end('>')
    if at == text.size or text[at - 1] == '\n' { return at }
    at += 1
  }
}

fn invalid(text: [u8], at: Size, problem: Problem) -> Invalid {
  Invalid { line: 1 + text[..at].count(byte => byte == '\n'), problem }
}

// Returns the sequence without its spaces and line breaks.
pub fn Record.sequence(self) -> Sequence {
  var letters = Sequence.new()
  var at = letters.add_lines(@body)
  while at < @body.size {
    letters.push('>')
    at += 1 + letters.add_lines(@body[at + 1..])
  }

  letters
}
