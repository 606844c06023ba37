// What the tests of several modules share.
import ./genetic_code
import ./sequence { Sequence }

pub const standard_table: [u8] = embed "../tables/standard.txt"

pub fn standard_code() -> genetic_code.Code {
  genetic_code.parse(standard_table) catch _ { panic("the standard table is valid") }
}

pub fn sequence_of(letters: [u8]) -> Sequence {
  var built = Sequence.new()
  for letter in letters { built.push(letter) }
  built
}
