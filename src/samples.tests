// What the tests of several modules share.
import ./genetic_code

pub const standard_table: [u8] = embed "../tables/standard.txt"

pub fn standard_code() -> genetic_code.Code {
  genetic_code.parse(standard_table) catch _ { panic("the standard table is valid") }
}
