// The table that says which protein letter each codon encodes.

pub const stop: u8 = '*'
pub const unknown: u8 = 'X'

// The bases that a letter of a gene may stand for, with one bit each for A, C, G and T.
type BaseSet = Int where 0 <= it < 16

const single_bases: List<BaseSet> = [1, 2, 4, 8]

// These are the IUPAC letters. Any other byte stands for no base.
table bases_of(capital: u8) -> BaseSet {
  'A'        => 0b0001
  'C'        => 0b0010
  'G'        => 0b0100
  'T' or 'U' => 0b1000
  'M'        => 0b0011
  'R'        => 0b0101
  'W'        => 0b1001
  'S'        => 0b0110
  'Y'        => 0b1010
  'K'        => 0b1100
  'V'        => 0b0111
  'H'        => 0b1011
  'D'        => 0b1101
  'B'        => 0b1110
  'N'        => 0b1111
  else       => 0
}

const bases_by_byte: List<BaseSet> = List.filled_by(256, byte => bases_of(u8(byte).upper_ascii()))

// A codon's three BaseSets, side by side.
const key_count = 4096
type Key = Int where 0 <= it < key_count

fn key_of(codon: [u8]) -> Key {
  require codon.size == 3

  256 * bases_by_byte[codon[0]] + 16 * bases_by_byte[codon[1]] + bases_by_byte[codon[2]]
}

// `plain_letters` repeats the letters of the 64 codons that aren't ambiguous, with 0 for none. It's
// small enough to be read by shuffles.
pub type Code { letters: List<u8?>, starts: Set<Key>, plain_letters: [u8; 64] }
  where letters.size == key_count
  claim every index in 0..64 { @plain_letters[index] == (@letters[plain_key(index)] else 0) }

// Bits 1 and 2 tell these letters apart in either case, and are the same in T and U.
const bases_by_plain_bits: [BaseSet; 4] = [0b0001, 0b0010, 0b1000, 0b0100]

inline fn plain_bits(base: u8) -> u8 { (base >> 1) & 3 }

// No two of A, C, G, T and U have the same low four bits, so one shuffle finds the only one that a
// byte can be. A lane that has no letter holds a byte with other low bits.
const plain_by_low_bits: [u8; 16] = [1, 'A', 0, 'C', 'T', 'U', 0, 'G', 0, 0, 0, 0, 0, 0, 0, 0]

inline fn is_plain(base: u8) -> Bool { plain_by_low_bits[Int(base & 15)] == base & 0xdf }

// Returns the key of the codon at this index of `plain_letters`.
fn plain_key(index: Int) -> Key {
  require 0 <= index < 64

  256 * bases_by_plain_bits[index / 16]
    + 16 * bases_by_plain_bits[index / 4 % 4]
    + bases_by_plain_bits[index % 4]
}

// Returns the capital letter or the `stop` that a codon encodes. An ambiguous codon such as GCN has
// a letter if all of its readings have that one, and is otherwise `unknown`. Returns none if the
// table has no reading of the codon.
pub fn Code.translate(self, codon: [u8]) -> u8? {
  require codon.size == 3

  @letters[key_of(codon)]
}

// Like `translate`, for vector code. Returns 0 unless the codon is in the table as it stands.
pub inline fn Code.translate_plain(self, first: u8, second: u8, third: u8) -> u8 {
  claim result == 0 or @translate([first, second, third]) == result

  index = (plain_bits(first) <<% 4) | (plain_bits(second) <<% 2) | plain_bits(third)
  letter = @plain_letters[Int(index)]
  if is_plain(first) & is_plain(second) & is_plain(third) { letter } else { 0 }
}

// Returns whether the table lets this codon stand for M at the start of a gene.
pub fn Code.is_start(self, codon: [u8]) -> Bool {
  require codon.size == 3

  @starts.has(key_of(codon))
}

pub table Problem | message: Str {
  bad_line        | "expected a codon and its letter, as in \"TTT F\" or \"GTG V start\""
  bad_codon       | "a codon has to be three of A, C, G, T and U"
  bad_letter      | "a codon has to encode one letter, or * for a stop"
  repeated_codon  | "this codon is already in the table"
}

pub data Invalid { line: Int, problem: Problem }

// Reads a table that has a line such as "TTT F" or "GTG V start" for each codon.
pub fn parse(file: [u8]) -> Code {
  text = file.strip_prefix("\u{feff}") else file
  var listed = Map<Key, u8>(), starts = Set<Key>()
  for index, line in text.lines() {
    (content, _comment) = line.cut('#')
    words = content.words().list()
    if words.is_empty() { continue }

    entry = parse_entry(words) catch problem { fail Invalid { line: index + 1, problem } }
    if listed.has(entry.key) { fail Invalid { line: index + 1, problem: :repeated_codon } }
    listed[entry.key] = entry.letter
    if entry.is_start { starts.add(entry.key) }
  }

  letters = List.filled_by(key_count, key => shared_letter(listed, key))
  var plain_letters = [u8(0); 64]
  for index in 0..64 { plain_letters[index] = letters[plain_key(index)] else 0 }
  Code { letters, starts, plain_letters }
}

type Entry { key: Key, letter: u8, is_start: Bool }

fn parse_entry(words: [[u8]]) -> Entry {
  is_start = words.size == 3 and words[2].equals_no_case_ascii("start")
  if words.size != 2 and not is_start { fail Problem.bad_line }

  codon = words[0]
  if codon.size != 3 or not codon.all(base => single_bases.has(bases_by_byte[base])) {
    fail Problem.bad_codon
  }

  [letter] = words[1] else fail Problem.bad_letter
  if not letter.is_letter() and letter != stop { fail Problem.bad_letter }

  Entry { key: key_of(codon), letter: letter.upper_ascii(), is_start }
}

// Returns what `Code.translate` should for a codon that may be ambiguous.
fn shared_letter(listed: Map<Key, u8>, key: Key) -> u8? {
  var shared: u8? = none, reading_count = 0, agreeing = 0
  for first in single_bases {
    if (key >> 8) & first == 0 { continue }
    for second in single_bases {
      if (key >> 4) & second == 0 { continue }
      for third in single_bases {
        if key & third == 0 { continue }
        reading_count += 1
        letter = listed.get(256 * first + 16 * second + third) else continue
        if shared is none { shared = letter }
        if shared == letter { agreeing += 1 }
      }
    }
  }

  shared.map(letter => if agreeing == reading_count { letter } else { unknown })
}
