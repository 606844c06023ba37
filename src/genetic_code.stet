// The table that says which protein letter each codon encodes.

part proofs/genetic_code

pub const stop: u8 = '*'
pub const unknown: u8 = 'X'

// The bases that a letter of a gene may stand for, with one bit each for A, C, G and T.
type BaseSet = Int where 0 <= it < 16

table Base | bit: BaseSet {
  a        | 0b0001
  c        | 0b0010
  g        | 0b0100
  t        | 0b1000
}

// A codon that isn't ambiguous.
data Codon { first: Base, second: Base, third: Base }

// What the user's table says of a codon.
data Meaning { letter: u8, is_start: Bool }
type Table = Map<Codon, Meaning>

// The codons that agree with an M at the start of a gene, and with B, Z and J.
pub type Group = start | b | z | j

fn Group.has(self, meaning: Meaning) -> Bool {
  match self {
    :start => meaning.is_start or meaning.letter == 'M'
    :b => meaning.letter is 'D' | 'N' | 'B'
    :z => meaning.letter is 'E' | 'Q' | 'Z'
    :j => meaning.letter is 'I' | 'L' | 'J'
  }
}

// These are the IUPAC letters. Any other byte stands for no base.
table bases_of(capital: u8) -> BaseSet {
  'A'        => 0b0001
  'C'        => 0b0010
  'G'        => 0b0100
  'T' or 'U' => 0b1000
  'M'        => 0b0011
  'R'        => 0b0101
  'W'        => 0b1001
  'S'        => 0b0110
  'Y'        => 0b1010
  'K'        => 0b1100
  'V'        => 0b0111
  'H'        => 0b1011
  'D'        => 0b1101
  'B'        => 0b1110
  'N'        => 0b1111
  else       => 0
}

const bases_by_byte: List<BaseSet> = List.filled_by(256, byte => bases_of(u8(byte).upper_ascii()))

// A codon's three BaseSets, side by side.
const key_count = 4096
type Key = Int where 0 <= it < key_count

fn key_of(codon: [u8]) -> Key {
  require codon.size == 3

  256 * bases_by_byte[codon[0]] + 16 * bases_by_byte[codon[1]] + bases_by_byte[codon[2]]
}

// Whether a codon is in each Group, in their order.
type Groups = [Bool; 4]

// `plain_letters` repeats the letters of the 64 codons that aren't ambiguous, with 0 for none. It's
// small enough to be read by shuffles.
pub type Code { listed: Table, letters: List<u8?>, groups: List<Groups>, plain_letters: [u8; 64] }
  where letters.size == key_count, groups.size == key_count
  claim not @listed.is_empty()
  claim every key in 0..key_count { is_shared_letter(@listed, key, @letters[key]) }
  claim every key in 0..key_count { are_shared_groups(@listed, key, @groups[key]) }
  claim every index in 0..64 { @plain_letters[index] == (@letters[plain_key(index)] else 0) }

// Bits 1 and 2 tell these letters apart in either case, and are the same in T and U.
const bases_by_plain_bits: [BaseSet; 4] = [0b0001, 0b0010, 0b1000, 0b0100]

inline fn plain_bits(base: u8) -> u8 { (base >> 1) & 3 }

// No two of A, C, G, T and U have the same low four bits, so one shuffle finds the only one that a
// byte can be. A lane that has no letter holds a byte with other low bits.
const plain_by_low_bits: [u8; 16] = [1, 'A', 0, 'C', 'T', 'U', 0, 'G', 0, 0, 0, 0, 0, 0, 0, 0]

inline fn is_plain(base: u8) -> Bool { plain_by_low_bits[Int(base & 15)] == base & 0xdf }

// Returns the key of the codon at this index of `plain_letters`.
fn plain_key(index: Int) -> Key {
  require 0 <= index < 64

  256 * bases_by_plain_bits[index / 16]
    + 16 * bases_by_plain_bits[index / 4 % 4]
    + bases_by_plain_bits[index % 4]
}

// Returns the capital letter or the `stop` that a codon encodes. An ambiguous codon such as GCN has
// a letter if all of its readings have that one, and is otherwise `unknown`. Returns none if the
// table makes it neither an amino acid nor a sure stop.
pub fn Code.translate(self, codon: [u8]) -> u8? {
  require codon.size == 3
  claim every letter: u8 {
    if letter != 'X' { (result == letter) == @surely_encodes(codon, letter) }
  }

  claim (result is some(letter) and letter != '*') == @may_encode_amino_acid(codon)

  proof key_has_readings(codon)
  @letters[key_of(codon)]
}

// Like `translate`, for vector code. Returns 0 unless the codon is in the table as it stands.
pub inline fn Code.translate_plain(self, first: u8, second: u8, third: u8) -> u8 {
  claim result == 0 or @translate([first, second, third]) == result

  index = (plain_bits(first) <<% 4) | (plain_bits(second) <<% 2) | plain_bits(third)
  letter = @plain_letters[Int(index)]
  if is_plain(first) & is_plain(second) & is_plain(third) { letter } else { 0 }
}

// Returns whether the table puts all of a codon's readings in this group.
pub fn Code.is_in(self, group: Group, codon: [u8]) -> Bool {
  require codon.size == 3
  claim result == match group {
    :start => @surely_starts(codon)
    :b => @surely_encodes_one_of(codon, 'D', 'N', 'B')
    :z => @surely_encodes_one_of(codon, 'E', 'Q', 'Z')
    :j => @surely_encodes_one_of(codon, 'I', 'L', 'J')
  }

  proof key_has_readings(codon)
  @groups[key_of(codon)][Int(group)]
}

// Returns none if the codon is ambiguous, or has a letter that isn't a base.
fn only_reading(codon: [u8]) -> Codon? {
  require codon.size == 3
  claim every reading: Codon { (result == reading) == is_spelled(codon, reading) }

  Codon {
    first: try base_of(codon[0]),
    second: try base_of(codon[1]),
    third: try base_of(codon[2]),
  }
}

table base_of(letter: u8) -> Base? {
  'A' or 'a'               => :a
  'C' or 'c'               => :c
  'G' or 'g'               => :g
  'T' or 't' or 'U' or 'u' => :t
  else                     => none
}

// Whether a letter of a gene may stand for a base. This is the IUPAC's list, by base.
spec fn stands_for(letter: u8, base: Base) -> Bool {
  capital = letter.upper_ascii()
  match base {
    :a => capital is 'A' | 'M' | 'R' | 'W' | 'V' | 'H' | 'D' | 'N'
    :c => capital is 'C' | 'M' | 'S' | 'Y' | 'V' | 'H' | 'B' | 'N'
    :g => capital is 'G' | 'R' | 'S' | 'K' | 'V' | 'D' | 'B' | 'N'
    :t => capital is 'T' | 'U' | 'W' | 'Y' | 'K' | 'H' | 'D' | 'B' | 'N'
  }
}

spec fn is_reading(codon: [u8], reading: Codon) -> Bool {
  codon.size == 3
    and stands_for(codon[0], reading.first)
    and stands_for(codon[1], reading.second)
    and stands_for(codon[2], reading.third)
}

// Whether this is the codon's one reading.
spec fn is_spelled(codon: [u8], reading: Codon) -> Bool {
  is_reading(codon, reading)
    and codon.all(letter => letter.upper_ascii() is 'A' | 'C' | 'G' | 'T' | 'U')
}

// Whether the codon has a reading, and the table gives this letter for every one.
pub spec fn Code.surely_encodes(self, codon: [u8], letter: u8) -> Bool {
  (any reading: Codon { is_reading(codon, reading) }) and every reading: Codon {
    if is_reading(codon, reading) { @listed.get(reading)?.letter == letter }
  }
}

// Whether the codon has a reading, and the table gives one of these letters for each.
pub spec fn Code.surely_encodes_one_of(self, codon: [u8], a: u8, b: u8, c: u8) -> Bool {
  (any reading: Codon { is_reading(codon, reading) }) and every reading: Codon {
    if is_reading(codon, reading) {
      @listed.get(reading) is some(meaning)
        and (meaning.letter == a or meaning.letter == b or meaning.letter == c)
    }
  }
}

// Whether the codon has a reading, and each is a start or encodes M.
pub spec fn Code.surely_starts(self, codon: [u8]) -> Bool {
  (any reading: Codon { is_reading(codon, reading) }) and every reading: Codon {
    if is_reading(codon, reading) {
      @listed.get(reading) is some(meaning) and (meaning.is_start or meaning.letter == 'M')
    }
  }
}

pub spec fn Code.surely_encodes_amino_acid(self, codon: [u8]) -> Bool {
  (any reading: Codon { is_reading(codon, reading) }) and every reading: Codon {
    if is_reading(codon, reading) {
      @listed.get(reading) is some(meaning) and meaning.letter != '*'
    }
  }
}

pub spec fn Code.may_encode_amino_acid(self, codon: [u8]) -> Bool {
  any reading: Codon {
    is_reading(codon, reading) and @listed.get(reading) is some(meaning) and meaning.letter != '*'
  }
}

pub table Problem | message: Str {
  bad_line        | "expected a codon and its letter, as in \"TTT F\" or \"GTG V start\""
  bad_codon       | "a codon has to be three of A, C, G, T and U"
  bad_letter      | "a codon has to encode one letter, or * for a stop"
  repeated_codon  | "this codon is already in the table"
}

pub data Invalid { line: Int, problem: Problem }
pub data NoCodons {}

// Reads a table that has a line such as "TTT F" or "GTG V start" for each codon.
pub fn parse(file: [u8]) -> Code {
  text = file.strip_prefix("\u{feff}") else file
  var listed = Map<Codon, Meaning>()
  for index, line in text.replace("\r\n", "\n").replace("\r", "\n").lines() {
    (content, _comment) = line.cut('#')
    words = content.words().list()
    if words.is_empty() { continue }

    entry = parse_entry(words) catch problem { fail Invalid { line: index + 1, problem } }
    if listed.has(entry.codon) { fail Invalid { line: index + 1, problem: :repeated_codon } }
    listed[entry.codon] = entry.meaning
  }

  if listed.is_empty() { fail NoCodons {} }

  letters = List.filled_by(key_count, key => shared_letter(listed, key))
  groups = List.filled_by(key_count, key => shared_groups(listed, key))
  var plain_letters = [u8(0); 64]
  for index in 0..64 { plain_letters[index] = letters[plain_key(index)] else 0 }
  Code { listed, letters, groups, plain_letters }
}

type Entry { codon: Codon, meaning: Meaning }

fn parse_entry(words: [[u8]]) -> Entry {
  is_start = words.size == 3 and words[2].equals_no_case_ascii("start")
  if words.size != 2 and not is_start { fail Problem.bad_line }

  if words[0].size != 3 { fail Problem.bad_codon }
  codon = only_reading(words[0]) else fail Problem.bad_codon

  [letter] = words[1] else fail Problem.bad_letter
  if not letter.is_letter() and letter != stop { fail Problem.bad_letter }

  Entry { codon, meaning: Meaning { letter: letter.upper_ascii(), is_start } }
}

// Returns what `Code.translate` should for a codon that may be ambiguous.
fn shared_letter(listed: Table, key: Key) -> u8? {
  claim is_shared_letter(listed, key, result)

  readings = readings_of(key)
  first = try readings.first()
  if listed.get(first) is some(meaning)
      and readings.all(reading => listed.get(reading)?.letter == meaning.letter) {
    return meaning.letter
  }

  may_be_amino_acid =
    readings.any(reading => listed.get(reading) is some(other) and other.letter != stop)
  if may_be_amino_acid { unknown } else { none }
}

fn shared_groups(listed: Table, key: Key) -> Groups {
  claim are_shared_groups(listed, key, result)

  readings = readings_of(key)
  [
    Group.start.has_all(listed, readings),
    Group.b.has_all(listed, readings),
    Group.z.has_all(listed, readings),
    Group.j.has_all(listed, readings),
  ]
}

fn Group.has_all(self, listed: Table, readings: [Codon]) -> Bool {
  not readings.is_empty()
    and readings.all(reading => listed.get(reading) is some(meaning) and @has(meaning))
}

fn readings_of(key: Key) -> List<Codon> {
  claim every reading: Codon { result.has(reading) == key_has(key, reading) }

  firsts = bases_in(key / 256)
  seconds = bases_in(key / 16 % 16)
  thirds = bases_in(key % 16)
  var readings = List<Codon>()
  for i, first in firsts {
    for j, second in seconds {
      invariant every r: Codon {
        readings.has(r)
          == (key_has(key, r)
            and (firsts[..i].has(r.first) or (r.first == first and seconds[..j].has(r.second))))
      }

      for k, third in thirds {
        invariant every r: Codon {
          readings.has(r)
            == (key_has(key, r)
              and (firsts[..i].has(r.first)
                or (r.first == first
                  and (seconds[..j].has(r.second)
                    or (r.second == second and thirds[..k].has(r.third))))))
        }

        readings.push(Codon { first, second, third })
      }
    }
  }

  readings
}

fn bases_in(set: BaseSet) -> List<Base> {
  claim every base: Base { result.has(base) == set_has(set, base) }

  Base.all.filter(base => set & base.bit != 0)
}
