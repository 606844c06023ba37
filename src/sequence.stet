// The letters of a gene or a protein, in a buffer that's reused for one after another.
part proofs/sequence

import crc
import masks
import ./vectors { Vector, lanes }

pub const gap: u8 = '-'

// Vector code may read a block of codons that starts anywhere up to the last letter.
pub const padding = 3 * lanes

// A guess at the next line, which has some letters and then blanks. It only affects speed.
type Layout { letter_count: Size = 60, line_size: Size = 61 }
  where letter_count < line_size <= lanes

// The letters are followed by `padding` gaps.
pub type Sequence { buffer: List<u8>, pub readonly size: Size = 0, layout: Layout = Layout {} }
  where size + padding <= buffer.size
  claim every at in @size..@size + padding { @buffer[at] == gap }

pub fn Sequence.new() -> Sequence { Sequence { buffer: List.filled(padding, gap) } }

// Growing a long sequence step by step would leave the smaller buffers behind.
pub fn Sequence.reserve(edit self, count: Size) { @buffer.reserve_exact(count) }

pub inline fn Sequence.letters(self) -> [u8] { @buffer[..@size] }

pub inline fn Sequence.padded(self) -> [u8] { @buffer[..@size + padding] }

// Continues a checksum. Whole vectors are much quicker, so it takes in some of the padding.
pub inline fn Sequence.checksum(self, earlier: u64) -> u64 {
  crc.crc64(earlier ^ u64(@size), @buffer[..@size.round_up(lanes)])
}

pub inline fn Sequence.clear(edit self) {
  pad(edit @buffer, 0)
  @size = 0
}

pub inline fn Sequence.push(edit self, letter: u8) {
  claim @letters() == (old self).letters() + [letter]

  @make_room(1)
  @buffer[@size] = letter
  @size += 1
  @buffer[@size + padding - 1] = gap
}

// Replaces the letters with these bases, and a gap for each one that their last codon lacks.
pub fn Sequence.set_codons(edit self, bases: [u8]) {
  claim @size == bases.size.round_up(3) and is_padded(@letters(), bases)

  @clear()
  @make_room(bases.size)
  @buffer[..bases.size].copy_from(bases)
  pad(edit @buffer, bases.size)
  @size = bases.size
  while @size % 3 != 0 { @push(gap) }
}

// Whether the two differ only by gaps at their ends.
pub spec fn is_padded(padded: [u8], letters: [u8]) -> Bool {
  opaque
  every at: Int { (padded.get(at) else gap) == (letters.get(at) else gap) }
}

// Adds the bytes of `text` that come before its first ">", except for spaces and line breaks.
// Returns the position of that ">", or the text's size if it has none.
pub simd fn Sequence.add_lines(edit self, text: [u8]) -> Size {
  claim result == text.find_or_end('>')
  claim @letters() == (old self).letters() + without_blanks(text[..result])

  @make_room(text.size)
  (end, size) = copy_letters(text, edit @layout, edit @buffer, @size)
  pad(edit @buffer, size)
  @size = size
  end
}

spec fn without_blanks(text: [u8]) -> [u8] {
  text.filter(byte => byte is not ' ' | '\t' | '\n' | '\r')
}

inline fn Sequence.make_room(edit self, more: Size) {
  needed = @size + more + padding
  if needed > @buffer.size { @buffer.grow_to(needed, gap) }
}

inline fn pad(edit buffer: [u8], size: Size) {
  edit after = buffer[size..size + padding]
  for block in 0..3 { vectors.store([gap; lanes], edit after, lanes * block) }
}

// Returns where it stopped in `text`, and where in `to`. Each store is of a whole vector, and the
// next overwrites whatever came after its letters.
inline fn copy_letters(
  text: [u8],
  edit layout: Layout,
  edit to: [u8],
  start: Size,
) -> (Size, Size) {
  spec earlier = (old to).first_items(start)
  proved require start + text.size + padding <= to.size
  claim has_copied(text, result.0, earlier, to, result.1)
  claim result.0 == text.size or text[result.0] == '>'

  var at: Size = 0, size = start
  while at + lanes <= text.size {
    // Where lines are alike, a load needn't wait for the one before to find its line's end.
    Layout { letter_count, line_size } = layout
    line = u64.max_value() >> (lanes - line_size)
    line_end = line >> letter_count <<% letter_count
    var block = vectors.load(text, at)
    while ((blanks_in(block) ^ line_end) | markers_in(block)) & line == 0
        and at + line_size + lanes <= text.size {
      invariant has_copied(text, at, earlier, to, size) and at + lanes <= text.size
      invariant every lane in 0..lanes { block[lane] == text[at + lane] }

      spec before = to
      vectors.store(block, edit to, size)
      proof copies_line(text, at, earlier, before, to, size, letter_count, line_size)
      at += line_size
      size += letter_count
      block = vectors.load(text, at)
    }

    spec stored_over = to
    vectors.store(block, edit to, size)
    blanks = blanks_in(block)
    stops = blanks | markers_in(block)
    if stops == 0 {
      proof copies_line(text, at, earlier, stored_over, to, size, lanes, lanes)
      at += lanes
      size += lanes
      continue
    }

    found = masks.first_set_bit(stops)
    passed = found + masks.first_set_bit(~(blanks >> found))
    proof blanks_run(blanks, found)
    proof copies_line(text, at, earlier, stored_over, to, size, found, passed)
    at += passed
    size += found
    if text.get(at) == '>' { return (at, size) }
    if found > 0 { layout = Layout { letter_count: found, line_size: passed } }
  }

  while at < text.size and text[at] != '>' {
    to[size] = text[at]
    size += Int(not is_blank(text[at]))
    at += 1
  }

  (at, size)
}

inline fn markers_in(block: Vector) -> u64 {
  claim every lane in 0..lanes { has_bit(result, lane) == (block[lane] == '>') }

  masks.bitmask_x64(lane => block[lane] == '>')
}

inline fn blanks_in(block: Vector) -> u64 {
  claim every lane in 0..lanes {
    has_bit(result, lane) == (block[lane] is ' ' | '\t' | '\n' | '\r')
  }

  masks.bitmask_x64(lane => is_blank(block[lane]))
}

// No two blanks have the same low four bits, so one shuffle finds the only one that a byte can be.
const blanks_by_low_bits: [u8; 16] = [' ', 0, 0, 0, 0, 0, 0, 0, 0, '\t', '\n', 0, 0, '\r', 0, 0]

inline fn is_blank(byte: u8) -> Bool {
  claim result == (byte is ' ' | '\t' | '\n' | '\r')

  blanks_by_low_bits[Int(byte & 15)] == byte
}
