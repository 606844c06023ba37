// Each step of `copy_letters` passes over some letters and then some blanks.
part of sequence

// Whether `to[..size]` has the earlier letters and then those of `text[..at]`, which has no ">".
spec fn has_copied(text: [u8], at: Int, earlier: [u8], to: [u8], size: Int) -> Bool {
  0 <= at <= text.size
    and 0 <= size <= min(to.size, earlier.size + at)
    and (every index in 0..at { text[index] != '>' })
    and to[..size] == earlier + without_blanks(text[..at])
}

proof fn copies_line(
  text: [u8],
  at: Int,
  earlier: [u8],
  before: [u8],
  after: [u8],
  size: Int,
  letter_count: Int,
  line_size: Int,
) {
  require has_copied(text, at, earlier, before, size)
  require 0 <= letter_count <= line_size,
    at + line_size <= text.size,
    size + letter_count <= after.size
  require every index in at..at + line_size {
    text[index] != '>' and (text[index] is ' ' | '\t' | '\n' | '\r') == (index >= at + letter_count)
  }

  require every index in 0..size { after[index] == before[index] }
  require every index in size..size + letter_count { after[index] == text[at + index - size] }
  claim has_copied(text, at + line_size, earlier, after, size + letter_count)

  spec letters = text[at..at + letter_count]
  spec blanks = text[at + letter_count..at + line_size]
  prove text[..at + line_size] == text[..at] + letters + blanks
}

proof fn blanks_run(blanks: u64, found: Int) {
  require 0 <= found < lanes

  spec passed = found + masks.first_set_bit(~(blanks >> found))
  claim passed <= lanes and every lane in found..passed { has_bit(blanks, lane) }
}
