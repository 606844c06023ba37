// Finds a FASTA file's records by name. It keeps no names, and reads one again to be sure of it.
import cores
import xxh
import ./fasta_reader { Part, Problem, Reader, StrayMarker }
import ./numbers { Numbers }
import ./sizes { Sizes }
import ./source { Source }

// Records are numbered from 0, in the order of the file.
pub type Catalog {
  pub readonly width: Size,             // The number of letters in the first record.
  pub readonly uneven: Uneven? = none,  // The first record that has another number.
  starts: Numbers = Numbers.zeros(0),
  seed: u64,

  // A hash table with linear probing. A slot is 0, or has a record's number plus 1 in its low
  // `number_bits`, and above those a `tag`, which rules out most other names without a read.
  slots: Numbers = Numbers.zeros(1),
  number_bits: Int where 0 <= it <= 50 = 0,
}

pub data Uneven { name: Text, width: Size }

// What's in one part of a file. Its scan stops at a header that has no name, or a stray ">".
type Scan {
  end: Size,
  starts: List<Size> = [],
  hashes: List<u32> = [],
  uneven: Uneven? = none,
  mistake: Mistake? = none,
}

type Mistake { at: Size, problem: Problem }

// The hashes are only kept while the table may have to grow.
type Draft { catalog: Catalog, hashes: List<u32> = [] }

// Fails at the file's first mistake. The seed only decides which names share a hash.
pub fn build(file: Source, sizes: Sizes, seed: u64) -> Catalog {
  first = fasta_reader.first_record(file)
  width = if first < file.size { width_at(file, first, sizes) } else { 0 }

  draft = cores.fold(
    fasta_reader.parts_of(file, first, sizes.part),
    :in_order,
    Draft { catalog: Catalog { width, seed } },
    part => scan(file, part, sizes, width, seed),
    (edit draft, take found) => draft.add(file, found),
  )

  take draft.catalog
}

fn width_at(file: Source, start: Size, sizes: Sizes) -> Size {
  var reader = Reader.new(file, sizes.window, 0)
  reader.seek(start)

  // The scan reports this, unless the header has a mistake too.
  reader.read_record() catch StrayMarker(_) {}
  reader.letters.size
}

fn scan(file: Source, part: Part, sizes: Sizes, width: Size, seed: u64) -> Scan {
  var reader = Reader.new(file, sizes.window, sizes.window).for_many(width)
  var found = Scan { end: part.end }
  reader.seek_part(part)
  while reader.position() < part.end {
    start = reader.position()
    reader.read_header()
    if reader.name().is_empty() {
      found.mistake = Mistake { at: start, problem: :no_name }
      break
    }

    found.starts.push(start)
    found.hashes.push(hash_of(reader.name(), seed))
    reader.read_letters() catch StrayMarker(_) {
      found.mistake = Mistake { at: reader.position(), problem: :stray_marker }
      break
    }

    if reader.letters.size != width and found.uneven is none {
      found.uneven = Uneven { name: reader.name().utf8_lossy(), width: reader.letters.size }
    }
  }

  found
}

inline fn hash_of(name: [u8], seed: u64) -> u32 { u32.wrap(xxh.xxh64(name, seed)) }

fn Draft.add(edit self, file: Source, found: Scan) {
  count = @hashes.size + found.hashes.size
  if 8 * count > 7 * @catalog.slots.count() {
    // The rest of the file is probably like what's been seen.
    @make_room(Size(i128(count) * file.size / found.end))
  }

  for index, hash in found.hashes {
    if found.hashes.get(index + 16) is some(later) {
      @catalog.slots.prefetch(@catalog.home_of(later))
    }

    start = found.starts[index]
    slot = @catalog.probe(hash, other => {
      @hashes[other] == hash and name_at(file, @catalog.start_of(other)) == name_at(file, start)
    })

    if @catalog.slots.get(slot) != 0 { fail fasta_reader.invalid(file, start, :repeated_name) }
    @catalog.occupy(slot, hash, @hashes.size)
    @catalog.starts.push(start)
    @hashes.push(hash)
  }

  if found.mistake is some(first) { fail fasta_reader.invalid(file, first.at, first.problem) }
  if @catalog.uneven is none { @catalog.uneven = found.uneven }
}

fn Draft.make_room(edit self, expected_count: Size) {
  slot_count = expected_count + expected_count / 3 + 1
  @catalog.slots = Numbers.zeros(slot_count)
  @catalog.number_bits = slot_count.bit_width()
  more = expected_count + expected_count / 32 - @hashes.size
  @catalog.starts.reserve(more)
  @hashes.reserve_exact(more)
  for number, hash in @hashes {
    @catalog.occupy(@catalog.probe(hash, _ => false), hash, number)
  }
}

fn name_at(file: Source, start: Size) -> List<u8> {
  var reader = Reader.new(file, 256, 0)
  reader.seek(start)
  reader.read_header()
  copy reader.name()
}

inline fn Catalog.home_of(self, hash: u32) -> Size {
  Size((u64(hash) << 32).mul_high(u64(@slots.count())))
}

// A tag has at least six bits, even if that takes the slots past four bytes.
inline fn Catalog.tag_of(self, hash: u32) -> Size {
  Int(hash) & ((1 << max(32 - @number_bits, 6)) - 1)
}

// Returns the slot of the record with this hash that `is_wanted`, or else an empty one.
inline fn Catalog.probe<E>(self, hash: u32, is_wanted: fn(Size) -> Bool fails E) -> Size {
  var slot = @home_of(hash)
  loop {
    entry = @slots.get(slot)
    if entry == 0 { return slot }
    if entry >> @number_bits == @tag_of(hash) and is_wanted(@number_in(entry)) { return slot }
    slot = if slot + 1 == @slots.count() { 0 } else { slot + 1 }
  }
}

inline fn Catalog.number_in(self, entry: Size) -> Size { (entry & ((1 << @number_bits) - 1)) - 1 }

inline fn Catalog.occupy(edit self, slot: Size, hash: u32, number: Size) {
  @slots.set(slot, (@tag_of(hash) << @number_bits) | (number + 1))
}

pub inline fn Catalog.count(self) -> Size { @starts.count() }

pub inline fn Catalog.start_of(self, number: Size) -> Size { @starts.get(number) }

pub fn Catalog.into_starts(take self) -> Numbers { take @starts }

// Returns the number of the record that has this name, and leaves `reader` after its header. If
// `guess` is that number, the table isn't needed.
pub fn Catalog.find(self, name: [u8], guess: Size?, edit reader: Reader) -> Size? {
  claim if succeeds and result is some(number) { @is_at_name(number, name, reader) }

  if guess is some(number) and number < @count() and @has_name(number, name, edit reader) {
    return number
  }

  entry = @slots.get(@probe(hash_of(name, @seed), number => @has_name(number, name, edit reader)))
  if entry == 0 { none } else { @number_in(entry) }
}

inline fn Catalog.has_name(self, number: Size, name: [u8], edit reader: Reader) -> Bool {
  claim if succeeds and result { @is_at_name(number, name, reader) }

  reader.seek(@start_of(number))
  reader.read_header()
  reader.name() == name
}

// Whether the reader has just read this record's header, and found this name there.
pub spec fn Catalog.is_at_name(self, number: Int, name: [u8], reader: Reader) -> Bool {
  0 <= number < @count() and reader.header_start == @starts.at(number) and reader.name() == name
}
