// Lays out the trimmed alignment's rows in its four FASTA files.
import ./columns
import ./grid { Track }
import ./sequence { Sequence }
import ./shuffle { Trim }
import ./vectors { lanes }

// A long row is made in stretches of this many columns, so that it needn't fit in the buffers.
const stretch = 64 * lanes

// What's waiting to be written at `position` in one file. It goes out in pieces that end at a
// multiple of `piece`, which the system can cache in large pages.
type Buffer {
  track: Track,
  bytes: List<u8> = [],
  size: Size = 0,
  position: Size,
  piece: Size,
  sent: ProofOnly<List<u8>> = proof_only([]),  // All that `flush` has passed to `write`.
}

// What's been sent, and then what's waiting.
spec fn Buffer.contents(self) -> [u8] { @sent + @bytes[..min(@size, @bytes.size)] }

// Where `sent` starts in the file.
spec fn Buffer.origin(self) -> Int { @position - @sent.size }

// Whether this is `before` with `more` added, for the same place in the same file.
spec fn Buffer.follows(self, before: Buffer, more: [u8]) -> Bool {
  @size <= @bytes.size
    and @track == before.track
    and @origin() == before.origin()
    and @contents() == before.contents() + more
}

inline fn Buffer.make_room(edit self, more: Size) {
  proved require @size <= @bytes.size
  claim @follows(old self, []) and @size == old @size and @size + more <= @bytes.size

  if @size + more > @bytes.size { @grow(more) }
}

inline fn Buffer.room(edit self, more: Size) -> edit [u8] { @bytes[@size..@size + more] }

fn Buffer.grow(edit self, more: Size) {
  @bytes.reserve_exact(max(@piece + 3 * stretch - @bytes.size, 0))
  @bytes.grow_to(@size + more, 0)
}

inline fn Buffer.add_header(edit self, header: [u8]) {
  proved require @size <= @bytes.size
  claim @follows(old self, ['>'] + header + ['\n'])

  @make_room(header.size + 2)
  edit line = @room(header.size + 2)
  line[0] = '>'
  line[1..header.size + 1].copy_from(header)
  line[header.size + 1] = '\n'
  @size += header.size + 2
}

inline fn Buffer.end_line(edit self) {
  proved require @size <= @bytes.size
  claim @follows(old self, ['\n'])

  @make_room(1)
  @room(1)[0] = '\n'
  @size += 1
}

inline fn Buffer.flush_pieces<E>(edit self, write: fn(Track, Size, [u8]) fails E) {
  if @size >= @piece {
    @flush((@position + @size).round_down(@piece) - @position, write)
  }
}

fn Buffer.flush<E>(edit self, count: Size, write: fn(Track, Size, [u8]) fails E) {
  require count <= @size <= @bytes.size
  claim @follows(old self, [])
  claim if succeeds { @size == old @size - count }

  piece = @bytes[..count]
  write(@track, @position, piece)
  @sent = proof_only(@sent + piece)
  @bytes.copy_items(count, 0, @size - count)
  @position += count
  @size -= count
}

// Its methods pass `write` a file, a position in it, and the bytes that go there.
pub type Writer { codons: Buffer, firsts: Buffer, seconds: Buffer, thirds: Buffer }
  claim every track: Track {
    @buffer(track).track == track and @buffer(track).size <= @buffer(track).bytes.size
  }

spec fn Writer.buffer(self, track: Track) -> Buffer {
  match track {
    :codons => @codons
    :firsts => @firsts
    :seconds => @seconds
    :thirds => @thirds
  }
}

// What it's been given for a file, and how much of that it has passed to `write`.
pub spec fn Writer.contents(self, track: Track) -> [u8] { @buffer(track).contents() }
pub spec fn Writer.sent(self, track: Track) -> [u8] { @buffer(track).sent }

// Whether each piece has gone right after the one before, since the writer was `before`.
spec fn Writer.is_in_step_with(self, before: Writer) -> Bool {
  every track: Track { @buffer(track).origin() == before.buffer(track).origin() }
}

pub fn Writer.new(piece: Size, start_of: fn(Track) -> Size) -> Writer {
  claim every track: Track { result.contents(track).is_empty() }

  Writer {
    codons: Buffer { track: :codons, position: start_of(:codons), piece },
    firsts: Buffer { track: :firsts, position: start_of(:firsts), piece },
    seconds: Buffer { track: :seconds, position: start_of(:seconds), piece },
    thirds: Buffer { track: :thirds, position: start_of(:thirds), piece },
  }
}

inline fn Writer.each_buffer<E>(edit self, f: fn(edit Buffer) fails E) {
  f(edit @codons)
  f(edit @firsts)
  f(edit @seconds)
  f(edit @thirds)
}

// Adds a gene's record to each file. Returns how many bases the protein called for, or none if the
// gene is far too short.
pub fn Writer.add_row<E>(
  edit self,
  header: [u8],
  gene: Sequence,
  protein: Sequence,
  trim: Trim,
  write: fn(Track, Size, [u8]) fails E,
) -> Size? {
  require protein.size == trim.kept.width
  claim @is_in_step_with(old self)
  claim if succeeds and result is some(count) {
    count == 3 * columns.residues_before(protein.letters(), protein.size) and every track: Track {
      @contents(track)
        == (old self).contents(track)
          + grid.record(track, header, gene.letters(), protein.letters(), trim.kept)
    }
  }

  claim if succeeds and shuffle.is_long_enough(gene.letters(), protein.letters()) {
    result is not none
  }

  @each_buffer((edit buffer) => buffer.add_header(header))
  spec headed = self
  var at: Size = 0
  for start in 0..protein.size by stretch {
    invariant @is_in_step_with(headed)
    invariant at == 3 * columns.residues_before(protein.letters(), start)
    invariant every track: Track {
      @contents(track)
        == headed.contents(track)
          + grid.row(track, gene.letters(), protein.letters(), trim.kept, start)
    }

    at = try @add_stretch(gene, protein, trim, start, at, proof_only(headed))
    @each_buffer((edit buffer) => buffer.flush_pieces(write))
  }

  proof columns.residues_stay(protein.letters())
  proof grid.row_ends(gene.letters(), protein.letters(), trim.kept)
  @each_buffer((edit buffer) => buffer.end_line())
  at
}

inline fn Writer.add_stretch(
  edit self,
  gene: Sequence,
  protein: Sequence,
  trim: Trim,
  start: Size,
  at: Size,
  headed: ProofOnly<Writer>,
) -> Size? {
  proved require at == 3 * columns.residues_before(protein.letters(), start),
    start < protein.size,
    protein.size == trim.kept.width
  proved require every track: Track {
    @contents(track)
      == headed.contents(track)
        + grid.row(track, gene.letters(), protein.letters(), trim.kept, start)
  }

  claim @is_in_step_with(old self)
  claim if result is some(count) {
    count == 3 * columns.residues_before(protein.letters(), start + stretch)
      and every track: Track {
        @contents(track)
          == headed.contents(track)
            + grid.row(track, gene.letters(), protein.letters(), trim.kept, start + stretch)
      }
  }

  claim if shuffle.is_long_enough(gene.letters(), protein.letters()) { result is not none }

  width = min(stretch, (protein.size - start).round_up(lanes))
  @each_buffer((edit buffer) => buffer.make_room(width * buffer.track.bases_per_column))
  progress = try shuffle.thread(
    gene,
    protein,
    trim,
    start,
    at,
    edit @codons.room(3 * width),
    edit @firsts.room(width),
    edit @seconds.room(width),
    edit @thirds.room(width),
  )

  proof columns.residues_stay(protein.letters())
  proof grid.row_ends(gene.letters(), protein.letters(), trim.kept)
  @each_buffer((edit buffer) => {
    buffer.size += progress.columns_written * buffer.track.bases_per_column
  })

  progress.bases_read
}

pub fn Writer.finish<E>(edit self, write: fn(Track, Size, [u8]) fails E) {
  claim @is_in_step_with(old self)
  claim if succeeds {
    every track: Track { @sent(track) == (old self).contents(track) }
  }

  @each_buffer((edit buffer) => buffer.flush(buffer.size, write))
}
