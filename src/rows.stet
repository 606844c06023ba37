// Lays out the trimmed alignment's rows in its four FASTA files.
import ./columns
import ./grid { Track }
import ./sequence { Sequence }
import ./shuffle { Trim }
import ./vectors { lanes }

// A long row is made in stretches of this many columns, so that it needn't fit in the buffers.
const stretch = 64 * lanes

// What's waiting to be written at `position` in one file. It goes out in pieces that end at a
// multiple of `piece`, which the system can cache in large pages.
type Buffer { track: Track, bytes: List<u8> = [], size: Size = 0, position: Size, piece: Size }

inline fn Buffer.room(edit self, more: Size) -> edit [u8] {
  if @size + more > @bytes.size { @grow(more) }
  @bytes[@size..@size + more]
}

fn Buffer.grow(edit self, more: Size) {
  @bytes.reserve_exact(max(@piece + 3 * stretch - @bytes.size, 0))
  @bytes.grow_to(@size + more, 0)
}

inline fn Buffer.add_header(edit self, header: [u8]) {
  edit line = @room(header.size + 2)
  line[0] = '>'
  line[1..header.size + 1].copy_from(header)
  line[header.size + 1] = '\n'
  @size += header.size + 2
}

inline fn Buffer.end_line(edit self) {
  @room(1)[0] = '\n'
  @size += 1
}

inline fn Buffer.add_columns<E>(edit self, count: Size, write: fn(Track, Size, [u8]) fails E) {
  @size += count * @track.bases_per_column
  if @size >= @piece {
    @flush((@position + @size).round_down(@piece) - @position, write)
  }
}

fn Buffer.flush<E>(edit self, count: Size, write: fn(Track, Size, [u8]) fails E) {
  write(@track, @position, @bytes[..count])
  @bytes.copy_items(count, 0, @size - count)
  @position += count
  @size -= count
}

// Its methods pass `write` a file, a position in it, and the bytes that go there.
pub type Writer { codons: Buffer, firsts: Buffer, seconds: Buffer, thirds: Buffer }

pub fn Writer.new(piece: Size, start_of: fn(Track) -> Size) -> Writer {
  Writer {
    codons: Buffer { track: :codons, position: start_of(:codons), piece },
    firsts: Buffer { track: :firsts, position: start_of(:firsts), piece },
    seconds: Buffer { track: :seconds, position: start_of(:seconds), piece },
    thirds: Buffer { track: :thirds, position: start_of(:thirds), piece },
  }
}

inline fn Writer.each_buffer<E>(edit self, f: fn(edit Buffer) fails E) {
  f(edit @codons)
  f(edit @firsts)
  f(edit @seconds)
  f(edit @thirds)
}

// A residue that's past the gene's last codon gets a gap, which is how a gene with no final stop
// goes in the stop column. Returns how many bases the protein called for, or none if the gene is
// far too short.
pub fn Writer.add_row<E>(
  edit self,
  header: [u8],
  gene: Sequence,
  protein: Sequence,
  trim: Trim,
  write: fn(Track, Size, [u8]) fails E,
) -> Size? {
  require protein.size == trim.kept.width
  claim if succeeds and result is some(count) {
    count == 3 * columns.residues_before(protein.letters(), protein.size)
  }

  claim if succeeds and shuffle.is_long_enough(gene.letters(), protein.letters()) {
    result is not none
  }

  @each_buffer((edit buffer) => buffer.add_header(header))
  var at: Size = 0
  for start in 0..protein.size by stretch {
    invariant at == 3 * columns.residues_before(protein.letters(), start)

    width = min(stretch, (protein.size - start).round_up(lanes))
    proof if width < stretch {
      columns.residues_grow(protein.letters(), start + width, start + stretch)
    }

    progress = try shuffle.thread(
      gene,
      protein,
      trim,
      start,
      at,
      edit @codons.room(3 * width),
      edit @firsts.room(width),
      edit @seconds.room(width),
      edit @thirds.room(width),
    )

    at = progress.bases_read
    @each_buffer((edit buffer) => buffer.add_columns(progress.columns_written, write))
  }

  proof columns.residues_stay(protein.letters())
  @each_buffer((edit buffer) => buffer.end_line())
  at
}

pub fn Writer.finish<E>(edit self, write: fn(Track, Size, [u8]) fails E) {
  @each_buffer((edit buffer) => buffer.flush(buffer.size, write))
}
