// The files that a run writes.
import io
import ./coverage { Coverage }
import ./destination { Destination }
import ./grid { Track }
import ./jobs
import ./reports { Report }
import ./rows
import ./shuffle { Trim }
import ./sizes { Sizes }
import ./staging
import ./threading { Batch, Inputs, SetAside, Threading }
import ./trimming { Occupancy }
import ./tsv

// A trimmed alignment, whose rows are still in the inputs.
pub type Alignment {
  inputs: read Inputs,
  pub readonly threaded: read Threading,
  pub readonly trim: Trim,
  threshold: Occupancy,
}
  claim @trim.kept.width == @threaded.fill_counts.size
  claim every column, count in @threaded.fill_counts {
    @trim.kept.includes(column)
      == (@threaded.gene_count > 0
        and count * 10_000_000_000_000_000 >= @threshold.units * @threaded.gene_count)
  }

pub fn Alignment.new(inputs: Inputs, threaded: Threading, threshold: Occupancy) -> Alignment {
  claim result.threshold == threshold

  kept = trimming.columns_to_keep(threaded.fill_counts, threaded.gene_count, threshold)
  Alignment { inputs, threaded, trim: Trim.new(kept), threshold }
}

// Creates the folder with all of its files, or else changes nothing.
pub fn save(out: Destination, alignment: Alignment, sizes: Sizes) {
  claim before staging.save_folder(given, _) { given.may_replace == out.may_replace }

  staging.save_folder(out, tree => {
    var files = match alignment.threaded.batches {
      // One batch can't be shared among cores, and threads and their syncs would slow a small run.
      [only] => write_in_turn(tree, alignment, only, sizes)
      else => write_at_once(tree, alignment, sizes)
    }

    set_aside = staging.add_file(tree, Report.set_aside.file_name)
    write_report(:set_aside, set_aside, alignment, sizes)
    files.push(set_aside)

    // The rows have to have come from the sequences that were checked.
    alignment.inputs.proteins.check_unchanged()
    alignment.inputs.genes.check_unchanged()
    files
  })
}

// The tables that describe the rows, and are written along with them.
fn Alignment.reports(self) -> List<Report> {
  if @threaded.allows_flanks { [:map, :flanks] } else { [:map] }
}

// Adds a file for each track, in their order, and then one for each of the alignment's reports.
fn add_files(tree: io.Folder, alignment: Alignment, size_of: fn(Track) -> Size) -> List<io.File> {
  var files = Track.all.map(track => staging.add_file(tree, track.file_name, size_of(track)))
  files.append(alignment.reports().map(report => staging.add_file(tree, report.file_name)))
  files
}

// Writes the only batch and then the tables, on this core. Each file grows as it's written.
fn write_in_turn(
  tree: io.Folder,
  alignment: Alignment,
  batch: Batch,
  sizes: Sizes,
) -> List<io.File> {
  files = add_files(tree, alignment, _ => 0)
  var writer = rows.Writer.new(sizes.piece, _ => 0)
  alignment.write_batch(
    batch,
    sizes,
    edit writer,
    (track, _, bytes) => files[Int(track)].add(bytes),
  )
  for number, report in alignment.reports() {
    write_report(report, files[Track.all.size + number], alignment, sizes)
  }

  files
}

fn Alignment.write_batch<E>(
  self,
  batch: Batch,
  sizes: Sizes,
  edit writer: rows.Writer,
  write: fn(Track, Size, [u8]) fails E,
) {
  claim before Threading.write_batch(trim: used) { used.kept == @trim.kept }

  @threaded.write_batch(batch, @inputs, @trim, sizes, edit writer, write)
  writer.finish(write)
}

// The rows that come before some place in the files.
type Extent { row_count: Size = 0, header_bytes: Size = 0 }

// Each row also has a ">" and two line breaks.
fn Extent.bytes_in(self, track: Track, column_count: Size) -> Size {
  @header_bytes + @row_count * (3 + track.bases_per_column * column_count)
}

// The writes that have been made to the four files.
locked port Written = Ledger { note, fills }

type Ledger { files: List<Coverage> }

fn Ledger.new() -> Ledger { Ledger { files: Track.all.map(_ => Coverage.new()) } }

fn Ledger.note(edit self, track: Track, at: Size, size: Size) { @files[Int(track)].add(at, size) }

fn Ledger.fills(self, track: Track, size: Size) -> Bool { @files[Int(track)].is_exactly(size) }

// What one core writes at a time. A report has the position of its file among those of `add_files`.
type Job = report(Report, file: Size) | batch(Batch, start: Extent)

// Has all cores write batches of rows, each to its own place in the four files. Those have their
// whole sizes from the start, and are synced while they're filled.
fn write_at_once(tree: io.Folder, alignment: Alignment, sizes: Sizes) -> List<io.File> {
  // A table can be as much work as a batch, or more, so the tables are the first jobs.
  var work = List<Job>(), total = Extent {}
  for number, report in alignment.reports() { work.push(:report(report, Track.all.size + number)) }
  for batch in alignment.threaded.batches {
    work.push(:batch(batch, total))
    total.row_count += batch.row_count
    total.header_bytes += batch.header_bytes
  }

  column_count = alignment.trim.kept.count()
  files = add_files(tree, alignment, track => total.bytes_in(track, column_count))
  with Written = Ledger.new() {
    jobs.fill(files, work.size, number => match work[number] {
      :report(report, file) => write_report(report, files[file], alignment, sizes)
      :batch(batch, start) => {
        var writer = rows.Writer.new(sizes.piece, track => start.bytes_in(track, column_count))
        alignment.write_batch(batch, sizes, edit writer, (track, at, bytes) => {
          files[Int(track)].write_at(at, bytes)
          Written.note(track, at, bytes.size)
        })
      }
    })

    // A hole would hold zeros, in a file that looks whole.
    for track in Track.all {
      if not Written.fills(track, files[Int(track)].size()) {
        panic("the batches didn't fill a file exactly")
      }
    }
  }

  files
}

fn write_report(report: Report, file: io.File, alignment: Alignment, sizes: Sizes) {
  match report {
    :map => write_map(alignment, file, sizes)
    :set_aside => write_set_aside(alignment.threaded.set_aside, file, sizes)
    :flanks => write_flanks(alignment, file, sizes)
  }
}

// Writes a line for each kept column that says where it was before trimming, counting from 1.
fn write_map(alignment: Alignment, file: io.File, sizes: Sizes) {
  spec kept = alignment.trim.kept
  claim before add_map_line(_, codon, column, fill_count) {
    kept.includes(column)
      and codon == kept.count_before(column) + 1
      and codon == add_map_line.calls.size + 1
      and fill_count == alignment.threaded.fill_counts.get(column)
  }

  claim if succeeds { add_map_line.calls.size == kept.count_before(kept.width) }

  var lines = copy Report.map.header, codon = 0
  for column, fill_count in alignment.threaded.fill_counts {
    invariant codon == kept.count_before(column) and codon == add_map_line.calls.size

    if not alignment.trim.kept.has(column) { continue }
    codon += 1
    add_map_line(edit lines, codon, column, fill_count)
    tsv.flush_if_full(edit lines, file, sizes.piece)
  }

  tsv.flush(edit lines, file)
}

inline fn add_map_line(edit lines: Text, codon: Int, column: Size, fill_count: Int) {
  lines.add("{codon}\t{column + 1}\t{3 * column + 1}\t{3 * column + 3}\t{fill_count}\n")
}

// Writes a line for each row that says where its gene's coding part is, and has its flanks.
fn write_flanks(alignment: Alignment, file: io.File, sizes: Sizes) {
  var lines = tsv.Bytes.new(Report.flanks.header)
  for batch in alignment.threaded.batches {
    alignment.threaded.each_gene(batch, alignment.inputs, sizes, (name, gene, cut) => {
      end = gene.size - cut.after
      lines.add_field(name, '\t')
      lines.add_number(cut.before + 1, '\t')
      lines.add_number(end, '\t')
      lines.add_field(gene[..cut.before], '\t')
      lines.add_field(gene[end..], '\n')
      tsv.flush_if_full(edit lines, file, sizes.piece)
    })
  }

  tsv.flush(edit lines, file)
}

fn write_set_aside(entries: [SetAside], file: io.File, sizes: Sizes) {
  var lines = tsv.Bytes.new(Report.set_aside.header)
  for entry in entries {
    lines.add_field(entry.name, '\t')
    lines.add_field(entry.reason, '\n')
    tsv.flush_if_full(edit lines, file, sizes.piece)
  }

  tsv.flush(edit lines, file)
}
