// The files that a run writes.
import error
import file_trees
import system
import ./columns { Mask }
import ./rows { Track }
import ./shuffle
import ./sizes { Sizes }
import ./threading { Inputs, SetAside, Threading }

// A trimmed alignment, whose rows are still in the inputs.
pub data Alignment { inputs: read Inputs, threaded: read Threading, kept: Mask }

// Creates the folder with all of its files, or else leaves nothing. It may replace an empty folder,
// but nothing else, so it can't overwrite an input or an earlier result.
pub fn save(folder: Path, alignment: Alignment, sizes: Sizes) {
  options = system.TreeOptions {
    max_total_bytes: system.no_limit,
    mode: 0o666,
    allow_empty_target: true,
  }

  file_trees.save_tree_with(folder, options, (edit tree) => {
    for track in Track.all {
      tree.add_file(track.file_name, fill: add => write_track(alignment, track, sizes, add))
    }

    tree.add_file("columns.tsv", fill: add => write_map(alignment, add))
    tree.add_file("set-aside.tsv", fill: add => write_set_aside(alignment.threaded.set_aside, add))

    // The rows have to have come from the sequences that were checked.
    alignment.inputs.proteins.check_unchanged()
    alignment.inputs.genes.check_unchanged()
  })
}

fn write_track(alignment: Alignment, wanted: Track, sizes: Sizes, add: fn([u8]) fails error.Error) {
  compactions = shuffle.compactions_of(alignment.kept)
  var writer = rows.Writer.new(sizes.piece, _ => 0)
  threaded = alignment.threaded
  for batch in threaded.batches {
    threaded.write_batch(
      batch,
      alignment.inputs,
      compactions,
      sizes,
      edit writer,
      (track, _, bytes) => {
        if track == wanted { add(bytes) }
      },
    )
  }

  writer.finish((track, _, bytes) => if track == wanted { add(bytes) })
}

// Writes a line for each kept column that says where it was before trimming, counting from 1.
fn write_map(alignment: Alignment, add: fn([u8]) fails error.Error) {
  add("codon\toriginal_codon\toriginal_start\toriginal_end\tgenes\n")
  var codon = 0
  for column, fill_count in alignment.threaded.fill_counts {
    if not alignment.kept.has(column) { continue }
    codon += 1
    add("{codon}\t{column + 1}\t{3 * column + 1}\t{3 * column + 3}\t{fill_count}\n")
  }
}

fn write_set_aside(entries: [SetAside], add: fn([u8]) fails error.Error) {
  add("name\treason\n")
  for entry in entries { add(concat([entry.name, "\t{entry.reason}\n"])) }
}
