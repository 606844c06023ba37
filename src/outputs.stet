// The files that a run writes.
import error
import file_trees
import system
import ./threading { SetAside }
import ./trimming { Alignment }

// Creates the folder with all of its files, or else leaves nothing. It may replace an empty folder,
// but nothing else, so it can't overwrite an input or an earlier result.
pub fn save(folder: Path, alignment: Alignment, set_aside: [SetAside]) {
  options = system.TreeOptions {
    max_total_bytes: system.no_limit,
    mode: 0o666,
    allow_empty_target: true,
  }

  file_trees.save_tree_with(folder, options, (edit tree) => {
    tree.add_file("codons.fasta", fill: add => write_codons(alignment, add))
    tree.add_file("set-aside.tsv", fill: add => write_set_aside(set_aside, add))
  })
}

fn write_codons(alignment: Alignment, add: fn([u8]) fails error.Error) {
  for row in alignment.rows { write_record(row.header, row.codons, add) }
}

fn write_record(header: [u8], letters: [u8], add: fn([u8]) fails error.Error) {
  add(">")
  add(header)
  add("\n")
  add(letters)
  add("\n")
}

fn write_set_aside(entries: [SetAside], add: fn([u8]) fails error.Error) {
  add("name\treason\n")
  for entry in entries { add(concat([entry.name, "\t{entry.reason}\n"])) }
}
