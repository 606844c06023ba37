// The files that a run writes.
import error
import file_trees
import system
import ./shuffle
import ./threading { Threading }

// Creates the folder with all of its files, or else leaves nothing. It may replace an empty folder,
// but nothing else, so it can't overwrite an input or an earlier result.
pub fn save(folder: Path, threading: Threading) {
  options = system.TreeOptions {
    max_total_bytes: system.no_limit,
    mode: 0o666,
    allow_empty_target: true,
  }

  file_trees.save_tree_with(folder, options, (edit tree) => {
    tree.add_file("codons.fasta", fill: add => write_codons(threading, add))
    tree.add_file("set-aside.tsv", fill: add => write_set_aside(threading.set_aside, add))
  })
}

fn write_codons(threading: Threading, add: fn([u8]) fails error.Error) {
  for gene in threading.genes {
    add(concat([">", gene.header, "\n", shuffle.expand(gene.bases, gene.filled), "\n"]))
  }
}

fn write_set_aside(entries: [threading.SetAside], add: fn([u8]) fails error.Error) {
  add("name\treason\n")
  for entry in entries { add(concat([entry.name, "\t{entry.reason}\n"])) }
}
