// codon-thread PROTEINS GENES --table FILE --out FOLDER [--min-occupancy SHARE]
import cli
import io
import system
import ./fasta
import ./genetic_code
import ./outputs
import ./threading { SetAside }
import ./trimming { Alignment, Occupancy }

// Spreads genes out to match an alignment of their proteins, and trims its sparse columns.
data Options {
  proteins: cli.File,              // the aligned proteins, in FASTA
  genes: cli.File,                 // their coding sequences under the same names, in FASTA
  table: cli.File,                 // the codon table, with lines such as "TTT F" and "GTG V start"
  out: cli.File,                   // a new or empty folder for the results
  min_occupancy: Occupancy = 0.5,  // keep a column if this share of the genes fill it, from 0 to 1
}

Options is cli.Cli {
  proteins as "PROTEINS",
  genes as "GENES",
  table as "-t --table FILE",
  out as "-o --out FOLDER",
  min_occupancy as "-m --min-occupancy SHARE"
}

// The ways that a run can fail. Each one holds the message for the user.
type Failure = bad_input(Text) | not_saved(Text)

// set-aside.tsv lists them all.
const max_set_aside_shown = 10

fn main() -> u8 {
  options = cli.read<Options>("codon-thread") catch e { return cli.report(e) }
  run(options) catch failure {
    match failure {
      :bad_input(message) => report_error(2, message)
      :not_saved(message) => report_error(3, message)
    }
  }
}

// Returns the exit code, which is 1 if anything was set aside.
fn run(options: Options) -> u8 {
  code = genetic_code.parse(read_input(options.table.path())) catch genetic_code.Invalid(e) {
    fail bad_line(options.table, e.line, e.problem.message)
  }

  protein_text = read_input(options.proteins.path())
  gene_text = read_input(options.genes.path())
  proteins = parse_fasta(options.proteins, protein_text)
  genes = parse_fasta(options.genes, gene_text)
  threaded = threading.thread(code, proteins, genes) catch e {
    fail Failure.bad_input("{options.proteins.text()}: {e.message()}")
  }

  alignment = trimming.trim(threaded, options.min_occupancy)
  outputs.save(options.out.path(), alignment, threaded.set_aside) catch e {
    reason = if e.code == "exists" { "it exists, and isn't an empty folder" } else { "{e}" }
    fail Failure.not_saved("can't save {options.out.text()}: {reason}")
  }

  print_summary(alignment, threaded.set_aside)
  if threaded.set_aside.is_empty() { 0 } else { 1 }
}

fn read_input(path: Path) -> List<u8> {
  io.read(path) catch e { fail Failure.bad_input("{e.unquoted()}") }
}

fn parse_fasta(file: cli.File, text: [u8]) -> fasta.Records {
  fasta.parse(text) catch e { fail bad_line(file, e.line, e.problem.message) }
}

fn bad_line(file: cli.File, line: Int, message: Str) -> Failure {
  :bad_input("{file.text()}:{line}: {message}")
}

fn print_summary(alignment: Alignment, set_aside: [SetAside]) {
  for entry in set_aside.first_items(max_set_aside_shown) {
    io.print_error("set aside {entry.name.utf8_lossy()}: {entry.reason}")
  }

  not_shown = set_aside.size - max_set_aside_shown
  if not_shown > 0 {
    io.print_error("and {not_shown} more, which are in set-aside.tsv")
  }

  genes = "{alignment.genes.size.with_noun("gene", "genes")} threaded, {set_aside.size} set aside"
  io.print_error("{genes}, {alignment.kept.count()} of {alignment.kept.width} codon columns kept")
}

fn report_error(exit_code: u8, message: Str) -> u8 {
  io.report(exit_code, "codon-thread: {system.unquoted_line(message)}")
}
