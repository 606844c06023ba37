// codon-thread PROTEINS GENES --table FILE --out FOLDER [--min-occupancy SHARE] [--flanks]
//   [--replace]
import cli
import file_details
import io
import system
import ./access { WouldChange }
import ./destination { Destination, Unusable }
import ./earlier { InTheWay }
import ./fasta_reader
import ./genetic_code { Code }
import ./hidden_folder { Blocked }
import ./outputs { Alignment }
import ./runs { Undecidable }
import ./sizes { Sizes }
import ./source { Source, Unreadable }
import ./threading { Inputs, NotAligned, Threading }
import ./trimming { Occupancy }

// Spreads genes out to match an alignment of their proteins, and trims its sparse columns.
data Options {
  proteins: cli.File,  // the aligned proteins, in FASTA
  genes: cli.File,  // their coding sequences under the same names, in FASTA
  table: cli.File,  // the codon table, with lines such as "TTT F" and "GTG V start"
  out: cli.File,  // a folder for the results, new or empty unless --replace is given
  min_occupancy: Occupancy = 0.5,  // keep a column if this share of the genes fill it, from 0 to 1
  flanks: Bool,  // find and thread the part of each gene that encodes its protein
  replace: Bool,  // replace an earlier run's results, if they're all that --out holds
}

Options is cli.Cli {
  proteins as "PROTEINS",
  genes as "GENES",
  table as "-t --table FILE",
  out as "-o --out FOLDER",
  min_occupancy as "-m --min-occupancy SHARE",
  flanks as "--flanks",
  replace as "--replace"
}

// The ways that a run can fail. Each one holds the message for the user.
type Failure = bad_input(Text) | changed_input(Text) | not_saved(Text)

// set-aside.tsv lists them all.
const max_set_aside_shown = 10

fn main() -> u8 { run_command_line(Sizes {}) }

fn run_command_line(sizes: Sizes) -> u8 {
  options = cli.read<Options>("codon-thread") catch e { return cli.report(e) }
  run(options, sizes) catch failure {
    match failure {
      :bad_input(message) | :changed_input(message) => report_error(2, message)
      :not_saved(message) => report_error(3, message)
    }
  }
}

// Returns the exit code, which is 1 if anything was set aside.
fn run(options: Options, sizes: Sizes) -> u8 {
  table = io.read(options.table.path()) catch e { fail unreadable(e) }
  code = genetic_code.parse(table) catch e {
    fail match e {
      genetic_code.Invalid(at) => bad_line(options.table.text(), at.line, at.problem.message)
      genetic_code.NoCodons(_) => {
        Failure.bad_input("{options.table.text()}: there are no codons in it")
      }
    }
  }

  var inputs = Inputs {
    proteins: open_input(options.proteins.path(), options.proteins.text(), sizes),
    genes: open_input(options.genes.path(), options.genes.text(), sizes),
  }

  // An input that's left on disk is read more than once. If it changes meanwhile, the run starts
  // again with that input in memory.
  loop {
    return thread_and_save(options, code, inputs, sizes) catch failure {
      has_changed = load_what_changed(edit inputs, failure) catch e { fail unreadable(e.cause) }

      if has_changed { continue }
      fail failure
    }
  }
}

// Returns whether it read anything into memory. If two reads differed though no file's size or time
// did, either input could be the cause.
fn load_what_changed(edit inputs: Inputs, failure: Failure) -> Bool {
  if inputs.proteins.load_if_changed() | inputs.genes.load_if_changed() { return true }
  failure is :changed_input(_) and (inputs.proteins.load() | inputs.genes.load())
}

fn open_input(path: Path, name: Str, sizes: Sizes) -> Source {
  source.open(path, name, sizes.min_streamed) catch e { fail unreadable(e.cause) }
}

fn thread_and_save(options: Options, code: Code, inputs: Inputs, sizes: Sizes) -> u8 {
  claim before threading.thread(allows_flanks: allowed) { allowed == options.flanks }
  claim before outputs.save(out, _, _) { out.may_replace == options.replace }

  threaded = thread(options, code, inputs, sizes)
  alignment = Alignment.new(inputs, threaded, options.min_occupancy)
  save(options, alignment, sizes)
  print_summary(alignment)
  if threaded.set_aside.is_empty() { 0 } else { 1 }
}

fn thread(options: Options, code: Code, inputs: Inputs, sizes: Sizes) -> Threading {
  seed = u64(Random.below(1 << 62))
  threading.thread(code, inputs, sizes, seed, options.flanks) catch e {
    fail match e {
      Unreadable(input) => unreadable(input.cause)
      fasta_reader.Invalid(at) => bad_line(at.file, at.line, at.problem.message)
      NotAligned(problem) => Failure.bad_input("{options.proteins.text()}: {problem.message()}")
    }
  }
}

fn save(options: Options, alignment: Alignment, sizes: Sizes) {
  outputs.save(options.destination(), alignment, sizes) catch e {
    reason = match e {
      Unreadable(input) => fail unreadable(input.cause)
      io.Error(problem) => "{problem.error()}"
      Unusable(problem) => problem.message()
      InTheWay(problem) => problem.message()
      WouldChange(problem) => problem.message()
      Blocked(problem) => problem.message()
      Undecidable(problem) => problem.message()
    }

    fail Failure.not_saved("can't save {options.out.text()}: {reason}")
  }
}

fn Options.destination(self) -> Destination {
  claim if succeeds { result.may_replace == @replace }

  Destination {
    folder: file_details.resolve_link(@out.path()),
    may_replace: @replace,
    inputs: earlier.identify([@proteins.path(), @genes.path(), @table.path()]),
  }
}

fn unreadable(cause: io.Error) -> Failure {
  message = "{cause.unquoted()}"
  if cause.reason is :changed { :changed_input(message) } else { :bad_input(message) }
}

fn bad_line(file: Str, line: Int, message: Str) -> Failure {
  :bad_input("{file}:{line}: {message}")
}

fn print_summary(alignment: Alignment) {
  set_aside = alignment.threaded.set_aside
  for entry in set_aside.first_items(max_set_aside_shown) {
    io.print_error("set aside {entry.name.utf8_lossy()}: {entry.reason}")
  }

  not_shown = set_aside.size - max_set_aside_shown
  if not_shown > 0 {
    io.print_error("and {not_shown} more, which are in set-aside.tsv")
  }

  if alignment.threaded.allows_flanks { io.print_error(alignment.threaded.cuts.summary()) }

  genes = "{alignment.threaded.gene_count.with_noun("gene", "genes")} threaded, {set_aside.size} set aside"
  kept = alignment.trim.kept
  io.print_error("{genes}, {kept.count()} of {kept.width} codon columns kept")
}

fn report_error(exit_code: u8, message: Str) -> u8 {
  io.report(exit_code, "codon-thread: {system.unquoted_line(message)}")
}
