// The commands and inputs that the tests of the whole program share, and the answers to expect.
import server/scenarios { CommandResult, main_host, read_file_bytes, run_command, write_file }
import ../plain
import ../samples { standard_code, standard_table }
import ./machine { metadata_of, names_in, set_mode }

pub const command = "proteins genes --table table --out out"
pub const replacing = "{command} --replace"
pub const hidden = ".partial-tree-of-out"

// Each scene starts with these proteins and genes, and with the standard table.
pub const proteins = ">a\nMK-F\n>b\nM-DF\n>c\nM--F\n>d\nMK-L\n"

pub const genes = ">a rice\nATGAAATTT\n>b\nATGGATTTC\n>c\natgttt\n>d\nATGAAGCTG\n"

// The same genes with flanks.
pub const transcripts = ">a rice\ncATGAAATTTg\n>b\nATGGATTTCCC\n>c\nCCatgttt\n>d\nATGAAGCT\n"

// Another alignment of the same proteins.
pub const other_proteins = ">a\nM-KF\n>b\nMD-F\n>c\nMF--\n>d\nM-KL\n"

// The standard table has CTG and TTG as starts too. These have ATG alone, and ATG and GTG.
pub const atg_start_table: List<u8> = standard_table.replace("L start", "L")

pub const gtg_start_table: List<u8> = atg_start_table.replace("GTG V", "GTG V start")

// No run of `command` makes this many file operations.
pub const last_operation = 300

// By now, a run that replaces results has written all of its files, and one on one core has ended.
pub const last_replacing_operation = 500

pub fn write_inputs(protein_file: Str, gene_file: Str, table_file: [u8]) {
  write_file("proteins", protein_file)
  write_file("genes", gene_file)
  write_file("table", table_file)
}

pub fn run_on(
  protein_file: Str,
  gene_file: Str,
  table_file: [u8],
  options: Str = "",
) -> CommandResult {
  write_inputs(protein_file, gene_file, table_file)
  run_command("{command} {options}")
}

// Leaves seven files in `out`, which all differ from those that `command` writes.
pub fn run_earlier() {
  write_file("old", transcripts.replace("ATGAAGCT", "CCC"))
  expect run_command("proteins old -t table -o out --flanks -m 0").exit_code == 1
}

// How a run ends that threads all of its genes, if there are two or more.
pub fn summary(gene_count: Int, kept: Int, width: Int) -> CommandResult {
  CommandResult {
    stderr: "{gene_count} genes threaded, 0 set aside, {kept} of {width} codon columns kept\n",
  }
}

// How `command` ends on the inputs that a scene starts with.
pub const saved = summary(4, 3, 4)

pub fn refused(exit_code: Int, message: Str) -> CommandResult {
  CommandResult { exit_code, stderr: "codon-thread: {message}\n" }
}

pub const out_is_taken = refused(3, "can't save out: it exists, and isn't an empty folder")
pub const stray_marker = "a sequence holds >, so a header may have run into it"

pub table BadInput | file: Str  | contents: Str       | message: Str {
  codon_twice      | "table"    | "TTT F\nTTT L"      | "table:2: this codon is already in the table"
  empty_table      | "table"    | ""                  | "table: there are no codons in it"
  only_notes       | "table"    | "# nothing yet\n\n" | "table: there are no codons in it"
  no_header        | "genes"    | "ATG"               | "genes:1: expected a FASTA header, which starts with >"
  name_twice       | "proteins" | ">a\nM\n>a\nM"      | "proteins:3: an earlier sequence has the same name"
  no_proteins      | "proteins" | ""                  | "proteins: there are no proteins in it"
  uneven           | "proteins" | ">a\nM-\n>b\nM"
    | "proteins: the proteins aren't aligned, since b has length 1 and the first has 2"
}

pub fn has_plain_results(protein_file: Str, gene_file: Str, folder: Str = "out") -> Bool {
  files = plain.results(standard_code(), protein_file, gene_file, 5)
  files.all((name, contents) => read_file_bytes("{folder}/{name}") == contents)
}

pub fn flanks_option(allows_flanks: Bool) -> Str {
  if allows_flanks { " --flanks" } else { "" }
}

pub const start_table = "ATG M start\nCTG L start\nTTG L start\nGTG V\nAAA K\n"

// Sets up a disk and the earlier results, and returns their map, which no later run has.
pub fn start_on_disk(can_swap: Bool) -> List<u8> {
  main_host().edit_disk((edit disk) => {
    disk.supports_swaps = can_swap
    disk.supports_new_renames = can_swap
  })

  run_earlier()
  read_file_bytes("out/columns.tsv") else panic("it was written")
}

pub fn is_named(path: Str, ran: CommandResult) -> Bool {
  ran.stderr.words().any(word => word.starts_with("{hidden}/") and path.starts_with("{word}/"))
}

pub fn close_results() {
  for name in names_in("out") { set_mode("out/{name}", 0o440) }
}

pub fn has_results_at(mode: Int) -> Bool {
  has_plain_results(proteins, genes)
    and names_in("out").all(name => metadata_of("out/{name}").mode == mode)
}
