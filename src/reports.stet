// The results that aren't alignments.

pub table Report | file_name: Str  | header: Str {
  map            | "columns.tsv"   | "codon\toriginal_codon\toriginal_start\toriginal_end\tgenes\n"
  set_aside      | "set-aside.tsv" | "name\treason\n"
  flanks         | "flanks.tsv"    | "name\tstart\tend\tbefore\tafter\n"
}
