import ./columns { Mask }
import ./fasta_reader { Invalid }
import ./samples { standard_code }

fn inputs_of(proteins: Str, genes: Str) -> Inputs {
  Inputs {
    proteins: source.in_memory("proteins", proteins.bytes),
    genes: source.in_memory("genes", genes.bytes),
  }
}

// Returns a line for each untrimmed row.
fn Threading.untrimmed(self, inputs: Inputs, sizes: Sizes) -> List<Text> {
  var kept = Mask.empty(), fasta = List<u8>(), writer = rows.Writer.new(1 << 20, _ => 0)
  for _ in @fill_counts { kept.push(true) }
  for batch in @batches {
    @write_batch(batch, inputs, Trim.new(kept), sizes, edit writer, (_, _, _) => {})
  }

  writer.finish((track, _, bytes) => if track == :codons { fasta.extend(bytes) })
  fasta.split('>').list()[1..].map(row => row.trim().utf8_lossy().replace("\n", " "))
}

// Returns a line for each row, and then one for each name that's set aside.
fn threaded(proteins: Str, genes: Str, allows_flanks: Bool = false) -> List<Text> {
  sizes = each(Sizes {}, Sizes { window: 2, part: 3, batch: 1 })
  inputs = inputs_of(proteins, genes)
  threading = thread(standard_code(), inputs, sizes, 0, allows_flanks)
  threading.untrimmed(inputs, sizes)
    + threading.set_aside.map(entry => "{entry.name.utf8_lossy()}: {entry.reason}")
}

test "genes are paired by name, and come in the proteins' order" {
  expect threaded(">b protein\nM-\nK\n>a\n-DK", ">a\nGATaaa\n>b gene\nAT\nGAAG")
    == ["b gene ATG---AAG", "a ---GATaaa"]
}

test "final stops that the proteins leave out share an extra column" {
  expect threaded(">a\nM-\n>b\nMK\n>c\nM*", ">a\nATGTAA\n>b\nATGAAA\n>c\nATGTGA")
    == ["a ATG---TAA", "b ATGAAA---", "c ATGTGA---"]
}

test "a gene that's set aside adds no stop column" {
  expect threaded(">a\nM\n>b\nK", ">a\nATG\n>b\nGATTAA")
    == ["a ATG", "b: residue 1 is K, but GAT at bases 1-3 encodes D"]
}

test "a name that's in only one file is set aside" {
  expect threaded(">a\nM\n>b\nM", ">A\nATG\n>b\nATG")
    == ["b ATG", "a: no gene has this name", "A: no protein has this name"]
}

test "a protein that's all gaps goes with an empty gene" {
  expect threaded(">a\n--", ">a") == ["a ------"]
}

test "a flank adds no column, but a stop after the coding part does" {
  expect threaded(">a\nM-\n>b\nMK", ">a\nCATGCTAA\n>b\nATGAAATA", allows_flanks: true)
    == ["a ATG---", "b ATGAAA"]
  expect threaded(">a\nM-\n>b\nMA", ">a\nCATGTAAC\n>b\nATGGC", allows_flanks: true)
    == ["a ATG---TAA", "b ATGGC----"]
}

test "a codon that's cut short may be in any column of a block" {
  for count in 60..68 {
    gaps = "-".repeat(130 - count)
    row = "AAA".repeat(count) + "G--" + gaps.repeat(3)
    expect threaded(">a\n{"K".repeat(count)}X{gaps}", ">a\nC{row.replace("-", "")}", true)
      == ["a {row}"]
  }
}

test "the proteins have to be aligned, even those with no gene" {
  expect threaded(">a\nM-\n>b\nM\n>c\nMKK", ">a\nATG") fails NotAligned.uneven("b", 1, 2)
  expect threaded(">a\n>b\nM", "") fails NotAligned.uneven("b", 1, 0)
  expect threaded(each("", ">a\n>b\n"), ">a\nATG") fails NotAligned.empty
}

test "a gene's name can't be repeated, whatever became of the first" {
  expect threaded(
    ">a\nM",
    each(">a\nATG\n>a\nATG", ">a\nTTT\n>a\nATG", ">b\nATG\n>b\n>"),
  ) fails Invalid { file: "genes", line: 3, problem: :repeated_name }
}

test "a mistake in the genes is reported before proteins that aren't aligned" {
  expect threaded(each(">a\nM", ">a\nM\n>b\nMK", ""), ">a\nATG\n>\n>a") fails Invalid {
    file: "genes",
    line: 3,
    problem: :no_name,
  }
}

test "rows aren't written from sequences that no longer fit" {
  threading = thread(standard_code(), inputs_of(">a\nMK", ">a \nATGAAA"), Sizes {}, 0, false)
  (proteins, genes) = each(
    (">a\nM\n", ">a \nATGAAA"),
    (">a\nM-", ">a \nATGAAA"),
    (">a\nMK", ">a \nATG\n\n\n"),
    (">a\nMK", ">ab\nATGAAA"),
    (">a\nMK", " >a\nATGAAA"),
    (">a\nMK", ">a \nATG!!!"),
    (">a\nMK", ">b \nATGAAA"),
    (">a\nMF", ">a \nATGAAA"),
  )

  expect threading.untrimmed(inputs_of(proteins, genes), Sizes {}) fails source.Unreadable { .. }
}

test "rows and flanks aren't written if a flank has changed" {
  threading = thread(standard_code(), inputs_of(">a\nM", ">a\nCCATGCC"), Sizes {}, 0, true)
  genes = each(">a\nCTATGCC", ">a\nCCATGCT", ">a\nCATGCCC", ">a\nCCA\n\n\n\n")
  changed = inputs_of(">a\nM", genes)
  expect threading.untrimmed(changed, Sizes {}) fails source.Unreadable { .. }
  expect threading.each_gene(
    threading.batches[0],
    changed,
    Sizes {},
    (_, _, _) => {},
  ) fails source.Unreadable { .. }
}

test "a gene and its protein aren't both set aside because the search missed it" {
  file = source.in_memory("proteins", ">a\nM".bytes)
  proteins = catalog.build(file, Sizes {}, 0)
  orphans = Set.of([copy "a".bytes])
  expect list_set_aside(
    [],
    orphans,
    Numbers.zeros(1),
    file,
    proteins,
    Sizes {},
  ) fails source.Unreadable { .. }
}
