import ./samples { standard_code }

fn row_of(gene: Gene) -> Text {
  var row = "", at = 0
  for column in 0..gene.filled.width {
    row += if gene.filled.has(column) {
      gene.bases.letters()[at..at + 3].utf8_lossy()
    } else {
      "---"
    }

    if gene.filled.has(column) { at += 3 }
  }

  row
}

// Returns a line for each row, and then one for each name that's set aside.
fn threaded(proteins: Str, genes: Str) -> List<Text> {
  threading = thread(standard_code(), fasta.parse(proteins), fasta.parse(genes))
  rows = threading.genes.map(gene => { "{gene.header.utf8_lossy()} {row_of(gene)}" })

  rows + threading.set_aside.map(entry => "{entry.name.utf8_lossy()}: {entry.reason}")
}

test "genes are paired by name, and come in the proteins' order" {
  expect threaded(">b protein\nM-\nK\n>a\n-DK", ">a\nGATaaa\n>b gene\nAT\nGAAG")
    == ["b gene ATG---AAG", "a ---GATaaa"]
}

test "final stops that the proteins leave out share an extra column" {
  expect threaded(">a\nM-\n>b\nMK\n>c\nM*", ">a\nATGTAA\n>b\nATGAAA\n>c\nATGTGA")
    == ["a ATG---TAA", "b ATGAAA---", "c ATGTGA---"]
}

test "a gene that's set aside adds no stop column" {
  expect threaded(">a\nM\n>b\nK", ">a\nATG\n>b\nGATTAA")
    == ["a ATG", "b: residue 1 is K, but GAT at bases 1-3 encodes D"]
}

test "a name that's in only one file is set aside" {
  expect threaded(">a\nM\n>b\nM", ">A\nATG\n>b\nATG")
    == ["b ATG", "a: no gene has this name", "A: no protein has this name"]
}

test "a protein that's all gaps goes with an empty gene" {
  expect threaded(">a\n--", ">a") == ["a ------"]
}

test "the proteins have to be aligned, even those with no gene" {
  expect threaded(">a\nM-\n>b\nM\n>c\nMKK", ">a\nATG") fails NotAligned.uneven("b", 1, 2)
  expect threaded(">a\n>b\nM", "") fails NotAligned.uneven("b", 1, 0)
  expect threaded(each("", ">a\n>b\n"), ">a\nATG") fails NotAligned.empty
}
