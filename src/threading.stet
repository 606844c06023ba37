// Pairs genes with their aligned proteins, and works out which columns each gene fills.
import parallel
import ./columns { Mask }
import ./encoding
import ./fasta
import ./genetic_code { Code }
import ./sequence { Sequence }

// A gene that encodes its protein. It fills one column with each of its codons.
pub data Gene { header: [u8], bases: Sequence, protein: Sequence, filled: Mask }

pub data SetAside { name: [u8], reason: Text }

// The alignment before it's trimmed. Its genes are in the order of the proteins.
pub data Threading { width: Size, genes: List<Gene>, set_aside: List<SetAside> }

// The ways that a file of proteins can fail to be an alignment.
pub type NotAligned = empty | uneven(name: Text, width: Size, first_width: Size)

pub fn NotAligned.message(self) -> Text {
  match self {
    :empty => "there are no proteins in it"
    :uneven(name, width, first_width) => {
      "the proteins aren't aligned, since {name} has length {width} and the first has {first_width}"
    }
  }
}

type Outcome = threaded(Gene) | rejected(SetAside)

pub fn thread(code: Code, proteins: fasta.Records, genes: fasta.Records) -> Threading {
  tested claim if succeeds {
    result.genes.size + result.set_aside.size
      == proteins.size + genes.count((name, _) => not proteins.has(name))
  }

  tested claim if succeeds {
    every gene in result.genes {
      gene.filled.width == result.width and gene.bases.size == 3 * gene.filled.count()
    }
  }

  records = proteins.values()
  first = records.first() else fail NotAligned.empty
  width = first.sequence().size
  outcomes = parallel.map(records, protein => thread_one(code, protein, width, genes))
  if width == 0 { fail NotAligned.empty }

  var threading = Threading { width, genes: [], set_aside: [] }
  for outcome in take outcomes {
    match take outcome {
      :threaded(gene) => threading.genes.push(gene)
      :rejected(set_aside) => threading.set_aside.push(set_aside)
    }
  }

  for name, _ in genes {
    if proteins.has(name) { continue }
    threading.set_aside.push(SetAside { name, reason: "no protein has this name" })
  }

  threading.add_stop_column()
  threading
}

fn thread_one(code: Code, protein: fasta.Record, width: Size, genes: fasta.Records) -> Outcome {
  name = protein.name
  aligned = protein.sequence()
  if aligned.size != width {
    fail NotAligned.uneven(name.utf8_lossy(), aligned.size, width)
  }

  gene = genes.get(name) else return :rejected(SetAside { name, reason: "no gene has this name" })
  bases = gene.sequence()
  if encoding.fit_of(code, bases, aligned) is none {
    reason = encoding.complaint(code, bases.letters(), aligned.letters())
    return :rejected(SetAside { name, reason })
  }

  :threaded(Gene {
    header: gene.header,
    bases,
    filled: columns.filled_by(aligned.letters()),
    protein: aligned,
  })
}

// Gives a last column to the final stop codons that the proteins leave out, if there are any.
fn Threading.add_stop_column(edit self) {
  if not @genes.any(gene => gene.has_codon_left()) { return }

  @width += 1
  for edit gene in @genes {
    gene.filled.push(gene.has_codon_left())
    gene.protein.push(genetic_code.stop)
  }
}

fn Gene.has_codon_left(self) -> Bool { @bases.size > 3 * @filled.count() }
