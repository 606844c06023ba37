// Generated inputs. They start from the answer, a grid of codons, and share no code with the
// program.
import sim

pub data Cell { letter: Text = "-", codon: Text = "---" }
pub data Sample { name: Text, cells: List<Cell>, final_stop: Text, complaint: Text? }

const codon_samples = [
  ("M", "ATG"),
  ("K", "aaa"),
  ("f", "UUC"),
  ("W", "TGG"),
  ("G", "GgA"),
  ("P", "CCT"),
  ("*", "TAG"),
  ("A", "GCN"),
  ("B", "RAY"),
  ("z", "CAA"),
  ("J", "mtt"),
  ("X", "NNN"),
  ("X", "CAT"),
]

pub fn any_sample(name: Text, width: Int) -> Sample {
  gap_percent = sim.one_of([0, 10, 50, 100])
  is_faulty = Sim.below(4) == 0
  var cells = List<Cell>(), complaint: Text? = none, residue = 0
  for _ in 0..width {
    if Sim.below(100) < gap_percent {
      cells.push(Cell {})
      continue
    }

    residue += 1
    if is_faulty and Sim.below(20) == 0 {
      cells.push(Cell { letter: "K", codon: "GAT" })
      bases = "{3 * residue - 2}-{3 * residue}"
      complaint = complaint else "residue {residue} is K, but GAT at bases {bases} encodes D"
    } else {
      (letter, codon) = sim.one_of(codon_samples)
      cells.push(Cell { letter, codon })
    }
  }

  Sample { name, cells, final_stop: sim.one_of(["", "", "TAA", "uga"]), complaint }
}

pub fn Sample.protein(self) -> Text { @cells.map(cell => cell.letter).join("") }

pub fn Sample.gene(self) -> Text {
  @cells.map(cell => cell.codon).join("").replace("-", "") + @final_stop
}

// With so few letters, a protein often fits in several places, or nearly does.
fn any_flank() -> Text {
  pieces = ["A", "a", "T", "G", "C", "N", "-", "?", "TAA", "ATG", "CTG", "aaa"]
  List.filled_by(sim.one_of([0, 1, 2, 8]), _ => sim.one_of(pieces)).join("")
}

// The gene may lose some bases from its end, or have a part of itself again before it.
pub fn Sample.transcript(self) -> Text {
  gene = @gene()
  decoy = gene.first_bytes(sim.one_of([0, 0, Sim.below(gene.size + 1)]))
  ending = sim.one_of([any_flank(), ""])
  any_flank() + decoy + gene[..max(gene.size - sim.one_of([0, 0, 1, 2, 3]), 0)] + ending
}

pub fn fasta_of(samples: [Sample], letters: fn(Sample) -> Text) -> Text {
  samples.map(sample => ">{sample.name}\n{letters(sample)}\n").join("")
}

// Lays out a record as some program or person might.
fn untidy_record(name: Str, letters: Str) -> List<u8> {
  ending = sim.one_of(["\n", "\n", "\r\n", "\r", " \t\n\n", "\n\r"])
  header = sim.one_of([name, " {name}", "{name}\t5'->3' ", "{name} {"long ".repeat(30)}"])
  var record = concat([">{header}{ending}"])
  for line in letters.bytes.chunks(sim.one_of([1, 10, 60, 60, 63, 64, 80, 1000])) {
    record.append(concat([line, ending]))
  }

  record
}

// Now and then, a record is left out or moved, or a byte is changed.
pub fn untidy_fasta(samples: [Sample], letters: fn(Sample) -> Text) -> List<u8> {
  var records = samples.map(sample => untidy_record(sample.name, letters(sample)))
  for _ in 0..Sim.below(3) {
    records.swap(Sim.below(records.size), Sim.below(records.size))
  }

  if Sim.below(3) == 0 { records.remove(Sim.below(records.size)) }
  if Sim.below(12) == 0 { records.push(untidy_record(sim.one_of(["", "gene1"]), "")) }

  var file = concat([sim.one_of(["", "", "\u{feff}", "\n  "]), records.flatten()])
  if Sim.below(3) == 0 { file.pop() }
  if Sim.below(4) == 0 and not file.is_empty() {
    at = Sim.below(file.size)
    file[at] = sim.one_of(">\n\r -.NA\0\u{c}\u{e1}".bytes)
  }

  file
}
