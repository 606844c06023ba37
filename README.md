# codon-thread
Spreads genes out to match an alignment of their proteins, and then removes poorly filled columns
without breaking a codon. A gene that doesn't encode its protein is set aside, and the first
disagreement is shown.

    $ stet build -o tmp/codon-thread
    $ tmp/codon-thread demo/proteins.fasta demo/genes.fasta --table tables/standard.txt --out tmp/demo
    set aside moss: residue 5 is S, but TTC at bases 13-15 encodes F
    4 genes threaded, 1 set aside, 8 of 11 codon columns kept
    $ tail -4 tmp/demo/codons.fasta
    >cress
    ATGGCTTCCTCT---CTCGCTAAA
    >tomato
    ATGGCTTCTTCAGTNATG---AAG

## Input
The aligned proteins and the genes are FASTA files, paired by the first word of each header.

`--table` has a line for each codon, such as `TTT F` or `TAA *`, and `#` starts a comment. A line
such as `GTG V start` also lets that codon stand for M at the start of a gene. tables/ has the
standard code and the plastid one.

`--min-occupancy` is the share of the threaded genes that have to fill a column for it to be kept.
It's 0.5 by default. With 0, you get the alignment before trimming.

If a gene ends with a stop codon that its protein leaves out, that codon goes in an extra last
column, which is trimmed like any other. NOTES.md has the rules for ambiguous letters.

## Output
`--out` names a new or empty folder, which gets all of these files or none.

| File | What it holds |
|-|-|
| codons.fasta | The trimmed alignment |
| position1.fasta, position2.fasta, position3.fasta | The first, second and third base of each of its codons |
| columns.tsv | For each of its codon columns, counting from 1: the column of the protein alignment that it came from, its first and last base in the untrimmed alignment, and how many genes fill it |
| set-aside.tsv | Each name that was left out, and why |

The exit code is 0 if every gene was threaded, 1 if the results were written but something was set
aside, 2 if an option or an input can't be used, and 3 if saving failed.

## Speed
The inputs aren't held in memory. The proteins are indexed by name, a pass over both files checks
the genes and counts the columns, and another writes the rows. Each uses every core, and the files
are synced as they're written. One byte shuffle expands and compacts 64 columns (src/shuffle.stet).

These times are for four cores with AVX-512, and inputs that are in the system's cache. Most of the
time goes on writing to the disk. `slow/load.py FOLDER PROGRAM` makes the inputs and times a build.

| Genes by columns | In | Out | Time | Memory |
|-|-|-|-|-|
| 1,000,000 by 700 | 2.4 GB | 3.4 GB | 0.6 to 0.8 s | 28 MB |
| The same, with the genes in another order than the proteins | 2.4 GB | 3.4 GB | 1.2 s | 28 MB |
| 2,000 by 300,000 | 2.0 GB | 2.9 GB | 0.4 to 0.5 s | 19 MB |

Memory grows with the number of proteins (about 14 bytes each), their length and the list of what's
set aside. An input that's a pipe is read into memory whole.

## What's proved, and what's tested
Proved:
- For a gene that's set aside, the disagreement that's shown is the first, and there really is one.
  That's for the letters that were read. Wording the message is only tested.
- A residue agrees with a codon that translates to it. Only an X, or an M at the start, can agree
  with any other codon. Reading the table and working out ambiguous codons are only tested.
- Given the number of genes in each column, a column is chosen exactly when it reaches the
  threshold, with no rounding.
- Counting a protein adds one to just the columns where it has a residue. Which proteins are
  counted, adding up the cores' counts and the stop column are only tested.
- The shuffle gives each position the right base of each codon that it writes. Getting them into
  the right files is only tested.

Only tested:
- That a gene which is accepted encodes its protein. The vector check is compared with the proved
  one, on every byte that a base or a residue could be, and with a mistake in every column.
- That removing the gaps restores each gene, and that trimming moves whole codons. The shuffle is
  compared with plain loops on generated masks, and at every way that a row can end in a block.
- Reading FASTA, pairing the names, that no name is lost, the messages, the map and the files as
  they're written. The whole command is compared with a plain version (src/plain.tests) and with a
  model on generated inputs, and with another model on large ones.
- That the folder appears whole or not at all, despite a kill, a power cut, a failing disk or a
  second run.

Checked at run time: the program can read only its three inputs and change only `--out`. Before the
folder appears, an input that was read more than once must still have its size and modification time.
