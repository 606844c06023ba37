# codon-thread
Spreads genes out to match an alignment of their proteins, and then removes poorly filled columns
without breaking a codon. A gene that doesn't encode its protein is set aside, and the first
disagreement is shown.

    $ stet build -o tmp/codon-thread
    $ tmp/codon-thread demo/proteins.fasta demo/genes.fasta --table tables/standard.txt --out tmp/demo
    set aside moss: residue 5 is S, but TTC at bases 13-15 encodes F
    4 genes threaded, 1 set aside, 8 of 11 codon columns kept
    $ tail -4 tmp/demo/codons.fasta
    >cress
    ATGGCTTCCTCT---CTCGCTAAA
    >tomato
    ATGGCTTCTTCAGTNATG---AAG

## Input
The aligned proteins and the genes are FASTA files, paired by the first word of each header.

`--table` has a line for each codon, such as `TTT F` or `TAA *`, and `#` starts a comment. A line
such as `GTG V start` also lets that codon stand for M at the start of a gene. tables/ has the
standard code and the plastid one.

`--min-occupancy` is the share of the threaded genes that have to fill a column for it to be kept.
It's 0.5 by default. With 0, you get the alignment before trimming.

If a gene ends with a stop codon that its protein leaves out, that codon goes in an extra last
column, which is trimmed like any other. NOTES.md has the rules for ambiguous letters.

## Output
`--out` names a new or empty folder, which gets all of these files or none.

| File | What it holds |
|-|-|
| codons.fasta | The trimmed alignment |
| position1.fasta, position2.fasta, position3.fasta | The first, second and third base of each of its codons |
| columns.tsv | For each of its codon columns, counting from 1: the column of the protein alignment that it came from, its first and last base in the untrimmed alignment, and how many genes fill it |
| set-aside.tsv | Each name that was left out, and why |

The exit code is 0 if every gene was threaded, 1 if the results were written but something was set
aside, 2 if an option or an input can't be used, and 3 if saving failed.

## Speed
One byte shuffle expands or compacts eight codons, in an order that's looked up by a byte of a
column mask (src/shuffle.stet). On four cores, 2,000 genes by 200,000 columns (1.3 GB in, 1.7 GB
out) take 1 to 3 seconds, and 3 GB of memory. The inputs, a copy of the genes and the trimmed
alignment are all held in memory.

## What's proved, and what's tested
Proved:
- The check of a gene passes exactly when each residue agrees with its codon, and at most a stop
  codon is left over. Otherwise it finds the first place where that fails. This covers its vector code.
- A residue agrees with a codon that translates to it. Only an X, or an M at the start, can agree
  with any other codon. Reading the table and working out ambiguous codons are only tested.
- Given the number of genes in each column, a column is chosen exactly when it reaches the
  threshold, with no rounding. Counting the genes and removing the other columns are only tested.
- Splitting a row by position takes the right base from each codon.

Only tested:
- That removing the gaps restores each gene, and that trimming moves whole codons. The shuffles are
  compared with plain loops on all 256 mask bytes, and at every way that a row can end in a block.
- Reading FASTA, that no name is lost, the messages, the map and the files as they're written. The
  whole command is compared with a plain model on generated inputs, and on large ones.
- That the folder appears whole or not at all, despite a kill, a power cut, a failing disk or a
  second run.

Checked at run time: the program can read only its three inputs and change only `--out`, and each
shuffle is given a row of the size that its mask calls for.
