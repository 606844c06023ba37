# Notes

## Open questions
None.

## Rules that must always hold
1. A row holds its own gene's DNA and no other record's, with each codon in the column of the amino
   acid that it encodes. Before trimming, removing its gaps gives back my gene exactly, letter for
   letter. With `--flanks`, it's `before`, that row without its gaps and `after` that join to give my
   gene, and a flank never reaches a row or counts toward occupancy.
2. Trimming never breaks a codon. A column is kept, in every row, exactly when the share of genes
   that fill it reaches my threshold.
3. A gene that doesn't encode its protein never gets into the alignment, and I'm shown the first
   place where they disagree. A gene that does encode it is never set aside. With `--flanks`, a gene
   is threaded exactly when its protein fits somewhere in it, and the place that I'm shown is a guess.
4. No sequence vanishes. Each name in my files is either in the alignment or listed as set aside.
5. The three position files and the map describe the very alignment that's written beside them.
6. A run never overwrites or removes a file of mine, and never leaves half of a result that looks
   whole. Only `--replace` removes anything, and then just earlier results that aren't its inputs.
   Those stay as they were until it has saved. After that, each result file is byte for byte what it
   would have written to a new folder, and no earlier one is left among them. Results only come back
   if no newer ones have taken their place.
7. A run never opens my results to someone whom my `--out` folder, or the result that it replaces,
   kept out. An existing `--out` and each replaced result keep their whole modes, with the
   set-group-ID and sticky bits, whatever the umask and whatever a stopped run left.
8. The kind of line ending never changes a result, in a file of any size.
9. A gene that's threaded without `--flanks` keeps its codons in the same columns with it.

## Other rules
- Names are case-sensitive. A name that's in only one file is set aside, and one that's repeated in
  a file stops the run.
- If a FASTA file has several mistakes, such as a repeated name and a `>` in a sequence, the first
  is reported.
- The proteins must all have the same length, which isn't 0, or the run stops.
- In a protein, `-` and `.` are gaps. A gene that has a gap of its own is set aside, unless it's in
  a flank.
- Letters are compared in either case, and U is read as T, but a gene's letters are written as they
  were given. Spaces and line breaks in a sequence are ignored.
- An ambiguous codon such as GCN agrees with a letter if all of its readings encode that letter.
- A gene's first codon agrees with M if each of its readings is a start or encodes M. In the standard
  table HTG does, and NTG doesn't. A later codon has to encode M.
- A codon agrees with B if each reading encodes D, N or B, with Z if each encodes E, Q or Z, and with
  J if each encodes I, L or J. So RAY and GAT agree with B, but RAY agrees with neither D nor N.
- A reading that the table lacks fails all three of those rules.
- X agrees with any codon that has a reading which the table lists as an amino acid, and so not with
  a sure stop. U and O have no special meaning, and agree only where the table gives that letter.
- A `*` in a protein, even in its middle, agrees with a stop codon.
- A table needn't list every codon. A gene that uses a missing one is set aside. A table that lists
  none stops the run.
- Rows come in the proteins' order, under the genes' whole headers, with each sequence on one line.
- With `--flanks`, only the last residue's codon may be cut short, and only by the gene's end. Its one
  or two bases agree if they would with N for the missing ones. So GC agrees with A, and G with X,
  but GA doesn't with D. The first codon of the coding part is the one that may be a start.
- If places tie as the guess for a gene that fits nowhere, the earliest is taken. A last codon that's
  cut short and agrees counts toward a place. An empty gene is described from its start.
- A protein that's all gaps goes only with an empty gene or a lone stop, even with `--flanks`.
- Any codon fills its column, even NNN, a stop or one that's cut short.
- If no gene is threaded, no column is kept, and the files are still written.
- Standard error shows the first ten names that were set aside, and set-aside.tsv has them all.
- If an input on disk changes its size or modification time, the run starts again with just that
  input in memory. If only its letters are seen to differ, the run holds both inputs.
- If `--out` is a link, the results go where it leads, which is judged as `--out` would be. The link
  stays.
- A folder holds earlier results if it has columns.tsv, and all that's in it are plain files that are
  named as results and begin as they do: a table with its header line, and an alignment with `>` or
  nothing. So some may be missing.
- An existing `--out` is refused if its replacement would inherit an access list that gives a user or
  another group a right that the folder didn't give to everybody.
- A run is refused if a result can't keep the mode, group and access list of the file that it
  replaces. One that had no such file gets those of codons.fasta, or of columns.tsv if that's gone.
- A file that arrives in `--out` too late for the run to be refused is moved to the new `--out`. If
  its name is taken there, or the run is killed first, it stays in the hidden folder, and each run
  names it before the summary.
- A stopped run's hidden folder is removed even if it has been copied or opened to others. If it has
  to stay because of what's in it, new results inherit its default access list, even if that of the
  folder above has changed since.
- A hidden folder can't be used if it isn't a folder, belongs to another user or can't be written, or
  if the disk has no locks to show that its run has ended. Nor can it if a legacy version, whose
  entries begin with .partial-tree-, was killed while `--out` was missing, and it's still missing.
  That version may have saved again since, so a run can't tell whether those results are the latest.
- Results that a killed run had moved away never come back once a run has found another `--out`, as
  after `mkdir -p out`. The next results in that empty folder get their permissions. They stay in the
  hidden folder, and standard error says where, until a run with `--replace` saves.
- A run without `--replace` also removes earlier results that a stopped `--replace` had already
  replaced, since it only finishes that run's work.
