# codon-thread
codon-thread is for biologists who have aligned some proteins, and need the genes lined up in the
same way. It spreads each gene out to match its aligned protein, and then removes poorly filled
columns without breaking a codon. If a gene doesn't encode its protein, it's set aside, and you're
shown the first place where they disagree.

## An example
Build the program from the top of this project, with `stet build -o tmp/codon-thread`. Then give it
the aligned proteins, their genes, a codon table and a new folder for the results.

    $ tmp/codon-thread demo/proteins.fasta demo/genes.fasta --table tables/standard.txt --out tmp/demo
    set aside moss: residue 5 is S, but TTC at bases 13-15 encodes F
    4 genes threaded, 1 set aside, 8 of 11 codon columns kept
    $ tail -4 tmp/demo/codons.fasta
    >cress
    ATGGCTTCCTCT---CTCGCTAAA
    >tomato
    ATGGCTTCTTCAGTNATG---AAG

Four of the five genes are now aligned in tmp/demo/codons.fasta. The run exits with 1, because one
was set aside. To run it again into the same folder, add `--replace`.

## Input
The aligned proteins and the genes are FASTA files, paired by the first word of each header. In
them and in the table, LF, CRLF and CR alone each end one line. The results always use LF.

A header has to begin its line. A `>` within a sequence, as after `cat` of a file with no last line
break, stops the run, and the message gives its file and line.

The file that `--table` names has a line for each codon, such as `TTT F` or `TAA *`, and `#` starts a
comment. A line such as `GTG V start` also lets that codon stand for M at the start of a gene. The
folder tables/ has the standard code and the plastid one. NOTES.md has the rules for ambiguous letters.

## Trimming
`--min-occupancy` is the share of the threaded genes that have to fill a column for it to be kept.
It's 0.5 by default. With 0, you get the alignment before trimming. Every threaded gene has a row,
even if trimming leaves it all gaps.

If a gene ends with a stop codon that its protein leaves out, that codon goes in an extra last
column, which is trimmed like any other.

## Output
`--out` names a new or empty folder, which gets all of these files or none.

| File | What it holds |
|-|-|
| codons.fasta | The trimmed alignment |
| position1.fasta, position2.fasta, position3.fasta | The first, second and third base of each of its codons |
| columns.tsv | For each of its codon columns, counting from 1: the column of the protein alignment that it came from, its first and last base in the untrimmed alignment, and how many genes fill it |
| set-aside.tsv | Each name that was left out, and why |
| flanks.tsv | Only with `--flanks`. For each row: the gene's name, the first and last base of its coding part, and its two flanks as they were given. Bases count from 1, so an empty coding part is 1 to 0. Trimming doesn't change it |

The exit code is 0 if every gene was threaded, 1 if the results were written but something was set
aside, 2 if an option or an input can't be used, and 3 if saving failed.

## Transcripts and fragments
With `--flanks`, the part of each gene that encodes its protein is found and threaded. This coding
part may start at any base of the given strand, and the earliest place that fits is taken. A sure
stop straight after it belongs to it. If the gene ends in the last residue's codon, the row has gaps
for the missing bases, as in `GC-`.

What comes before and after are the flanks. They may hold any character but `>`, and go only in
flanks.tsv. Before the summary, a line such as `flanks cut from 2 genes: 7 bases before, 5 after`
totals them. They don't change the exit code.

A gene that fits nowhere is set aside, with its first disagreement at the place where most residues
agree in a row, from the second on. **That place is a guess.**

## Running again
With `--replace`, `--out` may also be a folder of an earlier run's results, whatever that run's inputs
and options were. The new results take their place all at once, and an old flanks.tsv goes too. The
files, the messages and the exit code are those that a new folder would get, and each file keeps its
permissions. With a new or empty folder the option changes nothing, so a script can always give it.

If an option or an input can't be used, or the files can't be written, the earlier results are left
as they were.

**Keep your own files elsewhere.** A folder that holds anything but results is refused with exit code
3, and so is one whose results include an input of this run. The message names the file.

## If a run is stopped
Run it again. A run builds its results in a hidden folder beside `--out`, called
.partial-tree-of-NAME, so Ctrl-C or a kill never leaves half of them in `--out`. The next run with that
`--out` removes the hidden folder. Anything in it that may be yours stays, and standard error says
where. If a run can't use the hidden folder, it changes nothing, exits with 3 and asks you to move or
remove it. NOTES.md has the details, and src/staging.stet lists the steps of a save.

## Limits
**Not every folder can be `--out`.** An existing one is replaced by a new folder with the same mode,
and isn't just filled. A folder that's refused is left as it is. A new folder inside it works, if
that can be made.
- The folder that holds `--out` has to exist already, and `--out` can't be `.` or `..`.
- A folder that another user owns is refused, even if it's empty, so colleagues can't replace each
  other's results.
- A folder whose parent can't be written is refused. So is a read-only folder, unless you're root.
- A folder is refused if the new one wouldn't have its mode, group or access list, or would let in
  somebody new. Only Linux's access lists are seen, and a change to the folder's permissions during
  the run's last sync isn't noticed.

**`--replace` can remove results that you wanted.**
- A run that threads no gene, as with swapped inputs, replaces good results with empty ones and exits
  with 1.
- A result is known by its name and how it begins, so one that you've edited may be replaced like any
  other. Writing into one that's already open counts as editing it.
- A result that's piped in by `cat` isn't known to be an input.

**Some inputs need more time or room, or can't be used.**
- With `--flanks`, a long run of X against N can take many seconds for one gene. Long repeats may be
  slow too, since the protein can nearly fit at each of their bases.
- A read that stalls for 40 seconds stops the run with "it's busy" and exit code 2. A file that has to
  come from tape may take that long.
- An input that's a pipe is read into memory whole.
- `--min-occupancy` may have up to 16 decimal places.
- With `--replace`, the disk needs room for both sets of results. The hidden folder that a stopped run
  leaves can be as large as the results.

**On a disk that can't swap two folders, such as NFS, `--out` is missing for a moment** while it's
replaced. If the run is killed just then, the next one puts the earlier results back first.
- After such a kill and `mkdir -p out`, the folder keeps the mode that `mkdir` gave it, which may be
  more open than before.
- A run only knows what runs have done. If you put results at `--out` yourself after such a kill, and
  remove them before the next run, the earlier ones come back.

## Speed
The inputs aren't held in memory. The proteins are indexed by name, a pass over both files checks
the genes and counts the columns, and another writes the rows. Each uses every core, and the files
are synced as they're written. One byte shuffle expands and compacts 64 columns (src/shuffle.stet).

These times are for four cores with AVX-512, and inputs that are in the system's cache. Most of the
time goes on writing to the disk. `slow/load.py FOLDER PROGRAM` makes the inputs and times a build.

| Genes by columns | In | Out | Time | Memory |
|-|-|-|-|-|
| 1,000,000 by 700 | 2.4 GB | 3.4 GB | 0.6 to 0.8 s | 28 MB |
| The same, with the genes in another order than the proteins | 2.4 GB | 3.4 GB | 1.2 s | 28 MB |
| 2,000 by 300,000 | 2.0 GB | 2.9 GB | 0.4 to 0.5 s | 19 MB |

Memory grows with the number of proteins (about 14 bytes each), their length and the list of what's
set aside.

`--flanks` takes 8 more bytes for each protein, and one core reads the inputs a third time to write
flanks.tsv. On a machine where the table's first row took 1.3 s, a million such genes with 100 to
500 bases of flank at each end took 2.7 s and 40 MB, or 4.8 s in another order.

`--replace` adds the time that it takes to remove the old files, about 0.5 s for the table's first row.

## What's proved, and what's tested
The proofs start from the sequences as they were read, and end with the rows and lists that are made
from them. Reading the inputs and options, and getting all that's made into the files, are only
tested. The proofs cover the vector code that ships. src/grid.stet says what a row has to hold, and
the longer proofs are in src/proofs/.

These are proved for every input:
- **Without `--flanks`, a gene is accepted exactly when it encodes its protein.** That's by your
  table, and by NOTES.md's rules for ambiguous codons, B, Z, J, X, starts and a final stop.
- **Before trimming, removing the gaps from that gene's row restores it exactly.** Each residue's
  column has a codon that encodes it, and each gap's has three gaps.
- **With `--flanks`, a gene is accepted exactly when its protein fits somewhere in it.** Its row is
  made from the earliest such place and any sure stop after it. A gene that's accepted without the
  option is still accepted, and has nothing cut off.
- **Its two flanks and its untrimmed row without gaps join to give that gene exactly.** Only the last
  residue's codon may lack bases. Copying the flanks into flanks.tsv is only tested.
- **The search in a refused gene finds the first disagreement.** With `--flanks`, that's the first at
  the guessed place. That the message shows what this search found is only tested.
- **A column's count is the number of accepted genes that fill it,** over all cores and for the stop
  column too. It's kept exactly when that reaches the threshold, with no rounding. That the
  threshold is the one you gave is only tested.
- **A row has just the kept columns, in order and as whole codons,** however long it is. Each
  position's row has one base of those same codons. Rows are made in batches, and a batch makes each
  of its rows once, in order.
- **A line of the map is made for each kept column,** in order, from that column's number and count.
  The base positions on that line are only tested.
- **No gene that was read is lost, and no protein that was indexed.** Each has a row or is listed
  as set aside. A gene is only paired with a protein that has its name, and only set aside if it's
  refused or no protein was found for it.
- **No gene or protein that's paired holds a `>`,** so neither runs on past another record's header.
  The message, and the line that it gives, are only tested.
- **Joining lines keeps every letter,** and drops only spaces, tabs and line breaks. A file is read in
  pieces, and putting a sequence together from those is only tested.
- **A folder of results is only swapped out with `--replace`,** and after what it holds has been
  checked. That the check notices your own files is only tested.
- **When a replaced folder is emptied, each file is checked just before it's removed.** That the check
  tells a result from your file, and that a later run knows a replaced folder from an unfinished one,
  are only tested.

These are checked on every run, before the folder appears:
- **The rows are made from the sequences that were checked.** They're read a second time, and each
  batch's headers, genes and proteins must have the same 64-bit checksum as at first. An input on
  disk must also still have its size and modification time. If not, the run starts again in memory.
  The same goes for the reading that makes flanks.tsv.
  The checksum is for accidents, and wouldn't stop someone who set out to fool it.
- **Where the cores write at once, each byte of the four FASTA files was written exactly once.**
  The test for that is proved never to pass a hole or an overlap. If it fails, the program panics.
- **The search by name missed nothing,** in that a gene and a protein of one name aren't both set
  aside as lacking the other.
- **The new folder has the mode and group of an existing `--out`,** and each result those of the file
  that it replaces. They're read back, and the test is proved never to pass a difference. If it fails,
  the run is refused. Choosing the file to compare with is only tested.
- The program can change only `--out` and the hidden folder beside it. Outside those, it can read only
  its three inputs.

These are only tested:
- The table's lines are read correctly, and a FASTA file is split correctly into its records, names
  and cores' shares. The kind of line ending changes no result or message.
- The index finds each name, and a repeated name or proteins that aren't aligned are refused.
- The proteins are cut into batches that cover them all. Every row, line of the map and name that's
  set aside reaches its place in the right file.
- The map, set-aside.tsv, flanks.tsv and the messages have the right text, including the flanks'
  totals, and the exit codes are right.
- The folder appears whole or not at all, despite a kill, a power cut, a failing disk or a second run.
- Despite those, `--replace` leaves all of the earlier results or all of the new. The new are what a
  new folder would get, and a folder with a file of yours or an input is refused.
- An existing `--out`, and each result in it, keeps its access list and lets in nobody new, or else
  is refused.
- A file of yours is kept whenever it arrives. After a kill at any moment, the next run keeps the
  modes, names what it leaves and puts back only results that weren't replaced.
- If one sequence is changed during a run, the results are those for the old input or the new. If
  several are, and the file keeps its size and time, a gene may be set aside for its old letters
  while another is judged by its new ones.

The tests of the whole command are in src/tests/, with a file for each topic. They compare it with a
plain version (src/plain.tests) and with a model on generated inputs, and test/large.py compares it
with another model on large ones. `stet prove` checks the proofs, and `stet test --scripts` runs the
tests.
