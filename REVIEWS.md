# Reviews

## 2027-01-09: an independent review
No run gave a wrong alignment, position file or map.

### What was tried
- About 3,000 generated cases against a model written from SPEC.md and NOTES.md, on builds with and
  without AVX-512. They had odd and partial tables, ambiguous codons, widths around 64 and 4,096,
  untidy lines and shuffled genes. Also `stet test --for 5m`.
- Inputs of 4.6 GB each, 10 million genes, 100 million columns, and a name of 200 MB.
- About 600 runs with an input cut short, added to, overwritten, replaced or removed meanwhile.
- Pipes that stall for minutes, swapped inputs, closed or full standard error, one core, limits on
  files, signals, and many ways to spell `--out` and the threshold.

### Bugs, both fixed
1. **`--out` was refused if it was a link to an empty folder.** After `mkdir far; ln -s far out`,
   `-o out` should save in far, since README.md allows any empty folder. It exited with 3, and said
   "it exists, and isn't an empty folder".
2. **An `--out` whose name isn't UTF-8 gave a stray warning and a slow run.** `-o $'r\xe9sultats'`
   should work as any name does. It printed "A name was denied, because FileInfo.open_parent…", and
   10 million genes took 9.3 s and not 1.5 s. The results were right.

### For the owner to decide
The spec didn't settle these, so the review left them as they were. The owner has since decided
them all, and README.md and NOTES.md say what holds now.
1. **An empty `--out` is replaced by a new folder, and not filled.**
   - One with mode 2750 and a lab's group came back as 750 with the user's own group. So the lab
     can't read the results, and whoever shares that other group can.
   - `-o .` is refused as "invalid". `-o "$PWD"` works, but that shell sees no files until `cd .`.
   - Moving the six files in would mend both, but a crash could then leave only some of them.
2. **Ctrl-C leaves a hidden folder as large as the whole result.** Stopping a run after 3 s left
   26 GB in .partial-tree-of-NAME, until the next run with that `--out`. The program could catch
   the signal and clean up, though not after a kill.
3. **Genes that a biologist may call right are set aside.** Each is reported, so none is lost quietly.
   - An ambiguous start: YTG for M. The message says only that it "encodes L".
   - B for RAY, and likewise Z and J.
   - X or U for a stop codon in mid-gene, ACG for an edited start, and a last codon that's partial.
4. **A final stop is kept in the trimmed alignment** if enough genes have one, and the map gives it
   a column that the protein alignment doesn't have.
5. **A row that trimming leaves all gaps is written with no warning.** Tree builders may refuse it.
6. **Lines that end in CR alone aren't understood.** Such proteins get "there are no proteins in
   it", and with such genes or such a table every gene is set aside, for a misleading reason.

### What was called proved
- Five slips at once passed `stet prove`: not writing the map's last lines, not writing a batch's
  last rows, a wrong base position in the map, listing only ten names in set-aside.tsv, and
  describing another codon than the one that was found. The tests failed with them in.
  README.md said that the proofs reach the bytes that are handed over, and now says where they stop.
- One change to two genes through a memory map gave a result for neither the old file nor the new:
  the first gene was set aside as it had been, and the last as it became. Every row was still one
  that had been checked. README.md now limits that sentence to a change in one sequence.

## 2027-01-09: a review after `--flanks` and `--replace`
One bug was found, in saving after an interrupted run. No run broke a rule about what the results hold.

### What was tried
- About 5,000 generated runs into one folder with `--replace`, most with `--flanks`, against a model
  written from README.md and NOTES.md. They had repeats, fragments, odd tables and all line endings.
- 4.5 GB of transcripts, also interrupted and added to during a run, and a gene of 200 million bases.
- About 2,000 replacing runs with a kill or a disk error at one system call, with and without a disk
  that can swap folders. Each left all of the old results or all of the new, or the next run put
  the old back. Also 600 runs, four at a time, into one folder.
- Own files with odd names among the results, a result as an input, about 40 ways to spell `--out`,
  links, and read-only or closed files and folders. All runs were root's, a few with no capabilities.

### Bug, since fixed
1. **Once an interrupted run's hidden folder has been copied or opened to others, later runs change
   the results' permissions, or are refused.** With a umask of 022, save to `out`, and stop a second
   run with `--replace` by Ctrl-C while it writes. Then share the project with `chmod -R go+rX .`,
   or copy it with `cp -r` or `cp -a` and work in the copy. The next run should remove
   .partial-tree-of-out and replace the results, each with the mode that it had (README.md, and
   NOTES.md's "or else the run is refused"). What happened:
   - **Modes are lost, with exit code 0 and no warning.** Results at 444 came back as 644. Under a
     umask of 002, results at 644 came back as 664, so the group can change them, against rule 7.
   - **Good folders are refused.** With codons.fasta at 600, or `out` at 750, the run exits with 3 and
     says "replacing it could change its group or access list". So does one into an empty `out` at
     750, without `--replace`. The message doesn't name the hidden folder, though removing it by
     hand makes the same command work.
   - **The hidden folder is never removed.** It held 5.7 GB in one try.

### For the owner to decide
README.md or NOTES.md allowed each of these, but they could hurt. 1, 3, 5 and 6 have since been mended.
1. **With `--flanks`, a gene can silently get the next gene's DNA.** A header that doesn't begin its
   line counts as flank, as after `cat` of a file with no last line break. For the protein `>a`,
   `MKW`, the genes `>a`, `ATGAAATTT>b`, `ATGAAGTGG` give a the row `ATGAAGTGG`, which is b's. The
   exit code is 0, and b isn't listed as set aside unless it has a protein. A header after a space
   or a byte order mark is swallowed too. Should a `>` in a flank set the gene aside?
2. **`--replace` removes work of yours that looks like a result.** A codons.fasta that had been
   rewritten by hand went without a word, as did a note at the end of set-aside.tsv. A result that's
   piped in, as by `cat out/codons.fasta |`, isn't known to be an input.
3. **A file that's saved in `--out` just before the swap is lost.** With one saved at a random moment
   in the first 20 ms of a small run, that happened in 6 runs of 300. None was reported.
4. **A slip in the command replaces good results with empty ones.** With the two inputs swapped, or
   an empty file of genes, no gene is threaded. The exit code is 1, as for a single bad gene.
5. **The folder's own mode isn't kept.** Under a umask of 022, 775 became 755 and 2770 became 750, so
   a lab can no longer write there. Under 077, 755 became 700. There's no warning. A read-only
   result is replaced like any other.
6. **If `--out` has a name of over 238 bytes, others may gain the right to write.** Under a umask of
   002, results at 644 came back as 664. NOTES.md says that they can't be kept, but rule 7 forbids it.
7. **A run of X against a run of N is slow with `--flanks`.** A protein that begins with 1,000 X took
   3.5 s in a gene with a million N. With 3,000 and ten million, it was stopped after 100 s.

### What was called proved
Four slips at once passed `stet prove`, in a scratch copy. README.md now says that these are only tested.
- Checking the folder only after it had been replaced. That build removed a file of the user's.
- Using 0.5 and not the `--min-occupancy` that was given.
- Describing a gene that fits nowhere from its first base, and not from the guessed place.
- Dropping a sequence's earlier letters when its next piece is read.

## 2027-01-09: a review of shared folders, slow disks and large inputs with `--flanks`
Two bugs were found, both in saving. No run gave a wrong alignment, position file, map or flank.
The last review's bug is still there.

### What was tried
- About 1,300 generated cases against a new model, each on a plain build, one without AVX-512 and a
  release. They had tens of MB, headers within three bytes of where the cores' shares meet, one to
  four cores, pipes and all line endings. Most had `--flanks`.
- 1,200 runs, 16 at a time, into different folders with one parent. Also 3 GB through a pipe, odd
  bytes in names, far dates on the inputs, limits on memory, and speed against the last ticket's build.
- Folders and files that another user owns, and `--replace` twice under 128 mixes of umask, group and
  inherited access list. All runs were root's, some with no capabilities, and `chown` made the owners.
- About 50 runs suspended for up to five minutes, calls that stall for 75 s, and 24 ways for a disk or
  a kernel to refuse a call every time. NFS and slow disks were only imitated, with strace.

### Bugs, since fixed
1. **On a disk that can't swap folders, a kill and then `mkdir -p out` spoil later runs.** Save to
   `out`, and kill a run with `--replace` in the moment when `out` is missing. To imitate that, put
   `strace -f -e inject=renameat2:error=EINVAL -e inject=renameat:signal=KILL:when=2` before it. Then
   run a script that does `mkdir -p out` before the command. README.md says that the next run puts
   the earlier results back and removes the hidden folder, and that each file keeps its permissions.
   That run saved its results, but .partial-tree-of-out stayed, with two whole sets of results in it.
   From then on, with `--replace`:
   - **Modes are lost, with no warning.** Results at 444 came back as 644. Under a umask of 002, those
     at 644 came back as 664, against rule 7. With codons.fasta at 600, the run is wrongly refused.
     The last review's bug does the same, but here nobody copied the hidden folder or opened it.
   - **Old results come back.** Several good runs later, after `rm -r out`, a run without `--replace`
     should save to the new folder. It exited with 3, said "it exists, and isn't an empty folder", and
     left `out` holding the results from before the kill. That also happens without the `mkdir`, if
     the kill comes just after the new results are in place (`when=3`) and `out` is then removed.
2. **An empty folder that another user owns is said not to be empty.** After `mkdir -m 777 e; chown
   1234 e`, `-o e` exits with 3 and says "it exists, and isn't an empty folder". So does a folder that
   a colleague made for the lab at 2775, and it's the same for root, as under `sudo`. README.md allows
   an empty folder unless its group or access would change, so the run should save, or else give the
   true reason and say to name a new folder inside it. With `--replace`, which should change nothing
   for an empty folder, the message is "it belongs to another user".

### For the owner to decide
1. **Lab members can't rerun each other's work, and README.md doesn't say so.** `--replace` refuses
   results in a folder that somebody else owns. And after somebody else's run is killed, each run with
   that `--out` says only "it's busy", though nothing is running. It doesn't name the hidden folder.
2. **A folder's sticky bit is dropped without a warning.** Under a umask of 002, 3775 became 2775 in a
   lab's folder, and 1775 became 775. The group can then remove or swap results that it couldn't before.
   This has since been mended.
3. **Your own empty folder is refused if you can't write to its parent,** as with a /scratch/NAME
   that was made for you. The message is just "access is denied". A new folder inside it would do.
4. **A read that stalls stops the run.** With an input that wasn't cached, stalls of 20 s were waited
   out, but those of 40 s gave "it's busy" and exit code 2, as for a bad input. The earlier results
   stayed. A file that has to come from tape may take that long. Writes are waited for.
5. **Missing data makes a bad gene slow to describe with `--flanks`.** This is like the last review's
   item 7, but needs no flank. A row of 300,000 residues whose first third is X and N, with one wrong
   codon, took 8 s, and 0.01 s without the option. A long alignment may have many such rows.

What's called proved wasn't checked again, as the issue asked.
