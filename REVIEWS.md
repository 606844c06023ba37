# Reviews

## 2027-01-09: an independent review
No run gave a wrong alignment, position file or map.

### What was tried
- About 3,000 generated cases against a model written from SPEC.md and NOTES.md, on builds with and
  without AVX-512. They had odd and partial tables, ambiguous codons, widths around 64 and 4,096,
  untidy lines and shuffled genes. Also `stet test --for 5m`.
- Inputs of 4.6 GB each, 10 million genes, 100 million columns, and a name of 200 MB.
- About 600 runs with an input cut short, added to, overwritten, replaced or removed meanwhile.
- Pipes that stall for minutes, swapped inputs, closed or full standard error, one core, limits on
  files, signals, and many ways to spell `--out` and the threshold.

### Bugs, both fixed
1. **`--out` was refused if it was a link to an empty folder.** After `mkdir far; ln -s far out`,
   `-o out` should save in far, since README.md allows any empty folder. It exited with 3, and said
   "it exists, and isn't an empty folder".
2. **An `--out` whose name isn't UTF-8 gave a stray warning and a slow run.** `-o $'r\xe9sultats'`
   should work as any name does. It printed "A name was denied, because FileInfo.open_parent…", and
   10 million genes took 9.3 s and not 1.5 s. The results were right.

### For the owner to decide
The spec didn't settle these, so the review left them as they were. The owner has since decided
them all, and README.md and NOTES.md say what holds now.
1. **An empty `--out` is replaced by a new folder, and not filled.**
   - One with mode 2750 and a lab's group came back as 750 with the user's own group. So the lab
     can't read the results, and whoever shares that other group can.
   - `-o .` is refused as "invalid". `-o "$PWD"` works, but that shell sees no files until `cd .`.
   - Moving the six files in would mend both, but a crash could then leave only some of them.
2. **Ctrl-C leaves a hidden folder as large as the whole result.** Stopping a run after 3 s left
   26 GB in .partial-tree-of-NAME, until the next run with that `--out`. The program could catch
   the signal and clean up, though not after a kill.
3. **Genes that a biologist may call right are set aside.** Each is reported, so none is lost quietly.
   - An ambiguous start: YTG for M. The message says only that it "encodes L".
   - B for RAY, and likewise Z and J.
   - X or U for a stop codon in mid-gene, ACG for an edited start, and a last codon that's partial.
4. **A final stop is kept in the trimmed alignment** if enough genes have one, and the map gives it
   a column that the protein alignment doesn't have.
5. **A row that trimming leaves all gaps is written with no warning.** Tree builders may refuse it.
6. **Lines that end in CR alone aren't understood.** Such proteins get "there are no proteins in
   it", and with such genes or such a table every gene is set aside, for a misleading reason.

### What was called proved
- Five slips at once passed `stet prove`: not writing the map's last lines, not writing a batch's
  last rows, a wrong base position in the map, listing only ten names in set-aside.tsv, and
  describing another codon than the one that was found. The tests failed with them in.
  README.md said that the proofs reach the bytes that are handed over, and now says where they stop.
- One change to two genes through a memory map gave a result for neither the old file nor the new:
  the first gene was set aside as it had been, and the last as it became. Every row was still one
  that had been checked. README.md now limits that sentence to a change in one sequence.
