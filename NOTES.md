# Notes

## Open questions
- **Where does a gene's final stop codon go, if its protein leaves it out?** Removing the gaps has
  to restore the gene exactly, so it can't be discarded. It goes in one extra column after the
  protein alignment's last, which is trimmed by the same threshold as the others. Some programs
  downstream refuse stop codons, so the owner may want a way to drop that column.
- **Which "original coordinates" does the map give?** It gives those of the untrimmed alignment,
  which all genes share, and not positions within each gene.
- **Do genes that were set aside count toward occupancy?** They don't, since they aren't in the
  alignment that's written.

## Rules that must always hold
1. Before trimming, removing the gaps from a row gives back my gene exactly, letter for letter, and
   each codon is in the column of the amino acid that it encodes.
2. Trimming never breaks a codon. A column is kept, in every row, exactly when the share of genes
   that fill it reaches my threshold.
3. A gene that doesn't encode its protein never gets into the alignment, and I'm shown the first
   place where they disagree. A gene that does encode it is never set aside.
4. No sequence vanishes. Each name in my files is either in the alignment or listed as set aside.
5. The three position files and the map describe the very alignment that's written beside them.
6. A run never overwrites a file of mine, and never leaves half of a result that looks whole.
