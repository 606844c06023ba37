#!/bin/sh
# Runs the example in README.md with the built program, $PROGRAM.
set -e

project=$(dirname "$0")/..
code=0
"$PROGRAM" "$project/demo/proteins.fasta" "$project/demo/genes.fasta" \
  --table "$project/tables/standard.txt" --out demo 2> messages || code=$?
tail -4 demo/codons.fasta >> messages

diff - messages <<END
set aside moss: residue 5 is S, but TTC at bases 13-15 encodes F
4 genes threaded, 1 set aside, 8 of 11 codon columns kept
>cress
ATGGCTTCCTCT---CTCGCTAAA
>tomato
ATGGCTTCTTCAGTNATG---AAG
END
test "$code" = 1
