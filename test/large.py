#!/usr/bin/env python3
"""Runs the built program, $PROGRAM, on a long alignment and a deep one, and checks every file.

The tests in src/ run vector code a lane at a time, so this is what tries the real instructions.
"""
import itertools
import os
import random
import subprocess
import time
from pathlib import Path

CODONS = ["".join(bases) for bases in itertools.product("TCAG", repeat=3)]
TABLE = dict(zip(CODONS, "FFLLSSSSYY**CC*WLLLLPPPPHHQQRRRRIIIMTTTTNNKKSSRRVVVVAAAADDEEGGGG"))
LETTERS = {**TABLE, "GCN": "A", "NNN": "X", "---": "-"}
GAP = "---"

# The genes repeat this many different rows, which keeps the model quick.
ROW_COUNT = 10


def random_rows(width):
    gap_rates = random.choices([0, 0.1, 0.5, 0.9, 1], k=width)
    choices = CODONS * 10 + ["GCN", "NNN"]
    return [
        [GAP if random.random() < rate else random.choice(choices) for rate in gap_rates]
        for _ in range(ROW_COUNT)
    ]


def wrapped(letters):
    return "\n".join(letters[at : at + 60] for at in range(0, len(letters), 60))


def fasta(sequences, gene_count):
    return "".join(f">gene{n}\n{sequences[n % ROW_COUNT]}\n" for n in range(gene_count))


def check(name, gene_count, width):
    rows = random_rows(width)
    proteins = [wrapped("".join(LETTERS[codon] for codon in row)) for row in rows]
    for n, row in enumerate(rows):
        row.append("TAA" if n % 2 else GAP)
        if n % 3 == 0:
            row[:] = [codon.lower().replace("t", "u") for codon in row]
    genes = [wrapped("".join(row).replace("-", "")) for row in rows]

    # One more gene goes wrong near its end, and comes through a pipe like the rest.
    wrong_gene = "AAA" * (width - 50) + "GAT" + "AAA" * 49
    Path("proteins").write_text(fasta(proteins, gene_count) + f">wrong\n{'K' * width}\n")
    piped = (f">wrong\n{wrong_gene}\n" + fasta(genes, gene_count)).encode()
    start = time.monotonic()
    command = [os.environ["PROGRAM"], "proteins", "/dev/stdin", "-t", "table", "-o", name]
    exit_code = subprocess.run(command, input=piped).returncode
    print(f"{name}: {gene_count} genes by {width} columns in {time.monotonic() - start:.2f}s")
    assert exit_code == 1, exit_code

    def expect(file, text):
        assert Path(name, file).read_text() == text, f"{name}/{file} differs from the model"

    fills = [sum(row[column] != GAP for row in rows) for column in range(width + 1)]
    kept = [column for column, fill in enumerate(fills) if 2 * fill >= ROW_COUNT]
    trimmed = ["".join(row[column] for column in kept) for row in rows]
    expect("codons.fasta", fasta(trimmed, gene_count))
    for position in range(3):
        bases = [row[position::3] for row in trimmed]
        expect(f"position{position + 1}.fasta", fasta(bases, gene_count))

    repeats = gene_count // ROW_COUNT
    lines = [
        f"{n}\t{column + 1}\t{3 * column + 1}\t{3 * column + 3}\t{fills[column] * repeats}\n"
        for n, column in enumerate(kept, 1)
    ]
    expect("columns.tsv", "codon\toriginal_codon\toriginal_start\toriginal_end\tgenes\n" + "".join(lines))
    at = width - 49
    reason = f"residue {at} is K, but GAT at bases {3 * at - 2}-{3 * at} encodes D"
    expect("set-aside.tsv", f"name\treason\nwrong\t{reason}\n")


random.seed(1)
Path("table").write_text("".join(f"{codon} {letter}\n" for codon, letter in TABLE.items()))
check("long", 200, 100_003)
check("deep", 100_000, 301)
