#!/usr/bin/env python3
"""Times builds on a deep gene family and a long alignment, each about 2 GB of FASTA.

    slow/load.py FOLDER [--shuffled] [--flanks] PROGRAM...

The inputs are made in FOLDER, and kept for the next time. The programs take turns, and have to
write the same files. With --shuffled, the genes aren't in their proteins' order. With --flanks,
each has 100 to 500 random bases at either end, and the programs are given that option.
"""
import itertools
import os
import random
import shutil
import statistics
import subprocess
import sys
import time
import zlib
from pathlib import Path

TABLE = Path(__file__).resolve().parent.parent / "tables/standard.txt"
CODONS = ["".join(bases) for bases in itertools.product("TCAG", repeat=3)]
LETTERS = dict(zip(CODONS, "FFLLSSSSYY**CC*WLLLLPPPPHHQQRRRRIIIMTTTTNNKKSSRRVVVVAAAADDEEGGGG"))
SENSE = [codon for codon in CODONS if LETTERS[codon] != "*"]
ROUNDS = 7


def wrapped(letters):
    return "".join(letters[at : at + 60] + "\n" for at in range(0, len(letters), 60))


def random_flank():
    return "".join(random.choices("ACGT", k=random.randint(100, 500))) if has_flanks else ""


def random_row(stretches, is_wrong):
    """Returns a protein and its gene. Each stretch of columns is either all gaps or has none."""
    protein, gene = [], []
    for size, gap_rate in stretches:
        codons = [] if random.random() < gap_rate else random.choices(SENSE, k=size)
        protein.append("".join(map(LETTERS.get, codons)).ljust(size, "-"))
        gene += codons
    if is_wrong:
        gene[random.randrange(len(gene))] = "TAG"
    coding = "".join(gene) + ("TAA" if random.random() < 0.8 else "")
    return wrapped("".join(protein)), wrapped(random_flank() + coding + random_flank())


def make_inputs(proteins, genes, gene_count, width, is_shuffled):
    random.seed(width)
    stretches = []
    while width > 0:
        stretches.append((min(width, random.randint(1, 30)), 0.8 if len(stretches) % 5 == 0 else 0.11))
        width -= stretches[-1][0]

    # The genes repeat some different rows, which keeps this quick.
    rows = [random_row(stretches, n % 100 == 50) for n in range(max(100, gene_count // 100))]
    order = list(range(gene_count))
    with open(proteins, "w") as file:
        file.writelines(f">gene{n}\n{rows[n % len(rows)][0]}" for n in order)
    if is_shuffled:
        random.shuffle(order)
    with open(genes, "w") as file:
        file.writelines(f">gene{n} species {n % 977}\n{rows[n % len(rows)][1]}" for n in order)


def measure(command, out):
    """Returns a run's seconds, its seconds of CPU time and its megabytes."""
    shutil.rmtree(out, ignore_errors=True)
    os.sync()
    time.sleep(3)  # A disk may still be busy with the last run.
    start = time.monotonic()
    # A child of this script would count the script's memory as its own.
    run = subprocess.run(["time", "-f", "%U %S %M", *command], capture_output=True, text=True)
    seconds = time.monotonic() - start
    assert run.returncode == 1, run.stderr
    user, system, kilobytes = map(float, run.stderr.splitlines()[-1].split())
    return seconds, user + system, kilobytes / 1000


def checksum(folder):
    crc = 0
    for path in sorted(folder.iterdir()):
        with open(path, "rb") as file:
            while piece := file.read(1 << 20):
                crc = zlib.crc32(piece, crc)
    return crc


is_shuffled = "--shuffled" in sys.argv
has_flanks = "--flanks" in sys.argv
folder, *programs = [word for word in sys.argv[1:] if word not in ["--shuffled", "--flanks"]]
for load, gene_count, width in [("deep", 1_000_000, 700), ("long", 2_000, 300_000)]:
    load += "-shuffled" if is_shuffled else ""
    load += "-flanks" if has_flanks else ""
    proteins, genes, out = (Path(folder, f"{load}.{kind}") for kind in ["proteins", "genes", "out"])
    if not genes.exists():
        make_inputs(proteins, genes, gene_count, width, is_shuffled)

    runs, checksums = {program: [] for program in programs}, set()
    for turn in range(ROUNDS):
        for program in programs:
            command = [program, proteins, genes, "-t", TABLE, "-o", out]
            runs[program].append(measure(command + ["--flanks"] * has_flanks, out))
            if turn == 0:
                checksums.add(checksum(out))
    shutil.rmtree(out)
    assert len(checksums) == 1, "the programs wrote different files"

    for program, results in runs.items():
        seconds, cpu, memory = map(statistics.median, zip(*results))
        best = min(results)[0]
        print(f"{load} {program}: {seconds:.2f} s (best {best:.2f}), {cpu:.2f} s of CPU, {memory:.0f} MB")
