#!/usr/bin/env python3
"""Runs the built program, $PROGRAM, on a long alignment and a deep one, and checks every file.

The tests in src/ run vector code a lane at a time, so this is what tries the real instructions.
"""
import itertools
import mmap
import os
import random
import shutil
import subprocess
import time
from pathlib import Path

CODONS = ["".join(bases) for bases in itertools.product("TCAG", repeat=3)]
TABLE = dict(zip(CODONS, "FFLLSSSSYY**CC*WLLLLPPPPHHQQRRRRIIIMTTTTNNKKSSRRVVVVAAAADDEEGGGG"))
LETTERS = {**TABLE, "GCN": "A", "RAY": "B", "SAR": "Z", "MTT": "J", "NNN": "X", "---": "-"}
GAP = "---"

# The genes repeat this many different rows, which keeps the model quick.
ROW_COUNT = 10


def random_rows(width):
    gap_rates = random.choices([0, 0.1, 0.5, 0.9, 1], k=width)
    choices = CODONS * 10 + ["GCN", "RAY", "SAR", "MTT", "NNN"]
    return [
        [GAP if random.random() < rate else random.choice(choices) for rate in gap_rates]
        for _ in range(ROW_COUNT)
    ]


def wrapped(letters):
    return "\n".join(letters[at : at + 60] for at in range(0, len(letters), 60))


def fasta(sequences, gene_count):
    return "".join(f">gene{n}\n{sequences[n % ROW_COUNT]}\n" for n in range(gene_count))


def command(genes, out):
    return [os.environ["PROGRAM"], "proteins", genes, "-t", "table", "-o", out]


def from_files(proteins, genes, out):
    Path("proteins").write_text(proteins)
    Path("genes").write_text(genes)
    return subprocess.run(command("genes", out)).returncode


def with_endings(*endings):
    """Returns a way to run it in which the lines take these endings in turn."""

    def run(proteins, genes, out):
        turns = itertools.cycle(endings)
        files = ("".join(line + next(turns) for line in text.splitlines()) for text in [proteins, genes])
        return from_files(*files, out)

    return run


def from_a_pipe(proteins, genes, out):
    Path("proteins").write_text(proteins)
    return subprocess.run(command("/dev/stdin", out), input=genes.encode()).returncode


def while_proteins_change(proteins, genes, out):
    """Adds the last protein after the file has been opened, while the genes are being read."""
    Path("proteins").write_text(proteins[: proteins.rindex(">")])
    with subprocess.Popen(command("/dev/stdin", out), stdin=subprocess.PIPE) as program:
        program.stdin.write(genes.encode())
        Path("proteins").write_text(proteins)
    return program.returncode


def check(name, gene_count, width, run):
    rows = random_rows(width)
    proteins = [wrapped("".join(LETTERS[codon] for codon in row)) for row in rows]
    for n, row in enumerate(rows):
        row.append("TAA" if n % 2 else GAP)
        if n % 3 == 0:
            row[:] = [codon.lower().replace("t", "u") for codon in row]
    genes = [wrapped("".join(row).replace("-", "")) for row in rows]

    # One more gene goes wrong near its end.
    wrong_gene = "AAA" * (width - 50) + "GAT" + "AAA" * 49
    protein_text = fasta(proteins, gene_count) + f">wrong\n{'K' * width}\n"
    gene_text = f">wrong\n{wrong_gene}\n" + fasta(genes, gene_count)
    start = time.monotonic()
    exit_code = run(protein_text, gene_text, name)
    print(f"{name[:20]}: {gene_count} genes by {width} columns in {time.monotonic() - start:.2f}s")
    assert exit_code == 1, exit_code

    def expect(file, text):
        assert Path(name, file).read_bytes() == text.encode(), f"{name}/{file} differs from the model"

    fills = [sum(row[column] != GAP for row in rows) for column in range(width + 1)]
    kept = [column for column, fill in enumerate(fills) if 2 * fill >= ROW_COUNT]
    trimmed = ["".join(row[column] for column in kept) for row in rows]
    expect("codons.fasta", fasta(trimmed, gene_count))
    for position in range(3):
        bases = [row[position::3] for row in trimmed]
        expect(f"position{position + 1}.fasta", fasta(bases, gene_count))

    repeats = gene_count // ROW_COUNT
    lines = [
        f"{n}\t{column + 1}\t{3 * column + 1}\t{3 * column + 3}\t{fills[column] * repeats}\n"
        for n, column in enumerate(kept, 1)
    ]
    expect("columns.tsv", "codon\toriginal_codon\toriginal_start\toriginal_end\tgenes\n" + "".join(lines))
    at = width - 49
    reason = f"residue {at} is K, but GAT at bases {3 * at - 2}-{3 * at} encodes D"
    expect("set-aside.tsv", f"name\treason\nwrong\t{reason}\n")


def check_mapped_changes():
    """Keeps spoiling and mending a codon through a memory map, which changes no size or time."""
    count = 20_000
    Path("proteins").write_text(fasta(["K" * 100] * ROW_COUNT, count))
    genes = fasta(["AAA" * 100] * ROW_COUNT, count)
    Path("genes").write_text(genes)
    with open("genes", "r+b") as file, mmap.mmap(file.fileno(), 0) as mapped:
        for turn in range(20):
            mapped[-2] = ord("A")
            out = Path(f"mapped{turn}")
            with subprocess.Popen(command("genes", out), stderr=subprocess.DEVNULL) as program:
                while program.poll() is None:
                    mapped[-2] ^= ord("A") ^ ord("!")
                    time.sleep(0.0005)
            expected = {0: genes, 1: genes[: genes.rindex(">")]}[program.returncode]
            assert (out / "codons.fasta").read_text() == expected, "a gene was written unchecked"
            shutil.rmtree(out)


def check_flanks(name, gene_count, width):
    """The odd rows are transcripts that have a stop, and the even ones end in mid-codon."""
    rows, proteins, genes, fields, befores, afters = random_rows(width), [], [], [], 0, 0
    for n, row in enumerate(rows):
        row.append("GCA")
        proteins.append(wrapped("".join(LETTERS[codon] for codon in row)))
        row[-1:] = ["GCA", "TAA"] if n % 2 else ["GC-", GAP]
        coding = "".join(row).replace("-", "")
        before = "".join(random.choices("ACGTacgtN-", k=100 + 37 * n))
        after = "".join(random.choices("ACGTacgtN-", k=n % 2 * 41 * n))
        genes.append(wrapped(before + coding + after))
        fields.append(f"{len(before) + 1}\t{len(before + coding)}\t{before}\t{after}")
        befores += len(before) * gene_count // ROW_COUNT
        afters += len(after) * gene_count // ROW_COUNT

    # One more gene has an odd start codon.
    Path("proteins").write_text(fasta(proteins, gene_count) + f">wrong\nM{'KW' * (width // 2)}\n")
    Path("genes").write_text(f">wrong\nATGAAACACG{'AAATGG' * (width // 2)}\n" + fasta(genes, gene_count))
    start = time.monotonic()
    run = subprocess.run([*command("genes", name), "--flanks", "-m", "0"], capture_output=True, text=True)
    print(f"{name[:20]}: {gene_count} genes by {width} columns in {time.monotonic() - start:.2f}s")
    assert run.returncode == 1, run.stderr
    assert run.stderr.splitlines()[:-1] == [
        "set aside wrong: residue 1 is M, but ACG at bases 8-10 encodes T",
        f"flanks cut from {gene_count} genes: {befores} bases before, {afters} after",
    ], run.stderr

    assert Path(name, "codons.fasta").read_text() == fasta(["".join(row) for row in rows], gene_count)
    lines = "".join(f"gene{n}\t{fields[n % ROW_COUNT]}\n" for n in range(gene_count))
    assert Path(name, "flanks.tsv").read_text() == "name\tstart\tend\tbefore\tafter\n" + lines


def check_replace(name):
    """Runs the last inputs again, with and without --flanks, into a folder of other results."""
    for options in [["--flanks"], []]:
        expected = subprocess.run([*command("genes", "new"), *options], capture_output=True)
        run = subprocess.run([*command("genes", name), *options, "--replace"], capture_output=True)
        assert (run.returncode, run.stderr) == (expected.returncode, expected.stderr), run.stderr
        assert files_in(name) == files_in("new"), "replacing gave other files"
        shutil.rmtree("new")

    before = files_in(name)
    with open(Path(name, "codons.fasta")) as rows:
        run = subprocess.run([*command("/dev/stdin", name), "--replace"], stdin=rows, capture_output=True)
    assert run.returncode == 3 and run.stderr.endswith(b"which is an input\n"), run.stderr
    assert files_in(name) == before, "an input was replaced"
    assert not list(Path().glob(".partial-*")), "the earlier results were left behind"


def files_in(folder):
    return {file.name: file.read_bytes() for file in Path(folder).iterdir()}


random.seed(1)
Path("table").write_text("".join(f"{codon} {letter}\n" for codon, letter in TABLE.items()))
check("long", 200, 100_003, from_a_pipe)
check("deep", 100_000, 301, from_a_pipe)
check("long-files", 200, 100_003, from_files)
check("deep-files", 100_000, 301, from_files)
check("cr", 30_000, 301, with_endings("\r"))
check("mixed-endings", 100, 100_003, with_endings("\r", "\n", "\r\n"))
check("changed", 20_000, 301, while_proteins_change)
check_mapped_changes()
check_flanks("long-flanks", 200, 100_002)
check_flanks("deep-flanks", 100_000, 300)
check_replace("long-flanks")

# With so long a name, the hidden folder is named in another way.
check("n" * 250, 20_000, 301, from_files)
check_flanks("f" * 250, 20_000, 300)
check_replace("n" * 250)
