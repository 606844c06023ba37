#!/usr/bin/env python3
"""Runs the built program, $PROGRAM, on the real disk, and has strace hold it up or kill it."""
import contextlib
import os
import shutil
import subprocess
import sys
import time
from pathlib import Path

HIDDEN = Path(".partial-tree-of-out")
SUMMARY = "1 gene threaded, 0 set aside, 1 of 1 codon columns kept\n"

# This imitates NFS, which can't swap two folders.
NO_SWAPS = "renameat2:error=EINVAL"


def command(codon, *options, faults=(), out="out"):
    """Each run has a codon of its own, which shows whose results a folder holds."""
    Path("genes").write_text(f">a\n{codon}\n")
    tracer = ["strace", "-f", "-o", "trace", *(f"--inject={fault}" for fault in faults)] if faults else []
    return [*tracer, os.environ["PROGRAM"], "proteins", "genes", "-t", "table", "-o", out, *options]


def run(*arguments, **choices):
    return subprocess.run(command(*arguments, **choices), capture_output=True, text=True)


def save(codon, *options, out="out"):
    ran = run(codon, *options, out=out)
    assert ran.returncode == 0 and ran.stderr.endswith(SUMMARY), ran
    assert codon_in(out) == codon
    return ran.stderr


def codon_in(folder):
    return Path(folder, "codons.fasta").read_text().split()[1]


@contextlib.contextmanager
def project(umask=0o022):
    os.umask(umask)
    os.makedirs("work/project")
    with contextlib.chdir("work/project"):
        Path("proteins").write_text(">a\nA\n")
        Path("table").write_text("GCT A\nGCC A\nGCA A\nGCG A\n")
        yield
    shutil.rmtree("work")


def check_late_file(out, faults, rename):
    """Saves a file in `out` after the run's last look at it."""
    with project():
        save("GCT", out=out)
        held_up = command("GCC", "--replace", faults=[*faults, f"{rename}:delay_enter=500ms:when=1"], out=out)
        Path("trace").touch()
        with subprocess.Popen(held_up, stderr=subprocess.PIPE, text=True) as program:
            while f"{rename}(" not in Path("trace").read_text():
                assert program.poll() is None
                time.sleep(0.005)
            Path(out, "tree.nwk").write_text("mine")
            assert program.stderr.read() == SUMMARY
        assert codon_in(out) == "GCC"
        assert run("GCA", "--replace", out=out).returncode == 3
        assert Path(out, "tree.nwk").read_text() == "mine"


def stop(*faults):
    assert run("GCC", "--replace", faults=faults).returncode < 0 and HIDDEN.exists()


def modes_in(folder):
    return {file.name: file.stat().st_mode for file in Path(folder).iterdir()}


def set_modes(mode):
    for file in Path("out").iterdir():
        file.chmod(mode)


def check_replaced(codon):
    before = modes_in("out")
    assert save(codon, "--replace") == SUMMARY
    assert modes_in("out") == before and not HIDDEN.exists()


def check_shared(umask, mode, sharing):
    with project(umask):
        save("GCT")
        stop("pwrite64:signal=INT:when=2")
        subprocess.run(sharing, shell=True, check=True)
        os.chdir("../copy" if "copy" in sharing else ".")
        set_modes(mode)
        check_replaced("GCA")


def check_no_return(renames, makes_folder):
    with project():
        save("GCT")
        set_modes(0o444)
        before = modes_in("out")
        stop(NO_SWAPS, f"renameat:signal=KILL:when={renames}")
        if makes_folder:
            Path("out").mkdir(exist_ok=True)
            assert save("GCA", "--replace") == SUMMARY and modes_in("out") == before
            set_modes(0o600)
            check_replaced("GCC")
        shutil.rmtree("out")
        assert save("GCG") == SUMMARY and not HIDDEN.exists()


if not shutil.which("strace"):
    print("There's no strace here, so nothing was tried.")
    sys.exit()

for out in ["out", "n" * 250]:
    check_late_file(out, [], "renameat2")
    check_late_file(out, [NO_SWAPS], "renameat")

for umask, mode in [(0o022, 0o444), (0o002, 0o644), (0o022, 0o600)]:
    for sharing in ["cp -r . ../copy", "cp -a . ../copy", "chmod -R go+rX ."]:
        check_shared(umask, mode, sharing)

for renames, makes_folder in [(2, True), (3, True), (3, False)]:
    check_no_return(renames, makes_folder)
