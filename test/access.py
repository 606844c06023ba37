#!/usr/bin/env python3
"""Runs the built program, $PROGRAM, on folders with many groups, modes and access lists.

The simulated disk doesn't pass access lists on to new folders, so this uses the real one.
"""
import errno
import itertools
import os
import shutil
import struct
import subprocess
from pathlib import Path

ACCESS, DEFAULT = "system.posix_acl_access", "system.posix_acl_default"
OWNER, USER, OWN_GROUP, GROUP, MASK, OTHER = 1, 2, 4, 8, 16, 32
MINE = os.getegid()
GUEST, VISITORS = 7001, 7002

# Only root can give a folder to a group that it isn't in.
LAB = 7000 if os.geteuid() == 0 else max(set(os.getgroups()) - {MINE}, default=MINE)

# Everyone but the owner, as a user and that user's groups.
PEOPLE = [
    (user, groups)
    for user in [GUEST, GUEST + 100]
    for count in range(4)
    for groups in itertools.combinations([MINE, LAB, VISITORS], count)
]


def access_list(*named):
    entries = [(OWNER, 7, -1), (OWN_GROUP, 5, -1), (OTHER, 5, -1), *named]
    if named:
        entries.append((MASK, 7, -1))
    return struct.pack("<I", 2) + b"".join(struct.pack("<HHi", *entry) for entry in sorted(entries))


LETS_GUEST_IN = access_list((USER, 5, GUEST))
KEEPS_GUEST_OUT = access_list((USER, 0, GUEST))

# What a parent passes on to new folders.
INHERITED = [
    None,
    access_list(),
    LETS_GUEST_IN,
    KEEPS_GUEST_OUT,
    access_list((GROUP, 7, VISITORS)),
    access_list((GROUP, 7, LAB)),
]

# What a folder has. With None, it keeps what it inherited.
OWN_LISTS = [None, {}, {ACCESS: LETS_GUEST_IN}, {ACCESS: KEEPS_GUEST_OUT}, {DEFAULT: KEEPS_GUEST_OUT}]


def lists_of(folder):
    return {name: os.getxattr(folder, name) for name in os.listxattr(folder) if name in [ACCESS, DEFAULT]}


def rights_in(folder):
    """Returns the rights of each of PEOPLE, by the rules in acl(5)."""
    stat = folder.stat()
    mask, other = stat.st_mode >> 3 & 7, stat.st_mode & 7
    stored = lists_of(folder).get(ACCESS)
    entries = list(struct.iter_unpack("<HHi", stored[4:])) if stored else [(OWN_GROUP, mask, -1)]

    def rights(user, groups):
        matches = [bits for tag, bits, id in entries if tag == USER and id == user] or [
            bits
            for tag, bits, id in entries
            if (tag == GROUP and id in groups) or (tag == OWN_GROUP and stat.st_gid in groups)
        ]
        return {right for bits in [bits & mask for bits in matches] or [other] for right in [4, 2, 1] if bits & right}

    return [rights(*person) for person in PEOPLE]


def permissions_of(path):
    return path.stat().st_mode, path.stat().st_gid, lists_of(path)


def state_of(folder):
    stat = folder.stat()
    return stat.st_ino, stat.st_ctime_ns, stat.st_mode, stat.st_gid, lists_of(folder), os.listdir(folder)


def keeps_access(old, new):
    """Whether `new` has the mode, the group and the lists of `old`, and gives nobody more rights."""
    return (
        new.stat().st_mode == old.stat().st_mode
        and new.stat().st_gid == old.stat().st_gid
        and lists_of(old).items() <= lists_of(new).items()
        and all(now <= before for before, now in zip(rights_in(old), rights_in(new)))
    )


def set_permissions(path, group, mode, lists):
    if lists is not None:
        for name in lists_of(path):
            os.removexattr(path, name)
        for name, stored in lists.items():
            os.setxattr(path, name, stored)
    os.chown(path, -1, group)
    path.chmod(mode)


def make_folder(folder, group, mode, lists):
    folder.mkdir()
    set_permissions(folder, group, mode, lists)
    return folder


def run(out, *options):
    command = [os.environ["PROGRAM"], "proteins", "genes", "-t", "table", "-o", out, *options]
    return subprocess.run(command, capture_output=True, text=True)


def check_advice(folder):
    """A new folder inside it has to inherit what any other would."""
    (folder / "expected").mkdir()
    assert run(folder / "new").returncode == 0
    assert state_of(folder / "new")[2:5] == state_of(folder / "expected")[2:5]

    # Whatever it inherited, its results can be replaced.
    assert run(folder / "new", "--replace").returncode == 0
    assert state_of(folder / "new")[2:5] == state_of(folder / "expected")[2:5]


def check(name, has_results, parent_mode, inherited, group, mode, lists):
    """Returns whether the folder was replaced, and whether a new one would be as good as it."""
    parent = make_folder(Path("parent"), LAB, parent_mode, {DEFAULT: inherited} if inherited else {})
    out, copy = (make_folder(parent / each, group, mode, lists) for each in [name, "copy"])
    (parent / "new").mkdir()
    (parent / "new").chmod(mode)
    is_replaceable = keeps_access(out, parent / "new")

    if has_results:
        shutil.copyfile("results/columns.tsv", out / "columns.tsv")
        (out / "columns.tsv").chmod(0o644)

    before = state_of(out)
    ran = run(out, *["--replace"] * has_results)
    if ran.returncode == 0:
        assert keeps_access(copy, out), "the folder changed hands"
        assert (out / "codons.fasta").read_text() == ">a\nATG\n"
    else:
        assert ran.returncode == 3 and ran.stderr.endswith("name a new folder inside it\n"), ran
        assert state_of(out) == before, "the folder was touched"
        if name == "out":
            check_advice(out)

    assert ran.stderr.count("\n") == 1, ran
    assert sorted(os.listdir(parent)) == sorted([name, "copy", "new"])
    shutil.rmtree(parent)
    return ran.returncode == 0, is_replaceable


def check_file(name, inherited, group, mode, lists):
    """Returns whether results were replaced after codons.fasta was given these permissions."""
    parent = make_folder(Path("parent"), MINE, 0o755, {DEFAULT: inherited} if inherited else {})
    out = parent / name
    assert run(out).returncode == 0
    set_permissions(out / "codons.fasta", group, mode, lists)
    before = {file.name: permissions_of(file) for file in out.iterdir()}
    ran = run(out, "--replace", "--flanks")
    if ran.returncode != 0:
        assert ran.returncode == 3 and ran.stderr.endswith("name a new folder inside it\n"), ran
        assert {file.name: permissions_of(file) for file in out.iterdir()} == before
    else:
        before["flanks.tsv"] = before["codons.fasta"]
        assert {file.name: permissions_of(file) for file in out.iterdir()} == before
    shutil.rmtree(parent)
    return ran.returncode == 0


def has_access_lists():
    try:
        make_folder(Path("probe"), MINE, 0o750, {ACCESS: LETS_GUEST_IN})
    except OSError as error:
        if error.errno != errno.ENOTSUP:
            raise
        return False
    return True


os.umask(0o022)
Path("proteins").write_text(">a\nM\n")
Path("genes").write_text(">a\nATG\n")
Path("table").write_text("ATG M\n")
if LAB == MINE:
    print("This user has only one group, so no other was tried.")
if not has_access_lists():
    print("This disk has no access lists, so none was tried.")
    INHERITED, OWN_LISTS = [None], [None]

# With a long name, the hidden folder is named in another way.
NAMES = ["out", "n" * 250]
MODES = [0o700, 0o705, 0o2750, 0o755, 0o1775]
assert run("results").returncode == 0
for case in itertools.product([False, True], [0o755, 0o2755], INHERITED, [MINE, LAB], MODES, OWN_LISTS):
    try:
        for name in NAMES:
            was_replaced, is_replaceable = check(name, *case)
            assert was_replaced == is_replaceable, "the folder was refused for no reason"
    except AssertionError:
        print("Whether it has results, the parent's mode and list, and its group, mode and lists:", case)
        raise

FILE_LISTS = [lists for lists in OWN_LISTS if DEFAULT not in (lists or {})]
for case in itertools.product(INHERITED, [MINE, LAB], [0o600, 0o640, 0o604, 0o444, 0o664], FILE_LISTS):
    for name in NAMES:
        assert check_file(name, *case), case
