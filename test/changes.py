#!/usr/bin/env python3
"""Puts each kind of file in each other kind's place, on a real disk, and accepts the changes."""
import itertools
import os
import stat

from helpers import PROGRAM, SAME_IDS, journal_files, report_of, run

SHIFT = [PROGRAM, "shift", "rootfs", *SAME_IDS, "--subtree-size", "2"]
UNDO = [PROGRAM, "undo", "rootfs"]
KINDS = ["nothing", "file", "folder", "link", "loop", "pipe", "socket"]


def create(kind, path):
    """Returns the paths that it has made."""
    if kind == "nothing":
        return []
    if kind == "folder":
        os.makedirs(f"{path}/inner")
        return [path, f"{path}/inner", *create("file", f"{path}/inner/{os.path.basename(path)}")]
    if kind in ("link", "loop"):
        os.symlink(".." if kind == "link" else os.path.basename(path), path)
    else:
        os.mknod(path, 0o600 | {"file": 0, "pipe": stat.S_IFIFO, "socket": stat.S_IFSOCK}[kind])
    return [path]


def shift_and_change():
    """Leaves a shift with no subtree done. Returns the changed paths, as a report spells them."""
    os.mkdir("rootfs")
    os.mkdir("removed")
    places = {f"rootfs/{old}-{new}": (old, new) for old, new in itertools.product(KINDS, KINDS)}
    changed = {made for path, (old, _) in places.items() for made in create(old, path)}
    assert report_of(SHIFT, 0) == []

    for entry in journal_files("done-*"):
        os.remove(entry)
    for path, (old, new) in places.items():
        if old != "nothing":
            os.rename(path, path.replace("rootfs", "removed"))  # So its inode number isn't reused.
        changed.update(create(new, path))
    return [path.replace("rootfs", ".") for path in sorted(changed)]


def expect_accepted_for_good(command, changed):
    lines = [f"left alone: {path}" for path in changed]
    for options in [["--accept-changes"], []]:
        report = report_of([*command, *options], 3)
        assert report == lines, set(report) ^ set(lines)


def check_shift(changed):
    run(SHIFT, 1)
    expect_accepted_for_good(SHIFT, changed)


def check_undo(changed):
    """An undo finds the same changes by itself, in a shift that had finished without them."""
    for entry in journal_files("left-*"):
        os.remove(entry)
    named = sorted(line.split(":")[0] for line in run(UNDO, 2).stderr.splitlines()[:-1])
    assert named == changed, set(named) ^ set(changed)
    expect_accepted_for_good(UNDO, changed)


changed_paths = shift_and_change()
check_shift(changed_paths)
check_undo(changed_paths)
