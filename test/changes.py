#!/usr/bin/env python3
"""Puts each kind of file in each other kind's place, on a real disk, and accepts the changes."""
import glob
import itertools
import os
import stat
import subprocess

# Every file keeps its owner, so this doesn't need root.
COMMAND = [os.environ["PROGRAM"], "shift", "rootfs", "--from", "0:4294967295",
           "--to", "0:4294967295", "--subtree-size", "2"]
KINDS = ["nothing", "file", "folder", "link", "loop", "pipe", "socket"]


def create(kind, path):
    """Returns the paths that it has made."""
    if kind == "nothing":
        return []
    if kind == "folder":
        os.makedirs(f"{path}/inner")
        return [path, f"{path}/inner", *create("file", f"{path}/inner/{os.path.basename(path)}")]
    if kind in ("link", "loop"):
        os.symlink(".." if kind == "link" else os.path.basename(path), path)
    else:
        os.mknod(path, 0o600 | {"file": 0, "pipe": stat.S_IFIFO, "socket": stat.S_IFSOCK}[kind])
    return [path]


def shift(*options):
    run = subprocess.run([*COMMAND, *options], capture_output=True, text=True)
    return run.returncode, run.stdout.splitlines()[:-1]


os.mkdir("rootfs")
os.mkdir("removed")
places = {f"rootfs/{old}-{new}": (old, new) for old, new in itertools.product(KINDS, KINDS)}
changed = {made for path, (old, _) in places.items() for made in create(old, path)}
assert shift() == (0, [])

for entry in glob.glob("rootfs.idshift/done-*"):
    os.remove(entry)
for path, (old, new) in places.items():
    if old != "nothing":
        os.rename(path, path.replace("rootfs", "removed"))  # So its inode number isn't reused.
    changed.update(create(new, path))

lines = [f"left alone: {path.replace('rootfs', '.')}" for path in sorted(changed)]
assert shift()[0] == 1
for options in [["--accept-changes"], []]:
    ending = shift(*options)
    assert ending == (3, lines), (ending[0], set(ending[1]) ^ set(lines))

# An undo finds the same changes by itself, in a shift that had finished without them.
for entry in glob.glob("rootfs.idshift/left-*"):
    os.remove(entry)
UNDO = [os.environ["PROGRAM"], "undo", "rootfs"]
refused = subprocess.run(UNDO, capture_output=True, text=True)
named = sorted(line.split(":")[0] for line in refused.stderr.splitlines()[:-1])
assert (refused.returncode, named) == (2, [line.split(": ")[1] for line in lines]), refused
for options in [["--accept-changes"], []]:
    run = subprocess.run([*UNDO, *options], capture_output=True, text=True)
    assert (run.returncode, run.stdout.splitlines()[:-1]) == (3, lines), run
