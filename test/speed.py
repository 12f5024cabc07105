#!/usr/bin/env python3
"""Checks that an odd tree takes the built program about as long as a plain one of its size."""
import glob
import os
import resource
import subprocess
import sys

# Every file keeps its owner, so this doesn't need root.
MAPPINGS = ["--from", "0:4294967295", "--to", "0:4294967295"]


def cpu_seconds():
    usage = resource.getrusage(resource.RUSAGE_CHILDREN)
    return usage.ru_utime + usage.ru_stime


def time_shift(tree, exit_code=0):
    start = cpu_seconds()
    run = subprocess.run([os.environ["PROGRAM"], "shift", tree, *MAPPINGS], capture_output=True)
    assert run.returncode == exit_code, (run.stdout[-500:], run.stderr)
    return cpu_seconds() - start


def remove(*paths):
    subprocess.run(["rm", "-rf", *paths], check=True)


def time_deep_shift(depth):
    """Times a chain of folders that has every kind of file at its end."""
    top = os.getcwd()
    for name in ["deep"] + ["a"] * depth:
        os.mkdir(name)
        os.chdir(name)
    for number in range(100):
        open(f"file{number}", "w").close()
        os.symlink("nowhere", f"link{number}")
        os.mkfifo(f"pipe{number}")
    os.chdir(top)
    try:
        return time_shift("deep")
    finally:
        remove("deep", "deep.idshift")


def time_deep():
    """Only the second has paths that are longer than the system's limit of 4,096 bytes."""
    return time_deep_shift(1900), time_deep_shift(2200)


def time_removed(create):
    """Times a large subtree, and then its retry once all that was in it has been removed."""
    os.makedirs("wide/folder")
    for number in range(150_000):
        create(f"wide/folder/{number}")
    plain = time_shift("wide")
    remove("wide/folder", *glob.glob("wide.idshift/done-*"))
    odd = time_shift("wide", exit_code=1)
    remove("wide", "wide.idshift")
    return plain, odd


times = {
    "deep": time_deep(),
    "removed files": time_removed(os.mknod),
    "removed folders": time_removed(os.mkdir),
}
slow = [f"{shape}: {odd:.1f} s against {plain:.1f} s"
        for shape, (plain, odd) in times.items() if odd > 3 * plain]
if slow:
    sys.exit("\n".join(slow))
