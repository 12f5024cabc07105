#!/usr/bin/env python3
"""Checks that an odd tree takes the built program about as long as a plain one of its size."""
import os
import resource
import subprocess
import sys

from helpers import PROGRAM, SAME_IDS, journal_files, run


def cpu_seconds():
    usage = resource.getrusage(resource.RUSAGE_CHILDREN)
    return usage.ru_utime + usage.ru_stime


def time_shift(tree, exit_code=0):
    start = cpu_seconds()
    run([PROGRAM, "shift", tree, *SAME_IDS], exit_code)
    return cpu_seconds() - start


def remove(*paths):
    subprocess.run(["rm", "-rf", *paths], check=True)


def time_deep_shift(depth):
    """Times a chain of folders that has every kind of file at its end."""
    top = os.getcwd()
    for name in ["deep"] + ["a"] * depth:
        os.mkdir(name)
        os.chdir(name)
    for number in range(100):
        open(f"file{number}", "w").close()
        os.symlink("nowhere", f"link{number}")
        os.mkfifo(f"pipe{number}")
    os.chdir(top)
    try:
        return time_shift("deep")
    finally:
        remove("deep", "deep.idshift")


def time_deep():
    """Only the second has paths that are longer than the system's limit of 4,096 bytes."""
    return time_deep_shift(1900), time_deep_shift(2200)


def time_removed(create):
    """Times a large subtree, and then its retry once all that was in it has been removed."""
    os.makedirs("wide/folder")
    for number in range(150_000):
        create(f"wide/folder/{number}")
    plain = time_shift("wide")
    remove("wide/folder", *journal_files("done-*", tree="wide"))
    odd = time_shift("wide", exit_code=1)
    remove("wide", "wide.idshift")
    return plain, odd


times = {
    "deep": time_deep(),
    "removed files": time_removed(os.mknod),
    "removed folders": time_removed(os.mkdir),
}
slow = [f"{shape}: {odd:.1f} s against {plain:.1f} s"
        for shape, (plain, odd) in times.items() if odd > 3 * plain]
if slow:
    sys.exit("\n".join(slow))
