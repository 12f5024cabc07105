#!/usr/bin/env python3
"""Checks that an odd tree takes the built program about as long as a plain one of its size."""
import os
import resource
import subprocess

# Every file keeps its owner, so this doesn't need root.
MAPPINGS = ["--from", "0:4294967295", "--to", "0:4294967295"]


def cpu_seconds():
    usage = resource.getrusage(resource.RUSAGE_CHILDREN)
    return usage.ru_utime + usage.ru_stime


def time_shift(tree, exit_code=0):
    start = cpu_seconds()
    run = subprocess.run([os.environ["PROGRAM"], "shift", tree, *MAPPINGS], capture_output=True)
    assert run.returncode == exit_code, (run.stdout[-500:], run.stderr)
    return cpu_seconds() - start


def time_deep_shift(depth):
    top = os.getcwd()
    for name in ["deep"] + ["a"] * depth:
        os.mkdir(name)
        os.chdir(name)
    os.chdir(top)
    try:
        return time_shift("deep")
    finally:
        subprocess.run(["rm", "-rf", "deep", "deep.idshift"], check=True)


# Only the second has paths that are longer than the system's limit of 4,096 bytes.
within, beyond = time_deep_shift(1900), time_deep_shift(2200)
assert beyond < 4 * within, f"{within:.1f} s for 1,900 levels, but {beyond:.1f} s for 2,200"
