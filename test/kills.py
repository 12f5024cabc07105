#!/usr/bin/env python3
"""Kills the built program again and again while it shifts a large tree, and checks every owner."""
import glob
import os
import signal
import subprocess
import sys
import time

FOLDERS, FILES_PER_FOLDER, OFFSET = 200, 250, 1000

# The mappings overlap, so a second shift would show.
COMMAND = [os.environ["PROGRAM"], "shift", "rootfs", "--from", "0:65536", "--to", f"{OFFSET}:65536",
           "--workers", "4", "--subtree-size", str(FILES_PER_FOLDER)]


def make_tree():
    for folder in range(FOLDERS):
        os.makedirs(f"rootfs/{folder}")
        for number in range(FILES_PER_FOLDER):
            path = f"rootfs/{folder}/{number}"
            if folder > 0 and number < 20:
                os.link(f"rootfs/0/{number}", path)  # Workers meet these at the same time.
            else:
                os.close(os.open(path, os.O_CREAT))
                os.chown(path, number, folder)
                os.chmod(path, 0o6755 if number % 5 == 0 else 0o644)


def owners_and_modes():
    found = {path: os.lstat(path) for path in glob.glob("rootfs/**", recursive=True)}
    return {path: (status.st_uid, status.st_gid, status.st_mode) for path, status in found.items()}


def count_in_journal(prefix):
    return len(glob.glob(f"rootfs.idshift/{prefix}-*"))


def kill_at(prefix, count, kill_signal):
    """Signals a run, but not its workers, once the journal has that many such files."""
    run = subprocess.Popen(COMMAND, stdout=subprocess.DEVNULL)
    while run.poll() is None and count_in_journal(prefix) < count:
        time.sleep(0.001)
    run.send_signal(kill_signal)
    assert run.wait() in (0, -kill_signal), run.returncode
    return run.returncode != 0


try:
    make_tree()
except OSError as error:
    if os.geteuid() == 0 and not isinstance(error, PermissionError):
        raise
    with open(os.environ["SKIP_FILE"], "w") as reason:
        reason.write("only root can give files away")
    sys.exit(0)

expected = {path: (user + OFFSET, group + OFFSET, mode)
            for path, (user, group, mode) in owners_and_modes().items()}

kills = kill_at("subtree", FOLDERS // 2, signal.SIGKILL)
for done in range(1, FOLDERS, 10):
    kills += kill_at("done", done, signal.SIGKILL if done % 20 == 1 else signal.SIGTERM)
assert kills >= 2, "the runs ended before they could be killed"

last = subprocess.run(COMMAND, capture_output=True, text=True)
summary = f"{len(expected):,} files, 0 unmappable; {FOLDERS + 1} subtrees, 0 failed\n"
assert (last.returncode, last.stdout, last.stderr) == (0, summary, ""), last
assert owners_and_modes() == expected
