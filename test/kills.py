#!/usr/bin/env python3
"""Kills the built program again and again while it shifts a large tree and undoes that."""
import errno
import glob
import os
import signal
import struct
import subprocess
import sys
import time

FOLDERS, FILES_PER_FOLDER = 200, 250
CAPABILITY = "security.capability"
ACCESS, DEFAULT = "system.posix_acl_access", "system.posix_acl_default"
NAMED_USER, NAMED_GROUP = 2, 8

# Every new ID is an old one too, so a second shift would show. Two ranges of users trade places,
# the groups all move up, and the tree's last user and last group don't map.
COMMAND = [os.environ["PROGRAM"], "shift", "rootfs",
           "--from", "0:100,100:149", "--to", "149:100,0:149",
           "--from-groups", "0:199,200:65536", "--to-groups", "1000:199,1200:65536",
           "--workers", "4", "--subtree-size", str(FILES_PER_FOLDER)]
UNDO = [os.environ["PROGRAM"], "undo", "rootfs", "--workers", "4"]
NEW_USERS = dict(enumerate([*range(149, 249), *range(149)]))
NEW_GROUPS = {group: group + 1000 for group in range(FILES_PER_FOLDER) if group != 199}


def capability_for(root):
    """Lets a program use raw sockets in the user namespace that has this root."""
    return struct.pack("<6I", 0x03000001, 1 << 13, 0, 0, 0, root)


def packed(entries):
    return struct.pack("<I", 2) + b"".join(struct.pack("<HHI", *entry) for entry in entries)


def list_naming(user, group):
    """The two users trade places in a shift, if this one is over 99."""
    nobody = 0xffffffff
    return packed([(1, 7, nobody), (NAMED_USER, 1, 1), (NAMED_USER, 6, user), (4, 5, nobody),
                   (NAMED_GROUP, 4, group), (16, 5, nobody), (32, 5, nobody)])


def can_set(attribute, value):
    open("probe", "w").close()
    try:
        os.setxattr("probe", attribute, value)
    except OSError as error:
        if error.errno not in (errno.EPERM, errno.ENOTSUP):
            raise
        return False
    return True


def make_tree():
    has_capabilities = can_set(CAPABILITY, capability_for(1))
    has_lists = can_set(ACCESS, list_naming(2, 2))
    for folder in range(FOLDERS):
        os.makedirs(f"rootfs/{folder}")
        for number in range(FILES_PER_FOLDER):
            path = f"rootfs/{folder}/{number}"
            if folder > 0 and number < 20:
                os.link(f"rootfs/0/{number}", path)  # Workers meet these at the same time.
            else:
                os.close(os.open(path, os.O_CREAT))
                os.chown(path, number, folder)
                os.chmod(path, 0o6755 if number % 5 == 0 else 0o644)
                if has_capabilities and number % 7 == 1:
                    os.setxattr(path, CAPABILITY, capability_for(number))
                if has_lists and number % 4 == 3:
                    os.setxattr(path, ACCESS, list_naming(number, number))
        if has_lists:
            os.chmod(f"rootfs/{folder}", 0o2755)
            os.setxattr(f"rootfs/{folder}", ACCESS, list_naming(folder + 2, 0))
            os.setxattr(f"rootfs/{folder}", DEFAULT, list_naming(2, folder))


def state_of(path):
    status = os.lstat(path)
    capability = os.getxattr(path, CAPABILITY) if CAPABILITY in os.listxattr(path) else None
    lists = {name: list(struct.iter_unpack("<HHI", os.getxattr(path, name)[4:]))
             for name in (ACCESS, DEFAULT) if name in os.listxattr(path)}
    return status.st_uid, status.st_gid, status.st_mode, capability, lists


def states():
    return {path: state_of(path) for path in glob.glob("rootfs/**", recursive=True)}


def unmappable_ids(user, group):
    return " and ".join([f"user {user}"] * (user not in NEW_USERS)
                        + [f"group {group}"] * (group not in NEW_GROUPS))


def shifted_lists(lists):
    """Returns None if any ID doesn't map."""
    tables = {NAMED_USER: NEW_USERS, NAMED_GROUP: NEW_GROUPS}
    try:
        return {name: sorted(((tag, rights, tables[tag][id] if tag in tables else id)
                              for tag, rights, id in entries), key=lambda entry: entry[::2])
                for name, entries in lists.items()}
    except KeyError:
        return None


def unmappable_part(user, group, mode, capability, lists):
    return unmappable_ids(user, group) or "access list" * (shifted_lists(lists) is None)


def shifted(user, group, mode, capability, lists):
    if unmappable_ids(user, group):
        return user, group, mode, capability, lists
    return (NEW_USERS[user], NEW_GROUPS[group], mode,
            capability and capability_for(NEW_USERS[user]), shifted_lists(lists) or lists)


def count_in_journal(prefix):
    return len(glob.glob(f"rootfs.idshift/{prefix}-*"))


def kill_at(prefix, count, kill_signal, command=COMMAND, exit_code=3):
    """Signals a run, but not its workers, once the journal has that many such files."""
    run = subprocess.Popen(command, stdout=subprocess.DEVNULL)
    while run.poll() is None and count_in_journal(prefix) < count:
        time.sleep(0.001)
    run.send_signal(kill_signal)
    assert run.wait() in (exit_code, -kill_signal), run.returncode
    return run.returncode != exit_code


try:
    make_tree()
except OSError as error:
    if os.geteuid() == 0 and not isinstance(error, PermissionError):
        raise
    with open(os.environ["SKIP_FILE"], "w") as reason:
        reason.write("only root can give files away")
    sys.exit(0)

before = states()

kills = kill_at("subtree", FOLDERS // 2, signal.SIGKILL)
for done in range(1, FOLDERS, 10):
    kills += kill_at("done", done, signal.SIGKILL if done % 20 == 1 else signal.SIGTERM)
assert kills >= 2, "the runs ended before they could be killed"

was_finished = count_in_journal("done") == FOLDERS + 1
last = subprocess.run(COMMAND, capture_output=True, text=True)
lines = [f"unmappable {ids}: {path.replace('rootfs', '.')}\n"
         for path, state in sorted(before.items()) if (ids := unmappable_part(*state))]
summary = f"{len(before):,} files, {len(lines)} unmappable; {FOLDERS + 1} subtrees, 0 failed\n"
assert (last.returncode, last.stdout) == (3, "".join(lines) + summary), last
assert last.stderr.split(",")[0] == "idshift: this tree was already shifted" * was_finished, last
assert states() == {path: shifted(*state) for path, state in before.items()}


def check_undo():
    kills = 0
    for done in range(1, FOLDERS, 20):
        kills += kill_at("undone", done, signal.SIGKILL, UNDO, exit_code=0)
    assert kills >= 2, "the undos ended before they could be killed"

    last = subprocess.run(UNDO, capture_output=True, text=True)
    summary = f"{len(before):,} files, 0 left alone; {FOLDERS + 1} subtrees, 0 failed\n"
    assert (last.returncode, last.stdout) == (0, summary), last
    assert states() == before


check_undo()

# The next shift is abandoned halfway. It begins by emptying the journal.
run = subprocess.Popen(COMMAND, stdout=subprocess.DEVNULL)
while run.poll() is None and (count_in_journal("undone") or os.path.exists("rootfs.idshift/retired")
                              or count_in_journal("done") < FOLDERS // 2):
    time.sleep(0.001)
run.kill()
run.wait()
check_undo()

# A discard is killed at ever later points. User 249 and group 199 map here, so the run exits with 0.
DISCARD = [os.environ["PROGRAM"], "shift", "rootfs", "--from", "0:65536", "--to", "1:65536",
           "--subtree-size", str(FILES_PER_FOLDER), "--discard-journal"]
subprocess.run(DISCARD[:-1], check=True, capture_output=True)
once = states()
for remaining in range(2 * FOLDERS, -1, -FOLDERS // 2):
    run = subprocess.Popen(DISCARD, stdout=subprocess.DEVNULL, stderr=subprocess.DEVNULL)
    while run.poll() is None and len(glob.glob("rootfs.idshift/*")) > remaining:
        pass
    run.kill()
    run.wait()

subprocess.run(DISCARD, check=True, capture_output=True)
assert glob.glob("rootfs*") == ["rootfs"] and states() == once
