#!/usr/bin/env python3
"""Kills the built program again and again while it shifts a large tree and undoes that."""
import errno
import fcntl
import glob
import os
import signal
import struct
import subprocess
import time

from helpers import (ACCESS, DEFAULT, NAMED_GROUP, NAMED_USER, PROGRAM, journal_files, pack_list,
                     run, skip, unpack_list)

FOLDERS, FILES_PER_FOLDER = 200, 250
CAPABILITY = "security.capability"

# Every new ID is an old one too, so a second shift would show. Two ranges of users trade places,
# the groups all move up, and the tree's last user and last group don't map.
SHIFT = [PROGRAM, "shift", "rootfs",
         "--from", "0:100,100:149", "--to", "149:100,0:149",
         "--from-groups", "0:199,200:65536", "--to-groups", "1000:199,1200:65536",
         "--workers", "4", "--subtree-size", str(FILES_PER_FOLDER)]
UNDO = [PROGRAM, "undo", "rootfs", "--workers", "4"]
NEW_USERS = dict(enumerate([*range(149, 249), *range(149)]))
NEW_GROUPS = {group: group + 1000 for group in range(FILES_PER_FOLDER) if group != 199}


def capability_for(root):
    """Lets a program use raw sockets in the user namespace that has this root."""
    return struct.pack("<6I", 0x03000001, 1 << 13, 0, 0, 0, root)


def list_naming(user, group):
    """The two users trade places in a shift, if this one is over 99."""
    return pack_list(users=[(1, 1), (6, user)], groups=[(4, group)])


def can_set(attribute, value):
    open("probe", "w").close()
    try:
        os.setxattr("probe", attribute, value)
    except OSError as error:
        if error.errno not in (errno.EPERM, errno.ENOTSUP):
            raise
        return False
    return True


def make_tree():
    has_capabilities = can_set(CAPABILITY, capability_for(1))
    has_lists = can_set(ACCESS, list_naming(2, 2))
    for folder in range(FOLDERS):
        os.makedirs(f"rootfs/{folder}")
        for number in range(FILES_PER_FOLDER):
            path = f"rootfs/{folder}/{number}"
            if folder > 0 and number < 20:
                os.link(f"rootfs/0/{number}", path)  # Workers meet these at the same time.
            else:
                os.close(os.open(path, os.O_CREAT))
                os.chown(path, number, folder)
                os.chmod(path, 0o6755 if number % 5 == 0 else 0o644)
                if has_capabilities and number % 7 == 1:
                    os.setxattr(path, CAPABILITY, capability_for(number))
                if has_lists and number % 4 == 3:
                    os.setxattr(path, ACCESS, list_naming(number, number))
        if has_lists:
            os.chmod(f"rootfs/{folder}", 0o2755)
            os.setxattr(f"rootfs/{folder}", ACCESS, list_naming(folder + 2, 0))
            os.setxattr(f"rootfs/{folder}", DEFAULT, list_naming(2, folder))


def state_of(path):
    status = os.lstat(path)
    capability = os.getxattr(path, CAPABILITY) if CAPABILITY in os.listxattr(path) else None
    lists = {name: unpack_list(os.getxattr(path, name))
             for name in (ACCESS, DEFAULT) if name in os.listxattr(path)}
    return status.st_uid, status.st_gid, status.st_mode, capability, lists


def states():
    return {path: state_of(path) for path in glob.glob("rootfs/**", recursive=True)}


def unmappable_ids(user, group):
    return " and ".join([f"user {user}"] * (user not in NEW_USERS)
                        + [f"group {group}"] * (group not in NEW_GROUPS))


def shifted_lists(lists):
    """Returns None if any ID doesn't map."""
    tables = {NAMED_USER: NEW_USERS, NAMED_GROUP: NEW_GROUPS}
    try:
        return {name: sorted(((tag, rights, tables[tag][id] if tag in tables else id)
                              for tag, rights, id in entries), key=lambda entry: entry[::2])
                for name, entries in lists.items()}
    except KeyError:
        return None


def unmappable_part(user, group, mode, capability, lists):
    return unmappable_ids(user, group) or "access list" * (shifted_lists(lists) is None)


def shifted(user, group, mode, capability, lists):
    if unmappable_ids(user, group):
        return user, group, mode, capability, lists
    return (NEW_USERS[user], NEW_GROUPS[group], mode,
            capability and capability_for(NEW_USERS[user]), shifted_lists(lists) or lists)


def count_in_journal(pattern):
    return len(journal_files(pattern))


def wait_for_lock():
    """A worker that a killed run was just starting shares that run's lock until its exec."""
    journal = os.open("rootfs.idshift", os.O_RDONLY)
    signal.alarm(5)  # This ends the script if the lock stays held.
    fcntl.flock(journal, fcntl.LOCK_EX)
    signal.alarm(0)
    os.close(journal)


def kill_when(is_time, command, exit_code, kill_signal=signal.SIGKILL, poll_seconds=0.001):
    """Signals a run, but not its workers, once it's time. Returns False if it had ended by then."""
    process = subprocess.Popen(command, stdout=subprocess.DEVNULL)
    while process.poll() is None and not is_time():
        time.sleep(poll_seconds)
    process.send_signal(kill_signal)
    assert process.wait() in (exit_code, -kill_signal), process.returncode
    if os.path.exists("rootfs.idshift"):
        wait_for_lock()
    return process.returncode != exit_code


def check_killed_shift(before):
    kills = kill_when(lambda: count_in_journal("subtree-*") >= FOLDERS // 2, SHIFT, 3)
    for done in range(1, FOLDERS, 10):
        kill_signal = signal.SIGKILL if done % 20 == 1 else signal.SIGTERM
        kills += kill_when(lambda: count_in_journal("done-*") >= done, SHIFT, 3, kill_signal)
    assert kills >= 2, "the runs ended before they could be killed"

    was_finished = count_in_journal("done-*") == FOLDERS + 1
    last = run(SHIFT, 3)
    lines = [f"unmappable {ids}: {path.replace('rootfs', '.')}\n"
             for path, state in sorted(before.items()) if (ids := unmappable_part(*state))]
    summary = f"{len(before):,} files, {len(lines)} unmappable; {FOLDERS + 1} subtrees, 0 failed\n"
    warning = "idshift: this tree was already shifted" if was_finished else ""
    assert last.stdout == "".join(lines) + summary, last
    assert last.stderr.split(",")[0] == warning, last
    assert states() == {path: shifted(*state) for path, state in before.items()}


def check_killed_undo(before):
    kills = 0
    for done in range(1, FOLDERS, 20):
        kills += kill_when(lambda: count_in_journal("undone-*") >= done, UNDO, 0)
    assert kills >= 2, "the undos ended before they could be killed"

    last = run(UNDO, 0)
    summary = f"{len(before):,} files, 0 left alone; {FOLDERS + 1} subtrees, 0 failed\n"
    assert last.stdout == summary, last
    assert states() == before


def check_abandoned_shift(before):
    """This shift follows an undo, so it begins by emptying the journal."""
    def is_halfway():
        return (not journal_files("undone-*") and not journal_files("retired")
                and count_in_journal("done-*") >= FOLDERS // 2)

    kill_when(is_halfway, SHIFT, 3)
    check_killed_undo(before)


def check_killed_discard():
    """User 249 and group 199 map here, so the run exits with 0."""
    shift = [PROGRAM, "shift", "rootfs", "--from", "0:65536", "--to", "1:65536",
             "--subtree-size", str(FILES_PER_FOLDER)]
    discard = [*shift, "--discard-journal"]
    run(shift, 0)
    once = states()

    # It's killed at ever later points. A discard is too quick for a pause between looks.
    for remaining in range(2 * FOLDERS, -1, -FOLDERS // 2):
        kill_when(lambda: count_in_journal("*") <= remaining, discard, 0, poll_seconds=0)

    run(discard, 0)
    assert glob.glob("rootfs*") == ["rootfs"] and states() == once


try:
    make_tree()
except OSError as error:
    if os.geteuid() == 0 and not isinstance(error, PermissionError):
        raise
    skip("only root can give files away")

# Each of these goes on from where the one before it leaves the tree.
at_first = states()
check_killed_shift(at_first)
check_killed_undo(at_first)
check_abandoned_shift(at_first)
check_killed_discard()
