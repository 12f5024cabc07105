#!/usr/bin/env python3
"""Checks that the real system takes no privilege from a file without the report saying so."""
import os
import shutil
import stat
import subprocess

from helpers import ACCESS, PROGRAM, pack_list, report_of, run, skip

SHIFT = [PROGRAM, "shift", "rootfs", "--from", "0:65536", "--to", "100000:65536"]
UNDO = [PROGRAM, "undo", "rootfs"]
FEWER_RIGHTS = ["setpriv", "--bounding-set", "-fsetid", "--inh-caps", "-fsetid", "--clear-groups"]
TRACE = ["strace", "-f", "-o", "/dev/null"]
ACCESS_LIST = pack_list(users=[(5, 4)], groups=[])


def start_tree():
    for name in ["rootfs", "rootfs.idshift"]:
        shutil.rmtree(name, ignore_errors=True)
    os.mkdir("rootfs")


def mode_of(name):
    return stat.S_IMODE(os.lstat(f"rootfs/{name}").st_mode)


def check_fewer_rights():
    start_tree()
    makers = {"pipe": os.mkfifo, "plain": os.mkdir, "shared": os.mkdir, "wall": os.mknod}
    for name, make in makers.items():
        make(f"rootfs/{name}")
        os.chown(f"rootfs/{name}", 0, 5)
        os.chmod(f"rootfs/{name}", 0o2755)
    os.setxattr("rootfs/shared", ACCESS, ACCESS_LIST)

    for command, group in [(SHIFT, 100005), (UNDO, 5), ([*SHIFT, "--discard-journal"], 100005)]:
        errors = report_of(FEWER_RIGHTS + command, 1)[1:]
        named = sorted(line.split(":")[0].strip() for line in errors)
        assert named == ["./pipe", "./shared", "./wall"], named
        run(command, 0)
        for name in makers:
            assert (mode_of(name), os.lstat(f"rootfs/{name}").st_gid) == (0o2755, group), name


def check_second_name(is_undone):
    start_tree()
    for folder in "ab":
        os.mkdir(f"rootfs/{folder}")
    os.mknod("rootfs/a/su")
    os.chmod("rootfs/a/su", 0o4755)
    os.link("rootfs/a/su", "rootfs/b/su")
    command = [*SHIFT, "--subtree-size", "2"]
    if is_undone:
        run(command, 0)
        command = UNDO

    kill = [*TRACE, "-P", os.path.realpath("rootfs/b/su"), "-e", "inject=fchmod:signal=KILL"]
    assert report_of([*kill, *command, "-j", "1"], 1) == [
        "failed subtree ./b: its worker was killed by signal 9"]
    os.remove("rootfs/b/su")
    assert report_of([*command, "--accept-changes"], 3) == ["left alone: ./b/su"]
    assert mode_of("a/su") == 0o4755, oct(mode_of("a/su"))


try:
    os.mknod("probe")
    os.chown("probe", 100000, 100000)
    os.setxattr("probe", ACCESS, ACCESS_LIST)
    subprocess.run([*FEWER_RIGHTS, *TRACE, "true"], check=True)
except (OSError, subprocess.CalledProcessError) as error:
    skip(f"this needs root, access lists, setpriv and strace: {error}")

check_fewer_rights()
check_second_name(is_undone=True)
check_second_name(is_undone=False)
