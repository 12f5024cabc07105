"""What the Python scripts share. It has no #! line, so it isn't run as one of them."""
import glob
import os
import struct
import subprocess
import sys

PROGRAM = os.environ["PROGRAM"]

# With these mappings every file keeps its owner, so a script doesn't need root.
SAME_IDS = ["--from", "0:4294967295", "--to", "0:4294967295"]

# An access control list's attributes, its entries' tags, and the ID of an entry that names nobody.
ACCESS, DEFAULT = "system.posix_acl_access", "system.posix_acl_default"
OWNER, NAMED_USER, GROUP, NAMED_GROUP, MASK, OTHERS = 1, 2, 4, 8, 16, 32
NOBODY = 0xffffffff


def pack_list(users, groups):
    """Packs a list for mode 755 that names these users and groups, each as (rights, ID)."""
    entries = [(OWNER, 7, NOBODY), *((NAMED_USER, *user) for user in users),
               (GROUP, 5, NOBODY), *((NAMED_GROUP, *group) for group in groups),
               (MASK, 5, NOBODY), (OTHERS, 5, NOBODY)]
    return struct.pack("<I", 2) + b"".join(struct.pack("<HHI", *entry) for entry in entries)


def unpack_list(packed):
    """Returns each entry as (tag, rights, ID)."""
    return list(struct.iter_unpack("<HHI", packed[4:]))


def skip(reason):
    with open(os.environ["SKIP_FILE"], "w") as file:
        file.write(reason)
    sys.exit(0)


def run(command, exit_code):
    ending = subprocess.run(command, capture_output=True, text=True)
    assert ending.returncode == exit_code, (
        command, ending.returncode, ending.stdout[-1000:], ending.stderr[-1000:])
    return ending


def report_of(command, exit_code):
    """Runs the command, and returns the lines of its report, apart from the last."""
    return run(command, exit_code).stdout.splitlines()[:-1]


def journal_files(pattern, tree="rootfs"):
    return glob.glob(f"{tree}.idshift/{pattern}")
