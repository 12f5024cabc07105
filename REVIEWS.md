# Reviews

## 2027-01-07, of e9bb65e

I ran the built program as root, on ext4 and tmpfs, and found two bugs.

These worked:
- Names with every byte, extreme times, every kind of file, sticky folders, odd ways to name the tree, 340 ranges and repeated options.
- About 2,000 runs with a kill or an I/O error at one system call, through shifts, undos and discards, each then resumed and compared.
- Killing only the parent, four discarding runs at once, and 16 workers on the names of one privileged file.
- Journal files cut short, folders replaced by links, and a full or closed output.
- A million files in one folder (21 s, 620 MB), with a third of them then renamed, and 5,000 levels (23 s).

I didn't try mounts, overlays, a real power cut or a user other than root.

### Bug 1: a shift that follows an undo deletes other files in the journal's folder

    mkdir rootfs; touch rootfs/f
    idshift shift rootfs --from 0:65536 --to 100000:65536
    echo keep > rootfs.idshift/notes.txt
    idshift undo rootfs --discard-journal
    idshift shift rootfs --from 0:65536 --to 100000:65536 --discard-journal

**Right answer:** notes.txt survives, and the last run says why the journal can't be removed and exits with 2. README.md promises that for "another file in its folder". NOTES.md says that nothing in such a folder is removed, and rules 7 and 14 allow nothing but the journal to go.

**What it did:** the undo exits with 2 and keeps notes.txt, as it should. The shift then deletes it without a word, and exits with 0. It's deleted too if neither run has `--discard-journal`.

### Bug 2: an undo misses a change of owner, if the new owner has the file's surveyed ID

    mkdir rootfs; touch rootfs/f; chown 1000:1000 rootfs/f
    idshift shift rootfs --from 0:65536 --to 1000:65536    # f is now 2000:2000
    chown 1000:1000 rootfs/f                               # the container gives f to its root
    idshift undo rootfs

**Right answer:** exit 2 with `./f: changed since the survey`. The shift had finished and no undo had begun, so no worker can have left f like that. README.md says that an undo is refused for a changed file, and names just those, and this isn't among the misses in NOTES.md. The same `chown` is refused for a file that was surveyed as 1001:1001.

**What it did:** it printed `2 files, 0 left alone; 1 subtree, 0 failed` and exited with 0. f stays 1000:1000, so a file that the container had taken from its user 1000 and given to root is that user's again, with no warning.

### Gaps for the owner to decide

README.md or NOTES.md admits or implies each of these. I saw them all, and each could hurt a user. Unless a line says otherwise, the run exits with 0.

Wrong owners:
- **A stale receipt skips a shift that's needed.** After `--discard-journal`, refill the tree in place, or shift it back as part of the folder above it. The same mappings then change nothing, and print the old report. Only standard error says `already shifted`, so a script sees success. A receipt that's written by hand does the same, and the top's owner may write one.
- **A finished tree that's renamed without its journal is shifted again.** With `--from 0:65536 --to 1000:65536`, root's files end up as 2000.
- **A tree whose top has no room for a mark has no protection, and no warning of that.** With its shift unfinished, a shift of a folder inside it moved those files twice.
- **A file that's added to a finished subtree of an unfinished shift** keeps its old owner and isn't reported. `--discard-journal` then removes the journal.
- **`cp -al` of a half-shifted tree:** resuming changes the copy's files.

Wrong privileges:
- **`chmod u-s` during an unfinished shift is reversed** when the shift is resumed.
- **A set-user-ID file over 1 GiB can be rewritten unnoticed,** if its time is put back. The undo made the new contents set-user-ID to root.
- **A pipe's access list, and a capability's namespace root that doesn't map, keep their old IDs, unreported.** Those IDs may be someone else's in the new mapping.
- **An undo misses** a folder's new set-group-ID bit, and a replacement that has the old file's inode number and modification time.

Journals:
- **A refused `shift --discard-journal` that follows an undo empties the old journal,** though the ticket says that a refused run removes nothing. It leaves the folder, which `undo --discard-journal` won't remove (`nothing to undo`, exit 2).
- **Discarding a journal inside another tree's unfinished shift fails that shift** (exit 1). It can then only finish with `--accept-changes` and exit 3, so its own journal can't be discarded.

Time:
- **A set-ID file is read again for each of its names.** One of 100 MB with 101 names takes 17 s to shift, and as long to undo.
