# Reviews

Since these reviews, bugs 1, 3, 4 and 5 have been fixed, a journal is no longer shifted, and a stale receipt is refused if the top shows it. The owner has kept the other findings as limits, which README.md and NOTES.md give.

## 2027-01-07, of e9bb65e

I ran the built program as root, on ext4 and tmpfs, and found two bugs.

These worked:
- Names with every byte, extreme times, every kind of file, sticky folders, odd ways to name the tree, 340 ranges and repeated options.
- About 2,000 runs with a kill or an I/O error at one system call, through shifts, undos and discards, each then resumed and compared.
- Killing only the parent, four discarding runs at once, and 16 workers on the names of one privileged file.
- Journal files cut short, folders replaced by links, and a full or closed output.
- A million files in one folder (21 s, 620 MB), with a third of them then renamed, and 5,000 levels (23 s).

I didn't try mounts, overlays, a real power cut or a user other than root.

### Bug 1: a shift that follows an undo deletes other files in the journal's folder

    mkdir rootfs; touch rootfs/f
    idshift shift rootfs --from 0:65536 --to 100000:65536
    echo keep > rootfs.idshift/notes.txt
    idshift undo rootfs --discard-journal
    idshift shift rootfs --from 0:65536 --to 100000:65536 --discard-journal

**Right answer:** notes.txt survives, and the last run says why the journal can't be removed and exits with 2. README.md promises that for "another file in its folder". NOTES.md says that nothing in such a folder is removed, and rules 7 and 14 allow nothing but the journal to go.

**What it did:** the undo exits with 2 and keeps notes.txt, as it should. The shift then deletes it without a word, and exits with 0. It's deleted too if neither run has `--discard-journal`.

### Bug 2: an undo misses a change of owner, if the new owner has the file's surveyed ID

    mkdir rootfs; touch rootfs/f; chown 1000:1000 rootfs/f
    idshift shift rootfs --from 0:65536 --to 1000:65536    # f is now 2000:2000
    chown 1000:1000 rootfs/f                               # the container gives f to its root
    idshift undo rootfs

**Right answer:** exit 2 with `./f: changed since the survey`. The shift had finished and no undo had begun, so no worker can have left f like that. README.md says that an undo is refused for a changed file, and names just those, and this isn't among the misses in NOTES.md. The same `chown` is refused for a file that was surveyed as 1001:1001.

**What it did:** it printed `2 files, 0 left alone; 1 subtree, 0 failed` and exited with 0. f stays 1000:1000, so a file that the container had taken from its user 1000 and given to root is that user's again, with no warning.

### Gaps for the owner to decide

README.md or NOTES.md admits or implies each of these. I saw them all, and each could hurt a user. Unless a line says otherwise, the run exits with 0.

Wrong owners:
- **A stale receipt skips a shift that's needed.** After `--discard-journal`, refill the tree in place, or shift it back as part of the folder above it. The same mappings then change nothing, and print the old report. Only standard error says `already shifted`, so a script sees success. A receipt that's written by hand does the same, and the top's owner may write one.
- **A finished tree that's renamed without its journal is shifted again.** With `--from 0:65536 --to 1000:65536`, root's files end up as 2000.
- **A tree whose top has no room for a mark has no protection, and no warning of that.** With its shift unfinished, a shift of a folder inside it moved those files twice.
- **A file that's added to a finished subtree of an unfinished shift** keeps its old owner and isn't reported. `--discard-journal` then removes the journal.
- **`cp -al` of a half-shifted tree:** resuming changes the copy's files.

Wrong privileges:
- **`chmod u-s` during an unfinished shift is reversed** when the shift is resumed.
- **A set-user-ID file over 1 GiB can be rewritten unnoticed,** if its time is put back. The undo made the new contents set-user-ID to root.
- **A pipe's access list, and a capability's namespace root that doesn't map, keep their old IDs, unreported.** Those IDs may be someone else's in the new mapping.
- **An undo misses** a folder's new set-group-ID bit, and a replacement that has the old file's inode number and modification time.

Journals:
- **A refused `shift --discard-journal` that follows an undo empties the old journal,** though the ticket says that a refused run removes nothing. It leaves the folder, which `undo --discard-journal` won't remove (`nothing to undo`, exit 2).
- **Discarding a journal inside another tree's unfinished shift fails that shift** (exit 1). It can then only finish with `--accept-changes` and exit 3, so its own journal can't be discarded.

Time:
- **A set-ID file is read again for each of its names.** One of 100 MB with 101 names takes 17 s to shift, and as long to undo.

## 2027-01-07, of 57ecb11

I ran the built program as root on ext4, and looked where the review above didn't. I found three more bugs, numbered on from its two. The code hasn't changed since that review.

These worked:
- 1,000 random trees with hard links, lists and capabilities, each shifted wholly or partly, changed at random, and then resumed or undone with `--accept-changes`. Each report listed just the changed paths, and each undo gave back the rest.
- Unfinished shifts from four earlier commits, resumed, undone and discarded by this one.
- INT, TERM, HUP and QUIT, an ignored SIGCHLD, too few descriptors, umask 777, no CAP_SETFCAP, and a tree swapped for its copy during a run.
- The program inside its own tree, files named like the journal's unfinished saves, and paths of every length near 4,096 bytes.
- 20,000 subtrees (12 s), 200,000 files with two names each (4 s), and an undo of 100,000 set-group-ID files that keep their owners (18 s).

I didn't try mounts, overlays, a real power cut or a user other than root either.

### Bug 3: an undo deletes other files in the journal's folder, if their names begin with `undo`

    mkdir rootfs; touch rootfs/f
    idshift shift rootfs --from 0:65536 --to 100000:65536
    echo keep > rootfs.idshift/undo-notes.txt
    idshift undo rootfs --discard-journal

**Right answer:** undo-notes.txt survives, and the run says why the journal can't be removed and exits with 2, as it does for notes.txt. NOTES.md says that nothing in such a folder is removed, and rules 7 and 14 allow nothing but the journal to go.

**What it did:** it deleted the file and the folder without a word, and exited with 0. Unlike bug 1, this needs no second shift. The file is deleted without `--discard-journal` too. So `idshift undo rootfs --accept-changes > rootfs.idshift/undo.log` deletes its own report.

A discard also deletes a file of the operator's that's called `done-20270107`, and exits with 0.

### Bug 4: without CAP_FSETID, set-group-ID bits are lost and the run succeeds

This is root with fewer capabilities, as in a hardened service or container.

    mkdir rootfs; cp /bin/true rootfs/wall; chmod 2755 rootfs/wall
    setpriv --bounding-set -fsetid idshift shift rootfs --from 0:65536 --to 100000:65536 --discard-journal

**Right answer:** wall keeps mode 2755, or else the run names it and fails, as it does for a capability when CAP_SETFCAP is missing. NOTES.md says that set-ID bits are put back. README.md calls it proved that a worker which reports success has given each regular file its set-ID bits.

**What it did:** it printed `2 files, 0 unmappable; 1 subtree, 0 failed` and exited with 0. wall has mode 755, and the journal, the only record of its mode, is gone.

If the journal is kept, an undo with full rights is refused with `./wall: changed since the survey`. A set-group-ID folder that has an access list loses its bit too. For that, the undo exits with 0 and leaves the bit off, against rule 11.

### Bug 5: a set-user-ID file with two names can lose its bit under the name that isn't reported

It takes a kill just after a change of owner, and then an accepted change to the name that was being worked on.

    mkdir -p rootfs/a rootfs/b; cp /bin/true rootfs/a/su; chmod 4755 rootfs/a/su
    ln rootfs/a/su rootfs/b/su
    idshift shift rootfs --from 0:65536 --to 100000:65536 --subtree-size 2
    strace -f -o /dev/null -P "$PWD/rootfs/b/su" -e inject=fchmod:signal=KILL idshift undo rootfs -j 1
    rm rootfs/b/su
    idshift undo rootfs --accept-changes

**Right answer:** a/su has mode 4755, or is in the report. Rule 11 says that however an undo was interrupted, every file that it doesn't report has the privileges that it had before the shift.

**What it did:** it listed only `left alone: ./b/su`, which no longer exists, and exited with 3. a/su has mode 755.

A shift that's killed and resumed in the same way loses the bit too. Its undo then calls a/su changed, and with `--accept-changes` leaves it shifted.

### More gaps for the owner to decide

I saw each of these, and each run exits with 0 unless its line says otherwise.

Wrong owners, with `--from 0:65536 --to 1000:65536`, which leave root's files as 2000 with no warning:
- **A half-shifted tree that's copied without its attributes and journal is shifted again.** That's so after `cp -R --preserve=ownership`, and trees are copied when they move between hosts.
- **A folder inside a finished tree is shifted again,** though the outer journal is still there.
- **After a discard, the same mapping spelled another way shifts the tree again,** as `--from 0:1000,1000:64536 --to 1000:1000,2000:64536` does.

Wrong privileges:
- **A capability that's tied to a container is untied for good by a shift to the host's IDs.** Shift from 100000 to 0, and then from 0 to 200000, and it has no namespace root, so it holds on the host too. One shift from 100000 to 200000 keeps it tied.
- **`idshift worker rootfs 0`, which `--help` lists, ignores the lock and a finished shift.** It put back a set-user-ID bit that had been taken off since the shift.

Journals:
- **A journal is shifted like any other tree.** Running `for t in *; do idshift shift "$t" …; done` a second time, as one would to resume, gives each journal to the container's root, if the old mapping has ID 0. Each tree's shift and undo then exit with 2 and `another user can write to the journal`. `idshift undo rootfs.idshift` mends it, but nothing says so.
- **A damaged plan can pass for a good one.** With the lowest bit of its byte 25 flipped, `undo --discard-journal` said `already undone`, changed no owner and removed the journal. The other 361 flips that I tried, in the plan and the survey, made the undo exit with 2 or give the test file its right owner.
