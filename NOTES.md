# Notes

## Rules that must always hold

1. An ID that's in exactly one old range gets the same offset in the matching new range. No other ID is moved.
2. Two different users, or two different groups, are never given the same new ID.
3. However often the run is interrupted, every owner and every ID in an access control list is shifted at most once, even if the file has several names, and exactly once unless the file is reported.
4. A subtree is journaled as done, or as undone, only after its worker has exited successfully.
5. A file whose owner can't be mapped keeps its owner, and is in the shift's report.
6. A subtree whose worker failed is in the report with that worker's errors, and the next run tries it again.
7. Nothing outside the tree changes, apart from the journal. A shift needn't notice an outside name that's made after its survey.
8. A refused shift or undo changes no owner.
9. No shift or undo begins on a tree that is, holds or lies inside another whose shift or undo is unfinished, if that one could be marked.
10. A file that was left alone is never missing from a later report.
11. However a shift and its undo were interrupted, once the undo has finished, every file that it doesn't report has the owner, lists and privileges that it had before the shift.
12. From when an undo begins until it finishes, no file of that tree is shifted.
13. A journal is never discarded while a subtree is still to be shifted or undone.
14. No run removes anything but its tree's journal: the journal's own files, and in a discard their folder.
15. Once a shift or an undo has finished, it has cost no file a set-ID bit or a capability under any name in the tree that it doesn't report.

## Other rules

### Mappings and options

- IDs run from 0 to 4294967294.
- New ranges that overlap each other are refused, but old ones may overlap.
- An option that's given twice is refused.
- A folder becomes a subtree if it holds at least `--subtree-size` names, counting itself but not the subtrees below it. The top folder's subtree has the rest. A resumed run keeps the first run's subtrees.

### What's shifted

- The tree's top folder is shifted too, and so are symbolic links themselves, devices, pipes and sockets.
- The report's last line counts the files that the survey found. A file with several names is counted and reported under each.
- A capability that's tied to a user namespace has that namespace's root shifted as a user is.
- A shifted access control list has its entries in the order of their new IDs. A shift that was surveyed before lists were shifted leaves them as they are, unreported.

### What fails a subtree

- A worker that lacks CAP_FSETID, and isn't in the group that a set-group-ID file is to have, doesn't touch that file. That goes for a folder only if it has an access list to be written.
- If the system drops a set-ID bit all the same, as a security module might, the file is named and its subtree fails. A later run puts the bit back, but a folder's has to be put back by hand.
- In a sticky folder that everyone can write, such as the tree's tmp/, the runtime won't change a symbolic link, pipe, socket or device that has a second hard link. Its worker names it, shifts the rest and fails. To get past it, run `chmod -t` on the folder, run the command again, and put the bit back.
- A file that can't be given away, such as an immutable one, or whose bit couldn't be kept, doesn't fail an undo if it's still just as it was surveyed.
- Where the runtime won't sync a whole file system, as on an overlay or before Linux 5.17, workers need the system's `sync` program.

### Changes since the survey

- A file has changed if it was replaced or given to someone else, or if one of its lists was added, removed or edited, as `chmod` edits an access list. That goes for an unmappable file too. Its worker names it, and goes on with the rest.
- A file that maps has also changed if it has been given a privilege, or if it had one and has been rewritten. So every privileged file of up to 1 GiB is read, by the survey and again by its worker.
- A privilege that's taken away is put back wherever a stopped worker could have left the file looking the same, and is otherwise a change to an undo. So it's put back if the file maps, and either the shift is unfinished or a worker of the undo has already reached the file.
- A resumed shift or undo reopens a finished subtree that has any name of a file of an unfinished one, if that file has lost a privilege. The whole subtree is then done again, so its other changes are noticed too. While such names are being looked for, a subtree that can't be read is also reopened.
- A path whose change has been accepted stays accepted, even if its subtree failed for another reason. No later run fails on it or shifts it, even if the change is undone.
- All that's in a new folder which is left alone is listed too, and what's added to it later needs no accepting. An unmappable file that's left alone is listed both ways.
- It's a path that's left alone. A new hard link to a surveyed file is listed, and yet its owner follows that file's.

### Refusals

- A tree is refused if something is mounted inside it, if it's `/`, or if its name is a symbolic link. A link earlier in its path is followed, unless that link is somewhere inside the folder that holds the tree.
- A run is refused if any part of the tree can't be read during its survey, or during an undo's first check.
- A shift or an undo isn't begun if its journal would be in memory and the tree isn't, as for a disk that's mounted right inside /run. A restart would wipe the journal.
- A journal is refused if it's for other mappings or for an earlier tree at the same path, if another user can write to it, or if it's a symbolic link.
- A copy of a tree counts as another tree, to a journal and to a receipt. One that keeps attributes, as `cp -a` makes, keeps the mark too, and is refused.
- A second run on the same tree is refused while the first is going, and may be for a few milliseconds after that one is killed.
- An undo is refused for an outside name only if the file is a surveyed one that maps, at its surveyed path, even if it has changed. A resumed undo is refused for that too, in the subtrees that it has left to do.

### When work begins and ends

- A shift is unfinished from the start of its survey until a run has ended with every subtree done. To its undo, it has finished as soon as every subtree is journaled as done. One that's refused leaves no mark, but one that's killed in its survey does.
- An undo begins once its check of the whole tree has passed and is in the journal. One that's killed during that check has accepted nothing, but may leave its mark until `undo` or `shift` is run again.
- Marks only keep a shift or an undo from beginning, and never from resuming. A journal from before there were marks gets one when it's resumed.
- A run exits with 2 if it can't take its mark off, as from a top that has since been made immutable.

### Emptying the journal

- A shift that follows an undo removes the journal's files before its survey, with or without `--discard-journal`. If it's refused after that, there's `nothing to undo`.
- A discard removes nothing from a folder that holds anything but the journal's own files. A shift that goes by a receipt, and wasn't asked to discard, leaves such a folder as it is.
- Once a discard has begun to remove files, there's `nothing to undo`, even if it then stops. What's left is removed by the same shift, with or without `--discard-journal`, or by the same undo with it. An undo can only do that where the journal's folder can have attributes.
- A shift's receipt lasts until another shift of that tree has finished its survey. If it can't be taken off then, that run exits with 2 and changes no owner.
