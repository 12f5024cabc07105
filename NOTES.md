# Notes

## Open questions

None.

## Rules that must always hold

1. An ID that's in exactly one old range gets the same offset in the matching new range. No other ID is moved.
2. Two different users, or two different groups, are never given the same new ID.
3. However often the run is interrupted, every owner and every ID in an access control list is shifted at most once, even if the file has several names, and exactly once unless the file is reported.
4. A subtree is journaled as done, or as undone, only after its worker has exited successfully.
5. A file whose owner can't be mapped keeps its owner, and is in the shift's report.
6. A subtree whose worker failed is in the report with that worker's errors, and the next run tries it again.
7. Nothing outside the tree changes, apart from the journal. A shift needn't notice an outside name that's made after its survey.
8. A refused shift or undo changes no owner.
9. No shift or undo begins on a tree that is, holds or lies inside another whose shift or undo is unfinished, if that one could be marked.
10. A file that was left alone is never missing from a later report.
11. However a shift and its undo were interrupted, once the undo has finished, every file that it doesn't report has the owner, lists and privileges that it had before the shift.
12. From when an undo begins until it finishes, no file of that tree is shifted.
13. A journal is never discarded while a subtree is still to be shifted or undone.
14. Discarding removes nothing but that tree's own journal.
15. No run removes anything from the journal's folder but the journal's own files.
16. Once a shift or an undo has finished, it has cost no file a set-ID bit or a capability under any name in the tree that it doesn't report.

## Other rules

- An ID whose matching new range is missing, or too short for it, doesn't map.
- A file keeps both its user and its group if either doesn't map.
- New ranges that overlap each other are refused. Old ones may overlap, and an ID in the overlap doesn't map.
- An option that's given twice is refused.
- IDs run from 0 to 4294967294.
- The tree's top folder is shifted too, and so are symbolic links themselves, devices, pipes and sockets.
- A file with several names is counted and reported under each. One that doesn't map may have names outside the tree, since it isn't changed.
- Set-user-ID and set-group-ID bits and file capabilities are put back after the change of owner. A capability that's tied to a user namespace has that namespace's root ID shifted, if it maps.
- A worker that lacks CAP_FSETID, and isn't in the group that a set-group-ID file is to have, doesn't touch that file, names it and fails. That goes for a folder only if it has an access list to be written. It doesn't fail an undo if the file is still just as it was surveyed.
- If the system drops a set-ID bit all the same, as a security module might, the file is named and its subtree fails. A later run puts the bit back, but a folder's has to be put back by hand.
- A shifted access control list has its entries in the order of their new IDs. The lists of pipes, sockets and devices aren't shifted or reported, and nor are NFSv4's.
- A list that's added, removed or edited since the survey makes its file a changed one. So does `chmod` on a file that has an access list, since that edits the list.
- A shift that was surveyed before lists were shifted leaves them as they are, unreported.
- A folder becomes a subtree if it holds at least `--subtree-size` names, counting itself but not the subtrees below it. The top folder's subtree has the rest. A resumed run keeps the first run's subtrees.
- If any part of the tree can't be read during the survey, the run stops and no owner has changed.
- If a file of an unfinished subtree was added, removed, replaced or given to someone else since the survey, its worker leaves it alone, names it, shifts the rest and fails, unless the change is accepted. That goes for an unmappable file too. A shift doesn't notice changes in a finished subtree, unless it reopens it.
- A resumed shift or undo reopens a finished subtree that has any name of a file of an unfinished one, if that file has lost a privilege. The whole subtree is then done again, so its other changes are noticed too. While such names are being looked for, a subtree that can't be read is also reopened.
- A path whose change has been accepted stays accepted, even if its subtree failed for another reason. No later run fails on it or shifts it, even if the change is undone.
- When a new folder is accepted, all that's in it is listed as left alone too. An unmappable file that's left alone is listed both ways. The last line counts the files that the survey found.
- A replacement that has the removed file's inode number is noticed only if it has another modification time. Even then it's missed if it's a pipe, a device or a socket, or if the file system keeps no creation times.
- A file that maps is also left alone and named if it has been given a set-ID bit or a capability since the survey, or if it had one and has been rewritten. So every set-ID or capable file of up to 1 GiB is read, by the survey and again by its worker. A larger one is judged by its modification time.
- A privilege that's taken from a file that maps during an unfinished shift is put back, by the shift or its undo, since a stopped worker can leave a file looking just the same.
- A tree is refused if something is mounted inside it, if it's `/`, or if its name is a symbolic link. A link earlier in its path is followed, unless that link is somewhere inside the folder that holds the tree.
- A shift or an undo isn't begun if its journal would be in memory and the tree isn't, as for a disk that's mounted right inside /run. A restart would wipe the journal.
- A journal is refused if it's for other mappings or for an earlier tree at the same path, if another user can write to it, or if it's a symbolic link. A copy of a tree counts as another tree.
- A shift is unfinished from the start of its survey until a run has ended with every subtree done. One that's refused leaves no mark, but one that's killed in its survey does.
- A copy that keeps attributes, as `cp -a` makes, keeps the mark too, and is refused.
- Marks only keep a shift or an undo from beginning, and never from resuming. A folder's owner can forge one, which only causes a refusal. A journal from before there were marks gets one when it's resumed.
- If the mark can't be taken off, as from a top that has since been made immutable, the run exits with 2.
- A second run on the same tree is refused while the first is going.
- Where the runtime won't sync a whole file system, as on an overlay or before Linux 5.17, workers need the system's `sync` program.
- In a sticky folder that everyone can write, such as the tree's tmp/, the runtime won't change a symbolic link, pipe, socket or device that has a second hard link. Its worker names it, shifts the rest and fails. To get past it, run `chmod -t` on the folder, run the command again, and put the bit back.
- To an undo, a shift has finished once every subtree is journaled as done.
- An undo begins once its look at the whole tree has passed and is in the journal. One that's killed while it looks has accepted nothing, but may leave its mark until `undo` or `shift` is run again.
- If any part of the tree can't be read during that look, the undo is refused.
- An undo is refused for an outside name only if the file is a surveyed one that maps, at its surveyed path, even if it has changed. A resumed undo is refused for that too, in the subtrees that it has left to do.
- It's a path that's left alone. A new hard link to a surveyed file is listed, and yet its owner follows that file's.
- A file that's added to a new folder which is already left alone is listed, and needs no accepting.
- To an undo, an unmappable file whose privileges have changed is a changed file, even if the shift is unfinished.
- A privilege that's taken away while a finished shift is being undone is a change, unless a worker of the undo has already reached that file. Then it's put back, since a stopped worker can leave a file looking just the same.
- A folder's set-ID bits aren't surveyed, so an undo neither notices nor reverses a change to them.
- A file that can't be given away, such as an immutable one, doesn't fail an undo if it's still just as it was surveyed.
- A shift that follows an undo removes the journal's files before its survey, with or without `--discard-journal`. If it's refused after that, there's `nothing to undo`.
- A journal's folder that holds anything but the journal's own files can't be discarded, and the discard removes nothing in it. A shift that goes by a receipt, and wasn't asked to discard, leaves such a folder as it is.
- A link or a folder that has a name which the journal needs for a file of its own stops the run or fails the subtree, and is named.
- A journal is discarded even if it lies inside another tree whose shift or undo is unfinished, to which that's a change.
- A journal isn't discarded if the report couldn't be printed.
- Once a discard has begun to remove files, there's `nothing to undo`, even if it then stops. What's left is removed by the same shift, with or without `--discard-journal`, or by the same undo with it. An undo can only do that where the journal's folder can have attributes.
- A shift's receipt lasts until another shift of that tree has finished its survey. If it can't be taken off then, that run exits with 2 and changes no owner.
- A receipt doesn't count for a copy of the tree. The top's owner can forge one, which makes a shift change nothing and say `already shifted` or `no longer shifted`.
- A finished shift that has unmappable files, or left some alone, repeats its report and exits with 3 whoever owns the top.
