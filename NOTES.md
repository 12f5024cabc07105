# Notes

## Open questions

- **How do ranges match?** SPEC.md doesn't say how a mapping is written. Here it's a list of `START:COUNT` ranges, and an old range matches the new range at the same position in the list.
- **What if the matching range is shorter, or missing?** Read alone, "an ID maps when it falls in exactly one range of the old mapping" would move such an ID to a number outside the new mapping, which may be someone else's. Here it "has no place in the new mapping", so it's kept and reported.
- **What if only one of a file's user and group maps?** Here the file keeps both, and the report says which one has no place. Shifting the other would leave the file half in each mapping.
- **Should the IDs in access control lists be shifted too?** SPEC.md speaks only of a file's owner and group, so those lists are left as they are.
- **How should an operator accept a change that was made during an unfinished shift?** Here there's no way but to undo it. A subtree with a removed or replaced file, even an unmappable one, fails on every run, though the rest of its files are shifted.

## Rules that must always hold

1. An ID that's in exactly one old range gets the same offset in the matching new range. No other ID is moved.
2. Two different users, or two different groups, are never given the same new ID.
3. However often the run is interrupted, every file's owner is shifted exactly once, even if the file has several names.
4. A subtree is journaled as done only after its worker has exited successfully.
5. A file whose owner can't be mapped keeps its owner, and is in the report.
6. A subtree whose worker failed is in the report with that worker's errors, and the next run tries it again.
7. Nothing outside the tree changes, apart from the journal.

## Other rules

- New ranges that overlap each other are refused. Old ones may overlap, and an ID in the overlap doesn't map.
- An option that's given twice is refused.
- IDs run from 0 to 4294967294.
- The tree's top folder is shifted too, and so are symbolic links themselves, devices, pipes and sockets.
- A file with several names is counted and reported under each. If it also has a name outside the tree, it's still shifted, since it's the same file. So two trees that share hard links mustn't both be shifted.
- Set-user-ID and set-group-ID bits and file capabilities are put back after the change of owner. A capability that's tied to a user namespace has that namespace's root ID shifted, if it maps.
- A folder becomes a subtree if it holds at least `--subtree-size` names, counting itself but not the subtrees below it. The top folder's subtree has the rest. A resumed run keeps the first run's subtrees.
- If any part of the tree can't be read during the survey, the run stops and no owner has changed.
- If a file of an unfinished subtree was added, removed, replaced, given to someone else or given a set-ID bit or a capability since the survey, its worker leaves it alone, names it, shifts the rest and fails. That goes for an unmappable file too, and for a set-ID or capable program that was rewritten. Changes in a finished subtree aren't noticed.
- A replacement can be given the removed file's inode number. It's still noticed if it has another modification time, unless it's a pipe, a device or a socket, or the file system keeps no creation times.
- To notice a rewrite, the survey and the worker each read every set-ID or capable file of up to 1 GiB. A larger one is judged by its modification time alone.
- A tree is refused if something is mounted inside it, if it's `/`, or if its name is a symbolic link. A link earlier in its path is followed, unless that link is somewhere inside the folder that holds the tree.
- A shift isn't begun if its journal would be in memory and the tree isn't, as for a disk that's mounted right inside /run. A restart would wipe the journal.
- A journal is refused if it's for other mappings or for an earlier tree at the same path, if another user can write to it, or if it's a symbolic link. A copy of a tree counts as another tree.
- A second run on the same tree is refused while the first is going.
- Where the runtime won't sync a whole file system, as on an overlay or before Linux 5.17, workers need the system's `sync` program.
- In a sticky folder that everyone can write, such as the tree's tmp/, the runtime won't change a symbolic link, pipe or device that has a second hard link. Its worker names it, shifts the rest and fails.
