# Notes

## Open questions

- **How do ranges match?** SPEC.md doesn't say how a mapping is written. Here it's a list of `START:COUNT` ranges, and an old range matches the new range at the same position in the list.
- **What if the matching range is shorter, or missing?** Read alone, "an ID maps when it falls in exactly one range of the old mapping" would move such an ID to a number outside the new mapping, which may be someone else's. Here it "has no place in the new mapping", so it's kept and reported.
- **What if only one of a file's user and group maps?** Here the file keeps both, and the report says which one has no place. Shifting the other would leave the file half in each mapping.
- **Should the IDs in access control lists be shifted too?** SPEC.md speaks only of a file's owner and group, so those lists are left as they are.

## Rules that must always hold

1. An ID that's in exactly one old range gets the same offset in the matching new range. No other ID is moved.
2. Two different users, or two different groups, are never given the same new ID.
3. However often the run is interrupted, every file's owner is shifted exactly once, even if the file has several names.
4. A subtree is journaled as done only after its worker has exited successfully.
5. A file whose owner can't be mapped keeps its owner, and is in the report.
6. A subtree whose worker failed is in the report with that worker's errors, and the next run tries it again.
7. Nothing outside the tree changes, apart from the journal.
