# Notes

## Open questions
SPEC.md is silent on these. Each has the answer that the package gives today.
- **May a tenant guarantee its projects more than it's guaranteed itself?** Yes, if there's room that nobody else was promised. The extra is then held for it, like the rest.
- **May a ceiling be lowered below what a folder holds or has promised?** No. A vendor who downgrades a plan has to have the folder emptied first.
- **Do folders, names and empty files take room?** No, only a file's blocks do, so nothing limits how many a tenant makes.
- **Is a budget inside another one "across budgets" for a hard link?** Yes, since the two have different chains. All of a file's names have the same nearest budget.
- **Does "only the enclosing budgets" cover the test for a move into itself?** No. A folder's move also looks at the plain folders above its destination, within the moved folder's own budget. It looks at no others. That takes about 8 ms under a million of them, and doing without would need a limit on depth, or more work in every move.
- **May the package use Random?** `Volume.new` does, since nothing else can tell the handles of two volumes that were built alike. An importer has to grant it, or call `Volume.stamped`.
- **May a volume be copied?** Yes, which gives snapshots and rollback. But if both copies then make something under the same name in the same folder, one's handle may reach the other's. Making `Volume` a `unique type` would rule that out, and every snapshot with it.

## Rules that must always hold
1. No folder ever holds more than its ceiling, and the volume never holds more than its capacity.
2. My unused guarantee is there when I want it, whatever anyone else writes, moves or is promised.
3. What a folder is told that it can still write is exact: that much fits, and one more block doesn't.
4. A move that would break a ceiling or a promise is refused, and whatever is refused changes nothing.
5. Each block is charged once, along one chain of budgets. No file ever has names in two budgets.
6. A check visits only the enclosing budgets, however many files there are.
7. A handle never reads or changes a volume with another stamp. Nor, unless their hashes collide, does it reach anything that was made under another name or in another folder.
8. No read returns more than 2^30 bytes, and any other read of a file that exists returns just what's there.
9. Bytes that were cut off read as zeros if the file grows again.
10. Making and removing things, over and over, takes no more memory as it goes on.

## Other rules that a user would notice
- A file is charged for every block up to its size, even where nothing was written. So overwriting is never refused for lack of room.
- Writing no bytes doesn't extend a file.
- Whatever is written or moved into a budget, or promised to a budget inside it, draws on that budget's guarantee.
- A budget with no ceiling and no guarantee is still a boundary for hard links.
- A file with names in several directories of one budget counts in `used` of just one of those directories.
- A file goes with its last name, even if someone has its handle. That handle is then refused as stale.
- Only a file can replace or be replaced. Replacing another name of the same file leaves the file with one name fewer, and moving something onto its own name does nothing.
- A name is any text but "", "." and "..", without a "/". In a path, "." and ".." find nothing.
- If several ceilings are in the way, a refusal names the innermost.
