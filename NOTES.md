# Notes

## Rules that must always hold
1. No folder ever holds more than its ceiling, and the volume never holds more than its capacity.
2. My unused guarantee is there when I want it, whatever anyone else writes, moves or is promised.
3. What a folder is told that it can still write is exact: that much fits, and one more block doesn't.
4. A move that would break a ceiling or a promise is refused, and whatever is refused changes nothing.
5. Each block is charged once, along one chain of budgets. No file ever has names in two budgets.
6. A check visits only the enclosing budgets, however many files there are.
7. A handle never reads or changes a volume with another stamp. Nor, unless their hashes collide, does it reach anything that was made under another name or in another folder.
8. No read returns more than 2^30 bytes, and any other read of a file that exists returns just what's there.
9. Bytes that were cut off read as zeros if the file grows again.
10. Making and removing things, over and over, takes no more memory as it goes on. The one exception keeps old handles stale: an id is retired after 2^31 uses, which costs as much as one more file or folder.

## Other rules that a user would notice
- A tenant may guarantee its projects more than it's guaranteed itself, out of room that nobody else was promised. The extra is then held for it, like the rest.
- `set_budget` refuses a ceiling below what a folder holds or has promised.
- Folders, names and empty files take no blocks, so nothing limits how many a tenant makes.
- A budget inside another is a boundary for hard links. All of a file's names have the same nearest budget.
- Despite rule 6, a folder's move may look at the plain folders above its destination, to rule out a loop.
- `Volume.new` may use Random. Nothing else may, so `Volume.stamped` needs no grant.
- A volume may be copied, with the limit on handles that README.md gives.
- A file is charged for every block up to its size, even where nothing was written. So overwriting is never refused for lack of room.
- Writing no bytes doesn't extend a file.
- Whatever is written or moved into a budget, or promised to a budget inside it, draws on that budget's guarantee.
- A budget with no ceiling and no guarantee is still a boundary for hard links.
- A file with names in several directories of one budget counts in `used` of just one of those directories.
- A file goes with its last name, even if someone has its handle. That handle is then refused as stale.
- Only a file can replace or be replaced. Replacing another name of the same file leaves the file with one name fewer, and moving something onto its own name does nothing.
- A name is any text but "", "." and "..", without a "/". In a path, "." and ".." find nothing.
- If several ceilings are in the way, a refusal names the innermost.
