# Notes

## Rules that must always hold
Tests cite these by number.
1. Nothing but a downgrade of a folder puts it over its ceiling, or further over, and the volume is never over its capacity. Any other call that would, such as a move, is refused.
2. My unused guarantee is there when I want it, whatever anyone else writes, moves or is promised, and even if another tenant, or a folder above mine, is downgraded. A call that would break that promise is refused.
3. What a folder is told that it can still write is exact: that much fits, and one more block doesn't. It's never negative.
4. A write, a move or a handover happens whole or not at all, and whatever is refused changes nothing.
5. Each block is charged once, along one chain of budgets. No file ever has names in two budgets.
6. A check visits only the enclosing budgets, however many files there are. The one exception is a folder's move, which may look at the plain folders above its destination, to rule out a loop.
7. A handle never reads or changes a volume with another stamp. Nor, unless their hashes collide, does it reach anything that was made under another name or in another folder.
8. No read returns more than 2^30 bytes, and any other read of a file that exists returns just what's there.
9. Bytes that were cut off read as zeros if the file grows again.
10. Memory doesn't grow with what has come and gone. A file's depends on the written bytes that it still holds, and making and removing things, over and over, takes no more as it goes on. The one exception keeps old handles stale: an id is retired after 2^31 uses, which costs as much as one more file or folder.
11. The list of who is over has just the folders that are over now. Its time depends only on how many of the volume's folders are over, and how deep they lie.
12. A handover takes guarantee from its giver alone. The two guarantees add up to the same before and after, and no ceiling and no other budget changes.
13. The time for a run of cuts depends on how many there are and on the written bytes that they drop, and hardly at all on what the file keeps, the unwritten room that goes, or the order of the writes.

## Other rules that a user would notice
These are the ones that neither SPEC.md nor README.md gives.
- A tenant may guarantee its projects more than it's guaranteed itself, out of room that nobody else was promised. The extra is then held for it, like the rest.
- Whatever is written or moved into a budget, or promised to a budget inside it, draws on that budget's guarantee. So does a handover inside it that raises its total, and one that lowers its total frees the room.
- A giver or a taker may itself be over its ceiling, and stays just as far over.
- A budget on the root is around every other, so the root can neither give nor take.
- If several ceilings refuse a call, the refusal names the innermost. It's `:breaks_guarantee` if that folder's files alone would fit under its ceiling, even if it's over, and otherwise `:over_ceiling`.
- Folders, names and empty files take no blocks, so nothing limits how many a tenant makes.
- Writing no bytes doesn't extend a file.
- Every budget is a boundary for hard links, even one that's inside another, or has no ceiling and no guarantee.
- A file with names in several directories of one budget counts in `used` of just one of those directories.
- A file goes with its last name, even if someone has its handle. That handle is then refused as stale.
- Only a file can replace or be replaced. Replacing another name of the same file leaves the file with one name fewer, and moving something onto its own name does nothing.
- A name is any text but "", "." and "..", without a "/". In a path, "." and ".." find nothing.
