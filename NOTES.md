# Notes

## Rules that must always hold
1. Nothing but a downgrade of a folder puts it over its ceiling, or further over, and the volume is never over its capacity.
2. My unused guarantee is there when I want it, whatever anyone else writes, moves or is promised, and even if another tenant, or a folder above mine, is downgraded. A handover takes guarantee from its giver alone.
3. What a folder is told that it can still write is exact: that much fits, and one more block doesn't. It's never negative.
4. A move that would break a promise, or leave a folder over its ceiling by more than before, is refused, and whatever is refused changes nothing.
5. Each block is charged once, along one chain of budgets. No file ever has names in two budgets.
6. A check visits only the enclosing budgets, however many files there are.
7. A handle never reads or changes a volume with another stamp. Nor, unless their hashes collide, does it reach anything that was made under another name or in another folder.
8. No read returns more than 2^30 bytes, and any other read of a file that exists returns just what's there.
9. Bytes that were cut off read as zeros if the file grows again.
10. Making and removing things, over and over, takes no more memory as it goes on. The one exception keeps old handles stale: an id is retired after 2^31 uses, which costs as much as one more file or folder.
11. The list of who is over has just the folders that are over now. Its time depends only on how many of the volume's folders are over, and how deep they lie.
12. A handover happens whole or not at all. The two guarantees add up to the same before and after, and no ceiling and no other budget changes.
13. The time for a run of cuts depends on how many there are and on the written bytes that they drop, and hardly at all on what the file keeps, the unwritten room that goes, or the order of the writes.
14. A file's memory depends on the written bytes that it still holds, and doesn't grow with what was written and cut off before.

## Other rules that a user would notice
- A tenant may guarantee its projects more than it's guaranteed itself, out of room that nobody else was promised. The extra is then held for it, like the rest.
- `set_budget` refuses a ceiling below what a folder holds or has promised, even if the folder is already over and the new ceiling is higher.
- A downgrade to a ceiling that the folder fits under, or to no ceiling, just sets that budget.
- A refusal at a folder that's over is `:breaks_guarantee` if its files alone would fit under the ceiling, and otherwise `:over_ceiling`.
- Ties in the list of who is over go by the bytes of the whole path, so /a-b comes between /a and /a/b.
- A handover is judged by its net effect on the budgets around the two. If it raises their totals, that draws on their guarantees, as any promise inside them does. If it lowers them, the room is freed.
- A handover of guarantee that's in use is accepted where there's room, and refused where there's none, as `:breaks_guarantee` or `:over_ceiling`.
- A giver or a taker may itself be over its ceiling, and stays just as far over.
- A budget on the root is around every other, so the root can neither give nor take.
- Folders, names and empty files take no blocks, so nothing limits how many a tenant makes.
- A budget inside another is a boundary for hard links. All of a file's names have the same nearest budget.
- Despite rule 6, a folder's move may look at the plain folders above its destination, to rule out a loop.
- `Volume.new` may use Random. Nothing else may, so `Volume.stamped` needs no grant.
- A volume may be copied, with the limit on handles that README.md gives.
- A file is charged for every block up to its size, even where nothing was written. So overwriting is never refused for lack of room.
- Writing no bytes doesn't extend a file.
- Whatever is written or moved into a budget, or promised to a budget inside it, draws on that budget's guarantee.
- A budget with no ceiling and no guarantee is still a boundary for hard links.
- A file with names in several directories of one budget counts in `used` of just one of those directories.
- A file goes with its last name, even if someone has its handle. That handle is then refused as stale.
- Only a file can replace or be replaced. Replacing another name of the same file leaves the file with one name fewer, and moving something onto its own name does nothing.
- A name is any text but "", "." and "..", without a "/". In a path, "." and ".." find nothing.
- If several ceilings refuse a call, the refusal names the innermost. A folder that's over isn't named for a call that leaves it no further over.
