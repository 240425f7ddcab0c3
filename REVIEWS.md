# Reviews

## 2027-01-07, at d0f5d9c (after handovers)
**No bug found.**

### What was tried
- 8,100 random histories (3.1 million calls) through an outside caller, against a new model that recounts everything at each call. They mixed handovers, downgrades, links, replacing moves, stale handles, capacities from 0 to 2^56, five block sizes and odd names (NUL, "...", Unicode, 7 to 21 bytes and 300). Every answer, refusal and shortfall matched. The model follows NOTES.md on question 1 below.
- The README's three examples, which print what they say.
- At 100,000 and at 1,000,000: handovers along a row of projects in a customer that's over, tenants that are all over by the same amount, folders filled under one name and then renamed, hard-linked snapshots, files saved by replacing, and a file written backward. The times grew roughly in step, and the longest was 7 s, for ten million saves.
- One shape is quadratic. A file with 100,000 single bytes written 1 GB apart takes 34 s to cut down 1 GB at a time, where 10,000 take 0.2 s. At 1 MB apart, 100,000 take 0.9 s. It needs a file of 100 TB, so it isn't counted as a bug.

### For the owner to decide
Each of these was seen, and follows the rules as they're written. Sizes are in blocks, on a volume of 1,000.
1. **Should a handover ever be refused for lack of room?** The ticket says that it works for a customer that's full. But in its case 3, once /bolt has written its 300, handing even 1 to /cask is refused: "the volume is 1 block short". Accepting it would promise room that isn't there. Where there is room, the customer pays for it: when a project that has filled its 70 hands them to an empty one, what /acme can write falls from 330 to 260. This is the open question in NOTES.md.
2. **Should a customer that's over be able to make new guarantees?** /acme/web holds 300 and has no budget, and /acme is downgraded to a ceiling of 100. Giving web a guarantee of 300 is then accepted, since the total doesn't rise. Now web can delete everything and write 300 anew, as often as it likes, and /acme stays over by 200. So a customer that sets its own projects' budgets can escape "room that's freed can't be used again".
3. **Should names cost anything?** A folder with a ceiling of 0 took 500 empty files with names of 1 MB each. That's 500 MB that `list` gives back, while `used` is 0. So any tenant can store data for free, or use up the memory that all of them share.
4. **Should a copy of a volume accept the original's later handles?** Copy a volume, and make /uploads/tmp in both. In the copy, write to it and move it to /bolt/secret. The original's handle, used with the copy, reads bolt's file. It takes a caller that mixes up its volumes, and README.md warns of it.
5. **Should a hard link be able to block a first budget?** If /m and /n have no budgets and share a file, `downgrade` of /m is refused as `:link_across_budgets`, and nothing says which file it is. So a customer that was never given a budget can't be capped until someone finds the link.
