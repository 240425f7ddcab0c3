# Reviews

## 2027-01-07, at d0f5d9c (after handovers)
**No bug found.**

### What was tried
- 8,100 random histories (3.1 million calls) through an outside caller, against a new model that recounts everything at each call. They mixed handovers, downgrades, links, replacing moves, stale handles, capacities from 0 to 2^56, five block sizes and odd names (NUL, "...", Unicode, 7 to 21 bytes and 300). Every answer, refusal and shortfall matched. The model follows NOTES.md on question 1 below.
- The README's three examples, which print what they say.
- At 100,000 and at 1,000,000: handovers along a row of projects in a customer that's over, tenants that are all over by the same amount, folders filled under one name and then renamed, hard-linked snapshots, files saved by replacing, and a file written backward. The times grew roughly in step, and the longest was 7 s, for ten million saves.
- One shape is quadratic. A file with 100,000 single bytes written 1 GB apart takes 34 s to cut down 1 GB at a time, where 10,000 take 0.2 s. At 1 MB apart, 100,000 take 0.9 s. It needs a file of 100 TB, so it isn't counted as a bug.

### For the owner to decide
Each of these was seen, and follows the rules as they're written. Sizes are in blocks, on a volume of 1,000.
1. **Should a handover ever be refused for lack of room?** The ticket says that it works for a customer that's full. But in its case 3, once /bolt has written its 300, handing even 1 to /cask is refused: "the volume is 1 block short". Accepting it would promise room that isn't there. Where there is room, the customer pays for it: when a project that has filled its 70 hands them to an empty one, what /acme can write falls from 330 to 260. This is the open question in NOTES.md.
2. **Should a customer that's over be able to make new guarantees?** /acme/web holds 300 and has no budget, and /acme is downgraded to a ceiling of 100. Giving web a guarantee of 300 is then accepted, since the total doesn't rise. Now web can delete everything and write 300 anew, as often as it likes, and /acme stays over by 200. So a customer that sets its own projects' budgets can escape "room that's freed can't be used again".
3. **Should names cost anything?** A folder with a ceiling of 0 took 500 empty files with names of 1 MB each. That's 500 MB that `list` gives back, while `used` is 0. So any tenant can store data for free, or use up the memory that all of them share.
4. **Should a copy of a volume accept the original's later handles?** Copy a volume, and make /uploads/tmp in both. In the copy, write to it and move it to /bolt/secret. The original's handle, used with the copy, reads bolt's file. It takes a caller that mixes up its volumes, and README.md warns of it.
5. **Should a hard link be able to block a first budget?** If /m and /n have no budgets and share a file, `downgrade` of /m is refused as `:link_across_budgets`, and nothing says which file it is. So a customer that was never given a budget can't be capped until someone finds the link.

## 2027-01-07, at 217baee (a second look)
**One bug, of speed.** No wrong answer, lost data or panic was found. The five questions above are still open.

### Bug: trimming room that was never written takes minutes, if the file's header was written late
A writer holds 64 MiB of room by `resize`, adds a 4 KB record, and trims the file to its real size. It does so 250,000 times, and ends with a file of 1 GB.
```stet
import vendor/tenantfs { Volume }

fn main() {
  var volume = Volume.stamped(1, 1 << 20)
  log = volume.create_file(volume.root, "log")
  record = List.filled(4096, u8(7))
  volume.write(log, 4096, record)  // The first record,
  volume.write(log, 0, record)  // and then the header.
  for _ in 0..250_000 {
    end = volume.size_of(log)
    volume.resize(log, end + (64 << 20))
    volume.write(log, end, record)
    volume.resize(log, end + 4096)
  }
}
```
- **The right answer** is under a second. With the first two writes swapped, the same loop makes the same file in 0.3 s, and no trim drops a byte that was written.
- **The program** took 151 s, with the right bytes and the right `used`. Holding 1 GiB in place of 64 MiB, 10,000 rounds took 0.3 s and 20,000 took 1.1 s, so there it's quadratic.

The last review's slow shape is like this one, but needed a file of 100 TB. This one counts because its sizes are ordinary, and `resize` is how a writer holds room for one file.

### What was tried
- What README.md says is only tested, in 600 random histories of 4,000 steps through an outside caller, with up to 60 folders and many hard links. Every 25 steps, all the paths, lists, stale handles, totals and overages were checked against a recount by path, and so were **every file's bytes**. Each plain folder was also offered a budget, in a copy, which was refused just when a link led out. The histories had 22,866 moves of a folder with such a link, 3,187 downgrades that left a folder over, and 52,685 handovers. All matched.
- An id used until it's retired: a file, and then a folder, made and removed more than 2^31 times under one name. The first handle never came back, and memory didn't grow.
- 80,000 names chosen to fall in one bucket, through 3 million steps of finding, removing and replacing. All were right, in 3.6 s against 2.4 s for ordinary names. 117 pairs of tenants whose hashes collide, with the same names inside, never saw each other's files.
- A store of a million files, each linked into a folder of its own, and those folders moved and removed (6 s). A file of 2 GB, written in order or shuffled, and cut down 4 KB at a time (under 2 s). The list of who is over, after a million had been over (under 1 µs).
- The demo and the three benchmarks. The memory for a file, a folder and the busy day is about what README.md says, and the times are within about twice its figures.

### For the owner to decide
Both were seen, and neither is counted as a bug.

6. **Should one customer's list of who is over cost as much as the whole volume's?** Rule 11 allows it. So asking `overages` of each customer in turn is quadratic: 0.14 s with 2,000 customers over, and 15 s with 20,000. Asking once at the root avoids it.
7. **Should a file take memory for bytes that were cut off?** README.md says that only written bytes take any. Write one byte at 0. Then, 100,000 times, write one byte 128 KB past the end, and cut just that byte off. The file holds one written byte, and the program peaks at 98 MB. But that's under 1% of the 13 GB that the file is charged for, so a ceiling bounds it.
