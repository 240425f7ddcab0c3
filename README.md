# tenantfs
A simulated volume on which any directory can carry a budget: a **ceiling** that caps its subtree, a **guarantee** that holds room for it, or both. Budgets nest to any depth, so a vendor can promise each customer some storage, and customers can divide theirs among projects. It lives in memory, and only bytes that are written take any.

Add it to a project with `stet add PATH/TO/THIS/FOLDER vendor/tenantfs`, and write `may use Random` below its entry in package.stet. `Volume.new` draws one number, to tell its handles from other volumes'. To do without that grant, number your volumes yourself, with `Volume.stamped(number, capacity)`.

```stet
import vendor/tenantfs { Budget, Volume }

fn main() {
  var volume = Volume.new(1000)  // In blocks, which are 4096 bytes unless you pass block_size.
  acme = volume.make_dir(volume.root, "acme")
  bolt = volume.make_dir(volume.root, "bolt")
  volume.set_budget(acme, Budget { ceiling: 500, guarantee: 400 })

  dump = volume.create_file(bolt, "dump")
  volume.resize(dump, volume.available(bolt) * volume.block_size)  // Bolt takes all that it can.
  Console.print("{volume.used(bolt)}")  // 600
  Console.print("{volume.available(acme)}")  // 400

  volume.move(bolt, "dump", acme, "dump") catch refusal {
    Console.print("{refusal}")  // there's no room: a directory's ceiling is 100 blocks short
  }
}
```
demo/main.stet is a longer story. Build it with `stet build demo/main.stet -o tmp/demo`, and run `tmp/demo`.

## How room is counted
An unused guarantee counts as taken for everyone outside it, so a budget takes from its parent the larger of its guarantee and what it holds, including the guarantees inside it. A change is allowed if, counted that way, everything still fits under every ceiling and the volume's capacity, apart from what a downgrade left over. So moving a file *out* of a guarantee needs room, since the guarantee stays behind, while moving it between two projects of a full tenant, with no guarantees of their own, doesn't.

## Downgrades
A folder's *total* is its files' blocks plus the unused guarantees inside it. `set_budget` refuses a ceiling below that, and `downgrade` accepts one. The folder is then *over* by the difference. It loses nothing, and can only come down.

```stet
import vendor/tenantfs { Budget, Volume }

fn main() {
  var volume = Volume.new(1000, block_size: 1)
  acme = volume.make_dir(volume.root, "acme")
  photos = volume.create_file(acme, "photos")
  volume.resize(photos, 300)

  volume.downgrade(acme, Budget { ceiling: 100 })
  volume.resize(photos, 250)
  for over in volume.overages(volume.root) {
    Console.print("{volume.path_of(over.dir)} is over by {over.blocks}")  // /acme is over by 150
  }

  volume.resize(photos, 251) catch refusal {
    Console.print("{refusal}")  // there's no room: a directory's ceiling is 151 blocks short
  }

  volume.resize(photos, 90)
  Console.print("{volume.overage(acme)} over, {volume.available(acme)} free")  // 0 over, 10 free
}
```
- A ceiling refuses a call just when the call would leave its folder over, and by more than before. A move is judged by its net effect, counting any file that it replaces. So room that's freed can't be used again until the total is down to the ceiling, and then it's an ordinary folder.
- Guarantees inside it stand, since writing one doesn't raise the total.
- A project inside it may be guaranteed what it already holds, and may then delete and refill that much. The folder stays over, and stays on the list of who is over, until that guarantee is lowered.
- The budgets above it are charged for its whole total, and it moves only where there's room for all of that.
- A refusal's shortfall includes what the folder was already over by. Folders that are over may be inside one another, and each is judged by itself.

## Handovers
`hand_over` shifts blocks of guarantee from one folder, the *giver*, to another, the *taker*, in one step. No ceiling changes, no file moves, and a giver that's left with no guarantee keeps its budget.

```stet
import vendor/tenantfs { Budget, Volume }

fn main() {
  var volume = Volume.new(1000, block_size: 1)
  acme = volume.make_dir(volume.root, "acme")
  (web, api) = (volume.make_dir(acme, "web"), volume.make_dir(acme, "api"))
  volume.set_budget(web, Budget { guarantee: 70 })
  volume.set_budget(api, Budget { guarantee: 10 })
  volume.resize(volume.create_file(web, "site"), 20)
  volume.downgrade(acme, Budget { ceiling: 50 })  // It's over by 30.

  volume.hand_over(web, api, 50)
  Console.print("{volume.available(web)} and {volume.available(api)}")  // 0 and 60

  // Web has filled the 20 that it has left.
  volume.hand_over(web, api, 1) catch refusal {
    Console.print("{refusal}")  // a guarantee couldn't be kept: a directory's ceiling is 31 blocks short
  }
}
```
It's refused for the first of these that applies. Handing over 0 blocks gets the same checks, and changes nothing.
1. `:stale_handle`, if either handle is stale.
2. `:not_peers`, unless they're different folders, each with a budget of its own, and the nearest budget around them is the same one, or neither has any. They needn't have the same parent.
3. `:more_than_guaranteed`, if the blocks are more than the giver's guarantee.
4. `:guarantee_over_ceiling`, if the taker's guarantee would be more than its ceiling.
5. `:breaks_guarantee` or `:over_ceiling`, if it would raise the total around them, and there's no room for that.

Handing over *unused* guarantee never raises that total, so it works in a customer that's full or over, and on a volume that's all promised. But blocks that the giver has filled, or promised to the budgets inside it, stay taken when their guarantee goes. Handing those over needs room, unless the taker already holds as much beyond its own guarantee.

## Calls
These are methods of `Volume`. Budgets and totals are in blocks, and file sizes and offsets in bytes. A `Dir` or a `File` is a handle that follows its directory or file through moves. Another volume refuses it as stale, unless the two drew the same stamp, which is one chance in four billion.

**A copy of a volume has the same stamp,** so that the handles you already have work with both. Use a handle that's made after the copy only with the volume that made it. The other refuses it as stale, unless that too has made something under the same name in the same folder. Then the handle may reach that, wherever it has been moved since. The two are told apart by a 32-bit hash, which catches mistakes, but not names that were chosen to collide.

| Call | What it does |
|-|-|
| `set_budget(dir, budget)`, `clear_budget(dir)`, `budget(dir)` | Sets, removes or reads a directory's own budget. |
| `downgrade(dir, budget)` | Sets a budget even if the directory's total is over its ceiling. Every other refusal still applies. |
| `hand_over(giver, taker, blocks)` | Lowers one directory's guarantee and raises another's by as much, in one step. |
| `overage(dir)` | By how many blocks it's over its own ceiling, which is 0 if it's within it or has none. |
| `overages(dir)` | The directories at or below it that are over, each as an `Overage { dir, blocks }`. The furthest over comes first, and ties are in the byte order of their paths. |
| `available(dir)` | The most blocks that can really be written directly in it now. |
| `used(dir)`, `reserved(dir)` | What its subtree's files take, and what's held for the subtree's unused guarantees. |
| `make_dir(dir, name)`, `create_file(dir, name)` | Makes an empty one, and returns its handle. |
| `write(file, offset, bytes)`, `append(file, bytes)`, `resize(file, size)` | Changes a file, and charges for the blocks that it gains. |
| `read(file, offset, count)`, `size_of(file)` | Reads a file. One read returns at most `max_read_size` bytes, which is 2^30, so read a larger file in pieces. |
| `move(from, name, to, new_name)` | Moves or renames a file or a directory, with its budgets. With `:replace` as a fifth argument, a file may replace another. |
| `check_move(from, name, to, new_name)` | Fails just as `move` would, and moves nothing. |
| `link(file, dir, name)` | Adds a hard link, within the file's own budget. |
| `remove(dir, name)` | Removes a file's name, or an empty directory. |
| `open_dir(path)`, `open_file(path)`, `lookup(dir, path)`, `list(dir)`, `path_of(dir)` | Finds things by name. |

A call that can't be done fails with a `Refusal` (parts/refusal.stet). `:over_ceiling` and `:breaks_guarantee` say which directory is in the way, and by how many blocks. `:link_across_budgets` refuses a link, a move or a new budget that would leave one file with names in two budgets. So a hard link that leads out of a folder blocks its first budget or downgrade, and the refusal doesn't name the file. `:read_too_large` refuses a read that would return more than `max_read_size` bytes, and a read is never cut short to fit. A huge `count` is fine on a small file, or near the end of a large one.

## Speed
bench/busy_day.stet plays a vendor's busy day: 20,000,000 calls scattered over 2,000 tenants and 2,000,000 files. When it was tuned, it made the volume in 0.6 s and the calls in about 9 s, which includes the caller's own bookkeeping and is mostly spent waiting for memory. The calls have since become about 8% slower, mainly to keep checks out of plain folders and to stamp the handles. It peaks at 1.3 GB, of which 1 GB is what the day appends to its logs. Time it with `stet build bench/busy_day.stet -o tmp/day && tmp/day`. bench/odd_shapes.stet times tiny and unusual volumes.

A check against the budgets skips from one enclosing budget to the next, and never looks at the files. These are the best times from bench/main.stet, under two nested budgets, with every file in the folder that's moved and ten to a subfolder.

| Files | `available` | `resize` | Checking the folder's move | Making that move |
|-|-|-|-|-|
| 1,000 | 7 ns | 19 ns | 50 ns | 0.5 µs |
| 1,000,000 | 7 ns | 19 ns | 47 ns | 0.4 ms |
| 10,000,000 | 7 ns | 19 ns | 47 ns | 4 ms |

Some work does visit plain directories.
- An accepted change updates the totals of each directory above it.
- A directory's move looks at the destination's parents within its own budget, to rule out a loop.
- When a plain directory moves to another budget, or gains or loses its own, the directories below it are told their new budget, which is the last column.
- `overages` visits the volume's directories that are over, and those above them, and no others. With three over it takes under 1 µs, however many tenants there are.
- A hard link that's made, moved or removed visits the directories above its ends, within their budget.
- When a directory with hard links that lead out of it moves, they're counted again. That visits its subdirectories on the way to those links, and the directories above their other ends, once each.

The time for a run of cuts depends on how many there are and on the written bytes that they drop, and hardly at all on what the file keeps, the unwritten room that goes, or the order of the writes. So it's cheap to hold room by `resize` and trim it afterward.

A file takes about 70 bytes and a directory about 90, if their names have at most 19 bytes. What's written is kept in pages of 1 KB, unless it's all within a file's first 512 bytes. A cut frees the memory of the bytes that it drops, apart from some spare room in the index of the pages that stay. A removed file's pages are freed, and the memory for its record and its name goes to the next one that's made, as a directory's does.

## What's proved, and what's tested
**Proved,** for calls that return. A file's *home* is the directory that it's charged to, and a budget's *unused guarantee* is what's neither written in it nor promised to the budgets inside it.
- **The totals match the files.** After any call, each directory's `used` is the blocks of the files whose home it is, plus its subdirectories' `used`, and guarantees add up in the same way. The directories always form a tree, and each knows its nearest budget. So each block is charged once, along one chain.
- **Nothing but its own downgrade puts a folder over its ceiling,** or further over. This relies in part on what's "checked on every change", below.
- **The list of who is over** has just the folders at or below the one that's asked about whose totals are over their ceilings now. Each is there once, with how far over it is, and the furthest over comes first. `overage` gives the same number, or 0.
- **Nobody else shrinks my unused guarantee.** It shrinks only by a write, a move or a change of budget that lands in my folder or below it, or when my folder is removed. So a downgrade above it or beside it leaves it whole. A handover shrinks it in just two cases: I'm the giver, and lose no more than is handed over, or the taker is below me, and gets more than the giver had unused.
- **It's there when I want it.** `available` is never negative, or less than the nearest budget's unused guarantee, and a write or a resize that fits in it is never refused for lack of room.
- **Budgets stay as they were set.** No call changes a ceiling or a guarantee but those that it's asked to set, downgrade, hand over, clear or remove.
- **`available` is exact.** A new file there can have any size that takes at most that many blocks, and none that takes more. A write, an append or a resize is refused for lack of room just when some budget, with its guarantees, would be over its ceiling by more than before, or the volume over its capacity.
- **A move** needs something that exists, and a new name that's free, its own, or a file's that it may replace. Such a move to another name is refused in just three cases: it would put a folder inside itself, it would leave a hard link behind in another budget, or there's no room for it, in the same sense as for a write. `check_move` refuses the same moves. After an accepted move, a folder has its new parent, and a file with one name has its new home.
- **A link** under a free name is made just when it has the same nearest budget as the file's home, and changes no total.
- **A new budget** is accepted just when its guarantee and what the folder holds are within its ceiling, there's room for the guarantee, and no hard link leads out of the folder. **A downgrade** is accepted on the same terms, except that what the folder holds needn't be within the ceiling.
- **A handover** is accepted just when it passes the first four checks under Handovers, and the budgets around the two have room for its net effect. One that passes those four is always accepted if the giver has that much unused. The giver's guarantee then falls by just that many blocks, and the taker's rises by as many, so they add up to the same. Both keep their budgets and their ceilings, and no other budget changes.
- **Removing** a file's only name frees its blocks, if the call is accepted.
- **A read** of a file that exists is refused just when it would return more than 2^30 bytes. Any other returns `count` bytes, or as many as there are before the file ends, and they're the ones that the file has there.
- **Bytes that were cut off never come back,** at any offset. A resize keeps a file's bytes up to the smaller of its two sizes, and the rest are zeros. A write or an append puts its bytes in place and keeps the file's others. It makes the file just long enough, and any gap is zeros.
- A refused call changes nothing, so a move, a write or a handover is refused whole.

**Where the proofs stop.** These are only tested:
- Whether a handle is stale, what a name refers to and whether it's free.
- That a file's home is a directory that names it, and that a folder is counted under the one that it was made in, until it's moved. So it's proved that a block is charged along one chain of budgets, but only tested that this is the chain along its path.
- That making or removing a file or a folder is accepted when it should be, as when a folder that's over deletes its files.
- Whether a file has several names, and whether a hard link leads out of a folder. So that no file ever has names in two budgets is only tested, though the refusals that go by those records are proved.
- That a file keeps its size and its bytes through moves, links, changes of budget and calls on other files. So it isn't proved that a downgrade loses nothing, and after a downgrade or a handover, the tests compare just the files' sizes.
- That a replaced file's blocks are freed, and that a removed folder is gone, with its guarantee, and takes nothing from the guarantees above it. The totals are proved to match whatever is there.
- That no call panics or runs forever, such as an accepted move on its way through the budgets.

The claims are on the public calls and on `Volume`, and proved.stet has the one about `available` and a new file. The terms that they use are in core/tree/terms.stet, in core's layout, loads, totals and extents, and at the ends of its inodes, contents and pages. None of them is compiled.

**Checked on every change:** the volume's total isn't over its capacity. A new budget's guarantee fits under the ceilings around it as it's charged. What a move takes or replaces is charged to the budget that its name is in. A file with several names keeps its budget when its home changes. A bug that broke any of these would panic. Indexes, sums and that an id is in use are checked as the code runs too.

**Checked by the compiler:** nothing but `Volume.new` uses Random.

**Only tested,** besides those:
- Which refusal a call gets, which folder it names, and by how many blocks. Random histories, with and without downgrades and handovers, and with up to 45 folders or up to 2^56 blocks, are compared with a slow model that keeps no totals.
- That handing over 0 blocks changes nothing. Only that it leaves the budgets as they were is proved.
- That ties in the list of who is over are in the byte order of their paths, and that the list takes as long among 2,000 tenants as among three, even after all of them have been over (test/list_cost.stet).
- That a check visits only the enclosing budgets. The public checks give the same answers on a volume whose other folders and budgets have been wiped, and take about as long among thousands of files, links, budgets and deep folders as in a bare volume (test/check_cost.stet).
- That tuning changed no answer. Random histories are compared call by call with the plain version in tests/plain, which has no downgrades or handovers, and the busy day's answers with a digest of what that version gave.
- That every budget reaches its guarantee and stays under its ceiling, or gets no further over, when all the folders write until they can't.
- That a cut's time depends on little but the written bytes that it drops. Cuts on drawn files are timed against plain ones (test/cut_cost.stet), and test/cuts.stet trims a log of 1 GB 250,000 times.
- That a file which is cut short or removed gives back its pages' memory (test/memory.stet). After random writes and cuts, a file takes at most three times what it would if just the bytes that are left had been written, not counting spare room (tests/memory.tests). A million far-off bytes, each written and cut off, run within 256 KB (test/cuts.stet).
- That making and removing things takes no more memory as it goes on. Millions of temporary files, links and folders, and random calls that are then undone, each run within 256 KB (test/churn.stet).
- That writes, cuts and reads don't panic at offsets of any size up to 2^56, where they're also compared with a map of single bytes (tests/offsets.tests). test/large.stet makes the largest read.
- Names and handles, including that every call refuses another volume's, or one that a copy made under another name or in another folder.
- Volumes with a million files, budgets nested 200,000 deep, handovers 400,000 folders down, 400,000 folders that are over, 200,000 names for one file, or 150,000 links out of a folder that moves as many levels down, each within a time limit. On a volume that's wide, deep and linked at once, each of 600 calls has its own limit (test/call_cost.stet).
