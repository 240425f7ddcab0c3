# tenantfs
A simulated volume on which any directory can carry a budget: a **ceiling** that caps its subtree, a **guarantee** that holds room for it, or both. Budgets nest to any depth, so a vendor can promise each customer some storage, and customers can divide theirs among projects. It lives in memory, and only bytes that are written take any.

Add it to a project with `stet add PATH/TO/THIS/FOLDER vendor/tenantfs`, and write `may use Random` below its entry in package.stet. `Volume.new` draws one number, to tell its handles from other volumes'. To do without that grant, number your volumes yourself, with `Volume.stamped(number, capacity)`.

```stet
import vendor/tenantfs { Budget, Volume }

fn main() {
  var volume = Volume.new(1000)  // In blocks, which are 4096 bytes unless you pass block_size.
  acme = volume.make_dir(volume.root, "acme")
  bolt = volume.make_dir(volume.root, "bolt")
  volume.set_budget(acme, Budget { ceiling: 500, guarantee: 400 })

  dump = volume.create_file(bolt, "dump")
  volume.resize(dump, volume.available(bolt) * volume.block_size)  // Bolt takes all that it can.
  Console.print("{volume.used(bolt)}")  // 600
  Console.print("{volume.available(acme)}")  // 400

  volume.move(bolt, "dump", acme, "dump") catch refusal {
    Console.print("{refusal}")  // there's no room: a directory's ceiling is 100 blocks short
  }
}
```
demo/main.stet is a longer story. Build it with `stet build demo/main.stet -o tmp/demo`, and run `tmp/demo`.

## How room is counted
An unused guarantee counts as taken for everyone outside it, so a budget takes from its parent the larger of its guarantee and what it holds, including the guarantees inside it. A change is allowed if, counted that way, everything still fits under every ceiling and the volume's capacity. So moving a file *out* of a guarantee needs room, since the guarantee stays behind, while moving it between two projects of a full tenant, with no guarantees of their own, doesn't.

## Calls
These are methods of `Volume`. Budgets and totals are in blocks, and file sizes and offsets in bytes. A `Dir` or a `File` is a handle that follows its directory or file through moves. Another volume refuses it as stale, unless the two drew the same stamp, which is one chance in four billion.

**A copy of a volume has the same stamp,** so that the handles you already have work with both. Use a handle that's made after the copy only with the volume that made it, since in the other it may reach a different file or folder.

| Call | What it does |
|-|-|
| `set_budget(dir, budget)`, `clear_budget(dir)`, `budget(dir)` | Sets, removes or reads a directory's own budget. |
| `available(dir)` | The most blocks that can really be written directly in it now. |
| `used(dir)`, `reserved(dir)` | What its subtree's files take, and what's held for the subtree's unused guarantees. |
| `make_dir(dir, name)`, `create_file(dir, name)` | Makes an empty one, and returns its handle. |
| `write(file, offset, bytes)`, `append(file, bytes)`, `resize(file, size)` | Changes a file, and charges for the blocks that it gains. |
| `read(file, offset, count)`, `size_of(file)` | Reads a file. |
| `move(from, name, to, new_name)` | Moves or renames a file or a directory, with its budgets. With `:replace` as a fifth argument, a file may replace another. |
| `check_move(from, name, to, new_name)` | Fails just as `move` would, and moves nothing. |
| `link(file, dir, name)` | Adds a hard link, within the file's own budget. |
| `remove(dir, name)` | Removes a file's name, or an empty directory. |
| `open_dir(path)`, `open_file(path)`, `lookup(dir, path)`, `list(dir)`, `path_of(dir)` | Finds things by name. |

A call that can't be done fails with a `Refusal` (parts/refusal.stet). `:over_ceiling` and `:breaks_guarantee` say which directory is in the way, and by how many blocks. `:link_across_budgets` refuses a link, a move or a new budget that would leave one file with names in two budgets.

## Speed
bench/busy_day.stet plays a vendor's busy day: 20,000,000 calls scattered over 2,000 tenants and 2,000,000 files. It makes the volume in 0.6 s and the calls in about 9 s, which includes the caller's own bookkeeping and is mostly spent waiting for memory. It peaks at 1.3 GB, of which 1 GB is what the day appends to its logs. Time it with `stet build bench/busy_day.stet -o tmp/day && tmp/day`. bench/odd_shapes.stet times tiny and unusual volumes.

A check against the budgets skips from one enclosing budget to the next, and never looks at the files. These are the best times from bench/main.stet, under two nested budgets, with every file in the folder that's moved and ten to a subfolder.

| Files | `available` | `resize` | Checking the folder's move | Making that move |
|-|-|-|-|-|
| 1,000 | 7 ns | 19 ns | 50 ns | 0.5 µs |
| 1,000,000 | 7 ns | 19 ns | 47 ns | 0.4 ms |
| 10,000,000 | 7 ns | 19 ns | 47 ns | 4 ms |

Some work does visit plain directories.
- An accepted change updates the totals of each directory above it.
- A directory's move looks at the destination's parents within its own budget, to rule out a loop.
- When a plain directory moves to another budget, or gains or loses its own, the directories below it are told their new budget, which is the last column.
- When one moves within a budget, the hard links that lead out of it are counted again, once for each pair of directories.

A file takes about 65 bytes and a directory about 90, if their names have at most 19 bytes. What's written is kept in pages of 1 KB, unless it's all within a file's first 512 bytes.

## What's proved, and what's tested
**Proved,** for calls that return:
- A refused call changes nothing, so a move or a write is refused whole.
- A write or a resize is never refused for lack of room if what it adds fits in the unused guarantee of the file's nearest budget, and `available` is never less than that. Both go by the volume's stored totals and its record of which budget is nearest. That those match the real files and directories is only tested.
- Charging one budget passes up exactly the change in what it takes from its parent. Growing or shrinking within its guarantee asks for no room, and gives none away. Carrying that along the whole chain is only tested.

**Checked on every change:** no budget's stored total, with the guarantees inside it, is over its ceiling, and the volume's isn't over its capacity. A bug that broke this would panic. Indexes and sums are checked as the code runs too.

**Only tested:**
- The totals, that `available` is exact, and which writes, moves, budgets and links are refused. Random histories are compared with a slow model that keeps no totals, down to which folder a refusal names and by how many blocks.
- That tuning changed no answer. Random histories are compared call by call with the plain version in tests/plain, and the busy day's answers with a digest of what that version gave.
- That every budget reaches its guarantee and stays under its ceiling when all the folders write until they can't.
- That the budget checks read only the enclosing budgets, once they know how many blocks are to be moved, by running them on a tree whose other parts have been wiped.
- That a public check takes about as long among thousands of files, links, budgets and deep folders as in a bare volume (test/check_cost.stet).
- File contents, names and handles, and volumes with a million files, budgets nested 200,000 deep, or 200,000 names for one file.
