# tenantfs
tenantfs is a simulated volume for a vendor that promises each customer some storage, which customers then divide among their projects. Any folder can carry a *budget*, with a *ceiling* that caps its subtree, a *guarantee* that holds room for it, or both. Budgets nest to any depth. The volume tells each folder how much it can really still write, and refuses whatever would break a ceiling or a guarantee. It lives in memory, and only bytes that are written take any.

## Getting started
Add it to a project with `stet add PATH/TO/THIS/FOLDER vendor/tenantfs`, and write `may use Random` below its entry in package.stet. In this program, Bolt takes all the room that it can, and Acme still has what it was promised.

```stet
import vendor/tenantfs { Budget, Volume }

fn main() {
  var volume = Volume.new(1000)  // In blocks, which are 4096 bytes unless you pass block_size.
  acme = volume.make_dir(volume.root, "acme")
  bolt = volume.make_dir(volume.root, "bolt")
  volume.set_budget(acme, Budget { ceiling: 500, guarantee: 400 })

  dump = volume.create_file(bolt, "dump")
  volume.resize(dump, volume.available(bolt) * volume.block_size)
  Console.print("{volume.used(bolt)}")  // 600
  Console.print("{volume.available(acme)}")  // 400

  volume.move(bolt, "dump", acme, "dump") catch refusal {
    Console.print("{refusal}")  // there's no room: a directory's ceiling is 100 blocks short
  }
}
```
demo/main.stet is a longer story, which `stet run demo/main.stet` runs.

## Calls
These are methods of `Volume`. Budgets and totals are in blocks, and file sizes and offsets are in bytes.

| Call | What it does |
|-|-|
| `make_dir(dir, name)`, `create_file(dir, name)` | Makes an empty one, and returns its handle. |
| `open_dir(path)`, `open_file(path)`, `lookup(dir, path)`, `list(dir)`, `path_of(dir)` | Finds things by name. |
| `write(file, offset, bytes)`, `append(file, bytes)`, `resize(file, size)` | Changes a file, and charges for the blocks that it gains. |
| `read(file, offset, count)`, `size_of(file)` | Reads a file. |
| `move(from, name, to, new_name)` | Moves or renames a file, or a folder with its budgets, but never into itself. The new name must be free, though with `:replace` as a fifth argument, a file may replace another. |
| `check_move(from, name, to, new_name)` | Fails just as `move` would, and moves nothing. |
| `link(file, dir, name)` | Adds a hard link, within the file's own budget. |
| `remove(dir, name)` | Removes a file's name, or an empty folder. |
| `set_budget(dir, budget)`, `clear_budget(dir)`, `budget(dir)` | Sets, removes or reads a folder's own budget. Its guarantee must be within its ceiling, and needs room. |
| `available(dir)` | Returns the most blocks that can be written directly in a folder now. |
| `used(dir)`, `reserved(dir)` | Returns what a subtree's files take, or what's held for its unused guarantees. |
| `downgrade(dir, budget)` | Sets a budget even if the folder is left over its ceiling. Every other refusal still applies. |
| `overage(dir)` | Returns how far a folder is over its own ceiling, or else 0. |
| `overages(dir)` | Lists the folders at or below one that are over, each as an `Overage { dir, blocks }`. The furthest over comes first, and ties are in the byte order of their paths. |
| `hand_over(giver, taker, blocks)` | Shifts guarantee from one folder to another, in one step. |

A call that can't be done changes nothing, and fails with a `Refusal` (parts/refusal.stet). `:over_ceiling` and `:breaks_guarantee` say which folder is in the way, and by how many blocks.

## How room is counted
A file is charged for every block up to its size, even where nothing was written, so overwriting never needs room. A budget's *unused guarantee* is the part that's neither written in it nor promised to the budgets inside it, and counts as taken for everyone outside. So a folder's *total* is its files' blocks plus the unused guarantees inside it, and a budget takes from its parent the larger of its guarantee and its total.

A change is allowed if everything then fits under every ceiling and the volume's capacity, apart from what a downgrade left over. A move is judged by its net effect, counting any file that it replaces. Moving a file out of a guarantee needs room, since the guarantee stays behind. Moving it between two projects of a full customer doesn't, if they have no guarantees of their own.

## Downgrades and handovers
`set_budget` always refuses a ceiling below the folder's total, and `downgrade` accepts one. The folder is then *over* by the difference. It loses nothing, and can only come down.

```stet
import vendor/tenantfs { Budget, Volume }

fn main() {
  var volume = Volume.new(1000, block_size: 1)
  acme = volume.make_dir(volume.root, "acme")
  (web, api) = (volume.make_dir(acme, "web"), volume.make_dir(acme, "api"))
  volume.set_budget(web, Budget { guarantee: 70 })
  volume.set_budget(api, Budget { guarantee: 10 })
  volume.resize(volume.create_file(web, "site"), 20)

  volume.downgrade(acme, Budget { ceiling: 50 })
  for over in volume.overages(volume.root) {
    Console.print("{volume.path_of(over.dir)} is over by {over.blocks}")  // /acme is over by 30
  }

  volume.hand_over(web, api, 50)
  Console.print("{volume.available(web)} and {volume.available(api)}")  // 0 and 60
}
```
- A ceiling refuses a call just when the call would leave its folder over, and by more than before. So room that's freed can't be used again until the total is down to the ceiling. A refusal's shortfall includes what the folder was already over by.
- Guarantees inside a folder that's over still stand. A project there may even be guaranteed what it already holds, and then delete and refill that much, which keeps the folder over until that guarantee is lowered.
- The budgets above it are charged for its whole total, and it moves only where there's room for all of that. Folders that are over may be inside one another, and each is judged by itself.

A handover changes no ceiling and moves no file, and a giver that's left with no guarantee keeps its budget. It's refused for the first of these reasons that applies. Handing over 0 blocks gets the same checks, and changes nothing.
1. It's `:stale_handle` if either handle is stale.
2. It's `:not_peers` unless they're different folders, each has a budget of its own, and the nearest budget around them is the same one, or neither has any. They needn't have the same parent.
3. It's `:more_than_guaranteed` if the blocks are more than the giver's guarantee.
4. It's `:guarantee_over_ceiling` if the taker's guarantee would be more than its ceiling.
5. It's `:breaks_guarantee` or `:over_ceiling` if it would raise the total around them, and there's no room for that.

Handing over unused guarantee never needs room, so it works in a customer that's full or over. But blocks that the giver has filled, or promised onward, stay taken when their guarantee goes. Handing those over needs room, unless the taker already holds as much beyond its own guarantee.

## Limits
- **Hard links stay in one budget.** A link, a move or a new budget that would leave a file with names in two is refused as `:link_across_budgets`. So a link that leads out of a folder blocks its first budget or downgrade, and the refusal doesn't name the file.
- **One read returns at most 2^30 bytes,** which is `max_read_size`. One that would return more is refused as `:read_too_large`, and never cut short, so read a larger file in pieces. A huge `count` is fine if the file ends first. A file can have up to 2^56 bytes.
- **A handle belongs to its volume.** A `Dir` or a `File` follows its folder or file through moves. Another volume refuses it as stale, unless the two drew the same random stamp, which is one chance in four billion. To do without the grant for Random, number your volumes yourself with `Volume.stamped(number, capacity)`.
- **A copy of a volume has the same stamp,** so the handles that you already have work with both. Use a later handle only with the volume that made it. The other refuses it, unless it has made something under the same name in the same folder, which the handle may then reach, even after a move. A 32-bit hash tells them apart, so it catches mistakes, but not names that were chosen to collide.

NOTES.md has the smaller rules, such as what a name may be.

## Speed
A check skips from one enclosing budget to the next, and never looks at the files. These are the best times from bench/main.stet, under two nested budgets, with every file in the folder that's moved and ten to a subfolder.

| Files | `available` | `resize` | Checking the folder's move | Making that move |
|-|-|-|-|-|
| 1,000 | 5 ns | 15 ns | 31 ns | 0.3 µs |
| 1,000,000 | 5 ns | 15 ns | 30 ns | 0.2 ms |
| 10,000,000 | 5 ns | 15 ns | 30 ns | 3 ms |

bench/busy_day.stet makes 20,000,000 calls over 2,000 tenants and 2,000,000 files in about 15 s, counting the caller's own bookkeeping. It peaks at 1.3 GB, of which 1 GB is what it appends to logs. Run it with `stet build bench/busy_day.stet -o tmp/day && tmp/day`.

Some work does visit folders that have no budget.
- An accepted change updates each folder above it, and a folder's move looks above its destination to rule out a loop.
- When such a folder moves to another budget, or a folder gains or loses its own, the folders below are told their new budget. That's the table's last column.
- Changing a hard link visits the folders above its ends. Moving a folder that links lead out of visits those on the way to the links and above their other ends, once each.
- `overages` visits all the volume's folders that are over, and those above them. With three over it takes under 1 µs, however many tenants there are.

Cutting a file short takes time for the written bytes that go, and hardly any for the rest, so it's cheap to hold room by `resize` and trim it afterward. A cut or a removal frees those bytes' memory. A file takes about 70 bytes and a folder about 90, if their names have at most 19 bytes. What's written is kept in pages of 1 KB, unless it's all within a file's first 512 bytes.

## What's proved, and what's only tested
**These are proved,** for every call that returns. The claims are on `Volume` and its public calls, and in proved.stet.
- Each folder's totals match the files that are charged to it and the guarantees inside it. The folders form a tree, so each block is charged once, along one chain.
- Nothing but its own downgrade puts a folder over its ceiling, or further over. `overage` and `overages` report just the folders that are over, by how much, and with the furthest over first.
- An unused guarantee shrinks only by a write, a move or a change of budget that lands in its own folder or below, or when that folder is removed. A handover takes no more than its blocks from the giver. It draws on the guarantees above the taker only if the giver had less than that unused.
- `available` is exact, and is never negative or less than the nearest budget's unused guarantee. A write or a resize that fits in it is never refused for lack of room.
- A write, a resize, a move, a new budget, a downgrade or a handover is accepted just when the rules above allow it, going by the volume's records of handles, names and links. So is a link, given good handles and a free name. `check_move` agrees with `move`, and a refused call changes nothing.
- No call changes a budget that it wasn't asked to, and a handover shifts exactly its blocks. A moved folder has its new parent, and a link changes no total. A file with one name is charged to where it's moved, and frees its blocks when it's removed.
- A read returns just what the file has there, up to the limit above. A write or a resize keeps the file's other bytes, and gaps and bytes that were cut off read as zeros.

A few facts that those proofs rely on are checked as the code runs, so a bug there would panic. The main ones are that the volume is within its capacity, that a new budget still fits as it's charged, and that a move or a linked file is charged to the budget that its name is in. The compiler checks that nothing but `Volume.new` uses Random.

**These are only tested,** mostly by random histories that are compared with a slow model and with the plain version in tests/plain, and by the scripts in test/.
- The records of handles, names and links are right. That covers whether a handle is stale, that a file or a folder is charged along its own path, and that no file has names in two budgets.
- Making or removing something is accepted when it should be. A replaced file's blocks are freed, and a removed folder's guarantee goes with it, taking nothing from those above.
- A file keeps its size and its bytes through moves, links, changes of budget and calls on other files. So it isn't proved that a downgrade loses nothing.
- A refusal is of the right kind, and names the right folder and shortfall. Ties in `overages` are in order, and handing over 0 blocks changes nothing.
- No call panics or runs forever, even with a million files, budgets 200,000 deep or offsets up to 2^56.
- A check visits only the enclosing budgets, the time for a cut or for `overages` grows as Speed says, and memory doesn't grow with what was cut off or removed.
