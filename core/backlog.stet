part of tree

// Budgets are charged at once, but the plain directories below them can wait. On a large volume,
// each step from one to its parent is a wait for memory. So a few charges climb together, a step at
// a time, and each one's next directory is fetched while other calls run.
//
// A directory's total is exact all the same, since whoever reads it adds what's on its way there.

const backlog_size = 32

// With no more than these two for one budget, adding what's on its way is a bounded amount of work.
// The rest are made at once, which is quick in a budget that's busy enough to be in the cache.
const max_behind = 2
const max_dirs_to_defer = 1000

// Blocks that have yet to be added to `at`, and to the directories from there up to its budget.
type Charge { blocks: Int, at: Id, ledger: LedgerId }

// Charges the plain directories from this one up to its nearest budget, now or later.
inline fn Tree.charge_plain_soon(edit self, dir: Id, ledger: LedgerId, change: Change) {
  if dir == ledger.top { return }
  if change.committed != change.used
      or ledger.behind >= max_behind
      or ledger.dirs > max_dirs_to_defer {
    return @charge_plain(dir, ledger.top, change)
  }

  ledger.behind += 1
  @nodes.prefetch(Int(dir))
  @backlog.push(Charge { blocks: change.used, at: dir, ledger })
  if @backlog.size >= backlog_size { @advance() }
}

// Takes each charge one directory further, and drops those that have arrived, without a branch.
fn Tree.advance(edit self) {
  var kept = 0
  for position in 0..@backlog.size {
    Charge { blocks, at, ledger } = @backlog[position]
    at.used += blocks
    next = at.parent
    @nodes.prefetch(Int(next))
    has_arrived = next == ledger.top
    ledger.behind -= u32(has_arrived)
    @backlog[kept] = Charge { blocks, at: next, ledger }
    kept += Int(not has_arrived)
  }

  @backlog.truncate(kept)
}

// What has yet to be added to a plain directory, whose nearest budget this is.
fn Tree.backlog_for(self, dir: Id, ledger: LedgerId) -> Int {
  if ledger.behind == 0 { return 0 }
  @backlog.sum(charge => {
    if charge.ledger == ledger and @passes(charge.at, dir, ledger.top) { charge.blocks } else { 0 }
  })
}

// Finishes a budget's charges. That has to be done before the way up from any of its plain
// directories changes.
fn Tree.catch_up(edit self, ledger: LedgerId) {
  while ledger.behind > 0 {
    position = @backlog.find_where(charge => charge.ledger == ledger) else panic("it was counted")
    charge = @backlog.swap_remove(position)
    @charge_plain(charge.at, ledger.top, Change.of_files(charge.blocks))
    ledger.behind -= 1
  }
}
