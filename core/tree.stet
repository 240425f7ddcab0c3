// The directories' shape and their accounts. It knows nothing of names or files.
//
// The budgets have a small table of their own, which is all that a check reads, since a plain
// directory can neither refuse a change nor absorb it. A change that has been accepted is also
// added to the plain directories above it, so that each knows its totals when it comes to be moved.
part tree/checks, tree/charges, tree/unrolled, tree/moves, tree/budgets, tree/handovers, tree/over
part tree/repoint, tree/terms

import ./account { Account, Budget, Change, Delta, Excess, Limit, is_limit, limit_of }
import ./generation { Generation }
import ./layout {
  Layout, Place, Post, above_nearest, above_outer, leaf_added, leaf_removed, nearest_is_above,
  outer_is_open, root_has_all, same_parents, skip_to_budget,
}
import ./loads {
  Load, Loads, after_by_steps, depth, fits_as_one, fits_by_steps, fits_since_by_steps,
  stays_out_of_deeper,
}
import ./siblings { Siblings, no_parent }
import ./totals {
  Amount, Holding, Totals, none_changed, one_changed, only_root_is_in_whole, outside, whole,
}

pub type Id = index of Tree.nodes
pub type LedgerId = index of Tree.ledgers

// It's its own parent.
pub const root = Id(0)

// The volume is a budget whose ceiling is the capacity. Every walk upward ends there. It holds just
// what the root does, so it's the root's ledger too, until that gets a budget of its own.
const volume = LedgerId(0)

// `used` means nothing while the directory has a ledger.
type Node { used: Int = 0, parent: Id }

// What nearly every call needs to know of a directory, kept apart so that more of it stays in the
// cache. `ledger` is the nearest budget's, which may be the directory's own.
type Head { generation: Generation, ledger: LedgerId }

// The record of a budget, which is on the directory `top`. `enclosing` is the next one out.
type Ledger { account: Account, enclosing: LedgerId, top: Id, parent: Id }

pub type Tree {
  nodes: List<Node>,
  heads: SideTable<Id, Head>,
  // For a plain directory, the unused guarantees of the budgets below it.
  reserved: SideTable<Id, Size>,
  children: Siblings,
  ledgers: List<Ledger>,
  vacant: List<Id> = [],
  vacant_ledgers: List<LedgerId> = [],
  // The directories that are over their own ceilings.
  over: Set<Id> = Set(),
  pub readonly capacity: ProofOnly<Size>,
  ranks: ProofOnly<Ranks> = proof_only(Ranks { by_dir: [0] }),
}
  // The directories form a tree, each knows its nearest budget, and no id is given out twice.
  claim @heads.items.size == @nodes.size and @reserved.items.size == @nodes.size
  claim @ranks.by_dir.size == @nodes.size
  claim @layout().is_valid()
  claim @ledgers.first() is some(outermost)
    and outermost.account.guarantee == 0
    and outermost.account.limit == @capacity
    and outermost.account.committed <= @capacity
  claim every dir: Id { @over.has(dir) == (@over_by(Int(dir)) > 0) }
  claim @children.is_sound()
  claim every dir: Int {
    @children.parent_of(dir)
      == if dir != 0 and @place(dir).is_live { @place(dir).parent } else { no_parent }
  }
  claim every i, dir in @vacant {
    Int(dir) < @nodes.size
      and not @place(Int(dir)).is_live
      and every j in 0..i { @vacant[j] != dir }
  }
  claim every i, ledger in @vacant_ledgers {
    Int(ledger) < @ledgers.size
      and not @layout().is_open(Int(ledger))
      and every j in 0..i { @vacant_ledgers[j] != ledger }
  }

// The innermost budget that a change doesn't fit in. `at` is none for the volume's capacity.
pub data Blocked { at: Id?, excess: Excess }

// What becomes of a new budget whose ceiling is below the directory's total.
pub type IfOver = refuse | allow

pub fn Tree.new(capacity: Size) -> Tree {
  claim result.capacity == capacity
  claim result.totals().dirs == [Holding { parent: whole }]
    and result.totals().volume.own() == Amount {}

  var account = Account.new()
  var children = Siblings.new()
  var head = Head { generation: generation.unused, ledger: volume }

  _ = account.set_budget(limit: capacity, guarantee: 0)
  children.add_parent(u32(root))
  head.generation.begin()
  Tree {
    nodes: [Node { parent: root }],
    heads: SideTable.with_size(1, head),
    reserved: SideTable.with_size(1, 0),
    children,
    ledgers: [Ledger { account, enclosing: volume, top: root, parent: root }],
    capacity: proof_only(capacity),
  }
}

pub fn Tree.generation(self, dir: Id) -> Generation { @heads[dir].generation }

pub fn Tree.is_live(self, dir: Id) -> Bool {
  @heads.get(dir) is some(head) and head.generation.is_in_use()
}

// Starts loading a directory's total and its nearest budget. It needn't exist any longer.
pub inline fn Tree.prefetch_budget(self, dir: Id) {
  // Directories that were made together are stored together, so its parents are often just before.
  for back in [0, 4, 8, 12] { @nodes.prefetch(Int(dir) - back) }
  if @heads.get(dir) is some(head) { @ledgers.prefetch(Int(head.ledger)) }
}

pub fn Tree.parent(self, dir: Id) -> Id { dir.parent }

pub fn Tree.has_children(self, dir: Id) -> Bool { @children.first(u32(dir)) is not none }

pub fn Tree.each_child(self, dir: Id, visit: fn(Id)) {
  @children.each(u32(dir), child => visit(Id(child)))
}

// The ledger of a directory's nearest budget, which may be its own.
pub fn Tree.ledger_of(self, dir: Id) -> LedgerId { @heads[dir].ledger }

// The directory that has that budget, or else the root.
pub fn Tree.top_of(self, dir: Id) -> Id { @ledger_of(dir).top }

fn Tree.own_ledger(self, dir: Id) -> LedgerId? {
  ledger = @ledger_of(dir)
  if ledger.top == dir and ledger != volume { ledger } else { none }
}

pub fn Tree.budget(self, dir: Id) -> Budget? { (try @own_ledger(dir)).account.budget() }

// By how much a directory's total is over its own ceiling.
pub fn Tree.overage(self, dir: Id) -> Int {
  spec total = @totals().of(Int(dir)).committed
  require @is_live(dir)
  claim result == @over_by(Int(dir))
  claim result == max(total - (@budget(dir)?.ceiling else total), 0)

  @own_ledger(dir)?.account.overage() else 0
}

// What a directory adds to its parent's totals.
pub fn Tree.footprint(self, dir: Id) -> Change {
  require @is_live(dir)
  claim amount_of(result) == @totals().of(Int(dir)).footprint()

  ledger = @ledger_of(dir)
  if ledger.top == dir { return ledger.account.footprint() }
  Change { used: dir.used, committed: dir.used + @reserved[dir] }
}

// Adds an empty directory without a budget. It may get the id of one that was removed.
pub fn Tree.add(edit self, parent: Id) -> Id {
  require @is_live(parent)
  claim @totals().is_like((old self).totals())
  claim @keeps_guarantees(old self, outside)
  claim @keeps_budgets(old self, outside)
  claim @keeps_ceilings(old self, outside)

  ledger = @ledger_of(parent)
  dir = @vacant.pop() else @new_id()
  spec totals = @totals()
  proof none_changed((old self).totals(), totals)
  spec before = @layout()
  proof nearest_is_above(before, Int(parent))
  @ranks =
    proof_only(Ranks { by_dir: @ranks.by_dir.with_item_at(Int(dir), @place(Int(parent)).rank + 1) })
  @nodes[dir] = Node { parent }
  @reserved[dir] = 0
  @heads[dir].generation.begin()
  @heads[dir].ledger = ledger
  @children.join(u32(parent), u32(dir))

  spec after = @layout()
  prove after.posts == before.posts
  prove after.places == before.places.with_item_at(Int(dir), after.place(Int(dir)))
  proof leaf_added(before, after, Int(dir))
  proof one_changed(totals, @totals(), Int(dir))
  dir
}

fn Tree.new_id(edit self) -> Id {
  dir = Id(@nodes.size)
  @nodes.push(Node { parent: root })
  @heads.push(Head { generation: generation.unused, ledger: volume })
  @reserved.push(0)
  @children.add_parent(u32(dir))
  @ranks = proof_only(Ranks { by_dir: @ranks.by_dir + [0] })
  dir
}

// Removes an empty directory, and releases its guarantee.
pub inline fn Tree.remove(edit self, dir: Id) {
  require @is_live(dir), dir != root, not @has_children(dir)
  claim @totals().is_like((old self).totals())
  claim @keeps_guarantees(old self, Int(dir))
  claim @keeps_budgets(old self, Int(dir))
  claim @keeps_ceilings(old self, outside)

  @clear_budget(dir)
  if dir.used != 0 or @reserved[dir] != 0 { panic("an empty directory holds no blocks") }
  spec totals = @totals()
  spec before = @layout()
  @children.leave(u32(dir.parent), u32(dir))
  if @heads[dir].generation.end() { @vacant.push(dir) }

  spec after = @layout()
  proof leaf_removed(before, after, Int(dir))
  proof one_changed(totals, @totals(), Int(dir))
}
