part of tree

// The terms that the tree's claims are written in. Nothing here is compiled.

spec data Ranks { by_dir: List<Int> }

pub spec fn Tree.layout(self) -> Layout {
  opaque

  claim result.places.size == @nodes.size and result.posts.size == @ledgers.size
  claim every dir in 0..@nodes.size { result.places[dir] == @place(dir) }
  claim every budget in 0..@ledgers.size { result.posts[budget] == post_of(@ledgers[budget]) }

  Layout {
    places: range_list(0, @nodes.size).map(dir => @place(dir)),
    posts: @ledgers.map(ledger => post_of(ledger)),
  }
}

spec fn Tree.place(self, dir: Int) -> Place {
  node = @nodes.get(dir) else return Place {}
  head = @heads.items.get(dir) else return Place {}
  Place {
    is_live: head.generation.is_in_use(),
    parent: Int(node.parent),
    budget: Int(head.ledger),
    rank: @ranks.by_dir.get(dir) else 0,
  }
}

spec fn post_of(ledger: Ledger) -> Post {
  Post { top: Int(ledger.top), parent: Int(ledger.parent), enclosing: Int(ledger.enclosing) }
}

pub spec fn Tree.loads(self) -> Loads {
  opaque

  claim result.layout == @layout() and result.all.size == @ledgers.size and result.is_valid()
  claim every budget in 0..@ledgers.size { result.all[budget] == load_of(@ledgers[budget].account) }

  Loads { layout: @layout(), all: @ledgers.map(ledger => load_of(ledger.account)) }
}

spec fn load_of(account: Account) -> Load {
  Load { limit: account.limit, guarantee: account.guarantee, committed: account.committed }
}

pub spec fn Tree.nearest(self, dir: Id) -> Int { @place(Int(dir)).budget }

// The directory that has the nearest budget, which may be this one, or else the root.
pub spec fn Tree.nearest_top(self, dir: Id) -> Int { @layout().post(@nearest(dir)).top }

// Whether every guarantee could still be kept with these blocks added in a directory, and no budget
// would be over its ceiling by more than it is.
pub spec fn Tree.has_room(self, dir: Id, blocks: Int) -> Bool {
  @loads().fits(@nearest(dir), blocks)
}

// The same, once some have been taken out of another directory.
pub spec fn Tree.has_room_after(self, from: Id, leaving: Int, to: Id, arriving: Int) -> Bool {
  @loads().after(@nearest(from), -leaving).fits_since(@loads(), @nearest(to), arriving)
}

// Whether a directory's whole footprint could go to another parent.
pub spec fn Tree.has_room_to_move(self, dir: Id, parent: Id) -> Bool {
  (from, blocks) = (@nodes[dir].parent, @totals().of(Int(dir)).footprint().committed)
  @nearest(from) == @nearest(parent) or @has_room_after(from, blocks, parent, blocks)
}

// The load of a directory's own budget.
pub spec fn Tree.own_load(self, dir: Int) -> Load? {
  place = @place(dir)
  ledger = @ledgers.get(place.budget) else return none
  if place.is_live and place.budget != 0 and Int(ledger.top) == dir {
    load_of(ledger.account)
  } else {
    none
  }
}

// By how much a directory's total is over its own ceiling.
pub spec fn Tree.over_by(self, dir: Int) -> Int {
  load = @own_load(dir) else return 0
  max(load.committed - load.limit, 0)
}

// Whether what a directory holds is within this budget's ceiling, or is allowed not to be, and
// there's room around it for the difference that the guarantee makes.
pub spec fn Tree.has_room_for(self, dir: Id, budget: Budget, if_over: IfOver) -> Bool {
  (held, own) = (@holding(Int(dir)).committed, @own_load(Int(dir)))
  around = if own is none { @nearest(dir) } else { @layout().outer(@nearest(dir)) }
  (if_over == :allow or held <= (budget.ceiling else held))
    and @loads().fits(around, max(budget.guarantee, held) - max(own?.guarantee else 0, held))
}

// Whether two directories have budgets of their own, with the same one next out from both, and
// these blocks are within the giver's guarantee and can be added to the taker's under its ceiling.
pub spec fn Tree.may_hand_over(self, giver: Id, taker: Id, blocks: Int) -> Bool {
  giving = @own_load(Int(giver)) else return false
  taking = @own_load(Int(taker)) else return false
  giver != taker
    and @layout().outer(@nearest(giver)) == @layout().outer(@nearest(taker))
    and blocks <= giving.guarantee
    and taking.guarantee + blocks <= taking.limit
}

// Whether there's room around them for the difference that the two new guarantees make together.
pub spec fn Tree.has_room_to_hand_over(self, giver: Id, taker: Id, blocks: Int) -> Bool {
  (giving, taking) = (@loads().of(@nearest(giver)), @loads().of(@nearest(taker)))
  @loads().fits(
    @layout().outer(@nearest(giver)),
    giving.passes_on_guarantee(-blocks) + taking.passes_on_guarantee(blocks),
  )
}

// Whether the totals are those that come of charging just one budget, which has yet to pass it on.
spec fn Tree.has_applied(self, before: Tree, at: LedgerId, change: Change) -> Bool {
  (layout, totals, load) = (before.layout(), before.totals(), before.loads().of(Int(at)))
  passed = Amount { used: change.used, committed: load.passes_on(change.committed) }
  @totals().has_only_changed_above(totals, layout, layout.post(Int(at)).top, change.committed)
    and every dir: Int {
      dir == outside
        or @totals().direct(dir).plus(passed.only_if(dir == seat_above(layout, Int(at))))
          == totals.direct(dir).plus(amount_of(change).only_if(dir == seat(layout, Int(at))))
    }
}

// Whether this is the tree that comes of charging a budget and everything above it.
spec fn Tree.is_charged(self, before: Tree, first: LedgerId, change: Change) -> Bool {
  layout = before.layout()
  @loads() == before.loads().after(Int(first), change.committed)
    and @totals().has_shifted(before.totals(), outside, seat(layout, Int(first)), amount_of(change))
    and @totals().has_only_changed_above(
      before.totals(),
      layout,
      layout.post(Int(first)).top,
      change.committed,
    )
}

// Whether it was charged if the change fits, and otherwise refused and left as it was.
spec fn Tree.is_charged_if_room(
  self,
  before: Tree,
  first: LedgerId,
  change: Change,
  verdict: Blocked?,
) -> Bool {
  (verdict is none) == before.loads().fits(Int(first), change.committed)
    and if verdict is none { @is_charged(before, first, change) } else { identical(self, before) }
}

pub spec fn Tree.totals(self) -> Totals {
  opaque

  claim result.dirs.size == @nodes.size and result.volume == @volume_holding()
  claim every dir in 0..@nodes.size { result.dirs[dir] == @holding(dir) }

  Totals { dirs: range_list(0, @nodes.size).map(dir => @holding(dir)), volume: @volume_holding() }
}

pub spec fn Tree.holding(self, dir: Int) -> Holding {
  place = @place(dir)
  node = @nodes.get(dir) else return Holding {}
  ledger = @ledgers.get(place.budget) else return Holding {}
  parent = if dir == 0 { whole } else { place.parent }
  if not place.is_live { return Holding {} }
  if Int(ledger.top) == dir { return holding_of(ledger.account, parent) }
  Holding { parent, used: node.used, committed: node.used + (@reserved.items.get(dir) else 0) }
}

spec fn Tree.volume_holding(self) -> Holding {
  ledger = @ledgers.first() else return Holding {}
  holding_of(ledger.account, outside)
}

spec fn holding_of(account: Account, parent: Int) -> Holding {
  Holding { parent, used: account.used, committed: account.committed, guarantee: account.guarantee }
}

pub spec fn amount_of(change: Change) -> Amount {
  Amount { used: change.used, committed: change.committed }
}

// Whose totals a budget keeps. The volume's are the root's, until that has a budget of its own.
spec fn seat(layout: Layout, budget: Int) -> Int {
  if budget == 0 and layout.place(0).budget != 0 { whole } else { layout.post(budget).top }
}

// Whose totals include a budget's footprint.
spec fn seat_above(layout: Layout, budget: Int) -> Int {
  post = layout.post(budget)
  if budget == 0 { outside } else if post.top == 0 { whole } else { post.parent }
}

// Whether this is the tree that comes of adding these blocks of files in a directory.
pub spec fn Tree.has_added(self, before: Tree, dir: Id, blocks: Int) -> Bool {
  @loads() == before.loads().after(before.nearest(dir), blocks)
    and @totals().has_shifted(before.totals(), outside, Int(dir), Amount.of_files(blocks))
    and @totals().has_only_changed_above(before.totals(), before.layout(), Int(dir), blocks)
}

// What a directory's own budget was guaranteed, less what's been written in it or promised onward.
pub spec fn Tree.unused_guarantee(self, dir: Int) -> Int { @totals().of(dir).unused_guarantee() }

// Whether no unused guarantee has shrunk, except on `actor` and the directories above it.
pub spec fn Tree.keeps_guarantees(self, before: Tree, actor: Int) -> Bool {
  every dir in 0..before.nodes.size {
    before.layout().is_inside(actor, dir) or @unused_guarantee(dir) >= before.unused_guarantee(dir)
  }
}

// The ceiling and the guarantee of a directory's own budget.
spec fn Tree.ceiling_and_guarantee(self, dir: Int) -> (Int, Int)? {
  load = @own_load(dir) else return none
  (load.limit, load.guarantee)
}

// Whether every directory but this one has the budget that it had, or still has none.
pub spec fn Tree.keeps_budgets(self, before: Tree, changed: Int) -> Bool {
  every dir: Int {
    dir == changed or @ceiling_and_guarantee(dir) == before.ceiling_and_guarantee(dir)
  }
}

// Whether the giver's guarantee has fallen by these blocks and the taker's has risen by them, and
// every other guarantee and every ceiling is as it was.
pub spec fn Tree.has_handed_over(self, before: Tree, giver: Id, taker: Id, blocks: Int) -> Bool {
  every dir: Int {
    gain = if dir == Int(giver) { -blocks } else if dir == Int(taker) { blocks } else { 0 }
    @ceiling_and_guarantee(dir)
      == before.ceiling_and_guarantee(dir).map(((limit, guarantee)) => (limit, guarantee + gain))
  }
}

// Whether no unused guarantee has shrunk but the giver's, by at most these blocks. Only if they're
// more than it had unused may they draw on the directories above the taker.
pub spec fn Tree.spares_others(self, before: Tree, giver: Id, taker: Id, blocks: Int) -> Bool {
  every dir in 0..before.nodes.size {
    lost = before.unused_guarantee(dir) - @unused_guarantee(dir)
    lost <= (if dir == Int(giver) { blocks } else { 0 })
      or (blocks > before.unused_guarantee(Int(giver))
        and dir != Int(giver)
        and dir != Int(taker)
        and before.layout().is_inside(Int(taker), dir))
  }
}

// Whether no directory but this one has gone over its ceiling, or further over.
pub spec fn Tree.keeps_ceilings(self, before: Tree, changed: Int) -> Bool {
  every dir: Int { dir == changed or @over_by(dir) <= before.over_by(dir) }
}

// What holds of the budgets' loads holds of the directories that have them.
pub proof fn no_worse_keeps_ceilings(before: Tree, after: Tree) {
  require after.layout() == before.layout(), after.loads().is_no_worse(before.loads())
  claim after.keeps_ceilings(before, outside)
}

// Whether the volume's totals are just the root's.
pub spec fn Tree.is_all_in_root(self) -> Bool { @totals().direct(whole) == Amount {} }
