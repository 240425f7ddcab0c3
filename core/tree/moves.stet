part of tree

// Giving a directory another parent.

// Whether `dir` is `top`, or is somewhere below it.
pub fn Tree.is_inside(self, dir: Id, top: Id) -> Bool {
  spec layout = @layout()
  require @is_live(dir), @is_live(top)
  claim result == layout.is_inside(Int(dir), Int(top))
  claim terminates

  // Skip from budget to budget, as far as the one that `top` is in.
  goal = @ledger_of(top)
  var at = dir, ledger = @ledger_of(dir)
  while ledger != goal {
    decreases layout.place(Int(at)).rank
    invariant @is_live(at) and @ledger_of(at) == ledger
    invariant layout.is_inside(Int(at), Int(top)) == layout.is_inside(Int(dir), Int(top))

    proof {
      nearest_is_above(layout, Int(at))
      skip_to_budget(layout, Int(at), Int(top))
    }

    if ledger.top == root { return false }
    at = ledger.parent
    ledger = ledger.enclosing
  }

  proof nearest_is_above(layout, Int(at))
  if top == goal.top { return true }
  while at != top {
    decreases layout.place(Int(at)).rank
    invariant @is_live(at) and @ledger_of(at) == goal
    invariant layout.is_inside(Int(at), Int(top)) == layout.is_inside(Int(dir), Int(top))

    proof nearest_is_above(layout, Int(top))
    if at == goal.top { return false }
    at = at.parent
  }

  true
}

// Gives a directory a parent that isn't inside it. Its footprint must have passed `check_transfer`.
pub fn Tree.move(edit self, dir: Id, parent: Id) {
  require @is_live(dir), @is_live(parent)
  claim @place(Int(dir)).parent == Int(parent)
  claim @totals().is_like((old self).totals())
  claim @keeps_guarantees(old self, Int(parent))
  claim @keeps_budgets(old self, outside)
  claim if (old self).has_room_to_move(dir, parent) { @keeps_ceilings(old self, outside) }

  if @is_inside(parent, dir) { panic("a directory can't be moved inside itself") }
  proof {
    root_has_all(@layout(), Int(parent))
    nearest_is_above(@layout(), Int(dir))
  }

  @transfer(dir.parent, parent, @footprint(dir))
  @attach(dir, parent)
}

// Changes a directory's parent, and no totals.
fn Tree.attach(edit self, dir: Id, parent: Id) {
  spec before = (old self).layout()
  proved require @is_live(dir) and @is_live(parent) and not before.is_inside(Int(parent), Int(dir))
  claim @place(Int(dir)).parent == Int(parent)
  claim every other in 0..@nodes.size {
    @unused_guarantee(other) == (old self).unused_guarantee(other)
  }

  claim @totals().has_shifted(
    (old self).totals(),
    Int(parent),
    before.place(Int(dir)).parent,
    (old self).totals().of(Int(dir)).footprint(),
  )
  claim @keeps_budgets(old self, outside)
  claim @keeps_ceilings(old self, outside)

  proof {
    root_has_all(before, Int(parent))
    nearest_is_above(before, Int(parent))
  }

  (own, outer) = (@own_ledger(dir), @ledger_of(parent))
  @ranks = proof_only(Ranks { by_dir: before.ranks_after_move(Int(dir), Int(parent)) })
  @children.leave(u32(dir.parent), u32(dir))
  @children.join(u32(parent), u32(dir))
  dir.parent = parent
  if own is some(ledger) {
    ledger.parent = parent
    ledger.enclosing = outer
  } else if @heads[dir].ledger != outer {
    @heads[dir].ledger = outer
    repoint(edit @heads, edit @ledgers, @children, dir)
  }

  spec after = @layout()

  // A move opens no budget, so the vacant ones stay vacant.
  prove every budget in 0..@ledgers.size {
    if after.is_open(budget) { before.is_open(budget) }
  }

  // Only the moved directory's rank could have been out of order with its parent's.
  prove every other in 0..@nodes.size {
    if before.place(other).is_live { after.is_in_place(other) }
  } by {
    above = before.place(other).parent
    prove before.is_in_place(other)
    prove other == 0
      or other == Int(dir)
      or before.is_inside(other, Int(dir)) == before.is_inside(above, Int(dir))
    prove after.place(other).rank >= 0
    prove other == 0 or after.place(after.place(other).parent).rank < after.place(other).rank
    prove Pointers { heads: @heads.items, ledgers: @ledgers }.follows(@children, other)
  }

  // The root and the volume stay as they were.
  prove after.place(0).is_live and after.place(0).parent == 0 and after.post(0).top == 0
  prove after.post(after.place(0).budget).top == 0
  prove every other in 0..@nodes.size { after.place(other).is_live == before.place(other).is_live }
  prove after.is_valid()

  prove every other in 0..@nodes.size {
    other == Int(dir) or @holding(other) == (old self).holding(other)
  }

  prove @holding(Int(dir)) == Holding { ..(old self).holding(Int(dir)), parent: Int(parent) }
  proof one_changed((old self).totals(), @totals(), Int(dir))
}
