part of tree

// Setting a directory's own budget, and taking it away.

// Sets a budget that has passed `check_budget`.
pub inline fn Tree.set_budget(edit self, dir: Id, budget: Budget) {
  spec held = (old self).holding(Int(dir)).committed
  require @is_live(dir)
  claim if (old self).own_ledger(dir) is not none { @layout() == (old self).layout() }
  claim @is_live(dir) and @budget(dir) == budget
  claim @totals().is_like((old self).totals())
  claim @keeps_guarantees(old self, Int(dir))
  claim @keeps_budgets(old self, Int(dir))
  claim @keeps_ceilings(old self, Int(dir))
  claim @over_by(Int(dir)) == max(held - (budget.ceiling else held), 0)

  ledger = @own_ledger(dir) else @open_ledger(dir)
  spec layout = @layout()
  proof {
    same_parents((old self).layout(), layout, Int(dir))
    outer_is_open(layout, Int(ledger))
    above_outer(layout, Int(ledger))
  }

  change = @replace_budget(ledger, limit_of(budget), budget.guarantee)
  spec own = @loads().of(Int(ledger))
  prove own.committed == held and own.limit == (budget.ceiling else max(own.limit, held))
  if @check_and_charge(ledger.enclosing, change) is not none {
    panic("a budget that was checked fits")
  }

  prove @loads().of(Int(ledger)) == own
}

// Replaces a ledger's budget, and charges the plain directories as far as the next budget out.
// Returns the change for that one, since charging it is up to the caller.
inline fn Tree.replace_budget(edit self, at: LedgerId, limit: Limit, guarantee: Size) -> Change {
  spec layout = (old self).layout()
  spec totals = (old self).totals()
  spec load = (old self).loads().of(Int(at))
  spec post = layout.post(Int(at))
  proved require at != volume and layout.is_open(Int(at)) and is_limit(limit)
  claim @layout() == layout
  claim @loads().all
    == (old self).loads().all.with_item_at(Int(at), Load { ..load, limit, guarantee })
  claim result == Change { committed: load.passes_on_guarantee(guarantee - load.guarantee) }
  claim @totals().has_shifted(totals, seat(layout, post.enclosing), outside, amount_of(result))
  claim @keeps_ceilings(old self, if limit == load.limit { outside } else { post.top })
  claim every dir in 0..@nodes.size {
    @unused_guarantee(dir)
      == if dir == post.top {
        max(guarantee - load.committed, 0)
      } else {
        (old self).unused_guarantee(dir)
      }
  }

  proof nearest_is_above(layout, post.top)
  change = update_account(
    edit @ledgers[at],
    at,
    edit @over,
    (edit account) => account.set_budget(limit, guarantee),
  )
  prove @layout() == layout
  proof one_changed(totals, @totals(), post.top)
  @charge_between(at, change)
  change
}

// Gives a plain directory a budget with no ceiling and no guarantee.
fn Tree.open_ledger(edit self, dir: Id) -> LedgerId {
  proved require @is_live(dir) and @own_ledger(dir) is none
  claim @is_live(dir) and @own_ledger(dir) == result
  claim @totals() == (old self).totals()
  claim @nodes == old @nodes and @ranks == old @ranks
  claim @keeps_budgets(old self, Int(dir))
  claim @keeps_ceilings(old self, outside)

  prove every other in 0..@nodes.size {
    not @place(other).is_live or @layout().is_open(@place(other).budget)
  } by {
    nearest_is_above(@layout(), other)
  }

  account = Account.new(@footprint(dir))
  opened = Ledger { account, enclosing: @ledger_of(dir), top: dir, parent: dir.parent }
  ledger = @vacant_ledgers.pop() else LedgerId(@ledgers.size)
  if Int(ledger) == @ledgers.size { @ledgers.push(opened) } else { @ledgers[ledger] = opened }
  @heads[dir].ledger = ledger
  repoint(edit @heads, edit @ledgers, @children, dir)

  // These steps keep the proof quick and steady.
  spec (before, after) = ((old self).layout(), @layout())
  prove every other in 0..@nodes.size {
    if before.place(other).is_live { after.is_in_place(other) }
  } by {
    prove before.is_in_place(other)
    prove before.place(other).budget != Int(ledger)
    prove Pointers { heads: @heads.items, ledgers: @ledgers }.follows(@children, other)
  }

  prove every other in 0..@nodes.size { @holding(other) == (old self).holding(other) }
  ledger
}

// Takes away a directory's own budget, if it has one, which always fits.
pub fn Tree.clear_budget(edit self, dir: Id) {
  require @is_live(dir)
  claim @is_live(dir) and @own_ledger(dir) is none
  claim if dir != root or (old self).is_all_in_root() { @totals().is_like((old self).totals()) }
  claim @keeps_guarantees(old self, Int(dir))
  claim @keeps_budgets(old self, Int(dir))
  claim @keeps_ceilings(old self, outside)

  if @own_ledger(dir) is none { return }
  @set_budget(dir, Budget {})
  @close_ledger(dir)
}

// Makes a directory plain again, once its budget has no ceiling and no guarantee.
fn Tree.close_ledger(edit self, dir: Id) {
  proved require @is_live(dir)
    and @own_ledger(dir) is not none
    and @holding(Int(dir)).guarantee == 0
    and @over_by(Int(dir)) == 0
  claim @is_live(dir) and @own_ledger(dir) is none
  claim every other in 0..@nodes.size {
    other == Int(dir) or @holding(other) == (old self).holding(other)
  }

  claim if dir != root or (old self).is_all_in_root() { @totals() == (old self).totals() }
  claim @keeps_budgets(old self, Int(dir))

  spec before = @layout()
  proof {
    nearest_is_above(before, Int(dir))
    nearest_is_above(before, before.place(Int(dir)).parent)
    only_root_is_in_whole(@totals())
  }

  ledger = @ledger_of(dir)
  dir.used = ledger.account.used
  @reserved[dir] = ledger.account.committed - ledger.account.used
  @heads[dir].ledger = ledger.enclosing
  repoint(edit @heads, edit @ledgers, @children, dir)
  @vacant_ledgers.push(ledger)

  spec after = @layout()
  prove after.post(0).top == 0
  prove not after.is_open(Int(ledger))
  prove every budget in 0..@ledgers.size {
    if after.is_open(budget) { before.is_open(budget) }
  }

  prove every other in 0..@nodes.size {
    if before.place(other).is_live { after.is_in_place(other) }
  } by {
    prove before.is_in_place(other)
    prove Pointers { heads: @heads.items, ledgers: @ledgers }.follows(@children, other)
  }
}
