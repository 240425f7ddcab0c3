part of tree

// Adding blocks to the totals, up the chain of budgets and through the plain directories between.

// Adds blocks of files that are known to fit, or takes some away.
pub inline fn Tree.charge(edit self, dir: Id, blocks: Delta) {
  require @is_live(dir)
  claim @has_added(old self, dir, blocks)
  claim @keeps_budgets(old self, outside)
  claim if blocks <= 0 { @keeps_ceilings(old self, outside) }

  proof {
    nearest_is_above(@layout(), Int(dir))
    above_nearest(@layout(), Int(dir))
  }

  ledger = @ledger_of(dir)
  @charge_budgets(ledger, Change.of_files(blocks))
  @charge_plain(dir, ledger.top, Change.of_files(blocks))
}

// Charges blocks of files, unless that would break a ceiling or a guarantee.
pub inline fn Tree.charge_if_room(edit self, dir: Id, blocks: Delta) -> Blocked? {
  require blocks == 0 or @is_live(dir)
  claim if result is not none { identical(self, old self) }
  claim (result is none) == (old self).has_room(dir, blocks)
  claim if result is none { @has_added(old self, dir, blocks) }
  claim @keeps_budgets(old self, outside)
  claim @keeps_ceilings(old self, outside)

  if blocks == 0 { return none }

  proof {
    nearest_is_above(@layout(), Int(dir))
    above_nearest(@layout(), Int(dir))
  }

  nearest = @ledger_of(dir)
  change = Change.of_files(blocks)
  verdict = @charge_from_first(nearest, change)
  if verdict is none { @charge_plain(dir, nearest.top, change) }

  // This step keeps the proof quick and steady.
  proof no_worse_keeps_ceilings(old self, self)
  verdict
}

// Checks a budget and those around it in one loop, and if the change fits, charges them in another.
fn Tree.check_and_charge(edit self, first: LedgerId, change: Change) -> Blocked? {
  proved require @layout().is_open(Int(first))
  claim if change.committed <= 0 { result is none }
  claim @is_charged_if_room(old self, first, change, result)
  claim @keeps_ceilings(old self, outside)

  verdict = @check_from(first, change)
  if verdict is none { @charge_budgets(first, change) }
  proof no_worse_keeps_ceilings(old self, self)
  verdict
}

// Charges a budget and everything above it.
fn Tree.charge_budgets(edit self, first: LedgerId, change: Change) {
  spec before = (old self).loads()
  spec layout = (old self).layout()
  spec totals = (old self).totals()
  spec top = layout.post(Int(first)).top
  proved require layout.is_open(Int(first))
  claim @is_charged(old self, first, change)

  var at = first, rest = change
  while not rest.is_zero() {
    invariant @layout() == layout and layout.is_open(Int(at))
    invariant every budget in 0..@ledgers.size {
      @loads().of(budget).plus(before.rise(Int(at), rest.committed, budget))
        == before.load_after(Int(first), change.committed, budget)
    }

    invariant every budget in 0..@ledgers.size {
      layout.level(budget) > layout.level(Int(at)) or @loads().of(budget) == before.of(budget)
    }

    invariant change.committed > 0 or rest.committed <= 0
    invariant every dir in 0..@nodes.size {
      if layout.is_inside(layout.post(Int(at)).top, dir) { layout.is_inside(top, dir) }
    }

    invariant @totals().has_only_changed_above(totals, layout, top, change.committed)
    invariant every dir: Int {
      dir == outside
        or @totals().direct(dir).plus(amount_of(rest).only_if(dir == seat(layout, Int(at))))
          == totals.direct(dir).plus(amount_of(change).only_if(dir == seat(layout, Int(first))))
    }

    proof {
      outer_is_open(layout, Int(at))
      if at != volume { above_outer(layout, Int(at)) }
    }

    rest = @apply(at, rest)
    if at == volume { return }
    @charge_between(at, rest)
    at = at.enclosing
  }
}

// Charges just one budget, and returns the change for the directory above it.
inline fn Tree.apply(edit self, at: LedgerId, change: Change) -> Change {
  spec load = (old self).loads().of(Int(at))
  spec layout = (old self).layout()
  spec top = layout.post(Int(at)).top
  proved require layout.is_open(Int(at))
  claim @layout() == layout
  claim @loads().all == (old self).loads().all.with_item_at(Int(at), load.plus(change.committed))
  claim result.used == change.used and result.committed == load.passes_on(change.committed)
  claim @has_applied(old self, at, change)

  proof {
    nearest_is_above(layout, 0)
    nearest_is_above(layout, top)
  }

  for_parent =
    update_account(edit @ledgers[at], at, edit @over, (edit account) => account.apply(change))
  prove @layout() == layout
  proof one_changed((old self).totals(), @totals(), top)
  for_parent
}

// Charges the plain directories between a budget and the next one out.
inline fn Tree.charge_between(edit self, at: LedgerId, change: Change) {
  spec layout = (old self).layout()
  spec totals = (old self).totals()
  spec post = layout.post(Int(at))
  proved require at != volume and layout.is_open(Int(at))
  claim @loads() == (old self).loads()
  claim @totals().has_shifted(
    totals,
    seat(layout, post.enclosing),
    seat_above(layout, Int(at)),
    amount_of(change),
  )
  claim @totals().has_only_changed_above(totals, layout, post.parent, change.committed)

  proof {
    nearest_is_above(layout, post.top)
    nearest_is_above(layout, post.parent)
  }

  if at.parent != at.enclosing.top { @charge_plain(at.parent, at.enclosing.top, change) }
}

// Charges the directories from this one up to, but not including, the top of its budget.
inline fn Tree.charge_plain(edit self, dir: Id, top: Id, change: Change) {
  spec layout = (old self).layout()
  spec totals = (old self).totals()
  proved require layout.place(Int(dir)).is_live
    and layout.post(layout.place(Int(dir)).budget).top == Int(top)
  claim @loads() == (old self).loads()
  claim @totals().has_shifted(totals, Int(top), Int(dir), amount_of(change))
  claim @totals().has_only_changed_above(totals, layout, Int(dir), change.committed)

  if change.is_zero() { return }
  var at = dir
  while at != top {
    invariant @layout() == layout
    invariant layout.place(Int(at)).is_live
      and layout.place(Int(at)).budget == layout.place(Int(dir)).budget
    invariant every other in 0..@nodes.size {
      if layout.is_inside(Int(at), other) { layout.is_inside(Int(dir), other) }
    }

    invariant @totals().has_shifted(totals, Int(at), Int(dir), amount_of(change))

    proof nearest_is_above(layout, Int(at))
    @add_to_plain(at, change)
    at = at.parent
  }
}

inline fn Tree.add_to_plain(edit self, dir: Id, change: Change) {
  spec layout = (old self).layout()
  spec totals = (old self).totals()
  spec place = layout.place(Int(dir))
  proved require place.is_live and layout.post(place.budget).top != Int(dir)
  claim @layout() == layout
  claim @totals().has_shifted(totals, place.parent, Int(dir), amount_of(change))
  claim @totals().has_only_changed_above(totals, layout, Int(dir), change.committed)

  proof nearest_is_above(layout, Int(dir))
  dir.used += change.used
  if change.committed != change.used { @reserved[dir] += change.committed - change.used }
  prove @layout() == layout
  proof one_changed(totals, @totals(), Int(dir))
}

// Makes a transfer that has passed `check_transfer`.
pub inline fn Tree.transfer(edit self, from: Id, to: Id, change: Change) {
  spec out_of = (old self).nearest(from)
  spec into = (old self).nearest(to)
  spec before = (old self).loads()
  require @is_live(from), @is_live(to), change.committed >= 0
  claim @loads()
    == if out_of == into {
      before
    } else {
      before.after(out_of, -change.committed).after(into, change.committed)
    }

  claim @totals().has_shifted((old self).totals(), Int(from), Int(to), amount_of(change))
  claim every dir in 0..@nodes.size {
    if not before.layout.is_inside(Int(from), dir) and not before.layout.is_inside(Int(to), dir) {
      @totals().of(dir) == (old self).totals().of(dir)
    }
  }

  claim @keeps_guarantees(old self, if out_of == into { outside } else { Int(to) })
  claim @keeps_budgets(old self, outside)

  if from == to { return }
  proof {
    above_nearest(@layout(), Int(from))
    above_nearest(@layout(), Int(to))
    nearest_is_above(@layout(), Int(from))
    nearest_is_above(@layout(), Int(to))
  }

  // It leaves every total before it's added to any, so none counts it twice in between.
  (source, target) = (@ledger_of(from), @ledger_of(to))
  @charge_plain(from, source.top, change.negated())
  if source != target {
    @charge_budgets(source, change.negated())
    @charge_budgets(target, change)
  }

  @charge_plain(to, target.top, change)
}

// Charges a file's blocks to another directory of the same budget, which always fits.
pub fn Tree.rehome(edit self, from: Id, to: Id, blocks: Size) {
  claim @totals().has_shifted((old self).totals(), Int(from), Int(to), Amount.of_files(blocks))
  claim @loads() == (old self).loads() and @nearest(from) == @nearest(to)
  claim @keeps_guarantees(old self, outside)
  claim @keeps_budgets(old self, outside)

  if @ledger_of(from) != @ledger_of(to) { panic("a file's names are all in one budget") }
  @transfer(from, to, Change.of_files(blocks))
}
