part of tree

// A quicker `check_and_charge`, for writes. The three nearest budgets, which are usually all there
// are, are checked on the way up and charged on the way back:
//
//   charge_from_first -> charge_from_second -> charge_from_third -> check_and_charge
//
// Each of the three is a `charge_step` that goes on to the next. They're separate functions so that
// they can be inlined, and each is proved alone.

inline fn Tree.charge_from_first(edit self, at: LedgerId, change: Change) -> Blocked? {
  proved require @layout().is_open(Int(at))
  claim @is_charged_if_room(old self, at, change, result)

  @charge_step(at, change, (edit tree, outer, rest) => tree.charge_from_second(outer, rest))
}

inline fn Tree.charge_from_second(edit self, at: LedgerId, change: Change) -> Blocked? {
  proved require @layout().is_open(Int(at))
  claim @is_charged_if_room(old self, at, change, result)

  @charge_step(at, change, (edit tree, outer, rest) => tree.charge_from_third(outer, rest))
}

inline fn Tree.charge_from_third(edit self, at: LedgerId, change: Change) -> Blocked? {
  proved require @layout().is_open(Int(at))
  claim @is_charged_if_room(old self, at, change, result)

  @charge_step(at, change, (edit tree, outer, rest) => tree.check_and_charge(outer, rest))
}

// Checks one budget, has `charge_outer` deal with those around it, and then charges it. A budget
// that's over its ceiling, or would be, is left to the loops, so this never changes who is over.
inline fn Tree.charge_step(
  edit self,
  at: LedgerId,
  change: Change,
  charge_outer: fn(edit Tree, LedgerId, Change) -> Blocked?,
) -> Blocked? {
  spec layout = (old self).layout()
  spec totals = (old self).totals()
  spec top = layout.post(Int(at)).top
  proved require layout.is_open(Int(at))
  claim @is_charged_if_room(old self, at, change, result)

  proof {
    after_by_steps(@loads(), Int(at), change.committed)
    if at != volume { above_outer(layout, Int(at)) }
  }

  if not @stays_within(at, change) { return @check_and_charge(at, change) }
  if at != volume {
    (enclosing, rest) = (at.enclosing, at.account.passed_up(change))
    if charge_outer(edit self, enclosing, rest) is some(blocked) { return blocked }
    @charge_between(at, rest)
  }

  // These steps keep the proof quick and steady.
  prove @layout() == layout and @loads().of(Int(at)) == (old self).loads().of(Int(at))
  prove @totals().has_only_changed_above(totals, layout, top, change.committed)
  @apply_within(at, change)
  prove @totals().has_shifted(totals, outside, seat(layout, Int(at)), amount_of(change))
  none
}

// Whether one budget is within its own ceiling both before and after a change.
inline fn Tree.stays_within(self, at: LedgerId, change: Change) -> Bool {
  spec loads = @loads()
  spec outer = @layout().outer(Int(at))
  proved require @layout().is_open(Int(at))
  claim at == volume or (@layout().has_outer(Int(at)) and @layout().is_open(outer))
  claim result == loads.of(Int(at)).stays_within(change.committed)
  claim if result {
    loads.fits(Int(at), change.committed)
      == (at == volume or loads.fits(outer, loads.of(Int(at)).passes_on(change.committed)))
  }

  proof { outer_is_open(@layout(), Int(at)) }

  at.account.stays_within(change)
}

// Does what `apply` does, for a budget that's known to stay within its ceiling. Asking again
// whether it has crossed that would add an eighth to a resize's instructions.
inline fn Tree.apply_within(edit self, at: LedgerId, change: Change) {
  spec load = (old self).loads().of(Int(at))
  spec layout = (old self).layout()
  spec top = layout.post(Int(at)).top
  proved require layout.is_open(Int(at)) and load.stays_within(change.committed)
  claim @layout() == layout
  claim @loads().all == (old self).loads().all.with_item_at(Int(at), load.plus(change.committed))
  claim @has_applied(old self, at, change)

  proof {
    nearest_is_above(layout, 0)
    nearest_is_above(layout, top)
  }

  _ = at.account.apply(change)
  prove @layout() == layout
  proof one_changed((old self).totals(), @totals(), top)
}
