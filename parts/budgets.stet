part of tenantfs

// `Budget { ceiling: 100, guarantee: 40 }`, in blocks. Either can be left out.
pub type Budget = account.Budget

// Gives a directory a budget, or replaces the one that it has. What the directory already holds and
// has promised must fit under the ceiling, and the guarantee must fit in room that's really free.
// No file may have a name inside it and another outside.
pub fn Volume.set_budget(edit self, dir: Dir, budget: Budget) fails Refusal {
  claim succeeds == (old self).may_have_budget(dir, budget, :refuse)
  claim if succeeds { @tree.budget(dir.id) == budget }
  claim @keeps_guarantees(old self, Int(dir.id))
  claim @tree.keeps_budgets(old @tree, Int(dir.id))

  @change_budget(dir, budget, :refuse)
}

// Does what `set_budget` does, even if the directory's total is over the new ceiling. It loses
// nothing, but until its total is down to that ceiling, any call that would raise it is refused.
pub fn Volume.downgrade(edit self, dir: Dir, budget: Budget) fails Refusal {
  claim succeeds == (old self).may_have_budget(dir, budget, :allow)
  claim if succeeds { @tree.budget(dir.id) == budget }
  claim @keeps_guarantees(old self, Int(dir.id))
  claim @tree.keeps_budgets(old @tree, Int(dir.id))
  claim @tree.keeps_ceilings(old @tree, Int(dir.id))

  @change_budget(dir, budget, :allow)
}

fn Volume.change_budget(edit self, dir: Dir, budget: Budget, if_over: IfOver) {
  id = @id_of(dir)
  if budget.ceiling is some(ceiling) and budget.guarantee > ceiling {
    fail Refusal.guarantee_over_ceiling
  }

  if @ties.is_crossed(id) { fail Refusal.link_across_budgets }
  @refuse_if(@tree.check_budget(id, budget, if_over))
  @tree.set_budget(id, budget)
}

// Takes away a directory's own budget, if it has one. The budgets inside it stay.
pub fn Volume.clear_budget(edit self, dir: Dir) fails Refusal {
  claim if (old self).has_dir(dir) { succeeds and @tree.budget(dir.id) is none } else { fails }
  claim @keeps_guarantees(old self, Int(dir.id))
  claim @tree.keeps_budgets(old @tree, Int(dir.id))

  @tree.clear_budget(@id_of(dir))
}

// Lowers one directory's guarantee by `blocks`, and raises another's by as much, in one step. Each
// must have a budget of its own, with the same nearest budget around them, or none. Handing over
// unused guarantee needs no room. What the giver has filled stays taken, so handing that over may.
pub fn Volume.hand_over(edit self, giver: Dir, taker: Dir, blocks: Size) fails Refusal {
  spec before = old @tree
  spec is_allowed = (old self).may_hand_over(giver, taker, blocks)
  claim succeeds == (is_allowed and before.has_room_to_hand_over(giver.id, taker.id, blocks))
  claim if succeeds { @tree.has_handed_over(before, giver.id, taker.id, blocks) }
  claim @tree.spares_others(before, giver.id, taker.id, blocks)

  // Unused guarantee can be handed over however full, or far over, the budgets around it are.
  claim if is_allowed and blocks <= before.unused_guarantee(Int(giver.id)) { succeeds }

  (from, to) = (@id_of(giver), @id_of(taker))
  (giving, taking) = @tree.peer_budgets(from, to) else fail Refusal.not_peers
  if blocks > giving.guarantee { fail Refusal.more_than_guaranteed }
  if taking.ceiling is some(ceiling) and taking.guarantee + blocks > ceiling {
    fail Refusal.guarantee_over_ceiling
  }

  verdict = @tree.hand_over_if_room(from, to, blocks)
  @refuse_if(verdict)
}

// A directory's own budget.
pub fn Volume.budget(self, dir: Dir) -> Budget? fails Refusal {
  claim if @has_dir(dir) { succeeds and result == @tree.budget(dir.id) }

  @tree.budget(@id_of(dir))
}

// The most blocks that can be written directly in a directory now, given every ceiling above it and
// everyone else's guarantees. Room that's guaranteed to a directory inside it doesn't count.
pub fn Volume.available(self, dir: Dir) -> Int fails Refusal {
  claim succeeds == @has_dir(dir)
  claim if succeeds {
    every blocks: Int { @tree.has_room(dir.id, blocks) == (blocks <= result) }
  }

  // An unused guarantee is there when it's wanted, in its own directory and the plain ones below,
  // however full the budgets around it are. proved.stet shows that what's offered can be written.
  claim if succeeds { result >= @tree.unused_guarantee(@tree.nearest_top(dir.id)) }

  @tree.available(@id_of(dir))
}

// The blocks that the files in a directory and below it take. A file with names in several of one
// budget's directories counts in just one of them.
pub fn Volume.used(self, dir: Dir) -> Int fails Refusal {
  claim if @has_dir(dir) { succeeds and result == @tree.totals().of(Int(dir.id)).used }

  @tree.footprint(@id_of(dir)).used
}

// The blocks that are held, and not yet written, for the guarantees on a directory and below it.
pub fn Volume.reserved(self, dir: Dir) -> Int fails Refusal {
  spec held = @tree.totals().of(Int(dir.id)).footprint()
  claim if @has_dir(dir) { succeeds and result == held.committed - held.used }

  footprint = @tree.footprint(@id_of(dir))
  footprint.committed - footprint.used
}

spec fn Volume.may_have_budget(self, dir: Dir, budget: Budget, if_over: IfOver) -> Bool {
  @has_dir(dir)
    and budget.guarantee <= (budget.ceiling else budget.guarantee)
    and not @ties.is_crossed(dir.id)
    and @tree.has_room_for(dir.id, budget, if_over)
}

// Whether a handover passes every check but the one for room.
spec fn Volume.may_hand_over(self, giver: Dir, taker: Dir, blocks: Int) -> Bool {
  @has_dir(giver) and @has_dir(taker) and @tree.may_hand_over(giver.id, taker.id, blocks)
}
