part of tree

// Handing part of one budget's guarantee to another.

// The own budgets of two different directories, if the same one is the next out from both.
pub fn Tree.peer_budgets(self, one: Id, other: Id) -> (Budget, Budget)? {
  (first, second) = (try @own_ledger(one), try @own_ledger(other))
  if first == second or first.enclosing != second.enclosing { return none }
  (first.account.budget(), second.account.budget())
}

// Hands guarantee from a directory to its peer, unless that would break a ceiling or a guarantee
// around them. The giver must have that much, and it must fit under the taker's ceiling.
pub fn Tree.hand_over_if_room(edit self, giver: Id, taker: Id, blocks: Size) -> Blocked? {
  proved require @may_hand_over(giver, taker, blocks)
  claim (result is none) == (old self).has_room_to_hand_over(giver, taker, blocks)
  claim if blocks <= (old self).unused_guarantee(Int(giver)) { result is none }
  claim if result is not none { identical(self, old self) }
  claim if result is none { @has_handed_over(old self, giver, taker, blocks) }
  claim @totals().is_like((old self).totals())
  claim @spares_others(old self, giver, taker, blocks)
  claim @keeps_ceilings(old self, outside)

  (from, to) = (@ledger_of(giver), @ledger_of(taker))
  proof {
    outer_is_open(@layout(), Int(from))
    outer_is_open(@layout(), Int(to))
    above_outer(@layout(), Int(to))
  }

  lowered = Size(from.account.guarantee - blocks)
  raised = Size(to.account.guarantee + blocks)

  // The budgets around them see only the net change, so one that's full or over needn't refuse it.
  net = from.account.change_for(lowered).plus(to.account.change_for(raised))
  if @check_and_charge(from.enclosing, net) is some(blocked) { return blocked }
  prove net.committed <= 0 or blocks > (old self).unused_guarantee(Int(giver))
  prove every dir in 0..@nodes.size {
    @unused_guarantee(dir) >= (old self).unused_guarantee(dir)
      or (net.committed > 0 and (old self).layout().is_inside(Int(taker), dir))
  }

  prove @loads().of(Int(from)) == (old self).loads().of(Int(from))
  prove @loads().of(Int(to)) == (old self).loads().of(Int(to))

  // The budgets around them were charged above. The giver comes first, so that no plain directory
  // above both counts the blocks twice.
  _ = @replace_budget(from, from.account.limit, lowered)
  _ = @replace_budget(to, to.account.limit, raised)
  none
}
