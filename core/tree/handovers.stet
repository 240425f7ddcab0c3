part of tree

// Handing part of one budget's guarantee to another.

// The own budgets of two different directories, if the same one is the next out from both.
pub fn Tree.peer_budgets(self, one: Id, other: Id) -> (Budget, Budget)? {
  (first, second) = (try @own_budget(one), try @own_budget(other))
  if first == second or first.enclosing != second.enclosing { return none }
  (first.account.budget(), second.account.budget())
}

// Hands guarantee from a directory to its peer, unless that would break a ceiling or a guarantee
// around them. The giver must have that much, and it must fit under the taker's ceiling.
pub fn Tree.hand_over_if_room(edit self, giver: Id, taker: Id, blocks: Size) -> Blocked? {
  (from, to) = (@budget_of(giver), @budget_of(taker))
  lowered = Budget { ..from.account.budget(), guarantee: from.account.guarantee - blocks }
  raised = Budget { ..to.account.budget(), guarantee: to.account.guarantee + blocks }

  // The budgets around them see only the net change, so one that's full or over needn't refuse it.
  net = from.account.change_for(lowered).plus(to.account.change_for(raised))
  if @check_and_charge(from.enclosing, net) is some(blocked) { return blocked }

  // The giver comes first, so that no plain directory above both counts the blocks twice.
  @set_guarantee(from, lowered)
  @set_guarantee(to, raised)
  none
}

// Replaces a budget by one with the same ceiling, and charges as far as the next budget out.
fn Tree.set_guarantee(edit self, at: LedgerId, budget: Budget) {
  change = at.account.set_budget(budget)
  @charge_between(at, change)
}
