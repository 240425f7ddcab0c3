part of tree

// Finding the directories that are over their ceilings, without looking at any others' budgets.

// Keeps `over` right, once a budget's account has changed. The tree is halfway through that
// change, so this takes just the field that it needs.
fn relist(edit over: Set<Id>, at: LedgerId, ledger: Ledger) {
  hint.no_inline()
  if not ledger.account.is_over() {
    over.swap_remove(ledger.top)
  } else if at == volume {
    panic("the volume is never over its capacity")
  } else {
    over.add(ledger.top)
  }
}

// The directories at or below `top` that are over their ceilings, in no particular order.
pub fn Tree.over_inside(self, top: Id) -> List<Id> {
  require @is_live(top)

  // Whether each directory that has been passed is inside `top`, so that none is climbed twice.
  var known = Map.of_pairs([(root, false)]), route = List<Id>(), found = List<Id>()
  known[top] = true
  for dir in @over {
    var at = dir
    while not known.has(at) {
      route.push(at)
      at = at.parent
    }

    is_inside = known[at]
    while route.pop() is some(step) { known[step] = is_inside }
    if is_inside { found.push(dir) }
  }

  found
}
