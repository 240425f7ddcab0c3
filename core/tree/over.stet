part of tree

// Finding the directories that are over their ceilings, without looking at any others' budgets.

// Updates a ledger's account, and keeps `over` right. Every change that may cross a ceiling goes
// through here. The tree is halfway through that change, so this takes just the fields it needs.
inline fn update_account(
  edit ledger: Ledger,
  at: LedgerId,
  edit over: Set<Id>,
  update: fn(edit Account) -> Change,
) -> Change {
  was_over = ledger.account.is_over()
  for_parent = update(edit ledger.account)
  if ledger.account.is_over() != was_over { relist(edit over, at, ledger.top, not was_over) }
  for_parent
}

fn relist(edit over: Set<Id>, at: LedgerId, dir: Id, is_over: Bool) {
  if not is_over {
    over.swap_remove(dir)
  } else if at == volume {
    panic("the volume is never over its capacity")
  } else {
    over.add(dir)
  }
}

// The directories at or below `top` that are over their ceilings, in no particular order.
pub fn Tree.over_inside(self, top: Id) -> List<Id> {
  spec layout = @layout()
  require @is_live(top)
  claim every dir: Id {
    result.has(dir) == (@over_by(Int(dir)) > 0 and layout.is_inside(Int(dir), Int(top)))
  }

  claim every i, dir in result {
    every j in 0..i { result[j] != dir }
  }

  // Whether each directory that has been passed is inside `top`, so that none is climbed twice.
  var known = Map.of_pairs([(root, false)]), route = List<Id>(), found = List<Id>()
  known[top] = true
  for dir in @over {
    invariant known.has(root) and known.has(top)
    invariant every other, answer in known { answer == layout.is_inside(Int(other), Int(top)) }
    invariant every other: Id {
      found.has(other)
        == (@over.has(other) and not _rest.has(other) and layout.is_inside(Int(other), Int(top)))
    }

    invariant every i, other in found {
      every j in 0..i { found[j] != other }
    }

    invariant route.is_empty()

    spec answer = layout.is_inside(Int(dir), Int(top))
    var at = dir
    while not known.has(at) {
      invariant @is_live(at) and layout.is_inside(Int(at), Int(top)) == answer
      invariant every step in route { layout.is_inside(Int(step), Int(top)) == answer }

      proof nearest_is_above(layout, Int(at))
      route.push(at)
      at = at.parent
    }

    is_inside = known[at]
    while route.pop() is some(step) {
      invariant known.has(root) and known.has(top)
      invariant every other, says in known { says == layout.is_inside(Int(other), Int(top)) }
      invariant every other in route { layout.is_inside(Int(other), Int(top)) == answer }

      known[step] = is_inside
    }

    if is_inside { found.push(dir) }
  }

  found
}
