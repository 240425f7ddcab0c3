part of tree

// Tells the directories below `top` of its new nearest budget, as far down as the next budgets.
// The tree is halfway through a change, so this takes just the fields that it needs.
fn repoint(
  edit heads: SideTable<Id, Head>,
  edit ledgers: List<Ledger>,
  children: Siblings,
  top: Id,
) {
  spec before = Pointers { heads: (old heads).items, ledgers: old ledgers }
  spec nearest = before.budget(Int(top))
  proved require children.is_sound()
  proved require children.parent_of(before.top(nearest)) == no_parent
    or before.budget(before.top(nearest)) == nearest
  proved require every child: Int {
    children.parent_of(child) == Int(top) or before.follows(children, child)
  }

  claim Pointers { heads: heads.items, ledgers }.is_repointed(before, children, nearest)
  claim every child: Int {
    Pointers { heads: heads.items, ledgers }.follows(children, child)
  }

  ledger = heads[top].ledger
  var waiting: List<Id> = [top]
  while waiting.pop() is some(dir) {
    invariant Pointers { heads: heads.items, ledgers }.is_repointed(before, children, nearest)
    invariant every other in waiting {
      Pointers { heads: heads.items, ledgers }.budget(Int(other)) == nearest
    }

    invariant every child: Int {
      Pointers { heads: heads.items, ledgers }.follows(children, child)
        or any other in waiting { Int(other) == children.parent_of(child) }
    }

    var next = children.first(u32(dir))
    while next is some(child) {
      invariant next is not some(coming) or children.parent_of(coming) == Int(dir)
      invariant Pointers { heads: heads.items, ledgers }.is_repointed(before, children, nearest)
      invariant Pointers { heads: heads.items, ledgers }.budget(Int(dir)) == nearest

      // A directory is told its budget before it waits for its own children to be visited.
      invariant every other in waiting {
        Pointers { heads: heads.items, ledgers }.budget(Int(other)) == nearest
      }

      invariant every each_dir: Int {
        Pointers { heads: heads.items, ledgers }.follows(children, each_dir)
          or children.is_still_to_come(each_dir, Int(dir), next)
          or any other in waiting { Int(other) == children.parent_of(each_dir) }
      }

      its = Int(heads[Id(child)].ledger)
      if ledgers[its].top == Id(child) {
        ledgers[its].enclosing = ledger
      } else {
        heads[Id(child)].ledger = ledger
        if children.first(child) is not none { waiting.push(Id(child)) }
      }

      next = children.next(child)
    }
  }
}

spec data Pointers { heads: List<Head>, ledgers: List<Ledger> }

spec fn Pointers.budget(self, dir: Int) -> Int {
  if @heads.get(dir) is some(head) { Int(head.ledger) } else { 0 }
}

spec fn Pointers.top(self, budget: Int) -> Int {
  if @ledgers.get(budget) is some(ledger) { Int(ledger.top) } else { 0 }
}

spec fn Pointers.enclosing(self, budget: Int) -> Int {
  if @ledgers.get(budget) is some(ledger) { Int(ledger.enclosing) } else { 0 }
}

// Whether a directory, or else its own budget, points to its parent's nearest budget.
spec fn Pointers.follows(self, children: Siblings, dir: Int) -> Bool {
  (parent, budget) = (children.parent_of(dir), @budget(dir))
  parent == no_parent
    or @budget(parent) == if @top(budget) == dir { @enclosing(budget) } else { budget }
}

// Nothing has changed, except that some plain directories and inner budgets point to `nearest`.
spec fn Pointers.is_repointed(self, before: Pointers, children: Siblings, nearest: Int) -> Bool {
  @heads.size == before.heads.size
    and @ledgers.size == before.ledgers.size
    and (every dir, head in @heads {
      head.generation == before.heads[dir].generation
        and (@budget(dir) == before.budget(dir)
          or (@budget(dir) == nearest
            and before.top(before.budget(dir)) != dir
            and children.parent_of(dir) != no_parent))
    })
    and every budget, ledger in @ledgers {
      was = before.ledgers[budget]
      ledger.account == was.account
        and ledger.top == was.top
        and ledger.parent == was.parent
        and (ledger.enclosing == was.enclosing or children.parent_of(Int(was.top)) != no_parent)
    }
}
