// Copies of a tree that are wiped of all that a check shouldn't visit. Each link that's wiped leads
// out of its list, so a call that followed one would panic.

// All that's left is the budgets around these directories. It has no directory's parent or total.
fn only_budgets_around(tree: Tree, dirs: [Id]) -> Tree {
  (no_dir, no_ledger) = (Id(tree.nodes.size), LedgerId(tree.ledgers.size))
  var wiped = Tree {
    ..tree,
    nodes: [],
    heads: SideTable<Id, Head>.filled_by(tree.heads.items, head => Head {
      ..head,
      ledger: no_ledger,
    }),
    reserved: SideTable.new(),
    children: Siblings.new(),
    ledgers: tree.ledgers.map(_ => {
      Ledger { account: Account.new(), enclosing: no_ledger, top: no_dir, parent: no_dir }
    }),
  }

  wiped.ledgers[volume] = tree.ledgers[volume]
  for dir in dirs {
    wiped.heads[dir] = tree.heads[dir]
    for at in route_up(tree, dir) {
      wiped.ledgers[tree.ledger_of(at)] = tree.ledgers[tree.ledger_of(at)]
    }
  }

  wiped
}

// The same, with what the public calls also need: these directories' own totals, and the parents on
// the way up from those in `climbed`. Every other directory's `used` is wrong.
pub fn wiped_except(tree: Tree, dirs: [Id], climbed: [Id]) -> Tree {
  var wiped = only_budgets_around(tree, dirs)
  wiped.nodes = tree.nodes.map(_ => Node { used: 999, parent: Id(tree.nodes.size) })
  wiped.reserved = tree.reserved
  for dir in dirs { wiped.nodes[dir].used = tree.nodes[dir].used }
  for dir in climbed {
    for at in route_up(tree, dir) { wiped.nodes[at].parent = tree.parent(at) }
  }

  wiped
}

// A directory and all those above it.
fn route_up(tree: Tree, dir: Id) -> List<Id> {
  var route: List<Id> = [dir], at = dir
  while at != root {
    at = tree.parent(at)
    route.push(at)
  }

  route
}
