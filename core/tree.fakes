// A copy in which all that's left is these directories, the budgets around them, and the plain
// directories above those in `climbed`. Every other link leads out of its list, so a call that
// followed one would panic, and every other total is wrong.
pub fn wiped_except(tree: Tree, dirs: [Id], climbed: [Id]) -> Tree {
  (no_dir, no_ledger) = (Id(tree.nodes.size), LedgerId(tree.ledgers.size))
  var wiped = Tree {
    ..tree,
    nodes: tree.nodes.map(_ => Node { used: 999, parent: no_dir }),
    heads: SideTable<Id, Head>.filled_by(tree.heads.items, head => Head {
      ..head,
      ledger: no_ledger,
    }),
    children: Siblings.new(),
    ledgers: tree.ledgers.map(_ => {
      Ledger { account: Account.new(), enclosing: no_ledger, top: no_dir, parent: no_dir }
    }),
  }

  for dir in dirs {
    wiped.heads[dir] = tree.heads[dir]
    wiped.nodes[dir].used = tree.nodes[dir].used
    var at = dir
    loop {
      wiped.ledgers[tree.budget_of(at)] = tree.ledgers[tree.budget_of(at)]
      if climbed.has(dir) { wiped.nodes[at].parent = tree.parent(at) }
      if at == root { break }
      at = tree.parent(at)
    }
  }

  wiped.ledgers[volume] = tree.ledgers[volume]
  wiped
}
