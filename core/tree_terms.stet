part of tree

// The terms that the tree's claims are written in. Nothing here is compiled.

spec data Ranks { by_dir: List<Int> }

pub spec fn Tree.layout(self) -> Layout {
  opaque

  claim result.places.size == @nodes.size and result.posts.size == @ledgers.size
  claim every dir in 0..@nodes.size { result.places[dir] == @place(dir) }
  claim every budget in 0..@ledgers.size { result.posts[budget] == post_of(@ledgers[budget]) }

  Layout {
    places: range_list(0, @nodes.size).map(dir => @place(dir)),
    posts: @ledgers.map(ledger => post_of(ledger)),
  }
}

spec fn Tree.place(self, dir: Int) -> Place {
  node = @nodes.get(dir) else return Place {}
  head = @heads.items.get(dir) else return Place {}
  Place {
    is_live: head.generation.is_in_use(),
    parent: Int(node.parent),
    budget: Int(head.ledger),
    rank: @ranks.by_dir.get(dir) else 0,
  }
}

spec fn post_of(ledger: Ledger) -> Post {
  Post { top: Int(ledger.top), parent: Int(ledger.parent), enclosing: Int(ledger.enclosing) }
}
