// Says whether a hard link leads out of a subtree, without looking at its files.
//
// A tie joins two directories of one budget that name the same file. Each directory counts the ties
// that have exactly one end in its subtree. While it has any, it can't be cut off from its budget.
import ./tree { Id, Tree }

// A directory that's missing from either table has no ties, so a volume without hard links pays
// nothing. `partners` has each tie under both of its ends.
pub type Ties {
  crossings: SideTable<Id, Size> = SideTable.new(),
  partners: Map<Id, Map<Id, Size>> = Map(),
}

pub fn Ties.new() -> Ties { Ties {} }

// Whether some file has a name in this subtree and another outside it.
pub fn Ties.is_crossed(self, dir: Id) -> Bool { @crossings.get(dir) is some(count) and count > 0 }

pub fn Ties.tie(edit self, tree: Tree, one: Id, other: Id) { @adjust(tree, one, other, 1) }

pub fn Ties.untie(edit self, tree: Tree, one: Id, other: Id) { @adjust(tree, one, other, -1) }

// Call this just before a directory is given a new parent. Any ties that lead out of it will then
// pass other directories, so they're counted again.
pub fn Ties.prepare_for_move(edit self, tree: Tree, dir: Id, parent: Id) {
  if @is_crossed(dir) { @recount(tree, dir, parent) }
}

// Counts the ties that leave `dir` as they'll be once it has this parent. It takes them all
// together, since a walk for each would cost their number times the depth.
fn Ties.recount(edit self, tree: Tree, dir: Id, parent: Id) {
  require tree.ledger_of(dir) == tree.ledger_of(parent)

  top = tree.top_of(dir)
  far_ends = sum_by_subtree(tree, top, @far_ends(tree, dir))

  // While a directory has `dir` in it, the ties that end outside it cross it. Otherwise, those that
  // end inside it do.
  for (start, sign) in [(tree.parent(dir), -1), (parent, 1)] {
    var at = start
    while at != top {
      inside = far_ends.get(at) else 0
      outside_it = far_ends[top] - inside
      @add_crossings(at, sign * (outside_it - inside))
      at = tree.parent(at)
    }
  }
}

// Where the ties that leave a subtree end, and how many end there.
fn Ties.far_ends(self, tree: Tree, top: Id) -> List<(Id, Int)> {
  // A tie that leaves `top` crosses every directory on its way up, so the search can skip the rest.
  // If it finds one end of a tie that stays inside, it finds the other, for the same reason.
  var inside = Set.of([top]), waiting: List<Id> = [top]
  while waiting.pop() is some(dir) {
    tree.each_child(dir, child => {
      if not @is_crossed(child) { return }
      inside.add(child)
      waiting.push(child)
    })
  }

  var ends = List<(Id, Int)>()
  for one in inside {
    partners = @partners.get(one) else continue
    for other, count in partners {
      if not inside.has(other) { ends.push((other, count)) }
    }
  }

  ends
}

// Adds each count to its directory and those above it, as far as `top`, and visits none twice.
fn sum_by_subtree(tree: Tree, top: Id, counts: [(Id, Int)]) -> Map<Id, Int> {
  // Each directory comes after its parent.
  var sums = Map.of_pairs([(top, 0)]), route = List<Id>()
  for (dir, count) in counts {
    var at = dir
    while not sums.has(at) {
      route.push(at)
      at = tree.parent(at)
    }

    while route.pop() is some(step) { sums[step] = 0 }
    sums[dir] += count
  }

  for position in reverse 1..sums.size {
    (dir, sum) = (sums.key_at(position), sums.value_at(position))
    sums[tree.parent(dir)] += sum
  }

  sums
}

fn Ties.adjust(edit self, tree: Tree, one: Id, other: Id, count: Int) {
  @count_partner(one, other, count)
  @count_partner(other, one, count)
  @count_crossings(tree, one, other, count)
}

fn Ties.count_partner(edit self, dir: Id, partner: Id, count: Int) {
  edit partners = @partners.get_or_insert(dir, Map())
  partners.get_or_insert(partner, 0) += count
  if partners[partner] == 0 { partners.swap_remove(partner) }
  if partners.is_empty() { @partners.swap_remove(dir) }
}

// A tie crosses each directory from its two ends up to, but not including, the one where they meet.
fn Ties.count_crossings(edit self, tree: Tree, one: Id, other: Id, count: Int) {
  require tree.ledger_of(one) == tree.ledger_of(other)

  var deeper = (depth_in_budget(tree, one), one), higher = (depth_in_budget(tree, other), other)
  while deeper != higher {
    if deeper.0 < higher.0 { swap(edit deeper, edit higher) }
    (depth, dir) = deeper
    @add_crossings(dir, count)
    deeper = (depth - 1, tree.parent(dir))
  }
}

fn Ties.add_crossings(edit self, dir: Id, count: Int) {
  @crossings.items.grow_to(Int(dir) + 1, 0)
  @crossings[dir] += count
}

fn depth_in_budget(tree: Tree, dir: Id) -> Int {
  top = tree.top_of(dir)
  var at = dir, depth = 0
  while at != top {
    at = tree.parent(at)
    depth += 1
  }

  depth
}
