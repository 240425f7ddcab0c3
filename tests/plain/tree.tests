// The directories' shape and their accounts. It knows nothing of names or files.
//
// Each directory has two links upward. A check follows `enclosing`, which skips from budget to
// budget, since a plain directory can neither refuse a change nor absorb it. A change that has been
// accepted follows `parent`, so that every directory knows its totals when it comes to be moved.
import ./account { Account, Budget, Change, Excess }

pub type Id = index of Tree.nodes

// The volume is a budget above the root directory, whose ceiling is the capacity. It's its own
// parent, and every walk upward ends there.
pub const volume = Id(0)

// `enclosing` is the nearest directory strictly above this one that has a budget.
type Node { parent: Id, enclosing: Id, account: Account }

// `position` is where the directory is among its parent's children. These are kept apart from the
// nodes, which is all that a write reads.
type Family { children: List<Id> = [], position: Size = 0 }

pub type Tree { nodes: List<Node>, families: SideTable<Id, Family>, vacant: List<Id> = [] }

// The innermost budget that a change doesn't fit in.
pub data Blocked { at: Id, excess: Excess }

pub fn Tree.new(capacity: Size) -> Tree {
  var account = Account.new()
  _ = account.set_budget(Budget { ceiling: capacity })
  Tree {
    nodes: [Node { parent: volume, enclosing: volume, account }],
    families: SideTable.with_size(1, Family {}),
  }
}

pub fn Tree.account(self, dir: Id) -> read Account { @nodes[dir].account }

pub fn Tree.parent(self, dir: Id) -> Id { @nodes[dir].parent }

pub fn Tree.children(self, dir: Id) -> [Id] { @families[dir].children }

// The budget that a file in this directory is charged to first, which may be the directory's own.
pub fn Tree.budget_of(self, dir: Id) -> Id {
  if dir.account.budget is none { dir.enclosing } else { dir }
}

// Adds an empty directory without a budget. It may get the id of one that was removed.
pub fn Tree.add(edit self, parent: Id) -> Id {
  node = Node { parent, enclosing: @budget_of(parent), account: Account.new() }
  dir = @vacant.pop() else Id(@nodes.size)
  if Int(dir) == @nodes.size {
    @nodes.push(node)
    @families.push(Family {})
  } else {
    @nodes[dir] = node
  }

  @join_parent(dir)
  dir
}

// Removes an empty directory, and releases its guarantee.
pub fn Tree.remove(edit self, dir: Id) {
  require @children(dir).is_empty() and @account(dir).used == 0

  @charge(dir.parent, dir.account.footprint().negated())
  @leave_parent(dir)
  @vacant.push(dir)
}

// The most blocks that could be written in this directory now.
pub fn Tree.available(self, dir: Id) -> Int {
  // Of a write, each budget sees only what the spare guarantees inside it haven't absorbed.
  var at = @budget_of(dir), absorbed = 0, most = Int.max_value()
  loop {
    account = at.account
    if account.ceiling() is some(ceiling) {
      most = min(most, absorbed + ceiling - account.committed)
    }

    if at == volume { return most }
    absorbed += account.spare()
    at = at.enclosing
  }
}

// Returns none if a change in this directory would break no ceiling and no guarantee.
pub fn Tree.check(self, dir: Id, change: Change) -> Blocked? {
  var at = @budget_of(dir), rest = change
  while rest.committed > 0 {
    if at.account.excess(rest) is some(excess) { return Blocked { at, excess } }
    if at == volume { break }
    rest = at.account.passed_up(rest)
    at = at.enclosing
  }

  none
}

// Returns none if taking `leaving` out of one directory and adding `arriving` to another would
// break nothing. A budget that encloses both sees only the net change, so a move within a full
// budget fits.
pub fn Tree.check_transfer(self, from: Id, leaving: Change, to: Id, arriving: Change) -> Blocked? {
  var source = @budget_of(from), source_depth = @budget_depth(source), loss = leaving.negated()
  var target = @budget_of(to), target_depth = @budget_depth(target), gain = arriving
  while source != target {
    if source_depth >= target_depth {
      loss = source.account.passed_up(loss)
      source = source.enclosing
      source_depth -= 1
    } else {
      if target.account.excess(gain) is some(excess) { return Blocked { at: target, excess } }
      gain = target.account.passed_up(gain)
      target = target.enclosing
      target_depth -= 1
    }
  }

  @check(target, gain.plus(loss))
}

fn Tree.budget_depth(self, budget: Id) -> Int {
  var at = budget, depth = 0
  while at != volume {
    at = at.enclosing
    depth += 1
  }

  depth
}

// Makes a change that has passed `check`.
pub fn Tree.charge(edit self, dir: Id, change: Change) {
  var at = dir, rest = change
  while not rest.is_zero() {
    rest = at.account.apply(rest)
    if at == volume { break }
    at = at.parent
  }
}

// Makes a transfer that has passed `check_transfer`.
pub fn Tree.transfer(edit self, from: Id, to: Id, change: Change) {
  if from == to { return }

  // In this order, no budget is over its ceiling in between.
  @charge(from, change.negated())
  @charge(to, change)
}

// Whether `dir` is `top`, or is somewhere below it.
pub fn Tree.is_inside(self, dir: Id, top: Id) -> Bool {
  var at = dir
  while at != top and at != volume { at = at.parent }
  at == top
}

// Gives a directory a parent that isn't inside it. Its footprint must have passed `check_transfer`.
pub fn Tree.move(edit self, dir: Id, parent: Id) {
  @transfer(dir.parent, parent, dir.account.footprint())
  @leave_parent(dir)
  dir.parent = parent
  dir.enclosing = @budget_of(parent)
  @join_parent(dir)
  @repoint_below(dir)
}

// Returns none if this directory could have this budget in place of the one that it has.
pub fn Tree.check_budget(self, dir: Id, budget: Budget) -> Blocked? {
  if dir.account.excess_under(budget) is some(excess) { return Blocked { at: dir, excess } }
  @check(dir.parent, dir.account.change_for(budget))
}

// Sets a budget that has passed `check_budget`, or takes one away, which always fits.
pub fn Tree.set_budget(edit self, dir: Id, budget: Budget?) {
  change = dir.account.set_budget(budget)
  @charge(dir.parent, change)
  @repoint_below(dir)
}

// Mends `enclosing` in the directories under this one, as far down as the next budgets.
fn Tree.repoint_below(edit self, top: Id) {
  enclosing = @budget_of(top)

  // They all agree with each other, so one of them shows whether there's anything to do.
  first = @children(top).first() else return
  if first.enclosing == enclosing { return }

  var waiting = copy @children(top)
  while waiting.pop() is some(dir) {
    dir.enclosing = enclosing
    if dir.account.budget is none { waiting.extend(@children(dir)) }
  }
}

fn Tree.join_parent(edit self, dir: Id) {
  @families[dir].position = @children(dir.parent).size
  @families[dir.parent].children.push(dir)
}

fn Tree.leave_parent(edit self, dir: Id) {
  position = @families[dir].position
  @families[dir.parent].children.swap_remove(position)
  if @children(dir.parent).get(position) is some(moved) { @families[moved].position = position }
}
