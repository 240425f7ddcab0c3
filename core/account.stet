// The arithmetic of one budget's space. Everything here is counted in blocks.

// A cap on a subtree, and a promise to it.
pub data Budget { ceiling: Size? = none, guarantee: Size = 0 }

// It has room for the sum of a few Sizes, and its range spares a check from testing for overflow.
pub type Delta = Int where -(1 << 58) <= it <= 1 << 58

// How an account's two totals go up or down.
pub data Change { used: Delta = 0, committed: Delta = 0 }

// By how much a change doesn't fit under a ceiling. If `is_promised`, the files alone would fit,
// but the room is held for guarantees.
pub data Excess { blocks: Int, is_promised: Bool }

// Stands for no ceiling, so that a check needs no branch. It's beyond any sum of a few Sizes.
const unlimited = 1 << 58

// A ceiling as an account keeps it.
pub type Limit = Int where 0 <= it <= unlimited

pub fn limit_of(budget: Budget) -> Limit { budget.ceiling else unlimited }

// `used` is what the files in the subtree take. `committed` adds the unused guarantees of the
// budgets below this directory, so an outsider's write finds that room already taken. After a
// downgrade, it may be over `limit`.
pub type Account {
  pub readonly limit: Limit = unlimited,
  pub readonly guarantee: Size = 0,
  pub readonly used: Int = 0,
  pub readonly committed: Int = 0,
} where 0 <= used <= committed <= unlimited and guarantee <= limit
  claim is_limit(@limit)

// The change that adding this many blocks of files makes, or removing them if it's negative.
pub fn Change.of_files(blocks: Delta) -> Change { Change { used: blocks, committed: blocks } }

pub fn Change.plus(self, other: Change) -> Change {
  Change { used: @used + other.used, committed: @committed + other.committed }
}

pub fn Change.negated(self) -> Change { Change { used: -@used, committed: -@committed } }

pub fn Change.is_zero(self) -> Bool { @used == 0 and @committed == 0 }

// An account with no ceiling and no guarantee, which holds this much already.
pub fn Account.new(totals: Change = Change {}) -> Account {
  Account { used: totals.used, committed: totals.committed }
}

pub fn Account.budget(self) -> Budget {
  claim result.guarantee == @guarantee
  claim if result.ceiling is some(ceiling) { ceiling == @limit }

  Budget { ceiling: Size.of(@limit), guarantee: @guarantee }
}

// The part of the guarantee that's neither written nor promised onward to a budget below.
pub fn Account.unused_guarantee(self) -> Size { max(@guarantee - @committed, 0) }

// How much more fits under this directory's own ceiling.
pub fn Account.room(self) -> Int { max(@limit - @committed, 0) }

pub fn Account.is_over(self) -> Bool { @committed > @limit }

// Whether it's within its ceiling both before and after this change.
pub fn Account.stays_within(self, change: Change) -> Bool {
  @committed + max(change.committed, 0) <= @limit
}

// By how much it's over its ceiling.
pub fn Account.overage(self) -> Int { max(@committed - @limit, 0) }

// What this directory adds to its parent's totals. A guarantee counts in full, used or not.
pub fn Account.footprint(self) -> Change {
  claim result.used == @used
  claim result.committed == max(@guarantee, @committed)

  Change { used: @used, committed: @committed + @unused_guarantee() }
}

// What the parent sees of a change that's made here. The guarantee absorbs the rest.
pub fn Account.passed_up(self, change: Change) -> Change {
  // Writing within a guarantee asks nothing of anyone else, and deleting doesn't give it away.
  claim if @committed <= @guarantee and change.committed <= @unused_guarantee() {
    result.committed == 0
  }

  after = max(@guarantee, @committed + change.committed)
  Change { used: change.used, committed: after - max(@guarantee, @committed) }
}

// Returns none if the change leaves this directory within its own ceiling, or no further over it.
pub fn Account.excess(self, change: Change) -> Excess? {
  claim (result is not none) == (change.committed > @room())

  if change.committed <= 0 { return none }
  excess_over(@limit, @used + change.used, @committed + change.committed)
}

// Returns none if what's here already fits under the budget's ceiling.
pub fn Account.excess_under(self, budget: Budget) -> Excess? {
  excess_over(try budget.ceiling, @used, @committed)
}

fn excess_over(ceiling: Limit, used: Int, committed: Int) -> Excess? {
  if committed <= ceiling { return none }
  Excess { blocks: committed - ceiling, is_promised: used <= ceiling }
}

// Makes a change that has been checked, and returns the change for the parent.
pub inline fn Account.apply(edit self, change: Change) -> Change {
  claim @limit == old @limit and @guarantee == old @guarantee
  claim @used == old @used + change.used and @committed == old @committed + change.committed

  // The parent's totals move by just what this directory's footprint does.
  claim result.used == @used - old @used
  claim result.committed == @footprint().committed - (old self).footprint().committed

  for_parent = @passed_up(change)
  (@used, @committed) = (@used + change.used, @committed + change.committed)
  for_parent
}

// What the parent would see if this directory had another guarantee.
pub fn Account.change_for(self, guarantee: Size) -> Change {
  Change { committed: max(guarantee, @committed) - @footprint().committed }
}

// Replaces the budget with one that has been checked, and returns the change for the parent.
pub fn Account.set_budget(edit self, limit: Limit, guarantee: Size) -> Change {
  proved require is_limit(limit)
  claim @limit == limit and @guarantee == guarantee
  claim @used == old @used and @committed == old @committed
  claim result.used == 0
  claim result.committed == @footprint().committed - (old self).footprint().committed

  for_parent = @change_for(guarantee)
  self = Account { ..self, limit, guarantee }
  for_parent
}

// Whether it stands for a ceiling, or for none.
pub spec fn is_limit(limit: Int) -> Bool { limit <= 1 << 56 or limit == unlimited }
