// The directories' shape and their accounts. It knows nothing of names or files.
//
// The budgets have a small table of their own, which is all that a check reads, since a plain
// directory can neither refuse a change nor absorb it. A change that has been accepted is also
// added to the plain directories above it, so that each knows its totals when it comes to be moved.
part repoint, tree_terms

import cost
import ./account { Account, Budget, Change, Delta, Excess }
import ./generation { Generation }
import ./layout {
  Layout, Place, Post, above_nearest, above_outer, leaf_added, leaf_removed, nearest_is_above,
  nearest_is_no_deeper, outer_is_open, root_has_all, same_parents, skip_to_budget,
}
import ./loads {
  Load, Loads, after_by_steps, depth, fits_as_one, fits_by_steps, no_blocks, spare_fits,
  stays_out_of_deeper,
}
import ./siblings { Siblings, no_parent }
import ./totals {
  Amount, Holding, Totals, childless, none_changed, one_changed, only_root_is_in_whole, outside,
  whole,
}

pub type Id = index of Tree.nodes
pub type LedgerId = index of Tree.ledgers

// It's its own parent.
pub const root = Id(0)

// The volume is a budget whose ceiling is the capacity. Every walk upward ends there. It holds just
// what the root does, so it's the root's ledger too, until that gets a budget of its own.
const volume = LedgerId(0)

// `used` means nothing while the directory has a ledger.
type Node { used: Int = 0, parent: Id }

// What nearly every call needs to know of a directory, kept apart so that more of it stays in the
// cache. `ledger` is the nearest budget's, which may be the directory's own.
type Head { generation: Generation, ledger: LedgerId }

// A budget, on the directory `top`. `enclosing` is the next one out.
type Ledger { account: Account, enclosing: LedgerId, top: Id, parent: Id }

pub type Tree {
  nodes: List<Node>,
  heads: SideTable<Id, Head>,
  // For a plain directory, the unused guarantees of the budgets below it.
  reserved: SideTable<Id, Size>,
  children: Siblings,
  ledgers: List<Ledger>,
  vacant: List<Id> = [],
  vacant_ledgers: List<LedgerId> = [],
  pub readonly capacity: ProofOnly<Size>,
  ranks: ProofOnly<Ranks> = proof_only(Ranks { by_dir: [0] }),
}
  claim @heads.items.size == @nodes.size and @reserved.items.size == @nodes.size
  claim @ranks.by_dir.size == @nodes.size
  claim @layout().is_valid()
  claim @ledgers.first() is some(outermost)
    and outermost.account.guarantee == 0
    and outermost.account.limit == @capacity
  claim @children.is_sound()
  claim every dir: Int {
    @children.parent_of(dir)
      == if dir != 0 and @place(dir).is_live { @place(dir).parent } else { no_parent }
  }
  claim every i, dir in @vacant {
    Int(dir) < @nodes.size
      and not @place(Int(dir)).is_live
      and every j in 0..i { @vacant[j] != dir }
  }
  claim every i, ledger in @vacant_ledgers {
    Int(ledger) < @ledgers.size
      and not @layout().is_open(Int(ledger))
      and every j in 0..i { @vacant_ledgers[j] != ledger }
  }

// The innermost budget that a change doesn't fit in. `at` is none for the volume's capacity.
pub data Blocked { at: Id?, excess: Excess }

pub fn Tree.new(capacity: Size) -> Tree {
  claim result.capacity == capacity
  claim result.totals().dirs == [Holding { parent: whole }]
    and result.totals().volume.own() == Amount {}

  var account = Account.new()
  var children = Siblings.new()
  var head = Head { generation: generation.unused, ledger: volume }

  _ = account.set_budget(Budget { ceiling: capacity })
  children.add_parent(u32(root))
  head.generation.begin()
  Tree {
    nodes: [Node { parent: root }],
    heads: SideTable.with_size(1, head),
    reserved: SideTable.with_size(1, 0),
    children,
    ledgers: [Ledger { account, enclosing: volume, top: root, parent: root }],
    capacity: proof_only(capacity),
  }
}

pub fn Tree.generation(self, dir: Id) -> Generation { @heads[dir].generation }

pub fn Tree.has(self, dir: Id, generation: Generation) -> Bool {
  @is_live(dir) and @generation(dir) == generation
}

pub fn Tree.is_live(self, dir: Id) -> Bool {
  @heads.get(dir) is some(head) and head.generation.is_in_use()
}

// Starts loading a directory's total and its nearest budget. It needn't exist any longer.
pub inline fn Tree.prefetch_budget(self, dir: Id) {
  // Directories that were made together are stored together, so its parents are often just before.
  for back in [0, 4, 8, 12] { @nodes.prefetch(Int(dir) - back) }
  if @heads.get(dir) is some(head) { @ledgers.prefetch(Int(head.ledger)) }
}

pub fn Tree.parent(self, dir: Id) -> Id { dir.parent }

pub fn Tree.has_children(self, dir: Id) -> Bool { @children.first(u32(dir)) is not none }

pub fn Tree.each_child(self, dir: Id, visit: fn(Id)) {
  @children.each(u32(dir), child => visit(Id(child)))
}

// The budget that a file in this directory is charged to first, which may be the directory's own.
pub fn Tree.budget_of(self, dir: Id) -> LedgerId { @heads[dir].ledger }

// The directory that has that budget, or else the root.
pub fn Tree.top_of(self, dir: Id) -> Id { @budget_of(dir).top }

fn Tree.own_budget(self, dir: Id) -> LedgerId? {
  ledger = @budget_of(dir)
  if ledger.top == dir and ledger != volume { ledger } else { none }
}

pub fn Tree.budget(self, dir: Id) -> Budget? { (try @own_budget(dir)).account.budget() }

// What a directory adds to its parent's totals.
pub fn Tree.footprint(self, dir: Id) -> Change {
  require @is_live(dir)
  claim amount_of(result) == @totals().of(Int(dir)).footprint()
  claim cost.steps() <= 0

  ledger = @budget_of(dir)
  if ledger.top == dir { return ledger.account.footprint() }
  Change { used: dir.used, committed: dir.used + @reserved[dir] }
}

// What the nearest budget was guaranteed, less what has been written there or promised to the
// budgets inside it.
pub spec fn Tree.spare_guarantee(self, dir: Id) -> Int {
  head = @heads.get(dir) else return 0
  @spare_in(head.ledger)
}

spec fn Tree.spare_in(self, ledger: LedgerId) -> Int {
  nearest = @ledgers.get(Int(ledger)) else return 0
  max(nearest.account.guarantee - nearest.account.committed, 0)
}

// Adds an empty directory without a budget. It may get the id of one that was removed.
pub fn Tree.add(edit self, parent: Id) -> Id {
  require @is_live(parent)
  claim @totals().is_like((old self).totals())
  claim @keeps_guarantees(old self, outside)

  ledger = @budget_of(parent)
  dir = @vacant.pop() else @new_id()
  spec totals = @totals()
  proof none_changed((old self).totals(), totals)
  spec before = @layout()
  proof nearest_is_above(before, Int(parent))
  @ranks =
    proof_only(Ranks { by_dir: @ranks.by_dir.with_item_at(Int(dir), @place(Int(parent)).rank + 1) })
  @nodes[dir] = Node { parent }
  @reserved[dir] = 0
  @heads[dir].generation.begin()
  @heads[dir].ledger = ledger
  @children.join(u32(parent), u32(dir))

  spec after = @layout()
  prove after.posts == before.posts
  prove after.places == before.places.with_item_at(Int(dir), after.place(Int(dir)))
  proof leaf_added(before, after, Int(dir))
  proof one_changed(totals, @totals(), Int(dir))
  dir
}

fn Tree.new_id(edit self) -> Id {
  dir = Id(@nodes.size)
  @nodes.push(Node { parent: root })
  @heads.push(Head { generation: generation.unused, ledger: volume })
  @reserved.push(0)
  @children.add_parent(u32(dir))
  @ranks = proof_only(Ranks { by_dir: @ranks.by_dir + [0] })
  dir
}

// Removes an empty directory, and releases its guarantee.
pub fn Tree.remove(edit self, dir: Id) {
  require @is_live(dir), dir != root, not @has_children(dir)
  claim @totals().is_like((old self).totals())
  claim @keeps_guarantees(old self, Int(dir))

  @clear_budget(dir)
  if dir.used != 0 or @reserved[dir] != 0 { panic("an empty directory holds no blocks") }
  spec totals = @totals()
  spec before = @layout()
  prove every other in 1..@nodes.size { @children.parent_of(other) != Int(dir) }
  @children.leave(u32(dir.parent), u32(dir))
  if @heads[dir].generation.end() { @vacant.push(dir) }

  spec after = @layout()
  prove after.posts == before.posts
  prove after.places == before.places.with_item_at(Int(dir), after.place(Int(dir)))
  proof leaf_removed(before, after, Int(dir))
  proof one_changed(totals, @totals(), Int(dir))
}

// The most blocks that could be written in this directory now.
pub fn Tree.available(self, dir: Id) -> Int {
  require @is_live(dir)

  // However full the budgets around it are, a budget is offered its spare guarantee.
  claim result >= @spare_guarantee(dir)
  claim every blocks: Int { @has_room(dir, blocks) == (blocks <= result) }
  claim cost.steps() <= @budgets_around(dir)

  // Of a write, each budget sees only what the spare guarantees inside it haven't absorbed.
  var at = @budget_of(dir), absorbed = 0, most = Int.max_value()
  spec first = at
  spec spare = @spare_guarantee(dir)
  spec loads = @loads()
  proof nearest_is_above(@layout(), Int(dir))
  prove every blocks: Int {
    if blocks <= 0 { @has_room(dir, blocks) }
  } by {
    fits_by_steps(loads, Int(at), blocks)
  }

  loop {
    decreases depth(@layout(), Int(at))
    invariant cost.steps() + depth(@layout(), Int(at)) <= depth(@layout(), Int(first))
    invariant most >= spare and absorbed >= 0 and (absorbed >= spare or at == first)
    invariant @layout().is_open(Int(at))
    invariant every blocks: Int {
      blocks < 0
        or @has_room(dir, blocks)
          == (blocks <= most and loads.fits(Int(at), max(blocks - absorbed, 0)))
    }

    proof outer_is_open(@layout(), Int(at))
    account = at.account
    most = min(most, absorbed + account.limit - account.committed)
    prove every blocks: Int {
      blocks < 0
        or @has_room(dir, blocks)
          == (blocks <= most
            and (at == volume
              or loads.fits(
                Int(@ledgers[at].enclosing),
                max(blocks - absorbed - account.spare(), 0),
              )))
    } by {
      fits_by_steps(loads, Int(at), max(blocks - absorbed, 0))
    }

    if at == volume { return most }
    absorbed += account.spare()
    at = at.enclosing
  }
}

// Returns none if a change in this budget would break no ceiling and no guarantee.
fn Tree.check_from(self, first: LedgerId, change: Change) -> Blocked? {
  // Nothing stands in the way of a budget's spare guarantee.
  spec is_guaranteed = change.committed <= @spare_in(first)
  proved require @layout().is_open(Int(first))
  claim if is_guaranteed { result is none }
  claim (result is none) == @loads().fits(Int(first), change.committed)
  claim cost.steps() <= depth(@layout(), Int(first)) + 1

  var at = first, rest = change
  while rest.committed > 0 {
    decreases depth(@layout(), Int(at))
    invariant cost.steps() + depth(@layout(), Int(at)) <= depth(@layout(), Int(first))
    invariant if is_guaranteed { rest.committed <= 0 or (at == first and rest == change) }
    invariant @layout().is_open(Int(at))
    invariant @loads().fits(Int(at), rest.committed) == @loads().fits(Int(first), change.committed)

    proof {
      outer_is_open(@layout(), Int(at))
      fits_by_steps(@loads(), Int(at), rest.committed)
    }

    if at.account.excess(rest) is some(excess) { return @blocked(at, excess) }
    if at == volume { break }
    rest = at.account.passed_up(rest)
    at = at.enclosing
  }

  proof fits_by_steps(@loads(), Int(at), rest.committed)
  none
}

fn Tree.blocked(self, ledger: LedgerId, excess: Excess) -> Blocked {
  Blocked { at: if ledger == volume { none } else { some(ledger.top) }, excess }
}

// Returns none if taking `leaving` out of one directory and adding `arriving` to another would
// break nothing. A budget that encloses both sees only the net change, so a move within a full
// budget fits.
pub fn Tree.check_transfer(self, from: Id, leaving: Change, to: Id, arriving: Change) -> Blocked? {
  require @is_live(from), @is_live(to), leaving.committed >= 0
  claim (result is none) == @has_room_after(from, leaving.committed, to, arriving.committed)
  claim cost.steps() <= 2 * (@budgets_around(from) + @budgets_around(to))

  spec loads = @loads()
  spec layout = @layout()
  spec lighter = loads.after(@nearest(from), -leaving.committed)
  prove lighter.is_valid()
  proof {
    nearest_is_above(layout, Int(from))
    nearest_is_above(layout, Int(to))
  }

  var source = @budget_of(from), source_depth = @budget_depth(source), loss = leaving.negated()
  var target = @budget_of(to), target_depth = @budget_depth(target), gain = arriving
  while source != target {
    decreases source_depth + target_depth
    invariant cost.steps() + source_depth + target_depth + 4
      <= 2 * (@budgets_around(from) + @budgets_around(to))
    invariant layout.is_open(Int(source)) and source_depth == depth(layout, Int(source))
    invariant layout.is_open(Int(target)) and target_depth == depth(layout, Int(target))
    invariant lighter.fits(Int(target), gain.committed)
      == lighter.fits(@nearest(to), arriving.committed)
    invariant every budget in 0..@ledgers.size {
      if budget == Int(target) or depth(layout, budget) < target_depth {
        lighter.of(budget) == loads.load_after(Int(source), loss.committed, budget)
      }
    }

    proof {
      outer_is_open(layout, Int(source))
      outer_is_open(layout, Int(target))
    }

    if source_depth >= target_depth {
      prove source != volume
      loss = source.account.passed_up(loss)
      source = source.enclosing
      source_depth -= 1
    } else {
      proof {
        stays_out_of_deeper(loads, Int(source), loss.committed, Int(target))
        fits_by_steps(lighter, Int(target), gain.committed)
        prove target != volume and lighter.of(Int(target)) == loads.of(Int(target))
      }

      if target.account.excess(gain) is some(excess) { return @blocked(target, excess) }
      gain = target.account.passed_up(gain)
      target = target.enclosing
      target_depth -= 1
    }
  }

  proof fits_as_one(loads, lighter, Int(target), loss.committed, gain.committed)
  @check_from(target, gain.plus(loss))
}

fn Tree.budget_depth(self, ledger: LedgerId) -> Int {
  proved require @layout().is_open(Int(ledger))
  claim result == depth(@layout(), Int(ledger))
  claim cost.steps() <= result

  var at = ledger, steps = 0
  while at != volume {
    decreases depth(@layout(), Int(at))
    invariant cost.steps() <= steps
    invariant @layout().is_open(Int(at))
    invariant steps + depth(@layout(), Int(at)) == depth(@layout(), Int(ledger))

    proof outer_is_open(@layout(), Int(at))
    at = at.enclosing
    steps += 1
  }

  steps
}

// Adds blocks of files that are known to fit, or takes some away.
pub inline fn Tree.charge(edit self, dir: Id, blocks: Delta) {
  require @is_live(dir)
  claim @has_added(old self, dir, blocks)

  proof {
    nearest_is_above(@layout(), Int(dir))
    above_nearest(@layout(), Int(dir))
  }

  ledger = @budget_of(dir)
  @charge_budgets(ledger, Change.of_files(blocks))
  @charge_plain(dir, ledger.top, Change.of_files(blocks))
}

// Charges blocks of files, unless that would break a ceiling or a guarantee.
pub inline fn Tree.charge_if_room(edit self, dir: Id, blocks: Delta) -> Blocked? {
  require blocks == 0 or @is_live(dir)

  // A budget can always use its spare guarantee, and a refusal changes nothing.
  claim if blocks <= (old self).spare_guarantee(dir) { result is none }
  claim if result is not none { identical(self, old self) }
  claim (result is none) == (old self).has_room(dir, blocks)
  claim if result is none { @has_added(old self, dir, blocks) }
  claim if result is not none { cost.steps() <= (old self).budgets_around(dir) }

  if blocks == 0 {
    proof no_blocks(@loads(), @nearest(dir))
    return none
  }

  proof {
    nearest_is_above(@layout(), Int(dir))
    above_nearest(@layout(), Int(dir))
    spare_fits(@loads(), @nearest(dir), blocks)
  }

  nearest = @budget_of(dir)
  change = Change.of_files(blocks)
  verdict = @charge_three(nearest, change)
  if verdict is none { @charge_plain(dir, nearest.top, change) }
  verdict
}

// The three nearest budgets, which are usually all there are, are checked on the way up and charged
// on the way back, which is quicker than two loops. Each is a function, so that it's proved alone.
inline fn Tree.charge_three(edit self, at: LedgerId, change: Change) -> Blocked? {
  proved require @layout().is_open(Int(at))
  claim @is_charged_if_room(old self, at, change, result)
  claim if result is not none { cost.steps() <= depth((old self).layout(), Int(at)) + 1 }

  proof {
    after_by_steps(@loads(), Int(at), change.committed)
    if at != volume { above_outer(@layout(), Int(at)) }
  }

  @charge_last(at, change, (edit tree, outer, rest) => tree.charge_two(outer, rest))
}

inline fn Tree.charge_two(edit self, at: LedgerId, change: Change) -> Blocked? {
  proved require @layout().is_open(Int(at))
  claim @is_charged_if_room(old self, at, change, result)
  claim if result is not none { cost.steps() <= depth((old self).layout(), Int(at)) + 1 }

  proof {
    after_by_steps(@loads(), Int(at), change.committed)
    if at != volume { above_outer(@layout(), Int(at)) }
  }

  @charge_last(at, change, (edit tree, outer, rest) => tree.charge_one(outer, rest))
}

inline fn Tree.charge_one(edit self, at: LedgerId, change: Change) -> Blocked? {
  proved require @layout().is_open(Int(at))
  claim @is_charged_if_room(old self, at, change, result)
  claim if result is not none { cost.steps() <= depth((old self).layout(), Int(at)) + 1 }

  proof {
    after_by_steps(@loads(), Int(at), change.committed)
    if at != volume { above_outer(@layout(), Int(at)) }
  }

  @charge_last(at, change, (edit tree, outer, rest) => tree.check_and_charge(outer, rest))
}

// Charges one budget if the change fits there, and `outer` has charged those around it.
inline fn Tree.charge_last(
  edit self,
  at: LedgerId,
  change: Change,
  outer: fn(edit Tree, LedgerId, Change) -> Blocked?,
) -> Blocked? {
  if @excess_at(at, change) is some(excess) { return @blocked(at, excess) }
  if at != volume {
    (enclosing, rest) = (at.enclosing, at.account.passed_up(change))
    if outer(edit self, enclosing, rest) is some(blocked) { return blocked }
    @charge_between(at, rest)
  }

  _ = @apply(at, change)
  none
}

// Returns none if a change fits under one budget's own ceiling.
inline fn Tree.excess_at(self, at: LedgerId, change: Change) -> Excess? {
  spec loads = @loads()
  spec outer = @layout().outer(Int(at))
  proved require @layout().is_open(Int(at))
  claim at == volume or (@layout().has_outer(Int(at)) and @layout().is_open(outer))
  claim loads.fits(Int(at), change.committed)
    == (result is none
      and (at == volume or loads.fits(outer, loads.of(Int(at)).passes_on(change.committed))))

  proof {
    outer_is_open(@layout(), Int(at))
    fits_by_steps(loads, Int(at), change.committed)
  }

  at.account.excess(change)
}

fn Tree.check_and_charge(edit self, first: LedgerId, change: Change) -> Blocked? {
  proved require @layout().is_open(Int(first))
  claim if change.committed <= 0 { result is none }
  claim @is_charged_if_room(old self, first, change, result)
  claim if result is not none { cost.steps() <= depth((old self).layout(), Int(first)) + 1 }

  verdict = @check_from(first, change)
  if verdict is none { @charge_budgets(first, change) }
  verdict
}

// Charges a budget and everything above it.
fn Tree.charge_budgets(edit self, first: LedgerId, change: Change) {
  spec before = (old self).loads()
  spec layout = (old self).layout()
  spec totals = (old self).totals()
  spec top = layout.post(Int(first)).top
  proved require layout.is_open(Int(first))
  claim @is_charged(old self, first, change)

  var at = first, rest = change
  while not rest.is_zero() {
    invariant @layout() == layout and layout.is_open(Int(at))
    invariant every budget in 0..@ledgers.size {
      @loads().of(budget).plus(before.rise(Int(at), rest.committed, budget))
        == before.load_after(Int(first), change.committed, budget)
    }

    invariant every budget in 0..@ledgers.size {
      layout.level(budget) > layout.level(Int(at)) or @loads().of(budget) == before.of(budget)
    }

    invariant change.committed > 0 or rest.committed <= 0
    invariant every dir in 0..@nodes.size {
      if layout.is_inside(layout.post(Int(at)).top, dir) { layout.is_inside(top, dir) }
    }

    invariant @totals().has_only_changed_above(totals, layout, top, change.committed)
    invariant every dir: Int {
      dir == outside
        or @totals().direct(dir).plus(amount_of(rest).only_if(dir == seat(layout, Int(at))))
          == totals.direct(dir).plus(amount_of(change).only_if(dir == seat(layout, Int(first))))
    }

    proof {
      outer_is_open(layout, Int(at))
      if at != volume { above_outer(layout, Int(at)) }
    }

    rest = @apply(at, rest)
    if at == volume { return }
    @charge_between(at, rest)
    at = at.enclosing
  }
}

// Charges just one budget, and returns the change for the directory above it.
inline fn Tree.apply(edit self, at: LedgerId, change: Change) -> Change {
  spec load = (old self).loads().of(Int(at))
  spec layout = (old self).layout()
  spec totals = (old self).totals()
  spec top = layout.post(Int(at)).top
  proved require layout.is_open(Int(at))
  claim @layout() == layout
  claim @loads().all == (old self).loads().all.with_item_at(Int(at), load.plus(change.committed))
  claim result.used == change.used and result.committed == load.passes_on(change.committed)
  claim @totals().has_only_changed_above(totals, layout, top, change.committed)
  claim every dir: Int {
    dir == outside
      or @totals().direct(dir).plus(amount_of(result).only_if(dir == seat_above(layout, Int(at))))
        == totals.direct(dir).plus(amount_of(change).only_if(dir == seat(layout, Int(at))))
  }

  proof {
    nearest_is_above(layout, 0)
    nearest_is_above(layout, top)
  }

  for_parent = at.account.apply(change)
  prove @layout() == layout
  proof one_changed(totals, @totals(), top)
  for_parent
}

// Charges the plain directories between a budget and the next one out.
inline fn Tree.charge_between(edit self, at: LedgerId, change: Change) {
  spec layout = (old self).layout()
  spec totals = (old self).totals()
  spec post = layout.post(Int(at))
  proved require at != volume and layout.is_open(Int(at))
  claim @loads() == (old self).loads()
  claim @totals().has_shifted(
    totals,
    seat(layout, post.enclosing),
    seat_above(layout, Int(at)),
    amount_of(change),
  )
  claim @totals().has_only_changed_above(totals, layout, post.parent, change.committed)

  proof {
    nearest_is_above(layout, post.top)
    nearest_is_above(layout, post.parent)
  }

  if at.parent != at.enclosing.top { @charge_plain(at.parent, at.enclosing.top, change) }
}

// Charges the directories from this one up to, but not including, the top of its budget.
fn Tree.charge_plain(edit self, dir: Id, top: Id, change: Change) {
  spec layout = (old self).layout()
  spec totals = (old self).totals()
  proved require layout.place(Int(dir)).is_live
    and layout.post(layout.place(Int(dir)).budget).top == Int(top)
  claim @loads() == (old self).loads()
  claim @totals().has_shifted(totals, Int(top), Int(dir), amount_of(change))
  claim @totals().has_only_changed_above(totals, layout, Int(dir), change.committed)

  if change.is_zero() { return }
  var at = dir
  while at != top {
    invariant @layout() == layout
    invariant layout.place(Int(at)).is_live
      and layout.place(Int(at)).budget == layout.place(Int(dir)).budget
    invariant every other in 0..@nodes.size {
      if layout.is_inside(Int(at), other) { layout.is_inside(Int(dir), other) }
    }

    invariant @totals().has_shifted(totals, Int(at), Int(dir), amount_of(change))
    invariant @totals().has_only_changed_above(totals, layout, Int(dir), change.committed)

    proof nearest_is_above(layout, Int(at))
    @add_to_plain(at, change)
    at = at.parent
  }
}

inline fn Tree.add_to_plain(edit self, dir: Id, change: Change) {
  spec layout = (old self).layout()
  spec totals = (old self).totals()
  spec place = layout.place(Int(dir))
  proved require place.is_live and layout.post(place.budget).top != Int(dir)
  claim @layout() == layout
  claim @totals().has_shifted(totals, place.parent, Int(dir), amount_of(change))
  claim @totals().has_only_changed_above(totals, layout, Int(dir), change.committed)

  proof nearest_is_above(layout, Int(dir))
  dir.used += change.used
  if change.committed != change.used { @reserved[dir] += change.committed - change.used }
  prove @layout() == layout
  proof one_changed(totals, @totals(), Int(dir))
}

// Makes a transfer that has passed `check_transfer`.
pub fn Tree.transfer(edit self, from: Id, to: Id, change: Change) {
  spec out_of = (old self).nearest(from)
  spec into = (old self).nearest(to)
  spec before = (old self).loads()
  require @is_live(from), @is_live(to), change.committed >= 0
  claim @loads()
    == if out_of == into {
      before
    } else {
      before.after(out_of, -change.committed).after(into, change.committed)
    }

  claim @totals().has_shifted((old self).totals(), Int(from), Int(to), amount_of(change))
  claim every dir in 0..@nodes.size {
    if not before.layout.is_inside(Int(from), dir) and not before.layout.is_inside(Int(to), dir) {
      @totals().of(dir) == (old self).totals().of(dir)
    }
  }

  claim @keeps_guarantees(old self, if out_of == into { outside } else { Int(to) })

  if from == to { return }
  proof {
    above_nearest(@layout(), Int(from))
    above_nearest(@layout(), Int(to))
    nearest_is_above(@layout(), Int(from))
    nearest_is_above(@layout(), Int(to))
  }

  // In this order, no budget is over its ceiling in between.
  (source, target) = (@budget_of(from), @budget_of(to))
  if source != target {
    @charge_budgets(source, change.negated())
    @charge_budgets(target, change)
  }

  @charge_plain(from, source.top, change.negated())
  @charge_plain(to, target.top, change)
}

// Charges a file's blocks to another directory of the same budget, which always fits.
pub fn Tree.rehome(edit self, from: Id, to: Id, blocks: Size) {
  claim @totals().has_shifted((old self).totals(), Int(from), Int(to), Amount.of_files(blocks))
  claim @loads() == (old self).loads()
  claim @keeps_guarantees(old self, outside)

  if @budget_of(from) != @budget_of(to) { panic("a file's names are all in one budget") }
  @transfer(from, to, Change.of_files(blocks))
}

// Whether `dir` is `top`, or is somewhere below it.
pub fn Tree.is_inside(self, dir: Id, top: Id) -> Bool {
  spec layout = @layout()
  require @is_live(dir), @is_live(top)
  claim result == layout.is_inside(Int(dir), Int(top))
  claim cost.steps() <= layout.dirs_above(Int(dir)) + 1

  // Skip from budget to budget, as far as the one that `top` is in.
  goal = @budget_of(top)
  var at = dir, ledger = @budget_of(dir)
  while ledger != goal {
    decreases layout.place(Int(at)).rank
    invariant cost.steps() + layout.dirs_above(Int(at)) <= layout.dirs_above(Int(dir))
    invariant @is_live(at) and @budget_of(at) == ledger
    invariant layout.is_inside(Int(at), Int(top)) == layout.is_inside(Int(dir), Int(top))

    proof {
      nearest_is_above(layout, Int(at))
      nearest_is_no_deeper(layout, Int(at))
      skip_to_budget(layout, Int(at), Int(top))
    }

    if ledger.top == root { return false }
    at = ledger.parent
    ledger = ledger.enclosing
  }

  proof nearest_is_above(layout, Int(at))
  if top == goal.top { return true }
  while at != top {
    decreases layout.place(Int(at)).rank
    invariant cost.steps() + layout.dirs_above(Int(at)) <= layout.dirs_above(Int(dir))
    invariant @is_live(at) and @budget_of(at) == goal
    invariant layout.is_inside(Int(at), Int(top)) == layout.is_inside(Int(dir), Int(top))

    proof nearest_is_above(layout, Int(top))
    if at == goal.top { return false }
    at = at.parent
  }

  true
}

// Gives a directory a parent that isn't inside it. Its footprint must have passed `check_transfer`.
pub fn Tree.move(edit self, dir: Id, parent: Id) {
  require @is_live(dir), @is_live(parent)
  claim @place(Int(dir)).parent == Int(parent)
  claim @totals().is_like((old self).totals())
  claim @keeps_guarantees(old self, Int(parent))

  if @is_inside(parent, dir) { panic("a directory can't be moved inside itself") }
  proof {
    root_has_all(@layout(), Int(parent))
    nearest_is_above(@layout(), Int(dir))
  }

  @transfer(dir.parent, parent, @footprint(dir))
  @attach(dir, parent)
}

// Changes a directory's parent, and no totals.
fn Tree.attach(edit self, dir: Id, parent: Id) {
  spec before = (old self).layout()
  proved require @is_live(dir) and @is_live(parent) and not before.is_inside(Int(parent), Int(dir))
  claim @place(Int(dir)).parent == Int(parent)
  claim every other in 0..@nodes.size {
    @unused_guarantee(other) == (old self).unused_guarantee(other)
  }

  claim @totals().has_shifted(
    (old self).totals(),
    Int(parent),
    before.place(Int(dir)).parent,
    (old self).totals().of(Int(dir)).footprint(),
  )

  proof {
    root_has_all(before, Int(parent))
    nearest_is_above(before, Int(parent))
  }

  (own, outer) = (@own_budget(dir), @budget_of(parent))
  @ranks = proof_only(Ranks { by_dir: before.ranks_after_move(Int(dir), Int(parent)) })
  @children.leave(u32(dir.parent), u32(dir))
  @children.join(u32(parent), u32(dir))
  dir.parent = parent
  if own is some(ledger) {
    ledger.parent = parent
    ledger.enclosing = outer
  } else if @heads[dir].ledger != outer {
    @heads[dir].ledger = outer
    repoint(edit @heads, edit @ledgers, @children, dir)
  }

  spec after = @layout()
  prove every other in 0..@nodes.size {
    if before.place(other).is_live { after.is_in_place(other) }
  } by {
    above = before.place(other).parent
    prove before.is_in_place(other)
    prove other == 0
      or other == Int(dir)
      or before.is_inside(other, Int(dir)) == before.is_inside(above, Int(dir))
    prove after.place(other).rank >= 0
    prove other == 0 or after.place(after.place(other).parent).rank < after.place(other).rank
    prove Pointers { heads: @heads.items, ledgers: @ledgers }.follows(@children, other)
  }

  prove every other in 0..@nodes.size {
    other == Int(dir) or @holding(other) == (old self).holding(other)
  }

  prove @holding(Int(dir)) == Holding { ..(old self).holding(Int(dir)), parent: Int(parent) }
  proof one_changed((old self).totals(), @totals(), Int(dir))
}

// Returns none if this directory could have this budget in place of the one that it has.
pub fn Tree.check_budget(self, dir: Id, budget: Budget) -> Blocked? {
  require @is_live(dir)
  claim (result is none) == @has_room_for(dir, budget)
  claim cost.steps() <= @budgets_around(dir)

  proof {
    nearest_is_above(@layout(), Int(dir))
    outer_is_open(@layout(), @nearest(dir))
  }

  (account, enclosing) = if @own_budget(dir) is some(ledger) {
    (ledger.account, ledger.enclosing)
  } else {
    (Account.new(@footprint(dir)), @budget_of(dir))
  }

  if account.excess_under(budget) is some(excess) { return Blocked { at: dir, excess } }
  @check_from(enclosing, account.change_for(budget))
}

// Sets a budget that has passed `check_budget`.
pub fn Tree.set_budget(edit self, dir: Id, budget: Budget) {
  require @is_live(dir)
  claim if (old self).own_budget(dir) is not none { @layout() == (old self).layout() }
  claim @is_live(dir) and @budget(dir) == budget
  claim @totals().is_like((old self).totals())
  claim @keeps_guarantees(old self, Int(dir))

  ledger = @own_budget(dir) else @open_ledger(dir)
  spec layout = @layout()
  spec totals = @totals()
  proof {
    same_parents((old self).layout(), layout, Int(dir))
    outer_is_open(layout, Int(ledger))
    above_outer(layout, Int(ledger))
  }

  change = ledger.account.set_budget(budget)
  prove @layout() == layout
  proof one_changed(totals, @totals(), Int(dir))
  spec own = @loads().of(Int(ledger))
  @charge_between(ledger, change)
  @charge_budgets(ledger.enclosing, change)
  prove @loads().of(Int(ledger)) == own
}

// Gives a plain directory a budget with no ceiling and no guarantee.
fn Tree.open_ledger(edit self, dir: Id) -> LedgerId {
  proved require @is_live(dir) and @own_budget(dir) is none
  claim @is_live(dir) and @own_budget(dir) == result
  claim @totals() == (old self).totals()
  claim @nodes == old @nodes and @ranks == old @ranks

  prove every other in 0..@nodes.size {
    not @place(other).is_live or @layout().is_open(@place(other).budget)
  } by {
    nearest_is_above(@layout(), other)
  }

  account = Account.new(@footprint(dir))
  opened = Ledger { account, enclosing: @budget_of(dir), top: dir, parent: dir.parent }
  ledger = @vacant_ledgers.pop() else LedgerId(@ledgers.size)
  if Int(ledger) == @ledgers.size { @ledgers.push(opened) } else { @ledgers[ledger] = opened }
  @heads[dir].ledger = ledger
  repoint(edit @heads, edit @ledgers, @children, dir)

  // These steps keep the proof quick and steady.
  spec (before, after) = ((old self).layout(), @layout())
  prove every other in 0..@nodes.size {
    if before.place(other).is_live { after.is_in_place(other) }
  } by {
    prove before.is_in_place(other)
    prove before.place(other).budget != Int(ledger)
    prove Pointers { heads: @heads.items, ledgers: @ledgers }.follows(@children, other)
  }

  prove every other in 0..@nodes.size { @holding(other) == (old self).holding(other) }
  ledger
}

// Takes away a directory's own budget, if it has one, which always fits.
pub fn Tree.clear_budget(edit self, dir: Id) {
  require @is_live(dir)
  claim @is_live(dir) and @own_budget(dir) is none
  claim if dir != root or (old self).is_all_in_root() { @totals().is_like((old self).totals()) }
  claim @keeps_guarantees(old self, Int(dir))

  if @own_budget(dir) is none { return }
  @set_budget(dir, Budget {})
  @close_ledger(dir)
}

// Makes a directory plain again, once its budget has no ceiling and no guarantee.
fn Tree.close_ledger(edit self, dir: Id) {
  proved require @is_live(dir)
    and @own_budget(dir) is not none
    and @holding(Int(dir)).guarantee == 0
  claim @is_live(dir) and @own_budget(dir) is none
  claim every other in 0..@nodes.size {
    other == Int(dir) or @holding(other) == (old self).holding(other)
  }

  claim if dir != root or (old self).is_all_in_root() { @totals() == (old self).totals() }

  spec before = @layout()
  proof {
    nearest_is_above(before, Int(dir))
    nearest_is_above(before, before.place(Int(dir)).parent)
    only_root_is_in_whole(@totals())
  }

  ledger = @budget_of(dir)
  dir.used = ledger.account.used
  @reserved[dir] = ledger.account.committed - ledger.account.used
  @heads[dir].ledger = ledger.enclosing
  repoint(edit @heads, edit @ledgers, @children, dir)
  @vacant_ledgers.push(ledger)

  spec after = @layout()
  prove after.post(0).top == 0
  prove not after.is_open(Int(ledger))
  prove every budget in 0..@ledgers.size {
    if after.is_open(budget) { before.is_open(budget) }
  }

  prove every other in 0..@nodes.size {
    if before.place(other).is_live { after.is_in_place(other) }
  } by {
    prove before.is_in_place(other)
    prove Pointers { heads: @heads.items, ledgers: @ledgers }.follows(@children, other)
  }
}
