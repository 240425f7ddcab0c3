// What a charge does to the chain of budgets, and whether it fits, for the tree's claims. Nothing
// here is compiled, and no limits apply, so it can describe a charge that has to be refused.
import ./layout { Layout, outer_is_open }

pub spec data Load { limit: Int = 0, guarantee: Int = 0, committed: Int = 0 }

// Every budget's load, and how they nest.
pub spec data Loads { layout: Layout, all: List<Load> }

pub spec fn Loads.of(self, budget: Int) -> Load { @all.get(budget) else Load {} }

pub spec fn Load.plus(self, blocks: Int) -> Load { Load { ..self, committed: @committed + blocks } }

// The most that a call may leave in it: its ceiling, or what it holds now if that's more.
pub spec fn Load.most(self) -> Int { max(@limit, @committed) }

// Whether it's within its ceiling both with these blocks and without them.
pub spec fn Load.stays_within(self, blocks: Int) -> Bool { @committed + max(blocks, 0) <= @limit }

// A budget takes from the next one out the larger of its guarantee and what it holds.
pub spec fn Load.passes_on(self, blocks: Int) -> Int {
  max(@guarantee, @committed + blocks) - max(@guarantee, @committed)
}

// How much more it would take from the next one out if its guarantee were this much larger.
pub spec fn Load.passes_on_guarantee(self, blocks: Int) -> Int {
  max(@guarantee + blocks, @committed) - max(@guarantee, @committed)
}

// How much more `budget` would hold if these blocks were added in `first`.
pub spec fn Loads.rise(self, first: Int, blocks: Int, budget: Int) -> Int {
  decreases @layout.level(first)
  claim min(blocks, 0) <= result <= max(blocks, 0)
  claim if budget != first and @layout.level(budget) >= @layout.level(first) { result == 0 }

  if first == budget { return blocks }
  if not @layout.has_outer(first) { return 0 }
  @rise(@layout.outer(first), @of(first).passes_on(blocks), budget)
}

// The loads once these blocks have been added in `first`.
pub spec fn Loads.after(self, first: Int, blocks: Int) -> Loads {
  opaque

  claim result.layout == @layout and result.all.size == @all.size
  claim every budget in 0..@all.size { result.all[budget] == @load_after(first, blocks, budget) }

  Loads {
    layout: @layout,
    all: range_list(0, @all.size).map(budget => @load_after(first, blocks, budget)),
  }
}

pub spec fn Loads.load_after(self, first: Int, blocks: Int, budget: Int) -> Load {
  @of(budget).plus(@rise(first, blocks, budget))
}

// Whether every budget, anywhere, would be within its ceiling, or no further over it than it is,
// with these blocks added in `first`.
pub spec fn Loads.fits(self, first: Int, blocks: Int) -> Bool {
  opaque
  every budget in 0..@all.size {
    @load_after(first, blocks, budget).committed <= @of(budget).most()
  }
}

// The same, partway through a move. What counts is how far over each was before it began.
pub spec fn Loads.fits_since(self, before: Loads, first: Int, blocks: Int) -> Bool {
  opaque
  every budget in 0..@all.size {
    @load_after(first, blocks, budget).committed <= before.of(budget).most()
  }
}

// Whether every budget has the ceiling that it had, and is within that, or no further over it.
pub spec fn Loads.is_no_worse(self, before: Loads) -> Bool {
  every budget in 0..@all.size {
    @of(budget).limit == before.of(budget).limit
      and @of(budget).committed <= before.of(budget).most()
  }
}

pub spec fn Loads.is_valid(self) -> Bool {
  @layout.is_valid()
    and @all.size == @layout.posts.size
    and every load in @all { load.guarantee <= load.limit }
}

// How many budgets enclose this one.
pub spec fn depth(layout: Layout, budget: Int) -> Int {
  decreases layout.level(budget)
  claim result >= 0

  if layout.has_outer(budget) { depth(layout, layout.outer(budget)) + 1 } else { 0 }
}

// To see whether a charge fits, it's enough to go up the chain.
pub proof fn fits_by_steps(loads: Loads, first: Int, blocks: Int) {
  require loads.is_valid(), loads.layout.is_open(first)

  spec load = loads.of(first)
  spec outer = loads.layout.outer(first)
  claim loads.fits(first, blocks)
    == (load.committed + blocks <= load.most()
      and (first == 0 or loads.fits(outer, load.passes_on(blocks))))
  claim if blocks <= 0 { loads.fits(first, blocks) }

  outer_is_open(loads.layout, first)
}

// The same goes for the second half of a move.
pub proof fn fits_since_by_steps(lighter: Loads, before: Loads, first: Int, blocks: Int) {
  require lighter.is_valid(), lighter.layout.is_open(first), lighter.is_no_worse(before)

  spec load = lighter.of(first)
  spec outer = lighter.layout.outer(first)
  claim lighter.fits_since(before, first, blocks)
    == (load.committed + blocks <= before.of(first).most()
      and (first == 0 or lighter.fits_since(before, outer, load.passes_on(blocks))))

  outer_is_open(lighter.layout, first)
}

// A charge can be made from the outside in.
pub proof fn after_by_steps(loads: Loads, first: Int, blocks: Int) {
  require loads.is_valid(), loads.layout.is_open(first)

  spec load = loads.of(first)
  spec around = if first == 0 {
    loads
  } else {
    loads.after(loads.layout.outer(first), load.passes_on(blocks))
  }

  claim 0 <= first < loads.all.size
    and around.of(first) == load
    and loads.after(first, blocks).all == around.all.with_item_at(first, load.plus(blocks))

  outer_is_open(loads.layout, first)
}

// A charge never reaches a budget that's nested as deeply as the one that it starts in.
pub proof fn stays_out_of_deeper(loads: Loads, first: Int, blocks: Int, budget: Int) {
  decreases loads.layout.level(first)
  claim if budget != first and depth(loads.layout, budget) >= depth(loads.layout, first) {
    loads.rise(first, blocks, budget) == 0
  }

  if loads.layout.has_outer(first) {
    stays_out_of_deeper(loads, loads.layout.outer(first), loads.of(first).passes_on(blocks), budget)
  }
}

// From where a loss and a gain meet, only their sum matters. `lighter` has had the loss already.
pub proof fn fits_as_one(loads: Loads, lighter: Loads, first: Int, loss: Int, gain: Int) {
  spec layout = loads.layout

  require loads.is_valid(), lighter.is_valid(), lighter.layout == layout, layout.is_open(first)
  require lighter.is_no_worse(loads)
  require every budget in 0..loads.all.size {
    if budget == first or depth(layout, budget) < depth(layout, first) {
      lighter.of(budget) == loads.load_after(first, loss, budget)
    }
  }

  decreases layout.level(first)

  claim lighter.fits_since(loads, first, gain) == loads.fits(first, loss + gain)

  outer_is_open(layout, first)
  fits_by_steps(loads, first, loss + gain)
  fits_since_by_steps(lighter, loads, first, gain)
  if first != 0 {
    fits_as_one(
      loads,
      lighter,
      layout.outer(first),
      loads.of(first).passes_on(loss),
      lighter.of(first).passes_on(gain),
    )
  }
}

// Two charges in one budget come to the same as their sum. `later` has had the first already.
proof fn rises_add(loads: Loads, later: Loads, first: Int, one: Int, other: Int, budget: Int) {
  spec layout = loads.layout

  require later.is_valid(), later.layout == layout, layout.is_open(first)
  require later.has_had(loads, first, one, first)
  decreases layout.level(first)

  claim loads.rise(first, one, budget) + later.rise(first, other, budget)
    == loads.rise(first, one + other, budget)

  outer_is_open(layout, first)
  if first != 0 {
    (one_passed, other_passed) = (loads.of(first).passes_on(one), later.of(first).passes_on(other))
    rises_add(loads, later, layout.outer(first), one_passed, other_passed, budget)
  }
}

// Charges in two budgets come to the same in either order.
proof fn rises_commute(
  loads: Loads,
  after_a: Loads,
  after_b: Loads,
  a: Int,
  in_a: Int,
  b: Int,
  in_b: Int,
  budget: Int,
) {
  spec layout = loads.layout

  require after_a.is_valid(), after_b.is_valid(), layout.is_open(a), layout.is_open(b)
  require after_a.layout == layout, after_a.has_had(loads, a, in_a, b)
  require after_b.layout == layout, after_b.has_had(loads, b, in_b, a)
  decreases layout.level(a) + layout.level(b)

  claim loads.rise(a, in_a, budget) + after_a.rise(b, in_b, budget)
    == loads.rise(b, in_b, budget) + after_b.rise(a, in_a, budget)

  outer_is_open(layout, a)
  outer_is_open(layout, b)
  if a == b {
    rises_add(loads, after_a, a, in_a, in_b, budget)
    rises_add(loads, after_b, a, in_b, in_a, budget)
  } else if layout.level(a) >= layout.level(b) {
    passed = loads.of(a).passes_on(in_a)
    rises_commute(loads, after_a, after_b, layout.outer(a), passed, b, in_b, budget)
  } else {
    passed = loads.of(b).passes_on(in_b)
    rises_commute(loads, after_a, after_b, a, in_a, layout.outer(b), passed, budget)
  }
}

// Whether `start`, and every budget that could be around it, has had this charge and no other.
spec fn Loads.has_had(self, before: Loads, first: Int, blocks: Int, start: Int) -> Bool {
  every budget in 0..@all.size {
    if budget == start or @layout.level(budget) < @layout.level(start) {
      @of(budget) == before.load_after(first, blocks, budget)
    }
  }
}

// A move that replaces a file frees it first, but it's judged as if that came last.
pub proof fn replacing_fits(loads: Loads, source: Int, leaving: Int, target: Int, freed: Int) {
  spec lighter = loads.after(source, -leaving)
  spec emptied = loads.after(target, -freed)
  spec both = emptied.after(source, -leaving)

  require loads.is_valid(), loads.layout.is_open(source), loads.layout.is_open(target)

  claim if lighter.fits_since(loads, target, leaving - freed) {
    both.after(target, leaving).is_no_worse(loads)
  }

  prove every budget in 0..loads.all.size {
    both.of(budget) == lighter.load_after(target, -freed, budget)
  } by {
    rises_commute(loads, lighter, emptied, source, -leaving, target, -freed, budget)
  }

  prove every budget in 0..loads.all.size {
    both.load_after(target, leaving, budget) == lighter.load_after(target, leaving - freed, budget)
  } by {
    rises_add(lighter, both, target, -freed, leaving, budget)
  }
}
