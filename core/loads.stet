// What a charge does to the chain of budgets, and whether it fits, for the tree's claims. Nothing
// here is compiled, and no limits apply, so it can describe a charge that has to be refused.
import ./layout { Layout, outer_is_open }

pub spec data Load { limit: Int = 0, guarantee: Int = 0, committed: Int = 0 }

// Every budget's load, and how they nest.
pub spec data Loads { layout: Layout, all: List<Load> }

pub spec fn Loads.of(self, budget: Int) -> Load { @all.get(budget) else Load {} }

pub spec fn Load.plus(self, blocks: Int) -> Load { Load { ..self, committed: @committed + blocks } }

// The most that a call may leave in it: its ceiling, or what it holds now if that's more.
pub spec fn Load.most(self) -> Int { max(@limit, @committed) }

// Whether it's within its ceiling both with these blocks and without them.
pub spec fn Load.stays_within(self, blocks: Int) -> Bool { @committed + max(blocks, 0) <= @limit }

// A budget takes from the next one out the larger of its guarantee and what it holds.
pub spec fn Load.passes_on(self, blocks: Int) -> Int {
  max(@guarantee, @committed + blocks) - max(@guarantee, @committed)
}

// How much more `budget` would hold if these blocks were added in `first`.
pub spec fn Loads.rise(self, first: Int, blocks: Int, budget: Int) -> Int {
  decreases @layout.level(first)
  claim min(blocks, 0) <= result <= max(blocks, 0)
  claim if budget != first and @layout.level(budget) >= @layout.level(first) { result == 0 }

  if first == budget { return blocks }
  if not @layout.has_outer(first) { return 0 }
  @rise(@layout.outer(first), @of(first).passes_on(blocks), budget)
}

// The loads once these blocks have been added in `first`.
pub spec fn Loads.after(self, first: Int, blocks: Int) -> Loads {
  opaque

  claim result.layout == @layout and result.all.size == @all.size
  claim every budget in 0..@all.size { result.all[budget] == @load_after(first, blocks, budget) }

  Loads {
    layout: @layout,
    all: range_list(0, @all.size).map(budget => @load_after(first, blocks, budget)),
  }
}

pub spec fn Loads.load_after(self, first: Int, blocks: Int, budget: Int) -> Load {
  @of(budget).plus(@rise(first, blocks, budget))
}

// Whether every budget, anywhere, would be within its ceiling, or no further over it than it is,
// with these blocks added in `first`.
pub spec fn Loads.fits(self, first: Int, blocks: Int) -> Bool {
  opaque
  every budget in 0..@all.size {
    @load_after(first, blocks, budget).committed <= @of(budget).most()
  }
}

// The same, partway through a move. What counts is how far over each was before it began.
pub spec fn Loads.fits_since(self, before: Loads, first: Int, blocks: Int) -> Bool {
  opaque
  every budget in 0..@all.size {
    @load_after(first, blocks, budget).committed <= before.of(budget).most()
  }
}

// Whether every budget is within its ceiling, or no further over it than it was.
pub spec fn Loads.is_no_worse(self, before: Loads) -> Bool {
  every budget in 0..@all.size { @of(budget).committed <= before.of(budget).most() }
}

pub spec fn Loads.is_valid(self) -> Bool {
  @layout.is_valid()
    and @all.size == @layout.posts.size
    and every load in @all { load.guarantee <= load.limit }
}

// How many budgets enclose this one.
pub spec fn depth(layout: Layout, budget: Int) -> Int {
  decreases layout.level(budget)
  claim result >= 0

  if layout.has_outer(budget) { depth(layout, layout.outer(budget)) + 1 } else { 0 }
}

// To see whether a charge fits, it's enough to go up the chain.
pub proof fn fits_by_steps(loads: Loads, first: Int, blocks: Int) {
  require loads.is_valid(), loads.layout.is_open(first)

  spec load = loads.of(first)
  spec outer = loads.layout.outer(first)
  claim loads.fits(first, blocks)
    == (load.committed + blocks <= load.most()
      and (first == 0 or loads.fits(outer, load.passes_on(blocks))))
  claim if blocks <= 0 { loads.fits(first, blocks) }

  outer_is_open(loads.layout, first)
}

// The same goes for the second half of a move.
pub proof fn fits_since_by_steps(lighter: Loads, before: Loads, first: Int, blocks: Int) {
  require lighter.is_valid(), lighter.layout.is_open(first), lighter.is_no_worse(before)

  spec load = lighter.of(first)
  spec outer = lighter.layout.outer(first)
  claim lighter.fits_since(before, first, blocks)
    == (load.committed + blocks <= before.of(first).most()
      and (first == 0 or lighter.fits_since(before, outer, load.passes_on(blocks))))

  outer_is_open(lighter.layout, first)
}

// A charge can be made from the outside in.
pub proof fn after_by_steps(loads: Loads, first: Int, blocks: Int) {
  require loads.is_valid(), loads.layout.is_open(first)

  spec load = loads.of(first)
  spec around = if first == 0 {
    loads
  } else {
    loads.after(loads.layout.outer(first), load.passes_on(blocks))
  }

  claim 0 <= first < loads.all.size
    and around.of(first) == load
    and loads.after(first, blocks).all == around.all.with_item_at(first, load.plus(blocks))

  outer_is_open(loads.layout, first)
}

// Nothing stands in the way of a budget's spare guarantee.
pub proof fn spare_fits(loads: Loads, first: Int, blocks: Int) {
  require loads.is_valid(), loads.layout.is_open(first)
  claim if blocks <= max(loads.of(first).guarantee - loads.of(first).committed, 0) {
    loads.fits(first, blocks)
  }
}

// A charge never reaches a budget that's nested as deeply as the one that it starts in.
pub proof fn stays_out_of_deeper(loads: Loads, first: Int, blocks: Int, budget: Int) {
  decreases loads.layout.level(first)
  claim if budget != first and depth(loads.layout, budget) >= depth(loads.layout, first) {
    loads.rise(first, blocks, budget) == 0
  }

  if loads.layout.has_outer(first) {
    stays_out_of_deeper(loads, loads.layout.outer(first), loads.of(first).passes_on(blocks), budget)
  }
}

// From where a loss and a gain meet, only their sum matters. `lighter` has had the loss already.
pub proof fn fits_as_one(loads: Loads, lighter: Loads, first: Int, loss: Int, gain: Int) {
  spec layout = loads.layout

  require loads.is_valid(), lighter.is_valid(), lighter.layout == layout, layout.is_open(first)
  require lighter.is_no_worse(loads)
  require every budget in 0..loads.all.size {
    if budget == first or depth(layout, budget) < depth(layout, first) {
      lighter.of(budget) == loads.load_after(first, loss, budget)
    }
  }

  decreases layout.level(first)

  claim lighter.fits_since(loads, first, gain) == loads.fits(first, loss + gain)

  outer_is_open(layout, first)
  fits_by_steps(loads, first, loss + gain)
  fits_since_by_steps(lighter, loads, first, gain)
  if first != 0 {
    fits_as_one(
      loads,
      lighter,
      layout.outer(first),
      loads.of(first).passes_on(loss),
      lighter.of(first).passes_on(gain),
    )
  }
}
