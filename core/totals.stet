// How the directories' stored totals add up, for the tree's claims. Nothing here is compiled.
//
// Take from a directory's totals what its children add to them, and what's left is charged
// *directly* to it. The totals are right if that's just its own files. Each step of a charge moves
// the difference one directory up, so the steps can be proved one at a time, in any order.
import ./layout { Layout }

// The volume has totals too, and counts as the root's parent.
pub const whole = -1

// Stands for no directory.
pub const outside = -2

pub spec data Amount { used: Int = 0, committed: Int = 0 }

// A directory's stored totals. One that doesn't exist has zeros.
pub spec data Holding { parent: Int = 0, used: Int = 0, committed: Int = 0, guarantee: Int = 0 }

pub spec data Totals { dirs: List<Holding>, volume: Holding }

pub spec fn Amount.of_files(blocks: Int) -> Amount { Amount { used: blocks, committed: blocks } }

pub spec fn Amount.plus(self, other: Amount) -> Amount {
  Amount { used: @used + other.used, committed: @committed + other.committed }
}

pub spec fn Amount.minus(self, other: Amount) -> Amount {
  Amount { used: @used - other.used, committed: @committed - other.committed }
}

pub spec fn Amount.only_if(self, holds: Bool) -> Amount {
  if holds { self } else { Amount {} }
}

pub spec fn Holding.own(self) -> Amount { Amount { used: @used, committed: @committed } }

// What it adds to its parent's totals. A guarantee counts in full, used or not.
pub spec fn Holding.footprint(self) -> Amount {
  Amount { used: @used, committed: @committed + @unused_guarantee() }
}

pub spec fn Holding.unused_guarantee(self) -> Int {
  if @guarantee == 0 { 0 } else { max(@guarantee - @committed, 0) }
}

pub spec fn Totals.of(self, dir: Int) -> Holding {
  if dir == whole { @volume } else { @dirs.get(dir) else Holding {} }
}

// What a directory's children add to its totals.
pub spec fn Totals.below(self, dir: Int) -> Amount {
  opaque
  Amount {
    used: @dirs.sum(child => if child.parent == dir { child.used } else { 0 }),
    committed: @dirs.sum(child => if child.parent == dir {
      child.footprint().committed
    } else {
      0
    }),
  }
}

pub spec fn Totals.direct(self, dir: Int) -> Amount { @of(dir).own().minus(@below(dir)) }

// Whether this amount has left one directory and come to another, and nothing else has changed
// hands.
pub spec fn Totals.has_shifted(self, before: Totals, from: Int, to: Int, amount: Amount) -> Bool {
  every dir: Int {
    dir == outside
      or @direct(dir)
        == before.direct(dir).minus(amount.only_if(dir == from)).plus(amount.only_if(dir == to))
  }
}

// Whether each directory is charged directly just what it was.
pub spec fn Totals.is_like(self, before: Totals) -> Bool {
  every dir: Int { dir == outside or @direct(dir) == before.direct(dir) }
}

// Whether only `start` and the directories above it have changed, and none has grown unless
// `blocks` is positive.
pub spec fn Totals.has_only_changed_above(
  self,
  before: Totals,
  layout: Layout,
  start: Int,
  blocks: Int,
) -> Bool {
  every dir in 0..layout.places.size {
    @of(dir) == before.of(dir)
      or (layout.is_inside(start, dir)
        and @of(dir).guarantee == before.of(dir).guarantee
        and (blocks > 0 or @of(dir).committed <= before.of(dir).committed))
  }
}

pub proof fn one_changed(before: Totals, after: Totals, changed: Int) {
  spec was = before.of(changed)
  spec now = after.of(changed)

  require 0 <= changed < before.dirs.size, after.dirs == before.dirs.with_item_at(changed, now)

  claim every dir: Int {
    after.below(dir) == before.below(dir)
      .minus(was.footprint().only_if(was.parent == dir))
      .plus(now.footprint().only_if(now.parent == dir))
  }
}

pub proof fn none_changed(before: Totals, after: Totals) {
  require after.dirs == before.dirs or after.dirs == before.dirs + [Holding {}]
  claim every dir: Int { after.below(dir) == before.below(dir) }
}

pub proof fn only_root_is_in_whole(totals: Totals) {
  require totals.dirs.size >= 1,
    every dir, holding in totals.dirs { (holding.parent == whole) == (dir == 0) }
  claim totals.below(whole) == totals.of(0).footprint()
}
