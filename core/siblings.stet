// The children of each directory, as doubly linked lists in two flat tables. Adding or removing a
// child takes constant time, and a directory has no allocation of its own.

// A parent or a child, plus 1. Both tables keep a spare row at 0, which stands for "nobody" and
// takes the writes that would otherwise need a branch on what was just loaded.
type Row = u32

const nobody: Row = 0

data Link { previous: Row = nobody, next: Row = nobody }

// For proofs: whose child this is, and a number that falls along that parent's list.
spec data Member { parent: Int, order: Int }

pub type Siblings {
  firsts: List<Row> = [nobody],
  links: List<Link> = [Link {}],
  members: ProofOnly<SpecMap<Int, Member>> = proof_only(SpecMap<Int, Member>()),
}

pub fn Siblings.new() -> Siblings {
  claim result.is_sound()
  claim every child: Int { result.parent_of(child) == no_parent }

  Siblings {}
}

// Makes room for a parent. It has to be called before the others are given that parent.
pub fn Siblings.add_parent(edit self, parent: u32) {
  claim if (old self).is_sound() { @is_sound() }
  claim every child: Int { @parent_of(child) == (old self).parent_of(child) }

  @firsts.grow_to(Int(parent) + 2, nobody)
}

// These start loading what `join` and `leave` will read.
pub inline fn Siblings.prefetch_parent(self, parent: u32) { @firsts.prefetch(Int(parent) + 1) }
pub inline fn Siblings.prefetch_child(self, child: u32) { @links.prefetch(Int(child) + 1) }

pub fn Siblings.first(self, parent: u32) -> u32? {
  claim if @is_sound() {
    every child: Int {
      @is_still_to_come(child, parent, result) == (@parent_of(child) == parent)
    }
  }

  claim if @is_sound() and result is some(child) { @parent_of(child) == parent }

  child_in(@firsts[parent + 1])
}

pub fn Siblings.next(self, child: u32) -> u32? {
  spec parent = @parent_of(child)
  claim if @is_sound() and parent != no_parent {
    every other: Int {
      @is_still_to_come(other, parent, result)
        == (other != child and @is_still_to_come(other, parent, child))
    }
  }

  claim if @is_sound() and parent != no_parent and result is some(sibling) {
    @parent_of(sibling) == parent
  }

  child_in(@links[child + 1].next)
}

fn child_in(row: Row) -> u32? {
  if row == nobody { none } else { row - 1 }
}

pub fn Siblings.each(self, parent: u32, visit: fn(u32)) {
  var next = @first(parent)
  while next is some(child) {
    visit(child)
    next = @next(child)
  }
}

// Adds a child that has no parent now.
pub fn Siblings.join(edit self, parent: u32, child: u32) {
  claim if (old self).is_sound() and (old self).parent_of(child) == no_parent { @is_sound() }
  claim every other: Int {
    @parent_of(other) == if other == child { parent } else { (old self).parent_of(other) }
  }

  row = child + 1
  @links.grow_to(Int(row) + 1, Link {})
  next = replace(edit @firsts[parent + 1], row)
  @links[row] = Link { next }
  @links[next].previous = row
  @members = proof_only(@members.with_entry(child, Member { parent, order: @order(next - 1) + 1 }))
}

pub fn Siblings.leave(edit self, parent: u32, child: u32) {
  claim if (old self).is_sound() and (old self).parent_of(child) == parent { @is_sound() }
  claim every other: Int {
    @parent_of(other) == if other == child { no_parent } else { (old self).parent_of(other) }
  }

  Link { previous, next } = @links[child + 1]
  @links[previous].next = next
  @links[next].previous = previous
  @firsts[(parent + 1) * u32(previous == nobody)] = next
  @members = proof_only(@members.without(child))
}

// The claims above are written in these terms, which are never compiled.

pub const no_parent = -1

pub spec fn Siblings.parent_of(self, child: Int) -> Int {
  @members.get(child)?.parent else no_parent
}

spec fn Siblings.order(self, child: Int) -> Int { @members.get(child)?.order else 0 }

// Whether a walk over a parent's children, which has come to `next`, has yet to visit this one.
pub spec fn Siblings.is_still_to_come(self, child: Int, parent: Int, next: u32?) -> Bool {
  next is some(start) and @parent_of(child) == parent and @order(child) <= @order(start)
}

// Each parent's list has all of its children, in order, and nothing else.
pub spec fn Siblings.is_sound(self) -> Bool {
  opaque
  @firsts.size >= 1
    and (every child, _ in @members { @is_linked(child) })
    and (every row in 1..@firsts.size {
      @firsts[row] == nobody or @parent_of(@firsts[row] - 1) == row - 1
    })
    and every one, _ in @members {
      every other, _ in @members {
        @parent_of(one) != @parent_of(other) or @is_in_order(one, other)
      }
    }
}

spec fn Siblings.link_of(self, child: Int) -> Link { @links.get(child + 1) else Link {} }

spec fn Siblings.first_of(self, parent: Int) -> Int { (@firsts.get(parent + 1) else nobody) - 1 }

spec fn Siblings.is_linked(self, child: Int) -> Bool {
  parent = @parent_of(child)
  (previous, next) = (@link_of(child).previous - 1, @link_of(child).next - 1)
  0 <= child < @links.size - 1
    and 0 <= parent < @firsts.size - 1
    and @first_of(parent) >= 0
    and @order(child) <= @order(@first_of(parent))
    and (next < 0
      or (@parent_of(next) == parent
        and @link_of(next).previous == child + 1
        and @order(next) < @order(child)))
    and if previous < 0 {
      @first_of(parent) == child
    } else {
      @parent_of(previous) == parent and @link_of(previous).next == child + 1
    }
}

// Of two siblings, `one`'s link doesn't skip over `other`.
spec fn Siblings.is_in_order(self, one: Int, other: Int) -> Bool {
  next = @link_of(one).next - 1
  one == other or @order(other) > @order(one) or (next >= 0 and @order(other) <= @order(next))
}
