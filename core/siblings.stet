// The children of each directory, as doubly linked lists in two flat tables. Adding or removing a
// child takes constant time, and a directory has no allocation of its own.

// A parent or a child, plus 1. Both tables keep a spare row at 0, which stands for "nobody" and
// takes the writes that would otherwise need a branch on what was just loaded.
type Row = u32

const nobody: Row = 0

data Link { previous: Row = nobody, next: Row = nobody }

pub type Siblings { firsts: List<Row> = [nobody], links: List<Link> = [Link {}] }

pub fn Siblings.new() -> Siblings { Siblings {} }

// Makes room for a parent. It has to be called before the others are given that parent.
pub fn Siblings.add_parent(edit self, parent: u32) { @firsts.grow_to(Int(parent) + 2, nobody) }

// These start loading what `join` and `leave` will read.
pub inline fn Siblings.prefetch_parent(self, parent: u32) { @firsts.prefetch(Int(parent) + 1) }
pub inline fn Siblings.prefetch_child(self, child: u32) { @links.prefetch(Int(child) + 1) }

pub fn Siblings.first(self, parent: u32) -> u32? { child_in(@firsts[parent + 1]) }

pub fn Siblings.next(self, child: u32) -> u32? { child_in(@links[child + 1].next) }

fn child_in(row: Row) -> u32? {
  if row == nobody { none } else { row - 1 }
}

pub fn Siblings.each(self, parent: u32, visit: fn(u32)) {
  var next = @first(parent)
  while next is some(child) {
    visit(child)
    next = @next(child)
  }
}

// Adds a child that has no parent now.
pub fn Siblings.join(edit self, parent: u32, child: u32) {
  row = child + 1
  @links.grow_to(Int(row) + 1, Link {})
  next = replace(edit @firsts[parent + 1], row)
  @links[row] = Link { next }
  @links[next].previous = row
}

pub fn Siblings.leave(edit self, parent: u32, child: u32) {
  Link { previous, next } = @links[child + 1]
  @links[previous].next = next
  @links[next].previous = previous
  @firsts[(parent + 1) * u32(previous == nobody)] = next
}
