// How directories and budgets are arranged, for the tree's claims. Nothing here is compiled.
// Directory 0 is the root, and budget 0 is the volume.

// `budget` is the nearest one. `rank` is higher than the parent's, which rules out a loop.
pub spec data Place { is_live: Bool = false, parent: Int = 0, budget: Int = 0, rank: Int = 0 }

// A budget's directory, that directory's parent, and the next budget out.
pub spec data Post { top: Int = 0, parent: Int = 0, enclosing: Int = 0 }

pub spec data Layout { places: List<Place>, posts: List<Post> }

pub spec fn Layout.place(self, dir: Int) -> Place { @places.get(dir) else Place {} }

pub spec fn Layout.post(self, budget: Int) -> Post { @posts.get(budget) else Post {} }

// The directories form a tree, and each one's record of its nearest budget is right.
pub spec fn Layout.is_valid(self) -> Bool {
  opaque
  @place(0).is_live
    and @place(0).parent == 0
    and @post(0).top == 0
    and @post(@place(0).budget).top == 0
    and every dir in 0..@places.size { not @place(dir).is_live or @is_in_place(dir) }
}

pub spec fn Layout.is_in_place(self, dir: Int) -> Bool {
  (place, above) = (@place(dir), @place(@place(dir).parent))
  post = @post(place.budget)
  0 <= place.budget < @posts.size
    and place.rank >= 0
    and (dir == 0 or (above.is_live and above.rank < place.rank))
    and if post.top != dir {
      place.budget == above.budget
    } else {
      place.budget == 0
        or (post.parent == place.parent
          and post.enclosing == if dir == 0 { 0 } else { above.budget })
    }
}

// Whether `dir` is `top` or below it, going by nothing but the parents.
pub spec fn Layout.is_inside(self, dir: Int, top: Int) -> Bool {
  decreases max(@place(dir).rank, 0)
  claim if result { @place(top).rank <= @place(dir).rank }

  parent = @place(dir).parent
  dir == top or (0 <= @place(parent).rank < @place(dir).rank and @is_inside(parent, top))
}

// Whether it's the volume, or some directory's own budget.
pub spec fn Layout.is_open(self, budget: Int) -> Bool {
  top = @place(@post(budget).top)
  budget == 0 or (top.is_live and top.budget == budget)
}

// The next budget out.
pub spec fn Layout.outer(self, budget: Int) -> Int { @post(budget).enclosing }

// It falls on the way out, and only the volume's is 0.
pub spec fn Layout.level(self, budget: Int) -> Int {
  if budget == 0 { 0 } else { max(@place(@post(budget).top).rank, 0) + 1 }
}

pub spec fn Layout.has_outer(self, budget: Int) -> Bool { @level(@outer(budget)) < @level(budget) }

// A directory's nearest budget is on it or above it.
pub proof fn nearest_is_above(layout: Layout, dir: Int) {
  require layout.is_valid(), layout.place(dir).is_live
  decreases max(layout.place(dir).rank, 0)

  spec budget = layout.place(dir).budget
  spec top = layout.post(budget).top
  claim layout.place(top).is_live and layout.place(top).budget == budget
  claim layout.is_in_place(dir) and layout.is_inside(dir, top)

  if top != dir { nearest_is_above(layout, layout.place(dir).parent) }
}

// Whatever encloses a directory's nearest budget encloses the directory.
pub proof fn above_nearest(layout: Layout, dir: Int) {
  require layout.is_valid(), layout.place(dir).is_live
  decreases max(layout.place(dir).rank, 0)

  spec top = layout.post(layout.place(dir).budget).top
  claim every other in 0..layout.places.size {
    if layout.is_inside(top, other) { layout.is_inside(dir, other) }
  }

  if top != dir { above_nearest(layout, layout.place(dir).parent) }
}

// A budget is inside the directories between it and the next one out, and whatever encloses that.
pub proof fn above_outer(layout: Layout, budget: Int) {
  require layout.is_valid(), layout.is_open(budget), budget != 0

  spec post = layout.post(budget)
  claim every other in 0..layout.places.size {
    if layout.is_inside(post.parent, other)
        or layout.is_inside(layout.post(post.enclosing).top, other) {
      layout.is_inside(post.top, other)
    }
  }

  above_nearest(layout, post.parent)
}

// Every chain of budgets ends at the volume.
pub proof fn outer_is_open(layout: Layout, budget: Int) {
  require layout.is_valid(), layout.is_open(budget)
  claim 0 <= budget < layout.posts.size
  claim layout.has_outer(budget) == (budget != 0)
  claim if budget != 0 { layout.is_open(layout.outer(budget)) }

  if budget != 0 { nearest_is_above(layout, layout.post(budget).parent) }
}

// Being inside a directory of another budget is settled by where one's own budget is.
pub proof fn skip_to_budget(layout: Layout, dir: Int, top: Int) {
  require layout.is_valid(), layout.place(dir).is_live
  require layout.place(dir).budget != layout.place(top).budget
  decreases max(layout.place(dir).rank, 0)

  spec post = layout.post(layout.place(dir).budget)
  claim layout.is_inside(dir, top) == (post.top != 0 and layout.is_inside(post.parent, top))

  if post.top != dir { skip_to_budget(layout, layout.place(dir).parent, top) }
}

pub proof fn root_has_all(layout: Layout, dir: Int) {
  require layout.is_valid(), layout.place(dir).is_live
  decreases max(layout.place(dir).rank, 0)
  claim layout.is_inside(dir, 0)

  if dir != 0 { root_has_all(layout, layout.place(dir).parent) }
}

// Whatever moves is ranked above its new parent.
pub spec fn Layout.ranks_after_move(self, top: Int, parent: Int) -> List<Int> {
  opaque

  claim result.size == @places.size
  claim every dir in 0..@places.size { result[dir] == @rank_after_move(dir, top, parent) }

  range_list(0, @places.size).map(dir => @rank_after_move(dir, top, parent))
}

spec fn Layout.rank_after_move(self, dir: Int, top: Int, parent: Int) -> Int {
  @place(dir).rank + if @is_inside(dir, top) { @place(parent).rank + 1 } else { 0 }
}

// Opening or closing a budget doesn't change what's inside what.
pub proof fn same_parents(before: Layout, after: Layout, dir: Int) {
  require after.places.size == before.places.size and every other in 0..before.places.size {
    after.place(other).parent == before.place(other).parent
      and after.place(other).rank == before.place(other).rank
  }

  require before.is_valid(), before.place(dir).is_live
  decreases max(before.place(dir).rank, 0)
  claim every top in 0..before.places.size {
    after.is_inside(dir, top) == before.is_inside(dir, top)
  }

  if dir != 0 { same_parents(before, after, before.place(dir).parent) }
}

pub proof fn leaf_added(before: Layout, after: Layout, dir: Int) {
  spec place = after.place(dir)
  spec above = before.place(place.parent)

  require before.is_valid(), 0 <= dir < before.places.size, not before.place(dir).is_live
  require after.posts == before.posts, after.places == before.places.with_item_at(dir, place)
  require above.is_live, place.budget == above.budget, place.rank > above.rank

  claim after.is_valid()
  claim every budget in 0..after.posts.size { after.is_open(budget) == before.is_open(budget) }

  nearest_is_above(before, place.parent)
}

pub proof fn leaf_removed(before: Layout, after: Layout, dir: Int) {
  require before.is_valid(), 0 < dir < before.places.size, not after.place(dir).is_live
  require after.posts == before.posts,
    after.places == before.places.with_item_at(dir, after.place(dir))
  require every other in 1..before.places.size {
    not before.place(other).is_live or before.place(other).parent != dir
  }

  claim after.is_valid()
}
