// The directories that name a file which has several names.
import ./ties { Ties }
import ./tree { Id, Tree }

// `names` counts the names in each. Each of its keys is tied to the next, so if a subtree has only
// some of them, a tie crosses it.
pub type LinkedDirs { names: Map<Id, Int> }

pub fn LinkedDirs.new(home: Id) -> LinkedDirs { LinkedDirs { names: Map.of_pairs([(home, 1)]) } }

// The one that the file's blocks are charged to.
pub fn LinkedDirs.home(self) -> Id { @names.key_at(0) }

pub fn LinkedDirs.has_several_names(self) -> Bool { @names.size > 1 or @names.value_at(0) > 1 }

// Adds a name in a directory of the same budget.
pub fn LinkedDirs.add(edit self, dir: Id, edit ties: Ties, tree: Tree) {
  if not @names.has(dir) { ties.tie(tree, @names.key_at(@names.size - 1), dir) }
  @names.increment(dir)
}

// Removes one of several names.
pub fn LinkedDirs.remove(edit self, dir: Id, edit ties: Ties, tree: Tree) {
  @names[dir] -= 1
  if @names[dir] == 0 { drop_dir(edit @names, dir, edit ties, tree) }
}

// The last key takes over the gap, and the ties on either side of it.
fn drop_dir(edit names: Map<Id, Int>, dir: Id, edit ties: Ties, tree: Tree) {
  gap = names.position(dir) else panic("the directory names the file")
  last = names.size - 1
  ties.untie(tree, names.key_at(last - 1), names.key_at(last))
  for neighbor in [gap - 1, gap + 1] {
    if gap == last or not 0 <= neighbor < last { continue }
    ties.untie(tree, names.key_at(neighbor), dir)
    ties.tie(tree, names.key_at(neighbor), names.key_at(last))
  }

  names.swap_remove(dir)
}
