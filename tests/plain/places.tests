// The directories that name one file.
import ./ties { Ties }
import ./tree { Id, Tree }

// `home` is the one that the file's blocks are charged to. `names` counts the names in each, and is
// none for a file with one name. Each of its keys is tied to the next, so if a subtree has only
// some of them, a tie crosses it.
pub type Places { pub readonly home: Id, names: Box<Map<Id, Int>>? = none }

pub fn Places.new(home: Id) -> Places { Places { home } }

pub fn Places.has_several_names(self) -> Bool { @names is not none }

// Adds a name in a directory of the same budget.
pub fn Places.add(edit self, dir: Id, edit ties: Ties, tree: Tree) {
  if @names is none { @names = Box.of(Map.of_pairs([(@home, 1)])) }
  edit names = @names else panic("it was just set")
  if not names.has(dir) { ties.tie(tree, names.key_at(names.size - 1), dir) }
  names.increment(dir)
}

// Removes one of several names. If it was the last in the file's home, another becomes that.
pub fn Places.remove(edit self, dir: Id, edit ties: Ties, tree: Tree) {
  edit names = @names else panic("a file's last name goes with the file")
  names[dir] -= 1
  if names[dir] == 0 { drop_place(edit names, dir, edit ties, tree) }
  @home = names.key_at(0)
  if names.size == 1 and names.value_at(0) == 1 { @names = none }
}

// Moves one name. Unless it's the only one, it must stay in the same budget.
pub fn Places.move(edit self, from: Id, to: Id, edit ties: Ties, tree: Tree) {
  if @has_several_names() {
    @add(to, edit ties, tree)
    @remove(from, edit ties, tree)
  } else {
    @home = to
  }
}

// The last key takes over the gap, and the ties on either side of it.
fn drop_place(edit names: Map<Id, Int>, dir: Id, edit ties: Ties, tree: Tree) {
  gap = names.position(dir) else panic("the directory names the file")
  last = names.size - 1
  ties.untie(tree, names.key_at(last - 1), names.key_at(last))
  for neighbor in [gap - 1, gap + 1] {
    if gap == last or not 0 <= neighbor < last { continue }
    ties.untie(tree, names.key_at(neighbor), dir)
    ties.tie(tree, names.key_at(neighbor), names.key_at(last))
  }

  names.swap_remove(dir)
}
