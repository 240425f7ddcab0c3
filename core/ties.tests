import random
import ./tree { root }

test "a directory is crossed exactly when a tie has one end inside it" (seed: u32) {
  var rng = random.new(seed), tree = Tree.new(0), ties = Ties.new()
  var dirs: List<Id> = [root], pairs = List<(Id, Id)>()
  for _ in 0..11 { dirs.push(tree.add(dirs[rng.below(dirs.size)])) }

  for _ in 0..100 {
    one = dirs[rng.below(dirs.size)]
    other = dirs[rng.below(dirs.size)]
    match rng.below(3) {
      0 => if one != other {
        ties.tie(tree, one, other)
        pairs.push((one, other))
      }
      1 => if not pairs.is_empty() {
        (first, second) = pairs.remove(rng.below(pairs.size))
        ties.untie(tree, second, first)
      }
      else => if not tree.is_inside(other, one) {
        ties.prepare_for_move(tree, one, other)
        tree.move(one, other)
      }
    }

    for dir in dirs {
      expect ties.is_crossed(dir)
        == pairs.any(((a, b)) => tree.is_inside(a, dir) != tree.is_inside(b, dir))
    }
  }

  for (one, other) in pairs { ties.untie(tree, one, other) }
  expect ties.partners.is_empty() and ties.crossings.items.all(count => count == 0)
}
