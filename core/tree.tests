import random

fn Tree.add_budget(edit self, parent: Id, budget: Budget) -> Id {
  dir = @add(parent)
  expect @check_budget(dir, budget) is none
  @set_budget(dir, budget)
  dir
}

fn Tree.check(self, dir: Id, change: Change) -> Blocked? { @check_from(@ledger_of(dir), change) }

fn Tree.fits(self, dir: Id, blocks: Int) -> Bool { @check(dir, Change.of_files(blocks)) is none }

test "a neighbor can write only what wasn't promised" {
  var tree = Tree.new(100)
  acme = tree.add_budget(root, Budget { guarantee: 60 })
  bolt = tree.add(root)
  expect tree.available(acme) == 100 and tree.available(bolt) == 40
  expect tree.fits(bolt, 40)
  expect tree.check(bolt, Change.of_files(41))
    == Blocked { at: none, excess: Excess { blocks: 1, is_promised: true } }

  tree.charge(bolt, 40)
  expect tree.available(acme) == 60 and tree.available(bolt) == 0
  expect tree.fits(acme, 60) and not tree.fits(acme, 61)
}

test "guarantees and ceilings nest" {
  var tree = Tree.new(100)
  acme = tree.add_budget(root, Budget { ceiling: 70, guarantee: 50 })
  web = tree.add_budget(acme, Budget { guarantee: 30 })
  logs = tree.add_budget(acme, Budget { ceiling: 45 })
  expect tree.available(web) == 70 and tree.available(logs) == 40

  tree.charge(root, 50)
  expect tree.available(web) == 50 and tree.available(logs) == 20
}

test "a budget can be put above directories that are already there, and taken away" {
  var tree = Tree.new(100)
  top = tree.add(root)
  middle = tree.add(top)
  inner = tree.add_budget(middle, Budget {})
  leaf = tree.add(inner)
  tree.charge(leaf, 10)
  expect tree.check_budget(top, Budget { ceiling: 9 })?.at == top

  tree.set_budget(top, Budget { ceiling: 15 })
  expect tree.top_of(middle) == top and tree.top_of(leaf) == inner
  expect tree.available(leaf) == 5

  tree.clear_budget(top)
  expect tree.ledger_of(middle) == volume and tree.available(leaf) == 90
}

test "removing a directory releases its guarantee and its id" {
  var tree = Tree.new(100)
  first = tree.add_budget(root, Budget { guarantee: 60 })
  second = tree.add(root)
  third = tree.add(root)
  tree.remove(first)
  tree.remove(third)
  var children = List<Id>()
  tree.each_child(root, child => children.push(child))
  expect children == [second] and tree.available(second) == 100
  expect tree.add(second) == third and tree.add(second) == first
  expect tree.budget(first) is none
}

test "charging if there's room is the same as a check and then a charge, at any depth" (seed: u32) {
  var rng = random.new(seed), tree = Tree.new(60), dirs: List<Id> = [root]
  for level in 0..10 {
    dirs.push(tree.add(dirs[level]))
    budget = Budget { ceiling: rng.between(20, 90), guarantee: rng.below(20) }
    if rng.chance(0.7) and tree.check_budget(dirs[level], budget) is none {
      tree.set_budget(dirs[level], budget)
    }
  }

  for _ in 0..20 {
    (dir, blocks) = (dirs[rng.below(dirs.size)], rng.below(15))
    var expected = copy tree
    verdict = expected.check(dir, Change.of_files(blocks))
    if verdict is none { expected.charge(dir, blocks) }
    expect tree.charge_if_room(dir, blocks) == verdict
    expect tree.ledgers == expected.ledgers
    expect dirs.all(each_dir => tree.footprint(each_dir) == expected.footprint(each_dir))
  }
}

// Whether `dir` is `top` or below it, going by nothing but the parents.
fn Tree.descends(self, dir: Id, top: Id) -> Bool {
  dir == top or (dir != root and @descends(@parent(dir), top))
}

test "a directory's total is exact after any charges, budgets and moves" (seed: u32) {
  set_time_limit(120s)
  var rng = random.new(seed), tree = Tree.new(1 << 40), dirs: List<Id> = [root]
  for _ in 0..40 {
    var dir = tree.add_budget(dirs[rng.below(dirs.size)], Budget {})
    for _ in 0..4 {
      dir = tree.add(dir)
      dirs.push(dir)
    }
  }

  var held = List.filled(dirs.size, 0)
  for _ in 0..200 {
    position = rng.below(dirs.size)
    (dir, other) = (dirs[position], dirs[rng.below(dirs.size)])
    expect tree.is_inside(other, dir) == tree.descends(other, dir)
    match rng.below(30) {
      0 => tree.set_budget(dir, Budget { guarantee: 50 })
      1 => tree.clear_budget(tree.top_of(dir))
      2..=3 => if not tree.is_inside(other, dir) { tree.move(dir, other) }
      else => {
        blocks = rng.below(99)
        tree.charge(dir, blocks - replace(edit held[position], blocks))
      }
    }

    if rng.chance(0.2) {
      var expected = 0
      for i, each_dir in dirs { expected += held[i] * Int(tree.descends(each_dir, other)) }
      expect tree.footprint(other).used == expected
    }
  }
}

test "a check visits only the enclosing budgets" (seed: u32) {
  var rng = random.new(seed), tree = Tree.new(100), dirs: List<Id> = [root]
  for _ in 0..30 {
    dir = tree.add(dirs[rng.between(dirs.size / 2, dirs.size - 1)])
    dirs.push(dir)
    budget = Budget { ceiling: rng.between(20, 90), guarantee: rng.below(20) }
    if rng.chance(0.3) and tree.check_budget(dir, budget) is none { tree.set_budget(dir, budget) }
    tree.charge(dir, rng.below(min(tree.available(dir), 5) + 1))
  }

  for from in dirs {
    to = dirs[rng.below(dirs.size)]
    var bare = only_budgets_around(tree, [from, to])
    write = Change.of_files(rng.below(60))
    held = Change.of_files(tree.footprint(from).used)
    expect bare.available(to) == tree.available(to)
    expect bare.check(to, write) == tree.check(to, write)
    expect bare.check_transfer(from, held, to, held) == tree.check_transfer(from, held, to, held)

    // One that's accepted goes on to the plain directories.
    if tree.check(to, write) is some(blocked) {
      expect bare.charge_if_room(to, write.used) == blocked
    }
  }
}
