// Rule 6, on the public calls: each check gives the same answer once all that it shouldn't visit
// has been wiped. test/check_cost.stet times them too.
import random { Rng }
import ./tests/helpers { refusal_of }

// Long lines of folders, some with budgets. Each has a file, and all of those were just resized.
fn crowded(edit rng: Rng) -> (Volume, List<Dir>) {
  var volume = Volume.new(300, block_size: 1)
  var dirs: List<Dir> = [volume.root]
  for number in 1..=30 {
    dir = volume.make_dir(dirs[rng.between(dirs.size / 2, dirs.size - 1)], "{number}")
    dirs.push(dir)
    if rng.chance(0.3) {
      budget = Budget { ceiling: rng.between(20, 120), guarantee: rng.below(20) }
      volume.set_budget(dir, budget) catch :over_ceiling(_) | :breaks_guarantee(_) {}
    }
  }

  for dir in dirs {
    volume.resize(volume.create_file(dir, "file"), rng.below(min(volume.available(dir), 9) + 1))
  }

  (volume, dirs)
}

fn Volume.wiped_except(self, dirs: [Dir], climbed: [Dir] = []) -> Volume {
  Volume {
    ..self,
    tree: tree.wiped_except(@tree, dirs.map(dir => dir.id), climbed.map(dir => dir.id)),
    files_in: Siblings.new(),
  }
}

test "a folder's room, totals and refusals come from its own budgets alone" (seed: u32) {
  set_time_limit(120s)
  var rng = random.new(seed)
  var (volume, dirs) = crowded(edit rng)
  for dir in dirs {
    var bare = volume.wiped_except([dir])
    expect bare.available(dir) == volume.available(dir)
    expect bare.used(dir) == volume.used(dir) and bare.reserved(dir) == volume.reserved(dir)

    // Only a change that's accepted goes on to the plain directories.
    file = volume.open_file("{volume.path_of(dir)}/file")
    size = volume.size_of(file) + volume.available(dir) + 1
    expect volume.resize(file, size) fails refusal
      and bare.resize(file, size) fails same
      and same == refusal
    budget = Budget { guarantee: 301 }
    expect volume.set_budget(dir, budget) fails denial
      and bare.set_budget(dir, budget) fails again
      and again == denial
  }
}

test "a move is judged by the budgets around its two ends alone" (seed: u32) {
  set_time_limit(120s)
  var rng = random.new(seed)
  (volume, dirs) = crowded(edit rng)
  for number in 1..dirs.size {
    (dir, to) = (dirs[number], dirs[rng.below(dirs.size)])
    for_file = volume.wiped_except([dir, to])
    expect refusal_of(() => for_file.check_move(dir, "file", to, "new"))
      == refusal_of(() => volume.check_move(dir, "file", to, "new"))

    // A folder's move also looks above its destination, to rule out a loop.
    from = volume.dir_for(volume.tree.parent(dir.id))
    for_folder = volume.wiped_except([dir, from, to], climbed: [to])
    expect refusal_of(() => for_folder.check_move(from, "{number}", to, "new"))
      == refusal_of(() => volume.check_move(from, "{number}", to, "new"))
  }
}

test "a handover is judged by the two budgets and those around them alone" (seed: u32) {
  set_time_limit(120s)
  var rng = random.new(seed)
  var (volume, dirs) = crowded(edit rng)
  budgeted = dirs.filter(dir => volume.tree.budget(dir.id) is not none)
  for giver in budgeted {
    for taker in budgeted {
      var bare = volume.wiped_except([giver, taker])
      blocks = volume.budget(giver)?.guarantee else 0

      // Only a handover that's accepted goes on to the plain directories.
      if refusal_of(() => volume.hand_over(giver, taker, blocks)) is some(refusal) {
        expect refusal_of(() => bare.hand_over(giver, taker, blocks)) == refusal
      }
    }
  }
}
