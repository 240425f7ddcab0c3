// Volumes that are too large for the other tests: very many files, very deep budgets, handovers
// far down, very many folders that are over, very many names for one file, very many links out of a
// folder that moves far down, and the largest read. Each takes a second or two at most, and work
// that grew with the square of any of these would take minutes.
import tenantfs { Budget, Dir, Overage, Refusal, Volume, max_read_size }
import ./helpers { verify }

const time_limit = 15s

fn many_files() {
  count = 1_000_000
  var volume = Volume.new(10 * count)
  roomy = volume.make_dir(volume.root, "roomy")
  tight = volume.make_dir(volume.root, "tight")
  volume.set_budget(roomy, Budget { guarantee: count })
  volume.set_budget(tight, Budget { ceiling: count - 1 })
  work = volume.make_dir(volume.root, "work")
  for number in 0..count { volume.resize(volume.create_file(work, "{number}"), 1) }

  for _ in 0..100_000 {
    volume.move(volume.root, "work", tight, "work") catch :over_ceiling(_) {
      volume.move(volume.root, "work", roomy, "work")
      volume.move(roomy, "work", volume.root, "work")
      continue
    }

    panic("a folder moved over a ceiling")
  }

  verify("the room beside a million files", volume.available(work) == 8 * count)
}

fn deep_budgets() {
  depth = 200_000
  var volume = Volume.new(depth + 5), dir = volume.root
  for _ in 0..depth {
    // Each budget's guarantee is carved out of its parent's.
    guarantee = volume.budget(dir)?.guarantee else depth + 1
    dir = volume.make_dir(dir, "d")
    volume.set_budget(dir, Budget { guarantee: guarantee - 1 })
  }

  verify("the room outside the deep budgets", volume.available(volume.root) == 5)
  verify("the room at the bottom", volume.available(dir) == depth + 5)
  volume.resize(volume.create_file(dir, "file"), (depth + 5) * 4096)
  volume.move(dir, "file", volume.open_dir("/d"), "file") catch :breaks_guarantee(_) {
    return verify("the deepest path", volume.open_dir(volume.path_of(dir)) == dir)
  }

  panic("a file moved into room that was guaranteed to others")
}

// The giver and the taker are each far below the budget around them, which is as far down itself.
fn deep_handovers() {
  (depth, half) = (200_000, 1 << 55)
  var volume = Volume.new(2 * half, block_size: 1), around = volume.root
  for _ in 0..depth {
    around = volume.make_dir(around, "d")
    volume.set_budget(around, Budget {})
  }

  var giver = around, taker = around
  for _ in 0..depth {
    giver = volume.make_dir(giver, "giver")
    taker = volume.make_dir(taker, "taker")
  }

  volume.set_budget(giver, Budget { guarantee: half + 1 })
  volume.set_budget(taker, Budget {})
  volume.resize(volume.create_file(giver, "file"), half + 1)
  volume.hand_over(giver, taker, half - 1)
  verify("the room that a handover took", volume.available(volume.root) == 0)
  verify("what's held for the taker", volume.reserved(volume.open_dir("/d")) == half - 1)
  volume.hand_over(giver, taker, 1) catch :breaks_guarantee(_) {
    volume.hand_over(taker, giver, half - 1)
    return verify("the room that it gave back", volume.available(volume.root) == half - 1)
  }

  panic("a handover promised more than the volume has")
}

// A line of folders and a row at the bottom of it, all tied. Their paths would take 120 GB.
fn many_over() {
  count = 200_000
  var volume = Volume.new(count), line = List<Dir>(), bottom = volume.root
  for _ in 0..count {
    bottom = volume.make_dir(bottom, "d")
    line.push(bottom)
  }

  // Filling the row before it's moved into place spares each file a climb up the line.
  shelf = volume.make_dir(volume.root, "shelf")
  row = List.filled_by(count, number => volume.make_dir(shelf, number.zero_pad(6)))
  for dir in reverse row {
    volume.resize(volume.create_file(dir, "file"), 1)
    volume.downgrade(dir, Budget { ceiling: 0 })
  }

  volume.move(volume.root, "shelf", bottom, "shelf")
  for dir in reverse line { volume.downgrade(dir, Budget { ceiling: count - 1 }) }
  expected = (line + row).map(dir => Overage { dir, blocks: 1 })
  verify("all that are over", volume.overages(volume.root) == expected)
  verify("those below the line", volume.overages(shelf) == expected[count..])

  volume.remove(row[0], "file")
  verify("those that are still over", volume.overages(volume.root) == expected[count + 1..])
}

fn many_links() {
  count = 200_000
  var volume = Volume.new(1)
  file = volume.create_file(volume.root, "file")
  volume.append(file, "shared")
  dirs = List.filled_by(count, number => volume.make_dir(volume.root, "{number}"))
  for dir in dirs { volume.link(file, dir, "link") }
  volume.remove(volume.root, "file")
  for dir in dirs {
    verify("one block for all the names", volume.used(volume.root) == 1)
    volume.remove(dir, "link")
  }

  verify("no block without a name", volume.used(volume.root) == 0)
}

fn linked_folder_moved_deep() {
  count = 150_000
  var volume = Volume.new(1), bottom = volume.root
  work = volume.make_dir(volume.root, "work")
  for number in 0..count {
    file = volume.create_file(volume.make_dir(work, "{number}"), "file")
    volume.link(file, volume.root, "{number}")
    bottom = volume.make_dir(bottom, "d")
  }

  volume.move(volume.root, "work", bottom, "work")
  volume.set_budget(bottom, Budget {}) catch :link_across_budgets { return }
  panic("a budget split a file's names")
}

fn largest_read() {
  size = 107_374_182_400
  var volume = Volume.new(1 << 33)
  acme = volume.make_dir(volume.root, "acme")
  volume.set_budget(acme, Budget { ceiling: 26_214_400 })
  image = volume.create_file(acme, "disk.img")
  volume.resize(image, size)
  verify("a blank file's first 2^30 bytes", is_zeros(volume.read(image, 0, 1 << 30), 1 << 30))

  volume.write(image, size - max_read_size, "a")
  volume.write(image, size - 1, "z")
  tail = volume.read(image, size - max_read_size, 1 << 56)
  verify("the ends of its last 2^30 bytes", tail.first() == 'a' and tail.last() == 'z')
  verify("the gap between them", is_zeros(tail[1..tail.size - 1], (1 << 30) - 2))
}

fn is_zeros(bytes: [u8], count: Size) -> Bool { bytes.size == count and bytes.all(b => b == 0) }

fn in_time(what: Str, work: fn() fails Refusal) {
  started = Clock.monotonic()
  work()
  elapsed = Clock.monotonic() - started
  Log.line("{what} took {elapsed}")
  if elapsed > time_limit { panic("a large volume took too long") }
}

fn main() {
  in_time("many files", many_files)
  in_time("deep budgets", deep_budgets)
  in_time("deep handovers", deep_handovers)
  in_time("many folders over", many_over)
  in_time("many links", many_links)
  in_time("a linked folder moved deep", linked_folder_moved_deep)
  in_time("the largest read", largest_read)
}
