// Runs random histories on both the volume and its plain version, and compares every answer.
import random { Rng }
import tenantfs { Budget, Dir, File, Refusal, Shortfall, Volume }
import ./plain/account as plain_account
import ./plain/volume as plain

// A handle is in the same position in both of its lists, and stays there once it's stale.
type Pair {
  fast: Volume,
  slow: plain.Volume,
  dirs: List<(Dir, plain.Dir)>,
  files: List<(File, plain.File)> = [],
}

// How a history is weighted. `names` is how many different ones it uses.
data Style { steps: Int, max_dirs: Int, names: Int, budget_chance: F64, capacity: Size }

test "a small, crowded volume gives the plain version's answers" (seed: u32) {
  set_time_limit(120s)
  play(seed, Style { steps: 400, max_dirs: 12, names: 5, budget_chance: 0.6, capacity: 150 }, 1)
}

test "a volume with few budgets and many links gives the plain version's answers" (seed: u32) {
  set_time_limit(120s)
  play(seed, Style { steps: 500, max_dirs: 25, names: 20, budget_chance: 0.1, capacity: 900 }, 10)
}

test "a volume with hundreds of budgets gives the plain version's answers" {
  set_time_limit(120s)
  style = Style { steps: 15_000, max_dirs: 900, names: 60, budget_chance: 0.9, capacity: 30_000 }
  play(each(1, 2, 3), style, 500)
}

fn play(seed: Int, style: Style, steps_per_survey: Int) {
  var rng = random.new(seed)
  block_size = [700, 1024][rng.below(2)]
  fast = Volume.new(style.capacity, block_size)
  slow = plain.Volume.new(style.capacity, block_size)
  var pair = Pair { dirs: [(fast.root, slow.root)], fast, slow }
  for step in 1..=style.steps {
    pair.step(edit rng, style)
    if step % steps_per_survey == 0 { pair.survey() }
  }
}

// Names of many lengths, which differ only at one end or the other, and a few that are refused.
fn any_name(edit rng: Rng, style: Style) -> Text {
  if rng.chance(0.03) {
    return ["", ".", "..", "a/b", "a long name with a / in it"][rng.below(5)]
  }

  number = rng.below(style.names)
  padding = "x".repeat([0, 18, 2, 40, 7, 19, 3, 15, 6, 17, 8, 14][number / 2 % 12])
  if number % 4 < 2 { "{padding}{number}" } else { "{number}{padding}" }
}

// Usually a name that's in the directory.
fn Pair.name_in(self, edit rng: Rng, style: Style, dir: plain.Dir) -> Text {
  names = @slow.list(dir) catch _ { [] }
  if rng.chance(0.1) { return any_name(edit rng, style) }
  rng.choice(names) else any_name(edit rng, style)
}

fn Pair.step(edit self, edit rng: Rng, style: Style) {
  (dir, slow_dir) = @dirs[rng.below(@dirs.size)]
  (to, slow_to) = @dirs[rng.below(@dirs.size)]
  name = any_name(edit rng, style)
  existing = @name_in(edit rng, style, slow_dir)
  match rng.below(20) {
    0..=2 if @dirs.size < style.max_dirs => {
      made = @slow.make_dir(slow_dir, name) catch slow {
        expect @fast.make_dir(dir, name) fails fast and fast == @translated(slow)
        return
      }

      @dirs.push((@fast.make_dir(dir, name), made))
    }
    0..=4 => {
      made = @slow.create_file(slow_dir, name) catch slow {
        expect @fast.create_file(dir, name) fails fast and fast == @translated(slow)
        return
      }

      @files.push((@fast.create_file(dir, name), made))
    }
    5 => @both(
      (edit fast) => fast.remove(dir, existing),
      (edit slow) => slow.remove(slow_dir, existing),
    )
    6..=7 => if rng.chance(style.budget_chance) {
      ceiling = if rng.chance(0.6) { some(Size(rng.below(style.capacity))) } else { none }
      guarantee = rng.below(30)
      @both(
        (edit fast) => fast.set_budget(dir, Budget { ceiling, guarantee }),
        (edit slow) => slow.set_budget(slow_dir, plain_account.Budget { ceiling, guarantee }),
      )
    } else {
      @both((edit fast) => fast.clear_budget(dir), (edit slow) => slow.clear_budget(slow_dir))
    }
    8..=9 => @both(
      (edit fast) => fast.move(dir, existing, to, name),
      (edit slow) => slow.move(slow_dir, existing, slow_to, name),
    )
    10 => {
      taken = @name_in(edit rng, style, slow_to)
      @both(
        (edit fast) => fast.move(dir, existing, to, taken, :replace),
        (edit slow) => slow.move(slow_dir, existing, slow_to, taken, :replace),
      )
    }
    11 => @both(
      (edit fast) => fast.check_move(dir, existing, to, existing),
      (edit slow) => slow.check_move(slow_dir, existing, slow_to, existing),
    )
    12 => {
      path = "{existing}/{name}"
      @expect_same_lookup(dir, slow_dir, [existing, path, "//{path}/"][rng.below(3)])
    }
    else => @use_file(edit rng, dir, slow_dir, name)
  }
}

fn Pair.use_file(edit self, edit rng: Rng, dir: Dir, slow_dir: plain.Dir, name: Str) {
  (file, slow_file) = rng.choice(@files) else return
  offset = rng.below(12_000)
  bytes = rng.bytes(rng.below(4) * rng.below(1000))
  match rng.below(8) {
    0..=1 => @both(
      (edit fast) => fast.link(file, dir, name),
      (edit slow) => slow.link(slow_file, slow_dir, name),
    )
    2 => @both(
      (edit fast) => fast.write(file, offset, bytes),
      (edit slow) => slow.write(slow_file, offset, bytes),
    )
    3 => @both(
      (edit fast) => fast.append(file, bytes),
      (edit slow) => slow.append(slow_file, bytes),
    )
    else =>
      @both((edit fast) => fast.resize(file, offset), (edit slow) => slow.resize(slow_file, offset))
  }

  size = @slow.size_of(slow_file) catch _ {
    expect @fast.size_of(file) fails :stale_handle
    return
  }

  start = rng.below(size + 2)
  expect @fast.size_of(file) == size
  expect @fast.read(file, start, offset) == @slow.read(slow_file, start, offset)
}

// Makes a call on each, and expects both to succeed or to give the same refusal.
fn Pair.both(
  edit self,
  on_fast: fn(edit Volume) fails Refusal,
  on_slow: fn(edit plain.Volume) fails plain.Refusal,
) {
  on_slow(edit @slow) catch slow {
    expect on_fast(edit @fast) fails fast and fast == @translated(slow)
    return
  }

  expect on_fast(edit @fast) succeeds
}

fn Pair.expect_same_lookup(self, dir: Dir, slow_dir: plain.Dir, path: Str) {
  entry = @slow.lookup(slow_dir, path) catch slow {
    expect @fast.lookup(dir, path) fails fast and fast == @translated(slow)
    return
  }

  match entry {
    :dir(found) => expect @fast.lookup(dir, path) == :dir(@fast_dir(found))
    :file(found) => {
      (file, _) = @files.first_where(pair => pair.1 == found) else panic("the test made it")
      expect @fast.lookup(dir, path) == :file(file)
    }
  }
}

// Compares all that can be asked about each directory.
fn Pair.survey(self) {
  for (dir, slow_dir) in @dirs {
    names = @slow.list(slow_dir) catch _ {
      expect @fast.list(dir) fails :stale_handle and @fast.available(dir) fails :stale_handle
      continue
    }

    path = @slow.path_of(slow_dir)
    expect @fast.list(dir) == names and @fast.path_of(dir) == path and @fast.open_dir(path) == dir
    expect @fast.used(dir) == @slow.used(slow_dir)
    expect @fast.reserved(dir) == @slow.reserved(slow_dir)
    expect @fast.available(dir) == @slow.available(slow_dir)
    expect @fast.budget(dir) == @slow.budget(slow_dir)
      .map(its => Budget { ceiling: its.ceiling, guarantee: its.guarantee })
    if names.last() is some(name) { @expect_same_lookup(@fast.root, @slow.root, "{path}/{name}") }
  }
}

fn Pair.fast_dir(self, slow: plain.Dir) -> Dir {
  (@dirs.first_where(pair => pair.1 == slow) else panic("the test made it")).0
}

fn Pair.shortfall(self, slow: plain.Shortfall) -> Shortfall {
  Shortfall { at: slow.at.map(dir => @fast_dir(dir)), blocks: slow.blocks }
}

fn Pair.translated(self, slow: plain.Refusal) -> Refusal {
  match slow {
    :over_ceiling(shortfall) => :over_ceiling(@shortfall(shortfall))
    :breaks_guarantee(shortfall) => :breaks_guarantee(@shortfall(shortfall))
    :link_across_budgets => :link_across_budgets
    :guarantee_over_ceiling => :guarantee_over_ceiling
    :into_itself => :into_itself
    :not_found => :not_found
    :already_exists => :already_exists
    :not_a_directory => :not_a_directory
    :not_a_file => :not_a_file
    :not_empty => :not_empty
    :bad_name => :bad_name
    :file_too_large => :file_too_large
    :read_too_large => :read_too_large
    :stale_handle => :stale_handle
  }
}
