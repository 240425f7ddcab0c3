import random
import tenantfs { Budget, Dir, File, IfTaken, Refusal, Shortfall, Volume }
import ./helpers { add_budget, add_file, refusal_of, volume_of, who_is_over }

const small_plan = Budget { ceiling: 100, guarantee: 50 }

data Tenants { acme: Dir, web: Dir, bolt: Dir, free: Dir, big: File, site: File }

// Acme's total is 330: its own files' 260, and the 70 that its web project is guaranteed.
fn tenants() -> (Volume, Tenants) {
  var volume = volume_of(1000)
  acme = add_budget(edit volume, volume.root, "acme", Budget { ceiling: 500, guarantee: 400 })
  web = add_budget(edit volume, acme, "web", Budget { guarantee: 70 })
  bolt = add_budget(edit volume, volume.root, "bolt", Budget { guarantee: 300 })
  free = volume.make_dir(volume.root, "free")
  big = add_file(edit volume, acme, "big", 200)
  site = add_file(edit volume, web, "site", 40)
  _ = add_file(edit volume, acme, "old", 60)
  _ = add_file(edit volume, free, "memo", 30)
  (volume, Tenants { acme, web, bolt, free, big, site })
}

// The same, with Acme over by 230.
fn downgraded() -> (Volume, Tenants) {
  var (volume, made) = tenants()
  volume.downgrade(made.acme, small_plan)
  (volume, made)
}

fn over_ceiling(at: Dir, blocks: Int) -> Refusal { :over_ceiling(Shortfall { at, blocks }) }

// Makes a move, and expects a check of it to have given the same verdict.
fn checked_move(
  edit volume: Volume,
  from: Dir,
  name: Str,
  to: Dir,
  new_name: Str,
  if_taken: IfTaken = :refuse,
) -> Refusal? {
  verdict = refusal_of(() => volume.check_move(from, name, to, new_name, if_taken))
  expect refusal_of(() => volume.move(from, name, to, new_name, if_taken)) == verdict
  verdict
}

test "a downgrade is accepted where setting the budget isn't, and the whole total is charged" {
  var (volume, made) = tenants()
  Tenants { acme, web, bolt, free, .. } = made
  expect volume.available(free) == 270 and volume.overage(acme) == 0
  expect refusal_of(() => volume.set_budget(acme, small_plan)) == over_ceiling(acme, 230)

  volume.downgrade(acme, small_plan)
  expect volume.budget(acme) == small_plan and volume.budget(web) == Budget { guarantee: 70 }
  expect volume.used(acme) == 300 and volume.reserved(acme) == 30
  expect [acme, web, bolt, free].map(dir => volume.overage(dir)) == [230, 0, 0, 0]
  expect [acme, web, free, bolt].map(dir => volume.available(dir)) == [0, 30, 340, 640]
}

test "a folder that's over can do whatever doesn't raise its total" {
  var (volume, made) = downgraded()
  Tenants { acme, big, site, .. } = made
  expect refusal_of(() => volume.resize(big, 201)) == over_ceiling(acme, 231)
  expect refusal_of(() => volume.append(big, "x")) == over_ceiling(acme, 231)

  volume.write(big, 0, "x")
  expect volume.read(big, 0, 1) == "x".bytes
  volume.link(big, acme, "big2")
  _ = volume.create_file(acme, "empty")
  _ = volume.make_dir(acme, "folder")

  volume.resize(site, 70)
  expect volume.overage(acme) == 230
  expect refusal_of(() => volume.resize(site, 71)) == over_ceiling(acme, 231)
}

test "freed room can't be used again until the total is down to the ceiling" {
  var (volume, made) = downgraded()
  Tenants { acme, web, big, .. } = made
  volume.remove(acme, "old")
  expect volume.overage(acme) == 170 and volume.available(acme) == 0
  expect refusal_of(() => volume.resize(big, 201)) == over_ceiling(acme, 171)

  volume.remove(web, "site")
  expect volume.overage(acme) == 170 and volume.available(web) == 70

  volume.resize(big, 20)
  expect volume.overage(acme) == 0 and volume.available(acme) == 10
  expect volume.overages(volume.root).is_empty()
  volume.resize(big, 30)
  expect volume.resize(big, 31) fails :breaks_guarantee(shortfall)
    and shortfall == Shortfall { at: acme, blocks: 1 }
}

test "a move is judged by its net effect on a folder that's over" {
  (start, made) = downgraded()
  Tenants { acme, web, free, .. } = made

  var volume = copy start
  expect checked_move(edit volume, acme, "old", web, "old") is none
  expect volume.overage(acme) == 200

  volume = copy start
  expect checked_move(edit volume, web, "site", acme, "site") == over_ceiling(acme, 270)

  volume = copy start
  expect checked_move(edit volume, acme, "old", free, "old") is none
  expect volume.overage(acme) == 170
  expect checked_move(edit volume, free, "old", acme, "old") == over_ceiling(acme, 230)

  volume = copy start
  expect checked_move(edit volume, free, "memo", acme, "memo") == over_ceiling(acme, 260)

  volume = copy start
  expect checked_move(edit volume, free, "memo", acme, "old", :replace) is none
  expect volume.overage(acme) == 200

  volume = copy start
  expect checked_move(edit volume, free, "memo", web, "memo") is none
  expect volume.overage(acme) == 230
}

test "a folder that's over moves only where there's room for its whole total" {
  var (volume, made) = downgraded()
  Tenants { acme, free, .. } = made
  volume.set_budget(free, Budget { ceiling: 359 })
  expect checked_move(edit volume, volume.root, "acme", free, "acme")
    == :breaks_guarantee(Shortfall { at: free, blocks: 1 })

  volume.set_budget(free, Budget { ceiling: 360 })
  expect checked_move(edit volume, volume.root, "acme", free, "acme") is none
  expect volume.overage(acme) == 230
  expect who_is_over(volume, volume.root) == [("/free/acme", 230)]
}

test "a budget inside a folder that's over may come down, but not go up" {
  var (volume, made) = downgraded()
  Tenants { acme, web, .. } = made
  more = Budget { guarantee: 71 }
  expect refusal_of(() => volume.set_budget(web, more)) == over_ceiling(acme, 231)
  expect refusal_of(() => volume.downgrade(web, more)) == over_ceiling(acme, 231)

  volume.set_budget(web, Budget { guarantee: 0 })
  expect volume.overage(acme) == 200
}

test "a project in a folder that's over may be guaranteed what it holds, and refill that" {
  var volume = volume_of(1000)
  acme = volume.make_dir(volume.root, "acme")
  web = volume.make_dir(acme, "web")
  _ = add_file(edit volume, web, "site", 300)
  volume.downgrade(acme, Budget { ceiling: 100 })
  expect refusal_of(() => volume.set_budget(web, Budget { guarantee: 301 }))
    == over_ceiling(acme, 201)
  volume.set_budget(web, Budget { guarantee: 300 })

  volume.remove(web, "site")
  expect who_is_over(volume, volume.root) == [("/acme", 200)] and volume.available(web) == 300
  _ = add_file(edit volume, web, "refill", 300)
  volume.remove(web, "refill")

  volume.set_budget(web, Budget { guarantee: 100 })
  expect who_is_over(volume, volume.root) == [] and volume.available(web) == 100
}

test "only another downgrade gives a folder that's over a ceiling below its total" {
  var (volume, made) = downgraded()
  acme = made.acme
  higher = Budget { ceiling: 250, guarantee: 50 }
  expect refusal_of(() => volume.set_budget(acme, higher)) == over_ceiling(acme, 80)

  volume.downgrade(acme, higher)
  expect volume.overage(acme) == 80
  volume.downgrade(acme, Budget { ceiling: 0 })
  expect volume.overage(acme) == 330
}

test "a folder is no longer over once its ceiling is high enough, or gone" {
  var (volume, made) = downgraded()
  acme = made.acme
  match each(0..3) {
    0 => volume.set_budget(acme, Budget { ceiling: 330, guarantee: 50 })
    1 => volume.downgrade(acme, Budget {})
    else => volume.clear_budget(acme)
  }

  expect volume.overage(acme) == 0 and volume.overages(volume.root).is_empty()
}

test "every other refusal applies to a downgrade" {
  var (volume, made) = downgraded()
  Tenants { acme, free, big, .. } = made
  lopsided = Budget { ceiling: 100, guarantee: 101 }
  expect volume.downgrade(acme, lopsided) fails :guarantee_over_ceiling
  expect refusal_of(() => volume.downgrade(free, Budget { ceiling: 400, guarantee: 371 }))
    == :breaks_guarantee(Shortfall { at: none, blocks: 1 })

  inner = volume.make_dir(acme, "inner")
  volume.link(big, inner, "big")
  expect volume.downgrade(inner, Budget { ceiling: 0 }) fails :link_across_budgets
  expect volume.budget(acme) == small_plan and volume.budget(free) is none
}

test "the list has the furthest over first, and only what's at or below the folder" {
  var (volume, made) = downgraded()
  Tenants { acme, web, bolt, free, .. } = made
  volume.downgrade(free, Budget { ceiling: 0 })
  volume.downgrade(web, Budget { ceiling: 10 })
  expect who_is_over(volume, volume.root) == [("/acme", 200), ("/acme/web", 30), ("/free", 30)]
  expect who_is_over(volume, acme) == [("/acme", 200), ("/acme/web", 30)]
  expect who_is_over(volume, bolt).is_empty()
}

// On its way, each of these moves takes Acme's total below its ceiling.
test "a folder stays in the list through a move that takes out blocks and puts them back" {
  var (volume, made) = tenants()
  Tenants { acme, web, free, .. } = made
  volume.downgrade(acme, Budget { ceiling: 290 })
  volume.move(free, "memo", acme, "old", :replace)
  expect who_is_over(volume, volume.root) == [("/acme", 10)]

  volume.set_budget(web, Budget {})
  volume.downgrade(acme, Budget { ceiling: 269 })
  volume.move(acme, "big", web, "big")
  expect who_is_over(volume, volume.root) == [("/acme", 1)]
}

// Some of these sort before a "/" and some after, so going name by name gives the wrong order.
const names: List<Text> = [
  "a",
  "a b",
  "a-",
  "a.b",
  "a0",
  "ab",
  "B",
  "é",
  "a name that is kept apart",
]

test "ties are in the byte order of their paths" (seed: u32) {
  var rng = random.new(seed), volume = volume_of(100), dirs: List<Dir> = [volume.root]
  for _ in 0..40 {
    (parent, name) = (dirs[rng.below(dirs.size)], names[rng.below(names.size)])
    dirs.push(volume.make_dir(parent, name) catch :already_exists { continue })
  }

  rng.shuffle(edit dirs)
  for dir in dirs { _ = add_file(edit volume, dir, "file", 1) }
  over = dirs.filter(_ => rng.chance(0.7))
  for dir in over {
    volume.downgrade(dir, Budget { ceiling: volume.used(dir) - 1 })
  }

  paths = over.map(dir => volume.path_of(dir)).sorted_by(path => copy path.bytes)
  expect who_is_over(volume, volume.root) == paths.map(path => (path, 1))
}
