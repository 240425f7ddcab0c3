// Runs random histories on both the volume and the model.
import random { Rng }
import tenantfs { Budget, Dir, Refusal, Shortfall, Volume }
import ./helpers { who_is_over }
import ./model { Action, Lack, Limits, Model, Name, Outcome, Route, is_under, parent_of }

// A history starts with `first_folders`, most of them with budgets, in lines about half that deep.
// A guarantee that's asked for is less than `guarantees`.
data Style {
  capacity: Size,
  guarantees: Int,
  first_folders: Int,
  max_folders: Int,
  steps: Int,
  has_downgrades: Bool = false,
  has_handovers: Bool = false,
}

const small = Style { capacity: 40, guarantees: 20, first_folders: 0, max_folders: 10, steps: 120 }

const large = Style {
  capacity: 150,
  guarantees: 75,
  first_folders: 24,
  max_folders: 45,
  steps: 250,
}

const huge = Style { ..small, capacity: 1 << 56, guarantees: 1 << 56 }

fn with_downgrades(style: Style) -> Style { Style { ..style, has_downgrades: true } }

fn with_handovers(style: Style) -> Style { Style { ..with_downgrades(style), has_handovers: true } }

test "the volume agrees with the model after every call" (seed: u32) {
  set_time_limit(120s)
  _ = play(seed, small, (volume, model, _) => expect_same(volume, model))
}

test "it agrees on a volume with dozens of folders and deeply nested budgets" (seed: u32) {
  set_time_limit(120s)
  (volume, model) = play(seed, large, (_, _, _) => {})
  expect_same(volume, model)
}

// Here a total that counted something twice, even for a moment, wouldn't fit in a Size.
test "it agrees on the largest volume, with guarantees of any part of it" {
  set_time_limit(120s)
  _ = play(each(0..400), huge, (volume, model, _) => expect_same(volume, model))
}

test "it agrees after every call when folders are downgraded" (seed: u32) {
  set_time_limit(120s)
  _ = play(seed, with_downgrades(small), (volume, model, _) => expect_same(volume, model))
}

test "it agrees when dozens of nested folders are downgraded" (seed: u32) {
  set_time_limit(120s)
  (volume, model) = play(seed, with_downgrades(large), (_, _, _) => {})
  expect_same(volume, model)
}

test "it agrees when folders are downgraded on the largest volume" {
  set_time_limit(120s)
  _ = play(each(0..100), with_downgrades(huge), (volume, model, _) => expect_same(volume, model))
}

test "it agrees after every call when guarantees are handed over" (seed: u32) {
  set_time_limit(120s)
  _ = play(seed, with_handovers(small), (volume, model, _) => expect_same(volume, model))
}

test "it agrees when guarantees are handed over among dozens of nested folders" {
  set_time_limit(120s)
  (volume, model) = play(each(0..60), with_handovers(large), (_, _, _) => {})
  expect_same(volume, model)
}

test "it agrees when guarantees are handed over on the largest volume" {
  set_time_limit(120s)
  _ = play(each(0..100), with_handovers(huge), (volume, model, _) => expect_same(volume, model))
}

// Without this, a change to the weights could leave a kind of refusal untried.
test "the histories meet each refusal, for writes, budgets and moves" {
  set_time_limit(120s)
  var seen = Set<Text>()
  for seed in 0..6 { _ = play(seed, large, (_, _, kind) => seen.add(kind)) }
  for call in ["resize", "set_limits", "move"] {
    for end in ["done", "over_ceiling", "breaks_guarantee"] { expect seen.has("{call} {end}") }
  }

  for call in ["link", "set_limits", "move", "replace"] { expect seen.has("{call} split") }
}

test "the histories meet each refusal while one folder that's over is inside another" {
  set_time_limit(120s)
  var seen = Set<Text>()
  for seed in 0..12 {
    _ = play(seed, with_downgrades(large), (_, model, kind) => {
      over = model.folders.filter(folder => model.over_by(folder) > 0).map(folder => folder.route)
      if over.any(outer => over.count(inner => is_under(inner, outer)) > 1) { seen.add(kind) }
    })
  }

  for call in ["resize", "set_limits", "downgrade", "move"] {
    for end in ["done", "over_ceiling", "breaks_guarantee"] { expect seen.has("{call} {end}") }
  }

  expect seen.has("replace done") and seen.has("downgrade split")
}

test "the histories meet each way that a handover can end" {
  set_time_limit(120s)
  var seen = Set<Text>()
  for seed in 0..12 {
    _ = play(seed, with_handovers(large), (_, _, kind) => seen.add(kind))
  }

  for end in ["done", "not_peers", "more_than_guaranteed", "invalid"] {
    expect seen.has("hand_over {end}")
  }

  expect seen.has("hand_over over_ceiling") and seen.has("hand_over breaks_guarantee")
}

test "however greedy the others are, each folder gets its guarantee and stays under its ceiling" (
  seed: u32,
) {
  set_time_limit(120s)
  expect_promises_kept(seed, small)
}

test "after downgrades, each folder still gets its guarantee, and none gets further over" (
  seed: u32,
) {
  set_time_limit(120s)
  expect_promises_kept(seed, with_downgrades(small))
}

test "the same holds after handovers" (seed: u32) {
  set_time_limit(120s)
  expect_promises_kept(seed, with_handovers(small))
}

// This doesn't go by the model's sums. It just writes until nobody can.
fn expect_promises_kept(seed: Int, style: Style) {
  var (volume, model) = play(seed, style, (_, _, _) => {})
  overages = model.folders.map(folder => volume.overage(dir_at(volume, folder.route)))
  expect style.has_downgrades or overages.all(blocks => blocks == 0)
  write_until_full(edit volume, edit model, seed)
  expect model.used([]) <= style.capacity
  for i, folder in model.folders {
    limits = folder.limits else continue
    most = (limits.ceiling else style.capacity) + overages[i]
    expect limits.guarantee <= model.used(folder.route) <= most
  }
}

// Each folder in turn writes until it's refused, and the model is told what it wrote.
fn write_until_full(edit volume: Volume, edit model: Model, seed: Int) {
  var writers = model.folders.map(folder => dir_at(volume, folder.route))
  var rng = random.new(seed)
  rng.shuffle(edit writers)
  for dir in writers {
    hoard = volume.create_file(dir, "hoard")
    loop {
      volume.append(hoard, "x") catch :over_ceiling(_) | :breaks_guarantee(_) { break }
    }

    model.names.push(Name { route: route_of(volume, dir) + ["hoard"], file: model.sizes.size })
    model.sizes.push(volume.size_of(hoard))
  }
}

// Makes some calls on both, and expects each to end the same way. `after_each` is told the kind of
// call and how it ended, such as "move split".
fn play(
  seed: Int,
  style: Style,
  after_each: fn(Volume, Model, Str) fails Refusal,
) -> (Volume, Model) {
  var rng = random.new(seed)
  block_size = [1, 3][rng.below(2)]
  var volume = Volume.new(style.capacity, block_size)
  var model = Model { capacity: style.capacity, block_size }
  for step in 0..2 * style.first_folders + style.steps {
    action = if step < 2 * style.first_folders {
      deepen(edit rng, model, step)
    } else if style.has_downgrades and rng.chance(0.08) {
      random_downgrade(edit rng, model, style)
    } else if style.has_handovers and rng.chance(0.2) {
      random_handover(edit rng, model)
    } else {
      random_action(edit rng, model, style)
    }

    expected = model.perform(action)
    expect (action, outcome(edit volume, action)) == (action, expected)
    after_each(volume, model, "{case_name("{action}")} {case_name("{expected}")}")
  }

  (volume, model)
}

fn case_name(printed: Str) -> Str { printed.trim_prefix(":").cut('(').0 }

// Adds a folder below one of the latest, and at the next step gives it a budget or leaves it plain.
fn deepen(edit rng: Rng, model: Model, step: Int) -> Action {
  latest = model.folders.last_items(3)
  if step % 2 == 0 {
    return :make_dir(latest[rng.below(latest.size)].route + ["{step}"])
  }

  limits = Limits { ceiling: model.capacity - rng.below(2 * step), guarantee: rng.below(12) }
  :set_limits(latest[latest.size - 1].route, if rng.chance(0.6) { some(limits) } else { none })
}

fn random_action(edit rng: Rng, model: Model, style: Style) -> Action {
  folder = model.folders[rng.below(model.folders.size)].route
  fresh = folder + [["a", "b", "c"][rng.below(3)]]
  existing = rng.choice(model.routes()[1..]) else fresh
  file = rng.choice(model.names)?.route else fresh
  match rng.below(28) {
    0..=2 if model.folders.size < style.max_folders => :make_dir(fresh)
    3..=4 => :create_file(fresh)
    5..=6 => :remove(existing)
    7..=10 => :resize(file, rng.below(min(style.capacity * model.block_size * 14 / 40, 1 << 56)))
    11..=12 => :set_limits(folder, random_limits(edit rng, style))
    13..=14 => :link(file, fresh)
    15 => :set_limits(folder, none)
    16..=17 => :replace(file, rng.choice(model.names)?.route else fresh)
    18 => :replace(existing, fresh)
    // In a large volume, a link to just anywhere nearly always leaves its budget.
    19..=20 if file.size >= 2 => :link(file, parent_of(parent_of(file)) + [Text(last_name(fresh))])
    else => :move(existing, fresh)
  }
}

// Its ceiling is usually below the folder's total.
fn random_downgrade(edit rng: Rng, model: Model, style: Style) -> Action {
  folder = model.folders[rng.below(model.folders.size)]
  if rng.chance(0.3) {
    return :downgrade(folder.route, random_limits(edit rng, style))
  }

  ceiling = rng.below(model.owed(folder) + 1)
  :downgrade(folder.route, Limits { ceiling, guarantee: rng.below(ceiling + 1) })
}

// It's usually between peers, if there are any, and for no more than the giver has.
fn random_handover(edit rng: Rng, model: Model) -> Action {
  routes = model.folders.map(folder => folder.route)
  pairs = routes.flat_map(one => routes.map(other => (one, other)))
  any_pair = pairs[rng.below(pairs.size)]
  peers = pairs.filter(((one, other)) => model.are_peers(one, other))
  (giver, taker) = if rng.chance(0.8) { rng.choice(peers) else any_pair } else { any_pair }
  :hand_over(giver, taker, rng.below(model.guarantee_at(giver) + 2))
}

fn random_limits(edit rng: Rng, style: Style) -> Limits {
  ceiling = if rng.chance(0.6) { some(rng.below(style.capacity)) } else { none }
  Limits { ceiling, guarantee: if rng.chance(0.7) { rng.below(style.guarantees) } else { 0 } }
}

fn outcome(edit volume: Volume, action: Action) -> Outcome {
  perform(edit volume, action) catch refusal {
    return match refusal {
      :over_ceiling(shortfall) => :over_ceiling(lack_for(volume, shortfall))
      :breaks_guarantee(shortfall) => :breaks_guarantee(lack_for(volume, shortfall))
      :link_across_budgets => :split
      :not_peers => :not_peers
      :more_than_guaranteed => :more_than_guaranteed
      else => :invalid
    }
  }

  :done
}

fn lack_for(volume: Volume, shortfall: Shortfall) -> Lack {
  Lack { at: shortfall.at.map(dir => route_of(volume, dir)), blocks: shortfall.blocks }
}

fn perform(edit volume: Volume, action: Action) {
  match action {
    :make_dir(route) => _ = volume.make_dir(holder(volume, route), last_name(route))
    :create_file(route) => _ = volume.create_file(holder(volume, route), last_name(route))
    :link(from, to) =>
      volume.link(volume.open_file(from.join("/")), holder(volume, to), last_name(to))
    :remove(route) => volume.remove(holder(volume, route), last_name(route))
    :resize(route, size) => volume.resize(volume.open_file(route.join("/")), size)
    :set_limits(route, some(limits)) => volume.set_budget(dir_at(volume, route), budget_for(limits))
    :set_limits(route, none) => volume.clear_budget(dir_at(volume, route))
    :downgrade(route, limits) => volume.downgrade(dir_at(volume, route), budget_for(limits))
    :hand_over(giver, taker, blocks) =>
      volume.hand_over(dir_at(volume, giver), dir_at(volume, taker), blocks)
    :move(from, to) => {
      volume.move(holder(volume, from), last_name(from), holder(volume, to), last_name(to))
    }
    :replace(from, to) => {
      volume.move(
        holder(volume, from),
        last_name(from),
        holder(volume, to),
        last_name(to),
        :replace,
      )
    }
  }
}

fn expect_same(volume: Volume, model: Model) {
  routes = model.routes()[1..]
  for folder in model.folders {
    dir = dir_at(volume, folder.route)
    inside = routes.filter(route => parent_of(route) == folder.route)
    expect volume.list(dir) == inside.map(route => Text(last_name(route))).sorted()
    expect route_of(volume, dir) == folder.route
    expect volume.budget(dir) == folder.limits.map(budget_for)
    expect volume.overage(dir) == model.over_by(folder)
    expect who_is_over(volume, dir) == model.who_is_over(folder.route)
    expect volume.reserved(dir) == model.owed(folder) - model.used(folder.route)

    // A file that's also named outside a plain folder may be counted there instead.
    expect 0 <= model.used(folder.route) - volume.used(dir) <= model.shared(folder.route)

    available = volume.available(dir)
    expect available >= 0
    expect model.fits(folder.route, available) and not model.fits(folder.route, available + 1)
  }

  for name in model.names {
    expect volume.size_of(volume.open_file(name.route.join("/"))) == model.sizes[name.file]
  }
}

fn budget_for(limits: Limits) -> Budget {
  Budget { ceiling: limits.ceiling.map(ceiling => Size(ceiling)), guarantee: limits.guarantee }
}

fn dir_at(volume: Volume, route: [Text]) -> Dir { volume.open_dir(route.join("/")) }

fn holder(volume: Volume, route: [Text]) -> Dir { dir_at(volume, parent_of(route)) }

fn last_name(route: [Text]) -> Str { route[route.size - 1] }

fn route_of(volume: Volume, dir: Dir) -> Route {
  volume.path_of(dir).split('/').filter(name => not name.is_empty()).map(name => Text(name))
}
