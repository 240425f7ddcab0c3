// Runs random histories on both the volume and the model.
import random { Rng }
import tenantfs { Budget, Dir, Refusal, Volume }
import ./helpers { add_file, volume_of }
import ./model { Action, Limits, Model, Name, Outcome, Route, parent_of }

const capacity = 40

test "the volume agrees with the model after every call" (seed: u32) {
  set_time_limit(120s)
  _ = play(seed, (volume, model) => expect_same(volume, model))
}

// This one doesn't go by the model's sums. It just writes until nobody can.
test "however greedy the others are, each folder gets its guarantee and stays under its ceiling" (
  seed: u32,
) {
  set_time_limit(120s)
  var (volume, model) = play(seed, (_, _) => {})
  var writers = model.folders.map(folder => dir_at(volume, folder.route))
  var rng = random.new(seed)
  rng.shuffle(edit writers)
  for dir in writers {
    hoard = volume.create_file(dir, "hoard")
    loop {
      volume.append(hoard, "x") catch :over_ceiling(_) | :breaks_guarantee(_) { break }
    }

    model.names.push(Name { route: route_of(volume, dir) + ["hoard"], file: model.sizes.size })
    model.sizes.push(volume.size_of(hoard))
  }

  expect model.used([]) <= capacity
  for folder in model.folders {
    limits = folder.limits else continue
    expect limits.guarantee <= model.used(folder.route) <= (limits.ceiling else capacity)
  }
}

// Makes some calls on both, and expects each to end the same way.
fn play(seed: Int, after_each: fn(Volume, Model) fails Refusal) -> (Volume, Model) {
  var rng = random.new(seed), volume = volume_of(capacity), model = Model { capacity }
  for _ in 0..120 {
    action = random_action(edit rng, model)
    expect (action, outcome(edit volume, action)) == (action, model.perform(action))
    after_each(volume, model)
  }

  (volume, model)
}

fn random_action(edit rng: Rng, model: Model) -> Action {
  folder = model.folders[rng.below(model.folders.size)].route
  fresh = folder + [["a", "b", "c"][rng.below(3)]]
  existing = rng.choice(model.routes()[1..]) else fresh
  file = rng.choice(model.names)?.route else fresh
  match rng.below(26) {
    0..=2 if model.folders.size < 10 => :make_dir(fresh)
    3..=4 => :create_file(fresh)
    5..=6 => :remove(existing)
    7..=10 => :resize(file, rng.below(14))
    11..=12 => :set_limits(folder, random_limits(edit rng))
    13..=14 => :link(file, fresh)
    15 => :set_limits(folder, none)
    16..=17 => :replace(file, rng.choice(model.names)?.route else fresh)
    18 => :replace(existing, fresh)
    else => :move(existing, fresh)
  }
}

fn random_limits(edit rng: Rng) -> Limits {
  ceiling = if rng.chance(0.6) { some(rng.below(capacity)) } else { none }
  Limits { ceiling, guarantee: if rng.chance(0.7) { rng.below(20) } else { 0 } }
}

fn outcome(edit volume: Volume, action: Action) -> Outcome {
  perform(edit volume, action) catch refusal {
    return match refusal {
      :over_ceiling(_) | :breaks_guarantee(_) => :no_room
      :link_across_budgets => :split
      else => :invalid
    }
  }

  :done
}

fn perform(edit volume: Volume, action: Action) {
  match action {
    :make_dir(route) => _ = volume.make_dir(holder(volume, route), last_name(route))
    :create_file(route) => _ = volume.create_file(holder(volume, route), last_name(route))
    :link(from, to) =>
      volume.link(volume.open_file(from.join("/")), holder(volume, to), last_name(to))
    :remove(route) => volume.remove(holder(volume, route), last_name(route))
    :resize(route, size) => volume.resize(volume.open_file(route.join("/")), size)
    :set_limits(route, some(limits)) => volume.set_budget(dir_at(volume, route), budget_for(limits))
    :set_limits(route, none) => volume.clear_budget(dir_at(volume, route))
    :move(from, to) => {
      volume.move(holder(volume, from), last_name(from), holder(volume, to), last_name(to))
    }
    :replace(from, to) => {
      volume.move(
        holder(volume, from),
        last_name(from),
        holder(volume, to),
        last_name(to),
        :replace,
      )
    }
  }
}

fn expect_same(volume: Volume, model: Model) {
  routes = model.routes()[1..]
  for folder in model.folders {
    dir = dir_at(volume, folder.route)
    inside = routes.filter(route => parent_of(route) == folder.route)
    expect volume.list(dir) == inside.map(route => Text(last_name(route))).sorted()
    expect route_of(volume, dir) == folder.route
    expect volume.budget(dir) == folder.limits.map(budget_for)
    expect volume.reserved(dir) == model.owed(folder) - model.used(folder.route)

    // A file that's also named outside a plain folder may be counted there instead.
    expect 0 <= model.used(folder.route) - volume.used(dir) <= model.shared(folder.route)

    available = volume.available(dir)
    expect model.fits(folder.route, available) and not model.fits(folder.route, available + 1)
  }

  for name in model.names {
    expect volume.size_of(volume.open_file(name.route.join("/"))) == model.sizes[name.file]
  }
}

fn budget_for(limits: Limits) -> Budget {
  Budget { ceiling: limits.ceiling.map(ceiling => Size(ceiling)), guarantee: limits.guarantee }
}

fn dir_at(volume: Volume, route: [Text]) -> Dir { volume.open_dir(route.join("/")) }

fn holder(volume: Volume, route: [Text]) -> Dir { dir_at(volume, parent_of(route)) }

fn last_name(route: [Text]) -> Str { route[route.size - 1] }

fn route_of(volume: Volume, dir: Dir) -> Route {
  volume.path_of(dir).split('/').filter(name => not name.is_empty()).map(name => Text(name))
}
