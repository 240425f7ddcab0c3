import tenantfs { Budget, Dir, Shortfall, Volume }
import ./helpers { add_budget, add_file, volume_of, who_is_over }

const small_plan = Budget { ceiling: 100, guarantee: 50 }

data Tenants { acme: Dir, web: Dir, apps: Dir, api: Dir, bolt: Dir, cask: Dir }

// The whole volume is promised. Acme's total is 280, and web has filled 20 of its 70.
fn tenants() -> (Volume, Tenants) {
  var volume = volume_of(1000)
  acme = add_budget(edit volume, volume.root, "acme", Budget { ceiling: 500, guarantee: 400 })
  web = add_budget(edit volume, acme, "web", Budget { guarantee: 70 })
  apps = volume.make_dir(acme, "apps")
  api = add_budget(edit volume, apps, "api", Budget { ceiling: 50, guarantee: 10 })
  bolt = add_budget(edit volume, volume.root, "bolt", Budget { guarantee: 300 })
  cask = add_budget(edit volume, volume.root, "cask", Budget { guarantee: 300 })
  _ = add_file(edit volume, acme, "big", 200)
  _ = add_file(edit volume, web, "site", 20)
  (volume, Tenants { acme, web, apps, api, bolt, cask })
}

// What each folder is told of its budget and its room.
fn figures(volume: Volume, made: Tenants) -> List<(Budget?, Int, Int, Int)> {
  [volume.root, made.acme, made.web, made.apps, made.api, made.bolt, made.cask].map(
    dir => (volume.budget(dir), volume.available(dir), volume.reserved(dir), volume.used(dir))
  )
}

test "a handover shifts guarantee between two projects, which needn't have the same parent" {
  var (volume, made) = tenants()
  Tenants { acme, web, apps, api, .. } = made
  expect volume.reserved(apps) == 10 and volume.available(acme) == 120

  volume.hand_over(web, api, 30)
  expect volume.budget(web) == Budget { guarantee: 40 } and volume.available(web) == 140
  expect volume.budget(api) == Budget { ceiling: 50, guarantee: 40 } and volume.available(api) == 50
  expect volume.reserved(apps) == 40 and volume.available(acme) == 120
}

test "a customer that's over its ceiling can hand over, and hand back" {
  var (volume, made) = tenants()
  Tenants { acme, web, api, .. } = made
  volume.downgrade(acme, small_plan)
  expect volume.overage(acme) == 180

  volume.hand_over(web, api, 30)
  expect volume.available(web) == 20 and volume.available(api) == 40
  expect who_is_over(volume, volume.root) == [("/acme", 180)]

  volume.hand_over(api, web, 30)
  expect volume.available(web) == 50 and volume.available(api) == 10
}

test "the vendor can hand a whole guarantee to another customer, on a volume that's all promised" {
  var (volume, made) = tenants()
  Tenants { bolt, cask, .. } = made
  expect volume.available(volume.root) == 0

  volume.hand_over(bolt, cask, 300)
  expect volume.available(cask) == 600 and volume.available(bolt) == 0
  expect volume.budget(bolt) == Budget { ceiling: none, guarantee: 0 }
}

test "the taker's guarantee may reach its ceiling, but not pass it" {
  var (volume, made) = tenants()
  before = figures(volume, made)
  expect volume.hand_over(made.web, made.api, 41) fails :guarantee_over_ceiling
  expect figures(volume, made) == before

  volume.hand_over(made.web, made.api, 40)
  expect volume.budget(made.api) == Budget { ceiling: 50, guarantee: 50 }
}

test "the giver can hand over anything from nothing to its whole guarantee" {
  var (volume, made) = tenants()
  Tenants { web, api, .. } = made
  before = figures(volume, made)
  expect volume.hand_over(api, web, 11) fails :more_than_guaranteed
  volume.hand_over(api, web, 0)
  expect figures(volume, made) == before

  volume.hand_over(api, web, 10)
  expect volume.budget(web) == Budget { guarantee: 80 }
}

test "the two must be different budgets, with the same one around them" {
  var (volume, made) = tenants()
  Tenants { acme, web, apps, bolt, .. } = made
  (one, other) = each((web, bolt), (acme, web), (web, apps), (web, web), (volume.root, bolt))
  blocks = each(5, 0)
  expect volume.hand_over(one, other, blocks) fails :not_peers
  expect volume.hand_over(other, one, blocks) fails :not_peers
}

test "a budget on the root is around all the others" {
  var (volume, made) = tenants()
  volume.set_budget(volume.root, Budget { guarantee: 1000 })
  expect volume.hand_over(volume.root, made.bolt, 5) fails :not_peers
  expect volume.hand_over(made.bolt, volume.root, 5) fails :not_peers

  volume.hand_over(made.bolt, made.cask, 5)
  expect volume.available(made.cask) == 305
}

test "a call that fails two checks gets the earlier one's refusal" {
  var (volume, made) = tenants()
  Tenants { web, apps, api, bolt, cask, .. } = made
  volume.remove(volume.root, "cask")
  expect volume.hand_over(bolt, cask, 5) fails :stale_handle
  expect volume.hand_over(apps, cask, 5) fails :stale_handle
  expect volume.hand_over(cask, cask, 5) fails :stale_handle
  expect volume.hand_over(web, bolt, 71) fails :not_peers
  expect volume.hand_over(web, api, 71) fails :more_than_guaranteed
  expect volume.hand_over(web, api, 1 << 56) fails :more_than_guaranteed

  // There's no room for this one either.
  volume.downgrade(made.acme, small_plan)
  expect volume.hand_over(web, api, 70) fails :guarantee_over_ceiling
}

test "a guarantee that's in use can be handed over where there's room for the taker's" {
  var (volume, made) = tenants()
  Tenants { acme, web, api, .. } = made
  volume.set_budget(api, Budget { guarantee: 10 })
  volume.hand_over(web, api, 70)
  expect volume.budget(web) == Budget {} and volume.budget(api) == Budget { guarantee: 80 }
  expect volume.available(acme) == 100
}

test "handing over a guarantee that's in use can't put a customer further over" {
  var (volume, made) = tenants()
  Tenants { acme, web, api, .. } = made
  volume.set_budget(api, Budget { guarantee: 10 })
  volume.downgrade(acme, small_plan)
  before = figures(volume, made)
  expect volume.hand_over(web, api, 51) fails :over_ceiling(shortfall)
    and shortfall == Shortfall { at: acme, blocks: 181 }
  expect figures(volume, made) == before

  volume.hand_over(web, api, 50)
  expect volume.overage(acme) == 180
}

test "nor can it promise more than the volume has, whether it's filled or promised onward" {
  var (volume, made) = tenants()
  Tenants { bolt, cask, .. } = made
  if each(true, false) {
    _ = add_file(edit volume, bolt, "dump", 300)
  } else {
    _ = add_budget(edit volume, bolt, "project", Budget { guarantee: 300 })
  }

  expect volume.hand_over(bolt, cask, 300) fails :breaks_guarantee(shortfall)
    and shortfall == Shortfall { at: none, blocks: 300 }
}

test "a taker that holds more than its guarantee needs no room to cover that" {
  var (volume, made) = tenants()
  Tenants { acme, web, api, .. } = made
  _ = add_file(edit volume, api, "log", 40)
  _ = add_file(edit volume, web, "more", 40)
  volume.downgrade(acme, Budget { ceiling: 305 })
  expect who_is_over(volume, volume.root) == [("/acme", 5)]

  // Web gives up 10 unused blocks and 20 filled ones, and api's files take all 30 already.
  volume.hand_over(web, api, 30)
  expect volume.overages(volume.root).is_empty() and volume.available(acme) == 5
}

test "a giver and a taker that are over stay just as far over" {
  var (volume, made) = tenants()
  Tenants { acme, web, bolt, .. } = made
  _ = add_file(edit volume, bolt, "dump", 120)
  volume.downgrade(acme, small_plan)
  volume.downgrade(bolt, small_plan)
  volume.hand_over(acme, bolt, 50)
  expect volume.budget(bolt) == Budget { ceiling: 100, guarantee: 100 }
  expect who_is_over(volume, volume.root) == [("/acme", 180), ("/bolt", 20)]
  expect volume.available(web) == 50
}

test "the largest guarantee can be handed over inside a plain folder" {
  var volume = volume_of(1 << 56)
  shelf = volume.make_dir(volume.root, "shelf")
  giver = add_budget(edit volume, shelf, "giver", Budget { guarantee: 1 << 56 })
  taker = add_budget(edit volume, shelf, "taker", Budget {})
  volume.hand_over(giver, taker, 1 << 56)
  expect volume.available(taker) == 1 << 56 and volume.reserved(shelf) == 1 << 56

  _ = add_file(edit volume, taker, "all", 1 << 56)
  expect volume.hand_over(taker, giver, 1 << 56) fails :breaks_guarantee(shortfall)
    and shortfall == Shortfall { at: none, blocks: 1 << 56 }
}
