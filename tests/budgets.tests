import tenantfs { Budget, Refusal, Shortfall, Volume }

test "the same room isn't promised twice" {
  var volume = Volume.new(100)
  acme = volume.make_dir(volume.root, "acme")
  bolt = volume.make_dir(volume.root, "bolt")
  volume.set_budget(acme, Budget { guarantee: 60 })
  expect volume.set_budget(bolt, Budget { guarantee: 41 }) fails :breaks_guarantee(Shortfall {
    at: none,
    blocks: 1,
  })

  expect volume.budget(bolt) is none

  volume.set_budget(bolt, Budget { guarantee: 40 })
  expect volume.reserved(volume.root) == 100 and volume.available(volume.root) == 0

  volume.clear_budget(acme)
  expect volume.available(volume.root) == 60 and volume.available(bolt) == 100
  volume.remove(volume.root, "bolt")
  expect volume.available(volume.root) == 100
}

test "a tenant divides its guarantee among projects at no cost to others" {
  var volume = Volume.new(100)
  acme = volume.make_dir(volume.root, "acme")
  volume.set_budget(acme, Budget { ceiling: 70, guarantee: 60 })
  web = volume.make_dir(acme, "web")
  volume.set_budget(web, Budget { guarantee: 45 })
  expect volume.available(volume.root) == 40 and volume.available(acme) == 25

  // It can promise more than it was promised, up to its ceiling, while there's free room.
  volume.set_budget(web, Budget { guarantee: 70 })
  expect volume.available(volume.root) == 30 and volume.available(acme) == 0
  expect volume.set_budget(web, Budget { guarantee: 71 }) fails :breaks_guarantee(Shortfall {
    at: some(_),
    blocks: 1,
  })
}

test "a ceiling can't go below what has been promised" {
  var volume = Volume.new(100)
  acme = volume.make_dir(volume.root, "acme")
  volume.set_budget(volume.make_dir(acme, "web"), Budget { guarantee: 30 })
  expect volume.set_budget(acme, Budget { ceiling: 29 }) fails :breaks_guarantee(shortfall)
    and shortfall == Shortfall { at: acme, blocks: 1 }
  expect volume.set_budget(acme, Budget {
    ceiling: 40,
    guarantee: 41,
  }) fails :guarantee_over_ceiling

  expect volume.set_budget(acme, Budget { ceiling: 30, guarantee: 30 }) succeeds
}

test "the root can carry a budget too" {
  var volume = Volume.new(100)
  volume.set_budget(volume.root, Budget { ceiling: 80, guarantee: 10 })
  expect volume.available(volume.root) == 80
  volume.set_budget(volume.root, Budget { ceiling: 500 })
  expect volume.available(volume.root) == 100
  expect volume.set_budget(volume.root, Budget { guarantee: 101 }) fails :breaks_guarantee(_)
}

test "a refusal says how much is missing" {
  refusal = Refusal.over_ceiling(Shortfall { at: none, blocks: 3 })
  expect "{refusal}" == "there's no room: the volume is 3 blocks short"
}
