import tenantfs { Budget, Shortfall }
import ./helpers { add_budget, add_file, volume_of }

test "a moved folder is charged to its new budget, and so is what's written there later" {
  var volume = volume_of(100)
  acme = add_budget(edit volume, volume.root, "acme", Budget { ceiling: 50 })
  bolt = add_budget(edit volume, volume.root, "bolt", Budget { ceiling: 30 })
  deep = volume.make_dir(volume.make_dir(acme, "work"), "deep")
  file = add_file(edit volume, deep, "data", 31)
  expect volume.move(acme, "work", bolt, "job") fails :over_ceiling(shortfall)
    and shortfall == Shortfall { at: bolt, blocks: 1 }
  expect volume.list(bolt).is_empty() and volume.used(acme) == 31

  volume.resize(file, 20)
  volume.move(acme, "work", bolt, "job")
  expect volume.path_of(deep) == "/bolt/job/deep"
    and volume.open_file("/bolt/job/deep/data") == file
  expect volume.used(acme) == 0 and volume.used(bolt) == 20 and volume.available(deep) == 10
  expect volume.resize(file, 31) fails :over_ceiling(_)
}

test "an empty folder can't move where the guarantees inside it couldn't be kept" {
  var volume = volume_of(100)
  small = add_budget(edit volume, volume.root, "small", Budget { ceiling: 10 })
  group = volume.make_dir(volume.root, "group")
  _ = add_budget(edit volume, group, "project", Budget { guarantee: 11 })
  expect volume.move(volume.root, "group", small, "group") fails :breaks_guarantee(shortfall)
    and shortfall == Shortfall { at: small, blocks: 1 }
}

test "moving a file out of a guarantee needs room, since the guarantee stays" {
  var volume = volume_of(100)
  acme = add_budget(edit volume, volume.root, "acme", Budget { guarantee: 60 })
  _ = add_file(edit volume, acme, "data", 41)
  expect volume.move(acme, "data", volume.root, "data") fails :breaks_guarantee(Shortfall {
    at: none,
    blocks: 1,
  })
}

test "moving a file into a guarantee frees shared room" {
  var volume = volume_of(100)
  acme = add_budget(edit volume, volume.root, "acme", Budget { guarantee: 60 })
  _ = add_file(edit volume, volume.root, "data", 40)
  volume.move(volume.root, "data", acme, "data")
  expect volume.available(volume.root) == 40
}

test "a move between two projects of a full tenant fits" {
  var volume = volume_of(100)
  acme = add_budget(edit volume, volume.root, "acme", Budget { ceiling: 50 })
  web = add_budget(edit volume, acme, "web", Budget {})
  api = add_budget(edit volume, acme, "api", Budget {})
  _ = add_file(edit volume, web, "data", 50)
  expect volume.available(api) == 0
  volume.check_move(web, "data", api, "data")
  expect volume.used(api) == 0
  volume.move(web, "data", api, "data")
  expect volume.used(web) == 0 and volume.used(api) == 50
}

test "a directory can't move inside itself, or onto a name that's taken" {
  var volume = volume_of(100)
  outer = volume.make_dir(volume.root, "outer")
  inner = volume.make_dir(outer, "inner")
  expect volume.move(volume.root, "outer", each(outer, inner), "x") fails :into_itself
  expect volume.move(outer, "inner", volume.root, "outer") fails :already_exists
  expect volume.move(outer, "inner", outer, "a/b") fails :bad_name
  volume.move(outer, "inner", outer, "inner")
  expect volume.list(outer) == ["inner"]
}

test "a file that replaces another can use its room, unless another name keeps it" {
  var volume = volume_of(100)
  live = add_budget(edit volume, volume.root, "live", Budget { ceiling: 10 })
  current = add_file(edit volume, live, "site", 8)
  draft = add_file(edit volume, volume.root, "draft", 10)
  expect volume.move(volume.root, "draft", live, "site") fails :already_exists

  volume.link(current, live, "backup")
  expect volume.move(volume.root, "draft", live, "site", :replace) fails :over_ceiling(shortfall)
    and shortfall == Shortfall { at: live, blocks: 8 }
  expect volume.open_file("/live/site") == current

  volume.remove(live, "backup")
  volume.move(volume.root, "draft", live, "site", :replace)
  expect volume.open_file("/live/site") == draft and volume.used(volume.root) == 10
  expect volume.size_of(current) fails :stale_handle
}

test "a file that replaces itself isn't lost" {
  var volume = volume_of(100)
  file = add_file(edit volume, volume.root, "a", 8)
  volume.move(volume.root, "a", volume.root, "a", :replace)
  volume.link(file, volume.root, "b")
  volume.move(volume.root, "a", volume.root, "b", :replace)
  expect volume.list(volume.root) == ["b"] and volume.size_of(file) == 8
}

test "a directory neither replaces nor is replaced" {
  var volume = volume_of(100)
  _ = volume.make_dir(volume.root, "dir")
  _ = volume.create_file(volume.root, "file")
  expect volume.move(volume.root, "dir", volume.root, "file", :replace) fails :already_exists
  expect volume.move(volume.root, "file", volume.root, "dir", :replace) fails :already_exists
}

test "a guarantee of more than half the largest volume moves into the budget beside it" {
  most = 1 << 56
  promised = most / 2 + 1
  var volume = volume_of(most)
  plain = volume.make_dir(volume.root, "plain")
  _ = add_budget(edit volume, plain, "acme", Budget { guarantee: promised })
  bolt = add_budget(edit volume, plain, "bolt", Budget {})
  volume.move(plain, "acme", bolt, "acme")
  expect volume.reserved(plain) == promised and volume.reserved(bolt) == promised
}
