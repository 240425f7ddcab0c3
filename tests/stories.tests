// Short stories in which downgrades, handovers, links and moves meet.
import tenantfs { Budget, Shortfall, Volume }
import ./helpers { add_budget, add_file, volume_of, who_is_over }

test "a file keeps its bytes through a downgrade, a handover and a move" {
  var volume = volume_of(1000)
  acme = volume.make_dir(volume.root, "acme")
  web = add_budget(edit volume, acme, "web", Budget { guarantee: 70 })
  api = add_budget(edit volume, acme, "api", Budget { guarantee: 10 })
  site = volume.create_file(web, "site")
  volume.write(site, 0, "hello")
  volume.write(site, 15, "world")
  written = concat(["hello", [0; 10], "world"])

  volume.downgrade(acme, Budget { ceiling: 50 })
  expect volume.overage(acme) == 30 and volume.read(site, 0, 99) == written
  volume.hand_over(web, api, 50)
  expect volume.overage(acme) == 30 and volume.read(site, 0, 99) == written
  volume.move(web, "site", api, "site")
  expect volume.overage(acme) == 30 and volume.read(site, 0, 99) == written
  expect volume.available(web) == 20 and volume.available(api) == 40
}

test "a file in a folder that's over can fill its last block, but not start another" {
  var volume = Volume.new(1000, block_size: 4096)
  acme = volume.make_dir(volume.root, "acme")
  file = add_file(edit volume, acme, "file", 8193)
  volume.downgrade(acme, Budget { ceiling: 1 })
  expect volume.overage(acme) == 2 and volume.available(acme) == 0

  volume.resize(file, 12_288)
  expect volume.append(file, "x") fails :over_ceiling(before_cut)
    and before_cut == Shortfall { at: acme, blocks: 3 }

  volume.resize(file, 8192)
  expect volume.overage(acme) == 1
  expect volume.append(file, "x") fails :over_ceiling(after_cut)
    and after_cut == Shortfall { at: acme, blocks: 2 }
}

test "a linked file keeps its folder over until its last name goes" {
  var volume = volume_of(1000)
  acme = volume.make_dir(volume.root, "acme")
  archive = volume.make_dir(acme, "old")
  volume.link(add_file(edit volume, acme, "big", 300), archive, "copy")
  volume.downgrade(acme, Budget { ceiling: 100 })

  volume.remove(acme, "big")
  expect volume.overage(acme) == 200 and volume.used(archive) == 300
  volume.remove(archive, "copy")
  expect who_is_over(volume, volume.root) == [] and volume.available(acme) == 100
}

test "the root can be downgraded, and the guarantees inside it stand" {
  var volume = volume_of(1000)
  root = volume.root
  acme = add_budget(edit volume, root, "acme", Budget { guarantee: 100 })
  memo = add_file(edit volume, root, "memo", 200)
  volume.downgrade(root, Budget { ceiling: 50 })
  expect who_is_over(volume, root) == [("/", 250)]
  expect volume.available(root) == 0 and volume.available(acme) == 100
  expect volume.resize(memo, 201) fails :over_ceiling(shortfall)
    and shortfall == Shortfall { at: root, blocks: 251 }

  volume.clear_budget(root)
  expect who_is_over(volume, root) == [] and volume.available(root) == 700
}

test "even an empty budget keeps two projects from being peers, and each refusal says why" {
  var volume = volume_of(1000)
  acme = volume.make_dir(volume.root, "acme")
  web = add_budget(edit volume, acme, "web", Budget { guarantee: 70 })
  apps = add_budget(edit volume, acme, "apps", Budget {})
  api = add_budget(edit volume, apps, "api", Budget { guarantee: 10 })
  expect volume.hand_over(web, api, 30) fails apart
    and "{apart}"
      == "a handover needs two budgets with the same nearest budget around them, or none"

  volume.clear_budget(apps)
  expect volume.hand_over(web, api, 71) fails too_much
    and "{too_much}" == "a budget can't hand over more than its guarantee"
  volume.hand_over(web, api, 30)
  expect volume.reserved(apps) == 40
}

test "a rename reorders the folders that are equally far over" {
  var volume = volume_of(1000)
  for name in ["a", "b"] {
    dir = volume.make_dir(volume.root, name)
    _ = add_file(edit volume, dir, "file", 10)
    volume.downgrade(dir, Budget { ceiling: 5 })
  }

  expect who_is_over(volume, volume.root) == [("/a", 5), ("/b", 5)]
  volume.move(volume.root, "a", volume.root, "c")
  expect who_is_over(volume, volume.root) == [("/b", 5), ("/c", 5)]
}
