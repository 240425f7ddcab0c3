import tenantfs { Budget, Shortfall, Volume }
import ./helpers { add_budget, add_file, volume_of }

test "one tenant's writes never consume another's unused guarantee" {
  var volume = volume_of(100)
  quiet = add_budget(edit volume, volume.root, "quiet", Budget { guarantee: 30 })
  noisy = add_budget(edit volume, volume.root, "noisy", Budget { guarantee: 20 })
  dump = add_file(edit volume, noisy, "dump", 70)
  expect volume.resize(dump, 71) fails :breaks_guarantee(Shortfall { at: none, blocks: 1 })
  expect volume.size_of(dump) == 70 and volume.available(quiet) == 30

  // Room that the quiet tenant frees within its guarantee is still its own.
  _ = add_file(edit volume, quiet, "notes", 30)
  expect volume.resize(dump, 71) fails :over_ceiling(Shortfall { at: none, blocks: 1 })
  volume.remove(quiet, "notes")
  expect volume.available(noisy) == 0 and volume.available(quiet) == 30
}

test "a write is charged up the chain, and the innermost ceiling that it breaks is named" {
  var volume = volume_of(1000)
  acme = add_budget(edit volume, volume.root, "acme", Budget { ceiling: 50 })
  web = add_budget(edit volume, acme, "web", Budget { ceiling: 40 })
  images = volume.make_dir(web, "images")
  logo = add_file(edit volume, images, "logo", 25)
  _ = add_file(edit volume, acme, "plan", 20)
  expect [images, web, acme, volume.root].map(dir => volume.used(dir)) == [25, 25, 45, 45]
  expect volume.available(images) == 5
  expect volume.resize(logo, 31) fails :over_ceiling(outer) and outer.at == acme
  expect volume.resize(logo, 41) fails :over_ceiling(inner) and inner.at == web
  expect volume.set_budget(web, Budget { ceiling: 24 }) fails :over_ceiling(_)
}

test "a file is charged for whole blocks" {
  var volume = Volume.new(2)
  file = add_file(edit volume, volume.root, "a", 1)
  expect volume.used(volume.root) == 1
  volume.resize(file, 4096)
  expect volume.used(volume.root) == 1
  volume.resize(file, 4097)
  expect volume.used(volume.root) == 2
  expect volume.resize(file, 8193) fails :over_ceiling(_)
  volume.resize(file, 0)
  expect volume.used(volume.root) == 0
}

test "a path leads to a file or a directory, and not through a file" {
  var volume = volume_of(10)
  acme = volume.make_dir(volume.root, "acme")
  plan = volume.create_file(acme, "plan")
  expect volume.open_file("/acme/plan") == plan and volume.lookup(acme, "plan") == :file(plan)
  expect volume.open_file("/acme") fails :not_a_file
  expect volume.open_dir(each("/acme/plan", "/acme/plan/more")) fails :not_a_directory
  expect volume.create_file(volume.root, "acme") fails :already_exists
}

test "a removed file's handle doesn't reach the one that takes its place" {
  var volume = volume_of(10)
  gone = add_file(edit volume, volume.root, "a", 4)
  volume.remove(volume.root, "a")
  _ = volume.create_file(volume.root, "a")
  expect volume.resize(gone, 1) fails :stale_handle
  expect volume.used(volume.root) == 0
}

test "the largest numbers don't overflow" {
  most = 1 << 56
  var volume = volume_of(most)
  outer = add_budget(edit volume, volume.root, "a", Budget { ceiling: most, guarantee: most })
  inner = add_budget(edit volume, outer, "b", Budget { guarantee: most })
  expect volume.available(inner) == most and volume.available(outer) == 0
  _ = add_file(edit volume, inner, "all", most)
  expect add_file(edit volume, inner, "more", most) fails :over_ceiling(shortfall)
    and shortfall == Shortfall { at: outer, blocks: most }
}

test "what's written reads back, and a gap reads as zeros and is charged for" {
  var volume = volume_of(100)
  file = volume.create_file(volume.root, "a")
  volume.append(file, "hello")
  volume.write(file, 7, "you")
  volume.write(file, 0, "J")
  volume.write(file, 50, "")
  expect volume.read(file, 0, 99) == concat(["Jello", [0, 0], "you"])
  expect volume.read(file, 11, 1).is_empty() and volume.used(volume.root) == 10
}

test "a write that doesn't fit leaves no part of itself, and a full file can be overwritten" {
  var volume = volume_of(5)
  file = volume.create_file(volume.root, "a")
  volume.append(file, "hello")
  expect volume.write(file, 3, "p me") fails :over_ceiling(Shortfall { at: none, blocks: 2 })
  expect volume.write(file, 1 << 56, "!") fails :file_too_large
  expect volume.read(file, 0, 9) == "hello".bytes
  volume.write(file, 0, "howdy")
  expect volume.read(file, 0, 9) == "howdy".bytes
}

test "a new file shows nothing of a removed one" {
  var volume = volume_of(10)
  volume.append(volume.create_file(volume.root, "a"), "secret")
  volume.remove(volume.root, "a")
  file = add_file(edit volume, volume.root, "b", 6)
  expect volume.read(file, 0, 6) == [0; 6]
}
