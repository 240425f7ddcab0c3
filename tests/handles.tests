import random { Rng }
import tenantfs { Budget, Dir, Entry, File, Volume }
import ./helpers { add_budget, volume_of }

// Two of these have the same ids, generations and names.
fn tenant_with(text: Str) -> (Volume, Dir, File) {
  var volume = volume_of(100)
  dir = add_budget(edit volume, volume.root, "acme", Budget { guarantee: 60 })
  file = volume.create_file(dir, "data")
  volume.append(file, text)
  (volume, dir, file)
}

fn expect_refuses_file(edit volume: Volume, foreign: File, dir: Dir) {
  expect volume.read(foreign, 0, 9) fails :stale_handle
  expect volume.size_of(foreign) fails :stale_handle
  expect volume.write(foreign, 0, "x") fails :stale_handle
  expect volume.append(foreign, "x") fails :stale_handle
  expect volume.resize(foreign, 0) fails :stale_handle
  expect volume.link(foreign, dir, "link") fails :stale_handle
}

// `file` is the volume's own, and is named "data" in `dir`.
fn expect_refuses_dir(edit volume: Volume, foreign: Dir, name: Str, dir: Dir, file: File) {
  expect volume.clear_budget(foreign) fails :stale_handle
  expect volume.set_budget(foreign, Budget {}) fails :stale_handle
  expect volume.downgrade(foreign, Budget {}) fails :stale_handle
  expect volume.hand_over(foreign, dir, 0) fails :stale_handle
  expect volume.hand_over(dir, foreign, 0) fails :stale_handle
  expect volume.overage(foreign) fails :stale_handle
  expect volume.overages(foreign) fails :stale_handle
  expect volume.budget(foreign) fails :stale_handle
  expect volume.available(foreign) fails :stale_handle
  expect volume.used(foreign) fails :stale_handle
  expect volume.reserved(foreign) fails :stale_handle
  expect volume.list(foreign) fails :stale_handle
  expect volume.lookup(foreign, name) fails :stale_handle
  expect volume.path_of(foreign) fails :stale_handle
  expect volume.make_dir(foreign, "new") fails :stale_handle
  expect volume.create_file(foreign, "new") fails :stale_handle
  expect volume.link(file, foreign, "new") fails :stale_handle
  expect volume.remove(foreign, name) fails :stale_handle
  expect volume.move(foreign, name, volume.root, "new") fails :stale_handle
  expect volume.move(dir, "data", foreign, "new") fails :stale_handle
  expect volume.move(dir, "data", foreign, name, :replace) fails :stale_handle
  expect volume.check_move(foreign, name, volume.root, "new") fails :stale_handle
  expect volume.check_move(dir, "data", foreign, "new") fails :stale_handle
}

test "every call refuses another volume's file" {
  (_, _, foreign) = tenant_with("theirs")
  var (volume, dir, file) = tenant_with("ours")
  expect foreign != file
  expect_refuses_file(edit volume, foreign, dir)
  expect volume.read(file, 0, 9) == "ours".bytes
}

test "every call refuses another volume's directory, even its root" {
  (other, other_dir, _) = tenant_with("theirs")
  var (volume, dir, file) = tenant_with("ours")
  (foreign, name) = each((other_dir, "data"), (other.root, "acme"))
  expect foreign != dir and foreign != volume.root
  expect_refuses_dir(edit volume, foreign, name, dir, file)
  expect volume.budget(dir) == Budget { guarantee: 60 }
}

test "another volume's handle can't add a name that no path would find" {
  var volume = Volume.new(100), other = Volume.new(100)
  _ = volume.make_dir(volume.root, "acme")
  expect volume.create_file(other.make_dir(other.root, "bolt"), "a") fails :stale_handle
}

test "a copy of a volume takes the handles from before it was made, and changes alone" {
  (volume, dir, file) = tenant_with("old")
  var later = copy volume
  later.append(file, "er")
  expect later.used(dir) == 5 and volume.used(dir) == 3
}

test "a handle that was made in a copy can't add a name that no path would find" {
  var volume = volume_of(100)
  var later = copy volume
  _ = volume.make_dir(volume.root, "acme")
  expect volume.create_file(later.make_dir(later.root, "bolt"), "a") fails :stale_handle
}

// What was made in a volume, and the path that it was made under.
data Made { path: Text, entry: Entry }

// Makes folders and files, under few enough names that two histories often share some. It removes
// some of the files again, so that ids are reused.
fn grow(edit volume: Volume, edit rng: Rng, start: Dir) -> List<Made> {
  var dirs: List<Dir> = [volume.root, start], made = List<Made>()
  for _ in 0..30 {
    (parent, name) = (dirs[rng.below(dirs.size)], ["a", "b", "c"][rng.below(3)])
    path = "{volume.path_of(parent)}/{name}"
    if volume.list(parent).has(name) {
      if volume.lookup(parent, name) is :file(_) { volume.remove(parent, name) }
    } else if rng.chance(0.4) {
      dirs.push(volume.make_dir(parent, name))
      made.push(Made { path, entry: :dir(dirs[dirs.size - 1]) })
    } else {
      made.push(Made { path, entry: :file(volume.create_file(parent, name)) })
    }
  }

  made
}

test "every call refuses a copy's handle, unless both made it under the same path" (seed: u32) {
  var rng = random.new(seed)
  var (volume, dir, file) = tenant_with("ours")
  var other = copy volume
  ours = grow(edit volume, edit rng, dir)
  for theirs in grow(edit other, edit rng, dir) {
    if ours.any(made => made.path == theirs.path) { continue }
    match theirs.entry {
      :file(foreign) => expect_refuses_file(edit volume, foreign, dir)
      :dir(foreign) => expect_refuses_dir(edit volume, foreign, "a", dir, file)
    }
  }

  expect volume.read(file, 0, 9) == "ours".bytes and other.read(file, 0, 9) == "ours".bytes
}

test "a caller can choose the stamps" {
  (first, second) = (Volume.stamped(1, 100), Volume.stamped(2, 100))
  expect first.available(first.root) == 100
  expect second.available(first.root) fails :stale_handle
}

test "after a rollback, a tenant's handle doesn't write in another tenant's file" {
  var volume = volume_of(100)
  acme = add_budget(edit volume, volume.root, "acme", Budget { guarantee: 50 })
  bolt = add_budget(edit volume, volume.root, "bolt", Budget { guarantee: 50 })
  saved = copy volume
  dump = volume.create_file(bolt, "data")
  volume = saved
  _ = volume.create_file(acme, "data")
  expect volume.resize(dump, 50) fails :stale_handle
  expect volume.available(acme) == 50
}

// A lookup under the wrong seed finds about one name in 255.
test "a handle that was made in a copy can't replace a file with one that no path would find" {
  var volume = volume_of(100)
  var later = copy volume
  (acme, bolt) = (volume.make_dir(volume.root, "acme"), later.make_dir(later.root, "bolt"))
  for number in 0..2000 {
    _ = volume.create_file(acme, "{number}")
    _ = volume.create_file(volume.root, "new")
    expect volume.move(volume.root, "new", bolt, "{number}", :replace) fails :stale_handle
    volume.remove(acme, "{number}")
    volume.remove(volume.root, "new")
  }
}
