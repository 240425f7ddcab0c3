import tenantfs { Dir, Volume }

test "directories are made, found, listed and removed" {
  var volume = Volume.new(100)
  acme = volume.make_dir(volume.root, "acme")
  web = volume.make_dir(acme, "web")
  _ = volume.make_dir(acme, "api")
  expect volume.open_dir(each("/acme/web", "acme//web/")) == web
  expect volume.open_dir("/") == volume.root
  expect volume.path_of(web) == "/acme/web" and volume.path_of(volume.root) == "/"
  expect volume.list(acme) == ["api", "web"]
  expect volume.make_dir(acme, "web") fails :already_exists
  expect volume.remove(volume.root, "acme") fails :not_empty

  volume.remove(acme, "web")
  expect volume.list(acme) == ["api"]
  expect volume.open_dir("/acme/web") fails :not_found
  expect volume.remove(acme, "web") fails :not_found
}

test "a name that a path couldn't spell is refused" {
  var volume = Volume.new(100)
  expect volume.make_dir(volume.root, each("", ".", "..", "a/b", "/")) fails :bad_name
  expect volume.make_dir(volume.root, each("...", ".git", "größe", " ")) succeeds
}

test "in a path, a dot or two dots find nothing" {
  var volume = Volume.new(1000, block_size: 1)
  _ = volume.make_dir(volume.make_dir(volume.root, "acme"), "web")
  path = each("/acme/./web", "/acme/web/..")
  expect volume.open_dir(path) fails :not_found and volume.open_file(path) fails :not_found
}

test "a removed directory's handle doesn't reach the one that takes its place" {
  var volume = Volume.new(100)
  gone = volume.make_dir(volume.root, "acme")
  volume.remove(volume.root, "acme")
  expect volume.list(gone) fails :stale_handle
  expect volume.make_dir(volume.root, "acme") != gone
  expect volume.make_dir(gone, "web") fails :stale_handle
}

test "a long path is followed through directories that have been moved, renamed and made again" {
  var volume = Volume.new(100), dirs: List<Dir> = [volume.root]
  depth = each(11, 12, 13, 24, 30)
  for level in 0..depth {
    dirs.push(volume.make_dir(dirs[level], if level % 5 == 3 { "new" } else { "d" }))
  }

  file = volume.create_file(dirs[depth], "f")
  for level in 3..depth by 5 {
    volume.move(dirs[level], "new", dirs[level], "d")
    _ = volume.create_file(volume.make_dir(dirs[level], "new"), "d")
  }

  ending = each("", "//")
  for level, dir in dirs { expect volume.open_dir("/d".repeat(level) + ending) == dir }
  path = "/d".repeat(depth)
  expect volume.open_file("{path}/f") == file and volume.open_file("{path}//f/") == file
  expect volume.open_file("{path}/f/f") fails :not_a_directory
  expect volume.open_file("{path}/g/f") fails :not_found
  expect volume.open_file("/d/d/d/new/d") succeeds
}
