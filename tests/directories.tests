import tenantfs { Volume }

test "directories are made, found, listed and removed" {
  var volume = Volume.new(100)
  acme = volume.make_dir(volume.root, "acme")
  web = volume.make_dir(acme, "web")
  _ = volume.make_dir(acme, "api")
  expect volume.open_dir(each("/acme/web", "acme//web/")) == web
  expect volume.open_dir("/") == volume.root
  expect volume.path_of(web) == "/acme/web" and volume.path_of(volume.root) == "/"
  expect volume.list(acme) == ["api", "web"]
  expect volume.make_dir(acme, "web") fails :already_exists
  expect volume.remove(volume.root, "acme") fails :not_empty

  volume.remove(acme, "web")
  expect volume.list(acme) == ["api"]
  expect volume.open_dir("/acme/web") fails :not_found
  expect volume.remove(acme, "web") fails :not_found
}

test "a name that a path couldn't spell is refused" {
  var volume = Volume.new(100)
  expect volume.make_dir(volume.root, each("", ".", "..", "a/b", "/")) fails :bad_name
  expect volume.make_dir(volume.root, each("...", ".git", "größe", " ")) succeeds
}

test "a removed directory's handle doesn't reach the one that takes its place" {
  var volume = Volume.new(100)
  gone = volume.make_dir(volume.root, "acme")
  volume.remove(volume.root, "acme")
  expect volume.list(gone) fails :stale_handle
  expect volume.make_dir(volume.root, "acme") != gone
  expect volume.make_dir(gone, "web") fails :stale_handle
}
