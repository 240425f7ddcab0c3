test "a file needs more than its record only while it's huge or has bytes" {
  var inodes = Inodes.new()
  file = inodes.add(tree.root, 0)
  for (size, kind) in [((1 << 32) - 1, Kind.blank), (1 << 32, :stored), (7, :blank)] {
    inodes.resize(file, size)
    expect inodes.size(file) == size and inodes.records[file].kind == kind
    expect inodes.read(file, size - 2, 9) == [0, 0]
  }

  inodes.write(file, 9, "a")
  expect inodes.read(file, 8, 9) == [0, 'a'] and inodes.stored.size == 1
  inodes.resize(file, 0)
  expect inodes.records[file].kind == :blank and inodes.vacant_stored == [0]
}
