// Times volumes that are nothing like the busy day's, to show that tuning for it hasn't hurt them.
import tenantfs { Budget, Volume }

fn time(what: Str, work: fn(edit Volume) -> Int fails tenantfs.Refusal) {
  var volume = Volume.new(1 << 40)
  started = Clock.monotonic()
  answer = work(edit volume)
  Console.print("{what.pad_end(48)}{(Clock.monotonic() - started).ms()} ms, answer {answer}")
}

fn tiny_volumes() -> Int {
  var total = 0
  for _ in 0..200_000 {
    var volume = Volume.new(100)
    dir = volume.make_dir(volume.root, "acme")
    volume.set_budget(dir, Budget { ceiling: 50 })
    volume.append(volume.create_file(dir, "a"), "hello")
    total += volume.available(dir) + volume.size_of(volume.open_file("/acme/a"))
  }

  total
}

fn small_files(edit volume: Volume) -> Int {
  for number in 0..1_000_000 {
    volume.append(volume.create_file(volume.root, "{number}"), "hello")
  }

  volume.list(volume.root).size
}

fn long_names(edit volume: Volume) -> Int {
  stem = "long ".repeat(20)
  for number in 0..500_000 { _ = volume.create_file(volume.root, "{stem}{number}") }
  for number in 0..500_000 { volume.remove(volume.root, "{stem}{number}") }
  volume.list(volume.root).size
}

fn renamed_folders(edit volume: Volume) -> Int {
  for number in 0..200_000 {
    dir = volume.make_dir(volume.root, "tmp")
    _ = volume.create_file(volume.make_dir(dir, "inner"), "data")
    volume.move(volume.root, "tmp", volume.root, "{number}")
  }

  volume.size_of(volume.open_file("/777/inner/data"))
}

fn one_large_file(edit volume: Volume, is_backward: Bool) -> Int {
  file = volume.create_file(volume.root, "large")
  chunk = List.filled(1 << 16, u8(1))
  for step in 0..4096 {
    volume.write(file, (if is_backward { 4095 - step } else { step }) << 16, chunk)
  }

  var total = 0
  for step in 0..4096 { total += volume.read(file, step << 16, 1 << 16)[step] }
  total
}

fn small_appends(edit volume: Volume) -> Int {
  file = volume.create_file(volume.root, "log")
  for _ in 0..10_000_000 { volume.append(file, "line\n") }
  volume.used(volume.root)
}

fn deep_folders(edit volume: Volume) -> Int {
  var dirs = List.filled(1, volume.root)
  for level in 0..100_000 { dirs.push(volume.make_dir(dirs[level], "d")) }
  file = volume.create_file(dirs[100_000], "file")
  for size in 0..100 { volume.resize(file, size * 5000) }
  dirs.sum(dir => volume.used(dir))
    + volume.size_of(volume.open_file("/d".repeat(100_000) + "/file"))
}

fn main() {
  time("200,000 tiny volumes", (edit _) => tiny_volumes())
  time("1,000,000 files of 5 bytes in one folder", small_files)
  time("500,000 names of 100 bytes", long_names)
  time("200,000 folders filled under one name", renamed_folders)
  time("256 MB written forward, and read", (edit volume) => one_large_file(edit volume, false))
  time("256 MB written backward, and read", (edit volume) => one_large_file(edit volume, true))
  time("10,000,000 appends of 5 bytes", small_appends)
  time("plain folders 100,000 deep", deep_folders)
}
