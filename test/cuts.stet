// Long runs of cuts on one large file, each with its answers and a limit on its time or memory.
import tasks
import tenantfs { File, Refusal, Volume }
import ./helpers { Trials, best_times, verify }

const block = 4096
const gib = 1 << 30
const max_slowdown = 2

// A million rounds run under this, which a leak of one byte a round would break.
const little_memory = tasks.Limits { memory: 256 << 10 }
const gap = 128 << 10

fn verify_size(volume: Volume, file: File, size: Size, blocks: Size) fails Refusal {
  verify("the size", volume.size_of(file) == size)
  verify("the blocks", volume.used(volume.root) == blocks)
}

// A log's records are numbered by where they lie, so the header is record 0.
fn record(number: Int) -> List<u8> {
  var bytes = List.filled(block - 8, u8(7))
  bytes.put_le64(u64(number))
  bytes
}

data Journal { held: Size, rounds: Int, size: Size, blocks: Size }

// Holds room, adds a record and trims the file, over and over. Returns how long that took.
fn keep_journal(journal: Journal, first_records: [Int]) -> Duration fails Refusal {
  var volume = Volume.stamped(1, 1 << 50)
  file = volume.create_file(volume.root, "log")
  for number in first_records { volume.write(file, number * block, record(number)) }

  started = Clock.monotonic()
  for _ in 0..journal.rounds {
    end = volume.size_of(file)
    volume.resize(file, end + journal.held)
    volume.write(file, end, record(end / block))
    volume.resize(file, end + block)
  }

  elapsed = Clock.monotonic() - started
  verify_size(volume, file, journal.size, journal.blocks)
  for number in 0..journal.blocks {
    verify("a record", volume.read(file, number * block, block) == record(number))
  }

  elapsed
}

fn compare_headers(journal: Journal) fails Refusal {
  (early, late) =
    best_times(4, () => keep_journal(journal, [0, 1]), () => keep_journal(journal, [1, 0]))
  Log.line("{journal.rounds} trims took {late} after a late header, and {early} after an early one")
  if late > early * max_slowdown { panic("a trim's time depends on the order of the writes") }
}

fn cut_down_far_bytes() fails Refusal {
  count = 100_000
  var volume = Volume.stamped(1, 1 << 50)
  file = volume.create_file(volume.root, "sparse")
  for number in 0..count { volume.write(file, number * gib, "x") }
  for number in reverse 0..count { volume.resize(file, number * gib + 1) }
  verify_size(volume, file, 1, 1)
  verify("the first byte", volume.read(file, 0, 9) == "x".bytes)
}

// A million times, writes one byte past the end, and cuts just that byte off.
fn cut_off_each_byte(offset_after: fn(Size) -> Size, size: Size, blocks: Size) fails Refusal {
  var volume = Volume.stamped(1, 1 << 50)
  file = volume.create_file(volume.root, "sparse")
  volume.write(file, 0, "a")
  for _ in 0..1_000_000 {
    offset = offset_after(volume.size_of(file))
    volume.write(file, offset, "x")
    volume.resize(file, offset)
  }

  verify_size(volume, file, size, blocks)
  verify("the first byte", volume.read(file, 0, 1) == "a".bytes)
  verify("the last byte", volume.read(file, size - 1, 9) == [0])
}

fn cut_inside_pages() fails Refusal {
  cut_off_each_byte(end => end + gap, 131_072_000_001, 32_000_001)
}

fn cut_between_pages() fails Refusal {
  cut_off_each_byte(end => (end / gap + 1) * gap, 131_072_000_000, 32_000_000)
}

fn main() -> u8 {
  long = Journal { held: 64 << 20, rounds: 250_000, size: 1_024_008_192, blocks: 250_002 }
  roomy = Journal { held: gib, rounds: 80_000, size: 327_688_192, blocks: 80_002 }
  var trials = Trials.new()
  trials.run("holding 64 MiB", tasks.Limits { cpu: :total(60s) }, () => compare_headers(long))
  trials.run("holding 1 GiB", tasks.Limits { cpu: :total(60s) }, () => compare_headers(roomy))
  trials.run("bytes 1 GiB apart", tasks.Limits { cpu: :total(2s) }, cut_down_far_bytes)
  trials.run("a byte 128 KiB past the end", little_memory, cut_inside_pages)
  trials.run("a byte at each 128 KiB", little_memory, cut_between_pages)
  trials.failures
}
