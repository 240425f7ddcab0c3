// Writes, cuts and reads at offsets of every size that a file can have, up to 2^56.
import random { Rng }
import tenantfs { File, Volume }

const largest = 1 << 56

test "bytes that were cut off 5 GiB into a file don't come back" {
  var volume = Volume.stamped(1, 1 << 30)
  file = volume.create_file(volume.root, "a")
  volume.write(file, 5_368_709_120, "secret")
  volume.resize(file, 5_368_709_122)
  volume.resize(file, 5_368_709_126)
  expect volume.read(file, 5_368_709_120, 6) == concat(["se", [0, 0, 0, 0]])
}

test "cuts 5 GiB into a file keep a header that was written late" {
  far = 5 << 30
  var volume = Volume.stamped(1, 1 << 50)
  file = volume.create_file(volume.root, "a")
  volume.write(file, far, "secret")
  volume.write(file, 0, "head")
  volume.resize(file, far + 2)
  volume.resize(file, far + 6)
  expect volume.read(file, far, 6) == concat(["se", [0, 0, 0, 0]])

  volume.resize(file, far)
  volume.resize(file, far + 6)
  expect volume.read(file, far, 6) == [0; 6] and volume.read(file, 0, 4) == "head".bytes

  volume.write(file, far + 1, "x")
  expect volume.read(file, far, 6) == [0, 'x', 0, 0, 0, 0]
}

test "bytes that were cut off around any power of two don't come back, however the file grows" {
  for bits in 3..=56 {
    for offset in (1 << bits) - 7..=min((1 << bits) + 1, largest - 7) {
      var volume = Volume.stamped(1, largest)
      (regrown, rewritten) =
        (volume.create_file(volume.root, "a"), volume.create_file(volume.root, "b"))
      for file in [regrown, rewritten] {
        volume.write(file, offset, "secret")
        volume.resize(file, offset + 2)
      }

      volume.resize(regrown, offset + 7)
      volume.write(rewritten, offset + 6, "!")
      expect volume.read(regrown, offset, 9) == concat(["se", [0, 0, 0, 0, 0]])
      expect volume.read(rewritten, offset, 9) == concat(["se", [0, 0, 0, 0], "!"])
    }
  }
}

// A file as the spec has it: a size, and the bytes that were written and haven't been cut off.
type Model { size: Size = 0, bytes: Map<Int, u8> = Map() }

fn Model.write(edit self, offset: Size, bytes: [u8]) {
  for position, byte in bytes { @bytes[offset + position] = byte }
  if not bytes.is_empty() { @size = max(@size, offset + bytes.size) }
}

fn Model.resize(edit self, size: Size) {
  @bytes.retain((offset, _) => offset < size)
  @size = size
}

fn Model.read(self, offset: Size, count: Size) -> List<u8> {
  var bytes = List<u8>()
  for at in offset..min(offset + count, @size) { bytes.push(@bytes.get(at) else 0) }
  bytes
}

// Places that a history keeps coming back to. Each differs from the one before in a single bit, so
// they'd be mixed up if that bit were lost.
fn any_places(edit rng: Rng, bits: Int) -> List<Size> {
  var place = [1 << bits, rng.below(1 << bits)][rng.below(2)]
  var places: List<Size> = [0, place]
  for _ in 0..3 {
    place = min(place ^ (1 << rng.below(bits + 1)), largest)
    places.push(place)
  }

  places
}

// How far from its place a call starts, and the most that it writes.
const reach = 20

fn expect_same_around(volume: Volume, file: File, model: Model, places: [Size]) {
  expect volume.size_of(file) == model.size
  for place in places {
    start = max(place - reach, 0)
    expect volume.read(file, start, 3 * reach) == model.read(start, 3 * reach)
  }
}

test "a file has just the bytes that were written and not cut off, at any offset" (seed: u32) {
  set_time_limit(120s)
  var rng = random.new(seed)
  for bits in 0..=56 {
    var volume = Volume.stamped(1, largest), model = Model {}
    file = volume.create_file(volume.root, "a")
    places = any_places(edit rng, bits)
    for _ in 0..12 {
      offset = (places[rng.below(places.size)] + rng.between(-reach, reach)).clamp(0, largest)
      if rng.chance(0.5) {
        bytes = rng.bytes(min(rng.below(reach), largest - offset))
        volume.write(file, offset, bytes)
        model.write(offset, bytes)
      } else {
        volume.resize(file, offset)
        model.resize(offset)
      }

      expect_same_around(volume, file, model, places)
    }

    // Whatever was wrongly kept past the end shows now.
    volume.resize(file, largest)
    model.resize(largest)
    expect_same_around(volume, file, model, places)
  }
}
