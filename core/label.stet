// A name in a directory, packed into three words that can be compared and hashed without a loop.

const max_packed_size = 19

// The size that's recorded for a longer name.
const too_long = 255

// `first` and `second` are the first 16 bytes. In a name of 8 to 15 bytes they overlap, and a
// shorter one is all in `first`. `last` has the last three bytes of a name of 8 or more, and then
// the size. Of a name that's too long, `first` is a hash, and `second` is left for Names to use.
pub data Label { first: u64 = 0, second: u64 = 0, last: u32 = 0, parent: u32 = 0 }

pub inline fn Label.new(parent: u32, name: [u8]) -> Label {
  size = name.size
  if size < 8 {
    return Label { first: name.load_le64_padded(), last: u32(size) << 24, parent }
  }

  if size > max_packed_size {
    return Label { first: hash_long(name), last: too_long << 24, parent }
  }

  Label {
    first: name.load_le64(0),
    second: name.load_le64(min(size - 8, 8)),
    last: (name.load_le32(size - 4) >> 8) | (u32(size) << 24),
    parent,
  }
}

fn Label.size(self) -> Int { @last >> 24 }

pub fn Label.is_long(self) -> Bool { @size() == too_long }

// Appends a name that isn't long.
pub fn Label.unpack(self, edit out: List<u8>) {
  var bytes = [u8(0); 24]
  size = @size()
  if size >= 8 {
    bytes.store_le32(size - 3, @last)
    bytes.store_le64(min(size - 8, 8), @second)
  }

  bytes.store_le64(0, @first)
  out.extend(bytes[..size])
}

// The part of the name's hash that doesn't depend on its directory.
pub inline fn Label.digest(self) -> u64 {
  mix(@first, if @is_long() { 0 } else { @second }) ^ (u64(@last) << 32)
}

fn hash_long(name: [u8]) -> u64 {
  require name.size >= 8

  var hash = u64(name.size)
  for at in 0..name.size - 8 by 8 { hash = mix(hash, name.load_le64(at)) }
  mix(hash, name.load_le64(name.size - 8))
}

// Folds the two halves of a 128-bit product together.
pub inline fn mix(one: u64, other: u64) -> u64 {
  (left, right) = (one ^ 0x9e37_79b9_7f4a_7c15, other ^ 0xd1b5_4a32_d192_ed03)
  (left *% right) ^ left.mul_high(right)
}
