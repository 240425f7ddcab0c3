// The names of one kind of thing in every directory, as a single hash table. Each thing has a
// number and one name. A lookup reads one bucket, and then the label of what it found there.
import ./label { Label }

const slots_per_bucket = 6

// On average. With more, too many names wouldn't be in the first bucket that's tried.
const max_names_per_bucket = 4

// A name that finds this many buckets full goes in a Map instead. So names that were chosen to
// collide can't make each other's lookups, or anyone else's, much longer.
const max_probes = 4

// `tags` has a byte of each name's hash, or 0 for a free slot. Its top two bytes count the names
// that found this bucket full and went on. If that reaches its limit, it stays there.
type Bucket { tags: u64 = 0, ids: [u32; slots_per_bucket] = [0; slots_per_bucket] }

const one_passed: u64 = 1 << 48
const most_passed: u64 = 0xffff << 48

pub type Names {
  labels: List<Label> = [],
  // Their number is a power of 2.
  buckets: List<Bucket> = [Bucket {}],
  count: Size = 0,
  crowded_out: Map<(u32, Text), u32> = Map(),
  long_names: List<Text> = [],
  vacant_long_names: List<u32> = [],
}

// A name in a directory, ready to be looked up.
pub type Key { pub readonly name: Str, label: Label, hash: u64 }

pub inline fn Key.new(parent: u32, name: Str) -> Key {
  label = Label.new(parent, name)
  Key { name, label, hash: label.hash(parent) }
}

pub fn Names.new() -> Names { Names {} }

// The top bit of the byte for each slot that has this tag.
inline fn Bucket.slots_with(self, tag: u8) -> u64 {
  low_bits: u64 = 0x7f7f_7f7f_7f7f_7f7f
  difference = @tags ^ (u64(tag) * 0x0101_0101_0101)
  ~(((difference & low_bits) + low_bits) | difference) & 0x8080_8080_8080
}

inline fn first_slot(slots: u64) -> Int { slots.trailing_zeros() / 8 }

inline fn tag_of(hash: u64) -> u8 { max(u8(hash >> 56), 1) }

inline fn Names.position(self, hash: u64, probe: Int) -> Int {
  (Int(hash & 0xffff_ffff_ffff) + probe) & (@buckets.size - 1)
}

// Starts loading the bucket that a lookup will read.
pub inline fn Names.prefetch(self, key: Key) { @buckets.prefetch(@position(key.hash, 0)) }

pub inline fn Names.find(self, key: Key) -> u32? {
  for probe in 0..max_probes {
    bucket = @buckets[@position(key.hash, probe)]
    var slots = bucket.slots_with(tag_of(key.hash))
    while slots != 0 {
      id = bucket.ids[first_slot(slots)]
      if @is_named(id, key) { return id }
      slots &= slots - 1
    }

    if bucket.tags < one_passed { return none }
  }

  @find_crowded_out(key.label.parent, key.name)
}

fn Names.find_crowded_out(self, parent: u32, name: Str) -> u32? {
  @crowded_out.get((parent, Text(name)))
}

inline fn Names.is_named(self, id: u32, key: Key) -> Bool {
  label = @labels[id]
  if not key.label.is_long() { return label == key.label }
  Label { ..label, second: 0 } == key.label and @long_names[Int(label.second)] == key.name
}

// Names something that has no name, with one that isn't taken.
pub fn Names.add(edit self, id: u32, key: Key) {
  if @count >= @buckets.size * max_names_per_bucket { @grow() }
  @count += 1
  @labels.grow_to(Int(id) + 1, Label {})
  @labels[id] = key.label
  if key.label.is_long() {
    position = @vacant_long_names.pop() else u32(@long_names.size)
    @long_names.grow_to(Int(position) + 1, "")
    @long_names[position] = key.name
    @labels[id].second = position
  }

  @place(id, key.hash)
}

inline fn Names.place(edit self, id: u32, hash: u64) {
  for probe in 0..max_probes {
    edit bucket = @buckets[@position(hash, probe)]
    free = bucket.slots_with(0)
    if free != 0 {
      bucket.tags |= u64(tag_of(hash)) << (8 * first_slot(free))
      bucket.ids[first_slot(free)] = id
      return
    }

    if bucket.tags < most_passed { bucket.tags += one_passed }
  }

  @crowded_out.put((@labels[id].parent, @name(id)), id)
}

fn Names.grow(edit self) {
  @buckets = List.filled(@buckets.size * 2, Bucket {})
  @crowded_out.clear()
  for id in 0..@labels.size {
    label = @labels[id]
    if not label.is_empty() { @place(u32(id), label.hash(label.parent)) }
  }
}

// Takes away the name that `find` gave this id for.
pub fn Names.remove(edit self, id: u32, key: Key) {
  @count -= 1
  label = replace(edit @labels[id], Label {})
  if key.label.is_long() {
    @long_names[Int(label.second)] = ""
    @vacant_long_names.push(u32(label.second))
  }

  for probe in 0..max_probes {
    edit bucket = @buckets[@position(key.hash, probe)]
    var slots = bucket.slots_with(tag_of(key.hash))
    while slots != 0 {
      if bucket.ids[first_slot(slots)] == id {
        bucket.tags &= ~(u64(0xff) << (8 * first_slot(slots)))
        return
      }

      slots &= slots - 1
    }

    if bucket.tags < most_passed { bucket.tags -= one_passed }
  }

  @crowded_out.swap_remove((key.label.parent, Text(key.name)))
}

pub fn Names.name(self, id: u32) -> Text {
  var bytes = List<u8>()
  @append_name(id, edit bytes)
  bytes.into_text() else panic("a name is text")
}

pub fn Names.append_name(self, id: u32, edit out: List<u8>) {
  label = @labels[id]
  if label.is_long() { out.extend(@long_names[Int(label.second)]) } else { label.unpack(edit out) }
}
