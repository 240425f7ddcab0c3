// The names of one kind of thing in every directory, as a single hash table. Each thing has a
// number and one name. A lookup reads one bucket, and then the label of what it found there.
//
// A name's hash depends on its directory's seed, which never changes, so moving a directory leaves
// the names inside it where they are.
import ./label { Label, mix }

pub type Seed = u32

// What's kept for each directory. `marks` is a Bloom filter of the names that it has ever had, so
// that most new names are known to be free without waiting for their buckets.
pub data Scope { seed: Seed, marks: u32 = 0 }

// What the table holds for a name: the thing's number, and whatever else is needed at once.
pub trait Slot { id(self) -> u32 }

const slots_per_bucket = 6

// On average. With more, too many names wouldn't be in the first bucket that's tried.
const max_names_per_bucket = 4

// A name that finds this many buckets full goes in a Map instead. So names that were chosen to
// collide can't make each other's lookups, or anyone else's, much longer.
const max_probes = 4

// `tags` has a byte of each name's hash, or 0 for a free slot. Its top two bytes count the names
// that found this bucket full and went on. If that reaches its limit, it stays there.
type Bucket<S: Slot + Plain> { tags: u64 = 0, slots: [S; slots_per_bucket] }

const every_slot: u64 = 0x8080_8080_8080
const one_passed: u64 = 1 << 48
const most_passed: u64 = 0xffff << 48

data Hashed<S: Plain> { slot: S, hash: u64 }

pub type Names<S: Slot + Plain> {
  labels: List<Label> = [],
  // Their number is a power of 2.
  buckets: List<Bucket<S>>,
  count: Size = 0,
  // The latest name waits here while its bucket is fetched, until the next one is added.
  newest: Hashed<S>? = none,
  crowded_out: Map<(u32, Text), S> = Map(),
  long_names: List<Text> = [],
  vacant_long_names: List<u32> = [],
}

// A name in a directory, ready to be looked up.
pub type Key { pub readonly name: Str, label: Label, digest: u64, hash: u64 }

pub inline fn Key.new(parent: u32, seed: Seed, name: Str) -> Key {
  label = Label.new(parent, name)
  digest = label.digest()
  Key { name, label, digest, hash: mix(digest, seed) }
}

// The same name in a directory with this seed.
pub inline fn Key.reseed(edit self, seed: Seed) { @hash = mix(@digest, seed) }

pub inline fn Key.set_parent(edit self, parent: u32) { @label.parent = parent }

// The seed for a directory or a file that's made under this name.
pub inline fn Key.child_seed(self) -> Seed { Seed.wrap(@hash >> 24) }

inline fn Key.marks(self) -> u32 {
  (u32(1) << ((@hash >> 40) & 31)) | (u32(1) << ((@hash >> 48) & 31))
}

pub inline fn Scope.mark(edit self, key: Key) { @marks |= key.marks() }

pub inline fn Scope.may_have(self, key: Key) -> Bool { (@marks & key.marks()) == key.marks() }

// `filler` is what a free slot holds.
pub fn Names.new(filler: S) -> Names<S> {
  Names { buckets: [Bucket { slots: [filler; slots_per_bucket] }] }
}

// The top bit of the byte for each slot that has this tag.
inline fn Bucket.slots_with(self, tag: u8) -> u64 {
  low_bits: u64 = 0x7f7f_7f7f_7f7f_7f7f
  difference = @tags ^ (u64(tag) * 0x0101_0101_0101)
  ~(((difference & low_bits) + low_bits) | difference) & every_slot
}

inline fn first_slot(matches: u64) -> Int { matches.trailing_zeros() / 8 }

inline fn tag_of(hash: u64) -> u8 { max(u8(hash >> 56), 1) }

inline fn Names.position(self, hash: u64, probe: Int) -> Int {
  (Int(hash & 0xffff_ffff_ffff) + probe) & (@buckets.size - 1)
}

// Starts loading the bucket that a lookup will read.
pub inline fn Names.prefetch(self, key: Key) { @buckets.prefetch(@position(key.hash, 0)) }

// Starts loading a thing's name.
pub inline fn Names.prefetch_label(self, id: u32) { @labels.prefetch(id) }

// `on_candidate` is told of a likely answer before its label has come to confirm it.
pub inline fn Names.find(self, key: Key, on_candidate: fn(S) = ignore) -> S? {
  if @newest is some(newest) and newest.hash == key.hash and @is_named(newest.slot.id(), key) {
    return newest.slot
  }

  for probe in 0..max_probes {
    bucket = @buckets[@position(key.hash, probe)]
    var matches = bucket.slots_with(tag_of(key.hash))
    while matches != 0 {
      slot = bucket.slots[first_slot(matches)]
      on_candidate(slot)
      if @is_named(slot.id(), key) { return slot }
      matches &= matches - 1
    }

    if bucket.tags < one_passed { return none }
  }

  @find_crowded_out(key.label.parent, key.name)
}

// The default for `on_candidate`.
pub fn ignore<S: Plain>(_slot: S) {}

fn Names.find_crowded_out(self, parent: u32, name: Str) -> S? {
  @crowded_out.get((parent, Text(name)))
}

inline fn Names.is_named(self, id: u32, key: Key) -> Bool {
  label = @labels[id]
  if not key.label.is_long() { return label == key.label }
  Label { ..label, second: 0 } == key.label and @long_names[Int(label.second)] == key.name
}

// Names something that has no name, with one that isn't taken. `scopes` has every directory's.
pub fn Names.add(edit self, slot: S, key: Key, scopes: [Scope]) {
  id = slot.id()
  if @newest is some(newest) { @place(newest.slot, newest.hash) }
  if @count >= @buckets.size * max_names_per_bucket { @grow(scopes) }
  @count += 1
  @labels.grow_to(Int(id) + 1, Label {})
  @labels[id] = key.label
  if key.label.is_long() {
    position = @vacant_long_names.pop() else u32(@long_names.size)
    @long_names.grow_to(Int(position) + 1, "")
    @long_names[position] = key.name
    @labels[id].second = position
  }

  @newest = Hashed { slot, hash: key.hash }
  @prefetch(key)
}

inline fn Names.place(edit self, slot: S, hash: u64) {
  for probe in 0..max_probes {
    edit bucket = @buckets[@position(hash, probe)]
    free = bucket.slots_with(0)
    if free != 0 {
      bucket.tags |= u64(tag_of(hash)) << (8 * first_slot(free))
      bucket.slots[first_slot(free)] = slot
      return
    }

    if bucket.tags < most_passed { bucket.tags += one_passed }
  }

  @crowded_out.put((@labels[slot.id()].parent, @name(slot.id())), slot)
}

fn Names.grow(edit self, scopes: [Scope]) {
  larger = List.filled(@buckets.size * 2, Bucket { slots: @buckets[0].slots })
  crowded_out = replace(edit @crowded_out, Map())
  former = replace(edit @buckets, larger)
  for position, bucket in former {
    if former.get(position + 4) is some(ahead) {
      for slot in ahead.slots { @labels.prefetch(slot.id()) }
    }

    var taken = bucket.slots_with(0) ^ every_slot
    while taken != 0 {
      @place_again(bucket.slots[first_slot(taken)], scopes)
      taken &= taken - 1
    }
  }

  for _, slot in crowded_out { @place_again(slot, scopes) }
}

inline fn Names.place_again(edit self, slot: S, scopes: [Scope]) {
  label = @labels[slot.id()]
  @place(slot, mix(label.digest(), scopes[label.parent].seed))
}

// Takes away the name that `find` gave this id for.
pub fn Names.remove(edit self, id: u32, key: Key) {
  @count -= 1
  label = replace(edit @labels[id], Label {})
  if key.label.is_long() {
    @long_names[Int(label.second)] = ""
    @vacant_long_names.push(u32(label.second))
  }

  if @newest is some(newest) and newest.slot.id() == id {
    @newest = none
    return
  }

  for probe in 0..max_probes {
    edit bucket = @buckets[@position(key.hash, probe)]
    var matches = bucket.slots_with(tag_of(key.hash))
    while matches != 0 {
      if bucket.slots[first_slot(matches)].id() == id {
        bucket.tags &= ~(u64(0xff) << (8 * first_slot(matches)))
        return
      }

      matches &= matches - 1
    }

    if bucket.tags < most_passed { bucket.tags -= one_passed }
  }

  @crowded_out.swap_remove((key.label.parent, Text(key.name)))
}

pub fn Names.name(self, id: u32) -> Text {
  var bytes = List<u8>()
  @append_name(id, edit bytes)
  bytes.into_text() else panic("a name is text")
}

pub fn Names.append_name(self, id: u32, edit out: List<u8>) {
  label = @labels[id]
  if label.is_long() { out.extend(@long_names[Int(label.second)]) } else { label.unpack(edit out) }
}
