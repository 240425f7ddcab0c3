part of tenantfs

// A directory's seed goes into the hash of each name in it, and never changes. It comes from the
// name that the directory was made under. All the upkeep of `departed` is here.

// Directories that shared a seed would crowd the same buckets, as when each is filled under one
// name and then renamed. So a seed that's still in use elsewhere isn't given out again.
fn Volume.give_seed(edit self, dir: Id, key: Key) {
  var seed = key.child_seed()
  if @departed.has(seed) { seed = Seed.wrap(label.mix(seed, u32(dir))) }
  @scopes.items.grow_to(Int(dir) + 1, Scope { seed })
  @scopes[dir] = Scope { seed }
}

// Notes that a directory has left a name. If it was made under that one, its seed goes with it.
fn Volume.note_departure(edit self, dir: Id, old_key: Key) {
  if @scopes[dir].seed == old_key.child_seed() { @departed.add(@scopes[dir].seed) }
}

// Lets the seed of a directory that's removed be given out again.
fn Volume.release_seed(edit self, dir: Id) { @departed.swap_remove(@scopes[dir].seed) }
