part of tenantfs

// Following a path one name at a time would wait for memory at each. But a directory's seed comes
// from the hash of the name that it was made under, so unless something on the way has been moved,
// every bucket can be worked out from the path alone, and they're all fetched together. That's only
// a guess at what to fetch. Each step is then taken with the real seed.

// How many names are read ahead.
const window = 12

// Finds what a name in a directory refers to, or a path from there such as "web/index.html".
pub fn Volume.lookup(self, from: Dir, path: Str) -> Entry fails Refusal {
  var at = DirSlot { dir: @id_of(from), seed: from.seed }, rest = path.trim_end_chars("/")
  var keys = [Key.new(0, 0, ""); window]
  while not rest.is_empty() {
    var count = 0, seed = at.seed
    while count < window and not rest.is_empty() {
      (name, after) = rest.cut('/')
      rest = after else ""
      if name.is_empty() { continue }
      keys[count] = Key.new(0, seed, name)
      seed = @fetch(keys[count], is_last: rest.is_empty())
      count += 1
    }

    for step in 0..count {
      keys[step].set_parent(u32(at.dir))
      if step == count - 1 and rest.is_empty() and @find_file(keys[step]) is some(entry) {
        return :file(@file_for(@files.named_by(entry)))
      }

      at = @dir_names.find(keys[step]) else fail @why_not_found(keys[step])
      if at.seed != keys[step].child_seed() {
        seed = at.seed
        for later in step + 1..count {
          keys[later].reseed(seed)
          seed = @fetch(keys[later], is_last: later == count - 1)
        }
      }
    }
  }

  :dir(@dir_for(at.dir))
}

// Starts loading a name's bucket, and returns the seed that it has if it's a directory that has
// never been moved.
inline fn Volume.fetch(self, key: Key, is_last: Bool) -> Seed {
  if is_last { @prefetch(key) } else { @dir_names.prefetch(key) }
  key.child_seed()
}

fn Volume.why_not_found(self, key: Key) -> Refusal {
  if @find_file(key) is none { :not_found } else { :not_a_directory }
}

// Finds a directory by its path from the root, such as "/acme/web".
pub fn Volume.open_dir(self, path: Str) -> Dir fails Refusal {
  :dir(dir) = @lookup(@root, path) else fail Refusal.not_a_directory
  dir
}

// Finds a file by its path from the root, such as "/acme/web/index.html".
pub fn Volume.open_file(self, path: Str) -> File fails Refusal {
  :file(file) = @lookup(@root, path) else fail Refusal.not_a_file
  file
}

// Where a directory is now, such as "/acme/web".
pub fn Volume.path_of(self, dir: Dir) -> Text fails Refusal {
  var id = @id_of(dir), route = List<Id>(), path = List<u8>()
  if id == @root.id { return "/" }
  while id != @root.id {
    @dir_names.prefetch_label(u32(id))
    route.push(id)
    id = @tree.parent(id)
  }

  path.reserve(route.size * 16)
  for step in reverse route {
    path.push('/')
    @dir_names.append_name(u32(step), edit path)
  }

  path.into_text() else panic("names are text")
}
