part of tenantfs

// Directories and files have a table of names each, so that the few that a path passes through
// aren't scattered among the many. No name is in both.

// What a name refers to. A file's name has the file's own id, or an alias if it's a hard link.
type Item = dir(Id) | file(FileId)

spec fn Item.as_dir(self) -> Int {
  if self is :dir(id) { Int(id) } else { outside }
}

data FileSlot { entry: FileId }
data DirSlot { dir: Id, seed: Seed }

FileSlot is Slot {
  fn id(self) -> u32 { u32(@entry) }
}

DirSlot is Slot {
  fn id(self) -> u32 { u32(@dir) }
}

inline fn key_for(parent: Dir, name: Str) -> Key { Key.new(u32(parent.id), parent.seed, name) }

inline fn Volume.find_dir(self, key: Key) -> Id? { @dir_names.find(key)?.dir }

inline fn Volume.find_file(self, key: Key) -> FileId? { @file_names.find(key)?.entry }

// Starts loading what a name needs from both tables, so that the two waits overlap.
inline fn Volume.prefetch(self, key: Key) {
  @file_names.prefetch(key)
  @dir_names.prefetch(key)
}

// Finds what's about to be moved or removed.
inline fn Volume.item_named(self, key: Key) -> Item {
  found = @file_names.find(key, slot => {
    @files.prefetch(slot.entry)
    @files_in.prefetch_child(slot.id())
  })

  if found is some(slot) { return :file(slot.entry) }
  :dir(@find_dir(key) else fail Refusal.not_found)
}

// Starts loading what it takes to add a name to a directory.
inline fn Volume.prefetch_for_new(self, parent: Dir) {
  @scopes.items.prefetch(Int(parent.id))
  @files_in.prefetch_parent(u32(parent.id))
}

fn Volume.check_new_name(self, parent: Dir, key: Key) {
  if not is_name(key.name) { fail Refusal.bad_name }
  if not @scopes[parent.id].may_have(key) { return }
  if @find_file(key) is not none or @find_dir(key) is not none { fail Refusal.already_exists }
}

// In a path, any of these would be read as something other than one name.
fn is_name(name: Str) -> Bool { not (name is "" | "." | ".." or name.has('/')) }

fn Volume.add_dir_name(edit self, dir: Id, parent: Id, key: Key) {
  @scopes[parent].mark(key)
  @dir_names.add(DirSlot { dir, seed: @scopes[dir].seed }, key, @scopes.items)
}

fn Volume.add_file_name(edit self, entry: FileId, parent: Id, key: Key) {
  @scopes[parent].mark(key)
  @file_names.add(FileSlot { entry }, key, @scopes.items)
  @files_in.join(u32(parent), u32(entry))
}

fn Volume.remove_file_name(edit self, entry: FileId, parent: Id, key: Key) {
  @file_names.remove(u32(entry), key)
  @files_in.leave(u32(parent), u32(entry))
}
