part of tenantfs

// Directories and files have a table of names each, so that the few that a path passes through
// aren't scattered among the many. No name is in both.

// A file's name has the file's own id, or an alias if it was added as a hard link.
type Target = dir(Id) | file(FileId)

fn key_for(parent: Dir, name: Str) -> Key { Key.new(u32(parent.id), name) }

inline fn Volume.find_dir(self, key: Key) -> Id? { Id(try @dir_names.find(key)) }

inline fn Volume.find_file(self, key: Key) -> FileId? { FileId(try @file_names.find(key)) }

// Starts loading what a name needs from both tables, so that the two waits overlap.
inline fn Volume.prefetch(self, key: Key) {
  @file_names.prefetch(key)
  @dir_names.prefetch(key)
}

fn Volume.target(self, key: Key) -> Target {
  if @find_file(key) is some(entry) { return :file(entry) }
  :dir(@find_dir(key) else fail Refusal.not_found)
}

fn Volume.check_new_name(self, key: Key) {
  if not is_name(key.name) { fail Refusal.bad_name }
  if @find_file(key) is not none or @find_dir(key) is not none { fail Refusal.already_exists }
}

// In a path, any of these would be read as something other than one name.
fn is_name(name: Str) -> Bool { not (name is "" | "." | ".." or name.has('/')) }

fn Volume.add_file_name(edit self, entry: FileId, parent: Id, key: Key) {
  @file_names.add(u32(entry), key)
  @files_in.join(u32(parent), u32(entry))
}

fn Volume.remove_file_name(edit self, entry: FileId, parent: Id, key: Key) {
  @file_names.remove(u32(entry), key)
  @files_in.leave(u32(parent), u32(entry))
}
