part of tenantfs

type FileId = index of Volume.files

type FileRecord { stamp: Int, places: Places, contents: Contents = Contents.new() }

// Makes an empty file, which takes no blocks.
pub fn Volume.create_file(edit self, parent: Dir, name: Str) -> File fails Refusal {
  home = @id_of(parent)
  @check_new_name(home, name)

  record = FileRecord { stamp: @next_stamp(), places: Places.new(home) }
  id = @vacant_files.pop() else FileId(@files.size)
  if Int(id) == @files.size { @files.push(record) } else { @files[id] = record }
  @directories[home].entries[name] = :file(id)
  @file_for(id)
}

// Gives a file another name, which is a hard link. It costs nothing, and has to have the same
// nearest budget as the file's other names.
pub fn Volume.link(edit self, file: File, parent: Dir, name: Str) fails Refusal {
  id = @file_id_of(file)
  dir = @id_of(parent)
  @check_new_name(dir, name)
  if @tree.budget_of(dir) != @tree.budget_of(@files[id].places.home) {
    fail Refusal.link_across_budgets
  }

  @files[id].places.add(dir, edit @ties, @tree)
  @directories[dir].entries[name] = :file(id)
}

// A file's size in bytes.
pub fn Volume.size_of(self, file: File) -> Size fails Refusal {
  @files[@file_id_of(file)].contents.size
}

// Sets a file's size in bytes. The file is charged for every block up to that size, and new bytes
// read as zeros.
pub fn Volume.resize(edit self, file: File, size: Size) fails Refusal {
  // A file can always shrink, and can always grow into its budget's spare guarantee.
  tested claim if (old self).is_guaranteed_room(file, size) { succeeds }
  tested claim if succeeds { @size_of(file) == size }

  id = @file_id_of(file)
  home = @files[id].places.home
  change = Change.of_files(size.ceil_div(@block_size) - @blocks_of(id))
  @refuse_if(@tree.check(home, change))
  @tree.charge(home, change.used)
  @files[id].contents.resize(size)
}

// Writes all of the bytes at an offset, or none of them. The file grows if they reach past its end.
// Overwriting needs no room, so it's never refused for the lack of it.
pub fn Volume.write(edit self, file: File, offset: Size, bytes: [u8]) fails Refusal {
  tested claim if Size.of(offset + bytes.size) is some(end)
      and (old self).is_guaranteed_room(file, end) {
    succeeds
  }

  id = @file_id_of(file)
  if bytes.is_empty() { return }
  end = Size.of(offset + bytes.size) else fail Refusal.file_too_large
  if end > @files[id].contents.size { @resize(file, end) }
  @files[id].contents.write(offset, bytes)
}

// Writes all of the bytes at the end of a file, or none of them.
pub fn Volume.append(edit self, file: File, bytes: [u8]) fails Refusal {
  @write(file, @size_of(file), bytes)
}

// Returns up to `count` bytes from an offset, and fewer if the file ends first.
pub fn Volume.read(self, file: File, offset: Size, count: Size) -> List<u8> fails Refusal {
  @files[@file_id_of(file)].contents.read(offset, count)
}

// Accounts for one of a file's names leaving a directory. The caller removes the entry.
fn Volume.drop_name(edit self, id: FileId, dir: Id) {
  blocks = Change.of_files(@blocks_of(id))
  old_home = @files[id].places.home
  if @files[id].places.has_several_names() {
    @files[id].places.remove(dir, edit @ties, @tree)
    @tree.transfer(old_home, @files[id].places.home, blocks)
  } else {
    @tree.charge(old_home, -blocks.used)
    @files[id] = FileRecord { stamp: removed, places: Places.new(tree.root) }
    @vacant_files.push(id)
  }
}

// Whether the file exists, and what this size adds to it is within its budget's spare guarantee.
spec fn Volume.is_guaranteed_room(self, file: File, size: Size) -> Bool {
  record = @files.get(Int(file.id)) else return false
  growth = size.ceil_div(@block_size) - record.contents.size.ceil_div(@block_size)
  record.stamp == file.stamp and growth <= @tree.spare_guarantee(record.places.home)
}

fn Volume.blocks_of(self, id: FileId) -> Int { @files[id].contents.size.ceil_div(@block_size) }

fn Volume.file_id_of(self, file: File) -> FileId {
  if @files.get(Int(file.id))?.stamp != file.stamp { fail Refusal.stale_handle }
  file.id
}

fn Volume.file_for(self, id: FileId) -> File { File { id, stamp: @files[id].stamp } }
