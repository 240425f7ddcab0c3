part of tenantfs

type FileId = index of Volume.files

// `home` is the directory that the file's blocks are charged to.
type FileRecord { stamp: Int, home: Id, contents: Contents = Contents.new() }

// Makes an empty file, which takes no blocks.
pub fn Volume.create_file(edit self, parent: Dir, name: Str) -> File fails Refusal {
  home = @id_of(parent)
  @check_new_name(home, name)

  record = FileRecord { stamp: @next_stamp(), home }
  id = @vacant_files.pop() else FileId(@files.size)
  if Int(id) == @files.size { @files.push(record) } else { @files[id] = record }
  @directories[home].entries[name] = :file(id)
  @file_for(id)
}

// A file's size in bytes.
pub fn Volume.size_of(self, file: File) -> Size fails Refusal {
  @files[@file_id_of(file)].contents.size
}

// Sets a file's size in bytes. The file is charged for every block up to that size, and new bytes
// read as zeros.
pub fn Volume.resize(edit self, file: File, size: Size) fails Refusal {
  id = @file_id_of(file)
  home = @files[id].home
  change = Change.of_files(size.ceil_div(@block_size) - @blocks_of(id))
  @refuse_if(@tree.check(home, change))
  @tree.charge(home, change)
  @files[id].contents.resize(size)
}

// Writes all of the bytes at an offset, or none of them. The file grows if they reach past its end.
// Overwriting needs no room, so it's never refused for the lack of it.
pub fn Volume.write(edit self, file: File, offset: Size, bytes: [u8]) fails Refusal {
  id = @file_id_of(file)
  if bytes.is_empty() { return }
  end = Size.of(offset + bytes.size) else fail Refusal.file_too_large
  if end > @files[id].contents.size { @resize(file, end) }
  @files[id].contents.write(offset, bytes)
}

// Writes all of the bytes at the end of a file, or none of them.
pub fn Volume.append(edit self, file: File, bytes: [u8]) fails Refusal {
  @write(file, @size_of(file), bytes)
}

// Returns up to `count` bytes from an offset, and fewer if the file ends first.
pub fn Volume.read(self, file: File, offset: Size, count: Size) -> List<u8> fails Refusal {
  @files[@file_id_of(file)].contents.read(offset, count)
}

fn Volume.free_file(edit self, id: FileId) {
  @tree.charge(@files[id].home, Change.of_files(-@blocks_of(id)))
  @files[id] = FileRecord { stamp: removed, home: tree.volume }
  @vacant_files.push(id)
}

fn Volume.blocks_of(self, id: FileId) -> Int { @files[id].contents.size.ceil_div(@block_size) }

fn Volume.file_id_of(self, file: File) -> FileId {
  if @files.get(Int(file.id))?.stamp != file.stamp { fail Refusal.stale_handle }
  file.id
}

fn Volume.file_for(self, id: FileId) -> File { File { id, stamp: @files[id].stamp } }
