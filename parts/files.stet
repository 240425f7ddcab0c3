part of tenantfs

type FileId = index of Volume.files

// `home` is the directory that the file's blocks are charged to.
type FileRecord { stamp: Int, home: Id, size: Size = 0 }

// Makes an empty file, which takes no blocks.
pub fn Volume.create_file(edit self, parent: Dir, name: Str) -> File fails Refusal {
  home = @id_of(parent)
  @check_new_name(home, name)

  record = FileRecord { stamp: @next_stamp(), home }
  id = @vacant_files.pop() else FileId(@files.size)
  if Int(id) == @files.size { @files.push(record) } else { @files[id] = record }
  @directories[home].entries[name] = :file(id)
  @file_for(id)
}

// A file's size in bytes.
pub fn Volume.size_of(self, file: File) -> Size fails Refusal { @files[@file_id_of(file)].size }

// Sets a file's size in bytes. The file is charged for every block up to that size.
pub fn Volume.resize(edit self, file: File, size: Size) fails Refusal {
  id = @file_id_of(file)
  home = @files[id].home
  change = Change.of_files(size.ceil_div(@block_size) - @blocks_of(id))
  @refuse_if(@tree.check(home, change))
  @tree.charge(home, change)
  @files[id].size = size
}

fn Volume.free_file(edit self, id: FileId) {
  @tree.charge(@files[id].home, Change.of_files(-@blocks_of(id)))
  @files[id] = FileRecord { stamp: removed, home: tree.volume }
  @vacant_files.push(id)
}

fn Volume.blocks_of(self, id: FileId) -> Int { @files[id].size.ceil_div(@block_size) }

fn Volume.file_id_of(self, file: File) -> FileId {
  if @files.get(Int(file.id))?.stamp != file.stamp { fail Refusal.stale_handle }
  file.id
}

fn Volume.file_for(self, id: FileId) -> File { File { id, stamp: @files[id].stamp } }
