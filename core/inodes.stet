// The files, apart from their names. Each has a record of 24 bytes, which is all there is to a file
// that has one name and was never written to.
import ./contents { Contents, max_read_size }
import ./extents { Extent, Extents }
import ./generation { Generation }
import ./linked_dirs { LinkedDirs }
import ./names { Seed }
import ./ties { Ties }
import ./tree { Id, Tree }

pub type FileId = index of Inodes.records

// What a record's `number` is: the size of a file that's all zeros, or a position in `stored`. An
// alias isn't a file. It just gives a hard link an id of its own, and its `number` is the file's.
type Kind = blank | stored | alias

// `home` is the directory that the file's blocks are charged to, and `origin` the one that it was
// made in. That never changes, so a handle can carry it, as a guess at the home. `seed` is a
// hash of the name and the directory that it was made under.
type Record {
  generation: Generation = generation.unused,
  home: Id = tree.root,
  origin: Id = tree.root,
  seed: Seed = 0,
  number: u32 = 0,
  kind: Kind = :blank,
  has_several_names: Bool = false,
}

pub type Inodes {
  records: List<Record> = [],
  stored: List<Contents> = [],
  // For just the files that have several names.
  linked_dirs: Map<FileId, LinkedDirs> = Map(),
  vacant: List<FileId> = [],
  vacant_stored: List<u32> = [],
}
  // No two files share their contents, and no id or position is given out while it's in use.
  claim every i, record in @records {
    record.kind != :stored
      or (record.number < @stored.size
        and every j in 0..i { not @records[j].is_stored_at(record.number) })
  }
  claim every record in @records { record.kind != :alias or not record.generation.is_in_use() }
  claim every i, file in @vacant {
    Int(file) < @records.size
      and @records[file].is_vacant()
      and every j in 0..i { @vacant[j] != file }
  }
  claim every i, position in @vacant_stored {
    position < @stored.size
      and (every record in @records { not record.is_stored_at(position) })
      and every j in 0..i { @vacant_stored[j] != position }
  }

pub fn Inodes.new() -> Inodes {
  claim result.extents().all == []

  Inodes {}
}

pub fn Inodes.is_live(self, file: FileId) -> Bool {
  @records.get(Int(file)) is some(record) and record.generation.is_in_use()
}

pub inline fn Inodes.prefetch(self, file: FileId) { @records.prefetch(Int(file)) }

pub fn Inodes.generation(self, file: FileId) -> Generation { file.generation }

pub fn Inodes.origin(self, file: FileId) -> Id { file.origin }

pub fn Inodes.seed(self, file: FileId) -> Seed { file.seed }

pub fn Inodes.home(self, file: FileId) -> Id { file.home }

pub fn Inodes.has_several_names(self, file: FileId) -> Bool { file.has_several_names }

pub fn Inodes.size(self, file: FileId) -> Size {
  require @is_live(file)
  claim result == @extent(Int(file)).size

  if file.kind == :stored { @stored[file.number].size } else { file.number }
}

// Adds an empty file with one name. It may get the id of one that was removed.
pub fn Inodes.add(edit self, home: Id, seed: Seed) -> FileId {
  claim @is_live(result) and (old self).extent(Int(result)).size == 0
  claim @has_only_set(old self, result, Extent { home: Int(home), size: 0 })

  file = @vacant.pop() else @new_id()
  file.generation.begin()
  file.home = home
  file.origin = home
  file.seed = seed
  file
}

fn Inodes.new_id(edit self) -> FileId {
  @records.push(Record {})
  FileId(@records.size - 1)
}

// Returns an id for another name of a file. Its generation stays vacant, so no handle finds it.
pub fn Inodes.add_alias(edit self, file: FileId) -> FileId {
  claim (old self).extent(Int(result)).size == 0 and @extent(Int(result)).size == 0
  claim @extents().differs_only_at((old self).extents(), Int(result))

  alias = @vacant.pop() else @new_id()
  alias.kind = :alias
  alias.number = u32(file)
  alias
}

pub fn Inodes.remove_alias(edit self, alias: FileId) {
  require alias.kind == :alias
  claim @has_only_lost_names(old self)
  claim @extents() == (old self).extents()

  @make_blank(alias, 0)
  @vacant.push(alias)
}

// The file that an id stands for, which is itself unless it's an alias.
pub fn Inodes.named_by(self, entry: FileId) -> FileId {
  if entry.kind == :alias { FileId(entry.number) } else { entry }
}

// Removes a file that has one name.
pub fn Inodes.remove(edit self, file: FileId) {
  require @is_live(file)
  claim @has_only_lost_names(old self)
  claim @has_only_set(old self, file, Extent { ..(old self).extent(Int(file)), size: 0 })

  @make_blank(file, 0)
  if file.generation.end() { @vacant.push(file) }
}

pub fn Inodes.resize(edit self, file: FileId, size: Size) {
  require @is_live(file)
  claim @is_live(file) and @records[file].generation == (old self).records[file].generation
  claim @size(file) == size
  claim @has_resized(old self, file, size)
  claim @has_only_set(old self, file, Extent { ..(old self).extent(Int(file)), size })

  if file.kind == :blank and u32.of(size) is some(small) {
    file.number = small
  } else {
    @resize_stored(file, size)
  }
}

fn Inodes.resize_stored(edit self, file: FileId, size: Size) {
  proved require @is_live(file)

  position = @store(file)
  @stored[position].resize(size)
  if @stored[position].is_blank() and u32.of(size) is some(small) { @make_blank(file, small) }
}

// Writes bytes at an offset. The file grows if they reach past its end.
pub fn Inodes.write(edit self, file: FileId, offset: Size, bytes: [u8]) {
  spec was = (old self).extent(Int(file))
  require @is_live(file)
  claim @has_only_set(old self, file, Extent { ..was, size: max(was.size, offset + bytes.size) })
  claim @has_written(old self, file, offset, bytes)

  position = @store(file)
  edit contents = @stored[position]
  contents.resize(max(contents.size, offset + bytes.size))
  contents.write(offset, bytes)
}

// Returns up to `count` bytes, and fewer if the file ends first.
pub fn Inodes.read(self, file: FileId, offset: Size, count: Size) -> List<u8> {
  spec size = @extent(Int(file)).size
  proved require @is_live(file) and min(count, size - offset) <= max_read_size
  claim result.size == min(count, max(size - offset, 0))
  claim every i, byte in result { byte == @byte_at(file, offset + i) }

  if file.kind == :stored { return @stored[file.number].read(offset, count) }
  Contents.new(file.number).read(offset, count)
}

// Returns the position of the file's contents, which it's given if it has none.
fn Inodes.store(edit self, file: FileId) -> u32 {
  proved require @is_live(file)
  claim @records == (old @records).with_item_at(Int(file), Record {
    ..(old self).records[file],
    kind: :stored,
    number: result,
  })

  claim @extents() == (old self).extents()
  claim every at: Int { @byte_at(file, at) == (old self).byte_at(file, at) }

  if file.kind == :stored { return file.number }
  position = @vacant_stored.pop() else u32(@stored.size)
  contents = Contents.new(file.number)
  if position == @stored.size { @stored.push(contents) } else { @stored[position] = contents }
  file.kind = :stored
  file.number = position
  position
}

fn Inodes.make_blank(edit self, file: FileId, size: u32) {
  proved require not @vacant.has(file)
  claim @records == (old @records).with_item_at(Int(file), Record {
    ..(old self).records[file],
    kind: :blank,
    number: size,
  })

  claim @has_only_set(old self, file, Extent { ..(old self).extent(Int(file)), size })

  if file.kind == :stored {
    @stored[file.number] = Contents.new(0)
    @vacant_stored.push(file.number)
  }

  file.kind = :blank
  file.number = size
}

// Counts another name, in a directory of the same budget.
pub fn Inodes.add_name(edit self, file: FileId, dir: Id, edit ties: Ties, tree: Tree) {
  claim @extents() == (old self).extents()

  home = file.home
  @linked_dirs.get_or_insert_by(file, () => LinkedDirs.new(home)).add(dir, edit ties, tree)
  file.has_several_names = true
}

// Removes one of several names. If it was the last in the file's home, another becomes that.
pub fn Inodes.remove_name(edit self, file: FileId, dir: Id, edit ties: Ties, tree: Tree) {
  require @is_live(file)
  claim @has_only_lost_names(old self)
  claim @has_only_set(old self, file, Extent {
    ..(old self).extent(Int(file)),
    home: Int(@home(file)),
  })

  edit dirs = @linked_dirs[file]
  dirs.remove(dir, edit ties, tree)
  file.home = dirs.home()
  if not dirs.has_several_names() {
    @linked_dirs.swap_remove(file)
    file.has_several_names = false
  }
}

// Moves one name. Unless it's the only one, it must stay in the same budget.
pub fn Inodes.move_name(edit self, file: FileId, from: Id, to: Id, edit ties: Ties, tree: Tree) {
  require @is_live(file)
  claim @has_only_set(old self, file, Extent {
    ..(old self).extent(Int(file)),
    home: Int(@home(file)),
  })

  claim (old self).has_several_names(file) or @home(file) == to

  if file.has_several_names {
    @add_name(file, to, edit ties, tree)
    @remove_name(file, from, edit ties, tree)
  } else {
    file.home = to
  }
}

// The claims above are written in these terms, which are never compiled.

pub spec fn Inodes.extents(self) -> Extents {
  opaque

  claim result.all.size == @records.size
  claim every file in 0..@records.size { result.all[file] == @extent(file) }

  Extents { all: range_list(0, @records.size).map(file => @extent(file)) }
}

pub spec fn Inodes.extent(self, file: Int) -> Extent {
  record = @records.get(file) else return Extent {}
  size: Int = match record.kind {
    :blank => record.number
    :stored => @stored.get(record.number)?.size else 0
    :alias => 0
  }

  Extent { home: Int(record.home), size }
}

// Whether this file has this home and size, and every other has what it had.
pub spec fn Inodes.has_only_set(self, before: Inodes, file: FileId, extent: Extent) -> Bool {
  @extent(Int(file)) == extent and @extents().differs_only_at(before.extents(), Int(file))
}

pub spec fn Inodes.byte_at(self, file: FileId, at: Int) -> u8 {
  record = @records.get(Int(file)) else return 0
  if record.kind == :stored and @stored.get(record.number) is some(contents) {
    contents.byte_at(at)
  } else {
    0
  }
}

// Whether the file has what it had, up to the smaller of its two sizes, and then zeros.
pub spec fn Inodes.has_resized(self, before: Inodes, file: FileId, size: Int) -> Bool {
  kept = min(size, before.extent(Int(file)).size)
  every at: Int {
    @byte_at(file, at) == if at < kept { before.byte_at(file, at) } else { 0 }
  }
}

// Whether the file has these bytes at this offset. Elsewhere it has what it had, and zeros past its
// old end.
pub spec fn Inodes.has_written(
  self,
  before: Inodes,
  file: FileId,
  offset: Int,
  bytes: [u8],
) -> Bool {
  kept = before.extent(Int(file)).size
  every at: Int {
    @byte_at(file, at)
      == (bytes.get(at - offset) else if at < kept { before.byte_at(file, at) } else { 0 })
  }
}

spec fn Record.is_stored_at(self, position: Int) -> Bool {
  @kind == :stored and @number == position
}

spec fn Record.is_vacant(self) -> Bool {
  @kind == :blank and @number == 0 and not @generation.is_in_use()
}

// The file that a name's id stands for.
pub spec fn Inodes.file_behind(self, entry: FileId) -> Int {
  if @records.get(Int(entry)) is some(record) and record.kind == :alias {
    record.number
  } else {
    Int(entry)
  }
}

// Whether that file has other names too.
pub spec fn Inodes.is_linked(self, entry: FileId) -> Bool {
  @records.get(@file_behind(entry)) is some(record) and record.has_several_names
}

// Whether every file and alias that's left was there before, and no file has gained a name.
pub spec fn Inodes.has_only_lost_names(self, before: Inodes) -> Bool {
  @records.size == before.records.size and every i, record in @records {
    was = before.records[i]
    (record.kind != :alias or (was.kind == :alias and was.number == record.number))
      and (was.generation.is_in_use() or not record.generation.is_in_use())
      and (was.has_several_names or not record.has_several_names)
  }
}
