// The files, apart from their names. Each has a record of 20 bytes, which is all there is to a file
// that has one name and was never written to.
import ./contents { Contents }
import ./generation { Generation }
import ./places { Places }
import ./ties { Ties }
import ./tree { Id, Tree }

pub type FileId = index of Inodes.records

// What a record's `number` is: the size of a file that's all zeros, or a position in `stored`. An
// alias isn't a file. It just gives a hard link an id of its own, and its `number` is the file's.
type Kind = blank | stored | alias

// `home` is the directory that the file's blocks are charged to, and `origin` the one that it was
// made in. That never changes, so a handle can carry it, as a guess at the home.
type Record {
  generation: Generation = generation.unused,
  home: Id = tree.root,
  origin: Id = tree.root,
  number: u32 = 0,
  kind: Kind = :blank,
  has_several_names: Bool = false,
}

pub type Inodes {
  records: List<Record> = [],
  stored: List<Contents> = [],
  // For just the files that have several names.
  places: Map<FileId, Places> = Map(),
  vacant: List<FileId> = [],
  vacant_stored: List<u32> = [],
}

pub fn Inodes.new() -> Inodes { Inodes {} }

pub fn Inodes.has(self, file: FileId, generation: Generation) -> Bool {
  @records.get(Int(file)) is some(record) and record.generation == generation
}

pub inline fn Inodes.prefetch(self, file: FileId) { @records.prefetch(Int(file)) }

pub fn Inodes.generation(self, file: FileId) -> Generation { file.generation }

pub fn Inodes.origin(self, file: FileId) -> Id { file.origin }

pub fn Inodes.home(self, file: FileId) -> Id { file.home }

pub fn Inodes.has_several_names(self, file: FileId) -> Bool { file.has_several_names }

pub fn Inodes.size(self, file: FileId) -> Size {
  if file.kind == :stored { @stored[file.number].size } else { file.number }
}

// Adds an empty file with one name. It may get the id of one that was removed.
pub fn Inodes.add(edit self, home: Id) -> FileId {
  file = @vacant.pop() else @new_id()
  file.generation.begin()
  file.home = home
  file.origin = home
  file
}

fn Inodes.new_id(edit self) -> FileId {
  @records.push(Record {})
  FileId(@records.size - 1)
}

// Returns an id for another name of a file. Its generation stays vacant, so no handle finds it.
pub fn Inodes.add_alias(edit self, file: FileId) -> FileId {
  alias = @vacant.pop() else @new_id()
  alias.kind = :alias
  alias.number = u32(file)
  alias
}

pub fn Inodes.remove_alias(edit self, alias: FileId) {
  @make_blank(alias, 0)
  @vacant.push(alias)
}

// The file that an id stands for, which is itself unless it's an alias.
pub fn Inodes.named_by(self, entry: FileId) -> FileId {
  if entry.kind == :alias { FileId(entry.number) } else { entry }
}

// Removes a file that has one name.
pub fn Inodes.remove(edit self, file: FileId) {
  @make_blank(file, 0)
  if file.generation.end() { @vacant.push(file) }
}

pub fn Inodes.resize(edit self, file: FileId, size: Size) {
  claim @size(file) == size

  if file.kind == :blank and u32.of(size) is some(small) {
    file.number = small
  } else {
    @resize_stored(file, size)
  }
}

fn Inodes.resize_stored(edit self, file: FileId, size: Size) {
  position = @store(file)
  @stored[position].resize(size)
  if @stored[position].is_blank() and u32.of(size) is some(small) { @make_blank(file, small) }
}

// Writes bytes at an offset. The file grows if they reach past its end.
pub fn Inodes.write(edit self, file: FileId, offset: Size, bytes: [u8]) {
  position = @store(file)
  edit contents = @stored[position]
  contents.resize(max(contents.size, offset + bytes.size))
  contents.write(offset, bytes)
}

// Returns up to `count` bytes, and fewer if the file ends first.
pub fn Inodes.read(self, file: FileId, offset: Size, count: Size) -> List<u8> {
  if file.kind == :stored { return @stored[file.number].read(offset, count) }
  Contents.new(file.number).read(offset, count)
}

// Returns the position of the file's contents, which it's given if it has none.
fn Inodes.store(edit self, file: FileId) -> u32 {
  if file.kind == :stored { return file.number }
  position = @vacant_stored.pop() else u32(@stored.size)
  contents = Contents.new(file.number)
  if position == @stored.size { @stored.push(contents) } else { @stored[position] = contents }
  file.kind = :stored
  file.number = position
  position
}

fn Inodes.make_blank(edit self, file: FileId, size: u32) {
  if file.kind == :stored {
    @stored[file.number] = Contents.new(0)
    @vacant_stored.push(file.number)
  }

  file.kind = :blank
  file.number = size
}

// Counts another name, in a directory of the same budget.
pub fn Inodes.add_name(edit self, file: FileId, dir: Id, edit ties: Ties, tree: Tree) {
  home = file.home
  @places.get_or_insert_by(file, () => Places.new(home)).add(dir, edit ties, tree)
  file.has_several_names = true
}

// Removes one of several names. If it was the last in the file's home, another becomes that.
pub fn Inodes.remove_name(edit self, file: FileId, dir: Id, edit ties: Ties, tree: Tree) {
  edit places = @places[file]
  places.remove(dir, edit ties, tree)
  file.home = places.home()
  if not places.has_several_names() {
    @places.swap_remove(file)
    file.has_several_names = false
  }
}

// Moves one name. Unless it's the only one, it must stay in the same budget.
pub fn Inodes.move_name(edit self, file: FileId, from: Id, to: Id, edit ties: Ties, tree: Tree) {
  if file.has_several_names {
    @add_name(file, to, edit ties, tree)
    @remove_name(file, from, edit ties, tree)
  } else {
    file.home = to
  }
}
