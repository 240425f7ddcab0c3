// The package as it was before it was tuned, without its claims. tests/against_plain.tests expects
// the same answers from both, so change this only when a rule changes.
import ./account { Change }
import ./contents { Contents }
import ./places { Places }
import ./ties { Ties }
import ./tree { Blocked, Id, Tree }

// Refers to a directory wherever it's moved, until it's removed. Use it only with the volume that
// it came from, or a later copy of that volume.
pub type Dir { id: Id, stamp: Int }

// Refers to a file in the same way, under whichever names it has, until the last is removed.
pub type File { id: FileId, stamp: Int }

Dir is Equal
File is Equal

// What a name refers to.
pub type Entry = dir(Dir) | file(File)

// A handle is good while its stamp matches. No stamp is given out twice, and none is 0, so a handle
// never finds whatever has taken the place of what it referred to.
const removed = 0

type Target = dir(Id) | file(FileId)

type Directory { stamp: Int, name: Text, entries: Map<Text, Target> = Map() }

// In bytes. With a block size of 1, every budget is in bytes.
pub type BlockSize = Size where it >= 1

pub type Volume {
  pub readonly capacity: Size,
  pub readonly block_size: BlockSize,
  pub readonly root: Dir,
  tree: Tree,
  ties: Ties = Ties.new(),
  directories: SideTable<Id, Directory>,
  files: List<FileRecord> = [],
  vacant_files: List<FileId> = [],
  last_stamp: Int,
}

// Makes an empty volume of `capacity` blocks.
pub fn Volume.new(capacity: Size, block_size: BlockSize = 4096) -> Volume {
  var accounts = Tree.new(capacity)
  root = Dir { id: accounts.add(tree.volume), stamp: 1 }

  // The first is for the tree's `volume`, which no handle refers to.
  var directories = SideTable<Id, Directory>.new()
  directories.push(Directory { stamp: removed, name: "" })
  directories.push(Directory { stamp: root.stamp, name: "" })
  Volume { capacity, block_size, root, tree: accounts, directories, last_stamp: root.stamp }
}

// Makes an empty directory, which has no budget of its own.
pub fn Volume.make_dir(edit self, parent: Dir, name: Str) -> Dir fails Refusal {
  parent_id = @id_of(parent)
  @check_new_name(parent_id, name)

  id = @tree.add(parent_id)
  directory = Directory { stamp: @next_stamp(), name }
  if Int(id) == @directories.items.size {
    @directories.push(directory)
  } else {
    @directories[id] = directory
  }

  @directories[parent_id].entries[name] = :dir(id)
  @dir_for(id)
}

// Removes a file's name, and the file along with its last one. Or removes an empty directory, along
// with its budget.
pub fn Volume.remove(edit self, parent: Dir, name: Str) fails Refusal {
  parent_id = @id_of(parent)
  match @target(parent_id, name) {
    :file(id) => @drop_name(id, parent_id)
    :dir(id) => {
      if not @directories[id].entries.is_empty() { fail Refusal.not_empty }
      @tree.remove(id)
      @directories[id] = Directory { stamp: removed, name: "" }
    }
  }

  @directories[parent_id].entries.swap_remove(name)
}

// Finds what a name in a directory refers to, or a path from there such as "web/index.html".
pub fn Volume.lookup(self, from: Dir, path: Str) -> Entry fails Refusal {
  var found = Target.dir(@id_of(from))
  for name in path.split('/') {
    if name.is_empty() { continue }
    :dir(parent) = found else fail Refusal.not_a_directory
    found = @target(parent, name)
  }

  match found {
    :dir(id) => :dir(@dir_for(id))
    :file(id) => :file(@file_for(id))
  }
}

// Finds a directory by its path from the root, such as "/acme/web".
pub fn Volume.open_dir(self, path: Str) -> Dir fails Refusal {
  :dir(dir) = @lookup(@root, path) else fail Refusal.not_a_directory
  dir
}

// Finds a file by its path from the root, such as "/acme/web/index.html".
pub fn Volume.open_file(self, path: Str) -> File fails Refusal {
  :file(file) = @lookup(@root, path) else fail Refusal.not_a_file
  file
}

// The names in a directory, in the order of their bytes.
pub fn Volume.list(self, dir: Dir) -> List<Text> fails Refusal {
  @directories[@id_of(dir)].entries.keys().sorted()
}

// Where a directory is now, such as "/acme/web".
pub fn Volume.path_of(self, dir: Dir) -> Text fails Refusal {
  var id = @id_of(dir), names = List<Str>()
  while id != @root.id {
    names.push(@directories[id].name)
    id = @tree.parent(id)
  }

  names.reverse()
  "/{names.join("/")}"
}

fn Volume.target(self, parent: Id, name: Str) -> Target {
  @directories[parent].entries.get(name) else fail Refusal.not_found
}

fn Volume.id_of(self, dir: Dir) -> Id {
  if @directories.get(dir.id)?.stamp != dir.stamp { fail Refusal.stale_handle }
  dir.id
}

fn Volume.dir_for(self, id: Id) -> Dir { Dir { id, stamp: @directories[id].stamp } }

fn Volume.next_stamp(edit self) -> Int {
  @last_stamp += 1
  @last_stamp
}

fn Volume.check_new_name(self, parent: Id, name: Str) {
  if not is_name(name) { fail Refusal.bad_name }
  if @directories[parent].entries.has(name) { fail Refusal.already_exists }
}

// In a path, any of these would be read as something other than one name.
fn is_name(name: Str) -> Bool { not (name is "" | "." | ".." or name.has('/')) }

// Why a call was refused.
pub type Refusal =
  // The files alone would be over a ceiling, or over the volume's capacity.
  | over_ceiling(Shortfall)
  // The files would fit, but not along with all the room that's guaranteed.
  | breaks_guarantee(Shortfall)
  // A file would have names in two budgets.
  | link_across_budgets
  | guarantee_over_ceiling
  | into_itself
  | not_found
  | already_exists
  | not_a_directory
  | not_a_file
  | not_empty
  | bad_name
  | file_too_large
  | read_too_large
  | stale_handle

// `at` is the innermost directory whose ceiling is in the way, or none for the volume's capacity.
// `blocks` is how much higher that would have to be. One that's further out may be in the way too.
pub data Shortfall { at: Dir?, blocks: Int }

fn Volume.refuse_if(self, verdict: Blocked?) {
  blocked = verdict else return
  at = if blocked.at == tree.volume { none } else { some(@dir_for(blocked.at)) }
  shortfall = Shortfall { at, blocks: blocked.excess.blocks }
  if blocked.excess.is_promised { fail Refusal.breaks_guarantee(shortfall) }
  fail Refusal.over_ceiling(shortfall)
}

// `Budget { ceiling: 100, guarantee: 40 }`, in blocks. Either can be left out.
pub type Budget = account.Budget

// Gives a directory a budget, or replaces the one that it has. What the directory already holds and
// has promised must fit under the ceiling, and the guarantee must fit in room that's really free.
// No file may have a name inside it and another outside.
pub fn Volume.set_budget(edit self, dir: Dir, budget: Budget) fails Refusal {
  id = @id_of(dir)
  if budget.ceiling is some(ceiling) and budget.guarantee > ceiling {
    fail Refusal.guarantee_over_ceiling
  }

  if @ties.is_crossed(id) { fail Refusal.link_across_budgets }
  @refuse_if(@tree.check_budget(id, budget))
  @tree.set_budget(id, budget)
}

// Takes away a directory's own budget, if it has one. The budgets inside it stay.
pub fn Volume.clear_budget(edit self, dir: Dir) fails Refusal {
  @tree.set_budget(@id_of(dir), none)
}

// A directory's own budget.
pub fn Volume.budget(self, dir: Dir) -> Budget? fails Refusal { @tree.account(@id_of(dir)).budget }

// The most blocks that can be written directly in a directory now, given every ceiling above it and
// everyone else's guarantees. Room that's guaranteed to a directory inside it doesn't count.
pub fn Volume.available(self, dir: Dir) -> Int fails Refusal { @tree.available(@id_of(dir)) }

// The blocks that the files in a directory and below it take. A file with names in several of one
// budget's directories counts in just one of them.
pub fn Volume.used(self, dir: Dir) -> Int fails Refusal { @tree.account(@id_of(dir)).used }

// The blocks that are held, and not yet written, for the guarantees on a directory and below it.
pub fn Volume.reserved(self, dir: Dir) -> Int fails Refusal {
  footprint = @tree.account(@id_of(dir)).footprint()
  footprint.committed - footprint.used
}

type FileId = index of Volume.files

type FileRecord { stamp: Int, places: Places, contents: Contents = Contents.new() }

// Makes an empty file, which takes no blocks.
pub fn Volume.create_file(edit self, parent: Dir, name: Str) -> File fails Refusal {
  home = @id_of(parent)
  @check_new_name(home, name)

  record = FileRecord { stamp: @next_stamp(), places: Places.new(home) }
  id = @vacant_files.pop() else FileId(@files.size)
  if Int(id) == @files.size { @files.push(record) } else { @files[id] = record }
  @directories[home].entries[name] = :file(id)
  @file_for(id)
}

// Gives a file another name, which is a hard link. It costs nothing, and has to have the same
// nearest budget as the file's other names.
pub fn Volume.link(edit self, file: File, parent: Dir, name: Str) fails Refusal {
  id = @file_id_of(file)
  dir = @id_of(parent)
  @check_new_name(dir, name)
  if @tree.budget_of(dir) != @tree.budget_of(@files[id].places.home) {
    fail Refusal.link_across_budgets
  }

  @files[id].places.add(dir, edit @ties, @tree)
  @directories[dir].entries[name] = :file(id)
}

// A file's size in bytes.
pub fn Volume.size_of(self, file: File) -> Size fails Refusal {
  @files[@file_id_of(file)].contents.size
}

// Sets a file's size in bytes. The file is charged for every block up to that size, and new bytes
// read as zeros.
pub fn Volume.resize(edit self, file: File, size: Size) fails Refusal {
  id = @file_id_of(file)
  home = @files[id].places.home
  change = Change.of_files(size.ceil_div(@block_size) - @blocks_of(id))
  @refuse_if(@tree.check(home, change))
  @tree.charge(home, change)
  @files[id].contents.resize(size)
}

// Writes all of the bytes at an offset, or none of them. The file grows if they reach past its end.
// Overwriting needs no room, so it's never refused for the lack of it.
pub fn Volume.write(edit self, file: File, offset: Size, bytes: [u8]) fails Refusal {
  id = @file_id_of(file)
  if bytes.is_empty() { return }
  end = Size.of(offset + bytes.size) else fail Refusal.file_too_large
  if end > @files[id].contents.size { @resize(file, end) }
  @files[id].contents.write(offset, bytes)
}

// Writes all of the bytes at the end of a file, or none of them.
pub fn Volume.append(edit self, file: File, bytes: [u8]) fails Refusal {
  @write(file, @size_of(file), bytes)
}

// Returns up to `count` bytes from an offset, and fewer if the file ends first.
pub fn Volume.read(self, file: File, offset: Size, count: Size) -> List<u8> fails Refusal {
  end = min(offset + count, @size_of(file))
  if end - offset > 1 << 30 { fail Refusal.read_too_large }
  @files[@file_id_of(file)].contents.read(offset, count)
}

// Accounts for one of a file's names leaving a directory. The caller removes the entry.
fn Volume.drop_name(edit self, id: FileId, dir: Id) {
  blocks = Change.of_files(@blocks_of(id))
  old_home = @files[id].places.home
  if @files[id].places.has_several_names() {
    @files[id].places.remove(dir, edit @ties, @tree)
    @tree.transfer(old_home, @files[id].places.home, blocks)
  } else {
    @tree.charge(old_home, blocks.negated())
    @files[id] = FileRecord { stamp: removed, places: Places.new(tree.volume) }
    @vacant_files.push(id)
  }
}

fn Volume.blocks_of(self, id: FileId) -> Int { @files[id].contents.size.ceil_div(@block_size) }

fn Volume.file_id_of(self, file: File) -> FileId {
  if @files.get(Int(file.id))?.stamp != file.stamp { fail Refusal.stale_handle }
  file.id
}

fn Volume.file_for(self, id: FileId) -> File { File { id, stamp: @files[id].stamp } }

// What a move does when its new name is taken. Only a file can replace, or be replaced.
pub type IfTaken = refuse | replace

// Moves or renames a file or a directory. A directory takes its own budget and those inside it
// along. If the result would break any ceiling or guarantee, or leave a file with names in two
// budgets, nothing moves.
pub fn Volume.move(
  edit self,
  from: Dir,
  name: Str,
  to: Dir,
  new_name: Str,
  if_taken: IfTaken = :refuse,
) fails Refusal {
  @check_move(from, name, to, new_name, if_taken)
  moved = @target(from.id, name)
  if from == to and name == new_name { return }

  // What's replaced goes first, since the move may need its room.
  if @directories[to.id].entries.get(new_name) is some(:file(id)) { @drop_name(id, to.id) }
  match moved {
    :file(id) => {
      old_home = @files[id].places.home
      @files[id].places.move(from.id, to.id, edit @ties, @tree)
      @tree.transfer(old_home, @files[id].places.home, Change.of_files(@blocks_of(id)))
    }
    :dir(id) => {
      if from != to { @ties.move(edit @tree, id, to.id) }
      @directories[id].name = new_name
    }
  }

  @directories[from.id].entries.swap_remove(name)
  @directories[to.id].entries[new_name] = moved
}

// Fails just as `move` would, and moves nothing.
pub fn Volume.check_move(
  self,
  from: Dir,
  name: Str,
  to: Dir,
  new_name: Str,
  if_taken: IfTaken = :refuse,
) fails Refusal {
  source = @id_of(from)
  destination = @id_of(to)
  moved = @target(source, name)
  if source == destination and name == new_name { return }
  freed = @room_freed(moved, destination, new_name, if_taken)
  if moved is :dir(id) and @tree.is_inside(destination, id) { fail Refusal.into_itself }

  // Within one budget, no budget's totals grow and no hard link is split.
  if @tree.budget_of(source) == @tree.budget_of(destination) { return }
  if @is_linked_outside(moved) { fail Refusal.link_across_budgets }

  footprint = match moved {
    :file(id) => Change.of_files(@blocks_of(id))
    :dir(id) => @tree.account(id).footprint()
  }

  arriving = footprint.plus(Change.of_files(-freed))
  @refuse_if(@tree.check_transfer(source, footprint, destination, arriving))
}

// Fails unless the move may have this name. Returns the blocks that it frees by taking it.
fn Volume.room_freed(self, moved: Target, dir: Id, name: Str, if_taken: IfTaken) -> Int {
  if if_taken == :replace
      and moved is :file(_)
      and @directories[dir].entries.get(name) is some(:file(id)) {
    return if @files[id].places.has_several_names() { 0 } else { @blocks_of(id) }
  }

  @check_new_name(dir, name)
  0
}

// Whether moving this would leave behind another name for a file that moves.
fn Volume.is_linked_outside(self, moved: Target) -> Bool {
  match moved {
    :file(id) => @files[id].places.has_several_names()
    :dir(id) => @ties.is_crossed(id)
  }
}
