// A simulated volume whose directories can carry budgets. A budget caps a subtree, guarantees it
// room, or both, and budgets nest to any depth.
//
// Budgets and totals are counted in blocks. A call that fails with a Refusal has changed nothing.

pub module

part parts/refusal, parts/budgets, parts/files, parts/moves

import ./core/account { Change }
import ./core/generation { Generation }
import ./core/inodes { FileId, Inodes }
import ./core/ties { Ties }
import ./core/tree { Blocked, Id, Tree }

// Refers to a directory wherever it's moved, until it's removed. Use it only with the volume that
// it came from, or a later copy of that volume.
pub type Dir { id: Id, generation: Generation }

// Refers to a file in the same way, under whichever names it has, until the last is removed.
pub type File { id: FileId, generation: Generation }

Dir is Equal
File is Equal

// What a name refers to.
pub type Entry = dir(Dir) | file(File)

type Target = dir(Id) | file(FileId)

type Directory { name: Text, entries: Map<Text, Target> = Map() }

// In bytes. With a block size of 1, every budget is in bytes.
pub type BlockSize = Size where it >= 1

pub type Volume {
  pub readonly capacity: Size,
  pub readonly block_size: BlockSize,
  pub readonly root: Dir,
  tree: Tree,
  ties: Ties = Ties.new(),
  directories: SideTable<Id, Directory>,
  files: Inodes = Inodes.new(),
}
  // A call that's refused changes nothing at all.
  claim every pub method {
    if fails { identical(self, old self) }
  }

// Makes an empty volume of `capacity` blocks.
pub fn Volume.new(capacity: Size, block_size: BlockSize = 4096) -> Volume {
  accounts = Tree.new(capacity)
  root = Dir { id: tree.root, generation: accounts.generation(tree.root) }
  directories = SideTable<Id, Directory>.with_size(1, Directory { name: "" })
  Volume { capacity, block_size, root, tree: accounts, directories }
}

// Makes an empty directory, which has no budget of its own.
pub fn Volume.make_dir(edit self, parent: Dir, name: Str) -> Dir fails Refusal {
  parent_id = @id_of(parent)
  @check_new_name(parent_id, name)

  id = @tree.add(parent_id)
  directory = Directory { name }
  if Int(id) == @directories.items.size {
    @directories.push(directory)
  } else {
    @directories[id] = directory
  }

  @directories[parent_id].entries[name] = :dir(id)
  @dir_for(id)
}

// Removes a file's name, and the file along with its last one. Or removes an empty directory, along
// with its budget.
pub fn Volume.remove(edit self, parent: Dir, name: Str) fails Refusal {
  parent_id = @id_of(parent)
  match @target(parent_id, name) {
    :file(id) => @drop_name(id, parent_id)
    :dir(id) => {
      if not @directories[id].entries.is_empty() { fail Refusal.not_empty }
      @tree.remove(id)
      @directories[id] = Directory { name: "" }
    }
  }

  @directories[parent_id].entries.swap_remove(name)
}

// Finds what a name in a directory refers to, or a path from there such as "web/index.html".
pub fn Volume.lookup(self, from: Dir, path: Str) -> Entry fails Refusal {
  var found = Target.dir(@id_of(from))
  for name in path.split('/') {
    if name.is_empty() { continue }
    :dir(parent) = found else fail Refusal.not_a_directory
    found = @target(parent, name)
  }

  match found {
    :dir(id) => :dir(@dir_for(id))
    :file(id) => :file(@file_for(id))
  }
}

// Finds a directory by its path from the root, such as "/acme/web".
pub fn Volume.open_dir(self, path: Str) -> Dir fails Refusal {
  :dir(dir) = @lookup(@root, path) else fail Refusal.not_a_directory
  dir
}

// Finds a file by its path from the root, such as "/acme/web/index.html".
pub fn Volume.open_file(self, path: Str) -> File fails Refusal {
  :file(file) = @lookup(@root, path) else fail Refusal.not_a_file
  file
}

// The names in a directory, in the order of their bytes.
pub fn Volume.list(self, dir: Dir) -> List<Text> fails Refusal {
  @directories[@id_of(dir)].entries.keys().sorted()
}

// Where a directory is now, such as "/acme/web".
pub fn Volume.path_of(self, dir: Dir) -> Text fails Refusal {
  var id = @id_of(dir), names = List<Str>()
  while id != @root.id {
    names.push(@directories[id].name)
    id = @tree.parent(id)
  }

  names.reverse()
  "/{names.join("/")}"
}

fn Volume.target(self, parent: Id, name: Str) -> Target {
  @directories[parent].entries.get(name) else fail Refusal.not_found
}

fn Volume.id_of(self, dir: Dir) -> Id {
  if not @tree.has(dir.id, dir.generation) { fail Refusal.stale_handle }
  dir.id
}

fn Volume.dir_for(self, id: Id) -> Dir { Dir { id, generation: @tree.generation(id) } }

fn Volume.check_new_name(self, parent: Id, name: Str) {
  if not is_name(name) { fail Refusal.bad_name }
  if @directories[parent].entries.has(name) { fail Refusal.already_exists }
}

// In a path, any of these would be read as something other than one name.
fn is_name(name: Str) -> Bool { not (name is "" | "." | ".." or name.has('/')) }
