// A simulated volume whose directories can carry budgets. A budget caps a subtree, guarantees it
// room, or both, and budgets nest to any depth.
//
// Budgets and totals are counted in blocks. A call that fails with a Refusal has changed nothing.

pub module

part parts/refusal, parts/entries, parts/seeds, parts/paths
part parts/budgets, parts/overages, parts/files, parts/moves

import ./core/account { Change, Delta }
import ./core/contents
import ./core/extents { Extent, blocks_in, one_file_changed }
import ./core/generation { Generation }
import ./core/inodes { FileId, Inodes }
import ./core/label
import ./core/layout { nearest_is_above }
import ./core/loads { replacing_fits }
import ./core/names { Key, Names, Scope, Seed, Slot }
import ./core/siblings { Siblings }
import ./core/ties { Ties }
import ./core/totals { Amount, outside }
import ./core/tree { Blocked, Id, IfOver, LedgerId, Tree, no_worse_keeps_ceilings }

// Tells a volume's handles from any other's. A copy of the volume has the same one.
pub type Stamp = u32

// Refers to a directory wherever it's moved, until it's removed. It works with the volume that it
// came from, and with later copies of that volume. `seed` is a hash of the name and the directory
// that it was made under, which tells it from whatever an earlier copy has since given the same id.
pub type Dir { id: Id, generation: Generation, seed: Seed, stamp: Stamp }

// Refers to a file in the same way, under whichever names it has, until the last is removed.
pub type File { id: FileId, generation: Generation, origin: Id, seed: Seed, stamp: Stamp }

Dir is Equal
File is Equal

// What a name refers to.
pub type Entry = dir(Dir) | file(File)

// In bytes. With a block size of 1, every budget is in bytes.
pub type BlockSize = Size where it >= 1

pub type Volume {
  pub readonly capacity: Size,
  pub readonly block_size: BlockSize,
  pub readonly root: Dir,
  tree: Tree,
  ties: Ties = Ties.new(),
  files: Inodes = Inodes.new(),
  dir_names: Names<DirSlot> = Names.new(DirSlot { dir: tree.root, seed: 0 }),
  file_names: Names<FileSlot> = Names.new(FileSlot { entry: FileId(0) }),
  scopes: SideTable<Id, Scope>,
  // The seeds of the directories that have left the names that they were made under.
  departed: Set<Seed> = Set(),
  files_in: Siblings,
}
  // Each directory's totals are its own files' blocks plus its children's footprints. So each block
  // is charged once, to its file's home and the directories above that.
  claim every dir: Int {
    dir < 0
      or @tree.totals().direct(dir) == Amount.of_files(@files.extents().blocks_at(dir, @block_size))
  }
  claim @tree.is_all_in_root() and @tree.capacity == @capacity
  // A call that's refused changes nothing at all.
  claim every pub method {
    if fails { identical(self, old self) }
  }
  // No call shrinks an unused guarantee, except these, which each claim whose they may draw on.
  claim every pub method except [
    resize,
    write,
    append,
    move,
    set_budget,
    downgrade,
    hand_over,
    clear_budget,
    remove,
  ] { @keeps_guarantees(old self, outside) }
  // Nothing but its own downgrade puts a directory over its ceiling, or further over.
  claim every pub method except [downgrade] { @tree.keeps_ceilings(old @tree, outside) }
  // A ceiling or a guarantee stays as it was set. These each claim whose they change.
  claim every pub method except [set_budget, downgrade, hand_over, clear_budget, remove] {
    @tree.keeps_budgets(old @tree, outside)
  }

// An importer that stamps its own volumes needn't grant Random.
claim never uses Random except [Volume.new]

// Makes an empty volume of `capacity` blocks, with a random stamp.
pub fn Volume.new(capacity: Size, block_size: BlockSize = 4096) -> Volume uses Random {
  Volume.stamped(Stamp(Random.below(1 << 32)), capacity, block_size)
}

// The same, without using Random. Give each volume a different stamp.
pub fn Volume.stamped(stamp: Stamp, capacity: Size, block_size: BlockSize = 4096) -> Volume {
  accounts = Tree.new(capacity)
  root = Dir { id: tree.root, generation: accounts.generation(tree.root), seed: 0, stamp }
  var files_in = Siblings.new()
  files_in.add_parent(u32(root.id))
  Volume {
    capacity,
    block_size,
    root,
    tree: accounts,
    scopes: SideTable.with_size(1, Scope { seed: root.seed }),
    files_in,
  }
}

// Makes an empty directory, which has no budget of its own.
pub fn Volume.make_dir(edit self, parent: Dir, name: Str) -> Dir fails Refusal {
  key = key_for(parent, name)
  parent_id = @id_of(parent)
  @check_new_name(parent, key)

  id = @tree.add(parent_id)
  @files_in.add_parent(u32(id))
  @give_seed(id, key)
  @add_dir_name(id, parent_id, key)
  @dir_for(id)
}

// Removes a file's name, and the file along with its last one. Or removes an empty directory, along
// with its budget.
pub fn Volume.remove(edit self, parent: Dir, name: Str) fails Refusal {
  // The only budget that's lost is that of a directory that's removed.
  claim if (old self).item_named(key_for(parent, name)) returns found {
    @keeps_guarantees(old self, found.as_dir()) and @tree.keeps_budgets(old @tree, found.as_dir())
  }

  // A file's blocks go with its last name.
  claim if succeeds and (old self).item_named(key_for(parent, name)) returns :file(entry) {
    @has_freed(old self, entry)
  }

  key = key_for(parent, name)
  @file_names.prefetch(key)
  @tree.prefetch_budget(parent.id)
  parent_id = @id_of(parent)
  match @item_named(key) {
    :file(entry) => @drop_name(entry, parent_id, key)
    :dir(id) => {
      if @tree.has_children(id) or @files_in.first(u32(id)) is not none { fail Refusal.not_empty }
      @tree.remove(id)
      @dir_names.remove(u32(id), key)
      @release_seed(id)
    }
  }
}

// The names in a directory, in the order of their bytes.
pub fn Volume.list(self, dir: Dir) -> List<Text> fails Refusal {
  id = @id_of(dir)
  var found = List<Text>()
  @tree.each_child(id, child => found.push(@dir_names.name(u32(child))))
  @files_in.each(u32(id), entry => found.push(@file_names.name(entry)))
  found.sorted()
}

// Whether this is just the handle that the volume would give out now.
fn Volume.has_dir(self, dir: Dir) -> Bool { @tree.is_live(dir.id) and dir == @dir_for(dir.id) }

fn Volume.id_of(self, dir: Dir) -> Id {
  if not @has_dir(dir) { fail Refusal.stale_handle }
  dir.id
}

fn Volume.dir_for(self, id: Id) -> Dir {
  Dir { id, generation: @tree.generation(id), seed: @scopes[id].seed, stamp: @root.stamp }
}

// Whether no unused guarantee has shrunk, except on `actor` and the directories above it.
spec fn Volume.keeps_guarantees(self, before: Volume, actor: Int) -> Bool {
  @tree.keeps_guarantees(before.tree, actor)
}
