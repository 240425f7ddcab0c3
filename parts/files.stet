part of tenantfs

// Makes an empty file, which takes no blocks.
pub fn Volume.create_file(edit self, parent: Dir, name: Str) -> File fails Refusal {
  claim identical(@tree, old @tree)
  claim if succeeds {
    @has_file(result) and @files.extent(Int(result.id)) == Extent { home: Int(parent.id), size: 0 }
  }

  key = key_for(parent, name)
  @prefetch_for_new(parent)
  home = @id_of(parent)
  @check_new_name(parent, key)

  id = @files.add(home, key.child_seed())
  proof one_file_changed((old self).files.extents(), @files.extents(), Int(id), @block_size)
  @add_file_name(id, home, key)
  @file_for(id)
}

// Gives a file another name, which is a hard link. It costs nothing, and has to have the same
// nearest budget as the file's other names.
pub fn Volume.link(edit self, file: File, parent: Dir, name: Str) fails Refusal {
  spec before = old self
  spec is_one_budget =
    before.tree.nearest(parent.id) == before.tree.layout().place(before.home_of(file)).budget

  // A link is made just when it stays in the file's budget, and it's never charged for.
  claim if succeeds { is_one_budget }
  claim if before.has_file(file)
      and before.has_dir(parent)
      and before.check_new_name(parent, key_for(parent, name)) returns _ {
    if is_one_budget { succeeds } else { fails :link_across_budgets }
  }

  claim identical(@tree, before.tree)

  id = @file_id_of(file)
  dir = @id_of(parent)
  key = key_for(parent, name)
  @check_new_name(parent, key)
  if @tree.ledger_of(dir) != @tree.ledger_of(@files.home(id)) { fail Refusal.link_across_budgets }

  @files.add_name(id, dir, edit @ties, @tree)
  alias = @files.add_alias(id)
  proof one_file_changed((old self).files.extents(), @files.extents(), Int(alias), @block_size)
  @add_file_name(alias, dir, key)
}

// A file's size in bytes.
pub fn Volume.size_of(self, file: File) -> Size fails Refusal { @files.size(@file_id_of(file)) }

// Sets a file's size in bytes. The file is charged for every block up to that size, and new bytes
// read as zeros.
pub fn Volume.resize(edit self, file: File, size: Size) fails Refusal {
  claim succeeds == (old self).may_have_size(file, size)
  claim if succeeds { @size_of(file) == size }
  claim if succeeds { @files.has_resized(old @files, file.id, size) }
  claim @keeps_guarantees(old self, (old self).home_of(file))

  @tree.prefetch_budget(file.origin)
  id = @file_id_of(file)
  if @tree.charge_if_room(@files.home(id), @growth(id, size)) is some(blocked) {
    fail @refusal_for(blocked)
  }

  @files.resize(id, size)
  proof one_file_changed((old self).files.extents(), @files.extents(), Int(id), @block_size)
}

// Writes all of the bytes at an offset, or none of them. The file grows if they reach past its end.
// Overwriting needs no room, so it's never refused for the lack of it.
pub fn Volume.write(edit self, file: File, offset: Size, bytes: [u8]) fails Refusal {
  claim succeeds == (old self).may_write(file, offset, bytes.size)
  claim if succeeds { @has_written(old self, file, offset, bytes) }
  claim @keeps_guarantees(old self, (old self).home_of(file))

  @tree.prefetch_budget(file.origin)
  id = @file_id_of(file)
  if bytes.is_empty() { return }
  end = Size.of(offset + bytes.size) else fail Refusal.file_too_large
  if end > @files.size(id)
      and @tree.charge_if_room(@files.home(id), @growth(id, end)) is some(blocked) {
    fail @refusal_for(blocked)
  }

  @files.write(id, offset, bytes)
  proof one_file_changed((old self).files.extents(), @files.extents(), Int(id), @block_size)
}

// Writes all of the bytes at the end of a file, or none of them.
pub fn Volume.append(edit self, file: File, bytes: [u8]) fails Refusal {
  claim succeeds
    == (old self).may_write(file, (old self).files.extent(Int(file.id)).size, bytes.size)
  claim if succeeds {
    @has_written(old self, file, (old self).files.extent(Int(file.id)).size, bytes)
  }

  claim @keeps_guarantees(old self, (old self).home_of(file))

  @tree.prefetch_budget(file.origin)
  @write(file, @size_of(file), bytes)
}

// The most bytes that one `read` returns, which is 2^30. Read a larger file in pieces.
pub const max_read_size = contents.max_read_size

// Returns up to `count` bytes from an offset, and fewer if the file ends first. If that would be
// more than `max_read_size`, it's refused.
pub fn Volume.read(self, file: File, offset: Size, count: Size) -> List<u8> fails Refusal {
  spec wanted = min(count, max(@files.extent(Int(file.id)).size - offset, 0))

  // No read is huge, and none is cut short, or refused for bytes that it wouldn't have returned.
  claim if succeeds { result.size <= 1 << 30 }
  claim if not @has_file(file) { fails :stale_handle }
  claim if @has_file(file) {
    if wanted <= 1 << 30 { succeeds and result.size == wanted } else { fails :read_too_large }
  }

  claim if succeeds {
    every i, byte in result { byte == @files.byte_at(file.id, offset + i) }
  }

  id = @file_id_of(file)
  if min(count, @files.size(id) - offset) > max_read_size { fail Refusal.read_too_large }
  @files.read(id, offset, count)
}

// The blocks that a file gains by having this size, which is negative if it loses some.
inline fn Volume.growth(self, id: FileId, size: Size) -> Delta {
  @blocks_for(size) - @blocks_of(id)
}

// Removes one of a file's names, and the file if that was its last.
fn Volume.drop_name(edit self, entry: FileId, dir: Id, key: Key) {
  spec before = (old self).tree.loads()
  claim @has_freed(old self, entry)
  claim @files.extents().differs_only_at((old @files).extents(), (old @files).file_behind(entry))
  claim before.layout.place(@files.extent((old @files).file_behind(entry)).home).budget
    == (old self).ledger_charged(entry)
  claim @tree.loads()
    == if (old @files).is_linked(entry) {
      before
    } else {
      before.after((old self).ledger_charged(entry), -(old self).blocks_named(entry))
    }

  claim @tree.layout() == (old self).tree.layout()
  claim @files.has_only_lost_names(old @files)
  claim @keeps_guarantees(old self, outside)
  claim @tree.keeps_budgets(old @tree, outside)
  claim @tree.keeps_ceilings(old @tree, outside)

  id = @files.named_by(entry)
  @remove_file_name(entry, dir, key)
  if entry != id { @files.remove_alias(entry) }

  blocks = @blocks_of(id)
  old_home = @files.home(id)
  if @files.has_several_names(id) {
    @files.remove_name(id, dir, edit @ties, @tree)
    @tree.rehome(old_home, @files.home(id), blocks)
  } else {
    @tree.charge(old_home, -blocks)
    @files.remove(id)
  }

  proof one_file_changed((old self).files.extents(), @files.extents(), Int(id), @block_size)
}

// Whether the file with this name takes no blocks now, unless it had other names too.
spec fn Volume.has_freed(self, before: Volume, entry: FileId) -> Bool {
  before.files.is_linked(entry) or @files.extent(before.files.file_behind(entry)).size == 0
}

// Whether the file has these bytes at this offset, and has grown just enough to hold them.
spec fn Volume.has_written(self, before: Volume, file: File, offset: Int, bytes: [u8]) -> Bool {
  end = if bytes.size == 0 { 0 } else { offset + bytes.size }
  @files.extent(Int(file.id)).size == max(before.files.extent(Int(file.id)).size, end)
    and @files.has_written(before.files, file.id, offset, bytes)
}

// The directory that a file is charged to.
spec fn Volume.home_of(self, file: File) -> Int { @files.extent(Int(file.id)).home }

// Whether both exist, and the file is charged to the directory. It's for the laws in proved.stet.
internal spec fn Volume.is_home_of(self, dir: Dir, file: File) -> Bool {
  @has_dir(dir) and @has_file(file) and @home_of(file) == Int(dir.id)
}

// Whether the file exists, and there's room in its directory for the blocks that this size adds.
spec fn Volume.may_have_size(self, file: File, size: Int) -> Bool {
  growth = blocks_in(size, @block_size) - blocks_in(@files.extent(Int(file.id)).size, @block_size)
  @has_file(file) and @tree.has_room(@files.home(file.id), growth)
}

// Only a write that makes the file longer can be refused.
spec fn Volume.may_write(self, file: File, offset: Int, count: Int) -> Bool {
  end = offset + count
  if count == 0 or end <= @files.extent(Int(file.id)).size { return @has_file(file) }
  end <= 1 << 56 and @may_have_size(file, end)
}

inline fn Volume.blocks_for(self, size: Size) -> Size {
  claim result == blocks_in(size, @block_size)

  (size + @block_size - 1) / @block_size
}

inline fn Volume.blocks_of(self, id: FileId) -> Size { @blocks_for(@files.size(id)) }

// Whether this is just the handle that the volume would give out now.
fn Volume.has_file(self, file: File) -> Bool {
  @files.is_live(file.id) and file == @file_for(file.id)
}

fn Volume.file_id_of(self, file: File) -> FileId {
  if not @has_file(file) { fail Refusal.stale_handle }
  file.id
}

fn Volume.file_for(self, id: FileId) -> File {
  File {
    id,
    generation: @files.generation(id),
    origin: @files.origin(id),
    seed: @files.seed(id),
    stamp: @root.stamp,
  }
}
