part of tenantfs

// What a move does when its new name is taken. Only a file can replace, or be replaced.
pub type IfTaken = refuse | replace

// A move that has passed its checks, and the name of the file that it replaces.
data Plan { moved: Target, replaced: FileId? }

// Moves or renames a file or a directory. A directory takes its own budget and those inside it
// along. If the result would break any ceiling or guarantee, or leave a file with names in two
// budgets, nothing moves.
pub fn Volume.move(
  edit self,
  from: Dir,
  name: Str,
  to: Dir,
  new_name: Str,
  if_taken: IfTaken = :refuse,
) fails Refusal {
  claim @keeps_guarantees(old self, Int(to.id))

  (old_key, new_key) = (key_for(from, name), key_for(to, new_name))
  plan = @plan_move(from, old_key, to, new_key, if_taken) else return

  // What's replaced goes first, since the move may need its room.
  if plan.replaced is some(entry) { @drop_name(entry, to.id, new_key) }
  match plan.moved {
    :file(entry) => {
      @move_file(@files.named_by(entry), from.id, to.id)
      @remove_file_name(entry, from.id, old_key)
      @add_file_name(entry, to.id, new_key)
    }
    :dir(id) => {
      if from != to { @ties.move(edit @tree, id, to.id) }
      @dir_names.remove(u32(id), old_key)
      @add_dir_name(id, to.id, new_key)
      @note_departure(id, old_key)
    }
  }
}

// Moves one of a file's names, and charges its blocks to wherever its home is then.
fn Volume.move_file(edit self, id: FileId, from: Id, to: Id) {
  claim @keeps_guarantees(old self, Int(to))

  (old_home, blocks, is_linked) = (@files.home(id), @blocks_of(id), @files.has_several_names(id))
  @files.move_name(id, from, to, edit @ties, @tree)
  if is_linked {
    @tree.rehome(old_home, @files.home(id), blocks)
  } else {
    @tree.transfer(old_home, to, Change.of_files(blocks))
  }

  proof one_file_changed((old self).files.extents(), @files.extents(), Int(id), @block_size)
}

// Fails just as `move` would, and moves nothing.
pub fn Volume.check_move(
  self,
  from: Dir,
  name: Str,
  to: Dir,
  new_name: Str,
  if_taken: IfTaken = :refuse,
) fails Refusal {
  _ = @plan_move(from, key_for(from, name), to, key_for(to, new_name), if_taken)
}

// Returns none if there's nothing to do, and fails if the move is refused.
fn Volume.plan_move(
  self,
  from: Dir,
  old_key: Key,
  to: Dir,
  new_key: Key,
  if_taken: IfTaken,
) -> Plan? {
  @prefetch(old_key)
  @prefetch_for_new(to)
  @tree.prefetch_budget(from.id)
  @tree.prefetch_budget(to.id)
  source = @id_of(from)
  destination = @id_of(to)
  moved = @target(old_key)
  if source == destination and old_key.name == new_key.name { return none }

  replaced = if if_taken == :replace and moved is :file(_) { @find_file(new_key) } else { none }
  if replaced is none { @check_new_name(to, new_key) }
  if moved is :dir(id) and @tree.is_inside(destination, id) { fail Refusal.into_itself }

  // Within one budget, no budget's totals grow and no hard link is split.
  if @tree.budget_of(source) != @tree.budget_of(destination) {
    if @is_linked_outside(moved) { fail Refusal.link_across_budgets }
    footprint = match moved {
      :file(entry) => Change.of_files(@blocks_of(@files.named_by(entry)))
      :dir(id) => @tree.footprint(id)
    }

    arriving = footprint.plus(Change.of_files(-@room_freed(replaced)))
    @refuse_if(@tree.check_transfer(source, footprint, destination, arriving))
  }

  Plan { moved, replaced }
}

// The blocks that a move frees by taking a file's name.
fn Volume.room_freed(self, replaced: FileId?) -> Int {
  id = @files.named_by(replaced else return 0)
  if @files.has_several_names(id) { 0 } else { @blocks_of(id) }
}

// Whether moving this would leave behind another name for a file that moves.
fn Volume.is_linked_outside(self, moved: Target) -> Bool {
  match moved {
    :file(entry) => @files.has_several_names(@files.named_by(entry))
    :dir(id) => @ties.is_crossed(id)
  }
}
