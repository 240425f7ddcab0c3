part of tenantfs

// What a move does when its new name is taken. Only a file can replace, or be replaced.
pub type IfTaken = refuse | replace

// Moves or renames a file or a directory. A directory takes its own budget and those inside it
// along. If the result would break any ceiling or guarantee, or leave a file with names in two
// budgets, nothing moves.
pub fn Volume.move(
  edit self,
  from: Dir,
  name: Str,
  to: Dir,
  new_name: Str,
  if_taken: IfTaken = :refuse,
) fails Refusal {
  @check_move(from, name, to, new_name, if_taken)
  moved = @target(from.id, name)
  if from == to and name == new_name { return }

  // What's replaced goes first, since the move may need its room.
  if @directories[to.id].entries.get(new_name) is some(:file(id)) { @drop_name(id, to.id) }
  match moved {
    :file(id) => {
      old_home = @files.home(id)
      @files.move_name(id, from.id, to.id, edit @ties, @tree)
      @tree.transfer(old_home, @files.home(id), Change.of_files(@blocks_of(id)))
    }
    :dir(id) => {
      if from != to { @ties.move(edit @tree, id, to.id) }
      @directories[id].name = new_name
    }
  }

  @directories[from.id].entries.swap_remove(name)
  @directories[to.id].entries[new_name] = moved
}

// Fails just as `move` would, and moves nothing.
pub fn Volume.check_move(
  self,
  from: Dir,
  name: Str,
  to: Dir,
  new_name: Str,
  if_taken: IfTaken = :refuse,
) fails Refusal {
  source = @id_of(from)
  destination = @id_of(to)
  moved = @target(source, name)
  if source == destination and name == new_name { return }
  freed = @room_freed(moved, destination, new_name, if_taken)
  if moved is :dir(id) and @tree.is_inside(destination, id) { fail Refusal.into_itself }

  // Within one budget, no budget's totals grow and no hard link is split.
  if @tree.budget_of(source) == @tree.budget_of(destination) { return }
  if @is_linked_outside(moved) { fail Refusal.link_across_budgets }

  footprint = match moved {
    :file(id) => Change.of_files(@blocks_of(id))
    :dir(id) => @tree.footprint(id)
  }

  arriving = footprint.plus(Change.of_files(-freed))
  @refuse_if(@tree.check_transfer(source, footprint, destination, arriving))
}

// Fails unless the move may have this name. Returns the blocks that it frees by taking it.
fn Volume.room_freed(self, moved: Target, dir: Id, name: Str, if_taken: IfTaken) -> Int {
  if if_taken == :replace
      and moved is :file(_)
      and @directories[dir].entries.get(name) is some(:file(id)) {
    return if @files.has_several_names(id) { 0 } else { @blocks_of(id) }
  }

  @check_new_name(dir, name)
  0
}

// Whether moving this would leave behind another name for a file that moves.
fn Volume.is_linked_outside(self, moved: Target) -> Bool {
  match moved {
    :file(id) => @files.has_several_names(id)
    :dir(id) => @ties.is_crossed(id)
  }
}
