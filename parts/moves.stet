part of tenantfs

// Moves or renames a file or a directory. A directory takes its own budget and those inside it
// along. If the result would break any ceiling or guarantee, nothing moves.
pub fn Volume.move(edit self, from: Dir, name: Str, to: Dir, new_name: Str) fails Refusal {
  @check_move(from, name, to, new_name)

  moved = @target(from.id, name)
  match moved {
    :file(id) => {
      @tree.transfer(from.id, to.id, Change.of_files(@blocks_of(id)))
      @files[id].home = to.id
    }
    :dir(id) => {
      @tree.move(id, to.id)
      @directories[id].name = new_name
    }
  }

  @directories[from.id].entries.swap_remove(name)
  @directories[to.id].entries[new_name] = moved
}

// Fails just as `move` would, and moves nothing.
pub fn Volume.check_move(self, from: Dir, name: Str, to: Dir, new_name: Str) fails Refusal {
  source = @id_of(from)
  destination = @id_of(to)
  moved = @target(source, name)
  if source == destination and name == new_name { return }
  @check_new_name(destination, new_name)
  if moved is :dir(id) and @tree.is_inside(destination, id) { fail Refusal.into_itself }

  footprint = match moved {
    :file(id) => Change.of_files(@blocks_of(id))
    :dir(id) => @tree.account(id).footprint()
  }

  @refuse_if(@tree.check_transfer(source, footprint, destination, footprint))
}
