part of tenantfs

// What a move does when its new name is taken. Only a file can replace, or be replaced.
pub type IfTaken = refuse | replace

// What a move's name refers to, and the name of the file that it replaces.
data Plan { moved: Item, replaced: FileId? }

// Moves or renames a file or a directory. A directory takes its own budget and those inside it
// along. If the result would break a guarantee, leave a directory over its ceiling by more than
// before, or leave a file with names in two budgets, nothing moves.
pub fn Volume.move(
  edit self,
  from: Dir,
  name: Str,
  to: Dir,
  new_name: Str,
  if_taken: IfTaken = :refuse,
) fails Refusal {
  spec before = old self
  claim @keeps_guarantees(before, Int(to.id))

  // It's refused just when `check_move` says so, and otherwise what's moved is at the destination.
  claim succeeds == (before.check_move(from, name, to, new_name, if_taken) succeeds)
  claim if succeeds
      and before.find_move(
        from,
        key_for(from, name),
        to,
        key_for(to, new_name),
        if_taken,
      ) returns some(plan) {
    @has_arrived(before, plan.moved, to.id)
  }

  (old_key, new_key) = (key_for(from, name), key_for(to, new_name))
  plan = @find_move(from, old_key, to, new_key, if_taken) else return
  @check_budgets(from.id, to.id, plan)
  @carry_out(plan, from.id, old_key, to.id, new_key)
}

// Makes a move that has passed its checks.
inline fn Volume.carry_out(edit self, plan: Plan, from: Id, old_key: Key, to: Id, new_key: Key) {
  proved require @tree.is_live(from) and @tree.is_live(to) and @may_move(from, to, plan)
  proved require plan.moved is :file(_) or plan.replaced is none
  claim @keeps_guarantees(old self, Int(to))
  claim @has_arrived(old self, plan.moved, to)
  claim @tree.keeps_budgets(old @tree, outside)
  claim @tree.keeps_ceilings(old @tree, outside)

  if not @is_charged_as_judged(plan, from, to) {
    panic("what's named in a budget is charged to it")
  }

  match plan.moved {
    :file(entry) => {
      @move_over(entry, from, to, plan.replaced, new_key)
      @remove_file_name(entry, from, old_key)
      @add_file_name(entry, to, new_key)
    }
    :dir(id) => {
      if @tree.parent(id) != to {
        @ties.prepare_for_move(@tree, id, to)
        @tree.move(id, to)
      }

      @dir_names.remove(u32(id), old_key)
      @add_dir_name(id, to, new_key)
      @note_departure(id, old_key)
    }
  }
}

// Whether the budgets of a move's two names, which it's judged by, are the ones that it will
// charge.
inline fn Volume.is_charged_as_judged(self, plan: Plan, from: Id, to: Id) -> Bool {
  @ledger_of(plan.moved) == @tree.ledger_of(from)
    and (plan.replaced is not some(entry) or @ledger_of(:file(entry)) == @tree.ledger_of(to))
}

// The ledger of the nearest budget that's charged for a file, or for all of a directory.
inline fn Volume.ledger_of(self, item: Item) -> LedgerId {
  match item {
    :file(entry) => @tree.ledger_of(@files.home(@files.named_by(entry)))
    :dir(id) => @tree.ledger_of(@tree.parent(id))
  }
}

// Drops the name that a file's move replaces, if there is one, and then moves the file.
inline fn Volume.move_over(
  edit self,
  entry: FileId,
  from: Id,
  to: Id,
  replaced: FileId?,
  key: Key,
) {
  spec before = old self
  spec loads = before.tree.loads()
  spec source = before.tree.nearest(from)
  spec target = before.tree.nearest(to)
  proved require @tree.is_live(from) and @tree.is_live(to)
  proved require @may_move(from, to, Plan { moved: :file(entry), replaced })
  proved require @ledger_charged(entry) == source
  proved require replaced is not some(other) or @ledger_charged(other) == target
  claim @keeps_guarantees(before, Int(to))
  claim @has_arrived(before, :file(entry), to)
  claim @tree.keeps_budgets(before.tree, outside)
  claim @tree.keeps_ceilings(before.tree, outside)

  proof {
    nearest_is_above(loads.layout, Int(from))
    nearest_is_above(loads.layout, Int(to))
  }

  // What's replaced goes first, since the move may need its room.
  if replaced is some(other) {
    proof replacing_fits(loads, source, @blocks_named(entry), target, @blocks_named(other))
    @drop_name(other, to, key)
  }

  prove @tree.loads().is_no_worse(loads)
  spec file = before.files.file_behind(entry)
  prove if @files.is_live(@files.named_by(entry)) {
    @files.file_behind(entry) == file and @ledger_charged(entry) == source
  }

  prove if @files.is_live(@files.named_by(entry)) and source != target {
    @blocks_named(entry) == before.blocks_named(entry) and not @files.is_linked(entry)
  }

  @move_file(@files.named_by(entry), from, to)
  prove @tree.loads().is_no_worse(loads)
  proof no_worse_keeps_ceilings(before.tree, @tree)
}

// Moves one of a file's names, and charges its blocks to wherever its home is then.
fn Volume.move_file(edit self, id: FileId, from: Id, to: Id) {
  spec before = (old @tree).loads()
  spec extent = (old @files).extent(Int(id))
  spec source = before.layout.place(extent.home).budget
  spec target = (old @tree).nearest(to)
  spec taken = blocks_in(extent.size, old @block_size)
  claim @tree.loads()
    == if (old @files).has_several_names(id) or source == target {
      before
    } else {
      before.after(source, -taken).after(target, taken)
    }

  claim @keeps_guarantees(old self, Int(to))
  claim (old @files).is_live(id)
    and ((old @files).has_several_names(id) or @files.extent(Int(id)).home == Int(to))
  claim @tree.keeps_budgets(old @tree, outside)

  (old_home, blocks, is_linked) = (@files.home(id), @blocks_of(id), @files.has_several_names(id))
  @files.move_name(id, from, to, edit @ties, @tree)
  if is_linked {
    @tree.rehome(old_home, @files.home(id), blocks)
  } else {
    @tree.transfer(old_home, to, Change.of_files(blocks))
  }

  proof one_file_changed((old self).files.extents(), @files.extents(), Int(id), @block_size)
}

// Fails just as `move` would, and moves nothing.
pub fn Volume.check_move(
  self,
  from: Dir,
  name: Str,
  to: Dir,
  new_name: Str,
  if_taken: IfTaken = :refuse,
) fails Refusal {
  claim if @find_move(
    from,
    key_for(from, name),
    to,
    key_for(to, new_name),
    if_taken,
  ) returns found {
    succeeds == (found is not some(plan) or @may_move(from.id, to.id, plan))
  } else {
    fails
  }

  plan = @find_move(from, key_for(from, name), to, key_for(to, new_name), if_taken) else return
  @check_budgets(from.id, to.id, plan)
}

// Returns none if there's nothing to do, and fails if the move makes no sense, whatever the budgets
// are.
inline fn Volume.find_move(
  self,
  from: Dir,
  old_key: Key,
  to: Dir,
  new_key: Key,
  if_taken: IfTaken,
) -> Plan? {
  // Whatever exists can be given a free name, or a file another's, anywhere but inside itself.
  claim if @has_dir(from) and @has_dir(to) and @item_named(old_key) returns moved {
    if @check_new_name(to, new_key) returns _ and not @is_into_itself(moved, to.id) { succeeds }
  }

  claim if @has_dir(from) and @has_dir(to) and @item_named(old_key) returns :file(_) {
    if if_taken == :replace and @find_file(new_key) returns some(_) { succeeds }
  }

  claim if succeeds { @has_dir(from) and @has_dir(to) }
  claim if succeeds {
    (result is none) == (from.id == to.id and old_key.name == new_key.name)
  }

  claim if succeeds and result is some(plan) {
    plan.moved == @item_named(old_key) and not @is_into_itself(plan.moved, to.id)
  }

  // Either the new name is free, or the caller asked to replace the file that has it.
  claim if succeeds and result is some(plan) {
    if plan.replaced is none {
      @check_new_name(to, new_key) succeeds
    } else {
      if_taken == :replace and plan.moved is :file(_) and plan.replaced == @find_file(new_key)
    }
  }

  @prefetch(old_key)
  @prefetch_for_new(to)
  @tree.prefetch_budget(from.id)
  @tree.prefetch_budget(to.id)
  (from_id, to_id) = (@id_of(from), @id_of(to))
  moved = @item_named(old_key)
  if from_id == to_id and old_key.name == new_key.name { return none }

  replaced = if if_taken == :replace and moved is :file(_) { @find_file(new_key) } else { none }
  if replaced is none { @check_new_name(to, new_key) }
  if moved is :dir(id) and @tree.is_inside(to_id, id) { fail Refusal.into_itself }
  Plan { moved, replaced }
}

// Fails if the move would break a ceiling or a guarantee, or split a file between budgets.
fn Volume.check_budgets(self, from: Id, to: Id, plan: Plan) fails Refusal {
  claim succeeds == @may_move(from, to, plan)

  // Within one budget, no budget's totals grow and no hard link is split.
  if @tree.ledger_of(from) == @tree.ledger_of(to) { return }
  if @is_linked_outside(plan.moved) { fail Refusal.link_across_budgets }
  footprint = match plan.moved {
    :file(entry) => Change.of_files(@blocks_of(@files.named_by(entry)))
    :dir(id) => @tree.footprint(id)
  }

  arriving = footprint.plus(Change.of_files(-@room_freed(plan.replaced)))
  @refuse_if(@tree.check_transfer(from, footprint, to, arriving))
}

// The blocks that a move frees by taking a file's name.
fn Volume.room_freed(self, replaced: FileId?) -> Int {
  id = @files.named_by(replaced else return 0)
  if @files.has_several_names(id) { 0 } else { @blocks_of(id) }
}

// Whether moving this would leave behind another name for a file that moves.
fn Volume.is_linked_outside(self, moved: Item) -> Bool {
  match moved {
    :file(entry) => @files.has_several_names(@files.named_by(entry))
    :dir(id) => @ties.is_crossed(id)
  }
}

// The claims above are written in these terms, which are never compiled.

spec fn Volume.is_into_itself(self, moved: Item, to: Id) -> Bool {
  moved is :dir(id) and @tree.layout().is_inside(Int(to), Int(id))
}

// A move to another budget is allowed if it leaves no hard link behind, every guarantee can still
// be kept afterward, and no budget is over its ceiling by more than before.
spec fn Volume.may_move(self, from: Id, to: Id, plan: Plan) -> Bool {
  if @tree.nearest(from) == @tree.nearest(to) { return true }
  (leaving, is_linked) = match plan.moved {
    :file(entry) => (@blocks_named(entry), @files.is_linked(entry))
    :dir(id) => (@tree.totals().of(Int(id)).footprint().committed, @ties.is_crossed(id))
  }

  freed = if plan.replaced is some(entry) and not @files.is_linked(entry) {
    @blocks_named(entry)
  } else {
    0
  }

  not is_linked and @tree.has_room_after(from, leaving, to, leaving - freed)
}

spec fn Volume.ledger_charged(self, entry: FileId) -> Int {
  @tree.layout().place(@files.extent(@files.file_behind(entry)).home).budget
}

spec fn Volume.blocks_named(self, entry: FileId) -> Int {
  blocks_in(@files.extent(@files.file_behind(entry)).size, @block_size)
}

// A file that has several names may stay charged to another of them.
spec fn Volume.has_arrived(self, before: Volume, moved: Item, to: Id) -> Bool {
  match moved {
    :file(entry) => before.files.is_linked(entry)
      or @files.extent(before.files.file_behind(entry)).home == Int(to)
    :dir(id) => @tree.layout().place(Int(id)).parent == Int(to)
  }
}
