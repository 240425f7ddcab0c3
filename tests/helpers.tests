import tenantfs { Budget, Dir, File, Refusal, Volume }

// A volume whose blocks are single bytes, so that sizes and budgets can be compared at a glance.
pub fn volume_of(capacity: Size) -> Volume { Volume.new(capacity, block_size: 1) }

pub fn add_budget(edit volume: Volume, parent: Dir, name: Str, budget: Budget) -> Dir {
  dir = volume.make_dir(parent, name)
  volume.set_budget(dir, budget)
  dir
}

pub fn add_file(edit volume: Volume, parent: Dir, name: Str, size: Size) -> File {
  file = volume.create_file(parent, name)
  volume.resize(file, size)
  file
}

// The list of who is over, with each folder as its path.
pub fn who_is_over(volume: Volume, dir: Dir) -> List<(Text, Int)> {
  volume.overages(dir).map(found => (volume.path_of(found.dir), found.blocks))
}

// Why a call was refused, or none if it was accepted.
pub fn refusal_of(call: fn() fails Refusal) -> Refusal? {
  call() catch refusal { return refusal }
  none
}
