// Laws about several calls, in nothing but the public ones. This file is only here for its proofs,
// and the package's users can't import it.
import ./tenantfs { Dir, Refusal, Volume }

// What a folder is told is exact: a new file there can have any size that takes at most that many
// blocks, and none that takes more.
pub fn available_is_exact(edit volume: Volume, dir: Dir, name: Str, size: Size) -> Bool
    fails Refusal {
  claim if succeeds { result }

  is_within = size.ceil_div(volume.block_size) <= volume.available(dir)
  file = volume.create_file(dir, name)
  volume.resize(file, size) catch _ { return not is_within }
  is_within
}
