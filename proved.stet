// Laws about several of the public calls. This file is only here for its proofs, and the package's
// users can't import it.
import ./tenantfs { Dir, File, Refusal, Volume }

// What a folder is told is exact: a new file there can have any size that takes at most that many
// blocks, and none that takes more.
pub fn available_is_exact(edit volume: Volume, dir: Dir, name: Str, size: Size) -> Bool
    fails Refusal {
  claim if succeeds { result }

  is_within = size.ceil_div(volume.block_size) <= volume.available(dir)
  file = volume.create_file(dir, name)
  volume.resize(file, size) catch _ { return not is_within }
  is_within
}

// Any file can grow by as much as its home is told, whether by a resize or by a write, and can
// always shrink. `available` claims to offer the unused guarantee, so that much is never refused.
pub fn available_can_be_written(volume: Volume, home: Dir, file: File, offset: Size, bytes: [u8])
    fails Refusal {
  proved require volume.is_home_of(home, file)
  claim succeeds

  end = Size.of(offset + bytes.size) else return
  growth = end.ceil_div(volume.block_size) - volume.size_of(file).ceil_div(volume.block_size)
  if growth > volume.available(home) { return }

  var resized = copy volume, written = copy volume
  resized.resize(file, end)
  written.write(file, offset, bytes)
}
