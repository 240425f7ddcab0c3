part of tenantfs

// Who is over their ceiling after a downgrade, and by how much.

// A directory that's over its ceiling, and by how many blocks.
pub data Overage { dir: Dir, blocks: Int }

// By how many blocks a directory's total, which is its files and the unused guarantees inside it,
// is over its own ceiling. That's 0 if it's within its ceiling, or has none.
pub fn Volume.overage(self, dir: Dir) -> Int fails Refusal {
  spec total = @tree.totals().of(Int(dir.id)).committed
  claim succeeds == @has_dir(dir)
  claim if succeeds { result == @tree.over_by(Int(dir.id)) }
  claim if succeeds {
    result == max(total - (@tree.budget(dir.id)?.ceiling else total), 0)
  }

  @tree.overage(@id_of(dir))
}

// The directories at or below this one that are over their ceilings. The furthest over comes first,
// and ties are in the byte order of their paths. It visits only the volume's directories that are
// over, and those above them.
pub fn Volume.overages(self, dir: Dir) -> List<Overage> fails Refusal {
  claim succeeds == @has_dir(dir)

  // It has just the directories there that are over now, once each, with the furthest over first.
  claim if succeeds {
    every id: Id {
      (any found in result { found.dir.id == id })
        == (@tree.over_by(Int(id)) > 0 and @tree.layout().is_inside(Int(id), Int(dir.id)))
    }
  }

  claim if succeeds {
    every found in result {
      @has_dir(found.dir) and found.blocks == @tree.over_by(Int(found.dir.id))
    }
  }

  claim if succeeds {
    every i, found in result {
      every j in 0..i {
        result[j].dir.id != found.dir.id and result[j].blocks >= found.blocks
      }
    }
  }

  over = @tree.over_inside(@id_of(dir))
  ranks = @path_ranks(over)
  over
    .map(id => Overage { dir: @dir_for(id), blocks: @tree.overage(id) })
    .sorted_by(found => (-found.blocks, ranks[found.dir.id]))
}

// Numbers these directories in the byte order of their paths. It visits each directory on the way
// to them once, and builds no paths, since nested ones would take the square of their depth.
fn Volume.path_ranks(self, dirs: [Id]) -> Map<Id, Int> {
  var children = Map<Id, List<Id>>(), seen = Set.of([@root.id])
  for dir in dirs {
    var at = dir
    while seen.add(at) {
      children.get_or_insert(@tree.parent(at), []).push(at)
      at = @tree.parent(at)
    }
  }

  // "a" stands for a directory and "a/" for all that's below it, since "a-b" comes between them.
  var ranks = Map<Id, Int>(), waiting: List<(Text, Id)> = [("/", @root.id), ("", @root.id)]
  while waiting.pop() is some((stem, dir)) {
    if not stem.ends_with("/") {
      ranks[dir] = ranks.size
    } else if children.get(dir) is some(inside) {
      start = waiting.size
      for child in inside {
        name = @dir_names.name(u32(child))
        waiting.push((name + "/", child))
        waiting.push((name, child))
      }

      waiting[start..].sort_with((one, other) => one.0 > other.0)
    }
  }

  ranks
}
