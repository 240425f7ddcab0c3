// What the files take in each directory, for the claims about totals. Nothing here is compiled.

// A file's size in bytes, and the directory that it's charged to. An id that's no file has size 0.
pub spec data Extent { home: Int = 0, size: Int = 0 }

pub spec data Extents { all: List<Extent> }

pub spec fn Extents.of(self, file: Int) -> Extent { @all.get(file) else Extent {} }

pub spec fn blocks_in(size: Int, block_size: Int) -> Int {
  opaque

  claim result >= 0 and (size > 0 or result == 0)

  if size <= 0 or block_size <= 0 { 0 } else { size.ceil_div(block_size) }
}

pub spec fn Extent.blocks_at(self, dir: Int, block_size: Int) -> Int {
  if @home == dir { blocks_in(@size, block_size) } else { 0 }
}

// The blocks of all the files that are charged to a directory.
pub spec fn Extents.blocks_at(self, dir: Int, block_size: Int) -> Int {
  opaque
  @all.sum(file => file.blocks_at(dir, block_size))
}

// Whether this file, which may be new, is the only one that has changed.
pub spec fn Extents.differs_only_at(self, before: Extents, file: Int) -> Bool {
  if file == before.all.size {
    @all == before.all + [@of(file)]
  } else {
    0 <= file < before.all.size and @all == before.all.with_item_at(file, @of(file))
  }
}

pub proof fn one_file_changed(before: Extents, after: Extents, file: Int, block_size: Int) {
  require after.differs_only_at(before, file)
  claim every dir: Int {
    after.blocks_at(dir, block_size) - after.of(file).blocks_at(dir, block_size)
      == before.blocks_at(dir, block_size) - before.of(file).blocks_at(dir, block_size)
  }
}
