// The bytes of one file. Only what has been written takes memory, so a volume of any capacity can
// be filled by setting its files' sizes.

// This has nothing to do with the volume's block size, which is only for charging.
const page_size = 4096

// A page may be missing or short, and the rest of it reads as zeros. None reaches past `size`.
pub type Contents { pub readonly size: Size = 0, pages: Map<Int, List<u8>> = Map() }

// The part of a range that's in one page: `size` bytes from `start` in the page, and from `done` in
// the range.
data Piece { page: Int, start: Int, done: Int, size: Int }

// This many zeros.
pub fn Contents.new(size: Size) -> Contents { Contents { size } }

// Whether no bytes are stored, so that its size is all there is to it.
pub fn Contents.is_blank(self) -> Bool { @pages.is_empty() }

// Returns up to `count` bytes, and fewer if the file ends first.
pub fn Contents.read(self, offset: Size, count: Size) -> List<u8> {
  var bytes = List.filled(min(count, max(@size - offset, 0)), u8(0))
  each_piece(offset, bytes.size, piece => {
    page = @pages.get(piece.page) else return
    stored = min(piece.size, page.size - piece.start)
    if stored > 0 {
      bytes[piece.done..][..stored].copy_from(page[piece.start..][..stored])
    }
  })

  bytes
}

// Overwrites bytes that are within the size.
pub fn Contents.write(edit self, offset: Size, bytes: [u8]) {
  require offset + bytes.size <= @size

  each_piece(offset, bytes.size, piece => {
    edit page = @pages.get_or_insert(piece.page, [])
    page.grow_to(piece.start + piece.size, 0)
    page[piece.start..][..piece.size].copy_from(bytes[piece.done..][..piece.size])
  })
}

pub fn Contents.resize(edit self, size: Size) {
  claim @size == size

  if size < @size and not @pages.is_empty() { @forget_from(size) }
  @size = size
}

fn Contents.forget_from(edit self, size: Size) {
  if edit @pages.get(size / page_size) is some(page) { page.truncate(size % page_size) }

  // A huge file may have few pages, and a full one may lose few, so go through whichever is less.
  first = size.ceil_div(page_size)
  end = @size.ceil_div(page_size)
  if end - first < @pages.size {
    for number in first..end { @pages.swap_remove(number) }
  } else {
    @pages.retain((number, _) => number < first)
  }
}

fn each_piece(offset: Size, count: Size, visit: fn(Piece)) {
  var done = 0
  while done < count {
    start = (offset + done) % page_size
    size = min(page_size - start, count - done)
    visit(Piece { page: (offset + done) / page_size, start, done, size })
    done += size
  }
}
