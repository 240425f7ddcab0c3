// The bytes of one file. Only what has been written takes memory, so a volume of any capacity can
// be filled by setting its files' sizes.
import ./pages { Pages, page_size }

// What's read takes memory even where nothing was written, so a file's size is no bound on it.
pub const max_read_size = 1 << 30

// A file that has only been written this close to its start doesn't take a whole page.
const max_short_size = 512

// What isn't stored reads as zeros.
type Store = short(List<u8>) | paged(Pages)

pub type Contents { pub readonly size: Size, store: Store = :short([]) }
  // Nothing but zeros is stored past the size, so a file that grows has nothing to bring back.
  claim every at: Int { at < @size or @byte_at(at) == 0 }

// This many zeros.
pub fn Contents.new(size: Size) -> Contents { Contents { size } }

// Whether no bytes are stored, so that its size is all there is to it.
pub fn Contents.is_blank(self) -> Bool {
  claim if result {
    every at: Int { @byte_at(at) == 0 }
  }

  match @store {
    :short(stored) => stored.is_empty()
    :paged(pages) => pages.is_empty()
  }
}

// Returns up to `count` bytes, and fewer if the file ends first.
pub fn Contents.read(self, offset: Size, count: Size) -> List<u8> {
  proved require min(count, @size - offset) <= max_read_size
  claim result.size == min(count, max(@size - offset, 0))
  claim every i, byte in result { byte == @byte_at(offset + i) }

  total = min(count, max(@size - offset, 0))
  var bytes = List<u8>()
  bytes.reserve_exact(total)
  match @store {
    :short(stored) => bytes.extend(stored[min(offset, stored.size)..].first_items(total))
    :paged(pages) => each_piece(offset, total, (number, start, size) => {
      if pages.get(number) is some(page) {
        bytes.extend(page[start..][..size])
      } else {
        bytes.grow_by(size, 0)
      }
    })
  }

  bytes.grow_to(total, 0)
  bytes
}

// Overwrites bytes that are within the size.
pub fn Contents.write(edit self, offset: Size, bytes: [u8]) {
  require offset + bytes.size <= @size
  claim @size == old @size
  claim every at: Int {
    @byte_at(at) == (bytes.get(at - offset) else (old self).byte_at(at))
  }

  if edit @store is :short(stored) {
    if offset + bytes.size <= max_short_size {
      stored.grow_to(offset + bytes.size, 0)
      return stored[offset..][..bytes.size].copy_from(bytes)
    }

    var pages = Pages.new()
    if not stored.is_empty() { pages.write(0, 0, stored) }
    @store = :paged(pages)
  }

  if edit @store is :paged(pages) {
    each_piece(offset, bytes.size, (number, start, size) => {
      pages.write(number, start, bytes[number * page_size + start - offset..][..size])
    })
  }
}

pub fn Contents.resize(edit self, size: Size) {
  claim @size == size
  claim every at: Int {
    @byte_at(at) == if at < size { (old self).byte_at(at) } else { 0 }
  }

  if size < @size { forget(edit @store, size) }
  @size = size
}

const zeros = [u8(0); page_size]

// Forgets the bytes from this offset on, and frees their memory.
fn forget(edit store: Store, from: Size) {
  claim every at: Int {
    store.byte_at(at) == if at < from { (old store).byte_at(at) } else { 0 }
  }

  match edit store {
    :short(stored) => if from < stored.size { store = short_store(stored[..from]) }
    :paged(pages) => {
      cut_pages(edit pages, from)

      // If what's left would fit in a short store, a whole page isn't kept for it.
      if short_bytes(pages, from) is some(bytes) { store = short_store(bytes) }
    }
  }
}

// Drops the pages past `from`, and blanks the rest of the one that it's in. That page stays only if
// it's left with more than zeros.
inline fn cut_pages(edit pages: Pages, from: Size) {
  claim every at: Int {
    pages.byte_at(at) == if at < from { (old pages).byte_at(at) } else { 0 }
  }

  (number, start) = (from / page_size, from % page_size)
  if pages.get(number) is some(page) and page[..start] != zeros[..start] {
    pages.drop_from(number + 1)
    pages.write(number, start, zeros[start..])
  } else {
    pages.drop_from(number)
  }
}

// The start of a file of this size, if it has only zeros past what a short store can hold.
inline fn short_bytes(pages: Pages, size: Size) -> [u8]? {
  if not pages.ends_before(1) { return none }
  page = pages.get(0) else zeros[..]
  if page[max_short_size..] != zeros[max_short_size..] { return none }
  page[..min(size, max_short_size)]
}

// Keeps these bytes with no room to spare, and without the zeros at their end.
fn short_store(bytes: [u8]) -> Store {
  claim every at: Int { result.byte_at(at) == (bytes.get(at) else 0) }

  last = bytes.find_last_where(byte => byte != 0) else return :short([])
  :short(copy bytes[..last + 1])
}

// Visits the part of a range that's in each page, with the page's number, and the part's start in
// that page and its size.
inline fn each_piece(offset: Size, count: Size, visit: fn(Size, Size, Size)) {
  var at = offset
  while at < offset + count {
    size = min(page_size - at % page_size, offset + count - at)
    visit(at / page_size, at % page_size, size)
    at += size
  }
}

// The claims above are written in these terms, which are never compiled.

pub spec fn Contents.byte_at(self, at: Int) -> u8 { @store.byte_at(at) }

spec fn Store.byte_at(self, at: Int) -> u8 {
  match self {
    :short(stored) => stored.get(at) else 0
    :paged(pages) => pages.byte_at(at)
  }
}
