// The pages of a file that have been written to, by their numbers.

// This has nothing to do with the volume's block size, which is only for charging. On average half
// of a file's last page is wasted, and with smaller pages their list would cost more than that.
pub const page_size = 1024

pub type Page = Box<[u8; page_size]>

// The most missing pages that one write may add to the run. Their slots take two pages' memory.
const max_gap = 256

// Most files are written from one place onward, so `run` has the pages from `first` on, and any
// others are in `scattered`. The run only grows while none of those is ahead, so they never meet.
pub type Pages {
  first: Size = 0,
  run: List<Page?> = [],
  scattered: Box<Scattered>? = none,
  run_peak: Peak = Peak {},
}
  claim if @scattered is some(scattered) {
    every number, _ in scattered.pages { not @first <= number < @first + @run.size }
  }
  // A gap is only kept for the sake of a page that's after it.
  claim @run.is_empty() or @run[@run.size - 1] is not none

// `numbers` has the keys of `pages` with the highest on top, so a cut finds just the pages that go.
internal type Scattered {
  pages: Map<Int, Page> = Map(),
  numbers: Heap<Int> = Heap(),
  peak: Peak = Peak {},
}
  claim is_heap(@numbers.items(), is_higher)
  claim every number, _ in @pages { @numbers.items().has(number) }

fn is_higher(a: Int, b: Int) -> Bool { a > b }

pub fn Pages.new() -> Pages { Pages {} }

pub fn Pages.is_empty(self) -> Bool { @run.is_empty() and @scattered is none }

// Whether there are no pages from this one on.
pub fn Pages.ends_before(self, number: Size) -> Bool {
  claim if result {
    every at: Int { at < number * page_size or @byte_at(at) == 0 }
  }

  (@run.is_empty() or @first + @run.size <= number) and @are_scattered_before(number)
}

pub fn Pages.get(self, number: Size) -> [u8]? {
  if @run.get(number - @first) is some(slot) { return (try slot).value }
  (try (try @scattered).pages.get(number)).value
}

// Copies bytes into one page, which is added if it's missing.
pub fn Pages.write(edit self, number: Size, start: Size, bytes: [u8]) {
  spec offset = number * page_size + start
  claim every at: Int {
    @byte_at(at) == (bytes.get(at - offset) else (old self).byte_at(at))
  }

  if @is_empty() { @first = number }
  position = number - @first
  if @run.size <= position <= @run.size + max_gap and @are_scattered_before(@first) {
    @run.grow_to(position + 1, none)
  }

  if edit @run.get(position) is some(slot) {
    if slot is none { slot = blank_page() }
    edit page = slot else panic("it was just set")
    page.value[start..][..bytes.size].copy_from(bytes)
  } else {
    if @scattered is none { @scattered = Box.of(Scattered {}) }
    edit scattered = @scattered else panic("it was just set")
    scattered.write(number, start, bytes)
  }
}

fn Pages.are_scattered_before(self, number: Size) -> Bool {
  scattered = @scattered else return true
  highest = scattered.numbers.peek() else return true
  highest < number
}

fn Scattered.write(edit self, number: Size, start: Size, bytes: [u8]) {
  count = @pages.size
  @pages.get_or_insert_by(number, blank_page).value[start..][..bytes.size].copy_from(bytes)
  if @pages.size > count { @numbers.push(number, is_higher) }
}

fn blank_page() -> Page { Box.of([u8(0); page_size]) }

// Drops the pages from `first` on.
pub fn Pages.drop_from(edit self, first: Size) {
  claim every at: Int {
    @byte_at(at) == if at < first * page_size { (old self).byte_at(at) } else { 0 }
  }

  slots = @run.size
  @run.truncate(max(first - @first, 0))
  @run.truncate((@run.find_last_where(slot => slot is not none) else -1) + 1)
  if @run_peak.should_shrink(slots, @run.size) { @run.shrink_to_fit() }

  if edit @scattered is some(scattered) {
    scattered.drop_from(first)
    if scattered.pages.is_empty() { @scattered = none }
  }
}

fn Scattered.drop_from(edit self, first: Size) {
  claim every number: Int {
    @pages.get(number) == if number < first { (old @pages).get(number) } else { none }
  }

  count = @pages.size
  while @numbers.peek() is some(highest) and highest >= first {
    invariant every number: Int {
      number >= first or @pages.get(number) == (old @pages).get(number)
    }

    // Once a fair share has gone one by one, a single pass over all the rest is quicker.
    if @pages.size < count - count / 16 {
      @pages.retain((number, _) => number < first)
      @numbers.retain(number => number < first, is_higher)
      break
    }

    @pages.swap_remove(highest)
    @numbers.pop(is_higher)
  }

  if @peak.should_shrink(count, @pages.size) {
    @pages.shrink_to_fit()
    @numbers.shrink_to_fit()
  }
}

// The most items that a collection has had before a drop, since its spare room was last freed.
internal type Peak { most: Int = 0 }

// Notes that `had` items are down to `left`, and returns whether to free the spare room now. That
// copies what's left, so it waits until most has gone.
fn Peak.should_shrink(edit self, had: Int, left: Int) -> Bool {
  @most = max(@most, had)
  if left >= @most / 4 { return false }
  @most = 0
  true
}

// The claims above are written in these terms, which are never compiled.

// The byte at an offset from the start of page 0. A missing page is all zeros.
pub spec fn Pages.byte_at(self, at: Int) -> u8 {
  if at < 0 { return 0 }
  page = @page(at / page_size) else return 0
  page.value[at % page_size]
}

spec fn Pages.page(self, number: Int) -> Page? {
  if @run.get(number - @first) is some(slot) { return slot }
  @scattered_page(number)
}

spec fn Pages.scattered_page(self, number: Int) -> Page? { (try @scattered).pages.get(number) }
