// The pages of a file that have been written to, by their numbers.

// This has nothing to do with the volume's block size, which is only for charging. On average half
// of a file's last page is wasted, and with smaller pages their list would cost more than that.
pub const page_size = 1024

pub type Page = Box<[u8; page_size]>

// The most missing pages that one write may add to the run. Their slots take two pages' memory.
const max_gap = 256

// Most files are written from one place onward, so `run` has the pages from `first` on, and any
// others are in `scattered`. The run only grows while none of those is ahead, so they never meet.
pub type Pages {
  first: Size = 0,
  run: List<Page?> = [],
  scattered: Box<Scattered>? = none,
  // The most slots that there were before a drop, since their spare room was last freed.
  most_slots: Int = 0,
}
  claim if @scattered is some(scattered) {
    every number, _ in scattered.pages { not @first <= number < @first + @run.size }
  }

// `numbers` has the keys of `pages` with the highest on top, so a cut finds just the pages that go.
internal type Scattered { pages: Map<Int, Page> = Map(), numbers: Heap<Int> = Heap() }
  claim is_heap(@numbers.items(), is_higher)
  claim every number, _ in @pages { @numbers.items().has(number) }

fn is_higher(a: Int, b: Int) -> Bool { a > b }

pub fn Pages.new() -> Pages { Pages {} }

pub fn Pages.is_empty(self) -> Bool { @run.is_empty() and @scattered is none }

pub fn Pages.get(self, number: Size) -> [u8]? {
  if @run.get(number - @first) is some(slot) { return (try slot).value }
  (try (try @scattered).pages.get(number)).value
}

// Copies bytes into one page, which is added if it's missing.
pub fn Pages.write(edit self, number: Size, start: Size, bytes: [u8]) {
  spec offset = number * page_size + start
  claim every at: Int {
    @byte_at(at) == (bytes.get(at - offset) else (old self).byte_at(at))
  }

  if @is_empty() { @first = number }
  position = number - @first
  if @run.size <= position <= @run.size + max_gap and @is_clear_ahead() {
    @run.grow_to(position + 1, none)
  }

  if edit @run.get(position) is some(slot) {
    if slot is none { slot = blank_page() }
    edit page = slot else panic("it was just set")
    page.value[start..][..bytes.size].copy_from(bytes)
  } else {
    if @scattered is none { @scattered = Box.of(Scattered {}) }
    edit scattered = @scattered else panic("it was just set")
    scattered.write(number, start, bytes)
  }
}

// Whether any scattered pages are all before the run, as a header that was written late is.
fn Pages.is_clear_ahead(self) -> Bool {
  scattered = @scattered else return true
  highest = scattered.numbers.peek() else return true
  highest < @first
}

fn Scattered.write(edit self, number: Size, start: Size, bytes: [u8]) {
  count = @pages.size
  @pages.get_or_insert_by(number, blank_page).value[start..][..bytes.size].copy_from(bytes)
  if @pages.size > count { @numbers.push(number, is_higher) }
}

fn blank_page() -> Page { Box.of([u8(0); page_size]) }

// Drops the pages from `first` on.
pub fn Pages.drop_from(edit self, first: Size) {
  claim every at: Int {
    @byte_at(at) == if at < first * page_size { (old self).byte_at(at) } else { 0 }
  }

  @most_slots = max(@most_slots, @slot_count())
  @run.truncate(max(first - @first, 0))
  if edit @scattered is some(scattered) {
    scattered.drop_from(first)
    if scattered.pages.is_empty() { @scattered = none }
  }

  // This copies the slots that are left, so it waits until most have gone.
  if @slot_count() < @most_slots / 4 {
    @run.shrink_to_fit()
    if edit @scattered is some(scattered) {
      scattered.pages.shrink_to_fit()
      scattered.numbers.shrink_to_fit()
    }

    @most_slots = 0
  }
}

fn Pages.slot_count(self) -> Int { @run.size + (@scattered?.pages.size else 0) }

fn Scattered.drop_from(edit self, first: Size) {
  claim every number: Int {
    @pages.get(number) == if number < first { (old @pages).get(number) } else { none }
  }

  while @numbers.peek() is some(highest) and highest >= first {
    @pages.swap_remove(highest)
    @numbers.pop(is_higher)
  }
}

// The claims above are written in these terms, which are never compiled.

// The byte at an offset from the start of page 0. A missing page is all zeros.
pub spec fn Pages.byte_at(self, at: Int) -> u8 {
  if at < 0 { return 0 }
  page = @page(at / page_size) else return 0
  page.value[at % page_size]
}

spec fn Pages.page(self, number: Int) -> Page? {
  if @run.get(number - @first) is some(slot) { return slot }
  @scattered_page(number)
}

spec fn Pages.scattered_page(self, number: Int) -> Page? { (try @scattered).pages.get(number) }
