// A place within a few bytes of the edge or the middle of a page.
data Spot { edge: Edge, nudge: Nudge }
type Edge = Int where 0 <= it <= 6
type Nudge = Int where -2 <= it <= 2
type Step = write(Spot, Spot) | resize(Spot) | read(Spot, Spot)

fn Spot.offset(self) -> Size { max(@edge * page_size / 2 + @nudge, 0) }

test "it behaves like one plain list of bytes" (steps: List<Step>) {
  var contents = Contents.new(0), plain = List<u8>()
  for turn, step in steps {
    match step {
      :write(at, length) => {
        bytes = List.filled_by(length.offset(), i => u8(1 + (turn + i) % 251))
        plain.grow_to(at.offset() + bytes.size, 0)
        plain[at.offset()..][..bytes.size].copy_from(bytes)
        contents.resize(plain.size)
        contents.write(at.offset(), bytes)
      }
      :resize(to) => {
        plain.truncate(to.offset())
        plain.grow_to(to.offset(), 0)
        contents.resize(to.offset())
      }
      :read(at, count) => {
        expected = plain[min(at.offset(), plain.size)..].first_items(count.offset())
        expect contents.read(at.offset(), count.offset()) == expected
      }
    }

    expect contents.read(0, 1 << 56) == plain
  }
}

fn Contents.page_count(self) -> Int {
  :paged(pages) = @store else return 0
  pages.run.size + (pages.scattered?.pages.size else 0)
}

test "a huge file keeps only the pages that were written" {
  var contents = Contents.new(0)
  contents.resize(1 << 56)
  contents.write(0, "a")
  contents.write((1 << 56) - 1, "z")
  expect contents.page_count() == 2 and contents.read((1 << 56) - 2, 9) == [0, 'z']
  contents.resize(1)
  expect contents.page_count() == 0 and contents.read(0, 9) == ['a']
}
