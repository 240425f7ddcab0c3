// Pages near the start, and on both sides of the longest gap.
type Number = Int where 0 <= it < 16
type Step = write(Number) | drop_from(Number)

fn spread(number: Number) -> Size { number / 4 * (max_gap + 1) + number % 4 }

test "pages are found wherever they're kept" (steps: List<Step>) {
  var pages = Pages.new(), plain = Map<Int, u8>()
  for turn, step in steps {
    match step {
      :write(number) => {
        pages.write(spread(number), 5, [u8.wrap(turn)])
        plain[spread(number)] = u8.wrap(turn)
      }
      :drop_from(number) => {
        pages.drop_from(spread(number))
        plain.retain((kept, _) => kept < spread(number))
      }
    }

    expect pages.is_empty() == plain.is_empty()
    for number in 0..16 {
      expect pages.get(spread(number)).map(page => page[5]) == plain.get(spread(number))
    }
  }
}

test "the run grows on after a page is written before it, but not toward one that's ahead" {
  var pages = Pages.new()
  for number in [4, 0, 5, 6, 1000, 7] { pages.write(number, 0, "x") }
  expect pages.run.size == 3 and pages.scattered?.pages.size == 3
}

test "any number of scattered pages can go at once" {
  (count, first_cut, stride) = (64, each(0..=64), 1000)
  var pages = Pages.new()
  for step in 0..count { pages.write(step * 27 % count * stride, 0, "x") }
  for kept in [first_cut, first_cut / 2] {
    pages.drop_from(kept * stride)
    expect pages.ends_before(kept * stride)
    for step in 0..count { expect (pages.get(step * stride) is none) == (step >= kept) }
  }
}
