// Pages near the start, and on both sides of the longest gap.
type Number = Int where 0 <= it < 16
type Step = write(Number) | drop_from(Number)

fn spread(number: Number) -> Size { number / 4 * (max_gap + 1) + number % 4 }

test "pages are found wherever they're kept" (steps: List<Step>) {
  var pages = Pages.new(), plain = Map<Int, u8>()
  for turn, step in steps {
    match step {
      :write(number) => {
        pages.write(spread(number), 5, [u8.wrap(turn)])
        plain[spread(number)] = u8.wrap(turn)
      }
      :drop_from(number) => {
        pages.drop_from(spread(number))
        plain.retain((kept, _) => kept < spread(number))
      }
    }

    expect pages.is_empty() == plain.is_empty()
    for number in 0..16 {
      expect pages.get(spread(number)).map(page => page[5]) == plain.get(spread(number))
    }
  }
}

test "the run grows on after a page is written before it, but not toward one that's ahead" {
  var pages = Pages.new()
  for number in [4, 0, 5, 6, 1000, 7] { pages.write(number, 0, "x") }
  expect pages.run.size == 3 and pages.scattered?.pages.size == 3
}
