// Tells apart the things that have had one id in turn, so that a handle never finds whatever has
// taken the place of what it referred to.

// It's odd while the id is in use. Only those go into handles, so a vacant id matches none.
pub type Generation = distinct u32

pub const unused = Generation(0)

pub fn Generation.is_in_use(self) -> Bool { u32(self) % 2 == 1 }

// Puts a vacant id to use.
pub fn Generation.begin(edit self) { self += 1 }

// Vacates an id. Returns false if it has run out of generations, and must never be used again.
pub fn Generation.end(edit self) -> Bool {
  has_more = u32(self) < u32.max_value()
  self = if has_more { self + 1 } else { unused }
  has_more
}

test "an id is retired before a generation could repeat" {
  var generation = Generation(u32.max_value() - 2)
  expect generation.end()
  generation.begin()
  expect not generation.end() and generation == unused
}
