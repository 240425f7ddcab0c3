import random

data Thing { number: u32 }

Thing is Slot {
  fn id(self) -> u32 { @number }
}

// Adds and removes some of these names at random, in two directories, beside a plain Map.
fn churn(seed: Int, pool: [Text]) -> Names<Thing> {
  var rng = random.new(seed)
  var names = Names.new(Thing { number: 0 })
  var plain = Map<(u32, Text), u32>()
  for id in 0..pool.size * 6 {
    (parent, name) = (u32(rng.below(2)), pool[rng.below(pool.size)])
    key = Key.new(parent, parent, name)
    expect names.find(key)?.number == plain.get((parent, name))
    if plain.swap_remove((parent, name)) is some(former) {
      expect names.name(former) == name
      names.remove(former, key)
    } else {
      names.add(Thing { number: u32(id) }, key, [Scope { seed: 0 }, Scope { seed: 1 }])
      plain[(parent, name)] = u32(id)
    }
  }

  for (parent, name), id in plain {
    expect names.find(Key.new(parent, parent, name))?.number == id
  }

  names
}

test "names are found as a Map finds them" (seed: u32) {
  _ = churn(seed, List.filled_by(100, number => "{"é".repeat(number % 14)}{number}"))
}

test "names that all want one bucket are still told apart" {
  pool = List
    .filled_by(9000, number => "{"x".repeat(number % 30)}{number}")
    .filter(name => Key.new(0, 0, name).hash % 64 == 0)
  expect not churn(each(0..5), pool).crowded_out.is_empty()
}

test "a directory's filter never denies a name that it has" (added: List<Text>, seed: Seed) {
  var scope = Scope { seed }
  for name in added { scope.mark(Key.new(0, seed, name)) }
  expect added.all(name => scope.may_have(Key.new(0, seed, name)))
}

test "two long names with the same hash are told apart" {
  var names = Names.new(Thing { number: 0 })
  one = Key.new(0, 0, "a name that is too long to pack")
  other = Key { ..one, name: "another that is just as long" }
  names.add(Thing { number: 0 }, one, [Scope { seed: 0 }])
  expect names.find(other) is none
  names.add(Thing { number: 1 }, other, [Scope { seed: 0 }])
  expect names.find(one)?.number == 0 and names.find(other)?.number == 1
}
