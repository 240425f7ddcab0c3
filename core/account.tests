fn plan(ceiling: Size, guarantee: Size) -> Account { Account { limit: ceiling, guarantee } }

test "a guarantee absorbs writes until it's used up" {
  var account = plan(100, 10)
  expect account.apply(Change.of_files(7)) == Change { used: 7, committed: 0 }
  expect account.unused_guarantee() == 3
  expect account.apply(Change.of_files(7)) == Change { used: 7, committed: 4 }
  expect account.unused_guarantee() == 0
}

test "deleting gives back only what was beyond the guarantee" {
  var account = plan(100, 10)
  _ = account.apply(Change.of_files(14))
  expect account.apply(Change.of_files(-14)) == Change { used: -14, committed: -4 }
  expect account.footprint() == Change { used: 0, committed: 10 }
}

test "a directory without a budget passes a change up as it is" (used: u16, promised: u16) {
  var account = Account.new()
  change = Change { used, committed: Int(used) + promised }
  expect account.excess(change) is none and account.apply(change) == change
}

test "an excess says whether the files or the promises are in the way" {
  var account = plan(100, 0)
  _ = account.apply(Change { used: 20, committed: 90 })
  expect account.excess(Change.of_files(10)) is none
  expect account.excess(Change.of_files(11)) == Excess { blocks: 1, is_promised: true }
  expect account.excess(Change.of_files(80)) == Excess { blocks: 70, is_promised: true }
  expect account.excess(Change.of_files(81)) == Excess { blocks: 71, is_promised: false }
  expect account.excess_under(Budget { ceiling: 90 }) is none
  expect account.excess_under(Budget { ceiling: 89 }) == Excess { blocks: 1, is_promised: true }
}

test "a new guarantee costs the parent only what isn't written yet" {
  var account = Account.new()
  _ = account.apply(Change.of_files(6))
  expect account.set_budget(unlimited, 10) == Change { committed: 4 }
  expect account.set_budget(unlimited, 0) == Change { committed: -4 }
}

test "an account that's over its ceiling refuses just what would put it further over" {
  var account = Account.new(Change { used: 20, committed: 90 })
  _ = account.set_budget(30, 0)
  expect account.overage() == 60 and account.room() == 0
  expect account.excess(Change.of_files(-1)) is none
  expect account.excess(Change { used: 70, committed: 0 }) is none
  expect account.excess(Change.of_files(1)) == Excess { blocks: 61, is_promised: true }
  expect account.excess(Change.of_files(11)) == Excess { blocks: 71, is_promised: false }
}
