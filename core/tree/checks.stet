part of tree

// Whether a change fits. These read only the budgets that enclose it.

// The most blocks that could be written in this directory now.
pub fn Tree.available(self, dir: Id) -> Int {
  spec unused = @unused_guarantee(@nearest_top(dir))
  require @is_live(dir)
  claim result >= unused
  claim every blocks: Int { @has_room(dir, blocks) == (blocks <= result) }

  // Of a write, each budget sees only what the unused guarantees inside it haven't absorbed.
  var at = @ledger_of(dir), absorbed = 0, most = Int.max_value()
  spec first = at
  spec loads = @loads()
  proof nearest_is_above(@layout(), Int(dir))
  prove every blocks: Int {
    if blocks <= 0 { @has_room(dir, blocks) }
  }

  loop {
    invariant most >= unused and absorbed >= 0 and (absorbed >= unused or at == first)
    invariant every blocks: Int {
      blocks < 0
        or @has_room(dir, blocks)
          == (blocks <= most and loads.fits(Int(at), max(blocks - absorbed, 0)))
    }

    proof outer_is_open(@layout(), Int(at))
    account = at.account
    most = min(most, absorbed + account.room())
    prove every blocks: Int {
      blocks < 0
        or @has_room(dir, blocks)
          == (blocks <= most
            and (at == volume
              or loads.fits(
                Int(@ledgers[at].enclosing),
                max(blocks - absorbed - account.unused_guarantee(), 0),
              )))
    } by {
      fits_by_steps(loads, Int(at), max(blocks - absorbed, 0))
    }

    if at == volume { return most }
    absorbed += account.unused_guarantee()
    at = at.enclosing
  }
}

// Returns none if a change in this budget would break no ceiling and no guarantee.
fn Tree.check_from(self, first: LedgerId, change: Change) -> Blocked? {
  proved require @layout().is_open(Int(first))
  claim (result is none) == @loads().fits(Int(first), change.committed)

  var at = first, rest = change
  while rest.committed > 0 {
    invariant @loads().fits(Int(at), rest.committed) == @loads().fits(Int(first), change.committed)

    proof {
      outer_is_open(@layout(), Int(at))
      fits_by_steps(@loads(), Int(at), rest.committed)
    }

    if at.account.excess(rest) is some(excess) { return @blocked(at, excess) }
    if at == volume { break }
    rest = at.account.passed_up(rest)
    at = at.enclosing
  }

  none
}

fn Tree.blocked(self, ledger: LedgerId, excess: Excess) -> Blocked {
  Blocked { at: if ledger == volume { none } else { some(ledger.top) }, excess }
}

// Returns none if taking `leaving` out of one directory and adding `arriving` to another would
// break nothing. A budget that encloses both sees only the net change, so a move within a full
// budget fits.
pub fn Tree.check_transfer(self, from: Id, leaving: Change, to: Id, arriving: Change) -> Blocked? {
  require @is_live(from), @is_live(to), leaving.committed >= 0
  claim (result is none) == @has_room_after(from, leaving.committed, to, arriving.committed)

  spec loads = @loads()
  spec layout = @layout()
  spec lighter = loads.after(@nearest(from), -leaving.committed)
  proof {
    nearest_is_above(layout, Int(from))
    nearest_is_above(layout, Int(to))
    prove lighter.is_no_worse(loads)
  }

  var source = @ledger_of(from), source_depth = @budget_depth(source), loss = leaving.negated()
  var target = @ledger_of(to), target_depth = @budget_depth(target), gain = arriving
  while source != target {
    invariant layout.is_open(Int(source)) and source_depth == depth(layout, Int(source))
    invariant layout.is_open(Int(target)) and target_depth == depth(layout, Int(target))
    invariant lighter.fits_since(loads, Int(target), gain.committed)
      == lighter.fits_since(loads, @nearest(to), arriving.committed)
    invariant every budget in 0..@ledgers.size {
      if budget == Int(target) or depth(layout, budget) < target_depth {
        lighter.of(budget) == loads.load_after(Int(source), loss.committed, budget)
      }
    }

    proof {
      outer_is_open(layout, Int(source))
      outer_is_open(layout, Int(target))
    }

    if source_depth >= target_depth {
      prove source != volume
      loss = source.account.passed_up(loss)
      source = source.enclosing
      source_depth -= 1
    } else {
      proof {
        stays_out_of_deeper(loads, Int(source), loss.committed, Int(target))
        fits_since_by_steps(lighter, loads, Int(target), gain.committed)
        prove target != volume and lighter.of(Int(target)) == loads.of(Int(target))
      }

      if target.account.excess(gain) is some(excess) { return @blocked(target, excess) }
      gain = target.account.passed_up(gain)
      target = target.enclosing
      target_depth -= 1
    }
  }

  proof fits_as_one(loads, lighter, Int(target), loss.committed, gain.committed)
  @check_from(target, gain.plus(loss))
}

fn Tree.budget_depth(self, ledger: LedgerId) -> Int {
  proved require @layout().is_open(Int(ledger))
  claim result == depth(@layout(), Int(ledger))

  var at = ledger, steps = 0
  while at != volume {
    invariant steps + depth(@layout(), Int(at)) == depth(@layout(), Int(ledger))

    proof outer_is_open(@layout(), Int(at))
    at = at.enclosing
    steps += 1
  }

  steps
}

// Returns none if this directory could have this budget in place of the one that it has.
pub fn Tree.check_budget(self, dir: Id, budget: Budget, if_over: IfOver = :refuse) -> Blocked? {
  require @is_live(dir)
  claim (result is none) == @has_room_for(dir, budget, if_over)

  proof {
    nearest_is_above(@layout(), Int(dir))
    outer_is_open(@layout(), @nearest(dir))
  }

  (account, enclosing) = if @own_ledger(dir) is some(ledger) {
    (ledger.account, ledger.enclosing)
  } else {
    (Account.new(@footprint(dir)), @ledger_of(dir))
  }

  if if_over == :refuse and account.excess_under(budget) is some(excess) {
    return Blocked { at: dir, excess }
  }

  @check_from(enclosing, account.change_for(budget.guarantee))
}
