// The averages and chances that a player sees, which come from the weights of the day's endings.
// The arithmetic is exact, and each figure is rounded once, as it leaves this module.
import big { Integer }
import ./day { Coins, Day, Seat, could_earn }
import ./endings { Ending, are_endings_of, endings_of }
import ./reach { can_end_as }
import ./town { Resident, Town }

// An average is a whole number of tenths of a coin.
pub type Average = Int where it >= 0
pub const tenths_per_coin = 10

// A chance that would only round to 0% or 100% is `almost_never` or `almost_always`.
pub type Chance = percent(Int) | almost_never | almost_always

pub type Odds { pub readonly town: Town, endings: List<Ending>, total_weight: Integer }
  claim are_endings_of(@endings, @town)
  claim @total_weight.value() == @endings.sum(ending => ending.weight.value())

pub fn Odds.new(town: Town) -> Odds uses nothing {
  claim result.town == town

  endings = endings_of(town)
  var total_weight = Integer.from_int(0)
  for ending in endings { total_weight = total_weight.add(ending.weight) }
  Odds { town, endings, total_weight }
}

// Returns `part / whole` in tenths if the scale is 10, or hundredths if it's 100. Halves go up.
fn rounded(part: Integer, whole: Integer, scale: Int) -> Int {
  claim if part.value() >= 0 and whole.value() > 0 and scale > 0 {
    -whole.value() < 2 * (result * whole.value() - part.value() * scale) <= whole.value()
  }

  quotient = part.mul_int(scale).div_rounded(whole, :half_up) else panic("every day has an ending")
  quotient.to_int() else panic("a mean is no larger than its amounts")
}

fn chance(part: Integer, whole: Integer) -> Chance {
  proved require 0 <= part.value() <= whole.value()
  claim (result == :percent(0)) == (part.value() == 0)
  claim (result == :percent(100)) == (part.value() == whole.value())

  match rounded(part, whole, 100) {
    0 if not part.is_zero() => :almost_never
    100 if part.compare(whole) < 0 => :almost_always
    percent => :percent(percent)
  }
}

fn Odds.chance_that(self, happens: fn(Town) -> Bool) -> Chance {
  claim if result == :percent(0) {
    every ending in @endings { not happens(ending.town) }
  }

  claim if result == :percent(100) {
    every ending in @endings { happens(ending.town) }
  }

  var part = Integer.from_int(0), rest = Integer.from_int(0)
  for at, ending in @endings {
    invariant part.value() >= 0 and rest.value() >= 0
    invariant every seen in @endings[..at] {
      if happens(seen.town) { part.value() > 0 } else { rest.value() > 0 }
    }

    if happens(ending.town) {
      part = part.add(ending.weight)
    } else {
      rest = rest.add(ending.weight)
    }
  }

  chance(part, part.add(rest))
}

// The chance that the claim on this debt earns at least one more commission.
pub fn Odds.chance_of_earning(self, debt: Int) -> Chance {
  require 0 <= debt < @town.debts.size

  // It isn't 0% if some journey pays the debt, or 100% if some journey doesn't.
  claim every dusk: Town {
    if can_end_as(@town, dusk) and debt < dusk.debts.size {
      result != :percent(if dusk.debts[debt].owed < @town.debts[debt].owed { 0 } else { 100 })
    }
  }

  @chance_that(dusk => dusk.debts[debt].owed < @town.debts[debt].owed)
}

// The chance that the day ends with this resident holding the note.
pub fn Odds.chance_of_keeping(self, resident: Resident) -> Chance {
  claim every dusk: Town {
    if can_end_as(@town, dusk) {
      result != :percent(if dusk.holder == resident { 0 } else { 100 })
    }
  }

  @chance_that(dusk => dusk.holder == resident)
}

fn Odds.weighted_earnings(self, debt: Int) -> Integer {
  claim result.value() <= could_earn(@town.debts[debt]) * @total_weight.value()

  most = could_earn(@town.debts[debt])
  var sum = Integer.from_int(0)
  for at, ending in @endings {
    invariant sum.value() <= most * @endings[..at].sum(seen => seen.weight.value())

    sum = sum.add(ending.weight.mul_int(most - could_earn(ending.town.debts[debt])))
  }

  sum
}

// What the claim on this debt earns from now on.
pub fn Odds.average(self, debt: Int) -> Average {
  claim result <= tenths_per_coin * could_earn(@town.debts[debt])

  rounded(@weighted_earnings(debt), @total_weight, tenths_per_coin)
}

// Returns each purse plus the averages of its owner's claims. `owners` has the lots sold so far.
pub fn Odds.at_dusk(self, owners: [Seat], purses: [Coins]) -> List<Average> {
  var sums = purses.map(purse => @total_weight.mul_int(purse))
  for debt, owner in owners { sums[owner] = sums[owner].add(@weighted_earnings(debt)) }
  sums.map(sum => Average(rounded(sum, @total_weight, tenths_per_coin)))
}

// The same, if this debt is paid next. It counts that payment's own commission.
pub fn at_dusk_if_paid(day: Day, debt: Int) -> List<Average> {
  next = day.after(debt)
  Odds(next.town).at_dusk(next.owners, next.purses)
}
