// How the day would end if, at every choice, each of the holder's creditors were equally likely.
// The arithmetic is exact, and each figure is rounded once, as it leaves this module.
import big { Integer }
import ./day { Coins, Day, Seat, could_earn }
import ./town { Resident, Town }

// In tenths of a coin.
pub type Average = Int where it >= 0

// A chance that would only round to 0% or 100% is `almost_never` or `almost_always`.
pub type Chance = percent(Int) | almost_never | almost_always

// The ways that the town could stand after some number of payments. Each is as likely as its share
// of all the weights. Journeys that pay the same debts in another order meet in one entry, which
// keeps this to thousands where there are billions of journeys.
type Spread = Map<Town, Integer>

// A holder has at most six creditors, and this many parts can be shared evenly among any of them.
const parts = 60

pub type Odds { pub readonly town: Town, endings: Spread, total_weight: Integer }

pub fn Odds.new(town: Town) -> Odds uses nothing {
  var spread = Spread()
  spread[town] = Integer.from_int(1)
  while spread.any((now, _) => not now.is_dead_end()) { spread = one_payment_later(spread) }

  Odds { town, total_weight: weigh(spread, _ => 1), endings: spread }
}

fn one_payment_later(spread: Spread) -> Spread {
  var later = Spread()
  for town, weight in spread {
    ways = ways_on(town)
    share = even_share(weight, ways.size)
    for way in take ways {
      edit sum = later.get_or_insert(way, Integer.from_int(0))
      sum = sum.add(share)
    }
  }

  later
}

// A town whose day is over stays as it is, so that its weight keeps in scale with the others.
fn ways_on(town: Town) -> List<Town> {
  if town.is_dead_end() { [town] } else { town.payable().map(debt => town.after(debt)) }
}

// Every weight is first scaled up by `parts`, so that nothing is lost in the division.
fn even_share(weight: Integer, ways: Int) -> Integer {
  require ways > 0 and parts % ways == 0

  weight.mul_int(parts / ways)
}

// Adds up each town's amount times its weight.
fn weigh(spread: Spread, amount: fn(Town) -> Int) -> Integer {
  var sum = Integer.from_int(0)
  for town, weight in spread { sum = sum.add(weight.mul_int(amount(town))) }
  sum
}

// Returns `part / whole` in tenths if the scale is 10, or hundredths if it's 100. Halves go up.
fn rounded(part: Integer, whole: Integer, scale: Int) -> Int {
  quotient = part.mul_int(scale).div_rounded(whole, :half_up) else panic("every day has an ending")
  quotient.to_int() else panic("a mean is no larger than its amounts")
}

fn chance(part: Integer, whole: Integer) -> Chance {
  match rounded(part, whole, 100) {
    0 if not part.is_zero() => :almost_never
    100 if part.compare(whole) < 0 => :almost_always
    percent => :percent(percent)
  }
}

// The chance that the claim on this debt earns at least one more commission.
pub fn Odds.chance_of_earning(self, debt: Int) -> Chance {
  owed = @town.debts[debt].owed
  chance(weigh(@endings, dusk => if dusk.debts[debt].owed < owed { 1 } else { 0 }), @total_weight)
}

// The chance that the day ends with this resident holding the note.
pub fn Odds.chance_of_keeping(self, resident: Resident) -> Chance {
  chance(weigh(@endings, dusk => if dusk.holder == resident { 1 } else { 0 }), @total_weight)
}

fn Odds.weighted_earnings(self, debt: Int) -> Integer {
  weigh(@endings, dusk => could_earn(@town.debts[debt]) - could_earn(dusk.debts[debt]))
}

// What the claim on this debt earns from now on.
pub fn Odds.average(self, debt: Int) -> Average {
  rounded(@weighted_earnings(debt), @total_weight, 10)
}

// Returns each purse plus the averages of its owner's claims. `owners` has the lots sold so far.
pub fn Odds.at_dusk(self, owners: [Seat], purses: [Coins]) -> List<Average> {
  var sums = purses.map(purse => @total_weight.mul_int(purse))
  for debt, owner in owners { sums[owner] = sums[owner].add(@weighted_earnings(debt)) }
  sums.map(sum => Average(rounded(sum, @total_weight, 10)))
}

// The same, if this debt is paid next. It counts that payment's own commission.
pub fn at_dusk_if_paid(day: Day, debt: Int) -> List<Average> {
  var next = copy day
  next.pay(debt) catch _ { panic("the debt is payable") }
  Odds(next.town).at_dusk(next.owners, next.purses)
}
