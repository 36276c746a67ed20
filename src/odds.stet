// How the day would end if, at every choice, each of the holder's creditors were equally likely.
// The arithmetic is exact, and each figure is rounded once, as it leaves this module.
import big { Integer }
import ./day { Coins, Day, Seat, could_earn }
import ./town { Resident, Town, is_payment }

// In tenths of a coin.
pub type Average = Int where it >= 0

// A chance that would only round to 0% or 100% is `almost_never` or `almost_always`.
pub type Chance = percent(Int) | almost_never | almost_always

// The ways that the town could stand after some number of payments. Each is as likely as its share
// of all the weights. Journeys that pay the same debts in another order meet in one entry, which
// keeps this to thousands where there are billions of journeys.
type Spread = Map<Town, Integer>

// A holder has at most six creditors, and this many parts can be shared evenly among any of them.
const parts = 60

data Ending { town: Town, weight: Integer }

spec fn is_step(before: Town, after: Town) -> Bool {
  any debt in 0..before.debts.size { is_payment(before, after, debt) }
}

// It's spec data so that there's no limit on its length.
spec data Route { stages: List<Town> }

// Says that the town could go through these stages, a payment at a time, from `start` to `end`.
spec fn is_route(route: Route, start: Town, end: Town) -> Bool {
  stages = route.stages
  stages.size > 0
    and stages[0] == start
    and stages[stages.size - 1] == end
    and every at in 1..stages.size { is_step(stages[at - 1], stages[at]) }
}

spec fn can_reach(start: Town, end: Town) -> Bool {
  any route: Route { is_route(route, start, end) }
}

pub spec fn can_end_as(start: Town, dusk: Town) -> Bool {
  can_reach(start, dusk) and dusk.is_dead_end()
}

proof fn route_reaches(route: Route, start: Town, end: Town) {
  require is_route(route, start, end)
  claim can_reach(start, end)
}

proof fn step_reaches(start: Town, now: Town, next: Town) {
  require can_reach(start, now) and is_step(now, next)
  claim can_reach(start, next)

  prove every route: Route {
    if is_route(route, start, now) { can_reach(start, next) }
  } by {
    route_reaches(Route { stages: route.stages + [next] }, start, next)
  }
}

spec fn has_positive_weights(spread: Spread) -> Bool {
  every _, weight in spread { weight.value() > 0 }
}

pub type Odds { pub readonly town: Town, endings: List<Ending>, total_weight: Integer }
  // No way for the day to end is left out, made up, or counts for nothing.
  claim every dusk: Town {
    if can_end_as(@town, dusk) {
      any ending in @endings { ending.town == dusk }
    }
  }
  claim every ending in @endings { can_end_as(@town, ending.town) }
  claim every ending in @endings { ending.weight.value() > 0 }
  claim @total_weight.value() == @endings.sum(ending => ending.weight.value())

pub fn Odds.new(town: Town) -> Odds uses nothing {
  claim result.town == town

  var spread = Spread()
  spread[town] = Integer.from_int(1)
  spec var payments = 0
  proof route_reaches(Route { stages: [town] }, town, town)
  while spread.any((now, _) => not now.is_dead_end()) {
    invariant payments >= 0 and has_positive_weights(spread)
    invariant every now, _ in spread { can_reach(town, now) }
    invariant every route: Route, dusk: Town {
      if is_route(route, town, dusk) and dusk.is_dead_end() {
        spread.has(route.stages[min(payments, route.stages.size - 1)])
      }
    }

    prove every now: Town, next: Town {
      if can_reach(town, now) and is_step(now, next) { can_reach(town, next) }
    } by {
      step_reaches(town, now, next)
    }

    spread = one_payment_later(spread)
    spec payments += 1
  }

  endings = spread.map((dusk, weight) => Ending { town: dusk, weight })
  var total_weight = Integer.from_int(0)
  for ending in endings { total_weight = total_weight.add(ending.weight) }
  Odds { town, endings, total_weight }
}

fn one_payment_later(spread: Spread) -> Spread {
  proved require has_positive_weights(spread)
  claim has_positive_weights(result)
  claim every town: Town, next: Town {
    if spread.has(town) and (is_step(town, next) or (town.is_dead_end() and next == town)) {
      result.has(next)
    }
  }

  claim every next, _ in result {
    any town, _ in spread { next == town or is_step(town, next) }
  }

  var later = Spread()
  for town, weight in spread {
    ways = ways_on(town)
    share = even_share(weight, ways.size)
    for way in take ways {
      edit sum = later.get_or_insert(way, Integer.from_int(0))
      sum = sum.add(share)
    }
  }

  later
}

// A town whose day is over stays as it is, so that its weight keeps in scale with the others.
fn ways_on(town: Town) -> List<Town> {
  claim every next: Town {
    if is_step(town, next) { result.has(next) }
  }

  claim if town.is_dead_end() {
    result == [town]
  } else {
    every next in result { is_step(town, next) }
  }

  if town.is_dead_end() { [town] } else { town.payable().map(debt => town.after(debt)) }
}

// Every weight is first scaled up by `parts`, so that nothing is lost in the division.
fn even_share(weight: Integer, ways: Int) -> Integer {
  require ways > 0 and parts % ways == 0
  claim result.value() * ways == weight.value() * parts

  weight.mul_int(parts / ways)
}

// Returns `part / whole` in tenths if the scale is 10, or hundredths if it's 100. Halves go up.
fn rounded(part: Integer, whole: Integer, scale: Int) -> Int {
  claim if part.value() >= 0 and whole.value() > 0 and scale > 0 {
    -whole.value() < 2 * (result * whole.value() - part.value() * scale) <= whole.value()
  }

  quotient = part.mul_int(scale).div_rounded(whole, :half_up) else panic("every day has an ending")
  quotient.to_int() else panic("a mean is no larger than its amounts")
}

fn chance(part: Integer, whole: Integer) -> Chance {
  proved require 0 <= part.value() <= whole.value()
  claim (result == :percent(0)) == (part.value() == 0)
  claim (result == :percent(100)) == (part.value() == whole.value())

  match rounded(part, whole, 100) {
    0 if not part.is_zero() => :almost_never
    100 if part.compare(whole) < 0 => :almost_always
    percent => :percent(percent)
  }
}

fn Odds.chance_that(self, happens: fn(Town) -> Bool) -> Chance {
  claim if result == :percent(0) {
    every ending in @endings { not happens(ending.town) }
  }

  claim if result == :percent(100) {
    every ending in @endings { happens(ending.town) }
  }

  var part = Integer.from_int(0), rest = Integer.from_int(0)
  for at, ending in @endings {
    invariant part.value() >= 0 and rest.value() >= 0
    invariant every seen in @endings[..at] {
      if happens(seen.town) { part.value() > 0 } else { rest.value() > 0 }
    }

    if happens(ending.town) {
      part = part.add(ending.weight)
    } else {
      rest = rest.add(ending.weight)
    }
  }

  chance(part, part.add(rest))
}

// Returns every way that the town could stand at dusk, however the note is steered.
pub fn Odds.dusks(self) -> List<Town> {
  claim every dusk: Town { result.has(dusk) == can_end_as(@town, dusk) }

  @endings.map(ending => ending.town)
}

// The chance that the claim on this debt earns at least one more commission.
pub fn Odds.chance_of_earning(self, debt: Int) -> Chance {
  require 0 <= debt < @town.debts.size

  // It isn't 0% if some journey pays the debt, or 100% if some journey doesn't.
  claim every dusk: Town {
    if can_end_as(@town, dusk) and debt < dusk.debts.size {
      result != :percent(if dusk.debts[debt].owed < @town.debts[debt].owed { 0 } else { 100 })
    }
  }

  @chance_that(dusk => dusk.debts[debt].owed < @town.debts[debt].owed)
}

// The chance that the day ends with this resident holding the note.
pub fn Odds.chance_of_keeping(self, resident: Resident) -> Chance {
  claim every dusk: Town {
    if can_end_as(@town, dusk) {
      result != :percent(if dusk.holder == resident { 0 } else { 100 })
    }
  }

  @chance_that(dusk => dusk.holder == resident)
}

fn Odds.weighted_earnings(self, debt: Int) -> Integer {
  claim result.value() <= could_earn(@town.debts[debt]) * @total_weight.value()

  most = could_earn(@town.debts[debt])
  var sum = Integer.from_int(0)
  for at, ending in @endings {
    invariant sum.value() <= most * @endings[..at].sum(seen => seen.weight.value())

    sum = sum.add(ending.weight.mul_int(most - could_earn(ending.town.debts[debt])))
  }

  sum
}

// What the claim on this debt earns from now on.
pub fn Odds.average(self, debt: Int) -> Average {
  claim result <= 10 * could_earn(@town.debts[debt])

  rounded(@weighted_earnings(debt), @total_weight, 10)
}

// Returns each purse plus the averages of its owner's claims. `owners` has the lots sold so far.
pub fn Odds.at_dusk(self, owners: [Seat], purses: [Coins]) -> List<Average> {
  var sums = purses.map(purse => @total_weight.mul_int(purse))
  for debt, owner in owners { sums[owner] = sums[owner].add(@weighted_earnings(debt)) }
  sums.map(sum => Average(rounded(sum, @total_weight, 10)))
}

// The same, if this debt is paid next. It counts that payment's own commission.
pub fn at_dusk_if_paid(day: Day, debt: Int) -> List<Average> {
  next = day.after(debt)
  Odds(next.town).at_dusk(next.owners, next.purses)
}
