// Finds every way for a day to end, and how likely each is if, at every choice, each of the
// holder's creditors is equally likely.
import big { Integer }
import ./reach { Route, can_end_as, can_reach, is_route, is_step, route_reaches, step_reaches }
import ./town { Town }

// One way that the town could stand at dusk. It's as likely as its share of all the weights.
pub data Ending { town: Town, weight: Integer }

// The ways that the town could stand after some number of payments. Each is as likely as its share
// of all the weights. Journeys that pay the same debts in another order meet in one entry, which
// keeps this to thousands where there are billions of journeys.
type Spread = Map<Town, Integer>

// A holder has at most six creditors, and this many parts can be shared evenly among any of them.
const parts = 60

// Says that no way for the day to end is left out, made up, or counts for nothing.
pub spec fn are_endings_of(endings: [Ending], town: Town) -> Bool {
  (every ending in endings { can_end_as(town, ending.town) and ending.weight.value() > 0 })
    and every dusk: Town {
      if can_end_as(town, dusk) {
        any ending in endings { ending.town == dusk }
      }
    }
}

spec fn has_positive_weights(spread: Spread) -> Bool {
  every _, weight in spread { weight.value() > 0 }
}

pub fn endings_of(town: Town) -> List<Ending> uses nothing {
  claim are_endings_of(result, town)

  var spread = Spread()
  spread[town] = Integer.from_int(1)
  spec var payments = 0
  proof route_reaches(Route { stages: [town] }, town, town)
  while spread.any((now, _) => not now.is_dead_end()) {
    invariant payments >= 0 and has_positive_weights(spread)
    invariant every now, _ in spread { can_reach(town, now) }
    invariant every route: Route, dusk: Town {
      if is_route(route, town, dusk) and dusk.is_dead_end() {
        spread.has(route.stages[min(payments, route.stages.size - 1)])
      }
    }

    prove every now: Town, next: Town {
      if can_reach(town, now) and is_step(now, next) { can_reach(town, next) }
    } by {
      step_reaches(town, now, next)
    }

    spread = one_payment_later(spread)
    spec payments += 1
  }

  spread.map((dusk, weight) => Ending { town: dusk, weight })
}

fn one_payment_later(spread: Spread) -> Spread {
  proved require has_positive_weights(spread)
  claim has_positive_weights(result)
  claim every town: Town, next: Town {
    if spread.has(town) and (is_step(town, next) or (town.is_dead_end() and next == town)) {
      result.has(next)
    }
  }

  claim every next, _ in result {
    any town, _ in spread { next == town or is_step(town, next) }
  }

  var later = Spread()
  for town, weight in spread {
    ways = ways_on(town)
    share = even_share(weight, ways.size)
    for way in take ways {
      edit sum = later.get_or_insert(way, Integer.from_int(0))
      sum = sum.add(share)
    }
  }

  later
}

// A town whose day is over stays as it is, so that its weight keeps in scale with the others.
fn ways_on(town: Town) -> List<Town> {
  claim every next: Town {
    if is_step(town, next) { result.has(next) }
  }

  claim if town.is_dead_end() {
    result == [town]
  } else {
    every next in result { is_step(town, next) }
  }

  if town.is_dead_end() { [town] } else { town.payable().map(debt => town.after(debt)) }
}

// Every weight is first scaled up by `parts`, so that nothing is lost in the division.
fn even_share(weight: Integer, ways: Int) -> Integer {
  require ways > 0 and parts % ways == 0
  claim result.value() * ways == weight.value() * parts

  weight.mul_int(parts / ways)
}
