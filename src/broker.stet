// The computer players. They try their ideas out on copies of the day, under its own rules.
import random
import ./auction { Auction, pass }
import ./day { Coins, Day, Seat, collected, commission, could_earn, leads_to }
import ./sure { is_first_sure, is_sure, misses_sure_win, sure_instead_of }
import ./town { Resident, Town }

// `foresight` is how many choices a broker looks ahead, counting everyone's. `nerve` is the
// percentage of a claim's worth that it bids when others have yet to speak.
pub table Broker | title: Str | foresight: Size | nerve: Size {
  pip            | "Pip"      | 1               | 95
  quill          | "Quill"    | 3               | 60
  sable          | "Sable"    | 9               | 80
}

// How many ways a broker imagines the rest of the auction going, when it values a claim.
const guesses = 12

// A dead end that's more payments away than this is too uncertain to be worth announcing.
const nearby = 4

pub type Aim =
  | circuit(List<Resident>)  // a profitable loop, from the holder and back to them
  | dead_end(Resident)

pub data Plan { debt: Int, aim: Aim? }

// A payment, and the day that a broker expects it to lead to.
data Choice { debt: Int, future: Day }

// Says that whoever has the turn would collect more than an even share of this route's commissions.
spec fn is_profitable(route: [Int], day: Day) -> Bool {
  collected(route, day.owners, day.turn) * day.purses.size > commission * route.size
}

// Says that the journey from `day` to `future` has the dead end or the loop that's announced.
spec fn is_true_of(aim: Aim?, day: Day, future: Day) -> Bool {
  route = future.journey[day.journey.size..]
  match aim {
    some(:dead_end(resident)) => future.town.holder == resident
      and every debt in future.town.debts {
        if debt.debtor == resident { debt.owed == 0 }
      }
    some(:circuit(stops)) => 2 <= stops.size <= route.size + 1
      and stops[0] == day.town.holder
      and stops[stops.size - 1] == day.town.holder
      and is_profitable(route[..stops.size - 1], day)
      and every at in 1..stops.size { stops[at] == future.town.debts[route[at - 1]].creditor }
    none => true
  }
}

pub fn Broker.steer(self, day: Day, is_last_day: Bool) -> Plan {
  require not day.is_over()
  claim day.town.can_pay(result.debt)

  // On the last day, a broker that can make sure of winning does so.
  claim every debt: Int {
    if is_last_day and is_sure(day, debt) { is_sure(day, result.debt) }
  }

  // It only gives up its usual plan for that, and then quietly takes the first that's sure.
  claim last Broker.usual_plan(self, day) returned usual
    and if is_last_day and misses_sure_win(day, usual.debt) {
      is_first_sure(day, result.debt) and result.aim is none
    } else {
      result == usual
    }

  usual = @usual_plan(day)
  if not is_last_day { return usual }

  // The best lead that a broker foresees needn't be a win, so a sure win comes before it.
  debt = sure_instead_of(day, usual.debt) else return usual
  Plan { debt, aim: none }
}

// Steers for the best lead that the broker foresees, and names any loop or dead end on the way.
fn Broker.usual_plan(self, day: Day) -> Plan {
  claim day.town.can_pay(result.debt)

  spec best = best_choice(day, @foresight)
  claim result.debt == best.debt
    and last aim_of(day, best.future) returned aim
    and result.aim == aim

  // What a broker announces is true of a way that the day could go, starting with its own payment.
  claim leads_to(day, best.future)
    and best.future.journey.get(day.journey.size) == result.debt
    and is_true_of(result.aim, day, best.future)

  choice = best_choice(day, @foresight)
  Plan { debt: choice.debt, aim: aim_of(day, choice.future) }
}

// Bids or passes for the auction's next bidder. The `first` seat will steer first.
pub fn Broker.bid(self, auction: Auction, town: Town, first: Seat, edit rng: random.Rng) -> Coins {
  require auction.lot() < town.debts.size
  claim auction.refusal(result) is none
  claim result <= could_earn(town.debts[auction.lot()])

  // The worth counts how the claim would change the steering, so it can be more than it could earn.
  worth = @worth_of_lot(auction, town, first, edit rng)
  ceiling = min(could_earn(town.debts[auction.lot()]), auction.purses[auction.bidder()])
  limit = min(worth, ceiling)
  if limit <= auction.best.amount { return pass }

  least = auction.best.amount + 1
  if auction.is_last_word() { least } else { (worth * @nerve / 100).clamp(least, limit) }
}

// Plays the day out with the claim and without it, and returns the price that would cancel the
// difference.
fn Broker.worth_of_lot(
  self,
  auction: Auction,
  town: Town,
  first: Seat,
  edit rng: random.Rng,
) -> Int {
  seat = auction.bidder()
  seats = auction.purses.size
  var gain = 0
  for _ in 0..guesses {
    var owners = copy auction.owners
    while owners.size < town.debts.size { owners.push(rng.below(seats)) }

    owners[auction.lot()] = seat
    gain += lead(@play_out(town, owners, auction.purses, first), seat)

    rival = (seat + 1 + rng.below(seats - 1)) % seats
    owners[auction.lot()] = if auction.best.amount > 0 { auction.best.seat } else { rival }
    gain -= lead(@play_out(town, owners, auction.purses, first), seat)
  }

  // A coin that the broker pays in place of a rival costs it one of lead for each seat.
  gain / (guesses * seats)
}

fn Broker.play_out(self, town: Town, owners: [Seat], purses: [Coins], first: Seat) -> Day {
  var day = Day(town, owners, purses, first)
  while not day.is_over() { day = foresee(day, @foresight) }
  day
}

// How far a seat is ahead of the others, added up over all of them.
fn lead(day: Day, seat: Seat) -> Int {
  claim result == day.purses[seat] * day.purses.size - day.purses.sum()

  day.purses.sum(purse => day.purses[seat] - purse)
}

// Returns the choice that's best for whoever has the turn, looking this many choices ahead.
fn best_choice(day: Day, choices: Int) -> Choice {
  claim day.town.can_pay(result.debt)
  claim leads_to(day, result.future) and result.future.journey.get(day.journey.size) == result.debt

  payable = day.town.payable()
  futures = payable.map(debt => foresee(day.after(debt), choices - 1))
  prove every at, future in futures {
    leads_to(day, future) and future.journey.get(day.journey.size) == payable[at]
  }

  best = futures.find_max_by(future => lead(future, day.turn)) else panic("the day isn't over")
  Choice { debt: payable[best], future: futures[best] }
}

// Returns the day after this many more choices, if everyone steers for their own lead. Forced
// payments don't count, so even a short look follows a chain of them to its end.
fn foresee(take day: Day, choices: Int) -> Day {
  claim leads_to(old day, result)

  while day.forced_payment() is some(debt) { day = day.after(debt) }
  if choices == 0 or day.is_over() { day } else { best_choice(day, choices).future }
}

fn aim_of(day: Day, future: Day) -> Aim? {
  proved require leads_to(day, future)
  claim is_true_of(result, day, future)

  route = future.journey[day.journey.size..]
  var then = copy day, stops: List<Resident> = [day.town.holder]
  for at, debt in route {
    invariant then.outset == day.outset and stops.size == at + 1 and stops[0] == day.town.holder
    invariant then.owners == day.owners and then.journey == day.journey + route[..at]
    invariant then.purses[day.turn]
      == day.purses[day.turn] + collected(route[..at], day.owners, day.turn)
    invariant every step in 1..stops.size {
      stops[step] == future.town.debts[route[step - 1]].creditor
    }

    then = then.after(debt)
    stops.push(then.town.holder)
    if then.town.holder == day.town.holder {
      prove then.purses.size == day.purses.size
      prove then.purses[day.turn]
        == day.purses[day.turn] + collected(route[..at + 1], day.owners, day.turn)
      prove then.purses.sum() == day.purses.sum() + commission * (at + 1)
      prove then.purses[day.turn] * then.purses.size
        == day.purses[day.turn] * day.purses.size
          + collected(route[..at + 1], day.owners, day.turn) * day.purses.size
      if lead(then, day.turn) > lead(day, day.turn) { return :circuit(stops) }
      break
    }
  }

  if future.is_over() and route.size <= nearby { :dead_end(future.town.holder) } else { none }
}
