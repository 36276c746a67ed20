// Which payments would make sure of a win for whoever has the turn, if the game ends at dusk.
import ./day { Coins, Day, Seat, collected, commission, could_earn, leads_to }
import ./endings { endings_of }
import ./reach { can_end_as }
import ./town { Town, note_value }
import ./winning { is_winner }

// Says that this debt can be paid next, and that every journey from there ends in a win.
pub spec fn is_sure(day: Day, debt: Int) -> Bool {
  day.town.can_pay(debt) and every dusk: Town {
    if can_end_as(day.town.after(debt), dusk) { wins(day, dusk) }
  }
}

pub spec fn is_first_sure(day: Day, debt: Int) -> Bool {
  is_sure(day, debt) and every earlier in 0..debt { not is_sure(day, earlier) }
}

pub spec fn misses_sure_win(day: Day, chosen: Int) -> Bool {
  not is_sure(day, chosen) and any debt: Int { is_sure(day, debt) }
}

// Returns the first sure debt, unless the chosen one is sure already.
pub fn sure_instead_of(day: Day, chosen: Int) -> Int? {
  claim (result is not none) == misses_sure_win(day, chosen)
  claim if result is some(debt) { is_first_sure(day, debt) }

  sure = sure_payments(day)
  if sure.has(chosen) { none } else { sure.first() }
}

// Returns the sure debts, in the ledger's order.
fn sure_payments(day: Day) -> List<Int> {
  claim every debt: Int { result.has(debt) == is_sure(day, debt) }
  claim every at in 1..result.size { result[at - 1] < result[at] }

  day.town.payable().filter(debt => always_wins_after(day, debt))
}

fn always_wins_after(day: Day, debt: Int) -> Bool {
  claim result == is_sure(day, debt)

  // A sure win has to hold in even the least likely ending, so the weights don't matter.
  endings_of(day.town.after(debt)).all(ending => wins(day, ending.town))
}

fn wins(day: Day, dusk: Town) -> Bool {
  // It agrees with the purses of any day that's played on from here to that town.
  claim every future: Day {
    if leads_to(day, future) and future.town == dusk {
      result == is_winner(future.purses, day.turn)
    }
  }

  is_winner(purses_at(day, dusk), day.turn)
}

// The purses depend on how much of each debt gets paid, and not on the order of the payments.
fn purses_at(day: Day, dusk: Town) -> List<Coins> {
  claim every future: Day {
    if leads_to(day, future) and future.town == dusk { result == future.purses }
  }

  var purses = copy day.purses
  for debt, owner in day.owners {
    invariant purses.size == day.purses.size
    invariant every future: Day, seat: Int {
      if leads_to(day, future) and future.town == dusk and 0 <= seat < purses.size {
        purses[seat] == day.purses[seat] + gained(day, future, debt, seat)
      }
    }

    earned = could_earn(day.town.debts[debt]) - could_earn(dusk.debts[debt])
    prove every future: Day, seat: Int {
      if leads_to(day, future) and future.town == dusk {
        gained(day, future, debt + 1, seat)
          == gained(day, future, debt, seat) + (if owner == seat { earned } else { 0 })
      }
    } by {
      one_more_claim(day, future, debt, seat)
    }

    purses[owner] += earned
  }

  purses
}

// What a seat collects between `day` and `future` from those of the first few claims that it owns.
spec fn gained(day: Day, future: Day, claims: Int, seat: Int) -> Int {
  collected(future.journey, day.owners[..claims], seat)
    - collected(day.journey, day.owners[..claims], seat)
}

proof fn one_more_claim(day: Day, future: Day, debt: Int, seat: Int) {
  require leads_to(day, future) and 0 <= debt < day.owners.size
  claim gained(day, future, debt + 1, seat)
    == gained(day, future, debt, seat)
      + (if day.owners[debt] == seat {
        (day.town.debts[debt].owed - future.town.debts[debt].owed) / note_value * commission
      } else {
        0
      })

  one_more_owner(day.journey, day.owners, debt, seat)     // what it had collected already
  one_more_owner(future.journey, day.owners, debt, seat)  // what it has collected in the end
}

proof fn one_more_owner(journey: [Int], owners: [Seat], debt: Int, seat: Int) {
  require 0 <= debt < owners.size
  claim collected(journey, owners[..debt + 1], seat)
    == collected(journey, owners[..debt], seat)
      + (if owners[debt] == seat { commission * journey.count(paid => paid == debt) } else { 0 })
}
