// What each claim cost and earned, for the coach's review of the day.
import ./auction { Auction, spent }
import ./day { Coins, Day, Seat, collected, commission }

pub data Outcome { owner: Seat, cost: Coins, earned: Coins }

spec fn costs(outcomes: [Outcome], seat: Int) -> Int {
  outcomes.sum(outcome => if outcome.owner == seat { outcome.cost } else { 0 })
}

spec fn earnings(outcomes: [Outcome], seat: Int) -> Int {
  outcomes.sum(outcome => if outcome.owner == seat { outcome.earned } else { 0 })
}

// Returns an outcome for each lot, in order.
pub fn outcomes(auction: Auction, day: Day) -> List<Outcome> {
  proved require day.owners == auction.owners and day.outset.purses == auction.purses
  claim result.size == day.town.debts.size

  // Each player's costs add up to what left their purse at the auction, and their earnings to what
  // has come into it since.
  claim every seat, purse in auction.purses {
    costs(result, seat) == auction.start.purses[seat] - purse
      and earnings(result, seat) == day.purses[seat] - purse
  }

  var found = List<Outcome>()
  for lot, sale in auction.sales {
    invariant every seat in 0..day.purses.size {
      costs(found, seat) == spent(auction.sales[..lot], seat)
    }

    invariant every seat in 0..day.purses.size {
      earnings(found, seat) == collected(day.journey, day.owners[..lot], seat)
    }

    earned = commission * day.journey.count(debt => debt == lot)
    found.push(Outcome { owner: sale.seat, cost: sale.amount, earned })
  }

  found
}
