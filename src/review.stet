// What each claim cost and earned, for the coach's review of the day.
import ./auction { Auction }
import ./day { Coins, Day, Seat, commission }

pub data Outcome { owner: Seat, cost: Coins, earned: Coins }

// Returns an outcome for each lot, in order.
pub fn outcomes(auction: Auction, day: Day) -> List<Outcome> {
  var found = List<Outcome>()
  for lot, sale in auction.sales {
    earned = commission * day.journey.count(debt => debt == lot)
    found.push(Outcome { owner: sale.seat, cost: sale.amount, earned })
  }

  found
}
