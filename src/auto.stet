// Works out the bids for someone who has handed over the rest of a day's auction.
import ./auction { Auction, pass }
import ./day { Coins }
import ./odds { Average, Odds, tenths_per_coin }

// Bids or passes for the auction's next bidder, given the odds at dawn.
pub fn bid(auction: Auction, odds: Odds) -> Coins {
  claim auction.refusal(result) is none

  // The bid goes by this lot's average, which is the figure that the coach prints.
  claim last Odds.average(used, auction.lot()) returned average
    and used.town == odds.town
    and result == bid_for(auction, average)
    and is_highest_within(result, auction, average)

  bid_for(auction, odds.average(auction.lot()))
}

// Says that this many coins are no more than three quarters of the average.
spec fn is_within(coins: Int, average: Average) -> Bool {
  4 * coins * tenths_per_coin <= 3 * average
}

// Says that this bid or pass is within three quarters of the average, and that no higher bid which
// the auction would accept is.
pub spec fn is_highest_within(amount: Coins, auction: Auction, average: Average) -> Bool {
  is_within(amount, average) and every higher: Coins {
    if higher > amount and auction.refusal(higher) is none { not is_within(higher, average) }
  }
}

fn bid_for(auction: Auction, average: Average) -> Coins {
  // It's the most whole coins within three quarters of the average, or the whole purse if that's
  // less, so long as it beats the best bid. Otherwise it's a pass.
  claim every most: Int {
    if is_within(most, average) and not is_within(most + 1, average) {
      offer = min(most, auction.purses[auction.bidder()])
      result == if offer > auction.best.amount { offer } else { pass }
    }
  }

  claim is_highest_within(result, auction, average)

  three_quarters = average * 3 / 4 / tenths_per_coin  // in whole coins, rounded down
  amount = min(three_quarters, auction.purses[auction.bidder()])
  if amount > auction.best.amount { amount } else { pass }
}
