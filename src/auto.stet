// Bids for the people who have handed over the rest of a day's auction.
import ./auction { Auction, pass }
import ./day { Coins }
import ./odds { Average }

// Bids or passes for the auction's next bidder, on a lot with this average.
pub fn bid_for(auction: Auction, average: Average) -> Coins {
  // Three quarters, rounded down. An average is in tenths of a coin.
  amount = average * 3 / 40

  // It's exactly that amount or nothing, so a bidder who can't afford it passes.
  if auction.refusal(amount) is none { amount } else { pass }
}
