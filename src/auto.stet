// Bids for the people who have handed over the rest of a day's auction.
import ./auction { Auction, pass }
import ./day { Coins, Seat }
import ./odds { Average, Odds }
import ./town { Town }

// Who is on auto in one day's auction.
pub type Auto {
  pub readonly town: Town,
  pub readonly seats: Set<Seat> = Set(),
  odds: Odds? = none,  // worked out once, and only if somebody goes on auto
}

pub fn Auto.new(town: Town) -> Auto { Auto { town } }

pub fn Auto.take_over(edit self, seat: Seat) {
  if @odds is none { @odds = Odds(@town) }
  @seats.add(seat)
}

// Bids or passes for the auction's next bidder.
pub fn Auto.bid(self, auction: Auction) -> Coins {
  require @seats.has(auction.bidder())

  odds = @odds else panic("somebody is on auto")
  bid_for(auction, odds.average(auction.lot()))
}

fn bid_for(auction: Auction, average: Average) -> Coins {
  // Three quarters, rounded down. An average is in tenths of a coin.
  amount = average * 3 / 40

  // It's exactly that amount or nothing, so a bidder who can't afford it passes.
  if auction.refusal(amount) is none { amount } else { pass }
}
