// The morning's auction. The claims are sold in the ledger's order, and the bidding for each goes
// once round the table. The last to speak has the advantage, so the opener moves on with every lot.
import ./day { Coins, Seat }

pub const pass = 0  // the amount that stands for no bid

pub data Bid { seat: Seat, amount: Coins }

pub type Refusal = too_low(to_beat: Coins) | too_dear(purse: Coins)

pub type Auction {
  pub readonly purses: List<Coins>,
  pub readonly owners: List<Seat> = [],  // who bought each lot so far
  pub readonly best: Bid,                // until someone bids, the opener has the lot for nothing
  opener: Seat,
  spoken: Size = 0,  // how many have bid or passed on this lot
}
  claim @opener < @purses.size and @spoken < @purses.size
  claim every owner in @owners { owner < @purses.size }

  // The best bid can always be paid.
  claim @best.seat < @purses.size and @best.amount <= @purses[@best.seat]

pub fn Auction.new(take purses: List<Coins>, opener: Seat) -> Auction {
  require opener < purses.size

  Auction { purses, opener, best: Bid { seat: opener, amount: 0 } }
}

// Returns the debt whose claim is for sale.
pub fn Auction.lot(self) -> Size { @owners.size }

pub fn Auction.bidder(self) -> Seat {
  claim result < @purses.size

  (@opener + @spoken) % @purses.size
}

pub fn Auction.is_last_word(self) -> Bool { @spoken == @purses.size - 1 }

pub fn Auction.refusal(self, amount: Coins) -> Refusal? {
  claim (result is none) == (amount == pass or @best.amount < amount <= @purses[@bidder()])

  purse = @purses[@bidder()]
  if amount == pass { return none }
  if amount > purse { return :too_dear(purse) }
  if amount <= @best.amount { return :too_low(@best.amount) }
  none
}

// Bids or passes for the next bidder. If they had the last word, returns the bid that won the lot.
pub fn Auction.bid(edit self, amount: Coins) -> Bid? {
  claim succeeds == ((old self).refusal(amount) is none)
  claim if fails { self == old self }
  claim if succeeds { (result is not none) == (old self).is_last_word() }

  // The highest bid leads, in the name of whoever made it.
  claim if succeeds {
    leading = result else @best
    if amount > old @best.amount {
      leading.amount == amount and leading.seat == (old self).bidder()
    } else {
      leading == old @best
    }
  }

  // The winner gets the lot and pays what they bid, and no other coin moves.
  claim @purses.size == old @purses.size
  claim if succeeds and result is none { @owners == old @owners and @purses == old @purses }
  claim if succeeds and result is some(won) {
    @owners == old @owners + [won.seat] and every seat, purse in @purses {
      purse == (old @purses)[seat] - (if seat == won.seat { won.amount } else { 0 })
    }
  }

  // No bid carries over to the next lot.
  claim if succeeds and result is not none { @best.amount == 0 and @best.seat == @bidder() }

  if @refusal(amount) is some(reason) { fail reason }
  if amount != pass { @best = Bid { seat: @bidder(), amount } }
  if not @is_last_word() {
    @spoken += 1
    return none
  }

  won = @best
  @purses[won.seat] -= won.amount
  @owners.push(won.seat)
  @opener = (@opener + 1) % @purses.size
  @spoken = 0
  @best = Bid { seat: @opener, amount: 0 }
  won
}
