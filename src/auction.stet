// The morning's auction. The claims are sold in the ledger's order, and the bidding for each goes
// once round the table. The last to speak has the advantage, so the opener moves on with every lot.
import ./day { Coins, Seat }

pub const pass = 0  // the amount that stands for no bid

pub data Bid { seat: Seat, amount: Coins }

pub type Refusal = too_low(to_beat: Coins) | too_dear(purse: Coins)

// How the auction began.
pub data Start { purses: List<Coins>, opener: Seat }

pub type Auction {
  pub readonly purses: List<Coins>,
  pub readonly owners: List<Seat> = [],  // who bought each lot so far
  pub readonly sales: List<Bid> = [],    // the bid that won each lot
  pub readonly best: Bid,                // until someone bids, the opener has the lot for nothing
  opener: Seat,
  spoken: Size = 0,  // how many have bid or passed on this lot

  pub readonly start: ProofOnly<Start>,
  pub readonly heard: ProofOnly<List<Bid>> = proof_only([]),  // each bid or pass on this lot
}
  claim @opener < @purses.size and @spoken < @purses.size
  claim every owner in @owners { owner < @purses.size }

  // The best bid can always be paid.
  claim @best.seat < @purses.size and @best.amount <= @purses[@best.seat]

  // Each lot is opened by the next seat, and the bidding goes round the table from there.
  claim @opener == (@start.opener + @owners.size) % @purses.size
  claim @heard.size == @spoken
  claim every at, bid in @heard { bid.seat == (@opener + at) % @purses.size }

  // The best bid is the highest that was made.
  claim every bid in @heard { bid.amount <= @best.amount }
  claim if @best.amount == 0 { @best.seat == @opener } else { @heard.has(@best) }

  // Each claim belongs to its buyer, and each purse is down by just the bids that won.
  claim @sales.size == @owners.size and @start.purses.size == @purses.size
  claim every lot, sale in @sales { @owners[lot] == sale.seat }
  claim every seat, purse in @purses { purse == @start.purses[seat] - spent(@sales, seat) }

pub spec fn spent(sales: [Bid], seat: Int) -> Int {
  sales.sum(sale => if sale.seat == seat { sale.amount } else { 0 })
}

pub fn Auction.new(take purses: List<Coins>, opener: Seat) -> Auction {
  require opener < purses.size
  claim result.start == Start { purses, opener }
  claim result.owners.is_empty() and result.heard.is_empty()

  spec start = Start { purses, opener }
  Auction { purses, opener, best: Bid { seat: opener, amount: 0 }, start: proof_only(start) }
}

// Returns the debt whose claim is for sale.
pub fn Auction.lot(self) -> Size { @owners.size }

pub fn Auction.bidder(self) -> Seat {
  claim result < @purses.size
  claim result == (@start.opener + @owners.size + @heard.size) % @purses.size

  (@opener + @spoken) % @purses.size
}

pub fn Auction.is_last_word(self) -> Bool { @spoken == @purses.size - 1 }

pub fn Auction.refusal(self, amount: Coins) -> Refusal? {
  claim (result is none) == (amount == pass or @best.amount < amount <= @purses[@bidder()])

  purse = @purses[@bidder()]
  if amount == pass { return none }
  if amount > purse { return :too_dear(purse) }
  if amount <= @best.amount { return :too_low(@best.amount) }
  none
}

// Says that these bids are from different seats, and that there's one for each seat at the table.
pub spec fn is_one_round(bids: [Bid], seats: Int) -> Bool {
  bids.size == seats and every at, bid in bids {
    bid.seat < seats and every earlier in bids[..at] { earlier.seat != bid.seat }
  }
}

// Bids or passes for the next bidder. If they had the last word, returns the bid that won the lot.
pub fn Auction.bid(edit self, amount: Coins) -> Bid? {
  claim succeeds == ((old self).refusal(amount) is none)
  claim if fails { self == old self }
  claim if succeeds { (result is not none) == (old self).is_last_word() }

  // The highest bid leads, in the name of whoever made it.
  claim if succeeds {
    leading = result else @best
    if amount > old @best.amount {
      leading.amount == amount and leading.seat == (old self).bidder()
    } else {
      leading == old @best
    }
  }

  // The winner gets the lot and pays what they bid, and no other coin moves.
  claim @purses.size == old @purses.size
  claim if succeeds and result is none { @owners == old @owners and @purses == old @purses }
  claim if succeeds and result is some(won) {
    @owners == old @owners + [won.seat] and every seat, purse in @purses {
      purse == (old @purses)[seat] - (if seat == won.seat { won.amount } else { 0 })
    }
  }

  // No bid carries over to the next lot.
  claim if succeeds and result is not none { @best.amount == 0 and @best.seat == @bidder() }

  // A lot is sold once every seat has spoken on it exactly once, and nobody offered more.
  claim @start == old @start
  claim if succeeds {
    said = old @heard + [Bid { seat: (old self).bidder(), amount }]
    match result {
      none => @heard == said and @sales == old @sales
      some(won) => is_one_round(said, @purses.size)
        and said.has(won)
        and said.all(bid => bid.amount <= won.amount)
        and @sales == old @sales + [won]
        and @heard.is_empty()
    }
  }

  if @refusal(amount) is some(reason) { fail reason }
  made = Bid { seat: @bidder(), amount }
  is_last = @is_last_word()
  if amount != pass { @best = made }
  if not is_last {
    @heard = proof_only(@heard + [made])
    @spoken += 1
    return none
  }

  won = @best
  @purses[won.seat] -= won.amount
  @owners.push(won.seat)
  @sales.push(won)
  @opener = (@opener + 1) % @purses.size
  @spoken = 0
  @heard = proof_only([])
  @best = Bid { seat: @opener, amount: 0 }
  won
}
