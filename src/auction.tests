test "the highest bidder buys the lot, and is the only one who pays" {
  var auction = Auction([50, 50, 50], opener: 0)
  expect auction.bid(4) is none and auction.bid(9) is none
  expect auction.bid(pass) == Bid { seat: 1, amount: 9 }
  expect auction.purses == [50, 41, 50] and auction.owners == [1]
}

test "a lot that nobody wants goes free to its opener, and the next seat opens the next" {
  var auction = Auction([0, 0, 0], opener: 2)
  for _ in 0..9 { _ = auction.bid(pass) }
  expect auction.owners == [2, 0, 1] and auction.purses == [0, 0, 0]
}

test "a tie or a bid beyond the purse is refused, and the bidder may try again" {
  var auction = Auction([50, 8], opener: 0)
  _ = auction.bid(7)
  expect auction.bid(7) fails :too_low(7)
  expect auction.bid(9) fails :too_dear(8)
  expect auction.bid(8) == Bid { seat: 1, amount: 8 }
  expect auction.purses == [50, 0]
}

type Offer = Int where 0 <= it <= 12

test "an auction agrees with a written list of the bids" (offers: List<Offer>) {
  var auction = Auction([20, 10, 5], opener: 0)
  var purses = [20, 10, 5], owners = List<Int>(), written = List<(Int, Int)>()
  for offer in offers {
    seat = (owners.size + written.size) % 3
    expect auction.bidder() == seat
    if offer > purses[seat] or (offer > 0 and written.any(((_, other)) => other >= offer)) {
      expect auction.bid(offer) fails _
      continue
    }

    _ = auction.bid(offer)
    written.push((seat, offer))
    if written.size == 3 {
      (winner, price) = written.sorted_by(((_, amount)) => -amount)[0]
      purses[winner] -= price
      owners.push(winner)
      written.clear()
    }

    expect auction.owners.map(owner => Int(owner)) == owners
    for at in 0..3 { expect auction.purses[at] == purses[at] }
  }
}
