// The second seat is to speak, with this purse, after the first has bid `best`.
fn facing(best: Coins, purse: Coins) -> Auction {
  var auction = Auction([50, purse], opener: 0)
  _ = auction.bid(best)
  auction
}

test "the bid is three quarters of the average, rounded down" {
  (average, amount) = each((86, 6), (40, 3), (39, 2), (14, 1), (13, 0), (0, 0), (400, 30))
  expect bid_for(facing(best: pass, purse: 50), average) == amount
}

test "a bid that wouldn't beat the best is a pass" {
  expect bid_for(facing(best: 5, purse: 50), 86) == 6
  expect bid_for(facing(best: each(6, 7), purse: 50), 86) == pass
}

test "a bid that's more than the purse is cut to the whole purse" {
  purse = each(3, 5, 6)
  expect bid_for(facing(best: 2, purse: purse), 86) == purse
}

test "a purse that can't beat the best bid passes" {
  expect bid_for(facing(best: 2, purse: each(0, 1, 2)), 86) == pass
  expect bid_for(facing(best: pass, purse: 0), 86) == pass
}
