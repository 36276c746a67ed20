import random
import ./day { Seat }
import ./deal
import ./town { Debt }

// A slow model, which plays out every journey that begins with this debt.
fn always_wins(day: Day, debt: Int, seat: Seat) -> Bool {
  var next = copy day
  next.pay(debt) catch _ { panic("the debt is payable") }
  if next.is_over() { return next.purses.max() == next.purses[seat] }
  next.town.payable().all(then => always_wins(next, then, seat))
}

test "the sure payments agree with playing out every journey" (seed: Int) {
  // A town as it's dealt has too many journeys to play out, so this one has smaller debts. The
  // purses are close, so that there are ties and wins by one coin.
  var rng = random.new(seed)
  dealt = deal.town_at_dawn(edit rng)
  debts = dealt.debts.map(debt => Debt { ..debt, owed: 20 + 20 * rng.below(2) })
  seats = 2 + rng.below(3)
  owners = List.filled_by(12, _ => Seat(rng.below(seats)))
  purses = List.filled_by(seats, _ => Coins(10 * rng.below(3) + rng.below(2)))
  var day = Day(Town(debts, dealt.holder), owners, purses, 0)
  while rng.choice(day.town.payable()) is some(next) {
    expect sure_payments(day) == day.town.payable().filter(debt => always_wins(day, debt, day.turn))
    day.pay(next)
  }
}
