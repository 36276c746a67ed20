// Who wins. The verdict and the brokers both ask here, so a broker can only steer for a win that
// the game would award.
import ./day { Coins, Seat }

// The most coins wins, and a tie is shared.
pub fn is_winner(purses: [Coins], seat: Seat) -> Bool {
  require seat < purses.size
  claim result == every other in purses { other <= purses[seat] }

  purses.all(other => other <= purses[seat])
}

pub fn winners(purses: [Coins]) -> List<Seat> {
  claim every seat in 0..purses.size { result.has(seat) == is_winner(purses, seat) }
  claim every seat in result {
    seat < purses.size and result.count(other => other == seat) == 1
  }

  var found = List<Seat>()
  for seat in 0..purses.size {
    if is_winner(purses, seat) { found.push(seat) }
  }

  found
}
