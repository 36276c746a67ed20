// A whole game: several days, each with new debts, and purses that carry over.
import random
import ./day { Coins, Seat }
import ./deal
import ./play
import ./players { Player, names_of }
import ./view

pub type DayCount = Int where it >= 1

const starting_purse: Coins = 50

pub fn run(players: [Player], days: DayCount, seed: Int) {
  Console.print("ONE BANKNOTE IN TOWN (seed {seed})\n{view.help()}")

  // The brokers draw from their own stream, so that the towns depend on nothing but the seed.
  var towns = random.stream(seed, 0), guesses = random.stream(seed, 1)
  var purses = List.filled(players.size, starting_purse)
  for number in 0..days {
    Console.print("\n=== Day {number + 1} of {days} ===")
    town = deal.town_at_dawn(edit towns)
    purses = play.one_day(town, purses, number % players.size, players, edit guesses)
  }

  Console.print("\n{view.verdict(winners(purses), purses, names_of(players))}")
}

fn winners(purses: [Coins]) -> List<Seat> {
  claim every seat in 0..purses.size {
    result.has(seat) == every other in purses { other <= purses[seat] }
  }

  var found = List<Seat>()
  for seat, purse in purses {
    if purses.all(other => other <= purse) { found.push(seat) }
  }

  found
}

test "the most coins wins, and a tie is shared" {
  names: List<Text> = ["Ann", "Bo", "Cy"]
  expect view.verdict(winners([3, 9, 0]), [3, 9, 0], names) == "Bo wins with 9 coins."
  expect view.verdict(winners([1, 0, 1]), [1, 0, 1], names)
    == "Ann and Cy share the win with 1 coin each."
}
