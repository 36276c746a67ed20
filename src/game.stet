// A whole game: several days, each with new debts, and purses that carry over.
import random
import ./broker { Broker }
import ./day { Coins }
import ./deal
import ./play
import ./players { Player, names_of }
import ./questions
import ./setup { Setup }
import ./view
import ./winning { winners }

pub type DayCount = Int where it >= 1

const starting_purse: Coins = 50

pub fn run(players: [Player], days: DayCount, seed: Int, is_coached: Bool) {
  // Each day is played in a newly dealt town, with the purses that the day before ended with, and
  // with the next seat going first. Only the last is played as the last.
  claim before play.one_day(town, purses, setup, _) {
    last deal.town_at_dawn returned town
      and deal.town_at_dawn.calls.size == play.one_day.calls.size + 1
      and setup.players == players
      and setup.first == play.one_day.calls.size % players.size
      and setup.is_last_day == (play.one_day.calls.size + 1 == days)
      and if play.one_day called {
        last play.one_day returned purses
      } else {
        purses == List.filled(players.size, starting_purse)
      }
  }

  // The towns come from a stream that starts at the seed, and that nothing else draws from.
  claim before deal.town_at_dawn(rng) {
    if deal.town_at_dawn called {
      last deal.town_at_dawn(left) returned _ and rng == left
    } else {
      rng == random.stream(seed, 0)
    }
  }

  // Nothing else draws a random number, so the odds and the coach can't disturb a broker's guesses.
  claim never uses random.Rng.next except [deal.town_at_dawn, Broker.bid]

  // The winners are named once every day has been played, by the purses at the last dusk.
  claim before view.verdict(named, purses, _) {
    play.one_day.calls.size == days
      and last play.one_day returned purses
      and last winners(purses) returned named
  }

  claim succeeds == view.verdict called

  // The game is only cut short by a question that gets no answer.
  claim fails == questions.ask failed _

  Console.print("ONE BANKNOTE IN TOWN (seed {seed})\n{view.help()}")

  // The brokers draw from their own stream, so that the towns depend on nothing but the seed.
  var towns = random.stream(seed, 0), guesses = random.stream(seed, 1)
  var purses = List.filled(players.size, starting_purse)
  for number in 0..days {
    invariant play.one_day.calls.size == number and deal.town_at_dawn.calls.size == number
    invariant if number > 0 {
      last play.one_day returned purses
    } else {
      purses == List.filled(players.size, starting_purse)
    }

    Console.print("\n=== Day {number + 1} of {days} ===")
    town = deal.town_at_dawn(edit towns)
    first = number % players.size
    setup = Setup { players, first, is_coached, is_last_day: number == days - 1 }
    purses = play.one_day(town, purses, setup, edit guesses)
  }

  Console.print("\n{view.verdict(winners(purses), purses, names_of(players))}")
}

test "the most coins wins, and a tie is shared" {
  names: List<Text> = ["Ann", "Bo", "Cy"]
  expect view.verdict(winners([3, 9, 0]), [3, 9, 0], names) == "Bo wins with 9 coins."
  expect view.verdict(winners([1, 0, 1]), [1, 0, 1], names)
    == "Ann and Cy share the win with 1 coin each."
}
