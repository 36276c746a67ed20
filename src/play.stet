// Plays one day at the terminal: the auction, the note's journey, and the accounts.
import random
import ./auction { spent }
import ./bidding { sell_claims }
import ./dawn { Dawn }
import ./day { Coins, Day, collected }
import ./players { names_of }
import ./questions
import ./setup { Setup }
import ./steering { pass_the_note }
import ./town { Town }
import ./view

// Plays from dawn to dusk, and returns the purses.
pub fn one_day(town: Town, purses: [Coins], setup: Setup, edit rng: random.Rng) -> List<Coins> {
  // The note sets out with the owners and purses that the auction ended with, and with everyone in
  // the seat that they bid from.
  claim before pass_the_note(day, given) {
    last sell_claims(purses, setup, morning) returned auction
      and morning.town == town
      and given == setup
      and day.town == town
      and day.turn == setup.first
      and day.journey.is_empty()
      and day.owners == auction.owners
      and day.purses == auction.purses
  }

  // A purse at dusk is the purse at dawn, less its winning bids, plus a commission for each
  // payment along the claims that they bought.
  claim if succeeds {
    result.size == purses.size
      and last sell_claims returned auction
      and any pass_the_note(day, _) returned _ {
        day.is_over() and day.outset.town == town and every seat, purse in result {
          purse
            == purses[seat]
              - spent(auction.sales, seat)
              + collected(day.journey, auction.owners, seat)
        }
      }
  }

  // The review is of the same auction and day as the accounts, and has the odds at dawn.
  claim before view.claims_review(odds, auction, day, _) {
    odds.town == town and last view.accounts(auction.start.purses, auction, day) returned _
  }

  claim sell_claims.calls.size <= 1 and pass_the_note.calls.size <= 1
  claim fails == questions.ask failed _

  names = names_of(setup.players)
  Console.print(view.overview(town, [], purses, names))
  Console.print(view.opener(names[setup.first]))
  var dawn = Dawn(town)
  auction = sell_claims(purses, setup, edit dawn, edit rng)

  var day = Day(town, auction.owners, auction.purses, setup.first)
  Console.print("\n{view.setting_out}")
  Console.print("{view.overview(town, day.owners, day.purses, names)}\n")
  pass_the_note(edit day, setup)

  Console.print("\n{view.dusk(day)}\n\n{view.accounts(purses, auction, day, names)}")
  if setup.is_coached {
    Console.print("\n{view.claims_review(dawn.odds(), auction, day, names)}")
  }

  day.purses
}
