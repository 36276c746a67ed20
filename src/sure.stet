// Which payments would make sure of a win for whoever has the turn, if the game ends at dusk.
import ./day { Coins, Day, could_earn }
import ./odds { Odds }
import ./town { Town }

// Returns the debts after which every journey ends in a win, in the ledger's order.
pub fn sure_payments(day: Day) -> List<Int> {
  day.town.payable().filter(debt => Odds(day.town.after(debt)).is_certain(dusk => wins(day, dusk)))
}

// A shared win counts.
fn wins(day: Day, dusk: Town) -> Bool {
  purses = purses_at(day, dusk)
  purses.all(other => other <= purses[day.turn])
}

// The purses depend on how much of each debt gets paid, and not on the order of the payments.
fn purses_at(day: Day, dusk: Town) -> List<Coins> {
  var purses = copy day.purses
  for debt, owner in day.owners {
    purses[owner] += could_earn(day.town.debts[debt]) - could_earn(dusk.debts[debt])
  }

  purses
}
