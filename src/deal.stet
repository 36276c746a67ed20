// Makes up the debts that the town wakes up to.
import random
import ./town { Debt, Pounds, Resident, Town }

// With 2, 3, 4 or 6 players, everyone gets to bid last equally often.
const debt_count = 12

// Smaller debts make for days with too few choices, and larger ones put dead ends out of sight.
const amounts: List<Pounds> = [20, 40, 60, 60, 80]

// It uses nothing but `rng`, so that a seed always deals the same towns.
pub fn town_at_dawn(edit rng: random.Rng) -> Town uses nothing {
  var residents = copy Resident.all
  rng.shuffle(edit residents)

  // A ring of debts through the whole town has everyone owe somebody, and lets the note reach them.
  var pairs = List<(Resident, Resident)>(), shortcuts = List<(Resident, Resident)>()
  for at, debtor in residents {
    next = residents[(at + 1) % residents.size]
    pairs.push((debtor, next))
    for creditor in residents {
      if creditor != debtor and creditor != next { shortcuts.push((debtor, creditor)) }
    }
  }

  pairs.append(rng.sample(shortcuts, debt_count - pairs.size))
  pairs.sort_by(((debtor, creditor)) => (Int(debtor), Int(creditor)))

  var debts = List<Debt>()
  for (debtor, creditor) in pairs {
    debts.push(Debt { debtor, creditor, owed: amounts[rng.below(amounts.size)] })
  }

  // The note starts with someone who has a choice of whom to pay.
  torn = residents.filter(resident => debts.count(debt => debt.debtor == resident) > 1)
  holder = rng.choice(torn) else panic("there are more debts than residents")
  Town(debts, holder)
}
