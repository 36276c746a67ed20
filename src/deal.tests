fn town_for(seed: Int) -> Town {
  var rng = random.new(seed)
  town_at_dawn(edit rng)
}

test "everyone owes somebody at dawn, and the first payment is a choice" (seed: Int) {
  town = town_for(seed)
  for resident in Resident.all { expect town.debts.any(debt => debt.debtor == resident) }
  expect town.debts.all(debt => debt.owed > 0)
  expect town.payable().size > 1
}

test "there are twelve debts, and a debtor and a creditor pick out just one" (seed: Int) {
  town = town_for(seed)
  expect town.debts.size == 12
  expect Set.of(town.debts.map(debt => (debt.debtor, debt.creditor))).size == 12
}

test "debts are £20 to £80" (seed: Int) {
  expect town_for(seed).debts.all(debt => 20 <= debt.owed <= 80)
}

test "the note can reach everyone" (seed: Int) {
  town = town_for(seed)
  var reached = Set.of([town.holder])
  for _ in Resident.all {
    for debt in town.debts {
      if reached.has(debt.debtor) { reached.add(debt.creditor) }
    }
  }

  expect reached.size == Resident.all.size
}
