import ./samples { small_town }

test "a payment takes one note off the debt, and hands the note to the creditor" {
  var town = small_town()
  town.pay(0)
  expect town.holder == :smith
  expect town.debts.map(debt => Int(debt.owed)) == [20, 20, 20]
  expect town.payable() == [1, 2]
}

test "only the holder's debts can be paid" {
  var town = small_town()
  expect town.pay(each(-1, 1, 2, 3)) fails NotPayable {}
  expect town == small_town()
}

test "a debt that's paid off can't be paid again" {
  var town = small_town()
  for debt in [0, 1, 0] { town.pay(debt) }
  expect town.payable() == [2]
  expect town.pay(1) fails NotPayable {}
}

test "the note stops only with someone who owes nothing" {
  var town = small_town()
  for debt in [0, 2] {
    expect not town.is_dead_end()
    town.pay(debt)
  }

  expect town.is_dead_end() and town.payable().is_empty()
}
