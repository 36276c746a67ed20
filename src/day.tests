import random
import ./deal
import ./samples { small_town }
import ./town { NotPayable }

fn small_day() -> Day {
  Day(small_town(), owners: [1, 2, 0], purses: [5, 5, 5], turn: 0)
}

test "the commission goes to the claim's owner, and not to whoever steers" {
  var day = small_day()
  for debt in [0, 1, 0, 2] { day.pay(debt) }
  expect day.purses == [15, 25, 15]
  expect day.journey == [0, 1, 0, 2] and day.is_over()
}

test "only a choice uses up a turn" {
  var day = small_day()
  expect day.forced_payment() == 0
  day.pay(0)
  expect day.turn == 0 and day.forced_payment() is none
  day.pay(1)
  expect day.turn == 1
}

test "a dead end finishes the day, though others are still in debt" {
  var day = small_day()
  for debt in [0, 2] { day.pay(debt) }
  expect day.is_over() and day.town.debts[0].owed == 20
  expect day.pay(each(0..3)) fails NotPayable {}
}

type AnyDebt = Int where -1 <= it <= 12

test "a day agrees with a pile of one-note IOUs" (seed: Int, tries: List<AnyDebt>) {
  var rng = random.new(seed)
  town = deal.town_at_dawn(edit rng)
  var day = Day(town, List.filled_by(12, debt => Seat(debt % 3)), [0, 0, 0], 0)

  var ious = List<Int>(), holder = town.holder, purses = [0, 0, 0], choices = 0
  for at, debt in town.debts { ious.append(List.filled(debt.owed / 20, at)) }

  // Trying every debt over and over at the end takes the day to its close.
  for debt in tries.map(debt => Int(debt)) + List.filled_by(12 * ious.size, at => at % 12) {
    holders_ious = ious.filter(iou => town.debts[iou].debtor == holder)
    expect day.is_over() == holders_ious.is_empty()
    if holders_ious.has(debt) {
      day.pay(debt)
      _ = ious.remove(ious.find(debt) else panic("the holder has it"))
      holder = town.debts[debt].creditor
      purses[debt % 3] += 10
      if holders_ious.any(iou => iou != debt) { choices += 1 }
    } else {
      expect day.pay(debt) fails NotPayable {}
    }

    expect day.town.holder == holder and day.turn == choices % 3
    for seat in 0..3 { expect day.purses[seat] == purses[seat] }
    for at, left in day.town.debts { expect left.owed == 20 * ious.count(iou => iou == at) }
  }

  expect day.is_over()
}
