import random
import ./deal
import ./samples { owes }
import ./town { Debt }

// The Baker has to pay the Smith. Then the note goes to the Miller, or round once more and then to
// the Miller. It can't reach the Tailor.
fn two_journeys() -> Day {
  debts: List<Debt> = [
    owes(:baker, :smith, 80),
    owes(:smith, :baker),
    owes(:smith, :miller, 60),
    owes(:tailor, :baker),
  ]
  Day(Town(debts, :baker), owners: [0, 1, 0, 1], purses: [5, 7], turn: 0)
}

test "each creditor is equally likely, whatever the amounts" {
  odds = Odds(two_journeys().town)
  expect List.filled_by(4, debt => odds.average(debt)) == [150, 50, 100, 0]
  expect List.filled_by(4, debt => odds.chance_of_earning(debt))
    == [:percent(100), :percent(50), :percent(100), :percent(0)]
  expect odds.chance_of_keeping(:miller) == :percent(100)
  expect odds.chance_of_keeping(:baker) == :percent(0)
}

test "an average at dusk counts the claims sold so far, and a payment's own commission" {
  var day = two_journeys()
  expect Odds(day.town).at_dusk([1], day.purses) == [50, 220]
  day.pay(0)
  expect at_dusk_if_paid(day, 1) == [350, 170] and at_dusk_if_paid(day, 2) == [250, 70]
}

fn chance_in_10000(part: Int) -> Chance { chance(Integer.from_int(part), Integer.from_int(10_000)) }

test "halves go up, and nothing is rounded to 0% or 100%" {
  expect chance_in_10000(0) == :percent(0) and chance_in_10000(10_000) == :percent(100)
  expect chance_in_10000(each(1, 49)) == :almost_never
  expect chance_in_10000(50) == :percent(1) and chance_in_10000(250) == :percent(3)
  expect chance_in_10000(9949) == :percent(99)
  expect chance_in_10000(each(9950, 9999)) == :almost_always
}

test "a chance can be too near to certain for a float to tell" {
  whole = Integer.from_int(2).pow(200)
  expect chance(whole.sub_int(1), whole) == :almost_always
}

// One way for the day to go, which has one chance in `one_in`.
data Journey { paid: List<Int>, keeper: Resident, one_in: Int }

// A slow model, which lists every journey that begins as this one does.
fn journeys(debts: [Debt], so_far: Journey) -> List<Journey> {
  open = List.filled_by(debts.size, at => Int(at)).filter(at => {
    debts[at].debtor == so_far.keeper
      and debts[at].owed > 20 * so_far.paid.count(paid => paid == at)
  })

  if open.is_empty() { return [so_far] }
  one_in = so_far.one_in * open.size
  open.flat_map(at => {
    journeys(debts, Journey { paid: so_far.paid + [at], keeper: debts[at].creditor, one_in })
  })
}

// Rounds to a whole number, with halves going up.
fn mean(all: [Journey], amount: fn(Journey) -> Int) -> Int {
  var whole = 1, sum = i128(0)
  for journey in all { whole = whole / whole.gcd(journey.one_in) * journey.one_in }
  for journey in all { sum += i128(whole / journey.one_in) * amount(journey) }
  Int((2 * sum + whole) / (2 * i128(whole)))
}

fn how_often(all: [Journey], happens: fn(Journey) -> Bool) -> Chance {
  percent = mean(all, journey => if happens(journey) { 100 } else { 0 })
  if percent == 0 and all.any(happens) { return :almost_never }
  if percent == 100 and not all.all(happens) { return :almost_always }
  :percent(percent)
}

type Notes = Int where 0 <= it <= 2

test "the odds agree with a list of every journey" (seed: Int, notes: [Notes; 12]) {
  // A town as it's dealt has too many journeys to list, so this one has smaller debts.
  var rng = random.new(seed)
  dealt = deal.town_at_dawn(edit rng)
  debts = List.filled_by(12, at => Debt { ..dealt.debts[at], owed: 40 - 20 * notes[at] })
  odds = Odds(Town(debts, dealt.holder))
  all = journeys(debts, Journey { paid: [], keeper: dealt.holder, one_in: 1 })
  for debt in 0..12 {
    expect odds.average(debt) == mean(all, journey => 100 * journey.paid.count(at => at == debt))
    expect odds.chance_of_earning(debt) == how_often(all, journey => journey.paid.has(debt))
  }

  for resident in Resident.all {
    expect odds.chance_of_keeping(resident) == how_often(all, journey => journey.keeper == resident)
  }

  at_dusk = odds.at_dusk(List.filled_by(12, debt => Seat(debt % 3)), [0, 1, 2])
  for seat in 0..3 {
    expect at_dusk[seat]
      == mean(all, journey => 10 * seat + 100 * journey.paid.count(at => at % 3 == seat))
  }
}

test "a holder may owe anyone from one creditor to the whole town" {
  creditors = Resident.all[1..each(2..=Resident.all.size)]
  odds = Odds(Town(creditors.map(creditor => owes(:baker, creditor)), :baker))
  expect odds.average(0) == [100, 50, 33, 25, 20, 17][creditors.size - 1]
}

test "the largest debts are no trouble, even when there are many loops" {
  // The first has the most positions of 2,500 towns that were tried. The second has the widest
  // choice.
  shortcuts: List<(Int, Int)> =
    each([(0, 2), (0, 3), (0, 6), (2, 0), (3, 0)], [(0, 2), (0, 3), (0, 4), (0, 5), (0, 6)])
  ring = List.filled_by(7, at => (Int(at), Int((at + 1) % 7)))
  debts = (ring + shortcuts).map(((from, to)) => owes(Resident.all[from], Resident.all[to], 80))

  // The Doctor only gets the note from the Baker, and can always pass it on.
  odds = Odds(Town(debts, :baker))
  expect 0 < odds.average(0) < 400 and odds.average(1) == odds.average(0)
  expect odds.chance_of_keeping(:doctor) == :percent(0)
}
