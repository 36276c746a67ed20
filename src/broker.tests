import ./deal
import ./samples { owes }
import ./town { Debt }

// The Baker can pay the Miller, which ends the day, or send the note round a loop first.
fn fork(owners: List<Seat>) -> Day {
  debts: List<Debt> = [
    owes(:baker, :miller),
    owes(:baker, :smith),
    owes(:smith, :tailor),
    owes(:tailor, :baker),
  ]
  Day(Town(debts, :baker), owners, purses: [0, 0], turn: 0)
}

test "a broker takes a loop that it profits from, even by way of a rival's claim" {
  expect each(Broker.all).steer(fork([0, 1, 0, 0]), is_last_day: false)
    == Plan { debt: 1, aim: :circuit([:baker, :smith, :tailor, :baker]) }
}

test "a broker takes a dead end to keep a rival from a loop" {
  expect each(Broker.all).steer(fork([1, 0, 1, 1]), is_last_day: false)
    == Plan { debt: 0, aim: :dead_end(:miller) }
}

test "a broker doesn't call it a dead end where the note would only be waiting for a choice" {
  // Pip looks no further than the Smith's door, but the Smith has two creditors to pay.
  debts: List<Debt> = [
    owes(:baker, :miller),
    owes(:baker, :smith),
    owes(:smith, :miller),
    owes(:smith, :tailor),
  ]
  day = Day(Town(debts, :baker), owners: [1, 0, 1, 1], purses: [0, 0], turn: 0)
  expect Broker.pip.steer(day, is_last_day: false) == Plan { debt: 1, aim: none }
}

test "a broker doesn't call a loop profitable if it only breaks even" {
  debts: List<Debt> = [owes(:baker, :miller), owes(:baker, :smith), owes(:smith, :baker)]
  day = Day(Town(debts, :baker), owners: [1, 0, 1], purses: [0, 0], turn: 0)
  expect aim_of(day, day.after(1).after(2)) is none
}

test "foresight sees what a rival would do with the note" {
  // Seat 0 collects if the Baker pays the Smith, but seat 1 then steers along three of its own.
  debts: List<Debt> = [
    owes(:baker, :miller),
    owes(:baker, :smith),
    owes(:smith, :miller),
    owes(:smith, :tailor),
    owes(:tailor, :grocer),
    owes(:grocer, :miller),
  ]
  day = Day(Town(debts, :baker), owners: [1, 0, 0, 1, 1, 1], purses: [0, 0], turn: 0)
  expect Broker.pip.steer(day, is_last_day: false).debt == 1
  expect each(Broker.quill, Broker.sable).steer(day, is_last_day: false).debt == 0
}

// Paying the Doctor or the Miller ends the day, with 10 coins for seat 2. Paying the Smith is
// better for seat 0's lead over both rivals together: it collects 10, though seat 1 then
// collects 20.
fn last_choice(purses: List<Coins>) -> Day {
  debts: List<Debt> = [
    owes(:baker, :doctor),
    owes(:baker, :miller),
    owes(:baker, :smith),
    owes(:smith, :tailor),
    owes(:tailor, :grocer),
  ]
  Day(Town(debts, :baker), owners: [2, 2, 0, 1, 1], purses, turn: 0)
}

test "on the last day, a broker gives up its usual choice for the first sure one" {
  broker = each(Broker.all)
  day = last_choice([30, each(21, 30), each(0, 20)])
  expect broker.steer(day, is_last_day: false) == Plan { debt: 2, aim: :dead_end(:grocer) }
  expect broker.steer(day, is_last_day: true) == Plan { debt: 0, aim: none }
}

test "a broker keeps its usual choice and its aim if that's sure too, or if nothing is" {
  day = last_choice([30, each(0, 20, 31), 0])
  expect each(Broker.all).steer(day, is_last_day: true) == Plan { debt: 2, aim: :dead_end(:grocer) }
}

test "a broker's moves are legal, and a loop that it names is really there" (
  seed: Int,
  broker: Broker,
  is_last_day: Bool,
) {
  var rng = random.new(seed)
  town = deal.town_at_dawn(edit rng)
  var day = Day(town, List.filled_by(12, _ => Seat(rng.below(3))), [0, 0, 0], 0)
  while not day.is_over() {
    plan = broker.steer(day, is_last_day)
    if plan.aim is some(:circuit(stops)) {
      expect stops.first() == day.town.holder and stops.last() == day.town.holder
      expect stops[1] == day.town.debts[plan.debt].creditor
      for at in 1..stops.size {
        expect day.town.debts.any(debt => {
          debt.debtor == stops[at - 1] and debt.creditor == stops[at] and debt.owed > 0
        })
      }
    }

    day.pay(plan.debt)
  }
}

// The note goes from the Baker to the Smith twice, and never gets to the Miller.
fn shuttle() -> Town {
  Town([owes(:baker, :smith, 40), owes(:smith, :baker), owes(:miller, :baker)], :baker)
}

// Returns the broker's answer after these bids, at a table of two.
fn answer_to(broker: Broker, bids: [Coins], purse: Coins = 50) -> Coins {
  var auction = Auction([50, purse], 0), rng = random.new(1)
  for amount in bids { _ = auction.bid(amount) }
  broker.bid(auction, shuttle(), 0, edit rng)
}

test "with the last word, a broker bids just enough, up to the claim's worth and its own purse" {
  broker = each(Broker.all)
  expect answer_to(broker, [pass]) == 1
  expect answer_to(broker, [19]) == 20
  expect answer_to(broker, [20]) == pass
  expect answer_to(broker, [5], purse: 5) == pass
}

test "a broker that speaks first leaves itself a profit" {
  expect Broker.all.map(broker => Int(answer_to(broker, []))) == [19, 12, 16]
}

test "a broker won't pay for a debt that the note can't reach" {
  expect answer_to(each(Broker.all), [pass, pass, pass, pass]) == pass
}

// Returns each broker's coins after a day on which they had 50 each.
fn contest(brokers: [Broker], seed: Int) -> List<Coins> {
  var rng = random.new(seed)
  town = deal.town_at_dawn(edit rng)
  first = seed % brokers.size
  var auction = Auction(List.filled(brokers.size, Coins(50)), first)
  while auction.lot() < town.debts.size {
    _ = auction.bid(brokers[auction.bidder()].bid(auction, town, first, edit rng))
  }

  var day = Day(town, auction.owners, auction.purses, first)
  while not day.is_over() {
    day.pay(brokers[day.turn].steer(day, is_last_day: false).debt)
  }

  day.purses
}

test "over many days, the broker that looks furthest makes the most" {
  set_time_limit(180s)
  days = List.filled_by(60, seed => contest(Broker.all, seed))
  totals = List.filled_by(3, seat => days.sum(purses => Int(purses[seat])))
  expect totals[0] < totals[1] < totals[2]
}
