// Plays one day at the terminal.
import io
import random
import system
import ./answer
import ./auction { Auction, Start, pass, spent }
import ./auto { Auto, is_highest_within }
import ./broker { Broker }
import ./day { Coins, Day, Seat, collected, could_earn }
import ./odds { Odds }
import ./players { Player, names_of }
import ./town { Town, options }
import ./view

// Why a game stopped before its end.
pub type Stop = quit | input_ended

// What a person settles on at a bid question.
type Reply = bid(Coins) | auto

spec fn is_request(line: Str) -> Bool {
  answer.abbreviates(line, "ledger")
    or answer.abbreviates(line, "odds")
    or answer.abbreviates(line, "help")
    or line == "?"
}

// Asks until the player types something other than a request for information, and returns that.
// The odds are only worked out if they're asked for.
fn ask(question: Str, overview: Str, odds: fn() -> Text) -> Text {
  claim if succeeds {
    last io.read_stdin_line returned some(typed) and result == answer.tidy(typed)
  }

  // It only gives up if the player quits, or the input ends or can't be read.
  claim if fails {
    io.read_stdin_line failed _
      or last io.read_stdin_line returned none
      or (last io.read_stdin_line returned some(typed) and answer.tidy(typed) == "quit")
  }

  // No line is passed over unless it's a request.
  claim before io.read_stdin_line(_) {
    every io.read_stdin_line returned line {
      line is some(typed) and is_request(answer.tidy(typed))
    }
  }

  loop {
    Console.print(question)
    typed = io.read_stdin_line(system.no_limit) else fail Stop.input_ended
    line = answer.tidy(typed)
    if line == "quit" { fail Stop.quit }
    if answer.abbreviates(line, "ledger") {
      Console.print(overview)
    } else if answer.abbreviates(line, "odds") {
      Console.print(odds())
    } else if answer.abbreviates(line, "help") or line == "?" {
      Console.print(view.help())
    } else {
      return line
    }
  }
}

fn ask_for_bid(auction: Auction, town: Town, names: [Text]) -> Reply {
  claim if succeeds and result is :bid(amount) { auction.refusal(amount) is none }

  // The reply is the one that was typed, and only an answer that isn't allowed is asked for again.
  claim if succeeds {
    last ask returned line and match result {
      :bid(amount) => answer.bid(line) == amount
      :auto => line == "auto"
    }
  }

  claim before ask(_, _, _) {
    every ask returned line {
      line != "auto" and if answer.bid(line) is some(amount) { auction.refusal(amount) is not none }
    }
  }

  claim fails == ask failed _

  question = view.bid_question(auction, names[auction.bidder()])
  loop {
    line = ask(question, view.overview(town, auction.owners, auction.purses, names), () => {
      view.odds_table(Odds(town), auction.owners, auction.purses, names)
    })

    if line == "auto" { return :auto }
    amount = answer.bid(line) else {
      Console.print(view.not_a_bid)
      continue
    }

    reason = auction.refusal(amount) else return :bid(amount)
    Console.print(view.refusal(reason))
  }
}

fn ask_for_payment(day: Day, names: [Text], is_coached: Bool) -> Int {
  claim if succeeds { day.town.can_pay(result) }

  // The note goes to the creditor who was named, and only a name that isn't allowed is asked for
  // again.
  claim if succeeds {
    last ask returned line and answer.resident(line) == day.town.debts[result].creditor
  }

  claim before ask(_, _, _) {
    every ask returned line {
      every at, debt in day.town.debts {
        if day.town.can_pay(at) { answer.resident(line) != debt.creditor }
      }
    }
  }

  claim fails == ask failed _

  town = day.town
  var question = view.steer_question(day, names)
  if is_coached { question += "\n{view.odds_by_creditor(day, names)}" }
  loop {
    line = ask(question, view.overview(town, day.owners, day.purses, names), () => {
      view.odds_table(Odds(town), day.owners, day.purses, names)
        + "\n{view.odds_by_creditor(day, names)}"
    })

    creditor = answer.resident(line) else {
      Console.print(view.not_a_resident)
      continue
    }

    for debt in town.payable() {
      if town.debts[debt].creditor == creditor { return debt }
    }

    Console.print(view.not_owed(town, creditor))
  }
}

spec fn has_asked_for_auto(seat: Seat) -> Bool {
  any ask_for_bid(auction, _, _) returned :auto { auction.bidder() == seat }
}

fn next_bid(
  auction: Auction,
  town: Town,
  first: Seat,
  players: [Player],
  edit auto: Auto,
  edit rng: random.Rng,
) -> Coins {
  claim if succeeds { auction.refusal(result) is none }

  // The bid is the bidder's own. A person is asked, unless they're on auto or can't afford to
  // raise.
  claim if succeeds {
    match players[auction.bidder()].broker {
      some(broker) =>
        ask never called and last Broker.bid(broker, auction, town, first) returned result
      none if (old auto).seats.has(auction.bidder()) =>
        ask never called and last Auto.bid(auto, auction) returned result
      none if auction.purses[auction.bidder()] > auction.best.amount => {
        last ask_for_bid(auction) returned reply and match reply {
          :bid(amount) => result == amount
          :auto => last Auto.bid(auto, auction) returned result
        }
      }
      none => ask never called and result == pass
    }
  }

  // Nobody goes on auto but by asking for it, and nobody comes off it.
  claim auto.town == old auto.town
  claim every seat: Seat {
    auto.seats.has(seat) == ((old auto).seats.has(seat) or has_asked_for_auto(seat))
  }

  claim ask_for_bid.calls.size <= 1
  claim fails == ask failed _

  seat = auction.bidder()
  if players[seat].broker is some(broker) { return broker.bid(auction, town, first, edit rng) }
  if auto.seats.has(seat) { return auto.bid(auction) }

  // There's no point in asking someone who can't afford to raise.
  if auction.purses[seat] <= auction.best.amount { return pass }
  if ask_for_bid(auction, town, names_of(players)) is :bid(amount) { return amount }

  Console.print(view.on_auto(players[seat].name))
  auto.take_over(seat)
  auto.bid(auction)
}

// Says that auto has this town, and just the people who have asked for it.
spec fn follows_requests(auto: Auto, town: Town, players: [Player]) -> Bool {
  auto.town == town and every seat: Seat {
    auto.seats.has(seat) == has_asked_for_auto(seat)
      and if auto.seats.has(seat) { seat < players.size and players[seat].broker is none }
  }
}

fn sell_claims(
  town: Town,
  purses: [Coins],
  first: Seat,
  players: [Player],
  coaching: Odds?,
  edit rng: random.Rng,
) -> Auction {
  // The auction starts with the purses at dawn, and sells every claim.
  claim if succeeds {
    result.start == Start { purses, opener: first } and result.owners.size == town.debts.size
  }

  // Each bid that a player settles on is made once, as it is, and is accepted.
  claim before Auction.bid(auction, amount) {
    last next_bid(auction, town, first, players) returned amount
      and next_bid.calls.size == Auction.bid.calls.size + 1
  }

  claim if succeeds { next_bid.calls.size == Auction.bid.calls.size }
  claim Auction.bid never failed
  claim fails == ask failed _

  // No bid that's made in a broker's name is more than the claim could earn.
  claim before Auction.bid(auction, amount) {
    if players[auction.bidder()].broker is not none {
      amount <= could_earn(town.debts[auction.lot()])
    }
  }

  // Auto only bids for someone who has asked for it in this auction, and they aren't asked again.
  claim before Auto.bid(_, auction) { has_asked_for_auto(auction.bidder()) }
  claim before ask_for_bid(auction, _, _) { not has_asked_for_auto(auction.bidder()) }

  // From then on, no bid in their name is more than three quarters of the lot's average. Nor do
  // they pass, or bid less, when they could have made a higher bid within that.
  claim before Auction.bid(auction, amount) {
    if has_asked_for_auto(auction.bidder()) {
      last Odds.average(used, auction.lot()) returned average
        and used.town == town
        and is_highest_within(amount, auction, average)
    }
  }

  var auction = Auction(purses, first), auto = Auto(town)
  while auction.lot() < town.debts.size {
    invariant follows_requests(auto, town, players)

    Console.print("\n{view.lot(town, auction.lot())}")
    if coaching is some(odds) { Console.print(view.lot_odds(odds, auction.lot())) }
    loop {
      invariant follows_requests(auto, town, players)

      name = players[auction.bidder()].name
      amount = next_bid(auction, town, first, players, edit auto, edit rng)
      sale = auction.bid(amount) catch _ { panic("the bid was checked") }
      Console.print(view.bid(name, amount))
      if sale is some(won) {
        Console.print(view.sale(won, names_of(players)))
        break
      }
    }
  }

  auction
}

fn next_payment(day: Day, players: [Player], is_coached: Bool, is_last_day: Bool) -> Int {
  require not day.is_over() and players.size == day.purses.size
  claim if succeeds { day.town.can_pay(result) }

  // A forced payment is made without asking. A choice is made by the player who has the turn.
  claim if options(day.town) == 1 { succeeds and ask never called and Broker.steer never called }
  claim if succeeds and options(day.town) > 1 {
    match players[day.turn].broker {
      some(broker) => ask never called
        and last Broker.steer(broker, day, is_last_day) returned plan
        and plan.debt == result
      none => last ask_for_payment(day) returned result
    }
  }

  claim ask_for_payment.calls.size <= 1
  claim fails == ask failed _

  if day.forced_payment() is some(debt) { return debt }
  player = players[day.turn]
  broker = player.broker else return ask_for_payment(day, names_of(players), is_coached)
  plan = broker.steer(day, is_last_day)
  Console.print(view.plan(plan, day.town, player.name))
  plan.debt
}

// Says that `now` follows from `start` by the payments that were settled on, and no others.
spec fn is_up_to_date(now: Day, start: Day) -> Bool {
  now.outset == start.outset
    and now.owners == start.owners
    and now.journey == start.journey + next_payment.calls.filter_map(call => call.result)
}

fn pass_the_note(edit day: Day, players: [Player], is_coached: Bool, is_last_day: Bool) {
  // Unless a player leaves, the day goes on for as long as the holder has someone to pay.
  claim if succeeds { day.is_over() }
  claim fails == ask failed _
  claim day.outset == old day.outset and day.owners == old day.owners

  // The journey is made of the payments that were settled on, each in the day as it then stood.
  claim before next_payment(now, seated, _, is_last) {
    seated == players and is_last == is_last_day and is_up_to_date(now, old day)
  }

  claim if succeeds { is_up_to_date(day, old day) }

  while not day.is_over() {
    debt = next_payment(day, players, is_coached, is_last_day)
    day.pay(debt) catch _ { panic("the payment was checked") }
    Console.print(view.payment(day, debt, names_of(players)))
  }
}

// Plays from dawn to dusk, and returns the purses. The `first` seat opens the bidding and steers
// first.
pub fn one_day(
  town: Town,
  purses: [Coins],
  first: Seat,
  players: [Player],
  is_coached: Bool,
  is_last_day: Bool,
  edit rng: random.Rng,
) -> List<Coins> {
  // The note sets out with the owners and purses that the auction ended with, and with everyone in
  // the seat that they bid from.
  claim before pass_the_note(day, seated, _, is_last) {
    last sell_claims(town, purses, first, players) returned auction
      and seated == players
      and is_last == is_last_day
      and day.town == town
      and day.turn == first
      and day.journey.is_empty()
      and day.owners == auction.owners
      and day.purses == auction.purses
  }

  // A purse at dusk is the purse at dawn, less its winning bids, plus a commission for each
  // payment along the claims that they bought.
  claim if succeeds {
    result.size == purses.size
      and last sell_claims returned auction
      and any pass_the_note(day, _, _, _) returned _ {
        day.is_over() and day.outset.town == town and every seat, purse in result {
          purse
            == purses[seat]
              - spent(auction.sales, seat)
              + collected(day.journey, auction.owners, seat)
        }
      }
  }

  // The review is of the same auction and day as the accounts, and has the odds at dawn.
  claim before view.claims_review(odds, auction, day, _) {
    odds.town == town and last view.accounts(auction.start.purses, auction, day) returned _
  }

  claim sell_claims.calls.size <= 1 and pass_the_note.calls.size <= 1
  claim fails == ask failed _

  names = names_of(players)
  Console.print(view.overview(town, [], purses, names))
  Console.print(view.opener(names[first]))
  coaching: Odds? = if is_coached { Odds(town) } else { none }
  auction = sell_claims(town, purses, first, players, coaching, edit rng)

  var day = Day(town, auction.owners, auction.purses, first)
  Console.print("\n{view.setting_out}")
  Console.print("{view.overview(town, day.owners, day.purses, names)}\n")
  pass_the_note(edit day, players, is_coached, is_last_day)

  Console.print("\n{view.dusk(day)}\n\n{view.accounts(purses, auction, day, names)}")
  if coaching is some(odds) {
    Console.print("\n{view.claims_review(odds, auction, day, names)}")
  }

  day.purses
}

test "a request can't be mistaken for a move" {
  word = each("ledger", "odds", "help", "?", "auto")
  for size in 1..=word.size {
    expect answer.bid(word[..size]) is none and answer.resident(word[..size]) is none
  }
}
