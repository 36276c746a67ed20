// Puts the game into words. `names` has each player's name, by seat.
import unicode
import ./auction { Auction, Bid, Refusal, pass }
import ./broker { Plan }
import ./day { Coins, Day, Seat, commission, could_earn }
import ./odds { Average, Chance, Odds, at_dusk_if_paid, tenths_per_coin }
import ./review
import ./town { Debt, Resident, Town, note_value }

const journey_names_per_line = 8

pub fn help() -> Text {
  """
    Everyone in town owes somebody, and there's one £{note_value} note to pay with.
    First bid for claims on the debts. Each time the note passes along a debt, it
    pays off £{note_value} and the claim's owner collects {commission} coins. Then take turns
    choosing whom the holder pays. The day ends when the note reaches someone who
    owes nothing, and the claims that are left are worthless. The most coins wins.
    Type a number or "pass" to bid, and a name or its initial to steer the note.
    Type "auto" at a bid to have the rest of that day's bids made for you.
    You can also type "ledger", "odds", "help" or "quit".
    """
}

// There are no commas, so that an amount can be typed back as a bid.
fn coins(amount: Int) -> Text {
  if amount == 1 { "1 coin" } else { "{amount} coins" }
}

expect coins(1) == "1 coin" and coins(1234) == "1234 coins"

fn lines(rows: [List<Text>], alignments: [unicode.Align] = []) -> Text {
  unicode.format_table(rows, alignments).trim_end()
}

// Shows the unpaid debts, with a row for each debtor, and the owners of the claims sold so far.
fn ledger(town: Town, owners: [Seat], names: [Text]) -> Text {
  var rows = List<List<Text>>()
  for resident in Resident.all {
    var unpaid = List<Text>()
    for at, debt in town.debts {
      if debt.debtor != resident or debt.owed == 0 { continue }
      owner = if owners.get(at) is some(seat) { " ({names[seat]})" } else { "" }
      unpaid.push("{debt.creditor.title} £{debt.owed}{owner}")
    }

    marker = if resident == town.holder { "£" } else { "" }
    var row: List<Text> = [marker, resident.title]
    row.push(if unpaid.is_empty() { "is clear" } else { "owes" })
    rows.push(row + unpaid)
  }

  "{lines(rows)}\nThe {town.holder.title} has the note."
}

fn purses(amounts: [Coins], names: [Text]) -> Text {
  "Coins: " + List.filled_by(names.size, seat => "{names[seat]} {amounts[seat]}").join(", ")
}

// Shows how things stand. It's what a player gets by typing "ledger".
pub fn overview(town: Town, owners: [Seat], amounts: [Coins], names: [Text]) -> Text {
  "{ledger(town, owners, names)} {purses(amounts, names)}."
}

pub fn opener(name: Str) -> Text { "{name} opens the bidding, and will steer first." }

pub fn lot(town: Town, number: Int) -> Text {
  debt = town.debts[number]
  "Lot {number + 1} of {town.debts.size}: the {debt.debtor.title} owes the {debt.creditor.title}"
    + " £{debt.owed}, which could earn {coins(could_earn(debt))}."
}

pub fn bid_question(auction: Auction, name: Str) -> Text {
  purse = auction.purses[auction.bidder()]
  "{name}, you have {coins(purse)}. Bid {auction.best.amount + 1} or more, or pass?"
}

pub const not_a_bid = "Type a number of coins that you can afford, or \"pass\"."

pub fn refusal(reason: Refusal) -> Text {
  match reason {
    :too_low(to_beat) => "You have to bid more than {to_beat}."
    :too_dear(purse) => "You only have {coins(purse)}."
  }
}

pub fn on_auto(name: Str) -> Text { "  {name} goes on auto for the rest of today's auction." }

pub fn bid(name: Str, amount: Coins) -> Text {
  if amount == pass { "  {name} passes." } else { "  {name} bids {amount}." }
}

pub fn sale(won: Bid, names: [Text]) -> Text {
  if won.amount == 0 { return "  No bids, so it goes free to {names[won.seat]}." }
  "  Sold to {names[won.seat]} for {coins(won.amount)}."
}

pub const setting_out = "The claims are sold, and the note sets out."

// Lists the holder's creditors, and where the note could go from each.
pub fn steer_question(day: Day, names: [Text]) -> Text {
  var rows = List<List<Text>>()
  for at in day.town.payable() {
    debt = day.town.debts[at]
    after = day.town.after(at)
    onward = after.payable().map(next => {
      "{after.debts[next].creditor.title} ({names[day.owners[next]]})"
    })

    outlook = if onward.is_empty() { "a dead end" } else { "then on to {onward.join(" or ")}" }
    rows.push(["", debt.creditor.title, "£{debt.owed} ({names[day.owners[at]]})", outlook])
  }

  "{names[day.turn]}, whom should the {day.town.holder.title} pay?\n{lines(rows)}"
}

pub const not_a_resident = "Type a creditor's name, or its first letter."

pub fn not_owed(town: Town, resident: Resident) -> Text {
  "The {town.holder.title} owes the {resident.title} nothing."
}

fn tenths(amount: Average) -> Text { "{amount / tenths_per_coin}.{amount % tenths_per_coin}" }

fn percent(chance: Chance) -> Text {
  match chance {
    :percent(number) => "{number}%"
    :almost_never => "<1%"
    :almost_always => ">99%"
  }
}

fn claim_on(debt: Debt) -> Text { route([debt.debtor, debt.creditor]) }

fn averages(amounts: [Average], names: [Text]) -> Text {
  List.filled_by(names.size, seat => "{names[seat]} {tenths(amounts[seat])}").join(", ")
}

// Shows the odds of each unpaid debt, with the owners of the claims sold so far.
pub fn odds_table(odds: Odds, owners: [Seat], amounts: [Coins], names: [Text]) -> Text {
  var rows: List<List<Text>> = [["", "claim", "owed", "owner", "chance", "average"]]
  for at, debt in odds.town.debts {
    if debt.owed == 0 { continue }
    owner = if owners.get(at) is some(seat) { names[seat] } else { "" }
    chance = percent(odds.chance_of_earning(at))
    rows.push(["", claim_on(debt), "£{debt.owed}", owner, chance, tenths(odds.average(at))])
  }

  var keepers = List<Text>()
  for resident in Resident.all {
    chance = odds.chance_of_keeping(resident)
    if chance != :percent(0) { keepers.push("{resident.title} {percent(chance)}") }
  }

  """
    If every choice from here on were made at random:
    {lines(rows, [:left, :left, :right, :left, :right, :right])}
    Who keeps the note: {keepers.join(", ")}.
    Average at dusk: {averages(odds.at_dusk(owners, amounts), names)}.
    """
}

pub fn lot_odds(odds: Odds, number: Int) -> Text {
  "  It averages {tenths(odds.average(number))} coins, and its chance of earning is"
    + " {percent(odds.chance_of_earning(number))}."
}

// Has a line for each of the holder's creditors.
pub fn odds_by_creditor(day: Day, names: [Text]) -> Text {
  day.town.payable()
    .map(debt => {
      "Average at dusk if the {day.town.debts[debt].creditor.title} is paid:"
        + " {averages(at_dusk_if_paid(day, debt), names)}."
    })
    .join("\n")
}

pub fn plan(chosen: Plan, town: Town, name: Str) -> Text {
  match chosen.aim {
    some(:circuit(stops)) => "{name} spots a profitable loop: {route(stops)}."
    some(:dead_end(resident)) => "{name} makes for a dead end at the {resident.title}'s door."
    none => "{name} sends the note to the {town.debts[chosen.debt].creditor.title}."
  }
}

// Tells of the latest payment, which was made along this debt.
pub fn payment(day: Day, paid: Int, names: [Text]) -> Text {
  debt = day.town.debts[paid]
  left = if debt.owed == 0 { "paid off" } else { "£{debt.owed} to go" }
  "{"{day.journey.size}".pad_start(3)}. The {debt.debtor.title} pays the {debt.creditor.title}"
    + " ({left}). {names[day.owners[paid]]} collects {commission}."
}

fn route(stops: [Resident]) -> Text { stops.map(stop => stop.title).join(" → ") }

pub fn dusk(day: Day) -> Text {
  stops = day.journey.map(debt => day.town.debts[debt].debtor) + [day.town.holder]
  journey = stops.chunks(journey_names_per_line).map(part => route(part)).join(" →\n  ")
  cleared = day.journey.size * note_value
  left = day.town.debts.sum(debt => Int(debt.owed))
  """
    The {day.town.holder.title} owes nothing and keeps the note. Its journey today:
      {journey}
    One £{note_value} note paid off £{cleared} of the town's £{cleared + left} of debt.
    """
}

// Accounts for the day, given what each player had at dawn.
pub fn accounts(dawn: [Coins], auction: Auction, day: Day, names: [Text]) -> Text {
  var rows: List<List<Text>> = [["", "", "at dawn", "spent", "collected", "at dusk"]]
  for seat, name in names {
    spent = dawn[seat] - auction.purses[seat]
    collected = day.purses[seat] - auction.purses[seat]
    rows.push(["", name, "{dawn[seat]}", "{spent}", "{collected}", "{day.purses[seat]}"])
  }

  lines(rows, [:left, :left, :right, :right, :right, :right])
}

// Reviews every claim, given the odds at the auction.
pub fn claims_review(odds: Odds, auction: Auction, day: Day, names: [Text]) -> Text {
  proved require day.owners == auction.owners and day.outset.purses == auction.purses

  var rows: List<List<Text>> = [["", "claim", "owner", "cost", "average", "earned", "profit"]]
  for at, outcome in review.outcomes(auction, day) {
    rows.push([
      "",
      claim_on(day.town.debts[at]),
      names[outcome.owner],
      "{outcome.cost}",
      tenths(odds.average(at)),
      "{outcome.earned}",
      "{outcome.earned - outcome.cost}",
    ])
  }

  "How the claims did:\n{lines(rows, [:left, :left, :left, :right, :right, :right, :right])}"
}

pub fn verdict(winners: [Seat], amounts: [Coins], names: [Text]) -> Text {
  who = winners.map(seat => names[seat]).join(" and ")
  fortune = coins(amounts[winners[0]])
  if winners.size == 1 {
    "{who} wins with {fortune}."
  } else {
    "{who} share the win with {fortune} each."
  }
}
