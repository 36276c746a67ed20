// Puts a question to a person at the keyboard, until they give an answer that's allowed.
import io
import system
import ./answer
import ./auction { Auction }
import ./dawn { Dawn }
import ./day { Coins, Day }
import ./odds { Odds }
import ./players { names_of }
import ./setup { Setup }
import ./view

// Why a game stopped before its end.
pub type Stop = quit | input_ended

// What a person settles on at a bid question.
pub type Reply = bid(Coins) | auto

spec fn is_request(line: Str) -> Bool {
  answer.abbreviates(line, "ledger")
    or answer.abbreviates(line, "odds")
    or answer.abbreviates(line, "help")
    or line == "?"
}

// Asks until the player types something other than a request for information, and returns that.
// The odds are only worked out if they're asked for.
fn ask(question: Str, overview: Str, odds: fn() -> Text) -> Text {
  claim if succeeds {
    last io.read_stdin_line returned some(typed) and result == answer.tidy(typed)
  }

  // It only gives up if the player quits, or the input ends or can't be read.
  claim if fails {
    io.read_stdin_line failed _
      or last io.read_stdin_line returned none
      or (last io.read_stdin_line returned some(typed) and answer.tidy(typed) == "quit")
  }

  // No line is passed over unless it's a request.
  claim before io.read_stdin_line(_) {
    every io.read_stdin_line returned line {
      line is some(typed) and is_request(answer.tidy(typed))
    }
  }

  loop {
    Console.print(question)
    typed = io.read_stdin_line(system.no_limit) else fail Stop.input_ended
    line = answer.tidy(typed)
    if line == "quit" { fail Stop.quit }
    if answer.abbreviates(line, "ledger") {
      Console.print(overview)
    } else if answer.abbreviates(line, "odds") {
      Console.print(odds())
    } else if answer.abbreviates(line, "help") or line == "?" {
      Console.print(view.help())
    } else {
      return line
    }
  }
}

pub fn ask_for_bid(auction: Auction, setup: Setup, edit dawn: Dawn) -> Reply {
  claim if succeeds and result is :bid(amount) { auction.refusal(amount) is none }

  // The reply is the one that was typed, and only an answer that isn't allowed is asked for again.
  claim if succeeds {
    last ask returned line and match result {
      :bid(amount) => answer.bid(line) == amount
      :auto => line == "auto"
    }
  }

  claim before ask(_, _, _) {
    every ask returned line {
      line != "auto" and if answer.bid(line) is some(amount) { auction.refusal(amount) is not none }
    }
  }

  claim fails == ask failed _
  claim dawn.town == old dawn.town

  names = names_of(setup.players)
  question = view.bid_question(auction, names[auction.bidder()])
  loop {
    line = ask(question, view.overview(dawn.town, auction.owners, auction.purses, names), () => {
      view.odds_table(dawn.odds(), auction.owners, auction.purses, names)
    })

    if line == "auto" { return :auto }
    amount = answer.bid(line) else {
      Console.print(view.not_a_bid)
      continue
    }

    reason = auction.refusal(amount) else return :bid(amount)
    Console.print(view.refusal(reason))
  }
}

pub fn ask_for_payment(day: Day, setup: Setup) -> Int {
  claim if succeeds { day.town.can_pay(result) }

  // The note goes to the creditor who was named, and only a name that isn't allowed is asked for
  // again.
  claim if succeeds {
    last ask returned line and answer.resident(line) == day.town.debts[result].creditor
  }

  claim before ask(_, _, _) {
    every ask returned line {
      every at, debt in day.town.debts {
        if day.town.can_pay(at) { answer.resident(line) != debt.creditor }
      }
    }
  }

  claim fails == ask failed _

  town = day.town
  names = names_of(setup.players)
  var question = view.steer_question(day, names)
  if setup.is_coached { question += "\n{view.odds_by_creditor(day, names)}" }
  loop {
    line = ask(question, view.overview(town, day.owners, day.purses, names), () => {
      view.odds_table(Odds(town), day.owners, day.purses, names)
        + "\n{view.odds_by_creditor(day, names)}"
    })

    creditor = answer.resident(line) else {
      Console.print(view.not_a_resident)
      continue
    }

    for debt in town.payable() {
      if town.debts[debt].creditor == creditor { return debt }
    }

    Console.print(view.not_owed(town, creditor))
  }
}

test "a request can't be mistaken for a move" {
  word = each("ledger", "odds", "help", "?", "auto")
  for size in 1..=word.size {
    expect answer.bid(word[..size]) is none and answer.resident(word[..size]) is none
  }
}
