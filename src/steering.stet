// Passes the note at the terminal until dusk, with each choice from a person or a broker.
import ./broker { Broker }
import ./day { Day }
import ./players { names_of }
import ./questions { ask_for_payment }
import ./setup { Setup }
import ./town { options }
import ./view

fn next_payment(day: Day, setup: Setup) -> Int {
  require not day.is_over() and setup.players.size == day.purses.size
  claim if succeeds { day.town.can_pay(result) }

  // A forced payment is made without asking. A choice is made by the player who has the turn.
  claim if options(day.town) == 1 {
    succeeds and questions.ask never called and Broker.steer never called
  }

  claim if succeeds and options(day.town) > 1 {
    match setup.players[day.turn].broker {
      some(broker) => questions.ask never called
        and last Broker.steer(broker, day, setup.is_last_day) returned plan
        and plan.debt == result
      none => last ask_for_payment(day) returned result
    }
  }

  claim ask_for_payment.calls.size <= 1
  claim fails == questions.ask failed _

  if day.forced_payment() is some(debt) { return debt }
  player = setup.players[day.turn]
  broker = player.broker else return ask_for_payment(day, setup)
  plan = broker.steer(day, setup.is_last_day)
  Console.print(view.plan(plan, day.town, player.name))
  plan.debt
}

// Says that `now` follows from `start` by the payments that were settled on, and no others.
spec fn is_up_to_date(now: Day, start: Day) -> Bool {
  now.outset == start.outset
    and now.owners == start.owners
    and now.journey == start.journey + next_payment.calls.filter_map(call => call.result)
}

pub fn pass_the_note(edit day: Day, setup: Setup) {
  // Unless a player leaves, the day goes on for as long as the holder has someone to pay.
  claim if succeeds { day.is_over() }
  claim fails == questions.ask failed _
  claim day.outset == old day.outset and day.owners == old day.owners

  // The journey is made of the payments that were settled on, each in the day as it then stood.
  claim before next_payment(now, given) { given == setup and is_up_to_date(now, old day) }

  claim if succeeds { is_up_to_date(day, old day) }

  while not day.is_over() {
    debt = next_payment(day, setup)
    day.pay(debt) catch _ { panic("the payment was checked") }
    Console.print(view.payment(day, debt, names_of(setup.players)))
  }
}
