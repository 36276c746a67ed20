// The computer players. They try their ideas out on copies of the day, under its own rules.
import ./day { Day, Seat }
import ./town { Resident }

// `foresight` is how many choices a broker looks ahead, counting everyone's.
pub table Broker | title: Str | foresight: Size {
  pip            | "Pip"      | 1
  quill          | "Quill"    | 3
  sable          | "Sable"    | 6
}

// A dead end that's more payments away than this is too uncertain to be worth announcing.
const nearby = 4

pub type Aim =
  | circuit(List<Resident>)  // a profitable loop, from the holder and back to them
  | dead_end(Resident)

pub data Plan { debt: Int, aim: Aim? }

pub fn Broker.steer(self, day: Day) -> Plan {
  require not day.is_over()
  claim day.town.can_pay(result.debt)

  (debt, future) = best_choice(day, @foresight)
  Plan { debt, aim: aim_of(day, future) }
}

// How far a seat is ahead of the others, added up over all of them.
fn lead(day: Day, seat: Seat) -> Int { day.purses.sum(purse => day.purses[seat] - purse) }

fn after(day: Day, debt: Int) -> Day {
  var next = copy day
  next.pay(debt) catch _ { panic("brokers only try payable debts") }
  next
}

// Returns the payment that's best for whoever has the turn, and the day that it should lead to.
fn best_choice(day: Day, choices: Int) -> (Int, Day) {
  claim day.town.can_pay(result.0)

  payable = day.town.payable()
  futures = payable.map(debt => foresee(after(day, debt), choices - 1))
  best = futures.find_max_by(future => lead(future, day.turn)) else panic("the day isn't over")
  (payable[best], futures[best])
}

// Returns the day after this many more choices, if everyone steers for their own lead. Forced
// payments don't count, so even a short look follows a chain of them to its end.
fn foresee(take day: Day, choices: Int) -> Day {
  while day.forced_payment() is some(debt) { day = after(day, debt) }
  if choices == 0 or day.is_over() { day } else { best_choice(day, choices).1 }
}

fn aim_of(day: Day, future: Day) -> Aim? {
  route = future.journey[day.journey.size..]
  var then = copy day, stops: List<Resident> = [day.town.holder]
  for debt in route {
    then = after(then, debt)
    stops.push(then.town.holder)
    if then.town.holder == day.town.holder {
      if lead(then, day.turn) > lead(day, day.turn) { return :circuit(stops) }
      break
    }
  }

  if future.is_over() and route.size <= nearby { :dead_end(future.town.holder) } else { none }
}
