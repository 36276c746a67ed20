// The part of a day when the note travels: whose turn it is, and who collects each commission.
import ./town { Debt, Town, is_payment, note_value, options }

pub const commission = 10  // in coins

pub type Seat = Int where it >= 0
pub type Coins = Int where it >= 0

// How things stood when the note set out.
pub data Outset { town: Town, purses: List<Coins> }

pub type Day {
  pub readonly town: Town,
  pub readonly owners: List<Seat>,  // who holds the claim on each debt
  pub readonly purses: List<Coins>,
  pub readonly turn: Seat,               // who makes the next choice
  pub readonly journey: List<Int> = [],  // the debt of each payment so far

  pub readonly outset: ProofOnly<Outset>,
}
  claim @owners.size == @town.debts.size and @turn < @purses.size
  claim every owner in @owners { owner < @purses.size }

  // The journey is unbroken, and leads to whoever has the note.
  claim every debt in @journey { 0 <= debt < @town.debts.size }
  claim every at in 1..@journey.size {
    @town.debts[@journey[at - 1]].creditor == @town.debts[@journey[at]].debtor
  }
  claim if @journey.last() is some(debt) { @town.debts[debt].creditor == @town.holder }
  claim @outset.town.holder
    == if @journey.first() is some(debt) { @town.debts[debt].debtor } else { @town.holder }

  // The journey accounts for every change to a debt or a purse.
  claim @outset.town.debts.size == @town.debts.size and @outset.purses.size == @purses.size
  claim every at, was in @outset.town.debts {
    @town.debts[at].debtor == was.debtor
      and @town.debts[at].creditor == was.creditor
      and @town.debts[at].owed == was.owed - note_value * @journey.count(debt => debt == at)
  }
  claim every seat, purse in @purses {
    purse == @outset.purses[seat] + collected(@journey, @owners, seat)
  }

// One commission for each payment that went along a claim of this seat's.
pub spec fn collected(journey: [Int], owners: [Seat], seat: Int) -> Int {
  commission * journey.count(debt => owners.get(debt) == seat)
}

// Says that `future` is this same day, after any number of further payments.
pub spec fn leads_to(day: Day, future: Day) -> Bool {
  future.outset == day.outset
    and future.owners == day.owners
    and day.journey.size <= future.journey.size
    and future.journey[..day.journey.size] == day.journey
}

// What the claim on a debt earns if all of the debt is paid, which is a commission for each note.
pub fn could_earn(debt: Debt) -> Coins {
  claim result * note_value == debt.owed * commission

  debt.owed / note_value * commission
}

pub fn Day.new(
  take town: Town,
  take owners: List<Seat>,
  take purses: List<Coins>,
  turn: Seat,
) -> Day {
  require owners.size == town.debts.size and turn < purses.size
  require owners.all(owner => owner < purses.size)
  claim result.town == town and result.owners == owners and result.purses == purses
  claim result.turn == turn and result.journey.is_empty()
  claim result.outset == Outset { town, purses }

  spec outset = Outset { town, purses }
  Day { town, owners, purses, turn, outset: proof_only(outset) }
}

pub fn Day.is_over(self) -> Bool {
  claim result == every debt in @town.debts {
    if debt.debtor == @town.holder { debt.owed == 0 }
  }

  @town.is_dead_end()
}

// Returns the debt that has to be paid next, if the holder has just one creditor left.
pub fn Day.forced_payment(self) -> Int? {
  claim (result is not none) == (options(@town) == 1)
  claim if result is some(debt) { @town.can_pay(debt) }

  [only] = @town.payable() else return none
  only
}

pub fn Day.pay(edit self, debt: Int) {
  claim succeeds == (old self).town.can_pay(debt)
  claim if fails { self == old self }
  claim if succeeds {
    is_payment(old @town, @town, debt) and @journey == old @journey + [debt]
  }

  // The claim's owner gets one commission, whoever steered, and no other purse changes.
  claim @owners == old @owners and @purses.size == old @purses.size and @outset == old @outset
  claim if succeeds {
    every seat, purse in @purses {
      purse == (old @purses)[seat] + (if seat == @owners[debt] { commission } else { 0 })
    }
  }

  claim if succeeds { @purses.sum() == (old @purses).sum() + commission }

  // A choice passes the turn to the next seat, and a forced payment leaves it where it is.
  claim if succeeds {
    @turn == if options(old @town) > 1 { (old @turn + 1) % @purses.size } else { old @turn }
  }

  was_choice = @forced_payment() is none
  @town.pay(debt)
  @journey.push(debt)
  @purses[@owners[debt]] += commission
  if was_choice { @turn = (@turn + 1) % @purses.size }
}

// Returns the day as it would be if this debt were paid.
pub fn Day.after(self, debt: Int) -> Day {
  claim leads_to(self, result) and result.journey == @journey + [debt]
  claim result.town.holder == @town.debts[debt].creditor
  claim result.purses.sum() == @purses.sum() + commission

  var next = copy self
  next.pay(debt) catch _ { panic("the debt is payable") }
  next
}
