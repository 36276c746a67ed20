// The town's debts, and the one banknote that pays them.

pub const note_value = 20  // in pounds

// No two begin with the same letter, so a player can name one by its initial.
pub table Resident | title: Str {
  baker            | "Baker"
  doctor           | "Doctor"
  farmer           | "Farmer"
  grocer           | "Grocer"
  miller           | "Miller"
  smith            | "Smith"
  tailor           | "Tailor"
}

// The note can't be split and nobody has change, so a debt is a whole number of notes.
pub type Pounds = Int where it >= 0 and it % note_value == 0

pub data Debt { debtor: Resident, creditor: Resident, owed: Pounds } where debtor != creditor

// A debt is known by its position in `debts`, where it stays even once it's paid off.
pub type Town { pub readonly debts: List<Debt>, pub readonly holder: Resident }

pub data NotPayable {}

pub fn Town.new(take debts: List<Debt>, holder: Resident) -> Town { Town { debts, holder } }

pub fn Town.can_pay(self, debt: Int) -> Bool {
  claim result
    == (0 <= debt < @debts.size and @debts[debt].debtor == @holder and @debts[debt].owed > 0)

  @debts.get(debt) is some(found) and found.debtor == @holder and found.owed >= note_value
}

// How many unpaid debts the note's holder has.
pub spec fn options(town: Town) -> Int {
  town.debts.count(debt => debt.debtor == town.holder and debt.owed > 0)
}

// Returns the debts that the note can move along next.
pub fn Town.payable(self) -> List<Int> {
  claim every debt in result { @can_pay(debt) }
  claim every debt in 0..@debts.size {
    if @can_pay(debt) { result.has(debt) }
  }

  claim every at in 1..result.size { result[at - 1] < result[at] }
  claim result.size == options(self)

  var found = List<Int>()
  for debt in 0..@debts.size {
    if @can_pay(debt) { found.push(debt) }
  }

  found
}

pub fn Town.is_dead_end(self) -> Bool {
  claim result == every debt in @debts {
    if debt.debtor == @holder { debt.owed == 0 }
  }

  not @debts.any(debt => debt.debtor == @holder and debt.owed > 0)
}

// What a resident is owed, less what they owe, plus the note if they hold it.
pub spec fn net_worth(town: Town, resident: Resident) -> Int {
  town.debts.sum(debt => if debt.creditor == resident { debt.owed } else { 0 })
    - town.debts.sum(debt => if debt.debtor == resident { debt.owed } else { 0 })
    + (if town.holder == resident { note_value } else { 0 })
}

// Says that the note went along this debt, took its value off it, and left the other debts alone.
pub spec fn is_payment(before: Town, after: Town, debt: Int) -> Bool {
  0 <= debt < before.debts.size
    and after.debts.size == before.debts.size
    and before.holder == before.debts[debt].debtor
    and after.holder == before.debts[debt].creditor
    and every at, was in before.debts {
      after.debts[at].debtor == was.debtor
        and after.debts[at].creditor == was.creditor
        and after.debts[at].owed == was.owed - (if at == debt { note_value } else { 0 })
    }
}

pub fn Town.pay(edit self, debt: Int) {
  claim succeeds == (old self).can_pay(debt)
  claim if succeeds { is_payment(old self, self, debt) } else { self == old self }

  // Nobody in town is left richer or poorer.
  claim every resident: Resident { net_worth(self, resident) == net_worth(old self, resident) }

  if not @can_pay(debt) { fail NotPayable {} }
  @debts[debt].owed -= note_value
  @holder = @debts[debt].creditor
}

// Returns the town as it would be if this debt were paid.
pub fn Town.after(self, debt: Int) -> Town {
  claim is_payment(self, result, debt)

  var next = copy self
  next.pay(debt) catch _ { panic("the debt is payable") }
  next
}
