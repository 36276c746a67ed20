// Debts and a town that several modules' tests share.
import ./town { Debt, Pounds, Resident, Town }

pub fn owes(debtor: Resident, creditor: Resident, owed: Pounds = 20) -> Debt {
  Debt { debtor, creditor, owed }
}

// The Baker and the Smith owe each other, and the Miller owes nothing.
pub fn small_town() -> Town {
  Town([owes(:baker, :smith, 40), owes(:smith, :baker), owes(:smith, :miller)], :baker)
}
