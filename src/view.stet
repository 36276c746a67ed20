// Puts the game into words.
import unicode
import ./town { Resident, Town }

// Shows the unpaid debts, with a row for each debtor.
pub fn ledger(town: Town) -> Text {
  var rows = List<List<Text>>()
  for resident in Resident.all {
    unpaid = town.debts.filter(debt => debt.debtor == resident and debt.owed > 0)
    marker = if resident == town.holder { "  £" } else { "" }
    var row: List<Text> = [marker, resident.title]
    row.push(if unpaid.is_empty() { "owes nothing" } else { "owes" })
    for debt in unpaid { row.push("{debt.creditor.title} £{debt.owed}") }
    rows.push(row)
  }

  unicode.format_table(rows, []).trim_end()
}
