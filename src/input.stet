// Turns the files into lists. Each list is sorted by date and id, so that the order of a file's
// rows never changes the answer.
import ./expenses { Amount, Charge, Employee, Money }
import ./rows

pub fn read_charges(text: Str) -> List<Charge> {
  var charges = List<Charge>(), ids = Set<Text>()
  rows.each_row(text, ["id", "employee", "date", "merchant", "amount"], row => {
    charges.push(Charge {
      id: row.new_id(edit ids),
      employee: Employee(row.text("employee")),
      posted: row.date("date"),
      merchant: row.text("merchant"),
      amount: read_amount(row),
    })
  })

  charges.sort_by(charge => (charge.posted, charge.id[..]))
  charges
}

fn read_amount(row: rows.Row) -> Amount {
  money = row.decimal<Money>("amount")
    else fail row.mistake("amount must be a number such as 1234.50, in whole cents")
  Amount.of(money) else fail row.mistake("amount must be from 0 to a billion")
}
