// Turns the files into lists. Each list is sorted by date and id, so that the order of a file's
// rows never changes the answer.
import ./expenses { Amount, Category, Charge, Employee, Money, Paid, Receipt }
import ./rows

pub fn read_charges(text: Str) -> List<Charge> {
  var charges = List<Charge>(), ids = Set<Text>()
  rows.each_row(text, ["id", "employee", "date", "merchant", "amount"], row => {
    charges.push(Charge {
      id: row.new_id(edit ids),
      employee: Employee(row.text("employee")),
      posted: row.date("date"),
      merchant: row.text("merchant"),
      amount: read_amount(row),
    })
  })

  charges.sort_by(charge => (charge.posted, charge.id[..]))
  charges
}

pub fn read_receipts(text: Str) -> List<Receipt> {
  var receipts = List<Receipt>(), ids = Set<Text>()
  columns = ["id", "employee", "date", "merchant", "category", "paid", "amount"]
  rows.each_row(text, columns, row => {
    receipts.push(Receipt {
      id: row.new_id(edit ids),
      employee: Employee(row.text("employee")),
      date: row.date("date"),
      merchant: row.text("merchant"),
      category: read_category(row),
      paid: Paid.from_name(row.text("paid").lower_ascii())
        else fail row.mistake("paid must be card or cash"),
      amount: read_amount(row),
    })
  })

  receipts.sort_by(receipt => (receipt.date, receipt.id[..]))
  receipts
}

// An unknown category is refused, since taking a typo for `other` would quietly disallow a tip.
fn read_category(row: rows.Row) -> Category {
  Category.from_name(row.text("category").lower_ascii().replace(" ", "_")) else {
    names = Category.all.map(category => category.name).join(", ")
    fail row.mistake("category must be one of {names}")
  }
}

fn read_amount(row: rows.Row) -> Amount {
  money = row.decimal<Money>("amount")
    else fail row.mistake("amount must be a number such as 1234.50, in whole cents")
  Amount.of(money) else fail row.mistake("amount must be from 0 to a billion")
}
