// Turns the files into lists. Each list is sorted by date and id, so that the order of a file's
// rows never changes the answer.
import unicode
import ./expenses {
  Amount, Category, Charge, Currency, Employee, Foreign, ForeignMoney, Money, Paid, Receipt,
  Statement,
}
import ./rates { Rates }
import ./rows

// No two lines tie, so there's only one such order for the same lines.
spec fn charges_are_ordered(lines: [Charge]) -> Bool {
  lines.all_distinct(line => line.id)
    and lines.sorted((a, b) => (a.posted, a.id) < (b.posted, b.id))
}

spec fn receipts_are_ordered(lines: [Receipt]) -> Bool {
  lines.all_distinct(line => line.id) and lines.sorted((a, b) => (a.date, a.id) < (b.date, b.id))
}

// `home` is the card's currency.
pub fn read_statement(text: Str, home: Currency) -> Statement {
  claim if succeeds {
    charges_are_ordered(result.charges) and charges_are_ordered(result.refunds)
  }

  claim if succeeds {
    every charge in result.charges { charge.given_to is none }
  }

  var statement = Statement {}, ids = Set<Text>()
  rows.each_row(text, ["id", "employee", "date", "merchant", "amount"], row => {
    invariant every line in statement.charges { ids.has(line.id) and line.given_to is none }
    invariant every line in statement.refunds { ids.has(line.id) }
    invariant statement.charges.all_distinct(line => line.id)
    invariant statement.refunds.all_distinct(line => line.id)

    if row.optional("currency") is some(code) and code.upper_ascii() != home {
      fail row.mistake("currency must be {home}")
    }

    signed = read_money(row)
    edit lines = if signed < 0 { statement.refunds } else { statement.charges }
    lines.push(Charge {
      id: row.new_id(edit ids),
      employee: Employee(row.text("employee")),
      posted: row.date("date"),
      merchant: row.text("merchant"),
      amount: Amount(signed.abs()),
    })
  })

  statement.charges.sort_by(charge => (charge.posted, charge.id[..]))
  statement.refunds.sort_by(refund => (refund.posted, refund.id[..]))
  statement
}

pub fn read_receipts(text: Str, exchange: Rates) -> List<Receipt> {
  claim if succeeds { receipts_are_ordered(result) }
  claim if succeeds {
    every receipt in result { receipt.decision is none and receipt.apart.is_empty() }
  }

  var receipts = List<Receipt>(), ids = Set<Text>()
  columns = ["id", "employee", "date", "merchant", "category", "paid", "amount"]
  rows.each_row(text, columns, row => {
    invariant every line in receipts {
      ids.has(line.id) and line.decision is none and line.apart.is_empty()
    }

    invariant receipts.all_distinct(line => line.id)

    foreign = read_foreign(row, exchange)
    receipts.push(Receipt {
      id: row.new_id(edit ids),
      employee: Employee(row.text("employee")),
      date: row.date("date"),
      merchant: row.text("merchant"),
      category: read_category(row),
      paid: Paid.from_name(row.text("paid").lower_ascii())
        else fail row.mistake("paid must be card or cash"),
      amount: if foreign is some(price) { convert(row, price, exchange) } else { read_amount(row) },
      foreign,
      number: read_number(row),
    })
  })

  receipts.sort_by(receipt => (receipt.date, receipt.id[..]))
  receipts
}

// People and spreadsheets add and drop punctuation and leading zeros, so those don't count. A cell
// such as "n/a" or "0" is no number. As one, it would differ from a copy's, and equal other
// receipts'.
fn read_number(row: rows.Row) -> Text? {
  cell = try row.optional("number")
  folded = unicode.name_key(cell)
  parts = unicode.split_where(folded, c => not unicode.is_letter(c) and not unicode.is_digit(c))
  joined = parts.join("")
  number = unicode.split_prefix_where(joined, c => c == '0').1
  has_digit = number.char_list().any(unicode.is_digit)
  if has_digit or is_booking_code(cell) { Text(number) } else { none }
}

// An airline's code has six characters, which may all be letters.
fn is_booking_code(cell: Str) -> Bool {
  cell.size == 6 and cell.bytes.all(byte => byte.is_letter())
}

// An unknown category is refused, since taking a typo for `other` would quietly disallow a tip.
fn read_category(row: rows.Row) -> Category {
  Category.from_name(row.text("category").lower_ascii().replace(" ", "_")) else {
    names = Category.all.map(category => category.name).join(", ")
    fail row.mistake("category must be one of {names}")
  }
}

fn read_money(row: rows.Row) -> Money {
  money = row.decimal<Money>("amount")
    else fail row.mistake("amount must be a number such as 1234.50, in whole cents")
  if not (-expenses.max_amount <= money <= expenses.max_amount) {
    fail row.mistake("amount is more than a billion")
  }

  money
}

fn read_amount(row: rows.Row) -> Amount {
  Amount.of(read_money(row)) else fail row.mistake("amount can't be negative")
}

// Returns none for a receipt in the card's currency, which is what a blank means.
fn read_foreign(row: rows.Row, exchange: Rates) -> Foreign? {
  if row.optional("currency") is none { return none }
  currency = rates.read_currency(row)
  if currency == exchange.home { return none }
  amount = row.decimal<ForeignMoney>("amount")
    else fail row.mistake("amount must be a number such as 1234.50, with up to 3 places")
  if amount < 0 { fail row.mistake("amount can't be negative") }
  Foreign { amount, currency }
}

fn convert(row: rows.Row, price: Foreign, exchange: Rates) -> Amount {
  date = row.date("date")
  rate = exchange.near(price.currency, date) else fail row.mistake(
    "--rates has no rate for {price.currency} within {rates.max_age_days} days of {date}"
  )
  to_cents(price.amount, rate) else fail row.mistake("amount is worth more than a billion")
}

fn to_cents(amount: ForeignMoney, rate: rates.Rate) -> Amount? {
  // It's the nearest cent, and half a cent goes up. The exact product has 15 places.
  claim if result is some(worth) {
    -5_000_000_000_000
        <= amount.units * rate.units - worth.units * 10_000_000_000_000
        < 5_000_000_000_000
      or amount < 0
      or rate < 0
  }

  rounded = try amount.mul_to_places(rate, 2, :half_up)
  Amount.of(try Money.from_decimal(rounded, :half_up))
}
