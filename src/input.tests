import random
import ./rates
import ./rows { Mistake }

const charge_columns = "id,employee,date,merchant,amount\n"

fn read_charges(text: Str) -> List<Charge> { read_statement(text, "USD").charges }

test "columns may come in any case and order, with others among them" {
  text =
    "\u{feff}Amount, Merchant ,Note,Date,Employee,ID\r\n12.5,\"A, B\",x,2026-03-02, Ann ,C1\r\n"
  [charge] = read_charges(text + ",,,,,\r\n") else panic("there's one charge")
  expect (charge.id, charge.employee.name, charge.merchant) == ("C1", "Ann", "A, B")
  expect charge.amount == 12.50
}

test "charges are sorted by date and id" {
  text = "C3,Ann,2026-03-02,A,1\nC2,Ann,2026-03-02,A,1\nC9,Ann,2026-03-01,A,1\n"
  expect read_charges(charge_columns + text).map(charge => charge.id) == ["C9", "C2", "C3"]
}

test "a negative amount is a refund" {
  statement = read_statement("{charge_columns}C1,Ann,2026-03-02,A,-5\n", "USD")
  expect statement.charges.is_empty() and statement.refunds.map(refund => refund.amount) == [5]
}

test "a bad charge is refused, with its line" {
  (line, message) = each(
    ("C1,Ann,2026-03-02,A,1", "the id C1 is used twice"),
    ("C2,,2026-03-02,A,1", "employee is blank"),
    ("C2,Ann,2026-02-30,A,1", "date must be a date such as 2026-03-31"),
    ("C2,Ann,2026-03-02,A,1.005", "amount must be a number such as 1234.50, in whole cents"),
    ("C2,Ann,2026-03-02,A,1.2E+3", "amount must be a number such as 1234.50, in whole cents"),
    ("C2,Ann,2026-03-02,A,1.2e3", "amount must be a number such as 1234.50, in whole cents"),
    ("C2,Ann,2026-03-02,A,1000000000.01", "amount is more than a billion"),
    ("C2,Ann,2026-03-02,A,-92233720368547758.08", "amount is more than a billion"),
  )
  expect read_charges("{charge_columns}C1,Ann,2026-03-01,A,1\n{line}\n") fails Mistake(mistake)
    and mistake == Mistake { line: 3, message }
}

test "a missing column is refused even if there are no rows" {
  expect read_charges("id,employee,date,amount\n") fails Mistake {
    line: 1,
    message: "there's no column called merchant",
  }

  expect read_charges("") fails Mistake { line: 1, .. }
}

test "a thousands separator without quotes is refused" {
  expect read_charges("{charge_columns}C1,Ann,2026-03-01,A,1,200.00\n") fails Mistake {
    line: 2,
    ..,
  }
}

fn read_all(text: Str) -> List<Receipt> {
  table_text = "date,currency,rate\n2026-03-01,EUR,1.085\n2026-03-01,KWD,3.25\n"
  read_receipts(text, rates.read_rates(table_text, "USD"))
}

const receipt_columns = "id,employee,date,merchant,category,paid,amount\n"

test "a receipt's words may be in any case" {
  [receipt] = read_all("{receipt_columns}R1,Ann,2026-03-02,Hertz,Car Rental,CASH,80\n")
    else panic("there's one receipt")
  expect receipt.category == :car_rental and receipt.paid == :cash and receipt.amount == 80
}

test "a bad receipt is refused, with its line" {
  (line, start) = each(
    ("R1,Ann,2026-03-02,A,resturant,cash,1", "category must be one of restaurant, taxi, hotel,"),
    ("R1,Ann,2026-03-02,A,taxi,cheque,1", "paid must be card or cash"),
    ("R1,Ann,2026-03-02,A,taxi,,1", "paid is blank"),
    ("R1,Ann,2026-03-02,A,taxi,cash,-1", "amount can't be negative"),
  )
  expect read_all(receipt_columns + line) fails Mistake(mistake)
    and mistake.line == 2
    and mistake.message.starts_with(start)
}

fn read_priced(amount: Str, currency: Str) -> Receipt {
  read_all("currency,{receipt_columns}{currency},R1,Ann,2026-03-02,A,taxi,cash,{amount}")[0]
}

test "a foreign receipt is valued at the reference rate, to the nearest cent" {
  expect read_priced("1", "eur").amount == 1.09
  expect read_priced("1.005", "KWD").amount == 3.27
  expect read_priced("1.005", "KWD").foreign == Foreign { amount: 1.005, currency: "KWD" }
  expect read_priced("1", each("", "USD")).foreign is none
}

test "a foreign receipt takes the rate of its own day" {
  days = "date,currency,rate\n2026-03-01,EUR,1\n2026-03-02,EUR,2\n2026-03-03,EUR,3\n"
  text = "currency,{receipt_columns}EUR,R1,Ann,2026-03-02,A,taxi,cash,10"
  expect read_receipts(text, rates.read_rates(days, "USD"))[0].amount == 20
}

test "a foreign receipt that can't be valued is refused" {
  (amount, currency, message) = each(
    ("1", "GBP", "--rates has no rate for GBP within 31 days of 2026-03-02"),
    ("1.0005", "EUR", "amount must be a number such as 1234.50, with up to 3 places"),
    ("-0.001", "EUR", "amount can't be negative"),
    ("1000000000", "EUR", "amount is worth more than a billion"),
    ("9000000000000000", "KWD", "amount is worth more than a billion"),
  )
  expect read_priced(amount, currency) fails Mistake(mistake) and mistake.message == message
}

test "a receipt's number is compared without its case or a #" {
  text =
    "number,{receipt_columns}#A17,R1,Ann,2026-03-02,A,taxi,cash,1\n,R2,Ann,2026-03-02,A,taxi,cash,1"
  expect read_all(text).map(receipt => receipt.number) == ["a17", none]
}

test "a # by itself is no number" {
  expect read_all("number,{receipt_columns}#,R1,Ann,2026-03-02,A,taxi,cash,1")[0].number is none
}

test "refunds and receipts are sorted by date and id too" {
  text = "C3,Ann,2026-03-02,A,-1\nC2,Ann,2026-03-02,A,-1\nC9,Ann,2026-03-01,A,-1\n"
  expect read_statement(charge_columns + text, "USD").refunds.map(refund => refund.id)
    == ["C9", "C2", "C3"]
  expect read_all(receipt_columns + text.replace("-1\n", "taxi,cash,1\n")).map(line => line.id)
    == ["C9", "C2", "C3"]
}

type Day = Int where 1 <= it <= 3
type Cents = Int where -200 <= it <= 200

test "every row is read once, and their order changes nothing" (
  drawn: List<(Day, Cents)>,
  seed: u64,
) {
  var charges = List<Text>(), receipts = List<Text>(), rng = random.new(seed)
  for at, (day, cents) in drawn {
    charges.push("{at},Ann,2026-03-0{day},A,{Money.units(cents)}\n")
    receipts.push("{at},Ann,2026-03-0{day},A,taxi,cash,{Money.units(cents.abs())}\n")
  }

  statement = read_statement(charge_columns + charges.join(""), "USD")
  read = read_all(receipt_columns + receipts.join(""))
  expect statement.charges.size + statement.refunds.size == drawn.size and read.size == drawn.size
  for at, (_, cents) in drawn {
    lines = if cents < 0 { statement.refunds } else { statement.charges }
    expect lines.any(line => line.id == "{at}" and line.amount.units == cents.abs())
    expect read.any(line => line.id == "{at}" and line.amount.units == cents.abs())
  }

  rng.shuffle(edit charges)
  rng.shuffle(edit receipts)
  expect read_statement(charge_columns + charges.join(""), "USD") == statement
  expect read_all(receipt_columns + receipts.join("")) == read
}

fn number_in(cell: Str) -> Text? {
  quoted = "\"{cell.replace("\"", "\"\"")}\""
  read_all("number,{receipt_columns}{quoted},R1,Ann,2026-03-02,A,taxi,cash,1")[0].number
}

expect number_in("QXZKLM") == "qxzklm"
expect number_in(each("0", "000", "no #no", "aaaaß")) is none

type Printed = Int where 1 <= it <= 999_999

// Types a number with zeros before it, and a mark among its digits.
fn typed(number: Printed, width: u8, at: u8, mark: Str) -> Text {
  digits = number.zero_pad(width % 10)
  cut = at % (digits.size + 1)
  "{digits[..cut]}{mark}{digits[cut..]}"
}

test "numbers are the same just if their digits are, however they're typed" (
  one: Printed,
  other: Printed,
  width: u8,
  at: u8,
) {
  read = number_in(typed(one, width, at, each("", "#", "-", " ", "/", ".", "'")))
  expect read is not none and read == number_in("{one}")
  expect (read == number_in("{other}")) == (one == other)
}

test "a cell with no digit is no number, unless it could be a booking's code" (words: Text) {
  cell = unicode.split_where(words, unicode.is_digit).join("")
  if unicode.trim(cell).char_count() != 6 { expect number_in(cell) is none }
}
