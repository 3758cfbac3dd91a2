// What the two lists hold.
import text_search
import time
import unicode

// An amount in the card's currency.
pub type Money = Decimal(2)

// The limit is far above any expense, and keeps totals and percentages from overflowing.
pub const max_amount: Money = 1_000_000_000

pub type Amount = Money where 0 <= it <= max_amount

pub type Currency = Text
  where it.size == 3 and it.bytes.all(byte => byte is 'A'..='Z'), "must be a code such as EUR"

// Some currencies, such as the Kuwaiti dinar, have three places.
pub type ForeignMoney = Decimal(3)

pub data Foreign { amount: ForeignMoney, currency: Currency }

// The two lists may spell a name differently, so people are compared by `key`.
pub data Employee { name: Text, key: Text }

pub fn Employee.new(name: Str) -> Employee {
  words = if name.cut(',') is (surname, some(given)) and not given.has(',') {
    unicode.words(given) + unicode.words(surname)
  } else {
    unicode.words(name)
  }

  Employee { name, key: without_accents(unicode.name_key(words.join(" "))) }
}

// Only Latin letters lose their marks. In other scripts, a mark often makes another letter.
fn without_accents(take name: Text) -> Text {
  if name.is_ascii() { return name }

  var plain = ""
  for marked in unicode.graphemes(name) {
    letter = marked.char_list()[0]
    plain += if unicode.script(letter) is :latin {
      text_search.fold("{letter}")
    } else {
      Text(marked)
    }
  }

  plain
}

// In JSON, an employee is just a name.
pub Employee is StandIn {
  fn stand_in(self) -> Text { @name }
  fn from_stand_in(take name: Text) -> Employee? { Employee(name) }
}

// A line of the card statement. `merchant` is the statement's name for it, which may be cryptic.
pub data Charge {
  id: Text,
  employee: Employee,
  posted: time.Date,
  merchant: Text,
  amount: Amount,
  given_to: Size? = none,  // the position of the receipt that the clerk matched it with
}

// A refund is a line with a negative amount, and is kept here without its sign.
pub data Statement { charges: List<Charge> = [], refunds: List<Charge> = [] }

pub table Category | allows_tips: Bool {
  restaurant       | true
  taxi             | true
  hotel            | false
  flight           | false
  train            | false
  car_rental       | false
  fuel             | false
  parking          | false
  supplies         | false
  other            | false
}

// How the employee says that they paid. `cash` stands for any money of their own.
pub type Paid = card | cash

// What the clerk has decided about a receipt.
pub type Verdict = match | pay | reject

// A foreign receipt's `amount` is what it's worth at the reference rate.
pub data Receipt {
  id: Text,
  employee: Employee,
  date: time.Date,
  merchant: Text,
  category: Category,
  paid: Paid,
  amount: Amount,
  foreign: Foreign? = none,
  number: Text? = none,  // what the merchant printed on it
  decision: Verdict? = none,
  apart: List<Text> = [],  // the ids of the charges that the clerk says are unrelated to it
}

pub fn Receipt.is_rejected(self) -> Bool { @decision is some(:reject) }

pub fn Receipt.is_apart_from(self, charge: Charge) -> Bool { @apart.has(charge.id) }
