// Short ways to write charges and receipts in tests. Day 1 is the first of March, 2026.
import time
import ./expenses { Amount, Category, Charge, Employee, Foreign, ForeignMoney, Paid, Receipt }

pub fn march(day: Int) -> time.Date {
  time.Date.of(2026, 3, 1)?.plus_days(day - 1) else panic("the day is near 2026")
}

pub fn charge(day: Int, merchant: Str, amount: Amount, by: Str = "Ann") -> Charge {
  Charge { id: "C", employee: Employee(by), posted: march(day), merchant, amount }
}

pub fn receipt(
  day: Int,
  merchant: Str,
  category: Category,
  amount: Amount,
  paid: Paid = :card,
  by: Str = "Ann",
) -> Receipt {
  Receipt { id: "R", employee: Employee(by), date: march(day), merchant, category, paid, amount }
}

pub fn hilton(day: Int, amount: Amount, paid: Paid) -> Receipt {
  receipt(day, "Hilton", :hotel, amount, paid)
}

// Returns the same receipt as if Bob had handed it in.
pub fn bobs(paper: Receipt) -> Receipt { Receipt { ..paper, employee: Employee("Bob") } }

// These return the same lines, once the clerk has matched them. `to` is the receipt's position.
pub fn given(line: Charge, to: Size) -> Charge { Charge { ..line, given_to: to } }
pub fn decided(paper: Receipt) -> Receipt { Receipt { ..paper, decision: :match } }

// Returns the same receipt, once the clerk has said that it's unrelated to this charge.
pub fn apart(paper: Receipt, from: Charge) -> Receipt { Receipt { ..paper, apart: [from.id] } }

// Returns the same receipt as if it were in euros, which are worth 1.25.
pub fn in_euros(home: Receipt) -> Receipt {
  Receipt {
    ..home,
    foreign: Foreign { amount: ForeignMoney.units(home.amount.units * 8), currency: "EUR" },
  }
}
