// Generated lists for tests. They're drawn from a few values, so that lines often collide.
import ../expenses { Amount, Category, Charge, Money, Paid, Receipt, Statement }
import ../samples
import ../sheets { Sheet }

pub table Merchant | on_statement: Str | on_receipt: Str | category: Category {
  diner            | "TST* LUIGIS"     | "Luigi's"       | :restaurant
  cryptic          | "JKL HOLDINGS"    | "Blue Door"     | :restaurant
  hotel            | "HILTON 0042"     | "Hilton"        | :hotel
  shop             | "STAPLES"         | "Staples"       | :supplies
}

pub table Price | amount: Amount {
  nothing       | 0
  half          | 20.25
  bill          | 40.50
  tipped        | 48
  huge          | 1_000_000_000
}

pub table When | day: Int {
  first        | 1
  next         | 2
  late         | 20
}

pub type Person = ann | bob
pub type Number = one | two

pub data Drawn { person: Person, when: When, merchant: Merchant, price: Price }

pub type Line =
  | charge(Drawn)
  | refund(Drawn)
  | receipt(Drawn, paid: Paid, number: Number?, is_foreign: Bool)
  | both(Drawn, paid: Paid, charged: Price)

pub fn Drawn.charge(self, id: Str) -> Charge {
  Charge { ..samples.charge(@when.day, @merchant.on_statement, @price.amount, @person.name), id }
}

pub fn Drawn.receipt(self, id: Str, paid: Paid) -> Receipt {
  plain = samples.receipt(
    @when.day, @merchant.on_receipt, @merchant.category, @price.amount, paid, @person.name,
  )
  Receipt { ..plain, id }
}

pub fn lists_of(lines: [Line]) -> (Statement, List<Receipt>) {
  var statement = Statement {}, receipts = List<Receipt>()
  for at, line in lines {
    match line {
      :charge(drawn) => statement.charges.push(drawn.charge("C{at}"))
      :refund(drawn) => statement.refunds.push(drawn.charge("C{at}"))
      :receipt(drawn, paid, number, is_foreign) => {
        home = Receipt {
          ..drawn.receipt("R{at}", paid),
          number: number.map(which => Text(which.name)),
        }

        receipts.push(if is_foreign { samples.in_euros(home) } else { home })
      }
      :both(drawn, paid, charged) => {
        statement.charges.push(Drawn { ..drawn, price: charged }.charge("C{at}"))
        receipts.push(drawn.receipt("R{at}", paid))
      }
    }
  }

  (statement, receipts)
}

pub fn cash_due(sheets: [Sheet]) -> Money {
  sheets.sum(sheet => sheet.receipts.sum(line => line.cash_due))
}
