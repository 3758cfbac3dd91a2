// How far a charge may differ from its receipt.
import ./expenses { Amount, Money, Receipt }

pub type Percent = Int where 0 <= it <= 100

pub data Policy { tip: Percent = 25 }

// Rounds down, so that a limit is never passed by a fraction of a cent.
fn share(amount: Amount, percent: Percent) -> Amount { Money.units(amount.units * percent / 100) }

pub fn Policy.largest_tip(self, receipt: Receipt, bill: Amount) -> Amount {
  if receipt.category.allows_tips { share(bill, @tip) } else { 0 }
}
