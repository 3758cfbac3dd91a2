// How far a charge may differ from its receipt in amount and date, and which receipts are petty.
import time
import ./expenses { Amount, Charge, Money, Receipt }

pub type Percent = Int where 0 <= it <= 100
pub type Days = Int where 0 <= it <= 366

// The most that a receipt can be worth, which is up to twice its amount.
pub type Worth = Money where 0 <= it <= 2_000_000_000

pub data Policy {
  tip: Percent = 25,
  rate_margin: Percent = 5,
  posting_days: Days = 7,
  late_days: Days = 30,
  deposit_days: Days = 120,
  petty: Amount? = none,
}

// A purchase on the far side of the date line can post on the day before its receipt.
pub const earliest_delay = -1

const usual_delay = 1

// A receipt and a charge may be one purchase, unexplained, if neither is more than this many times
// the other. That goes by a foreign receipt's converted amount, with no margin.
const comparable_ratio = 2

// A stay may be prepaid for this many times its bill's highest worth, which includes the margin.
const prepaid_ratio = 2

// A hotel may post a day early too, however few days the next two limits are set to.
pub fn Policy.days_for_deposit(self) -> Int { max(@deposit_days, -earliest_delay) }
pub fn Policy.days_around_check_out(self) -> Int { max(@posting_days, -earliest_delay) }

// The last day after its receipt that a charge may post, even late.
pub fn Policy.days_to_post(self) -> Int { max(@posting_days, @late_days) }

// A foreign receipt has no margin here.
pub fn Policy.is_petty(self, receipt: Receipt) -> Bool {
  @petty is some(limit) and receipt.amount <= limit
}

// Returns how many days after the receipt's date the charge posted.
pub fn delay(receipt: Receipt, charge: Charge) -> Int {
  time.days_between(receipt.date, charge.posted)
}

pub fn days_from_usual(receipt: Receipt, charge: Charge) -> Int {
  (delay(receipt, charge) - usual_delay).abs()
}

// Rounds down, so that a limit is never passed by a fraction of a cent.
fn share(amount: Worth, percent: Percent) -> Worth { Money.units(amount.units * percent / 100) }

pub fn Policy.largest_tip(self, receipt: Receipt, bill: Worth) -> Worth {
  if receipt.category.allows_tips { share(bill, @tip) } else { 0 }
}

// The card's exchange rate and fees can differ from the reference rate by this much, either way.
fn Policy.margin(self, receipt: Receipt) -> Worth {
  if receipt.foreign is none { 0 } else { share(receipt.amount, @rate_margin) }
}

pub fn Policy.lowest_worth(self, receipt: Receipt) -> Worth { receipt.amount - @margin(receipt) }
pub fn Policy.highest_worth(self, receipt: Receipt) -> Worth { receipt.amount + @margin(receipt) }

pub fn Policy.largest_prepayment(self, bill: Receipt) -> Money {
  @highest_worth(bill) * prepaid_ratio
}

// A foreign receipt that happens to convert to the very cent is no surer for it.
pub fn is_exact(receipt: Receipt, charged: Money) -> Bool {
  receipt.foreign is none and charged == receipt.amount
}

// Says whether the receipt accounts for all that was charged, and the charge for all of the
// receipt.
pub fn Policy.explains(self, receipt: Receipt, charged: Money) -> Bool {
  // In the card's own currency, a tip within the limit is all that explains a difference.
  claim if receipt.foreign is none {
    result
      == (charged == receipt.amount
        or (receipt.category is :restaurant | :taxi
          and 0 <= (charged.units - receipt.amount.units) * 100 <= receipt.amount.units * @tip))
  }

  highest = @highest_worth(receipt)
  @lowest_worth(receipt) <= charged <= highest + @largest_tip(receipt, highest)
}

pub fn Policy.explains_without_tip(self, receipt: Receipt, charged: Money) -> Bool {
  @lowest_worth(receipt) <= charged <= @highest_worth(receipt)
}

// Says whether the two could be one purchase, even though the difference isn't explained.
pub fn is_comparable(receipt: Receipt, charged: Money) -> Bool {
  not is_far_above(receipt, charged) and receipt.amount <= charged * comparable_ratio
}

pub fn is_far_above(receipt: Receipt, charged: Money) -> Bool {
  charged > receipt.amount * comparable_ratio
}
