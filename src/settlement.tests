// Compares the steps that follow the matching with a slow, plain model of their rules. The lines
// are drawn from a few values, so that they often compete. Whole amounts teach no names.
import time
import ./expenses { Amount, Category, Money, Paid, Statement }
import ./holds { Hold }
import ./samples

table Merchant | category: Category {
  hilton       | :hotel
  sncf         | :train
  luigis       | :restaurant
}

table Price | amount: Amount {
  small     | 50
  bill      | 100
  above     | 104
  large     | 150
}

table Wait | days: Int {
  same     | 0
  next     | 1
  late     | 30
  too_late | 31
  before   | -30
}

data Drawn { is_bobs: Bool, day: Wait, merchant: Merchant, price: Price }

// A charge after a receipt, which may be given back.
data Attempt { wait: Wait, price: Price?, refund: GivenBack? }
type GivenBack = whole | part

type Line =
  | charge(Drawn)
  | refund(Drawn)
  | purchase(Drawn, paid: Paid, is_foreign: Bool, attempts: List<Attempt>)

fn Drawn.owner(self) -> Str {
  if @is_bobs { "Bob" } else { "Ann" }
}

fn Drawn.charge(self, amount: Amount, wait: Int = 0) -> Charge {
  samples.charge(@day.days + wait, @merchant.name, amount, @owner())
}

fn lists_of(lines: [Line]) -> (Statement, List<Receipt>) {
  var statement = Statement {}, receipts = List<Receipt>()
  for line in lines.first_items(8) {
    match line {
      :charge(drawn) => statement.charges.push(drawn.charge(drawn.price.amount))
      :refund(drawn) => statement.refunds.push(drawn.charge(drawn.price.amount))
      :purchase(drawn, paid, is_foreign, attempts) => {
        merchant = drawn.merchant
        home = samples.receipt(
          drawn.day.days,
          merchant.name,
          merchant.category,
          drawn.price.amount,
          paid,
          drawn.owner(),
        )
        receipts.push(if is_foreign { samples.in_euros(home) } else { home })
        for attempt in attempts.first_items(4) {
          amount = (attempt.price else drawn.price).amount
          statement.charges.push(drawn.charge(amount, attempt.wait.days))
          given = attempt.refund else continue
          back: Amount = if given is :whole { amount } else { 50 }
          statement.refunds.push(drawn.charge(back, attempt.wait.days))
        }
      }
    }
  }

  statement.charges.sort_by(charge => charge.posted)
  statement.refunds.sort_by(refund => refund.posted)
  (statement, receipts.sorted_by(receipt => receipt.date))
}

// `paid_by` has each charge's receipt, and `cancels` each refund's charge.
data Model {
  charges: List<Charge>,
  receipts: List<Receipt>,
  refunds: List<Charge>,
  paid_by: List<Size?>,
  cancels: List<Size?>,
}

fn Model.positions(self) -> List<Size> { List<Size>.filled_by(@charges.size, at => at) }

fn Model.pieces(self, receipt: Size) -> List<Size> {
  @positions().filter(at => @paid_by[at] == receipt)
}

fn Model.total(self, pieces: [Size]) -> Money { pieces.sum(at => @charges[at].amount) }

fn Model.books(self) -> Ledger { Ledger(Policy {}, @charges, @receipts, @paid_by) }

fn Model.lacking(self, charge: Size) -> Amount {
  if @cancels.has(charge) { return 0 }
  @books().splits[charge].unsupported
}

// Returns the charges whose card, merchant and date fit an unused refund, from the latest.
fn Model.fitting(self, refund: Size) -> List<Size> {
  if @cancels[refund] is not none { return [] }
  line = @refunds[refund]
  @positions().reversed().filter(at => {
    charge = @charges[at]
    (charge.employee, charge.merchant) == (line.employee, line.merchant)
      and charge.posted <= line.posted
  })
}

fn Model.cancel_what_lacks(edit self, refund: Size) {
  found = @fitting(refund).first_where(at => @lacking(at) == @refunds[refund].amount) else return
  @cancels[refund] = found
}

fn Model.days(self, receipt: Size, charge: Size) -> Int {
  time.days_between(@receipts[receipt].date, @charges[charge].posted)
}

// Returns the owner's charges within the limits on days that have no receipt or refund.
fn Model.open(self, receipt: Size) -> List<Size> {
  first = if @receipts[receipt].category is :hotel { -120 } else { -1 }
  @positions().filter(at => {
    @charges[at].employee == @receipts[receipt].employee
      and first <= @days(receipt, at) <= 30
      and @paid_by[at] is none
      and not @cancels.has(at)
  })
}

// Charges under another name have to be in time, and a repeated receipt needs an equal amount.
fn Model.could_have(self, receipt: Size, pieces: [Size], alike: Copies) -> Bool {
  is_named = pieces.all(at => @charges[at].merchant == @receipts[receipt].merchant)
  is_in_time =
    pieces.all(at => @days(receipt, at) <= 7) and pieces.any(at => @days(receipt, at) >= -7)
  repeats = alike.twins(receipt).map(twin => @total(@pieces(twin)))
  Policy {}.explains(@receipts[receipt], @total(pieces))
    and (is_named or is_in_time)
    and repeats.all(total => total == 0 or total == @total(pieces))
}

fn Model.move_receipt(edit self, refund: Size, alike: Copies) {
  for from in @fitting(refund).filter(at => @charges[at].amount == @refunds[refund].amount) {
    receipt = @paid_by[from] else continue
    if @pieces(receipt).any(at => @cancels.has(at)) { continue }
    to = @open(receipt).first_where(at => {
      at > from
        and [@charges[from].merchant, @receipts[receipt].merchant].has(@charges[at].merchant)
        and @could_have(receipt, @pieces(receipt).filter(piece => piece != from) + [at], alike)
    }) else continue

    @paid_by.swap(from, to)
    @cancels[refund] = from
    return
  }
}

fn Model.cancel_overcharge(edit self, refund: Size) {
  for at in @fitting(refund) {
    receipt = @paid_by[at] else continue
    rest = @total(@pieces(receipt)) - @refunds[refund].amount
    if @lacking(at) > 0 and Policy {}.explains(@receipts[receipt], rest) {
      @cancels[refund] = at
      return
    }
  }
}

// The drawn receipts have no numbers.
fn Model.copies(self, receipt: Size) -> List<Size> {
  paper = @receipts[receipt]
  List<Size>
    .filled_by(@receipts.size, at => at)
    .filter(at => Receipt { ..@receipts[at], employee: paper.employee, paid: paper.paid } == paper)
}

// Says whether it would be reimbursed or left waiting, if it came first among its copies.
fn Model.is_free(self, receipt: Size, held: [Hold?]) -> Bool {
  same = @copies(receipt)
  is_slip = held[receipt] is some(:copy_of(other)) and @paid_by.has(other)
  not same.any(at => @paid_by.has(at))
    and not is_slip
    and same.any(at => held[at] is none and @receipts[at].paid == @receipts[receipt].paid)
}

// Returns the leftover charges from a free bill's hotel, from the nearest to check-out.
fn Model.leftovers(self, bill: Size, held: [Hold?]) -> List<Size> {
  paper = @receipts[bill]
  if paper.category is not :hotel or not @is_free(bill, held) { return [] }
  List
    .filled_by(121, distance => distance)
    .flat_map(distance => @open(bill).filter(at => @days(bill, at).abs() == distance))
    .filter(at => @charges[at].merchant == paper.merchant and not held.has(:on_other_card(at)))
}

fn modeled(lists: Lists, refunded: [Charge], first_paid_by: [Size?]) -> Model {
  alike = Copies(Policy {}, lists)
  directory = learning.learn(Policy {}, lists)
  var model = Model {
    charges: lists.charges,
    receipts: lists.receipts,
    refunds: refunded,
    paid_by: first_paid_by,
    cancels: List<Size?>.filled(refunded.size, none),
  }

  var held = Holds(alike, directory, model.books())
  for refund in 0..refunded.size { model.cancel_what_lacks(refund) }
  for refund in 0..refunded.size { model.move_receipt(refund, alike) }
  for refund in 0..refunded.size { model.cancel_overcharge(refund) }
  held.add_other_cards(alike, directory, model.books())
  for bill, paper in lists.receipts {
    for at in model.leftovers(bill, held.reasons) {
      total = model.total(model.pieces(bill) + [at])
      if total <= Policy {}.highest_worth(paper) { model.paid_by[at] = bill }
    }
  }

  held.update(alike, directory, model.books())

  // The usual rules for refunds hold for a prepaid charge just as if it had been matched at first.
  var with_prepaid = copy first_paid_by
  for bill, paper in lists.receipts {
    most = Policy {}.highest_worth(paper) * 2
    open = model.leftovers(bill, held.reasons)
    prepaid = open.first_where(at => lists.charges[at].amount <= most) else continue
    model.paid_by[prepaid] = bill
    with_prepaid[prepaid] = bill
  }

  if with_prepaid == first_paid_by { model } else { modeled(lists, refunded, with_prepaid) }
}

test "the steps after the matching agree with a plain model" (lines: List<Line>) {
  (statement, receipts) = lists_of(lines)
  lists = Lists(statement.charges, receipts)
  directory = learning.learn(Policy {}, lists)
  matches = matching.match_all(Copies(Policy {}, lists), directory)
  model = modeled(lists, statement.refunds, matching.paid_by(matches))

  settled = settle(Policy {}, lists, statement.refunds)
  expect settled.books.refunds.map(refund => refund.cancels) == model.cancels
  expect matching.paid_by(settled.matches) == model.paid_by
  for at, split in settled.books.splits {
    expect split.receipt == model.paid_by[at] and split.unsupported == model.lacking(at)
  }
}

test "no hotel's bill is paid, or waits, beside a charge up to twice its size that's left over" (
  lines: List<Line>,
  rules: Policy,
) {
  (statement, receipts) = lists_of(lines)
  settled = settle(rules, Lists(statement.charges, receipts), statement.refunds)
  for position, bill in receipts {
    if bill.category is not :hotel or settled.books.outcomes[position] is :on_card | :held {
      continue
    }

    for at, charge in statement.charges {
      days = time.days_between(bill.date, charge.posted)
      could_be_part = (charge.employee, charge.merchant) == (bill.employee, bill.merchant)
        and charge.amount <= bill.amount * 2
        and -max(rules.deposit_days, 1) <= days <= max(rules.posting_days, rules.late_days)
      if could_be_part {
        expect settled.books.splits[at].receipt is not none
          or settled.books.refunds.any(refund => refund.cancels == at)
          or settled.holds.reasons.has(:on_other_card(at))
      }
    }
  }
}
