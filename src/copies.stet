// Finds receipts that seem to be for the same purchase.
import time
import ./expenses { Money, Paid, Receipt }
import ./lists { Lists }
import ./policy { Policy }

// A foreign price is compared as it's printed, since its worth changes with the date.
type Price = home(Money) | foreign(expenses.Foreign)

fn price(receipt: Receipt) -> Price {
  if receipt.foreign is some(printed) { :foreign(printed) } else { :home(receipt.amount) }
}

// Two receipts are only compared if they share one of these.
type Clue =
  | day_and_price(time.Date, Price)
  | day_and_owner(time.Date, Text)
  | number_and_day(Text, time.Date)
  | number_and_price(Text, Price)

spec fn has_clue(receipt: Receipt, clue: Clue) -> Bool {
  if receipt.is_rejected() { return false }
  match clue {
    :day_and_price(date, cost) => date == receipt.date and cost == price(receipt)
    :day_and_owner(date, owner) => date == receipt.date and owner == receipt.employee.key
    :number_and_day(number, date) => receipt.number == number and date == receipt.date
    :number_and_price(number, cost) => receipt.number == number and cost == price(receipt)
  }
}

fn clues(receipt: Receipt) -> List<Clue> {
  claim every clue: Clue {
    if has_clue(receipt, clue) { result.has(clue) }
  }

  claim result.is_empty() == receipt.is_rejected()

  if receipt.is_rejected() { return [] }

  var found: List<Clue> = [
    :day_and_price(receipt.date, price(receipt)),
    :day_and_owner(receipt.date, receipt.employee.key),
  ]
  if receipt.number is some(number) {
    found.push(:number_and_day(number, receipt.date))
    found.push(:number_and_price(number, price(receipt)))
  }

  found
}

pub type Copies {
  pub readonly policy: Policy,
  pub readonly lists: read Lists,
  by_clue: Map<Clue, List<Size>>,
}
  claim is_indexed(@lists.receipts, @by_clue) and has_no_rejected(@lists.receipts, @by_clue)

spec fn is_filed(by_clue: Map<Clue, List<Size>>, clue: Clue, at: Int) -> Bool {
  by_clue.get(clue) is some(filed) and any other in filed { other == at }
}

spec fn is_indexed(receipts: [Receipt], by_clue: Map<Clue, List<Size>>) -> Bool {
  every at, receipt in receipts {
    every clue: Clue {
      if has_clue(receipt, clue) { is_filed(by_clue, clue, at) }
    }
  }
}

spec fn has_no_rejected(receipts: [Receipt], by_clue: Map<Clue, List<Size>>) -> Bool {
  every clue: Clue, at: Int {
    if is_filed(by_clue, clue, at) {
      receipts.get(at) is some(receipt) and not receipt.is_rejected()
    }
  }
}

// Two receipts claim the same purchase if their merchants' names resemble each other, their numbers
// don't differ, and at least two of their date, price and number are the same. If all three are,
// the names don't matter. Two colleagues' petty receipts need the same number. A rejected receipt
// claims nothing.
pub spec fn are_one_purchase(lists: Lists, rules: Policy, first: Int, second: Int) -> Bool {
  a = lists.receipts.get(first) else return false
  b = lists.receipts.get(second) else return false
  first_name = lists.receipt_names.get(first) else return false
  second_name = lists.receipt_names.get(second) else return false
  if a.is_rejected() or b.is_rejected() { return false }

  same_day = a.date == b.date
  same_price = a.foreign == b.foreign and (a.foreign is not none or a.amount == b.amount)
  same_merchant = first_name.resembles(second_name)
  if a.number is some(one) and b.number is some(other) {
    one == other and if same_merchant { same_day or same_price } else { same_day and same_price }
  } else {
    are_petty = rules.petty is some(limit) and a.amount <= limit and b.amount <= limit
    same_merchant
      and same_day
      and same_price
      and (a.employee.key == b.employee.key or not are_petty)
  }
}

// Two copies that show the same number are surely one piece of paper, whatever the limits.
pub spec fn are_one_paper(lists: Lists, first: Int, second: Int) -> Bool {
  first != second
    and are_one_purchase(lists, Policy {}, first, second)
    and lists.receipts[first].number is not none
    and lists.receipts[second].number is not none
}

// Says that no two copies with the same number both support charges. `paid_by` has each charge's
// receipt.
pub spec fn has_no_paper_twice(lists: Lists, paid_by: [Size?]) -> Bool {
  every first in paid_by {
    every second in paid_by {
      if first is some(at) and second is some(other) { not are_one_paper(lists, at, other) }
    }
  }
}

pub fn Copies.new(rules: Policy, lists: Lists) -> Copies {
  claim result.policy == rules and identical(result.lists, lists)

  var by_clue = Map<Clue, List<Size>>()
  for at, receipt in lists.receipts { file(edit by_clue, clues(receipt), at) }

  Copies { policy: rules, lists, by_clue }
}

fn file(edit by_clue: Map<Clue, List<Size>>, found: [Clue], at: Size) {
  claim every clue in found { is_filed(by_clue, clue, at) }
  claim every clue: Clue, other: Int {
    if is_filed(old by_clue, clue, other) { is_filed(by_clue, clue, other) }
  }

  claim every clue: Clue, other: Int {
    if is_filed(by_clue, clue, other) {
      is_filed(old by_clue, clue, other) or (other == at and not found.is_empty())
    }
  }

  for clue in found { by_clue.get_or_insert(clue, []).push(at) }
}

// Returns the receipts that share a clue with this one, which include itself unless it's rejected.
fn Copies.near(self, at: Size) -> List<Size> {
  require at < @lists.receipts.size
  claim every other in 0..@lists.receipts.size {
    if are_one_purchase(@lists, @policy, at, other) { result.has(other) }
  }

  claim every other in result {
    other < @lists.receipts.size
      and not @lists.receipts[other].is_rejected()
      and not @lists.receipts[at].is_rejected()
  }

  var found = List<Size>()
  mine = clues(@lists.receipts[at])
  for done, clue in mine {
    invariant every earlier in mine[..done] {
      every other in 0..@lists.receipts.size {
        if is_filed(@by_clue, earlier, other) { found.has(other) }
      }
    }

    invariant every other in found {
      any known: Clue { is_filed(@by_clue, known, other) }
    }

    invariant found.is_empty() or not mine.is_empty()

    found.extend(@by_clue[clue])
  }

  found
}

// Receipts from one merchant are alike if two of their date, price and number are the same. If all
// three are, one merchant has just gone by two names. Two colleagues' petty receipts are only alike
// if they have the same number.
fn Copies.are_alike(self, first: Size, second: Size) -> Bool {
  a = @lists.receipts[first]
  b = @lists.receipts[second]
  same_day = a.date == b.date
  same_price = price(a) == price(b)
  if have_same_number(a, b) {
    return (same_day and same_price)
      or ((same_day or same_price) and @names_resemble(first, second))
  }

  if @policy.is_petty(a) and @policy.is_petty(b) and a.employee.key != b.employee.key {
    return false
  }

  same_day and same_price and not have_different_numbers(a, b) and @names_resemble(first, second)
}

pub fn Copies.are_bill_and_slip(self, first: Size, second: Size) -> Bool {
  fit_as_bill_and_slip(@policy, @lists.receipts[first], @lists.receipts[second])
    and @names_resemble(first, second)
}

// One purchase can leave two papers: the bill and the card slip with its tip, or a foreign bill and
// its conversion. This compares everything but their merchants.
pub fn fit_as_bill_and_slip(rules: Policy, a: Receipt, b: Receipt) -> Bool {
  a.date == b.date
    and a.employee.key == b.employee.key
    and not have_different_numbers(a, b)
    and (could_grow_to(rules, a, b) or could_grow_to(rules, b, a))
}

// Between two receipts in the same currency, only a tip can make a difference.
fn could_grow_to(rules: Policy, bill: Receipt, slip: Receipt) -> Bool {
  claim if result { rules.explains(bill, slip.amount) }

  is_converted = bill.foreign?.currency != slip.foreign?.currency
  margin = if is_converted { rules.rate_margin } else { 0 }
  Policy { ..rules, rate_margin: margin }.explains(bill, slip.amount)
}

fn Copies.names_resemble(self, first: Size, second: Size) -> Bool {
  @lists.receipt_names[first].resembles(@lists.receipt_names[second])
}

// Different numbers are how an employee shows that two receipts are really two.
fn have_different_numbers(a: Receipt, b: Receipt) -> Bool {
  a.number is some(one) and b.number is some(other) and one != other
}

pub fn have_same_number(a: Receipt, b: Receipt) -> Bool {
  a.number is not none and a.number == b.number
}

// Returns the other receipts that are probably this very piece of paper. A colleague's that only
// has the same day and price isn't among them, since people who travel together buy the same
// things.
pub fn Copies.twins(self, at: Size) -> List<Size> {
  claim every other in 0..@lists.receipts.size {
    if are_one_paper(@lists, at, other) { result.has(other) }
  }

  receipt = @lists.receipts[at]
  @near(at).filter(other => {
    twin = @lists.receipts[other]
    other != at
      and (have_same_number(receipt, twin) or twin.employee.key == receipt.employee.key)
      and @are_alike(at, other)
  })
}

// Returns the other receipts that claim the same purchase.
pub fn Copies.copies_of(self, at: Size) -> List<Size> {
  require at < @lists.receipts.size
  claim every other in result { other < @lists.receipts.size }
  claim every other in 0..@lists.receipts.size {
    result.has(other) == (other != at and are_one_purchase(@lists, @policy, at, other))
  }

  @near(at).filter(other => other != at and @are_alike(at, other))
}

// Returns the receipts with this one's owner and date, apart from any that are rejected.
pub fn Copies.same_day(self, at: Size) -> [Size] {
  require at < @lists.receipts.size
  spec receipt = @lists.receipts[at]
  claim every other in result {
    other < @lists.receipts.size and not @lists.receipts[other].is_rejected()
  }

  claim every other, paper in @lists.receipts {
    if has_clue(paper, :day_and_owner(receipt.date, receipt.employee.key)) { result.has(other) }
  }

  own = @lists.receipts[at]
  clue = Clue.day_and_owner(own.date, own.employee.key)
  filed = @by_clue.get(clue) else return []
  prove every other in filed { is_filed(@by_clue, clue, other) }
  filed
}

// Of several copies, the original is the first with the best standing. So a cash copy never counts
// before what's on the card, or before a matched receipt's second paper.
pub type Standing = matched | card | second_paper | cash

pub table standing(is_matched: Bool, paid: Paid, is_second_paper: Bool) -> Standing {
  true  | _     | _     => :matched
  false | :card | _     => :card
  false | :cash | true  => :second_paper
  false | :cash | false => :cash
}

pub fn rank(at: Size, rating: Standing) -> (Int, Size) { (Int(rating), at) }

// Says that `first` ranks no later than any copy of this receipt.
pub spec fn comes_first(
  lists: Lists,
  rules: Policy,
  at: Size,
  first: Size,
  standings: [Standing],
) -> Bool {
  first < standings.size == lists.receipts.size and every other, _ in lists.receipts {
    if are_one_purchase(lists, rules, at, other) {
      rank(first, standings[first]) <= rank(other, standings[other])
    }
  }
}

pub proof fn is_mutual(lists: Lists, rules: Policy) {
  claim every first in 0..lists.receipts.size {
    every second in 0..lists.receipts.size {
      are_one_purchase(lists, rules, first, second) == are_one_purchase(lists, rules, second, first)
    }
  }
}

// Says that two of one person's receipts could be a bill and its slip.
pub spec fn is_slip(lists: Lists, rules: Policy, at: Int, other: Int) -> Bool {
  a = lists.receipts.get(at) else return false
  b = lists.receipts.get(other) else return false
  not b.is_rejected()
    and a.employee.key == b.employee.key
    and a.date == b.date
    and (a.number is none or b.number is none or a.number == b.number)
    and lists.receipt_names[at].resembles(lists.receipt_names[other])
    and (rules.explains(a, b.amount) or rules.explains(b, a.amount))
}

// Says that there's a reason to hold this receipt as a copy of `other`, given the standing of each.
// The original always ranks before its copy, so receipts can't hold each other and leave nobody
// paid.
pub spec fn is_copy(
  lists: Lists,
  rules: Policy,
  at: Size,
  other: Size,
  own: Standing,
  others: Standing,
) -> Bool {
  rank(other, others) < rank(at, own)
    and (are_one_purchase(lists, rules, at, other)
      or (others is :matched | :card and is_slip(lists, rules, at, other)))
}

// The petty amount changes nothing for a receipt that's worth more, between one person's own, or
// between two with the same number.
pub proof fn petty_changes_no_others(lists: Lists, rules: Policy) {
  spec without = Policy { ..rules, petty: none }
  claim every at, a in lists.receipts {
    every other, b in lists.receipts {
      if a.employee.key == b.employee.key
          or (a.number is not none and a.number == b.number)
          or (rules.petty is some(limit) and max(a.amount, b.amount) > limit) {
        are_one_purchase(lists, rules, at, other) == are_one_purchase(lists, without, at, other)
          and is_slip(lists, rules, at, other) == is_slip(lists, without, at, other)
      }
    }
  }
}

// Returns the receipt that this one apparently claims a second time, if there is one.
pub fn Copies.original_of(self, at: Size, standings: [Standing]) -> Size? {
  require standings.size == @lists.receipts.size and at < standings.size

  claim standings[at] is :matched or comes_first(@lists, @policy, at, result else at, standings)

  claim if result is some(other) {
    standings[at] is not :matched
      and other < standings.size
      and is_copy(@lists, @policy, at, other, standings[at], standings[other])
  }

  if standings[at] is :matched { return none }

  var original = at
  others = @near(at)
  for done, other in others {
    invariant every earlier in others[..done] {
      if are_one_purchase(@lists, @policy, at, earlier) {
        rank(original, standings[original]) <= rank(earlier, standings[earlier])
      }
    }

    if rank(other, standings[other]) >= rank(original, standings[original]) { continue }

    // Two cash receipts for similar amounts are more likely a taxi there and back.
    is_on_card = standings[other] is :matched | :card
    if @are_alike(at, other) or (is_on_card and @are_bill_and_slip(at, other)) { original = other }
  }

  if original == at { none } else { original }
}
