// What it means for the holds to be right. Only claims use these, and in each, `paid_by` has each
// charge's receipt.
part of holds

// Says that every hold is justified, and that none is missing.
pub spec fn Holds.are_right(self, lists: Lists, rules: Policy, paid_by: [Size?]) -> Bool {
  @reasons.size == lists.receipts.size
    and @second_paper_of.size == lists.receipts.size
    and every at, hold in @reasons { is_right(hold, at, lists, rules, paid_by, @second_paper_of) }
}

// An unmatched receipt that the clerk left alone only goes unheld if it's no second paper and comes
// first among its copies. A copy looks like the one that does.
spec fn is_right(
  hold: Hold?,
  at: Size,
  lists: Lists,
  rules: Policy,
  paid_by: [Size?],
  second_paper_of: [Size?],
) -> Bool {
  receipt = lists.receipts.get(at) else return false
  standings = standings_of(lists, paid_by, second_paper_of)
  reason = hold
    else return paid_by.has(at)
      or receipt.decision is not none
      or (second_paper_of.get(at) == some(none)
        and copies.comes_first(lists, rules, at, at, standings))
  is_justified(reason, at, lists, rules, paid_by, second_paper_of)
    and if reason is :copy_of(first) { copies.comes_first(lists, rules, at, first, standings) }
}

// Says that there's a reason for this hold.
pub spec fn is_justified(
  hold: Hold,
  at: Size,
  lists: Lists,
  rules: Policy,
  paid_by: [Size?],
  second_paper_of: [Size?],
) -> Bool {
  receipt = lists.receipts.get(at) else return false
  standings = standings_of(lists, paid_by, second_paper_of)
  receipt.decision is none and not paid_by.has(at) and match hold {
    :copy_of(other) => other < lists.receipts.size
      and copies.is_copy(lists, rules, at, other, standings[at], standings[other])
    :second_paper_of(other) => second_paper_of.get(at) == some(some(other))
    :on_other_card(charge) => is_on_other_card(at, charge, lists, rules, paid_by)
  }
}

spec fn standings_of(lists: Lists, paid_by: [Size?], second_paper_of: [Size?]) -> [Standing] {
  claim result.size == lists.receipts.size
    and every at, rating in result { rating == standing_of(at, lists, paid_by, second_paper_of) }

  range_list(0, lists.receipts.size).map(at => standing_of(at, lists, paid_by, second_paper_of))
}

spec fn standing_of(at: Int, lists: Lists, paid_by: [Size?], second_paper_of: [Size?]) -> Standing {
  receipt = lists.receipts.get(at) else return :cash
  copies.standing(paid_by.has(at), receipt.paid, second_paper_of.get(at) is some(some(_)))
}

// Says that no unmatched cash bill or slip is missed, if its matched receipt has a similar name.
pub spec fn Holds.miss_no_slip(self, lists: Lists, rules: Policy, paid_by: [Size?]) -> Bool {
  every at, found in @second_paper_of {
    if found is none and is_open_cash(at, lists, paid_by) {
      not second_papers.fits_by_name(lists, rules, at, paid_by)
    }
  }
}

// Says that each hold for a colleague's charge is still justified.
pub spec fn Holds.other_cards_stand(self, lists: Lists, rules: Policy, paid_by: [Size?]) -> Bool {
  every at, hold in @reasons {
    if hold is some(:on_other_card(charge)) { is_on_other_card(at, charge, lists, rules, paid_by) }
  }
}

// This leaves out that the charge has to be from the same merchant, which may rest on a learned
// name.
pub spec fn is_on_other_card(
  at: Size,
  charge: Size,
  lists: Lists,
  rules: Policy,
  paid_by: [Size?],
) -> Bool {
  is_open_cash(at, lists, paid_by)
    and fits_other_card(lists.receipts[at], charge, lists, rules, paid_by)
}

// Says that this receipt says cash, has no charge, and was left alone by the clerk.
spec fn is_open_cash(at: Size, lists: Lists, paid_by: [Size?]) -> Bool {
  lists.receipts.get(at) is some(receipt)
    and receipt.paid is :cash
    and receipt.decision is none
    and not paid_by.has(at)
}

spec fn fits_other_card(
  receipt: Receipt,
  at: Int,
  lists: Lists,
  rules: Policy,
  paid_by: [Size?],
) -> Bool {
  charge = lists.charges.get(at) else return false
  at < paid_by.size
    and paid_by[at] is none
    and not receipt.is_apart_from(charge)
    and charge.employee.key != receipt.employee.key
    and charge.amount == receipt.amount
    and -1 <= time.days_between(receipt.date, charge.posted) <= rules.posting_days
}
