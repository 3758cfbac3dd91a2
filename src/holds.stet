// Finds the unmatched receipts that seem to be paid for already.
import time
import ./assignment { Pair }
import ./copies { Copies, Standing }
import ./expenses { Amount, Receipt }
import ./learning { Directory }
import ./lists { Lists }
import ./policy { Policy }
import ./second_papers { Finder }

// `copy_of` is judged from two receipts alone, so it doesn't wait for a charge. `second_paper_of`
// is for what only a charge can show, such as a piece, or a slip under the statement's name. A slip
// with a similar name is both, and is held as a copy, so that it ranks among any other copies. The
// sheets show the two alike.
pub type Hold =
  | copy_of(receipt: Size)
  | second_paper_of(receipt: Size)
  | on_other_card(charge: Size)

// Says that there's a reason for this hold. It leaves out that a colleague's charge has to be from
// the same merchant, which may rest on a learned name.
pub spec fn is_justified(
  hold: Hold,
  at: Size,
  lists: Lists,
  rules: Policy,
  paid_by: [Size?],
  second_paper_of: [Size?],
) -> Bool {
  receipt = lists.receipts.get(at) else return false
  receipt.decision is none and not paid_by.has(at) and match hold {
    :copy_of(other) => other < lists.receipts.size
      and copies.is_copy(
        lists,
        rules,
        at,
        other,
        standing_of(at, lists, paid_by, second_paper_of),
        standing_of(other, lists, paid_by, second_paper_of),
      )
    :second_paper_of(other) => second_paper_of.get(at) == some(some(other))
    :on_other_card(charge) =>
      receipt.paid is :cash and is_on_other_card(receipt, charge, lists, rules, paid_by)
  }
}

pub spec fn are_right(
  holds: [Hold?],
  lists: Lists,
  rules: Policy,
  paid_by: [Size?],
  second_paper_of: [Size?],
) -> Bool {
  holds.size == lists.receipts.size
    and every at, hold in holds { is_right(hold, at, lists, rules, paid_by, second_paper_of) }
}

// Says that a hold is justified, and that none is missing: an unmatched receipt that the clerk left
// alone only goes unheld if it's no second paper and ranks first among its copies. A copy looks
// like the one that does.
spec fn is_right(
  hold: Hold?,
  at: Size,
  lists: Lists,
  rules: Policy,
  paid_by: [Size?],
  second_paper_of: [Size?],
) -> Bool {
  receipt = lists.receipts.get(at) else return false
  reason = hold
    else return paid_by.has(at)
      or receipt.decision is not none
      or (second_paper_of.get(at) == some(none)
        and ranks_first(at, at, lists, rules, paid_by, second_paper_of))
  is_justified(reason, at, lists, rules, paid_by, second_paper_of)
    and if reason is :copy_of(first) {
      ranks_first(first, at, lists, rules, paid_by, second_paper_of)
    }
}

// Says that `first` ranks no later than any copy of the receipt at `at`.
spec fn ranks_first(
  first: Size,
  at: Size,
  lists: Lists,
  rules: Policy,
  paid_by: [Size?],
  second_paper_of: [Size?],
) -> Bool {
  every other, _ in lists.receipts {
    if copies.are_one_purchase(lists, rules, at, other) {
      copies.rank(first, standing_of(first, lists, paid_by, second_paper_of))
        <= copies.rank(other, standing_of(other, lists, paid_by, second_paper_of))
    }
  }
}

spec fn standing_of(
  at: Size,
  lists: Lists,
  paid_by: [Size?],
  second_paper_of: [Size?],
) -> Standing {
  receipt = lists.receipts.get(at) else return :cash
  copies.standing(paid_by.has(at), receipt.paid, second_paper_of.get(at) is some(some(_)))
}

// Says that no unmatched cash bill or slip is missed, if its matched receipt has a similar name.
pub spec fn are_found(
  second_paper_of: [Size?],
  lists: Lists,
  rules: Policy,
  paid_by: [Size?],
) -> Bool {
  second_paper_of.size == lists.receipts.size and every at, receipt in lists.receipts {
    if receipt.paid is :cash and receipt.decision is none and second_paper_of[at] is none {
      paid_by.has(at) or not second_papers.fits_by_name(lists, rules, at, paid_by)
    }
  }
}

spec fn is_on_other_card(
  receipt: Receipt,
  at: Int,
  lists: Lists,
  rules: Policy,
  paid_by: [Size?],
) -> Bool {
  charge = lists.charges.get(at) else return false
  at < paid_by.size
    and paid_by[at] is none
    and not receipt.is_apart_from(charge)
    and charge.employee.key != receipt.employee.key
    and charge.amount == receipt.amount
    and -1 <= time.days_between(receipt.date, charge.posted) <= rules.posting_days
}

// Holds each cash receipt that seems to be on a colleague's card. `holds` has an entry for each
// receipt, and `paid_by` has each charge's receipt, if it has one.
pub fn add_other_cards(
  edit holds: List<Hold?>,
  rules: Policy,
  lists: Lists,
  directory: Directory,
  paid_by: [Size?],
) {
  require holds.size == lists.receipts.size
  claim holds.size == (old holds).size and every at, hold in holds {
    hold == (old holds)[at]
      or ((old holds)[at] is none
        and hold is some(:on_other_card(charge))
        and is_justified(:on_other_card(charge), at, lists, rules, paid_by, []))
  }

  is_matched = mark_matched(holds.size, paid_by)
  var unexplained = List<Size>()
  for at, receipt in lists.receipts {
    invariant every found in unexplained {
      found < holds.size
        and lists.receipts[found].paid is :cash
        and lists.receipts[found].decision is none
        and holds[found] is none
        and not paid_by.has(found)
    }

    if receipt.decision is not none { continue }
    if receipt.paid is :cash and holds[at] is none and not is_matched[at] { unexplained.push(at) }
  }

  for pair in on_other_cards(rules, lists, directory, paid_by, unexplained) {
    holds[pair.receipt] = :on_other_card(pair.charge)
  }
}

// For each unmatched cash receipt, finds the matched one that it's a second paper of, if
// there is one. What was found earlier stays, even if its charge has been refunded since.
pub fn find_second_papers(
  edit second_paper_of: List<Size?>,
  alike: Copies,
  directory: Directory,
  paid_by: [Size?],
) {
  require second_paper_of.size == alike.lists.receipts.size
  claim second_paper_of.size == (old second_paper_of).size and every at, found in second_paper_of {
    found == (old second_paper_of)[at]
      or (found is some(other)
        and second_papers.is_second_paper(at, other, alike.lists, alike.policy, paid_by))
  }

  claim are_found(second_paper_of, alike.lists, alike.policy, paid_by)

  is_matched = mark_matched(second_paper_of.size, paid_by)
  finder = Finder(alike, directory, paid_by)
  for at, receipt in alike.lists.receipts {
    if is_matched[at] or receipt.paid is :card or receipt.decision is not none { continue }
    if second_paper_of[at] is none { second_paper_of[at] = finder.find(at) }
  }
}

// Holds each unmatched receipt that's a copy of another, or is a second paper. Which copy counts
// changes as more is found on the card, so only the holds for colleagues' charges are kept.
pub fn hold_claimed_twice(
  edit holds: List<Hold?>,
  alike: Copies,
  paid_by: [Size?],
  second_paper_of: [Size?],
) {
  require holds.size == alike.lists.receipts.size and second_paper_of.size == holds.size
  proved require every at, hold in holds {
    if hold is some(:on_other_card(charge)) {
      is_justified(:on_other_card(charge), at, alike.lists, alike.policy, paid_by, [])
    }
  }

  claim are_right(holds, alike.lists, alike.policy, paid_by, second_paper_of)
  claim every at, hold in holds {
    hold == (old holds)[at] or hold is not some(:on_other_card(_))
  }

  is_matched = mark_matched(holds.size, paid_by)
  standings = List.filled_by(
    holds.size,
    at => copies.standing(
      is_matched[at],
      alike.lists.receipts[at].paid,
      second_paper_of[at] is not none,
    ),
  )

  for at, receipt in alike.lists.receipts {
    invariant every done in 0..at {
      is_right(holds[done], done, alike.lists, alike.policy, paid_by, second_paper_of)
    }

    if holds[at] is some(:on_other_card(_)) { continue }
    holds[at] = if is_matched[at] or receipt.decision is not none {
      none
    } else if alike.original_of(at, standings) is some(original) {
      :copy_of(original)
    } else {
      second_paper_of[at].map(other => Hold.second_paper_of(other))
    }
  }
}

fn mark_matched(receipt_count: Size, paid_by: [Size?]) -> List<Bool> {
  claim result.size == receipt_count
    and every at, is_matched in result { is_matched == paid_by.has(at) }

  var marks = List.filled(receipt_count, false)
  for found in paid_by {
    if found is some(at) { marks[at] = true }
  }

  marks
}

// One person may pay by card while another keeps the receipt. A large company has many
// coincidences, so the amount has to be exact, and each charge holds only one receipt.
fn on_other_cards(
  rules: Policy,
  lists: Lists,
  directory: Directory,
  paid_by: [Size?],
  receipts: [Size],
) -> List<Pair> {
  claim every pair in result {
    receipts.has(pair.receipt)
      and lists.receipts.get(pair.receipt) is some(held)
      and is_on_other_card(held, pair.charge, lists, rules, paid_by)
  }

  var open = Map<Amount, List<Size>>(), pairs = List<Pair>()
  for at, charge in lists.charges {
    invariant every _, filed in open {
      every found in filed { found < paid_by.size and paid_by[found] is none }
    }

    if paid_by[at] is none { open.get_or_insert(charge.amount, []).push(at) }
  }

  for at in receipts {
    receipt = lists.receipts[at]
    for charge_at in open.get(receipt.amount) else continue {
      charge = lists.charges[charge_at]
      fits = policy.is_exact(receipt, charge.amount)
        and charge.employee.key != receipt.employee.key
        and policy.earliest_delay <= policy.delay(receipt, charge) <= rules.posting_days
        and directory.agrees(lists.charge_names[charge_at], lists.receipt_names[at])
        and not receipt.is_apart_from(charge)
      if fits {
        pairs.push(Pair {
          receipt: at,
          charge: charge_at,
          cost: u32(policy.days_from_usual(receipt, charge)),
        })
      }
    }
  }

  assignment.best(pairs)
}
