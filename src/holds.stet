// Finds the unmatched receipts that seem to be paid for already.
import time
import ./assignment { Pair }
import ./copies { Copies }
import ./expenses { Amount, Receipt }
import ./learning { Directory }
import ./lists { Lists }
import ./policy { Policy }
import ./slips { Slips }

pub type Hold = copy_of(receipt: Size) | charged_under(receipt: Size) | on_other_card(charge: Size)

// Says that there's a reason for this hold. It leaves out that a colleague's charge has to be from
// the same merchant, which may rest on a learned name.
pub spec fn is_justified(
  hold: Hold,
  at: Int,
  lists: Lists,
  rules: Policy,
  paid_by: [Size?],
) -> Bool {
  receipt = lists.receipts.get(at) else return false
  receipt.decision is none and match hold {
    :copy_of(other) =>
      not paid_by.has(at) and copies.is_copy(lists, rules, at, other, paid_by.has(other))
    :charged_under(other) => not paid_by.has(at)
      and receipt.paid is :cash
      and slips.shares_charge(receipt, other, lists, rules, paid_by)
    :on_other_card(charge_at) => not paid_by.has(at)
      and receipt.paid is :cash
      and is_on_other_card(receipt, charge_at, lists, rules, paid_by)
  }
}

spec fn is_on_other_card(
  receipt: Receipt,
  at: Int,
  lists: Lists,
  rules: Policy,
  paid_by: [Size?],
) -> Bool {
  charge = lists.charges.get(at) else return false
  at < paid_by.size
    and paid_by[at] is none
    and not receipt.is_apart_from(charge)
    and charge.employee.key != receipt.employee.key
    and charge.amount == receipt.amount
    and -1 <= time.days_between(receipt.date, charge.posted) <= rules.posting_days
}

// Says that no hold was dropped or changed, and that each new one is justified.
spec fn only_adds(
  holds: [Hold?],
  earlier: [Hold?],
  lists: Lists,
  rules: Policy,
  paid_by: [Size?],
) -> Bool {
  holds.size == earlier.size and every at, hold in holds {
    hold == earlier[at]
      or (earlier[at] is none
        and hold is some(reason)
        and is_justified(reason, at, lists, rules, paid_by))
  }
}

// Holds each cash receipt that seems to be on a colleague's card. `holds` has an entry for each
// receipt, and `paid_by` has each charge's receipt, if it has one.
pub fn add_other_cards(
  edit holds: List<Hold?>,
  rules: Policy,
  lists: Lists,
  directory: Directory,
  paid_by: [Size?],
) {
  require holds.size == lists.receipts.size
  claim only_adds(holds, old holds, lists, rules, paid_by)
  claim every at, hold in holds { hold == (old holds)[at] or hold is some(:on_other_card(_)) }

  is_matched = mark_matched(holds.size, paid_by)
  var unexplained = List<Size>()
  for at, receipt in lists.receipts {
    invariant every found in unexplained {
      found < holds.size
        and lists.receipts[found].paid is :cash
        and lists.receipts[found].decision is none
        and holds[found] is none
        and not paid_by.has(found)
    }

    if receipt.decision is not none { continue }
    if receipt.paid is :cash and holds[at] is none and not is_matched[at] { unexplained.push(at) }
  }

  for pair in on_other_cards(rules, lists, directory, paid_by, unexplained) {
    holds[pair.receipt] = :on_other_card(pair.charge)
  }
}

// Holds each receipt that's a copy of another, or is for a charge that another has. A receipt
// that's held already keeps its reason.
pub fn add_second_papers(
  edit holds: List<Hold?>,
  rules: Policy,
  alike: Copies,
  directory: Directory,
  paid_by: [Size?],
) {
  require holds.size == alike.lists.receipts.size
  proved require alike.policy == rules
  claim only_adds(holds, old holds, alike.lists, rules, paid_by)
  claim every at, hold in holds {
    hold == (old holds)[at] or hold is not some(:on_other_card(_))
  }

  // An unmatched receipt only goes unheld beside an unheld copy if the clerk has decided about
  // it, or about the copy and that's unmatched and ranks after it.
  claim every at, hold in holds {
    every other, others in holds {
      if hold is none
          and others is none
          and other != at
          and copies.are_one_purchase(alike.lists, rules, at, other) {
        paid_by.has(at)
          or alike.lists.receipts[at].decision is not none
          or (alike.lists.receipts[other].decision is not none
            and not paid_by.has(other)
            and (alike.lists.receipts[at].paid is :card or at < other))
      }
    }
  }

  // Each of two copies finds the other, so the later one is held.
  proof copies.is_mutual(alike.lists, rules)

  is_matched = mark_matched(holds.size, paid_by)
  papers = Slips(rules, alike.lists, directory, paid_by)
  for at, receipt in alike.lists.receipts {
    invariant every done in 0..at {
      is_matched[done]
        or holds[done] is not none
        or alike.lists.receipts[done].decision is not none
        or copies.comes_first(alike.lists, rules, done, is_matched)
    }

    if is_matched[at] or holds[at] is not none or receipt.decision is not none { continue }
    if alike.original_of(at, is_matched) is some(original) {
      holds[at] = :copy_of(original)
    } else if receipt.paid is :cash and papers.other_paper(at) is some(other) {
      holds[at] = :charged_under(other)
    }
  }
}

fn mark_matched(receipt_count: Size, paid_by: [Size?]) -> List<Bool> {
  claim result.size == receipt_count
    and every at, is_matched in result { is_matched == paid_by.has(at) }

  var marks = List.filled(receipt_count, false)
  for found in paid_by {
    if found is some(at) { marks[at] = true }
  }

  marks
}

// One person may pay by card while another keeps the receipt. A large company has many
// coincidences, so the amount has to be exact, and each charge holds only one receipt.
fn on_other_cards(
  rules: Policy,
  lists: Lists,
  directory: Directory,
  paid_by: [Size?],
  receipts: [Size],
) -> List<Pair> {
  claim every pair in result {
    receipts.has(pair.receipt)
      and lists.receipts.get(pair.receipt) is some(held)
      and is_on_other_card(held, pair.charge, lists, rules, paid_by)
  }

  var open = Map<Amount, List<Size>>(), pairs = List<Pair>()
  for at, charge in lists.charges {
    invariant every _, filed in open {
      every found in filed { found < paid_by.size and paid_by[found] is none }
    }

    if paid_by[at] is none { open.get_or_insert(charge.amount, []).push(at) }
  }

  for at in receipts {
    receipt = lists.receipts[at]
    for charge_at in open.get(receipt.amount) else continue {
      charge = lists.charges[charge_at]
      fits = policy.is_exact(receipt, charge.amount)
        and charge.employee.key != receipt.employee.key
        and policy.earliest_delay <= policy.delay(receipt, charge) <= rules.posting_days
        and directory.agrees(lists.charge_names[charge_at], lists.receipt_names[at])
        and not receipt.is_apart_from(charge)
      if fits {
        pairs.push(Pair {
          receipt: at,
          charge: charge_at,
          cost: u32(policy.days_from_usual(receipt, charge)),
        })
      }
    }
  }

  assignment.best(pairs)
}
