// Finds the unmatched receipts that seem to be paid for already.
part hold_rules

import time
import ./assignment { Pair }
import ./copies { Copies, Standing }
import ./expenses { Amount, Receipt }
import ./learning { Directory }
import ./ledger { Ledger }
import ./lists { Lists }
import ./policy { Policy }
import ./second_papers { Finder }

// `copy_of` is judged from two receipts alone, so it doesn't wait for a charge. `second_paper_of`
// is for what only a charge can show, such as a piece, or a slip under the statement's name. A slip
// with a similar name is both, and is held as a copy, so that it ranks among any other copies. The
// sheets show the two alike.
pub type Hold =
  | copy_of(receipt: Size)
  | second_paper_of(receipt: Size)
  | on_other_card(charge: Size)

// Each list has an entry for each receipt. `second_paper_of` may name a receipt for one that's held
// as a copy too.
pub data Holds { reasons: List<Hold?>, second_paper_of: List<Size?> }

// Holds what's claimed twice, given the ledger's matches.
pub fn Holds.new(alike: Copies, directory: Directory, books: Ledger) -> Holds {
  claim result.are_right(alike.lists, alike.policy, books.paid_by())
  claim result.miss_no_slip(alike.lists, alike.policy, books.paid_by())
  claim every at, found in result.second_paper_of {
    if found is some(other) {
      second_papers.is_second_paper(at, other, alike.lists, alike.policy, books.paid_by())
    }
  }

  claim every reason in result.reasons { reason is not some(:on_other_card(_)) }

  count = alike.lists.receipts.size
  var held = Holds {
    reasons: List<Hold?>.filled(count, none),
    second_paper_of: List<Size?>.filled(count, none),
  }

  held.update(alike, directory, books)
  held
}

// Works the holds out again, since which copy counts changes as more is found on the card. A second
// paper stays one, even if its charge has been refunded, and a colleague's charge keeps its hold.
pub fn Holds.update(edit self, alike: Copies, directory: Directory, books: Ledger) {
  require @reasons.size == alike.lists.receipts.size and @second_paper_of.size == @reasons.size
  proved require @other_cards_stand(alike.lists, alike.policy, books.paid_by())
  claim @are_right(alike.lists, alike.policy, books.paid_by())
  claim @miss_no_slip(alike.lists, alike.policy, books.paid_by())
  claim every at, found in @second_paper_of {
    if found != (old @second_paper_of)[at] {
      found is some(other)
        and second_papers.is_second_paper(at, other, alike.lists, alike.policy, books.paid_by())
    }
  }

  claim every at, reason in @reasons {
    reason == (old @reasons)[at] or reason is not some(:on_other_card(_))
  }

  finder = Finder(alike, directory, books)
  for at, receipt in alike.lists.receipts {
    if books.is_on_card(at) or receipt.paid is :card or receipt.decision is not none { continue }
    if @second_paper_of[at] is none { @second_paper_of[at] = finder.find(at) }
  }

  @hold_claimed_twice(alike, books)
}

// Holds each unmatched receipt that's a copy of another, or is a second paper.
fn Holds.hold_claimed_twice(edit self, alike: Copies, books: Ledger) {
  require @reasons.size == alike.lists.receipts.size and @second_paper_of.size == @reasons.size
  proved require @other_cards_stand(alike.lists, alike.policy, books.paid_by())
  claim @are_right(alike.lists, alike.policy, books.paid_by())
    and @second_paper_of == old @second_paper_of
  claim every at, reason in @reasons {
    reason == (old @reasons)[at] or reason is not some(:on_other_card(_))
  }

  standings = List.filled_by(@reasons.size, at => {
    copies.standing(
      books.is_on_card(at),
      alike.lists.receipts[at].paid,
      @second_paper_of[at] is not none,
    )
  })

  for at, receipt in alike.lists.receipts {
    if @reasons[at] is some(:on_other_card(_)) { continue }
    @reasons[at] = if books.is_on_card(at) or receipt.decision is not none {
      none
    } else if alike.original_of(at, standings) is some(original) {
      :copy_of(original)
    } else {
      @second_paper_of[at].map(other => Hold.second_paper_of(other))
    }
  }
}

// Holds each cash receipt that seems to be on a colleague's card, unless it's held already.
pub fn Holds.add_other_cards(edit self, alike: Copies, directory: Directory, books: Ledger) {
  require @reasons.size == alike.lists.receipts.size
  claim @second_paper_of == old @second_paper_of
  claim @reasons.size == (old @reasons).size and every at, reason in @reasons {
    reason == (old @reasons)[at]
      or ((old @reasons)[at] is none
        and reason is some(:on_other_card(charge))
        and is_on_other_card(at, charge, alike.lists, alike.policy, books.paid_by()))
  }

  var unexplained = List<Size>()
  for at, receipt in alike.lists.receipts {
    invariant every found in unexplained {
      is_open_cash(found, alike.lists, books.paid_by()) and @reasons[found] is none
    }

    if receipt.paid is :card or receipt.decision is not none { continue }
    if @reasons[at] is none and not books.is_on_card(at) { unexplained.push(at) }
  }

  for pair in on_other_cards(alike, directory, books, unexplained) {
    @reasons[pair.receipt] = :on_other_card(pair.charge)
  }
}

// One person may pay by card while another keeps the receipt. A large company has many
// coincidences, so the amount has to be exact, and each charge holds only one receipt.
fn on_other_cards(
  alike: Copies,
  directory: Directory,
  books: Ledger,
  receipts: [Size],
) -> List<Pair> {
  claim every pair in result {
    receipts.has(pair.receipt)
      and alike.lists.receipts.get(pair.receipt) is some(held)
      and fits_other_card(held, pair.charge, alike.lists, alike.policy, books.paid_by())
  }

  lists = alike.lists
  var open = Map<Amount, List<Size>>(), pairs = List<Pair>()
  for at, charge in lists.charges {
    invariant every _, filed in open {
      every found in filed {
        found < books.splits.size and books.splits[found].receipt is none
      }
    }

    if books.splits[at].receipt is none { open.get_or_insert(charge.amount, []).push(at) }
  }

  for at in receipts {
    invariant every pair in pairs {
      receipts.has(pair.receipt)
        and lists.receipts.get(pair.receipt) is some(held)
        and fits_other_card(held, pair.charge, lists, alike.policy, books.paid_by())
    }

    receipt = lists.receipts[at]
    for charge_at in open.get(receipt.amount) else continue {
      charge = lists.charges[charge_at]
      fits = policy.is_exact(receipt, charge.amount)
        and charge.employee.key != receipt.employee.key
        and policy.earliest_delay <= policy.delay(receipt, charge) <= alike.policy.posting_days
        and directory.agrees(lists.charge_names[charge_at], lists.receipt_names[at])
        and not receipt.is_apart_from(charge)
      if fits {
        pairs.push(Pair {
          receipt: at,
          charge: charge_at,
          cost: u32(policy.days_from_usual(receipt, charge)),
        })
      }
    }
  }

  assignment.best(pairs)
}
