// Finds the unmatched receipts that seem to be paid for already.
import ./assignment { Pair }
import ./copies { Copies }
import ./expenses { Amount }
import ./learning { Directory }
import ./lists { Lists }
import ./policy { Policy }

pub type Hold = copy_of(receipt: Size) | on_other_card(charge: Size)

// Returns an entry for each receipt. `paid_by` has each charge's receipt, if it has one.
pub fn find(
  rules: Policy,
  lists: Lists,
  alike: Copies,
  directory: Directory,
  paid_by: [Size?],
) -> List<Hold?> {
  var is_matched = List.filled(lists.receipts.size, false)
  for found in paid_by {
    if found is some(at) { is_matched[at] = true }
  }

  var holds = List<Hold?>(), unexplained = List<Size>()
  for at, receipt in lists.receipts {
    original = alike.original_of(rules, at, is_matched)
    holds.push(original.map(other => Hold.copy_of(other)))
    if original is none and receipt.paid is :cash and not is_matched[at] { unexplained.push(at) }
  }

  for pair in on_other_cards(rules, lists, directory, paid_by, unexplained) {
    holds[pair.receipt] = :on_other_card(pair.charge)
  }

  holds
}

// One person may pay by card while another keeps the receipt. A large company has many
// coincidences, so the amount has to be exact, and each charge holds only one receipt.
fn on_other_cards(
  rules: Policy,
  lists: Lists,
  directory: Directory,
  paid_by: [Size?],
  receipts: [Size],
) -> List<Pair> {
  var open = Map<Amount, List<Size>>(), pairs = List<Pair>()
  for at, charge in lists.charges {
    if paid_by[at] is none { open.get_or_insert(charge.amount, []).push(at) }
  }

  for at in receipts {
    receipt = lists.receipts[at]
    for charge_at in open.get(receipt.amount) else continue {
      charge = lists.charges[charge_at]
      fits = policy.is_exact(receipt, charge.amount)
        and charge.employee.key != receipt.employee.key
        and policy.earliest_delay <= policy.delay(receipt, charge) <= rules.posting_days
        and directory.agrees(lists.charge_names[charge_at], lists.receipt_names[at])
      if fits {
        pairs.push(Pair {
          receipt: at,
          charge: charge_at,
          cost: u32(policy.days_from_usual(receipt, charge)),
        })
      }
    }
  }

  assignment.best(pairs)
}
