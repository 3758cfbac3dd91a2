// The two lists, arranged for searching. Charges and receipts are known by their positions.
import ./expenses { Charge, Receipt }
import ./names { Name }
import ./policy

pub type Lists {
  pub readonly charges: [Charge],
  pub readonly receipts: [Receipt],
  pub readonly charge_names: List<Name>,
  pub readonly receipt_names: List<Name>,
  cards: Map<Text, List<Size>>,  // each employee's charges, in the order that they posted
}

pub fn Lists.new(charges: [Charge], receipts: [Receipt]) -> Lists {
  var cards = Map<Text, List<Size>>()
  for at, charge in charges { cards.get_or_insert(charge.employee.key, []).push(at) }
  for _, edit card in cards { card.sort_by(at => charges[at].posted) }

  Lists {
    charges,
    receipts,
    charge_names: charges.map(charge => Name(charge.merchant)),
    receipt_names: receipts.map(receipt => Name(receipt.merchant)),
    cards,
  }
}

// Returns the charges on the owner's card that posted from `first` to `last` days after the
// receipt.
pub fn Lists.charges_near(self, receipt: Receipt, first: Int, last: Int) -> List<Size> {
  card = @cards.get(receipt.employee.key) else return []
  start = card.partition_point(at => policy.delay(receipt, @charges[at]) < first)
  end = card.partition_point(at => policy.delay(receipt, @charges[at]) <= last)
  copy card[start..end]
}

pub fn Lists.names_resemble(self, receipt: Size, charge: Size) -> Bool {
  @charge_names[charge].resembles(@receipt_names[receipt])
}
