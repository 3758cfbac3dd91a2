// The rounds of matching, from the strongest evidence to the weakest.

// How near the charges have to come to the receipt's amount.
pub type Fit = exact | explained | comparable | unlimited

// Why a receipt and a charge were paired. After the clerk's matches, there's a round for each, in
// this order. Those that are `in_pieces` are for hotel bills, and those that aren't `is_timely`
// look further from the receipt's date.
pub table Basis   | fit: Fit    | needs_name: Bool | is_timely: Bool | in_pieces: Bool {
  decided         | :unlimited  | false            | false           | false
  exact           | :exact      | true             | true            | false
  allowance       | :explained  | true             | true            | false
  pieces          | :explained  | true             | true            | true
  late_exact      | :exact      | true             | false           | false
  untimely_pieces | :explained  | true             | false           | true
  amount_only     | :exact      | false            | true            | false
  partial_pieces  | :comparable | true             | true            | true
  partial         | :comparable | true             | true            | false
  late            | :explained  | true             | false           | false
  unnamed_pieces  | :explained  | false            | true            | true
  guess           | :explained  | false            | true            | false
}

// Returns why a person should check such a match, if they should.
pub table doubt(basis: Basis) -> Str? {
  :decided                        => none
  :exact or :allowance or :pieces => none
  :late_exact or :late            => "posted late"
  :untimely_pieces                => "posted early or late"
  :amount_only                    => "same amount, but the names differ"
  :partial or :partial_pieces     => "same merchant, but the amounts differ"
  :unnamed_pieces or :guess       => "nothing else fits, but the names differ"
}

// A match only goes unchecked if the clerk made it, or if the names agree, it's in time and the
// amount is explained.
claim every basis: Basis {
  (doubt(basis) is none)
    == (basis is :decided
      or (basis.needs_name and basis.is_timely and basis.fit is :exact | :explained))
}
