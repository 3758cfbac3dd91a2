import ./rows { Mistake }
import ./samples { march }

const euros = "date,currency,rate\n2026-03-01,EUR,1.10\n2026-03-11,eur,1.20\n"

test "the nearest rate is used, unless it's more than a month away" {
  rates = read_rates(euros, "USD")
  expect rates.near("EUR", march(each(-30, 1, 6))) == 1.10
  expect rates.near("EUR", march(each(7, 42))) == 1.20
  expect rates.near("EUR", march(each(-31, 43))) is none
  expect rates.near("GBP", march(1)) is none
}

test "a bad rate is refused, with its line" {
  (line, message) = each(
    ("2026-03-01,EUR,1.11", "EUR already has another rate on 2026-03-01"),
    ("2026-03-02,EUR,0", "rate must be above 0"),
    ("2026-03-02,EUR,high", "rate must be a number such as 1.085, with up to 12 places"),
    ("2026-03-02,euro,1", "currency must be a code such as EUR"),
    ("2026-03-02,USD,0.9", "USD is the card's currency, so its rate must be 1"),
  )
  expect read_rates(euros + line, "USD") fails Mistake(mistake)
    and mistake == Mistake { line: 4, message }
}
