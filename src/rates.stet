// Reference exchange rates, which say what a foreign receipt is worth in the card's currency.
import time
import ./expenses { Currency }
import ./rows

// What one unit of a foreign currency costs in the card's.
pub type Rate = Decimal(12)

// A monthly table is enough, but last year's isn't.
pub const max_age_days = 31

pub type Rates { pub readonly home: Currency, by_day: Map<(Currency, time.Date), Rate> }

pub fn Rates.new(home: Currency) -> Rates { Rates { home, by_day: Map() } }

pub fn read_rates(text: Str, home: Currency) -> Rates {
  var rates = Rates(home)
  rows.each_row(text, ["date", "currency", "rate"], row => {
    currency = read_currency(row)
    date = row.date("date")
    rate = row.decimal<Rate>("rate")
      else fail row.mistake("rate must be a number such as 1.085, with up to 12 places")
    if rate <= 0 { fail row.mistake("rate must be above 0") }
    if currency == home and rate != 1 {
      fail row.mistake("{home} is the card's currency, so its rate must be 1")
    }

    if rates.by_day.get_or_insert((currency, date), rate) != rate {
      fail row.mistake("{currency} already has another rate on {date}")
    }
  })

  rates
}

pub fn read_currency(row: rows.Row) -> Currency {
  Currency.of(row.text("currency").upper_ascii())
    else fail row.mistake("currency must be a code such as EUR")
}

// Returns the rate that's nearest in time, and of two the earlier.
pub fn Rates.near(self, currency: Currency, date: time.Date) -> Rate? {
  for distance in 0..=max_age_days {
    for days in [-distance, distance] {
      day = date.plus_days(days) else continue
      if @by_day.get((currency, day)) is some(rate) { return rate }
    }
  }

  none
}
