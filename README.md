# Receipts for the Card

A command that pairs travel receipts with company card charges, despite tips, foreign currency, late
posting and hotel bills paid in pieces. It learns cryptic merchant names from the sure matches. Each
employee gets a list of charges lacking receipts, cash to reimburse and receipts apparently claimed
twice.

    stet build -o tmp/receipts
    tmp/receipts example/charges.csv example/receipts.csv --rates example/rates.csv

```text
Ann
  Card: 939.75 charged = 929.75 supported + 10.00 unsupported
  Charges lacking receipts: 10.00
    C05  2026-03-06  STAPLES 0042  10.00  R05 supports 50.00 of 60.00
  Cash to reimburse: 23.00
    R03  2026-03-04  City Cab  23.00
  Apparently claimed twice: none
  Claimed as cash, but on the card: 50.00
    R02  2026-03-03  Luigi's Trattoria  50.00  charged as C03
  Matches to check: 60.00
    C05  2026-03-06  STAPLES 0042  60.00  R05 (Staples, 50.00): same merchant, but the amounts differ

Bob
  Card: 194.11 charged = 148.12 supported + 45.99 unsupported
  Charges lacking receipts: 45.99
    C07  2026-03-11  AMZN MKTP US*2K4LM9  45.99
  Cash to reimburse: 34.72
    R09  2026-03-18  Taxi Parisien  34.72  EUR 32
  Apparently claimed twice: 23.00
    R07  2026-03-11  City Cab  23.00  looks like Ann's R03
  Matches to check: 99.12
    C08  2026-03-30  SNCF INTERNET PARIS  99.12  R08 (SNCF, EUR 89): posted late
```

`--employee Bob` prints one person's lists, `--all` adds the matches that need no attention, and
`--json` gives every charge's division and every receipt's outcome. `--help` lists the rest. The exit
code is 0 for any report, 2 for bad input, with its file and line, and 3 if output was lost.

## The files
They're UTF-8 CSV with a header. Columns may be in any order, and others are ignored. Dates are
written as 2026-03-31, and amounts as 1234.50, up to a billion. An id is used only once in its file.

| File | Columns |
|-|-|
| Charges | `id`, `employee`, `date` that it posted, `merchant`, and `amount`, which is negative for a refund |
| Receipts | `id`, `employee`, `date` (for a hotel, check-out), `merchant`, `category`, `paid` (`card` or `cash`), `amount`, and optionally `currency` and the `number` that's printed on it |
| Rates | `date`, `currency`, and `rate`, which is what one unit costs in the card's currency (USD, or `--currency`). A foreign receipt takes the nearest, and needs one within 31 days |

The categories are `restaurant` and `taxi`, which allow tips, `hotel`, which may be paid in pieces,
and `flight`, `train`, `car_rental`, `fuel`, `parking`, `supplies` and `other`.

| A charge may be | By default | Option |
|-|-|-|
| higher by a tip | 25% of the bill | `--tip` |
| off the reference rate, either way | 5% | `--rate-margin` |
| posted after the receipt | 7 days | `--posting-days` |
| posted late, if the names agree | 30 days | `--late-days` |
| a hotel's deposit, before check-out | 120 days | `--deposit-days` |

NOTES.md has the finer rules.

## What's proved
These hold for the ledger that the report is made from, whichever pairs the matching chooses.
- A receipt that's matched to the card is never also reimbursed as cash.
- Only a restaurant's or a taxi's receipt explains a tip, and only up to the limit.
- Every charge's cents are divided exactly into supported and unsupported amounts, and neither is
  negative. Only a receipt, a tip or a refund supports any.
- Apart from a tip, a receipt supports no more than its amount across all its pieces, or if it's
  foreign, its converted amount plus the margin. A matched charge only falls short once that's used up.
- A receipt isn't reimbursed if a copy of it is reimbursed or is matched to the card. A copy is from a
  merchant with a similar name, shares two of the date, price and number, and has no different number.
  Which names are similar is only tested.
- A cash receipt is reimbursed in full unless it's matched, or is held as a copy or as a colleague's
  charge. That it's held only when it should be is only tested.

## What's only tested
Reading the files, converting currencies, comparing and learning names, choosing the pairs, the hotel
pieces and the refunds, and writing the report from the ledger.

Matching is a judgment, and can be wrong. test/year.py makes up a year of travel with 52,000 charges,
where the truth is known. 99% of them get the right receipt, or rightly none, 99.8% of the false cash
claims are stopped, and 2% of the honest ones are stopped too. That takes half a second. A million
charges take about 12 seconds and 2 GB.
