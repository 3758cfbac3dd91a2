# Receipts for the Card

A command that pairs travel receipts with company card charges, despite tips, foreign currency, late
posting and hotel bills paid in pieces. It learns cryptic merchant names from the sure matches. Each
employee gets a list of charges lacking receipts, cash to reimburse and receipts apparently claimed
twice.

    stet build -o tmp/receipts
    tmp/receipts example/charges.csv example/receipts.csv --rates example/rates.csv

```text
Ann
  Card: 939.75 charged = 929.75 supported + 10.00 unsupported
  Charges lacking receipts: 10.00
    C05  2026-03-06  STAPLES 0042  10.00  R05 supports 50.00 of 60.00
  Cash to reimburse: 23.00
    R03  2026-03-04  City Cab  23.00
  Apparently claimed twice: none
  Claimed as cash, but on the card: 50.00
    R02  2026-03-03  Luigi's Trattoria  50.00  charged as C03
  Matches to check: 60.00
    C05  2026-03-06  STAPLES 0042  60.00  R05 (Staples, 50.00): same merchant, but the amounts differ

Bob
  Card: 194.11 charged = 148.12 supported + 45.99 unsupported
  Charges lacking receipts: 45.99
    C07  2026-03-11  AMZN MKTP US*2K4LM9  45.99
  Cash to reimburse: 34.72
    R09  2026-03-18  Taxi Parisien  34.72  EUR 32
  Apparently claimed twice: 23.00
    R07  2026-03-11  City Cab  23.00  looks like Ann's R03
  Matches to check: 99.12
    C08  2026-03-30  SNCF INTERNET PARIS  99.12  R08 (SNCF, EUR 89): posted late
```

`--employee Bob` prints one person's lists, `--all` adds the matches that need no attention, and
`--json` gives every charge's division and every receipt's outcome. `--help` lists the rest. The exit
code is 0 for any report, 2 for bad input, with its file and line, and 3 if output was lost.

## The files
They're UTF-8 CSV with a header. Columns may be in any order, and others are ignored. So is any white space
around a heading. Dates are written as 2026-03-31, and amounts as 1234.50, up to a billion. An id is used only
once in its file.

| File | Columns |
|-|-|
| Charges | `id`, `employee`, `date` that it posted, `merchant`, `amount`, which is negative for a refund, and optionally `currency`, which has to be blank or the card's |
| Receipts | `id`, `employee`, `date` (for a hotel, check-out), `merchant`, `category`, `paid` (`card` or `cash`), `amount`, and optionally `currency` and the `number` that's printed on it |
| Rates | `date`, `currency`, and `rate`, which is what one unit costs in the card's currency (USD, or `--currency`). A foreign receipt takes the nearest, and needs one within 31 days |
| Decisions | `decision`, `receipt` and `charge`. The last two hold ids |

The categories are `restaurant` and `taxi`, which allow tips, `hotel`, which may be paid in pieces,
and `flight`, `train`, `car_rental`, `fuel`, `parking`, `supplies` and `other`.

| A charge may be | By default | Option |
|-|-|-|
| higher by a tip | 25% of the bill | `--tip` |
| off the reference rate, either way | 5% | `--rate-margin` |
| posted after the receipt | 7 days | `--posting-days` |
| posted late, if the names agree | 30 days | `--late-days` |
| a hotel's deposit, before check-out | 120 days | `--deposit-days` |

People who travel together buy the same things. With `--petty AMOUNT`, two employees' receipts aren't taken
for copies of each other if each is worth no more than AMOUNT, unless they have the same number.
AMOUNT is in the card's currency, and is written as in the files. A foreign receipt's worth is its converted
amount. One person's repeats are still copies, and a colleague's charge with no receipt still holds a cash
receipt. Without the option, no receipt is petty.

NOTES.md has the finer rules.

## The clerk's decisions
`--decisions FILE` overrules the matching. Its rows may be in any order, and a repeated one counts once.

```text
decision,receipt,charge
match,R1,C1
match,R1,C2
apart,R2,C3
pay,R4,
reject,R5,
```

| Decision, in either case | What it does |
|-|-|
| `match` | Pairs a receipt with its owner's charge, whatever their names, amounts and dates. Several rows may give it several charges, which in order of date and id use up its worth, and then one shared tip if its category allows tips. Its owner's unmatched cash receipt for one of those is then held as claimed twice. It takes no other charge, never moves after a refund, and is never a match to check. With just one charge, it counts as a sure match for learning names. |
| `apart` | Says that a receipt and a charge, on anyone's card, are unrelated. They're never paired, teach no name, and the receipt isn't held for that charge. It may still match another, or be held as a copy. |
| `pay` | Reimburses a cash receipt in full. Its copies are judged as they would be beside an unmatched cash receipt. |
| `reject` | Lists a receipt under "Rejected receipts", and settles the rest as if it weren't in the file. |

The report notes a `match` or a `pay` as "by decision". In the JSON, such a match's `basis` is `decided`,
and a receipt that's named by `match`, `pay` or `reject` has that word as its `decision`.

These are bad input:
- an unknown decision or id, or a refund's id
- `match` or `apart` with no charge, `pay` or `reject` with one, or `match` with someone else's
- `pay` for a receipt that says card, or that has a copy with the same number that isn't rejected
- the later of two rows that conflict: two receipts matched to one charge, a pair both matched and apart,
  a receipt with two of `match`, `pay` and `reject`, or matches for two copies with the same number

## Limits
- A hotel bill with no other match takes its owner's leftover charges from that hotel, up to its worth, or
  else one of up to twice its worth, and then none of it is reimbursed. This can take another stay's charge, so
  look at "Matches to check".
- A cash receipt whose charge was refunded stays unpaid, since it may be for a canceled purchase.
- Nothing is saved between runs. A receipt's charge or copy is only found if it's in the same files.
- Only restaurants and taxis allow tips, and the default limits are those above.
- The card is believed on thin evidence: a cash receipt that fits a charge isn't paid, until that charge
  has a card receipt that fits it as well.
- Merchants' names are a guess. Two are similar if they start alike, or if one has all of the other's words in
  a row. One that's cut short or run together may be missed, as HILTON CHICAGO AIR is for Hilton Hotel, and its
  cash is then paid. A shared town may join two merchants, such as Chicago Transit Authority and CHICAGO
  PARKING METER.
- A doubtful match counts as support, and is listed under "Matches to check". It stands until the clerk
  decides otherwise.
- `apart` binds only the receipt that it names. A copy may still take that charge, and then hold the receipt.
- With `--petty`, colleagues who pass one petty receipt around are each paid for it, unless their rows have
  the same number.
- These second papers are paid, with no warning, because holding them would stop honest claims too:
  - a bill and its slip with a tip, or a foreign bill and its conversion, if both say cash and neither is
    matched
  - a cash bill whose slip is a colleague's, or shows another number
  - a cash receipt that's on a colleague's card with a tip or a conversion
  - a colleague's earlier copy of a cash bill whose card slip is still waiting for its charge
  - a copy under a name that's neither similar nor learned, unless its date, price and number all agree

  And if a bill and its slip both say card, each can support a charge at that merchant.
- A receipt with no number may hold two with different numbers as its copies.
- A regular guest's cash night may be held, if it equals a piece of a card bill at that hotel. So may a second
  room, if some of that hotel's charges happen to add up to it with one of the first room's. So may any
  cash receipt that equals one of several charges from its merchant that the clerk gave to another.

## What's proved
The proofs begin at the lists that were read from the files, and end at each employee's sheet, which
is what the report and the JSON are written from. They hold for any run that finishes.

They don't say that nothing on the card is ever paid as cash. That takes finding each charge's receipt, and the
payment's other papers, which is only tested. REVIEWS.md has cases where a paper was missed, and a few of
those are still paid.

**The sheets**
- Every charge, receipt and refund is on its owner's sheet exactly once, with the amounts that the
  rules below give it, and a sheet has no other lines.
- The limits that are used are the ones on the command line.
- A report that exits with 0 has printed all the text that was written from the sheets: everyone's,
  or just the one that `--employee` names.

**Decisions**
- If there's a report, every decision that was read is obeyed, and the lines are otherwise as they were
  read. A receipt named by `match` has just the charges that it was given. One named by `pay` is
  reimbursed in full, and one named by `reject` supports nothing, isn't paid and holds no other.
- A pair that's `apart` isn't matched, and the receipt is only held as a copy, or for another charge.

**Charges**
- Every charge's cents are divided exactly into supported and unsupported amounts, and neither is
  negative. Only a receipt, a tip or a refund supports any.
- A receipt only supports its owner's charges. Unless the clerk matched them, they post at most a day
  before it, or `--deposit-days` for a hotel, and at most `--posting-days` or `--late-days` after it.
- Apart from a tip, a receipt supports no more than its amount across all its pieces, or if it's
  foreign, its converted amount plus the margin. A matched charge only needs a tip, or falls short,
  once that's used up.
- Only a restaurant's or a taxi's receipt explains a tip, and only up to the limit, which all its charges
  share. While one of them is short, the tip is supported right up to that limit.
- A refund cancels at most one charge, and never supports more than its own amount. A refunded amount
  always comes from one such refund. The charge is on the same card, has a similar name and posted no
  later. Either it lacked exactly that much, once any receipt had moved off it, or its receipt explains its
  charges less the refund.
- A refund isn't left unused, or set against an earlier charge, while such a charge lacks exactly that much.

**Receipts**
- A receipt that's matched to the card is never also reimbursed as cash.
- A receipt isn't reimbursed if a copy of it is reimbursed or is matched to the card, unless the clerk said to
  pay the receipt or a later copy.
- Nor is it if a copy is held as a matched receipt's piece or slip, or fits as the bill or slip of one with a
  similar name, whichever copy comes first, unless the clerk said to pay one of the two. It may still be
  reimbursed if its copy is held for another reason.
- Here, two receipts are copies if they share their date, price and number. They're also copies if they share
  two of those, their numbers don't differ, and their merchants' names are similar. A learned name doesn't count.
- Two colleagues' receipts that are both within `--petty` aren't copies, and neither is held as the other's,
  unless they have the same number. For two with the same number, for one person's receipts, or if either is
  worth more, `--petty` doesn't change what counts as a copy.
- Whatever is decided, and however petty they are, two copies that show the same number never both support
  charges, and receipts with the same date, price and number are never both paid. Decisions that pay such a
  copy, or match both, are refused.
- A hotel bill isn't reimbursed, or left waiting, beside its owner's charge from that hotel that's above
  0.00, up to twice its worth and within the limits on days, unless a receipt, a refund or a colleague's held
  receipt accounts for that charge, or the clerk said to pay the bill or that the two are apart. Nor is
  there such a charge for a bill that's held as the copy of a reimbursed one.
- A cash receipt is reimbursed in full unless it's matched, held or rejected. It's only held for one of these
  reasons:
  - It's a copy of another receipt. One of the copies always counts as the original, though that may be held
    for one of the other reasons.
  - It's the bill or slip of its owner's receipt from that day, which says card or is matched. The two differ by
    no more than a tip and the rate's margin.
  - It fits a charge that went to another of its owner's receipts, even if that charge has since been refunded.
    It may be that receipt's bill or slip, or be for one of several charges that the clerk gave that receipt,
    with no tip. A hotel's may be for the charge, or for a total of its owner's charges that includes it.
  - A colleague has a charge for the same amount, in time, with no receipt.

**The files**
- Each list is put in order of date and id, and has no id twice, so the same lines have only one order.
- Multiplying a foreign amount by its rate rounds to the nearest cent.

## What's checked on every run
Only a hotel bill has several charges, unless the clerk matched them, and no later round takes a charge that
the clerk matched. The proofs of those rest on a check that no round of matching chooses a receipt or a
charge twice, which would stop the run.

## What's only tested
- Reading the rows, the cells and the amount of `--petty`, refusing a charge in another currency,
  which spellings are one employee or one number, and choosing an exchange rate.
- How closely a foreign receipt has to fit what holds it, or what's left of its charges after a refund. The
  proofs take those limits from the code. They do show that it never supports more than it's worth.
- Which names are similar, learning names, and that a colleague's charge is from the same merchant.
- Finding the pairs and the hotel pieces, and flagging the doubtful ones. Code that matched nothing, or
  paired a receipt with a charge from any merchant and for any amount, would meet the proofs. So tests on
  generated lists check that no cash is paid beside a charge that plainly fits it, and that an unflagged match
  is from the receipt's merchant.
- Finding a payment's other papers, such as a slip under another name, a deposit's receipt or one for a decided
  match's charge, and that their names fit. Tests on generated stays, dinners and decisions check that the papers
  that they make up get no cash, and nor does a colleague's copy of one.
- Which leftover charges a hotel bill takes, and that it takes none above twice its worth; whether and where
  a receipt moves after a refund; and finding the overcharge that a refund is for. These are compared with a
  plain model, on generated lists.
- Finding colleagues' charges, and that a repeated receipt with no number only supports an equal amount.
- That decisions are only refused for the reasons above, and at which line. Code that refused them all would
  meet the proofs, so tests on generated lists compare it with a plain model. They also check that the
  order of the decisions changes nothing, and that the rest is settled as if a rejected receipt weren't there.
- The order in which a decided match's charges use up its receipt, and what decisions teach about names.
- Writing a sheet as text or JSON. A test reads the printed lists and totals back, and compares them
  with the sheet.

Matching is a judgment, and can be wrong. test/year.py makes up a year of travel with 52,000 charges,
where the truth is known. 99% of them get the right receipt, or rightly none, 99.8% of the false cash
claims are stopped, and 2% of the honest ones are stopped too. That takes about a second. A million
charges take about half a minute and 2 GB. Lines that are all alike take longer: 4,000 stays at one hotel
on one card, or 20,000 equal fees on one day, take about 10 seconds, and twice as many take at least
four times as long. With `--petty`, 500 people who pay one fare on each of 250 days, with 3,000 of those
charges lacking receipts, take about 10 seconds too.
