# Receipts for the Card

This command is for the clerk who settles travel expenses. It reads the company card's charges and the
employees' receipts, and pairs them up despite tips, foreign currency, late posting and hotel bills that were
paid in pieces. Each employee gets a list of charges that lack receipts, cash to reimburse, and receipts that
seem to be claimed twice.

## An example
Run these from the top of the project. The second command prints the report below.

    stet build -o tmp/receipts
    tmp/receipts example/charges.csv example/receipts.csv --rates example/rates.csv

```text
Ann
  Card: 939.75 charged = 929.75 supported + 10.00 unsupported
  Charges lacking receipts: 10.00
    C05  2026-03-06  STAPLES 0042  10.00  R05 supports 50.00 of 60.00
  Cash to reimburse: 23.00
    R03  2026-03-04  City Cab  23.00
  Apparently claimed twice: none
  Claimed as cash, but on the card: 50.00
    R02  2026-03-03  Luigi's Trattoria  50.00  charged as C03
  Matches to check: 60.00
    C05  2026-03-06  STAPLES 0042  60.00  R05 (Staples, 50.00): same merchant, but the amounts differ

Bob
  Card: 194.11 charged = 148.12 supported + 45.99 unsupported
  Charges lacking receipts: 45.99
    C07  2026-03-11  AMZN MKTP US*2K4LM9  45.99
  Cash to reimburse: 34.72
    R09  2026-03-18  Taxi Parisien  34.72  EUR 32
  Apparently claimed twice: 23.00
    R07  2026-03-11  City Cab  23.00  looks like Ann's R03
  Matches to check: 99.12
    C08  2026-03-30  SNCF INTERNET PARIS  99.12  R08 (SNCF, EUR 89): posted late
```

`--employee Bob` prints one person's lists, `--all` adds the matches that need no attention, and
`--json` gives every charge's division and every receipt's outcome. `--help` lists the rest. The exit
code is 0 for any report, 2 for bad input, with its file and line, and 3 if output was lost.

## The words that it uses
- A receipt is **matched** when it's paired with a charge. It then **supports** as much of that charge as it
  explains, and is never reimbursed. A doubtful match counts too, and is listed under "Matches to check".
- A receipt that says card and has no charge yet is **waiting**. It isn't reimbursed either.
- A receipt is **held** when it seems to be paid for already, as Bob's R07 is above. It isn't reimbursed, and
  the report says which receipt, or which colleague's charge, it looks like.
- Two receipts are **copies** if they seem to be for one purchase, going by their date, price, number and
  merchant. They may be two people's. One of them counts, and the others are held unless they have charges too.
- One payment can also leave papers that differ. A restaurant gives a **bill**, and then a card **slip** that
  includes the tip, and a foreign bill's slip may be in dollars. A hotel may charge one bill in **pieces**, such as
  a deposit and a balance, and give a receipt for each. Once one of these papers is matched, the others are its
  **second papers**, and any that the program finds are held.
- Two merchants' names are **similar** if they start alike, or if one has all of the other's words in a row. A
  cryptic name on the statement, such as SQ *JKL HOLDINGS, is **learned** from the matches that are sure.

## The files
They're UTF-8 CSV with a header. Columns may be in any order, and others are ignored. So is any white space
around a heading. Dates are written as 2026-03-31, and amounts as 1234.50, up to a billion. An id is used only
once in its file.

| File | Columns |
|-|-|
| Charges | `id`, `employee`, `date` that it posted, `merchant`, `amount`, which is negative for a refund, and optionally `currency`, which has to be blank or the card's |
| Receipts | `id`, `employee`, `date` (for a hotel, check-out), `merchant`, `category`, `paid` (`card` or `cash`), `amount`, and optionally `currency` and the `number` that's printed on it |
| Rates | `date`, `currency`, and `rate`, which is what one unit costs in the card's currency (USD, or `--currency`). A foreign receipt takes the nearest, and needs one within 31 days |
| Decisions | `decision`, `receipt` and `charge`. The last two hold ids |

The categories are `restaurant` and `taxi`, which allow tips, `hotel`, which may be paid in pieces,
and `flight`, `train`, `car_rental`, `fuel`, `parking`, `supplies` and `other`.

| A charge may be | By default | Option |
|-|-|-|
| higher by a tip | 25% of the bill | `--tip` |
| off the reference rate, either way | 5% | `--rate-margin` |
| posted after the receipt | 7 days | `--posting-days` |
| posted late, if the names agree | 30 days | `--late-days` |
| a hotel's deposit, before check-out | 120 days | `--deposit-days` |

People who travel together buy the same things. With `--petty AMOUNT`, two employees' receipts aren't taken
for copies of each other if each is worth no more than AMOUNT, unless they have the same number.
AMOUNT is in the card's currency, and is written as in the files. Without the option, no receipt is petty.

NOTES.md has the finer rules.

## The clerk's decisions
`--decisions FILE` overrules the matching. Its rows may be in any order, and a repeated one counts once.

```text
decision,receipt,charge
match,R1,C1
match,R1,C2
apart,R2,C3
pay,R4,
reject,R5,
```

| Decision, in either case | What it does |
|-|-|
| `match` | Pairs a receipt with its owner's charge, whatever their names, amounts and dates. Several rows may give it several charges, which in order of date and id use up its worth, and then one shared tip if its category allows tips. Its owner's unmatched cash receipt for one of those is then held as claimed twice. It takes no other charge, never moves after a refund, and is never a match to check. With just one charge, it counts as a sure match for learning names. |
| `apart` | Says that a receipt and a charge, on anyone's card, are unrelated. They're never paired, teach no name, and the receipt isn't held for that charge. It may still match another, or be held as a copy. |
| `pay` | Reimburses a cash receipt in full. Its copies are judged as they would be beside an unmatched cash receipt. |
| `reject` | Lists a receipt under "Rejected receipts", and settles the rest as if it weren't in the file. |

The report notes a `match` or a `pay` as "by decision". In the JSON, such a match's `basis` is `decided`,
and a receipt that's named by `match`, `pay` or `reject` has that word as its `decision`.

These are bad input:
- an unknown decision or id, or a refund's id
- `match` or `apart` with no charge, `pay` or `reject` with one, or `match` with someone else's
- `pay` for a receipt that says card, or that has a copy with the same number that isn't rejected
- the later of two rows that conflict: two receipts matched to one charge, a pair both matched and apart,
  a receipt with two of `match`, `pay` and `reject`, or matches for two copies with the same number

## Limits
Matching is a judgment, and can be wrong. A match stands until the clerk decides otherwise. Nothing is saved
between runs, so a receipt's charge or copy is only found if it's in the same files.

**Some cash is paid that may not be owed.** The report gives no warning when it pays:
- a foreign bill beside its slip, at times, if the tip is exactly the limit
- a bill and its slip, if both say cash and neither is matched
- a bill whose slip is a colleague's, shows another number, or is dated after midnight
- a colleague's earlier copy of a bill whose card slip is still waiting for its charge
- a copy under a name that isn't similar, even a learned one, unless its date, price and number all agree
- a receipt beside a late charge under a learned name from another town, or under a name that isn't recognized,
  as DAYSINN CHICAGO isn't for Days Inn
- a receipt beside a late charge whose amount it doesn't explain, or beside a mistyped charge of more than twice
  as much that was partly refunded
- a receipt whose charge went to another receipt, as a match to check
- a flight that's dated by the day of travel, or that was charged in several pieces
- a hotel bill whose pieces have earlier receipts of their own
- a deposit's receipt that's dated two or more days after it posted, and not at check-out
- a receipt that's on a colleague's card with a tip, with a conversion or in pieces
- with `--petty`, one receipt that colleagues pass around, unless their rows have the same number

**Some honest claims are stopped.**
- The card is believed on thin evidence. A cash receipt that fits a charge isn't paid until that charge has a
  card receipt that fits it as well. That's so even if the charge was refunded, since the purchase may have
  been canceled.
- A hotel bill with no other match takes its owner's leftover charges from that hotel, and then none of it is
  reimbursed. Those may be another stay's, so look at "Matches to check".
- A regular guest's cash night may be held if it equals a piece of a card bill at that hotel, and so may a second
  room if the hotel's charges happen to add up to it. So may any cash receipt that equals one of several charges
  from its merchant that the clerk gave to another.
- A receipt with no number may hold two with different numbers as its copies.

**Some charges get the wrong receipt, or none.**
- One coincidence of odd cents can teach a wrong name, and a shared town can join two merchants, such as Chicago
  Transit Authority and CHICAGO PARKING METER. Such a match isn't listed to check.
- If a bill and its slip both say card, each can support a charge at that merchant.
- A foreign hotel bill may leave out a piece that's smaller than the rate's margin.

**A decision binds only the receipt that it names.** After `apart`, a copy may still take that charge, and then
hold the receipt. After `pay` for the later of two copies, the earlier one is paid too.

**The files can mislead it.**
- Punctuation in a person's name counts, so Pat O'Brien and Pat O’Brien are two employees, and one's cash may be
  paid beside the other's charge. Two people whose names differ only by accents are taken for one.
- Punctuation in a receipt's number is dropped, but not what comes with it. So `88412` differs from `No. 88412`
  and `88412.0`, and `INV-123` from `INV-00123`, and such a copy is paid. Long numbers that a spreadsheet has
  turned into `1.23457E+11` all count as one.
- Two ditto marks (`"`) in a column are read as CSV's quotes, so the rows after the first, up to and including
  the second, vanish.
- A point always comes before the decimals, so EUR `1.250` is read as 1.25.

**Some large lists are slow.** A year's 52,000 charges take about a second, and a million take about half a minute
and 2 GB. Where many lines could go with each other, twice as many take at least four times as long. It takes 10 to
30 seconds for 4,000 stays at one hotel on one card, for 20,000 rides on one card, or for 20,000 equal fees on one
day. With `--petty`, many equal charges that lack receipts can also take several gigabytes.

## What's proved
The proofs hold for any run that finishes. They begin at the lists that were read from the files, and end at
the lines that each employee's report and JSON are written from.

- Every charge, receipt and refund is listed under its owner exactly once.
- Every charge's cents are divided exactly into supported and unsupported amounts.
- A receipt that's matched to the card is never also reimbursed as cash.
- A tip only explains a higher charge at a restaurant or in a taxi, and only up to the limit. Apart from that
  tip, a receipt supports no more than its amount, plus the rate's margin if it's foreign.
- A receipt only supports its owner's charges, and only within the limits on days unless the clerk matched them.
- A cash receipt is reimbursed in full unless it's matched, rejected or held. It's only held as a copy, as a
  second paper, as the bill or slip of a card receipt, or for a colleague's equal charge that has no receipt.
- Unless the clerk says to pay one of them, no cash is paid for a copy of a receipt that's reimbursed, matched
  or held as a second paper. Receipts with the same date, price and number are never both paid, whatever is
  decided.
- `--petty` changes nothing about which receipts are copies, except between two colleagues' petty ones that
  don't have the same number.
- Unless the clerk decides otherwise, a hotel bill isn't reimbursed beside its owner's charge from that hotel that
  nothing accounts for, if that's within the limits on days and up to twice its worth.
- A refund cancels at most one charge, which is on the same card, has a similar name and posted no later. It
  never supports more than its own amount.
- If there's a report, every decision is obeyed, and the limits are the ones on the command line.

Only a hotel bill has several charges, unless the clerk matched them, and no charge is taken from the receipt
that the clerk gave it. The proofs of those two rest on a check on every run, which would stop the program if
the matching chose a receipt or a charge twice.

## What's only tested
The proofs don't say that nothing on the card is ever paid as cash, since a program that matched nothing would
meet most of them. These jobs are only tested, on written cases and on generated lists:

- Finding each charge's receipt and a hotel bill's pieces, and flagging the doubtful matches.
- Telling which names are similar, and learning names. The proofs take the code's word for both, and for how
  closely a bill has to fit its slip, or a foreign receipt its charge.
- Finding a colleague's charge, and any second paper but a bill or slip with a similar name.
- Choosing a hotel bill's leftover charges, where a receipt moves after a refund, and which overcharge a refund
  is for. These are compared with a plain model.
- Refusing decisions only for the reasons above, and the order in which decided charges use up a receipt.
- Reading the files, telling which spellings are one employee or one number, choosing an exchange rate, and
  writing the report and the JSON.

test/year.py makes up a year of travel where the truth is known. There, 99% of the charges get the right receipt,
or rightly none, 99.8% of the false cash claims are stopped, and 2% of the honest ones are stopped too.
