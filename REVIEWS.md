# Reviews

## 2027-01-07, at d78a93f
Tried on the built program:
- Hotel stays with several papers, decided pieces, colleagues' copies, learned names, and the edges of `--petty`.
- Odd files: a BOM, CRLF, control characters, ragged rows, repeated columns, years 1 and 9999, and a billion.
- 6,000 random small cases with refunds, decisions and `--petty`, each run again with its rows shuffled. None
  panicked, depended on the order, lost a cent, or paid a matched receipt.
- Large lists of equal fares, of stays on one card, and of merchants behind one statement name.

### Bugs, worst first
Each pays cash that isn't owed, exits with 0, and flags nothing about it. Options are the defaults. The rows
below have these columns:

    id,employee,date,merchant,amount                        charges
    id,employee,date,merchant,category,paid,amount,number   receipts

**1. A hotel deposit that's on the card is also paid as cash, if its receipt is dated at check-out.**

    C1,Ann,2026-02-10,HILTON CHICAGO,200.00
    C2,Ann,2026-03-06,HILTON CHICAGO,612.40

    R1,Ann,2026-03-05,Hilton,hotel,card,812.40,
    R2,Ann,2026-03-05,Hilton,hotel,cash,200.00,

- Right: R2 is held. NOTES.md holds a hotel's cash receipt "for one piece of a bill that's on its owner's card".
  README.md says to date a hotel's receipt at check-out, and C1 is well within `--deposit-days` of that.
- Seen: R1 supports C1 and C2, and R2 is reimbursed 200.00. Dated 02-10 it isn't paid, but dated 02-12 it is.
  Without R1, the program itself matches R2 with C1.
- It's the same with `match,R1,C1` and `match,R1,C2`, and for 700.00 charged at check-in on 03-02.
  src/slips.tests expects no hold for a receipt that's dated two days after its piece.

**2. A stay that's all on the card is paid again, if one of its receipts covers two charges.**

    C1,Ann,2026-02-10,HILTON CHICAGO,200.00
    C2,Ann,2026-03-06,HILTON CHICAGO,612.40
    C3,Ann,2026-03-06,HILTON CHICAGO,50.00

    R1,Ann,2026-03-05,Hilton,hotel,cash,862.40,
    R2,Ann,2026-02-10,Hilton,hotel,card,200.00,
    R3,Ann,2026-03-05,Hilton,hotel,card,662.40,

- Right: R1 is held. NOTES.md holds "a cash bill whose pieces are on the card with their own receipts, if the
  last was paid at check-out".
- Seen: all 862.40 on the card is supported, and R1 is reimbursed 862.40 too. With one charge of 662.40 in place
  of C2 and C3, it's held.
- The other way round pays too: without R2, and with R1 as card and R3 as cash, R3 is reimbursed 662.40.

**3. A colleague's copy of a held receipt is paid, if its id comes first.** The decisions are `match,R1,C1`
and `match,R1,C2`.

    C1,Ann,2026-03-03,DELTA AIR,400.00
    C2,Ann,2026-03-03,DELTA AIR,35.00

    R1,Ann,2026-03-02,Delta,flight,card,435.00,
    R2,Bob,2026-03-02,Delta,flight,cash,400.00,777
    R3,Ann,2026-03-02,Delta,flight,cash,400.00,777

- Right: R3 "looks like the matched receipt", R1, as TICKET.md says, and nobody is paid. R2 and R3 are one
  piece of paper, and it's for C1.
- Seen: Bob is reimbursed 400.00, and Ann's R3 "looks like Bob's R2". Rename R2 to R4, and both are held.

**4. A copy under a learned name is paid.**

    C1,Ann,2026-03-03,SQ *JKL HOLDINGS,47.35

    R1,Ann,2026-03-02,Blue Door Cafe,restaurant,card,47.35,
    R2,Bob,2026-03-02,JKL Holdings,restaurant,cash,47.35,
    R3,Ann,2026-03-20,Blue Door Cafe,restaurant,cash,18.10,
    R4,Ann,2026-03-20,JKL Holdings,restaurant,cash,18.10,

- Right: R2 and R4 are held. C1 and R1 teach the name, and README.md's limits only let a copy through "under a
  name that's neither similar nor learned".
- Seen: C1 is matched with R1 as a sure match, and R2, R3 and R4 are all reimbursed. R2 is held if Ann
  doesn't hand in R1.

**5. A no-break space after the header `currency` turns yen into dollars.** Here `_` stands for U+00A0, and
there are no charges.

    id,employee,date,merchant,category,paid,amount,currency_
    R1,Ann,2026-03-02,X,other,cash,12000,JPY

- Right: the column is read, as it is with a plain space, or the file is refused. The header looks the same.
- Seen: 12,000.00 is reimbursed, with no mention of JPY.

### For the owner to decide
These were seen too. They follow the written rules, or no rule covers them, but each could hurt someone.

Paid, though it's on the card or claimed twice:
- A cash hotel bill of 812.40 is paid in full if its 200.00 deposit is on the card with a receipt of its own.
  It's even paid if the balance is too, with a receipt from check-in. Neither is among README.md's limits.
- Bob's cash hotel bill is paid beside two charges on Ann's card that add up to it. So is his dinner of 50.00,
  beside her charge of 60.00. A 900.00 flight is paid beside its owner's three charges of 300.00. The charges
  are listed as lacking receipts, but nothing points from them to the cash.
- The same goes for a cash "Marriott" bill beside an equal COURTYARD BY MARRIOTT charge, once another stay's
  receipt has said "Courtyard", and for an equal charge under an unknown name that posts after 12 days.
- A cash bill is paid beside its card slip with the tip, if the slip is dated after midnight.
- `88412` differs from `No. 88412` and from a spreadsheet's `88412.0`, so such a cash copy of a card receipt is
  paid. With no number at all, it would be held.
- `pay` for the later of two copies leaves the earlier one paid as well, even if it's a colleague's.
- With `--petty`, Bob is paid for Ann's card receipt, with the same number, if he dates it a day later.

Not paid, or paid to the wrong person:
- Lê Văn Hùng and Lê Văn Hưng are taken for one employee, with no warning. Hưng's cash is listed under Hùng.
- The open question in NOTES.md: with `--petty`, colleagues with the same date, price and number are still
  copies, though the ticket makes no exception. If they typed the train's number, `pay` is refused too.
- A cash hotel bill of 350.00 is matched with the hotel's 200.00 security deposit, though that was refunded.
  None of it is paid. It's a match to check.
- `apart` for one of two equal cash fares lets the other take the charge, and then neither is paid.

Wrongly supported:
- One coincidence teaches a name, and so vouches for itself. A Staples card receipt for 45.99 supports a
  BEST BUY charge of 45.99, and isn't a match to check.

Size, from one run each:
- With `--petty 10`, 500 people's daily 2.90 card taps with no receipts (125,000 charges), beside 50 people's
  cash fares, took 33 s and 6.9 GB. Without it they took 1.2 s. With 200 and 20 people it was 5 s and 1.1 GB, so
  memory grows with the square. README.md doesn't warn of that.
- 8,000 stays on one card, at 200 hotels whose statement names aren't known, took 29 s, against 2 s if they are.

## 2027-01-07, second review, at de82e2a
The code hasn't changed, so everything above still stands, and isn't repeated. Tried on the built program:
- Prepaid stays, refunds that meet holds, foreign tips and pieces, and real shapes of merchants' and people's names.
- 5,000 random small cases, each run again with a change that shouldn't pay more: a cash copy added, a match or a
  payment confirmed by a decision, a held copy rejected, or the refunds put in. None panicked. I read the smallest
  of each kind that changed what's paid. They showed bug 1, and otherwise followed the written rules.
- Files that are cut short, doubled, swapped, in UTF-16 or with bare CRs, odd numbers and dates, a pipe, a link
  and a full disk. They were refused or read rightly, apart from the two cases under "Misread" below.
- One shared card with up to 40,000 rides, or 20,000 tolls or foreign fares.

### Bugs, worst first
Each pays cash that isn't owed, and exits with 0, with nothing under "Matches to check". Options are the defaults.
The rows have these columns:

    id,employee,date,merchant,amount                                 charges
    id,employee,date,merchant,category,paid,amount,currency,number   receipts

**1. A colleague's copy of a hotel bill is paid in full, though the bill's deposit is on the card.**

    C1,Ann,2026-02-10,HILTON CHICAGO,200.00

    R1,Bob,2026-03-05,Hilton,hotel,cash,812.40,,777
    R2,Ann,2026-03-05,Hilton,hotel,cash,812.40,,777

- Right: R2 takes C1, R1 is held, and nobody is paid. The two are one piece of paper. NOTES.md never reimburses a
  bill beside a leftover charge that it could take (rule 11), and the copy that counts is the matched one.
- Seen: Bob is reimbursed 812.40, R2 "looks like Bob's R1", and C1 lacks a receipt. Rename R1 to R3, and the answer
  is right. Unlike the first review's bug 3, it needs no decisions.

**2. A stay that was prepaid on the card is paid again, if the bill came to less.**

    C1,Ann,2026-02-10,HILTON CHICAGO,900.00
    C2,Ann,2026-03-06,HILTON CHICAGO,-87.60

    R1,Ann,2026-03-05,Hilton,hotel,cash,812.40,,

- Right: R1 is matched with C1, and isn't paid. The card paid exactly 812.40, within `--deposit-days`. NOTES.md says
  "If the names agree and one amount is at most twice the other, they're matched", with no tighter limit on days.
- Seen: R1 is reimbursed 812.40, all of C1 is unsupported, and C2 is only listed. If R1 says card, it's left waiting.
  With C1 on 02-26 the answer is right, and on 02-25 it isn't.
- With no refund, a C1 of 812.39 or 812.40 stops the payment, but 812.41 doesn't. src/deposits.tests expects such a
  bill to be paid, so a fix has to change a case there.
- Late charges have the same gap. A cash Staples receipt for 50.00 is matched with a STAPLES charge of 50.01 that
  posts after 7 days, but is paid after 8, though `--late-days` is 30.

**3. A bill is paid beside its own charge, though the statement shows the hotel's name.**

    C1,Ann,2026-02-10,HOTEL 1000 SEATTLE,812.40
    C2,Bob,2026-02-11,HILTON CHICAGO AIR,640.15

    R1,Ann,2026-03-05,Hotel 1000,hotel,cash,812.40,,
    R2,Bob,2026-03-06,Hilton Hotel,hotel,cash,640.15,,

- Right: each bill takes its charge, by rule 11. C1 only adds the town, and C2 is AIRPORT cut short.
- Seen: both are reimbursed in full, and both charges lack receipts. As `HOTEL 1000` and `HILTON CHICAGO AIRP`,
  they're matched. `DAYSINN CHICAGO` and Days Inn fail too, as do `SEATTLE MARRIOTT` and Marriott.
- It goes wrong the other way too. A card bill from Seattle Marriott for 300.00 supports the next day's
  `HOTEL 1000 SEATTLE` charge of 300.00, and isn't a match to check.

**4. A foreign bill is paid beside its card slip, if the tip is exactly the limit.** The rates file has
`2026-03-02,EUR,1.0853`.

    C1,Ann,2026-03-03,CHEZ PAUL,65.12

    R1,Ann,2026-03-02,Chez Paul,restaurant,card,60,EUR,
    R2,Ann,2026-03-02,Chez Paul,restaurant,cash,48,EUR,

- Right: R2 is held. 60 is 48 and 25%, and NOTES.md makes it a copy if "a tip or a conversion explains the difference".
- Seen: R2 is reimbursed 52.09. It's held at a rate of 1.0854, or if both are in dollars. Of 1,000 such dinners with
  whole bills, 425 were paid. With `--tip 20` and tips of 20%, 411 were.

**5. A learned name doesn't reach a branch in another town.**

    C1,Ann,2026-03-03,JKL HOLDINGS CHICAGO,47.35
    C2,Bob,2026-03-20,JKL HOLDINGS BOSTON,31.17

    R1,Ann,2026-03-02,Blue Door Cafe,restaurant,card,47.35,,
    R2,Bob,2026-03-10,Blue Door Cafe,restaurant,cash,31.17,,

- Right: R2 is matched with C2, as posted late. NOTES.md says that a learned name "holds for all of a merchant's branches".
- Seen: R2 is reimbursed 31.17, and C2 lacks a receipt. With `01` and `02` in place of the towns, it's matched.

### For the owner to decide
These were seen too. They follow the written rules, or no rule covers them.

Paid, though it's on the card:
- A cash flight of 412.37 is paid beside its owner's equal DELTA AIR charge from two days before. So a ticket that's
  dated by the day of travel is paid again. README.md only says how to date a hotel's receipt.
- Pat O'Brien and Pat O’Brien are two employees, whose headings look alike. The cash dinner of one is paid beside the
  tipped charge of the other. A hyphen, the comma in "John Smith, Jr." or a zero-width space also splits a person.
- A cash receipt for 50.00 is paid beside a mistyped charge of 500.00 and its refund of 450.00.
- `INV-00123` differs from `INV-123`, though leading zeros are said not to count, so such a cash copy is paid.
- A cash dinner of 50.00 is paid beside its charge of 60.00 that posts after 10 days, if another cash dinner there,
  of 31.00, is nearer in time. That one takes the charge, as a match to check, and isn't paid.
- Bob's cash receipt is paid beside an equal charge on Ann's card from the next day, if her receipt for a refunded
  purchase 17 days earlier moves onto that charge. It's a match to check, but nothing points to Bob.

Misread:
- Two ditto marks (`"`) in a hand-typed `note` column make one cell of all that's between them. The second row's
  receipt vanishes with no warning. That's valid CSV, but a line break in a cell could be reported.
- A foreign amount may have three places in any currency, so EUR `1.250` is read as 1.25, and JPY `12.000` as 12.

Not paid, or wrongly unsupported:
- Long numbers that a spreadsheet has turned into `1.23457E+11` count as one number. So a second, equal fare a week
  later is held as a copy. An amount that's written so is refused.
- A foreign stay loses a small piece. A bill of EUR 1,000 at 1.10, charged as 44.00 and 1,056.00, supports only the
  second. The 44.00 lacks a receipt, though the two add up to the cent.

Size, from one run each:
- A year of rides on one shared card, with varied fares and tips, took 13 s for 20,000 and 68 s for 40,000. README.md
  only warns of lines that are all alike.
