# Notes

## Rules that must always hold
1. A receipt that's matched to the company card is never also reimbursed as cash.
2. A tip explains a higher charge only in a category that allows tips, and only up to the limit. A tip
   within the limit is supported.
3. Every charge's cents are divided exactly into supported and unsupported amounts.
4. A receipt never supports more than it's worth and one allowed tip, however many pieces it was paid in.
5. Unless the clerk decides otherwise, cash isn't paid for a copy of a receipt that's reimbursed, is matched,
   or is held as a matched one's bill, slip or piece. Receipts with the same date, price and number are never
   both paid, whatever their merchants' names, whatever is decided, and however petty they are.
6. No receipt gets lost: a cash receipt is reimbursed in full, or its owner is told why not.
7. Every charge, receipt and refund is on its owner's sheet, exactly once.
8. A receipt only supports its owner's charges. A charge has at most one receipt, and only a hotel
   bill has several charges, unless the clerk matched them.
9. A refund only cancels a charge on the same card, is used only once, and never supports more than its
   own amount.
10. The order of a file's rows never changes the answer, or whether there is one.
11. A hotel bill is never reimbursed beside a leftover charge of up to twice its worth, unless the clerk said
    to pay it, or that the two are apart.
12. Every decision is obeyed, or the run is refused.
13. `--petty` only changes whether two receipts are copies if they're two people's, each is worth no more than
    its amount, and they don't have the same number.

## Other rules
README.md explains the words that are used here. The clerk's decisions outrank these rules.

**Reading the files**
- One bad row stops the whole run. A rejected receipt's row still has to be valid, and a foreign one still
  needs its rate.
- Employees are told apart by name, in `--employee` too, whatever its case, its spacing and the accents
  on its Latin letters. Letters such as ø, ł and æ count as o, l and ae. A name with exactly one comma is
  read with the part after it first. Sheets are in order of the name so read, and are headed by the
  spelling on the first charge, or else receipt, or else refund.
- A receipt's number is compared without its case, spaces or punctuation, or the zeros at its very start. A
  cell with no other digit, such as n/a, is no number, unless it's six letters like an airline's booking code.
- Foreign cash is reimbursed at the reference rate, to the nearest cent, and that's the amount that `--petty`
  goes by. On a foreign charge, only what's above the highest plausible rate counts as a tip.

**Merchants' names**
- Names are compared without their case or accents. One that has all of the other in it, as whole words in a
  row, is similar whatever their trades. Punctuation may part two words or be left out, but an apostrophe
  never parts them.
- A brand of two letters or more may be run into its branch's number, so BP1234 is read as BP 1234. One
  letter with digits, as in T1234, is taken for a code.
- A match is sure if the receipt says card, the amounts are the same, it posted in time, and neither
  has a rival from another merchant. A whole amount such as 20.00 isn't enough if the names differ.
- A name is learned if most of its sure matches agree. It serves every employee, for that run. It holds for
  branches that differ only by a number, but not for a namesake in another trade.

**Matching**
- Stronger evidence is matched first, and on the same evidence a card receipt comes before a cash one.
- A charge may post one day before its receipt, because of time zones, whatever the limits are.
- If the names agree and one amount is at most twice the other, they're matched though the difference
  isn't explained. The charge has to post within `--posting-days`, unless it's a hotel's leftover. Any
  excess charge is unsupported, and none of the receipt is paid as cash.
- If the names differ, the amounts have to be the same, or the charge has to be the only one that a
  tip or a rate explains. A known merchant's charge only goes to another's receipt for the same odd
  cents. A charge that rival card receipts need goes to none of them, and not to a cash one either.
- A hotel bill's pieces may be any combination of the 12 charges nearest to check-out, an unbroken run
  of charges, or one deposit and a balance. On a card that pays for many rooms at once, they can be
  mixed up between bills.
- A person's repeated receipt supports a second charge only if that's for the same amount as the
  first. Copies with the same number never both support charges.
- A hotel bill that would be reimbursed or left waiting takes leftover charges, as matches to check. Those are
  its owner's charges from that hotel, above 0.00 and within the limits on days, that no receipt, refund or
  colleague's held receipt accounts for. Its worth here includes a foreign bill's margin. Earlier bills choose
  first, each from the nearest to check-out, and ties go by date and id. A bill that's only held because such
  a copy comes first has its own turn, if both say cash or both say card, but only one copy takes any.
  - First, each bill takes those that fit, and skips any that would take their total past its worth.
  - Then each that has none takes one of up to twice its worth. The refunds are set as if that had been
    matched from the start, so it may have one that an earlier charge would have had.

**Copies and second papers**
- Two receipts are copies if they share their date, price and number. They're also copies if they share two
  of those, their numbers don't differ, and their merchants' names are similar.
- Of several copies, the one that counts is the matched one, or else a card one, or else a second paper, or
  else the first by date and id. The others look like it.
- A person's receipt is held as a bill or slip if they have one from that merchant and day that says card or
  is matched, their numbers don't differ, and a tip or a conversion explains the difference. Foreign ones
  are compared once each is converted and rounded. A cash one is held under another name too, if the other's
  charge has that name.
- A hotel's unmatched cash receipt is held as claimed twice, whatever its number, if it shares a stay with a
  matched receipt of its owner's, even one that only took leftover charges. It then takes none itself. These
  are tried in order:
  - It's for one piece of that bill, which posted no more than a day before it.
  - Its pieces are on the card, some with receipts of their own, and the last was paid at check-out.
  - One or more of the hotel's charges add up to it, as a bill's pieces do, and one of them went to a receipt
    with the same date but another amount. It looks like the first such receipt by id.
- A cash receipt is held if a colleague has a charge with no receipt, in time, for the same merchant
  and amount, however small. That charge holds only one, and stays unsupported, unless it's refunded.

**Refunds**
- A refund is set against the latest charge from that merchant, on that day or earlier, that lacks
  exactly that much, which then counts as supported.
- An otherwise unused refund of a whole matched charge cancels it, if its receipt can move to a later
  charge from that merchant with no receipt or refund. It moves to the earliest, within the limits on
  days, that leaves its amount explained, and the match is flagged as if it had been made so at first.
  Of several such matched charges, the latest is canceled. On one day, a higher id is later. A receipt
  stays if another refund was set against one of its charges. Its second papers stay held when it moves.
- A refund that's still unused is set against the latest such charge that lacks support, and whose
  receipt explains its charges less the refund. What it lacked counts as refunded, and its match is
  flagged as it would be without the refund.
- Any other refund is only listed, and none reduces "charged".

**Decisions**
- A receipt that's named by `match`, `pay` or `reject`, a charge that's named by `match`, and a pair that's
  `apart` are nobody's rivals, in matching or in learning names.
- A charge that the clerk matched holds each of its owner's unmatched cash receipts that fits it, and whose name
  is similar to the charge's or learned for it:
  - a bill or slip of the matched receipt, however early or late the charge posted
  - a receipt for that charge alone, whatever its category and number, if it's one of several that the clerk
    gave. The amount has to be the same with no tip, or within the margin if it's foreign, and the charge has
    to post from a day before it to the last day for late posting
  - likewise a hotel's receipt for a piece that the clerk gave to a larger bill, even as its only one
- A `pay` that's refused for a copy gives its own line. Of several mistakes in the decisions, a bad row is
  reported first, then rows that conflict, and then copies with the same number.
