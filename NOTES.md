# Notes

## Open questions
- Should a copy of a cash bill be held while that bill's card slip is still waiting for its charge? Rule 16 only
  covers a matched slip, so until the charge is in the files, a colleague's copy is paid if it comes first.

What the owner has settled is in README.md.

## Rules that must always hold
1. A receipt that's matched to the company card is never also reimbursed as cash.
2. A tip explains a higher charge only in a category that allows tips, and only up to the limit. A tip
   within the limit is supported.
3. Every charge's cents are divided exactly into supported and unsupported amounts.
4. A receipt never supports more than it's worth and one allowed tip, however many pieces it was paid in.
5. Nobody is paid twice for the same receipt, though the clerk may pay one that only looks like another.
   Receipts with the same date, price and number are never both paid, whatever their merchants' names,
   whatever is decided, and however petty they are.
6. No receipt gets lost: a cash receipt is reimbursed in full, or its owner is told why not.
7. Every charge, receipt and refund is on its owner's sheet, exactly once.
8. A receipt only supports its owner's charges. A charge has at most one receipt, and only a hotel
   bill has several charges, unless the clerk matched them.
9. A refund only cancels a charge on the same card, is used only once, and never supports more than its
   own amount.
10. The order of a file's rows never changes the answer, or whether there is one.
11. A hotel bill is never reimbursed beside a leftover charge that it could take (see below), up to twice its
    worth, unless the clerk said to pay it, or that the two are apart.
12. Every decision is obeyed, or the run is refused.
13. `--petty` doesn't change which receipts are copies of one that's worth more than its amount.
14. Nor does it change which of one person's receipts are copies of each other.
15. Nor whether two receipts with the same number are copies.
16. Unless the clerk decides otherwise, cash isn't paid for a copy of a receipt that's matched, or is held
    as a matched one's bill, slip or piece.

## Other rules
The clerk's decisions, which README.md describes, outrank these.

- Employees are told apart by name, in `--employee` too, whatever its case, its spacing and the accents
  on its Latin letters. Letters such as ø, ł and æ count as o, l and ae. A name with exactly one comma is
  read with the part after it first. Sheets are in order of the name so read, and are headed by the
  spelling on the first charge, or else receipt, or else refund.
- One bad row stops the whole run.
- Stronger evidence is matched first, and on the same evidence a card receipt comes before a cash one.
- A charge may post one day before its receipt, because of time zones, whatever the limits are.
- If the names agree and one amount is at most twice the other, they're matched though the difference
  isn't explained. The charge has to post from a day before the receipt to `--posting-days` after it:
  `--late-days` is only for amounts that are explained. Only a hotel bill reaches further (see below). Any
  excess charge is unsupported, and none of the receipt is paid as cash.
- If the names differ, the amounts have to be the same, or the charge has to be the only one that a
  tip or a rate explains. A known merchant's charge only goes to another's receipt for the same odd
  cents. A charge that rival card receipts need goes to none of them, and not to a cash one either.
- A match is sure if the receipt says "card", the amounts are the same, it posted in time, and neither
  has a rival from another merchant. A whole amount such as 20.00 isn't enough if the names differ.
- Two names are similar if one has all of the other in it, as whole words in a row, whatever their case, accents
  and trades. Punctuation may part two words or be left out, but an apostrophe never parts them.
- A brand of two letters or more may be run into its branch's number, so BP1234 is read as BP 1234. One
  letter with digits, as in T1234, is taken for a code.
- A name is learned if most of its sure matches agree. It serves every employee, for that run.
  It holds for all of a merchant's branches, but not for a namesake in another trade.
- A hotel bill's pieces may be any combination of the 12 charges nearest to check-out, an unbroken run
  of charges, or one deposit and a balance. On a card that pays for many rooms at once, they can be
  mixed up between bills.
- A hotel bill that would be reimbursed or left waiting takes its owner's leftover charges from that hotel,
  within the limits on days: those above 0.00 that no receipt, refund or colleague's held receipt accounts
  for. It takes the nearest to check-out first, and skips any that would take their total past its worth,
  which for a foreign bill includes the margin. Earlier bills choose first, and ties go by date and id.
  These are matches to check, and the bill's other papers are then held like any matched bill's.
- Once every bill has had those, one that would still be reimbursed or left waiting takes one leftover charge of
  up to twice its worth, with the same limits on days, order, ties and flag. The refunds are then set as if it
  had been matched from the start, so it may have one that an earlier charge would have had.
- A bill that's only held because a copy comes first takes leftover charges in its own turn, if that copy would
  be reimbursed or left waiting, and both say cash or both say card. Of several copies, only one takes any.
- Foreign cash is reimbursed at the reference rate, to the nearest cent.
- On a foreign charge, only what's above the highest plausible rate counts as a tip.
- A card receipt with no charge is listed as waiting, and is never reimbursed.
- Of several copies, the one that counts is the matched one, or else a card one, or else one that's a matched
  receipt's bill, slip or piece, or else the first by date and id. The others look like it. Copies are found
  across employees. Different numbers show that two aren't copies.
- Two employees' receipts aren't copies if each is worth no more than `--petty`, unless they have the same
  number. A foreign receipt's worth has no margin here.
- A receipt's number is compared without its case, spaces, punctuation or leading zeros. A cell with no
  other digit, such as n/a, is no number, unless it's six letters like an airline's booking code.
- A person's receipt also counts as a copy if they have a card receipt from that merchant and day, and
  a tip or a conversion explains the difference.
- Such a copy, claimed as cash, is held even under another name, if its original's charge has that name.
- A hotel's cash receipt is held if it's for one piece of a bill that's on its owner's card. So is a cash
  bill whose pieces are on the card with their own receipts, if the last was paid at check-out. Both are
  listed as claimed twice, whatever their numbers.
- Failing those, a hotel's unmatched cash receipt is held if one or more of its owner's charges from that hotel
  add up to it, as a bill's pieces do, and one of them went to a receipt with the same date but another amount.
  It looks like the first such receipt by id, whatever their numbers. It then takes no leftover charges.
- A person's repeated receipt supports a second charge only if that's for the same amount as the
  first. Receipts with the same number never support both.
- A cash receipt is held if a colleague has a charge with no receipt, in time, for the same merchant
  and amount, however small. That charge holds only one, and stays unsupported, unless it's refunded.
- A refund is set against the latest charge from that merchant, on that day or earlier, that lacks
  exactly that much, which then counts as supported.
- An otherwise unused refund of a whole matched charge cancels it, if its receipt can move to a later
  charge from that merchant with no receipt or refund. It moves to the earliest, within the limits on
  days, that leaves its amount explained, and the match is flagged as if it had been made so at first.
  Of several such matched charges, the latest is canceled. On one day, a higher id is later. A receipt
  stays if another refund was set against one of its charges. Its other papers stay held when it moves.
- A refund that's still unused is set against the latest such charge that lacks support, and whose
  receipt explains its charges less the refund. What it lacked counts as refunded, and its match is
  listed as before.
- Any other refund is only listed, and none reduces "charged".
- A receipt that's named by `match`, `pay` or `reject`, a charge that's named by `match`, and a pair that's
  `apart` are nobody's rivals, in matching or in learning names. A receipt that's given one charge has one
  vote on its name, and one that's given several has none.
- A cash slip under the name of a decided match's charge is held, however early or late that charge posted.
  So is a hotel's cash receipt for a piece that the clerk gave to a larger bill, even as its only one.
- If the clerk gave a receipt several charges, its owner's unmatched cash receipt for one of them is held,
  whatever their categories and numbers. Its name has to be similar to that charge's, or learned for it, and
  its amount the same with no tip, or within the margin if it's foreign. The charge has to post within the
  limits on days, even late, and holds every receipt that fits it.
- A rejected receipt's row still has to be valid, and a foreign one still needs its rate.
- A `pay` that's refused for a copy gives its own line. Of several mistakes in the decisions, a bad row is
  reported first, then rows that conflict, and then copies with the same number.
