# Notes

## Open questions
- **Should a run remember earlier ones?** The spec names only the two lists, so nothing is saved. A
  receipt that's paid as cash in one run, and whose charge or copy only shows up in the next, is
  caught only if both are in the same files.
- **Which categories allow tips, and how much?** We chose restaurants and taxis, and 25%.
- **What if a receipt says "cash" but fits a card charge?** We believe the card, even on thin
  evidence, since a late reimbursement is easier to put right than a double one.

## Rules that must always hold
1. A receipt that's matched to the company card is never also reimbursed as cash.
2. A tip explains a higher charge only in a category that allows tips, and only up to the limit.
3. Every charge's cents are divided exactly into supported and unsupported amounts.
4. A receipt never supports more than it's worth, however many pieces it was paid in.
5. Nobody is paid twice for the same receipt.
6. No receipt gets lost: a cash receipt is reimbursed in full, or its owner is told why not.
