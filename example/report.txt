Ann
  Card: 939.75 charged = 929.75 supported + 10.00 unsupported
  Charges lacking receipts: 10.00
    C05  2026-03-06  STAPLES 0042  10.00  R05 supports 50.00 of 60.00
  Cash to reimburse: 23.00
    R03  2026-03-04  City Cab  23.00
  Apparently claimed twice: none
  Claimed as cash, but on the card: 50.00
    R02  2026-03-03  Luigi's Trattoria  50.00  charged as C03
  Matches to check: 60.00
    C05  2026-03-06  STAPLES 0042  60.00  R05 (Staples, 50.00): same merchant, but the amounts differ

Bob
  Card: 194.11 charged = 148.12 supported + 45.99 unsupported
  Charges lacking receipts: 45.99
    C07  2026-03-11  AMZN MKTP US*2K4LM9  45.99
  Cash to reimburse: 34.72
    R09  2026-03-18  Taxi Parisien  34.72  EUR 32
  Apparently claimed twice: 23.00
    R07  2026-03-11  City Cab  23.00  looks like Ann's R03
  Matches to check: 99.12
    C08  2026-03-30  SNCF INTERNET PARIS  99.12  R08 (SNCF, EUR 89): posted late
