id,employee,date,merchant,amount
C01,Ann,2026-02-10,HILTON CHICAGO 0231,200.00
C02,Ann,2026-03-03,SQ *JKL HOLDINGS,7.35
C03,Ann,2026-03-04,TST* LUIGIS CHICAGO IL,60.00
C04,Ann,2026-03-06,HILTON CHICAGO 0231,612.40
C05,Ann,2026-03-06,STAPLES 0042,60.00
C06,Bob,2026-03-10,SQ *JKL HOLDINGS,49.00
C07,Bob,2026-03-11,AMZN MKTP US*2K4LM9,45.99
C08,Bob,2026-03-30,SNCF INTERNET PARIS,99.12
