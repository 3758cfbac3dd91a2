date,currency,rate
2026-03-15,EUR,1.085
