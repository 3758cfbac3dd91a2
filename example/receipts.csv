id,employee,date,merchant,category,paid,amount,currency,number
R01,Ann,2026-03-02,Blue Door Cafe,restaurant,card,7.35,,
R02,Ann,2026-03-03,Luigi's Trattoria,restaurant,cash,50.00,,
R03,Ann,2026-03-04,City Cab,taxi,cash,23.00,,88412
R04,Ann,2026-03-05,Hilton,hotel,card,812.40,,
R05,Ann,2026-03-05,Staples,supplies,card,50.00,,
R06,Bob,2026-03-09,The Blue Door,restaurant,card,41.20,,
R07,Bob,2026-03-11,City Cab,taxi,cash,23.00,,88412
R08,Bob,2026-03-17,SNCF,train,card,89.00,EUR,
R09,Bob,2026-03-18,Taxi Parisien,taxi,cash,32.00,EUR,
