change,project,service,amount,from,to
daily,Volunteer app,compute,4.00,2027-03-01,
once,Oral history,storage,150.00,2027-02-15,
monthly,Donations,email,12.00,2027-01-31,2027-12-31
yearly,Website,domain,18.00,2027-06-01,2031-06-01
close,Food bank map,,,2027-05-01,
