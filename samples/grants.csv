grant,order,amount,starts,expires,services
Pilot grant,1,900.00,2026-11-01,2026-11-20,compute
Nonprofit 2027,2,5000.00,2026-11-01,2027-10-31,compute;database;storage;cdn
Open archives,3,2500.00,2026-12-01,2027-06-30,storage;cdn
Spring appeal,4,1200.00,2027-03-01,2027-08-31,compute;database;email
