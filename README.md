# acct

A library for C that compiles a country's account number layout and check digit arithmetic, then
validates typed numbers and locates likely slips.
