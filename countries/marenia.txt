# A made-up country whose numbers have letters, and are checked as one long number.
country Marenia

field country is MQ
field key 2 digits
field bank 3 letters
field account 12-24 digits letters
groups 4
letters A-Z=10

check whole
  over bank account country key
  as one number
  modulus 97
  expect remainder 1

use whole
