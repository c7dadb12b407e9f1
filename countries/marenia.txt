# A made-up country whose numbers have letters, and are checked as one long number.
country Marenia

field country is MQ
field key 2 digits
field bank 3 letters
field account 12-24 digits letters
groups 4
letters A-Z=10
label IBAN

# Characters that are easily taken for each other in handwriting.
alike 1 7
alike 0 6
alike 3 8
alike 4 9
alike 0 O D
alike 1 I L
alike 2 Z
alike 5 S
alike 8 B

check whole
  over bank account country key
  as one number
  modulus 97
  expect remainder 1

use whole
