# A made-up country, with a check for most branches and a few exceptions.
country Veldoria

field bank 2 digits
field branch 3 digits
field account 5-8 digits
field key 1 digits X
letters X=10
label ACCOUNT
label ACCOUNT NO
label KTO

# Characters that are easily taken for each other in handwriting.
alike 1 7
alike 0 6
alike 3 8
alike 4 9
alike 0 O D
alike 1 I L
alike 2 Z
alike 5 S
alike 8 B

check modern
  over bank branch account
  weights 2 3 4 5 6 7 from right
  modulus 11
  expect key = 11 - remainder
  replace 11 with 0

# The old savings bank never changed its numbers.
check savings
  over account
  weights 2 1 from right adding digits
  modulus 10
  expect key = 10 - remainder
  replace 10 with 0

unchecked when branch 900-999
use savings when bank 07 and branch 100-199 250
use modern
