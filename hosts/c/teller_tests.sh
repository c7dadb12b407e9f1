#!/bin/sh
# Runs the built teller, whose path is the argument, from the package's folder.
set -eu
teller=$1
scratch=$(mktemp -d)
trap 'rm -r "$scratch"' EXIT

# Expects this exit status from the teller with these arguments, and standard input as its output.
expect() {
  wanted=$1
  shift
  status=0
  "$teller" "$@" > "$scratch/output" 2>&1 || status=$?
  diff -u - "$scratch/output"
  [ "$status" = "$wanted" ] || { echo "teller $* exited with $status, not $wanted"; exit 1; }
}

expect 0 countries/veldoria.txt 01-020-004217-x <<END
valid: 01 020 004217 X
  bank       01
  branch     020
  account    004217
  key        X
END

expect 3 countries/veldoria.txt 079000042175 <<END
unchecked: 07 900 004217 5
  bank       07
  branch     900
  account    004217
  key        5
END

# A valid number doesn't make up for an unchecked one before it.
expect 3 countries/veldoria.txt 079000042175 01-020-004217-x <<END
unchecked: 07 900 004217 5
  bank       07
  branch     900
  account    004217
  key        5
valid: 01 020 004217 X
  bank       01
  branch     020
  account    004217
  key        X
END

expect 1 countries/marenia.txt "MQ39 SEA0 0001 2354 678" <<END
rejected: MQ39 SEA0 0001 2354 678
  it fails the check "whole"
  maybe swapped  MQ39 SEA0 0001 23[54] 678  (likely)
  maybe missing  MQ39 S[]EA0 0001 2354 678
  maybe wrong    MQ39 SE[A]0 0001 2354 678
  maybe missing  MQ39 SE[]A0 0001 2354 678
  maybe wrong    MQ39 SEA0 0[0]01 2354 678
  maybe missing  MQ39 SEA0 00[]01 2354 678
  maybe wrong    MQ39 SEA0 000[1] 2354 678
  maybe wrong    MQ39 SEA0 0001 2[3]54 678
  maybe missing  MQ39 SEA0 0001 2354 678[]
END

expect 1 countries/marenia.txt "MQ39 SEA0 001 2345 678" "MQ399 SEA0 0001 2345 678" <<END
rejected: MQ39 SEA0 001 2345 678
  it needs at least 19 characters
  maybe missing  MQ39 SEA[]0 001 2345 678  (likely)
  maybe missing  MQ39 SEA0 00[]1 2345 678
  maybe missing  MQ39 SEA0 001 2[]345 678
rejected: MQ399 SEA0 0001 2345 678
  character 5 isn't allowed there
  maybe extra    MQ3[9]9 SEA0 0001 2345 678  (likely)
END

expect 1 countries/marenia.txt "iban: mq39 sea 000012345678" "IBAN: MQ39 SEA0 0001 2354 678" "IBAN:" <<END
valid: MQ39 SEA0 0001 2345 678
  country    MQ
  key        39
  bank       SEA
  account    000012345678
rejected: IBAN: MQ39 SEA0 0001 2354 678
  it fails the check "whole"
  maybe swapped  IBAN: MQ39 SEA0 0001 23[54] 678  (likely)
  maybe missing  IBAN: MQ39 S[]EA0 0001 2354 678
  maybe wrong    IBAN: MQ39 SE[A]0 0001 2354 678
  maybe missing  IBAN: MQ39 SE[]A0 0001 2354 678
  maybe wrong    IBAN: MQ39 SEA0 0[0]01 2354 678
  maybe missing  IBAN: MQ39 SEA0 00[]01 2354 678
  maybe wrong    IBAN: MQ39 SEA0 000[1] 2354 678
  maybe wrong    IBAN: MQ39 SEA0 0001 2[3]54 678
  maybe missing  IBAN: MQ39 SEA0 0001 2354 678[]
rejected: IBAN:
  it needs at least 19 characters
END

expect 1 countries/veldoria.txt "Kto 12-345-O01234-8" <<END
rejected: Kto 12-345-O01234-8
  character 9 isn't allowed there
  maybe wrong    Kto 12-345-[O]01234-8  (likely)
END

# Nothing at all was typed, so there are no offsets.
printf 'country Single\nfield account 1 digits\n' > "$scratch/single.txt"
expect 1 "$scratch/single.txt" "" 77 <<END
rejected: 
  it needs at least 1 characters
  maybe missing  []  (from a branch with no check)
rejected: 77
  it may have at most 1 characters
  maybe extra    [7]7  (likely)  (from a branch with no check)
END

expect 1 countries/veldoria.txt "01 020 0ö4217 X" 12 "01 020 004217 X 000" 079000042175 <<END
rejected: 01 020 0ö4217 X
  character 7 isn't allowed there
  maybe wrong    01 020 0[ö]4217 X
rejected: 12
  it needs at least 11 characters
rejected: 01 020 004217 X 000
  it may have at most 14 characters
unchecked: 07 900 004217 5
  bank       07
  branch     900
  account    004217
  key        5
END

not_text=$(printf '12\377')
expect 1 countries/veldoria.txt "$not_text" <<END
rejected: $not_text
  it isn't UTF-8 text
END

printf 'country Nowhere\nfield account some digits\n' > "$scratch/bad.txt"
expect 2 "$scratch/bad.txt" 1 <<END
$scratch/bad.txt:2: \`some\` isn't a length such as 4, 6-10 or 6+
END

expect 2 "$scratch/missing.txt" 1 <<END
$scratch/missing.txt: No such file or directory
END

expect 2 countries/veldoria.txt <<END
usage: teller DESCRIPTION NUMBER...
END

# That goes to standard error, where it can't be taken for a verdict.
[ -z "$("$teller" countries/veldoria.txt 2> /dev/null)" ] || { echo "teller's usage is on standard output"; exit 1; }

# A verdict that couldn't be written mustn't pass for a good one.
status=0
"$teller" countries/veldoria.txt 01-020-004217-x >&- 2> "$scratch/output" || status=$?
[ "$status" = 2 ] || { echo "teller with no standard output exited with $status, not 2"; exit 1; }
echo "teller: couldn't write the verdicts" | diff -u - "$scratch/output"
