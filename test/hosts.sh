#!/bin/sh
# Builds the library and the programs in hosts/c, and runs their tests. It runs in the package's folder.
set -eu

stet build --lib c acct.stet -o dist/c
for program in teller library_tests; do
  cc -O2 -Wall -Wextra -Werror -iquote dist/c "hosts/c/$program.c" dist/c/libacct.a -pthread -o "dist/$program"
done

sh hosts/c/teller_tests.sh dist/teller
dist/library_tests
