#!/bin/sh
# Builds the library and the programs in hosts/c, and runs their tests. It runs in the package's folder.
set -eu

# Builds the program with this name, along with any other source files that follow it.
build() {
  program=$1
  shift
  cc -O2 -Wall -Wextra -Werror -iquote dist/c "hosts/c/$program.c" "$@" dist/c/libacct.a -pthread -o "dist/$program"
}

stet build --lib c acct.stet -o dist/c
build teller
build library_tests
build compile_time_tests hosts/c/drawn_tables.c

sh hosts/c/teller_tests.sh dist/teller
dist/library_tests
dist/compile_time_tests
