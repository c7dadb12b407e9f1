# acct

This library checks a foreign bank account number before money is sent to it. It's written in Stet, and a
bank's teller software calls it from C.

A customer who sends money home often brings a relative's account number on a handwritten note, and a
teller types it in. If one character is misread, the payment may fail or go to a stranger. Most account
numbers have check digits that reveal such a mistake, but each country has its own layout and arithmetic.

So you give the library a short text that describes a country's numbers, and it compiles that once. A good
number then comes back split into its fields and neatly grouped. A bad one comes back with its *slips*,
which are the places where one wrong, swapped, missing or extra character would explain the failure. The
teller can check those against the note. The library never corrects a number, and it reads no files, keeps
no state and makes no payments.

## Build it and try it

You need `stet` and a C compiler. From this folder, these commands build the library and a small teller's
program, and then check two numbers from Marenia, which is a made-up country. In the second number, the 4
and the 5 have been swapped.

    stet release acct.stet --lib c -o dist/c
    cc -O2 -iquote dist/c hosts/c/teller.c dist/c/libacct.a -pthread -o dist/teller
    dist/teller countries/marenia.txt "mq39 sea 000012345678" "MQ39 SEA0 0001 2354 678"

```text
valid: MQ39 SEA0 0001 2345 678
  country    MQ
  key        39
  bank       SEA
  account    000012345678
rejected: MQ39 SEA0 0001 2354 678
  it fails the check "whole"
  maybe swapped  MQ39 SEA0 0001 23[54] 678  (likely)
  maybe missing  MQ39 S[]EA0 0001 2354 678
  maybe wrong    MQ39 SE[A]0 0001 2354 678
  maybe missing  MQ39 SE[]A0 0001 2354 678
  maybe wrong    MQ39 SEA0 0[0]01 2354 678
  maybe missing  MQ39 SEA0 00[]01 2354 678
  maybe wrong    MQ39 SEA0 000[1] 2354 678
  maybe wrong    MQ39 SEA0 0001 2[3]54 678
  maybe missing  MQ39 SEA0 0001 2354 678[]
```

The teller's program takes a description's file and one or more numbers. Its exit code sums up the verdicts.

| Exit code | It means |
|-|-|
| 0 | Every number is valid. |
| 1 | At least one number is rejected, as it is above. |
| 2 | It was given no number, couldn't read or compile the description, or couldn't write its output. |
| 3 | No number is rejected, but at least one is unchecked, because its branch has no known check. |

## Call it from C

This program describes a country, compiles the description and checks one number.

```c
#include <stdio.h>
#include <string.h>
#include "acct.h"

static acct_Bytes bytes(const char *text) { return (acct_Bytes){(const uint8_t *)text, strlen(text)}; }

int main(void) {
  acct_CountryOrBadDescription country = acct_Country_compile(bytes(
      "country Tinyland\n field account 6 digits\n groups 3\n"
      "check main\n over account\n weights 1 2 from right adding digits\n"
      "modulus 10\n expect remainder 0\n use main\n"));
  if (country.kind == acct_CountryOrBadDescription_failed) {
    acct_BadDescription *bad = &country.failed;
    printf("line %d: %.*s\n", (int)bad->line, (int)bad->message.size, bad->message.data);
    acct_drop_BadDescription(bad);
    return 1;
  }

  acct_Verdict verdict = acct_Country_check(&country.ok, bytes("00-42-18"));
  switch (verdict.kind) {
    case acct_Verdict_valid:  // This prints "valid 004 218".
      printf("valid %.*s\n", (int)verdict.valid.grouped.size, verdict.valid.grouped.data);
      break;
    case acct_Verdict_unchecked:
      puts("well formed, but no check is known");
      break;
    case acct_Verdict_rejected:
      printf("rejected, with %zu possible slips\n", verdict.rejected.slips.size);
      break;
  }

  acct_drop_Verdict(&verdict);
  acct_drop_Country(&country.ok);
}
```

Save it as dist/example.c, and then build and run it. It prints `valid 004 218`.

    cc -O2 -iquote dist/c dist/example.c dist/c/libacct.a -pthread -o dist/example
    dist/example

Each number gets one of three verdicts.

| Verdict | It means | It holds |
|-|-|-|
| `valid` | It fits the layout and passes every check of its branch | `number`, `grouped` and `fields` |
| `unchecked` | It fits the layout, and its branch has no known check | The same |
| `rejected` | Anything else | `fault` and `slips` |

- A `fault` is `not_text` (not UTF-8), `too_short`, `too_long`, `wrong_characters` or `failed_check`.
- Positions count from 0 at the start of the typed text, and leave out spacing. `acct_offsets` gives each
  one's byte in that text.
- Spacing is any white space, `.`, `/`, any hyphen or dash (Unicode 14's dash punctuation, the soft hyphen
  U+00AD and the minus sign U+2212), or one of the invisible U+061C, U+200B to U+200F, U+202A to U+202D,
  U+2060, U+2066 to U+2069 and U+FEFF. Nothing else is. U+202E is a wrong character, because it shows
  digits in reverse order. The letters a to z are read as capitals.
- **A slash that's typed for a handwritten 1 or 7 is dropped,** like any spacing. If a field varies in
  length, the shorter number may still come back valid or unchecked. In Veldoria, `12-345-002001-4`
  and `12-345-00200/-4` are both valid, with different accounts.
- **A word after a number can be read as part of it,** if the number has a field that takes letters and
  varies in length. In Marenia, about 1 in 97 such texts passes the check. For example,
  `IBAN: MQ93 SEA0 0001 2345 773 EUR` is valid, with the account `000012345773EUR`. So pass in nothing that
  follows the number.
- Text that comes back has a size, and no zero byte after it. Free each result once, with its
  `acct_drop_` function, apart from the name, which lasts as long as its country. Several threads may
  share a country.
- Running out of memory aborts the process, unless the call is inside `acct_TRY` (see acct_rt.h).

## Labels

A note often has a word such as IBAN in front of the number, and a description may list such *labels*. A
typed text may begin with one of them, as in `IBAN: MQ39 SEA0 0001 2345 678`. The rest is the number, and
gets the verdict, fault and slips that it would get alone.

- A label may be in capitals or not, with any spacing, and with or without one `:` after it. If several
  fit, the longest is taken. Only one is taken, and only in front. A misspelt label is no label.
- The label doesn't come back in `number`, `grouped` or `fields`, and no fault or slip points into it.
- **Positions take in the label and its colon,** so they still match `acct_offsets`. The lengths in
  `too_short` and `too_long`, and the limit of 100, are of the number alone.

**A description is refused if a number could be taken for one of its labels,** since the typed text couldn't
settle what was meant.

- Some letters *clash* with a layout if a text that begins with them could fit the layout, as it stands or
  with one wrong, swapped, missing or extra character mended. Checks, exceptions and the limit of 100 don't
  count here. So a single letter always clashes.
- A label is refused if its letters clash. It's also refused if it's another of the country's labels with
  more letters after it, and those further letters clash. So if numbers begin with NO, `IBAN` may have
  `IBAN NUMBER` beside it, but not `IBAN NO`. Spacing doesn't count, and a label may be given twice.
- The order of the lines makes no difference to which labels are refused. The refusal gives the first line
  with such a label. A description that has some other fault too is refused for that one.
- **So a country whose numbers begin with any letters can have few labels or none. There, a word that's
  typed in front is read as part of the number.** With `field account 6-12 digits letters`, `KTO 123482` is
  the account `KTO123482`.

## Slips

A change *mends* a number if the result isn't rejected. The result is judged afresh, so its fields, its
branch and its checks may differ. A slip has a `kind` and a `position` in the typed text, and never
holds a character.

| `kind` | What would mend the number | `is_likely` is set if |
|-|-|-|
| `wrong` | Another character at the position | One that's alike to the typed one mends it |
| `swapped` | Swapping that character with the next | Always |
| `missing` | Putting in one character just before the position | Repeating the one at the position mends it |
| `extra` | Taking out that character | It equals the next one |

- **"Likely" is only a hint, to check against the customer's note.** Any slip in the list may be the real
  one. With one check digit most positions could be to blame, and with two slips the list may mislead.
- A slip is *marked*, with `is_unchecked`, if every change that it stands for leads only to a branch with
  no check. If it isn't marked, only a change that gives a valid number can make it likely.
- Unmarked slips come before marked ones, and within each of those, likely ones come first. Ties go by
  position, and then in the order of the table.
- A run of equal characters that's one too short or too long is reported once, at its start. So a
  character that equals the one before a position doesn't count as missing or extra there.
- Missing and extra characters are sought whatever the fault, but **only if the typed number has at most
  100 characters,** without its spacing or label. Wrong and swapped ones are found at any length. Bytes
  that aren't UTF-8 get no slips.
- **A `missing` slip's position may be one past the last character,** which means at the end.
  `acct_offsets` has no entry for that, so test for it before you index:

```c
acct_IntList offsets = acct_offsets(typed);
size_t byte = (size_t)slip->position < offsets.size ? (size_t)offsets.data[slip->position] : typed.size;
acct_drop_IntList(&offsets);
```

## Describe a country

A description says which fields a number has, such as a bank, a branch and an account, and which checks
it has to pass. An *exception* gives some branches other checks, or none. The folder countries/ has two
examples, Marenia and Veldoria. A `#` starts a comment, indenting is optional, and a field or a check has
to be declared above any line that names it. A weight, a modulus or a value may have up to 18 digits.

| Line | It says |
|-|-|
| `country New Veldoria` | The name, which `acct_Country_name` returns |
| `field account 8 digits X A-F` | The next field, its length and its characters. `letters` is A-Z. One field may have a length such as `6-10` or `6+` |
| `field prefix is VL` | A field that's always the same |
| `groups 3 4` | The sizes of the groups, of which the last repeats. Without it, each field is a group |
| `letters A-I=1 X=10` | Letters' values, which count up through a range. Each letter that a check can meet needs one |
| `alike 0 O D` | Two or more different digits or capital letters that handwriting confuses. No field need allow them |
| `label ACCOUNT NO` | A label that may be typed before a number: one or more words in the capitals A to Z. There may be any number of these lines, but none that a number could be taken for (see Labels) |
| `check main` | Begins a check, whose lines are in the next table |
| `use main other` | The checks that a number has to pass, unless an exception applies |
| `use old when bank 07 and branch 100-199 250` | An exception, which replaces the usual checks |
| `unchecked when branch 900-999` | An exception for branches with no known check |

The first exception that matches applies. A number that no line covers is unchecked. A description is
refused if it has an exception or a check that would never apply, or if that's too hard to tell (see How
long it takes).

There may be any number of `alike` lines. Two characters are alike, in both directions, if some one line
has both, so `alike 1 7` and `alike 1 I` don't make 7 and I alike. They only decide which slips are likely.

A value is in a range if it lies between the ends, with digits before letters, and also has a digit in
each place where both ends have a digit, and a letter in each place where both have a letter. A place
where one end has a digit and the other a letter takes either. So in a field that allows both, `900-999`
has `910` but not `91O` with a letter O, and `900-9ZZ` has all that begins with 9.

| A check's line | It says |
|-|-|
| `over bank branch account` | The fields that it reads, in this order |
| `weights 7 3 1 from left` | The total is the sum of each value times its weight. Weights repeat, `from left` or `from right` |
| `weights 2 1 from right adding digits` | The same, but a product of 14 counts as 1 + 4 |
| `as one number` | In place of weights, the total is the values written side by side, as in an IBAN |
| `modulus 11` | What the total is divided by |
| `expect remainder 0` | The remainder of a good number |
| `expect key = remainder`, `expect key = 11 - remainder` | Or else the value of the field `key`, which is one character or a fixed number of digits |
| `replace 11 with 0` | A result that the key writes as another value |
| `never 10` | A result that no account has |

## What's proved

Stet's compiler proves that the rules below hold for every description and every typed text. They're
written as claims, on the exports in acct.stet and in promises.stet. Here the *number* is what's left of the
text once any label is taken.

- **A description that's accepted is compiled to just what it says:** its name, fields, groups, letter
  values, lookalikes, labels, checks, keys, `use` lines and exceptions. src/meaning.stet states what each
  line means.
- **A label is taken just as Labels says above.** Once taken, it never comes back, and no fault or slip
  points into it. The number behind it gets the answer that it would get alone, with its positions moved
  along, except that a second label isn't taken.
- **A number with at most one slip never loses its first characters to a label.** If one of the country's
  labels is typed in front of it, just that label and any colon are taken, so the label never comes back.
  Nothing is taken off any text in a country with no `label` line.
- **A number is called valid** exactly when it fits the layout, its branch has a check, and it passes all
  of that branch's checks. It's called unchecked exactly when it fits and its branch has none. So a
  failing number is never accepted.
- **Those checks are exact.** They give the same answer as arithmetic with no limit on size, at any length.
- **An exception applies to just the branches that its ranges name,** by the rule above, unless an earlier
  one does. So a range never takes in a letter where both of its ends have a digit.
- **Two texts that differ only in spacing** get the same verdict, with the same fields and slips.
- **The number that comes back** has the typed characters, in capitals and in order, with every zero. Each
  field has its own name and characters, and the groups' spaces fall where the country has them.
- **A rejection names the right fault:** the limit that its length breaks, or else every character that
  doesn't belong, or else the first check that it fails.
- **A rejection lists every slip, and no other,** once each. Which are marked, which are likely, their
  order and the limit of 100 are all as Slips says above. So nothing is listed that wouldn't mend the number.
- **If one wrong, swapped, dropped or added character gets a valid number rejected,** that slip is listed,
  and unmarked. A dropped or added one is listed at the start of its run, if the typed number has at most
  100 characters. This covers a number with no label, and one behind a label, unless the slip is a colon
  straight after a label that has none.
- **Two compiled countries that differ only in their lookalikes** give the same verdicts, faults, slips and
  marks. Only which slips are likely, and their order, can differ.
- **Every call ends, and none panics.** No assumption is left to be checked at run time.

The proofs don't cover running out of memory, how long a call takes, or the C code around the library.
They can't tell whether a description is true to its country, or whether src/meaning.stet is true to
the tables above. A model that's written separately, in tests/, is the second opinion on that.

## What's only tested

- It's only tested which descriptions are refused, and with which line and message. That goes both ways:
  a good one is accepted, and a faulty one isn't, such as one with an unused check, a hidden exception, a
  stray line break, a value of the wrong length, a faulty `alike` or `label` line or a key that can't be
  written. It's proved that no accepted label clashes, but only tested that no other is refused.
- The search for an exception that never applies is compared with trying every number, on small tables and
  under many limits.
- Byte offsets are only tested, and so is which characters count as spacing. Every character is tried, but
  it's proved only that a space, a tab and a hyphen count, and that a digit, a letter from A to Z and
  U+202E don't.
- The C interface is tested with threads, a number of a million digits, 5,000 exceptions and 17,000 labels.
  The tests also check what the teller's program prints, and its exit codes.
- The time to compile is tested on tables of up to 10,000 lines in many shapes, with and without letters,
  and on puzzles where the search has to give up.

The tests also compare whole verdicts with the model, on random countries that use every kind of line,
with numbers of up to 18 digits in them.

## How long it takes

Checking is quick. A 19-character number takes about 2 µs to accept, and up to about 0.5 ms to reject with
its slips. Nearly all of that is the search for a missing character, which takes 3 ms for 100 characters, or
0.2 s if the country also has 5,000 exceptions. A million digits take a second or a few. Finding slips takes
time with the square of the length if a country has thousands of fields, or thousands of characters in a key
or a branch.

Compiling looks for a number that each exception applies to. **That search has one limit for the whole
description,** 150 million steps, which took 3 to 6 seconds here. So a description with up to 10,000
exceptions, of a few ranges each, is accepted or refused within seconds. At the limit it's refused, since
"the lines above overlap in too many ways", even if every line does apply. The limit counts work and not
time, so every machine gives the same answer.

| Description | Time, as measured |
|-|-|
| 9,900 exceptions on bank, branch and type, in blocks | 0.05 s |
| 600 made-up tables of up to 10,000 lines on two or three fields, in any order | Mostly 0.2 s, and at most 2 s |
| 600 more, on four or five fields | Mostly 0.4 s, and at most 5 s. One reached the limit |
| 10,000 lines of wide, random ranges on three fields | 0.3 to 3 s |
| The same on four fields or more | 1.5 to 6 s. Some reached the limit |
| A puzzle of 937 lines on 14 fields | Refused in 3 s |
| 500,000 exceptions, a pair for each bank | 3 s, and 600 MB |
| 450,000 labels | 0.5 s |

A line whose ranges mix digits and letters takes steps with the square of the field's length, such as 2
seconds for 5,000 characters. A label takes time with the square of its length if a field that varies in
length could hold nearly all of it, such as 0.3 seconds for 10,000 letters.

## Working on it

`stet prove --thorough` proves the claims, and `stet test --thorough --scripts` runs all the tests. NOTES.md
has the rules that must always hold.

| Where | What's there |
|-|-|
| acct.stet, promises.stet | These have the interface, and the claims that users rely on. |
| src/description.stet | It compiles a description, with draft.stet and a `_lines` module for each kind of line. |
| src/hiding.stet | It begins the search for an exception that never applies. |
| src/scheme.stet, src/slips.stet | These judge a number, and find its slips. |
| src/proofs/ | This has the lemmas, and terms that only claims use. |
| tests/ | This has a file of tests for each topic, and the slow model that they compare the library with. |
| hosts/c/ | This has the teller's program and the tests in C, which test/hosts.sh builds and runs. |
