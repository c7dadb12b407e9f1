# Reviews

## 2027-01-07, after labels (47b8abe)

**No bug found.** The cases under "For the owner" can hurt a user, but each follows the ticket or a
written rule.

### What I tried
All of it went through the released C library.
- 50,000 typed texts on random countries, with labels, colons, odd spacing and characters outside ASCII.
  Verdicts, faults, slips and offsets all matched a model that I wrote apart from the code.
- 880,000 descriptions whose exceptions overlap, in fields of digits, letters or both. Each was accepted,
  or refused at the line, that trying every value calls for.
- Cases from each part of the ticket, faulty lines, and descriptions that were cut short, doubled or
  garbled. None crashed, and memory stayed level over 180,000 compiles.
- A million digits, with and without a label, and tables of up to 10,000 exceptions. None took 3 seconds.
- README.md's C example and the teller's program under the address sanitizer, with empty text, bytes that
  aren't UTF-8, a piped description and a full disk.

### For the owner
The first three need a country whose numbers can begin with a label's letters, so not Marenia or Veldoria.
Refusing such a description would rule them out (NOTES.md, questions 1 and 2). Some use this check:

    letters A-Z=10
    check c
      over account
      as one number
      modulus 97
      expect remainder 1
    use c

1. **A label can come back in a valid number,** though the ticket says that none may. With
   `field account 6-12 digits letters`, `label KTO` and that check, `123482` is valid. `KTO 123482` is valid
   too, as the account `KTO123482`. KTO counts as 202924, a multiple of 97, so that happened to all 310 valid
   numbers that I tried. With `label IBAN`, `IBAN 123482` fails the check. With no check, `KTO 123456` is
   unchecked, as `KTO123456`. A colon avoids it.
2. **A slip that spells a label can be accepted as another account.** Take `field bank 2 digits letters`,
   `field account 3-6 digits` and `label KTO`, with `weights 2 1 from right adding digits`, `modulus 10` and
   `expect remainder 0` in that check. `KT 018000` is valid. `KT O18000`, with a letter O, is valid as
   `18 000`, at bank 18. Without the `label` line it's rejected, with that slip listed. Rule 13 allows this,
   but question 1 in NOTES.md reads as if the rule prevented it.
3. **A longer label can take the start of the number.** With `field account 6-12 digits letters`, no check,
   and the labels `ACCOUNT` and `ACCOUNT NO`, `ACCOUNT NO93123456` is unchecked, as `93123456`. If every
   number begins with NO (`field country is NO`, `field account 8 digits` and that check), the valid
   `NO93123493` is too short behind `ACCOUNT`, with no slips. A colon avoids it.
4. **A good table on three fields can be refused.** Take a `bank` and a `branch` of 4 digits, and a `type`
   of 2. For each of 0000 to 0999, write `use c when bank N and type 00-49`, the same with `50-99`, and
   `unchecked when branch N and type 00-10`. Below those, `unchecked when type 00` is refused, since "the
   lines above overlap in too many ways", though it applies to bank 5000, branch 5000. This is the limit of
   a million steps in NOTES.md.
5. **A slash for a 1 can give another valid account,** as README.md warns and the owner has already
   accepted. In Veldoria, `12-345-002001-4` is valid, and `12-345-00200/-4` is valid as `12 345 00200 4`.

## 2027-01-07, second review after labels (41138ca)

**One bug found: a good table can take minutes to compile.** I found no wrong verdict and no crash.

### Bug: 9,900 exceptions on three fields take over two and a half minutes
**Input.** Some branches have no check, each bank has an old and a new range of branches, and other banks
go by the type of account. Save what this Python prints as table.txt, and run
`dist/teller table.txt "9999 9998 99 000000"`.

    print("country Tableland\nfield bank 4 digits\nfield branch 4 digits")
    print("field type 2 digits\nfield account 6 digits")
    for name, weight in ("old", 1), ("new", 3):
        print(f"check {name}\nover account\nweights {weight} from left\nmodulus 10\nexpect remainder 0")
    for n in range(3000):
        print(f"unchecked when branch {n * 1777 % 3000 * 3:04}")
    for n in range(3400):
        print(f"use old when bank {n:04} and branch 0000-4999")
        print(f"use new when bank {n:04} and branch 5000-9999")
    for n in range(100):
        print(f"use old when type {n:02}")

**The right answer** is `valid`, within seconds. README.md says that 10,000 exceptions "take up to about 4
seconds". The same table takes 3.5 seconds without its last 100 lines, and 2.5 without the two for bank 0000.

**What it did.** The released library said `valid` after 157 seconds, all of them processor time. The
teller's program compiles on every run, so it would wait that long each time.
- With the unchecked branches in order, it took 69 seconds.
- With them all on one line, as README.md advises, it took 105 seconds, or 34 in order.
- A like table whose banks begin at 0001 took 55 seconds, with `bank 0001-4999 and type N` in its last lines.

Item 4 of the review above is a table that's refused at the search's limit. These are accepted, so that
limit doesn't bound the time.

### What I tried
All of it went through the released C library.
- The time to compile ten shapes of table, of 3,000 to 10,000 lines on three fields, with and without letters.
- 12,000 checks with a key, over many moduli, key fields, letter values and `replace` and `never` lines. Each
  was accepted or refused as listing every result calls for, and 297,000 verdicts matched plain arithmetic.
- Running out of memory inside `acct_TRY`, at 3,750 limits, while compiling and checking. Each call returned
  or reported the lack of memory, and the shared country still worked.
- 4,000 short-lived threads with 96 KB stacks, and verdicts that outlive their country and their thread.
  Memory stayed level, and the address and thread sanitizers, on the C side, reported nothing.
- Descriptions as an editor might leave them: CR LF, UTF-16, no-break spaces, en dashes, commas, and two
  files joined. Each was read rightly or refused with its line.
- Texts with near-labels such as `Account №`, a number pasted twice, and a word after the number.

### For the owner
1. **A word after a Marenian number can be accepted as part of the account.** `MQ93 SEA0 0001 2345 773` is
   valid. So is `IBAN: MQ93 SEA0 0001 2345 773 EUR`, as the account `000012345773EUR`. That happened to 51 of
   5,000 valid numbers, or about 1 in 97. It follows the rules, since the account takes letters and varies in
   length. But labels invite tellers to paste whole lines, and README.md doesn't warn of it.
