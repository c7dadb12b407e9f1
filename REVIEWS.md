# Reviews

## 2027-01-07, after labels (47b8abe)

**No bug found.** The cases under "For the owner" can hurt a user, but each follows the ticket or a
written rule.

### What I tried
All of it went through the released C library.
- 50,000 typed texts on random countries, with labels, colons, odd spacing and characters outside ASCII.
  Verdicts, faults, slips and offsets all matched a model that I wrote apart from the code.
- 880,000 descriptions whose exceptions overlap, in fields of digits, letters or both. Each was accepted,
  or refused at the line, that trying every value calls for.
- Cases from each part of the ticket, faulty lines, and descriptions that were cut short, doubled or
  garbled. None crashed, and memory stayed level over 180,000 compiles.
- A million digits, with and without a label, and tables of up to 10,000 exceptions. None took 3 seconds.
- README.md's C example and the teller's program under the address sanitizer, with empty text, bytes that
  aren't UTF-8, a piped description and a full disk.

### For the owner
The first three need a country whose numbers can begin with a label's letters, so not Marenia or Veldoria.
Refusing such a description would rule them out (NOTES.md, questions 1 and 2). Some use this check:

    letters A-Z=10
    check c
      over account
      as one number
      modulus 97
      expect remainder 1
    use c

1. **A label can come back in a valid number,** though the ticket says that none may. With
   `field account 6-12 digits letters`, `label KTO` and that check, `123482` is valid. `KTO 123482` is valid
   too, as the account `KTO123482`. KTO counts as 202924, a multiple of 97, so that happened to all 310 valid
   numbers that I tried. With `label IBAN`, `IBAN 123482` fails the check. With no check, `KTO 123456` is
   unchecked, as `KTO123456`. A colon avoids it.
2. **A slip that spells a label can be accepted as another account.** Take `field bank 2 digits letters`,
   `field account 3-6 digits` and `label KTO`, with `weights 2 1 from right adding digits`, `modulus 10` and
   `expect remainder 0` in that check. `KT 018000` is valid. `KT O18000`, with a letter O, is valid as
   `18 000`, at bank 18. Without the `label` line it's rejected, with that slip listed. Rule 13 allows this,
   but question 1 in NOTES.md reads as if the rule prevented it.
3. **A longer label can take the start of the number.** With `field account 6-12 digits letters`, no check,
   and the labels `ACCOUNT` and `ACCOUNT NO`, `ACCOUNT NO93123456` is unchecked, as `93123456`. If every
   number begins with NO (`field country is NO`, `field account 8 digits` and that check), the valid
   `NO93123493` is too short behind `ACCOUNT`, with no slips. A colon avoids it.
4. **A good table on three fields can be refused.** Take a `bank` and a `branch` of 4 digits, and a `type`
   of 2. For each of 0000 to 0999, write `use c when bank N and type 00-49`, the same with `50-99`, and
   `unchecked when branch N and type 00-10`. Below those, `unchecked when type 00` is refused, since "the
   lines above overlap in too many ways", though it applies to bank 5000, branch 5000. This is the limit of
   a million steps in NOTES.md.
5. **A slash for a 1 can give another valid account,** as README.md warns and the owner has already
   accepted. In Veldoria, `12-345-002001-4` is valid, and `12-345-00200/-4` is valid as `12 345 00200 4`.
