# Notes

## Open questions about the spec
None.

## Rules that must always hold
1. A number is called valid only if it fits its country's layout and passes every check of its branch,
   and those checks are exact at any length. If its branch has no known check, it's unchecked.
2. Spacing never changes the verdict, the fields or the slips. Fields are found by counting characters.
3. The number that comes back is the one that was typed, in its fields and in its groups. It's never
   corrected, padded or trimmed, and it keeps every leading zero.
4. If one wrong, swapped, dropped or added character gets a valid number rejected, that slip is listed,
   unmarked. Dropped and added ones are sought only if at most 100 characters were typed. Nothing is
   listed that wouldn't mend the number.
5. Lookalikes only decide which slips are likely, and so their order. They never change a verdict, a
   mark, or which slips are listed, and a lookalike is never read as the character that it looks like.
6. A label never changes the number behind it, which gets the verdict, fault and slips that it would get
   alone. The label doesn't come back, and no fault or slip points into it. A number with at most one
   slip in its letters and digits never loses its first characters to a label.
7. An exception applies to just the branches that its ranges name.
8. A faulty description is refused with its line. That includes one with an exception that can never
   apply, or with a label that could break rule 6.
9. A description with up to 10,000 exceptions, of a few ranges each, is accepted or refused within seconds.
10. No description or typed text crashes the teller's program.

## Other rules
- A label's colon is the ASCII one. Right after a label it's never a slip, and anywhere else it's a wrong
  character.
- Two neighbors can be swapped even if there's spacing between them.
- The teller's program shows a missing character right before the next one, after any spacing. One
  that's missing at the end comes after all of the typed text.
- If a number fails several checks, the fault names the first on its `use` line.
- A key has to have exactly the right value. So 99 doesn't pass for 02, although both leave the same
  remainder by 97. But if `A=3`, and a key of one character may be either, A passes for 3.
- A description is refused if a key can have a result that its field can't hold, and that no `replace` or
  `never` line mentions.
- An exception can only name fields of fixed length, and its values are written in full, as in `007`.
- A check ends at the first line that isn't one of a check's, such as a `letters`, `alike` or `label` line.
- A line of a description ends with LF or CR LF. One that has another kind of line break in it, such as
  a lone CR, is refused, even if that's in a comment.
- A refusal's line counts from 1. It's the `check` line for a problem with a whole check, and 0 if the
  description has no name or no fields. At the search's limit it's the first line in doubt, which may be
  an easy one if the steps ran out on many hard lines.
