# Notes

## Open questions about the spec
None.

## Rules that must always hold
1. A number is called valid only if it fits its country's layout and passes every check of its
   branch. A failing number is never accepted, and no corrected number comes back.
2. Spacing never changes the verdict, the fields or the slips.
3. The number that comes back is the one that was typed, in its fields and in its groups. No leading
   zero is dropped or added.
4. A well-formed number from a branch with no known check is reported as unchecked, never as valid.
5. Checks are exact at any length.
6. If one wrong, swapped, dropped or added character gets a valid number rejected, that slip is listed,
   unmarked. Dropped and added ones are sought only if at most 100 characters were typed. Nothing is
   listed that wouldn't mend the number.
7. A faulty description is refused with its line, and no description or typed text crashes the
   teller's program.
8. An exception applies to just the branches that its ranges name.
9. A description is refused if one of its exceptions can never apply.
10. Lookalikes only decide which slips are likely, and so their order. They never change a verdict, a
    mark, or which slips are listed.
11. Where a label is taken, the number is what follows it and its colon, and gets the verdict, fault and
    slips that it would get alone. The label doesn't come back, and no fault or slip points into it.
12. In a country with no `label` line, all of the typed text is the number.
13. A number with at most one slip in its letters and digits never loses its first characters to a label,
    and a label typed in front of it never comes back. A description whose labels would allow either is
    refused, by the rule in README.md.
14. A description with up to 10,000 exceptions, of a few ranges each, is accepted or refused within seconds.

## Other rules
- A dash, a dot or a slash is spacing. Fields are found by counting characters, and never by where the
  spacing falls.
- Spacing doesn't count in a label or around it, so `ACCOUNTNO12…` and `I.B.A.N. : MQ…` have labels.
- A label's colon is the ASCII one. Right after a label it's never a slip, and anywhere else it's a wrong
  character.
- A label may be given twice. Like `letters`, a `label` line ends the check above it.
- A swap is of two neighbors, with any spacing between them ignored.
- A slip never holds the right character. Several numbers usually fit, and a teller who picked one could
  pay a stranger.
- A run of equal characters that's one too short or too long is reported once, at its start. Another
  character may be missing inside the run, but repeating the run's own doesn't make that slip likely.
- A slip is likely if it's a swap, a lookalike, or a run that's one too short or too long. Unless it's
  marked, that change has to give a valid number.
- Unmarked slips come first, then likely ones within each group. Ties go by position, and then in the
  order wrong, swapped, missing, extra.
- Spacing doesn't count toward the 100 characters, and nor does a label or its colon.
- Bytes that aren't UTF-8 have no positions, so they get no slips of any kind.
- The teller's program shows a missing character right before the next one, after any spacing. One
  that's missing at the end comes after all of the typed text.
- A slip that leads only to a branch with no check is listed, since the customer may bank there. It's
  marked, because no arithmetic backs it.
- A number of the wrong length is never padded or trimmed. It may have missing or extra slips.
- A lookalike, such as O for 0 or a digit of another script, is a wrong character. It's never converted,
  even if an `alike` line names it.
- Two characters are alike only if one `alike` line has both. Like `letters`, such a line ends the check
  above it.
- If a number fails several checks, the fault names the first on its `use` line.
- A key has to be exactly right. 99 doesn't pass for 02, although both leave the same remainder by 97.
- A key of one character passes with any character that has the right value. So if `A=3`, and the field
  allows both, A passes for 3.
- An exception can only name fields of fixed length, and its values are written in full, as in `007`.
- A description is refused if no number would be put through one of its checks, or if a key can have a
  result that its field can't hold and no `replace` or `never` line mentions.
- It's also refused if the search can't tell within its limit whether a line ever applies. The limit is
  150 million steps for the whole description, and not a time, so it's the same on every machine. The line
  that's named is the first in doubt. If the steps ran out on many hard lines, it may be an easy one.
- A line of a description ends with LF or CR LF. One that has another kind of line break in it, such as
  a lone CR, is refused, even if that's in a comment.
- A refusal's line counts from 1. It's the `check` line for a problem with a whole check, and 0 if the
  description has no name or no fields.
