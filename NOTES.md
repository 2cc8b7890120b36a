# Notes

## Rules that must always hold
1. The recovered rules compile to exactly the table that I started with.
2. No recovered rule is spare: if I remove any one, the table changes.
3. `check` reports just the bands that can send my buyer even one unacceptable fruit, and passes only
   if there are none.
4. Every line and every limit that my buyer wrote counts. One that's joined onto the words of a
   comment is never silently ignored.
5. A fruit that's exactly on a limit goes to the same side as in the old lookup.
6. A damaged table, a requirement that can't be understood, and rules or requirements that are cut
   inside a line are refused, and never passed as fine.
7. An existing table is never overwritten, since it may be the only copy.
8. If the rules or the report can't be written in full, the command fails.
9. By the old lookup, a repair leaves every fruit that its outlet accepted where it was, and sends
   every other to the first fallback that accepts it. So a repaired table always passes `check`
   against the same requirements.
10. A repair's output lists exactly the fruit that moved, once each. That holds with `--short` too,
    which gives no heading more lines, and saves the same table, byte for byte.
11. A repair that's refused saves nothing, and no change is printed until the table is saved.
12. A repair that succeeds names, once each, all the buyer's outlets that the new table sends no fruit.

## Other rules that a user would notice

### Tables and bands
- A weight or a color on an edge is in the band above, and a blemish on an edge is in the band below.
- The outer bands reach the ends of the scales, however unlikely such a fruit is. So a buyer's
  "under 500 g" fails a band of "300 g or more".
- A table with bytes after its checksum is refused, since no rules could reproduce it.

### Files of rules and requirements
- They're UTF-8, in lower case, and may have a byte-order mark. A file with only that counts as empty.
- A break inside a line, such as a lone CR, is refused, since a comment would run on past it.
- They have no size limit, so an endless one uses up the memory.
- Only a rule can say "any fruit". Only a buyer can set a limit at the end of a scale, such as
  "color at least 0".

### Requirements
- A buyer's limit is about the reading, with no allowance for sensor error.
- A second line for an outlet is refused, since it could mean "either" or "both".
- Outlets that the requirements don't name aren't checked.
- A buyer's outlet that gets no fruit passes `check`, and the report points it out.
- Requirements are refused if they're empty, if no fruit could meet a line, or if a limit lacks its
  unit, is off the scale or is finer than the grader reads.
- In a comment, "outlet" counts only in lower case, and its number is any run of digits, even over 15.
  White space there includes no-break spaces, zero-width ones and a byte-order mark.

### Which mistake is named
- If both files are wrong, `check` and `repair` name the requirements.
- A file that's cut inside a character gets "no line end". Any other that isn't UTF-8 is told so first.
- After that, a stray break is named, then a missing line end, and then the first line with a mistake.
- A comment that may hide a requirement is named before its own line's other mistakes.

### Repairs
- `repair` treats outlet 0, the end of the belt, like any other: it can have a line, be a fallback or
  be left with no fruit.
- `--short` joins bands along one measure at a time, in whichever order of the measures leaves that
  heading the fewest lines. In a tie, it joins blemish first, then color, then weight.
