# Notes

## Open questions
- **Should "no line end" come before "it isn't UTF-8 text"?** It does for a file that was cut inside a
  character. Any other file that isn't UTF-8, such as UTF-16 or a table, is still told so first, since
  its lines can't be counted and adding a line end wouldn't help.

## Rules that must always hold
1. The recovered rules compile to exactly the table that I started with.
2. No recovered rule is spare: if I remove any one, the table changes.
3. If a band can send my buyer even one unacceptable fruit, it's reported.
4. A band that's reported really does send unacceptable fruit to that buyer's outlet.
5. A fruit that's exactly on a limit goes to the same side as in the old lookup.
6. A damaged table or a requirement that can't be understood is refused, and never passed as fine.
7. An existing table is never overwritten, since it may be the only copy.
8. Every line and every limit that my buyer wrote counts, and `check` passes only if all are met.
9. If the rules or the report can't be written in full, the command fails.
10. A repaired table always passes `check` against the same requirements.
11. By the old lookup, a repair leaves every fruit that its outlet accepted where it was, and sends
    every other to the first fallback that accepts it.
12. A repair's output lists exactly the fruit that moved, once each, with `--short` or without it.
13. A repair that's refused saves nothing, and no change is printed until the table is saved.
14. The saved table is the same, byte for byte, with `--short` or without it.
15. No heading has more lines with `--short` than without it.
16. A requirement that's joined onto the words of a comment is never silently ignored.
17. Rules or requirements that are cut inside a line are never accepted.
18. A repair that succeeds names, once each, all the buyer's outlets that the new table sends no fruit.

## Other rules that a user would notice
- A weight or a color on an edge is in the band above, and a blemish on an edge is in the band below.
- A buyer's limit is about the reading, with no allowance for sensor error.
- A second line for an outlet is refused, since it could mean "either" or "both".
- Only a rule can say "any fruit". Only a buyer can set a limit at the end of a scale, such as
  "color at least 0".
- Files of rules and requirements have no size limit, so an endless one uses up the memory.
- Outlets that the requirements don't name aren't checked.
- A buyer's outlet that gets no fruit passes, and the report points it out.
- Requirements are refused if they're empty, if no fruit could meet a line, or if a limit lacks its
  unit, is off the scale or is finer than the grader reads.
- The outer bands reach the ends of the scales, however unlikely such a fruit is. So a buyer's
  "under 500 g" fails a band of "300 g or more".
- A table with bytes after its checksum is refused, since no rules could reproduce it.
- Rules and requirements are UTF-8, in lower case, and may have CR LF and a byte-order mark.
  Any other break inside a line, such as a lone CR, is refused, since a comment would run on past it.
- A stray break is named first, then a missing line end, and then the first line with a mistake.
- A file with only a byte-order mark counts as empty.
- In a comment, "outlet" counts only in lower case, and its number is any run of digits, even over 15.
  White space there includes no-break spaces, zero-width ones and a byte-order mark.
- A comment that may hide a requirement is named before its own line's other mistakes.
- If both files are wrong, `check` and `repair` name the requirements.
- `repair` treats outlet 0, the end of the belt, like any other: it can have a line, be a fallback or
  be left with no fruit.
- Lines under a "Moved" heading are never grouped by rule.
- `--short` joins bands along one measure at a time, in whichever order of the measures leaves that
  heading the fewest lines. In a tie, it joins blemish first, then color, then weight.
