# Notes

## Open questions
- **Is this the real grader's format?** No table or source came with the spec, so the layout in
  legacy/outlet_table.h is our own, with its 32 bands to a measure and 15 outlets. Compare it with a
  real table before relying on it.
- **Which side does the real grader put a boundary on?** Here a weight or a color on an edge is in
  the band above, and a blemish on an edge is in the band below.
- **Is a buyer's limit about the reading or the fruit?** Here it's about the reading, which is in
  whole grams, whole color points and tenths of a percent. No allowance is made for sensor error.
- **Can a buyer accept alternatives at one outlet,** such as large or else spotless? Not here. A
  second line for an outlet is refused, since it could mean "either" or "both".
- **Should a file of rules have an end mark?** The old language has none, so `compile` takes a file
  that lost its last lines, and makes a different table. A mark would catch that, but every file,
  even a handwritten one, would need it. The same goes for a buyer's requirements.
- **Should rules and requirements have just the same wording?** They differ in two ways, and each
  ends in a refusal. Only a rule can say "any fruit". Only a buyer can set a limit at the end of a
  scale, such as "color at least 0". Either could be allowed in both.
- **How long can a file of rules or requirements be?** There's no limit here, so an endless one uses
  up the memory. A limit would prevent that, but the spec gives none.

## Rules that must always hold
1. The recovered rules compile to exactly the table that I started with.
2. No recovered rule is spare: if I remove any one, the table changes.
3. If a band can send my buyer even one unacceptable fruit, it's reported.
4. A band that's reported really does send unacceptable fruit to that buyer's outlet.
5. A fruit that's exactly on a limit goes to the same side as in the old lookup.
6. A damaged table or a requirement that can't be understood is refused, and never passed as fine.
7. An existing table is never overwritten, since it may be the only copy.
8. Every line and every limit that my buyer wrote counts, and `check` passes only if all are met.
9. If the rules or the report can't be written in full, the command fails.

## Other rules that a user would notice
- Outlets that the requirements don't name aren't checked.
- A buyer's outlet that gets no fruit passes, and the report points it out.
- Requirements are refused if they're empty, if no fruit could meet a line, or if a limit lacks its
  unit, is off the scale or is finer than the grader reads.
- The outer bands reach the ends of the scales, however unlikely such a fruit is. So a buyer's
  "under 500 g" fails a band of "300 g or more".
- A table with bytes after its checksum is refused, since no rules could reproduce it.
- Rules and requirements are UTF-8, in lower case, and may have CR LF and a byte-order mark.
  Any other break inside a line, such as a lone CR, is refused, since a comment would run on past it.
