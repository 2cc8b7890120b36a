# Notes

## Open questions
- **Is this the real grader's format?** No table or source came with the spec, so the layout in
  legacy/outlet_table.h is our own, with its 32 bands to a measure and 15 outlets. Compare it with a
  real table before relying on it.
- **Which side does the real grader put a boundary on?** Here a weight or a color on an edge is in
  the band above, and a blemish on an edge is in the band below.
- **Is a buyer's limit about the reading or the fruit?** Here it's about the reading, which is in
  whole grams, whole color points and tenths of a percent. No allowance is made for sensor error.
- **Can a buyer accept alternatives at one outlet,** such as large or else spotless? Not here. A
  second line for an outlet is refused, since it could mean "either" or "both".

## Rules that must always hold
1. The recovered rules compile to exactly the table that I started with.
2. No recovered rule is spare: if I remove any one, the table changes.
3. If a band can send my buyer even one unacceptable fruit, it's reported.
4. A band that's reported really does send unacceptable fruit to that buyer's outlet.
5. A fruit that's exactly on a limit goes to the same side as in the old lookup.
6. A damaged table or a requirement that can't be understood is refused, and never passed as fine.
7. An existing table is never overwritten, since it may be the only copy.
