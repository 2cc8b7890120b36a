# Reviews

## 2027-01-07, at 93abc94

**No bug was found.**

### What was tried
- About 14,000 drawn tables went through `rules`, `check`, `repair` and `repair --short`, against a
  model written for this review. They had limits on edges and at the ends of the scales, outlet 0,
  dropped edges, too many edges, fruit with nowhere to go, and a second repair. All agreed.
- Tables of 32,768 cells, in over twenty patterns for `rules`, and five for `check` and `repair`.
  None took five seconds.
- Every cut and every flipped bit of the example table, and the table twice over. All were refused.
  A table that was being rewritten was read whole or refused.
- Odd requirements: CR LF, a lone CR, a byte-order mark, NUL, UTF-16, `1,5%`, `1,000 g`, huge
  numbers, a wrapped line, a file twice over, and rules in their place. None was misread.
- Saving onto a file, a link, a dangling link and a folder, and eight repairs racing for one name.
  Nothing was overwritten. Also a full output device, `rules` piped into `compile`, and `--short` in
  every position.

Not tried: a real grader, a shared folder that can only look and then rename, and an endless file.

### Gaps for the owner to decide
These follow the rules as they're written, but each could send a buyer the wrong fruit with exit
code 0. Worst first. `navels.tbl` is compiled from examples/navels.rules.

1. **Outlets with no line accept anything, so a repair for one buyer can spoil another's outlet.**
   With only `outlet 3: blemish at most 5%`, `repair navels.tbl REQUIREMENTS new.tbl 1 9` moves fruit
   with 5.1% to 10.0% blemish to outlet 1. The move is listed, but nothing says that outlet 1 had no
   line. Against examples/buyer.txt, outlet 1 then fails in 16 bands, where it failed in one.
2. **A file that's cut inside a line can pass too.** README.md warns only of lost lines. For
   navels.tbl, `outlet 2: color at least 80` fails `check`. Cut to `outlet 2: color at least 8`, with
   no line end, it passes. `check` does quote the limit that it read, but `repair` says only "No
   fruit moved." Likewise `compile` saves a different table from rules that are cut after a line,
   or after `outlet 1: weight at least 160 g`.
3. **`repair` doesn't point out a buyer's outlet that gets no fruit.** With 11 typed for 1, as in
   `outlet 11: weight at least 170 g`, it says "No fruit moved." and saves an unrepaired copy. `check`
   passes that too, but says that the outlet gets no fruit.
4. **If NEW_TABLE is forgotten, the best fallback is taken for it.** `repair navels.tbl
   examples/buyer.txt 2 3` saves a table named `2`, and sends the light fruit to outlet 3, not 2. The
   output doesn't name the file that it saved.
