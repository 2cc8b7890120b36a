# Reviews

## 2027-01-07, at 93abc94

**No bug was found.**

### What was tried
- About 14,000 drawn tables went through `rules`, `check`, `repair` and `repair --short`, against a
  model written for this review. They had limits on edges and at the ends of the scales, outlet 0,
  dropped edges, too many edges, fruit with nowhere to go, and a second repair. All agreed.
- Tables of 32,768 cells, in over twenty patterns for `rules`, and five for `check` and `repair`.
  None took five seconds.
- Every cut and every flipped bit of the example table, and the table twice over. All were refused.
  A table that was being rewritten was read whole or refused.
- Odd requirements: CR LF, a lone CR, a byte-order mark, NUL, UTF-16, `1,5%`, `1,000 g`, huge
  numbers, a wrapped line, a file twice over, and rules in their place. None was misread.
- Saving onto a file, a link, a dangling link and a folder, and eight repairs racing for one name.
  Nothing was overwritten. Also a full output device, `rules` piped into `compile`, and `--short` in
  every position.

Not tried: a real grader, a shared folder that can only look and then rename, and an endless file.

### Gaps for the owner to decide
These follow the rules as they're written, but each could send a buyer the wrong fruit with exit
code 0. Worst first. `navels.tbl` is compiled from examples/navels.rules.

1. **Outlets with no line accept anything, so a repair for one buyer can spoil another's outlet.**
   With only `outlet 3: blemish at most 5%`, `repair navels.tbl REQUIREMENTS new.tbl 1 9` moves fruit
   with 5.1% to 10.0% blemish to outlet 1. The move is listed, but nothing says that outlet 1 had no
   line. Against examples/buyer.txt, outlet 1 then fails in 16 bands, where it failed in one.
2. **A file that's cut inside a line can pass too.** README.md warns only of lost lines. For
   navels.tbl, `outlet 2: color at least 80` fails `check`. Cut to `outlet 2: color at least 8`, with
   no line end, it passes. `check` does quote the limit that it read, but `repair` says only "No
   fruit moved." Likewise `compile` saves a different table from rules that are cut after a line,
   or after `outlet 1: weight at least 160 g`.
3. **`repair` doesn't point out a buyer's outlet that gets no fruit.** With 11 typed for 1, as in
   `outlet 11: weight at least 170 g`, it says "No fruit moved." and saves an unrepaired copy. `check`
   passes that too, but says that the outlet gets no fruit.
4. **If NEW_TABLE is forgotten, the best fallback is taken for it.** `repair navels.tbl
   examples/buyer.txt 2 3` saves a table named `2`, and sends the light fruit to outlet 3, not 2. The
   output doesn't name the file that it saved.

## 2027-01-07, at 9f31c9d

**One small bug was found, in an exit code.** No table, rule, report or list of changes was wrong.
This review looked where the one above didn't, and that one's four gaps are still open.

### The bug
**A sandbox that can't start gives exit code 2, which blames the input.**
- Input: copy the built program to another folder without its `.foreign` folder, and run
  `rules navels.tbl`. Or leave it in place, and run that under `ulimit -n 12`.
- Right answer: exit code 101. README.md gives that for "the old compiler's sandbox failed", and 2 for
  "the command line or an input is wrong".
- What it did: it printed `stopped: the foreign module src/legacy can't start: …` and exited with 2.
  The message is clear, but a script that goes by the code would take a good table for a damaged one.
  Without the folder, `check`, `compile` and `repair` do the same, though `repair` calls no C.

### What was tried
- 12,000 drawn rule files through `compile`, and as many requirement files through `check`, most with
  a typo or two, against a parser and compiler written for this review. The saved bytes, exit codes and
  counts of offending bands agreed, except that `check` refuses a missing space, as in `over5`, which
  `compile` allows. Also 110 MB of comments, a rule file twice over, and swapped arguments.
- 3,000 tables made from 2 to 16 rules. The recovered rules gave the same bytes by that second compiler.
- Saves with a full disk, a file size limit, a failed sync or rename, and a kill at each step followed
  by a retry. Each left the whole table or none, and a retry cleared away the hidden draft.
- A folder that can only look and then rename, imitated by making the other calls fail. Of six racing
  repairs, just one succeeded, in each of 30 rounds.
- Odd file names (not UTF-8, 255 bytes, a line break, `-`), linked folders with `..`, pipes as inputs,
  closed standard streams, the program run through a link, and odd spellings of fallbacks and options.
- 55 more tables of 32,768 cells through `rules`, chosen to slow its search. Repairs that moved up to
  238,000 bands took under a second.

Not tried: a real grader, a real shared folder, a power cut, an endless file, and denied permissions.

### Gaps for the owner to decide
Worst first.

1. **Joining two buyers' files can hide a line in a comment.** Joining them is the natural way around
   the first gap above. If one ends in `outlet 2: color at least 60 # second grade` with no line end,
   and the next is `outlet 1: weight at least 170 g`, `cat` makes them one line. For navels.tbl, `check`
   then exits with 0 and `repair` says "No fruit moved.", though the second file alone fails `check`.
2. **`rules` and `check` can take over ten seconds on a slope.** Give each measure 32 bands, numbered
   from 0, and each cell the outlet `weight + color + blemish - 35`, kept within 0 to 15. `rules` took
   14 to 21 seconds for its 10,868 rules, and `check` took 15. The tests' own slope took 6. The tickets
   ask ten seconds only of `repair`, but README.md can be read as promising it for any slope.
3. **Recovered rules can be over twice as many as the lost ones.** README.md warns that they may not be
   the shortest. They were longer for 8% of the 3,000 tables, at worst 32 rules for 12. These three
   come back as seven, with four for outlet 0, and a last one that reads `outlet 2: any fruit`:

       weight edges: 150 g
       color edges: 40, 60, 75
       blemish edges: 5.0%
       outlet 2: weight at least 150 g, color at least 40 and under 75, blemish at most 5.0%
       outlet 2: weight under 150 g, color at least 60, blemish at most 5.0%
       outlet 2: weight at least 150 g, color at least 75, blemish over 5.0%

4. **README.md's warning about shared folders is real.** In the imitated folder, with the rename held
   back for a second, `repair` replaced a file that another program made in that second, and exited
   with 0. A file that was made earlier in the save was kept, with exit code 3.
