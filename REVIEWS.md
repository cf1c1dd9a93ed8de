# Reviews

## 2027-01-08, after the measurement `C`
One small bug, in telling comments from walls. No wrong mark, cut, splice or order was found for a
wall as it was read. The inputs below use examples/crew.rules.

### Bug: a commented-out wall is framed and ordered if an unseen mark comes before its `#`

    printf "A: 8'x8'\n\342\200\216# Old: 8'x8'\n" | tmp/main --rules examples/crew.rules

Line 2 begins with U+200E, a direction mark that text pasted from a message or a document can carry.
It has no width, so the line looks like `# Old: 8'x8'`.

- **Right answer:** only A is framed and ordered, in 7 boards, with a word about line 2. Rule 9 of
  NOTES.md says that no wall that's commented out is framed. The program does just that after a
  zero-width space, a no-break space or a byte order mark.
- **What it did:** it framed Old too, with U+FFFD before the `#` in its name, printed
  `Total for 2 walls`, ordered 13 boards, and exited with 0 and no warning.

U+200F, U+202A, U+2066 and U+061C do the same. So does a soft hyphen, U+00AD, which isn't even
replaced on the sheet.

### For the owner to decide
These aren't counted as bugs, but each could hurt a crew. The worst is first.

1. **A wrap is missed if its second line has a colon,** as README.md says. `Hall: 8'x97-1/8`, followed
   by the line `| D32x82-1/2 L24  # note: closet`, gets a sheet with studs at 31-1/4" and 47-1/4", in
   its doorway. Only line 2 is refused. Likewise `Porch: 96x96 | D30x80 L10`, followed by
   `R55 # note: check`, gets a cut list though its measurements disagree. Should those walls be
   refused too?
2. **A wall named with a `#` vanishes without a warning if its code has a slip.** After a good wall,
   `#2 bedroom: 8'x8' | D30x80 l10` gets no sheet and no message, and the exit code is 0. So does a
   good wall that only a form feed parts from a comment such as `# note: page 1`. Should more
   comments get the warning?
3. **A missing foot mark is caught only in a wall's height.** `A: 16x8'` is framed 16" long,
   `D3x7 L2'` as a door 3" wide, and `W36x48 S3 L24` with its sill on the bottom plate. Should the
   rules have lower limits for those?
4. **An ordinary wall can have no place for a splice.** `A: 17'x97-1/8 | D72x84-7/8 L24` is refused
   for top plate 2. Its header touches the top plate, so there are no cripples over the door. May a
   splice lie on such a header?
5. **A cripple can be too short to cut.** `A: 8'x97-1/8 | D38x88-9/16 L24` lists three of 1/16". The
   owner has already accepted this.
6. **A `C` on an odd width is refused,** as in `D30-1/16x80 C48`. This is NOTES.md's open question.
7. **If the Python process is killed during a run,** the program panics and prints no sheets. Its
   exit code is then 101, which README.md doesn't list.

### What else was tried, and was right
- 20,000 random walls in mixed spellings, placed by `L` and again by `C`, gave the same marks, cut
  lists, total and order. Read back from the printed text, the sheets add up to the total, the boards
  yield just those pieces with their kerfs, and `Boards to buy` counts those boards.
- `C` at and past the wall's ends, repeated, empty, in the middle of a chain, and against an `R`.
- A plain wall of every length from 3" to 60', and a sixteenth over. Doors along walls of 17' to 40',
  a garage door with a splice in it, and sills at 0", 1-1/2" and 3".
- Odd and huge lengths, curly quotes, control characters in names and lumber, and text that isn't
  UTF-8. Missing, repeated, zero and huge values in the rules, and 255 top plates.
- An empty plan, a plan twice over, a folder, links to the plan and the program, a full disk, a
  missing main.foreign, and the output piped back in.
- Size: 100,000 walls took 16 s, one wall with 40,000 doors 2 s, and a million blank and comment
  lines 0.1 s.

### What README.md calls proved
It said that every wall is proved to be framed by the crew's rules, but no claim keeps a wall within
`longest-wall`. That's only tested, and README.md now says so. It also says now that the proofs take
the meaning of "blank" as given, which is how they hold despite the bug above.
