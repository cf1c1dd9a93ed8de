# Reviews

## 2027-01-08, after the measurement `C`
One small bug, in telling comments from walls. No wrong mark, cut, splice or order was found for a
wall as it was read. The inputs below use examples/crew.rules.

### Bug: a commented-out wall is framed and ordered if an unseen mark comes before its `#`

    printf "A: 8'x8'\n\342\200\216# Old: 8'x8'\n" | tmp/main --rules examples/crew.rules

Line 2 begins with U+200E, a direction mark that text pasted from a message or a document can carry.
It has no width, so the line looks like `# Old: 8'x8'`.

- **Right answer:** only A is framed and ordered, in 7 boards, with a word about line 2. Rule 9 of
  NOTES.md says that no wall that's commented out is framed. The program does just that after a
  zero-width space, a no-break space or a byte order mark.
- **What it did:** it framed Old too, with U+FFFD before the `#` in its name, printed
  `Total for 2 walls`, ordered 13 boards, and exited with 0 and no warning.

U+200F, U+202A, U+2066 and U+061C do the same. So does a soft hyphen, U+00AD, which isn't even
replaced on the sheet.

### For the owner to decide
These aren't counted as bugs, but each could hurt a crew. The worst is first.

1. **A wrap is missed if its second line has a colon,** as README.md says. `Hall: 8'x97-1/8`, followed
   by the line `| D32x82-1/2 L24  # note: closet`, gets a sheet with studs at 31-1/4" and 47-1/4", in
   its doorway. Only line 2 is refused. Likewise `Porch: 96x96 | D30x80 L10`, followed by
   `R55 # note: check`, gets a cut list though its measurements disagree. Should those walls be
   refused too?
2. **A wall named with a `#` vanishes without a warning if its code has a slip.** After a good wall,
   `#2 bedroom: 8'x8' | D30x80 l10` gets no sheet and no message, and the exit code is 0. So does a
   good wall that only a form feed parts from a comment such as `# note: page 1`. Should more
   comments get the warning?
3. **A missing foot mark is caught only in a wall's height.** `A: 16x8'` is framed 16" long,
   `D3x7 L2'` as a door 3" wide, and `W36x48 S3 L24` with its sill on the bottom plate. Should the
   rules have lower limits for those?
4. **An ordinary wall can have no place for a splice.** `A: 17'x97-1/8 | D72x84-7/8 L24` is refused
   for top plate 2. Its header touches the top plate, so there are no cripples over the door. May a
   splice lie on such a header?
5. **A cripple can be too short to cut.** `A: 8'x97-1/8 | D38x88-9/16 L24` lists three of 1/16". The
   owner has already accepted this.
6. **A `C` on an odd width is refused,** as in `D30-1/16x80 C48`. This is NOTES.md's open question.
7. **If the Python process is killed during a run,** the program panics and prints no sheets. Its
   exit code is then 101, which README.md doesn't list.

### What else was tried, and was right
- 20,000 random walls in mixed spellings, placed by `L` and again by `C`, gave the same marks, cut
  lists, total and order. Read back from the printed text, the sheets add up to the total, the boards
  yield just those pieces with their kerfs, and `Boards to buy` counts those boards.
- `C` at and past the wall's ends, repeated, empty, in the middle of a chain, and against an `R`.
- A plain wall of every length from 3" to 60', and a sixteenth over. Doors along walls of 17' to 40',
  a garage door with a splice in it, and sills at 0", 1-1/2" and 3".
- Odd and huge lengths, curly quotes, control characters in names and lumber, and text that isn't
  UTF-8. Missing, repeated, zero and huge values in the rules, and 255 top plates.
- An empty plan, a plan twice over, a folder, links to the plan and the program, a full disk, a
  missing main.foreign, and the output piped back in.
- Size: 100,000 walls took 16 s, one wall with 40,000 doors 2 s, and a million blank and comment
  lines 0.1 s.

### What README.md calls proved
It said that every wall is proved to be framed by the crew's rules, but no claim keeps a wall within
`longest-wall`. That's only tested, and README.md now says so. It also says now that the proofs take
the meaning of "blank" as given, which is how they hold despite the bug above.

## 2027-01-08, a second look at the same code
No new bug. This review looked at other crews' rules, the advice in explanations, and how files reach
the program. The code hasn't changed, so the bug above is still there. The inputs use
examples/crew.rules, with any change that's named.

### For the owner to decide
Each follows README.md or a ticket, but could hurt a crew. The worst is first.

1. **A wrap can be missed with no warning at all.** `Hall: 8'x97-1/8`, followed by the line
   `| D32x82-1/2 L24  # slab: 30x80`, gets studs through its door, as in gap 1 above. But here line 2
   is framed too, as a wall 30" long. Both are ordered, and the exit code is 0. Should a name with a
   `|` be refused?
2. **Joining two plans can lose a wall.** If one ends in `# checked by: Sam` with no line break, and
   the next begins `B: 12'x8'`, then after `cat` B is part of the comment. The comment's own colon
   stops the warning, and the exit code is 0. This is another way into gap 2 above.
3. **A slipped foot mark in the rules is built.** With `spacing 16'`, `A: 16'x97-1/8` gets only its
   two end studs. With `plate-lap 4`, a 20' wall's top splices are 16" apart. Both exit with 0, and
   no sheet shows the rules. Should the output repeat them, or should they have limits?
4. **A space in a stock length makes two lengths.** `stock 2x4 92 5/8 8' 12' 16'` gives boards of 92"
   and of 5/8". For examples/house.plan, the order then has no precut studs, 37 boards of 16' in place
   of 16, and one of 92", and the exit code is 0. In a code or any other rule, such a space is
   refused. Should very short stock be refused?
5. **With short stock, many plain walls have no place for a splice.** Of those from 4' to 40' in whole
   feet, 11 of 37 are refused if the longest 2x4 is 10', and 24 if it's 8'. With 10' boards,
   `A: 16'x97-1/8` is one, though splices at 96" in top plate 1, and at 48" and 144" in top plate 2,
   would be on studs and a lap apart. Should a second layout be tried?
6. **The advice for a crowded opening only ever says "farther".** `A: 8'x8' | D30x80 L3-1/16` is told
   to move 1-7/16" farther from the end, though 1/16" nearer is framed. `A: 37x8' | D30x80 L3` is
   sent 1/2" to the left, and from there 1/2" back, since no place in that wall works.

### What else was tried, and was right
- 12,000 walls under 300 random crews, with odd thicknesses, tight spacings, up to four top plates,
  odd kerfs and laps, and headers cut from the studs' lumber. The splices, the refusals for stock and
  the boards' cuts matched a new model, written from the ticket. 5,297 were framed, 2,547 with splices.
- 4,620 explanations that ask for more room. Giving just that much ends the complaint, and a
  sixteenth less doesn't.
- All 137,256 spellings of up to six characters from `012'"-/`, as a wall's length. The program and
  the old reader accept the same ones, with the same values.
- A byte order mark at the start of either file, UTF-16, no-break spaces in a code, and names in
  other scripts. The two files swapped, or cut short. What's left is used only if it's a valid file.
- Closed standard streams, slow pipes, twelve runs at once, an empty environment, a wrong
  `PYTHONHOME`, and another wallcodes.py in the current folder and on `PYTHONPATH`.
- Size: 200,000 refused walls, a chain of 20,000 doors placed from the right, and a wall of 200,000'
  each took under 1 s. 20,000 walls of random sizes took 3 s.
