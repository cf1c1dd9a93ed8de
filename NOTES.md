# Notes

## Open questions
None.

## Rules that must always hold
1. No stud passes through a door or a window, and no two pieces overlap.
2. No gap outside an opening is wider than the crew's spacing.
3. Every length is an exact number of sixteenths of an inch. No measurement is rounded.
4. Every opening is where all of its measurements say. A wall whose measurements contradict each
   other gets an explanation and no cut list.
5. A wall gets the same marks, cut list and lumber order whether an opening is placed by its `C` or
   by the matching `L`.
6. A wall gets a cut list only if the old reader agrees about every opening, and its rewritten code
   means the same wall.
7. A wall is framed by the rules in the crew's file, with none changed or made up. Its plates, and
   each opening's kings, jacks, header and sill, are all there, in the crew's lumber.
8. Nothing is framed or ordered beyond a limit. That goes for the crew's limits on a wall and its
   openings, and for those on the rules themselves: a stock length is at least 3', `spacing` at most
   4' and `plate-lap` at least 1'.
9. A plate's pieces make up the whole plate. Every splice is centered on an upright or sawn out with
   a doorway, and those in neighboring top plates are at least `plate-lap` apart.
10. The cut list has every board of the wall, at its length, and no others.
11. The boards ordered are all in stock, and yield exactly the framed walls' pieces, kerfs counted.
12. A sheet says to saw out the bottom plate at exactly the openings that reach the floor.
13. No wall of a plan is left out without a word, and no comment is framed, whatever blanks and
    unseen characters come before its `#`. A comment is taken to hide a wall exactly if it has a
    wall's size after a colon.
14. A wall that's followed by a loose line gets no cut list, and adds nothing to the total. A loose
    line has no colon, and is neither blank nor a comment.

## Other rules
### Reading
- In a plan and in the rules, a line ends at LF, CR LF, CR, a vertical tab, or Unicode's next line,
  line separator or paragraph separator.
- A `#` that comes after anything but blanks and unseen characters is ordinary text.
- A fraction has to be less than 1, and the inches after feet less than 12, to catch slips like 11/2.
- To keep arithmetic exact, a length is at most 2^50 sixteenths, and a count in the rules at most 255.
- The spacing has to be at least twice the lumber's thickness.
- A `stock` line's lumber has to be spelled exactly as in the other rules. Its lengths are compared
  by value, so `8' 96` repeats one.

### Explanations
- A refused wall gets one explanation, the first of these that applies: a loose line after it, a code
  that can't be read, measurements that contradict each other or don't place an opening, the old
  reader's disagreement, `longest-wall`, `lowest-wall` or `tallest-wall`, `smallest-opening`, any
  other fault in the frame, the old writer's disagreement, a piece that's too long for the stock,
  and a plate that has no place for a splice.
- Openings that overlap, are listed out of order or run past the wall are contradictions too.
- A disagreement names the first of `L`, `C`, `P` and `R` that places the opening, and the first
  that differs from it.
- A `C` on an odd width counts as a measurement that doesn't place the opening, and is the reason
  given whatever the opening's other measurements say.

### Framing
- A stud that's pushed off the layout by another upright stands against it, or is left out if the
  spacing holds without it.
- If the lumber is an odd number of sixteenths thick, the extra one is right of the layout's center.
- Two openings share a king, or a king is the wall's end, only if exactly one stud fits there. A
  space between one and two studs wide is refused.
- A header sits straight on its opening. Any space above it gets cripples where the layout or the
  spacing calls for them.
- A bottom piece that starts at a doorway's right edge can't end in that doorway. One that lies
  wholly in a doorway is still listed and ordered.
- There's no extra lumber for corners, partitions or top plates that lap onto another wall. Only the
  lumber order allows for saw cuts, and it allows nothing for trimming a board's ends.

### Printing
- Doors and windows are numbered together, so "window 2" is a wall's second opening.
- A rewritten code has its measurements in the order `S`, `L`, `C`, `P`, `R`.
- Control characters and direction marks are printed as U+FFFD, apart from the tabs in a code.
- The total is printed only if at least two walls were framed. Walls with the same name all count.
