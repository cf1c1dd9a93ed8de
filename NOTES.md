# Notes

## Open questions
None.

## Rules that must always hold
1. No stud passes through a door or a window.
2. No gap outside an opening is wider than the crew's spacing.
3. Every length is an exact number of sixteenths of an inch. No measurement is rounded.
4. Every opening is where all of its measurements say. A wall whose measurements contradict each
   other gets an explanation and no cut list.
5. The cut list has every board of the wall, at its length, and no others.
6. A wall gets a cut list only if the old reader agrees about every opening, and its rewritten code
   means the same wall.
7. A wall is framed by the rules in the crew's file, with none changed or made up. Its plates, and
   each opening's kings, jacks, header and sill, are all there, in the crew's lumber.
8. No two pieces overlap.
9. No wall of a plan is left out without a word, and none that's commented out is framed. A
   comment is taken to hide a wall exactly if it has a wall's size after a colon, as README.md says.
10. A wall that's followed by a loose line gets no cut list, and adds nothing to the total. A loose
    line has no colon, and is neither blank nor a comment.
11. No wall is framed whose height is outside the crew's limits.
12. A sheet says to saw out the bottom plate at exactly the openings that reach the floor.
13. The boards ordered are all in stock, and yield exactly the framed walls' pieces, kerfs counted.
14. A plate's pieces make up the whole plate, and every splice is centered on an upright or sawn out
    with a doorway.
15. Splices in neighboring top plates are at least `plate-lap` apart.
16. A wall gets the same marks, cut list and lumber order whether an opening is placed by its `C` or
    by the matching `L`.
17. The measurement `C` makes no difference to how a code without one is framed.
18. Nothing is framed or ordered under rules with a stock length under 3', a `spacing` over 4' or a
    `plate-lap` under 1'.
19. No wall is framed with an opening under the crew's `smallest-opening`.
20. A line with only blanks and unseen characters before its `#` is never framed. Those are control
    characters and Unicode's default ignorable code points.

## Other rules
- In a plan and in the rules, a line ends at LF, CR LF, CR, a vertical tab, or Unicode's next line,
  line separator or paragraph separator.
- A `#` that comes after anything but blanks and unseen characters is ordinary text.
- Doors and windows are numbered together, so "window 2" is a wall's second opening.
- Openings that overlap, are listed out of order or run past the wall are contradictions too.
- A disagreement names the first of `L`, `C`, `P` and `R` that places the opening, and the first
  that differs from it. A rewritten code has its measurements in the order `S`, `L`, `C`, `P`, `R`.
- A `C` on an opening that's an odd number of sixteenths wide is refused for that reason, whatever
  the opening's other measurements say. It counts as a measurement that doesn't place the opening.
- A refused wall gets one explanation, the first of these that applies: a loose line after it, a code
  that can't be read, measurements that contradict each other or don't place an opening, the old
  reader's disagreement, `longest-wall`, `lowest-wall` or `tallest-wall`, `smallest-opening`, any
  other fault in the frame, the old writer's disagreement, a piece that's too long for the stock,
  and a plate that has no place for a splice.
- A fraction has to be less than 1, and the inches after feet less than 12, to catch slips like 11/2.
- A stud that's pushed off the layout by another upright stands against it, or is left out if the
  spacing holds without it.
- If the lumber is an odd number of sixteenths thick, the extra one is right of the layout's center.
- The spacing has to be at least twice the lumber's thickness.
- Two openings share a king, or a king is the wall's end, only if exactly one stud fits there. A
  space between one and two studs wide is refused, since it would need a shim.
- A header sits straight on its opening. Any space above it gets cripples, however short, where the
  layout or the spacing calls for them, so a narrow header may have none.
- A sill has a cripple under each end, unless it lies on the bottom plate. A window with `S0` is
  framed like a door.
- There's no extra lumber for corners, partitions or top plates that lap onto another wall. Only the
  lumber order allows for saw cuts, and it allows nothing for trimming a board's ends.
- `kerf` or `plate-lap` without any `stock` line is refused, like any other incomplete stock rules.
- A `stock` line's lumber has to be spelled exactly as in the other rules. Its lengths are compared
  by value, so `8' 96` repeats one.
- A bottom piece that starts at a doorway's right edge can't end in that doorway.
- `plate-lap` doesn't keep the bottom plate's splices from the top plates', or one plate's splices
  from each other.
- A bottom piece that lies wholly in a doorway is still listed and ordered.
- Control characters and direction marks are printed as U+FFFD, apart from the tabs in a code.
- Two walls may have the same name, and both count in the total.
- The total is printed only if at least two walls were framed.
- To keep arithmetic exact, a length is at most 2^50 sixteenths, and a count in the rules at most 255.
