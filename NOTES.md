# Notes

## Open questions
- SPEC.md gives no sample of a wall code or of the crew's rules, so both formats were made up here.
  Do they match what the crew writes? README.md describes them.
- Is the crew's spacing from center to center, or the clear gap between studs? It's taken as center
  to center, which is the stricter reading, and it holds above and below openings too.
- "Rewriting each code" is taken to mean that the old Python writer spells the code in its standard
  form, on the wall's sheet. Should the plan's file be changed too? Today it never is.
- Should long plates be split to fit the boards in stock? Today each is listed at the wall's length.
- Do the crew's wall names ever begin with `#`, as in `#2 bedroom`? The old reader allows that, but
  here the line is a comment, and gets a warning. Otherwise comments would need another mark.
- Should the rules limit a wall's height, as they do its length? Today `16'x97'`, a slip for
  `16'x97`, gets studs over 96 feet long, and `16x8` is framed in inches.
- Should there be a shortest cripple, with a filler below that? Today one may be 1/16" long. And
  should every header have a cripple? Today a narrow one between layout positions has none.
- Should a sheet say to saw the bottom plate out of a doorway, or out of a window with `S0`? Today it
  lists the whole plate, and only README.md says so.
- Does the crew put a window above a door, or an opening so near an end that its king needs a shim?
  Today both are refused, as `D30x80 L4` is under the sample rules.
- Does a long code ever wrap onto a second line? Today the first part is framed as a whole wall, and
  the rest, such as `| D30x80 L10`, is refused on its own, which fails the run.

## Rules that must always hold
1. No stud passes through a door or a window.
2. No gap outside an opening is wider than the crew's spacing.
3. Every length is an exact number of sixteenths of an inch. No measurement is rounded.
4. Every opening is where all of its measurements say. A wall whose measurements contradict each
   other gets an explanation and no cut list.
5. The cut list has every board of the wall, at its length, and no others.
6. A wall gets a cut list only if the old reader agrees about every opening, and its rewritten code
   means the same wall.
7. A wall is framed by the rules in the crew's file, with none changed or made up. Its plates, and
   each opening's kings, jacks, header and sill, are all there, in the crew's lumber.
8. No two pieces overlap.
9. No wall of a plan is left out without a word, and none that's commented out is framed.

## Other rules
- In a plan and in the rules, a line ends at LF, CR LF, CR, a vertical tab, or Unicode's next line,
  line separator or paragraph separator.
- Blanks of any kind may come before a comment's `#`. A `#` later in a line is ordinary text.
- Doors and windows are numbered together, so "window 2" is a wall's second opening.
- Openings that overlap, are listed out of order or run past the wall are contradictions too.
- A fraction has to be less than 1, and the inches after feet less than 12, to catch slips like 11/2.
- A stud that's pushed off the layout by another upright stands against it, or is left out if the
  spacing holds without it.
- If the lumber is an odd number of sixteenths thick, the extra one is right of the layout's center.
- The spacing has to be at least twice the lumber's thickness.
- Two openings share a king, or a king is the wall's end, only if exactly one stud fits there. A
  space between one and two studs wide is refused, since it would need a shim.
- A header sits straight on its opening. Any space above it gets cripples, however short, where the
  layout or the spacing calls for them, so a narrow header may have none.
- A sill has a cripple under each end, unless it lies on the bottom plate. A window with `S0` is
  framed like a door.
- There's no extra lumber for corners, partitions or lapped top plates, and none for saw cuts.
- Control characters and direction marks are printed as U+FFFD, apart from the tabs in a code.
- Two walls may have the same name, and both count in the total.
- The total is printed only if at least two walls were framed.
- To keep arithmetic exact, a length is at most 2^50 sixteenths, and a count in the rules at most 255.
