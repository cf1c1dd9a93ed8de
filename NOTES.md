# Notes

## Open questions
- SPEC.md gives no sample of a wall code or of the crew's rules, so both formats were made up here.
  Do they match what the crew writes? README.md describes them.
- Is the crew's spacing from center to center, or the clear gap between studs? It's taken as center
  to center, which is the stricter reading, and it holds above and below openings too.
- "Rewriting each code" is taken to mean that the old Python writer spells the code in its standard
  form, on the wall's sheet. Should the plan's file be changed too? Today it never is.
- Should long plates be split to fit the boards in stock? Today each is listed at the wall's length.

## Rules that must always hold
1. No stud passes through a door or a window.
2. No gap outside an opening is wider than the crew's spacing.
3. Every length is an exact number of sixteenths of an inch. No measurement is rounded.
4. Every opening is where all of its measurements say. A wall whose measurements contradict each
   other gets an explanation and no cut list.
5. The cut list has every board of the wall, at its length, and no others.
6. A wall gets a cut list only if the old reader agrees about every opening, and its rewritten code
   means the same wall.
