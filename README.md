# wallcode

wallcode is a command for volunteer crews that frame houses. A house's plan describes each wall in
one coded line. The command reads those lines and the crew's framing rules, and prints where to mark
the plates, which pieces to cut and which boards to buy.

It takes over from the older Python reader in legacy/wallcodes.py. It still calls that reader to
check every opening, and the old writer to put each code in its standard spelling.

The main rules of framing are [proved](#whats-proved). For example, no stud passes through an
opening, and a wall whose measurements contradict each other is never framed. Reading the files and
printing the sheets are [only tested](#whats-only-tested).

## Framing a wall
Build the program with `stet build`, which needs Python 3.11 or later and a C compiler. It writes
tmp/main, and a folder tmp/main.foreign that has to stay beside it.

This wall is 4' long and 97-1/8" high, and has a 30" by 80" door that's 9" from its left end:

    $ echo "Hall: 4'x97-1/8 | D30x80 L9" | tmp/main --rules examples/crew.rules
    == Line 1 ==
    Hall: 4'x8'1-1/8" | D2'6"x6'8" L9"

    Rough openings, which the old reader agrees with
              left  right  bottom  top
      door 1  9"    39"    0"      80"

    Tape marks: hook the left end, and stand each piece to the right of its mark
      0"       0"         stud
      6"       6"         king
      7-1/2"   7-1/2"     jack
      15-1/4"  1'3-1/4"   cripple above
      31-1/4"  2'7-1/4"   cripple above
      39"      3'3"       jack
      40-1/2"  3'4-1/2"   king
      46-1/2"  3'10-1/2"  stud

    Cut list
      1  2x4  48"      4'        bottom plate
      2  2x4  48"      4'        top plate
      2  2x4  92-5/8"  7'8-5/8"  stud
      2  2x4  92-5/8"  7'8-5/8"  king
      2  2x4  78-1/2"  6'6-1/2"  jack
      2  2x6  33"      2'9"      header
      2  2x4  8-5/8"   8-5/8"    cripple above

    Once the wall stands, saw out the bottom plate from 9" to 39" for door 1.

    == Lumber order ==
    Boards to buy
      2  2x4  192"     16'
      4  2x4  92-5/8"  7'8-5/8"
      1  2x6  96"      8'

    Cut from each board
      1  2x4  16'       2 at 78-1/2", 2 at 8-5/8"
      1  2x4  16'       3 at 48"
      4  2x4  7'8-5/8"  1 at 92-5/8"
      1  2x6  8'        2 at 33"

The words on a sheet are a carpenter's:
- The *plates* are the level boards along the bottom and the top of a wall, and *studs* stand
  between them.
- A *rough opening* is the hole for a door or a window. A *header* is the beam over it, and a *sill*
  is the board under a window.
- A *king* is the full-height stud on each side of an opening.
- A *jack* is a shorter stud that stands just inside a king, and holds up one end of the header.
- A *cripple* is a short stud above a header or below a sill.

The bottom plate is cut to run across each door, and each window with `S0`. The sheet says where to
saw that part out once the wall stands.

## Framing a house
To read the plan from a file, add its path to the command. The file is never changed.

    tmp/main --rules examples/crew.rules examples/house.plan

Each wall gets a sheet like the one above, and a total follows them. If the rules give the crew's
stock, one lumber order for all the walls comes last.

A wall that can't be read, resolved or framed gets an explanation instead, and is left out of the
total and the order:

    $ echo 'Porch: 96x96 | D30x80 L10 R55' | tmp/main --rules examples/crew.rules
    == Line 1 ==
    Porch: 96x96 | D30x80 L10 R55

    NO CUT LIST: the measurements of door 1 disagree by 1": L10" puts its left edge at 10", but R55" puts its left edge at 11"
    wallcode: no cut list for the wall on line 1

| Exit code | What it means |
|-|-|
| 0 | Every wall has a cut list. |
| 1 | At least one wall has no cut list. |
| 2 | The options, the rules or the plan can't be used. |
| 3 | The output couldn't be written. |
| 101 | The Python process was lost during the run, so no sheets were printed. |
| 141 | The output's pipe was closed, as after `\| head`. There's no message. |

## Wall codes
A plan has one wall on each line. There and in the rules, lines that begin with `#` are comments.
So a wall's name can't begin with one. Blanks of any kind may come before the `#`. In telling
comments and blank lines, and nowhere else, unseen characters count as blanks too. Those are control
characters and Unicode's default ignorable code points, such as direction marks and soft hyphens.

    Front: 16'x97-1/8 | D38x82-1/2 L24 | W36x48 S34-1/2 P4' R46

First come the wall's name, its length, and its height including the plates. Its openings follow,
from left to right.

| Write | For |
|-|-|
| `D38x82-1/2`, `W36x48` | a door or a window, with its rough opening's width and height |
| `S34-1/2` | the floor to the top of a window's sill |
| `L24` | the wall's left end to the opening's left edge |
| `C5'` | the wall's left end to the opening's center |
| `R46` | the wall's right end to the opening's right edge |
| `P4'` | the previous opening's right edge to this one's left edge |

Openings that are joined by `P` make a chain, which needs an `L`, a `C` or an `R` on any one of
them. Any further measurements have to agree exactly.

A `C` puts the left edge at `C` less half the width, so `W36x48 S34-1/2 C5'` runs from 42" to 78".
Nothing is rounded, so a `C` is refused on an opening that's an odd number of sixteenths wide, such
as 30-1/16". Its edges would fall between sixteenths. Place that one by an `L`, an `R` or a `P`.

A code must fit on one line, and lines are never joined. A line is *loose* if it has no colon, and is
neither blank nor a comment. It's refused, and so is the wall before it, even if blanks or comments
come between them, since it may be the rest of that wall's code. A wrap is noticed only by this
rule, so it's missed if the second line has a colon or begins with `#`.

A comment may hide a wall, as in `#2 bedroom: 8'x8'`, or in `# checked by: SamB: 12'x8'`, where two
plans were joined. So a plan's comment gets a warning on standard error if the text after any of its
colons, up to the next `|` or the line's end, reads as a wall's size. It's still a comment, and
doesn't change the exit code. A hidden wall is noticed only by this rule, so one with a slip in its
own size is missed.

A length has no spaces, and is in inches unless it's marked as feet: `38`, `3/4`, `82-1/2"`, `16'`,
`6'10-1/2"` or `6'-10-1/2"`. The crew's limits can catch a missing foot mark in a wall's height or
an opening's size. A missing foot mark in a wall's length or in a measurement may still go unnoticed:
`A: 16x8'` is framed 16" long.

## The crew's rules
The rules are in a file, one to a line, and none has a default. examples/crew.rules is a sample, and
isn't structural advice.

| Line | What it gives |
|-|-|
| `spacing 16` | the distance between studs' centers, laid out from the wall's left end. It's at most 4'. |
| `lumber 2x4 thickness 1-1/2` | the lumber for everything but headers |
| `top-plates 2` | the number of top plates |
| `longest-wall 60'` | the length above which a wall is taken for a mistake |
| `lowest-wall 2'`, `tallest-wall 16'` | the limits on a wall's height, plates included. A wall exactly at one is framed. Leave either out to have no such limit. The lowest can't be above the tallest. |
| `smallest-opening 10` | the least width and height of an opening, to catch a size like `D3x7` that was meant in feet. An opening exactly that size is framed. Leave it out to have no such limit. |
| `header up-to 4' lumber 2x6 depth 5-1/2 plies 2 jacks 1` | the header for openings up to that width, and the jacks under each of its ends. Write a line for each size. |
| `stock 2x4 92-5/8 8' 12' 16'` | the lengths of board that can be bought, in any order. Each is at least 3'. Write one line for each lumber. |
| `kerf 1/8` | the width of a saw cut, which may be zero |
| `plate-lap 4'` | the least distance from a splice to the wall's ends, and to the splices in a top plate directly beneath. It's at least 1'. |

The last three go together. With any of them, the rules need `kerf`, `plate-lap`, and stock for each
lumber that they name. With none, plates are never spliced and there's no order.

The limits on `spacing`, `stock` and `plate-lap` catch slips such as `spacing 16'`, `92 5/8` and
`plate-lap 4`. Rules outside them can't be used, and a value exactly at a limit is accepted.

## Splices
A plate that's longer than its lumber's longest board is laid in pieces from the left, and the sheet
lists where they meet under `Plate splices`. Top plate 1 is the lowest. Each piece ends at the
farthest place that such a board reaches and `plate-lap` allows, on the center of a stud, a king, or
a cripple that touches that plate. If a bottom piece reaches no such place, it ends at the farthest
point that it reaches in a doorway, edges included, whatever `plate-lap` says.

A wall is refused if any other piece is longer than its stock, or if a plate has no place to splice.

## The lumber order
One order covers all the framed walls. A piece that's exactly a stock length gets its own board. The
rest fill the longest boards one at a time, longest piece first, with a kerf between neighbors. Each
of those boards is then bought at the shortest length that its pieces fit.

`Boards to buy` counts them, and `Cut from each board` says how to saw them. This row is for two
16-foot boards, each of which gives six pieces:

    2  2x4  16'  2 at 81", 4 at 6-1/8"

## Limits that a crew may meet
- The order may not be the cheapest, and it has no spare boards.
- Only one layout of splices is tried, so a refused wall might be spliced another way.
- Without `stock` lines, each plate is listed at the wall's whole length.
- There's no shortest cripple, so one may be 1/16" long. A narrow header may have none.
- A window above a door is refused.
- So is an opening whose king would need a shim, as `D30x80 L4` does under the sample rules.

## What's proved
The proofs begin with a file's lines, and with each code and length as it was read. They end with
the positions and counts that are to be printed. The reading and the printing are
[only tested](#whats-only-tested).

**The crew's rules** are just what the lines of their file say. None is changed, left out or made
up, and the same rules are used for every wall. If they give any stock, they give some for each
lumber that they name. Nothing is framed or ordered with a `spacing` over 4', a stock length under
3' or a `plate-lap` under 1', since the rules' types can't hold one.

**Each line of a plan** is either framed or refused, unless it's blank or a comment. A wall that's
followed by a loose line is refused. A comment is never framed, whatever blanks and unseen characters
come before its `#`. The lines listed as skipped are exactly the comments with a wall's size after a
colon, as above. They include any comment that could be read as a whole wall.

**Placing the openings** succeeds whenever each chain has an `L`, a `C` or an `R`, and all the
measurements can be true in whole sixteenths, with the openings in order and inside the wall.
Swapping a `C` for the matching `L` changes neither whether the openings are placed nor where. A
wall's frame depends only on its size, its placed openings and the rules.

**For every wall that's framed,** under any rules:
- It has the size and the openings that were read from its code, and every measurement is exactly
  true of it. So a wall whose measurements contradict each other is never framed.
- Its length is within the crew's `longest-wall`, and its height is within `lowest-wall` and
  `tallest-wall`, where the rules give them.
- No opening is narrower or lower than the crew's `smallest-opening`, if the rules give one.
- No stud or other piece passes through an opening. The one exception is the bottom plate, which
  runs across an opening that reaches the floor, and is sawn out once the wall stands.
- At every height, no gap outside an opening is wider than the spacing less one stud's thickness.
- No piece sticks out of the wall, and no two overlap.
- It has a bottom plate, the crew's number of top plates, and a full-height stud at each end.
- A plate's pieces make up the wall's whole length. A plate is in one piece unless the wall is longer
  than its lumber's longest board.
- If the rules give stock, no piece is longer than its lumber's longest board.
- Each splice is centered on a stud, a king or a cripple that touches its plate, at least `plate-lap`
  from both ends of the wall. The bottom plate may instead be spliced anywhere in a doorway, edges
  included.
- Splices in neighboring top plates are at least `plate-lap` apart.
- Each opening has the header and the jacks of the narrowest `header` line that's wide enough, and
  a king on each side. If it's above the floor, it has a sill, which lies on the bottom plate or has
  a cripple under each end.
- A header has its line's lumber, depth and plies. Every other piece is one board of the crew's
  lumber, and one stud thick.
- Each piece is the right length for its role and its place. A jack, for one, reaches from the
  bottom plate to its opening's header.

**A row of studs or cripples** has one centered on each multiple of the spacing where there's room.
Apart from the row's ends, it has one elsewhere only if the gap would be too wide without it. This
is proved of a row by itself. That a whole wall has just those studs and cripples is only tested.

**A cut list** counts exactly its wall's pieces, with one row for each combination of role, lumber
and length. The total counts exactly the pieces of the framed walls.

**The lumber order** has only boards that are in stock, each with room for its pieces and the kerfs
between them. Together they yield exactly the framed walls' pieces, by lumber and length. There's
one order if the rules give stock and a wall is framed, and otherwise none.

**The openings where the bottom plate is to be sawn out** are exactly those that reach the floor.

**A refused wall** gets no sheet, adds nothing to the total or the order, and makes the run fail.

## What's checked on every run
The program checks that the old reader finds the same openings, and that the rewritten code reads
back as the same wall. A wall that fails either check is refused, and it's proved that no framed
wall skips them.

## What's only tested
These are checked by tests, and aren't proved:
- Reading and writing lengths, which are whole numbers of sixteenths throughout. Every mark on a
  100-foot tape is tried.
- Loading the plan and the rules, finding where their lines end, and reading codes.
- That good rules and good walls aren't refused, apart from placing their openings.
- That the old tools accept a `C` whenever they accept the matching `L`, and that the same marks, cut
  list and order are then printed.
- That the rules are refused if they repeat a rule, a `stock` line or a stock length, or if
  `lowest-wall` is above `tallest-wall`.
- Which explanation a wall gets if it has several faults.
- That each splice is at the farthest allowed place, and is in a doorway only as a last resort.
- Which pieces share a board, and that it's bought at the shortest length that they fit.
- All that's printed: the openings, the tape marks, the splices, the cut lists, the lines about
  sawing, the order, the explanations, the warnings and the exit codes. That includes the order of
  the rows, and adding up `Boards to buy`.
- All of the Python.

test/model.py is a second, plain framer. test/many_crews.py writes the rules of 120 random crews,
half of them with stock, and checks that the built program refuses the same walls as the model, and
prints the same marks, splices, boards, places to saw, total and order for the rest.
test/large_plan.py does that for a plan of 2,000 good walls under the sample rules, with their stock
and without. The model follows this page and NOTES.md, so it would share a mistake in them.
test/large_order.py checks that an order for 20,000 walls takes only seconds, and test/readme.py
that this page's examples print what's shown.
