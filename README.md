# wallcode

Turns the wall codes in a house's plan into tape marks and cut lists for a volunteer crew. It takes
over from the older Python reader in legacy/wallcodes.py, which it still calls to check every
opening, and whose writer rewrites each code in its standard spelling.

Build it with `stet build`, which needs Python 3.11 or later and a C compiler. Keep the folder
tmp/main.foreign beside the program.

    tmp/main --rules examples/crew.rules examples/house.plan

Each wall gets its rewritten code, its rough openings, its tape marks and its cut list. Then, for
each door and each window with `S0`, a line says where to saw out the bottom plate once the wall
stands. The cut list still has the whole plate. A total comes last.

A wall that can't be read, resolved or framed gets an explanation instead, and is left out of the
total. The plan's file is never changed. Without one, the program reads standard input:

    $ echo 'Porch: 96x96 | D30x80 L10 R55' | tmp/main --rules examples/crew.rules
    == Line 1 ==
    Porch: 96x96 | D30x80 L10 R55

    NO CUT LIST: the measurements of door 1 disagree by 1": L10" puts its left edge at 10", but R55" puts its left edge at 11"
    wallcode: no cut list for the wall on line 1

It exits with 1 if any wall has no cut list, 2 if the options, the rules or the plan's file can't be
used, and 3 if the output couldn't be written. A closed pipe, as after `| head`, ends it quietly
with 141.

## Wall codes
A plan has one wall on each line. There and in the rules, lines that begin with `#` are comments.
So a wall's name can't begin with one. A comment that could be read as a wall, such as
`#2 bedroom: 8'x8'`, gets a warning on standard error, which doesn't change the exit code.

    Front: 16'x97-1/8 | D38x82-1/2 L24 | W36x48 S34-1/2 P4' R46

First come the wall's name, its length, and its height including the plates. Its openings follow,
from left to right.

| Write | For |
|-|-|
| `D38x82-1/2`, `W36x48` | a door or a window, with its rough opening's width and height |
| `S34-1/2` | the floor to the top of a window's sill |
| `L24` | the wall's left end to the opening's left edge |
| `R46` | the wall's right end to the opening's right edge |
| `P4'` | the previous opening's right edge to this one's left edge |

Openings that are joined by `P` make a chain, which needs an `L` or an `R` on any one of them. Any
further measurements have to agree exactly.

A code must fit on one line, and lines are never joined. A line is *loose* if it has no colon, and is
neither blank nor a comment. It's refused, and so is the wall before it, even if blanks or comments
come between them, since it may be the rest of that wall's code. A wrap is noticed only by this
rule, so it's missed if the second line has a colon or begins with `#`.

A length has no spaces, and is in inches unless it's marked as feet: `38`, `3/4`, `82-1/2"`, `16'`,
`6'10-1/2"` or `6'-10-1/2"`.

## The crew's rules
There are no defaults. examples/crew.rules is a sample, and isn't structural advice.

| Line | What it gives |
|-|-|
| `spacing 16` | the distance between studs' centers, laid out from the wall's left end |
| `lumber 2x4 thickness 1-1/2` | the lumber for everything but headers |
| `top-plates 2` | the number of top plates |
| `longest-wall 60'` | the length above which a wall is taken for a mistake |
| `lowest-wall 2'`, `tallest-wall 16'` | the limits on a wall's height, plates included. A wall exactly at one is framed. Leave either out to have no such limit. The lowest can't be above the tallest. |
| `header up-to 4' lumber 2x6 depth 5-1/2 plies 2 jacks 1` | the header for openings up to that width, and the jacks under each of its ends. Write a line for each size. |

## Limits that a crew may meet
- Each plate is listed at the wall's whole length, even if no board in stock is that long.
- There's no shortest cripple, so one may be 1/16" long. A narrow header may have none.
- A window above a door is refused.
- So is an opening whose king would need a shim, as `D30x80 L4` does under the sample rules.

## What's proved
**The crew's rules** are just what the lines of their file say. None is changed, left out or made
up, and every wall is framed by them. Loading the file is only tested, and so is the number that a
length such as `1-1/2` stands for.

**Each line of a plan** is tried as a wall, unless it's blank, a comment, or a wall that's followed
by a loose line. Such a wall is refused, so it gets no sheet and adds nothing to the total. A
comment that could be read as a wall is listed as skipped. Finding where the file's lines end is
only tested, and so are the warning and the loose line's number in the explanation.

**For every wall that's framed,** under any rules:
- It's the wall that its code was read as, and every measurement that was read is exactly true of
  it. So a wall whose measurements contradict each other is never framed. Reading the code is only
  tested.
- Its height is within the crew's `lowest-wall` and `tallest-wall`, where the rules give them.
- No stud or other piece passes through an opening. The one exception is the bottom plate, which
  runs across an opening that reaches the floor, and is sawn out once the wall stands.
- At every height, no gap outside an opening is wider than the spacing less one stud's thickness.
- No piece sticks out of the wall, and no two overlap.
- It has a bottom plate, the crew's number of top plates, and a full-height stud at each end.
- Each opening has the header and the jacks of the narrowest `header` line that's wide enough, and
  a king on each side. If it's above the floor, it has a sill, which lies on the bottom plate or has
  a cripple under each end.
- A header has its line's lumber, depth and plies. Every other piece is one board of the crew's
  lumber, and one stud thick.
- Each piece is the right length for its role and its place. A jack, for one, reaches from the
  bottom plate to its opening's header.

**Spacing a row of studs or cripples** puts one at every layout position that's free. Apart from the
row's ends, it puts one off the layout only where the gap would be too wide without it. This is
proved of a row by itself. That a whole wall has just those studs and cripples is only tested.

**A cut list** counts exactly its wall's boards, by role, lumber and length, and has one row for
each such cut, with its whole quantity. The total counts exactly the boards of the framed walls.
These proofs stop at the rows and the counts, so turning them into text is only tested.

**Sawing out the bottom plate** has a line written for exactly the openings that reach the floor,
and so for every opening that any lumber crosses. The lines' words, lengths and order are only
tested, and so is putting them on the sheet.

**A refused wall** has no sheet written for it, and the run doesn't succeed.

## What's checked on every run
The old reader finds the same openings, and the rewritten code reads back as the same wall. A wall
that fails either check is refused, and it's proved that no framed wall skips them.

## What's only tested
- Reading and writing lengths, which are whole numbers of sixteenths throughout. Every mark on a
  100-foot tape is tried.
- Reading codes, and the line breaks of a plan or of the rules.
- That good rules and good walls aren't refused, and that a `lowest-wall` above `tallest-wall` is.
- All that's printed: the openings, the tape marks, the cut lists, the lines about sawing, the
  explanations, and the exit codes.
- All of the Python.

test/model.py is a second, plain framer. test/many_crews.py writes the rules of 60 random crews, and
checks that the built program refuses the same walls as the model, and prints the same marks,
boards, places to saw and total for the rest. test/large_plan.py does that for a plan of 2,000 good
walls under the sample rules. The model follows this page and NOTES.md, so it would share a mistake
in them.
