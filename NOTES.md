# Notes

## Open questions about the spec
None.

## Rules that must always hold
1. Two boxes that are at the same sorting place at the same time never carry the same mark, or a listed look-alike. No new palette is accepted that would break this.
2. Until my box leaves, the mark on its lid changes only when a carrier confirms a proposal that lists it.
3. No lid is repainted without need. A move never repaints mine when I could keep my mark with no other lid repainted. Nobody is asked to repaint another lid while a mark is free, or an extra one to give a box its old mark back, and a proposal never asks for more than a few.
4. If my phone sends a change again, it gets the answer that it was first given, even by an earlier build, and nothing happens twice.
5. A request that was held up on the way never undoes a newer change.
6. The mark that my box left with is remembered until it comes back.
7. The server doesn't forget that my lid needs painting. After a confirmed repaint, it's listed as due until it's reported painted or the box leaves. The same goes for a box that comes back with another mark than one that it left with or held, if that one's still in the palette.
8. While my lid is due, no later change gives its old mark, or a look-alike, to a box that meets it.
9. A box that's `CLEAR` looks like no box that it meets, whichever due lids have been painted.
10. What the server has told me, and what it has to remember by these rules, survives a crash or a power cut.

## Other rules
README.md explains the terms.

- After the refusals for `long_stop`, names and versions, the first of these that applies decides a JOIN, REJOIN or MOVE. The first lid is the first by name, in ASCII order.
  1. A moving box that's due gets `ERR unpainted`, with its own name.
  2. A moving box whose mark is free keeps it. If that's blocked, it gets `ERR unpainted`, with the first lid that blocks it.
  3. A returning box gets the mark that it last left with, if that's in the palette, is free and isn't blocked.
  4. If some marks are free, the box gets the simplest that isn't blocked. A moving box gets it in a proposal that lists no other lid. If all are blocked, it gets `ERR unpainted`, with the first lid that blocks the simplest.
  5. Otherwise it gets a proposal that fits, or else `ERR no_mark`.
- A proposal *fits* if none of its boxes has changed or is due, and its marks are in the palette, aren't blocked, and would confuse no boxes that meet. A box that has joined and left again has changed.
- A proposal is *needed* unless its moving box's own mark is free, or it lists other lids while some mark is free. A free mark counts here even if it's blocked.
- A proposal doesn't expire.
- A returning lid holds the mark that it held when it left, or else the one that it left with. It skips either if that's the mark that it's given, or isn't in the palette at that moment.
- A due lid takes its held mark along to its new route, even where a box that it meets carries or holds the same one. That isn't refused, and CHECK tells both boxes to wait.
- Two marks look alike if their colors are the same or listed together and so are their symbols, or if the whole marks are listed together. A look-alike of a look-alike doesn't count.
- A new palette may drop the mark of a box that's away, and may give a held mark a new look-alike.
- A request that gets `RETRY busy` uses up no id, and doesn't count toward the 120 a minute.
- In data from earlier builds, a stop may last over 12 hours, a repaint that was confirmed without PAINTED counts as painted, and a box that has already come back isn't due. A box that left without its mark being kept comes back as a new one would.
