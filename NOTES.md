# Notes

## Open questions about the spec
None.

## Rules that must always hold
1. Two boxes that are at the same sorting place at the same time never carry the same mark, or a listed look-alike. No new palette is accepted that would break this.
2. Until my box leaves, the mark on its lid changes only when a carrier confirms a proposal that lists it.
3. No lid is repainted without need. A move never repaints mine when I could keep my mark with no other lid repainted. Nobody is asked to repaint another lid while a mark is free, or an extra one to give a box its old mark back, and a proposal never asks for more than a few.
4. If my phone sends a change again, it gets the answer that it was first given, even by an earlier build, and nothing happens twice.
5. A request that was held up on the way never undoes a newer change.
6. The mark that my box left with is remembered until it comes back.
7. The server doesn't forget that my lid needs painting. After a confirmed repaint, it's listed as due until it's reported painted or the box leaves. The same goes for a box that comes back with another mark than one that it left with or held, if that one's still in the palette.
8. While my lid is due, no later change gives its old mark, or a look-alike, to a box that meets it.
9. A box that's `CLEAR` looks like no box that it meets, whichever due lids have been painted.
10. What the server has told me, and what it has to remember by these rules, survives a crash or a power cut.

## Other rules
- Any listed carrier may see or change any box, and report any lid painted.
- Any name is a place, so two spellings are two places, whose boxes may get the same mark.
- A route is the same every day.
- A stop includes its first and last minutes, so a box that arrives at 10:30 meets one that leaves at 10:30. No margin is added for lateness.
- A stop that ends earlier in the day than it begins lasts over midnight. So swapped times go unnoticed in a stop of exactly 12 hours.
- The limit of 12 hours applies only to new requests. Boxes and proposals that were saved with a longer stop keep it, and requests that were answered keep their answers.
- Two marks look alike if their colors are the same or listed together and so are their symbols, or if the whole marks are listed together. A look-alike of a look-alike doesn't count.
- A repeated request gets its first mark even if the lid has been repainted or the box has left since. SHOW gives the current one.
- A box that has left comes back only by REJOIN, with the version at which it left.
- A move that needs a new mark gets a proposal, even if a mark is free. The box stays on its old route until that's confirmed.
- The new marks count from the confirmation, which makes each lid in its list of repaints *due*. Until that's reported painted or its box leaves, its old mark is *held* on the box's current route. Repaints that were confirmed under a build without PAINTED count as painted.
- A returning box that holds a mark is due from its `MARK` or `CONFIRMED`, and every rule for due lids applies to it. Which mark it holds goes by the palette at that moment. It holds that even where a box that it meets carries or holds the same one, and CHECK then tells both to wait.
- A mark is *free* for a box if it resembles the current mark of no box that it would meet, and *blocked* if it resembles the held mark of one. It can be both. Boxes within one proposal may take each other's old marks.
- After the refusals for `long_stop`, names and versions, the first of these that applies decides a JOIN, REJOIN or MOVE. The first lid is the first by name, in ASCII order.
  1. A moving box that's due gets `ERR unpainted`, with its own name.
  2. A moving box whose mark is free keeps it. If that's blocked, it gets `ERR unpainted`, with the first lid that blocks it.
  3. A returning box gets the mark that it last left with, if that's in the palette, is free and isn't blocked. A box that left under a build that didn't keep its mark has none.
  4. If some marks are free, the box gets the simplest that isn't blocked. If all are blocked, it gets `ERR unpainted`, with the first lid that blocks the simplest.
  5. Otherwise it gets a proposal that lists no due lid and leaves none of its boxes with a blocked mark, or else `ERR no_mark`.
- A box that moves and is repainted takes its old mark along, even to where a due lid holds the same one. That isn't refused, and CHECK tells both boxes to wait.
- A proposal doesn't expire. It's outdated for good if, when it's confirmed, one of its boxes has changed, or has joined and left, or one of its marks can no longer be used or is blocked. It's also outdated if at that moment it lists another box's lid while a mark is free, or its moving box could keep its mark with no lid repainted, even if that mark is blocked.
- A proposal that repaints only the moving box isn't outdated just because a simpler mark has come free.
- A CONFIRM with a new id uses that id up, so a request that it overtook gets `ERR id_reused`, and has to be sent with another.
- Whatever one carrier sends, and however many at once, another's request is answered within about a second. If the flood overflows the socket and that request is lost, it's enough that the phone sends it again.
- During a rush of changes from many carriers, another's SHOW, DUE or CHECK is answered within about a second. Each change gets a reply, which is `RETRY unavailable` if its turn hasn't come within 10 seconds.
- Each carrier has one request worked on at a time. Any other that arrives meanwhile gets `RETRY busy`, even a SHOW or a copy that the network made. That changes nothing, uses up no id, and doesn't count toward the 120 a minute.
- Where two proposals repaint as many other lids, one in which a moving box keeps its mark, or a returning box gets the one that it left with, is preferred.
- Requests and answers are kept for good, including the names and routes of boxes that have left.
- A box that's away reserves nothing. Others may be given its mark, and a palette may drop it. If a later palette has the mark again, the box can still get it back.
- The operator lists the colors, symbols and look-alikes, in a palette. That has at most 1,024 marks, and a color's or a symbol's name has at most 15 small letters.
- The server won't start with a palette that drops a mark in use, or makes two boxes that meet look alike. It names such a box, which has to LEAVE under the old palette and REJOIN under the new.
- Nor will it start with a palette that drops a held mark, until that lid has been reported painted under the old palette, or has left. A new look-alike of a held mark doesn't stop it.
- Whatever a new palette adds, drops or reorders, the server is serving, or has refused it, within seconds.
