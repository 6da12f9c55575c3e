# Notes

## Open questions about the spec
- **Who lists the colors, symbols and look-alikes?** The spec doesn't say, so the operator does, in a palette file.
- **Does a move change the box's own mark?** "Existing marks change only when a proposal is confirmed" is taken to cover that lid too. A move that needs a new mark gets a proposal, even if a mark is free.
- **Who may change a box?** Any listed carrier may change any box, since boxes pass from hand to hand.

## Rules that must always hold
1. Two boxes that are at the same sorting place at the same time never carry the same mark, or a listed look-alike.
2. The mark on my lid changes only when a carrier confirms a proposal that lists it.
3. If my phone sends a request again, it gets the answer that it was first given, and nothing happens twice.
4. Nobody is asked to repaint another lid while a mark is free, and a proposal never asks for more than a few.
5. What the server has told me is still true after a crash or a power cut.
6. A request that was held up on the way never undoes a newer change.
