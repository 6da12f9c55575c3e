# Reviews

## 2027-01-09, at 59c3313
**Two bugs were found, both about time on a busy railway line.** No wrong answer, lost data or panic was seen. All of this was tried on the built server, over UDP, where the review below hadn't looked.

- Up to 200,000 boxes that share stations at different times of day, with restarts and new palettes.
- About 59,000 proposals and `no_mark`s against a separate solver, on up to 60 boxes with look-alikes, due lids and stops over midnight. All agreed, including 209 that repaint four other lids.
- 40 upgrades through up to five earlier builds in turn, with proposals left open and every change repeated in each later build. Going back to an earlier build was refused, and the data still opened in this one.
- 40 kills and shutdowns with 40 requests in flight, as the journal grew and was rewritten. All 244,000 answers were kept.
- Failing writes, a restart with memory full, and data that was reached through a link, or moved or replaced while in use.
- A carrier's 100,000th id and those after it, 150 carriers at once, a stranger's flood, IPv6, a wildcard address, and palettes with up to 1,024 marks that all look alike.

### Bugs
Both use palette.txt and this *line*, whose times are in minutes after midnight. A box on the train that starts at `t` has 24 stops. For `k` from 0 to 11, it's at station `s{k}` from `t+3k` to `t+3k+2`. Twelve hours after each of those, it's at `s{11-k}`. There are 200 trains, one every 3 minutes from 06:00. JOIN one box to each train in turn, until each has 100. All 20,000 get a `MARK`, which takes about 8 minutes.

1. **Adding a symbol to the palette keeps the server down for minutes.**
   - **Input:** stop the server, add the line `symbols kite` to the palette, and start it again.
   - **Right answer:** it's serving within seconds. A restart with the same palette takes 0.2 s, and a new symbol with no look-alike can't make any lids clash. It's also the natural thing to do when carriers get `ERR no_mark`.
   - **What it did:** it took **125 s** to begin listening. Until then, a phone gets no reply, and the log doesn't say why.
   - **Other sizes:** 60,000 boxes on 25 lines, each with 80 trains of 30 boxes, took 149 s. 200,000 boxes with only six stops, on 100 lines with 80 trains of 25, took 35 s. Each restarts in under a second with the same palette.
2. **One carrier's JOIN keeps another waiting for over two seconds.** This is the milder one, and the answers were right.
   - **Input:** JOIN 108 more boxes with the one stop `office@12:30-12:45`, which fills it. One carrier then sends a JOIN for an empty train at 05:57, with that office in place of its 13th stop. After 0.05 s, another sends `JOIN q thane@10:00-10:10`, or any place that no box uses.
   - **Right answer:** the second is answered within about a second, as NOTES.md requires. README.md says "under a second", and that each carrier's search adds about 0.1 s.
   - **What it did:** the second waited **2.2 s**, in each of three tries. Alone, it takes under 0.01 s. The first got a proposal for one other lid, and a JOIN for the office alone gets the same proposal in under 0.01 s. SHOW wasn't held up.
   - **Other sizes:** with 880 marks, and 50 trains of 492 boxes, the wait was 2.5 s. With palette.txt and 120 trains of 100, such a JOIN took 1 s.

### For the owner to decide
These are in addition to the seven below, which are still open.

1. **A MOVE frees the old route at once, though the box may still be on it today.** After `JOIN a x`, `MOVE a 1 y` and `JOIN b x`, all at 10:00-10:10, both are `red-dot` and `CLEAR`. If a's move is for tomorrow, they meet at x today. Should README.md say to send a MOVE or LEAVE only once the box is home?
2. **A short token is accepted, and guesses aren't slowed or logged.** With `asha 0 7391` in the carriers file, a stranger found the token in half a second, and any carrier may change any box. README.md's own tokens are safe. Should the server refuse short ones?
3. **A mistyped `--data` starts an empty server,** which gives out marks that are already on lids. The log warns of it, and says to set `DATA_THERE=1`, but README.md doesn't. Should it?
4. **A rush at a full station holds up questions too.** With 150 carriers each sending one JOIN there, another's SHOW waited 6.6 s. With 20, it didn't wait. README.md only says that changes wait. Is that acceptable in the morning, when carriers need CHECK?

## 2027-01-09, at d34abbd
**No bug was found.** All of this was tried on the built server, over UDP.

- About 380,000 random steps on 14 boxes, against a model written for this review. They mixed every kind of request with repeats, late CONFIRMs, kills and new palettes. Every reply agreed, and each proposal repainted the fewest lids.
- Strangers, odd times, versions and text, datagrams of 0 to 65,507 bytes, and odd palette and carriers files.
- REJOINs sent twice and racing JOINs for the same marks, one carrier's flood, a second server on the same data, full memory, and a damaged, empty or missing journal.
- Data from three earlier builds, each with 110,000 boxes, half of them away.
- 188,000 boxes with 24 stops each. A restart took 3 s, or 13 s with a new palette.
- README.md's examples.

### For the owner to decide
README.md or NOTES.md allows each of the first six, but each could hurt a user. In the examples, the palette is `colors red blue`, `symbols dot`, the server starts empty, and a stop without times is `@10:00-10:10`.

1. **CHECK says `CLEAR` for a returning box whose lid clashes.** The only safeguard is that the carrier compares the lid with the reply. Should such a lid be due? In both cases below, `DUE *` is empty, and CHECK says `CLEAR` for both boxes, though both lids are red and they meet at x.
   - Its mark was taken. `JOIN a x`, `LEAVE a 1`, `JOIN b x`, and `REJOIN a 1 x` gives `MARK a blue-dot 3`.
   - It left while it was due. `JOIN a x`, `JOIN b y`, `MOVE b 2 x`, `CONFIRM`, `LEAVE b 3`, and `REJOIN b 3 x` gives `MARK b blue-dot 4`. Before the LEAVE, CHECK said `WAIT b b`, and nobody has painted since.
2. **A proposal for a returning box ignores its old mark,** so it can cost a needless painting. After `JOIN a x`, `JOIN b x`, `LEAVE b 2`, `JOIN c y`, `JOIN d y` and `LEAVE c 3`, `REJOIN b 2 x y` gives `PROPOSAL b red-dot a:red-dot:blue-dot`. That paints a and b, whose lid is blue, where painting d alone would do. Begin instead with `JOIN b x`, `LEAVE b 1` and `JOIN a x`, and `REJOIN b 1 x y` gets the same proposal, which now gives b its old mark by repainting a. The ticket says that giving a mark back changes no other box. Should a proposal prefer the old mark, or avoid it?
3. **A CONFIRM can repaint more lids than are still needed.** After `JOIN a x w`, `JOIN b w`, `JOIN d v` and `JOIN c y v`, `JOIN n x y` proposes to repaint a and b. After `LEAVE d 3`, repainting c alone would do, but the CONFIRM still repaints a and b. Should it be outdated?
4. **`ERR no_mark` can be wrong in a crowd,** and doesn't say that the search gave up. One layout, in which repainting four lids makes room, got that proposal with 6 marks. The same layout with 40 marks and about 280 boxes got `ERR no_mark` in 0.1 s. It was built to be hard: its first place is one mark short of full, and each box there is a long dead end. Should giving up have its own reply?
5. **A slip in a route gives two boxes that meet the same mark, without warning.** Each pair below got `red-dot` twice. Should the operator list the places, and their hours?
   - A misspelled place: `dadar` and `dadar.`
   - A 12-hour clock: `w@13:05-13:20` and `w@01:05-01:20`
   - Swapped times in a stay of exactly 12 hours: `x@20:00-08:00` and `x@12:00-12:10`
6. **No margin is allowed for lateness.** `x@10:00-10:10` and `x@10:11-10:20` get the same mark. Should there be one?
7. **A journal that's been cut short is taken for a crash.** With half of its records cut off, as by a copy that didn't finish, the server started with 990 of 2,000 boxes, and logged only that 9 bytes were removed. That's the store library's way, and no crash causes it. README.md says to take a backup, but not how. Should it point to `stet doc BACKUPS`?
