# Reviews

## 2027-01-09, at d34abbd
**No bug was found.** All of this was tried on the built server, over UDP.

- About 380,000 random steps on 14 boxes, against a model written for this review. They mixed every kind of request with repeats, late CONFIRMs, kills and new palettes. Every reply agreed, and each proposal repainted the fewest lids.
- Strangers, odd times, versions and text, datagrams of 0 to 65,507 bytes, and odd palette and carriers files.
- REJOINs sent twice and racing JOINs for the same marks, one carrier's flood, a second server on the same data, full memory, and a damaged, empty or missing journal.
- Data from three earlier builds, each with 110,000 boxes, half of them away.
- 188,000 boxes with 24 stops each. A restart took 3 s, or 13 s with a new palette.
- README.md's examples.

### For the owner to decide
README.md or NOTES.md allows each of the first six, but each could hurt a user. In the examples, the palette is `colors red blue`, `symbols dot`, the server starts empty, and a stop without times is `@10:00-10:10`.

1. **CHECK says `CLEAR` for a returning box whose lid clashes.** The only safeguard is that the carrier compares the lid with the reply. Should such a lid be due? In both cases below, `DUE *` is empty, and CHECK says `CLEAR` for both boxes, though both lids are red and they meet at x.
   - Its mark was taken. `JOIN a x`, `LEAVE a 1`, `JOIN b x`, and `REJOIN a 1 x` gives `MARK a blue-dot 3`.
   - It left while it was due. `JOIN a x`, `JOIN b y`, `MOVE b 2 x`, `CONFIRM`, `LEAVE b 3`, and `REJOIN b 3 x` gives `MARK b blue-dot 4`. Before the LEAVE, CHECK said `WAIT b b`, and nobody has painted since.
2. **A proposal for a returning box ignores its old mark,** so it can cost a needless painting. After `JOIN a x`, `JOIN b x`, `LEAVE b 2`, `JOIN c y`, `JOIN d y` and `LEAVE c 3`, `REJOIN b 2 x y` gives `PROPOSAL b red-dot a:red-dot:blue-dot`. That paints a and b, whose lid is blue, where painting d alone would do. Begin instead with `JOIN b x`, `LEAVE b 1` and `JOIN a x`, and `REJOIN b 1 x y` gets the same proposal, which now gives b its old mark by repainting a. The ticket says that giving a mark back changes no other box. Should a proposal prefer the old mark, or avoid it?
3. **A CONFIRM can repaint more lids than are still needed.** After `JOIN a x w`, `JOIN b w`, `JOIN d v` and `JOIN c y v`, `JOIN n x y` proposes to repaint a and b. After `LEAVE d 3`, repainting c alone would do, but the CONFIRM still repaints a and b. Should it be outdated?
4. **`ERR no_mark` can be wrong in a crowd,** and doesn't say that the search gave up. One layout, in which repainting four lids makes room, got that proposal with 6 marks. The same layout with 40 marks and about 280 boxes got `ERR no_mark` in 0.1 s. It was built to be hard: its first place is one mark short of full, and each box there is a long dead end. Should giving up have its own reply?
5. **A slip in a route gives two boxes that meet the same mark, without warning.** Each pair below got `red-dot` twice. Should the operator list the places, and their hours?
   - A misspelled place: `dadar` and `dadar.`
   - A 12-hour clock: `w@13:05-13:20` and `w@01:05-01:20`
   - Swapped times in a stay of exactly 12 hours: `x@20:00-08:00` and `x@12:00-12:10`
6. **No margin is allowed for lateness.** `x@10:00-10:10` and `x@10:11-10:20` get the same mark. Should there be one?
7. **A journal that's been cut short is taken for a crash.** With half of its records cut off, as by a copy that didn't finish, the server started with 990 of 2,000 boxes, and logged only that 9 bytes were removed. That's the store library's way, and no crash causes it. README.md says to take a backup, but not how. Should it point to `stet doc BACKUPS`?
