# Marks for lunchbox lids
A UDP server that gives each lunchbox a short mark, such as `red-circle`, which resembles that of no box it will meet at a sorting place. If no mark is free, it proposes a few lids to repaint, changes them once the carrier confirms, and keeps track of them until they're painted.

## Running it
The carriers file has a line for each carrier, with a name, a 0 and a random token. palette.txt lists the colors, the symbols and their look-alikes. Both are read at startup. Answers are kept under the carrier's name, so if you change a name, change its token too, or a repeated request would be run again.

```bash
stet build
token=$(od -An -N16 -tx1 /dev/urandom | tr -d ' \n')
echo "asha 0 $token" > carriers
tmp/main --listen 127.0.0.1:7400 --data data --palette palette.txt --carriers carriers &
sleep 1

exec 3<> /dev/udp/127.0.0.1/7400
ask() { echo "$token $*" >&3; timeout 2 head -n 1 <&3; }
ask r1 JOIN mehta andheri@09:40-09:55 fort@11:30-11:50  # r1 MARK mehta red-circle 1
ask r2 JOIN khan dadar@10:10-10:25 fort@11:45-12:00     # r2 MARK khan blue-circle 2
ask r3 JOIN rao kurla@10:00-10:15                       # r3 MARK rao red-circle 3
```

The next two sections go on from here, and `kill $!` stops the server.

Nothing is encrypted, so phones should reach the server over a VPN or a private mobile network.

**Settle the look-alikes before any lids are painted.** The server won't start with a palette that makes painted lids clash, and it names only one pair of boxes at each start. The one in palette.txt is a guess that carriers should look over. It tells about 108 boxes apart at one place and time, so name a larger station as several sorting places, such as its crates.

**Allow 120 MB of memory for each carrier,** or more if their requests are long. Every answer is kept in memory for good, and a carrier may use 100,000 ids. The figures to allow are twice what was measured, since the store should stay under half of the limit. That's the machine's or the container's memory, unless you set it, as in `STET_MEMORY=8G`.

| A carrier's 100,000 requests | Took | Allow |
|-|-|-|
| JOINs with six stops and short names | 60 MB | 120 MB |
| JOINs with 24 stops and the longest names | 250 MB | 500 MB |
| MOVEs that each get a proposal for five such boxes | 2.1 GB | 4.2 GB, and about twice that if they're confirmed |

When three quarters of the limit is in use, new changes (apart from a few LEAVEs) get `RETRY unavailable`, whichever carrier sends them, and the log says that memory is full. Nothing that was saved is lost, and SHOW and repeats are still answered. A restart doesn't free that memory, so start the server again with a higher limit.

**A rush of up to 2,000 carriers, who each send a JOIN at once, holds up no SHOW, DUE or CHECK** for more than about a second. Changes wait their turn, and each gets a reply. At a full station about eight are answered each second, and those that are still waiting after 10 s get `RETRY unavailable`. What limits the rush is the socket's buffer, since a datagram that doesn't fit is lost, and has to be sent again. That figure is for three stops each, and for the 1 MiB buffer that the server asks for. So on Linux set `net.core.rmem_max` to at least that, or with the usual 208 KB expect a fifth as many.

Data from earlier builds opens as it is, and the repaints confirmed in it count as painted. Those builds didn't remember the mark that a departing box held, and the earliest didn't remember its own mark either. A box that's already back doesn't become due. Take a backup before you upgrade, since they may refuse the data once this build has used it.

## A repaint, from proposal to `CLEAR`
1. **Get a proposal.** Rao's box is moving to where it would meet Mehta's, and both are `red-circle`. Nothing has changed yet, so don't paint.
   ```bash
   ask r4 MOVE rao 3 andheri@09:50-10:05  # r4 PROPOSAL rao blue-circle rao:red-circle:blue-circle
   ```
2. **Confirm it,** with the same id. Each lid in the list is now *due*. Its new mark counts, and its old one is *held*, so no later change gives that or a look-alike to a box that meets it.
   ```bash
   ask r4 CONFIRM       # r4 CONFIRMED rao blue-circle 4 rao:red-circle:blue-circle
   ```
3. **Check each box before you send it out.** Rao's lid may still be red, so it and Mehta's both have to wait for it.
   ```bash
   ask q1 CHECK rao     # q1 WAIT rao rao
   ask q2 CHECK mehta   # q2 WAIT mehta rao
   ```
4. **Find the lids to paint.** Any carrier can list those that stop at a place, with their old marks, new marks and versions.
   ```bash
   ask q3 DUE andheri   # q3 LIDS andheri 1 rao:red-circle:blue-circle:4
   ```
5. **Paint the lid, and then report it,** with that version and a new id. A report can't be taken back.
   ```bash
   ask r5 PAINTED rao 4 # r5 DONE rao blue-circle
   ```
6. **Check again.** If `WAIT` names another lid, that needs painting too.
   ```bash
   ask q4 CHECK mehta   # q4 CLEAR mehta
   ```

**Report lids promptly, since those left due can cause `no_mark`.** A due lid takes up two marks, its box can't move, and no proposal can list it. So after `ERR no_mark`, look for due lids along the route, or by `DUE *`.

## A box that comes back
**A returning box gets the mark that it last left with,** on any route, even if a simpler one is free. `SHOW` gives the version to send.

```bash
ask r6 LEAVE khan 2                      # r6 LEFT khan
ask q5 SHOW khan                         # q5 GONE khan 2
ask r7 REJOIN khan 2 sion@10:00-10:15    # r7 MARK khan blue-circle 5
```

Its mark isn't reserved while it's away, though. The REJOIN is answered like a new box's JOIN, usually with the simplest mark that it can have, if:
- a box that it would meet now has that mark or a look-alike, or is due and still holds one
- the palette no longer has the mark
- it left before the server began to remember marks.

If no mark is free, its proposal gives it the old one wherever that repaints no more of the other lids.

**CHECK a returning box before it goes out, and report its painting.** If its lid may carry another mark than it's given, it's due from the `MARK` or `CONFIRMED`. That reply doesn't say so, or list its own lid among the repaints, but `DUE` lists it.

```bash
ask r8 LEAVE khan 5                      # r8 LEFT khan
ask r9 REJOIN khan 5 andheri@10:00-10:15 # r9 MARK khan red-circle 6
ask q6 CHECK khan                        # q6 WAIT khan khan
ask q7 DUE andheri                       # q7 LIDS andheri 1 khan:blue-circle:red-circle:6
ask r10 PAINTED khan 6                   # r10 DONE khan red-circle
```

`CLEAR` only means that it can't be confused today, so look at `DUE` too. Send `PAINTED` once the lid has the new mark, even if it already had.

The lid holds the first of these that's in the palette and differs from the mark that it's given:
1. the mark that it held, if it left while it was due
2. the mark that it left with. If it was due, that's the *new* mark from that repaint.

**The server can't know every lid, so compare it with the reply as well.**
- **A lid holds only one mark.** If it was painted but never reported before it left, it may carry a mark that isn't held, and CHECK can then say `CLEAR` for lids that look alike. The same goes for any due lid that left with its new mark already on it. So report a painting before you send LEAVE.
- **A box that comes back twice without being reported painted can meet that limit too,** even if nobody has painted it. It stays due, but may no longer hold the mark that's really on its lid.
- A box isn't due for a mark that has been dropped from the palette, or that an earlier build didn't remember.

## The protocol
A request is one datagram of words, `TOKEN ID REQUEST`, and its reply is `ID REPLY`. The phone picks a new id for each JOIN, MOVE, LEAVE, REJOIN or PAINTED, and never uses it for another. **It sends the same datagram again until it gets a reply other than `RETRY`.** Replies can come late or twice, so it ignores those with another id. It sends CONFIRM only once it has the `PROPOSAL`, and from then on ignores further copies of that, since they have the same id.

| Request | Reply |
|-|-|
| `JOIN box stop…` | `MARK box mark version`, or `PROPOSAL box mark repaint…` |
| `MOVE box version stop…` | The same. `MARK` means that the box keeps its mark |
| `CONFIRM`, with the id that got the proposal | `CONFIRMED box mark version repaint…` |
| `LEAVE box version` | `LEFT box` |
| `REJOIN box version stop…` | As for JOIN, but with the box's old mark if it can have that. It brings back a box that left at that version |
| `SHOW box` | `BOX box mark version stop…`, or `GONE box version` if it has left |
| `PAINTED box version` | `DONE box mark`. The lid is no longer due, and keeps its version |
| `DUE place`, or `DUE *` for everywhere | `LIDS place count box:old-mark:new-mark:version…`. It counts all the due lids that stop there, and lists the first ten by name, in ASCII order |
| `DUE place box` | The same, but it lists the first ten after that name, which needn't be a box's |
| `CHECK box` | `CLEAR box`, or `WAIT box lid` if a due lid's old mark could make this box look like one that it meets. `lid` is the first of those by name, and may be the box's own |

- A stop is `place@HH:MM-HH:MM`, and a route has 1 to 24 of them. Include the way home.
- A stop may last up to 12 hours, and may run over midnight. Send a longer stay as two stops.
- A repaint is `box:old-mark:new-mark`. A proposal changes nothing and reserves nothing, so paint only after `CONFIRMED`.
- A box gets a new version whenever it moves or a repaint of it is confirmed.
- SHOW, DUE and CHECK change nothing, and use up no id.
- Ids, boxes and places have 1 to 32 letters, digits, `-`, `_` or `.`. Capitals in them are read, and sent back, as small letters.
- A datagram gets no reply if its token or id is invalid, or if it isn't UTF-8 or has over 4,096 bytes.

| Other replies | Meaning |
|-|-|
| `ERR malformed` | The request can't be understood |
| `ERR long_stop` | A stop ends more than 12 hours after it begins, perhaps because its times were swapped. This comes before the next four refusals, and uses up the id as they do |
| `ERR exists`, `ERR unknown_box` | A box already has that name, or none has |
| `ERR has_left` | A box of that name has left, perhaps since this JOIN was sent. If it's really coming back, send REJOIN |
| `ERR changed` | That isn't the box's current version, which `SHOW` gives |
| `ERR unpainted lid` | That lid is due. It's the moving box's own, or its old mark blocks the mark that the box would get. Once it's reported painted, send the request again with a new id |
| `ERR not_due` | The lid isn't waiting to be painted. Someone may have reported it already |
| `ERR no_mark` | No mark is free, and no way was found to free one by repainting up to four other lids. Due lids may be the cause |
| `ERR no_proposal` | This carrier got no proposal under that id. If the id was new, it's now used up |
| `ERR outdated` | The proposal no longer fits, or a due lid now blocks one of its marks, or its repainting is no longer needed. Send its request again with a new id |
| `ERR id_reused` | This carrier has used that id for a different request |
| `ERR quota` | This carrier has used 100,000 ids, and needs a new name and a new token in the carriers file |
| `RETRY busy` | An earlier request from this carrier, or a copy of this one, is still being worked on. A carrier who sends each datagram once, and waits for its reply before the next, never gets this |
| `RETRY too_fast` | This carrier is sending over 120 requests a minute |
| `RETRY unavailable` | The change may or may not have been saved, as when it has waited its turn for 10 s. A retry will tell |

## What's proved
These limits apply to every rule below:
- **The rules are about the marks that the server has stored.** Unless a lid is due, the server assumes that its stored mark is the one painted on it. A new box isn't due, though its lid needs painting.
- Reading requests and the palette file, writing replies as text, and surviving a crash are only tested.
- The libraries for the store and for tokens are taken on trust. A panic isn't ruled out, and it saves nothing and gets no reply.

A mark is *free* for a box if no box that it would meet has that mark or a look-alike. It's *blocked* if a due lid that the box would meet still holds that mark or a look-alike. It can be both.

**Marks**
- Two boxes that are at one place in the same minute never have the same mark or look-alikes.
- Every box's mark, and every held mark, is in the palette.
- A box's mark changes only in a confirmation, unless the box leaves and comes back. A REJOIN may give it another mark without one.
- Lids are repainted only when a box joins or comes back, or moves and can't keep its mark. No other lid is repainted if, at that moment, a mark is free for that box. That a proposal lists no more lids than it needs is only tested, and only for when it's offered.
- A new palette changes no box, and is accepted just if it has every current and held mark, and the current marks of boxes that meet don't look alike in it.

**Due lids**
- Unless its box is coming back, a lid becomes due just when a confirmation lists it for repainting, and it then holds the mark that it had.
- A due lid keeps its route, both marks and its version until a PAINTED or a LEAVE for it is accepted. That DUE lists it is only tested.
- No box is given a blocked mark, or moves to where its new or kept mark is blocked. Boxes in one proposal may still take each other's old marks.
- A box that's `CLEAR` looks like no box that it meets, whichever due lids have been painted. **That doesn't cover a new lid that's still to be painted, or a returning one that carries a mark which it doesn't hold.**
- `WAIT` is said only if a due lid's old mark could make the box look like one that it meets, and it names the first such lid by name.

**Boxes that are away**
- The mark that a box leaves with, and any that it holds, are remembered until it comes back, even under a new palette.
- A box comes back due just if either of those is in the palette and differs from the mark that it's given, whether by `MARK` or by `CONFIRMED`. It then holds such a mark. Which one, if both qualify, is only tested.

**JOIN, REJOIN, MOVE, LEAVE and PAINTED,** with a new id and within the carrier's quota
- The answer is about the box that was named. The route that's stored or proposed is the one that was sent, and the mark and version in a `MARK` are the ones stored.
- No other box is added, removed or changed. A proposal or a refusal changes no box at all.
- A request gets `long_stop` just if one of its stops lasts over 12 hours. That catches swapped times in any stay of under 12 hours.
- A JOIN needs a name that no box has had. A REJOIN needs a box that's away, and the version that it left at. The others need a box that isn't away, and its current version. A request is refused without that. With it, and with no long stop:
  - A LEAVE is accepted.
  - A PAINTED is accepted if the lid is due, and otherwise gets `not_due`. `DONE` gives the stored mark, and only ends the lid's being due.
  - A REJOIN gets the mark that was stored when its box left, whenever that's in the palette, is free and isn't blocked.
  - A JOIN, or any other REJOIN, gets the simplest free mark that isn't blocked, whenever there's one.
  - A moving box that's due gets `unpainted`.
  - Any other moving box keeps its mark if that's free on its new route and isn't blocked. If it's free but blocked, `unpainted` names the first lid that blocks it.
  - A moving box whose mark isn't free is offered the simplest free mark that isn't blocked, whenever there's one, and no other lid is repainted.
  - If a box needs a mark and all the free ones are blocked, `unpainted` names the first lid that blocks the simplest.
  - If no mark is free, the answer is a proposal or `no_mark`. That the search finds a proposal is only tested.

**Proposals**
- A proposal gives the true old marks of its other boxes, and leaves them on their routes.
- The first CONFIRM of a carrier's own proposal is accepted just if it still fits and is still needed.
  - It *fits* if none of its boxes has changed or is due, and its marks are in the palette, aren't blocked, and would confuse no boxes that meet.
  - It's *needed* unless the moving box's own mark is free, or it lists other lids while some mark is free. A free mark counts here even if it's blocked. No proposal is offered that isn't needed.
- Accepting it makes exactly the changes that it lists, and no other box comes, goes or moves. A returning box may also become due, as above.

**Repeats and delays**
- A repeated request, other than SHOW, DUE or CHECK, changes nothing and gets its first answer, whatever has happened since. That includes refusals. `RETRY` isn't an answer.
- A box never goes back to a version that it has had, or to never having joined. So a request or a confirmation that was right when it was sent, but was held up, changes nothing if one of its boxes has since joined, moved, left or been given a new mark. For a box that left under a build without REJOIN, this rests on finding its LEAVE at startup, which is only tested.

**Datagrams**
- Only a datagram with a listed token is run or answered. It's run under that carrier's name. A reply goes only to the sender, whole and under the request's id. That every such datagram gets a reply is only tested.
- The change that's made is the one that was parsed, and its answer is given only once the store has reported it as saved.
- A request that's turned away with `RETRY busy` or `RETRY too_fast` hasn't been run. When that happens is only tested.

## What's checked at run time
Each proposal from the search is checked to have at most four other lids, to list no box twice, and to fit when it's offered.

## What's only tested
- The search finds a proposal if there is one, repaints the fewest lids, and lets a moving or returning box keep its mark if that repaints no more of the others. These are compared with a brute-force model, on nine boxes. In a crowded area, the search stops after a fixed amount of work, and may miss a proposal that exists. In two trials with crowded stations, 50 times the work found one for 1 of 80 boxes that had been refused.
- Which of `exists`, `has_left`, `unknown_box` and `changed` a request is refused with, and what SHOW and DUE say.
- Answers survive a crash, a power cut or a failing disk, and each change is saved with its answer, whole or not at all.
- Opening an earlier build's data, the text of the protocol, reading the files at startup, the limit on each carrier's pace, and requests that arrive together.
- One carrier's flood of requests keeps another waiting for under a second. After 120 JOINs for a full station, another carrier's SHOW took 0.01 s and their JOIN 0.1 s. Each further carrier with a search in progress adds about 0.1 s to a change. A burst of 3,000 datagrams on the same machine overflowed the socket's buffer, and a request that's lost there has to be sent again.
- A rush of carriers. With 150 JOINs for a full station CHECK took 0.01 s, and with 2,000 it took 0.06 s, and each JOIN got a reply. Of 4,000, over a third were lost from the socket's buffer.
- A busy line. The line in slow/full_size.sh has 20,000 boxes of 24 stops that share twelve stations at different times. A JOIN along it that ended in a search kept another carrier's waiting for 0.2 s, or 0.5 s on a busy machine, and a start with a new palette took under 1 s. A change's time grows with the boxes that use its places, at any time of day. With ten such lines, a JOIN that crossed them all took 1.2 s, and one that crossed two already made the search give up. A new palette then took 5 s.
- Size. With slow/full_size.sh's 200,000 boxes, a JOIN took about 1 ms and the server used about 130 MB. A search that gave up took about 0.2 s. All 200,000 left in 10 s, and came back to their old marks in 13 s. With another 20,000 lids due at one hub, DUE took under 0.01 s and CHECK 0.01 s. CHECK reads each due lid at its box's places that holds a mark like the box's, so its time grows with those.

## The code
In src/, **lids** holds the boxes and the rules about their marks and due lids, using **route** and **palette**, and a **timetable** of all the boxes to check a new palette. **repaint** searches for a **proposal**, which lids checks again when it's confirmed. **commands** decides each answer and says what that has to be, and **state** keeps the answers and has the rules on every change. **protocol** and **server** handle the datagrams.
