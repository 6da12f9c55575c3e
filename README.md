# Marks for lunchbox lids
Mumbai's lunchbox carriers sort boxes by a short *mark* that's painted on each lid, such as `red-circle`. This UDP server gives out those marks. A carrier's phone sends it a box's daily *route*, which is a list of *stops*, each with a sorting place and the times that the box is there. Two boxes *meet* if they're at one place in the same minute, and the server never gives them the same mark, or marks that look alike.

The marks and their look-alikes are listed in a *palette*, simplest first. A mark is *free* for a box if no box that it meets has that mark or a look-alike. If none is free, the server proposes a few lids to repaint, and keeps track of them until they're painted.

## Trying it
Run these blocks in order, in one bash shell at the top of this project, with no `data` folder left from an earlier try. The first lists one carrier with a secret *token*, and starts the server with the sample palette.

```bash
stet build
token=$(od -An -N16 -tx1 /dev/urandom | tr -d ' \n')
echo "asha 0 $token" > carriers
tmp/main --listen 127.0.0.1:7400 --data data --palette palette.txt --carriers carriers &
sleep 1
exec 3<> /dev/udp/127.0.0.1/7400
ask() { echo "$token $*" >&3; timeout 2 head -n 1 <&3; }
```

### New boxes
Each request begins with an *id* that the phone picks, and the reply, shown here after `#`, repeats it. The number after a mark is the box's *version*, which the next change to that box has to name. Khan's box meets Mehta's at Fort, so it needs another mark, but Rao's meets neither.

```bash
ask r1 JOIN mehta andheri@09:40-09:55 fort@11:30-11:50  # r1 MARK mehta red-circle 1
ask r2 JOIN khan dadar@10:10-10:25 fort@11:45-12:00     # r2 MARK khan blue-circle 2
ask r3 JOIN rao kurla@10:00-10:15                       # r3 MARK rao red-circle 3
```

### A repaint
Rao's box is moving to where it would meet Mehta's, so the server makes a *proposal*, which lists each lid to repaint as `box:old-mark:new-mark`. That changes and reserves nothing until the carrier confirms it, under the same id.

```bash
ask r4 MOVE rao 3 andheri@09:50-10:05  # r4 PROPOSAL rao blue-circle rao:red-circle:blue-circle
ask r4 CONFIRM                         # r4 CONFIRMED rao blue-circle 4 rao:red-circle:blue-circle
```

The new mark now counts, and Rao's lid is *due* to be painted. It may still be red, so it *holds* its old mark, which is *blocked*, along with its look-alikes, for every box that it meets. Check each box before you send it out. Here Mehta's has to wait until Rao's has been painted and reported.

```bash
ask q1 CHECK mehta    # q1 WAIT mehta rao
ask q2 DUE andheri    # q2 LIDS andheri 1 rao:red-circle:blue-circle:4
ask r5 PAINTED rao 4  # r5 DONE rao blue-circle
ask q3 CHECK mehta    # q3 CLEAR mehta
```

### A box that comes back
A box that has left reserves nothing, but it gets its old mark back on any route where that's still free and isn't blocked. Otherwise it's treated as a new box, and its lid is due from the `MARK` or `CONFIRMED`, though that reply doesn't say so. A box that left while it was due comes back due too.

```bash
ask r6 LEAVE khan 2                       # r6 LEFT khan
ask r7 REJOIN khan 2 sion@10:00-10:15     # r7 MARK khan blue-circle 5
ask r8 LEAVE khan 5                       # r8 LEFT khan
ask r9 REJOIN khan 5 andheri@10:00-10:15  # r9 MARK khan red-circle 6
ask q4 DUE andheri                        # q4 LIDS andheri 1 khan:blue-circle:red-circle:6
ask r10 PAINTED khan 6                    # r10 DONE khan red-circle
kill $!
```

## Warnings for carriers
- **Send a MOVE or a LEAVE only once the box is home.** It frees the old route at once, so another box there may be given the same mark that day.
- **Spell each place the same way every time, use the 24-hour clock, and allow for lateness in each stop.** The server takes two spellings for two places and 01:05 for the night, and it adds no margin. Any such slip can give one mark to two boxes that really meet.
- **Paint only after `CONFIRMED`, and then report it promptly,** even if the lid already had its new mark. A report can't be taken back. A due lid takes up two marks, its box can't move and no proposal can list it, so due lids can leave a new box with no mark.
- **Look at DUE as well as CHECK,** since a box that's `CLEAR` may still be due. A new box is never due, though its lid needs painting.
- **Compare a returning box's lid with the reply, since a lid holds only one mark.** If it carries a mark that it doesn't hold, CHECK can say `CLEAR` for lids that look alike. That can happen in three ways:
  - It left while it was due, with its new mark already on it. So report a painting before you send LEAVE.
  - It came back twice without being reported painted, even if nobody painted it. Say that a red lid comes back as blue, then as red, and then as green. It stays due, but it holds only blue, though it's still red.
  - Its mark has been dropped from the palette, or it left under a build that didn't remember the mark.

## The protocol
A request is one datagram of words, `TOKEN ID REQUEST`, and its reply is `ID REPLY`. The phone picks a new id for each JOIN, MOVE, LEAVE, REJOIN or PAINTED, and never uses it for another. **It sends the same datagram again until it gets a reply other than `RETRY`.** Replies can come late or twice, so it ignores those with another id. It sends CONFIRM only once it has the `PROPOSAL`, and from then on ignores further copies of that.

| Request | Reply |
|-|-|
| `JOIN box stop…` | `MARK box mark version`, or `PROPOSAL box mark repaint…` |
| `MOVE box version stop…` | The same. `MARK` means that the box keeps its mark |
| `REJOIN box version stop…` | The same. It brings back a box that left at that version |
| `CONFIRM`, with the id that got the proposal | `CONFIRMED box mark version repaint…` |
| `LEAVE box version` | `LEFT box` |
| `PAINTED box version` | `DONE box mark`. The lid is no longer due, and keeps its version |
| `SHOW box` | `BOX box mark version stop…`, or `GONE box version` if it has left |
| `DUE place`, or `DUE *` for everywhere | `LIDS place count box:old-mark:new-mark:version…`. It counts all the due lids that stop there, and lists the first ten by name, in ASCII order |
| `DUE place box` | The same, but it lists the first ten after that name, which needn't be a box's |
| `CHECK box` | `CLEAR box`, or `WAIT box lid` if a due lid's old mark could make this box look like one that it meets. `lid` is the first of those by name, and may be the box's own |

- A stop is `place@HH:MM-HH:MM`, and includes both of those minutes. A route has 1 to 24 stops, and should include the way home.
- A stop may last up to 12 hours, and runs over midnight if it ends earlier than it begins. Send a longer stay as two stops.
- A repaint is `box:old-mark:new-mark`. A returning box's own lid isn't listed among them.
- A box gets a new version whenever it moves, comes back or has a repaint confirmed.
- SHOW, DUE and CHECK change nothing, and use up no id.
- Ids, boxes and places have 1 to 32 letters, digits, `-`, `_` or `.`. Capitals in them are read, and sent back, as small letters.
- A datagram gets no reply if its token or id is invalid, or if it isn't UTF-8 or has over 4,096 bytes.

| Other replies | Meaning |
|-|-|
| `ERR malformed` | The request can't be understood. It uses up no id |
| `ERR long_stop` | A stop ends more than 12 hours after it begins, perhaps because its times were swapped. This comes before the next four refusals, and uses up the id as they do |
| `ERR exists`, `ERR unknown_box` | A box already has that name, or none has |
| `ERR has_left` | A box of that name has left, perhaps since this JOIN was sent. If it's really coming back, send REJOIN |
| `ERR changed` | That isn't the box's current version, which SHOW gives |
| `ERR unpainted lid` | That lid is due. It's the moving box's own, or it blocks the mark that the box would get. Once it's reported painted, send the request again with a new id |
| `ERR not_due` | The lid isn't waiting to be painted. Someone may have reported it already |
| `ERR no_mark` | No mark is free, and no way was found to free one by repainting up to four other lids. Look for due lids along the route |
| `ERR no_proposal` | This carrier got no proposal under that id. If the id was new, it's now used up |
| `ERR outdated` | The proposal no longer fits, or is no longer needed. Send its request again with a new id |
| `ERR id_reused` | This carrier has used that id for a different request |
| `ERR quota` | This carrier has used 100,000 ids, and needs a new name and a new token |
| `RETRY busy` | An earlier request from this carrier, or a copy of this one, is still being worked on. A carrier who sends each datagram once, and waits for its reply, never gets this |
| `RETRY too_fast` | This carrier is sending over 120 requests a minute |
| `RETRY unavailable` | The change may or may not have been saved, as when it has waited its turn for 10 s. A retry will tell |

## Operating the server
The server reads the carriers file and the palette only when it starts. It exits with 2 for a bad setting or palette, 3 if another server is using its data, 4 if that's damaged, and 1 for any other failure.

### Carriers
Each line of the carriers file has a name, a 0 and a token. Any listed carrier may see or change any box.
- **A short token can be guessed,** since the server accepts one and doesn't slow guesses down. Make each from 16 random bytes, as the example does.
- Nothing is encrypted, so phones should reach the server over a VPN or a private mobile network.
- Answers are kept under the carrier's name, so you can replace a token. But if you change a name, change its token too, or a repeated request would be run again.

### The palette
palette.txt shows the format, and is a guess that carriers should look over. A palette makes at most 1,024 marks, and a color's or a symbol's name has at most 15 small letters. The sample tells about 108 boxes apart at one place and time, so name a larger station as several places, such as its crates.

**Settle the look-alikes before any lids are painted.** The server won't start with a palette that drops a mark in use, or makes two boxes that meet look alike, and it names only one such box or pair at each start. That box has to LEAVE under the old palette and REJOIN under the new. A held mark can't be dropped either, until its lid has been reported painted or has left.

### The data
- **A mistyped `--data` starts an empty server,** which gives out marks that are already on lids. After the first start, set `DATA_THERE=1` in the environment, so that it refuses to start without its data.
- **A backup must be a whole copy, since one that's cut short can open with boxes missing.** Stop the server, copy the whole data folder, and check that the copy finished.
- Take a backup before you upgrade. Data from earlier builds opens as it is, but they may refuse it once this build has used it.

### Memory and load
**Allow 120 MB of memory for each carrier,** since every request and its answer are kept for good, even after the box has left. That covers 100,000 JOINs with six stops each. Allow 500 MB if they're the longest that JOINs can be, and 4.2 GB if each request gets the largest proposal, or twice that if those are confirmed.

The limit is the machine's or the container's memory, unless you set one, as in `STET_MEMORY=8G`. When three quarters of it is in use, the log says that memory is full, and new changes, apart from a few LEAVEs, get `RETRY unavailable`. Nothing is lost, and SHOW and repeats are still answered. Start the server again with a higher limit.

Changes are made one at a time, and at a place with no free mark that's about eight a second. A change also takes longer the more boxes use its places, at any time of day, and can take over a second if 200,000 do. The socket's 1 MiB buffer holds a rush of about 2,000 short requests, and any more are lost and have to be sent again. On Linux, set `net.core.rmem_max` to at least that size, or expect a fifth as many.

## What's proved
The compiler proves these rules for every input. They're about the marks that the server has stored, so unless a lid is due, they assume that its stored mark is the one painted on it. The libraries that save the data and check tokens are taken on trust. A bug could still end a request early, which then saves nothing and gets no reply.

**Marks**
- Two boxes that meet never have the same mark or look-alikes, and every current or held mark is in the palette. A new palette changes no box, and is accepted just if this stays true.
- A box's mark changes only in a confirmation, unless the box leaves and comes back.
- Lids are repainted only when a box joins or comes back, or moves and can't keep its mark. No other lid is repainted if a mark is free for that box.
- No box is given a blocked mark, or moves to where its mark is blocked. Boxes in one proposal may still take each other's old marks.

**Due lids**
- Unless its box is coming back, a lid becomes due just when a confirmation lists it, and it then holds the mark that it had. It keeps its route, both marks and its version until a PAINTED or a LEAVE for it is accepted.
- The mark that a box leaves with, and any that it holds, are remembered until it comes back. It comes back due just if one of those is in the palette and differs from the mark that it's given, and it then holds such a mark.
- A box that's `CLEAR` looks like no box that it meets, whichever due lids have been painted. **That doesn't cover a new lid that's still to be painted, or a returning one that carries a mark which it doesn't hold.** `WAIT` is said only as the protocol describes.

**Changes,** with a new id and within the carrier's quota
- The answer is about the box and the route that were sent, and gives the mark and version that are stored. No other box changes, and a proposal or a refusal changes none.
- A request gets `long_stop` just if a stop lasts over 12 hours, which catches swapped times in any stay of under 12 hours.
- A JOIN is refused if its name has been used, a REJOIN unless its box left at that version, and the others unless their box is there at that version. Otherwise a LEAVE is accepted, and so is a PAINTED just if its lid is due.
- A JOIN, REJOIN or MOVE that passes those tests is decided in the order that NOTES.md lists. So a box keeps its mark, or gets it back, where it can, and otherwise gets the simplest that's free and isn't blocked, if there's one.
- A proposal gives the true old marks of its other boxes, leaves them on their routes, and is needed when it's offered. Its first CONFIRM is accepted just if it still fits and is needed, as NOTES.md defines those. That makes exactly the changes that it lists, though a returning box may also become due.

**Repeats, delays and datagrams**
- A repeated change or CONFIRM does nothing and gets its first answer, whatever has happened since. That includes refusals, but `RETRY` isn't an answer.
- A request or a confirmation that was right when it was sent, but was held up, changes nothing if one of its boxes has since joined, moved, left or been given a new mark.
- Only a datagram with a listed token is run, under that carrier's name. The reply goes only to the sender, whole and under the request's id.
- The change that's made is the one that was parsed, and it's answered only once it has been reported as saved. A request that gets `RETRY busy` or `RETRY too_fast` hasn't been run.

Proposals that repaint other lids come from a search. Each is also checked at run time, to have at most four other lids, to list no box twice, and to fit when it's offered.

## What's only tested
- The search finds a proposal if there is one, repaints the fewest lids as things stand when it's offered, and lets a moving or returning box keep its mark if that repaints no more of the others. These are compared with a brute-force model, on nine boxes. **In a crowded area the search stops after a fixed amount of work, and may miss a proposal that exists.**
- Answers survive a crash, a power cut or a failing disk, and each change is saved with its answer, whole or not at all.
- Requests, replies and the files at startup are read and written correctly. An earlier build's data opens, and the boxes that left under it are found, which the rule on late requests relies on.
- SHOW and DUE say the right things, a wrong name or version gets the right refusal, and a returning lid holds the right one of two marks.
- Every request with a listed token gets a reply, even when many arrive together, and `RETRY` comes just when the protocol says.
- Whatever one carrier sends, another's request is answered within about a second, and so is a SHOW, DUE or CHECK during a rush of changes from many.
- A city of 200,000 boxes is served, and a server with 20,000 boxes on one railway line starts with a new palette, or refuses it, within seconds.

## The code
In src/, a datagram goes from **server** through **protocol** to **state**, which keeps the answers and has the rules on every change. **commands** decides each answer, and says what that has to be. **lids** holds the boxes, and has a part in src/lids/ for each subject. It uses **route**, **palette** and, to check a new palette, **timetable**. **repaint** searches for a **proposal**.

`stet prove --thorough` proves the rules, and `stet test --thorough --scripts` runs the tests. Those in src/scenes/ run the whole server on a simulated network and disk, src/model.tests has the model, and the scripts in test/ time the built server. Run slow/full_size.sh by hand for the largest sizes.
