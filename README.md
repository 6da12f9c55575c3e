# Marks for lunchbox lids
A UDP server that gives each lunchbox a short mark, such as `red-circle`, which resembles that of no box it will meet at a sorting place. If no mark is free, it proposes a few lids to repaint, and changes them once the carrier confirms.

## Running it
The carriers file has a line for each carrier, with a name, a 0 and a random token. palette.txt lists the colors, the symbols and their look-alikes. Both are read at startup.

```bash
stet build
token=$(od -An -N16 -tx1 /dev/urandom | tr -d ' \n')
echo "asha 0 $token" > carriers
tmp/main --listen 127.0.0.1:7400 --data data --palette palette.txt --carriers carriers &
sleep 1

exec 3<> /dev/udp/127.0.0.1/7400
ask() { echo "$token $*" >&3; timeout 2 head -n 1 <&3; }
ask r1 JOIN mehta andheri@09:40-09:55 fort@11:30-11:50  # r1 MARK mehta red-circle 1
ask r2 JOIN khan dadar@10:10-10:25 fort@11:45-12:00     # r2 MARK khan blue-circle 2
ask r3 JOIN rao kurla@10:00-10:15                       # r3 MARK rao red-circle 3
ask r4 MOVE rao 3 andheri@09:50-10:05  # r4 PROPOSAL rao blue-circle rao:red-circle:blue-circle
ask r4 CONFIRM                         # r4 CONFIRMED rao blue-circle 4 rao:red-circle:blue-circle
kill $!
```

Nothing is encrypted, so phones should reach the server over a VPN or a private mobile network.

## The protocol
A request is one datagram of words, `TOKEN ID REQUEST`, and its reply is `ID REPLY`. The phone picks a new id for each JOIN, MOVE, LEAVE or REJOIN, and never uses it for another. **It sends the same datagram again until it gets a reply other than `RETRY`.**

| Request | Reply |
|-|-|
| `JOIN box stop…` | `MARK box mark version`, or `PROPOSAL box mark repaint…` |
| `MOVE box version stop…` | The same. `MARK` means that the box keeps its mark |
| `CONFIRM`, with the id that got the proposal | `CONFIRMED box mark version repaint…` |
| `LEAVE box version` | `LEFT box` |
| `REJOIN box version stop…` | As for JOIN. It brings back a box that left at that version |
| `SHOW box` | `BOX box mark version stop…`, or `GONE box version` if it has left |

- A stop is `place@HH:MM-HH:MM`, and a route has 1 to 24 of them. Include the way home.
- A repaint is `box:old-mark:new-mark`. A proposal changes nothing and reserves nothing, so paint only after `CONFIRMED`.
- A box gets a new version whenever it moves or is repainted.
- Ids, boxes and places have 1 to 32 letters, digits, `-`, `_` or `.`. Capitals in them are read, and sent back, as small letters.
- A datagram gets no reply if its token or id is invalid, or if it isn't UTF-8 or has over 4,096 bytes.

| Other replies | Meaning |
|-|-|
| `ERR malformed` | The request can't be understood |
| `ERR exists`, `ERR unknown_box` | A box already has that name, or none has |
| `ERR has_left` | A box of that name has left, perhaps since this JOIN was sent. If it's really coming back, send REJOIN |
| `ERR changed` | That isn't the box's current version, which `SHOW` gives |
| `ERR no_mark` | No mark is free, and no way was found to free one by repainting up to four other lids |
| `ERR no_proposal` | This carrier got no proposal under that id |
| `ERR outdated` | The proposal no longer fits. Send its request again with a new id |
| `ERR id_reused` | This carrier has used that id for a different request |
| `ERR quota` | This carrier has used 100,000 ids, and needs a new name in the carriers file |
| `RETRY too_fast` | This carrier is sending over 120 requests a minute |
| `RETRY unavailable` | The change may or may not have been saved. A retry will tell |

## What's proved
These take the store's library on trust, and are about requests once they've been parsed and answers before they're written as text.
- No change leaves two boxes that are at one place in the same minute with the same mark, or with marks that the palette has as look-alikes. Reading the palette from its file is only tested.
- An existing mark changes only in a confirmation. That changes just the boxes in the proposal which that carrier was given, to the routes and marks that it lists.
- A repeated JOIN, MOVE, LEAVE or CONFIRM changes nothing and gets its first answer, which is never changed or forgotten. The exceptions are `quota` and `no_proposal`, which aren't kept.
- A JOIN under a name that no box has had and a new id gets a mark whenever one is free, unless the carrier is at their quota. While one is free, a MOVE never gets `no_mark` or asks for another lid to be repainted.
- A MOVE or LEAVE that doesn't name the box's current version changes no box. That a version is never used again is only tested.

That a proposal has at most four other lids is checked at run time.

## What's only tested
- The mark that's picked is the simplest, and a proposal can be confirmed and repaints the fewest lids. These are compared with a brute-force model, on nine boxes. In a crowded area, the search stops after a fixed amount of work, and may miss a proposal that exists.
- Answers survive a crash, a power cut or a failing disk, and a confirmation is saved whole or not at all.
- The text of the protocol, tokens, the limits on each carrier, and requests that arrive together.
- Size. With slow/city.sh's 200,000 boxes, a JOIN took about 1 ms and the server used about 130 MB. A search that gave up took about 0.1 s.

## The code
In src/, **lids** holds the boxes and the rule about their marks, using **route** and **palette**. **repaint** searches for a **proposal**, which lids checks again when it's confirmed. **commands** decides each answer, and **state** keeps the answers and has the rules on every change. **protocol** and **server** handle the datagrams.
