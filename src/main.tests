// These tests run the real main on a simulated network, disk and clock.
import tasks
import server/scenarios {
  checkpoint, kill, power_loss, run_command, write_file, send_sigterm, set_disk_fault, start,
  udp_connect_to, wait, write_bytes,
}

with scenarios

const arguments = "--listen 127.0.0.1:8090 --data data --palette palette.txt --carriers carriers"
pub const carriers: List<Text> = ["asha", "babu", "chand"]

// ## Running the server

pub fn token_of(carrier: Str) -> Text { "{carrier}-0123456789abcdef" }

// `crowd` names more carriers, and `journal` is saved data for the server to start on.
pub fn with_server(crowd: [Text] = [], journal: [u8]? = none, scenario: fn()) {
  tokens = (carriers + crowd).map(carrier => "{carrier} 0 {token_of(carrier)}\n").join("")
  var files: List<(Str, [u8])> = [
    ("palette.txt", "colors red blue\nsymbols dot"),
    ("carriers", tokens),
  ]
  if journal is some(saved) {
    files.extend([("data/state.0", ""), ("data/state.1", saved)])
  }

  scenarios.run(main, settings: arguments.words().list(), files: files, scenario)
}

pub fn restart_with_palette(text: Str) {
  write_file("palette.txt", text)
  start([])
}

// ## Sending requests

// Returns the reply, which is empty if there wasn't one.
pub fn send_bytes(phone: Str, datagram: [u8]) -> Text {
  udp_connect_to(phone, 8090)
  write_bytes(phone, datagram, 10s).bytes().utf8_lossy().trim_end()
}

pub fn send(carrier: Str, request: Str) -> Text {
  send_bytes(carrier, "{token_of(carrier)} {request}")
}

// Sends from another socket, so that a late or second copy of the reply isn't read as the reply to
// the carrier's next request.
pub fn send_aside(carrier: Str, request: Str) -> Text {
  send_bytes("aside", "{token_of(carrier)} {request}")
}

// Sends a datagram again a second after each RETRY, as a phone does.
pub fn send_until_answered(phone: Str, datagram: Str) -> Text {
  loop {
    reply = send_bytes(phone, datagram)
    if reply.words().get(1) != "RETRY" { return reply }
    wait(1s)
  }
}

// Each line is a request, " -> ", and the reply without its id. Asha sends it, unless the line
// begins with another carrier, as in "babu: ".
pub fn expect_replies(lines: Str) {
  for line in lines.lines() {
    (sent, some(reply)) = line.cut_text(" -> ") else panic("not a request and a reply")
    (carrier, request) = match sent.cut_text(": ") {
      (named, some(rest)) => (named, rest)
      (_, none) => ("asha", sent)
    }

    expect send(carrier, request.trim()) == "{request.cut(' ').0} {reply}"
  }
}

// ## Setups

// Gives a red-dot and b blue-dot, so that no mark is free for a box that meets both.
pub fn give_out_both_marks(a_route: Str = "x@10:00-10:10", b_route: Str = "y@10:00-10:10") {
  expect_replies("""
    r1 JOIN a {a_route}     -> MARK a red-dot 1
    r2 JOIN h y@10:00-10:10 -> MARK h red-dot 2
    r3 JOIN b {b_route}     -> MARK b blue-dot 3
    r4 LEAVE h 2            -> LEFT h
    """)
}

// Leaves Asha with a proposal that repaints a, because b has the only other mark.
pub fn propose_around_b() {
  give_out_both_marks("x@10:00-10:10 v@12:00-12:10", "y@10:00-10:10 z@11:00-11:10")
  expect_replies("r5 JOIN n x@10:00-10:10 z@11:00-11:10 -> PROPOSAL n red-dot a:red-dot:blue-dot")
}

// Leaves a's lid due, with red-dot held at x and v.
pub fn make_a_due() {
  propose_around_b()
  expect_replies("r5 CONFIRM -> CONFIRMED n red-dot 4 a:red-dot:blue-dot")
}

// ## Tests

test "the server doesn't start with a palette that would confuse two painted lids" {
  with_server(() => {
    for box in ["a", "b"] { _ = send("asha", "{box} JOIN {box} dadar@10:00-10:30") }
    send_sigterm()

    write_file("palette.txt", "colors red blue\nsymbols dot\nalike red blue")
    refused = run_command(arguments)
    expect refused.exit_code == 2 and refused.stderr.contains("their marks would look alike")

    write_file("palette.txt", "colors red blue\nsymbols dot star")
    start([])
    expect send("asha", "c JOIN c dadar@10:00-10:30") == "c MARK c red-star 3"
  })
}

test "the server doesn't start with a palette that it can't read, or that drops a mark in use" {
  with_server(() => {
    expect send("asha", "1 JOIN a dadar@10:00-10:30") == "1 MARK a red-dot 1"
    send_sigterm()

    (text, reason) = each(
      ("colors red blue\nsymbols dot\nalike red bleu", "line 3 needs two or more"),
      ("colors blue\nsymbols dot", "which isn't in it"),
    )
    write_file("palette.txt", text)
    refused = run_command(arguments)
    expect refused.exit_code == 2 and refused.stderr.contains(reason)
  })
}

test "the server starts on a full disk, and gives its earlier answers" {
  with_server(() => {
    expect send("asha", "1 JOIN a dadar@10:00-10:30") == "1 MARK a red-dot 1"
    send_sigterm()
    set_disk_fault(:full)
    start([])
    expect send("asha", "1 JOIN a dadar@10:00-10:30") == "1 MARK a red-dot 1"
  })
}

test "an idle server stops at once" {
  with_server(() => {
    since = checkpoint()
    send_sigterm()
    expect since.exit_codes() == [0] and checkpoint().at - since.at < 1000
  })
}

test "a shutdown answers a request that's being saved" {
  with_server(() => {
    expect send("asha", "1 JOIN a dadar@10:00-10:30") == "1 MARK a red-dot 1"
    set_disk_fault(:slow(1s))
    since = checkpoint()
    (reply, _) = tasks.all(
      () => send("asha", "2 JOIN b dadar@10:00-10:30"),
      () => {
        wait(100ms)
        send_sigterm()
      },
    )
    expect reply == "2 MARK b blue-dot 2" and since.exit_codes() == [0]
  })
}

// ## Due lids

test "a palette can't drop a held mark, but can give it a new look-alike" {
  with_server(() => {
    expect_replies("""
      r1 JOIN a x@10:00-10:10                 -> MARK a red-dot 1
      r2 JOIN b y@10:00-10:10                 -> MARK b red-dot 2
      r3 MOVE b 2 x@10:00-10:10 z@11:00-11:10 -> PROPOSAL b blue-dot b:red-dot:blue-dot
      r3 CONFIRM                              -> CONFIRMED b blue-dot 3 b:red-dot:blue-dot
      r4 LEAVE a 1                            -> LEFT a
      """)
    send_sigterm()

    write_file("palette.txt", "colors blue pink\nsymbols dot")
    refused = run_command(arguments)
    expect refused.exit_code == 2 and refused.stderr.contains("still due to be repainted")

    restart_with_palette("colors red blue pink\nsymbols dot")
    expect_replies("""
      r5 JOIN c z@11:00-11:10 -> MARK c pink-dot 4
      q CHECK c               -> CLEAR c
      """)

    restart_with_palette("colors red blue pink\nsymbols dot\nalike red pink")
    expect_replies("""
      q CHECK c      -> WAIT c b
      r6 PAINTED b 3 -> DONE b blue-dot
      """)

    restart_with_palette("colors blue pink\nsymbols dot")
    expect_replies("q CHECK c -> CLEAR c")
  })
}

// The last build without PAINTED wrote these, for make_a_due's requests with and without the
// CONFIRM.
const old_confirmed: [u8] = embed "../test/old_data/confirmed.journal"
const old_proposed: [u8] = embed "../test/old_data/proposed.journal"

test "a repaint that an older build confirmed counts as painted" {
  with_server(journal: old_confirmed, () => {
    expect_replies("""
      q DUE *                 -> LIDS * 0
      r5 CONFIRM              -> CONFIRMED n red-dot 4 a:red-dot:blue-dot
      q DUE *                 -> LIDS * 0
      r6 JOIN c v@12:00-12:05 -> MARK c red-dot 6
      """)
  })
}

test "a repaint that an older build proposed is due once it's confirmed" {
  with_server(journal: old_proposed, () => {
    expect_replies("""
      q DUE *    -> LIDS * 0
      r5 CONFIRM -> CONFIRMED n red-dot 4 a:red-dot:blue-dot
      q DUE *    -> LIDS * 1 a:red-dot:blue-dot:5
      """)
  })
}

// ## Boxes that come back

// Leaves both boxes away, a with red-dot and b with blue-dot.
fn send_both_away() {
  expect_replies("""
    r1 JOIN a x@10:00-10:10 -> MARK a red-dot 1
    r2 JOIN b x@10:00-10:10 -> MARK b blue-dot 2
    r3 LEAVE b 2            -> LEFT b
    r4 LEAVE a 1            -> LEFT a
    """)
}

// Sends b away while it's due to be repainted from red-dot to blue-dot.
fn leave_while_due() {
  expect_replies("""
    r1 JOIN a x@10:00-10:10   -> MARK a red-dot 1
    r2 JOIN b y@10:00-10:10   -> MARK b red-dot 2
    r3 MOVE b 2 x@10:00-10:10 -> PROPOSAL b blue-dot b:red-dot:blue-dot
    r3 CONFIRM                -> CONFIRMED b blue-dot 3 b:red-dot:blue-dot
    r4 LEAVE b 3              -> LEFT b
    """)
}

// Makes each of Asha's changes in turn. One of them first meets a fault, and is then sent again.
fn expect_replies_whatever_fails(steps: [(Str, Str)]) {
  failing = each(0..steps.size)
  for index, (request, answer) in steps {
    if index == failing {
      reply = simulate(() => send_aside("asha", request))
      expect reply == "" or reply == "{request.cut(' ').0} RETRY unavailable" or reply == answer
    }

    expect send("asha", request) == answer
  }
}

test "boxes that come back get their own marks, even after a crash" {
  with_server(() => {
    send_both_away()
    if each(false, true) { power_loss() } else { kill() }
    start([])
    expect_replies("""
      q SHOW b                    -> GONE b 2
      r5 REJOIN b 2 x@10:00-10:10 -> MARK b blue-dot 3
      r6 REJOIN a 1 x@10:00-10:10 -> MARK a red-dot 4
      r5 REJOIN b 2 x@10:00-10:10 -> MARK b blue-dot 3
      q DUE *                     -> LIDS * 0
      q CHECK b                   -> CLEAR b
      """)
  })
}

test "a box gets its old mark on a new route, however often it was refused" {
  with_server(() => {
    send_both_away()
    expect_replies("""
      r5 JOIN b y@11:00-11:10     -> ERR has_left
      r6 REJOIN b 1 y@11:00-11:10 -> ERR changed
      r7 REJOIN b 2 y@11:10-11:00 -> ERR long_stop
      r8 REJOIN b 2 y@11:00-11:10 -> MARK b blue-dot 3
      q SHOW b                    -> BOX b blue-dot 3 y@11:00-11:10
      r9 JOIN c y@11:00-11:10     -> MARK c red-dot 4
      """)
  })
}

test "a box gets the mark that it last left with" {
  with_server(() => {
    expect_replies("""
      r1 JOIN a x@10:00-10:10     -> MARK a red-dot 1
      r2 JOIN b y@10:00-10:10     -> MARK b red-dot 2
      r3 LEAVE b 2                -> LEFT b
      r4 REJOIN b 2 y@10:00-10:10 -> MARK b red-dot 3
      r5 MOVE b 3 x@10:00-10:10   -> PROPOSAL b blue-dot b:red-dot:blue-dot
      r5 CONFIRM                  -> CONFIRMED b blue-dot 4 b:red-dot:blue-dot
      r6 PAINTED b 4              -> DONE b blue-dot
      r7 LEAVE b 4                -> LEFT b
      r8 REJOIN b 4 y@10:00-10:10 -> MARK b blue-dot 5
      """)
  })
}

test "a box gets its old mark just if the palette has that when it comes back" {
  with_server(() => {
    send_both_away()
    if each(false, true) { restart_with_palette("colors white\nsymbols dot") }

    (colors, mark) = each(("red green", "red-dot"), ("green red blue", "blue-dot"))
    restart_with_palette("colors {colors}\nsymbols dot")
    expect_replies("r5 REJOIN b 2 x@10:00-10:10 -> MARK b {mark} 3")
  })
}

test "a box doesn't get its old mark where it would meet that or a look-alike" {
  with_server(() => {
    send_both_away()
    first = each("blue", "navy")
    others = if first == "blue" { "navy" } else { "blue" }
    restart_with_palette("colors {first} {others} red\nsymbols dot\nalike blue navy")
    expect_replies("""
      r5 JOIN c x@10:10-10:20     -> MARK c {first}-dot 3
      r6 REJOIN b 2 x@10:00-10:10 -> MARK b red-dot 4
      q SHOW c                    -> BOX c {first}-dot 3 x@10:10-10:20
      r7 LEAVE b 4                -> LEFT b
      r8 REJOIN b 4 y@10:00-10:10 -> MARK b red-dot 5
      """)
  })
}

test "a box doesn't get its old mark where a due lid holds it" {
  with_server(() => {
    make_a_due()
    expect_replies("r6 REJOIN h 2 v@12:00-12:10 -> ERR unpainted a")

    restart_with_palette("colors green red blue\nsymbols dot")
    if each(false, true) {
      expect_replies("r7 REJOIN h 2 v@12:00-12:10 -> MARK h green-dot 6")
    } else {
      expect_replies("""
        r7 PAINTED a 5              -> DONE a blue-dot
        r8 REJOIN h 2 v@12:00-12:10 -> MARK h red-dot 6
        """)
    }
  })
}

test "a box that left while it was due gets its confirmed mark, and is due again" {
  with_server(() => {
    make_a_due()
    expect_replies("""
      r6 LEAVE a 5                -> LEFT a
      r7 REJOIN a 5 w@09:00-09:10 -> MARK a blue-dot 6
      q DUE *                     -> LIDS * 1 a:red-dot:blue-dot:6
      """)
  })
}

test "a proposal gives a returning box its old mark, if that repaints no more of the others" {
  with_server(() => {
    expect_replies("""
      r1 JOIN a x@10:00-10:10                   -> MARK a red-dot 1
      r2 JOIN b x@10:00-10:10                   -> MARK b blue-dot 2
      r3 LEAVE b 2                              -> LEFT b
      r4 JOIN c y@10:00-10:10                   -> MARK c red-dot 3
      r5 JOIN d y@10:00-10:10                   -> MARK d blue-dot 4
      r6 LEAVE c 3                              -> LEFT c
      r7 REJOIN b 2 x@10:00-10:10 y@10:00-10:10 -> PROPOSAL b blue-dot d:blue-dot:red-dot
      r7 CONFIRM                                -> CONFIRMED b blue-dot 5 d:blue-dot:red-dot
      q DUE *                                   -> LIDS * 1 d:blue-dot:red-dot:6
      """)
  })
}

test "of a returning box and a new one that want the same mark at once, only one gets it" {
  with_server(() => {
    send_both_away()
    restart_with_palette("colors blue red\nsymbols dot")
    replies = simulate(only: [], () => {
      tasks.all(
        () => send("asha", "r5 REJOIN b 2 x@10:00-10:10"),
        () => send("babu", "1 JOIN c x@10:00-10:10"),
      )
    })

    expect replies == ("r5 MARK b blue-dot 3", "1 MARK c red-dot 4")
      or replies == ("r5 MARK b red-dot 4", "1 MARK c blue-dot 3")
  })
}

test "whatever fails as a box leaves or comes back, it gets its old mark" {
  with_server(() => {
    for box in ["a", "b"] { _ = send("asha", "{box} JOIN {box} x@10:00-10:10") }

    expect_replies_whatever_fails([
      ("1 LEAVE b 2", "1 LEFT b"),
      ("2 REJOIN b 2 y@11:00-11:10", "2 MARK b blue-dot 3"),
    ])
  })
}

// The last build that forgot a departing box's mark wrote these, for send_both_away's first two
// requests and its first three.
const old_joined: [u8] = embed "../test/old_data/joined.journal"
const old_left: [u8] = embed "../test/old_data/left.journal"

test "a box that left under an older build comes back as a new one would" {
  with_server(journal: old_left, () => {
    if each(false, true) {
      expect_replies("r9 LEAVE a 1 -> LEFT a")
      kill()
      start([])
    }

    expect_replies("""
      q SHOW b                    -> GONE b 2
      r3 LEAVE b 2                -> LEFT b
      r4 REJOIN b 2 y@11:00-11:10 -> MARK b red-dot 3
      """)
  })
}

test "a box that joined under an older build, and left under this one, gets its old mark" {
  with_server(journal: old_joined, () => {
    expect_replies("""
      r3 LEAVE b 2                -> LEFT b
      r4 REJOIN b 2 y@11:00-11:10 -> MARK b blue-dot 3
      """)
  })
}

// ## Lids that come back due

test "a box whose mark was taken while it was away is due until it's painted" {
  with_server(() => {
    expect_replies("""
      r1 JOIN a x@10:00-10:10     -> MARK a red-dot 1
      r2 LEAVE a 1                -> LEFT a
      r3 JOIN b x@10:00-10:10     -> MARK b red-dot 2
      r4 REJOIN a 1 x@10:00-10:10 -> MARK a blue-dot 3
      """)
    if each(false, true) { power_loss() } else { kill() }
    start([])
    expect_replies("""
      q DUE *                     -> LIDS * 1 a:red-dot:blue-dot:3
      q CHECK a                   -> WAIT a a
      q CHECK b                   -> WAIT b a
      r5 MOVE a 3 y@10:00-10:10   -> ERR unpainted a
      r6 PAINTED a 3              -> DONE a blue-dot
      r4 REJOIN a 1 x@10:00-10:10 -> MARK a blue-dot 3
      q DUE *                     -> LIDS * 0
      q CHECK b                   -> CLEAR b
      """)
  })
}

test "a box that left unpainted comes back due, but not once it has been painted" {
  with_server(() => {
    leave_while_due()
    kill()
    start([])
    expect_replies("""
      q DUE *                     -> LIDS * 0
      r5 REJOIN b 3 x@10:00-10:10 -> MARK b blue-dot 4
      q DUE x                     -> LIDS x 1 b:red-dot:blue-dot:4
      q CHECK a                   -> WAIT a b
      q CHECK b                   -> WAIT b b
      r6 PAINTED b 4              -> DONE b blue-dot
      r7 LEAVE b 4                -> LEFT b
      r8 REJOIN b 4 x@10:00-10:10 -> MARK b blue-dot 5
      q DUE *                     -> LIDS * 0
      q CHECK b                   -> CLEAR b
      """)
  })
}

test "a box that's given the mark that it held holds the one that it left with" {
  with_server(() => {
    leave_while_due()
    expect_replies("""
      r5 JOIN c x@10:00-10:10     -> MARK c blue-dot 4
      r6 LEAVE a 1                -> LEFT a
      r7 REJOIN b 3 x@10:00-10:10 -> MARK b red-dot 5
      q DUE *                     -> LIDS * 1 b:blue-dot:red-dot:5
      q CHECK c                   -> WAIT c b
      """)
  })
}

test "a box that's given a third mark holds the one that it held" {
  with_server(() => {
    leave_while_due()
    restart_with_palette("colors red green blue\nsymbols dot")
    expect_replies("""
      r5 JOIN c x@10:00-10:10     -> MARK c green-dot 4
      r6 JOIN d x@10:00-10:10     -> MARK d blue-dot 5
      r7 LEAVE c 4                -> LEFT c
      r8 REJOIN b 3 x@10:00-10:10 -> MARK b green-dot 6
      q DUE *                     -> LIDS * 1 b:red-dot:green-dot:6
      """)
  })
}

test "a returning box holds only a mark that's in the palette" {
  with_server(() => {
    leave_while_due()
    expect_replies("r5 LEAVE a 1 -> LEFT a")
    (colors, mark, due) = each(
      ("green blue", "blue-dot", "0"),
      ("green red", "green-dot", "1 b:red-dot:green-dot:4"),
      ("red green", "red-dot", "0"),
      ("green", "green-dot", "0"),
    )
    restart_with_palette("colors {colors}\nsymbols dot")
    expect_replies("""
      r6 REJOIN b 3 x@10:00-10:10 -> MARK b {mark} 4
      q DUE *                     -> LIDS * {due}
      """)
  })
}

test "a box that a proposal brings back with another mark is due from the confirmation" {
  with_server(() => {
    expect_replies("""
      r1 JOIN a x@10:00-10:10                   -> MARK a red-dot 1
      r2 JOIN b x@10:00-10:10                   -> MARK b blue-dot 2
      r3 LEAVE b 2                              -> LEFT b
      r4 JOIN e v@10:00-10:10                   -> MARK e red-dot 3
      r5 JOIN d y@10:00-10:10 v@10:00-10:10     -> MARK d blue-dot 4
      r6 REJOIN b 2 x@10:00-10:10 y@10:00-10:10 -> PROPOSAL b red-dot a:red-dot:blue-dot
      q DUE *                                   -> LIDS * 0
      r6 CONFIRM                                -> CONFIRMED b red-dot 5 a:red-dot:blue-dot
      q DUE *                                   -> LIDS * 2 a:red-dot:blue-dot:6 b:blue-dot:red-dot:5
      q CHECK d                                 -> WAIT d b
      """)
  })
}

test "whatever fails as an unpainted box leaves or comes back, it's due once it's back" {
  with_server(() => {
    make_a_due()
    expect_replies_whatever_fails([
      ("1 LEAVE a 5", "1 LEFT a"),
      ("2 REJOIN a 5 w@09:00-09:10", "2 MARK a blue-dot 6"),
    ])

    expect_replies("q DUE * -> LIDS * 1 a:red-dot:blue-dot:6")
  })
}

// The last build that forgot a departing box's held mark wrote these. The first is for
// leave_while_due's requests. In the second, b has the open proposal r6, as in the test of one that
// brings a box back, and f has come back with blue-dot after leaving with red-dot.
const old_left_due: [u8] = embed "../test/old_data/left_due.journal"
const old_returning: [u8] = embed "../test/old_data/returning.journal"

test "a box that left due under an older build is due only if it gets another mark" {
  with_server(journal: old_left_due, () => {
    if each(false, true) {
      expect_replies("""
        r5 REJOIN b 3 x@10:00-10:10 -> MARK b blue-dot 4
        q DUE *                     -> LIDS * 0
        """)
    } else {
      expect_replies("""
        r5 JOIN c x@10:00-10:10     -> MARK c blue-dot 4
        r6 LEAVE a 1                -> LEFT a
        r7 REJOIN b 3 x@10:00-10:10 -> MARK b red-dot 5
        q DUE *                     -> LIDS * 1 b:blue-dot:red-dot:5
        """)
    }
  })
}

test "a box that an older build brought back isn't due, but one that it only proposed to is" {
  with_server(journal: old_returning, () => {
    expect_replies("""
      r10 REJOIN f 5 w@10:00-10:10 -> MARK f blue-dot 7
      q DUE *                      -> LIDS * 0
      r6 CONFIRM                   -> CONFIRMED b red-dot 8 a:red-dot:blue-dot
      q DUE *                      -> LIDS * 2 a:red-dot:blue-dot:9 b:blue-dot:red-dot:8
      """)
  })
}

// ## Edge cases

test "the mark that a returning lid holds is blocked along its new route" {
  with_server(() => {
    expect_replies("""
      r1 JOIN a x@10:00-10:10                   -> MARK a red-dot 1
      r2 LEAVE a 1                              -> LEFT a
      r3 JOIN b x@10:00-10:10                   -> MARK b red-dot 2
      r4 REJOIN a 1 x@10:00-10:10 y@11:00-11:10 -> MARK a blue-dot 3
      r5 JOIN c y@11:00-11:10                   -> ERR unpainted a
      r6 PAINTED a 3                            -> DONE a blue-dot
      r7 JOIN c y@11:00-11:10                   -> MARK c red-dot 4
      """)
  })
}

// README.md gives this limit. Nobody has painted b, so its lid is still red, like d's.
test "a box that comes back twice without being reported painted holds only one mark" {
  with_server(() => {
    restart_with_palette("colors red blue green\nsymbols dot")
    expect_replies("""
      r1 JOIN b x@10:00-10:10      -> MARK b red-dot 1
      r2 LEAVE b 1                 -> LEFT b
      r3 JOIN a x@10:00-10:10      -> MARK a red-dot 2
      r4 REJOIN b 1 x@10:00-10:10  -> MARK b blue-dot 3
      r5 LEAVE b 3                 -> LEFT b
      r6 JOIN c x@10:00-10:10      -> MARK c blue-dot 4
      r7 LEAVE a 2                 -> LEFT a
      r8 REJOIN b 3 x@10:00-10:10  -> MARK b red-dot 5
      r9 LEAVE b 5                 -> LEFT b
      r10 JOIN d x@10:00-10:10     -> MARK d red-dot 6
      r11 REJOIN b 5 x@10:00-10:10 -> MARK b green-dot 7
      q DUE *                      -> LIDS * 1 b:blue-dot:green-dot:7
      q CHECK b                    -> WAIT b b
      q CHECK d                    -> CLEAR d
      """)
  })
}

test "a second server can't start on the same data, and the first goes on" {
  with_server(() => {
    give_out_both_marks()
    expect run_command(arguments.replace(":8090", ":8091")).exit_code == 3
    expect_replies("q SHOW a -> BOX a red-dot 1 x@10:00-10:10")
  })
}
