// These tests run the real main on a simulated network, disk and clock.
import tasks
import server/scenarios {
  checkpoint, kill, power_loss, run_command, write_file, send_sigterm, set_disk_fault, start,
  udp_connect_to, wait, write_bytes,
}

with scenarios

const arguments = "--listen 127.0.0.1:8090 --data data --palette palette.txt --carriers carriers"
pub const carriers: List<Text> = ["asha", "babu", "chand"]

// ## Running the server

pub fn token_of(carrier: Str) -> Text { "{carrier}-0123456789abcdef" }

// `crowd` names more carriers, and `journal` is saved data for the server to start on.
pub fn with_server(crowd: [Text] = [], journal: [u8]? = none, scenario: fn()) {
  tokens = (carriers + crowd).map(carrier => "{carrier} 0 {token_of(carrier)}\n").join("")
  var files: List<(Str, [u8])> = [
    ("palette.txt", "colors red blue\nsymbols dot"),
    ("carriers", tokens),
  ]
  if journal is some(saved) {
    files.extend([("data/state.0", ""), ("data/state.1", saved)])
  }

  scenarios.run(main, settings: arguments.words().list(), files: files, scenario)
}

pub fn restart_with_palette(text: Str) {
  write_file("palette.txt", text)
  start([])
}

// ## Sending requests

// Returns the reply, which is empty if there wasn't one.
pub fn send_bytes(phone: Str, datagram: [u8]) -> Text {
  udp_connect_to(phone, 8090)
  write_bytes(phone, datagram, 10s).bytes().utf8_lossy().trim_end()
}

pub fn send(carrier: Str, request: Str) -> Text {
  send_bytes(carrier, "{token_of(carrier)} {request}")
}

// Sends from another socket, so that a late or second copy of the reply isn't read as the reply to
// the carrier's next request.
pub fn send_aside(carrier: Str, request: Str) -> Text {
  send_bytes("aside", "{token_of(carrier)} {request}")
}

// Sends a datagram again a second after each RETRY, as a phone does.
pub fn send_until_answered(phone: Str, datagram: Str) -> Text {
  loop {
    reply = send_bytes(phone, datagram)
    if reply.words().get(1) != "RETRY" { return reply }
    wait(1s)
  }
}

// Each line is a request, " -> ", and the reply without its id. Asha sends it, unless the line
// begins with another carrier, as in "babu: ".
pub fn expect_replies(lines: Str) {
  for line in lines.lines() {
    (sent, some(reply)) = line.cut_text(" -> ") else panic("not a request and a reply")
    (carrier, request) = match sent.cut_text(": ") {
      (named, some(rest)) => (named, rest)
      (_, none) => ("asha", sent)
    }

    expect send(carrier, request.trim()) == "{request.cut(' ').0} {reply}"
  }
}

// ## Setups

// Gives a red-dot and b blue-dot, so that no mark is free for a box that meets both.
pub fn give_out_both_marks(a_route: Str = "x@10:00-10:10", b_route: Str = "y@10:00-10:10") {
  expect_replies("""
    r1 JOIN a {a_route}     -> MARK a red-dot 1
    r2 JOIN h y@10:00-10:10 -> MARK h red-dot 2
    r3 JOIN b {b_route}     -> MARK b blue-dot 3
    r4 LEAVE h 2            -> LEFT h
    """)
}

// Leaves Asha with a proposal that repaints a, because b has the only other mark.
pub fn propose_around_b() {
  give_out_both_marks("x@10:00-10:10 v@12:00-12:10", "y@10:00-10:10 z@11:00-11:10")
  expect_replies("r5 JOIN n x@10:00-10:10 z@11:00-11:10 -> PROPOSAL n red-dot a:red-dot:blue-dot")
}

// Leaves a's lid due, with red-dot held at x and v.
pub fn make_a_due() {
  propose_around_b()
  expect_replies("r5 CONFIRM -> CONFIRMED n red-dot 4 a:red-dot:blue-dot")
}

// ## Tests

test "the server doesn't start with a palette that would confuse two painted lids" {
  with_server(() => {
    for box in ["a", "b"] { _ = send("asha", "{box} JOIN {box} dadar@10:00-10:30") }
    send_sigterm()

    write_file("palette.txt", "colors red blue\nsymbols dot\nalike red blue")
    refused = run_command(arguments)
    expect refused.exit_code == 2 and refused.stderr.contains("their marks would look alike")

    write_file("palette.txt", "colors red blue\nsymbols dot star")
    start([])
    expect send("asha", "c JOIN c dadar@10:00-10:30") == "c MARK c red-star 3"
  })
}

test "the server doesn't start with a palette that it can't read, or that drops a mark in use" {
  with_server(() => {
    expect send("asha", "1 JOIN a dadar@10:00-10:30") == "1 MARK a red-dot 1"
    send_sigterm()

    (text, reason) = each(
      ("colors red blue\nsymbols dot\nalike red bleu", "line 3 needs two or more"),
      ("colors blue\nsymbols dot", "which isn't in it"),
    )
    write_file("palette.txt", text)
    refused = run_command(arguments)
    expect refused.exit_code == 2 and refused.stderr.contains(reason)
  })
}

test "the server starts on a full disk, and gives its earlier answers" {
  with_server(() => {
    expect send("asha", "1 JOIN a dadar@10:00-10:30") == "1 MARK a red-dot 1"
    send_sigterm()
    set_disk_fault(:full)
    start([])
    expect send("asha", "1 JOIN a dadar@10:00-10:30") == "1 MARK a red-dot 1"
  })
}

test "an idle server stops at once" {
  with_server(() => {
    since = checkpoint()
    send_sigterm()
    expect since.exit_codes() == [0] and checkpoint().at - since.at < 1000
  })
}

test "a shutdown answers a request that's being saved" {
  with_server(() => {
    expect send("asha", "1 JOIN a dadar@10:00-10:30") == "1 MARK a red-dot 1"
    set_disk_fault(:slow(1s))
    since = checkpoint()
    (reply, _) = tasks.all(
      () => send("asha", "2 JOIN b dadar@10:00-10:30"),
      () => {
        wait(100ms)
        send_sigterm()
      },
    )
    expect reply == "2 MARK b blue-dot 2" and since.exit_codes() == [0]
  })
}

// ## Due lids

test "a palette can't drop a held mark, but can give it a new look-alike" {
  with_server(() => {
    expect_replies("""
      r1 JOIN a x@10:00-10:10                 -> MARK a red-dot 1
      r2 JOIN b y@10:00-10:10                 -> MARK b red-dot 2
      r3 MOVE b 2 x@10:00-10:10 z@11:00-11:10 -> PROPOSAL b blue-dot b:red-dot:blue-dot
      r3 CONFIRM                              -> CONFIRMED b blue-dot 3 b:red-dot:blue-dot
      r4 LEAVE a 1                            -> LEFT a
      """)
    send_sigterm()

    write_file("palette.txt", "colors blue pink\nsymbols dot")
    refused = run_command(arguments)
    expect refused.exit_code == 2 and refused.stderr.contains("still due to be repainted")

    restart_with_palette("colors red blue pink\nsymbols dot")
    expect_replies("""
      r5 JOIN c z@11:00-11:10 -> MARK c pink-dot 4
      q CHECK c               -> CLEAR c
      """)

    restart_with_palette("colors red blue pink\nsymbols dot\nalike red pink")
    expect_replies("""
      q CHECK c      -> WAIT c b
      r6 PAINTED b 3 -> DONE b blue-dot
      """)

    restart_with_palette("colors blue pink\nsymbols dot")
    expect_replies("q CHECK c -> CLEAR c")
  })
}

// The last build without PAINTED wrote these, for make_a_due's requests with and without the
// CONFIRM.
const old_confirmed: [u8] = embed "../test/old_data/confirmed.journal"
const old_proposed: [u8] = embed "../test/old_data/proposed.journal"

test "a repaint that an older build confirmed counts as painted" {
  with_server(journal: old_confirmed, () => {
    expect_replies("""
      q DUE *                 -> LIDS * 0
      r5 CONFIRM              -> CONFIRMED n red-dot 4 a:red-dot:blue-dot
      q DUE *                 -> LIDS * 0
      r6 JOIN c v@12:00-12:05 -> MARK c red-dot 6
      """)
  })
}

test "a repaint that an older build proposed is due once it's confirmed" {
  with_server(journal: old_proposed, () => {
    expect_replies("""
      q DUE *    -> LIDS * 0
      r5 CONFIRM -> CONFIRMED n red-dot 4 a:red-dot:blue-dot
      q DUE *    -> LIDS * 1 a:red-dot:blue-dot:5
      """)
  })
}

// ## Boxes that come back

// The last build that forgot a departing box's mark wrote these, for send_both_away's first two
// requests and its first three.
const old_joined: [u8] = embed "../test/old_data/joined.journal"
const old_left: [u8] = embed "../test/old_data/left.journal"

test "a box that left under an older build comes back as a new one would" {
  with_server(journal: old_left, () => {
    if each(false, true) {
      expect_replies("r9 LEAVE a 1 -> LEFT a")
      kill()
      start([])
    }

    expect_replies("""
      q SHOW b                    -> GONE b 2
      r3 LEAVE b 2                -> LEFT b
      r4 REJOIN b 2 y@11:00-11:10 -> MARK b red-dot 3
      """)
  })
}

test "a box that joined under an older build, and left under this one, gets its old mark" {
  with_server(journal: old_joined, () => {
    expect_replies("""
      r3 LEAVE b 2                -> LEFT b
      r4 REJOIN b 2 y@11:00-11:10 -> MARK b blue-dot 3
      """)
  })
}

// ## Lids that come back due

// The last build that forgot a departing box's held mark wrote these. The first is for
// leave_while_due's requests. In the second, b has the open proposal r6, as in the test of one that
// brings a box back, and f has come back with blue-dot after leaving with red-dot.
const old_left_due: [u8] = embed "../test/old_data/left_due.journal"
const old_returning: [u8] = embed "../test/old_data/returning.journal"

test "a box that left due under an older build is due only if it gets another mark" {
  with_server(journal: old_left_due, () => {
    if each(false, true) {
      expect_replies("""
        r5 REJOIN b 3 x@10:00-10:10 -> MARK b blue-dot 4
        q DUE *                     -> LIDS * 0
        """)
    } else {
      expect_replies("""
        r5 JOIN c x@10:00-10:10     -> MARK c blue-dot 4
        r6 LEAVE a 1                -> LEFT a
        r7 REJOIN b 3 x@10:00-10:10 -> MARK b red-dot 5
        q DUE *                     -> LIDS * 1 b:blue-dot:red-dot:5
        """)
    }
  })
}

test "a box that an older build brought back isn't due, but one that it only proposed to is" {
  with_server(journal: old_returning, () => {
    expect_replies("""
      r10 REJOIN f 5 w@10:00-10:10 -> MARK f blue-dot 7
      q DUE *                      -> LIDS * 0
      r6 CONFIRM                   -> CONFIRMED b red-dot 8 a:red-dot:blue-dot
      q DUE *                      -> LIDS * 2 a:red-dot:blue-dot:9 b:blue-dot:red-dot:8
      """)
  })
}

// ## Edge cases

test "a second server can't start on the same data, and the first goes on" {
  with_server(() => {
    give_out_both_marks()
    expect run_command(arguments.replace(":8090", ":8091")).exit_code == 3
    expect_replies("q SHOW a -> BOX a red-dot 1 x@10:00-10:10")
  })
}
