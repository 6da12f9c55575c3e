// What the tests in scenes/ share. They run the real main on a simulated network, disk and clock.
import server/scenarios { start, udp_connect_to, wait, write_bytes, write_file }

pub const arguments =
  "--listen 127.0.0.1:8090 --data data --palette palette.txt --carriers carriers"

pub const carriers: List<Text> = ["asha", "babu", "chand"]

// ## Running the server

pub fn token_of(carrier: Str) -> Text { "{carrier}-0123456789abcdef" }

// `crowd` names more carriers, and `journal` is saved data for the server to start on.
pub fn with_server(crowd: [Text] = [], journal: [u8]? = none, scenario: fn()) {
  tokens = (carriers + crowd).map(carrier => "{carrier} 0 {token_of(carrier)}\n").join("")
  var files: List<(Str, [u8])> = [
    ("palette.txt", "colors red blue\nsymbols dot"),
    ("carriers", tokens),
  ]
  if journal is some(saved) {
    files.extend([("data/state.0", ""), ("data/state.1", saved)])
  }

  scenarios.run(main, settings: arguments.words().list(), files: files, scenario)
}

pub fn restart_with_palette(text: Str) {
  write_file("palette.txt", text)
  start([])
}

// ## Sending requests

// Returns the reply, which is empty if there wasn't one.
pub fn send_bytes(phone: Str, datagram: [u8]) -> Text {
  udp_connect_to(phone, 8090)
  write_bytes(phone, datagram, 10s).bytes().utf8_lossy().trim_end()
}

pub fn send(carrier: Str, request: Str) -> Text {
  send_bytes(carrier, "{token_of(carrier)} {request}")
}

// Sends from another socket, so that a late or second copy of the reply isn't read as the reply to
// the carrier's next request.
pub fn send_aside(carrier: Str, request: Str) -> Text {
  send_bytes("aside", "{token_of(carrier)} {request}")
}

// Sends a datagram again a second after each RETRY, as a phone does.
pub fn send_until_answered(phone: Str, datagram: Str) -> Text {
  loop {
    reply = send_bytes(phone, datagram)
    if reply.words().get(1) != "RETRY" { return reply }
    wait(1s)
  }
}

// Each line is a request, " -> ", and the reply without its id. Asha sends it, unless the line
// begins with another carrier, as in "babu: ".
pub fn expect_replies(lines: Str) {
  for line in lines.lines() {
    (sent, some(reply)) = line.cut_text(" -> ") else panic("not a request and a reply")
    (carrier, request) = match sent.cut_text(": ") {
      (named, some(rest)) => (named, rest)
      (_, none) => ("asha", sent)
    }

    expect send(carrier, request.trim()) == "{request.cut(' ').0} {reply}"
  }
}

// ## Setups

// Gives a red-dot and b blue-dot, so that no mark is free for a box that meets both.
pub fn give_out_both_marks(a_route: Str = "x@10:00-10:10", b_route: Str = "y@10:00-10:10") {
  expect_replies("""
    r1 JOIN a {a_route}     -> MARK a red-dot 1
    r2 JOIN h y@10:00-10:10 -> MARK h red-dot 2
    r3 JOIN b {b_route}     -> MARK b blue-dot 3
    r4 LEAVE h 2            -> LEFT h
    """)
}

// Leaves Asha with a proposal that repaints a, because b has the only other mark.
pub fn propose_around_b() {
  give_out_both_marks("x@10:00-10:10 v@12:00-12:10", "y@10:00-10:10 z@11:00-11:10")
  expect_replies("r5 JOIN n x@10:00-10:10 z@11:00-11:10 -> PROPOSAL n red-dot a:red-dot:blue-dot")
}

// Leaves a's lid due, with red-dot held at x and v.
pub fn make_a_due() {
  propose_around_b()
  expect_replies("r5 CONFIRM -> CONFIRMED n red-dot 4 a:red-dot:blue-dot")
}
