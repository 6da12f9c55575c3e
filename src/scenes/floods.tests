// Carriers who send too much, or all at once, hold up nobody else.
import tasks
import server/scenarios { checkpoint, set_disk_fault, udp_connect_to, wait, write_bytes }
import ../main { expect_replies, send, send_bytes, send_until_answered, token_of, with_server }

with scenarios

table FloodKind | request: Str {
  join          | "JOIN new dadar@10:00-10:30"
  move          | "MOVE a 1 fort@11:00-11:30"
  leave         | "LEAVE a 1"
  rejoin        | "REJOIN a 1 fort@11:00-11:30"
  painted       | "PAINTED a 1"
  confirm       | "CONFIRM"
  show          | "SHOW a"
  due           | "DUE *"
  check         | "CHECK a"
  malformed     | "PAINT a"
}

// ## One carrier

test "a carrier who sends too fast is slowed, and the others aren't" {
  with_server(() => {
    replies = List.filled_by(200, _ => send("asha", "1 SHOW a"))
    expect replies[..120].all(reply => reply == "1 ERR unknown_box")
    expect replies.has("1 RETRY too_fast")
    expect_replies("babu: 1 SHOW a -> ERR unknown_box")

    wait(1s)
    expect_replies("1 SHOW a -> ERR unknown_box")
  })
}

// Work takes no time here, so a slow disk stands in for whatever makes a change slow.
test "whatever one carrier sends at once, another waits for at most one of their changes" (
  kinds: (FloodKind, FloodKind),
  count: u8,
  are_copies: Bool,
) {
  set_time_limit(120s)
  with_server(() => {
    expect_replies("""
      chand: 1 JOIN a dadar@10:00-10:30 -> MARK a red-dot 1
      chand: 2 JOIN b kurla@10:00-10:30 -> MARK b red-dot 2
      """)
    set_disk_fault(:slow(2s))
    _ = tasks.all(
      () => tasks.map_index(count, i => {
        kind = if i % 2 == 0 { kinds.0 } else { kinds.1 }
        send_bytes(
          "flood-{i}",
          "{token_of("asha")} {if are_copies { 0 } else { i }} {kind.request}",
        )
      }),
      () => {
        wait(100ms)
        began = checkpoint().at
        expect_replies("babu: s SHOW b -> BOX b red-dot 2 kurla@10:00-10:30")
        expect checkpoint().at - began < 1_000
        expect_replies("babu: 1 LEAVE b 2 -> LEFT b")
        expect checkpoint().at - began < 5_000
      },
    )
  })
}

test "a request that gets RETRY busy changes nothing, and uses up no id and no allowance" {
  with_server(() => {
    set_disk_fault(:slow(2s))
    (first, others) = tasks.all(
      () => send("asha", "1 JOIN a dadar@10:00-10:30"),
      () => {
        wait(100ms)
        datagram = "{token_of("asha")} 2 JOIN b dadar@10:00-10:30"
        tasks.map_index(200, i => send_bytes("other-{i}", datagram))
      },
    )
    expect first == "1 MARK a red-dot 1" and others.all(reply => reply == "2 RETRY busy")

    set_disk_fault(:ok)
    expect_replies("2 JOIN c dadar@10:00-10:30 -> MARK c blue-dot 2")
    for _ in 0..100 { expect_replies("s SHOW b -> ERR unknown_box") }
  })
}

test "a carrier who sends 20 JOINs at once, and retries, has each made once" {
  with_server(() => {
    replies = tasks.map_index(20, i => {
      send_until_answered("phone-{i}", "{token_of("asha")} r{i} JOIN b{i} p{i}@10:00-10:10")
    })

    versions = List.filled_by(20, i => replies[i].strip_prefix("r{i} MARK b{i} red-dot ")?.to_int())
    expect every version in 1..=20 { versions.has(version) }
  })
}

test "a carrier whose request has timed out is busy only until it has been saved" {
  with_server(() => {
    set_disk_fault(:slow(15s))
    expect send("asha", "1 JOIN a dadar@10:00-10:30") == ""

    wait(1s)
    expect_replies("1 JOIN a dadar@10:00-10:30 -> RETRY busy")

    set_disk_fault(:ok)
    wait(20s)
    late_reply = send_bytes("asha", "")
    expect late_reply == "1 MARK a red-dot 1"
    expect_replies("1 JOIN a dadar@10:00-10:30 -> MARK a red-dot 1")
  })
}

// ## Many carriers

// Has this many carriers each send one request at once, while a disk that takes `delay` stands in
// for whatever makes changes slow.
fn rush(count: Size, kinds: (FloodKind, FloodKind), delay: Duration) {
  crowd = List.filled_by(count, i => "carrier{i}")
  with_server(crowd, () => {
    expect_replies("""
      chand: 1 JOIN a dadar@10:00-10:30 -> MARK a red-dot 1
      chand: 2 JOIN b kurla@10:00-10:30 -> MARK b red-dot 2
      """)
    set_disk_fault(:slow(delay))
    _ = tasks.all(
      () => tasks.map_index(count, i => {
        kind = if i % 2 == 0 { kinds.0 } else { kinds.1 }
        udp_connect_to(crowd[i], 8090)
        reply = write_bytes(crowd[i], "{token_of(crowd[i])} r {kind.request}", 60s)
        expect reply.bytes().starts_with("r ")
      }),
      () => for (request, reply) in [
        ("CHECK b", "CLEAR b"),
        ("SHOW b", "BOX b red-dot 2 kurla@10:00-10:30"),
        ("DUE *", "LIDS * 0"),
      ] {
        wait(100ms)
        began = checkpoint().at
        expect_replies("babu: q {request} -> {reply}")
        expect checkpoint().at - began < 1_000
      },
    )
  })
}

test "however many carriers send at once, each gets a reply, and questions don't wait" (
  count: u8,
  kinds: (FloodKind, FloodKind),
  outlasts_timeout: Bool,
) {
  set_time_limit(120s)
  rush(count, kinds, if outlasts_timeout { 15s } else { 2s })
}

test "a rush of changes holds up no question, and one that runs out of time gets a reply" {
  set_time_limit(120s)
  rush(each(1, 300), (:join, :confirm), each(2s, 15s))
}
