// Who gets a reply, and which requests are refused for how they're written.
import server/scenarios { start, write_file }
import ../main { expect_replies, give_out_both_marks, send, send_bytes, token_of, with_server }

with scenarios

// ## Tokens

test "a stranger gets no reply, and changes nothing" {
  with_server(() => {
    expect send("stranger", "1 JOIN a dadar@10:00-10:30") == ""
    expect send_bytes("stranger", "1 JOIN a dadar@10:00-10:30") == ""
    expect send_bytes("stranger", [0xff, 0, 1]) == ""
    expect_replies("1 SHOW a -> ERR unknown_box")
  })
}

test "a carrier who's given a new token keeps their answers, and the old token gets no reply" {
  with_server(() => {
    give_out_both_marks()
    new_token = "fedcba9876543210"
    write_file("carriers", "asha 0 {new_token}\n")
    start([])

    expect send("asha", "q SHOW h") == ""
    expect send_bytes("asha", "{new_token} r2 JOIN h y@10:00-10:10") == "r2 MARK h red-dot 2"
    expect send_bytes("asha", "{new_token} q SHOW h") == "q GONE h 2"
  })
}

// ## What a request says

test "a datagram that's too long is dropped, and isn't read as a shorter route" {
  with_server(() => {
    start = "{token_of("asha")} 1 JOIN a dadar@10:00-10:30"
    end = "fort@11:00-11:30"
    expect send_bytes("asha", start.pad_end(each(4_097 - end.size, 4_096)) + end) == ""
    expect send_bytes("asha", start.pad_end(4_096 - end.size) + end) == "1 MARK a red-dot 1"
    expect_replies("s SHOW a -> BOX a red-dot 1 dadar@10:00-10:30 fort@11:00-11:30")
  })
}

test "a carrier is told when a request is malformed" {
  with_server(() => {
    for request in [
      "",
      "PAINT a",
      "JOIN a",
      "JOIN a dadar@10:00",
      "SHOW a b",
      "SHOW a:b",
      "MOVE a dadar@10:00-10:30",
      "LEAVE a -1",
      "LEAVE a {"9".repeat(30)}",
      "REJOIN a dadar@10:00-10:30",
      "REJOIN a 1",
      "DUE",
      "DUE x*",
      "DUE x *",
      "DUE x a b",
      "PAINTED a",
      "PAINTED a 1 red-dot",
      "CHECK *",
    ] {
      expect_replies("1 {request} -> ERR malformed")
    }
  })
}

test "a malformed request uses up no id, and a stay of 12 hours is accepted either way round" {
  with_server(() => {
    expect_replies("""
      r1 JOIN a x@20:00       -> ERR malformed
      r1 JOIN a x@20:00-08:00 -> MARK a red-dot 1
      r2 JOIN b x@08:00-20:00 -> MARK b blue-dot 2
      """)
  })
}

test "a stop of over 12 hours is refused, since its times may have been swapped" {
  with_server(() => {
    expect_replies("""
      r1 JOIN a x@10:30-10:00               -> ERR long_stop
      r1 JOIN a x@10:00-10:30               -> ERR id_reused
      r2 JOIN a x@10:00-10:30               -> MARK a red-dot 1
      r3 JOIN b x@10:15-10:20               -> MARK b blue-dot 2
      r4 JOIN c y@20:00-08:00               -> MARK c red-dot 3
      r5 JOIN d w@09:00-09:10 y@20:00-08:01 -> ERR long_stop
      r6 MOVE a 99 x@06:00-18:01            -> ERR long_stop
      r7 JOIN d y@18:00-23:59 y@00:00-09:00 -> MARK d blue-dot 4
      """)
  })
}

test "a box that hasn't joined is unknown" {
  with_server(() => expect_replies("1 SHOW a -> ERR unknown_box"))
}
