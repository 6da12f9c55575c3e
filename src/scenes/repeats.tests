// Requests that come twice, come late, or come together.
import tasks
import server/scenarios { power_loss, start }
import ../main { carriers, expect_replies, send, send_until_answered, token_of, with_server }

with scenarios

// ## Repeats

test "a repeated request gets its first answer, even after a power failure" {
  with_server(() => {
    expect_replies("""
      1 JOIN a dadar@10:00-10:30 -> MARK a red-dot 1
      1 JOIN a dadar@10:00-10:30 -> MARK a red-dot 1
      """)

    power_loss()
    start([])
    expect_replies("""
      1 JOIN a dadar@10:00-10:30 -> MARK a red-dot 1
      2 JOIN a dadar@10:00-10:30 -> ERR exists
      """)
  })
}

test "a late copy of a request that was refused is refused again" {
  with_server(() => {
    expect_replies("""
      1 LEAVE a 1                -> ERR unknown_box
      2 JOIN a dadar@10:00-10:30 -> MARK a red-dot 1
      1 LEAVE a 1                -> ERR unknown_box
      3 LEAVE a 1                -> LEFT a
      2 JOIN a dadar@10:00-10:30 -> MARK a red-dot 1
      4 SHOW a                   -> GONE a 1
      """)
  })
}

test "an id stands for one request of one carrier" {
  with_server(() => {
    expect_replies("""
      1 JOIN a dadar@10:00-10:30       -> MARK a red-dot 1
      1 JOIN b dadar@10:00-10:30       -> ERR id_reused
      babu: 1 JOIN b dadar@10:00-10:30 -> MARK b blue-dot 2
      """)
  })
}

test "copies of a request that arrive at once get the same mark" {
  with_server(() => {
    datagram = "{token_of("asha")} 1 JOIN a dadar@10:00-10:30"
    replies = simulate(only: [], () => {
      tasks.map_index(3, i => send_until_answered("copy-{i}", datagram))
    })

    expect replies.all(reply => reply == "1 MARK a red-dot 1")
  })
}

// ## Requests that are held up

test "a move that was held up doesn't undo a newer one" {
  with_server(() => {
    expect_replies("""
      1 JOIN a dadar@10:00-10:30        -> MARK a red-dot 1
      babu: 1 MOVE a 1 fort@11:00-11:30 -> MARK a red-dot 2
      2 MOVE a 1 kurla@09:00-09:30      -> ERR changed
      3 SHOW a                          -> BOX a red-dot 2 fort@11:00-11:30
      """)
  })
}

test "a join that was held up doesn't bring back a box that has left" {
  with_server(() => {
    expect_replies("""
      babu: 1 JOIN a dadar@10:00-10:30 -> MARK a red-dot 1
      babu: 2 LEAVE a 1                -> LEFT a
      """)

    power_loss()
    start([])
    expect_replies("""
      1 JOIN a dadar@10:00-10:30 -> ERR has_left
      s SHOW a                   -> GONE a 1
      """)
  })
}

test "a box that has left can rejoin, but not by a request that was held up" {
  with_server(() => {
    expect_replies("""
      babu: 1 JOIN a dadar@10:00-10:30    -> MARK a red-dot 1
      babu: 2 LEAVE a 1                   -> LEFT a
      babu: 3 REJOIN a 1 fort@11:00-11:30 -> MARK a red-dot 2
      babu: s SHOW a                      -> BOX a red-dot 2 fort@11:00-11:30
      babu: 4 LEAVE a 2                   -> LEFT a
      """)

    expect_replies("""
      1 REJOIN a 1 fort@11:00-11:30 -> ERR changed
      s SHOW a                      -> GONE a 2
      """)
  })
}

// ## Races

test "boxes that join at once get different marks" {
  with_server(() => {
    replies = simulate(only: [], () => {
      tasks.map(carriers, phone => send(phone, "1 JOIN {phone} dadar@10:00-10:30"))
    })

    marks = replies.filter_map(reply => reply.words().get(3))
    expect marks.sorted() == ["blue-dot", "red-dot"] and replies.has("1 ERR no_mark")
  })
}

test "of a move and a departure that name the same version at once, only one is made" {
  with_server(() => {
    expect_replies("1 JOIN a dadar@10:00-10:30 -> MARK a red-dot 1")
    (moved, left) = simulate(only: [], () => {
      tasks.all(
        () => send("asha", "2 MOVE a 1 fort@11:00-11:30"),
        () => send("babu", "1 LEAVE a 1"),
      )
    })

    outcome = (moved, left, send("chand", "s SHOW a"))
    expect outcome == ("2 MARK a red-dot 2", "1 ERR changed", "s BOX a red-dot 2 fort@11:00-11:30")
      or outcome == ("2 ERR unknown_box", "1 LEFT a", "s GONE a 1")
  })
}
