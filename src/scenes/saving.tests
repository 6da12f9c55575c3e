// What the server has said survives a crash, a power cut or a failing disk.
import tasks
import server/scenarios { power_loss, set_disk_fault, start, wait }
import ../main { expect_replies, send, send_aside, send_bytes, token_of, with_server }

with scenarios

test "marks that were given survive a power failure" {
  with_server(() => {
    expect_replies("1 JOIN A Dadar@10:00-10:30 -> MARK a red-dot 1")

    power_loss()
    start([])
    expect_replies("""
      2 SHOW a                   -> BOX a red-dot 1 dadar@10:00-10:30
      3 JOIN b dadar@10:20-10:40 -> MARK b blue-dot 2
      """)
  })
}

test "a mark that can't be saved isn't given, and earlier answers still are" {
  with_server(() => {
    expect_replies("1 JOIN a dadar@10:00-10:30 -> MARK a red-dot 1")
    set_disk_fault(:full)
    expect_replies("""
      2 JOIN b dadar@10:00-10:30 -> RETRY unavailable
      3 SHOW b                   -> ERR unknown_box
      1 JOIN a dadar@10:00-10:30 -> MARK a red-dot 1
      """)

    set_disk_fault(:ok)
    expect_replies("2 JOIN b dadar@10:00-10:30 -> MARK b blue-dot 2")
  })
}

// This runs many times, with a crash, a power loss or a bad disk at each write and sync in turn.
test "whatever fails, a mark that was given is kept, and a retry gets it" {
  with_server(() => {
    reply = simulate(() => send_aside("asha", "1 JOIN a dadar@10:00-10:30"))

    was_saved = send("babu", "1 SHOW a") != "1 ERR unknown_box"
    expect reply is "" | "1 RETRY unavailable" or (reply == "1 MARK a red-dot 1" and was_saved)
    expect_replies("""
      1 JOIN a dadar@10:00-10:30       -> MARK a red-dot 1
      babu: 2 JOIN b dadar@10:00-10:30 -> MARK b blue-dot 2
      """)
  })
}

test "whatever fails, a move or a departure is saved together with its answer" {
  with_server(() => {
    before = "s BOX a red-dot 1 dadar@10:00-10:30"
    (request, answer, after) = each(
      ("2 MOVE a 1 fort@11:00-11:30", "2 MARK a red-dot 2", "s BOX a red-dot 2 fort@11:00-11:30"),
      ("2 LEAVE a 1", "2 LEFT a", "s GONE a 1"),
    )
    expect_replies("1 JOIN a dadar@10:00-10:30 -> MARK a red-dot 1")
    reply = simulate(() => send_aside("asha", request))

    shown = send("babu", "s SHOW a")
    expect shown == before or shown == after
    expect reply is "" | "2 RETRY unavailable" or (reply == answer and shown == after)
    expect send("asha", request) == answer and send("babu", "s SHOW a") == after
  })
}

// A repeat and a SHOW write nothing, so they could report a change that's still on its way to disk.
test "a mark isn't given to a repeat, or shown, before it's on disk" {
  with_server(() => {
    datagram = "{token_of("asha")} 1 JOIN a dadar@10:00-10:30"
    set_disk_fault(:slow(1s))
    (first, repeat, shown, _) = tasks.all(
      () => send_bytes("first", datagram),
      () => {
        wait(100ms)
        send_bytes("repeat", datagram)
      },
      () => {
        wait(100ms)
        send("babu", "s SHOW a")
      },
      () => {
        wait(500ms)
        power_loss()
      },
    )
    expect (first, repeat, shown) == ("", "1 RETRY busy", "s ERR unknown_box")
  })
}
