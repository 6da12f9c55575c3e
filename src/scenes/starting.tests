// Starting and stopping the server, and changing its palette.
import tasks
import server/scenarios {
  checkpoint, run_command, send_sigterm, set_disk_fault, start, wait, write_file,
}
import ../main {
  arguments, expect_replies, give_out_both_marks, restart_with_palette, send, with_server,
}

with scenarios

// ## A new palette

test "the server doesn't start with a palette that would confuse two painted lids" {
  with_server(() => {
    for box in ["a", "b"] { _ = send("asha", "{box} JOIN {box} dadar@10:00-10:30") }
    send_sigterm()

    write_file("palette.txt", "colors red blue\nsymbols dot\nalike red blue")
    refused = run_command(arguments)
    expect refused.exit_code == 2 and refused.stderr.contains("their marks would look alike")

    restart_with_palette("colors red blue\nsymbols dot star")
    expect_replies("c JOIN c dadar@10:00-10:30 -> MARK c red-star 3")
  })
}

test "the server doesn't start with a palette that it can't read, or that drops a mark in use" {
  with_server(() => {
    expect_replies("1 JOIN a dadar@10:00-10:30 -> MARK a red-dot 1")
    send_sigterm()

    (text, reason) = each(
      ("colors red blue\nsymbols dot\nalike red bleu", "line 3 needs two or more"),
      ("colors blue\nsymbols dot", "which isn't in it"),
    )
    write_file("palette.txt", text)
    refused = run_command(arguments)
    expect refused.exit_code == 2 and refused.stderr.contains(reason)
  })
}

test "a palette can't drop a held mark, but can give it a new look-alike" {
  with_server(() => {
    expect_replies("""
      r1 JOIN a x@10:00-10:10                 -> MARK a red-dot 1
      r2 JOIN b y@10:00-10:10                 -> MARK b red-dot 2
      r3 MOVE b 2 x@10:00-10:10 z@11:00-11:10 -> PROPOSAL b blue-dot b:red-dot:blue-dot
      r3 CONFIRM                              -> CONFIRMED b blue-dot 3 b:red-dot:blue-dot
      r4 LEAVE a 1                            -> LEFT a
      """)
    send_sigterm()

    write_file("palette.txt", "colors blue pink\nsymbols dot")
    refused = run_command(arguments)
    expect refused.exit_code == 2 and refused.stderr.contains("still due to be repainted")

    restart_with_palette("colors red blue pink\nsymbols dot")
    expect_replies("""
      r5 JOIN c z@11:00-11:10 -> MARK c pink-dot 4
      q CHECK c               -> CLEAR c
      """)

    restart_with_palette("colors red blue pink\nsymbols dot\nalike red pink")
    expect_replies("""
      q CHECK c      -> WAIT c b
      r6 PAINTED b 3 -> DONE b blue-dot
      """)

    restart_with_palette("colors blue pink\nsymbols dot")
    expect_replies("q CHECK c -> CLEAR c")
  })
}

// ## Starting and stopping

test "a second server can't start on the same data, and the first goes on" {
  with_server(() => {
    give_out_both_marks()
    expect run_command(arguments.replace(":8090", ":8091")).exit_code == 3
    expect_replies("q SHOW a -> BOX a red-dot 1 x@10:00-10:10")
  })
}

test "the server starts on a full disk, and gives its earlier answers" {
  with_server(() => {
    expect_replies("1 JOIN a dadar@10:00-10:30 -> MARK a red-dot 1")
    send_sigterm()
    set_disk_fault(:full)
    start([])
    expect_replies("1 JOIN a dadar@10:00-10:30 -> MARK a red-dot 1")
  })
}

test "an idle server stops at once" {
  with_server(() => {
    since = checkpoint()
    send_sigterm()
    expect since.exit_codes() == [0] and checkpoint().at - since.at < 1000
  })
}

test "a shutdown answers a request that's being saved" {
  with_server(() => {
    expect_replies("1 JOIN a dadar@10:00-10:30 -> MARK a red-dot 1")
    set_disk_fault(:slow(1s))
    since = checkpoint()
    (reply, _) = tasks.all(
      () => send("asha", "2 JOIN b dadar@10:00-10:30"),
      () => {
        wait(100ms)
        send_sigterm()
      },
    )
    expect reply == "2 MARK b blue-dot 2" and since.exit_codes() == [0]
  })
}
