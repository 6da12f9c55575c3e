// Proposals, from when they're offered until they're confirmed or outdated.
import tasks
import server/scenarios { kill, power_loss, start }
import ../main {
  expect_replies, give_out_both_marks, propose_around_b, restart_with_palette, send, send_aside,
  send_until_answered, token_of, with_server,
}

with scenarios

const crossing = "p JOIN d dadar@10:00-10:30 fort@11:20-11:30"
const confirmed = "p CONFIRMED d red-dot 4 a:red-dot:blue-dot"

// Leaves red-dot at dadar and blue-dot at fort, so that no mark is free for a box that meets both.
fn use_up_marks() {
  expect_replies("""
    babu: 1 JOIN a dadar@10:00-10:30 -> MARK a red-dot 1
    babu: 2 JOIN b fort@11:00-11:10  -> MARK b red-dot 2
    babu: 3 JOIN c fort@11:10-11:30  -> MARK c blue-dot 3
    """)
}

// Leaves Asha with a proposal for such a box.
fn make_proposal() {
  use_up_marks()
  expect send("asha", crossing) == "p PROPOSAL d red-dot a:red-dot:blue-dot"
}

// ## Confirming

test "nothing changes until a proposal is confirmed, and then only once" {
  with_server(() => {
    make_proposal()
    expect_replies("""
      s SHOW a -> BOX a red-dot 1 dadar@10:00-10:30
      s SHOW d -> ERR unknown_box
      """)

    for _ in 0..2 { expect send("asha", "p CONFIRM") == confirmed }
    expect_replies("""
      s SHOW a -> BOX a blue-dot 5 dadar@10:00-10:30
      s SHOW d -> BOX d red-dot 4 dadar@10:00-10:30 fort@11:20-11:30
      """)
  })
}

test "a move that needs a new mark waits for confirmation too" {
  with_server(() => {
    expect_replies("""
      1 JOIN a dadar@10:00-10:30   -> MARK a red-dot 1
      2 JOIN b fort@11:00-11:10    -> MARK b red-dot 2
      3 MOVE b 2 dadar@10:00-10:10 -> PROPOSAL b blue-dot b:red-dot:blue-dot
      s SHOW b                     -> BOX b red-dot 2 fort@11:00-11:10
      3 CONFIRM                    -> CONFIRMED b blue-dot 3 b:red-dot:blue-dot
      s SHOW b                     -> BOX b blue-dot 3 dadar@10:00-10:10
      """)
  })
}

test "a carrier can confirm only a proposal that they were given" {
  with_server(() => {
    make_proposal()
    for id in ["p", "1"] { expect_replies("babu: {id} CONFIRM -> ERR no_proposal") }
  })
}

test "whatever fails, a proposal is carried out whole or not at all" {
  with_server(() => {
    make_proposal()
    reply = simulate(() => send_aside("asha", "p CONFIRM"))

    has_joined = send("babu", "s SHOW d") != "s ERR unknown_box"
    expect send("babu", "s SHOW a").contains("blue-dot") == has_joined
    expect send("babu", "s DUE *")
      == if has_joined { "s LIDS * 1 a:red-dot:blue-dot:5" } else { "s LIDS * 0" }
    expect reply is "" | "p RETRY unavailable" or (reply == confirmed and has_joined)
    expect send("asha", "p CONFIRM") == confirmed
  })
}

// ## Repeats and races

test "a repeated request gets its first mark after the lid is repainted" {
  with_server(() => {
    make_proposal()
    expect send("asha", "p CONFIRM") == confirmed
    expect_replies("babu: 1 JOIN a dadar@10:00-10:30 -> MARK a red-dot 1")
    expect send("asha", crossing) == "p PROPOSAL d red-dot a:red-dot:blue-dot"
  })
}

test "a confirmation keeps its answer if a mark comes free afterward" {
  with_server(() => {
    propose_around_b()
    expect_replies("""
      r5 CONFIRM   -> CONFIRMED n red-dot 4 a:red-dot:blue-dot
      r6 LEAVE b 3 -> LEFT b
      """)

    kill()
    start([])
    expect_replies("r5 CONFIRM -> CONFIRMED n red-dot 4 a:red-dot:blue-dot")
  })
}

test "a late copy of a confirmation that was refused repaints nothing" {
  with_server(() => {
    use_up_marks()
    expect_replies("p CONFIRM -> ERR no_proposal")

    power_loss()
    start([])
    expect send("asha", crossing) == "p ERR id_reused"
    expect_replies("""
      p CONFIRM -> ERR no_proposal
      s SHOW a  -> BOX a red-dot 1 dadar@10:00-10:30
      """)
  })
}

test "a confirmation that races its own request keeps the answer that it got" {
  with_server(() => {
    use_up_marks()
    replies = simulate(only: [], () => {
      tasks.all(
        () => send_until_answered("asha", "{token_of("asha")} {crossing}"),
        () => send_until_answered("aside", "{token_of("asha")} p CONFIRM"),
      )
    })

    expect replies == ("p PROPOSAL d red-dot a:red-dot:blue-dot", confirmed)
      or replies == ("p ERR id_reused", "p ERR no_proposal")
    expect (send("asha", crossing), send("asha", "p CONFIRM")) == replies
  })
}

test "of a confirmation and a join that want the same mark at once, only one gets it" {
  with_server(() => {
    make_proposal()
    replies = simulate(only: [], () => {
      tasks.all(() => send("asha", "p CONFIRM"), () => send("chand", "1 JOIN e dadar@10:30-10:40"))
    })

    expect replies == (confirmed, "1 ERR no_mark")
      or replies == ("p ERR outdated", "1 MARK e blue-dot 4")
  })
}

// ## Whether a proposal still fits

test "a proposal is outdated once one of its boxes changes, or another is in its way" {
  with_server(() => {
    make_proposal()
    change = each(
      "MOVE a 1 kurla@09:00-09:10",
      "LEAVE a 1",
      "JOIN d kurla@09:00-09:10",
      "JOIN e dadar@10:30-10:40",
    )
    _ = send("chand", "1 {change}")
    expect_replies("p CONFIRM -> ERR outdated")

    _ = send("chand", "2 LEAVE e 4")
    expect_replies("p CONFIRM -> ERR outdated")
  })
}

test "a proposal isn't outdated by a box that has nothing to do with it" {
  with_server(() => {
    make_proposal()
    expect_replies("""
      chand: 1 JOIN e kurla@09:00-09:10 -> MARK e red-dot 4
      p CONFIRM                         -> CONFIRMED d red-dot 5 a:red-dot:blue-dot
      """)
  })
}

test "a confirmation that was held up doesn't bring back a box that has left" {
  with_server(() => {
    make_proposal()
    expect_replies("""
      chand: 1 JOIN d kurla@09:00-09:10 -> MARK d red-dot 4
      chand: 2 LEAVE d 4                -> LEFT d
      p CONFIRM                         -> ERR outdated
      s SHOW d                          -> GONE d 4
      """)
  })
}

test "a proposal for a box that rejoins holds until that box has come and gone again" {
  with_server(() => {
    make_proposal()
    expect_replies("""
      chand: 1 JOIN d kurla@09:00-09:10               -> MARK d red-dot 4
      chand: 2 LEAVE d 4                              -> LEFT d
      q REJOIN d 4 dadar@10:00-10:30 fort@11:20-11:30 -> PROPOSAL d red-dot a:red-dot:blue-dot
      """)

    if each(false, true) {
      expect_replies("""
        chand: 3 REJOIN d 4 kurla@09:00-09:10 -> MARK d red-dot 5
        chand: 4 LEAVE d 5                    -> LEFT d
        q CONFIRM                             -> ERR outdated
        """)
    } else {
      expect_replies("q CONFIRM -> CONFIRMED d red-dot 5 a:red-dot:blue-dot")
    }
  })
}

// ## Whether it's still needed

test "another lid isn't repainted once a mark has come free" {
  with_server(() => {
    propose_around_b()
    expect_replies("""
      r6 LEAVE b 3                          -> LEFT b
      r5 CONFIRM                            -> ERR outdated
      r7 SHOW a                             -> BOX a red-dot 1 x@10:00-10:10 v@12:00-12:10
      r8 JOIN n x@10:00-10:10 z@11:00-11:10 -> MARK n blue-dot 4
      """)
  })
}

test "a proposal holds if a mark comes free and is taken again" {
  with_server(() => {
    propose_around_b()
    expect_replies("""
      r6 LEAVE b 3                          -> LEFT b
      r7 JOIN g w@12:00-12:10               -> MARK g red-dot 4
      r8 JOIN c z@11:00-11:10 w@12:00-12:10 -> MARK c blue-dot 5
      r5 CONFIRM                            -> CONFIRMED n red-dot 6 a:red-dot:blue-dot
      """)
  })
}

test "a moving box isn't repainted once it could keep its mark" {
  with_server(() => {
    expect_replies("""
      r1 JOIN a x@10:00-10:10   -> MARK a red-dot 1
      r2 JOIN b y@10:00-10:10   -> MARK b red-dot 2
      r3 MOVE b 2 x@10:00-10:10 -> PROPOSAL b blue-dot b:red-dot:blue-dot
      r4 LEAVE a 1              -> LEFT a
      r3 CONFIRM                -> ERR outdated
      r5 MOVE b 2 x@10:00-10:10 -> MARK b red-dot 3
      """)
  })
}

test "a move's proposal holds if only a simpler mark has come free" {
  with_server(() => {
    restart_with_palette("colors red blue green\nsymbols dot")
    expect_replies("""
      1 JOIN a x@10:00-10:10   -> MARK a red-dot 1
      2 JOIN b x@10:00-10:10   -> MARK b blue-dot 2
      3 JOIN c y@10:00-10:10   -> MARK c red-dot 3
      4 JOIN d y@10:00-10:10   -> MARK d blue-dot 4
      5 MOVE d 4 x@10:00-10:10 -> PROPOSAL d green-dot d:blue-dot:green-dot
      6 LEAVE a 1              -> LEFT a
      5 CONFIRM                -> CONFIRMED d green-dot 5 d:blue-dot:green-dot
      """)
  })
}

test "a new symbol makes an open proposal needless" {
  with_server(() => {
    give_out_both_marks()
    expect_replies("r5 JOIN n x@10:00-10:10 y@10:00-10:10 -> PROPOSAL n red-dot a:red-dot:blue-dot")

    restart_with_palette("colors red blue\nsymbols dot star")
    expect_replies("""
      r5 CONFIRM                            -> ERR outdated
      r5 JOIN n x@10:00-10:10 y@10:00-10:10 -> PROPOSAL n red-dot a:red-dot:blue-dot
      r6 JOIN n x@10:00-10:10 y@10:00-10:10 -> MARK n red-star 4
      """)
  })
}
