// Boxes that leave and come back.
import tasks
import server/scenarios { kill, power_loss, start }
import ../main { expect_replies, make_a_due, restart_with_palette, send, send_aside, with_server }

with scenarios

// Leaves both boxes away, a with red-dot and b with blue-dot.
fn send_both_away() {
  expect_replies("""
    r1 JOIN a x@10:00-10:10 -> MARK a red-dot 1
    r2 JOIN b x@10:00-10:10 -> MARK b blue-dot 2
    r3 LEAVE b 2            -> LEFT b
    r4 LEAVE a 1            -> LEFT a
    """)
}

// Sends b away while it's due to be repainted from red-dot to blue-dot.
fn leave_while_due() {
  expect_replies("""
    r1 JOIN a x@10:00-10:10   -> MARK a red-dot 1
    r2 JOIN b y@10:00-10:10   -> MARK b red-dot 2
    r3 MOVE b 2 x@10:00-10:10 -> PROPOSAL b blue-dot b:red-dot:blue-dot
    r3 CONFIRM                -> CONFIRMED b blue-dot 3 b:red-dot:blue-dot
    r4 LEAVE b 3              -> LEFT b
    """)
}

// Makes each of Asha's changes in turn. One of them first meets a fault, and is then sent again.
fn expect_replies_whatever_fails(steps: [(Str, Str)]) {
  failing = each(0..steps.size)
  for index, (request, answer) in steps {
    if index == failing {
      reply = simulate(() => send_aside("asha", request))
      expect reply == "" or reply == "{request.cut(' ').0} RETRY unavailable" or reply == answer
    }

    expect send("asha", request) == answer
  }
}

// ## The mark that a box gets

test "boxes that come back get their own marks, even after a crash" {
  with_server(() => {
    send_both_away()
    if each(false, true) { power_loss() } else { kill() }
    start([])
    expect_replies("""
      q SHOW b                    -> GONE b 2
      r5 REJOIN b 2 x@10:00-10:10 -> MARK b blue-dot 3
      r6 REJOIN a 1 x@10:00-10:10 -> MARK a red-dot 4
      r5 REJOIN b 2 x@10:00-10:10 -> MARK b blue-dot 3
      q DUE *                     -> LIDS * 0
      q CHECK b                   -> CLEAR b
      """)
  })
}

test "a box gets its old mark on a new route, however often it was refused" {
  with_server(() => {
    send_both_away()
    expect_replies("""
      r5 JOIN b y@11:00-11:10     -> ERR has_left
      r6 REJOIN b 1 y@11:00-11:10 -> ERR changed
      r7 REJOIN b 2 y@11:10-11:00 -> ERR long_stop
      r8 REJOIN b 2 y@11:00-11:10 -> MARK b blue-dot 3
      q SHOW b                    -> BOX b blue-dot 3 y@11:00-11:10
      r9 JOIN c y@11:00-11:10     -> MARK c red-dot 4
      """)
  })
}

test "a box gets the mark that it last left with" {
  with_server(() => {
    expect_replies("""
      r1 JOIN a x@10:00-10:10     -> MARK a red-dot 1
      r2 JOIN b y@10:00-10:10     -> MARK b red-dot 2
      r3 LEAVE b 2                -> LEFT b
      r4 REJOIN b 2 y@10:00-10:10 -> MARK b red-dot 3
      r5 MOVE b 3 x@10:00-10:10   -> PROPOSAL b blue-dot b:red-dot:blue-dot
      r5 CONFIRM                  -> CONFIRMED b blue-dot 4 b:red-dot:blue-dot
      r6 PAINTED b 4              -> DONE b blue-dot
      r7 LEAVE b 4                -> LEFT b
      r8 REJOIN b 4 y@10:00-10:10 -> MARK b blue-dot 5
      """)
  })
}

test "a box gets its old mark just if the palette has that when it comes back" {
  with_server(() => {
    send_both_away()
    if each(false, true) { restart_with_palette("colors white\nsymbols dot") }

    (colors, mark) = each(("red green", "red-dot"), ("green red blue", "blue-dot"))
    restart_with_palette("colors {colors}\nsymbols dot")
    expect_replies("r5 REJOIN b 2 x@10:00-10:10 -> MARK b {mark} 3")
  })
}

test "a box doesn't get its old mark where it would meet that or a look-alike" {
  with_server(() => {
    send_both_away()
    first = each("blue", "navy")
    others = if first == "blue" { "navy" } else { "blue" }
    restart_with_palette("colors {first} {others} red\nsymbols dot\nalike blue navy")
    expect_replies("""
      r5 JOIN c x@10:10-10:20     -> MARK c {first}-dot 3
      r6 REJOIN b 2 x@10:00-10:10 -> MARK b red-dot 4
      q SHOW c                    -> BOX c {first}-dot 3 x@10:10-10:20
      r7 LEAVE b 4                -> LEFT b
      r8 REJOIN b 4 y@10:00-10:10 -> MARK b red-dot 5
      """)
  })
}

test "a box doesn't get its old mark where a due lid holds it" {
  with_server(() => {
    make_a_due()
    expect_replies("r6 REJOIN h 2 v@12:00-12:10 -> ERR unpainted a")

    restart_with_palette("colors green red blue\nsymbols dot")
    if each(false, true) {
      expect_replies("r7 REJOIN h 2 v@12:00-12:10 -> MARK h green-dot 6")
    } else {
      expect_replies("""
        r7 PAINTED a 5              -> DONE a blue-dot
        r8 REJOIN h 2 v@12:00-12:10 -> MARK h red-dot 6
        """)
    }
  })
}

test "a proposal gives a returning box its old mark, if that repaints no more of the others" {
  with_server(() => {
    expect_replies("""
      r1 JOIN a x@10:00-10:10                   -> MARK a red-dot 1
      r2 JOIN b x@10:00-10:10                   -> MARK b blue-dot 2
      r3 LEAVE b 2                              -> LEFT b
      r4 JOIN c y@10:00-10:10                   -> MARK c red-dot 3
      r5 JOIN d y@10:00-10:10                   -> MARK d blue-dot 4
      r6 LEAVE c 3                              -> LEFT c
      r7 REJOIN b 2 x@10:00-10:10 y@10:00-10:10 -> PROPOSAL b blue-dot d:blue-dot:red-dot
      r7 CONFIRM                                -> CONFIRMED b blue-dot 5 d:blue-dot:red-dot
      q DUE *                                   -> LIDS * 1 d:blue-dot:red-dot:6
      """)
  })
}

test "of a returning box and a new one that want the same mark at once, only one gets it" {
  with_server(() => {
    send_both_away()
    restart_with_palette("colors blue red\nsymbols dot")
    replies = simulate(only: [], () => {
      tasks.all(
        () => send("asha", "r5 REJOIN b 2 x@10:00-10:10"),
        () => send("babu", "1 JOIN c x@10:00-10:10"),
      )
    })

    expect replies == ("r5 MARK b blue-dot 3", "1 MARK c red-dot 4")
      or replies == ("r5 MARK b red-dot 4", "1 MARK c blue-dot 3")
  })
}

test "whatever fails as a box leaves or comes back, it gets its old mark" {
  with_server(() => {
    for box in ["a", "b"] { _ = send("asha", "{box} JOIN {box} x@10:00-10:10") }

    expect_replies_whatever_fails([
      ("1 LEAVE b 2", "1 LEFT b"),
      ("2 REJOIN b 2 y@11:00-11:10", "2 MARK b blue-dot 3"),
    ])
  })
}

// ## Whether it's due, and the mark that it holds

test "a box whose mark was taken while it was away is due until it's painted" {
  with_server(() => {
    expect_replies("""
      r1 JOIN a x@10:00-10:10     -> MARK a red-dot 1
      r2 LEAVE a 1                -> LEFT a
      r3 JOIN b x@10:00-10:10     -> MARK b red-dot 2
      r4 REJOIN a 1 x@10:00-10:10 -> MARK a blue-dot 3
      """)
    if each(false, true) { power_loss() } else { kill() }
    start([])
    expect_replies("""
      q DUE *                     -> LIDS * 1 a:red-dot:blue-dot:3
      q CHECK a                   -> WAIT a a
      q CHECK b                   -> WAIT b a
      r5 MOVE a 3 y@10:00-10:10   -> ERR unpainted a
      r6 PAINTED a 3              -> DONE a blue-dot
      r4 REJOIN a 1 x@10:00-10:10 -> MARK a blue-dot 3
      q DUE *                     -> LIDS * 0
      q CHECK b                   -> CLEAR b
      """)
  })
}

test "a box that left while it was due gets its confirmed mark, and is due again" {
  with_server(() => {
    make_a_due()
    expect_replies("""
      r6 LEAVE a 5                -> LEFT a
      r7 REJOIN a 5 w@09:00-09:10 -> MARK a blue-dot 6
      q DUE *                     -> LIDS * 1 a:red-dot:blue-dot:6
      """)
  })
}

test "a box that left unpainted comes back due, but not once it has been painted" {
  with_server(() => {
    leave_while_due()
    kill()
    start([])
    expect_replies("""
      q DUE *                     -> LIDS * 0
      r5 REJOIN b 3 x@10:00-10:10 -> MARK b blue-dot 4
      q DUE x                     -> LIDS x 1 b:red-dot:blue-dot:4
      q CHECK a                   -> WAIT a b
      q CHECK b                   -> WAIT b b
      r6 PAINTED b 4              -> DONE b blue-dot
      r7 LEAVE b 4                -> LEFT b
      r8 REJOIN b 4 x@10:00-10:10 -> MARK b blue-dot 5
      q DUE *                     -> LIDS * 0
      q CHECK b                   -> CLEAR b
      """)
  })
}

test "a box that a proposal brings back with another mark is due from the confirmation" {
  with_server(() => {
    expect_replies("""
      r1 JOIN a x@10:00-10:10                   -> MARK a red-dot 1
      r2 JOIN b x@10:00-10:10                   -> MARK b blue-dot 2
      r3 LEAVE b 2                              -> LEFT b
      r4 JOIN e v@10:00-10:10                   -> MARK e red-dot 3
      r5 JOIN d y@10:00-10:10 v@10:00-10:10     -> MARK d blue-dot 4
      r6 REJOIN b 2 x@10:00-10:10 y@10:00-10:10 -> PROPOSAL b red-dot a:red-dot:blue-dot
      q DUE *                                   -> LIDS * 0
      r6 CONFIRM                                -> CONFIRMED b red-dot 5 a:red-dot:blue-dot
      q DUE *                                   -> LIDS * 2 a:red-dot:blue-dot:6 b:blue-dot:red-dot:5
      q CHECK d                                 -> WAIT d b
      """)
  })
}

test "the mark that a returning lid holds is blocked along its new route" {
  with_server(() => {
    expect_replies("""
      r1 JOIN a x@10:00-10:10                   -> MARK a red-dot 1
      r2 LEAVE a 1                              -> LEFT a
      r3 JOIN b x@10:00-10:10                   -> MARK b red-dot 2
      r4 REJOIN a 1 x@10:00-10:10 y@11:00-11:10 -> MARK a blue-dot 3
      r5 JOIN c y@11:00-11:10                   -> ERR unpainted a
      r6 PAINTED a 3                            -> DONE a blue-dot
      r7 JOIN c y@11:00-11:10                   -> MARK c red-dot 4
      """)
  })
}

test "a box that's given the mark that it held holds the one that it left with" {
  with_server(() => {
    leave_while_due()
    expect_replies("""
      r5 JOIN c x@10:00-10:10     -> MARK c blue-dot 4
      r6 LEAVE a 1                -> LEFT a
      r7 REJOIN b 3 x@10:00-10:10 -> MARK b red-dot 5
      q DUE *                     -> LIDS * 1 b:blue-dot:red-dot:5
      q CHECK c                   -> WAIT c b
      """)
  })
}

test "a box that's given a third mark holds the one that it held" {
  with_server(() => {
    leave_while_due()
    restart_with_palette("colors red green blue\nsymbols dot")
    expect_replies("""
      r5 JOIN c x@10:00-10:10     -> MARK c green-dot 4
      r6 JOIN d x@10:00-10:10     -> MARK d blue-dot 5
      r7 LEAVE c 4                -> LEFT c
      r8 REJOIN b 3 x@10:00-10:10 -> MARK b green-dot 6
      q DUE *                     -> LIDS * 1 b:red-dot:green-dot:6
      """)
  })
}

test "a returning box holds only a mark that's in the palette" {
  with_server(() => {
    leave_while_due()
    expect_replies("r5 LEAVE a 1 -> LEFT a")
    (colors, mark, due) = each(
      ("green blue", "blue-dot", "0"),
      ("green red", "green-dot", "1 b:red-dot:green-dot:4"),
      ("red green", "red-dot", "0"),
      ("green", "green-dot", "0"),
    )
    restart_with_palette("colors {colors}\nsymbols dot")
    expect_replies("""
      r6 REJOIN b 3 x@10:00-10:10 -> MARK b {mark} 4
      q DUE *                     -> LIDS * {due}
      """)
  })
}

// README.md gives this limit. Nobody has painted b, so its lid is still red, like d's.
test "a box that comes back twice without being reported painted holds only one mark" {
  with_server(() => {
    restart_with_palette("colors red blue green\nsymbols dot")
    expect_replies("""
      r1 JOIN b x@10:00-10:10      -> MARK b red-dot 1
      r2 LEAVE b 1                 -> LEFT b
      r3 JOIN a x@10:00-10:10      -> MARK a red-dot 2
      r4 REJOIN b 1 x@10:00-10:10  -> MARK b blue-dot 3
      r5 LEAVE b 3                 -> LEFT b
      r6 JOIN c x@10:00-10:10      -> MARK c blue-dot 4
      r7 LEAVE a 2                 -> LEFT a
      r8 REJOIN b 3 x@10:00-10:10  -> MARK b red-dot 5
      r9 LEAVE b 5                 -> LEFT b
      r10 JOIN d x@10:00-10:10     -> MARK d red-dot 6
      r11 REJOIN b 5 x@10:00-10:10 -> MARK b green-dot 7
      q DUE *                      -> LIDS * 1 b:blue-dot:green-dot:7
      q CHECK b                    -> WAIT b b
      q CHECK d                    -> CLEAR d
      """)
  })
}

test "whatever fails as an unpainted box leaves or comes back, it's due once it's back" {
  with_server(() => {
    make_a_due()
    expect_replies_whatever_fails([
      ("1 LEAVE a 5", "1 LEFT a"),
      ("2 REJOIN a 5 w@09:00-09:10", "2 MARK a blue-dot 6"),
    ])

    expect_replies("q DUE * -> LIDS * 1 a:red-dot:blue-dot:6")
  })
}
