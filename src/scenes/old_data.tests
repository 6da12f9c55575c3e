// Starts on data that earlier builds saved. Each journal was written by the last build of its kind.
import server/scenarios { kill, start }
import ../main { expect_replies, with_server }

with scenarios

// ## Builds without PAINTED

// These are for make_a_due's requests with and without the CONFIRM.
const old_confirmed: [u8] = embed "../../test/old_data/confirmed.journal"
const old_proposed: [u8] = embed "../../test/old_data/proposed.journal"

test "a repaint that an older build confirmed counts as painted" {
  with_server(journal: old_confirmed, () => {
    expect_replies("""
      q DUE *                 -> LIDS * 0
      r5 CONFIRM              -> CONFIRMED n red-dot 4 a:red-dot:blue-dot
      q DUE *                 -> LIDS * 0
      r6 JOIN c v@12:00-12:05 -> MARK c red-dot 6
      """)
  })
}

test "a repaint that an older build proposed is due once it's confirmed" {
  with_server(journal: old_proposed, () => {
    expect_replies("""
      q DUE *    -> LIDS * 0
      r5 CONFIRM -> CONFIRMED n red-dot 4 a:red-dot:blue-dot
      q DUE *    -> LIDS * 1 a:red-dot:blue-dot:5
      """)
  })
}

// ## Builds that forgot a departing box's mark

// In the first, a has joined with red-dot and b with blue-dot. In the second, b has then left.
const old_joined: [u8] = embed "../../test/old_data/joined.journal"
const old_left: [u8] = embed "../../test/old_data/left.journal"

test "a box that left under an older build comes back as a new one would" {
  with_server(journal: old_left, () => {
    if each(false, true) {
      expect_replies("r9 LEAVE a 1 -> LEFT a")
      kill()
      start([])
    }

    expect_replies("""
      q SHOW b                    -> GONE b 2
      r3 LEAVE b 2                -> LEFT b
      r4 REJOIN b 2 y@11:00-11:10 -> MARK b red-dot 3
      """)
  })
}

test "a box that joined under an older build, and left under this one, gets its old mark" {
  with_server(journal: old_joined, () => {
    expect_replies("""
      r3 LEAVE b 2                -> LEFT b
      r4 REJOIN b 2 y@11:00-11:10 -> MARK b blue-dot 3
      """)
  })
}

// ## Builds that forgot a departing box's held mark

// In the first, b left while it was due from red-dot to blue-dot, and a has red-dot. In the second,
// b is away with blue-dot and has the open proposal r6, and f has come back with blue-dot after
// leaving with red-dot.
const old_left_due: [u8] = embed "../../test/old_data/left_due.journal"
const old_returning: [u8] = embed "../../test/old_data/returning.journal"

test "a box that left due under an older build is due only if it gets another mark" {
  with_server(journal: old_left_due, () => {
    if each(false, true) {
      expect_replies("""
        r5 REJOIN b 3 x@10:00-10:10 -> MARK b blue-dot 4
        q DUE *                     -> LIDS * 0
        """)
    } else {
      expect_replies("""
        r5 JOIN c x@10:00-10:10     -> MARK c blue-dot 4
        r6 LEAVE a 1                -> LEFT a
        r7 REJOIN b 3 x@10:00-10:10 -> MARK b red-dot 5
        q DUE *                     -> LIDS * 1 b:blue-dot:red-dot:5
        """)
    }
  })
}

test "a box that an older build brought back isn't due, but one that it only proposed to is" {
  with_server(journal: old_returning, () => {
    expect_replies("""
      r10 REJOIN f 5 w@10:00-10:10 -> MARK f blue-dot 7
      q DUE *                      -> LIDS * 0
      r6 CONFIRM                   -> CONFIRMED b red-dot 8 a:red-dot:blue-dot
      q DUE *                      -> LIDS * 2 a:red-dot:blue-dot:9 b:blue-dot:red-dot:8
      """)
  })
}
