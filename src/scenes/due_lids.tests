// Lids that are waiting to be painted, and the marks that they hold meanwhile.
import tasks
import server/scenarios { kill, power_loss, start }
import ../main {
  carriers, expect_replies, give_out_both_marks, make_a_due, restart_with_palette, send, send_aside,
  with_server,
}

with scenarios

// ## DUE and CHECK

test "a repaint is followed from its confirmation until it's painted" {
  with_server(() => {
    make_a_due()
    kill()
    start([])
    expect_replies("""
      q DUE v        -> LIDS v 1 a:red-dot:blue-dot:5
      q DUE z        -> LIDS z 0
      q CHECK n      -> WAIT n a
      q CHECK a      -> WAIT a a
      q CHECK b      -> CLEAR b
      q CHECK h      -> ERR unknown_box
      r6 PAINTED a 1 -> ERR changed
      r7 PAINTED n 4 -> ERR not_due
      r8 PAINTED a 5 -> DONE a blue-dot
      r5 CONFIRM     -> CONFIRMED n red-dot 4 a:red-dot:blue-dot
      r8 PAINTED a 5 -> DONE a blue-dot
      r9 PAINTED a 5 -> ERR not_due
      q DUE *        -> LIDS * 0
      q CHECK n      -> CLEAR n
      q SHOW a       -> BOX a blue-dot 5 x@10:00-10:10 v@12:00-12:10
      """)
  })
}

test "a confirmed repaint is listed where its box stops, until that leaves" {
  with_server(() => {
    make_a_due()
    power_loss()
    start([])
    expect_replies("""
      q DUE V     -> LIDS v 1 a:red-dot:blue-dot:5
      q DUE *     -> LIDS * 1 a:red-dot:blue-dot:5
      q DUE * A   -> LIDS * 1
      q DUE z     -> LIDS z 0
      q LEAVE a 5 -> LEFT a
      q DUE v     -> LIDS v 0
      q DUE *     -> LIDS * 0
      """)
  })
}

test "due lids are listed ten at a time, by name, and each once" {
  with_server(() => {
    var listed = List<Text>()
    for i in reverse 1..=12 {
      (box, time, version) = ("b{i.zero_pad(2)}", "{i.zero_pad(2)}:00", 3 * (13 - i))
      stop = "hub@{time}-{time}"
      again = if i == 1 { "hub@20:00-20:00" } else { "" }
      repaint = "{box}:red-dot:blue-dot"
      expect_replies("""
        a{i} JOIN a{i} {stop}                        -> MARK a{i} red-dot {version - 2}
        j{i} JOIN {box} home@10:00-10:00             -> MARK {box} red-dot {version - 1}
        m{i} MOVE {box} {version - 1} {stop} {again} -> PROPOSAL {box} blue-dot {repaint}
        m{i} CONFIRM                                 -> CONFIRMED {box} blue-dot {version} {repaint}
        """)
      listed.insert(0, "{repaint}:{version}")
    }

    expect_replies("""
      q DUE hub     -> LIDS hub 12 {listed[..10].join(" ")}
      q DUE hub b10 -> LIDS hub 12 {listed[10..].join(" ")}
      q DUE hub c   -> LIDS hub 12
      q DUE * b0    -> LIDS * 12 {listed[..10].join(" ")}
      q DUE * b01   -> LIDS * 12 {listed[1..11].join(" ")}
      """)
  })
}

test "a moving box that keeps its mark isn't due, but waits for the lid that made room" {
  with_server(() => {
    give_out_both_marks()
    expect_replies("""
      r5 JOIN m w@10:00-10:10                 -> MARK m red-dot 4
      r6 MOVE m 4 x@10:00-10:10 y@10:00-10:10 -> PROPOSAL m red-dot a:red-dot:blue-dot
      r6 CONFIRM                              -> CONFIRMED m red-dot 5 a:red-dot:blue-dot
      q DUE *                                 -> LIDS * 1 a:red-dot:blue-dot:6
      q CHECK m                               -> WAIT m a
      r7 PAINTED m 5                          -> ERR not_due
      r8 PAINTED a 6                          -> DONE a blue-dot
      q CHECK m                               -> CLEAR m
      """)
  })
}

// ## PAINTED

test "a report that's refused uses up its id, and leaves the lid due" {
  with_server(() => {
    make_a_due()
    expect_replies("""
      r6 PAINTED h 2 -> ERR unknown_box
      r7 PAINTED z 5 -> ERR unknown_box
      r8 PAINTED n 5 -> ERR changed
      r8 PAINTED a 5 -> ERR id_reused
      q DUE *        -> LIDS * 1 a:red-dot:blue-dot:5
      """)
  })
}

test "whatever fails, a lid stays due until its report is saved, along with the answer" {
  with_server(() => {
    make_a_due()
    reply = simulate(() => send_aside("asha", "p PAINTED a 5"))

    listed = send("babu", "q DUE *")
    expect listed is "q LIDS * 1 a:red-dot:blue-dot:5" | "q LIDS * 0"
    expect reply is "" | "p RETRY unavailable"
      or (reply == "p DONE a blue-dot" and listed == "q LIDS * 0")
    expect_replies("""
      p PAINTED a 5 -> DONE a blue-dot
      babu: q DUE * -> LIDS * 0
      """)
  })
}

test "of carriers who report the same lid at once, one gets DONE" {
  with_server(() => {
    make_a_due()
    replies = simulate(only: [], () => tasks.map(carriers, phone => send(phone, "p PAINTED a 5")))
    expect replies.sorted() == ["p DONE a blue-dot", "p ERR not_due", "p ERR not_due"]
  })
}

test "a box can't move until its lid is painted" {
  with_server(() => {
    make_a_due()
    expect_replies("""
      r6 MOVE a 1 w@09:00-09:10  -> ERR changed
      r7 MOVE a 5 w@09:10-09:00  -> ERR long_stop
      r8 MOVE a 5 w@09:00-09:10  -> ERR unpainted a
      r9 PAINTED a 5             -> DONE a blue-dot
      r8 MOVE a 5 w@09:00-09:10  -> ERR unpainted a
      r10 MOVE a 5 w@09:00-09:10 -> MARK a blue-dot 6
      """)
  })
}

// ## Held marks

test "a held mark isn't given to a box that meets its lid" {
  with_server(() => {
    make_a_due()
    expect_replies("""
      r6 JOIN c v@12:00-12:05 -> ERR unpainted a
      r7 JOIN d v@12:11-12:20 -> MARK d red-dot 6
      r8 PAINTED a 5          -> DONE a blue-dot
      r6 JOIN c v@12:00-12:05 -> ERR unpainted a
      r9 JOIN c v@12:00-12:05 -> MARK c red-dot 7
      """)
  })
}

test "a box can't move to where its mark is held, until the due box leaves" {
  with_server(() => {
    make_a_due()
    expect_replies("""
      r6 MOVE a 5 w@09:00-09:10  -> ERR unpainted a
      r7 JOIN e w@09:00-09:10    -> MARK e red-dot 6
      r8 MOVE e 6 v@12:00-12:10  -> ERR unpainted a
      r9 LEAVE a 5               -> LEFT a
      q DUE *                    -> LIDS * 0
      r10 PAINTED a 5            -> ERR unknown_box
      r11 MOVE e 6 v@12:00-12:10 -> MARK e red-dot 7
      """)
  })
}

test "a moving box takes its old mark along to its new route" {
  with_server(() => {
    restart_with_palette("colors red pink blue green\nsymbols dot\nalike red pink")
    expect_replies("""
      r1 JOIN a x@10:00-10:10                 -> MARK a red-dot 1
      r2 JOIN b y@10:00-10:10                 -> MARK b red-dot 2
      r3 MOVE b 2 x@10:00-10:10 z@11:00-11:10 -> PROPOSAL b blue-dot b:red-dot:blue-dot
      r3 CONFIRM                              -> CONFIRMED b blue-dot 3 b:red-dot:blue-dot
      q CHECK a                               -> WAIT a b
      q DUE y                                 -> LIDS y 0
      r4 JOIN c z@11:00-11:10                 -> MARK c green-dot 4
      r5 JOIN d y@10:00-10:10                 -> MARK d red-dot 5
      q CHECK c                               -> CLEAR c
      """)
  })
}

test "a proposal neither lists a due lid nor uses its old mark" {
  with_server(() => {
    make_a_due()
    expect_replies("""
      r6 JOIN g w@09:00-09:10               -> MARK g red-dot 6
      r7 JOIN f w@09:00-09:10 v@12:00-12:10 -> ERR no_mark
      r8 PAINTED a 5                        -> DONE a blue-dot
      r9 JOIN f w@09:00-09:10 v@12:00-12:10 -> PROPOSAL f red-dot g:red-dot:blue-dot
      """)
  })
}

test "a proposal is outdated if one of its marks has been blocked since" {
  with_server(() => {
    restart_with_palette("colors red blue green\nsymbols dot")
    expect_replies("""
      r1 JOIN c y@10:00-10:10                 -> MARK c red-dot 1
      r2 JOIN d z@10:00-10:10                 -> MARK d red-dot 2
      r3 JOIN e z@10:00-10:10                 -> MARK e blue-dot 3
      r4 JOIN b y@10:00-10:00                 -> MARK b blue-dot 4
      r5 MOVE d 2 y@10:05-10:10 w@11:00-11:10 -> PROPOSAL d blue-dot d:red-dot:blue-dot
      r6 MOVE b 4 z@10:00-10:10 w@11:00-11:10 -> PROPOSAL b green-dot b:blue-dot:green-dot
      r6 CONFIRM                              -> CONFIRMED b green-dot 5 b:blue-dot:green-dot
      r5 CONFIRM                              -> ERR outdated
      r7 MOVE d 2 y@10:05-10:10 w@11:00-11:10 -> ERR unpainted b
      r8 PAINTED b 5                          -> DONE b green-dot
      r9 MOVE d 2 y@10:05-10:10 w@11:00-11:10 -> PROPOSAL d blue-dot d:red-dot:blue-dot
      """)
  })
}

test "a join that races a confirmation never gets the old mark" {
  with_server(() => {
    restart_with_palette("colors red blue green\nsymbols dot")
    expect_replies("""
      r1 JOIN a x@10:00-10:10                 -> MARK a red-dot 1
      r2 JOIN b y@10:00-10:10                 -> MARK b red-dot 2
      r3 MOVE b 2 x@10:00-10:10 y@10:00-10:10 -> PROPOSAL b blue-dot b:red-dot:blue-dot
      """)
    replies = simulate(only: [], () => {
      tasks.all(() => send("asha", "r3 CONFIRM"), () => send("babu", "1 JOIN c y@10:00-10:10"))
    })

    expect replies == ("r3 CONFIRMED b blue-dot 3 b:red-dot:blue-dot", "1 MARK c green-dot 4")
      or replies == ("r3 ERR outdated", "1 MARK c blue-dot 3")
  })
}
