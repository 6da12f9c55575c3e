import ./helpers { empty_lids, lids_with, route_of }
import ./lids { Departure }
import ./proposal { Proposal }

test "a carrier at their quota still gets old answers, and other carriers go on" {
  var state = State { lids: empty_lids("red blue") }
  first: Command = :join("a", route_of("dadar@10:00-10:30"))
  second: Command = :join("b", route_of("dadar@10:00-10:30"))
  answer = state.handle(("asha", "0"), first)
  for id in 1..max_requests_per_carrier {
    expect state.handle(("asha", "{id}"), first) == :refused(:exists)
  }

  expect state.handle(("asha", "more"), second) == :refused(:quota)
  expect state.handle(("asha", "0"), first) == answer
  expect state.handle(("babu", "0"), second) is :marked(..)
}

test "confirmations of nothing use up the quota, and then aren't stored" {
  var state = State { lids: lids_with("red blue", ["a p@10:00-10:30", "b q@10:00-10:30"]) }
  expect state.handle(("asha", "move"), :move("b", 2, route_of("p@10:00-10:30"))) is :proposed(_)
  for id in 0..max_requests_per_carrier {
    expect state.confirm(("asha", "{id}")) == :refused(:no_proposal)
  }

  expect state.answers.size() == max_requests_per_carrier and state.confirmations.size() == 0
  expect state.handle(("asha", "more"), :leave("a", 1)) == :refused(:quota)
  expect state.confirm(("asha", "move")) is :confirmed(..)
}

test "departures that an older build didn't record are recalled from its answers" {
  boxes = ["a p@10:00-10:30", "b q@10:00-10:30", "c r@10:00-10:30", "back s@10:00-10:30"]
  var state = State { lids: lids_with("red", boxes) }
  for id, (box, version) in [("gone", 1), ("gone", 3), ("gone", 2), ("back", 1)] {
    state.answers.put(("asha", "{id}"), Answered {
      command: :leave(box, version),
      answer: :left(box),
    })
  }

  refused = Answered { command: :leave("stranger", 9), answer: :refused(:unknown_box) }
  state.answers.put(("babu", "1"), refused)
  state.recall_departures()
  expect state.lids.departures.all().to_list() == [("gone", Departure { version: 3, mark: none })]
}

test "recalling departures forgets no mark" {
  var state = State { lids: lids_with("red", ["a p@10:00-10:30"]) }
  expect state.handle(("asha", "1"), :leave("a", 1)) == :left("a")
  state.recall_departures()
  expect state.lids.departures.get("a") == Departure { version: 1, mark: "red-dot" }
}

// Returns what a build with no limit on stops saved for "r1 JOIN a x@10:30-10:00".
fn state_with_long_stop() -> State {
  var state = State { lids: lids_with("red blue", ["a x@10:30-10:00"]) }
  state.answers.put(("asha", "r1"), Answered {
    command: :join("a", route_of("x@10:30-10:00")),
    answer: :marked("a", "red-dot", 1),
  })

  state
}

test "a long stop that an older build saved is kept, and so is its answer" {
  var state = state_with_long_stop()
  swapped = route_of("x@10:30-10:00")
  expect state.handle(("asha", "r1"), :join("a", swapped)) == :marked("a", "red-dot", 1)
  expect state.lids.boxes.get("a") == Lunchbox { route: swapped, mark: "red-dot", version: 1 }
  expect state.handle(("asha", "r3"), :join("b", route_of("x@03:00-03:10")))
    == :marked("b", "blue-dot", 2)
  expect state.handle(("asha", "r4"), :move("a", 1, route_of("x@10:00-10:30")))
    == :marked("a", "red-dot", 3)
}

test "a proposal that an older build saved can be confirmed with its long stop" {
  var state = state_with_long_stop()
  expect state.lids.join("b", route_of("y@10:00-10:10")) is not none
  journey = route_of("x@20:00-09:00")
  changes: Proposal = [state.lids.change_for("b", journey, "blue-dot")]
  command: Command = :move("b", 2, journey)
  state.answers.put(("asha", "r2"), Answered { command, answer: :proposed(changes) })

  expect state.handle(("asha", "r2"), command) == :proposed(changes)
  expect state.confirm(("asha", "r2")) == :confirmed(changes, 3)
}

test "a box that an older build saved with a long stop can still be repainted" {
  var state = state_with_long_stop()
  for box in ["b", "c"] {
    expect state.lids.join(box, route_of("y@10:00-10:10")) is not none
  }

  state.lids.leave("b", 2)
  _ = state.handle(("asha", "r2"), :join("n", route_of("x@09:00-09:10 y@10:00-10:10")))
  expect state.confirm(("asha", "r2")) is :confirmed(..)
  expect state.lids.boxes.get("a")
    == Lunchbox { route: route_of("x@10:30-10:00"), mark: "blue-dot", version: 5, held: "red-dot" }
}

// Nothing that the server does breaks a rule, so only these tests would notice one being weakened.
// Returns the name of the rule that this edit breaks, after one JOIN and one CONFIRM.
fn rule_broken_by(make_edit: fn(edit State)) -> Text? {
  var before = State { lids: empty_lids("red blue") }
  _ = before.handle(("asha", "1"), :join("a", route_of("dadar@10:00-10:30")))
  before.confirmations.put(("asha", "2"), :refused(:outdated))

  var after = copy before, tx = saved_state.fake_tx("", Moment.epoch())
  make_edit(edit after)
  saved_state.run_rules(before, after, edit tx)
  "{(try tx.broken_rule).text()}"
}

fn repaint_a(edit state: State) {
  change = state.lids.change_for("a", route_of("dadar@10:00-10:30"), "blue-dot")
  _ = state.lids.apply([change]) catch _ { panic("it fits") }
}

test "the store refuses a new mark that comes without a confirmation" {
  expect rule_broken_by(state => repaint_a(edit state)) == "only a confirmation changes a mark"
  expect rule_broken_by(state => {
    repaint_a(edit state)
    state.confirmations.put(("asha", "3"), :refused(:outdated))
  }) is none
}

test "the store refuses to change or forget an answer" {
  rule = "an answer is never changed or forgotten"
  other = Answered { command: :leave("a", 1), answer: :left("a") }
  expect rule_broken_by(state => state.answers.remove(("asha", "1"))) == rule
  expect rule_broken_by(state => state.answers.put(("asha", "1"), other)) == rule
  expect rule_broken_by(state => state.confirmations.remove(("asha", "2"))) == rule
  expect rule_broken_by(state => state.confirmations.put(("asha", "2"), other.answer)) == rule
  expect rule_broken_by(state => state.answers.put(("babu", "1"), other)) is none
}
