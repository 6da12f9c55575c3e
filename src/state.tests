import ./helpers { empty_lids, lids_with, route_of }

test "a carrier at their quota still gets old answers, and other carriers go on" {
  var state = State { lids: empty_lids("red blue") }
  first: Command = :join("a", route_of("dadar@10:00-10:30"))
  second: Command = :join("b", route_of("dadar@10:00-10:30"))
  answer = state.handle(("asha", "0"), first)
  for id in 1..max_requests_per_carrier {
    expect state.handle(("asha", "{id}"), first) == :refused(:exists)
  }

  expect state.handle(("asha", "more"), second) == :refused(:quota)
  expect state.handle(("asha", "0"), first) == answer
  expect state.handle(("babu", "0"), second) is :marked(..)
}

test "confirmations of nothing use up the quota, and then aren't stored" {
  var state = State { lids: lids_with("red blue", ["a p@10:00-10:30", "b q@10:00-10:30"]) }
  expect state.handle(("asha", "move"), :move("b", 2, route_of("p@10:00-10:30"))) is :proposed(_)
  for id in 0..max_requests_per_carrier {
    expect state.confirm(("asha", "{id}")) == :refused(:no_proposal)
  }

  expect state.answers.size() == max_requests_per_carrier and state.confirmations.size() == 0
  expect state.handle(("asha", "more"), :leave("a", 1)) == :refused(:quota)
  expect state.confirm(("asha", "move")) is :confirmed(..)
}

test "departures that an older build didn't record are recalled from its answers" {
  boxes = ["a p@10:00-10:30", "b q@10:00-10:30", "c r@10:00-10:30", "back s@10:00-10:30"]
  var state = State { lids: lids_with("red", boxes) }
  for id, (box, version) in [("gone", 1), ("gone", 3), ("gone", 2), ("back", 1)] {
    state.answers.put(("asha", "{id}"), Answered {
      command: :leave(box, version),
      answer: :left(box),
    })
  }

  refused = Answered { command: :leave("stranger", 9), answer: :refused(:unknown_box) }
  state.answers.put(("babu", "1"), refused)
  state.recall_departures()
  expect state.lids.departures.all().to_list() == [("gone", 3)]
}

// Nothing that the server does breaks a rule, so only these tests would notice one being weakened.
// Returns the name of the rule that this edit breaks, after one JOIN and one CONFIRM.
fn rule_broken_by(make_edit: fn(edit State)) -> Text? {
  var before = State { lids: empty_lids("red blue") }
  _ = before.handle(("asha", "1"), :join("a", route_of("dadar@10:00-10:30")))
  before.confirmations.put(("asha", "2"), :refused(:outdated))

  var after = copy before, tx = saved_state.fake_tx("", Moment.epoch())
  make_edit(edit after)
  saved_state.run_rules(before, after, edit tx)
  "{(try tx.broken_rule).text()}"
}

fn repaint_a(edit state: State) {
  _ = commands.confirm(edit state.lids, [
    state.lids.change_for("a", route_of("dadar@10:00-10:30"), "blue-dot"),
  ])
}

test "the store refuses a new mark that comes without a confirmation" {
  expect rule_broken_by(state => repaint_a(edit state)) == "only a confirmation changes a mark"
  expect rule_broken_by(state => {
    repaint_a(edit state)
    state.confirmations.put(("asha", "3"), :refused(:outdated))
  }) is none
}

test "the store refuses to change or forget an answer" {
  rule = "an answer is never changed or forgotten"
  other = Answered { command: :leave("a", 1), answer: :left("a") }
  expect rule_broken_by(state => state.answers.remove(("asha", "1"))) == rule
  expect rule_broken_by(state => state.answers.put(("asha", "1"), other)) == rule
  expect rule_broken_by(state => state.confirmations.remove(("asha", "2"))) == rule
  expect rule_broken_by(state => state.confirmations.put(("asha", "2"), other.answer)) == rule
  expect rule_broken_by(state => state.answers.put(("babu", "1"), other)) is none
}
