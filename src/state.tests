import ./helpers { empty_lids, lids_with, route_of }

test "a carrier at their quota still gets old answers, and other carriers go on" {
  var state = State { lids: empty_lids("red blue") }
  first: Command = :join("a", route_of("dadar@10:00-10:30"))
  second: Command = :join("b", route_of("dadar@10:00-10:30"))
  answer = state.handle(("asha", "0"), first)
  for id in 1..max_requests_per_carrier {
    expect state.handle(("asha", "{id}"), first) == :refused(:exists)
  }

  expect state.handle(("asha", "more"), second) == :refused(:quota)
  expect state.handle(("asha", "0"), first) == answer
  expect state.handle(("babu", "0"), second) is :marked(..)
}

test "departures that an older build didn't record are recalled from its answers" {
  boxes = ["a p@10:00-10:30", "b q@10:00-10:30", "c r@10:00-10:30", "back s@10:00-10:30"]
  var state = State { lids: lids_with("red", boxes) }
  for id, (box, version) in [("gone", 1), ("gone", 3), ("gone", 2), ("back", 1)] {
    state.answers.put(("asha", "{id}"), Answered {
      command: :leave(box, version),
      answer: :left(box),
    })
  }

  refused = Answered { command: :leave("stranger", 9), answer: :refused(:unknown_box) }
  state.answers.put(("babu", "1"), refused)
  state.recall_departures()
  expect state.lids.departures.all().to_list() == [("gone", 3)]
}
