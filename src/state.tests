import ./helpers { empty_lids, route_of }

test "a carrier at their quota still gets old answers, and other carriers go on" {
  var state = State { lids: empty_lids("red blue") }
  first: Command = :join("a", route_of("dadar@10:00-10:30"))
  second: Command = :join("b", route_of("dadar@10:00-10:30"))
  answer = state.handle(("asha", "0"), first)
  for id in 1..max_requests_per_carrier {
    expect state.handle(("asha", "{id}"), first) == :refused(:exists)
  }

  expect state.handle(("asha", "more"), second) == :refused(:quota)
  expect state.handle(("asha", "0"), first) == answer
  expect state.handle(("babu", "0"), second) is :marked(..)
}
