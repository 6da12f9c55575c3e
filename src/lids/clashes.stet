// The main rule. Two boxes clash if they meet and their marks resemble each other. A mark is free
// for a box if it would clash with no other.
part of lids

// Whether the named box could be confused with one that had this route and mark.
pub spec fn Lids.clashes(self, name: Name, journey: Route, mark: Mark) -> Bool {
  @boxes.row(name) is some(box)
    and route.meet(journey, box.route)
    and @palette.resembles(mark, box.mark)
}

// Whether no other box stands in the way of the named one having this route and mark.
pub spec fn Lids.is_free(self, name: Name, journey: Route, mark: Mark) -> Bool {
  every other: Name { other == name or not @clashes(other, journey, mark) }
}

spec fn Lids.can_keep_mark(self, name: Name, journey: Route) -> Bool {
  @boxes.row(name) is some(own) and @is_free(name, journey, own.mark)
}

// No two boxes that meet have the same mark or look-alikes.
pub spec fn Lids.are_readable(self) -> Bool {
  every name: Name {
    if @boxes.row(name) is some(box) { @is_free(name, box.route, box.mark) }
  }
}

// Returns a box that would be confused with one that had this route and mark.
pub fn Lids.find_clash(self, journey: Route, mark: Mark, ignoring: [Name]) -> Name? {
  claim if result is some(found) { @clashes(found, journey, mark) and not ignoring.has(found) }
  claim if result is none {
    every other: Name { ignoring.has(other) or not @clashes(other, journey, mark) }
  }

  for look_alike in @palette.marks_like(mark) {
    if @find_wearer(journey, look_alike, ignoring) is some(found) { return found }
  }

  none
}

// Whether the named box has exactly this mark, and meets this route.
spec fn Lids.wears(self, name: Name, journey: Route, mark: Mark) -> Bool {
  @boxes.row(name) is some(box) and box.mark == mark and route.meet(journey, box.route)
}

// Any wearer will do, and there usually is one, so this stops at the first that it finds. Gathering
// the names at every stop first, as `holders` does, would be wasted work on a busy line.
fn Lids.find_wearer(self, journey: Route, mark: Mark, ignoring: [Name]) -> Name? {
  claim if result is some(found) { @wears(found, journey, mark) and not ignoring.has(found) }
  claim if result is none {
    every other: Name { ignoring.has(other) or not @wears(other, journey, mark) }
  }

  // Reading a box is the slow part, so each is read once, however many places it shares.
  var passed = Set<Name>()
  for done, stop in journey {
    invariant every name in passed { ignoring.has(name) or not @wears(name, journey, mark) }
    invariant every name: Name {
      passed.has(name) or every i in 0..done {
        not (@boxes.row(name) is some(box)
          and box.mark == mark
          and box.route.any(theirs => theirs.place == journey[i].place))
      }
    }

    names = @boxes.all_with_key(it => it.place_and_mark, (stop.place, mark)).keys()
    spec earlier = passed
    for tried, name in names {
      invariant every other in earlier { passed.has(other) }
      invariant every i in 0..tried { passed.has(names[i]) }

      if not passed.add(name) or ignoring.has(name) { continue }
      if @boxes.get(name) is some(box) and route.meet(journey, box.route) { return name }
    }
  }

  none
}
