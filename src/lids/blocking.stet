// A due lid blocks the mark that it holds, and that mark's look-alikes, for each box that it meets.
// A mark can be both free and blocked.
part of lids

// Whether a due lid meets another box on this route, and holds this mark or a look-alike.
pub spec fn Lids.blocks(self, lid: Name, box: Name, journey: Route, mark: Mark) -> Bool {
  lid != box
    and @boxes.row(lid) is some(due)
    and due.held is some(held)
    and route.meet(journey, due.route)
    and @palette.resembles(mark, held)
}

pub spec fn Lids.is_blocked(self, box: Name, journey: Route, mark: Mark) -> Bool {
  any lid: Name { @blocks(lid, box, journey, mark) }
}

pub spec fn Lids.is_first_blocker(self, lid: Name, box: Name, journey: Route, mark: Mark) -> Bool {
  @blocks(lid, box, journey, mark)
    and every other: Name { lid <= other or not @blocks(other, box, journey, mark) }
}

// Whether no box has been given a mark, or taken one to a new route, that a due lid then blocked.
pub spec fn Lids.avoids_held_marks(self, before: Lids) -> Bool {
  every name: Name {
    if @boxes.row(name) is some(now) {
      (before.boxes.row(name) is some(was) and was.route == now.route and was.mark == now.mark)
        or not before.is_blocked(name, now.route, now.mark)
    }
  }
}

// Returns the first other lid, by name, that meets this route and holds this mark or a look-alike.
fn Lids.first_blocker(self, box: Name, journey: Route, mark: Mark) -> Name? {
  claim if result is some(lid) { @is_first_blocker(lid, box, journey, mark) }
  claim (result is not none) == @is_blocked(box, journey, mark)

  holders = @palette.marks_like(mark).flat_map(look_alike => @holders(journey, look_alike))
  blockers = holders.filter(lid => lid != box)
  prove every lid: Name {
    if blockers.has(lid) { @blocks(lid, box, journey, mark) }
  }

  prove every lid: Name {
    if @blocks(lid, box, journey, mark) { blockers.has(lid) }
  }

  blockers.min()
}

// Whether the named lid holds exactly this mark, and meets this route.
spec fn Lids.holds(self, name: Name, journey: Route, mark: Mark) -> Bool {
  @boxes.row(name) is some(box) and box.held == some(mark) and route.meet(journey, box.route)
}

// A reply names the first blocker by name, so unlike `find_wearer`, this can't stop early. It
// gathers the names first, so that each box is read once, however many places it shares.
fn Lids.holders(self, journey: Route, mark: Mark) -> List<Name> {
  claim every name in result { @holds(name, journey, mark) }
  claim every name: Name {
    if @holds(name, journey, mark) { result.has(name) }
  }

  var nearby = Set<Name>()
  for stop in journey {
    nearby.extend(@boxes.all_with_key(it => it.place_and_held, (stop.place, mark)).keys())
  }

  nearby.keys().filter(name => @boxes.get(name) is some(box) and route.meet(journey, box.route))
}
