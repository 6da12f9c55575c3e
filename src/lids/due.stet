// A lid is due from when it's given a new mark until that's reported painted. Meanwhile it holds
// the old mark, which it may still carry.
part of lids

pub spec fn Lids.is_due(self, name: Name) -> Bool {
  @boxes.row(name) is some(box) and box.held is not none
}

// Whether the named box is as it was, except that its lid is no longer due.
pub spec fn Lids.has_painted(self, before: Lids, name: Name) -> Bool {
  before.boxes.row(name) is some(was)
    and @boxes.row(name) == some(Lunchbox { ..was, held: none })
    and @departures.row(name) == before.departures.row(name)
}

// Whether each lid with a new mark holds its old one, no other has come due except by coming back,
// and each that was due is as it was, or has been painted, or has left.
pub spec fn Lids.tracks_old_marks(self, before: Lids) -> Bool {
  every name: Name {
    if @boxes.row(name) is some(now) {
      if before.is_due(name) {
        not @has_changed(before, name)
      } else if before.boxes.row(name) is some(was) {
        now.held == if was.mark == now.mark { none } else { some(was.mark) }
      } else {
        now.held == before.held_on_arrival(name, now.mark)
      }
    }
  }
}

// Records that a due lid has been painted, and returns its new mark. It keeps its version.
pub fn Lids.report_painted(edit self, box: Name, version: Version) -> Mark fails Refusal {
  claim if (old self).are_readable() { @are_readable() }

  found = @box_at(box, version)
  if found.held is none { fail :not_due }
  @boxes.put(box, Lunchbox { ..found, held: none })
  found.mark
}

// ## Listing them

// Counts the due lids that stop at a place, or with none, all of them.
pub fn Lids.count_due(self, place: Name?) -> Int {
  @boxes.count_by(it => it.due_at, due_key(place))
}

// Returns the first of those lids by name, up to `limit`, whose names come after `after`.
pub fn Lids.list_due(self, place: Name?, after: Name?, limit: Int) -> List<(Name, Lunchbox)> {
  @boxes.all_with_key(it => it.due_at, due_key(place)).after(after).limit(limit).to_list()
}

fn due_key(place: Name?) -> Text { place else everywhere }

// ## Whether a box has to wait for one

spec fn Lids.may_carry(self, name: Name, mark: Mark) -> Bool {
  @boxes.row(name) is some(box) and (box.mark == mark or box.held == some(mark))
}

// Whether two boxes meet, and may be carrying these marks, which look alike.
spec fn Lids.may_be_confused(self, a: Name, a_mark: Mark, b: Name, b_mark: Mark) -> Bool {
  a != b
    and @boxes.row(a) is some(first)
    and @boxes.row(b) is some(second)
    and route.meet(first.route, second.route)
    and @may_carry(a, a_mark)
    and @may_carry(b, b_mark)
    and @palette.resembles(a_mark, b_mark)
}

// Whether a lid's old mark is part of a clash between the named box and another.
spec fn Lids.holds_up(self, lid: Name, name: Name) -> Bool {
  @boxes.row(lid)?.held is some(held)
    and if lid == name {
      any other: Name, mark: Mark { @may_be_confused(name, held, other, mark) }
    } else {
      any mark: Mark { @may_be_confused(name, mark, lid, held) }
    }
}

// Returns the first due lid whose old mark could make this box look like one that it meets. That
// may be its own.
pub fn Lids.lid_to_wait_for(self, name: Name) -> Name? fails Refusal {
  claim if @boxes.row(name) is none { fails :unknown_box } else { succeeds }
  claim if succeeds and result is some(lid) {
    @holds_up(lid, name) and every other: Name { lid <= other or not @holds_up(other, name) }
  }

  // A box that's clear looks like none that it meets, whichever lids have been painted.
  claim if succeeds and result is none and @are_readable() {
    every mine: Mark, other: Name, theirs: Mark { not @may_be_confused(name, mine, other, theirs) }
  }

  box = @boxes.get(name) else fail :unknown_box
  var culprits = List<Name>()
  if @first_blocker(name, box.route, box.mark) is some(lid) { culprits.push(lid) }
  if box.held is some(held) {
    if @first_blocker(name, box.route, held) is some(lid) { culprits.extend([lid, name]) }
    if @find_clash(box.route, held, [name]) is not none { culprits.push(name) }
  }

  culprits.min()
}
