// Boxes that leave and come back. One that's away reserves nothing, but its marks are remembered.
part of lids

// ## Leaving

// Whether each box that has just left is stored with the mark that it had and any that it held, and
// each that's still away has those that it was stored with.
pub spec fn Lids.remembers_marks(self, before: Lids) -> Bool {
  every name: Name {
    (left, earlier) = (@departures.row(name), before.departures.row(name))
    @boxes.row(name) is not none
      or if before.boxes.row(name) is some(was) {
        left?.mark == some(was.mark) and left?.held == was.held
      } else {
        left?.mark == earlier?.mark and left?.held == earlier?.held
      }
  }
}

pub fn Lids.leave(edit self, box: Name, version: Version) fails Refusal {
  claim if (old self).are_readable() { @are_readable() }

  Lunchbox { mark, held, .. } = @box_at(box, version)
  @boxes.remove(box)
  @departures.put(box, Departure { version, mark, held })
}

// Records that a box once left at this version, unless something newer is known of it.
pub fn Lids.recall_departure(edit self, box: Name, version: Version) {
  require version <= @last_version

  // A departure with a mark is newer than any that a build failed to record.
  known = @departures.get(box)
  if not @boxes.has(box) and known?.mark is none and (known?.version else -1) < version {
    @departures.put(box, Departure { version, mark: none })
  }
}

// ## Coming back

// Brings a box back, with its old mark if it can have that, and otherwise with the simplest usable
// one. Returns none, and changes nothing, if no mark is free.
pub fn Lids.rejoin(edit self, box: Name, left_at: Version, journey: Route) -> Lunchbox?
    fails Refusal {
  claim if (old self).are_readable() { @are_readable() }

  if @boxes.has(box) { fail :exists }
  left = @departures.get(box) else fail :unknown_box
  if left.version != left_at { fail :changed }

  mark = try (@mark_to_give_back(box, journey) else @usable_mark(box, journey))
  @put(box, journey, mark, @held_on_arrival(box, mark))
}

// Whether the named box left with this mark, and could safely take it on this route.
pub spec fn Lids.can_have_back(self, box: Name, journey: Route, mark: Mark) -> Bool {
  @departures.row(box)?.mark == some(mark)
    and @palette.marks.has(mark)
    and @is_usable(box, journey, mark)
}

// Returns the mark that a box left with. Nothing reserved that while it was away, so it may now be
// out of the palette, or be carried or held by a box on this route, and then the result is none.
fn Lids.mark_to_give_back(self, box: Name, journey: Route) -> Mark? {
  claim every mark: Mark { (result == some(mark)) == @can_have_back(box, journey, mark) }

  mark = try @departures.get(box)?.mark
  is_safe = @palette.marks.has(mark)
    and @find_clash(journey, mark, [box]) is none
    and @first_blocker(box, journey, mark) is none
  if is_safe { mark } else { none }
}

// Whether no box has just come back without being due, if its lid may carry another mark that's in
// the palette.
pub spec fn Lids.forgets_no_painting(self, before: Lids) -> Bool {
  every name: Name, mark: Mark {
    if before.boxes.row(name) is none
        and before.departures.row(name) is some(left)
        and (left.mark == some(mark) or left.held == some(mark))
        and @palette.marks.has(mark)
        and @boxes.row(name) is some(now) {
      now.mark == mark or @is_due(name)
    }
  }
}

// Returns the mark that a box has to hold if it joins or comes back with this one. That's another
// that its lid may still carry, so a new box has none.
pub fn Lids.held_on_arrival(self, box: Name, given: Mark) -> Mark? {
  claim if result is some(held) {
    held != given
      and @departures.row(box) is some(left)
      and (left.held == some(held) or left.mark == some(held))
  }

  left = try @departures.get(box)
  if left.held is some(held) and held != given and @palette.marks.has(held) { return held }
  if left.mark is some(mark) and mark != given and @palette.marks.has(mark) { mark } else { none }
}
