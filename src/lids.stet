// Every box's route and mark. Only this module can change them, and it never lets two boxes that
// meet have marks that resemble each other.
part lids/clashes, lids/due, lids/blocking, lids/choosing, lids/proposals

import server/store
import ./name { Name }
import ./palette { Mark, Palette }
import ./proposal { Change, Proposal }
import ./refusal { Refusal }
import ./route { Route, Stop }
import ./timetable { Timetable }

// Each change to a box gives it a version that no box has had before. So a request that was held
// up can't match a box that has changed since, even one that has left and joined again.
pub type Version = Int where it >= 0

pub data Lunchbox {
  route: Route,
  mark: Mark,
  version: Version,
  held: Mark? = none,  // while the lid is due to be repainted, the old mark that it may still carry
}

// What a box had when it left. Earlier builds didn't keep its held mark, or even its mark.
pub data Departure { version: Version, mark: Mark?, held: Mark? = none }
  where held is none or mark is not none

pub Departure is store.Row {
  version = 2
  fn upgrade(take old: Version) -> Departure { Departure { version: old, mark: none } }
}

const everywhere = "*"  // No place can have this name.

data BoxIndexes {
  place_and_mark: store.Index<(Name, Mark)>,
  place_and_held: store.Index<(Name, Mark)>,
  due_at: store.Index<Text>,  // each place that a due lid stops at, and `everywhere`
}

BoxIndexes is store.Indexes<Name, Lunchbox> {
  fn add_keys(edit self, _name: Name, box: Lunchbox) {
    claim every key: (Name, Mark) {
      @place_and_mark.has(key)
        == ((old @place_and_mark).has(key)
          or (key.1 == box.mark and box.route.any(stop => stop.place == key.0)))
    }

    claim every key: (Name, Mark) {
      @place_and_held.has(key)
        == ((old @place_and_held).has(key)
          or (some(key.1) == box.held and box.route.any(stop => stop.place == key.0)))
    }

    for stop in box.route { @place_and_mark.add((stop.place, box.mark)) }
    held = box.held else return

    @due_at.add(everywhere)
    for stop in box.route {
      @place_and_held.add((stop.place, held))
      @due_at.add(stop.place)
    }
  }
}

pub type Lids {
  pub readonly palette: Frozen<Palette> = Frozen.of(Palette.empty()),
  pub readonly boxes: store.Table<Name, Lunchbox, store.InMemory, BoxIndexes> = store.Table(),
  last_version: Version = 0,

  // Each box that has left and hasn't come back.
  pub readonly departures: store.Table<Name, Departure> = store.Table(),
}

pub Lids is store.Tables

pub fn Lids.new() -> Lids { Lids {} }

// ## The rule

// A mark that isn't in the palette would have no look-alikes, and so pass for readable.
pub spec fn Lids.has_listed_marks(self) -> Bool {
  every name: Name {
    if @boxes.row(name) is some(box) {
      @palette.marks.has(box.mark) and if box.held is some(held) { @palette.marks.has(held) }
    }
  }
}

// Whether every box that was there before, and still is, has the same mark.
pub spec fn Lids.has_same_marks(self, before: Lids) -> Bool {
  every name: Name {
    if before.boxes.row(name) is some(was) and @boxes.row(name) is some(now) {
      now.mark == was.mark
    }
  }
}

// Whether the named box has the same route, mark and version as before, or is absent as it was.
pub spec fn Lids.has_same_box(self, before: Lids, name: Name) -> Bool {
  identical(@boxes.row(name), before.boxes.row(name))
    and @departures.row(name) == before.departures.row(name)
}

pub spec fn Lids.differs_only_at(self, before: Lids, name: Name) -> Bool {
  identical(@palette, before.palette)
    and every other: Name { other == name or @has_same_box(before, other) }
}

// ## Versions

// Whether the next version will be higher than any that's stored.
pub spec fn Lids.has_issued_its_versions(self) -> Bool {
  every name: Name {
    (@boxes.row(name)?.version else 0) <= @last_version
      and (@departures.row(name)?.version else 0) <= @last_version
  }
}

// How far along the named box is. Leaving comes after the version that's left at, and before the
// next.
spec fn Lids.stage(self, name: Name) -> Int {
  if @boxes.row(name) is some(box) { return 2 * box.version }
  if @departures.row(name) is some(left) { 2 * left.version + 1 } else { -1 }
}

// Whether the named box has joined, moved, left or been given a new mark. Painting isn't a change.
pub spec fn Lids.has_changed(self, before: Lids, name: Name) -> Bool {
  not @has_same_box(before, name) and not @has_painted(before, name)
}

// Whether every box that has changed has gone forward, so that it can't be taken for what it was.
pub spec fn Lids.follows(self, before: Lids) -> Bool {
  every name: Name {
    not @has_changed(before, name) or @stage(name) > before.stage(name)
  }
}

// So what's proved of each change holds for any number of them.
pub proof fn following_is_transitive(first: Lids, second: Lids, third: Lids) {
  require second.follows(first) and third.follows(second)

  claim third.follows(first)
}

// ## Finding marks

// Returns the name of every box that stops at a place, at any time.
pub fn Lids.boxes_at(self, place: Name) -> List<Name> {
  @boxes.all_by(it => it.place_and_mark).under(place).keys()
}

// ## Boxes that come back

// Whether each box that has just left is stored with the mark that it had and any that it held, and
// each that's still away has those that it was stored with.
pub spec fn Lids.remembers_marks(self, before: Lids) -> Bool {
  every name: Name {
    (left, earlier) = (@departures.row(name), before.departures.row(name))
    @boxes.row(name) is not none
      or if before.boxes.row(name) is some(was) {
        left?.mark == some(was.mark) and left?.held == was.held
      } else {
        left?.mark == earlier?.mark and left?.held == earlier?.held
      }
  }
}

// Whether no box has just come back without being due, if its lid may carry another mark that's in
// the palette.
pub spec fn Lids.forgets_no_painting(self, before: Lids) -> Bool {
  every name: Name, mark: Mark {
    if before.boxes.row(name) is none
        and before.departures.row(name) is some(left)
        and (left.mark == some(mark) or left.held == some(mark))
        and @palette.marks.has(mark)
        and @boxes.row(name) is some(now) {
      now.mark == mark or @is_due(name)
    }
  }
}

// Whether the named box left with this mark, and could safely take it on this route.
pub spec fn Lids.can_have_back(self, box: Name, journey: Route, mark: Mark) -> Bool {
  @departures.row(box)?.mark == some(mark)
    and @palette.marks.has(mark)
    and @is_usable(box, journey, mark)
}

// Returns the mark that a box left with. Nothing reserved that while it was away, so it may now be
// out of the palette, or be carried or held by a box on this route, and then the result is none.
fn Lids.mark_to_give_back(self, box: Name, journey: Route) -> Mark? {
  claim every mark: Mark { (result == some(mark)) == @can_have_back(box, journey, mark) }

  mark = try @departures.get(box)?.mark
  is_safe = @palette.marks.has(mark)
    and @find_clash(journey, mark, [box]) is none
    and @first_blocker(box, journey, mark) is none
  if is_safe { mark } else { none }
}

// Returns the mark that a box has to hold if it joins or comes back with this one. That's another
// that its lid may still carry, so a new box has none.
pub fn Lids.held_on_arrival(self, box: Name, given: Mark) -> Mark? {
  claim if result is some(held) {
    held != given
      and @departures.row(box) is some(left)
      and (left.held == some(held) or left.mark == some(held))
  }

  left = try @departures.get(box)
  if left.held is some(held) and held != given and @palette.marks.has(held) { return held }
  if left.mark is some(mark) and mark != given and @palette.marks.has(mark) { mark } else { none }
}

// ## Changes

// A box that has left comes back only if `left_at` is the version that it had then. Otherwise a
// request that was sent before it left could undo that.
pub fn Lids.join(edit self, box: Name, journey: Route, left_at: Version? = none) -> Lunchbox
    fails Refusal {
  claim if (old self).are_readable() { @are_readable() }

  if @boxes.has(box) { fail :exists }
  match (@departures.get(box)?.version, left_at) {
    (none, none) => {}
    (none, some(_)) => fail :unknown_box
    (some(_), none) => fail :has_left
    (some(actual), some(named)) => if actual != named { fail :changed }
  }

  mark = @mark_to_give_back(box, journey) else @usable_mark(box, journey)
  @put(box, journey, mark, @held_on_arrival(box, mark))
}

// Gives a box a new route, if it can keep its mark there.
pub fn Lids.move(edit self, box: Name, version: Version, journey: Route) -> Lunchbox fails Refusal {
  claim if (old self).are_readable() { @are_readable() }

  Lunchbox { mark, held, .. } = @box_at(box, version)
  if held is not none { fail :unpainted(box) }
  if @find_clash(journey, mark, [box]) is not none { fail :no_mark }
  if @first_blocker(box, journey, mark) is some(lid) { fail :unpainted(lid) }
  @put(box, journey, mark)
}

pub fn Lids.leave(edit self, box: Name, version: Version) fails Refusal {
  claim if (old self).are_readable() { @are_readable() }

  Lunchbox { mark, held, .. } = @box_at(box, version)
  @boxes.remove(box)
  @departures.put(box, Departure { version, mark, held })
}

// Records that a box once left at this version, unless something newer is known of it.
pub fn Lids.recall_departure(edit self, box: Name, version: Version) {
  require version <= @last_version

  // A departure with a mark is newer than any that a build failed to record.
  known = @departures.get(box)
  if not @boxes.has(box) and known?.mark is none and (known?.version else -1) < version {
    @departures.put(box, Departure { version, mark: none })
  }
}

fn Lids.box_at(self, box: Name, version: Version) -> Lunchbox fails Refusal {
  found = @boxes.get(box) else fail :unknown_box
  if found.version != version { fail :changed }
  found
}

fn Lids.put(edit self, box: Name, journey: Route, mark: Mark, held: Mark? = none) -> Lunchbox {
  @last_version += 1
  placed = Lunchbox { route: journey, mark, version: @last_version, held }
  @boxes.put(box, placed)
  @departures.remove(box)
  placed
}

// ## Changing the palette

pub type Misfit =
  | unlisted_mark(box: Name, mark: Mark)
  | unlisted_held_mark(box: Name, mark: Mark)
  | clash(box: Name, other: Name)

pub Misfit is Shown {
  fn text(self) -> LogLine {
    match self {
      :unlisted_mark(box, mark) => "box {box} has the mark {mark}, which isn't in it"
      :unlisted_held_mark(box, mark) =>
        "box {box} is still due to be repainted from {mark}, which isn't in it"
      :clash(box, other) => "boxes {box} and {other} meet, and their marks would look alike"
    }
  }
}

// Fails, and changes nothing, if the lids that are already painted don't suit the new palette.
pub fn Lids.adopt(edit self, palette: Frozen<Palette>) fails Misfit {
  claim if succeeds {
    @are_readable() and identical(self, Lids { ..old self, palette })
  }

  claim if fails { identical(self, old self) }

  spec adopted = Lids { ..old self, palette }
  claim succeeds == (adopted.are_readable() and adopted.has_listed_marks())

  var visits = Timetable()
  for row in @boxes.all() {
    invariant every mark: Mark, place: Name, other: Name, stop: Stop {
      visits.lists(mark, place, other, stop)
        == (stop.place == place
          and not _rest.rows_left().has(other)
          and @boxes.row(other) is some(done)
          and done.mark == mark
          and done.route.has(stop))
    }

    (name, box) = (row.key(), row.value())
    if not palette.marks.has(box.mark) { fail :unlisted_mark(name, box.mark) }
    if box.held is some(held) and not palette.marks.has(held) {
      fail :unlisted_held_mark(name, held)
    }

    visits.add(name, box.mark, box.route)
  }

  prove every mark: Mark, place: Name, name: Name, stop: Stop {
    visits.lists(mark, place, name, stop)
      == (stop.place == place
        and @boxes.row(name) is some(box)
        and box.mark == mark
        and box.route.has(stop))
  }

  prove every a: Name, b: Name {
    if @boxes.row(a) is some(first)
        and @boxes.row(b) is some(second)
        and a != b
        and route.meet(first.route, second.route) {
      visits.has_meeting(a, first.mark, b, second.mark)
    }
  }

  prove every a: Name, a_mark: Mark, b: Name, b_mark: Mark {
    if visits.has_meeting(a, a_mark, b, b_mark) {
      @boxes.row(a) is some(first)
        and @boxes.row(b) is some(second)
        and first.mark == a_mark
        and second.mark == b_mark
        and route.meet(first.route, second.route)
    }
  }

  if visits.find_clash(palette) is some((name, other)) { fail :clash(name, other) }
  @palette = palette
}
