// Every box's route and mark. Only this module can change them, and it never lets two boxes that
// meet have marks that resemble each other. This file has what's stored, and how a box joins or
// moves. Each part has one other subject, with its rules and the code that follows them.
part lids/clashes, lids/due, lids/blocking, lids/choosing
part lids/returns, lids/proposals, lids/versions, lids/new_palette

import server/store
import ./name { Name }
import ./palette { Mark, Palette }
import ./proposal { Change, Proposal }
import ./refusal { Refusal }
import ./route { Route, Stop }
import ./timetable { Timetable }

// Each change to a box gives it a version that no box has had before. So a request that was held
// up can't match a box that has changed since, even one that has left and joined again.
pub type Version = Int where it >= 0

pub data Lunchbox {
  route: Route,
  mark: Mark,
  version: Version,
  held: Mark? = none,  // while the lid is due to be repainted, the old mark that it may still carry
}

// What a box had when it left. Earlier builds didn't keep its held mark, or even its mark.
pub data Departure { version: Version, mark: Mark?, held: Mark? = none }
  where held is none or mark is not none

pub Departure is store.Row {
  version = 2
  fn upgrade(take old: Version) -> Departure { Departure { version: old, mark: none } }
}

const everywhere = "*"  // No place can have this name.

data BoxIndexes {
  place_and_mark: store.Index<(Name, Mark)>,
  place_and_held: store.Index<(Name, Mark)>,
  due_at: store.Index<Text>,  // each place that a due lid stops at, and `everywhere`
}

BoxIndexes is store.Indexes<Name, Lunchbox> {
  fn add_keys(edit self, _name: Name, box: Lunchbox) {
    claim every key: (Name, Mark) {
      @place_and_mark.has(key)
        == ((old @place_and_mark).has(key)
          or (key.1 == box.mark and box.route.any(stop => stop.place == key.0)))
    }

    claim every key: (Name, Mark) {
      @place_and_held.has(key)
        == ((old @place_and_held).has(key)
          or (some(key.1) == box.held and box.route.any(stop => stop.place == key.0)))
    }

    for stop in box.route { @place_and_mark.add((stop.place, box.mark)) }
    held = box.held else return

    @due_at.add(everywhere)
    for stop in box.route {
      @place_and_held.add((stop.place, held))
      @due_at.add(stop.place)
    }
  }
}

pub type Lids {
  pub readonly palette: Frozen<Palette> = Frozen.of(Palette.empty()),
  pub readonly boxes: store.Table<Name, Lunchbox, store.InMemory, BoxIndexes> = store.Table(),
  last_version: Version = 0,

  // Each box that has left and hasn't come back.
  pub readonly departures: store.Table<Name, Departure> = store.Table(),
}

pub Lids is store.Tables

pub fn Lids.new() -> Lids { Lids {} }

// ## Looking boxes up

fn Lids.box_at(self, box: Name, version: Version) -> Lunchbox fails Refusal {
  found = @boxes.get(box) else fail :unknown_box
  if found.version != version { fail :changed }
  found
}

// Returns the name of every box that stops at a place, at any time.
pub fn Lids.boxes_at(self, place: Name) -> List<Name> {
  @boxes.all_by(it => it.place_and_mark).under(place).keys()
}

// ## Comparing with an earlier state

// Whether every box that was there before, and still is, has the same mark.
pub spec fn Lids.has_same_marks(self, before: Lids) -> Bool {
  every name: Name {
    if before.boxes.row(name) is some(was) and @boxes.row(name) is some(now) {
      now.mark == was.mark
    }
  }
}

// Whether the named box has the same route, mark and version as before, or is absent as it was.
pub spec fn Lids.has_same_box(self, before: Lids, name: Name) -> Bool {
  identical(@boxes.row(name), before.boxes.row(name))
    and @departures.row(name) == before.departures.row(name)
}

pub spec fn Lids.differs_only_at(self, before: Lids, name: Name) -> Bool {
  identical(@palette, before.palette)
    and every other: Name { other == name or @has_same_box(before, other) }
}

// ## Placing a box

// Gives a new box the simplest usable mark. Returns none, and changes nothing, if no mark is free.
pub fn Lids.join(edit self, box: Name, journey: Route) -> Lunchbox? fails Refusal {
  claim if (old self).are_readable() { @are_readable() }

  if @boxes.has(box) { fail :exists }

  // This request may have been sent before the box left, and mustn't undo that.
  if @departures.has(box) { fail :has_left }
  @put(box, journey, try @usable_mark(box, journey))
}

// Gives a box a new route. Returns none, and changes nothing, if its mark isn't free there.
pub fn Lids.move(edit self, box: Name, version: Version, journey: Route) -> Lunchbox?
    fails Refusal {
  claim if (old self).are_readable() { @are_readable() }

  Lunchbox { mark, held, .. } = @box_at(box, version)
  if held is not none { fail :unpainted(box) }
  if @find_clash(journey, mark, [box]) is not none { return none }
  if @first_blocker(box, journey, mark) is some(lid) { fail :unpainted(lid) }
  @put(box, journey, mark)
}

fn Lids.put(edit self, box: Name, journey: Route, mark: Mark, held: Mark? = none) -> Lunchbox {
  @last_version += 1
  placed = Lunchbox { route: journey, mark, version: @last_version, held }
  @boxes.put(box, placed)
  @departures.remove(box)
  placed
}
