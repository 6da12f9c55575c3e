// When the boxes with each mark are at each place. It looks for a clash among all the boxes at
// once, where asking the store about each in turn could read every box thousands of times.
import ./name { Name }
import ./palette { Mark, Palette }
import ./route { Route, Stop }

// There may be millions, so a box's visits share its name.
data Visit { box: Frozen<Name>, stop: Stop }

// The visits are found by their box's mark, and then by their place.
pub type Timetable { visits: Map<Mark, Map<Name, List<Visit>>> = Map() }

pub fn Timetable.new() -> Timetable { Timetable {} }

pub spec fn Timetable.lists(self, mark: Mark, place: Name, box: Name, stop: Stop) -> Bool {
  @visits.get(mark) is some(places)
    and places.get(place) is some(visits)
    and visits.any(visit => visit.box.value == box and visit.stop == stop)
}

pub fn Timetable.add(edit self, box: Name, mark: Mark, journey: Route) {
  claim every worn: Mark, place: Name, name: Name, stop: Stop {
    @lists(worn, place, name, stop)
      == ((old self).lists(worn, place, name, stop)
        or (worn == mark and place == stop.place and name == box and journey.has(stop)))
  }

  shared_name = Frozen.of(box)
  for done, next in journey {
    invariant every worn: Mark, place: Name, name: Name, stop: Stop {
      @lists(worn, place, name, stop)
        == ((old self).lists(worn, place, name, stop)
          or (worn == mark and place == stop.place and name == box and journey[..done].has(stop)))
    }

    @visits
      .get_or_insert(mark, Map())
      .get_or_insert(next.place, [])
      .push(Visit { box: shared_name, stop: next })
  }
}

// Whether two boxes with these marks are ever at one place at the same time.
pub spec fn Timetable.has_meeting(self, a: Name, a_mark: Mark, b: Name, b_mark: Mark) -> Bool {
  a != b and any place: Name, a_stop: Stop, b_stop: Stop {
    @lists(a_mark, place, a, a_stop)
      and @lists(b_mark, place, b, b_stop)
      and a_stop.overlaps(b_stop)
  }
}

// Returns two boxes that meet, and whose marks resemble each other in this palette.
pub fn Timetable.find_clash(self, palette: Palette) -> (Name, Name)? {
  claim if result is some((a, b)) {
    any a_mark: Mark, b_mark: Mark {
      palette.resembles(a_mark, b_mark) and @has_meeting(a, a_mark, b, b_mark)
    }
  }

  claim if result is none {
    every a: Name, a_mark: Mark, b: Name, b_mark: Mark {
      not (palette.resembles(a_mark, b_mark) and @has_meeting(a, a_mark, b, b_mark))
    }
  }

  for mark, _ in @visits {
    invariant every a: Name, a_mark: Mark, b: Name, b_mark: Mark {
      _rest.has(a_mark)
        or not (palette.resembles(a_mark, b_mark) and @has_meeting(a, a_mark, b, b_mark))
    }

    for look_alike in palette.marks_like(mark) {
      if @find_meeting(mark, look_alike) is some(pair) { return pair }
    }
  }

  none
}

fn Timetable.find_meeting(self, a_mark: Mark, b_mark: Mark) -> (Name, Name)? {
  claim if result is some((a, b)) { @has_meeting(a, a_mark, b, b_mark) }
  claim if result is none {
    every a: Name, b: Name { not @has_meeting(a, a_mark, b, b_mark) }
  }

  (a_places, b_places) = (try @visits.get(a_mark), try @visits.get(b_mark))
  for place, a_visits in a_places {
    invariant every at: Name, a: Name, a_stop: Stop, b: Name, b_stop: Stop {
      _rest.has(at)
        or a == b
        or not (@lists(a_mark, at, a, a_stop)
          and @lists(b_mark, at, b, b_stop)
          and a_stop.overlaps(b_stop))
    }

    b_visits = b_places.get(place) else continue
    if find_overlap(a_visits, b_visits) is some((a, b)) { return (a.box.value, b.box.value) }
  }

  none
}

fn find_overlap(visits: [Visit], others: [Visit]) -> (Visit, Visit)? {
  claim if result is some((a, b)) {
    visits.has(a) and others.has(b) and a.box != b.box and a.stop.overlaps(b.stop)
  } else {
    every a in visits {
      every b in others { a.box == b.box or not a.stop.overlaps(b.stop) }
    }
  }

  for a in visits {
    for b in others {
      if a.stop.overlaps(b.stop) and a.box != b.box { return (a, b) }
    }
  }

  none
}
