// Chooses a mark for a box that needs one. A mark is usable if it's free and isn't blocked, and of
// two marks, the simpler is the one that comes first in the palette.
part of lids

pub spec fn Lids.has_free_mark(self, name: Name, journey: Route) -> Bool {
  any mark in @palette.marks { @is_free(name, journey, mark) }
}

// Whether a mark is free, and none that comes before it in the palette is.
pub spec fn Lids.is_simplest(self, name: Name, journey: Route, mark: Mark) -> Bool {
  @is_free(name, journey, mark) and any at in 0..@palette.marks.size {
    @palette.marks[at] == mark
      and every earlier in 0..at { not @is_free(name, journey, @palette.marks[earlier]) }
  }
}

// Whether this is the first lid that blocks the simplest free mark.
pub spec fn Lids.blocks_simplest(self, lid: Name, box: Name, journey: Route) -> Bool {
  any mark in @palette.marks {
    @is_simplest(box, journey, mark) and @is_first_blocker(lid, box, journey, mark)
  }
}

spec fn Lids.is_usable(self, box: Name, journey: Route, mark: Mark) -> Bool {
  @is_free(box, journey, mark) and not @is_blocked(box, journey, mark)
}

pub spec fn Lids.has_usable_mark(self, box: Name, journey: Route) -> Bool {
  any mark in @palette.marks { @is_usable(box, journey, mark) }
}

pub spec fn Lids.is_simplest_usable(self, box: Name, journey: Route, mark: Mark) -> Bool {
  @is_usable(box, journey, mark) and any at in 0..@palette.marks.size {
    @palette.marks[at] == mark
      and every earlier in 0..at { not @is_usable(box, journey, @palette.marks[earlier]) }
  }
}

// Returns the simplest mark that the named box could have on this route.
pub fn Lids.free_mark(self, box: Name, journey: Route) -> Mark? {
  claim if result is some(mark) { @is_simplest(box, journey, mark) }
  claim (result is not none) == @has_free_mark(box, journey)

  @first_open_mark(box, journey, counts_held: false)
}

// Returns the simplest free mark that isn't blocked.
pub fn Lids.usable_mark(self, box: Name, journey: Route) -> Mark fails Refusal {
  claim succeeds == @has_usable_mark(box, journey)
  claim if succeeds { @is_simplest_usable(box, journey, result) }
  claim (fails :no_mark) == not @has_free_mark(box, journey)
  claim if fails and @has_free_mark(box, journey) {
    fails :unpainted(lid) and @blocks_simplest(lid, box, journey)
  }

  simplest = @free_mark(box, journey) else fail :no_mark
  lid = @first_blocker(box, journey, simplest) else return simplest
  @first_open_mark(box, journey, counts_held: true) else fail :unpainted(lid)
}

// Whether a mark is free, and if held marks count, isn't blocked either.
spec fn Lids.is_open(self, box: Name, journey: Route, mark: Mark, counts_held: Bool) -> Bool {
  if counts_held { @is_usable(box, journey, mark) } else { @is_free(box, journey, mark) }
}

// Looking a mark up can be slow, so that's done once for each, however many look like it.
fn Lids.first_open_mark(self, box: Name, journey: Route, counts_held: Bool) -> Mark? {
  claim if result is some(mark) {
    @is_open(box, journey, mark, counts_held) and any at in 0..@palette.marks.size {
      @palette.marks[at] == mark and every earlier in 0..at {
        not @is_open(box, journey, @palette.marks[earlier], counts_held)
      }
    }
  } else {
    every mark in @palette.marks { not @is_open(box, journey, mark, counts_held) }
  }

  var known = Map<Mark, Bool>()
  for done, mark in @palette.marks {
    invariant every other, answer in known {
      answer == @has_taken(box, journey, other, counts_held)
    }

    invariant every earlier in 0..done {
      not @is_open(box, journey, @palette.marks[earlier], counts_held)
    }

    var is_open = true
    look_alikes = @palette.marks_like(mark)
    for tried, look_alike in look_alikes {
      invariant is_open
        and every i in 0..tried { not @has_taken(box, journey, look_alikes[i], counts_held) }

      is_open = not known.get_or_insert_by(
        look_alike,
        () => @is_taken(box, journey, look_alike, counts_held),
      )
      if not is_open { break }
    }

    if is_open { return mark }
  }

  none
}

// Whether another box on this route has exactly this mark, or if held marks count, holds it.
spec fn Lids.has_taken(self, box: Name, journey: Route, mark: Mark, counts_held: Bool) -> Bool {
  any other: Name {
    other != box
      and (@wears(other, journey, mark) or (counts_held and @holds(other, journey, mark)))
  }
}

fn Lids.is_taken(self, box: Name, journey: Route, mark: Mark, counts_held: Bool) -> Bool {
  claim result == @has_taken(box, journey, mark, counts_held)

  @find_wearer(journey, mark, [box]) is not none
    or (counts_held and @holders(journey, mark).any(lid => lid != box))
}
