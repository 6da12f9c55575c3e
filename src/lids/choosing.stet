// Chooses a mark for a box that needs one. A mark is usable if it's free and isn't blocked, and of
// two marks, the simpler is the one that comes first in the palette.
part of lids

spec fn Lids.is_usable(self, box: Name, journey: Route, mark: Mark) -> Bool {
  @is_free(box, journey, mark) and not @is_blocked(box, journey, mark)
}

pub spec fn Lids.has_free_mark(self, box: Name, journey: Route) -> Bool {
  any mark in @palette.marks { @is_free(box, journey, mark) }
}

pub spec fn Lids.has_usable_mark(self, box: Name, journey: Route) -> Bool {
  any mark in @palette.marks { @is_usable(box, journey, mark) }
}

spec fn Lids.is_simplest_free(self, box: Name, journey: Route, mark: Mark) -> Bool {
  @palette.is_simplest(mark, other => @is_free(box, journey, other))
}

pub spec fn Lids.is_simplest_usable(self, box: Name, journey: Route, mark: Mark) -> Bool {
  @palette.is_simplest(mark, other => @is_usable(box, journey, other))
}

// Whether this is the first lid that blocks the simplest free mark.
pub spec fn Lids.blocks_simplest(self, lid: Name, box: Name, journey: Route) -> Bool {
  any mark in @palette.marks {
    @is_simplest_free(box, journey, mark) and @is_first_blocker(lid, box, journey, mark)
  }
}

// Returns the simplest mark that's free for the named box on this route.
fn Lids.free_mark(self, box: Name, journey: Route) -> Mark? {
  claim if result is some(mark) { @is_simplest_free(box, journey, mark) }
  claim (result is not none) == @has_free_mark(box, journey)

  @palette.simplest_unlike(mark => @find_wearer(journey, mark, [box]) is not none)
}

// Returns the simplest usable mark, or none if no mark is free. Fails if the free ones are all
// blocked.
pub fn Lids.usable_mark(self, box: Name, journey: Route) -> Mark? fails Refusal {
  claim (succeeds and result is not none) == @has_usable_mark(box, journey)
  claim if succeeds and result is some(mark) { @is_simplest_usable(box, journey, mark) }
  claim (succeeds and result is none) == not @has_free_mark(box, journey)
  claim if fails {
    fails :unpainted(lid) and @blocks_simplest(lid, box, journey)
  }

  simplest = try @free_mark(box, journey)
  blocker = @first_blocker(box, journey, simplest) else return simplest
  usable = @palette.simplest_unlike(mark => {
    @find_wearer(journey, mark, [box]) is not none or @holders(journey, mark).any(lid => lid != box)
  })

  if usable is none { fail :unpainted(blocker) }
  usable
}
