// Searches for the fewest lids to repaint, when no mark is free for a box.
//
// Giving the box a mark displaces the boxes that it meets whose marks resemble that one. Each of
// them then needs a new mark, which may displace others in turn. The search tries every such chain
// with one other lid, then with two, and so on. A lid that's due is never displaced, and no box
// that meets it is given its old mark.
import ./lids { Lids }
import ./name { Name }
import ./palette { Mark }
import ./proposal { Change, Proposal, max_other_lids }
import ./route { Route, Stop }

// Other changes wait for the search, and where there's no room it could go on for hours. So it
// gives up after this many steps. They're counted, not timed, so that a result can be repeated.
const max_steps = 10_000_000
const steps_per_visitor = 20  // Finding a box at a place costs about this many.

type BoxIndex = Size   // a position in Search.boxes
type MarkIndex = Size  // a position in the palette

const newcomer: BoxIndex = 0  // the box that's joining, moving or coming back

// `mark` is the one that it has now, or that it left with. A new box has none.
data KnownBox { name: Name, route: Route, mark: MarkIndex?, held: MarkIndex? }
data Visit { box: BoxIndex, stop: Stop }

// What stands in the way of one box having one mark.
data Obstacles {
  clashing: List<BoxIndex> = [],  // the boxes that it meets whose own marks resemble that one
  has_due_clash: Bool = false,    // whether one of those is due, and so can't be displaced
  is_blocked: Bool = false,       // whether a due lid that it meets holds the mark or a look-alike
}

// The boxes that one box meets.
data Neighbors {
  boxes: Set<BoxIndex>,
  obstacles: List<Obstacles>,   // for each mark
  free_marks: List<MarkIndex>,  // the marks that clash with none of them
}

type Search {
  lids: read Lids,
  steps_left: Int,
  mark_indexes: Map<Mark, MarkIndex>,
  marks_like: List<List<MarkIndex>>,

  // These are read from the store as they're needed.
  boxes: List<KnownBox> = [],
  box_indexes: Map<Name, BoxIndex> = Map(),
  visits: Map<Name, Frozen<List<Visit>>> = Map(),
  neighbors: Map<BoxIndex, Frozen<Neighbors>> = Map(),

  // The boxes that need a mark, and the marks that have been chosen for the first few of them.
  chain: List<BoxIndex> = [newcomer],
  chosen: List<MarkIndex> = [],
}

// Returns none if it finds no way to put the box on this route. Where it makes no difference to the
// other lids, a box that's moving or coming back keeps its own mark.
pub fn search(lids: Lids, box: Name, journey: Route, steps: Int = max_steps) -> Proposal? {
  claim if result is some(changes) { lids.is_proposal_for(changes, box, journey) }

  var state = Search(lids, steps)
  _ = state.add_box(box, journey, own_mark(lids, box), none)
  for other_lids in 1..=max_other_lids {
    if state.complete_chain(1 + other_lids) {
      return proposal_for(lids, box, journey, state.chosen_marks())
    }
  }

  none
}

// The palette may have dropped the mark of a box that's away.
fn own_mark(lids: Lids, box: Name) -> Mark? {
  mark = try (lids.boxes.get(box)?.mark else lids.departures.get(box)?.mark)
  if lids.palette.marks.has(mark) { mark } else { none }
}

// This takes only names and marks from the search, so that a mistake there can't change a route.
fn proposal_for(lids: Lids, box: Name, journey: Route, chosen: [(Name, Mark)]) -> Proposal {
  claim lids.is_proposal_for(result, box, journey)

  var changes: List<Change> = [lids.change_for(box, journey, chosen[0].1)]
  for (other, mark) in chosen[1..] {
    displaced = lids.boxes.get(other) else panic("only a box that's stored can be displaced")
    changes.push(lids.change_for(other, displaced.route, mark))
  }

  changes
}

fn Search.new(lids: read Lids, steps: Int) -> Search {
  var mark_indexes = Map<Mark, MarkIndex>()
  for index, mark in lids.palette.marks { mark_indexes[mark] = index }

  marks_like = lids.palette.marks.map(mark => {
    lids.palette.marks_like(mark).map(other => mark_indexes[other])
  })

  Search { lids, steps_left: steps, mark_indexes, marks_like }
}

// ## Trying chains

// Chooses marks for the rest of the chain, and lets that grow to `limit` boxes. If it can't, it
// returns false and leaves the chain as it was.
// allow(may-not-terminate): each call chooses one more mark, and there are at most `limit` to choose.
fn Search.complete_chain(edit self, limit: Size) -> Bool {
  box = @chain.get(@chosen.size) else return true
  neighbors = @neighbors_of(box)
  ruled_out = @marks_ruled_out(box)
  @steps_left -= ruled_out.size
  size_before = @chain.size
  for mark in @marks_to_try(box, neighbors, size_before < limit) {
    @steps_left -= 1
    if @steps_left < 0 { return false }
    Obstacles { clashing, has_due_clash, is_blocked } = neighbors.obstacles[mark]
    if clashing.size >= limit or has_due_clash or is_blocked or ruled_out.has(mark) { continue }

    for other in clashing { @chain.push_unique(other) }
    @chosen.push(mark)
    if @chain.size <= limit and @complete_chain(limit) { return true }
    _ = @chosen.pop()
    @chain.truncate(size_before)
  }

  false
}

// Returns the marks that resemble one that's been chosen for a box which this one meets.
fn Search.marks_ruled_out(self, box: BoxIndex) -> List<MarkIndex> {
  var ruled_out = List<MarkIndex>()
  for position, mark in @chosen {
    if @neighbors[@chain[position]].boxes.has(box) { ruled_out.extend(@marks_like[mark]) }
  }

  ruled_out
}

fn Search.marks_to_try(
  self,
  box: BoxIndex,
  neighbors: Neighbors,
  can_displace: Bool,
) -> List<MarkIndex> {
  var marks = List<MarkIndex>()
  if box == newcomer and @boxes[box].mark is some(own) { marks.push(own) }
  if can_displace {
    all = List.filled_by(@marks_like.size, mark => MarkIndex(mark))
    return marks + all.filter(mark => not marks.has(mark))
  }

  // Then only a mark that's free will do, or one that a box in the chain is about to free.
  marks.extend(neighbors.free_marks)
  for other in @chain[1..] {
    if @boxes[other].mark is some(freed) { marks.extend(@marks_like[freed]) }
  }

  marks
}

// Returns each box in the chain with its new mark, starting with the newcomer.
fn Search.chosen_marks(self) -> List<(Name, Mark)> {
  List.filled_by(@chain.size, position => {
    (@boxes[@chain[position]].name, @lids.palette.marks[@chosen[position]])
  })
}

// ## Reading the neighborhood

fn Search.neighbors_of(edit self, box: BoxIndex) -> Frozen<Neighbors> {
  if @neighbors.get(box) is some(known) { return known }

  var obstacles = List.filled_by(@marks_like.size, _ => Obstacles {})
  boxes = @boxes_met_by(box)
  for other in boxes {
    worn = @boxes[other].mark else panic("only the newcomer can have no mark")
    for mark in @marks_like[worn] { obstacles[mark].clashing.push(other) }
    @steps_left -= @marks_like[worn].size
    held = @boxes[other].held else continue
    for mark in @marks_like[worn] { obstacles[mark].has_due_clash = true }
    for mark in @marks_like[held] { obstacles[mark].is_blocked = true }
    @steps_left -= @marks_like[held].size
  }

  var free_marks = List<MarkIndex>()
  for mark, in_the_way in obstacles {
    if in_the_way.clashing.is_empty() { free_marks.push(mark) }
  }

  @steps_left -= obstacles.size
  neighbors = Frozen.of(Neighbors { boxes, obstacles, free_marks })
  @neighbors[box] = neighbors
  neighbors
}

fn Search.boxes_met_by(edit self, box: BoxIndex) -> Set<BoxIndex> {
  var met = Set<BoxIndex>()
  for stop in copy @boxes[box].route {
    visits = @visits_to(stop.place)
    for visit in visits.value {
      if visit.box != box and visit.stop.overlaps(stop) { _ = met.add(visit.box) }
    }

    @steps_left -= visits.size
    if @steps_left < 0 { break }  // No more marks will be tried, so the rest aren't needed.
  }

  met
}

// This leaves out the newcomer, since the route that the store has for it is its old one.
fn Search.visits_to(edit self, place: Name) -> Frozen<List<Visit>> {
  if @visits.get(place) is some(known) { return known }

  var found = List<Visit>()
  for name in @lids.boxes_at(place) {
    @steps_left -= steps_per_visitor
    box = @index_of(name)
    for stop in @boxes[box].route {
      if stop.place == place and box != newcomer { found.push(Visit { box, stop }) }
    }
  }

  visits = Frozen.of(found)
  @visits[place] = visits
  visits
}

// Reading a box is the slow part, so each is read once, however many places it's found at.
fn Search.index_of(edit self, name: Name) -> BoxIndex {
  if @box_indexes.get(name) is some(known) { return known }
  stored = @lids.boxes.get(name) else panic("it was found at a place")
  @add_box(name, stored.route, stored.mark, stored.held)
}

fn Search.add_box(
  edit self,
  name: Name,
  take journey: Route,
  mark: Mark?,
  held: Mark?,
) -> BoxIndex {
  index = @boxes.size
  @boxes.push(KnownBox {
    name,
    route: journey,
    mark: mark.map(worn => @mark_indexes[worn]),
    held: held.map(worn => @mark_indexes[worn]),
  })

  @box_indexes[name] = index
  index
}
