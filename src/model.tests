// Compares the replies with a plain model of SPEC.md. The model shares no code with the server: it
// compares every pair of boxes minute by minute, and tries every way to paint all the lids.
import random
import ./helpers { palette_of }
import ./protocol
import ./state { State }

const box_count = 9
const place_count = 7

// Red looks like pink and pink looks like white, but red doesn't look like white.
const marks: List<Text> = ["red-dot", "pink-dot", "white-dot", "blue-dot"]
const palette_file = "colors red pink white blue\nsymbols dot\nalike red pink\nalike pink white"

fn look_alike(a: Size, b: Size) -> Bool { a == b or (a < 3 and b < 3 and (a - b).abs() == 1) }

// ## Boxes and their lids

// `start` is in minutes from midnight, and may be just before it.
data Stay { place: Int, start: Int, minutes: Int }

// `old_mark` is none unless the lid is due.
data Lid { stays: List<Stay>, mark: Size, version: Int, old_mark: Size? = none }
type World = List<Lid?>

fn clock(minute: Int) -> Text {
  "{minute.floor_div(60).floor_mod(24).zero_pad(2)}:{minute.floor_mod(60).zero_pad(2)}"
}

fn with_times_swapped(stay: Stay) -> Stay {
  Stay { ..stay, start: stay.start + stay.minutes, minutes: (-stay.minutes).floor_mod(24 * 60) }
}

fn text_of(stays: [Stay]) -> Text {
  stays
    .map(stay => "p{stay.place}@{clock(stay.start)}-{clock(stay.start + stay.minutes)}")
    .join(" ")
}

fn is_at(stays: [Stay], place: Int, minute: Int) -> Bool {
  stays.any(stay => stay.place == place and stay.start <= minute <= stay.start + stay.minutes)
}

fn meetings(world: World) -> List<(Size, Size)> {
  var pairs = List<(Size, Size)>()
  for a in 0..box_count {
    for b in 0..a {
      (some(first), some(second)) = (world[a], world[b]) else continue
      for stay in first.stays {
        for minute in stay.start..=stay.start + stay.minutes {
          if is_at(second.stays, stay.place, minute) { pairs.push_unique((a, b)) }
        }
      }
    }
  }

  pairs
}

fn is_readable(world: World) -> Bool {
  meetings(world).all(((a, b)) => not look_alike(world[a]?.mark else 0, world[b]?.mark else 0))
}

// Returns the fewest of these lids that have to be repainted to get one of the paintings.
fn fewest_repaints(world: World, paintings: [List<Size>]) -> Int? {
  paintings.map(painted => count_changes(world, painted)).min()
}

// Returns every way to give each box a mark, in which none of these pairs look alike.
fn readable_paintings(pairs: [(Size, Size)]) -> List<List<Size>> {
  var paintings: List<List<Size>> = [[]]
  for box in 0..box_count {
    paintings = paintings
      .flat_map(painted => List.filled_by(marks.size, mark => painted + [mark]))
      .filter(painted => pairs.all(((a, b)) => a != box or not look_alike(painted[a], painted[b])))
  }

  paintings
}

// Whether no due lid is repainted, and no box that's placed or repainted gets a blocked mark.
fn spares_due_lids(world: World, pairs: [(Size, Size)], painted: [Size]) -> Bool {
  every box in 0..box_count {
    world[box]?.mark == painted[box]
      or (world[box]?.old_mark is none and first_blocker(world, pairs, box, painted[box]) is none)
  }
}

fn count_changes(world: World, painted: [Size]) -> Int {
  var count = 0
  for box, lid in world {
    if lid is some(before) and before.mark != painted[box] { count += 1 }
  }

  count
}

// Returns the first due lid that the box meets, and whose old mark looks like this one.
fn first_blocker(world: World, pairs: [(Size, Size)], box: Size, mark: Size) -> Size? {
  for other, lid in world {
    does_meet = pairs.has((box, other)) or pairs.has((other, box))
    if does_meet and lid?.old_mark is some(old_mark) and look_alike(mark, old_mark) { return other }
  }

  none
}

fn with_lid(world: World, box: Size, lid: Lid?) -> World {
  var changed = copy world
  changed[box] = lid
  changed
}

// ## What a phone writes and reads

// One box in a proposal: how many times it had changed, and what it would become.
data Change { box: Size, times_changed: Int, after: Lid }

// A proposal as the phone read it. The first change is to the box that was asked about.
data Offer { id: Int, changes: List<Change> }

type Request =
  | join(stays: List<Stay>)
  | rejoin(version: Int, stays: List<Stay>)
  | move(version: Int, stays: List<Stay>)
  | leave(version: Int)
  | painted(version: Int)

fn Request.word(self) -> Str {
  match self {
    :join(..) => "JOIN"
    :rejoin(..) => "REJOIN"
    :move(..) => "MOVE"
    :leave(..) => "LEAVE"
    :painted(..) => "PAINTED"
  }
}

fn Request.arguments(self) -> Text {
  match self {
    :join(stays) => text_of(stays)
    :rejoin(version, stays) | :move(version, stays) => "{version} {text_of(stays)}"
    :leave(version) | :painted(version) => "{version}"
  }
}

fn Request.has_long_stay(self) -> Bool {
  self is :join(stays) | :rejoin(_, stays) | :move(_, stays)
    and stays.any(stay => stay.minutes > 12 * 60)
}

// A request as the phone wrote it, when its box had changed this many times.
data Written { id: Int, box: Size, times_changed: Int, request: Request }

type HeldUp = request(Written) | confirmation(Offer)

// ## The server and the model, side by side

// What a REJOIN found of its box's old mark.
type Return = simplest | not_simplest | taken | blocked

type Run {
  state: State = State(),
  world: World = List.filled(box_count, none),
  away: Map<Size, Lid> = Map(),     // each box that has left, as it was then
  on_lid: Map<Size, Size> = Map(),  // the mark that's really painted, where that can be known
  times_changed: List<Int> = List.filled(box_count, 0),
  last_version: Int = 0,
  held_up: List<HeldUp> = [],
  offers: List<Offer> = [],
  history: List<(Text, Text)> = [],
  repaint_counts: Set<Int> = Set(),
  late_for_gone_box: Set<Text> = Set(),  // the kinds of request that came after their box had left
  returns: Set<Return> = Set(),
}

fn Run.new() -> Run {
  var run = Run {}
  run.state.adopt(palette_of(palette_file))
  run
}

fn Run.reply_to(edit self, request: Str) -> Text {
  envelope = protocol.parse("token {request}") else panic("no reply")
  key = ("asha", envelope.id)
  protocol.format_answer(match envelope.request {
    some(:command(command)) => @state.handle(key, command)
    some(:confirm) => @state.confirm(key)
    else => panic("not a change")
  })
}

fn Run.send(edit self, request: Str) -> Text {
  reply = @reply_to(request)
  @history.push((request, reply))
  reply
}

// Gives a box this route and mark, with a new version. It's due if its lid may carry another mark.
fn Run.place(edit self, box: Size, lid: Lid) {
  @last_version += 1
  earlier = @world[box] else @away.get(box)
  old_mark =
    [earlier?.old_mark, earlier?.mark].filter_map(it => it).first_where(it => it != lid.mark)
  if earlier is none { @on_lid[box] = lid.mark }
  @world[box] = Lid { ..lid, version: @last_version, old_mark }
  @away.swap_remove(box)
  @times_changed[box] += 1
}

fn Run.write(self, id: Int, box: Size, take request: Request) -> Written {
  Written { id, box, times_changed: @times_changed[box], request }
}

// Writes a JOIN, a REJOIN or a MOVE, whichever the box needs.
fn Run.write_placing(self, id: Int, box: Size, edit rng: random.Rng) -> Written {
  stays = List.filled_by(2 + rng.below(2), _ => {
    stay = Stay { place: rng.below(place_count), start: rng.below(4) - 2, minutes: rng.below(4) }
    if rng.below(50) == 0 { with_times_swapped(stay) } else { stay }
  })

  if @world[box] is some(lid) { return @write(id, box, :move(lid.version, stays)) }
  if @away.get(box) is some(lid) { return @write(id, box, :rejoin(lid.version, stays)) }
  @write(id, box, :join(stays))
}

fn Run.write_leave(self, id: Int, box: Size) -> Written? {
  @write(id, box, :leave(try @world[box]?.version))
}

fn Run.write_painted(self, id: Int, box: Size) -> Written? {
  @write(id, box, :painted(try @world[box]?.version))
}

// ## The reply that each request has to get

fn Run.deliver(edit self, written: Written) {
  Written { id, box, times_changed, request } = written
  reply = @send("{id} {request.word()} {box} {request.arguments()}")
  if request.has_long_stay() {
    expect reply == "ERR long_stop"
  } else if times_changed != @times_changed[box] {
    @expect_too_late(box, request, reply)
  } else {
    match request {
      :join(stays) => @expect_join(@placing(id, box, stays), reply)
      :rejoin(_, stays) => @expect_rejoin(@placing(id, box, stays), reply)
      :move(_, stays) => @expect_move(@placing(id, box, stays), reply)
      :leave(_) => @expect_leave(box, reply)
      :painted(_) => @expect_painted(box, reply)
    }
  }
}

// The box has changed since the request was written.
fn Run.expect_too_late(edit self, box: Size, request: Request, reply: Str) {
  is_gone = @world[box] is none
  expect reply == match request {
    :join(..) => if is_gone { "ERR has_left" } else { "ERR exists" }
    :rejoin(..) => if is_gone { "ERR changed" } else { "ERR exists" }
    :move(..) | :leave(..) | :painted(..) => if is_gone { "ERR unknown_box" } else { "ERR changed" }
  }

  if is_gone { @late_for_gone_box.add(request.word()) }
}

fn Run.expect_leave(edit self, box: Size, reply: Str) {
  expect reply == "LEFT {box}"
  lid = @world[box] else panic("it hasn't changed")
  @away[box] = lid

  // README.md gives this limit: the lid already has its new mark, and nobody has reported that.
  if lid.old_mark is not none and @on_lid.get(box) == lid.mark { @on_lid.swap_remove(box) }
  @world[box] = none
  @times_changed[box] += 1
}

fn Run.expect_painted(edit self, box: Size, reply: Str) {
  edit lid = @world[box] else panic("it hasn't changed")
  if lid.old_mark is none {
    expect reply == "ERR not_due"
  } else {
    expect reply == "DONE {box} {marks[lid.mark]}"
    @on_lid[box] = lid.mark
    lid.old_mark = none
  }
}

// ## JOIN, REJOIN and MOVE

// A request to put a box on a route, with what it would find there.
data Placing {
  id: Int,
  box: Size,
  stays: List<Stay>,
  pairs: List<(Size, Size)>,  // the boxes that would then meet
  free: List<Size>,           // the marks that are free for it, simplest first
}

fn Run.placing(self, id: Int, box: Size, stays: List<Stay>) -> Placing {
  var free = List<Size>()
  for mark in 0..marks.size {
    if is_readable(with_lid(@world, box, Lid { stays, mark, version: 0 })) { free.push(mark) }
  }

  pairs = meetings(with_lid(@world, box, Lid { stays, mark: 0, version: 0 }))
  Placing { id, box, stays, pairs, free }
}

fn Run.blocker(self, placing: Placing, mark: Size) -> Size? {
  first_blocker(@world, placing.pairs, placing.box, mark)
}

fn Run.simplest_usable(self, placing: Placing) -> Size? {
  placing.free.first_where(mark => @blocker(placing, mark) is none)
}

fn Run.expect_join(edit self, placing: Placing, reply: Str) {
  match @simplest_usable(placing) {
    some(mark) => @expect_mark(placing, mark, reply)
    none => @expect_without_usable_mark(placing, reply)
  }
}

// A box that comes back gets its old mark, unless it could then be taken for another.
fn Run.expect_rejoin(edit self, placing: Placing, reply: Str) {
  own = @away[placing.box].mark
  if not placing.free.has(own) {
    @returns.add(:taken)
    @expect_join(placing, reply)
  } else if @blocker(placing, own) is not none {
    @returns.add(:blocked)
    @expect_join(placing, reply)
  } else {
    @returns.add(if placing.free[0] == own { :simplest } else { :not_simplest })
    @expect_mark(placing, own, reply)
  }
}

// A moving box has to make do with its own mark if that's free, and otherwise with any that is.
fn Run.expect_move(edit self, placing: Placing, reply: Str) {
  own = @world[placing.box] else panic("it hasn't changed")
  if own.old_mark is not none {
    expect reply == "ERR unpainted {placing.box}"
  } else if placing.free.has(own.mark) {
    match @blocker(placing, own.mark) {
      some(lid) => { expect reply == "ERR unpainted {lid}" }
      none => @expect_mark(placing, own.mark, reply)
    }
  } else if @simplest_usable(placing) is some(mark) {
    expect @expect_proposal(placing, 0, reply) == mark
  } else {
    @expect_without_usable_mark(placing, reply)
  }
}

fn Run.expect_mark(edit self, placing: Placing, mark: Size, reply: Str) {
  @place(placing.box, Lid { stays: placing.stays, mark, version: 0 })
  expect reply == "MARK {placing.box} {marks[mark]} {@last_version}"
}

fn Run.expect_without_usable_mark(edit self, placing: Placing, reply: Str) {
  if placing.free.first() is some(simplest) {
    expect reply == "ERR unpainted {@blocker(placing, simplest) else panic("it's blocked")}"
  } else {
    @expect_fewest_repaints(placing, reply)
  }
}

// No mark is free, so this tries every way to paint the lids.
fn Run.expect_fewest_repaints(edit self, placing: Placing, reply: Str) {
  Placing { box, pairs, .. } = placing
  others = with_lid(@world, box, none)
  paintings = readable_paintings(pairs).filter(painted => spares_due_lids(others, pairs, painted))
  fewest = fewest_repaints(others, paintings) else 5
  if fewest > 4 {
    expect reply == "ERR no_mark"
    return
  }

  offered = @expect_proposal(placing, fewest, reply)

  // A box that's moving or coming back keeps its mark, unless that would take more of the others'
  // lids.
  own = (@world[box] else @away.get(box)) else return
  with_own = paintings.filter(painted => painted[box] == own.mark)
  expect (offered == own.mark) == (fewest_repaints(others, with_own) == fewest)
}

// ## Proposals

// Keeps the proposal for a later CONFIRM, and returns the mark that it gives the box.
fn Run.expect_proposal(edit self, placing: Placing, other_lids: Int, reply: Str) -> Size {
  offer = @read_offer(placing, reply)
  expect offer.changes.size - 1 == other_lids and is_readable(@world_after(offer))
  expect not @is_blocked(offer)

  @repaint_counts.add(other_lids)
  @offers.push(offer)
  offer.changes[0].after.mark
}

fn mark_named(name: Str) -> Size { marks.find_where(mark => mark == name) else panic("no mark") }

fn Run.read_offer(self, placing: Placing, reply: Str) -> Offer {
  Placing { id, box, stays, .. } = placing
  words = reply.words().list()
  expect words[0] == "PROPOSAL" and words[1] == "{box}"
  var changes = List<Change>(), listed = words[3..]
  changes.push(@change_to(box, Lid { stays, mark: mark_named(words[2]), version: 0 }))
  if @world[box] is some(own) and marks[own.mark] != words[2] {
    expect listed[0] == "{box}:{marks[own.mark]}:{words[2]}"
    listed = listed[1..]
  }

  for word in listed {
    [name, from, to] = word.split(':').list()[..] else panic("not a repaint")
    other: Size = name.to_int() else panic("not a box")
    lid = @world[other] else panic("not a box")
    expect from == marks[lid.mark] and from != to and lid.old_mark is none
    changes.push(@change_to(other, Lid { ..lid, mark: mark_named(to) }))
  }

  Offer { id, changes }
}

fn Run.change_to(self, box: Size, take after: Lid) -> Change {
  Change { box, times_changed: @times_changed[box], after }
}

fn Run.world_after(self, offer: Offer) -> World {
  var world = @world
  for change in offer.changes { world[change.box] = change.after }
  world
}

fn Run.is_blocked(self, offer: Offer) -> Bool {
  pairs = meetings(@world_after(offer))
  offer.changes.any(
    change => first_blocker(@world, pairs, change.box, change.after.mark) is not none
  )
}

// Whether the box could now be put on its route with its own mark, or without the others' lids.
fn Run.is_needless(self, offer: Offer) -> Bool {
  Change { box, after, .. } = offer.changes[0]
  any mark in 0..marks.size {
    is_readable(with_lid(@world, box, Lid { ..after, mark }))
      and (@world[box]?.mark == mark or offer.changes.size > 1)
  }
}

fn Run.confirm(edit self, offer: Offer) {
  reply = @send("{offer.id} CONFIRM")
  is_current = offer.changes.all(change => @times_changed[change.box] == change.times_changed)
  fits = is_current and is_readable(@world_after(offer)) and not @is_blocked(offer)
  if fits and not @is_needless(offer) {
    expect reply.starts_with("CONFIRMED")
    for change in offer.changes { @place(change.box, change.after) }
  } else {
    expect reply == "ERR outdated"
    Change { box, times_changed, .. } = offer.changes[0]
    if @world[box] is none and @times_changed[box] >= times_changed + 2 {
      @late_for_gone_box.add("CONFIRM")
    }
  }
}

// ## Random steps

fn Run.take_step(edit self, id: Int, edit rng: random.Rng) {
  box: Size = rng.below(box_count)
  choice = rng.below(14)
  if choice == 0 and @write_leave(id, box) is some(leave) {
    @deliver(leave)
  } else if choice >= 10 and @write_painted(id, box) is some(report) {
    @deliver(report)
  } else if choice == 1 and rng.choice(@history) is some((request, reply)) {
    expect @reply_to(request) == reply
  } else if choice < 5 and @offers.pop() is some(offer) {
    @confirm(offer)
  } else {
    @deliver(@write_placing(id, box, edit rng))
  }
}

// Like take_step, but a request may be held up, and then arrives after any number of others.
fn Run.take_step_with_delays(edit self, id: Int, edit rng: random.Rng) {
  box: Size = rng.below(box_count)
  match rng.below(11) {
    0 => @held_up.push(:request(@write_placing(id, box, edit rng)))
    1 => if @write_leave(id, box) is some(leave) { @held_up.push(:request(leave)) }
    2 => if @offers.pop() is some(offer) { @held_up.push(:confirmation(offer)) }
    3 | 4 => if not @held_up.is_empty() {
      match @held_up.remove(rng.below(@held_up.size)) {
        :request(request) => @deliver(request)
        :confirmation(offer) => @confirm(offer)
      }
    }
    5 => if @write_painted(id, box) is some(report) { @held_up.push(:request(report)) }
    else => @take_step(id, edit rng)
  }
}

// ## SHOW, DUE and CHECK

fn Run.shown(self, box: Size) -> Text {
  if @away.get(box) is some(lid) { return "GONE {box} {lid.version}" }
  lid = @world[box] else return "ERR unknown_box"
  "BOX {box} {marks[lid.mark]} {lid.version} {text_of(lid.stays)}"
}

// With no place, this lists every due lid.
fn Run.due_at(self, place: Int?) -> Text {
  var listed = List<Text>()
  for box, found in @world {
    if found is some(lid)
        and lid.old_mark is some(old_mark)
        and lid.stays.any(stay => place is none or place == stay.place) {
      listed.push(" {box}:{marks[old_mark]}:{marks[lid.mark]}:{lid.version}")
    }
  }

  "{listed.size}{listed.join("")}"
}

// Tries each pair of marks that the box and one that it meets may be carrying.
fn Run.checked(self, box: Size, pairs: [(Size, Size)]) -> Text {
  if @world[box] is none { return "ERR unknown_box" }
  var culprits = List<Size>()
  for (a, b) in pairs.filter(((a, b)) => a == box or b == box) {
    (some(first), some(second)) = (@world[a], @world[b]) else panic("they meet")
    for mark_a in [first.mark, first.old_mark else first.mark] {
      for mark_b in [second.mark, second.old_mark else second.mark] {
        if not look_alike(mark_a, mark_b) { continue }
        if mark_a != first.mark { culprits.push(a) }
        if mark_b != second.mark { culprits.push(b) }
      }
    }
  }

  if culprits.min() is some(lid) { "WAIT {box} {lid}" } else { "CLEAR {box}" }
}

// This goes by the paint on the lids, and not by the rules for which of them are due.
fn Run.expect_no_false_clear(self, pairs: [(Size, Size)]) {
  for (a, b) in pairs {
    (some(on_a), some(on_b)) = (@on_lid.get(a), @on_lid.get(b)) else continue
    if not look_alike(on_a, on_b) { continue }
    for box in [a, b] {
      expect protocol.format_check(@state.lids, "{box}") != "CLEAR {box}"
    }
  }
}

fn Run.expect_same_boxes(self) {
  pairs = meetings(@world)
  @expect_no_false_clear(pairs)
  expect protocol.format_due(@state.lids, none, none) == "LIDS * {@due_at(none)}"
  for place in 0..place_count {
    expect protocol.format_due(@state.lids, "p{place}", none) == "LIDS p{place} {@due_at(place)}"
  }

  for box in 0..box_count {
    expect protocol.format_box(@state.lids, "{box}") == @shown(box)
    expect protocol.format_check(@state.lids, "{box}") == @checked(box, pairs)
  }
}

// ## Tests

test "every reply and every lid agrees with the model" {
  set_time_limit(120s)
  var run = Run(), rng = random.new(1890)
  for id in 0..14_000 {
    run.take_step(id, edit rng)
    run.expect_same_boxes()
    expect is_readable(run.world)
  }

  // The steps have to reach the cases that they're meant to try.
  expect run.repaint_counts.keys().sorted() == [0, 1, 2, 3, 4]
  expect run.returns.has_all(Set.of(Return.all))
  for start in [
    "CONFIRMED", "ERR outdated", "ERR no_mark", "ERR long_stop", "DONE", "ERR not_due",
    "ERR unpainted",
  ] {
    expect run.history.any(((_, reply)) => reply.starts_with(start))
  }
}

fn run_with_delays(seed: u64) -> Run {
  var run = Run(), rng = random.new(seed)
  for id in 0..560 {
    run.take_step_with_delays(id, edit rng)
    run.expect_same_boxes()
    expect is_readable(run.world)
  }

  run
}

test "requests that are held up agree with the model" (seed: u64) {
  set_time_limit(120s)
  _ = run_with_delays(seed)
}

test "every kind of request is tried after its box has left" {
  set_time_limit(120s)
  var kinds = Set<Text>()
  for seed in 0..60 { kinds.add_all(run_with_delays(u64(seed)).late_for_gone_box) }

  expect kinds.keys().sorted() == ["CONFIRM", "JOIN", "LEAVE", "MOVE", "PAINTED", "REJOIN"]
}
