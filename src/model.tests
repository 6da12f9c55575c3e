// Compares the replies with a plain model of SPEC.md. The model shares no code with the server: it
// compares every pair of boxes minute by minute, and tries every way to paint all the lids.
import random
import ./helpers { palette_of }
import ./protocol
import ./state { State }

const box_count = 9
const place_count = 7

// Red looks like pink and pink looks like white, but red doesn't look like white.
const marks: List<Text> = ["red-dot", "pink-dot", "white-dot", "blue-dot"]
const palette_file = "colors red pink white blue\nsymbols dot\nalike red pink\nalike pink white"

fn look_alike(a: Size, b: Size) -> Bool { a == b or (a < 3 and b < 3 and (a - b).abs() == 1) }

// `start` is in minutes from midnight, and may be just before it.
data Stay { place: Int, start: Int, minutes: Int }
data Lid { stays: List<Stay>, mark: Size, version: Int }
type World = List<Lid?>

fn clock(minute: Int) -> Text {
  if minute < 0 { "23:{60 + minute}" } else { "00:{minute.zero_pad(2)}" }
}

fn text_of(stays: [Stay]) -> Text {
  stays
    .map(stay => "p{stay.place}@{clock(stay.start)}-{clock(stay.start + stay.minutes)}")
    .join(" ")
}

fn is_at(stays: [Stay], place: Int, minute: Int) -> Bool {
  stays.any(stay => stay.place == place and stay.start <= minute <= stay.start + stay.minutes)
}

fn meetings(world: World) -> List<(Size, Size)> {
  var pairs = List<(Size, Size)>()
  for a in 0..box_count {
    for b in 0..a {
      (some(first), some(second)) = (world[a], world[b]) else continue
      for stay in first.stays {
        for minute in stay.start..=stay.start + stay.minutes {
          if is_at(second.stays, stay.place, minute) { pairs.push_unique((a, b)) }
        }
      }
    }
  }

  pairs
}

fn is_readable(world: World) -> Bool {
  meetings(world).all(((a, b)) => not look_alike(world[a]?.mark else 0, world[b]?.mark else 0))
}

// Returns the fewest of these lids that have to be repainted to get one of the paintings.
fn fewest_repaints(world: World, paintings: [List<Size>]) -> Int? {
  paintings.map(painted => count_changes(world, painted)).min()
}

// Returns every way to give each box a mark, in which none of these pairs look alike.
fn readable_paintings(pairs: [(Size, Size)]) -> List<List<Size>> {
  var paintings: List<List<Size>> = [[]]
  for box in 0..box_count {
    paintings = paintings
      .flat_map(painted => List.filled_by(marks.size, mark => painted + [mark]))
      .filter(painted => pairs.all(((a, b)) => a != box or not look_alike(painted[a], painted[b])))
  }

  paintings
}

fn count_changes(world: World, painted: [Size]) -> Int {
  var count = 0
  for box, lid in world {
    if lid is some(before) and before.mark != painted[box] { count += 1 }
  }

  count
}

fn with_lid(world: World, box: Size, lid: Lid?) -> World {
  var changed = copy world
  changed[box] = lid
  changed
}

// A proposal as the phone read it: each box that it changes, as it was and as it would be.
data Offer { id: Int, changes: List<(Size, Lid?, Lid)> }

type Run {
  state: State = State(),
  world: World = List.filled(box_count, none),
  left_at: Map<Size, Int> = Map(),
  last_version: Int = 0,
  offers: List<Offer> = [],
  history: List<(Text, Text)> = [],
  repaint_counts: Set<Int> = Set(),
}

fn Run.reply_to(edit self, request: Str) -> Text {
  envelope = protocol.parse("token {request}") else panic("no reply")
  key = ("asha", envelope.id)
  protocol.format_answer(match envelope.request {
    some(:command(command)) => @state.handle(key, command)
    some(:confirm) => @state.confirm(key)
    else => panic("not a change")
  })
}

fn Run.send(edit self, request: Str) -> Text {
  reply = @reply_to(request)
  @history.push((request, reply))
  reply
}

fn Run.paint(edit self, box: Size, lid: Lid) {
  @last_version += 1
  @world[box] = Lid { ..lid, version: @last_version }
  @left_at.swap_remove(box)
}

// Returns the start of a JOIN, a REJOIN or a MOVE, whichever the box needs.
fn Run.command_to_place(self, box: Size) -> Text {
  if @world[box] is some(lid) { return "MOVE {box} {lid.version}" }
  if @left_at.get(box) is some(version) { "REJOIN {box} {version}" } else { "JOIN {box}" }
}

fn Run.place(edit self, id: Int, box: Size, stays: List<Stay>) {
  before = @world[box]
  reply = @send("{id} {@command_to_place(box)} {text_of(stays)}")

  options = List.filled_by(marks.size, mark => Lid { stays, mark, version: 0 })
  free = options.filter(lid => is_readable(with_lid(@world, box, lid)))
  if free.first_where(lid => before is none or before?.mark == lid.mark) is some(lid) {
    @paint(box, lid)
    expect reply == "MARK {box} {marks[lid.mark]} {@last_version}"
    return
  }

  others = with_lid(@world, box, none)
  paintings = readable_paintings(meetings(with_lid(@world, box, options[0])))
  fewest = fewest_repaints(others, paintings)
  if (fewest else 5) > 4 {
    expect reply == "ERR no_mark"
    return
  }

  offer = @read_offer(id, box, stays, reply)
  expect offer.changes.size - 1 == fewest and is_readable(@world_after(offer))

  // A box that's moving keeps its mark, unless that would take more of the others' lids.
  if before is some(own) {
    can_keep =
      fewest_repaints(others, paintings.filter(painted => painted[box] == own.mark)) == fewest
    expect (offer.changes[0].2.mark == own.mark) == can_keep
  }

  @repaint_counts.add(offer.changes.size - 1)
  @offers.push(offer)
}

fn mark_named(name: Str) -> Size { marks.find_where(mark => mark == name) else panic("no mark") }

fn Run.read_offer(self, id: Int, box: Size, stays: List<Stay>, reply: Str) -> Offer {
  words = reply.words().list()
  expect words[0] == "PROPOSAL" and words[1] == "{box}"
  var changes = List<(Size, Lid?, Lid)>(), listed = words[3..]
  changes.push((box, @world[box], Lid { stays, mark: mark_named(words[2]), version: 0 }))
  if @world[box] is some(own) and marks[own.mark] != words[2] {
    expect listed[0] == "{box}:{marks[own.mark]}:{words[2]}"
    listed = listed[1..]
  }

  for word in listed {
    [name, from, to] = word.split(':').list()[..] else panic("not a repaint")
    other: Size = name.to_int() else panic("not a box")
    lid = @world[other] else panic("not a box")
    expect from == marks[lid.mark] and from != to
    changes.push((other, lid, Lid { ..lid, mark: mark_named(to) }))
  }

  Offer { id, changes }
}

fn Run.world_after(self, offer: Offer) -> World {
  var world = @world
  for (box, _, after) in offer.changes { world[box] = after }
  world
}

fn Run.confirm(edit self, offer: Offer) {
  reply = @send("{offer.id} CONFIRM")
  is_current = offer.changes.all(((box, before, _)) => @world[box] == before)
  if is_current and is_readable(@world_after(offer)) {
    expect reply.starts_with("CONFIRMED")
    for (box, _, after) in offer.changes { @paint(box, after) }
  } else {
    expect reply == "ERR outdated"
  }
}

fn Run.take_step(edit self, id: Int, edit rng: random.Rng) {
  box: Size = rng.below(box_count)
  choice = rng.below(10)
  if choice == 0 and @world[box]?.version is some(version) {
    expect @send("{id} LEAVE {box} {version}") == "LEFT {box}"
    @left_at[box] = version
    @world[box] = none
  } else if choice == 1 and rng.choice(@history) is some((request, reply)) {
    expect @reply_to(request) == reply
  } else if choice < 5 and @offers.pop() is some(offer) {
    @confirm(offer)
  } else {
    stays = List.filled_by(2 + rng.below(2), _ => {
      Stay { place: rng.below(place_count), start: rng.below(4) - 2, minutes: rng.below(4) }
    })

    @place(id, box, stays)
  }
}

fn Run.shown(self, box: Size) -> Text {
  if @left_at.get(box) is some(version) { return "GONE {box} {version}" }
  lid = @world[box] else return "ERR unknown_box"
  "BOX {box} {marks[lid.mark]} {lid.version} {text_of(lid.stays)}"
}

fn Run.expect_same_boxes(self) {
  for box in 0..box_count {
    expect protocol.format_box(@state.lids, "{box}") == @shown(box)
  }
}

test "every reply and every lid agrees with the model" {
  set_time_limit(120s)
  var run = Run {}, rng = random.new(1890)
  run.state.adopt(palette_of(palette_file))
  for id in 0..10_000 {
    run.take_step(id, edit rng)
    run.expect_same_boxes()
    expect is_readable(run.world)
  }

  // The steps have to reach the cases that they're meant to try.
  expect run.repaint_counts.keys().sorted() == [0, 1, 2, 3, 4]
  for start in ["CONFIRMED", "ERR outdated", "ERR no_mark"] {
    expect run.history.any(((_, reply)) => reply.starts_with(start))
  }
}
