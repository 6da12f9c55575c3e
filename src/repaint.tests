import ./helpers { lids_with, palette_of, route_of }

// Every stop here is at ten, so a route is just its places.
fn at_ten(places: Str) -> Text { places.words().map(place => "{place}@10:00-10:30").join(" ") }

fn lids_at_ten(colors: Str, boxes: [(Str, Str)], alike: Str = "") -> Lids {
  lines = boxes.map(((box, places)) => "{box} {at_ten(places)}")
  lids_with(colors, lines.map(line => line[..]), alike)
}

// Returns the changes as "a=red-dot b=blue-dot".
fn proposed(lids: Lids, box: Name, places: Str, steps: Int = max_steps) -> Text? {
  found = try search(lids, box, route_of(at_ten(places)), steps)
  found.map(change => "{change.box}={change.mark}").join(" ")
}

test "one lid is repainted if that's enough" {
  lids = lids_at_ten("red blue", [("a", "p"), ("b", "q"), ("c", "q r")])
  expect proposed(lids, "new", "p r") == "new=red-dot a=blue-dot"
}

test "the simplest mark isn't chosen if it takes more repainting" {
  lids = lids_at_ten("red blue", [("a", "p s"), ("b", "s"), ("c", "t"), ("d", "t r")])
  var fewer = copy lids
  fewer.leave("c", 3)
  expect proposed(lids, "new", "p r") == "new=red-dot a=blue-dot b=red-dot"
  expect proposed(fewer, "new", "p r") == "new=blue-dot d=red-dot"
}

test "a look-alike is displaced too" {
  lids = lids_at_ten("red pink blue", [("a", "p"), ("b", "q"), ("c", "q r")], "alike red pink")
  expect proposed(lids, "new", "p r") == "new=red-dot a=blue-dot"
}

test "a box that moves keeps its own mark if that repaints no more of the others" {
  boxes = [("a", "p"), ("b", "q"), ("c", "q r"), ("d", "s"), ("mover", "s")]
  var lids = lids_at_ten("red blue", boxes)
  lids.leave("b", 2)
  expect proposed(lids, "mover", "p r") == "mover=blue-dot c=red-dot"
}

test "a box whose old mark has been dropped gets the proposal that a new one would" {
  boxes = [("a", "p"), ("b", "q"), ("c", "q r"), ("away", "q")]
  var lids = lids_at_ten("red blue green", boxes)
  lids.leave("away", 4)
  lids.adopt(palette_of("colors red blue\nsymbols dot"))
  expect proposed(lids, "away", "p r") == "away=red-dot a=blue-dot"
}

// Two rows of boxes, in which each meets the next. One row begins with red and the other with blue,
// so a box that meets the first of each has to have a whole row repainted.
fn two_rows(length: Size) -> Lids {
  var lids = lids_at_ten("red blue", [("spacer", "b-0")])
  for row in ["a", "b"] {
    for i in 0..length {
      expect lids.join("{row}{i}", route_of(at_ten("{row}-{i} {row}-{i + 1}"))) is not none
    }
  }

  lids.leave("spacer", 1)
  lids
}

test "up to four other lids are repainted, and no more" {
  expect proposed(two_rows(4), "new", "a-0 b-0")
    == "new=red-dot a0=blue-dot a1=red-dot a2=blue-dot a3=red-dot"
  expect proposed(two_rows(5), "new", "a-0 b-0") is none
}

test "the search gives up when it runs out of steps" {
  expect proposed(two_rows(4), "new", "a-0 b-0", steps: 100) is none
}

test "no repainting helps at a place that's full" {
  lids = lids_at_ten("red blue green", [("a", "p"), ("b", "p"), ("c", "p")])
  expect proposed(lids, "new", "p") is none
}
