import ./helpers { empty_lids, palette_of, route_of }

// Returns the new box's mark.
fn Lids.add(edit self, box: Name, stops: Str) -> Mark {
  @join(box, route_of(stops))?.mark else panic("no mark is free")
}

test "a box gets the simplest mark that resembles none that it meets" {
  var lids = empty_lids("red orange blue", "alike red orange")
  expect lids.add("a", "dadar@10:00-10:30") == "red-dot"
  expect lids.add("b", "fort@09:00-09:10 dadar@10:30-10:40") == "blue-dot"
  expect lids.join("c", route_of("dadar@10:15-10:35")) is none
  expect lids.add("a", "fort@12:00-12:10") fails :exists
}

test "a mark is used again at another place, or at another time" {
  var lids = empty_lids("red")
  expect lids.add("a", "dadar@10:00-10:30 dadar@15:00-15:30") == "red-dot"
  expect lids.add("b", "fort@10:00-10:30") == "red-dot"
  expect lids.add("c", "dadar@10:31-14:59") == "red-dot"
  expect lids.join("d", route_of("dadar@15:30-16:00")) is none
}

test "a box that moves keeps its mark, and frees it on its old route" {
  var lids = empty_lids("red blue")
  for box in ["a", "b"] { _ = lids.add(box, "dadar@10:00-10:30") }

  expect lids.move("b", 2, route_of("dadar@10:05-10:35"))?.mark == "blue-dot"
  expect lids.move("b", 3, route_of("fort@10:00-10:30"))?.mark == "blue-dot"
  expect lids.add("c", "dadar@10:00-10:30") == "blue-dot"
  expect lids.move("b", 4, route_of("dadar@10:00-10:30")) is none
}

test "an old version doesn't match a box that has left and joined again" {
  var lids = empty_lids("red")
  _ = lids.add("a", "dadar@10:00-10:30")
  lids.leave("a", 1)
  expect lids.rejoin("a", 1, route_of("dadar@10:00-10:30"))?.mark == "red-dot"
  expect lids.leave("a", 1) fails :changed
}

test "a box comes back only at the version that it last left at" {
  var lids = empty_lids("red")
  journey = route_of("dadar@10:00-10:30")
  expect lids.rejoin("a", 1, journey) fails :unknown_box
  for version in 1..=2 {
    placed = if version == 1 { lids.join("a", journey) } else { lids.rejoin("a", 1, journey) }
    expect placed?.version == version
    expect lids.rejoin("a", version, journey) fails :exists
    lids.leave("a", version)
  }

  expect lids.join("a", journey) fails :has_left
  expect lids.rejoin("a", each(1, 3), journey) fails :changed
}

test "the mark that a box left with is kept until it comes back" {
  var lids = empty_lids("red blue")
  for box in ["a", "b"] { _ = lids.add(box, "dadar@10:00-10:30") }

  lids.leave("b", 2)
  lids.adopt(palette_of("colors red\nsymbols dot"))
  expect lids.rejoin("b", 2, route_of("dadar@10:00-10:30")) is none
  expect lids.departures.get("b") == Departure { version: 2, mark: "blue-dot" }

  expect lids.rejoin("b", 2, route_of("fort@10:00-10:30")) is not none
  expect lids.departures.get("b") is none
}

test "a proposal is checked against the palette that's in use when it's confirmed" {
  var lids = empty_lids("red blue")
  _ = lids.add("a", "dadar@10:00-10:30")
  journey = route_of("dadar@10:00-10:30")
  changes: Proposal = [
    Change { box: "b", before: none, route: journey, mark: "red-dot" },
    Change { box: "a", before: lids.boxes.get("a"), route: journey, mark: "blue-dot" },
  ]
  lids.adopt(palette_of("symbols dot\ncolors {each("red green", "red blue\nalike red blue")}"))
  expect lids.apply(changes) fails :outdated
  expect lids.boxes.size() == 1
}

test "a proposal can't move or add a second box, or list one twice" {
  var lids = empty_lids("red blue")
  _ = lids.add("a", "dadar@10:00-10:30")
  elsewhere = route_of("fort@10:00-10:30")
  first = lids.change_for("b", route_of("kurla@10:00-10:30"), "red-dot")
  expect lids.apply([first, lids.change_for(each("a", "c"), elsewhere, "blue-dot")]) fails :outdated

  move = lids.change_for("a", elsewhere, "blue-dot")
  stay = lids.change_for("a", route_of("dadar@10:00-10:30"), "blue-dot")
  expect lids.apply([move, stay]) fails :outdated
  expect lids.apply([first, stay]).version == 2
}

test "a proposal can't list a due lid" {
  var lids = empty_lids("red blue green")
  _ = lids.add("a", "dadar@10:00-10:30")
  journey = route_of("dadar@10:00-10:30")
  expect lids.apply([lids.change_for("a", journey, "blue-dot")]).held == "red-dot"
  expect lids.apply([lids.change_for("a", journey, "green-dot")]) fails :outdated
  expect lids.report_painted("a", 2) == "blue-dot"
  expect lids.apply([lids.change_for("a", journey, "green-dot")]).held == "blue-dot"
}

// Adds a box with the first mark, and then has it repainted to another on this route.
fn Lids.add_due(edit self, box: Name, stops: Str, mark: Mark) {
  _ = @add(box, "home@06:00-06:00")
  _ = @apply([@change_for(box, route_of(stops), mark)])
}

test "the lid that blocks a mark is the first in ASCII order, wherever it's met" {
  var lids = empty_lids("red blue green")
  lids.add_due("b_", "p@10:00-10:10", "blue-dot")
  lids.add_due("b9", "p@10:00-10:10", "green-dot")
  lids.add_due("b10", "q@23:00-01:00", "blue-dot")
  lids.add_due("a", "p@10:11-10:20", "blue-dot")
  expect lids.add("new", "p@10:00-10:10") fails :unpainted("b9")
  expect lids.add("new", "p@10:00-10:10 q@00:30-00:40") fails :unpainted("b10")
}

test "two due lids that hold the same mark wait for the first of them, until either is painted" {
  var lids = empty_lids("red blue green")
  lids.add_due("b", "p@10:00-10:10", "blue-dot")
  lids.add_due("a", "p@10:10-10:20", "green-dot")
  lids.add_due("c", "p@10:21-10:30", "green-dot")
  expect lids.lid_to_wait_for(each("a", "b")) == "a" and lids.lid_to_wait_for("c") is none

  (box, version) = each(("b", 2), ("a", 4))
  _ = lids.report_painted(box, version)
  expect lids.lid_to_wait_for("a") is none and lids.lid_to_wait_for("b") is none
}

test "a new palette has to suit the lids that are already painted" {
  var lids = empty_lids("red blue")
  for box in ["a", "b"] { _ = lids.add(box, "dadar@10:00-10:30") }

  expect lids.adopt(palette_of("colors red\nsymbols dot")) fails :unlisted_mark("b", "blue-dot")
  expect lids.adopt(palette_of("colors red blue\nsymbols dot\nalike red blue")) fails :clash(
    "a",
    "b",
  )
  expect lids.palette.marks == ["red-dot", "blue-dot"]

  lids.adopt(palette_of("colors pink green blue red\nsymbols dot\nalike red pink"))
  expect lids.add("c", "dadar@10:00-10:30") == "green-dot"
}

test "a new palette can make marks alike just if their boxes never meet" {
  var lids = empty_lids("red blue")
  _ = lids.add("a", "x@23:50-00:10 x@00:00-00:05 y@10:00-10:10")
  (stops, do_meet) = each(
    ("x@00:10-00:20", true),
    ("z@10:00-10:10 x@23:40-23:50", true),
    ("y@10:05-10:05", true),
    ("x@00:11-23:49", false),
    ("x@10:00-10:10 y@00:00-00:05", false),
  )
  _ = lids.put("b", route_of(stops), "blue-dot")

  alike = palette_of("colors red blue\nsymbols dot\nalike red blue")
  if do_meet { expect lids.adopt(alike) fails :clash("a", "b") } else { lids.adopt(alike) }
}
