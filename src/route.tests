expect parse(["Dadar@10:05-10:20", "fort@23:59-00:00"]) == [
  Stop { place: "dadar", arrives: 605, leaves: 620 },
  Stop { place: "fort", arrives: 1439, leaves: 0 },
]

test "a stop needs a place and two times of day" {
  word = each(
    "dadar",
    "dadar@10:05",
    "@10:05-10:20",
    "dadar@9:05-10:20",
    "dadar@10:60-11:00",
    "dadar@23:00-24:00",
    "dadar@+1:05-10:20",
    "dadar@10.05-10.20",
    "dadar@10:05-10:20-10:30",
  )
  expect parse([word]) is none
}

test "a route has from 1 to 24 stops" {
  count = each(0, 1, 24, 25)
  words = List.filled_by(count, _ => "dadar@10:05-10:20"[..])
  expect (parse(words) is not none) == (1 <= count <= 24)
}

test "a route reads back as it was written" (times: List<(Minute, Minute)>) {
  stops = times.map(((arrives, leaves)) => Stop { place: "dadar", arrives, leaves })
  route = Route.of(stops) else return
  expect parse(format(route).words().list()) == route
}

fn routes_meet(a: Str, b: Str) -> Bool {
  first = parse(a.words().list()) else panic("not a route")
  second = parse(b.words().list()) else panic("not a route")
  expect meet(first, second) == meet(second, first)
  meet(first, second)
}

test "boxes meet only at the same place and time" {
  expect routes_meet("a@10:00-10:30", "a@10:10-10:20")
  expect not routes_meet("a@10:00-10:30", "b@10:00-10:30")
  expect not routes_meet("a@10:00-10:30 b@11:00-11:30", "b@10:00-10:30 a@11:00-11:30")
}

test "a box that arrives in the minute that another leaves meets it" {
  expect routes_meet("a@10:00-10:30", "a@10:30-11:00")
  expect not routes_meet("a@10:00-10:30", "a@10:31-11:00")
}

test "boxes can meet on the way home, and stops can be in any order" {
  expect routes_meet("a@15:00-15:10 b@12:00-12:10 a@10:00-10:10", "a@15:05-15:05")
}

test "a stay can last over midnight" {
  expect routes_meet("a@23:50-00:10", each("a@00:10-00:20", "a@23:40-23:50", "a@23:59-00:00"))
  expect not routes_meet("a@23:50-00:10", "a@00:11-23:49")
}
