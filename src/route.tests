expect parse(["Dadar@10:05-10:20", "fort@23:59-00:00"]) == [
  Stop { place: "dadar", arrives: 605, leaves: 620 },
  Stop { place: "fort", arrives: 1439, leaves: 0 },
]

test "a stop needs a place and two times of day" {
  word = each(
    "dadar",
    "dadar@10:05",
    "@10:05-10:20",
    "dadar@9:05-10:20",
    "dadar@10:60-11:00",
    "dadar@23:00-24:00",
    "dadar@+1:05-10:20",
    "dadar@10.05-10.20",
    "dadar@10:05-10:20-10:30",
  )
  expect parse([word]) is none
}

test "a route has from 1 to 24 stops" {
  count = each(0, 1, 24, 25)
  words = List.filled_by(count, _ => "dadar@10:05-10:20"[..])
  expect (parse(words) is not none) == (1 <= count <= 24)
}

test "a route reads back as it was written" (times: List<(Minute, Minute)>) {
  stops = times.map(((arrives, leaves)) => Stop { place: "dadar", arrives, leaves })
  route = Route.of(stops) else return
  expect parse(format(route).words().list()) == route
}
