// A box's daily journey: the sorting places that it passes through, and when.
must not panic

import ./name { Name }

pub const max_stops = 24  // So that a whole route fits in one unfragmented datagram.
pub const minutes_per_day = 24 * 60

// A time of day, in minutes since midnight.
pub type Minute = Int where 0 <= it < minutes_per_day

// The box is at `place` from `arrives` through `leaves`, including both minutes. If it leaves
// earlier in the day than it arrives, it stays over midnight.
pub data Stop { place: Name, arrives: Minute, leaves: Minute }

pub type Route = List<Stop> where 1 <= it.size <= max_stops

// Reads words such as "dadar@10:05-10:20".
pub fn parse(words: [Str]) -> Route? {
  var stops = List<Stop>()
  for word in words { stops.push(try parse_stop(word)) }
  Route.of(stops)
}

fn parse_stop(word: Str) -> Stop? {
  (place, times) = word.cut('@')
  (arrives, leaves) = (try times).cut('-')
  Stop {
    place: try name.parse(place),
    arrives: try parse_minute(arrives),
    leaves: try parse_minute(try leaves),
  }
}

fn parse_minute(text: Str) -> Minute? {
  if text.size != 5 or text[2] != ':' { return none }
  hours = try text.bytes[..2].parse_digits(10)
  minutes = try text.bytes[3..].parse_digits(10)
  if 0 <= hours < 24 and 0 <= minutes < 60 { hours * 60 + minutes } else { none }
}

pub fn format(route: Route) -> Text {
  route.map(stop => "{stop.place}@{clock_time(stop.arrives)}-{clock_time(stop.leaves)}").join(" ")
}

fn clock_time(minute: Minute) -> Text { "{(minute / 60).zero_pad(2)}:{(minute % 60).zero_pad(2)}" }
