// A box's daily journey: the sorting places that it passes through, and when.
must not panic

import ./name { Name }

pub const max_stops = 24  // So that a whole route fits in one unfragmented datagram.
pub const minutes_per_day = 24 * 60
const max_stop_minutes = 12 * 60

// A time of day, in minutes since midnight.
pub type Minute = Int where 0 <= it < minutes_per_day

// The box is at `place` from `arrives` through `leaves`, including both minutes. If it leaves
// earlier in the day than it arrives, it stays over midnight.
pub data Stop { place: Name, arrives: Minute, leaves: Minute }

pub type Route = List<Stop> where 1 <= it.size <= max_stops

// ## Meeting

pub fn Stop.covers(self, minute: Minute) -> Bool {
  // The minute comes no longer after the arrival than the departure does.
  claim result
    == ((minute - @arrives).floor_mod(minutes_per_day)
      <= (@leaves - @arrives).floor_mod(minutes_per_day))

  if @arrives <= @leaves {
    @arrives <= minute <= @leaves
  } else {
    minute >= @arrives or minute <= @leaves
  }
}

// Two stays overlap if one of them begins during the other.
pub fn Stop.overlaps(self, other: Stop) -> Bool {
  claim result == any minute in 0..minutes_per_day { @covers(minute) and other.covers(minute) }

  @covers(other.arrives) or other.covers(@arrives)
}

// Whether boxes on these routes are ever at the same place at the same time.
pub fn meet(a: Route, b: Route) -> Bool {
  claim result == any mine in a {
    any theirs in b {
      mine.place == theirs.place
        and any minute in 0..minutes_per_day { mine.covers(minute) and theirs.covers(minute) }
    }
  }

  a.any(mine => b.any(theirs => mine.place == theirs.place and mine.overlaps(theirs)))
}

// ## Long stops

// A request may not have one, but boxes and proposals that were saved without this limit may.
pub fn has_long_stop(route: Route) -> Bool {
  claim result == route.any(stop => stop.lasts_over_12_hours())

  route.any(stop => (stop.leaves - stop.arrives).floor_mod(minutes_per_day) > max_stop_minutes)
}

// Whether the box is still there 12 hours and a minute after it arrives.
pub spec fn Stop.lasts_over_12_hours(self) -> Bool {
  @covers((@arrives + 12 * 60 + 1) % minutes_per_day)
}

// So refusing such stops catches swapped times, in any stay of under 12 hours.
pub proof fn a_swapped_stop_is_long(meant: Stop) {
  require 0 < (meant.leaves - meant.arrives).floor_mod(minutes_per_day) < 12 * 60

  claim not meant.lasts_over_12_hours()
  claim Stop { ..meant, arrives: meant.leaves, leaves: meant.arrives }.lasts_over_12_hours()
}

// ## Text

// Reads words such as "dadar@10:05-10:20".
pub fn parse(words: [Str]) -> Route? {
  var stops = List<Stop>()
  for word in words { stops.push(try parse_stop(word)) }
  Route.of(stops)
}

fn parse_stop(word: Str) -> Stop? {
  (place, times) = word.cut('@')
  (arrives, leaves) = (try times).cut('-')
  Stop {
    place: try name.parse(place),
    arrives: try parse_minute(arrives),
    leaves: try parse_minute(try leaves),
  }
}

fn parse_minute(text: Str) -> Minute? {
  if text.size != 5 or text[2] != ':' { return none }
  hours = try text.bytes[..2].parse_digits(10)
  minutes = try text.bytes[3..].parse_digits(10)
  if 0 <= hours < 24 and 0 <= minutes < 60 { hours * 60 + minutes } else { none }
}

pub fn format(route: Route) -> Text {
  route.map(stop => "{stop.place}@{clock_time(stop.arrives)}-{clock_time(stop.leaves)}").join(" ")
}

fn clock_time(minute: Minute) -> Text { "{(minute / 60).zero_pad(2)}:{(minute % 60).zero_pad(2)}" }
