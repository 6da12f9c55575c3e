// The text of requests and replies. README.md describes the protocol.
import ./commands { Answer, Command }
import ./lids { Lids, Version }
import ./name { Name }
import ./proposal { Proposal }
import ./route

const max_listed_lids = 10  // So that a reply fits in one unfragmented datagram.

// `token` says which carrier sent it. `id` is their name for the request, and begins the reply.
// `request` is none if the rest of the datagram can't be understood.
pub data Envelope { token: Text, id: Name, request: Request? }

pub type Request =
  | show(box: Name)
  | due(place: Name?, after: Name?)  // With no place, it's about everywhere.
  | check(box: Name)
  | command(Command)
  | confirm

// Returns none for a datagram that gets no reply.
pub fn parse(datagram: [u8]) -> Envelope? {
  words = (try datagram.utf8()).words().list()
  [token, id, ..] = words[..] else return none
  Envelope { token, id: try name.parse(id), request: parse_request(words[2..]) }
}

fn parse_request(words: [Str]) -> Request? {
  match words {
    ["SHOW", box] => :show(try name.parse(box))
    ["DUE", place] => parse_due(place, none)
    ["DUE", place, after] => parse_due(place, try name.parse(after))
    ["CHECK", box] => :check(try name.parse(box))
    ["CONFIRM"] => :confirm
    else => :command(try parse_command(words))
  }
}

fn parse_due(place: Str, after: Name?) -> Request? {
  if place == "*" { :due(none, after) } else { :due(try name.parse(place), after) }
}

fn parse_command(words: [Str]) -> Command? {
  match words {
    ["JOIN", box, ..] => :join(try name.parse(box), try route.parse(words[2..]))
    ["MOVE", box, version, ..] =>
      :move(try name.parse(box), try parse_version(version), try route.parse(words[3..]))
    ["REJOIN", box, version, ..] =>
      :rejoin(try name.parse(box), try parse_version(version), try route.parse(words[3..]))
    ["LEAVE", box, version] => :leave(try name.parse(box), try parse_version(version))
    ["PAINTED", box, version] => :painted(try name.parse(box), try parse_version(version))
    else => none
  }
}

fn parse_version(word: Str) -> Version? { Version.of(try word.parse_digits(10)) }

pub fn format_answer(answer: Answer) -> Text {
  match answer {
    :marked(box, mark, version) => "MARK {box} {mark} {version}"
    :left(box) => "LEFT {box}"
    :done(box, mark) => "DONE {box} {mark}"
    :proposed(changes) => "PROPOSAL {changes[0].box} {changes[0].mark}{format_repaints(changes)}"
    :confirmed(changes, version) =>
      "CONFIRMED {changes[0].box} {changes[0].mark} {version}{format_repaints(changes)}"
    :refused(:unpainted(lid)) => "ERR unpainted {lid}"
    :refused(reason) => "ERR {reason}"
  }
}

// Lists each lid whose mark changes, as " box:old:new".
fn format_repaints(changes: Proposal) -> Text {
  var text = ""
  for change in changes {
    if change.replaced_mark() is some(old_mark) {
      text.add(" {change.box}:{old_mark}:{change.mark}")
    }
  }

  text
}

// Returns the reply to SHOW.
pub fn format_box(lids: Lids, name: Name) -> Text {
  if lids.departures.get(name) is some(left) { return "GONE {name} {left.version}" }
  box = lids.boxes.get(name) else return format_answer(:refused(:unknown_box))
  "BOX {name} {box.mark} {box.version} {route.format(box.route)}"
}

// Returns the reply to DUE.
pub fn format_due(lids: Lids, place: Name?, after: Name?) -> Text {
  var text = "LIDS {place else "*"} {lids.count_due(place)}"
  for (name, box) in lids.list_due(place, after, max_listed_lids) {
    held = box.held else panic("only due lids are listed")
    text.add(" {name}:{held}:{box.mark}:{box.version}")
  }

  text
}

// Returns the reply to CHECK.
pub fn format_check(lids: Lids, name: Name) -> Text {
  culprit = lids.lid_to_wait_for(name) catch reason { return format_answer(:refused(reason)) }
  if culprit is some(lid) { "WAIT {name} {lid}" } else { "CLEAR {name}" }
}
