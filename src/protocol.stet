// The text of requests and replies. README.md describes the protocol.
import ./commands { Answer, Command }
import ./lids { Lunchbox, Version }
import ./name { Name }
import ./route

// `token` says which carrier sent it. `id` is their name for the request, and begins the reply.
// `request` is none if the rest of the datagram can't be understood.
pub data Envelope { token: Text, id: Name, request: Request? }

pub type Request = show(box: Name) | command(Command)

// Returns none for a datagram that gets no reply.
pub fn parse(datagram: [u8]) -> Envelope? {
  words = (try datagram.utf8()).words().list()
  [token, id, ..] = words[..] else return none
  Envelope { token, id: try name.parse(id), request: parse_request(words[2..]) }
}

fn parse_request(words: [Str]) -> Request? {
  match words {
    ["SHOW", box] => :show(try name.parse(box))
    else => :command(try parse_command(words))
  }
}

fn parse_command(words: [Str]) -> Command? {
  match words {
    ["JOIN", box, ..] => :join(try name.parse(box), try route.parse(words[2..]))
    ["MOVE", box, version, ..] =>
      :move(try name.parse(box), try parse_version(version), try route.parse(words[3..]))
    ["LEAVE", box, version] => :leave(try name.parse(box), try parse_version(version))
    else => none
  }
}

fn parse_version(word: Str) -> Version? { Version.of(try word.parse_digits(10)) }

pub fn format_answer(answer: Answer) -> Text {
  match answer {
    :marked(box, mark, version) => "MARK {box} {mark} {version}"
    :left(box) => "LEFT {box}"
    :refused(reason) => "ERR {reason.name}"
  }
}

pub fn format_box(name: Name, box: Lunchbox) -> Text {
  "BOX {name} {box.mark} {box.version} {route.format(box.route)}"
}
