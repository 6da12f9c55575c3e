// The text of requests. README.md describes the protocol.
import ./name { Name }
import ./route { Route }

// `token` says which carrier sent it. `id` is their name for the request, and begins the reply.
// `request` is none if the rest of the datagram can't be understood.
pub data Envelope { token: Text, id: Name, request: Request? }

pub type Request = show(box: Name) | join(box: Name, route: Route)

// Returns none for a datagram that gets no reply.
pub fn parse(datagram: [u8]) -> Envelope? {
  words = (try datagram.utf8()).words().list()
  [token, id, ..] = words[..] else return none
  Envelope { token, id: try name.parse(id), request: parse_request(words[2..]) }
}

fn parse_request(words: [Str]) -> Request? {
  match words {
    ["SHOW", box] => :show(try name.parse(box))
    ["JOIN", box, ..] => :join(try name.parse(box), try route.parse(words[2..]))
    else => none
  }
}
