import ./helpers { route_of }

test "spacing, a line ending and capitals in names don't make a different request" {
  expect parse("Secret R1  MOVE\tA 7 Dadar@10:00-10:30\r\n") == Envelope {
    token: "Secret",
    id: "r1",
    request: :command(:move("a", 7, route_of("dadar@10:00-10:30"))),
  }
}

expect parse(each("", "token", "token bad:id SHOW a")) is none

test "no bytes in a request can make the parser panic" (noise: List<u8>, at: u8) {
  request = "token 1 MOVE a 7 dadar@10:00-10:30".bytes
  split = Int(at) % request.size
  _ = parse(concat([request[..split], noise, request[split..]]))
}

test "a time with a character of several bytes is malformed" {
  expect parse("token 1 JOIN a dadar@{each("é:00", "10:é", "1é00", "१०:००")}-10:30")?.request
    is none
}
