// Receives datagrams, and sends one reply to each request.
import net
import tasks
import server/auth
import server/config { Tokens }
import server/rate
import server/rules
import server/saved_state
import server/slots
import ./commands { Answer }
import ./protocol { Request }
import ./state { database, RequestKey, State }

const max_datagram_size = 4_096  // The longest request has under 1,400 bytes.

// Each carrier can keep one worker waiting for a change, so there are this many more than carriers.
// While all are in use, later datagrams wait in the socket's buffer or are dropped.
const spare_workers = 64

// A shutdown waits this long for a request that has begun, too.
const request_timeout = 10s

// A reply has time of its own, so that a request which has run out of time still gets one.
const reply_timeout = 1s

const carrier_rate = rate.Rate { name: "requests", n: 120, per: 1m, burst: 120 }

// Changes are made in turn, and one may search for a while. With one request in progress for each
// carrier, nobody can fill that line or take up the workers.
const carrier_slot = slots.Limit { name: "requests", max_per_key: 1 }

data Datagram { sender: net.Peer, bytes: List<u8> }

// Returns true if it was canceled, and false if the socket failed.
pub fn serve(socket: net.Socket, carriers: Tokens) -> Bool {
  // Nothing here reaches the data without going through the check of its token.
  claim never uses saved_state.Store except [handle_datagram]

  tasks.workers<Datagram>(
    max_tasks: carriers.names().size + spare_workers,
    limits: tasks.request_limits,
    () => next_datagram(socket),
    datagram => tasks.uncanceled(
      request_timeout,
      () => handle_datagram(socket, carriers, datagram),
    ),
  )
  tasks.is_canceled()
}

fn next_datagram(socket: net.Socket) -> tasks.Next<Datagram> {
  var bytes = List<u8>()
  match Udp.receive(socket, edit bytes, max_datagram_size) {
    :ok(_, sender) => :ok(Datagram { sender, bytes })
    :refused | :timed_out => :not_yet
    :closed | :canceled | :malformed => :done
  }
}

// A datagram without a carrier's token gets no reply. Its address may be forged, to aim our replies
// at someone else, or at another server that would answer them.
fn handle_datagram(socket: net.Socket, carriers: Tokens, datagram: Datagram) {
  // Only a listed carrier's request is run, and that's under their own name and their id for it.
  claim before reply_to(key, request) {
    any protocol.parse(bytes) returned parsed {
      bytes == datagram.bytes
        and parsed is some(sent)
        and key.1 == sent.id
        and request == sent.request
        and any auth.verify_token_text(token, listed) returned found {
          token == sent.token and identical(listed, carriers) and found?.id == some(key.0)
        }
    }
  }

  // Nobody else is sent anything, and the sender gets the whole reply under the request's id.
  claim before Udp.reply(_, to, sent) {
    identical(to, datagram.sender)
      and any reply_to(key, _) returned text { sent == "{key.1} {text}\n".bytes }
  }

  claim never uses saved_state.Store except [reply_to]

  envelope = protocol.parse(datagram.bytes) else return
  carrier = auth.verify_token_text(envelope.token, carriers)?.id else return
  reply = reply_to((carrier, envelope.id), envelope.request)

  // If the reply is lost, the phone asks again.
  _ = tasks.uncanceled(
    reply_timeout,
    () => Udp.reply(socket, datagram.sender, "{envelope.id} {reply}\n"),
  )
}

fn reply_to(key: RequestKey, request: Request?) -> Text {
  claim before respond(given_key, given) { given_key == key and some(given) == request }
  claim result is "RETRY busy" | "RETRY too_fast" | "RETRY unavailable"
    or (request is none and result == "ERR malformed")
    or respond returned result

  // A request that's turned away hasn't been run.
  claim respond never called or respond returned result or result == "RETRY unavailable"

  // The slot is free again before the reply is sent, so a phone that waits for that is never busy.
  reply = slots.try_run<Text>(carrier_slot, key.0, () => {
    if not rate.spend(carrier_rate, key.0, 1) { return "RETRY too_fast" }
    respond(key, request else return "ERR malformed") catch e {
      // The change may have been saved all the same. If so, the next try gets its answer.
      Log.line("can't save a change: {e}")
      "RETRY unavailable"
    }
  })

  reply else "RETRY busy"
}

// A change is answered only once it's on disk, and a question sees only what's on disk.
fn respond(key: RequestKey, request: Request) -> Text {
  // The only change that's made is the one that was asked for.
  claim before State.handle(_, given_key, given) { given_key == key and request == :command(given) }
  claim before State.confirm(_, given_key) { given_key == key and request is :confirm }

  // Its reply is the answer that the store has reported as saved.
  claim if succeeds and request is :command(_) | :confirm {
    any saved_state.Database<State>.change<Answer>(_, _) returned saved {
      result == protocol.format_answer(saved)
        and (any State.handle(_, _, _) returned answer { answer == saved }
          or any State.confirm(_, _) returned answer { answer == saved })
    }
  }

  match request {
    :show(box) => protocol.format_box(database.state().lids, box)
    :due(place, after) => protocol.format_due(database.state().lids, place, after)
    :check(box) => protocol.format_check(database.state().lids, box)
    :command(command) => {
      answer = database.change(rules.no_caller(), (state, _) => state.handle(key, command))
      protocol.format_answer(answer)
    }
    :confirm => {
      protocol.format_answer(database.change(rules.no_caller(), (state, _) => state.confirm(key)))
    }
  }
}
