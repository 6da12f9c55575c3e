// The stored data, and the rules that every change to it has to follow.
import server/saved_state
import server/store
import ./commands { Answer, Command }
import ./lids { Lids, Lunchbox }
import ./name { Name }
import ./palette { Palette }

// Answers are kept for good, so this stops one carrier from filling the store.
const max_requests_per_carrier = 100_000

// A carrier, and their id for a request.
pub type RequestKey = (Text, Name)

// The first request that came with an id. `command` is none if that was a CONFIRM.
data Answered { command: Command?, answer: Answer }

pub type State {
  pub readonly lids: Lids = Lids(),
  answers: store.Table<RequestKey, Answered> = store.Table(),
  confirmations: store.Table<RequestKey, Answer> = store.Table(),  // under the proposal's key
}

pub State is store.Tables

pub fn State.new() -> State { State {} }

pub proof fn starts_valid() {
  claim State {}.lids.are_readable() and State {}.lids.has_listed_marks()
  claim State {}.lids.has_issued_its_versions()
}

pub const database = saved_state.Database<State>.new()

pub State is saved_state.Stored {
  // This runs after every change, and nothing is saved if a rule is broken.
  fn rules(before: State, after: State, edit tx: saved_state.Tx) {
    has_no_clash = after.lids.boxes.all_changes(before.lids.boxes, (name, _, changed) => {
      box = changed else return true
      after.lids.find_clash(box.route, box.mark, [name]) is none
    })

    tx.guard_rule("boxes that meet can be told apart", has_no_clash)
    proved require if before.lids.are_readable() { after.lids.are_readable() }
    proved require if before.lids.has_listed_marks() { after.lids.has_listed_marks() }

    // No box ever goes back to a version that it had, or to never having joined.
    proved require if before.lids.has_issued_its_versions() {
      after.lids.has_issued_its_versions() and after.lids.follows(before.lids)
    }

    keeps_marks = after.lids.boxes.all_changes(before.lids.boxes, (_, was, now) => {
      was is none or now is none or was?.mark == now?.mark
    })

    is_confirming = after.confirmations.size() > before.confirmations.size()
    kept_marks = tx.keeps_rule("only a confirmation changes a mark", keeps_marks or is_confirming)
    proved require kept_marks
    proved require after.lids.repaints_only_for_room(before.lids)

    // A repainted lid holds its old mark until a carrier says otherwise, and none that it meets
    // gets it.
    proved require after.lids.tracks_old_marks(before.lids)
    proved require after.accounts_for_due_lids(before)
    proved require after.lids.avoids_held_marks(before.lids)

    // The marks that a box left with are remembered, and it comes back due if its lid may be wrong.
    proved require after.lids.remembers_marks(before.lids)
    proved require after.lids.forgets_no_painting(before.lids)

    answers_are_fixed = after.answers.all_old_rows(before.answers, _ => false)
      and after.confirmations.all_old_rows(before.confirmations, _ => false)
    kept_answers = tx.keeps_rule("an answer is never changed or forgotten", answers_are_fixed)
    proved require kept_answers
    proved require after.keeps_settled_answers(before)
  }
}

// Whether each lid that was due still is, unless a new request has been answered DONE or LEFT for
// it.
spec fn State.accounts_for_due_lids(self, before: State) -> Bool {
  every name: Name {
    if before.lids.is_due(name) and not @lids.is_due(name) {
      any key: RequestKey {
        before.answers.row(key) is none
          and @answers.row(key)?.answer is some(:done(box, _) | :left(box))
          and box == name
      }
    }
  }
}

// ## Repeats
//
// Every answer is settled once it's given, a request whose answer is settled gets that one and
// changes nothing, and no change unsettles it. So a repeat always gets the first answer.

spec fn State.settled_answer(self, key: RequestKey, command: Command) -> Answer? {
  if @answers.row(key) is some(earlier) {
    return if earlier.command == some(command) { earlier.answer } else { :refused(:id_reused) }
  }

  if @is_at_quota(key.0) { :refused(:quota) } else { none }
}

spec fn State.settled_confirmation(self, key: RequestKey) -> Answer? {
  if @confirmations.row(key) is some(earlier) { return earlier }
  may_be_proposed = match @answers.row(key) {
    some(earlier) => earlier.answer is :proposed(_)
    none => not @is_at_quota(key.0)
  }

  if may_be_proposed { none } else { :refused(:no_proposal) }
}

spec fn State.is_at_quota(self, carrier: Text) -> Bool {
  @answers.count_in(:under(carrier)) >= max_requests_per_carrier
}

spec fn State.keeps_settled_answers(self, before: State) -> Bool {
  every carrier: Text, id: Name, command: Command {
    key = (carrier, id)
    (answer, confirmation) = (before.settled_answer(key, command), before.settled_confirmation(key))
    (answer is none or @settled_answer(key, command) == answer)
      and (confirmation is none or @settled_confirmation(key) == confirmation)
  }
}

// ## Changes

fn State.has_room_for(self, carrier: Text) -> Bool {
  @answers.count_under(carrier) < max_requests_per_carrier
}

// Runs a command, unless it has been answered before. A refusal is kept too, or a late copy of the
// request could succeed after the carrier was told that it hadn't.
pub fn State.handle(edit self, key: RequestKey, command: Command) -> Answer {
  // A repeat gets the first answer, and changes nothing.
  claim @settled_answer(key, command) == some(result)
  claim if (old self).settled_answer(key, command) is some(earlier) {
    identical(self, old self) and result == earlier
  }

  // Within the carrier's quota, a new request is run, and its answer is kept.
  spec is_new = (old @answers).row(key) is none
  spec has_room = (old @answers).count_under(key.0) < max_requests_per_carrier

  claim if is_new and has_room {
    @answers.row(key) is some(kept) and kept.command == some(command) and kept.answer == result
  }

  claim if is_new and has_room { commands.is_truthful(result, command, old @lids, @lids) }
  claim if is_new and has_room { commands.is_owed(result, command, old @lids) }
  claim if is_new and has_room {
    any commands.run(_, given) returned answer { given == command and answer == result }
  }

  if @answers.get(key) is some(earlier) {
    return if earlier.command == some(command) { earlier.answer } else { :refused(:id_reused) }
  }

  if not @has_room_for(key.0) { return :refused(:quota) }
  answer = commands.run(edit @lids, command)
  @answers.insert(key, Answered { command, answer })
  answer
}

// Confirms the proposal that was the answer to a request, unless that has been tried before.
pub fn State.confirm(edit self, key: RequestKey) -> Answer {
  // A repeat gets the first answer, and changes nothing.
  claim @settled_confirmation(key) == some(result)
  claim if (old self).settled_confirmation(key) is some(earlier) {
    identical(self, old self) and result == earlier
  }

  // If any box changes, it's just as this carrier was told in the proposal and is told now.
  claim if (old @confirmations).row(key) is none and result is :confirmed(changes, _) {
    @answers.row(key)?.answer is some(:proposed(offered))
      and offered == changes
      and @lids.has_made(changes, old @lids)
  } else {
    identical(@lids, old @lids)
  }

  // A proposal is accepted if it still fits and is still needed, and only then.
  claim if (old @confirmations).row(key) is none {
    match (old @answers).row(key)?.answer {
      some(:proposed(changes)) => if (old @lids).fits(changes) and (old @lids).needs(changes) {
        result is :confirmed(..)
      } else {
        result is :refused(:outdated)
      }
      else => result is :refused(:no_proposal)
    }
  }

  // The box that was asked about is stored as the answer says, and no other box comes, goes or
  // moves.
  claim if (old @confirmations).row(key) is none and result is :confirmed(changes, version) {
    @lids.boxes.row(changes[0].box) == some(Lunchbox {
      route: changes[0].route,
      mark: changes[0].mark,
      version,
      held: (old @lids).held_after(changes[0]),
    })
      and every other: Name {
        other == changes[0].box
          or @lids.boxes.row(other)?.route == (old @lids).boxes.row(other)?.route
      }
  }

  if @confirmations.get(key) is some(earlier) { return earlier }

  // The request may still be on its way. If it could get a proposal, a late copy of this CONFIRM
  // would carry that out, so the id is used up.
  if not @answers.has(key) and @has_room_for(key.0) {
    @answers.insert(key, Answered { command: none, answer: :refused(:no_proposal) })
  }

  some(:proposed(changes)) = @answers.get(key)?.answer else return :refused(:no_proposal)
  answer = commands.confirm(edit @lids, changes)
  @confirmations.insert(key, answer)
  answer
}

pub fn State.adopt(edit self, palette: Frozen<Palette>) {
  claim if succeeds { identical(@lids.palette, palette) }
  claim every name: Name { @lids.has_same_box(old @lids, name) }

  @lids.adopt(palette)
}

// The first builds didn't record departures, but they kept the answer to every LEAVE.
pub fn State.recall_departures(edit self) {
  for row in @answers.all() {
    if row.value() is Answered { command: some(:leave(box, version)), answer: :left(_) } {
      @lids.recall_departure(box, version)
    }
  }
}
