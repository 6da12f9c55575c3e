// The requests that change something, and their answers.
import ./lids { Lids, Lunchbox, Version }
import ./name { Name }
import ./palette { Mark }
import ./proposal { Proposal }
import ./refusal { Refusal }
import ./repaint
import ./route { Route }

pub type Command =
  | join(box: Name, route: Route)
  | move(box: Name, version: Version, route: Route)
  | leave(box: Name, version: Version)
  | rejoin(box: Name, version: Version, route: Route)
  | painted(box: Name, version: Version)

pub type Answer =
  | marked(box: Name, mark: Mark, version: Version)
  | left(box: Name)
  | proposed(Proposal)
  | confirmed(Proposal, version: Version)
  | refused(Refusal)
  | done(box: Name, mark: Mark)

// ## What a command has to do

pub spec fn Command.box(self) -> Name {
  match self {
    :join(box, _) | :move(box, _, _) | :leave(box, _) | :rejoin(box, _, _) | :painted(box, _) => box
  }
}

spec fn Command.asks_for(self, journey: Route) -> Bool {
  match self {
    :join(_, sent) | :move(_, _, sent) | :rejoin(_, _, sent) => sent == journey
    :leave(..) | :painted(..) => false
  }
}

// Whether the answer is about the box and the route that were sent, and reports all that changed.
pub spec fn is_truthful(answer: Answer, command: Command, before: Lids, after: Lids) -> Bool {
  match answer {
    :marked(name, mark, version) => name == command.box()
      and after.differs_only_at(before, name)
      and after.departures.row(name) is none
      and after.boxes.row(name) is some(box)
      and command.asks_for(box.route)
      and box.mark == mark
      and box.version == version
      and box.held == if command is :move(..) { none } else { before.held_on_arrival(name, mark) }
    :left(name) => command is :leave(named, version)
      and name == named
      and after.differs_only_at(before, name)
      and after.departures.row(name)?.version == some(version)
      and after.boxes.row(name) is none
    :done(name, mark) => command is :painted(named, _)
      and name == named
      and after.differs_only_at(before, name)
      and after.has_painted(before, name)
      and after.boxes.row(name)?.mark == some(mark)
    :proposed(changes) => identical(after, before)
      and command.asks_for(changes[0].route)
      and before.is_proposal_for(changes, command.box(), changes[0].route)
      and before.fits(changes)
      and before.needs(changes)
    :refused(_) => identical(after, before)
    :confirmed(..) => false
  }
}

// Whether a command was written for its box as that is now.
pub spec fn Command.is_current(self, lids: Lids) -> Bool {
  match self {
    :join(box, _) => lids.boxes.row(box) is none and lids.departures.row(box) is none
    :rejoin(box, version, _) =>
      lids.boxes.row(box) is none and lids.departures.row(box)?.version == some(version)
    :move(box, version, _) | :leave(box, version) | :painted(box, version) =>
      lids.boxes.row(box)?.version == some(version)
  }
}

// Whether a command gets what it's owed. A server that refused everything would be truthful.
pub spec fn is_owed(answer: Answer, command: Command, lids: Lids) -> Bool {
  if command is :join(_, sent) | :move(_, _, sent) | :rejoin(_, _, sent)
      and sent.any(stop => stop.lasts_over_12_hours()) {
    return answer is :refused(:long_stop)
  }

  if not command.is_current(lids) {
    return answer is :refused(:unknown_box | :exists | :has_left | :changed)
  }

  match command {
    :leave(..) => answer is :left(_)
    :painted(box, _) => if lids.is_due(box) {
      answer is :done(..)
    } else {
      answer is :refused(:not_due)
    }
    :join(box, journey) => is_owed_as_new_box(answer, box, journey, lids)
    :rejoin(box, _, journey) => if lids.departures.row(box)?.mark is some(own)
        and lids.can_have_back(box, journey, own) {
      answer is :marked(_, mark, _) and mark == own
    } else {
      is_owed_as_new_box(answer, box, journey, lids)
    }
    :move(box, _, journey) => if lids.is_due(box) {
      answer == :refused(:unpainted(box))
    } else if lids.boxes.row(box) is some(own) and lids.is_free(box, journey, own.mark) {
      if lids.is_blocked(box, journey, own.mark) {
        answer is :refused(:unpainted(lid)) and lids.is_first_blocker(lid, box, journey, own.mark)
      } else {
        answer is :marked(_, mark, _) and mark == own.mark
      }
    } else if lids.has_usable_mark(box, journey) {
      answer is :proposed(changes)
        and changes.size == 1
        and lids.is_simplest_usable(box, journey, changes[0].mark)
    } else {
      is_owed_without_usable_mark(answer, box, journey, lids)
    }
  }
}

spec fn is_owed_as_new_box(answer: Answer, box: Name, journey: Route, lids: Lids) -> Bool {
  if lids.has_usable_mark(box, journey) {
    answer is :marked(_, mark, _) and lids.is_simplest_usable(box, journey, mark)
  } else {
    is_owed_without_usable_mark(answer, box, journey, lids)
  }
}

spec fn is_owed_without_usable_mark(answer: Answer, box: Name, journey: Route, lids: Lids) -> Bool {
  if lids.has_free_mark(box, journey) {
    answer is :refused(:unpainted(lid)) and lids.blocks_simplest(lid, box, journey)
  } else {
    answer is :proposed(_) | :refused(:no_mark)
  }
}

// ## Running commands

pub fn run(edit lids: Lids, command: Command) -> Answer {
  claim lids.has_same_marks(old lids)
  claim is_truthful(result, command, old lids, lids)
  claim is_owed(result, command, old lids)

  try_to_run(edit lids, command) catch reason { :refused(reason) }
}

fn try_to_run(edit lids: Lids, command: Command) -> Answer fails Refusal {
  if command is :join(_, sent) | :move(_, _, sent) | :rejoin(_, _, sent)
      and route.has_long_stop(sent) {
    fail :long_stop
  }

  match command {
    :join(box, journey) => match lids.join(box, journey) {
      some(placed) => marked(box, placed)
      none => propose_making_room(lids, box, journey)
    }
    :rejoin(box, version, journey) => match lids.rejoin(box, version, journey) {
      some(placed) => marked(box, placed)
      none => propose_making_room(lids, box, journey)
    }
    :move(box, version, journey) => match lids.move(box, version, journey) {
      some(placed) => marked(box, placed)
      none => propose_new_mark(lids, box, journey)
    }
    :leave(box, version) => {
      lids.leave(box, version)
      :left(box)
    }
    :painted(box, version) => :done(box, lids.report_painted(box, version))
  }
}

fn marked(name: Name, box: Lunchbox) -> Answer { :marked(name, box.mark, box.version) }

// A moving box can't keep its mark. If another is free, only its own lid has to be repainted.
fn propose_new_mark(lids: Lids, box: Name, journey: Route) -> Answer fails Refusal {
  mark = lids.usable_mark(box, journey) else return propose_making_room(lids, box, journey)
  :proposed([lids.change_for(box, journey, mark)])
}

// No mark is free for the box, so other lids have to be repainted.
fn propose_making_room(lids: Lids, box: Name, journey: Route) -> Answer fails Refusal {
  changes = repaint.search(lids, box, journey) else fail :no_mark
  if not lids.allows(changes) {
    panic("the search found a proposal that couldn't be confirmed")
  }

  :proposed(changes)
}

pub fn confirm(edit lids: Lids, changes: Proposal) -> Answer {
  if lids.can_do_without(changes) { return :refused(:outdated) }
  placed = lids.apply(changes) catch reason { return :refused(reason) }
  :confirmed(changes, placed.version)
}

// ## Requests that are held up
//
// In both of these, a request suits the boxes as they are at `written`. One of its boxes is
// different by `changed`, and it arrives at `now`. State.rules proves that later states follow
// earlier ones.

pub proof fn a_late_command_changes_nothing(
  command: Command,
  written: Lids,
  changed: Lids,
  now: Lids,
) {
  require changed.follows(written) and now.follows(changed)
  require command.is_current(written) and changed.has_changed(written, command.box())

  claim every answer: Answer, after: Lids {
    if is_owed(answer, command, now) and is_truthful(answer, command, now, after) {
      answer is :refused(_) and identical(after, now)
    }
  }
}

pub proof fn a_late_confirmation_is_outdated(
  changes: Proposal,
  written: Lids,
  changed: Lids,
  now: Lids,
) {
  require changed.follows(written) and now.follows(changed)
  require written.fits(changes)
    and any change in changes { not changed.has_same_box(written, change.box) }

  claim not now.fits(changes)
}
