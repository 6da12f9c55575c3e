// The requests that change something, and their answers.
import ./lids { Lids, Lunchbox, Version }
import ./name { Name }
import ./palette { Mark }
import ./proposal { Change, Proposal }
import ./refusal { Refusal }
import ./repaint
import ./route { Route }

pub type Command =
  | join(box: Name, route: Route)
  | move(box: Name, version: Version, route: Route)
  | leave(box: Name, version: Version)

pub type Answer =
  | marked(box: Name, mark: Mark, version: Version)
  | left(box: Name)
  | proposed(Proposal)
  | confirmed(Proposal, version: Version)
  | refused(Refusal)

pub fn run(edit lids: Lids, command: Command) -> Answer {
  try_to_run(edit lids, command) catch reason { :refused(reason) }
}

fn try_to_run(edit lids: Lids, command: Command) -> Answer fails Refusal {
  match command {
    :join(box, journey) => {
      marked(box, lids.join(box, journey) catch :no_mark { return propose(lids, box, journey) })
    }
    :move(box, version, journey) => {
      moved = lids.move(box, version, journey) catch :no_mark { return propose(lids, box, journey) }
      marked(box, moved)
    }
    :leave(box, version) => {
      lids.leave(box, version)
      :left(box)
    }
  }
}

fn propose(lids: Lids, box: Name, journey: Route) -> Answer fails Refusal {
  // A box that's moving may only need its own lid repainted.
  if lids.free_mark(box, journey) is some(mark) {
    return :proposed([Change { box, before: lids.boxes.get(box), route: journey, mark }])
  }

  :proposed(repaint.search(lids, box, journey) else fail :no_mark)
}

pub fn confirm(edit lids: Lids, changes: Proposal) -> Answer {
  placed = lids.apply(changes) catch reason { return :refused(reason) }
  :confirmed(changes, placed.version)
}

fn marked(name: Name, box: Lunchbox) -> Answer { :marked(name, box.mark, box.version) }
