// The requests that change something, and their answers.
import ./lids { Lids, Lunchbox, Version }
import ./name { Name }
import ./palette { Mark }
import ./refusal { Refusal }
import ./route { Route }

pub type Command =
  | join(box: Name, route: Route)
  | move(box: Name, version: Version, route: Route)
  | leave(box: Name, version: Version)

pub type Answer =
  | marked(box: Name, mark: Mark, version: Version)
  | left(box: Name)
  | refused(Refusal)

pub fn run(edit lids: Lids, command: Command) -> Answer {
  try_to_run(edit lids, command) catch reason { :refused(reason) }
}

fn try_to_run(edit lids: Lids, command: Command) -> Answer fails Refusal {
  match command {
    :join(box, journey) => marked(box, lids.join(box, journey))
    :move(box, version, journey) => marked(box, lids.move(box, version, journey))
    :leave(box, version) => {
      lids.leave(box, version)
      :left(box)
    }
  }
}

fn marked(name: Name, box: Lunchbox) -> Answer { :marked(name, box.mark, box.version) }
