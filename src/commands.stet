// The requests that change something, and their answers.
import ./lids { Lids }
import ./name { Name }
import ./palette { Mark }
import ./refusal { Refusal }
import ./route { Route }

pub type Command = join(box: Name, route: Route)

pub type Answer = marked(box: Name, mark: Mark) | refused(Refusal)

pub fn run(edit lids: Lids, command: Command) -> Answer {
  try_to_run(edit lids, command) catch reason { :refused(reason) }
}

fn try_to_run(edit lids: Lids, command: Command) -> Answer fails Refusal {
  match command {
    :join(box, journey) => :marked(box, lids.join(box, journey).mark)
  }
}
