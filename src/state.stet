// The stored data, and the rules that every change to it has to follow.
import server/saved_state
import server/store
import ./lids { Lids }

pub type State { pub lids: Lids = Lids() }

pub State is store.Tables

pub const database = saved_state.Database<State>.new()

pub State is saved_state.Stored {
  // This runs after every change, and nothing is saved if a rule is broken.
  fn rules(before: State, after: State, edit tx: saved_state.Tx) {
    has_no_clash = after.lids.boxes.all_changes(before.lids.boxes, (name, _, changed) => {
      box = changed else return true
      after.lids.find_clash(box.route, box.mark, [name]) is none
    })

    tx.guard_rule("boxes that meet can be told apart", has_no_clash)
  }
}
