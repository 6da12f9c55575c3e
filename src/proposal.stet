// A set of changes that would make room for a box. It changes nothing until it's confirmed.
import ./lids { Lunchbox, Version }
import ./name { Name }
import ./palette { Mark }
import ./route { Route }

// The most lids that a proposal repaints, apart from that of the box that it makes room for.
pub const max_other_lids = 4

pub data Change {
  box: Name,
  before: Lunchbox?,  // the box as it was when this was proposed, or none if it was new or away
  route: Route,
  mark: Mark,
  left_at: Version? = none,  // if it's coming back, the version at which it left
}

// Returns the lid's old mark, if this change repaints it. A box that's new or away has none here.
pub fn Change.replaced_mark(self) -> Mark? {
  if @before is some(was) and was.mark != @mark { was.mark } else { none }
}

// The first change is to the box that needs room, which is joining, moving or coming back.
pub type Proposal = List<Change> where 1 <= it.size <= 1 + max_other_lids

// Whether the changes after the first are to boxes that exist, and leave them on their routes.
pub fn only_repaints_others(changes: Proposal) -> Bool {
  every i in 1..changes.size {
    changes[i].before is some(was) and changes[i].route == was.route
  }
}

pub fn lists_each_box_once(changes: Proposal) -> Bool {
  every i in 0..changes.size {
    every j in 0..i { changes[i].box != changes[j].box }
  }
}
