// Whether a proposal can be carried out and is still needed, and carrying it out.
part of lids

// ## Describing changes

// Whether a change was made for its box as that is now.
pub spec fn Lids.is_as_described(self, change: Change) -> Bool {
  @boxes.row(change.box) == change.before and @departures.row(change.box)?.version == change.left_at
}

// Whether a proposal is to put this box on this route, and only to repaint the others that it
// lists. Their old marks, which the carrier is shown, have to be the ones that they have.
pub spec fn Lids.is_proposal_for(self, changes: Proposal, name: Name, journey: Route) -> Bool {
  changes[0].box == name
    and changes[0].route == journey
    and proposal.only_repaints_others(changes)
    and every change in changes { @is_as_described(change) }
}

// Returns a change that gives a box this route and mark, and only applies to the box as it is now.
pub fn Lids.change_for(self, box: Name, journey: Route, mark: Mark) -> Change {
  left_at = @departures.get(box)?.version
  Change { box, before: @boxes.get(box), route: journey, mark, left_at }
}

// ## Whether it fits

// Whether a proposal is well formed, none of its boxes has changed or is due, and its marks can all
// be used.
pub spec fn Lids.fits(self, changes: Proposal) -> Bool {
  proposal.only_repaints_others(changes)
    and proposal.lists_each_box_once(changes)
    and every change in changes {
      @is_as_described(change)
        and not @is_due(change.box)
        and @palette.marks.has(change.mark)
        and not @is_blocked(change.box, change.route, change.mark)
        and @confuses_none(change, changes)
    }
}

// Whether a changed box could be told from each box that it meets, once all the changes were made.
spec fn Lids.confuses_none(self, change: Change, changes: [Change]) -> Bool {
  suits_the_rest = every name: Name {
    changes.any(other => other.box == name) or not @clashes(name, change.route, change.mark)
  }

  suits_the_rest and every other in changes {
    other.box == change.box
      or not (route.meet(change.route, other.route) and @palette.resembles(change.mark, other.mark))
  }
}

pub fn Lids.allows(self, changes: Proposal) -> Bool {
  claim result == @fits(changes)

  is_well_formed = proposal.only_repaints_others(changes) and proposal.lists_each_box_once(changes)
  changing = changes.map(change => change.box)
  suits_the_rest = changes.all(change => {
    @boxes.get(change.box) == change.before
      and @departures.get(change.box)?.version == change.left_at
      and change.before?.held is none
      and @palette.marks.has(change.mark)
      and @find_clash(change.route, change.mark, changing) is none
      and @first_blocker(change.box, change.route, change.mark) is none
  })

  suit_each_other = changes.all(a => changes.all(b => {
    a.box == b.box or not (route.meet(a.route, b.route) and @palette.resembles(a.mark, b.mark))
  }))

  is_well_formed and suits_the_rest and suit_each_other
}

// A proposal for boxes that haven't changed is never refused if its outcome would be readable,
// unless a due lid stands in its way.
pub proof fn a_harmless_proposal_fits(changes: Proposal, before: Lids, after: Lids) {
  require before.is_proposal_for(changes, changes[0].box, changes[0].route)
  require proposal.lists_each_box_once(changes)
  require every change in changes { before.palette.marks.has(change.mark) }
  require every change in changes {
    not before.is_due(change.box) and not before.is_blocked(change.box, change.route, change.mark)
  }

  require after.has_made(changes, before) and after.are_readable()

  claim before.fits(changes)
}

// ## Whether it's needed

// Whether a proposal still has to repaint lids: its box can't keep a mark that it has, and if it
// lists other boxes, no mark is free.
pub spec fn Lids.needs(self, changes: Proposal) -> Bool {
  not @can_keep_mark(changes[0].box, changes[0].route)
    and (changes.size == 1 or not @has_free_mark(changes[0].box, changes[0].route))
}

pub fn Lids.can_do_without(self, changes: Proposal) -> Bool {
  claim result == not @needs(changes)

  Change { box, route: journey, .. } = changes[0]
  can_keep = @boxes.get(box) is some(own) and @find_clash(journey, own.mark, [box]) is none
  can_keep or (changes.size > 1 and @free_mark(box, journey) is not none)
}

// Whether any lids that have been repainted were to make room for a box that had no mark that it
// could keep. If some mark was free for that box, no other has been touched.
pub spec fn Lids.repaints_only_for_room(self, before: Lids) -> Bool {
  @has_same_marks(before) or any name: Name {
    @boxes.row(name) is some(placed)
      and not before.can_keep_mark(name, placed.route)
      and (@differs_only_at(before, name) or not before.has_free_mark(name, placed.route))
  }
}

// ## Carrying it out

// Whether each box that's listed has the route and mark that are listed, and is due if its lid
// may carry another, and the rest are as before.
pub spec fn Lids.has_made(self, changes: [Change], before: Lids) -> Bool {
  identical(@palette, before.palette) and every name: Name {
    if changes.any(change => change.box == name) {
      @departures.row(name) is none
        and @boxes.row(name) is some(box)
        and changes.any(
          change => change.box == name
            and change.route == box.route
            and change.mark == box.mark
            and before.held_after(change) == box.held
        )
    } else {
      @has_same_box(before, name)
    }
  }
}

// Makes all of a proposal's changes or none, and returns the box that it made room for. It trusts
// nothing about the proposal, since other boxes may have come and gone since that was made.
pub fn Lids.apply(edit self, changes: Proposal) -> Lunchbox fails Refusal {
  claim if (old self).are_readable() { @are_readable() }
  claim if (old self).fits(changes) { succeeds } else { fails :outdated }
  claim if succeeds { @boxes.row(changes[0].box) == some(result) }
  claim if succeeds { @has_made(changes, old self) } else { identical(self, old self) }

  if not @allows(changes) { fail :outdated }
  held_marks = changes.map(change => @held_after(change))
  for done, change in changes {
    invariant @has_made(changes[..done], old self)

    _ = @put(change.box, change.route, change.mark, held_marks[done])
  }

  @boxes.get(changes[0].box) else panic("it was just put there")
}

// Returns the mark that a change's box has to hold once it's made.
pub fn Lids.held_after(self, change: Change) -> Mark? {
  if change.before is none {
    @held_on_arrival(change.box, change.mark)
  } else {
    change.replaced_mark()
  }
}
