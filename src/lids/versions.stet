// Why a request that was held up can't undo a newer change: a box only ever goes forward.
part of lids

// Whether the next version will be higher than any that's stored.
pub spec fn Lids.has_issued_its_versions(self) -> Bool {
  every name: Name {
    (@boxes.row(name)?.version else 0) <= @last_version
      and (@departures.row(name)?.version else 0) <= @last_version
  }
}

// How far along the named box is. Leaving comes after the version that's left at, and before the
// next.
spec fn Lids.stage(self, name: Name) -> Int {
  if @boxes.row(name) is some(box) { return 2 * box.version }
  if @departures.row(name) is some(left) { 2 * left.version + 1 } else { -1 }
}

// Whether the named box has joined, moved, left or been given a new mark. Painting isn't a change.
pub spec fn Lids.has_changed(self, before: Lids, name: Name) -> Bool {
  not @has_same_box(before, name) and not @has_painted(before, name)
}

// Whether every box that has changed has gone forward, so that it can't be taken for what it was.
pub spec fn Lids.follows(self, before: Lids) -> Bool {
  every name: Name {
    not @has_changed(before, name) or @stage(name) > before.stage(name)
  }
}

// So what's proved of each change holds for any number of them.
pub proof fn following_is_transitive(first: Lids, second: Lids, third: Lids) {
  require second.follows(first) and third.follows(second)

  claim third.follows(first)
}
