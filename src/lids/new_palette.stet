// Takes up a new palette, if it suits the marks that are already on lids.
part of lids

pub type Misfit =
  | unlisted_mark(box: Name, mark: Mark)
  | unlisted_held_mark(box: Name, mark: Mark)
  | clash(box: Name, other: Name)

pub Misfit is Shown {
  fn text(self) -> LogLine {
    match self {
      :unlisted_mark(box, mark) => "box {box} has the mark {mark}, which isn't in it"
      :unlisted_held_mark(box, mark) =>
        "box {box} is still due to be repainted from {mark}, which isn't in it"
      :clash(box, other) => "boxes {box} and {other} meet, and their marks would look alike"
    }
  }
}

// A mark that isn't in the palette would have no look-alikes, and so pass for readable.
pub spec fn Lids.has_listed_marks(self) -> Bool {
  every name: Name {
    if @boxes.row(name) is some(box) {
      @palette.marks.has(box.mark) and if box.held is some(held) { @palette.marks.has(held) }
    }
  }
}

// Fails, and changes nothing, if the lids that are already painted don't suit the new palette.
pub fn Lids.adopt(edit self, palette: Frozen<Palette>) fails Misfit {
  claim if succeeds {
    @are_readable() and identical(self, Lids { ..old self, palette })
  }

  claim if fails { identical(self, old self) }

  spec adopted = Lids { ..old self, palette }
  claim succeeds == (adopted.are_readable() and adopted.has_listed_marks())

  visits = @timetable_under(palette)
  proof timetable_has_the_meetings(self, visits)
  if visits.find_clash(palette) is some((name, other)) { fail :clash(name, other) }
  @palette = palette
}

// ## The timetable of all the boxes

// Whether it lists each stop of each box under that box's mark, and nothing else.
spec fn Lids.has_timetable(self, visits: Timetable) -> Bool {
  every mark: Mark, place: Name, name: Name, stop: Stop {
    visits.lists(mark, place, name, stop) == (stop.place == place and @makes_stop(name, mark, stop))
  }
}

spec fn Lids.makes_stop(self, name: Name, mark: Mark, stop: Stop) -> Bool {
  @boxes.row(name) is some(box) and box.mark == mark and box.route.has(stop)
}

// Fails at the first box that has or holds a mark which isn't in this palette. That's checked here
// so that each box is read only once.
fn Lids.timetable_under(self, palette: Frozen<Palette>) -> Timetable fails Misfit {
  claim succeeds == Lids { ..self, palette }.has_listed_marks()
  claim if succeeds { @has_timetable(result) }

  var visits = Timetable()
  for row in @boxes.all() {
    invariant every mark: Mark, place: Name, other: Name, stop: Stop {
      visits.lists(mark, place, other, stop)
        == (stop.place == place
          and not _rest.rows_left().has(other)
          and @makes_stop(other, mark, stop))
    }

    (name, box) = (row.key(), row.value())
    if not palette.marks.has(box.mark) { fail :unlisted_mark(name, box.mark) }
    if box.held is some(held) and not palette.marks.has(held) {
      fail :unlisted_held_mark(name, held)
    }

    visits.add(name, box.mark, box.route)
  }

  visits
}

// Two boxes meet in the timetable just if their routes do.
proof fn timetable_has_the_meetings(lids: Lids, visits: Timetable) {
  require lids.has_timetable(visits)

  claim every a: Name, b: Name {
    if lids.boxes.row(a) is some(first)
        and lids.boxes.row(b) is some(second)
        and a != b
        and route.meet(first.route, second.route) {
      visits.has_meeting(a, first.mark, b, second.mark)
    }
  }

  claim every a: Name, a_mark: Mark, b: Name, b_mark: Mark {
    if visits.has_meeting(a, a_mark, b, b_mark) {
      lids.boxes.row(a) is some(first)
        and lids.boxes.row(b) is some(second)
        and first.mark == a_mark
        and second.mark == b_mark
        and route.meet(first.route, second.route)
    }
  }
}
