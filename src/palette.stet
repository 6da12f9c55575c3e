// The marks that may be painted, and which of them look alike.
import server/store

const max_word_size = 15
const max_marks = 1_024

// A color and a symbol, as in "red-circle".
pub type Mark = Text

pub type Palette {
  pub readonly marks: List<Mark> = [],         // simplest first
  look_alikes: Map<Mark, List<Mark>> = Map(),  // for each mark, the others that it resembles
} where is_mutual(look_alikes)

pub Palette is store.Row

fn is_mutual(look_alikes: Map<Mark, List<Mark>>) -> Bool {
  claim result == every mark, others in look_alikes {
    every other in others { look_alikes.get(other) is some(theirs) and theirs.has(mark) }
  }

  // A mark may have a thousand look-alikes, which is too many to search through for each pair.
  var sets = Map<Mark, Set<Mark>>()
  for mark, others in look_alikes {
    invariant every a: Mark, b: Mark {
      (sets.get(a) is some(set) and set.has(b))
        == (not _rest.has(a) and look_alikes.get(a) is some(list) and list.has(b))
    }

    sets[mark] = Set.of(others)
  }

  look_alikes.all((mark, others) => {
    others.all(other => sets.get(other) is some(theirs) and theirs.has(mark))
  })
}

pub fn Palette.empty() -> Palette { Palette {} }

// Whether two marks are the same, or are listed as look-alikes.
pub fn Palette.resembles(self, a: Mark, b: Mark) -> Bool {
  a == b or (@look_alikes.get(a) is some(others) and others.has(b))
}

pub proof fn resemblance_is_mutual(palette: Palette, a: Mark, b: Mark) {
  claim palette.resembles(a, b) == palette.resembles(b, a)
}

// Returns the mark itself and its look-alikes.
pub fn Palette.marks_like(self, mark: Mark) -> List<Mark> {
  claim every other: Mark { result.has(other) == @resembles(mark, other) }

  var marks: List<Mark> = [mark]
  if @look_alikes.get(mark) is some(others) { marks.extend(others) }
  marks
}

// ## The simplest mark

// Whether a mark suits, and none that comes before it in the palette does.
pub spec fn Palette.is_simplest(self, mark: Mark, suits: fn(Mark) -> Bool) -> Bool {
  suits(mark) and any at in 0..@marks.size {
    @marks[at] == mark and every earlier in 0..at { not suits(@marks[earlier]) }
  }
}

// Returns the simplest mark that resembles none that's in use. Asking about a mark can be slow, so
// that's done at most once for each, however many look like it.
pub fn Palette.simplest_unlike(self, is_in_use: pure fn(Mark) -> Bool) -> Mark? {
  claim if result is some(found) {
    @is_simplest(found, mark => not @resembles_any(mark, is_in_use)) and every other: Mark {
      not @resembles(found, other) or says(is_in_use, other, false)
    }
  } else {
    every mark in @marks { @resembles_any(mark, is_in_use) }
  }

  var known = Map<Mark, Bool>()
  for done, mark in @marks {
    invariant every other, answer in known { says(is_in_use, other, answer) }
    invariant every earlier in 0..done { @resembles_any(@marks[earlier], is_in_use) }

    var is_unlike = true
    look_alikes = @marks_like(mark)
    for tried, look_alike in look_alikes {
      invariant is_unlike and every i in 0..tried { says(is_in_use, look_alikes[i], false) }

      is_unlike = not known.get_or_insert_by(look_alike, () => ask(is_in_use, look_alike))
      if not is_unlike { break }
    }

    if is_unlike { return mark }
  }

  none
}

spec fn Palette.resembles_any(self, mark: Mark, is_in_use: fn(Mark) -> Bool) -> Bool {
  any other: Mark { @resembles(mark, other) and says(is_in_use, other, true) }
}

// The closure may read the store, which may panic. So a claim has to say that the call returned,
// and it can only say that of a named function, such as `ask`.
spec fn says(is_in_use: fn(Mark) -> Bool, mark: Mark, answer: Bool) -> Bool {
  ask(is_in_use, mark) returns _ and ask(is_in_use, mark) == answer
}

fn ask(is_in_use: pure fn(Mark) -> Bool, mark: Mark) -> Bool { is_in_use(mark) }

// ## The palette file

pub type Invalid =
  | unknown_line(line: Int)
  | bad_word(line: Int)
  | repeated_word(line: Int)
  | bad_look_alikes(line: Int)
  | no_marks
  | too_many_marks

pub Invalid is Shown {
  fn text(self) -> LogLine {
    match self {
      :unknown_line(line) => "line {line} doesn't begin with colors, symbols or alike"
      :bad_word(line) => "line {line} has a name that isn't 1 to {max_word_size} small letters"
      :repeated_word(line) => "line {line} has a name that's already in use"
      :bad_look_alikes(line) => "line {line} needs two or more colors, symbols or marks from above"
      :no_marks => "it needs at least one color and one symbol"
      :too_many_marks => "it makes more than {max_marks} marks"
    }
  }
}

// What the file has said so far. `alike` has each pair in both orders.
type Listing { colors: List<Text> = [], symbols: List<Text> = [], alike: Set<(Text, Text)> = Set() }

pub fn parse(text: Str) -> Palette fails Invalid {
  var listing = Listing {}
  for index, line in text.lines() { listing.read_line(index + 1, line.cut('#').0.words().list()) }

  listing.palette()
}

fn Listing.read_line(edit self, line: Int, words: [Str]) fails Invalid {
  kind = words.first() else return
  match kind {
    "colors" => for word in words[1..] { @colors.push(@new_word(line, word)) }
    "symbols" => for word in words[1..] { @symbols.push(@new_word(line, word)) }
    "alike" => @add_look_alikes(line, words[1..])
    else => fail :unknown_line(line)
  }
}

fn Listing.new_word(self, line: Int, word: Str) -> Text fails Invalid {
  is_plain = word.size <= max_word_size and word.bytes.all(byte => byte is 'a'..='z')
  if not is_plain { fail :bad_word(line) }
  if @colors.has(word) or @symbols.has(word) { fail :repeated_word(line) }
  word
}

// A misspelled look-alike is refused, since ignoring it would let the two marks meet.
fn Listing.add_look_alikes(edit self, line: Int, words: [Str]) fails Invalid {
  are_of_one_kind = words.all(word => @colors.has(word))
    or words.all(word => @symbols.has(word))
    or words.all(word => @is_mark(word))
  if words.size < 2 or not are_of_one_kind { fail :bad_look_alikes(line) }
  for a in words {
    for b in words { @alike.add((a, b)) }
  }
}

fn Listing.is_mark(self, word: Str) -> Bool {
  word.cut('-') is (color, some(symbol)) and @colors.has(color) and @symbols.has(symbol)
}

fn Listing.are_alike(self, a: Str, b: Str) -> Bool { a == b or @alike.has((a, b)) }

data Parts { mark: Mark, color: Text, symbol: Text }

fn Listing.palette(self) -> Palette fails Invalid {
  if @colors.is_empty() or @symbols.is_empty() { fail :no_marks }
  if @colors.size > max_marks / @symbols.size { fail :too_many_marks }
  all = @symbols.flat_map(symbol => {
    @colors.map(color => Parts { mark: "{color}-{symbol}", color, symbol })
  })

  var look_alikes = Map<Mark, List<Mark>>()
  for a in all {
    others = all.filter(b => a.mark != b.mark and @look_alike(a, b))
    look_alikes[a.mark] = others.map(b => b.mark)
  }

  Palette { marks: all.map(parts => parts.mark), look_alikes }
}

// Two marks can be told apart by their colors or by their symbols, unless they're listed whole.
fn Listing.look_alike(self, a: Parts, b: Parts) -> Bool {
  (@are_alike(a.color, b.color) and @are_alike(a.symbol, b.symbol)) or @are_alike(a.mark, b.mark)
}
