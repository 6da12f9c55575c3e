const sample = """
  colors red orange yellow  # plainest first
  symbols dot ring

  symbols star
  alike red orange
  alike orange yellow
  alike dot ring
  alike red-star yellow-dot
  """

test "every color is tried with a simpler symbol before the next symbol" {
  expect parse("colors red blue\nsymbols dot star").marks
    == ["red-dot", "blue-dot", "red-star", "blue-star"]
}

test "marks look alike if their colors and their symbols both do" {
  expect parse(sample).marks_like("red-dot") == ["red-dot", "orange-dot", "red-ring", "orange-ring"]
}

test "a look-alike of a look-alike can be told apart" {
  expect not parse(sample).resembles("red-dot", "yellow-dot")
}

test "whole marks can be listed, and resemble each other both ways" {
  palette = parse(sample)
  expect palette.resembles("red-star", "yellow-dot") and palette.resembles("yellow-dot", "red-star")
  expect not palette.resembles("red-star", "yellow-ring")
}

test "everything on one line looks alike" {
  palette = parse("colors a b c\nsymbols x\nalike a b c")
  expect palette.marks_like(each("a-x", "b-x", "c-x")).sorted() == ["a-x", "b-x", "c-x"]
}

test "the simplest mark that's unlike those in use is found, if there's one" {
  palette = parse("colors a b c d\nsymbols x\nalike a b\nalike b c")
  expect palette.simplest_unlike(_ => false) == "a-x"
  expect palette.simplest_unlike(mark => mark == "a-x") == "c-x"
  expect palette.simplest_unlike(mark => mark == "b-x") == "d-x"
  expect palette.simplest_unlike(mark => mark is "b-x" | "d-x") is none
}

type Third = Int where 0 <= it < 3
type AlikeLine = colors(Third, Third) | symbols(Third, Third) | marks(Third, Third, Third, Third)

const color_names: List<Text> = ["red", "pink", "blue"]
const symbol_names: List<Text> = ["dot", "ring", "star"]

fn mark_of(color: Third, symbol: Third) -> Mark { "{color_names[color]}-{symbol_names[symbol]}" }

fn text_of(line: AlikeLine) -> Text {
  match line {
    :colors(a, b) => "alike {color_names[a]} {color_names[b]}"
    :symbols(a, b) => "alike {symbol_names[a]} {symbol_names[b]}"
    :marks(a, x, b, y) => "alike {mark_of(a, x)} {mark_of(b, y)}"
  }
}

// The proofs take the palette's word for what looks alike.
test "marks resemble each other just as the file says" (lines: List<AlikeLine>) {
  names = "colors {color_names.join(" ")}\nsymbols {symbol_names.join(" ")}\n"
  palette = parse(names + lines.map(line => text_of(line)).join("\n"))
  for first in 0..9 {
    for second in 0..9 {
      (a, x, b, y) = (Third(first / 3), Third(first % 3), Third(second / 3), Third(second % 3))
      same_color = a == b or lines.has(:colors(a, b)) or lines.has(:colors(b, a))
      same_symbol = x == y or lines.has(:symbols(x, y)) or lines.has(:symbols(y, x))
      listed_whole = lines.has(:marks(a, x, b, y)) or lines.has(:marks(b, y, a, x))
      expect palette.resembles(mark_of(a, x), mark_of(b, y))
        == ((same_color and same_symbol) or listed_whole)
    }
  }
}

test "a look-alike that's misspelled, alone or of another kind is refused" {
  line = each("red bleu", "red", "red dot", "red-dot blue", "red-dot blue-dto", "")
  expect parse("colors red blue\nsymbols dot\nalike {line}") fails :bad_look_alikes(3)
}

expect parse("colours red") fails :unknown_line(1)
expect parse("colors {each("Red", "dark-red", "a".repeat(16))}") fails :bad_word(1)
expect parse("colors orange\nsymbols orange") fails :repeated_word(2)
expect parse(each("", "colors red", "symbols dot")) fails :no_marks

fn distinct_words(prefix: Str, count: Size) -> Text {
  List.filled_by(count, i => "{prefix}{"a".repeat(i / 7)}{"b".repeat(i % 7)}").join(" ")
}

test "a palette has at most 1,024 marks" {
  colors = "colors {distinct_words("c", 32)}\n"
  expect parse("{colors}symbols {distinct_words("s", 32)}").marks.size == 1_024
  expect parse("{colors}symbols {distinct_words("s", 33)}") fails :too_many_marks
}

const shipped: [u8] = embed "../palette.txt"

expect parse(shipped.utf8_lossy()).marks.size == 240
