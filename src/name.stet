// The names that carriers give to boxes, sorting places and requests.
must not panic

const max_name_size = 32
const name_bytes = ascii_set_where(c => c is 'a'..='z' | '0'..='9' | '-' | '_' | '.')

pub type Name = Text
  where 1 <= it.size <= max_name_size and it.bytes.all(byte => name_bytes.has(byte))

// Capitals are folded, so that "Dadar" and "dadar" can't be taken for two places.
pub fn parse(word: Str) -> Name? { Name.of(word.lower_ascii()) }

expect parse("Dadar-2") == "dadar-2"
expect parse("a".repeat(32)) is not none
expect parse(each("", "a b", "a@b", "a:b", "दादर", "a".repeat(33))) is none
