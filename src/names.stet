// The words that come in from outside. Each has one spelling, which its type enforces.

// The number in a sewn-in tag. The usual 96-bit EPC has 24 digits, and the longest has 124.
pub type Tag = Text where is_tag(it)

// What the hotel calls a reader or a kind of linen, such as "king-sheet".
pub type Name = Text where is_name(it)

fn is_tag(text: Str) -> Bool {
  4 <= text.size <= 124 and text.bytes.all(c => c is '0'..='9' | 'A'..='F')
}

fn is_name(text: Str) -> Bool {
  1 <= text.size <= 32 and text.bytes.all(c => c is 'a'..='z' | '0'..='9' | '-' | '_')
}

// Readers differ in the case of their hex digits, so either is accepted.
pub fn parse_tag(word: Str) -> Tag? { Tag.of(word.upper_ascii()) }

// Returns none if any word isn't a tag.
pub fn parse_tags(words: [Str]) -> List<Tag>? {
  var tags = List<Tag>()
  for word in words { tags.push(try parse_tag(word)) }
  tags
}

expect parse_tag("e2a1") == "E2A1"
expect parse_tag("e2a") is none
expect parse_tags(["e2a1", "sheet"]) is none
