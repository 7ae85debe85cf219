// Small helpers for English.

pub fn capitalized(words: Str) -> Text {
  if words.is_empty() { "" } else { words[..1].upper_ascii() + words[1..] }
}

pub fn listed(nouns: [Text]) -> Text {
  claim every noun in nouns { result.contains(noun) }

  if nouns.size < 2 { return nouns.join("") }
  "{nouns[..nouns.size - 1].join(", ")} and {nouns[nouns.size - 1]}"
}
