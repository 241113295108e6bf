// Phrases that several parts of the page use.

pub fn in_words(names: [Text]) -> Text {
  if names.size < 2 { return names.join("") }
  "{names[..names.size - 1].join(", ")} and {names[names.size - 1]}"
}

expect in_words(["Air"]) == "Air"
expect in_words(["Air", "Ground"]) == "Air and Ground"
expect in_words(["Air", "Ground", "Delivery"]) == "Air, Ground and Delivery"
