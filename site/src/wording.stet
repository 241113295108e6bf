// Phrases that several parts of the page use.

// For an aria-label, which can't hold elements. On the screen, use `Names`.
pub fn in_words(names: [Text], last_joint: Str = " and ") -> Text {
  var words = ""
  for at, name in names {
    words.add("{joint_before(at, names.size, last_joint)}{name}")
  }

  words
}

expect in_words(["Air"]) == "Air"
expect in_words(["Air", "Ground"]) == "Air and Ground"
expect in_words(["Air", "Ground", "Delivery"]) == "Air, Ground and Delivery"

// Every list of names on a screen is drawn by this. `counts` has a number to follow each of the
// first names, as in "Ann (2) and others".
pub view Names(names: [Text], counts: [Int] = [], last_joint: Str = " and ") {
  // ASCII is never reordered, so it needs no elements. The largest night lists thousands of names.
  if counts.is_empty() and names.all(name => name.bytes.all(byte => byte < 128)) {
    {in_words(names, last_joint)}
  } else {
    for at, name in names key at {
      {joint_before(at, names.size, last_joint)}<NameInSentence name={name}/>
      if counts.get(at) is some(count) { <span class="count">" ({count})"</span> }
    }
  }
}

fn joint_before(at: Int, count: Int, last_joint: Str) -> Text {
  if at == 0 { "" } else if at == count - 1 { last_joint } else { ", " }
}

// The name reads in its own direction, and doesn't reorder what's around it.
pub view NameInSentence(name: Str) { <bdi>{contained(name)}</bdi> }

// A browser sets a <bdi> apart with Unicode's isolate marks. So a pasted name could get out of one
// by a mark that has no partner, or by ending the paragraph.
fn contained(name: Str) -> Text {
  var kept = "", open = 0
  for character in name.chars {
    match character {
      '\u{2066}'..='\u{2068}' => open += 1
      '\u{2069}' => if open == 0 { continue } else { open -= 1 }
      '\u{1c}'..='\u{1e}' | '\u{85}' | '\u{2029}' => {
        kept.add(" ")
        continue
      }
      else => {}
    }

    kept.push_char(character)
  }

  kept + "\u{2069}".repeat(open)
}

test contained {
  "a\u{2067}b\u{2069}c" => "a\u{2067}b\u{2069}c"
  "a\u{2069}b\u{2066}c" => "ab\u{2066}c\u{2069}"
  "a\u{2029}b"          => "a b"
}
