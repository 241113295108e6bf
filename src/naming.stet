// The rule on the names of desks and points. A desk is only compared with desks, and a point with
// points.
import calls
import unicode
import ../share/layout { Name }
import ./well_formed { all_differ }

// ## For every name, saved or new
// A name has up to 60 characters and isn't just spaces, which its type `Name` sees to. No two are
// the same, whatever their capitals. A release won't start on a saved layout that breaks this.

pub fn are_distinct(names: [Name]) -> Bool { all_differ(names.map(name => unicode.name_key(name))) }

fn is_same(one: Str, other: Str) -> Bool { unicode.name_key(one) == unicode.name_key(other) }

// ## Only for a name that's being given
// It also has to be visible, and not read as another does. An earlier release could save names that
// break this, so a desk or a point may keep the name that it has.

// `noun` is "desk" or "point", for the refusal.
pub fn check_new(name: Str, others: [Name], noun: Str) {
  if as_it_reads(name, blanks_as: :nothing).is_empty() {
    fail calls.invalid("Enter a name.", field: "name")
  }

  if others.any(other => is_same(name, other) or read_alike(name, other)) {
    fail calls.invalid("Another {noun} has that name.", field: "name")
  }
}

// For an edit that would put `name` in the place of `names[at]`.
pub fn check_change(name: Str, names: [Name], at: Size, noun: Str) {
  if name != names[at] { check_new(name, names[..at] + names[at + 1..], noun) }
}

// Depending on the font, a blank can pass for a space or for nothing.
type BlankLook = space | nothing

fn read_alike(one: Str, other: Str) -> Bool {
  BlankLook.all.any(
    look => as_it_reads(one, blanks_as: look) == as_it_reads(other, blanks_as: look)
  )
}

// A browser shows a run of spaces as one, and some characters not at all.
fn as_it_reads(name: Str, blanks_as: BlankLook) -> Text {
  var visible = ""
  for character in name.chars {
    if blanks.has(character) {
      if blanks_as == :space { visible.add(" ") }
    } else if not is_invisible(character) {
      visible.push_char(character)
    }
  }

  unicode.name_key(unicode.words(visible).join(" "))
}

// These take up room and have no ink, though Unicode doesn't call them spaces.
const blanks: List<Char> = [
  '\u{2800}',                                          // Braille
  '\u{115f}', '\u{1160}', '\u{3164}', '\u{ffa0}',      // Hangul
  '\u{13441}', '\u{13442}', '\u{16fe4}', '\u{1d159}',  // Hieroglyphs, Khitan and music
]

fn is_invisible(character: Char) -> Bool {
  unicode.is_default_ignorable(character)
    or (unicode.category(character) == :control and not character.is_space())
    or character is '\u{fff9}'..='\u{fffc}'  // These stand for annotations and embedded objects.
}
