// A model or a look is known by how its name reads on the page.
import unicode

// Names match if they have the same key. Capitals don't count, nor does what shows nothing, and any
// run of spaces is one.
pub fn name_key(name: Str) -> Text {
  var shown = "", is_after_space = false
  for c in name.chars {
    if is_space(c) {
      if not is_after_space { shown.push(' ') }
      is_after_space = true
    } else if not shows_nothing(c) {
      shown.push_char(c)
      is_after_space = false
    }
  }

  unicode.name_key(shown)
}

pub fn is_same_name(a: Str, b: Str) -> Bool { name_key(a) == name_key(b) }

// Twins have names that match. This gives each such name as it's first spelled, and how often it
// comes.
pub fn twins_among(names: [Text]) -> List<(Text, Int)> {
  var tally = Map<Text, (Text, Int)>()
  for name in names { tally.get_or_insert(name_key(name), (name, 0)).1 += 1 }
  tally.values().filter(((_, count)) => count > 1)
}

pub fn first_name(name: Str) -> Text {
  unicode.split_where(name, is_space).first_where(word => not name_key(word).is_empty()) else name
}

// The braille blank is drawn as a space, though Unicode calls it a symbol.
fn is_space(c: Char) -> Bool { c.is_space() or c == '\u{2800}' }

// Unicode's own list leaves out control characters, and the marks for annotations and objects.
fn shows_nothing(c: Char) -> Bool {
  unicode.is_default_ignorable(c)
    or c is '\u{0}'..='\u{1f}' | '\u{7f}'..='\u{9f}' | '\u{fff9}'..='\u{fffc}'
}
