// What there is to see in a name. The types of saved names can't ask for any of this, since rows
// that were saved without it wouldn't load.
import calls
import unicode

// These are drawn as nothing, though Unicode doesn't call them ignorable: the blank Braille cell,
// the marks around an annotation, the stand-in for a picture, and the musical note with no head.
const blank_symbols: List<Char> = [
  '\u{2800}', '\u{fff9}', '\u{fffa}', '\u{fffb}', '\u{fffc}', '\u{1d159}',
]

// These can leave a gap: the blank Braille cell, the note with no head, and the Hangul fillers.
const wide_blanks: List<Char> = [
  '\u{2800}', '\u{1d159}', '\u{115f}', '\u{1160}', '\u{3164}', '\u{ffa0}',
]

// Refuses a name that has nothing to see in it. Pass the message that the name's type has for a
// blank one.
pub fn check_visible(name: Str, message: Str, field: Str) {
  for letter in name.chars {
    if is_visible(letter) { return }
  }

  fail calls.invalid(message, field: field)
}

// Whether two names differ only in case, in spacing or in invisible characters.
pub fn read_the_same(first: Str, second: Str) -> Bool {
  ["", " "].any(gap => as_read(first, gap) == as_read(second, gap))
}

// `gap` is what a wide blank is taken for.
fn as_read(name: Str, gap: Str) -> Text {
  var seen = ""
  for letter in name.chars {
    if is_visible(letter) or letter.is_space() {
      seen.push_char(letter)
    } else if wide_blanks.has(letter) {
      seen.add(gap)
    }
  }

  unicode.name_key(unicode.words(seen).join(" "))
}

fn is_visible(letter: Char) -> Bool {
  not letter.is_space()
    and not unicode.is_default_ignorable(letter)
    and unicode.category(letter) != :control
    and not blank_symbols.has(letter)
}
