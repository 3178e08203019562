// Refuses a name that has nothing to see in it. The types of saved names can't do that, since rows
// that already have such a name wouldn't load.
import calls
import unicode

// These are drawn as nothing, though Unicode doesn't call them ignorable: the blank Braille cell,
// the marks around an annotation, the stand-in for a picture, and the musical note with no head.
const blank_symbols: List<Char> = [
  '\u{2800}', '\u{fff9}', '\u{fffa}', '\u{fffb}', '\u{fffc}', '\u{1d159}',
]

// Pass the message that the name's type has for a blank one.
pub fn check_visible(name: Str, message: Str, field: Str) {
  for letter in name.chars {
    if is_visible(letter) { return }
  }

  fail calls.invalid(message, field: field)
}

fn is_visible(letter: Char) -> Bool {
  not letter.is_space()
    and not unicode.is_default_ignorable(letter)
    and unicode.category(letter) != :control
    and not blank_symbols.has(letter)
}
