// Keeps the direction of what someone typed from changing how the text around it reads.

// Pass each name, description and reason through this as it's shown, and save it as it was typed.
// A <bdi> isn't enough, since the text could close it early, and a message or a title can't have
// one.
pub fn isolated(typed: Str) -> Text {
  var plain = "", has_right_to_left = false
  for letter in typed.chars {
    match letter {
      // These begin or end an embedding, an override or an isolate.
      '\u{202a}'..='\u{202e}' | '\u{2066}'..='\u{2069}' => {}
      // These end a paragraph, and so would end the isolate. Only some are spaces.
      '\n' | '\r' | '\u{85}' | '\u{2029}' => plain.push(' ')
      '\u{1c}'..='\u{1e}' => {}
      else => plain.push_char(letter)
    }

    if is_right_to_left(letter) { has_right_to_left = true }
  }

  // The page runs from left to right, so any other text needs no marks around it.
  if has_right_to_left { "\u{2068}{plain}\u{2069}" } else { plain }
}

pub fn quoted(typed: Str) -> Text { "“{isolated(typed)}”" }

// The right-to-left mark, and the ranges that Unicode keeps for scripts that run that way.
fn is_right_to_left(letter: Char) -> Bool {
  letter is '\u{200f}' | '\u{590}'..='\u{8ff}' | '\u{fb1d}'..='\u{fdff}' | '\u{fe70}'..='\u{fefe}'
    | '\u{10800}'..='\u{10fff}' | '\u{1e800}'..='\u{1efff}'
}

test isolated {
  "Mum’s room"            => "Mum’s room"
  "Kitchen\u{202e}"       => "Kitchen"
  "Slate\nor tile"        => "Slate or tile"
  "פיגום 2"               => "\u{2068}פיגום 2\u{2069}"
  "\u{2069}سقالة\u{2067}" => "\u{2068}سقالة\u{2069}"
}
