// Text that looks just like what was typed, as it may come from a web page or a PDF.
import unicode

pub table Unseen   | typed: Str {
  zero_width_space | "\u{200b}"
  soft_hyphen      | "\u{ad}"
  direction_mark   | "\u{200e}"
  word_joiner      | "\u{2060}"
}

pub data Pasting { has_loose_accents: Bool, unseen: List<(u8, Unseen)> }

pub fn Pasting.of(self, text: Str) -> Text {
  var letters = List<Text>()
  for letter in text.chars { letters.push("{letter}") }
  for (at, it) in @unseen { letters.insert(Int(at) % (letters.size + 1), it.typed) }
  if @has_loose_accents { unicode.nfd(letters.join("")) } else { letters.join("") }
}
