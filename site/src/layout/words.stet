// Text as a list of words, each with its font and the space before it.
import unicode
import ./drawing { Letter, Role, letters }
import ./fonts { Font }

// The room on each side of a dietary mark's letters, inside its outline.
pub const mark_padding = 2.6

pub data Word {
  role: Role,
  text: Text,
  font: Font,
  space_before: F64,
  // It stays on the line of the one before it, if the two can fit on one.
  is_tied: Bool = false,
  // It's a later fragment of the word before it.
  is_continuation: Bool = false,
  // How it was typed, if `text` has it in capitals.
  typed: Text? = none,
}

pub spec fn spelled(all: [Word]) -> [Letter] { all.flat_map(word => letters(word.text, word.role)) }

// Text that the owner typed, without its line breaks and other white space.
pub spec fn wording(text: Str, role: Role) -> [Letter] {
  unicode.words(text).flat_map(word => letters(word, role))
}

pub fn words(text: Str, role: Role, font: Font) -> List<Word> {
  claim spelled(result) == wording(text, role)

  space_before = font.width(" ")
  typed = unicode.words(text)
  all = typed.map(word => Word { role, text: word, font, space_before })
  proof flat_map_same(
    all,
    word => letters(word.text, word.role),
    typed,
    word => letters(word, role),
  )
  all
}

pub fn in_capitals(all: [Word]) -> List<Word> {
  all.map(word => Word { ..word, text: unicode.upper(word.text), typed: word.text })
}

// Sets the words off from whatever comes before them.
pub fn after_gap(gap: F64, take all: List<Word>) -> List<Word> {
  claim spelled(result) == spelled(old all)

  if not all.is_empty() { all[0].space_before = gap }
  all
}

// Keeps the words on one line, if there's room for that.
pub fn tied(take all: List<Word>) -> List<Word> {
  claim spelled(result) == spelled(old all)

  for at, edit word in all { word.is_tied = at > 0 }
  all
}

pub fn Word.padding(self) -> F64 {
  if @role == :mark { mark_padding } else { 0.0 }
}

// With its outline, a mark is as tall as ordinary text.
pub fn Word.size(self) -> F64 { @font.size + @padding() }

pub fn Word.width(self) -> F64 { @font.width(@text) + 2.0 * @padding() }
