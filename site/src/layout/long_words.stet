// Divides the words that are too long for a line.
import unicode
import ./drawing { CutWord, letters }
import ./line_breaks { has_unspaced_script, may_break }
import ./words { Word, spelled }

// Words, and fragments of words, that each fit a line.
pub data Fitted {
  words: List<Word> = [],
  cut_words: List<CutWord> = [],
  // A word was too long for its line. Text in an unspaced script doesn't count, as it may be many.
  has_long_word: Bool = false,
}

// `width` is a line's usual room, and `widest` is the most that one can have.
pub fn fit_words(all: [Word], width: F64, widest: F64) -> Fitted {
  claim spelled(result.words) == spelled(all)

  var fitted = Fitted {}
  for word in all {
    if word.width() <= width {
      fitted.words.push(word)
      continue
    }

    split = split_to_fit(word, width, widest)
    fitted.words += split.fragments
    if split.is_cut {
      fitted.cut_words.push(CutWord { word: word.typed else word.text, role: word.role })
    }

    if not has_unspaced_script(word.text) { fitted.has_long_word = true }
  }

  fitted
}

data Split { fragments: List<Word>, is_cut: Bool }

// Divides a word where a line may end. Only a fragment that's then wider than `widest` is cut.
fn split_to_fit(word: Word, width: F64, widest: F64) -> Split {
  claim spelled(result.fragments) == letters(word.text, word.role)

  is_unspaced = has_unspaced_script(word.text)
  var bits = List<Word>(), is_cut = false
  for bit in divided(word, (before, after) => may_break(before, after, is_unspaced)) {
    if bit.width() > widest {
      bits += each_letter(bit)
      is_cut = true
    } else {
      bits.push(bit)
    }
  }

  Split { fragments: rejoined(bits, width), is_cut }
}

// Divides a word after as many letters as fit this width, wherever that falls.
pub fn split_anywhere(word: Word, width: F64) -> List<Word> { rejoined(each_letter(word), width) }

fn each_letter(word: Word) -> List<Word> { divided(word, (_, _) => true) }

// Divides a word between each two letters that `is_break` is true of.
fn divided(word: Word, is_break: fn(Str, Str) -> Bool) -> List<Word> {
  claim every fragment in result { fragment.role == word.role }
  claim spelled(result) == letters(word.text, word.role)

  var fragments = List<Word>(), fragment = Word { ..word, text: "" }, before: Str = ""
  var unset = unicode.graphemes(word.text)
  while not unset.rest.is_empty() {
    invariant fragment.role == word.role
    invariant spelled(fragments)
        + letters(fragment.text, word.role)
        + letters(unset.rest, word.role)
      == letters(word.text, word.role)

    letter = unset.next() else panic("there was text left")
    if not fragment.text.is_empty() and is_break(before, letter) {
      fragments.push(fragment)
      fragment = Word { ..word, text: "", space_before: 0.0, is_tied: false, is_continuation: true }
    }

    fragment.text.add(letter)
    before = letter
  }

  prove spelled(fragments) + letters(fragment.text, word.role) == letters(word.text, word.role)
  fragments + [fragment]
}

// Puts the bits of a word together again, as far as they fit this width.
fn rejoined(bits: [Word], width: F64) -> List<Word> {
  proved require every bit in bits { bit.role == bits[0].role }
  claim spelled(result) == spelled(bits)

  var fragments = List<Word>(), fragment = copy (bits.first() else return [])
  for at in 1..bits.size {
    invariant fragment.role == bits[0].role
    invariant spelled(fragments) + letters(fragment.text, fragment.role) == spelled(bits[..at])

    if fragment.width() + fragment.font.width(bits[at].text) <= width {
      fragment.text.add(bits[at].text)
    } else {
      fragments.push(replace(edit fragment, bits[at]))
    }
  }

  fragments + [fragment]
}
