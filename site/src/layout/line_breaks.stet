// Where a line may end inside text that has no spaces, without cutting a word.
import unicode { Script }

const unspaced_scripts = [
  Script.han, :hiragana, :katakana, :bopomofo, :yi, :thai, :lao, :khmer, :myanmar, :tibetan,
  :tai_le, :new_tai_lue, :tai_tham, :tai_viet, :balinese, :javanese,
]

// Such text may be a whole sentence, as it is in Chinese or Thai.
pub fn has_unspaced_script(text: Str) -> Bool {
  text.chars.any(letter => unspaced_scripts.has(unicode.script(letter)))
}

// In an unspaced script a line may end anywhere, except inside a word such as "BBQ" or a number.
pub fn may_break(before: Str, after: Str, is_unspaced: Bool) -> Bool {
  before == "-"
    or before == "\u{2010}"
    or (is_unspaced and not (is_in_spaced_word(before) and is_in_spaced_word(after)))
}

fn is_in_spaced_word(letter: Str) -> Bool {
  not has_unspaced_script(letter) and letter.chars.any(it => {
    it is '!'..='~' | '’' or (unicode.is_letter(it) and unicode.script(it) != :common)
  })
}
