// The font of each kind of text, in each typeface.
import ../rules/design { Typeface }
import ./drawing { Drawing, Role }
import ./fonts { Face, Font }
import ./paragraph { Alignment, paragraph }
import ./words { Word, in_capitals, spelled, wording, words }

type Voice = plain | strong | soft

// The voice, the size in points, and the space between letters.
table look(role: Role) -> (Voice, F64, F64) {
  :title                  => (:strong, 31.0, 0.0)
  :tagline                => (:soft, 11.0, 0.0)
  :edition                => (:strong, 9.0, 1.8)
  :course                 => (:strong, 12.5, 1.6)
  :continued              => (:soft, 9.5, 0.0)
  :size                   => (:strong, 7.0, 0.5)
  :name                   => (:strong, 11.0, 0.0)
  :price                  => (:plain, 11.0, 0.0)
  :description or :joiner => (:soft, 9.5, 0.0)
  :included               => (:plain, 9.5, 0.0)
  :mark                   => (:strong, 5.8, 0.0)
  :legend                 => (:plain, 8.5, 0.0)
  :footer                 => (:soft, 8.5, 0.0)
}

table face(typeface: Typeface, voice: Voice) -> Face {
  :classic    | :plain  => :serif
  :classic    | :strong => :serif_bold
  :classic    | :soft   => :serif_italic
  :modern     | :strong => :sans_bold
  :modern     | _       => :sans
  :typewriter | :strong => :mono_bold
  :typewriter | _       => :mono
}

pub fn font(typeface: Typeface, role: Role) -> Font {
  (voice, size, tracking) = look(role)
  if role == :mark { return Font { face: :sans_bold, size } }

  // Times looks small for its size, so the others are set smaller to match it.
  Font {
    face: face(typeface, voice),
    size: if typeface == :classic { size } else { size * 0.9 },
    tracking,
  }
}

// Text whose letters are spaced out is set in capitals.
pub fn styled(text: Str, role: Role, typeface: Typeface) -> List<Word> {
  claim if role is not (:edition | :course | :size) { spelled(result) == wording(text, role) }

  chosen = font(typeface, role)
  all = words(text, role, chosen)
  if chosen.tracking > 0.0 { in_capitals(all) } else { all }
}

// How headings and notes are aligned. Dishes always start at the left.
pub fn alignment(typeface: Typeface) -> Alignment {
  if typeface == :modern { :left } else { :center }
}

pub fn caption(text: Str, role: Role, typeface: Typeface, width: F64) -> Drawing {
  paragraph(styled(text, role, typeface), width, alignment: alignment(typeface))
}

pub fn mark_word(code: Str, typeface: Typeface) -> Word {
  Word { role: :mark, text: code, font: font(typeface, :mark), space_before: 2.8 }
}
