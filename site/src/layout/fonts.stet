// Measures text without asking the browser, so that a menu breaks in the same places on every
// screen, on paper and in a test.
import unicode
import ./letter_widths

pub type Face = serif | serif_bold | serif_italic | sans | sans_bold | mono | mono_bold

// Lengths are in points. `tracking` is extra space after each letter.
pub data Font { face: Face, size: F64, tracking: F64 = 0.0 }

const printable_ascii = 95

pub fn Font.width(self, text: Str) -> F64 {
  var width = 0.0
  for letter in text.chars {
    width += F64(letter_width(@face, letter)) * @size / 1000.0 + @tracking
  }

  width
}

pub fn Font.line_height(self) -> Int { (@size * 1.22).ceil().to_int_clamped(1, 1000) }

pub fn Font.baseline(self) -> F64 { F64(@line_height()) * 0.78 }

fn letter_width(face: Face, letter: Char) -> Int {
  if letter is ' '..='~' { return listed_width(face, Int(letter) - Int(' ')) }
  if letter_widths.extras.find(letter) is some(at) {
    return listed_width(face, printable_ascii + at)
  }

  unaccented = unicode.nfd("{letter}")[0]
  if unaccented is ' '..='~' { return letter_width(face, Char(unaccented)) }

  // Other scripts get an estimate. The page stretches each line to the width that was measured, so
  // a poor one can't run a name into its price.
  match unicode.char_width(letter) {
    0 => 0
    2 => 1000
    else => letter_width(face, if unicode.is_upper(letter) { 'N' } else { 'n' })
  }
}

fn listed_width(face: Face, at: Int) -> Int {
  match face {
    :serif => letter_widths.serif[at]
    :serif_bold => letter_widths.serif_bold[at]
    :serif_italic => letter_widths.serif_italic[at]
    :sans => letter_widths.sans[at]
    :sans_bold => letter_widths.sans_bold[at]
    :mono | :mono_bold => 600
  }
}

expect Font { face: :serif, size: 1000.0 }.width("Ai €") == 722.0 + 278.0 + 250.0 + 500.0

expect Font { face: :sans, size: 10.0 }.width("Crème")
  == Font { face: :sans, size: 10.0 }.width("Creme")

expect Font { face: :mono, size: 10.0, tracking: 1.0 }.width("a寿") == 18.0
