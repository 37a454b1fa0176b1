// Breaks words into lines.
import unicode
import ./drawing { Drawing, Role, Run }
import ./fonts { Font }

// The room on each side of a dietary mark's letters, inside its outline.
pub const mark_padding = 2.6

pub type Alignment = left | center

// A word that `is_tied` stays on the line of the one before it, if the two can fit on one.
pub data Word { role: Role, text: Text, font: Font, space_before: F64, is_tied: Bool = false }

pub fn words(text: Str, role: Role, font: Font) -> List<Word> {
  space_before = font.width(" ")
  unicode.words(text).map(word => Word { role, text: word, font, space_before })
}

// Sets the words off from whatever comes before them.
pub fn after_gap(gap: F64, take all: List<Word>) -> List<Word> {
  if not all.is_empty() { all[0].space_before = gap }
  all
}

// Keeps the words on one line, if there's room for that.
pub fn tied(take all: List<Word>) -> List<Word> {
  for at, edit word in all { word.is_tied = at > 0 }
  all
}

pub fn paragraph(all: [Word], width: F64, alignment: Alignment = :left) -> Drawing {
  var drawing = Drawing {}
  for line in wrap(all.flat_map(word => split_to_fit(word, width)), width) {
    indent = if alignment == :center { (width - line_width(line)) / 2.0 } else { 0.0 }
    drawing.add(set_line(line), indent: indent)
  }

  drawing
}

fn Word.padding(self) -> F64 {
  if @role == :mark { mark_padding } else { 0.0 }
}

// With its outline, a mark is as tall as ordinary text.
fn Word.size(self) -> F64 { @font.size + @padding() }

fn Word.width(self) -> F64 { @font.width(@text) + 2.0 * @padding() }

fn line_width(line: [Word]) -> F64 {
  line.sum(word => word.space_before + word.width()) - line[0].space_before
}

fn wrap(all: [Word], width: F64) -> List<List<Word>> {
  var lines = List<List<Word>>(), start = 0, used = 0.0
  for at, word in all {
    followers = if word.is_tied {
      0
    } else {
      all[at + 1..].find_where(next => not next.is_tied) else (all.size - at - 1)
    }

    if at > start and used + word.space_before + line_width(all[at..at + 1 + followers]) > width {
      lines.push(all[start..at])
      (start, used) = (at, 0.0)
    }

    used += word.width() + if at > start { word.space_before } else { 0.0 }
  }

  if start < all.size { lines.push(all[start..]) }
  lines
}

// Cuts up a word that's wider than a line, as a sentence in Chinese or Japanese can be.
fn split_to_fit(word: Word, width: F64) -> List<Word> {
  if word.width() <= width { return [word] }
  var parts = List<Word>(), part = Word { ..word, text: "" }
  for letter in unicode.graphemes(word.text) {
    if not part.text.is_empty() and part.width() + word.font.width(letter) > width {
      parts.push(part)
      part = Word { ..word, text: "", space_before: 0.0, is_tied: false }
    }

    part.text.add(letter)
  }

  parts + [part]
}

fn set_line(line: [Word]) -> Drawing {
  tallest = Font { ..line[0].font, size: line.map(word => word.size()).max() else 0.0 }
  var runs = List<Run>(), x = 0.0
  for at, word in line {
    if at > 0 { x += word.space_before }
    if at > 0 and word.role == line[at - 1].role and word.role != :mark {
      edit run = runs[runs.size - 1]
      run.text.add(" {word.text}")
      run.width = x + word.width() - run.x
    } else {
      Word { role, text, font, .. } = word
      runs.push(Run {
        role,
        text,
        font,
        x: x + word.padding(),
        y: tallest.baseline(),
        width: font.width(text),
      })
    }

    x += word.width()
  }

  Drawing { runs, height: tallest.line_height() }
}
