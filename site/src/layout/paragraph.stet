// Breaks words into lines.
import unicode
import ./drawing { Drawing, Letter, Role, Run, drawn, letters }
import ./fonts { Font }

// The room on each side of a dietary mark's letters, inside its outline.
pub const mark_padding = 2.6

pub type Alignment = left | center

// A word that `is_tied` stays on the line of the one before it, if the two can fit on one.
pub data Word { role: Role, text: Text, font: Font, space_before: F64, is_tied: Bool = false }

pub spec fn spelled(all: [Word]) -> [Letter] { all.flat_map(word => letters(word.text, word.role)) }

// Text that the owner typed, without its line breaks and other white space.
pub spec fn wording(text: Str, role: Role) -> [Letter] {
  unicode.words(text).flat_map(word => letters(word, role))
}

pub fn words(text: Str, role: Role, font: Font) -> List<Word> {
  claim spelled(result) == wording(text, role)

  space_before = font.width(" ")
  typed = unicode.words(text)
  all = typed.map(word => Word { role, text: word, font, space_before })
  proof flat_map_same(
    all,
    word => letters(word.text, word.role),
    typed,
    word => letters(word, role),
  )
  all
}

// Sets the words off from whatever comes before them.
pub fn after_gap(gap: F64, take all: List<Word>) -> List<Word> {
  claim spelled(result) == spelled(old all)

  if not all.is_empty() { all[0].space_before = gap }
  all
}

// Keeps the words on one line, if there's room for that.
pub fn tied(take all: List<Word>) -> List<Word> {
  claim spelled(result) == spelled(old all)

  for at, edit word in all { word.is_tied = at > 0 }
  all
}

// Every line but the first is indented by `hang`.
pub fn paragraph(
  all: [Word],
  width: F64,
  alignment: Alignment = :left,
  hang: F64 = 0.0,
) -> Drawing {
  claim drawn(result.runs) == spelled(all)

  var parts = List<Word>()
  for word in all { parts += split_to_fit(word, width - hang) }

  lines = wrap(parts, width, width - hang)
  var drawing = Drawing {}
  for at, line in lines {
    invariant drawn(drawing.runs) == lines[..at].flat_map(it => spelled(it))

    left = if at == 0 { 0.0 } else { hang }
    spare = if alignment == :center { (width - left - line_width(line)) / 2.0 } else { 0.0 }
    drawing.add(set_line(line), indent: left + spare)
  }

  drawing
}

fn Word.padding(self) -> F64 {
  if @role == :mark { mark_padding } else { 0.0 }
}

// With its outline, a mark is as tall as ordinary text.
fn Word.size(self) -> F64 { @font.size + @padding() }

fn Word.width(self) -> F64 { @font.width(@text) + 2.0 * @padding() }

fn line_width(line: [Word]) -> F64 {
  line.sum(word => word.space_before + word.width()) - line[0].space_before
}

fn wrap(all: [Word], first_width: F64, later_width: F64) -> List<List<Word>> {
  claim result.flat_map(line => spelled(line)) == spelled(all)

  var lines = List<List<Word>>(), start = 0, used = 0.0
  for at, word in all {
    invariant 0 <= start <= at and lines.flat_map(line => spelled(line)) == spelled(all[..start])

    followers = if word.is_tied {
      0
    } else {
      all[at + 1..].find_where(next => not next.is_tied) else (all.size - at - 1)
    }

    width = if lines.is_empty() { first_width } else { later_width }
    if at > start and used + word.space_before + line_width(all[at..at + 1 + followers]) > width {
      lines.push(all[start..at])
      (start, used) = (at, 0.0)
    }

    used += word.width() + if at > start { word.space_before } else { 0.0 }
  }

  if start < all.size { lines.push(all[start..]) }
  lines
}

// Cuts up a word that's wider than a line, as a sentence in Chinese or Japanese can be.
fn split_to_fit(word: Word, width: F64) -> List<Word> {
  claim spelled(result) == letters(word.text, word.role)

  if word.width() <= width { return [word] }
  var parts = List<Word>(), part = Word { ..word, text: "" }
  var unset = unicode.graphemes(word.text)
  while not unset.rest.is_empty() {
    invariant part.role == word.role
    invariant spelled(parts) + letters(part.text, word.role) + letters(unset.rest, word.role)
      == letters(word.text, word.role)

    letter = unset.next() else panic("there was text left")
    if not part.text.is_empty() and part.width() + word.font.width(letter) > width {
      parts.push(part)
      part = Word { ..word, text: "", space_before: 0.0, is_tied: false }
    }

    part.text.add(letter)
  }

  prove spelled(parts) + letters(part.text, word.role) == letters(word.text, word.role)
  parts + [part]
}

fn set_line(line: [Word]) -> Drawing {
  claim drawn(result.runs) == spelled(line)

  tallest = Font { ..line[0].font, size: line.map(word => word.size()).max() else 0.0 }
  var runs = List<Run>(), x = 0.0
  for at, word in line {
    invariant drawn(runs) == spelled(line[..at])
    invariant at == 0 or runs.last()?.role == line[at - 1].role

    if at > 0 { x += word.space_before }
    if at > 0 and word.role == line[at - 1].role and word.role != :mark {
      edit run = runs[runs.size - 1]
      run.text.add(" {word.text}")
      run.width = x + word.width() - run.x
    } else {
      Word { role, text, font, .. } = word
      runs.push(Run {
        role,
        text,
        font,
        x: x + word.padding(),
        y: tallest.baseline(),
        width: font.width(text),
      })
    }

    x += word.width()
  }

  Drawing { runs, height: tallest.line_height() }
}
