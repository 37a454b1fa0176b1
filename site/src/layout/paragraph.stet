// Breaks words into lines.
import unicode
import ./drawing { CutWord, Drawing, Letter, Role, Run, drawn, letters }
import ./fonts { Font }
import ./line_breaks { has_unspaced_script, may_break }

// The room on each side of a dietary mark's letters, inside its outline.
pub const mark_padding = 2.6

pub type Alignment = left | center

pub data Word {
  role: Role,
  text: Text,
  font: Font,
  space_before: F64,
  // It stays on the line of the one before it, if the two can fit on one.
  is_tied: Bool = false,
  // It's a later part of the word before it.
  is_continuation: Bool = false,
  // How it was typed, if `text` has it in capitals.
  typed: Text? = none,
}

pub spec fn spelled(all: [Word]) -> [Letter] { all.flat_map(word => letters(word.text, word.role)) }

// Text that the owner typed, without its line breaks and other white space.
pub spec fn wording(text: Str, role: Role) -> [Letter] {
  unicode.words(text).flat_map(word => letters(word, role))
}

pub fn words(text: Str, role: Role, font: Font) -> List<Word> {
  claim spelled(result) == wording(text, role)

  space_before = font.width(" ")
  typed = unicode.words(text)
  all = typed.map(word => Word { role, text: word, font, space_before })
  proof flat_map_same(
    all,
    word => letters(word.text, word.role),
    typed,
    word => letters(word, role),
  )
  all
}

pub fn in_capitals(all: [Word]) -> List<Word> {
  all.map(word => Word { ..word, text: unicode.upper(word.text), typed: word.text })
}

// Sets the words off from whatever comes before them.
pub fn after_gap(gap: F64, take all: List<Word>) -> List<Word> {
  claim spelled(result) == spelled(old all)

  if not all.is_empty() { all[0].space_before = gap }
  all
}

// Keeps the words on one line, if there's room for that.
pub fn tied(take all: List<Word>) -> List<Word> {
  claim spelled(result) == spelled(old all)

  for at, edit word in all { word.is_tied = at > 0 }
  all
}

// Every line but the first is indented by `hang`, or by less if a word needs the room.
pub fn paragraph(
  all: [Word],
  width: F64,
  alignment: Alignment = :left,
  hang: F64 = 0.0,
) -> Drawing {
  claim drawn(result.runs) == spelled(all)

  var parts = List<Word>(), cut_words = List<CutWord>(), has_long_word = false
  for word in all {
    if word.width() <= width - hang {
      parts.push(word)
      continue
    }

    (split, is_cut) = split_to_fit(word, width - hang, width)
    parts += split
    if is_cut {
      cut_words.push(CutWord { word: word.typed else word.text, role: word.role })
    }

    if not has_unspaced_script(word.text) { has_long_word = true }
  }

  lines = wrap(parts, width, width - hang)
  var drawing = Drawing { cut_words }
  for at, line in lines {
    invariant drawn(drawing.runs) == lines[..at].flat_map(it => spelled(it))

    left = if at == 0 or hang == 0.0 { 0.0 } else { (width - line_width(line)).clamp(0.0, hang) }
    spare = if alignment == :center { (width - left - line_width(line)) / 2.0 } else { 0.0 }
    drawing.add(set_line(line), indent: left + spare)
  }

  if has_long_word {
    drawing.height_saved = max(0, height_if_cut(all, width, hang) - drawing.height)
  }

  drawing
}

fn height_if_cut(all: [Word], width: F64, hang: F64) -> Int {
  parts = all.flat_map(word => rejoined(divided(word, (_, _) => true), width - hang))
  wrap(parts, width, width - hang).sum(line => set_line(line).height)
}

fn Word.padding(self) -> F64 {
  if @role == :mark { mark_padding } else { 0.0 }
}

// With its outline, a mark is as tall as ordinary text.
fn Word.size(self) -> F64 { @font.size + @padding() }

fn Word.width(self) -> F64 { @font.width(@text) + 2.0 * @padding() }

fn line_width(line: [Word]) -> F64 {
  line.sum(word => word.space_before + word.width()) - line[0].space_before
}

fn wrap(all: [Word], first_width: F64, later_width: F64) -> List<List<Word>> {
  claim result.flat_map(line => spelled(line)) == spelled(all)

  var lines = List<List<Word>>(), start = 0, used = 0.0
  for at, word in all {
    invariant 0 <= start <= at and lines.flat_map(line => spelled(line)) == spelled(all[..start])

    followers = if word.is_tied {
      0
    } else {
      all[at + 1..].find_where(next => not next.is_tied) else (all.size - at - 1)
    }

    width = if lines.is_empty() { first_width } else { later_width }
    if at > start and used + word.space_before + line_width(all[at..at + 1 + followers]) > width {
      lines.push(all[start..at])
      (start, used) = (at, 0.0)
    }

    used += word.width() + if at > start { word.space_before } else { 0.0 }
  }

  if start < all.size { lines.push(all[start..]) }
  lines
}

// Divides a word that's wider than `width` where a line may end. Only a part of it that's wider
// than `widest` is cut anywhere else, and the Bool says if one was.
fn split_to_fit(word: Word, width: F64, widest: F64) -> (List<Word>, Bool) {
  claim spelled(result.0) == letters(word.text, word.role)

  is_unspaced = has_unspaced_script(word.text)
  var bits = List<Word>(), is_cut = false
  for part in divided(word, (before, after) => may_break(before, after, is_unspaced)) {
    if part.width() > widest {
      bits += divided(part, (_, _) => true)
      is_cut = true
    } else {
      bits.push(part)
    }
  }

  (rejoined(bits, width), is_cut)
}

// Divides a word between each two letters that `is_break` is true of.
fn divided(word: Word, is_break: fn(Str, Str) -> Bool) -> List<Word> {
  claim every part in result { part.role == word.role }
  claim spelled(result) == letters(word.text, word.role)

  var parts = List<Word>(), part = Word { ..word, text: "" }, before: Str = ""
  var unset = unicode.graphemes(word.text)
  while not unset.rest.is_empty() {
    invariant part.role == word.role
    invariant spelled(parts) + letters(part.text, word.role) + letters(unset.rest, word.role)
      == letters(word.text, word.role)

    letter = unset.next() else panic("there was text left")
    if not part.text.is_empty() and is_break(before, letter) {
      parts.push(part)
      part = Word { ..word, text: "", space_before: 0.0, is_tied: false, is_continuation: true }
    }

    part.text.add(letter)
    before = letter
  }

  prove spelled(parts) + letters(part.text, word.role) == letters(word.text, word.role)
  parts + [part]
}

// Puts the bits of a word together again, as far as they fit this width.
fn rejoined(bits: [Word], width: F64) -> List<Word> {
  proved require every bit in bits { bit.role == bits[0].role }
  claim spelled(result) == spelled(bits)

  var parts = List<Word>(), part = copy (bits.first() else return [])
  for at in 1..bits.size {
    invariant part.role == bits[0].role
    invariant spelled(parts) + letters(part.text, part.role) == spelled(bits[..at])

    if part.width() + part.font.width(bits[at].text) <= width {
      part.text.add(bits[at].text)
    } else {
      parts.push(replace(edit part, bits[at]))
    }
  }

  parts + [part]
}

// `x` is where the word begins.
fn extend_run(edit run: Run, word: Word, x: F64) {
  claim run.role == old run.role
  claim letters(run.text, run.role)
    == letters(old run.text, run.role) + letters(word.text, run.role)

  if not word.is_continuation { run.text.add(" ") }
  run.text.add(word.text)
  run.width = x + word.width() - run.x
}

fn set_line(line: [Word]) -> Drawing {
  claim drawn(result.runs) == spelled(line)

  tallest = Font { ..line[0].font, size: line.map(word => word.size()).max() else 0.0 }
  var runs = List<Run>(), x = 0.0
  for at, word in line {
    invariant drawn(runs) == spelled(line[..at])
    invariant at == 0 or runs.last()?.role == line[at - 1].role

    if at > 0 { x += word.space_before }
    if at > 0 and word.role == line[at - 1].role and word.role != :mark {
      extend_run(edit runs[runs.size - 1], word, x)
    } else {
      Word { role, text, font, .. } = word
      runs.push(Run {
        role,
        text,
        font,
        x: x + word.padding(),
        y: tallest.baseline(),
        width: font.width(text),
      })
    }

    x += word.width()
  }

  Drawing { runs, height: tallest.line_height() }
}
