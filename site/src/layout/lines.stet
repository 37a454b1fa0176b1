// Deals words out to lines, and draws a line.
import ./drawing { Drawing, Run, drawn, letters }
import ./fonts { Font }
import ./words { Word, spelled }

pub fn line_width(line: [Word]) -> F64 {
  line.sum(word => word.space_before + word.width()) - line[0].space_before
}

pub fn wrap(all: [Word], first_width: F64, later_width: F64) -> List<List<Word>> {
  claim result.flat_map(line => spelled(line)) == spelled(all)

  var lines = List<List<Word>>(), start = 0, used = 0.0
  for at, word in all {
    invariant 0 <= start <= at and lines.flat_map(line => spelled(line)) == spelled(all[..start])

    followers = if word.is_tied {
      0
    } else {
      all[at + 1..].find_where(next => not next.is_tied) else (all.size - at - 1)
    }

    width = if lines.is_empty() { first_width } else { later_width }
    if at > start and used + word.space_before + line_width(all[at..at + 1 + followers]) > width {
      lines.push(all[start..at])
      (start, used) = (at, 0.0)
    }

    used += word.width() + if at > start { word.space_before } else { 0.0 }
  }

  if start < all.size { lines.push(all[start..]) }
  lines
}

// `x` is where the word begins.
fn extend_run(edit run: Run, word: Word, x: F64) {
  claim run.role == old run.role
  claim letters(run.text, run.role)
    == letters(old run.text, run.role) + letters(word.text, run.role)

  if not word.is_continuation { run.text.add(" ") }
  run.text.add(word.text)
  run.width = x + word.width() - run.x
}

pub fn set_line(line: [Word]) -> Drawing {
  claim drawn(result.runs) == spelled(line)

  tallest = Font { ..line[0].font, size: line.map(word => word.size()).max() else 0.0 }
  var runs = List<Run>(), x = 0.0
  for at, word in line {
    invariant drawn(runs) == spelled(line[..at])
    invariant at == 0 or runs.last()?.role == line[at - 1].role

    if at > 0 { x += word.space_before }
    if at > 0 and word.role == line[at - 1].role and word.role != :mark {
      extend_run(edit runs[runs.size - 1], word, x)
    } else {
      Word { role, text, font, .. } = word
      runs.push(Run {
        role,
        text,
        font,
        x: x + word.padding(),
        y: tallest.baseline(),
        width: font.width(text),
      })
    }

    x += word.width()
  }

  Drawing { runs, height: tallest.line_height() }
}
