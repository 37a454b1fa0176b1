// Sets words as lines of a given width, one under another.
import ./allowance { allow_for_long_words }
import ./drawing { Drawing, drawn }
import ./lines { line_width, set_line, wrap }
import ./long_words { fit_words }
import ./words { Word, spelled }

pub type Alignment = left | center

// Every line but the first is indented by `hang`, or by less if a word needs the room.
pub fn paragraph(
  all: [Word],
  width: F64,
  alignment: Alignment = :left,
  hang: F64 = 0.0,
) -> Drawing {
  claim drawn(result.runs) == spelled(all)

  fitted = fit_words(all, width - hang, width)
  var drawing = aligned(wrap(fitted.words, width, width - hang), width, alignment, hang)
  drawing.cut_words = fitted.cut_words
  if fitted.has_long_word { allow_for_long_words(edit drawing, all, width, hang) }
  drawing
}

fn aligned(lines: [List<Word>], width: F64, alignment: Alignment, hang: F64) -> Drawing {
  claim drawn(result.runs) == lines.flat_map(line => spelled(line))

  var drawing = Drawing {}
  for at, line in lines {
    invariant drawn(drawing.runs) == lines[..at].flat_map(it => spelled(it))

    left = if at == 0 or hang == 0.0 { 0.0 } else { (width - line_width(line)).clamp(0.0, hang) }
    spare = if alignment == :center { (width - left - line_width(line)) / 2.0 } else { 0.0 }
    drawing.add(set_line(line), indent: left + spare)
  }

  drawing
}
