// Chooses the size of the type, which "Fit the page" leaves to the composer.
import ../rules/balance { Span }
import ../rules/menu { Course, Edition, Menu }
import ./allowance { counted_height }
import ./drawing { CutWord, Drawing }
import ./paging { pages_needed }
import ./sheet { Sheet }
import ./strip { Piece, spans_of, strip }

const zoom_step = 3

// Type isn't enlarged if that would leave columns narrower than this, where names break badly.
const comfortable_width = 160.0

const endless_width = 100_000.0

// The largest type that takes no more pages than the smallest would, and cuts no other words.
pub fn best_zoom(courses: [Course], menu: Menu, edition: Edition) -> Int {
  text_size = menu.setup(edition).text_size
  larger = List.filled_by(
    (text_size.most - text_size.least) / zoom_step,
    at => text_size.least + (at + 1) * zoom_step,
  )
  if larger.is_empty() { return text_size.least }
  smallest = Sheet.new(menu, edition, text_size.least)
  least = try_out(smallest, courses, menu, edition) else return text_size.least

  // A size may fit when a smaller one doesn't, as descriptions widen to run under the prices, so
  // they're all tried. Most are ruled out without being set.
  unbroken = strip(courses, menu, edition, endless_width)
  larger.last_where(zoom => {
    sheet = Sheet.new(menu, edition, zoom)
    pages_needed(least_spans(unbroken, sheet.column_width()), sheet) <= least.pages
      and try_out(sheet, courses, menu, edition) is some(trial)
      and trial.pages <= least.pages
      and trial.cut_words.all(it => least.cut_words.has(it))
  }) else text_size.least
}

// The least room that these pieces could take, once their descriptions were broken to this width.
fn least_spans(unbroken: [Piece], width: F64) -> List<Span> {
  var spans = spans_of(unbroken), growth = 0
  for at, edit span in spans {
    span.top += growth
    for run in unbroken[at].body.runs {
      if run.role != :description { continue }

      // Each break saves a space, which is never as wide as the font's size.
      breaks = (run.width / (width + run.font.size)).floor().to_int() else panic("it has no width")
      growth += breaks * run.font.line_height()
    }

    span.bottom += growth
  }

  spans
}

// What comes of setting an edition in one size of type.
data Trial { pages: Int, cut_words: Set<CutWord> }

// This is none if the type is too large for the columns.
fn try_out(sheet: Sheet, courses: [Course], menu: Menu, edition: Edition) -> Trial? {
  if sheet.zoom > 100 and sheet.column_width() < comfortable_width { return none }
  pieces = strip(courses, menu, edition, sheet.column_width())
  (page, spans) = (sheet_as_counted(sheet), spans_of(pieces.map(piece_as_counted)))
  if spans.any(span => span.bottom - span.top > page.room(0)) { return none }
  in_columns = pieces.flat_map(piece => piece.lead.cut_words + piece.body.cut_words)
  Trial {
    pages: pages_needed(spans, page),
    cut_words: Set.of(sheet.masthead.cut_words + in_columns + sheet.foot.cut_words),
  }
}

fn sheet_as_counted(sheet: Sheet) -> Sheet {
  Sheet { ..sheet, masthead: as_counted(sheet.masthead), foot: as_counted(sheet.foot) }
}

fn piece_as_counted(piece: Piece) -> Piece {
  Piece {
    ..piece,
    body: as_counted(piece.body),
    lead: as_counted(piece.lead),
    lead_at_top: as_counted(piece.lead_at_top),
  }
}

fn as_counted(drawing: Drawing) -> Drawing { Drawing { height: counted_height(drawing) } }
