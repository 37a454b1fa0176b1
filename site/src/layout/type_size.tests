// These compare the size that's chosen with a plain model, which sets the text in every size and
// counts the pages for itself.
import ../rules/design { Setup }
import ../sample { sample_menu }
import ./compose { compose, expected_courses }
import ./page_flags { too_tall_flags }
import ./random_menus { random_menu, set_up }

// Text is counted with the lines that it saves by keeping a long word whole.
fn counted(drawing: Drawing) -> Int { drawing.height + drawing.allowance }

data Outcome { pages: Int, cut: Set<CutWord> }

// Fills lunch's columns to the brim, in type of this size. It's none if that's too large for them.
fn outcome_at(zoom: Int, menu: Menu) -> Outcome? {
  sheet = Sheet(menu, :lunch, zoom)
  if zoom > 100 and sheet.column_width() < 160.0 { return none }
  page = sheet.height.to_int() else panic("the sheet has no height")
  later_room = page - 2 * sheet.margin - counted(sheet.foot)
  first_room = later_room - counted(sheet.masthead)
  var columns = List<Int>(), cut = sheet.masthead.cut_words + sheet.foot.cut_words
  for piece in strip(expected_courses(menu, :lunch), menu, :lunch, sheet.column_width()) {
    at_top = counted(piece.lead_at_top) + counted(piece.body)
    if at_top > first_room { return none }
    below = counted(piece.lead) + counted(piece.body)
    room = if columns.size <= sheet.column_count { first_room } else { later_room }
    if columns.last() is some(height) and height + below <= room {
      columns[columns.size - 1] += below
    } else {
      columns.push(at_top)
    }

    cut += piece.lead.cut_words + piece.body.cut_words
  }

  Outcome { pages: max(1, columns.size.ceil_div(sheet.column_count)), cut: Set.of(cut) }
}

fn expect_largest_type(menu: Menu) {
  zooms = List.filled_by(16, at => 85 + 3 * at)
  outcomes = zooms.map(zoom => outcome_at(zoom, menu))
  best = outcomes.find_last_where(
    it => it is some(outcome)
      and outcomes[0] is some(least)
      and outcome.pages <= least.pages
      and outcome.cut == least.cut
  ) else 0
  layout = compose(menu, :lunch)
  expect layout.sheet.zoom == zooms[best]
  pages = outcomes[best]?.pages else return
  pieces = strip(expected_courses(menu, :lunch), menu, :lunch, layout.sheet.column_width())
  drawings = pieces.flat_map(it => [it.lead, it.lead_at_top, it.body])
    + [layout.sheet.masthead, layout.sheet.foot]
  saves_lines = drawings.any(it => counted(it) > it.height)
  expect layout.page_count() == pages or (saves_lines and layout.page_count() < pages)
  expect too_tall_flags(layout) == []
}

test "the type is the largest that needs no more pages than the smallest, and cuts no more words" (
  seed: u32,
  setup: Setup,
) {
  expect_largest_type(set_up(random_menu(seed), Setup { ..setup, text_size: :fit }))
}

test "a size that fits is found, even if the one below it doesn't fit" {
  menu = set_up(random_menu(23), Setup { paper: :a5, columns: 1 })
  expect_largest_type(menu)
  layout = compose(menu, :lunch)
  expect outcome_at(layout.sheet.zoom - 3, menu)?.pages != layout.page_count()
}

// At 118%, the long word takes the column's width, and the dish a line less than if it were cut.
test "a line that's saved by keeping a word whole doesn't enlarge the type" {
  var menu = Menu {
    ..set_up(sample_menu(), Setup { paper: :a4_wide, columns: 3 }),
    typeface: :typewriter,
  }

  menu.courses[1].blocks[1].name = "Fresh Donaudampfschifffahrt"
  expect compose(menu, :lunch).sheet.zoom == 115
}
