import ../rules/design { Setup }
import ../sample { sample_menu }
import ./compose { compose, expected_courses }
import ./page_flags { too_tall_flags }
import ./random_menus { random_menu, set_up }

fn expect_largest_type(menu: Menu) {
  zooms = List.filled_by(16, at => 85 + 3 * at)
  trials = zooms.map(
    zoom => try_out(Sheet(menu, :lunch, zoom), expected_courses(menu, :lunch), menu, :lunch)
  )
  pages = trials.map(it => it?.pages)
  best = trials.find_last_where(
    it => it is some(trial)
      and trials[0] is some(least)
      and trial.pages <= least.pages
      and trial.cut_words == least.cut_words
  ) else 0
  layout = compose(menu, :lunch)
  expect layout.sheet.zoom == zooms[best]
  counted = pages[best] else return
  pieces = strip(expected_courses(menu, :lunch), menu, :lunch, layout.sheet.column_width())
  drawings = pieces.flat_map(it => [it.lead, it.lead_at_top, it.body])
    + [layout.sheet.masthead, layout.sheet.foot]
  has_savings = drawings.any(it => it.height_saved > 0)
  expect layout.page_count() == counted or (has_savings and layout.page_count() < counted)
  expect too_tall_flags(layout) == []
}

test "the type is the largest that needs no more pages than the smallest, and cuts no more words" (
  seed: u32,
  setup: Setup,
) {
  expect_largest_type(set_up(random_menu(seed), Setup { ..setup, text_size: :fit }))
}

test "a size that fits is found, even if the one below it doesn't fit" {
  menu = set_up(random_menu(23), Setup { paper: :a5, columns: 1 })
  expect_largest_type(menu)
  layout = compose(menu, :lunch)
  smaller = Sheet(menu, :lunch, layout.sheet.zoom - 3)
  expect try_out(smaller, expected_courses(menu, :lunch), menu, :lunch)?.pages
    != layout.page_count()
}

// At 118%, the long word takes the column's width, and the dish a line less than if it were cut.
test "a line that's saved by keeping a word whole doesn't enlarge the type" {
  var menu = Menu {
    ..set_up(sample_menu(), Setup { paper: :a4_wide, columns: 3 }),
    typeface: :typewriter,
  }

  menu.courses[1].blocks[1].name = "Fresh Donaudampfschifffahrt"
  expect compose(menu, :lunch).sheet.zoom == 115
}
