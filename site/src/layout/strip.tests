import ../rules/editions { printed_courses }
import ../rules/fixtures { dish, only, small_menu }

fn lunch_strip(menu: Menu) -> List<Piece> {
  strip(printed_courses(menu, :lunch), menu, :lunch, 250.0)
}

fn words_of(drawing: Drawing) -> Text { drawing.runs.map(run => run.text).join(" ") }

test "a course has its heading once, and its sizes above the first price" {
  expect lunch_strip(small_menu()).map(piece => words_of(piece.lead))
    == ["SOUPS", "CUP BOWL", "", "MAINS", ""]
}

test "a piece that tops a column repeats the headings" {
  expect lunch_strip(small_menu()).map(piece => words_of(piece.lead_at_top))
    == ["SOUPS", "SOUPS continued CUP BOWL", "SOUPS continued CUP BOWL", "MAINS", "MAINS continued"]
}

test "with no course heading between them, plain prices don't fall under earlier sizes" {
  var menu = small_menu()
  menu.courses[1].name = ""
  expect words_of(lunch_strip(menu)[3].lead) == "EACH"
}

test "a size that was typed as Each has its heading, even if it's the only size" {
  var menu = small_menu()
  menu.courses[1].blocks[0].prices[0].size = "Each"
  expect words_of(lunch_strip(menu)[3].lead) == "MAINS EACH"
}

test "spans measure a column with its repeated headings" {
  pieces = lunch_strip(small_menu())
  spans = spans_of(pieces)
  column = pieces[2].lead_at_top.above(pieces[2].body).above(pieces[3].lead).above(pieces[3].body)
  expect spans[3].bottom - spans[2].top == column.height
}

test "a break costs most between a course's opening note and its first dish" {
  expect lunch_strip(small_menu()).map(piece => piece.penalty)
    == [0, 200 * 200, 18 * 18, 0, 18 * 18]
}

// Sizes are listed in this order, but Each may go anywhere.
type Serving = cup | mug | bowl | pot
data Soup { servings: Set<Serving>, each_at: u8?, is_at_lunch: Bool, unticked: Set<Serving> }

fn sizes_of(soup: Soup) -> List<Text> {
  var sizes: List<Text> =
    Serving.all.filter(it => soup.servings.has(it)).map(it => it.name.upper_ascii())
  if soup.each_at is some(at) { sizes.insert(Int(at) % (sizes.size + 1), "EACH") }
  sizes
}

test "headings keep the order of every dish in their course, with Each last" (soups: List<Soup>) {
  var blocks = List.filled_by(soups.size, at => Block {
    ..dish(at + 1, "Soup", prices: sizes_of(soups[at]).map(size => (size[..], "5"))),
    editions: only(if soups[at].is_at_lunch { [:lunch] } else { [:dinner] }),
  })

  // The same soups are tried with all their sizes ticked too.
  for at, soup in soups[..each(0, soups.size)] {
    for edit price in blocks[at].prices {
      if soup.unticked.any(it => it.name.upper_ascii() == price.size) { price.editions = only([]) }
    }
  }

  menu = Menu { courses: [Course { id: 0, name: "Soups", blocks }], next_id: soups.size + 1 }
  for piece in lunch_strip(menu) {
    headings = piece.lead_at_top.runs.filter(run => run.role == :size).map(run => run.text)
    expect not headings.has("EACH") or headings.last() == "EACH"
    for soup in soups {
      shared = sizes_of(soup).filter(size => size != "EACH" and headings.has(size))
      expect headings.filter(heading => shared.has(heading)) == shared
    }
  }
}

test "a dish that's only in another edition settles the order of the headings" {
  var menu = small_menu()
  both = dish(14, "Leek", prices: [("Cup", "4"), ("Bowl", "7")])
  menu.courses[0].blocks = [
    dish(12, "Onion", prices: [("Bowl", "7")]),
    dish(13, "Broth", prices: [("Cup", "4")]),
    Block { ..both, editions: only([:dinner]) },
  ]
  expect words_of(lunch_strip(menu)[0].lead) == "SOUPS CUP BOWL"
}
