import ../rules/editions { printed_courses }
import ../rules/fixtures { small_menu }

fn lunch_strip(menu: Menu) -> List<Piece> { strip(printed_courses(menu, :lunch), menu, 250.0) }

fn words_of(drawing: Drawing) -> Text { drawing.runs.map(run => run.text).join(" ") }

test "a course has its heading once, and its sizes above the first price" {
  expect lunch_strip(small_menu()).map(piece => words_of(piece.lead))
    == ["SOUPS", "CUP BOWL", "", "MAINS", ""]
}

test "a piece that tops a column repeats the headings" {
  expect lunch_strip(small_menu()).map(piece => words_of(piece.lead_at_top))
    == ["SOUPS", "SOUPS continued CUP BOWL", "SOUPS continued CUP BOWL", "MAINS", "MAINS continued"]
}

test "with no course heading between them, plain prices don't fall under earlier sizes" {
  var menu = small_menu()
  menu.courses[1].name = ""
  expect words_of(lunch_strip(menu)[3].lead) == "EACH"
}

test "a size that was typed as Each has its heading, even if it's the only size" {
  var menu = small_menu()
  menu.courses[1].blocks[0].prices[0].size = "Each"
  expect words_of(lunch_strip(menu)[3].lead) == "MAINS EACH"
}

test "spans measure a column with its repeated headings" {
  pieces = lunch_strip(small_menu())
  spans = spans_of(pieces)
  column = pieces[2].lead_at_top.above(pieces[2].body).above(pieces[3].lead).above(pieces[3].body)
  expect spans[3].bottom - spans[2].top == column.height
}

test "a break costs most between a course's opening note and its first dish" {
  expect lunch_strip(small_menu()).map(piece => piece.penalty)
    == [0, 200 * 200, 18 * 18, 0, 18 * 18]
}
