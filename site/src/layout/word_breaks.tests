// These read random menus back a word at a time, and see where each line ends.
import random { Rng }
import unicode
import ../rules/design { Setup, Typeface }
import ../rules/editions { legend, printed_blocks }
import ../rules/menu { Block, Menu }
import ../rules/offers { offered }
import ./compose { Layout, compose }
import ./drawing { Drawing, Role }
import ./page_flags { Place, page_flags }
import ./random_menus { random_menu, with_chosen_sizes }

fn long_word(edit rng: Rng, most_letters: Int) -> Text {
  pieces = List.filled_by(1 + rng.below(2), _ => {
    "Donaudampfschifffahrtsgesellschaftskapitaenssalat".first_bytes(1 + rng.below(most_letters))
  })

  pieces.join("-")
}

// Some menus have only words that are a little too long, and others have far longer ones.
fn with_long_words(seed: u32, setup: Setup, typeface: Typeface) -> Menu {
  var rng = random.new(seed)
  most = [14, 24, 49][rng.below(3)]
  var menu = Menu { ..with_chosen_sizes(random_menu(seed), seed), typeface }
  menu.setups[:lunch] = Setup { ..setup, hours: long_word(edit rng, most) }
  menu.title = "The {long_word(edit rng, most)}"
  menu.footer += " {long_word(edit rng, most).repeat(2)}"
  menu.marks[0].meaning = long_word(edit rng, most).repeat(2)
  for edit course in menu.courses {
    course.name = respelled(course.name, edit rng, most)
    for edit block in course.blocks {
      block.name = respelled(block.name, edit rng, most)
      block.description = respelled(block.description, edit rng, most)
    }
  }

  menu
}

fn respelled(text: Str, edit rng: Rng, most_letters: Int) -> Text {
  text.replace("Rindfleischeintopfspezialitäten", long_word(edit rng, most_letters))
}

// Compares what was typed with what's drawn, and returns the words that are cut. A word may only
// be cut between two hyphens that are further apart than `width`.
fn cut_in(drawing: Drawing, role: Role, typed: Str, width: F64) -> List<Text> {
  runs = drawing.runs.filter(run => run.role == role)
  lines = runs.map(run => run.text).join("\n")
  var cut = List<Text>(), at = 0
  for word in unicode.words(typed) {
    shown: Text = if role == :course { unicode.upper(word) } else { word }
    for piece in shown.replace("-", "- ").words() {
      var is_cut = false
      for index, byte in piece.bytes {
        if lines[at] == '\n' { (at, is_cut) = (at + 1, is_cut or index > 0) }
        expect lines[at] == byte
        at += 1
      }

      expect is_cut == (runs[0].font.width(piece) > width)
      if is_cut { cut.push(word) }
    }

    expect at == lines.size or lines[at] is ' ' | '\n'
    at += 1
  }

  expect at >= lines.size and runs.all(run => run.x > -0.001 and run.right() < width + 0.001)
  cut
}

fn dishes_in(meal: Block, menu: Menu) -> Text {
  offers = offered(meal, printed_blocks(menu, :lunch), :lunch).flat_map(part => part)
  offers.map(it => "{it.dish.name} {it.size.map(size => "({size})") else ""}").join(" ")
}

// Each cut word, after the place where it is.
fn cut_on(layout: Layout, menu: Menu) -> Set<(Place, Text)> {
  sheet = layout.sheet
  (column, page) = (sheet.column_width(), sheet.width - F64(2 * sheet.margin))
  var places: List<(Place, List<Text>)> = [
    (:masthead, cut_in(sheet.masthead, :title, menu.title, page)),
    (:masthead, cut_in(sheet.masthead, :tagline, menu.setup(:lunch).hours, page)),
    (
      :legend,
      cut_in(sheet.foot, :legend, legend(menu, :lunch).map(it => it.meaning).join(" "), page),
    ),
    (:footer, cut_in(sheet.foot, :footer, menu.footer, page)),
  ]

  for entry in layout.columns.flat_map(it => it.entries) {
    block = menu.block(entry.block) else panic("no such block")
    course = menu.courses.first_where(it => it.blocks.has(block)) else panic("no such course")
    if entry.lead.runs.any(run => run.role == :course) {
      places.push((:heading(course.id), cut_in(entry.lead, :course, course.name, column)))
    }

    for (role, typed) in [
      (Role.name, block.name),
      (Role.description, block.description),
      (Role.included, dishes_in(block, menu)),
    ] {
      places.push((:block(block.id), cut_in(entry.body, role, typed, column)))
    }
  }

  Set.of(places.flat_map(((place, words)) => words.map(word => (place, word))))
}

test "a word is cut only if it's wider than its whole column, and is then flagged" (
  seed: u32,
  setup: Setup,
  typeface: Typeface,
) {
  menu = with_long_words(seed, setup, typeface)
  layout = compose(menu, :lunch)
  flagged = page_flags(layout, menu, []).filter_map(flag => match flag.problem {
    :wider_than_column(word) | :wider_than_page(word) => some((flag.place, word))
    else => none
  })

  expect Set.of(flagged) == cut_on(layout, menu) and Set.of(flagged).size == flagged.size
}

test "Fit the page cuts no word that its smallest size keeps whole" (
  seed: u32,
  setup: Setup,
  typeface: Typeface,
) {
  fitted = with_long_words(seed, Setup { ..setup, text_size: :fit }, typeface)
  smallest = with_long_words(seed, Setup { ..setup, text_size: :small }, typeface)
  expect cut_on(compose(fitted, :lunch), fitted) == cut_on(compose(smallest, :lunch), smallest)
}
