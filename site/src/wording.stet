// What the editor calls things.
import unicode
import ./layout/page_flags { Place }
import ./rules/meal_flags { Absence, MissingSize }
import ./rules/menu { Block, Course, Edition, Kind, Menu, is_blank }
import ./rules/price_flags { PriceFlag }
import ./rules/proofreading { Problem }

pub table noun(kind: Kind) -> Str {
  :dish        => "dish"
  :set_meal(_) => "set meal"
  :note        => "note"
}

pub fn block_title(block: Block) -> Text {
  if not is_blank(block.name) { return unicode.trim(block.name) }
  if block.is_food() or is_blank(block.description) { return "Unnamed {noun(block.kind)}" }
  unicode.truncate(unicode.words(block.description).join(" "), 40)
}

pub fn course_title(course: Course) -> Text {
  if course.has_heading() { unicode.trim(course.name) } else { "Course with no heading" }
}

// A set meal can still have the id of a dish that's on the shelf, or was deleted from it.
pub fn title_of(menu: Menu, id: Int) -> Text {
  if menu.block(id) is some(block) { return block_title(block) }
  shelved = menu.shelf.first_where(it => it.block.id == id) else return "A deleted dish"
  block_title(shelved.block)
}

pub fn place_title(place: Place, menu: Menu) -> Text {
  match place {
    :block(id) => title_of(menu, id)
    :heading(id) =>
      course_title(menu.courses.first_where(it => it.id == id) else panic("it isn't on the menu"))
    :masthead => "Top of the page"
    :legend => "Legend"
    :footer => "Footer"
  }
}

pub fn explain(problem: Problem, menu: Menu) -> Text {
  match problem {
    :missing_dish(missing) => "{title_of(menu, missing.dish)} {where_it_went(missing.absence)}."
    :missing_size(missing) => explain_size(missing, title_of(menu, missing.dish))
    :left_out(editions) => "It’s left out of the {all_of(editions)}."
    :broken_promise(broken) => "{title_of(menu, broken.dish)} isn’t marked {broken.mark.meaning}."
    :no_dishes => "It includes no dishes."
    :no_name => "It has no name."
    :price(flag) => explain_price(flag)
    :too_tall => "It’s too tall for a column. Try fewer columns or larger paper."
    :wider_than_column(word) =>
      "“{word}” is too wide for a column, so it’s cut. Try fewer columns or smaller type."
    :wider_than_page(word) =>
      "“{word}” is too wide for the page, so it’s cut. Try wider paper or smaller type."
  }
}

fn explain_size(missing: MissingSize, dish: Str) -> Text {
  match missing.lapse {
    :removed => "The size chosen for {dish} was removed."
    :unnamed => "The size chosen for {dish} has no name."
    :unticked(name) => "{dish} doesn’t come in “{name}” in the {all_of(missing.editions)}."
  }
}

fn explain_price(flag: PriceFlag) -> Text {
  named = " in the {all_of(flag.editions)}"
  place = if flag.is_everywhere { "" } else { named }
  match flag.slip {
    :no_price => "It has no price{place}."
    :repeated_size => "It has two prices for the same size{place}."
    :mistyped(amount) => "“{amount}” doesn’t look like a price{place}."
    :not_marked_up(amount) => "“{amount}” can’t be marked up{named}."
  }
}

fn all_of(editions: [Edition]) -> Text {
  "{listed(editions)} {if editions.size == 1 { "edition" } else { "editions" }}"
}

fn listed(editions: [Edition]) -> Text {
  names = editions.map(edition => edition.name)
  last = names.last() else panic("there's no edition to name")
  if names.size == 1 { return last }
  "{names[..names.size - 1].join(", ")} and {last}"
}

// How a block's prices and sizes differ by edition, for its row in the list.
pub fn differences(block: Block) -> List<Text> {
  if not block.is_food() { return [] }
  own = Edition.all.filter(edition => block.prices.any(price => price.has_own(edition)))
  sizeless = Edition.all.filter(edition => block.lacks_sizes_in(edition))
  fewer = Edition.all.filter(edition => {
    not sizeless.has(edition) and block.prices.any(price => not price.editions.has(edition))
  })

  [("Own prices", own), ("Fewer sizes", fewer), ("No sizes", sizeless)]
    .filter(((_, editions)) => not editions.is_empty())
    .map(((what, editions)) => "{what} for {listed(editions)}")
}

fn where_it_went(absence: Absence) -> Text {
  match absence {
    :removed => "is off the menu"
    :not_in(editions) => "isn’t in the {editions.map(edition => edition.name).join(" or ")} edition"
  }
}

pub fn removal_notice(block: Block, menu: Menu) -> Text {
  meals = menu.blocks().filter(meal => meal.includes(block.id)).map(block_title)
  removed = "Removed {block_title(block)}."
  if meals.is_empty() { removed } else { "{removed} That flags {meals.join(" and ")}." }
}
