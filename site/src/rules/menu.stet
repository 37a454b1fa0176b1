// What a menu is made of. Every edition is worked out from this one value.
import json { Json }
import unicode
import ./amounts { PriceStyle }
import ./design { Ink, Setup, Typeface }

pub table Edition | label: Str {
  lunch           | "Lunch"
  dinner          | "Dinner"
  takeout         | "Takeout"
}

// A promise says what a guest can count on, such as "Vegan", and a warning what to beware of.
pub table MarkKind | label: Str {
  promise          | "Promise"
  warning          | "Warning"
}

// A dietary mark, such as "GF" for "Gluten free".
pub data Mark { key id: Int, code: Text, meaning: Text, kind: MarkKind = :promise }

pub Mark is Json {
  version = 2

  fn upgrade(take old: MarkV1) -> Mark {
    is_warning = unicode.lower(as_seen(old.meaning)).starts_with("contains")
    Mark {
      id: old.id,
      code: old.code,
      meaning: old.meaning,
      kind: if is_warning { :warning } else { :promise },
    }
  }
}

// A mark as it was saved before marks had kinds.
data MarkV1 { id: Int, code: Text, meaning: Text }

pub MarkV1 is Json

// A size and its prices: `amount` is the usual one, and `own` has those that editions print
// instead. All are kept as they were typed, so that a price can be "MP" and a slip is never lost. A
// dish that comes in just one size leaves `size` blank.
pub data Price {
  size: Text = "",
  amount: Text = "",
  own: Map<Edition, Text> = Map(),
  editions: Set<Edition> = Set.of(Edition.all),
}

// A size is known by its row in the dish's `prices`, so that it outlasts any retyping of its name.
// Whatever moves or removes a row has to bring these up to date, as `remove_size` does.
pub type ChosenSize = any_size | row(Size) | removed

// A dish as one part of a set meal has it. `dish` is its id.
pub data Pick { dish: Int, size: ChosenSize = :any_size }

// One part of a set meal: the dishes from which a guest picks one.
pub type Part = List<Pick>

pub fn has_dish(part: [Pick], id: Int) -> Bool { part.any(pick => pick.dish == id) }

pub fn in_any_size(parts: [List<Int>]) -> List<Part> {
  parts.map(ids => ids.map(dish => Pick { dish }))
}

pub type Kind = dish | set_meal(List<Part>) | note

// Anything that goes in a course. `marks` has the ids of its dietary marks.
pub data Block {
  key id: Int,
  kind: Kind = :dish,
  name: Text = "",
  description: Text = "",
  prices: List<Price> = [],
  marks: List<Int> = [],
  editions: Set<Edition> = Set.of(Edition.all),
}

pub Block is Json {
  version = 2

  fn upgrade(take old: BlockV1) -> Block {
    Block {
      id: old.id,
      kind: match old.kind {
        :dish => :dish
        :set_meal(parts) => :set_meal(in_any_size(parts))
        :note => :note
      },
      name: old.name,
      description: old.description,
      prices: old.prices,
      marks: old.marks,
      editions: old.editions,
    }
  }
}

// A block as it was saved when a set meal had only its dishes' ids.
data BlockV1 {
  id: Int,
  kind: KindV1 = :dish,
  name: Text = "",
  description: Text = "",
  prices: List<Price> = [],
  marks: List<Int> = [],
  editions: Set<Edition> = Set.of(Edition.all),
}

type KindV1 = dish | set_meal(List<List<Int>>) | note

pub BlockV1 is Json

// A course with no name has no heading, and is where a note goes if it's to stand by itself.
pub data Course {
  key id: Int,
  name: Text = "",
  editions: Set<Edition> = Set.of(Edition.all),
  blocks: List<Block> = [],
}

// A block that was removed, with an empty copy of its course. `position` is how many blocks were
// above it then, and is only used if a saved menu's `places` have to be worked out afresh.
pub data Shelved { block: Block, course: Course, position: Size }

// Courses, blocks and marks all take their ids from `next_id`, and no id is ever used again.
pub data Menu {
  title: Text = "",
  tagline: Text = "",
  footer: Text = "",
  courses: List<Course>,
  marks: List<Mark> = [],
  shelf: List<Shelved> = [],
  // The ids of courses and blocks, shelved or not. Of two courses, or two blocks of one course, the
  // earlier here goes first, and one that isn't listed goes last. It's empty when the shelf is.
  places: List<Int> = [],
  typeface: Typeface = :classic,
  ink: Ink = :claret,
  price_style: PriceStyle = :plain,
  setups: Map<Edition, Setup> = Map(),
  next_id: Int,
}

pub Menu is Json { is_saved = true }

pub fn is_blank(text: Str) -> Bool {
  unicode.trim_where(text, c => c.is_space() or unicode.is_default_ignorable(c)).is_empty()
}

// Pasted text can differ from typed text in ways that don't show, so it's compared in this form.
// The two joiners stay, since they shape Persian words and emoji.
pub fn as_seen(text: Str) -> Text {
  parts = unicode.split_where(
    text,
    c => unicode.is_default_ignorable(c) and c is not ('\u{200c}' | '\u{200d}'),
  )
  unicode.nfc(unicode.words(parts.join("")).join(" "))
}

pub fn Price.own_amount(self, edition: Edition) -> Text { @own.get(edition) else "" }

pub fn Price.has_own(self, edition: Edition) -> Bool {
  @own.get(edition) is some(typed) and not is_blank(typed)
}

// The price that an edition goes by, as it was typed.
pub fn Price.amount_in(self, edition: Edition) -> Text {
  if @has_own(edition) { @own_amount(edition) } else { @amount }
}

pub fn Price.is_filled(self) -> Bool {
  not is_blank(@amount) or Edition.all.any(edition => @has_own(edition))
}

pub fn Price.is_printed_in(self, edition: Edition) -> Bool {
  @editions.has(edition) and (@has_own(edition) or not is_blank(@amount))
}

pub fn Price.varies(self) -> Bool {
  Edition.all.any(edition => @has_own(edition) or not @editions.has(edition))
}

pub fn Block.is_food(self) -> Bool { @kind is not :note }

// A block that was added and never filled in.
pub fn Block.is_blank(self) -> Bool {
  is_blank(@name) and is_blank(@description) and @filled_prices().is_empty() and @parts().is_empty()
}

// The sizes that have any price, whatever their ticks.
pub fn Block.filled_prices(self) -> List<Price> {
  if @is_food() { @prices.filter(price => price.is_filled()) } else { [] }
}

// The sizes that have a price to print in this edition.
pub fn Block.prices_in(self, edition: Edition) -> List<Price> {
  // No size prints in an edition that it's unticked for.
  claim every price in result { price.editions.has(edition) }

  // Every other size does, in order, if it has a usual price or an own one for this edition.
  claim if @kind is :note {
    result.is_empty()
  } else {
    identical(result, @prices.filter(it => {
      it.editions.has(edition)
        and (not is_blank(it.amount) or (it.own.get(edition) is some(own) and not is_blank(own)))
    }))
  }

  if @is_food() { @prices.filter(price => price.is_printed_in(edition)) } else { [] }
}

// It has sizes, and every one of them is unticked for this edition.
pub fn Block.lacks_sizes_in(self, edition: Edition) -> Bool {
  @is_food() and not @prices.is_empty() and not @prices.any(price => price.editions.has(edition))
}

// A set meal's parts as its form has them, where one that was emptied keeps its place.
pub fn Block.parts_in_form(self) -> List<Part> {
  if @kind is :set_meal(parts) { parts } else { [] }
}

// The parts that count, for printing and for flags.
pub fn Block.parts(self) -> List<Part> { @parts_in_form().filter(part => not part.is_empty()) }

pub fn Block.picks(self) -> List<Pick> { @parts().flat_map(part => part) }

pub fn Block.includes(self, dish: Int) -> Bool { @parts().any(part => has_dish(part, dish)) }

pub fn Course.has_heading(self) -> Bool { not is_blank(@name) }

// Every block of these courses, as a guest would read them. It's what claims about order go by.
pub spec fn in_order(courses: [Course]) -> [Block] { courses.flat_map(course => course.blocks) }

pub proof fn split_around(courses: [Course], at: Size) {
  claim if at < courses.size {
    identical(
      in_order(courses),
      in_order(courses[..at]) + courses[at].blocks + in_order(courses[at + 1..]),
    )
  }
}

spec fn other_than(blocks: [Block], id: Int) -> [Block] { blocks.filter(block => block.id != id) }

// Every course is as it was, and so is every block in it and their order, apart from this block.
pub spec fn differ_only_by(id: Int, now: [Course], before: [Course]) -> Bool {
  now.size == before.size and every at in 0..now.size {
    identical(Course { ..now[at], blocks: [] }, Course { ..before[at], blocks: [] })
      and identical(other_than(now[at].blocks, id), other_than(before[at].blocks, id))
  }
}

pub fn has_id(blocks: [Block], id: Int) -> Bool { blocks.any(block => block.id == id) }

pub spec fn has_distinct_ids(blocks: [Block]) -> Bool {
  every id: Int { blocks.count(block => block.id == id) <= 1 }
}

pub fn blocks_of(courses: [Course]) -> List<Block> {
  claim identical(result, in_order(courses))

  courses.flat_map(course => course.blocks)
}

pub fn Menu.blocks(self) -> List<Block> { blocks_of(@courses) }

pub fn Menu.block(self, id: Int) -> Block? { @blocks().first_where(block => block.id == id) }

pub fn Menu.blocks_and_shelf(self) -> List<Block> { @blocks() + @shelf.map(it => it.block) }

pub fn Menu.block_or_shelved(self, id: Int) -> Block? {
  @blocks_and_shelf().first_where(block => block.id == id)
}

pub fn Menu.setup(self, edition: Edition) -> Setup { @setups.get(edition) else Setup {} }
