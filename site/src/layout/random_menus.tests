// Menus for tests, drawn at random from all that the editor lets an owner type.
import random { Rng }
import ../rules/design { Setup, Step }
import ../rules/fixtures { small_menu }
import ../rules/menu { Block, Course, Edition, Kind, Mark, Menu, Pick, Price }

pub table Serving | typed: Str       | heading: Str {
  plain           | ""               | "EACH"
  each            | "each"           | "EACH"
  cup             | "Cup"            | "CUP"
  sloppy_cup      | " cup "          | "CUP"
  bowl            | "Bowl"           | "BOWL"
  half            | "Half"           | "HALF"
  ounces          | "12  oz"         | "12 OZ"
  large           | "Große Schüssel" | "GROSSE SCHÜSSEL"
}

// `printed` has the amount in each of the styles of PriceStyle.
pub table Amount | typed: Str | in_cents: Int? | printed: Str {
  whole          | "8"        | 800            | "8.00|8|$8.00|£8.00|8,00 €"
  tenths         | "4.5"      | 450            | "4.50|4.50|$4.50|£4.50|4,50 €"
  dollars        | " $12.05"  | 1205           | "12.05|12.05|$12.05|£12.05|12,05 €"
  euros          | "3,25 €"   | 325            | "3.25|3.25|$3.25|£3.25|3,25 €"
  cents          | ".95"      | 95             | "0.95|0.95|$0.95|£0.95|0,95 €"
  free           | "0"        | 0              | "0.00|0|$0.00|£0.00|0,00 €"
  dear           | "£1250.00" | 125000         | "1250.00|1250|$1250.00|£1250.00|1250,00 €"
  market         | "MP"       | none           | "MP|MP|MP|MP|MP"
  garbled        | "4..5"     | none           | "4..5|4..5|4..5|4..5|4..5"
  blank          | " "        | none           | "||||"
}

const vocabulary = [
  "Pie",
  "&",
  "tasty",
  "Crème",
  "slow-roasted",
  "(for two)",
  "Mmm\u{a0}WOW",
  "寿司",
  "Rindfleischeintopfspezialitäten",
]

fn phrase(edit rng: Rng, most_words: Int) -> Text {
  List.filled_by(rng.below(most_words + 1), _ => vocabulary[rng.below(vocabulary.size)]).join(" ")
}

fn ticks(edit rng: Rng) -> Set<Edition> { Set.of(Edition.all.filter(_ => rng.below(5) > 0)) }

fn amount(edit rng: Rng) -> Text { Amount.all[rng.below(Amount.all.size)].typed }

fn price(edit rng: Rng) -> Price {
  Price { size: Serving.all[rng.below(Serving.all.size)].typed, amount: amount(edit rng) }
}

// Mark 6 has been deleted.
fn block(edit rng: Rng, id: Int, most_words: Int) -> Block {
  kind: Kind = match rng.below(6) {
    0 => :note
    1 => :set_meal([])
    else => :dish
  }

  marks = List.filled_by(rng.below(4), _ => 1 + rng.below(6))
  if rng.below(12) == 0 { return Block { id, kind, marks } }
  Block {
    id,
    kind,
    name: phrase(edit rng, 6),
    description: "{phrase(edit rng, most_words)}\n{phrase(edit rng, 1)}",
    prices: List.filled_by(rng.below(6), _ => price(edit rng)),
    marks,
    editions: ticks(edit rng),
  }
}

// A set meal may name a dish of any course, or dish 99, which has been removed, and a part may be
// empty.
fn fill_set_meals(edit rng: Rng, edit menu: Menu) {
  dishes = menu.blocks().filter(it => it.kind is :dish).map(it => it.id) + [99]
  for edit course in menu.courses {
    for edit meal in course.blocks {
      if meal.kind is not :set_meal(_) { continue }
      meal.kind = :set_meal(List.filled_by(rng.below(4), _ => {
        List.filled_by(rng.below(4), _ => Pick { dish: dishes[rng.below(dishes.size)] })
      }))
    }
  }
}

// A size may be past a dish's last, as in a file that was edited by hand.
pub fn with_chosen_sizes(take menu: Menu, seed: u32) -> Menu {
  var rng = random.new(seed)
  for edit course in menu.courses {
    for edit meal in course.blocks {
      if edit meal.kind is :set_meal(parts) {
        for edit part in parts {
          for edit pick in part {
            if rng.below(4) > 0 { pick.size = :row(rng.below(4)) }
          }
        }
      }
    }
  }

  menu
}

pub fn random_menu(seed: u32) -> Menu {
  var rng = random.new(seed)
  var menu = Menu {
    ..small_menu(),
    title: phrase(edit rng, 3),
    footer: phrase(edit rng, 12),
    courses: [],
  }

  menu.marks.push(Mark { id: 4, code: "SHEL", meaning: "May contain shellfish, or traces of it" })
  menu.marks.push(Mark { id: 5, code: "辣", meaning: "Hot" })
  (most_blocks, most_words) = ([2, 6, 16][rng.below(3)], [0, 12, 60][rng.below(3)])
  for id in 10..10 + rng.below(7) {
    blocks =
      List.filled_by(rng.below(most_blocks + 1), at => block(edit rng, 100 * id + at, most_words))
    menu.courses.push(Course { id, name: phrase(edit rng, 3), editions: ticks(edit rng), blocks })
  }

  fill_set_meals(edit rng, edit menu)
  menu
}

// Draws afresh how one edition is priced, and changes nothing else.
pub fn repriced(take menu: Menu, edition: Edition, seed: u32) -> Menu {
  var rng = random.new(Int(seed) * 3 + Int(edition))
  (markup, step) = ([0, 100, rng.below(101)][rng.below(3)], Step.all[rng.below(Step.all.size)])
  menu.setups[edition] = Setup { ..menu.setup(edition), markup, step }
  rarity = [2, 4, 1000][rng.below(3)]
  for edit course in menu.courses {
    for edit it in course.blocks {
      for edit size in it.prices {
        size.own.swap_remove(edition)
        if rng.below(rarity) == 0 { size.own[edition] = amount(edit rng) }
        size.editions.swap_remove(edition)
        if rng.below(rarity) > 0 { size.editions.add(edition) }
      }
    }
  }

  menu
}

pub fn priced_by_edition(take menu: Menu, seed: u32) -> Menu {
  for edition in Edition.all { menu = repriced(menu, edition, seed) }
  menu
}

// Gives every edition this setup.
pub fn set_up(take menu: Menu, setup: Setup) -> Menu {
  for edition in Edition.all { menu.setups[edition] = Setup { ..setup, hours: "" } }
  menu
}
