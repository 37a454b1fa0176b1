import ../layout/random_menus { priced_by_edition, random_menu, with_chosen_sizes }
import ../wording { block_title, explain }
import ./fixtures { small_menu }
import ./offers { offered }

test "a set meal with no dishes is flagged, in the editions that print it" {
  var menu = small_menu()
  menu.courses[1].blocks[2].kind = :set_meal([])
  findings = proofread(menu)
  expect findings == [Finding { block: 23, problem: :no_dishes }]
  expect Edition.all.map(edition => findings_in(findings, menu, edition).size) == [1, 0, 0]
}

test "a set meal that's left out keeps its other flags, which count wherever it's ticked" {
  var menu = small_menu()
  (menu.courses[1].blocks[2].editions, menu.courses[1].blocks[2].prices) = (Set.of(Edition.all), [])
  findings = proofread(menu)
  expect findings.map(finding => finding.problem) == [
    :missing_dish(MissingDish { dish: 12, absence: :not_in([:dinner, :takeout]) }),
    :missing_dish(MissingDish { dish: 13, absence: :not_in([:takeout]) }),
    :left_out([:takeout]),
    :price(PriceFlag { slip: :no_price, editions: Edition.all, is_everywhere: true }),
  ]
  expect Edition.all.map(edition => findings_in(findings, menu, edition).size) == [1, 2, 4]
}

// What a guest who trusted this block's marks would be wrong about.
fn untrue_promises(block: Block, printed: [Block], menu: Menu, edition: Edition) -> List<Text> {
  promises = menu.marks.filter(mark => mark.kind == :promise and block.marks.has(mark.id))
  listed = offered(block, printed, edition).flat_map(part => part.map(it => it.dish.id))
  printed.filter(dish => listed.has(dish.id)).flat_map(dish => {
    promises
      .filter(mark => not dish.marks.has(mark.id))
      .map(mark => "{block_title(dish)} isn’t marked {mark.meaning}.")
  })
}

test "an edition flags just the promises that its set meals don't keep" (
  seed: u32,
  edition: Edition,
) {
  plain = random_menu(seed)
  menu = each(plain, with_chosen_sizes(priced_by_edition(plain, seed), seed))
  printed = printed_blocks(menu, edition)
  findings = findings_in(proofread(menu), menu, edition)
  for block in menu.blocks() {
    flags = findings.filter(it => it.block == block.id).map(it => explain(it.problem, menu))
    expect flags.filter(flag => flag.contains("isn’t marked")).sorted()
      == if printed.has(block) {
        untrue_promises(block, printed, menu, edition).sorted()
      } else {
        []
      }
  }
}
