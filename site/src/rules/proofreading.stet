// Finds what the owner would want to know before she prints.
import ./editions { printed_blocks, ticked_blocks }
import ./meal_flags {
  BrokenPromise, MissingDish, MissingSize, broken_promises, editions_without, missing_dishes,
  missing_sizes,
}
import ./menu { Block, Edition, Menu, has_id, in_order, is_blank }
import ./offers { meal_offers }
import ./price_flags { PriceFlag, price_flags }

pub type Problem =
  | missing_dish(MissingDish)
  | missing_size(MissingSize)
  | left_out(List<Edition>)
  | broken_promise(BrokenPromise)
  | no_dishes
  | no_name
  | price(PriceFlag)
  | too_tall
  | wider_than_column(word: Text)
  | wider_than_page(word: Text)

// A problem that's in the menu itself. On an edition's pages, every problem is a `PageFlag`.
pub data Finding { block: Int, problem: Problem }

// Finds all but what's too tall or too wide, which depends on an edition's layout.
pub fn proofread(menu: Menu) -> List<Finding> {
  claim every block in in_order(menu.courses) { has_its_flags(block, menu, result) }

  var findings = List<Finding>()
  blocks = menu.blocks()
  for at, block in blocks {
    invariant every done in blocks[..at] { has_its_flags(done, menu, findings) }

    findings += findings_on(block, menu)
  }

  without_repeats(findings)
}

spec fn has_its_flags(block: Block, menu: Menu, findings: [Finding]) -> Bool {
  has_meal_flags(block, menu, findings) and has_price_flags(block, menu, findings)
}

spec fn has_price_flags(block: Block, menu: Menu, findings: [Finding]) -> Bool {
  if not block.is_food() or block.is_blank() { return true }
  price_flags(block, menu).all(it => findings.has(Finding { block: block.id, problem: :price(it) }))
}

// A set meal is flagged for each dish or size that it lacks, for each promise that a dish breaks,
// and if it's left out of an edition.
spec fn has_meal_flags(meal: Block, menu: Menu, findings: [Finding]) -> Bool {
  if meal.kind is not :set_meal(_) or meal.is_blank() { return true }
  (block, without) = (meal.id, editions_without(meal, menu))
  missing_dishes(meal, menu).all(it => findings.has(Finding { block, problem: :missing_dish(it) }))
    and missing_sizes(meal, menu)
      .all(it => findings.has(Finding { block, problem: :missing_size(it) }))
    and broken_promises(meal, menu)
      .all(it => findings.has(Finding { block, problem: :broken_promise(it) }))
    and (without.is_empty() or findings.has(Finding { block, problem: :left_out(without) }))
}

fn findings_on(block: Block, menu: Menu) -> List<Finding> {
  claim has_its_flags(block, menu, result)

  if not block.is_food() or block.is_blank() { return [] }
  problems = if block.kind is :set_meal(_) { meal_problems(block, menu) } else { [] }
  (problems + own_problems(block, menu)).map(problem => Finding { block: block.id, problem })
}

fn without_repeats(findings: [Finding]) -> List<Finding> {
  claim every finding: Finding { result.has(finding) == findings.has(finding) }
  claim every finding: Finding { result.count_of(finding) <= 1 }

  var kept = List<Finding>()
  for finding in findings {
    if not kept.has(finding) { kept.push(finding) }
  }

  kept
}

// A problem that names editions holds in just those, and any other holds in all.
spec fn holds_in(problem: Problem, edition: Edition) -> Bool {
  match problem {
    :missing_dish(missing) => match missing.absence {
      :removed => true
      :not_in(editions) => editions.has(edition)
    }
    :missing_size(missing) => missing.editions.has(edition)
    :left_out(editions) => editions.has(edition)
    :price(flag) => flag.editions.has(edition)
    else => true
  }
}

// The findings that would show in one edition.
pub fn findings_in(findings: [Finding], menu: Menu, edition: Edition) -> List<Finding> {
  // A flag shows wherever its block is ticked and the problem holds, even if that's a set meal
  // which is left out for it.
  claim every finding in findings {
    if finding.problem is not :broken_promise(_) {
      result.has(finding)
        == (has_id(ticked_blocks(menu, edition), finding.block)
          and holds_in(finding.problem, edition))
    }
  }

  // A broken promise shows just where the meal is printed with that dish.
  claim every finding in findings {
    if finding.problem is :broken_promise(broken) {
      result.has(finding) == any meal in printed_blocks(menu, edition) {
        meal.id == finding.block and any dish in printed_blocks(menu, edition) {
          dish.id == broken.dish and meal_offers(meal, dish, edition)
        }
      }
    }
  }

  (ticked, printed) = (ticked_blocks(menu, edition), printed_blocks(menu, edition))
  findings.filter(finding => has_id(ticked, finding.block) and finding.affects(edition, printed))
}

fn Finding.affects(self, edition: Edition, printed: [Block]) -> Bool {
  match @problem {
    :missing_dish(missing) if missing.absence is :not_in(editions) => editions.has(edition)
    :missing_size(missing) => missing.editions.has(edition)
    :left_out(editions) => editions.has(edition)
    :broken_promise(broken) => printed.any(meal => {
      meal.id == @block
        and printed.any(it => it.id == broken.dish and meal_offers(meal, it, edition))
    })
    :price(flag) => flag.editions.has(edition)
    else => true
  }
}

fn meal_problems(meal: Block, menu: Menu) -> List<Problem> {
  claim every missing: MissingDish {
    result.has(:missing_dish(missing)) == missing_dishes(meal, menu).has(missing)
  }

  claim every missing in missing_sizes(meal, menu) { result.has(:missing_size(missing)) }
  claim every broken in broken_promises(meal, menu) { result.has(:broken_promise(broken)) }
  claim editions_without(meal, menu).is_empty()
    or result.has(:left_out(editions_without(meal, menu)))

  var problems = missing_dishes(meal, menu).map(missing => Problem.missing_dish(missing))
  problems += missing_sizes(meal, menu).map(missing => Problem.missing_size(missing))
  editions = editions_without(meal, menu)
  if not editions.is_empty() { problems.push(:left_out(editions)) }
  problems + broken_promises(meal, menu).map(broken => Problem.broken_promise(broken))
}

// What's wrong with a block by itself, whatever else is on the menu.
fn own_problems(block: Block, menu: Menu) -> List<Problem> {
  claim every problem in result { problem is not :missing_dish(_) }
  claim every flag in price_flags(block, menu) { result.has(:price(flag)) }

  var problems = List<Problem>()
  if block.kind is :set_meal(_) and block.parts().is_empty() { problems.push(:no_dishes) }
  if is_blank(block.name) { problems.push(:no_name) }
  problems + price_flags(block, menu).map(flag => Problem.price(flag))
}
