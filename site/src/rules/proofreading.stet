// Finds what the owner would want to know before she prints.
import unicode
import ./amounts { looks_mistyped }
import ./editions { printed_blocks }
import ./menu { Block, Edition, Menu, in_order, is_blank }
import ./price_tables { heading_of }
import ./set_meals { Flag, flags_on, has_id }

pub type Problem =
  | missing_dish(Flag)
  | no_dishes
  | no_name
  | no_price
  | mistyped(amount: Text)
  | repeated_size
  | too_tall

pub data Finding { block: Int, problem: Problem }

// Finds all but `:too_tall`, which depends on an edition's layout.
pub fn proofread(menu: Menu) -> List<Finding> {
  // Each flag on a set meal is among them.
  claim every meal in in_order(menu.courses) {
    if flags_on(meal, menu) returns flags {
      every flag in flags {
        result.has(Finding { block: meal.id, problem: :missing_dish(flag) })
      }
    }
  }

  findings = menu.blocks().flat_map(block => {
    problems_with(block, menu).map(problem => Finding { block: block.id, problem })
  })

  without_repeats(findings)
}

pub fn without_repeats(findings: [Finding]) -> List<Finding> {
  claim every finding: Finding { result.has(finding) == findings.has(finding) }
  claim every finding: Finding { result.count_of(finding) <= 1 }

  var kept = List<Finding>()
  for finding in findings {
    if not kept.has(finding) { kept.push(finding) }
  }

  kept
}

// The findings that would show in one edition.
pub fn findings_in(findings: [Finding], menu: Menu, edition: Edition) -> List<Finding> {
  // A set meal's flag shows wherever that meal is printed without the dish.
  claim every finding in findings {
    if finding.problem is :missing_dish(flag) {
      result.has(finding)
        == (has_id(printed_blocks(menu, edition), finding.block) and match flag.reason {
          :removed => true
          :left_out(editions) => editions.has(edition)
        })
    }
  }

  printed = printed_blocks(menu, edition)
  findings.filter(finding => has_id(printed, finding.block) and finding.problem.affects(edition))
}

fn Problem.affects(self, edition: Edition) -> Bool {
  if self is :missing_dish(flag) and flag.reason is :left_out(editions) {
    editions.has(edition)
  } else {
    true
  }
}

fn problems_with(block: Block, menu: Menu) -> List<Problem> {
  claim if flags_on(block, menu) returns flags {
    every flag: Flag { result.has(:missing_dish(flag)) == flags.has(flag) }
  }

  if not block.is_food() or block.is_blank() { return [] }

  var problems = flags_on(block, menu).map(flag => Problem.missing_dish(flag))
  prices = block.filled_prices()
  if block.kind is :set_meal([]) { problems.push(:no_dishes) }
  if is_blank(block.name) { problems.push(:no_name) }
  if prices.is_empty() { problems.push(:no_price) }
  if Set.of(prices.map(heading_of)).size < prices.size { problems.push(:repeated_size) }
  for price in prices {
    if looks_mistyped(price.amount) { problems.push(:mistyped(unicode.trim(price.amount))) }
  }

  problems
}
