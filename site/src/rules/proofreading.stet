// Finds what the owner would want to know before she prints.
import unicode
import ./amounts { looks_mistyped }
import ./editions { printed_blocks, ticked_blocks }
import ./menu { Block, Edition, Menu, in_order, is_blank }
import ./price_tables { heading_of }
import ./set_meals { Flag, editions_without, flags_on, has_id }

pub type Problem =
  | missing_dish(Flag)
  | left_out(List<Edition>)
  | no_dishes
  | no_name
  | no_price
  | mistyped(amount: Text)
  | repeated_size
  | too_tall

pub data Finding { block: Int, problem: Problem }

// Finds all but `:too_tall`, which depends on an edition's layout.
pub fn proofread(menu: Menu) -> List<Finding> {
  claim every meal in in_order(menu.courses) { has_its_flags(meal, menu, result) }

  var findings = List<Finding>()
  blocks = menu.blocks()
  for at, block in blocks {
    invariant every meal in blocks[..at] { has_its_flags(meal, menu, findings) }

    findings += findings_on(block, menu)
  }

  without_repeats(findings)
}

// Each dish that a set meal lacks is flagged, and so is each edition that it's left out of.
spec fn has_its_flags(meal: Block, menu: Menu, findings: [Finding]) -> Bool {
  (if flags_on(meal, menu) returns flags {
    every flag in flags {
      findings.has(Finding { block: meal.id, problem: :missing_dish(flag) })
    }
  })
    and (if meal.kind is :set_meal(_)
        and not meal.is_blank()
        and editions_without(meal, menu) returns named {
          named.is_empty() or findings.has(Finding { block: meal.id, problem: :left_out(named) })
        })
}

fn findings_on(block: Block, menu: Menu) -> List<Finding> {
  claim has_its_flags(block, menu, result)

  problems_with(block, menu).map(problem => Finding { block: block.id, problem })
}

pub fn without_repeats(findings: [Finding]) -> List<Finding> {
  claim every finding: Finding { result.has(finding) == findings.has(finding) }
  claim every finding: Finding { result.count_of(finding) <= 1 }

  var kept = List<Finding>()
  for finding in findings {
    if not kept.has(finding) { kept.push(finding) }
  }

  kept
}

// The findings that would show in one edition.
pub fn findings_in(findings: [Finding], menu: Menu, edition: Edition) -> List<Finding> {
  // A set meal's flag shows wherever that meal is ticked and the dish is missing, even if the meal
  // is left out for it.
  claim every finding in findings {
    if finding.problem is :missing_dish(flag) {
      result.has(finding)
        == (has_id(ticked_blocks(menu, edition), finding.block) and match flag.reason {
          :removed => true
          :left_out(editions) => editions.has(edition)
        })
    }
  }

  claim every finding in findings {
    if finding.problem is :left_out(editions) {
      result.has(finding)
        == (has_id(ticked_blocks(menu, edition), finding.block) and editions.has(edition))
    }
  }

  ticked = ticked_blocks(menu, edition)
  findings.filter(finding => has_id(ticked, finding.block) and finding.problem.affects(edition))
}

fn Problem.affects(self, edition: Edition) -> Bool {
  match self {
    :missing_dish(flag) if flag.reason is :left_out(editions) => editions.has(edition)
    :left_out(editions) => editions.has(edition)
    else => true
  }
}

fn problems_with(block: Block, menu: Menu) -> List<Problem> {
  claim if flags_on(block, menu) returns flags {
    every flag: Flag { result.has(:missing_dish(flag)) == flags.has(flag) }
  }

  claim if block.kind is :set_meal(_)
      and not block.is_blank()
      and editions_without(block, menu) returns named {
    named.is_empty() or result.has(:left_out(named))
  }

  if not block.is_food() or block.is_blank() { return [] }

  var problems = flags_on(block, menu).map(flag => Problem.missing_dish(flag))
  if block.kind is :set_meal(_) {
    editions = editions_without(block, menu)
    if not editions.is_empty() { problems.push(:left_out(editions)) }
  }

  prices = block.filled_prices()
  if block.kind is :set_meal([]) { problems.push(:no_dishes) }
  if is_blank(block.name) { problems.push(:no_name) }
  if prices.is_empty() { problems.push(:no_price) }
  if Set.of(prices.map(heading_of)).size < prices.size { problems.push(:repeated_size) }
  for price in prices {
    if looks_mistyped(price.amount) { problems.push(:mistyped(unicode.trim(price.amount))) }
  }

  problems
}
