// Sets an edition as one long strip of pieces, a piece for each block. A heading is part of the
// piece below it, so no column can end with one.
import ../rules/balance { Span }
import ../rules/design { Typeface }
import ../rules/menu { Block, Course, Edition, Menu, blocks_of, in_order }
import ../rules/price_tables { PriceTable, has_each_size_once, price_tables }
import ./drawing { Drawing }
import ./entries { entry, reads_as }
import ./paragraph { paragraph }
import ./price_grid { PriceGrid, price_letters }
import ./style { alignment, caption, styled }
import ./words { after_gap }

const gap_between_blocks = 7
const gap_between_courses = 19

// Each is the square of how far a column may miss its height, in points, to avoid such a break.
const penalty_within_course = 18 * 18
const penalty_before_first_dish = 200 * 200

// `lead` is the space and the headings above the block. At the top of a column it has
// `lead_at_top` instead, which repeats any headings that were left in the column before.
pub data Piece {
  block: Int,
  body: Drawing,
  lead: Drawing,
  lead_at_top: Drawing,
  starts_course: Bool = false,
  penalty: Int = 0,
}

// The drawing has all of this block and nothing else.
spec fn is_all_of(
  block: Block,
  body: Drawing,
  menu: Menu,
  edition: Edition,
  printed: [Block],
) -> Bool {
  opaque

  any headings: List<Text> {
    has_each_size_once(headings, block, edition)
      and reads_as(
        body,
        block,
        price_letters(block, headings, menu, edition),
        menu,
        edition,
        printed,
      )
  }
}

pub spec fn are_whole(
  bodies: [Drawing],
  blocks: [Block],
  menu: Menu,
  edition: Edition,
  printed: [Block],
) -> Bool {
  bodies.size == blocks.size
    and every at, block in blocks { is_all_of(block, bodies[at], menu, edition, printed) }
}

pub fn strip(courses: [Course], menu: Menu, edition: Edition, width: F64) -> List<Piece> {
  claim result.map(piece => piece.block) == in_order(courses).map(block => block.id)
  claim are_whole(
    result.map(piece => piece.body),
    in_order(courses),
    menu,
    edition,
    in_order(courses),
  )

  printed = blocks_of(courses)
  var pieces = List<Piece>()
  for at, course in courses {
    invariant are_whole(
      pieces.map(piece => piece.body),
      in_order(courses[..at]),
      menu,
      edition,
      printed,
    )

    // With no heading between them, this course's prices could be read under the last one's sizes.
    must_label = at > 0 and not course.has_heading()
    blocks = set_blocks(course, must_label, menu, edition, printed, width)
    pieces += under_heading(blocks, course, menu.typeface, width)
  }

  pieces
}

pub spec fn length_of(pieces: [Piece]) -> Int {
  pieces.sum(piece => piece.lead.height + piece.body.height)
}

// The height of a column that has just these pieces, before its gaps are stretched.
pub spec fn height_of(pieces: [Piece]) -> Int {
  first = pieces.first() else return 0
  first.lead_at_top.height + first.body.height + length_of(pieces[1..])
}

pub fn spans_of(pieces: [Piece]) -> List<Span> {
  claim result.size == pieces.size
  claim every at, span in result { span.penalty == pieces[at].penalty }

  // They measure every column that could be taken from the strip.
  claim every end in 1..=pieces.size {
    every from in 0..end {
      result[end - 1].bottom - result[from].top == height_of(pieces[from..end])
    }
  }

  var spans = List<Span>(), bottom = 0
  for piece in pieces {
    invariant every done, span in spans {
      span.bottom == length_of(pieces[..done + 1])
        and span.top == span.bottom - pieces[done].body.height - pieces[done].lead_at_top.height
    }

    top = bottom + piece.lead.height - piece.lead_at_top.height
    bottom += piece.lead.height + piece.body.height
    spans.push(Span { top, bottom, penalty: piece.penalty })
  }

  spans
}

fn set_blocks(
  course: Course,
  must_label: Bool,
  menu: Menu,
  edition: Edition,
  printed: [Block],
  width: F64,
) -> List<Piece> {
  claim result.map(piece => piece.block) == course.blocks.map(block => block.id)
  claim are_whole(result.map(piece => piece.body), course.blocks, menu, edition, printed)

  whole = menu.courses.first_where(it => it.id == course.id) else panic("it isn't on the menu")
  tables = price_tables(course.blocks, whole.blocks, edition)
  is_labeled = must_label or tables.any(table => table.has_sizes())
  var pieces = List<Piece>()
  for at, table in tables {
    invariant pieces.map(piece => piece.block)
      == tables[..at].flat_map(done => done.blocks).map(block => block.id)
    invariant are_whole(
      pieces.map(piece => piece.body),
      tables[..at].flat_map(done => done.blocks),
      menu,
      edition,
      printed,
    )

    pieces += set_table(table, is_labeled, menu, printed, width)
  }

  pieces
}

// The size headings go above the table's first price, and again at the top of a column if there
// are prices still to come.
fn set_table(
  table: PriceTable,
  is_labeled: Bool,
  menu: Menu,
  printed: [Block],
  width: F64,
) -> List<Piece> {
  claim result.map(piece => piece.block) == table.blocks.map(block => block.id)
  claim are_whole(result.map(piece => piece.body), table.blocks, menu, table.edition, printed)

  grid = PriceGrid(table, menu, width)
  sizes = if is_labeled { grid.headings } else { Drawing {} }
  first_priced = grid.rows.find_where(row => not row.runs.is_empty()) else 0
  last_priced = grid.rows.find_last_where(row => not row.runs.is_empty()) else 0
  var pieces = List<Piece>()
  for at, block in table.blocks {
    invariant pieces.size == at
    invariant every done, piece in pieces {
      is_all_of(table.blocks[done], piece.body, menu, table.edition, printed)
    }

    body = entry(block, grid.rows[at], grid.room, width, menu, table.edition, printed)
    prove is_all_of(block, body, menu, table.edition, printed)
    gap = Drawing { height: gap_between_blocks }
    pieces.push(Piece {
      block: block.id,
      body,
      lead: if at == first_priced { gap.above(sizes) } else { gap },
      lead_at_top: if first_priced <= at <= last_priced { copy sizes } else { Drawing {} },
    })
  }

  pieces
}

fn under_heading(
  take pieces: List<Piece>,
  course: Course,
  typeface: Typeface,
  width: F64,
) -> List<Piece> {
  claim result.map(piece => piece.block) == (old pieces).map(piece => piece.block)
  claim identical(result.map(piece => piece.body), (old pieces).map(piece => piece.body))

  // A course with no name still gets the rule, which sets it apart from the one before.
  heading = underlined(caption(course.name, :course, typeface, width), width)
  continued = continued_heading(course, typeface, width)
  first_dish = course.blocks.find_where(block => block.is_food()) else 0
  for at, edit piece in pieces {
    if at == 0 {
      piece.lead_at_top = heading.above(piece.lead_at_top)
      piece.lead = Drawing { height: gap_between_courses }.above(piece.lead_at_top)
      piece.starts_course = true
    } else {
      piece.lead_at_top = continued.above(piece.lead_at_top)
      piece.penalty = if at <= first_dish {
        penalty_before_first_dish
      } else {
        penalty_within_course
      }
    }
  }

  pieces
}

fn continued_heading(course: Course, typeface: Typeface, width: F64) -> Drawing {
  if not course.has_heading() { return Drawing {} }
  words = styled(course.name, :course, typeface)
    + after_gap(5.0, styled("continued", :continued, typeface))
  underlined(paragraph(words, width, alignment: alignment(typeface)), width)
}

fn underlined(take heading: Drawing, width: F64) -> Drawing {
  heading.add_space(2)
  heading.add_rule(width)
  heading.add_space(7)
  heading
}
