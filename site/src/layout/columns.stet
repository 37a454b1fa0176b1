// Stacks pieces in their columns. The best breaks still leave columns a little uneven, so the gaps
// are then stretched to bring each page's columns to the same line.
import ./drawing { Drawing }
import ./sheet { Sheet }
import ./strip { Piece, height_of }

// How many points a gap may grow by, before the menu would look loose.
const give_between_blocks = 6
const give_between_courses = 18

// A block in its place. `lead` has the headings above it, and ends at `top`, where `body` begins.
pub data Entry { key block: Int, top: Int, lead: Drawing, body: Drawing }

pub data Column { left: F64, bottom: Int, entries: List<Entry> }

// The column has these pieces, whole and with the right headings, and none overlaps the next.
// Stretching the gaps never takes it past its room.
pub spec fn is_stacked(column: Column, pieces: [Piece], top: Int, room: Int) -> Bool {
  column.entries.size == pieces.size
    and column.bottom == bottom_of(column.entries, top)
    and height_of(pieces) <= column.bottom - top <= max(height_of(pieces), room)
    and every at, entry in column.entries {
      is_entry_for(entry, pieces[at], at == 0)
        and entry.top - entry.lead.height >= bottom_of(column.entries[..at], top)
    }
}

spec fn is_entry_for(entry: Entry, piece: Piece, is_at_top: Bool) -> Bool {
  entry.block == piece.block
    and identical(entry.body, piece.body)
    and identical(entry.lead, if is_at_top { piece.lead_at_top } else { piece.lead })
}

spec fn bottom_of(entries: [Entry], top: Int) -> Int {
  last = entries.last() else return top
  last.top + last.body.height
}

pub spec fn bodies_in(columns: [Column]) -> [Drawing] {
  columns.flat_map(column => column.entries.map(entry => entry.body))
}

// `shares` has each column's pieces.
pub fn stack_columns(shares: [List<Piece>], sheet: Sheet) -> List<Column> {
  claim result.flat_map(column => column.entries.map(entry => entry.block))
    == shares.flat_map(column => column).map(piece => piece.block)
  claim identical(bodies_in(result), shares.flat_map(column => column).map(piece => piece.body))
  claim result.size == shares.size
  claim every at, column in result {
    is_stacked(column, shares[at], sheet.column_top(at), sheet.room(at))
  }

  var columns = List<Column>()
  for at, pieces in shares {
    invariant columns.flat_map(column => column.entries.map(entry => entry.block))
      == shares[..at].flat_map(column => column).map(piece => piece.block)
    invariant identical(
      bodies_in(columns),
      shares[..at].flat_map(column => column).map(piece => piece.body),
    )

    first_on_page = at - at % sheet.column_count
    goal = shared_height(shares[first_on_page..first_on_page + sheet.column_count], sheet.room(at))
    columns.push(stack_column(pieces, sheet.column_left(at), sheet.column_top(at), goal))
  }

  columns
}

// The whole room if every column can be stretched that far, and otherwise the tallest one's height.
fn shared_height(shares: [List<Piece>], room: Int) -> Int {
  claim result <= room

  tallest = shares.map(pieces => natural_height(pieces)).max() else 0
  reachable = shares.map(pieces => natural_height(pieces) + total_give(pieces)).min() else 0
  if reachable >= room { room } else { min(room, tallest) }
}

fn stack_column(pieces: [Piece], left: F64, top: Int, goal: Int) -> Column {
  claim result.entries.map(entry => entry.block) == pieces.map(piece => piece.block)
  claim identical(result.entries.map(entry => entry.body), pieces.map(piece => piece.body))
  claim is_stacked(result, pieces, top, goal)

  var give_left = total_give(pieces)
  var to_share = (goal - natural_height(pieces)).clamp(0, give_left)
  var entries = List<Entry>(), bottom = top
  spec stretch = to_share
  for at, piece in pieces {
    invariant entries.size == at and bottom == bottom_of(entries, top)
    invariant 0 <= to_share <= stretch
      and bottom + to_share == top + height_of(pieces[..at]) + stretch
    invariant at == pieces.size or give_left == pieces[max(at, 1)..].sum(give_above)
    invariant every done, entry in entries {
      is_entry_for(entry, pieces[done], done == 0)
        and entry.top - entry.lead.height >= bottom_of(entries[..done], top)
    }

    if at > 0 {
      prove give_left >= give_above(piece)
      extra = to_share * give_above(piece) / give_left
      (bottom, to_share, give_left) =
        (bottom + extra, to_share - extra, give_left - give_above(piece))
    }

    lead = if at == 0 { piece.lead_at_top } else { piece.lead }
    entries.push(Entry { block: piece.block, top: bottom + lead.height, lead, body: piece.body })
    bottom += lead.height + piece.body.height
  }

  Column { left, bottom, entries }
}

fn natural_height(pieces: [Piece]) -> Int {
  claim result == height_of(pieces)

  first = pieces.first() else return 0
  pieces.sum(piece => piece.lead.height + piece.body.height)
    - first.lead.height
    + first.lead_at_top.height
}

fn give_above(piece: Piece) -> Int {
  if piece.starts_course { give_between_courses } else { give_between_blocks }
}

fn total_give(pieces: [Piece]) -> Int {
  if pieces.is_empty() { 0 } else { pieces[1..].sum(give_above) }
}
