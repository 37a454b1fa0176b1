// The flags on an edition's pages: what proofreading found, and what's too tall or too wide there.
import ../rules/menu { Menu }
import ../rules/proofreading { Finding, Problem }
import ./compose { Layout }
import ./drawing { CutWord }

// A heading has its course's id. The masthead has the café's name, the tagline and the hours.
pub type Place = block(Int) | heading(Int) | masthead | legend | footer

pub data PageFlag { place: Place, problem: Problem }

// `findings` has what proofreading found in this edition, before it was laid out.
pub fn page_flags(layout: Layout, menu: Menu, findings: [Finding]) -> List<PageFlag> {
  findings.map(it => PageFlag { place: :block(it.block), problem: it.problem })
    + too_tall_flags(layout)
    + too_wide_flags(layout, menu)
}

pub fn flagged_blocks(flags: [PageFlag]) -> List<Int> {
  flags.filter_map(flag => if flag.place is :block(id) { some(id) } else { none })
}

// A block is never split, so one that's taller than any column runs past the end of it.
pub fn too_tall_flags(layout: Layout) -> List<PageFlag> {
  claim every column in layout.columns {
    if column.bottom > layout.sheet.foot_top() and column.entries is [entry] {
      result.has(PageFlag { place: :block(entry.block), problem: :too_tall })
    }
  }

  // Nothing is flagged in a column that fits.
  claim every flag in result {
    layout.columns.any(
      column => column.bottom > layout.sheet.foot_top()
        and column.entries.any(entry => flag.place == :block(entry.block))
    )
  }

  layout.columns.filter_map(column => {
    if column.bottom <= layout.sheet.foot_top() { return none }
    tallest = try column.entries.max_by(entry => entry.body.height)
    some(PageFlag { place: :block(tallest.block), problem: :too_tall })
  })
}

// A word is flagged once in each place, however often it's cut there.
fn too_wide_flags(layout: Layout, menu: Menu) -> List<PageFlag> {
  var flags = Set<PageFlag>()
  for cut in layout.sheet.masthead.cut_words { flags.add(across_page(:masthead, cut)) }
  for column in layout.columns {
    for entry in column.entries {
      for cut in entry.lead.cut_words { flags.add(in_column(heading_over(entry.block, menu), cut)) }
      for cut in entry.body.cut_words { flags.add(in_column(:block(entry.block), cut)) }
    }
  }

  for cut in layout.sheet.foot.cut_words {
    flags.add(across_page(if cut.role == :footer { :footer } else { :legend }, cut))
  }

  flags.keys()
}

fn in_column(place: Place, cut: CutWord) -> PageFlag {
  PageFlag { place, problem: :wider_than_column(cut.word) }
}

fn across_page(place: Place, cut: CutWord) -> PageFlag {
  PageFlag { place, problem: :wider_than_page(cut.word) }
}

fn heading_over(block: Int, menu: Menu) -> Place {
  course = menu.courses.first_where(course => course.blocks.any(it => it.id == block))
    else panic("it isn't on the menu")
  :heading(course.id)
}
