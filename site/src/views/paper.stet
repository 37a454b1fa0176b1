// Draws one page of a layout. Every position comes from the layout, and the browser adds none.
import ../layout/columns { Entry }
import ../layout/compose { Layout }
import ../layout/drawing { Drawing, Run }
import ../layout/words { mark_padding }
import ../rules/design { Ink }

// An entry and its column's left edge.
data Placed { key block: Int, left: F64, entry: Entry }

// The page's entries are drawn in one list, so that one can glide from a column to the next.
fn entries_on(layout: Layout, index: Int) -> List<Placed> {
  layout.columns_on(index).flat_map(column => column.entries.map(entry => Placed {
    block: entry.block,
    left: column.left,
    entry,
  }))
}

// A click on the page is only a shortcut to the editor, where the keyboard reaches everything.
pub view Paper(
  layout: Layout,
  index: Int,
  ink: Ink,
  chosen: Int? = none,
  flagged: [Int] = [],
  on.pick: Int,
  on.pick_title,
) {
  sheet = layout.sheet

  <svg class="paper" viewBox="0 0 {sheet.width} {sheet.height}" style.color={ink.color}>
    <rect class="sheet" width={sheet.width} height={sheet.height}/>
    if index == 0 {
      <g
        class="masthead"
        role="presentation"
        on.click={on.pick_title()}
        transform="translate({sheet.margin} {sheet.margin})"
      >
        <Shapes drawing={sheet.masthead}/>
      </g>
    }
    for placed in entries_on(layout, index) {
      <PlacedEntry
        placed={placed}
        width={sheet.column_width()}
        is_chosen={chosen == placed.block}
        is_flagged={flagged.has(placed.block)}
        on.pick={on.pick(placed.block)}
      />
    }
    <g class="foot" transform="translate({sheet.margin} {sheet.foot_top()})">
      <Shapes drawing={sheet.foot}/>
    </g>
  </svg>
}

view PlacedEntry(placed: Placed, width: F64, is_chosen: Bool, is_flagged: Bool, on.pick) {
  entry = placed.entry

  <g class="entry" style.translate="{placed.left}px {entry.top}px">
    <g transform="translate(0 {-entry.lead.height})"><Shapes drawing={entry.lead}/></g>
    <g
      class="body"
      role="presentation"
      class.chosen={is_chosen}
      class.flagged={is_flagged}
      data-block={entry.block}
      on.click={on.pick()}
    >
      if entry.body.is_shaded {
        <rect class="shade" x="-7" rx="2" width={width + 14.0} height={entry.body.height}/>
      }
      // The size headings end where the entry begins, so the outline can't reach above it.
      <rect class="halo" x="-9" y="1" rx="4" width={width + 18.0} height={entry.body.height + 1}/>
      <Shapes drawing={entry.body}/>
      if is_flagged { <path class="pennant" d="M-20 14V0l9 3.5-9 3.5"/> }
    </g>
  </g>
}

view Shapes(drawing: Drawing) {
  for at, line in drawing.lines key at {
    <line data-stroke={line.stroke} x1={line.from} x2={line.to} y1={line.y} y2={line.y}/>
  }
  for at, run in drawing.runs key at {
    if run.role == :mark { <MarkBadge run={run}/> } else { <Words run={run} y={run.y}/> }
  }
}

// A mark's small letters are raised, to sit level with the middle of the name beside them.
view MarkBadge(run: Run) {
  <rect
    class="outline"
    x={run.x - mark_padding}
    y={run.y - 7.4}
    width={run.width + 2.0 * mark_padding}
    height="8.6"
    rx="4.3"
  />
  <Words run={run} y={run.y - 1.0}/>
}

// `textLength` holds the text to its measured width, even on a device that lacks the font.
view Words(run: Run, y: F64) {
  <text
    data-role={run.role}
    data-face={run.font.face}
    x={run.x}
    y={y}
    font-size={run.font.size}
    textLength={run.width}
    lengthAdjust={if run.font.tracking > 0.0 { "spacing" } else { "spacingAndGlyphs" }}
  >
    {run.text}
  </text>
}
