// The edition that's being looked at, a page at a time.
import icons { Icon }
import extra/zoomable { Zoomable }
import widgets/tabs
import ../desk
import ../layout/page_flags { flagged_blocks }
import ../rules/editions { printed_blocks }
import ../rules/menu { Edition }
import ../rules/proofreading { findings_in }
import ../store
import ./flags { EditionFlags }
import ./overview { Overview }
import ./paper { Paper }

// The last tab shows every edition.
const edition_tabs: List<Edition?> = [Edition.lunch, Edition.dinner, Edition.takeout, none]

pub view Preview() {
  <section class="preview" aria-label="Preview">
    <header>
      <EditionTabs/>
      if not desk.flags.is_empty() { <EditionFlags/> }
      if not desk.shows_all_editions {
        <Summary/>
        if desk.layout.page_count() > 1 { <Pager/> }
      }
    </header>
    <tabs.Panel id="editions" class="table-top">
      if desk.shows_all_editions { <Overview/> } else { <OnePage key={desk.edition}/> }
    </tabs.Panel>
  </section>
}

view EditionTabs() {
  live selected: Edition? = if desk.shows_all_editions { none } else { desk.edition }

  <tabs.Tabs
    id="editions"
    aria-label="Edition"
    items={edition_tabs}
    selected={@selected}
    on.select={desk.show_edition(value)}
  >
    view label(tab) {
      {tab?.label else "All three"}
      if tab is some(edition) and not findings_in(store.findings, store.menu, edition).is_empty() {
        <span class="dot"></span>
      }
    }
  </tabs.Tabs>
}

view OnePage() {
  <Zoomable
    label="{desk.edition.label} menu"
    fills={true}
    most={4.0}
    index={desk.page_index}
    count={desk.layout.page_count()}
    on.swipe={desk.turn_to(value)}
  >
    <div class="mat">
      <Paper
        layout={desk.layout}
        index={desk.page_index}
        ink={store.menu.ink}
        chosen={desk.open_block}
        flagged={flagged_blocks(desk.flags)}
        on.pick={desk.open(value)}
        on.pick_title={desk.go_to(:masthead)}
      />
      if desk.layout.columns.all(column => column.entries.is_empty()) {
        <p class="nothing">
          "Nothing is in the {desk.edition.name} edition yet. Add a dish, or tick one for it."
        </p>
      }
    </div>
  </Zoomable>
}

view Summary() {
  live dishes = printed_blocks(store.menu, desk.edition).count(block => block.kind is :dish)

  <p class="summary muted">
    "{@dishes.with_noun("dish", "dishes")} · {store.menu.setup(desk.edition).paper.label} · type at {desk.layout.sheet.zoom}%"
  </p>
}

view Pager() {
  live number = desk.page_index + 1

  <div class="pager">
    <button
      class="ghost icon small"
      aria-label="Previous page"
      disabled={@number == 1}
      on.click={desk.turn_to(desk.page_index - 1)}
    >
      <Icon name={icons.chevron_left}/>
    </button>
    <span>"Page {@number} of {desk.layout.page_count()}"</span>
    <button
      class="ghost icon small"
      aria-label="Next page"
      disabled={@number == desk.layout.page_count()}
      on.click={desk.turn_to(desk.page_index + 1)}
    >
      <Icon name={icons.chevron_right}/>
    </button>
  </div>
}
