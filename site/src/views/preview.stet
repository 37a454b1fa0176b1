// The edition that's being looked at, a page at a time.
import icons { Icon }
import extra/zoomable { Zoomable }
import widgets/tabs
import ../desk
import ../rules/editions { printed_blocks }
import ../rules/menu { Edition }
import ../rules/proofreading { findings_in }
import ../store
import ./flags { EditionFlags }
import ./paper { Paper }

pub view Preview() {
  <section class="preview" aria-label="Preview">
    <header>
      <tabs.Tabs
        id="editions"
        aria-label="Edition"
        items={Edition.all}
        selected={desk.edition}
        on.select={desk.show_edition(value)}
      >
        view label(edition) {
          {edition.label}
          if not findings_in(store.findings, store.menu, edition).is_empty() {
            <span class="dot"></span>
          }
        }
      </tabs.Tabs>
      if not desk.findings.is_empty() { <EditionFlags/> }
      <Summary/>
      if desk.layout.page_count() > 1 { <Pager/> }
    </header>
    <tabs.Panel id="editions" class="table-top">
      <Zoomable
        key={desk.edition}
        label="{desk.edition.label} menu"
        fills={true}
        most={4.0}
        index={desk.page_index}
        count={desk.layout.page_count()}
        on.swipe={desk.turn_to(value)}
      >
        <div class="mat">
          <Paper
            layout={desk.layout}
            index={desk.page_index}
            ink={store.menu.ink}
            chosen={desk.open_block}
            flagged={desk.findings.map(finding => finding.block)}
            on.pick={desk.open(value)}
          />
        </div>
      </Zoomable>
    </tabs.Panel>
  </section>
}

view Summary() {
  live dishes = printed_blocks(store.menu, desk.edition).count(block => block.kind is :dish)

  <p class="summary muted">
    "{@dishes.with_noun("dish", "dishes")} · {store.menu.setup(desk.edition).paper.label} · type at {desk.layout.sheet.zoom}%"
  </p>
}

view Pager() {
  live number = desk.page_index + 1

  <div class="pager">
    <button
      class="ghost icon small"
      aria-label="Previous page"
      disabled={@number == 1}
      on.click={desk.turn_to(desk.page_index - 1)}
    >
      <Icon name={icons.chevron_left}/>
    </button>
    <span>"Page {@number} of {desk.layout.page_count()}"</span>
    <button
      class="ghost icon small"
      aria-label="Next page"
      disabled={@number == desk.layout.page_count()}
      on.click={desk.turn_to(desk.page_index + 1)}
    >
      <Icon name={icons.chevron_right}/>
    </button>
  </div>
}
