// The first page of every edition, side by side.
import ../desk
import ../layout/page_flags { flagged_blocks }
import ../store
import ./paper { Paper }

pub view Overview() {
  <div class="overview">
    for layout in desk.layouts key layout.edition {
      paper = store.menu.setup(layout.edition).paper
      <button
        class="plain"
        aria-label="Open the {layout.edition.name} edition"
        style.--points={paper.width}
        on.click={desk.show_edition(layout.edition)}
      >
        <div>
          <Paper
            layout={layout}
            index={0}
            ink={store.menu.ink}
            flagged={flagged_blocks(desk.flags_on(layout))}
          />
        </div>
        <span>"{layout.edition.label} · {layout.page_count().with_noun("page", "pages")}"</span>
      </button>
    }
  </div>
}
