// The fields of the open block. Each change goes straight to the menu, so there's nothing to save.
import icons { Icon }
import ../commands
import ../desk
import ../rules/menu { Block }
import ../store
import ./part_fields { PartFields }
import ./mark_dialog { add_mark }
import ./price_fields { PriceFields }

pub view BlockForm(block: Block) {
  fn finish() {
    if block.is_blank() { commands.focus_beside(block.id) } else { Window.focus("edit-{block.id}") }
    desk.close()
  }

  <form on.submit={finish()} on.keydown.escape={finish()}>
    if not block.is_blank()
        and not desk.shows_all_editions
        and desk.layout.page_of(block.id) is none {
      <p class="hint">"The {desk.edition.name} edition, which is on show, doesn’t have this."</p>
    }
    <label>
      if block.is_food() { "Name" } else { "Title" }
      <input
        id="block-name"
        maxlength="100"
        autocomplete="off"
        value={block.name}
        on.input={store.change_block(block.id, it => it.name = copy value, field: "name")}
      />
    </label>
    <label>
      if block.is_food() { "Description" } else { "Text" }
      <textarea
        rows="2"
        maxlength="600"
        value={block.description}
        on.input={store.change_block(
          block.id,
          it => it.description = copy value,
          field: "description",
        )}
      ></textarea>
    </label>
    if block.kind is :set_meal(_) { <PartFields meal={block}/> }
    if block.is_food() { <PriceFields block={block}/> }
    <MarkPicker block={block}/>
    <footer>
      <button class="small">"Done"</button>
      <button
        type="button"
        class="ghost small end"
        disabled={block.is_blank()}
        on.click={commands.duplicate_block(block.id)}
      >
        <Icon name={icons.copy_plus}/>"Duplicate"
      </button>
    </footer>
  </form>
}

view MarkPicker(block: Block) {
  fn flip(mark: Int) {
    store.change_block(block.id, it => {
      if it.marks.has(mark) { it.marks.retain(other => other != mark) } else { it.marks.push(mark) }
    })
  }

  <fieldset>
    <legend>"Dietary marks"</legend>
    <div class="marks">
      for mark in store.menu.marks {
        <button
          type="button"
          class="small"
          aria-label={mark.meaning}
          aria-pressed={block.marks.has(mark.id)}
          on.click={flip(mark.id)}
        >
          <span class="code">{mark.code}</span>{mark.meaning}
        </button>
      }
      <button type="button" class="ghost small" on.click={add_mark(block: block.id)}>
        <Icon name={icons.plus}/>"New mark"
      </button>
    </div>
  </fieldset>
}
