import icons { Icon }
import widgets/dialog
import ../rules/editions { legend }
import ../rules/marks { delete_mark }
import ../rules/menu { Edition, Mark }
import ../store
import ./mark_dialog { add_mark, edit_mark }

action ask_to_delete(mark: Mark) {
  skip if running

  detail = "It comes off every dish that has it, including those on the shelf."
  if await dialog.confirm(
    "Delete “{mark.meaning}”?",
    detail: detail,
    accept: "Delete",
    is_destructive: true,
  ) {
    store.change(it => delete_mark(edit it, mark.id))
  }
}

pub view MarksPanel() {
  <div class="stack">
    <p class="hint">
      "Tick marks on each dish. Every edition writes its own legend, from just the marks that it uses."
    </p>
    <ul id="marks" class="list marks" tabindex="-1">
      for mark in store.menu.marks { <MarkRow mark={mark}/> }
    </ul>
    <button on.click={add_mark()}><Icon name={icons.plus}/>"New mark"</button>
  </div>
}

view MarkRow(mark: Mark) {
  live editions = Edition.all.filter(edition => legend(store.menu, edition).has(mark))

  <li>
    <div>
      <strong>"{mark.meaning} " <span class="code">{mark.code}</span></strong>
      <small>
        if @editions.is_empty() {
          "In no legend"
        } else {
          "In the legend for {@editions.map(edition => edition.name).join(", ")}"
        }
      </small>
    </div>
    <span class="badge" class.warning={mark.kind == :warning}>{mark.kind.label}</span>
    <button
      class="ghost icon small"
      aria-label="Change {mark.meaning}"
      data-tip="Change"
      on.click={edit_mark(mark)}
    >
      <Icon name={icons.pencil}/>
    </button>
    <button
      class="ghost icon small"
      aria-label="Delete {mark.meaning}"
      data-tip="Delete"
      on.click={ask_to_delete(mark)}
    >
      <Icon name={icons.trash_2}/>
    </button>
  </li>
}
