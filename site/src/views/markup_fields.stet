// An edition's markup, and the step that it rounds up to.
import ../rules/design { Markup, Step }
import ../rules/menu { Edition }
import ../rules/pricing { read_markup }
import ../store
import ./undo_requests { DraftField }

// What has been typed in the field, and the markup that this led to.
data Draft {
  text: Text,
  markup: Markup,
  // The markup before this run of typing, until the run ends. Text that's refused goes back to it,
  // since "101" has passed through 1 and 10 on its way.
  markup_before: Markup?,
}

fn Draft.is_refused(self) -> Bool { read_markup(@text) is none }

// The run has only spelled the same markup another way, as "00" does "0".
fn Draft.is_respelling(self) -> Bool { @markup_before == @markup and @text != "{@markup}" }

pub view MarkupFields(edition: Edition) {
  var draft: Draft? = none

  live setup = store.menu.setup(edition)
  live is_refused = @draft is some(draft) and draft.is_refused()

  // The menu's Undo couldn't take this typing back, since the menu has none of it.
  live is_only_in_field = @is_refused or (@draft is some(draft) and draft.is_respelling())

  // Undo or another tab can change the markup under the field.
  task follow_markup {
    restart on @setup.markup

    if @draft?.markup != @setup.markup { @draft = none }
  }

  fn enter(text: Text) {
    markup_before = @draft?.markup_before else @setup.markup
    markup = read_markup(text) else markup_before
    @draft = Draft { text, markup, markup_before }
    store.change_setup(edition, it => it.markup = markup, field: "markup")
  }

  fn end_run() {
    if edit @draft is some(draft) { draft.markup_before = none }
  }

  <div class="markup">
    <DraftField has_draft={@is_only_in_field} on.undo={@draft = none}>
      <label>
        "Markup, in %"
        <input
          inputmode="numeric"
          autocomplete="off"
          aria-invalid={@is_refused}
          aria-describedby="markup-note"
          value={@draft?.text else "{@setup.markup}"}
          on.input={enter(value)}
          on.change={end_run()}
          on.blur={end_run()}
        />
      </label>
    </DraftField>
    <label>
      "Step"
      <select value={@setup.step} on.change={store.change_setup(edition, it => it.step = value)}>
        for step in Step.all { <option value={step.name}>{step.label}</option> }
      </select>
    </label>
    <div id="markup-note">
      if @is_refused {
        <p class="alert danger" role="alert">
          "A markup is a whole number from 0 to 100, so it’s still {@setup.markup}%."
        </p>
      }
      <p class="hint">
        "Usual prices are raised by the markup, and then rounded up to a multiple of the step. Own prices aren’t, and at 0% nothing is."
      </p>
    </div>
  </div>
}
