// An edition's markup, and the step that it rounds up to.
import ../rules/design { Markup, Step }
import ../rules/menu { Edition }
import ../rules/pricing { read_markup }
import ../store
import ./undo_requests { DraftField }

pub view MarkupFields(edition: Edition) {
  live setup = store.menu.setup(edition)

  // What's in the field, and the markup that this led to.
  var typed: (Text, Markup)? = none

  // The markup before this typing began. Text that's refused goes back to it, since "101" has
  // passed through 1 and 10 on its way.
  var before: Markup? = none

  live text = if @typed is some(entry) { entry.0 } else { "{@setup.markup}" }
  live is_refused = read_markup(@text) is none

  // Typing such as "0" to "00" isn't refused, but nor is it in the menu.
  live has_draft = @is_refused or (@before == @setup.markup and @text != "{@setup.markup}")

  // Undo or another tab can change the markup under the field.
  task follow_markup {
    restart on @setup.markup

    if @typed?.1 != @setup.markup { (@typed, @before) = (none, none) }
  }

  fn enter(entered: Text) {
    earlier = @before else @setup.markup
    markup = read_markup(entered) else earlier
    (@typed, @before) = ((entered, markup), earlier)
    store.change_setup(edition, it => it.markup = markup, field: "markup")
  }

  <div class="markup">
    <DraftField has_draft={@has_draft} on.undo={(@typed, @before) = (none, none)}>
      <label>
        "Markup, in %"
        <input
          inputmode="numeric"
          autocomplete="off"
          aria-invalid={@is_refused}
          aria-describedby="markup-note"
          value={@text}
          on.input={enter(value)}
          on.change={@before = none}
          on.blur={@before = none}
        />
      </label>
    </DraftField>
    <label>
      "Step"
      <select value={@setup.step} on.change={store.change_setup(edition, it => it.step = value)}>
        for step in Step.all { <option value={step.name}>{step.label}</option> }
      </select>
    </label>
    <div id="markup-note">
      if @is_refused {
        <p class="alert danger" role="alert">
          "A markup is a whole number from 0 to 100, so it’s still {@setup.markup}%."
        </p>
      }
      <p class="hint">
        "Usual prices are raised by the markup, and then rounded up to a multiple of the step. Own prices aren’t, and at 0% nothing is."
      </p>
    </div>
  </div>
}
