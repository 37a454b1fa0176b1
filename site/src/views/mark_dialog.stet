// The form that adds or changes a dietary mark.
import widgets/dialog { Dialog }
import ../rules/editing { change_block }
import ../rules/marks { save_mark }
import ../rules/menu { Mark, MarkKind }
import ../store

// A new mark has no `id`, and goes on the `block` from whose form it was asked for.
data MarkDraft {
  id: Int? = none,
  block: Int? = none,
  code: Text = "",
  meaning: Text = "",
  kind: MarkKind = :promise,
  problem: Text? = none,
}

var draft: MarkDraft? = none

pub fn add_mark(block: Int? = none) { @draft = MarkDraft { block } }

pub fn edit_mark(mark: Mark) {
  @draft = MarkDraft { id: mark.id, code: mark.code, meaning: mark.meaning, kind: mark.kind }
}

fn save() {
  entered = @draft.take() else return
  store.change(menu => {
    id = save_mark(edit menu, entered.id, entered.code, entered.meaning, entered.kind)
    if entered.block is some(block) { change_block(edit menu, block, it => it.marks.push(id)) }
  }) catch refusal {
    problem = match refusal {
      :no_code => "Give the mark a letter or two."
      :no_meaning => "Say what the mark means."
      :taken(other) => "{other.code} already means “{other.meaning}”."
    }

    @draft = MarkDraft { ..entered, problem }
  }
}

pub view MarkDialog() {
  if @draft is some(draft) {
    <Dialog aria-label="Dietary mark" on.close={@draft = none}>
      <h2>
        if draft.id is none { "New dietary mark" } else { "Change dietary mark" }
      </h2>
      // The draft isn't in the menu yet, so the browser's Undo is left to work on it.
      <form on.submit={save()} on.beforeinput={event.stop_propagation()}>
        <label>
          "Letters"
          <input maxlength="4" autocomplete="off" placeholder="Such as DF" value={edit draft.code}/>
        </label>
        <label>
          "Meaning"
          <input
            maxlength="48"
            autocomplete="off"
            placeholder="Such as Dairy free"
            value={edit draft.meaning}
          />
        </label>
        <fieldset>
          <legend>"Kind"</legend>
          for kind in MarkKind.all {
            <label>
              <input
                type="radio"
                name="kind"
                checked={draft.kind == kind}
                on.change={@draft = MarkDraft { ..draft, kind }}
              />
              {kind.label}
            </label>
          }
          <p class="hint">
            "A set meal with a promise, such as Vegan, is flagged for each of its dishes that lacks it. A warning, such as Contains nuts, raises no flag."
          </p>
        </fieldset>
        if draft.problem is some(problem) { <p class="alert danger" role="alert">{problem}</p> }
        <footer>
          <button type="button" on.click={@draft = none}>"Cancel"</button>
          <button class="primary">"Save mark"</button>
        </footer>
      </form>
    </Dialog>
  }
}
