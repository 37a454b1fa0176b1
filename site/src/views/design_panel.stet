import ../desk
import ../rules/amounts { PriceStyle }
import ../rules/design { Ink, Paper, Setup, TextSize, Typeface }
import ../rules/menu { Edition }
import ../store
import ./markup_fields { MarkupFields }

pub view DesignPanel() {
  <div class="design">
    <h2>"Each edition"</h2>
    <div class="segmented">
      for edition in Edition.all {
        <button
          aria-label="Set up {edition.name}"
          aria-pressed={edition == desk.edition}
          on.click={desk.show_edition(edition)}
        >
          {edition.label}
        </button>
      }
    </div>
    <EditionFields key={desk.edition} edition={desk.edition}/>
    <MarkupFields key={desk.edition} edition={desk.edition}/>
    <h2>"All editions"</h2>
    <WordFields/>
    <StyleFields/>
  </div>
}

view EditionFields(edition: Edition) {
  live setup = store.menu.setup(edition)

  <label class="half">
    "Paper"
    <select value={@setup.paper} on.change={store.change_setup(edition, it => it.paper = value)}>
      for paper in Paper.all { <option value={paper.name}>{paper.label}</option> }
    </select>
  </label>
  <fieldset class="half">
    <legend>"Columns"</legend>
    <div class="segmented">
      for count in 1..=@setup.paper.most_columns {
        <button
          aria-label={count.with_noun("column", "columns")}
          aria-pressed={count == @setup.column_count()}
          on.click={store.change_setup(edition, it => it.columns = count)}
        >
          "{count}"
        </button>
      }
    </div>
  </fieldset>
  <label class="half">
    "Type size"
    <select
      value={@setup.text_size}
      on.change={store.change_setup(edition, it => it.text_size = value)}
    >
      for size in TextSize.all { <option value={size.name}>{size.label}</option> }
    </select>
  </label>
  <label class="half">
    "Hours"
    <input
      maxlength="80"
      value={@setup.hours}
      on.input={store.change_setup(edition, it => it.hours = copy value, field: "hours")}
    />
  </label>
}

view WordFields() {
  <label>
    "Café’s name"
    <input
      id="title"
      maxlength="60"
      value={store.menu.title}
      on.input={store.change(it => it.title = copy value, field: "title")}
    />
  </label>
  <label>
    "Tagline"
    <input
      maxlength="120"
      value={store.menu.tagline}
      on.input={store.change(it => it.tagline = copy value, field: "tagline")}
    />
  </label>
  <label>
    "Footer"
    <input
      id="footer"
      maxlength="240"
      value={store.menu.footer}
      on.input={store.change(it => it.footer = copy value, field: "footer")}
    />
  </label>
}

view StyleFields() {
  <fieldset>
    <legend>"Typeface"</legend>
    <div class="choices">
      for typeface in Typeface.all {
        <button
          class="plain typeface"
          data-typeface={typeface}
          aria-pressed={typeface == store.menu.typeface}
          on.click={store.change(it => it.typeface = typeface)}
        >
          {typeface.label}
        </button>
      }
    </div>
  </fieldset>
  <fieldset class="half">
    <legend>"Ink"</legend>
    <div class="choices">
      for ink in Ink.all {
        <button
          class="plain ink"
          style.background-color={ink.color}
          aria-label={ink.label}
          data-tip={ink.label}
          aria-pressed={ink == store.menu.ink}
          on.click={store.change(it => it.ink = ink)}
        ></button>
      }
    </div>
  </fieldset>
  <label class="half">
    "Prices"
    <select value={store.menu.price_style} on.change={store.change(it => it.price_style = value)}>
      for style in PriceStyle.all {
        <option value={style.name}>"{style.format("8")} and {style.format("4.5")}"</option>
      }
    </select>
  </label>
}
