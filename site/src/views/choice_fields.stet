// The dishes in a set meal: a field for each part of the meal, and an empty one for the next.
import text_search
import widgets/combobox { MultiSelect, Option }
import ../rules/menu { Block, Choice }
import ../rules/set_meals { flags_on, set_choice }
import ../store
import ../wording { block_title, title_of }

pub view ChoiceFields(meal: Block) {
  <fieldset>
    <legend>"Includes"</legend>
    for at in 0..=meal.choice_fields().size { <ChoiceField meal={meal} at={at}/> }
    <p class="hint">"Dishes on the same line are a choice, as in “soup or salad”."</p>
  </fieldset>
}

view ChoiceField(meal: Block, at: Int) {
  var query = ""
  live picks: Choice = meal.choice_fields().get(at) else []
  live chosen =
    @picks.map(pick => Option { value: "{pick.dish}", label: title_of(store.menu, pick.dish) })
  live missing = flags_on(meal, store.menu).map(flag => "{flag.dish}")
  live options = store.menu.blocks()
    .filter(block => block.kind is :dish and text_search.contains(block.name, @query))
    .map(block => Option { value: "{block.id}", label: block_title(block) })

  fn choose(picked: [Option]) {
    ids = picked.filter_map(option => option.value.to_int())
    store.change_block(meal.id, it => set_choice(edit it, at, ids))
  }

  <div>
    <MultiSelect
      aria-label="Part {at + 1}"
      placeholder={if @picks.is_empty() { "Add a dish…" } else { "or…" }}
      chosen={@chosen}
      options={@options}
      on.search={@query = value}
      on.change={choose(value)}
    >
      view chip(option) {
        <span class="dish" class.missing={@missing.has(option.value)}>{option.label}</span>
      }
    </MultiSelect>
  </div>
}
