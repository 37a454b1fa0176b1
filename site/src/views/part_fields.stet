// The dishes in a set meal: a field for each part of the meal, and an empty one for the next.
import text_search
import widgets/combobox { MultiSelect, Option }
import ../rules/meal_editing { choose_size, set_part }
import ../rules/meal_flags { missing_dishes }
import ../rules/meal_sizes { chosen_name, named_sizes }
import ../rules/menu { Block, Part, Pick }
import ../store
import ../wording { block_title, title_of }
import ./undo_requests { DraftField }

pub view PartFields(meal: Block) {
  <fieldset>
    <legend>"Includes"</legend>
    for at in 0..=meal.parts_in_form().size { <PartField meal={meal} at={at}/> }
    <p class="hint">"Dishes on the same line are a choice, as in “soup or salad”."</p>
  </fieldset>
}

view PartField(meal: Block, at: Size) {
  var query = ""

  // The field keeps its own text, and only a new key clears that.
  var times_cleared = 0

  live picks: Part = meal.parts_in_form().get(at) else []
  live picked =
    @picks.map(pick => Option { value: "{pick.dish}", label: title_of(store.menu, pick.dish) })
  live missing = missing_dishes(meal, store.menu).map(it => "{it.dish}")
  live options = store.menu.blocks()
    .filter(block => block.kind is :dish and text_search.contains(block.name, @query))
    .map(block => Option { value: "{block.id}", label: block_title(block) })

  fn set_dishes(dishes: [Option]) {
    ids = dishes.filter_map(option => option.value.to_int())
    store.change_block(meal.id, it => set_part(edit it, at, ids))
  }

  fn clear_search() {
    @query = ""
    @times_cleared += 1
    Window.focus("part-{at}")
  }

  <div>
    <DraftField has_draft={@query != ""} on.undo={clear_search()}>
      <MultiSelect
        key={@times_cleared}
        id="part-{at}"
        aria-label="Part {at + 1}"
        placeholder={if @picks.is_empty() { "Add a dish…" } else { "or…" }}
        chosen={@picked}
        options={@options}
        on.search={@query = value}
        on.change={set_dishes(value)}
      >
        view chip(option) {
          <span class="dish" class.missing={@missing.has(option.value)}>{option.label}</span>
        }
      </MultiSelect>
    </DraftField>
    for index, pick in @picks key index {
      dish = store.menu.block_or_shelved(pick.dish) else continue
      <SizeField key={dish.id} meal={meal.id} part={at} pick={pick} dish={dish}/>
    }
  </div>
}

// The values of the options that aren't a size's name, which is never blank.
const any_size = ""
const lost_size = " "

view SizeField(meal: Int, part: Size, pick: Pick, dish: Block) {
  live names = named_sizes(dish)
  live chosen: Text = if pick.size is :any_size {
    any_size
  } else {
    chosen_name(dish, pick.size) else lost_size
  }

  // A field that has been used stays while the form is open, so that the focus isn't lost.
  var was_used = false

  fn choose(option: Text) {
    @was_used = true
    name: Text? = if option == any_size { none } else { option }
    store.change(it => choose_size(edit it, meal, part, dish.id, name))
  }

  if not @names.is_empty() or @chosen == lost_size or @was_used {
    <label class="size">
      <span>{block_title(dish)}</span>
      <select
        aria-label="Size of {block_title(dish)} in part {part + 1}"
        value={@chosen}
        on.change={choose(value)}
      >
        if @chosen == lost_size {
          <option value={lost_size} disabled>
            if pick.size is :removed { "Removed size" } else { "Unnamed size" }
          </option>
        }
        <option value={any_size}>"Any size"</option>
        for at, name in @names key at { <option value={name}>{name}</option> }
      </select>
    </label>
  }
}
