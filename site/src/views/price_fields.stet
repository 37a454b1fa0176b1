import icons { Icon }
import text_search
import widgets/combobox { Combobox }
import ../rules/editions { editions_of }
import ../rules/meal_editing { remove_size }
import ../rules/meal_flags { editions_without }
import ../rules/menu { Block, Edition, Price }
import ../rules/price_tables { sizes_in }
import ../store
import ./edition_prices { EditionPrices }

// No column of a menu is wide enough for more.
const most_sizes = 4

pub view PriceFields(block: Block) {
  // A dish that's the same in every edition has no more fields to pass on the way to its next size.
  var is_by_edition = block.prices.any(price => price.varies())

  // A blank dish isn't printed anywhere yet, but its form shouldn't say that it's not sold.
  live ticked: List<Edition> = if block.is_blank() {
    Edition.all
  } else {
    editions_of(block, store.menu)
  }

  live left_out: List<Edition> = if block.kind is :dish {
    []
  } else {
    editions_without(block, store.menu)
  }

  live printing = @ticked.filter(edition => not @left_out.has(edition))

  fn flip_by_edition() {
    @is_by_edition = not @is_by_edition
    if @is_by_edition { Window.focus("size-0-lunch") }
  }

  fn add_size() {
    Window.focus("size-{block.prices.size}")
    store.change_block(block.id, it => it.prices.push(Price {}))
  }

  <fieldset>
    <legend>"Sizes and prices"</legend>
    // A size has no id. So when one comes or goes, every row gets new controls, and none that's
    // under the pointer or has the focus becomes another size's.
    for at, price in block.prices key (block.prices.size, at) {
      <PriceRow block={block} at={at} price={price}/>
      <EditionPrices
        block={block}
        at={at}
        price={price}
        printing={@printing}
        is_open={@is_by_edition}
      />
    }
    <div class="more">
      if block.prices.size < most_sizes {
        <button type="button" class="ghost small" on.click={add_size()}>
          <Icon name={icons.plus}/>"Add a size"
        </button>
      }
      <button
        type="button"
        class="ghost small"
        aria-expanded={@is_by_edition}
        on.click={flip_by_edition()}
      >
        <Icon name={if @is_by_edition { icons.chevron_up } else { icons.chevron_down }}/>
        "By edition"
      </button>
    </div>
  </fieldset>
}

view PriceRow(block: Block, at: Size, price: Price) {
  live suggestions = sizes_in(store.menu.blocks(), block.prices)
    .filter(size => text_search.contains(size, price.size))

  fn set_size(size: Text) {
    store.change_block(block.id, it => it.prices[at].size = copy size, field: "size {at}")
  }

  fn remove() {
    if at + 1 < block.prices.size { Window.focus("remove-size-{at}") }
    store.change(it => remove_size(edit it, block.id, at))
  }

  <div class="price">
    <div>
      <Combobox
        id="size-{at}"
        aria-label="Size {at + 1}"
        placeholder={if block.prices.size == 1 { "One size" } else { "Size, such as Cup" }}
        maxlength="16"
        text={price.size}
        options={@suggestions}
        no_options=""
        on.input={set_size(value)}
        on.pick={set_size(value)}
      >
        view row(size) { {size} }
      </Combobox>
    </div>
    <input
      aria-label="Price {at + 1}"
      placeholder="Price"
      maxlength="16"
      autocomplete="off"
      value={price.amount}
      on.input={store.change_block(
        block.id,
        it => it.prices[at].amount = copy value,
        field: "amount {at}",
      )}
    />
    <button
      type="button"
      class="ghost icon small"
      id="remove-size-{at}"
      aria-label="Remove size {at + 1}"
      disabled={block.prices.size == 1}
      on.click={remove()}
    >
      <Icon name={icons.x}/>
    </button>
  </div>
}
