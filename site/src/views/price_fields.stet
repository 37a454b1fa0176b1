import icons { Icon }
import text_search
import widgets/combobox { Combobox }
import ../rules/menu { Block, Price }
import ../rules/price_tables { sizes_in }
import ../store

// No column of a menu is wide enough for more.
const most_sizes = 4

pub view PriceFields(block: Block) {
  fn add_size() {
    Window.focus("size-{block.prices.size}")
    store.change_block(block.id, it => it.prices.push(Price {}))
  }

  <fieldset>
    <legend>"Sizes and prices"</legend>
    for at, price in block.prices key at { <PriceRow block={block} at={at} price={price}/> }
    if block.prices.size < most_sizes {
      <button type="button" class="ghost small" on.click={add_size()}>
        <Icon name={icons.plus}/>"Add a size"
      </button>
    }
  </fieldset>
}

view PriceRow(block: Block, at: Int, price: Price) {
  live suggestions = sizes_in(store.menu.blocks(), block.prices)
    .filter(size => text_search.contains(size, price.size))

  fn set_size(size: Text) {
    store.change_block(block.id, it => it.prices[at].size = copy size, field: "size {at}")
  }

  <div class="price">
    <div>
      <Combobox
        id="size-{at}"
        aria-label="Size {at + 1}"
        placeholder={if block.prices.size == 1 { "One size" } else { "Size, such as Cup" }}
        maxlength="16"
        text={price.size}
        options={@suggestions}
        no_options=""
        on.input={set_size(value)}
        on.pick={set_size(value)}
      >
        view row(size) { {size} }
      </Combobox>
    </div>
    <input
      aria-label="Price {at + 1}"
      placeholder="Price"
      maxlength="16"
      autocomplete="off"
      value={price.amount}
      on.input={store.change_block(
        block.id,
        it => it.prices[at].amount = copy value,
        field: "amount {at}",
      )}
    />
    <button
      type="button"
      class="ghost icon small"
      aria-label="Remove size {at + 1}"
      disabled={block.prices.size == 1}
      on.click={store.change_block(block.id, it => _ = it.prices.remove(at))}
    >
      <Icon name={icons.x}/>
    </button>
  </div>
}
