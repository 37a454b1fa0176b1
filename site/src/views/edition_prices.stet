// What each edition prints for one size, with that size's ticks and own prices if they're open.
import ../rules/amounts { read_cents }
import ../rules/menu { Block, Edition, Price }
import ../rules/pricing { flip_size, printed_amount, set_own_price, takes_markup }
import ../store
import ./edition_ticks { EditionTick }

// `printing` has the editions that print the block.
pub view EditionPrices(block: Block, at: Int, price: Price, printing: [Edition], is_open: Bool) {
  <div class="editions" role="group" aria-label="Size {at + 1} by edition">
    for edition in Edition.all {
      <div class="edition">
        <div class="head">
          if is_open {
            <EditionTick
              id="size-{at}-{edition.name}"
              name="Size {at + 1}"
              edition={edition}
              is_ticked={price.editions.has(edition)}
              on.flip={store.change_block(block.id, it => flip_size(edit it.prices[at], edition))}
            />
          }
          <Outcome price={price} edition={edition} is_printed={printing.has(edition)}/>
        </div>
        if is_open {
          <input
            aria-label="{edition.label} price {at + 1}"
            placeholder="Own price"
            maxlength="16"
            autocomplete="off"
            value={price.own_amount(edition)}
            on.input={store.change_block(
              block.id,
              it => set_own_price(edit it.prices[at], edition, value),
              field: "{edition.name} amount {at}",
            )}
          />
        }
      </div>
    }
  </div>
}

view Outcome(price: Price, edition: Edition, is_printed: Bool) {
  <p>
    <span class="name">{edition.label}</span>
    <span class="outcome">
      if not is_printed or not price.editions.has(edition) {
        "not sold"
      } else if not price.is_printed_in(edition) {
        "no price"
      } else {
        <span class="amount">{printed_amount(price, edition, store.menu)}</span>
        if price.has_own(edition) {
          " " <strong>"own"</strong>
        } else if takes_markup(price, edition, store.menu)
            and read_cents(price.amount) is not none {
          " " <span class="markup">"incl. {store.menu.setup(edition).markup}%"</span>
        }
      }
    </span>
  </p>
}
